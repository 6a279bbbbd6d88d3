// Which readings count, written from README.md for the claims to use. It mustn't call the code that
// it checks.
part of reissues

// The readings that a store's savings follow from.
pub spec fn counted_readings(readings: [Reading], term: Period) -> [Reading] {
  readings.filter(reading => counts(reading, readings, term))
}

spec fn counts(reading: Reading, readings: [Reading], term: Period) -> Bool {
  if is_rebilled(reading, readings) { return false }
  not is_replaced(reading, readings)
    or (is_withdrawn(reading, readings) and figure_touches(reading, term))
}

pub spec fn is_same_bill(a: Reading, b: Reading) -> Bool { a.from == b.from and a.to == b.to }

spec fn is_issued_after(later: Reading, earlier: Reading) -> Bool {
  later.issued is some(date) and if earlier.issued is some(before) { before < date }
}

spec fn is_later_version(later: Reading, earlier: Reading) -> Bool {
  is_same_bill(later, earlier) and is_issued_after(later, earlier)
}

pub spec fn is_replaced(reading: Reading, readings: [Reading]) -> Bool {
  any other in readings { is_later_version(other, reading) }
}

pub spec fn is_replaced_by_figure(reading: Reading, readings: [Reading]) -> Bool {
  any other in readings { is_figure(other) and is_later_version(other, reading) }
}

spec fn is_withdrawn(reading: Reading, readings: [Reading]) -> Bool {
  is_figure(reading)
    and is_replaced(reading, readings)
    and not is_replaced_by_figure(reading, readings)
}

// It's a version of a withdrawn bill, whose days have all been billed since its latest null.
pub spec fn is_rebilled(reading: Reading, readings: [Reading]) -> Bool {
  is_of_withdrawn_bill(reading, readings) and any null in readings {
    is_same_bill(null, reading)
      and not is_replaced(null, readings)
      and is_billed_since(null, readings)
  }
}

spec fn is_of_withdrawn_bill(reading: Reading, readings: [Reading]) -> Bool {
  any figure in readings {
    is_same_bill(figure, reading) and is_withdrawn(figure, readings)
  }
}

spec fn is_billed_since(null: Reading, readings: [Reading]) -> Bool {
  every day in null.from.day_number()..=null.to.day_number() {
    any figure in readings {
      is_read_by(day, figure) and not is_issued_after(null, figure)
    }
  }
}

// The figures that have a day which no later figure covers. This looks at neither bills nor nulls,
// so that it can judge the rules above.
pub spec fn last_words(readings: [Reading]) -> [Reading] {
  with_figures(readings).filter(figure => is_last_word(figure, readings))
}

spec fn is_last_word(figure: Reading, readings: [Reading]) -> Bool {
  any day in figure.from.day_number()..=figure.to.day_number() {
    is_latest_on(day, figure, readings)
  }
}

spec fn is_latest_on(day: Int, figure: Reading, readings: [Reading]) -> Bool {
  is_read_by(day, figure) and every other in readings {
    not (is_read_by(day, other) and is_issued_after(other, figure))
  }
}

pub spec fn with_figures(readings: [Reading]) -> [Reading] {
  readings.filter(reading => is_figure(reading))
}

// What's left once every reading that a figure replaces is deleted.
pub spec fn tidied(readings: [Reading]) -> [Reading] {
  readings.filter(reading => not is_replaced_by_figure(reading, readings))
}

// They differ only in their order, and in how often each reading is listed.
pub spec fn has_same_members(a: [Reading], b: [Reading]) -> Bool {
  every each in a { b.has(each) } and every each in b { a.has(each) }
}

// It has all of the given readings, and the same ones with figures.
pub spec fn has_more_nulls(marked: [Reading], given: [Reading]) -> Bool {
  is_permutation(with_figures(marked), with_figures(given))
    and every reading in given { marked.has(reading) }
}
