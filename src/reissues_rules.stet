// Which readings count, written from NOTES.md for the claims to use, and the lemmas about that. It
// calls none of the code.
part of reissues

// The readings that a store's savings follow from.
pub spec fn in_force(readings: [Reading], term: Period) -> [Reading] {
  readings.filter(reading => counts(reading, readings, term))
}

spec fn counts(reading: Reading, readings: [Reading], term: Period) -> Bool {
  if is_rebilled(reading, readings) { return false }
  not is_replaced(reading, readings) or (is_withdrawn(reading, readings) and touches(reading, term))
}

pub spec fn is_same_bill(a: Reading, b: Reading) -> Bool { a.from == b.from and a.to == b.to }

spec fn is_issued_after(later: Reading, earlier: Reading) -> Bool {
  later.issued is some(date) and if earlier.issued is some(before) { before < date }
}

spec fn is_later_version(later: Reading, earlier: Reading) -> Bool {
  is_same_bill(later, earlier) and is_issued_after(later, earlier)
}

pub spec fn is_replaced(reading: Reading, readings: [Reading]) -> Bool {
  any other in readings { is_later_version(other, reading) }
}

pub spec fn is_replaced_by_figure(reading: Reading, readings: [Reading]) -> Bool {
  any other in readings { other.kwh is not none and is_later_version(other, reading) }
}

spec fn is_withdrawn(reading: Reading, readings: [Reading]) -> Bool {
  reading.kwh is not none
    and is_replaced(reading, readings)
    and not is_replaced_by_figure(reading, readings)
}

// It's a version of a withdrawn bill, whose days have all been billed since its latest null.
pub spec fn is_rebilled(reading: Reading, readings: [Reading]) -> Bool {
  any figure in readings {
    is_same_bill(figure, reading) and is_withdrawn(figure, readings)
  }
    and any null in readings {
      is_same_bill(null, reading)
        and not is_replaced(null, readings)
        and is_billed_since(null, readings)
    }
}

spec fn is_billed_since(null: Reading, readings: [Reading]) -> Bool {
  every day in null.from.day_number()..=null.to.day_number() {
    any figure in readings {
      is_read_by(day, figure) and not is_issued_after(null, figure)
    }
  }
}

// The figures that have a day which no later figure covers. This looks at neither bills nor nulls,
// so that it can judge the rules above.
pub spec fn last_words(readings: [Reading]) -> [Reading] {
  with_figures(readings).filter(figure => is_last_word(figure, readings))
}

spec fn is_last_word(figure: Reading, readings: [Reading]) -> Bool {
  any day in figure.from.day_number()..=figure.to.day_number() {
    is_latest_on(day, figure, readings)
  }
}

spec fn is_latest_on(day: Int, figure: Reading, readings: [Reading]) -> Bool {
  is_read_by(day, figure) and every other in readings {
    not (is_read_by(day, other) and is_issued_after(other, figure))
  }
}

pub proof fn order_is_ignored(a: [Reading], b: [Reading], term: Period) {
  require is_permutation(a, b)
  claim is_permutation(in_force(a, term), in_force(b, term))

  prove every each: Reading { is_replaced(each, a) == is_replaced(each, b) }
  prove every each: Reading {
    is_replaced_by_figure(each, a) == is_replaced_by_figure(each, b)
  }

  prove every each in a { counts(each, a, term) == counts(each, b, term) }
  prove a.filter(each => counts(each, a, term)) == a.filter(each => counts(each, b, term))
}

// Every bill has a version that isn't replaced.
pub proof fn has_latest_version(reading: Reading, readings: [Reading]) {
  claim if is_replaced(reading, readings) {
    any latest in readings {
      is_later_version(latest, reading) and not is_replaced(latest, readings)
    }
  }

  if readings.size > 0 { has_latest_version(reading, readings[..readings.size - 1]) }
}

pub spec fn with_figures(readings: [Reading]) -> [Reading] {
  readings.filter(reading => reading.kwh is not none)
}

// What's left once every reading that a figure replaces is deleted.
pub spec fn tidied(readings: [Reading]) -> [Reading] {
  readings.filter(reading => not is_replaced_by_figure(reading, readings))
}

pub proof fn tidying_changes_nothing(readings: [Reading], term: Period) {
  claim is_permutation(in_force(tidied(readings), term), in_force(readings, term))

  spec left = tidied(readings)
  prove every each in left { counts(each, left, term) == counts(each, readings, term) } by {
    counts_when_tidied(each, readings, term)
  }

  prove every each in readings {
    if counts(each, readings, term) { not is_replaced_by_figure(each, readings) }
  }

  filter_same(left, each => counts(each, left, term), each => counts(each, readings, term))
  prove is_permutation(
    left.filter(each => counts(each, readings, term)),
    readings.filter(each => counts(each, readings, term)),
  )
}

proof fn counts_when_tidied(reading: Reading, readings: [Reading], term: Period) {
  require tidied(readings).has(reading)
  claim counts(reading, tidied(readings), term) == counts(reading, readings, term)

  spec left = tidied(readings)
  prove every each in left { is_replaced(each, left) == is_replaced(each, readings) } by {
    // A bill's latest version is never deleted, and it replaces all that any other does.
    has_latest_version(each, readings)
  }
}

// It has all of the given readings, and the same ones with figures.
pub spec fn has_more_nulls(marked: [Reading], given: [Reading]) -> Bool {
  is_permutation(with_figures(marked), with_figures(given))
    and every reading in given { marked.has(reading) }
}

// Each bill that has a null in `given` has one in `marked`.
pub spec fn keeps_nulls(marked: [Reading], given: [Reading]) -> Bool {
  every null in given {
    if null.kwh is none {
      any other in marked { other.kwh is none and is_same_bill(other, null) }
    }
  }
}

pub proof fn nulls_stay(marked: [Reading], given: [Reading], term: Period) {
  require has_more_nulls(marked, given)
  claim keeps_nulls(in_force(marked, term), in_force(given, term))

  prove every null in in_force(given, term) {
    if null.kwh is none {
      any other in in_force(marked, term) { other.kwh is none and is_same_bill(other, null) }
    }
  } by {
    null_stays(null, marked, given, term)
  }
}

proof fn null_stays(null: Reading, marked: [Reading], given: [Reading], term: Period) {
  require has_more_nulls(marked, given), null.kwh is none, in_force(given, term).has(null)
  claim any other in in_force(marked, term) { other.kwh is none and is_same_bill(other, null) }

  prove marked.has(null) and not is_replaced(null, given)

  prove every each in marked { each.kwh is none or given.has(each) }

  has_latest_version(null, marked)
}

// Unless one of the lists is refused, the same figures count in both.
pub proof fn nulls_hide_no_figure(marked: [Reading], given: [Reading], term: Period) {
  require has_more_nulls(marked, given)
  require reads_no_day_twice(in_force(marked, term)), reads_no_day_twice(in_force(given, term))
  claim is_permutation(with_figures(in_force(marked, term)), with_figures(in_force(given, term)))
}

pub proof fn one_figure_a_bill(bill: Reading, readings: [Reading]) {
  require reads_no_day_twice(readings)
  claim readings.count(other => other.kwh is not none and is_same_bill(other, bill)) <= 1

  if readings.size > 0 { one_figure_a_bill(bill, readings[..readings.size - 1]) }
}
