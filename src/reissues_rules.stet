// Which readings count, written from NOTES.md for the claims to use, and the lemmas about that. It
// calls none of the code.
part of reissues

// The readings that a store's savings follow from.
pub spec fn in_force(readings: [Reading]) -> [Reading] {
  standing_in(readings) + withdrawn_in(readings).filter(each => still_counts(each, readings))
}

spec fn standing_in(readings: [Reading]) -> [Reading] {
  readings.filter(reading => not is_replaced(reading, readings))
}

spec fn withdrawn_in(readings: [Reading]) -> [Reading] {
  readings.filter(reading => is_withdrawn(reading, readings))
}

pub spec fn is_same_bill(a: Reading, b: Reading) -> Bool { a.from == b.from and a.to == b.to }

spec fn is_issued_after(later: Reading, earlier: Reading) -> Bool {
  later.issued is some(date) and if earlier.issued is some(before) { before < date }
}

spec fn is_later_version(later: Reading, earlier: Reading) -> Bool {
  is_same_bill(later, earlier) and is_issued_after(later, earlier)
}

pub spec fn is_replaced(reading: Reading, readings: [Reading]) -> Bool {
  any other in readings { is_later_version(other, reading) }
}

pub spec fn is_replaced_by_figure(reading: Reading, readings: [Reading]) -> Bool {
  any other in readings { other.kwh is not none and is_later_version(other, reading) }
}

spec fn is_withdrawn(reading: Reading, readings: [Reading]) -> Bool {
  reading.kwh is not none
    and is_replaced(reading, readings)
    and not is_replaced_by_figure(reading, readings)
}

// A withdrawn figure ties with none but itself, and overlaps none that hasn't been replaced.
spec fn still_counts(withdrawn: Reading, readings: [Reading]) -> Bool {
  readings.count(other => ties_with(other, withdrawn)) == 1 and every other in readings {
    is_replaced(other, readings) or not overlap(other, withdrawn)
  }
}

spec fn ties_with(other: Reading, figure: Reading) -> Bool {
  other.kwh is not none and is_same_bill(other, figure) and other.issued == figure.issued
}

// The figures that have a day which no later figure covers. This looks at neither bills nor nulls,
// so that it can judge the rules above.
pub spec fn last_words(readings: [Reading]) -> [Reading] {
  with_figures(readings).filter(figure => is_last_word(figure, readings))
}

spec fn is_last_word(figure: Reading, readings: [Reading]) -> Bool {
  any day in figure.from.day_number()..=figure.to.day_number() {
    is_latest_on(day, figure, readings)
  }
}

spec fn is_latest_on(day: Int, figure: Reading, readings: [Reading]) -> Bool {
  is_read_by(day, figure) and every other in readings {
    not (is_read_by(day, other) and is_issued_after(other, figure))
  }
}

spec fn is_uncontested(figure: Reading, withdrawn: [Reading], taken: [Reading]) -> Bool {
  withdrawn.count(other => is_same_bill(other, figure)) == 1
    and every other in taken { not overlap(other, figure) }
}

proof fn same_contests(readings: [Reading], taken: [Reading]) {
  require is_permutation(taken, standing_in(readings).filter(each => each.kwh is not none))

  spec withdrawn = withdrawn_in(readings)
  claim withdrawn.filter(each => is_uncontested(each, withdrawn, taken))
    == withdrawn.filter(each => still_counts(each, readings))

  prove every each in withdrawn {
    is_uncontested(each, withdrawn, taken) == still_counts(each, readings)
  } by {
    same_contest(each, readings, taken)
  }
}

proof fn same_contest(figure: Reading, readings: [Reading], taken: [Reading]) {
  require is_permutation(taken, standing_in(readings).filter(each => each.kwh is not none))
  require is_withdrawn(figure, readings), readings.has(figure)
  claim is_uncontested(figure, withdrawn_in(readings), taken) == still_counts(figure, readings)

  prove every other in readings {
    ties_with(other, figure) == (is_withdrawn(other, readings) and is_same_bill(other, figure))
  }

  prove withdrawn_in(readings).count(other => is_same_bill(other, figure))
    == readings.count(other => ties_with(other, figure))
}

spec fn counts(reading: Reading, readings: [Reading]) -> Bool {
  not is_replaced(reading, readings)
    or (is_withdrawn(reading, readings) and still_counts(reading, readings))
}

proof fn those_that_count(readings: [Reading]) {
  claim is_permutation(in_force(readings), readings.filter(each => counts(each, readings)))
}

pub proof fn order_is_ignored(a: [Reading], b: [Reading]) {
  require is_permutation(a, b)
  claim is_permutation(in_force(a), in_force(b))

  those_that_count(a)
  those_that_count(b)
  prove every each: Reading { is_replaced(each, a) == is_replaced(each, b) }
  prove every each: Reading {
    is_replaced_by_figure(each, a) == is_replaced_by_figure(each, b)
  }

  prove every each in a { counts(each, a) == counts(each, b) }
  prove a.filter(each => counts(each, a)) == a.filter(each => counts(each, b))
}

// Every bill has a version that isn't replaced.
pub proof fn has_latest_version(reading: Reading, readings: [Reading]) {
  claim if is_replaced(reading, readings) {
    any latest in readings {
      is_later_version(latest, reading) and not is_replaced(latest, readings)
    }
  }

  if readings.size > 0 { has_latest_version(reading, readings[..readings.size - 1]) }
}

pub spec fn with_figures(readings: [Reading]) -> [Reading] {
  readings.filter(reading => reading.kwh is not none)
}

// What's left once every reading that a figure replaces is deleted.
pub spec fn tidied(readings: [Reading]) -> [Reading] {
  readings.filter(reading => not is_replaced_by_figure(reading, readings))
}

pub proof fn tidying_changes_nothing(readings: [Reading]) {
  claim is_permutation(in_force(tidied(readings)), in_force(readings))

  spec left = tidied(readings)
  prove every each in left { counts(each, left) == counts(each, readings) } by {
    counts_when_tidied(each, readings)
  }

  prove every each in readings {
    if counts(each, readings) { not is_replaced_by_figure(each, readings) }
  }

  filter_same(left, each => counts(each, left), each => counts(each, readings))
  prove is_permutation(
    left.filter(each => counts(each, readings)),
    readings.filter(each => counts(each, readings)),
  )
  those_that_count(left)
  those_that_count(readings)
}

proof fn counts_when_tidied(reading: Reading, readings: [Reading]) {
  require tidied(readings).has(reading)
  claim counts(reading, tidied(readings)) == counts(reading, readings)

  spec left = tidied(readings)
  prove every each in left { is_replaced(each, left) == is_replaced(each, readings) } by {
    // A bill's latest version is never deleted, and it replaces all that any other does.
    has_latest_version(each, readings)
  }

  prove every other in readings {
    if ties_with(other, reading) { not is_replaced_by_figure(other, readings) }
  }

  prove left.count(other => ties_with(other, reading))
    == readings.count(other => ties_with(other, reading))
}

// It has all of the given readings, and the same ones with figures.
pub spec fn has_more_nulls(marked: [Reading], given: [Reading]) -> Bool {
  is_permutation(with_figures(marked), with_figures(given))
    and every reading in given { marked.has(reading) }
}

// Each bill that has a null in `given` has one in `marked`.
pub spec fn keeps_nulls(marked: [Reading], given: [Reading]) -> Bool {
  every null in given {
    if null.kwh is none {
      any other in marked { other.kwh is none and is_same_bill(other, null) }
    }
  }
}

pub proof fn nulls_stay(marked: [Reading], given: [Reading]) {
  require has_more_nulls(marked, given)
  claim keeps_nulls(in_force(marked), in_force(given))

  prove every null in in_force(given) {
    if null.kwh is none {
      any other in in_force(marked) { other.kwh is none and is_same_bill(other, null) }
    }
  } by {
    null_stays(null, marked, given)
  }
}

proof fn null_stays(null: Reading, marked: [Reading], given: [Reading]) {
  require has_more_nulls(marked, given), null.kwh is none, in_force(given).has(null)
  claim any other in in_force(marked) { other.kwh is none and is_same_bill(other, null) }

  prove marked.has(null) and not is_replaced(null, given)

  same_figures(null, marked, given)
  has_latest_version(null, marked)
  prove any other in standing_in(marked) { other.kwh is none and is_same_bill(other, null) }
}

// Unless one of the lists is refused, the same figures count in both.
pub proof fn nulls_hide_no_figure(marked: [Reading], given: [Reading]) {
  require has_more_nulls(marked, given)
  require reads_no_day_twice(in_force(marked)), reads_no_day_twice(in_force(given))
  claim is_permutation(with_figures(in_force(marked)), with_figures(in_force(given)))

  prove every each in with_figures(given) {
    if counts(each, given) { counts(each, marked) }
  } by {
    keeps_counting(each, marked, given)
  }

  prove every each in with_figures(given) {
    if counts(each, marked) { counts(each, given) }
  } by {
    counted_before(each, marked, given)
  }

  figures_that_count(marked)
  figures_that_count(given)
  prove with_figures(given).filter(each => counts(each, marked))
    == with_figures(given).filter(each => counts(each, given))
  permutation_filter(with_figures(marked), with_figures(given), each => counts(each, marked))
}

proof fn figures_that_count(readings: [Reading]) {
  claim is_permutation(
    with_figures(in_force(readings)),
    with_figures(readings).filter(each => counts(each, readings)),
  )

  those_that_count(readings)
}

proof fn same_figures(figure: Reading, marked: [Reading], given: [Reading]) {
  require has_more_nulls(marked, given)
  claim marked.count(other => ties_with(other, figure))
    == given.count(other => ties_with(other, figure))
  claim is_replaced_by_figure(figure, marked) == is_replaced_by_figure(figure, given)
  claim every each in marked { each.kwh is none or given.has(each) }
  claim every each: Reading {
    if is_replaced(each, given) { is_replaced(each, marked) }
  }

  prove marked.count(other => ties_with(other, figure))
    == with_figures(marked).count(other => ties_with(other, figure))

  // The same goes for the given readings, since only figures tie.
  prove given.count(other => ties_with(other, figure))
    == with_figures(given).count(other => ties_with(other, figure))
  prove every each in marked { each.kwh is none or given.has(each) }
}

proof fn keeps_counting(figure: Reading, marked: [Reading], given: [Reading]) {
  require has_more_nulls(marked, given), reads_no_day_twice(in_force(given))
  require figure.kwh is not none, given.has(figure), counts(figure, given)
  claim counts(figure, marked)

  same_figures(figure, marked, given)
  stands_alone(figure, given)
}

proof fn counted_before(figure: Reading, marked: [Reading], given: [Reading]) {
  require has_more_nulls(marked, given), reads_no_day_twice(in_force(marked))
  require every each in with_figures(given) {
    if counts(each, given) { counts(each, marked) }
  }

  require figure.kwh is not none, given.has(figure), counts(figure, marked)
  claim counts(figure, given)

  same_figures(figure, marked, given)
  stands_alone(figure, marked)
  prove every other in given {
    if overlap(other, figure) and not is_replaced(other, given) { other == figure }
  }
}

// In a list that's accepted, a figure that counts has no tie, and overlaps no other that counts.
proof fn stands_alone(figure: Reading, readings: [Reading]) {
  require reads_no_day_twice(in_force(readings))
  require figure.kwh is not none, readings.has(figure), counts(figure, readings)
  claim readings.count(other => ties_with(other, figure)) == 1
  claim every other in readings {
    if counts(other, readings) and overlap(other, figure) { other == figure }
  }

  those_that_count(readings)
  prove in_force(readings).has(figure)
  prove every other in readings {
    if counts(other, readings) { in_force(readings).has(other) }
  }

  one_figure_a_bill(figure, in_force(readings))
  if not is_replaced(figure, readings) {
    prove every other in readings {
      if ties_with(other, figure) { not is_replaced(other, readings) }
    }

    prove readings.count(other => ties_with(other, figure))
      == standing_in(readings).count(other => ties_with(other, figure))
    prove standing_in(readings).count(other => ties_with(other, figure))
      <= in_force(readings).count(other => ties_with(other, figure))
  }
}

pub proof fn one_figure_a_bill(bill: Reading, readings: [Reading]) {
  require reads_no_day_twice(readings)
  claim readings.count(other => other.kwh is not none and is_same_bill(other, bill)) <= 1
  claim readings.count(other => ties_with(other, bill)) <= 1

  if readings.size > 0 { one_figure_a_bill(bill, readings[..readings.size - 1]) }
}
