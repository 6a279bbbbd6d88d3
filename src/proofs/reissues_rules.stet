// Lemmas about the rules in reissues_rules.stet, which the proofs of the laws use.
part of reissues

proof fn same_ones_count(a: [Reading], b: [Reading], term: Period) {
  require has_same_members(a, b)
  claim every each: Reading { counts(each, a, term) == counts(each, b, term) }

  prove every each: Reading { is_replaced(each, a) == is_replaced(each, b) }
  prove every each: Reading {
    is_replaced_by_figure(each, a) == is_replaced_by_figure(each, b)
  }

  prove every each: Reading { is_billed_since(each, a) == is_billed_since(each, b) }
  prove every each: Reading { is_rebilled(each, a) == is_rebilled(each, b) }
}

pub proof fn order_is_ignored(a: [Reading], b: [Reading], term: Period) {
  require is_permutation(a, b)
  claim is_permutation(counted_readings(a, term), counted_readings(b, term))

  same_ones_count(a, b, term)
}

// They differ only in their order, and in how often each null is listed.
pub spec fn differs_in_order_and_repeated_nulls(a: [Reading], b: [Reading]) -> Bool {
  has_same_members(a, b) and is_permutation(with_figures(a), with_figures(b))
}

pub proof fn repeats_are_ignored(a: [Reading], b: [Reading], term: Period) {
  require has_same_members(a, b)
  require reads_no_day_twice(counted_readings(a, term)),
    reads_no_day_twice(counted_readings(b, term))
  claim differs_in_order_and_repeated_nulls(counted_readings(a, term), counted_readings(b, term))

  same_ones_count(a, b, term)
  same_figures_once(counted_readings(a, term), counted_readings(b, term))
}

proof fn same_figures_once(a: [Reading], b: [Reading]) {
  require has_same_members(a, b), reads_no_day_twice(a), reads_no_day_twice(b)
  claim is_permutation(with_figures(a), with_figures(b))

  prove every each: Reading {
    with_figures(a).count_of(each) == with_figures(b).count_of(each)
  } by {
    listed_once(each, a)

    // The same goes for b, so each figure is in both once, or in neither.
    listed_once(each, b)
  }
}

proof fn listed_once(figure: Reading, readings: [Reading]) {
  require reads_no_day_twice(readings)
  claim with_figures(readings).count_of(figure)
    == if is_figure(figure) and readings.has(figure) { 1 } else { 0 }

  one_figure_a_bill(figure, readings)
}

// Every bill has a version that isn't replaced.
pub proof fn has_latest_version(reading: Reading, readings: [Reading]) {
  claim if is_replaced(reading, readings) {
    any latest in readings {
      is_later_version(latest, reading) and not is_replaced(latest, readings)
    }
  }

  if readings.size > 0 { has_latest_version(reading, readings[..readings.size - 1]) }
}

pub proof fn tidying_changes_nothing(readings: [Reading], term: Period) {
  claim is_permutation(counted_readings(tidied(readings), term), counted_readings(readings, term))

  spec left = tidied(readings)
  prove every each in left { counts(each, left, term) == counts(each, readings, term) } by {
    counts_when_tidied(each, readings, term)
  }

  // Nothing that was deleted had counted.
  prove every each in readings {
    if counts(each, readings, term) { not is_replaced_by_figure(each, readings) }
  }
}

proof fn counts_when_tidied(reading: Reading, readings: [Reading], term: Period) {
  require tidied(readings).has(reading)
  claim counts(reading, tidied(readings), term) == counts(reading, readings, term)

  spec left = tidied(readings)
  prove every each in left { is_replaced(each, left) == is_replaced(each, readings) } by {
    // A bill's latest version is never deleted, and it replaces all that any other does.
    has_latest_version(each, readings)
  }

  prove every each in readings {
    is_withdrawn(each, readings) == (left.has(each) and is_withdrawn(each, left))
  }

  prove every null: Reading {
    is_billed_since(null, left) == is_billed_since(null, readings)
  } by {
    billed_when_tidied(null, readings)
  }

  prove is_rebilled(reading, left) == is_rebilled(reading, readings)
}

proof fn billed_when_tidied(null: Reading, readings: [Reading]) {
  claim is_billed_since(null, tidied(readings)) == is_billed_since(null, readings)

  prove every figure in readings {
    if is_replaced_by_figure(figure, readings) {
      any last in tidied(readings) { is_figure(last) and is_later_version(last, figure) }
    }
  } by {
    has_latest_version(figure, with_figures(readings))
  }
}

pub spec fn figures_in(term: Period, readings: [Reading]) -> [Reading] {
  readings.filter(reading => figure_touches(reading, term))
}

// Unless the readings are refused, the term's figures that count are just its last words.
pub proof fn last_words_count(readings: [Reading], term: Period) {
  require reads_no_day_twice(counted_readings(readings, term))
  claim is_permutation(
    figures_in(term, counted_readings(readings, term)),
    figures_in(term, last_words(readings)),
  )

  prove every figure in readings {
    if figure_touches(figure, term) {
      counts(figure, readings, term) == is_last_word(figure, readings)
    }
  } by {
    last_word_counts(figure, readings, term)
    only_last_word_counts(figure, readings, term)
  }
}

proof fn last_word_counts(figure: Reading, readings: [Reading], term: Period) {
  require readings.has(figure), figure_touches(figure, term)
  claim if is_last_word(figure, readings) { counts(figure, readings, term) }

  // A rebilled figure has a later one on each of its days, so it isn't a last word.
  prove if is_rebilled(figure, readings) {
    any null in readings {
      is_later_version(null, figure) and is_billed_since(null, readings)
    }
  }
}

// Any other would clash with the last word on its first day in the term.
proof fn only_last_word_counts(figure: Reading, readings: [Reading], term: Period) {
  require reads_no_day_twice(counted_readings(readings, term)),
    readings.has(figure),
    figure_touches(figure, term)
  claim if counts(figure, readings, term) { is_last_word(figure, readings) }

  spec day = max(figure.from.day_number(), term.from.day_number())
  has_latest_on(day, readings)
  prove every latest in readings {
    if is_latest_on(day, latest, readings) and counts(figure, readings, term) { latest == figure }
  } by {
    last_word_counts(latest, readings, term)
  }
}

proof fn has_latest_on(day: Int, readings: [Reading]) {
  claim if any figure in readings { is_read_by(day, figure) } {
    any latest in readings { is_latest_on(day, latest, readings) }
  }

  if readings.size > 0 { has_latest_on(day, readings[..readings.size - 1]) }
}

// Each bill that has a null in `given`, and a day in the term, has a null in `marked`.
pub spec fn keeps_nulls(marked: [Reading], given: [Reading], term: Period) -> Bool {
  every null in given {
    if null_touches(null, term) {
      any other in marked { is_null(other) and is_same_bill(other, null) }
    }
  }
}

spec fn null_touches(reading: Reading, term: Period) -> Bool {
  is_null(reading) and reading.from <= term.to and term.from <= reading.to
}

pub proof fn nulls_stay(marked: [Reading], given: [Reading], term: Period) {
  require has_more_nulls(marked, given), reads_no_day_twice(counted_readings(given, term))
  claim keeps_nulls(counted_readings(marked, term), counted_readings(given, term), term)

  prove every null in counted_readings(given, term) {
    if null_touches(null, term) {
      any other in counted_readings(marked, term) { is_null(other) and is_same_bill(other, null) }
    }
  } by {
    nulls_rebill_nothing(null, marked, given, term)
    null_stays(null, marked, given, term)
  }
}

proof fn nulls_rebill_nothing(null: Reading, marked: [Reading], given: [Reading], term: Period) {
  require has_more_nulls(marked, given), reads_no_day_twice(counted_readings(given, term))
  require null_touches(null, term), not is_rebilled(null, given)
  claim not is_rebilled(null, marked)

  same_figures(marked, given)
  prove every figure in marked {
    if is_same_bill(figure, null) and is_withdrawn(figure, marked) {
      not is_rebilled(figure, marked)
    }
  } by {
    prove not is_rebilled(figure, given)
    prove counts(figure, given, term)
    only_last_word_counts(figure, given, term)
    last_word_counts(figure, marked, term)
  }
}

proof fn null_stays(null: Reading, marked: [Reading], given: [Reading], term: Period) {
  require has_more_nulls(marked, given), is_null(null), counted_readings(given, term).has(null)
  require not is_rebilled(null, marked)
  claim any other in counted_readings(marked, term) { is_null(other) and is_same_bill(other, null) }

  prove marked.has(null) and not is_replaced(null, given)

  same_figures(marked, given)
  has_latest_version(null, marked)
}

// Unless one of the lists is refused, the same figures count in both.
pub proof fn nulls_hide_no_figure(marked: [Reading], given: [Reading], term: Period) {
  require has_more_nulls(marked, given)
  require reads_no_day_twice(counted_readings(marked, term)),
    reads_no_day_twice(counted_readings(given, term))
  claim is_permutation(
    figures_in(term, counted_readings(marked, term)),
    figures_in(term, counted_readings(given, term)),
  )

  same_figures(marked, given)
  last_words_count(marked, term)
  last_words_count(given, term)
}

proof fn same_figures(marked: [Reading], given: [Reading]) {
  require has_more_nulls(marked, given)
  claim every each in marked { is_null(each) or given.has(each) }
  claim every each: Reading { is_last_word(each, marked) == is_last_word(each, given) }

  prove every each in marked { is_null(each) or given.has(each) }
}

pub proof fn one_figure_a_bill(bill: Reading, readings: [Reading]) {
  require reads_no_day_twice(readings)
  claim readings.count(other => is_figure(other) and is_same_bill(other, bill)) <= 1

  if readings.size > 0 { one_figure_a_bill(bill, readings[..readings.size - 1]) }
}
