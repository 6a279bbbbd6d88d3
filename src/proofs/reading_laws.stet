// Proves the laws on bills, losses and nulls.
part of laws

proof fn prove_a_bill_is_counted_once(case: Case) {
  claim if restate(case) returns found {
    every one in case.stores {
      every reading in one.readings { is_counted_once(reading, one.readings, found.term) }
    }
  }

  if restate(case) returns found {
    spec term = found.term
    prove counts_no_day_twice(case.stores, term)
    prove every one in case.stores {
      every reading in one.readings { is_counted_once(reading, one.readings, term) }
    } by {
      reissues.one_figure_a_bill(reading, counted_readings(one.readings, term))
    }
  }
}

spec fn counts_no_day_twice(stores: [Store], term: Period) -> Bool {
  every one in stores { reads_no_day_twice(counted_readings(one.readings, term)) }
}

proof fn prove_a_loss_counts_until_it_is_billed_again(case: Case) {
  claim if restate(case) returns found {
    every given in case.stores {
      any one in found.stores {
        one.id == given.id and keeps_every_loss(one.exact, given.readings)
      }
    }
  }

  if restate(case) returns found {
    spec term = found.term
    periods_are_within(term, case.contract.periods)
    prove every given: Store, exact: StoreResult {
      if is_result_for(exact, given, case, term) { keeps_every_loss(exact, given.readings) }
    } by {
      store_keeps_every_loss(exact, given, case, term)
    }
  }
}

proof fn store_keeps_every_loss(found: StoreResult, given: Store, case: Case, term: Period) {
  require is_result_for(found, given, case, term), are_within(case.contract.periods, term)

  claim keeps_every_loss(found, given.readings)

  reissues.last_words_count(given.readings, term)
  prove every period in case.contract.periods {
    total_read(period, counted_readings(given.readings, term))
      == total_read(period, last_words(given.readings))
  } by {
    same_use(period, term, counted_readings(given.readings, term), last_words(given.readings))
  }
}

proof fn same_use(period: Period, term: Period, a: [Reading], b: [Reading]) {
  require term.from <= period.from, period.to <= term.to
  require is_permutation(figures_in(term, a), figures_in(term, b))
  claim total_read(period, a) == total_read(period, b)

  prove total_read(period, a) == total_read(period, figures_in(term, a))

  // The same goes for b, since no other reading adds anything.
  prove total_read(period, b) == total_read(period, figures_in(term, b))
}

proof fn prove_missing_readings_earn_nothing(case: Case) {
  claim if restate(case) returns found {
    every given in case.stores {
      any one in found.stores {
        one.id == given.id and pays_for_no_gap(one.exact, given.readings)
      }
    }
  }

  if restate(case) returns found {
    spec term = found.term
    prove every given: Store, exact: StoreResult {
      if is_result_for(exact, given, case, term) { pays_for_no_gap(exact, given.readings) }
    } by {
      prove every reading in given.readings {
        is_replaced(reading, given.readings)
          or is_rebilled(reading, given.readings)
          or counted_readings(given.readings, term).has(reading)
      }
    }
  }
}

proof fn prove_marking_days_missing_never_raises_the_fee(case: Case, stores: List<Store>) {
  require stores.size == case.stores.size
  require every at, one in stores { only_adds_nulls(one, case.stores[at]) }

  spec marked = Case { ..case, stores }
  claim if restate(case) returns before and restate(marked) returns after {
    after.original.fee <= before.original.fee
      and after.restated.fee <= before.restated.fee
      and earns_no_more(original_years(after), original_years(before))
      and earns_no_more(restated_years(after), restated_years(before))
  }

  if restate(case) returns before and restate(marked) returns after {
    spec term = before.term
    prove after.term == term
    prove counts_no_day_twice(case.stores, term) and counts_no_day_twice(stores, term)
    periods_are_within(term, case.contract.periods)
    marked_chain(case, stores, term, case.contract.periods)
    if case.contract.yearly is some(yearly) {
      prove every year in yearly.years {
        has_no_more_savings(marked, case, term, periods_in(year, case.contract.periods))
      } by {
        marked_chain(case, stores, term, periods_in(year, case.contract.periods))
      }

      if after.years is some(less) and before.years is some(more) {
        fewer_kwh(less, more, marked, case, term, yearly)
      }

      saving_more_never_lowers_a_fee(case, stores)
    } else {
      fee.saving_more_never_earns_less(case.contract.fee, after.original, before.original)
      fee.saving_more_never_earns_less(case.contract.fee, after.restated, before.restated)
    }
  }
}

proof fn fewer_kwh(
  less: [YearStatement],
  more: [YearStatement],
  a: Case,
  b: Case,
  term: Period,
  yearly: Yearly,
) {
  require a.contract.periods == b.contract.periods,
    less.size == yearly.years.size,
    more.size == yearly.years.size
  require every at, year in yearly.years {
    has_no_more_savings(a, b, term, periods_in(year, b.contract.periods))
      and is_year_for(less[at], year, yearly.ease_for_closures, a, term)
      and is_year_for(more[at], year, yearly.ease_for_closures, b, term)
  }

  claim saves_no_more(less.map(each => each.original), more.map(each => each.original))
  claim saves_no_more(less.map(each => each.restated), more.map(each => each.restated))

  prove every at, year in yearly.years {
    less[at].original.savings_kwh <= more[at].original.savings_kwh
      and less[at].restated.savings_kwh <= more[at].restated.savings_kwh
  } by {
    fewer_in_year(less[at], more[at], a, b, term, year, yearly.ease_for_closures)
  }
}

proof fn fewer_in_year(
  less: YearStatement,
  more: YearStatement,
  a: Case,
  b: Case,
  term: Period,
  year: Year,
  eases: Bool,
) {
  require a.contract.periods == b.contract.periods,
    has_no_more_savings(a, b, term, periods_in(year, b.contract.periods))
  require is_year_for(less, year, eases, a, term), is_year_for(more, year, eases, b, term)
  claim less.original.savings_kwh <= more.original.savings_kwh
  claim less.restated.savings_kwh <= more.restated.savings_kwh
}

spec fn has_no_more_savings(a: Case, b: Case, term: Period, counted: [Period]) -> Bool {
  a.stores.sum(one => original_for(one, a, term, counted))
      <= b.stores.sum(one => original_for(one, b, term, counted))
    and a.stores.sum(one => restated_for(one, a, term, counted))
      <= b.stores.sum(one => restated_for(one, b, term, counted))
}

proof fn marked_chain(case: Case, stores: List<Store>, term: Period, counted: [Period]) {
  require stores.size == case.stores.size,
    counts_no_day_twice(case.stores, term),
    counts_no_day_twice(stores, term)
  require every at, one in stores { only_adds_nulls(one, case.stores[at]) }
  require are_within(counted, term)

  spec marked = Case { ..case, stores }
  claim has_no_more_savings(marked, case, term, counted)

  prove every at, one in stores {
    original_for(one, marked, term, counted) <= original_for(case.stores[at], case, term, counted)
      and restated_for(one, marked, term, counted)
        <= restated_for(case.stores[at], case, term, counted)
  } by {
    marked_store_saves_no_more(one, case.stores[at], case, term, counted)
  }
}

proof fn marked_store_saves_no_more(
  marked: Store,
  given: Store,
  case: Case,
  term: Period,
  counted: [Period],
) {
  require only_adds_nulls(marked, given), are_within(counted, term)
  require reads_no_day_twice(counted_readings(marked.readings, term)),
    reads_no_day_twice(counted_readings(given.readings, term))

  claim original_for(marked, case, term, counted) <= original_for(given, case, term, counted)
  claim restated_for(marked, case, term, counted) <= restated_for(given, case, term, counted)

  spec after = counted_readings(marked.readings, term)
  spec before = counted_readings(given.readings, term)
  reissues.nulls_hide_no_figure(marked.readings, given.readings, term)
  reissues.nulls_stay(marked.readings, given.readings, term)
  prove every period in counted {
    total_read(period, after) == total_read(period, before)
      and if is_fully_read(period, after) { is_fully_read(period, before) }
  } by {
    marked_period(period, term, after, before)
  }

  if case.weather.get(given.station) is some(temperatures) {
    sum_le(
      counted,
      period => earned(period, after, agreed_baseline(period, given.formula, temperatures)),
      period => earned(period, before, agreed_baseline(period, given.formula, temperatures)),
    )
  }
}

proof fn marked_period(period: Period, term: Period, marked: [Reading], given: [Reading]) {
  require term.from <= period.from, period.to <= term.to
  require is_permutation(figures_in(term, marked), figures_in(term, given))
  require reissues.keeps_nulls(marked, given, term)
  claim total_read(period, marked) == total_read(period, given)
  claim if is_fully_read(period, marked) { is_fully_read(period, given) }

  prove every reading in marked {
    if readings.figure_touches(reading, term) { given.has(reading) }
  }

  same_use(period, term, marked, given)
}
