// Lemmas that tie each year's figures to the case.
part of restatement

proof fn years_follow_from_the_case(
  case: Case,
  term: Period,
  stores: [Store],
  results: [StoreResult],
) {
  require is_permutation(stores, case.stores), stores.size == results.size
  require every at, given in stores { is_result_for(results[at], given, case, term) }
  claim if case.contract.yearly is some(yearly) {
    every year in yearly.years { results_match_case(year, case, term, results) }
  }

  if case.contract.yearly is some(yearly) {
    prove every year in yearly.years { results_match_case(year, case, term, results) } by {
      chains_year(year, case, term, stores, results)
    }
  }
}

// The results add up, for this year, to what the case's own figures come to.
spec fn results_match_case(year: Year, case: Case, term: Period, results: [StoreResult]) -> Bool {
  counted = periods_in(year, case.contract.periods)
  results.sum(one => original_in(year, one))
      == case.stores.sum(given => original_for(given, case, term, counted))
    and results.sum(one => restated_in(year, one))
      == case.stores.sum(given => restated_for(given, case, term, counted))
    and results.sum(one => agreed_in(year, one))
      == case.stores.sum(given => agreed_for(given, case, counted))
    and results.sum(one => lost_in(year, one))
      == case.stores.sum(given => lost_for(given, case, term, counted))
}

proof fn chains_year(
  year: Year,
  case: Case,
  term: Period,
  stores: [Store],
  results: [StoreResult],
) {
  require is_permutation(stores, case.stores), stores.size == results.size
  require every at, given in stores { is_result_for(results[at], given, case, term) }
  claim results_match_case(year, case, term, results)

  spec counted = periods_in(year, case.contract.periods)
  prove every at, given in stores {
    original_in(year, results[at]) == original_for(given, case, term, counted)
      and restated_in(year, results[at]) == restated_for(given, case, term, counted)
      and agreed_in(year, results[at]) == agreed_for(given, case, counted)
      and lost_in(year, results[at]) == lost_for(given, case, term, counted)
  } by {
    stores_year(year, case, term, given, results[at])
  }

  same_sum(
    results,
    one => original_in(year, one),
    stores,
    case.stores,
    given => original_for(given, case, term, counted),
  )
  same_sum(
    results,
    one => restated_in(year, one),
    stores,
    case.stores,
    given => restated_for(given, case, term, counted),
  )
  same_sum(
    results,
    one => agreed_in(year, one),
    stores,
    case.stores,
    given => agreed_for(given, case, counted),
  )
  same_sum(
    results,
    one => lost_in(year, one),
    stores,
    case.stores,
    given => lost_for(given, case, term, counted),
  )
}

proof fn same_sum(
  results: [StoreResult],
  found: fn(StoreResult) -> Int,
  stores: [Store],
  given: [Store],
  expected: fn(Store) -> Int,
) {
  require is_permutation(stores, given), stores.size == results.size
  require every at, one in stores { found(results[at]) == expected(one) }
  claim results.sum(found) == given.sum(expected)

  prove results.sum(found) == stores.sum(expected)
}

proof fn stores_year(year: Year, case: Case, term: Period, given: Store, found: StoreResult) {
  require is_result_for(found, given, case, term)

  spec counted = periods_in(year, case.contract.periods)
  claim original_in(year, found) == original_for(given, case, term, counted)
  claim restated_in(year, found) == restated_for(given, case, term, counted)
  claim agreed_in(year, found) == agreed_for(given, case, counted)
  claim lost_in(year, found) == lost_for(given, case, term, counted)

  if case.weather.get(given.station) is some(temperatures) {
    spec basis = basis_of(given, case, term, temperatures)
    store.sound_savings(
      found, given, term, case.contract.periods, temperatures, case.contract.threshold_percent,
    )
    same_sum_over_year(
      year,
      found.periods,
      case.contract.periods,
      each => each.savings.original.units,
      period => store.earned(
        period,
        counted_readings(given.readings, term),
        agreed_baseline(period, given.formula, temperatures),
      ),
    )
    same_sum_over_year(
      year,
      found.periods,
      case.contract.periods,
      each => each.savings.restated.units,
      period => store.earned(
        period,
        counted_readings(given.readings, term),
        rules.restated_baseline(period, given.changes, temperatures, basis),
      ),
    )
    same_sum_over_year(
      year,
      found.periods,
      case.contract.periods,
      each => each.agreed_baseline.units,
      period => agreed_baseline(period, given.formula, temperatures),
    )
    same_sum_over_year(
      year,
      found.periods,
      case.contract.periods,
      each => each.lost_to_closures.units,
      period => lost_baseline(period, given.changes, temperatures, basis),
    )
  }
}

proof fn same_sum_over_year(
  year: Year,
  results: [store.PeriodResult],
  term: [Period],
  found: fn(store.PeriodResult) -> Int,
  expected: fn(Period) -> Int,
) {
  require results.size == term.size
  require every at, period in term {
    results[at].period == period and found(results[at]) == expected(period)
  }

  claim results.filter(each => years.is_in_year(each.period, year)).sum(found)
    == periods_in(year, term).sum(expected)

  if term.size > 0 {
    same_sum_over_year(year, results[..term.size - 1], term[..term.size - 1], found, expected)
  }
}
