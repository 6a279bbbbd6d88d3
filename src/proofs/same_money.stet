// Proves the laws which say that two cases come to the same money.
part of laws

// Adding, removing or altering any of the contractor's changes leaves the money as it was, and so
// does listing a store's readings or changes in another order.
proof fn work_and_order_never_move_the_fee(case: Case, stores: List<Store>) {
  require stores.size == case.stores.size
  require every at, one in stores { differs_in_work_and_order(one, case.stores[at]) }

  spec other = Case { ..case, stores }
  claim if restate(case) returns a and restate(other) returns b { is_same_money(a, b) }

  if restate(case) returns found {
    spec term = found.term
    prove every at, one in stores { differs_in_what_is_ignored(one, case.stores[at], term) } by {
      reissues.order_is_ignored(one.readings, case.stores[at].readings, term)
    }

    what_is_ignored_never_moves_the_fee(case, stores, term)
  }
}

// The stores differ only in their ids, the contractor's changes and the order of their lists.
spec fn differs_in_work_and_order(a: Store, b: Store) -> Bool {
  a.station == b.station
    and a.formula == b.formula
    and is_permutation(a.readings, b.readings)
    and is_permutation(by_chain(a.changes), by_chain(b.changes))
}

proof fn prove_order_of_stores_never_moves_the_fee(case: Case, stores: List<Store>) {
  require is_permutation(stores, case.stores)

  spec other = Case { ..case, stores }
  claim if restate(case) returns a and restate(other) returns b { is_same_money(a, b) }

  if restate(case) returns found { same_totals_come_to_the_same_money(case, stores, found.term) }
}

proof fn prove_earlier_versions_never_move_the_fee(case: Case, stores: List<Store>) {
  require stores.size == case.stores.size
  require every at, one in stores {
    differs_in_readings(one, case.stores[at]) and one.readings == tidied(case.stores[at].readings)
  }

  spec other = Case { ..case, stores }
  claim if restate(case) returns a and restate(other) returns b { is_same_money(a, b) }

  if restate(case) returns found {
    spec term = found.term
    prove every at, one in stores { differs_in_what_is_ignored(one, case.stores[at], term) } by {
      reissues.tidying_changes_nothing(case.stores[at].readings, term)
    }

    what_is_ignored_never_moves_the_fee(case, stores, term)
  }
}

proof fn prove_repeated_readings_never_move_the_fee(case: Case, stores: List<Store>) {
  require stores.size == case.stores.size
  require every at, one in stores {
    differs_in_readings(one, case.stores[at])
      and has_same_members(one.readings, case.stores[at].readings)
  }

  spec other = Case { ..case, stores }
  claim if restate(case) returns a and restate(other) returns b { is_same_money(a, b) }

  if restate(case) returns a and restate(other) returns b {
    spec term = a.term
    prove b.term == term
    prove every at, one in stores { differs_in_what_is_ignored(one, case.stores[at], term) } by {
      reissues.repeats_are_ignored(one.readings, case.stores[at].readings, term)
    }

    what_is_ignored_never_moves_the_fee(case, stores, term)
  }
}

// They may also differ in repeated nulls, and in the readings that don't count.
spec fn differs_in_what_is_ignored(a: Store, b: Store, term: Period) -> Bool {
  a.station == b.station
    and a.formula == b.formula
    and differs_in_order_and_repeated_nulls(
      counted_readings(a.readings, term),
      counted_readings(b.readings, term),
    )
    and is_permutation(by_chain(a.changes), by_chain(b.changes))
}

proof fn what_is_ignored_never_moves_the_fee(case: Case, stores: List<Store>, term: Period) {
  require is_term(term, case.contract.periods), stores.size == case.stores.size
  require every at, one in stores { differs_in_what_is_ignored(one, case.stores[at], term) }

  spec other = Case { ..case, stores }
  claim if restate(case) returns a and restate(other) returns b { is_same_money(a, b) }

  chains_have_the_same_totals(case, stores, term, case.contract.periods)

  // The same goes for each year's periods.
  prove every year in years_of(case) {
    has_same_totals(case, other, term, periods_in(year, case.contract.periods))
  } by {
    // The lemma holds for any periods.
    chains_have_the_same_totals(case, stores, term, periods_in(year, case.contract.periods))
  }

  same_totals_come_to_the_same_money(case, stores, term)
}

spec fn has_same_totals(a: Case, b: Case, term: Period, counted: [Period]) -> Bool {
  has_same_savings(a, b, term, counted) and has_same_closures(a, b, term, counted)
}

// The chains' exact savings for those periods are equal.
spec fn has_same_savings(a: Case, b: Case, term: Period, counted: [Period]) -> Bool {
  a.stores.sum(one => original_for(one, a, term, counted))
      == b.stores.sum(one => original_for(one, b, term, counted))
    and a.stores.sum(one => restated_for(one, a, term, counted))
      == b.stores.sum(one => restated_for(one, b, term, counted))
}

// The chains' agreed baselines for those periods are equal, and so are the parts that they lose.
spec fn has_same_closures(a: Case, b: Case, term: Period, counted: [Period]) -> Bool {
  a.stores.sum(one => agreed_for(one, a, counted))
      == b.stores.sum(one => agreed_for(one, b, counted))
    and a.stores.sum(one => lost_for(one, a, term, counted))
      == b.stores.sum(one => lost_for(one, b, term, counted))
}

proof fn same_totals_come_to_the_same_money(case: Case, stores: List<Store>, term: Period) {
  spec other = Case { ..case, stores }

  require is_term(term, case.contract.periods)
  require has_same_totals(case, other, term, case.contract.periods)
  require every year in years_of(case) {
    has_same_totals(case, other, term, periods_in(year, case.contract.periods))
  }

  claim if restate(case) returns a and restate(other) returns b { is_same_money(a, b) }

  prove if restate(case) returns a and restate(other) returns b {
    a.term == term and b.term == term
  }

  if case.contract.yearly is some(yearly) and restate(case) returns a and restate(other) returns b {
    same_outcomes(original_years(a), original_years(b), case.contract.fee, yearly)
    same_outcomes(restated_years(a), restated_years(b), case.contract.fee, yearly)
  }
}

spec fn years_of(case: Case) -> [Year] {
  if case.contract.yearly is some(yearly) { yearly.years } else { [] }
}

proof fn chains_have_the_same_totals(
  case: Case,
  stores: List<Store>,
  term: Period,
  counted: [Period],
) {
  require stores.size == case.stores.size
  require every at, one in stores { differs_in_what_is_ignored(one, case.stores[at], term) }

  spec other = Case { ..case, stores }
  claim has_same_totals(case, other, term, counted)

  prove every at, one in stores {
    original_for(one, other, term, counted) == original_for(case.stores[at], case, term, counted)
      and restated_for(one, other, term, counted)
        == restated_for(case.stores[at], case, term, counted)
      and agreed_for(one, other, counted) == agreed_for(case.stores[at], case, counted)
      and lost_for(one, other, term, counted) == lost_for(case.stores[at], case, term, counted)
  } by {
    stores_save_the_same(one, case.stores[at], case, term, counted)
  }
}

proof fn stores_save_the_same(a: Store, b: Store, case: Case, term: Period, counted: [Period]) {
  require differs_in_what_is_ignored(a, b, term)

  claim original_for(a, case, term, counted) == original_for(b, case, term, counted)
  claim restated_for(a, case, term, counted) == restated_for(b, case, term, counted)
  claim lost_for(a, case, term, counted) == lost_for(b, case, term, counted)

  prove every period in counted {
    is_fully_read(period, counted_readings(a.readings, term))
        == is_fully_read(period, counted_readings(b.readings, term))
      and total_read(period, counted_readings(a.readings, term))
        == total_read(period, counted_readings(b.readings, term))
  } by {
    same_readings(period, counted_readings(a.readings, term), counted_readings(b.readings, term))
  }

  if case.weather.get(a.station) is some(temperatures) {
    same_original_savings(a, b, term, counted, temperatures)

    spec basis = basis_for(a.formula, term, temperatures, case.contract.threshold_percent)
    prove every period in counted {
      restated_baseline(period, a.changes, temperatures, basis)
          == restated_baseline(period, b.changes, temperatures, basis)
        and lost_baseline(period, a.changes, temperatures, basis)
          == lost_baseline(period, b.changes, temperatures, basis)
    } by {
      same_baseline(period, a.changes, b.changes, temperatures, basis)
    }
  }
}

proof fn same_original_savings(
  a: Store,
  b: Store,
  term: Period,
  counted: [Period],
  temperatures: Temperatures,
) {
  spec read_in_a = counted_readings(a.readings, term)
  spec read_in_b = counted_readings(b.readings, term)

  require a.formula == b.formula, differs_in_order_and_repeated_nulls(read_in_a, read_in_b)

  claim store.original_savings(a, term, counted, temperatures)
    == store.original_savings(b, term, counted, temperatures)

  if counted.size > 0 {
    same_readings(counted[counted.size - 1], read_in_a, read_in_b)
    same_original_savings(a, b, term, counted[..counted.size - 1], temperatures)
  }
}

proof fn same_readings(period: Period, a: [Reading], b: [Reading]) {
  require differs_in_order_and_repeated_nulls(a, b)
  claim is_fully_read(period, a) == is_fully_read(period, b)
  claim total_read(period, a) == total_read(period, b)

  prove total_read(period, a) == total_read(period, with_figures(a))

  // The same goes for b, since a null adds nothing.
  prove total_read(period, b) == total_read(period, with_figures(b))
}

proof fn same_baseline(
  period: Period,
  a: [Change],
  b: [Change],
  temperatures: Temperatures,
  basis: Basis,
) {
  require is_permutation(by_chain(a), by_chain(b))
  claim restated_baseline(period, a, temperatures, basis)
    == restated_baseline(period, b, temperatures, basis)
  claim lost_baseline(period, a, temperatures, basis)
    == lost_baseline(period, b, temperatures, basis)

  prove every date in days_of(period) {
    restated_use(date, degrees_on(date, basis.formula, temperatures), a, basis)
        == restated_use(date, degrees_on(date, basis.formula, temperatures), b, basis)
      and lost_use(date, degrees_on(date, basis.formula, temperatures), a, basis)
        == lost_use(date, degrees_on(date, basis.formula, temperatures), b, basis)
  } by {
    same_day(date, degrees_on(date, basis.formula, temperatures), a, b, basis)
  }
}

proof fn same_day(date: Date, degree_days: Int, a: [Change], b: [Change], basis: Basis) {
  require is_permutation(by_chain(a), by_chain(b))
  claim restated_use(date, degree_days, a, basis) == restated_use(date, degree_days, b, basis)
  claim lost_use(date, degree_days, a, basis) == lost_use(date, degree_days, b, basis)

  prove a.any(change => role_on(date, change, basis) == :closure)
    == by_chain(a).any(change => role_on(date, change, basis) == :closure)

  // The same goes for b, since a closure is never the contractor's.
  prove b.any(change => role_on(date, change, basis) == :closure)
    == by_chain(b).any(change => role_on(date, change, basis) == :closure)

  same_total(:closure, date, a, b, basis, 1, degree_days)
  same_total(:large, date, a, b, basis, 1, degree_days)
  same_total(:small, date, a, b, basis, 1, degree_days)
  same_total(:small, date, a, b, basis, basis.days, basis.degree_days)
}

proof fn same_total(
  role: Role,
  date: Date,
  a: [Change],
  b: [Change],
  basis: Basis,
  days: Int,
  degree_days: Int,
) {
  require role != :ignored, is_permutation(by_chain(a), by_chain(b))
  claim total_use(role, date, a, basis, days, degree_days)
    == total_use(role, date, b, basis, days, degree_days)

  prove total_use(role, date, a, basis, days, degree_days)
    == total_use(role, date, by_chain(a), basis, days, degree_days)

  // The same goes for b, since the contractor's changes are always ignored.
  prove total_use(role, date, b, basis, days, degree_days)
    == total_use(role, date, by_chain(b), basis, days, degree_days)
}
