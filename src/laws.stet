// What must never move the money. These are about whole results, from `restate` unless they say
// otherwise.
import time { Date }
import ./changes { Change }
import ./fee { Outcome, Terms, is_outcome }
import ./formula { Temperatures }
import ./periods { Period }
import ./readings { Reading, is_fully_read, total_read }
import ./restatement { Case, Statement, is_result_for, original_for, restate, restated_for }
import ./rules {
  Basis, Role, basis_for, days_of, degrees_on, has_accepted_days, is_accepted, is_by_contractor,
  restated_baseline, restated_use, role_on, total_use, use_of,
}
import ./store { Store, StoreResult, restate_store }
import ./units { Percent }

// Adding, removing or altering any of the contractor's changes leaves the money as it was, and so
// does listing a store's readings or changes in another order.
pub proof fn contractors_work_never_moves_the_fee(case: Case, stores: List<Store>) {
  require stores.size == case.stores.size
  require every at, one in stores { is_alike(one, case.stores[at]) }

  spec other = Case { ..case, stores }
  claim if restate(case) returns a and restate(other) returns b { is_same_money(a, b) }

  prove every at, one in stores {
    original_for(one, other, case.contract.periods)
        == original_for(case.stores[at], case, case.contract.periods)
      and restated_for(one, other, case.contract.periods)
        == restated_for(case.stores[at], case, case.contract.periods)
  } by {
    alike_stores_save_the_same(one, case.stores[at], case)
  }

  // The original savings are equal, and so are the restated ones.
  prove stores.sum(one => original_for(one, other, case.contract.periods))
    == case.stores.sum(one => original_for(one, case, case.contract.periods))

  // Equal savings come to the same fee.
  prove stores.sum(one => restated_for(one, other, case.contract.periods))
    == case.stores.sum(one => restated_for(one, case, case.contract.periods))
}

pub proof fn order_of_stores_never_moves_the_fee(case: Case, stores: List<Store>) {
  require is_permutation(stores, case.stores)

  spec other = Case { ..case, stores }
  claim if restate(case) returns a and restate(other) returns b { is_same_money(a, b) }
}

// If the chain changed nothing, restating changes nothing.
pub proof fn only_the_chains_changes_move_the_fee(case: Case) {
  require every one in case.stores {
    every change in one.changes { is_by_contractor(change) }
  }

  claim if restate(case) returns found { found.restated == found.original }

  prove every one in case.stores {
    restated_for(one, case, case.contract.periods) == original_for(one, case, case.contract.periods)
  } by {
    unchanged_store(one, case)
  }
}

// Whatever else was read, nobody is paid for a period that has a reading with no figure.
pub proof fn missing_readings_earn_nothing(case: Case) {
  claim if restate(case) returns found {
    every given in case.stores {
      any one in found.stores {
        one.id == given.id and pays_for_no_gap(one.exact, given.readings)
      }
    }
  }

  prove every given: Store, exact: StoreResult {
    if is_result_for(exact, given, case) { pays_for_no_gap(exact, given.readings) }
  }
}

spec fn pays_for_no_gap(found: StoreResult, readings: [Reading]) -> Bool {
  every each in found.periods {
    if lacks_a_figure(each.period, readings) {
      each.savings.original <= 0 and each.savings.restated <= 0
    }
  }
}

spec fn lacks_a_figure(period: Period, readings: [Reading]) -> Bool {
  any reading in readings {
    reading.kwh is none and reading.from <= period.to and period.from <= reading.to
  }
}

// Adding null readings, for any days of any stores, leaves the contractor no better off.
pub proof fn marking_days_missing_never_raises_the_fee(case: Case, stores: List<Store>) {
  require stores.size == case.stores.size
  require every at, one in stores { only_adds_nulls(one, case.stores[at]) }

  spec marked = Case { ..case, stores }
  claim if restate(case) returns before and restate(marked) returns after {
    after.original.fee <= before.original.fee and after.restated.fee <= before.restated.fee
  }

  prove every at, one in stores {
    original_for(one, marked, case.contract.periods)
        <= original_for(case.stores[at], case, case.contract.periods)
      and restated_for(one, marked, case.contract.periods)
        <= restated_for(case.stores[at], case, case.contract.periods)
  } by {
    marked_store_saves_no_more(one, case.stores[at], case)
  }

  prove stores.sum(one => original_for(one, marked, case.contract.periods))
    <= case.stores.sum(one => original_for(one, case, case.contract.periods))
  prove stores.sum(one => restated_for(one, marked, case.contract.periods))
    <= case.stores.sum(one => restated_for(one, case, case.contract.periods))
}

// It has all of the given store's readings, and the same ones with figures.
spec fn only_adds_nulls(marked: Store, given: Store) -> Bool {
  marked.station == given.station
    and marked.formula == given.formula
    and marked.changes == given.changes
    and is_permutation(with_figures(marked.readings), with_figures(given.readings))
    and every reading in given.readings { marked.readings.has(reading) }
}

spec fn with_figures(readings: [Reading]) -> [Reading] {
  readings.filter(reading => reading.kwh is not none)
}

proof fn marked_store_saves_no_more(marked: Store, given: Store, case: Case) {
  require only_adds_nulls(marked, given)
  claim original_for(marked, case, case.contract.periods)
    <= original_for(given, case, case.contract.periods)
  claim restated_for(marked, case, case.contract.periods)
    <= restated_for(given, case, case.contract.periods)

  prove every period in case.contract.periods {
    total_read(period, marked.readings) == total_read(period, given.readings)
      and if is_fully_read(period, marked.readings) { is_fully_read(period, given.readings) }
  } by {
    marked_period(period, marked, given)
  }
}

proof fn marked_period(period: Period, marked: Store, given: Store) {
  require only_adds_nulls(marked, given)
  claim total_read(period, marked.readings) == total_read(period, given.readings)
  claim if is_fully_read(period, marked.readings) { is_fully_read(period, given.readings) }

  prove every reading in marked.readings {
    if reading.kwh is not none { given.readings.has(reading) }
  }

  prove total_read(period, marked.readings) == total_read(period, with_figures(marked.readings))

  // The same goes for the given readings, since a null adds nothing.
  prove total_read(period, given.readings) == total_read(period, with_figures(given.readings))
}

// Whatever its dates and standby load, a closure raises none of its store's periods' baselines. A
// period can be a single day. This is about `restate_store`.
pub proof fn closing_a_store_never_raises_its_baseline(
  given: Store,
  closed: Store,
  periods: [Period],
  temperatures: Temperatures,
  threshold: Percent,
) {
  require only_adds_closures(closed, given)
  claim if restate_store(given, periods, temperatures, threshold) returns before
      and restate_store(closed, periods, temperatures, threshold) returns after {
    every at in 0..periods.size {
      after.periods[at].restated_baseline <= before.periods[at].restated_baseline
    }
  }

  spec basis = basis_for(given.formula, periods, temperatures, threshold)
  prove every period in periods {
    if has_accepted_days(period, given.changes, temperatures, basis)
        and has_accepted_days(period, closed.changes, temperatures, basis) {
      restated_baseline(period, closed.changes, temperatures, basis)
        <= restated_baseline(period, given.changes, temperatures, basis)
    }
  } by {
    closed_period(period, closed, given, temperatures, basis)
  }
}

// It's the given store, with any number of closures after its own changes.
spec fn only_adds_closures(closed: Store, given: Store) -> Bool {
  kept = given.changes.size
  closed.formula == given.formula
    and kept <= closed.changes.size
    and closed.changes[..kept] == given.changes
    and every change in closed.changes[kept..] { change.what is :closure(_) }
}

proof fn closed_period(
  period: Period,
  closed: Store,
  given: Store,
  temperatures: Temperatures,
  basis: Basis,
) {
  require only_adds_closures(closed, given)
  claim if has_accepted_days(period, given.changes, temperatures, basis)
      and has_accepted_days(period, closed.changes, temperatures, basis) {
    restated_baseline(period, closed.changes, temperatures, basis)
      <= restated_baseline(period, given.changes, temperatures, basis)
  }

  if has_accepted_days(period, given.changes, temperatures, basis)
      and has_accepted_days(period, closed.changes, temperatures, basis) {
    spec added = closed.changes[given.changes.size..]
    prove every date in days_of(period) {
      restated_use(date, degrees_on(date, basis.formula, temperatures), closed.changes, basis)
        <= restated_use(date, degrees_on(date, basis.formula, temperatures), given.changes, basis)
    } by {
      closed_day(date, degrees_on(date, basis.formula, temperatures), given.changes, added, basis)
    }
  }
}

proof fn closed_day(date: Date, degree_days: Int, given: [Change], added: [Change], basis: Basis) {
  require every change in added { change.what is :closure(_) }
  require is_accepted(date, degree_days, given, basis)
  require is_accepted(date, degree_days, given + added, basis)
  claim restated_use(date, degree_days, given + added, basis)
    <= restated_use(date, degree_days, given, basis)

  prove total_use(:large, date, added, basis, 1, degree_days) == 0
  prove total_use(:small, date, added, basis, 1, degree_days) == 0
  prove total_use(:small, date, added, basis, basis.days, basis.degree_days) == 0
  prove rules.open_use(date, degree_days, given + added, basis)
    == rules.open_use(date, degree_days, given, basis)

  if given.any(change => role_on(date, change, basis) == :closure) {
    prove added.count(change => role_on(date, change, basis) == :closure) == 0
    prove total_use(:closure, date, added, basis, 1, degree_days) == 0
  }
}

spec fn is_same_money(a: Statement, b: Statement) -> Bool {
  a.original == b.original and a.restated == b.restated and a.settlement == b.settlement
}

// The stores differ only in their ids, the contractor's changes and the order of their lists.
spec fn is_alike(a: Store, b: Store) -> Bool {
  a.station == b.station
    and a.formula == b.formula
    and is_permutation(a.readings, b.readings)
    and is_permutation(by_chain(a.changes), by_chain(b.changes))
}

spec fn by_chain(changes: [Change]) -> [Change] {
  changes.filter(change => not is_by_contractor(change))
}

proof fn alike_stores_save_the_same(a: Store, b: Store, case: Case) {
  require is_alike(a, b)
  claim original_for(a, case, case.contract.periods) == original_for(b, case, case.contract.periods)
  claim restated_for(a, case, case.contract.periods) == restated_for(b, case, case.contract.periods)

  prove every period in case.contract.periods {
    is_fully_read(period, a.readings) == is_fully_read(period, b.readings)
      and total_read(period, a.readings) == total_read(period, b.readings)
  } by {
    same_readings(period, a.readings, b.readings)
  }

  if case.weather.get(a.station) is some(temperatures) {
    spec basis =
      basis_for(a.formula, case.contract.periods, temperatures, case.contract.threshold_percent)
    prove every period in case.contract.periods {
      restated_baseline(period, a.changes, temperatures, basis)
        == restated_baseline(period, b.changes, temperatures, basis)
    } by {
      same_baseline(period, a.changes, b.changes, temperatures, basis)
    }
  }
}

proof fn same_readings(period: Period, a: [Reading], b: [Reading]) {
  require is_permutation(a, b)
  claim is_fully_read(period, a) == is_fully_read(period, b)
  claim total_read(period, a) == total_read(period, b)
}

proof fn same_baseline(
  period: Period,
  a: [Change],
  b: [Change],
  temperatures: Temperatures,
  basis: Basis,
) {
  require is_permutation(by_chain(a), by_chain(b))
  claim restated_baseline(period, a, temperatures, basis)
    == restated_baseline(period, b, temperatures, basis)

  prove every date in days_of(period) {
    restated_use(date, degrees_on(date, basis.formula, temperatures), a, basis)
      == restated_use(date, degrees_on(date, basis.formula, temperatures), b, basis)
  } by {
    same_day(date, degrees_on(date, basis.formula, temperatures), a, b, basis)
  }
}

proof fn same_day(date: Date, degree_days: Int, a: [Change], b: [Change], basis: Basis) {
  require is_permutation(by_chain(a), by_chain(b))
  claim restated_use(date, degree_days, a, basis) == restated_use(date, degree_days, b, basis)

  prove a.any(change => role_on(date, change, basis) == :closure)
    == by_chain(a).any(change => role_on(date, change, basis) == :closure)

  // The same goes for b, since a closure is never the contractor's.
  prove b.any(change => role_on(date, change, basis) == :closure)
    == by_chain(b).any(change => role_on(date, change, basis) == :closure)

  same_total(:closure, date, a, b, basis, 1, degree_days)
  same_total(:large, date, a, b, basis, 1, degree_days)
  same_total(:small, date, a, b, basis, 1, degree_days)
  same_total(:small, date, a, b, basis, basis.days, basis.degree_days)
}

proof fn same_total(
  role: Role,
  date: Date,
  a: [Change],
  b: [Change],
  basis: Basis,
  days: Int,
  degree_days: Int,
) {
  require role != :ignored, is_permutation(by_chain(a), by_chain(b))
  claim total_use(role, date, a, basis, days, degree_days)
    == total_use(role, date, b, basis, days, degree_days)

  prove total_use(role, date, a, basis, days, degree_days)
    == total_use(role, date, by_chain(a), basis, days, degree_days)

  // The same goes for b, since the contractor's changes are always ignored.
  prove total_use(role, date, b, basis, days, degree_days)
    == total_use(role, date, by_chain(b), basis, days, degree_days)
}

proof fn unchanged_store(one: Store, case: Case) {
  require every change in one.changes { is_by_contractor(change) }
  claim restated_for(one, case, case.contract.periods)
    == original_for(one, case, case.contract.periods)

  if case.weather.get(one.station) is some(temperatures) {
    spec basis =
      basis_for(one.formula, case.contract.periods, temperatures, case.contract.threshold_percent)
    prove every period in case.contract.periods {
      restated_baseline(period, one.changes, temperatures, basis)
        == rules.agreed_baseline(period, one.formula, temperatures)
    } by {
      prove every date in days_of(period) {
        restated_use(date, degrees_on(date, one.formula, temperatures), one.changes, basis)
          == rules.agreed_use(one.formula, 1, degrees_on(date, one.formula, temperatures))
      }
    }
  }
}
