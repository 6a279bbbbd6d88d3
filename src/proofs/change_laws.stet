// Proves the laws on closures, and on a chain that changed nothing.
part of laws

proof fn prove_closing_a_store_never_raises_its_baseline(
  given: Store,
  closed: Store,
  term: Period,
  periods: [Period],
  temperatures: Temperatures,
  threshold: Percent,
) {
  require is_term(term, periods), only_adds_closures(closed, given)
  claim if restate_store(given, term, periods, temperatures, threshold) returns before
      and restate_store(closed, term, periods, temperatures, threshold) returns after {
    every at in 0..periods.size {
      after.periods[at].restated_baseline <= before.periods[at].restated_baseline
    }
  }

  spec basis = basis_for(given.formula, term, temperatures, threshold)
  prove every period in periods {
    if has_accepted_days(period, given.changes, temperatures, basis)
        and has_accepted_days(period, closed.changes, temperatures, basis) {
      restated_baseline(period, closed.changes, temperatures, basis)
        <= restated_baseline(period, given.changes, temperatures, basis)
    }
  } by {
    closed_period(period, closed, given, temperatures, basis)
  }
}

proof fn closed_period(
  period: Period,
  closed: Store,
  given: Store,
  temperatures: Temperatures,
  basis: Basis,
) {
  require only_adds_closures(closed, given)
  claim if has_accepted_days(period, given.changes, temperatures, basis)
      and has_accepted_days(period, closed.changes, temperatures, basis) {
    restated_baseline(period, closed.changes, temperatures, basis)
      <= restated_baseline(period, given.changes, temperatures, basis)
  }

  if has_accepted_days(period, given.changes, temperatures, basis)
      and has_accepted_days(period, closed.changes, temperatures, basis) {
    spec added = closed.changes[given.changes.size..]
    prove every date in days_of(period) {
      restated_use(date, degrees_on(date, basis.formula, temperatures), closed.changes, basis)
        <= restated_use(date, degrees_on(date, basis.formula, temperatures), given.changes, basis)
    } by {
      closed_day(date, degrees_on(date, basis.formula, temperatures), given.changes, added, basis)
    }
  }
}

proof fn closed_day(date: Date, degree_days: Int, given: [Change], added: [Change], basis: Basis) {
  require every change in added { change.what is :closure(_) }
  require is_accepted(date, degree_days, given, basis)
  require is_accepted(date, degree_days, given + added, basis)
  claim restated_use(date, degree_days, given + added, basis)
    <= restated_use(date, degree_days, given, basis)

  prove total_use(:large, date, added, basis, 1, degree_days) == 0
  prove total_use(:small, date, added, basis, 1, degree_days) == 0
  prove total_use(:small, date, added, basis, basis.days, basis.degree_days) == 0
  prove rules.open_use(date, degree_days, given + added, basis)
    == rules.open_use(date, degree_days, given, basis)

  if given.any(change => role_on(date, change, basis) == :closure) {
    prove added.count(change => role_on(date, change, basis) == :closure) == 0
    prove total_use(:closure, date, added, basis, 1, degree_days) == 0
  }
}

proof fn prove_only_the_chains_changes_move_the_fee(case: Case) {
  require every one in case.stores {
    every change in one.changes { is_by_contractor(change) }
  }

  claim if restate(case) returns found {
    found.restated == found.original and restated_years(found) == original_years(found)
  }

  if restate(case) returns found {
    spec term = found.term
    unchanged_chain(case, term, case.contract.periods)
    if case.contract.yearly is some(yearly) {
      prove every year in yearly.years {
        is_unchanged(case, term, periods_in(year, case.contract.periods))
      } by {
        unchanged_chain(case, term, periods_in(year, case.contract.periods))
      }

      same_outcomes(restated_years(found), original_years(found), case.contract.fee, yearly)
    }
  }
}

spec fn is_unchanged(case: Case, term: Period, counted: [Period]) -> Bool {
  case.stores.sum(one => restated_for(one, case, term, counted))
      == case.stores.sum(one => original_for(one, case, term, counted))
    and case.stores.sum(one => lost_for(one, case, term, counted)) == 0
}

proof fn unchanged_chain(case: Case, term: Period, counted: [Period]) {
  require every one in case.stores {
    every change in one.changes { is_by_contractor(change) }
  }

  claim is_unchanged(case, term, counted)

  prove every one in case.stores {
    restated_for(one, case, term, counted) == original_for(one, case, term, counted)
      and lost_for(one, case, term, counted) == 0
  } by {
    unchanged_store(one, case, term, counted)
  }
}

proof fn unchanged_store(one: Store, case: Case, term: Period, counted: [Period]) {
  require every change in one.changes { is_by_contractor(change) }
  claim restated_for(one, case, term, counted) == original_for(one, case, term, counted)
  claim lost_for(one, case, term, counted) == 0

  if case.weather.get(one.station) is some(temperatures) {
    spec basis = basis_for(one.formula, term, temperatures, case.contract.threshold_percent)
    prove every period in counted {
      restated_baseline(period, one.changes, temperatures, basis)
          == agreed_baseline(period, one.formula, temperatures)
        and lost_baseline(period, one.changes, temperatures, basis) == 0
    } by {
      prove every date in days_of(period) {
        restated_use(date, degrees_on(date, one.formula, temperatures), one.changes, basis)
            == rules.agreed_use(one.formula, 1, degrees_on(date, one.formula, temperatures))
          and lost_use(date, degrees_on(date, one.formula, temperatures), one.changes, basis) == 0
      }
    }
  }
}
