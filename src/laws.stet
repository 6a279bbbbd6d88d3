// The laws: what must never move the money. They're about whole results, from `restate` unless they
// say otherwise. Each is stated by its `require` and `claim` lines, and followed by any terms that
// it needs. Its last line only calls its proof, which is in src/proofs/.
//
// year_laws.stet has those on yearly contracts. Three smaller ones are beside their code, in
// baseline.stet, fee.stet and years.stet.
part year_laws, proofs/change_laws, proofs/reading_laws, proofs/same_money, proofs/year_laws

import time { Date }
import ./by_year { StoreYear, YearStatement }
import ./changes { Change }
import ./fee { Settlement, Terms, is_settlement }
import ./formula { Temperatures }
import ./periods { Period, are_within, is_term, periods_are_within }
import ./readings { Reading, is_figure, is_fully_read, is_null, reads_no_day_twice, total_read }
import ./reissues {
  counted_readings, differs_in_order_and_repeated_nulls, figures_in, has_more_nulls,
  has_same_members, is_rebilled, is_replaced, is_same_bill, last_words, tidied, with_figures,
}
import ./restatement {
  Case, Contract, Statement, StoreStatement, agreed_for, is_result_for, is_settled_by_year,
  is_year_for, lost_for, original_for, restate, restated_for,
}
import ./rules {
  Basis, Role, agreed_baseline, basis_for, by_chain, days_of, degrees_on, has_accepted_days,
  is_accepted, is_by_contractor, lost_baseline, lost_use, restated_baseline, restated_use, role_on,
  total_use,
}
import ./store { PeriodResult, Store, StoreResult, earned, restate_store }
import ./units { Percent }
import ./year_fee { YearOutcome, are_outcomes, surplus_before }
import ./years { Year, Yearly, periods_in }

// Two cases come to the same money if they agree on all of this.
spec fn is_same_money(a: Statement, b: Statement) -> Bool {
  a.original == b.original
    and a.restated == b.restated
    and a.settlement == b.settlement
    and original_years(a) == original_years(b)
    and restated_years(a) == restated_years(b)
}

// The years' outcomes against one baseline. A statement with no years has none.
spec fn original_years(found: Statement) -> [YearOutcome] {
  if found.years is some(settled) { settled.map(each => each.original) } else { [] }
}

spec fn restated_years(found: Statement) -> [YearOutcome] {
  if found.years is some(settled) { settled.map(each => each.restated) } else { [] }
}

// Adding, removing or altering any of the contractor's changes leaves the money as it was.
pub proof fn contractors_work_never_moves_the_fee(case: Case, stores: List<Store>) {
  require stores.size == case.stores.size
  require every at, one in stores { differs_in_contractors_work(one, case.stores[at]) }

  spec other = Case { ..case, stores }
  claim if restate(case) returns a and restate(other) returns b { is_same_money(a, b) }

  work_and_order_never_move_the_fee(case, stores)
}

spec fn differs_in_contractors_work(a: Store, b: Store) -> Bool {
  a.station == b.station
    and a.formula == b.formula
    and a.readings == b.readings
    and by_chain(a.changes) == by_chain(b.changes)
}

// If the chain changed nothing, restating changes nothing.
pub proof fn only_the_chains_changes_move_the_fee(case: Case) {
  require every one in case.stores {
    every change in one.changes { is_by_contractor(change) }
  }

  claim if restate(case) returns found {
    found.restated == found.original and restated_years(found) == original_years(found)
  }

  prove_only_the_chains_changes_move_the_fee(case)
}

// Whatever its dates and standby load, a closure raises none of its store's periods' baselines. A
// period can be a single day. This is about `restate_store`.
pub proof fn closing_a_store_never_raises_its_baseline(
  given: Store,
  closed: Store,
  term: Period,
  periods: [Period],
  temperatures: Temperatures,
  threshold: Percent,
) {
  require is_term(term, periods), only_adds_closures(closed, given)
  claim if restate_store(given, term, periods, temperatures, threshold) returns before
      and restate_store(closed, term, periods, temperatures, threshold) returns after {
    every at in 0..periods.size {
      after.periods[at].restated_baseline <= before.periods[at].restated_baseline
    }
  }

  prove_closing_a_store_never_raises_its_baseline(
    given, closed, term, periods, temperatures, threshold,
  )
}

// It's the given store, with any number of closures after its own changes.
spec fn only_adds_closures(closed: Store, given: Store) -> Bool {
  kept = given.changes.size
  closed.formula == given.formula
    and kept <= closed.changes.size
    and closed.changes[..kept] == given.changes
    and every change in closed.changes[kept..] { change.what is :closure(_) }
}

// Listing the stores in another order leaves the money as it was.
pub proof fn order_of_stores_never_moves_the_fee(case: Case, stores: List<Store>) {
  require is_permutation(stores, case.stores)

  spec other = Case { ..case, stores }
  claim if restate(case) returns a and restate(other) returns b { is_same_money(a, b) }

  prove_order_of_stores_never_moves_the_fee(case, stores)
}

// So does listing any store's readings or changes in another order.
pub proof fn order_of_readings_and_changes_never_moves_the_fee(case: Case, stores: List<Store>) {
  require stores.size == case.stores.size
  require every at, one in stores { differs_in_order(one, case.stores[at]) }

  spec other = Case { ..case, stores }
  claim if restate(case) returns a and restate(other) returns b { is_same_money(a, b) }

  work_and_order_never_move_the_fee(case, stores)
}

spec fn differs_in_order(a: Store, b: Store) -> Bool {
  a.station == b.station
    and a.formula == b.formula
    and is_permutation(a.readings, b.readings)
    and is_permutation(a.changes, b.changes)
}

// Listing any readings more than once leaves the money as it was, unless it gets the case refused.
pub proof fn repeated_readings_never_move_the_fee(case: Case, stores: List<Store>) {
  require stores.size == case.stores.size
  require every at, one in stores {
    differs_in_readings(one, case.stores[at])
      and has_same_members(one.readings, case.stores[at].readings)
  }

  spec other = Case { ..case, stores }
  claim if restate(case) returns a and restate(other) returns b { is_same_money(a, b) }

  prove_repeated_readings_never_move_the_fee(case, stores)
}

spec fn differs_in_readings(a: Store, b: Store) -> Bool {
  a.station == b.station and a.formula == b.formula and a.changes == b.changes
}

// The money is what it would be if every reading that a figure replaces were deleted by hand.
pub proof fn earlier_versions_never_move_the_fee(case: Case, stores: List<Store>) {
  require stores.size == case.stores.size
  require every at, one in stores {
    differs_in_readings(one, case.stores[at]) and one.readings == tidied(case.stores[at].readings)
  }

  spec other = Case { ..case, stores }
  claim if restate(case) returns a and restate(other) returns b { is_same_money(a, b) }

  prove_earlier_versions_never_move_the_fee(case, stores)
}

// However often a bill is reissued, no more than one of its figures counts. If its latest version
// has one, it's that.
pub proof fn a_bill_is_counted_once(case: Case) {
  claim if restate(case) returns found {
    every one in case.stores {
      every reading in one.readings { is_counted_once(reading, one.readings, found.term) }
    }
  }

  prove_a_bill_is_counted_once(case)
}

spec fn is_counted_once(reading: Reading, readings: [Reading], term: Period) -> Bool {
  counted = counted_readings(readings, term)
  counted.count(other => is_figure(other) and is_same_bill(other, reading)) <= 1
    and (is_replaced(reading, readings)
      or (is_null(reading) and is_rebilled(reading, readings))
      or counted.has(reading))
}

// Whatever else is listed, a figure counts against its period until later figures cover all of its
// days, and no longer.
pub proof fn a_loss_counts_until_it_is_billed_again(case: Case) {
  claim if restate(case) returns found {
    every given in case.stores {
      any one in found.stores {
        one.id == given.id and keeps_every_loss(one.exact, given.readings)
      }
    }
  }

  prove_a_loss_counts_until_it_is_billed_again(case)
}

spec fn keeps_every_loss(found: StoreResult, readings: [Reading]) -> Bool {
  every each in found.periods {
    is_charged_with(each, total_read(each.period, last_words(readings)))
  }
}

spec fn is_charged_with(found: PeriodResult, used: Int) -> Bool {
  original = found.agreed_baseline.units - used
  restated = found.restated_baseline.units - used
  if found.metered is :kwh(_) {
    found.savings.original.units == original and found.savings.restated.units == restated
  } else {
    found.savings.original.units == min(original, 0)
      and found.savings.restated.units == min(restated, 0)
  }
}

// Whatever else was read, nobody is paid for a period that has a null, unless that has been
// replaced or rebilled.
pub proof fn missing_readings_earn_nothing(case: Case) {
  claim if restate(case) returns found {
    every given in case.stores {
      any one in found.stores {
        one.id == given.id and pays_for_no_gap(one.exact, given.readings)
      }
    }
  }

  prove_missing_readings_earn_nothing(case)
}

spec fn pays_for_no_gap(found: StoreResult, readings: [Reading]) -> Bool {
  every each in found.periods {
    if has_a_standing_null(each.period, readings) {
      each.savings.original <= 0 and each.savings.restated <= 0
    }
  }
}

spec fn has_a_standing_null(period: Period, readings: [Reading]) -> Bool {
  any reading in readings {
    is_null(reading)
      and reading.from <= period.to
      and period.from <= reading.to
      and not is_replaced(reading, readings)
      and not is_rebilled(reading, readings)
  }
}

// Adding null readings, for any days of any stores and whenever they were issued, leaves the
// contractor no better off.
pub proof fn marking_days_missing_never_raises_the_fee(case: Case, stores: List<Store>) {
  require stores.size == case.stores.size
  require every at, one in stores { only_adds_nulls(one, case.stores[at]) }

  spec marked = Case { ..case, stores }
  claim if restate(case) returns before and restate(marked) returns after {
    after.original.fee <= before.original.fee
      and after.restated.fee <= before.restated.fee
      and earns_no_more(original_years(after), original_years(before))
      and earns_no_more(restated_years(after), restated_years(before))
  }

  prove_marking_days_missing_never_raises_the_fee(case, stores)
}

spec fn only_adds_nulls(marked: Store, given: Store) -> Bool {
  marked.station == given.station
    and marked.formula == given.formula
    and marked.changes == given.changes
    and has_more_nulls(marked.readings, given.readings)
}

spec fn earns_no_more(less: [YearOutcome], more: [YearOutcome]) -> Bool {
  less.size == more.size and every at, each in less { each.fee <= more[at].fee }
}
