// Restates the whole chain: `restate` takes a Case and returns a Statement. It uses no ports.
part proofs/restatement

import json { Json }
import unicode
import ./by_year {
  YearStatement, agreed_in, are_years, has_ordered_periods, lost_in, original_in, restated_in,
  settle_years,
}
import ./fee { Outcome, Settlement, is_outcome, is_settlement }
import ./formula { Temperatures }
import ./ids { repeated_id }
import ./periods { Period, is_term, term_of }
import ./problem { Problem }
import ./reissues { counted_readings }
import ./rules { Basis, agreed_baseline, basis_for, lost_baseline }
import ./store { Store, StoreResult, is_sound, original_savings, restate_store, restated_savings }
import ./units { Energy, Money, Percent, per_kwh }
import ./whole_kwh { WholeKwh, in_whole_kwh, is_within_a_kwh }
import ./year_fee { cut_by, is_sum_of, whole_term }
import ./years { Year, Yearly, add_up_to, check_dates, check_totals, fill_term, periods_in }

pub data Contract {
  periods: List<Period>,
  threshold_percent: Percent,
  fee: fee.Terms,
  yearly: Yearly? = none,  // Without this, the term is settled as a whole.
}

pub data Case {
  contract: Contract,
  fee_paid: Money,  // All that the contractor has had for this term, less what it has paid back.
  weather: Map<Text, Temperatures>,  // By the station's name.
  stores: List<Store>,
}

// A store's part of the chain's whole kilowatt-hours, and the exact figures behind it.
pub data StoreStatement { id: Text, original_kwh: Int, restated_kwh: Int, exact: StoreResult }

pub data Statement {
  term: Period,
  original: Outcome,  // What the same readings come to against the agreed baseline.
  restated: Outcome,
  fee_paid: Money,
  settlement: Settlement,
  stores: List<StoreStatement>,        // In order of id.
  years: List<YearStatement>? = none,  // For a yearly contract. The figures above are their sums.
}

pub Case is Json
pub Statement is Json

// `store` is none if the problem is with the contract or the chain's totals.
pub data Refusal { store: Text?, problem: Problem }

pub Refusal is Shown {
  fn text(self) -> Text {
    if @store is some(id) { "store \"{id}\": {@problem}" } else { "{@problem}" }
  }
}

pub fn restate(case: Case) -> Statement fails Refusal uses nothing {
  spec is_one_term = case.contract.yearly is none
  claim if succeeds { result.stores.size == case.stores.size }
  claim if succeeds and is_one_term { is_apportioned(result.stores) }

  claim if succeeds {
    every one in result.stores {
      any given in case.stores {
        given.id == one.id and is_result_for(one.exact, given, case, result.term)
      }
    }
  }

  // No store is left out, and none is listed twice, even with white space around its id.
  claim if succeeds { case.stores.all_distinct(one => unicode.trim(one.id)) }
  claim if succeeds {
    every given in case.stores {
      any one in result.stores {
        one.id == given.id and is_result_for(one.exact, given, case, result.term)
      }
    }
  }

  claim if succeeds {
    every at, one in result.stores {
      every earlier in 0..at { result.stores[earlier].id < one.id }
    }
  }

  // The savings that the fee is paid on follow from the case alone.
  claim if succeeds and is_one_term {
    result.original.savings_kwh
        == case.stores
          .sum(given => original_for(given, case, result.term, case.contract.periods))
          .floor_div(per_kwh)
      and result.restated.savings_kwh
        == case.stores
          .sum(given => restated_for(given, case, result.term, case.contract.periods))
          .floor_div(per_kwh)
  }

  claim if succeeds { is_term(result.term, case.contract.periods) }
  claim if succeeds { result.fee_paid == case.fee_paid }
  claim if succeeds {
    is_settlement(result.settlement, result.restated.fee, case.fee_paid)
  }

  claim if succeeds and is_one_term {
    is_outcome(result.original, case.contract.fee, result.stores.sum(one => one.original_kwh))
      and is_outcome(result.restated, case.contract.fee, result.stores.sum(one => one.restated_kwh))
  }

  claim if succeeds and is_one_term { result.years is none }
  claim if succeeds and case.contract.yearly is some(yearly) {
    fill_term(yearly.years, result.term, case.contract.periods)
      and add_up_to(yearly.years, case.contract.fee.guaranteed_kwh, case.fee_paid)
      and is_settled_by_year(result, yearly, case.contract.fee)
  }

  claim if succeeds and case.contract.yearly is some(yearly) and result.years is some(settled) {
    every at, year in yearly.years {
      is_year_for(settled[at], year, yearly.ease_for_closures, case, result.term)
    }
  }

  term = checked_term(case) catch problem { fail Refusal { store: none, problem } }

  stores = in_order_of_id(case.stores)
  results = stores.map(one => {
    restate_one(one, case, term) catch problem { fail Refusal { store: one.id, problem } }
  })

  proof years_follow_from_the_case(case, term, stores, results)
  statement = conclude(case, term, stores, results) catch problem {
    fail Refusal { store: none, problem }
  }

  prove statement.stores.sum(one => one.exact.savings.original.units)
    == stores.sum(given => original_for(given, case, term, case.contract.periods))
  prove statement.stores.sum(one => one.exact.savings.restated.units)
    == stores.sum(given => restated_for(given, case, term, case.contract.periods))
  statement
}

// The figures are the ones that the store's own formula, readings, changes and station come to.
pub spec fn is_result_for(found: StoreResult, given: Store, case: Case, term: Period) -> Bool {
  case.weather.get(given.station) is some(temperatures)
    and is_sound(
      found, given, term, case.contract.periods, temperatures, case.contract.threshold_percent,
    )
}

// A store's exact figures for the periods that are `counted`, which are the term's or a year's.
// `is_result_for` rules out a station that has no weather.
pub spec fn original_for(given: Store, case: Case, term: Period, counted: [Period]) -> Int {
  temperatures = case.weather.get(given.station) else return 0
  original_savings(given, term, counted, temperatures)
}

pub spec fn restated_for(given: Store, case: Case, term: Period, counted: [Period]) -> Int {
  temperatures = case.weather.get(given.station) else return 0
  restated_savings(given, term, counted, temperatures, basis_of(given, case, term, temperatures))
}

pub spec fn agreed_for(given: Store, case: Case, counted: [Period]) -> Int {
  temperatures = case.weather.get(given.station) else return 0
  counted.sum(period => agreed_baseline(period, given.formula, temperatures))
}

pub spec fn lost_for(given: Store, case: Case, term: Period, counted: [Period]) -> Int {
  temperatures = case.weather.get(given.station) else return 0
  counted.sum(
    period => lost_baseline(
      period,
      given.changes,
      temperatures,
      basis_of(given, case, term, temperatures),
    )
  )
}

// The threshold is measured over the whole term, whichever periods are counted.
pub spec fn basis_of(given: Store, case: Case, term: Period, temperatures: Temperatures) -> Basis {
  basis_for(given.formula, term, temperatures, case.contract.threshold_percent)
}

// The year's savings and guarantees are the ones that the case's own figures come to.
pub spec fn is_year_for(
  found: YearStatement,
  year: Year,
  eases: Bool,
  case: Case,
  term: Period,
) -> Bool {
  counted = periods_in(year, case.contract.periods)
  baseline = case.stores.sum(given => agreed_for(given, case, counted))
  lost = case.stores.sum(given => lost_for(given, case, term, counted))
  found.original.savings_kwh
      == case.stores.sum(given => original_for(given, case, term, counted)).floor_div(per_kwh)
    and found.restated.savings_kwh
      == case.stores.sum(given => restated_for(given, case, term, counted)).floor_div(per_kwh)
    and found.original.guaranteed_kwh == year.guaranteed_kwh
    and found.restated.guaranteed_kwh
      == (if eases { cut_by(year.guaranteed_kwh, baseline, lost) } else { year.guaranteed_kwh })
}

// The chain's kilowatt-hours are its stores' exact savings, rounded down once, and each store's are
// within one of its own exact savings.
pub spec fn is_apportioned(stores: [StoreStatement]) -> Bool {
  stores.sum(one => one.original_kwh)
      == stores.sum(one => one.exact.savings.original.units).floor_div(per_kwh)
    and stores.sum(one => one.restated_kwh)
      == stores.sum(one => one.exact.savings.restated.units).floor_div(per_kwh)
    and every one in stores {
      is_within_a_kwh(one.original_kwh, one.exact.savings.original.units)
        and is_within_a_kwh(one.restated_kwh, one.exact.savings.restated.units)
    }
}

// The years follow from the stores' exact figures, and the term's figures are the sums of theirs.
pub spec fn is_settled_by_year(found: Statement, yearly: Yearly, terms: fee.Terms) -> Bool {
  found.years is some(settled)
    and are_years(settled, yearly, terms, found.stores.map(one => one.exact))
    and is_sum_of(found.original, settled.map(each => each.original))
    and is_sum_of(found.restated, settled.map(each => each.restated))
    and sums_years(found.stores, settled)
    and every each in settled {
      every at, one in found.stores { each.stores[at].id == one.id }
    }
}

// Each store's whole kilowatt-hours are the sum of its years'.
pub spec fn sums_years(stores: [StoreStatement], settled: [YearStatement]) -> Bool {
  every each in settled { each.stores.size == stores.size } and every at, one in stores {
    one.original_kwh == settled.sum(each => each.stores[at].original_kwh)
      and one.restated_kwh == settled.sum(each => each.stores[at].restated_kwh)
  }
}

// Returns the term, once its periods and any years are known to fit it.
fn checked_term(case: Case) -> Period {
  term = term_of(case.contract.periods)
  if case.contract.yearly is some(yearly) {
    check_dates(yearly.years, term, case.contract.periods)
    check_totals(yearly.years, case.contract.fee.guaranteed_kwh, case.fee_paid)
  }

  term
}

// Rounding breaks ties by position, so sorting keeps the input's order out of the result.
fn in_order_of_id(given: [Store]) -> List<Store> {
  claim if succeeds { is_permutation(result, given) }
  claim if succeeds { given.all_distinct(one => unicode.trim(one.id)) }
  claim if succeeds {
    every at, one in result {
      every earlier in 0..at { result[earlier].id < one.id }
    }
  }

  if repeated_id(given.map(one => one.id)) is some(id) {
    fail Refusal { store: id, problem: :duplicate_store }
  }

  given.sorted_by(one => one.id[..])
}

fn restate_one(one: Store, case: Case, term: Period) -> StoreResult {
  proved require is_term(term, case.contract.periods)
  claim if succeeds {
    is_result_for(result, one, case, term) and has_ordered_periods(result)
  }

  claim if succeeds {
    result.savings.original.units == original_for(one, case, term, case.contract.periods)
      and result.savings.restated.units == restated_for(one, case, term, case.contract.periods)
  }

  temperatures = case.weather.get(one.station) else fail Problem.unknown_station(one.station)
  found =
    restate_store(one, term, case.contract.periods, temperatures, case.contract.threshold_percent)
  proof periods.periods_are_in_order(term, case.contract.periods)
  prove found.periods.map(each => each.period) == case.contract.periods
  proof store.sound_savings(
    found, one, term, case.contract.periods, temperatures, case.contract.threshold_percent,
  )
  found
}

// Settles the term, as a whole or year by year, from its stores' exact results.
fn conclude(case: Case, term: Period, stores: [Store], results: [StoreResult]) -> Statement {
  require stores.size == results.size
  proved require every one in results { has_ordered_periods(one) }
  proved require if case.contract.yearly is some(yearly) {
    every year in yearly.years { results_match_case(year, case, term, results) }
  }

  claim if succeeds {
    result.term == term
      and result.fee_paid == case.fee_paid
      and is_settlement(result.settlement, result.restated.fee, case.fee_paid)
  }

  claim if succeeds {
    result.stores.size == stores.size
      and every at, one in result.stores { one.id == stores[at].id and one.exact == results[at] }
  }

  claim if succeeds and case.contract.yearly is none {
    result.years is none
      and is_apportioned(result.stores)
      and is_outcome(result.original, case.contract.fee, result.stores.sum(one => one.original_kwh))
      and is_outcome(result.restated, case.contract.fee, result.stores.sum(one => one.restated_kwh))
  }

  claim if succeeds and case.contract.yearly is some(yearly) {
    is_settled_by_year(result, yearly, case.contract.fee)
  }

  claim if succeeds and case.contract.yearly is some(yearly) and result.years is some(found) {
    every at, year in yearly.years {
      is_year_for(found[at], year, yearly.ease_for_closures, case, term)
    }
  }

  totals = if case.contract.yearly is some(yearly) {
    over_all_years(settle_years(yearly, case.contract.fee, stores, results), stores.size)
  } else {
    as_one_term(case.contract.fee, results)
  }

  listed = List.filled_by(stores.size, at => StoreStatement {
    id: stores[at].id,
    original_kwh: totals.by_store[at].original,
    restated_kwh: totals.by_store[at].restated,
    exact: results[at],
  })

  prove listed.sum(one => one.original_kwh) == totals.by_store.sum(one => one.original)
  prove listed.sum(one => one.restated_kwh) == totals.by_store.sum(one => one.restated)
  prove listed.sum(one => one.exact.savings.original.units)
    == results.sum(one => one.savings.original.units)
  prove listed.sum(one => one.exact.savings.restated.units)
    == results.sum(one => one.savings.restated.units)
  Statement {
    term,
    original: totals.original,
    restated: totals.restated,
    fee_paid: case.fee_paid,
    settlement: fee.settle(totals.restated.fee, case.fee_paid),
    stores: listed,
    years: totals.years,
  }
}

// The parts of a Statement that depend on how the term is settled.
data Totals {
  original: Outcome,
  restated: Outcome,
  by_store: List<WholeKwh>,
  years: List<YearStatement>?,
}

fn as_one_term(terms: fee.Terms, results: [StoreResult]) -> Totals {
  by_store = in_whole_kwh(results.map(one => one.savings))
  Totals {
    original: fee.outcome(terms, units.to_int(by_store.sum(one => i128(one.original)))),
    restated: fee.outcome(terms, units.to_int(by_store.sum(one => i128(one.restated)))),
    by_store,
    years: none,
  }
}

fn over_all_years(take settled: List<YearStatement>, store_count: Size) -> Totals {
  require every each in settled { each.stores.size == store_count }
  claim if succeeds {
    result.years == some(old settled)
      and is_sum_of(result.original, (old settled).map(each => each.original))
      and is_sum_of(result.restated, (old settled).map(each => each.restated))
  }

  claim if succeeds {
    result.by_store.size == store_count and every at, one in result.by_store {
      one.original == (old settled).sum(each => each.stores[at].original_kwh)
        and one.restated == (old settled).sum(each => each.stores[at].restated_kwh)
    }
  }

  Totals {
    original: whole_term(settled.map(year => year.original)),
    restated: whole_term(settled.map(year => year.restated)),
    by_store: List.filled_by(store_count, at => WholeKwh {
      original: units.to_int(settled.sum(year => i128(year.stores[at].original_kwh))),
      restated: units.to_int(settled.sum(year => i128(year.stores[at].restated_kwh))),
    }),
    years: settled,
  }
}
