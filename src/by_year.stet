// Settles a term year by year, from its stores' exact results.
import time { Date }
import ./fee { Guarantee, Settlement, Terms, is_settlement }
import ./periods { are_in_order }
import ./store { PeriodResult, Store, StoreResult }
import ./units { Money, per_kwh, to_int }
import ./whole_kwh { in_whole_kwh, is_within_a_kwh }
import ./year_fee { YearOutcome, are_outcomes, cut_by, eased, is_year_outcome, year_outcome }
import ./years { Year, Yearly, is_in_year }

// A store's part of one year's whole kilowatt-hours.
pub data StoreYear { id: Text, original_kwh: Int, restated_kwh: Int }

pub data YearStatement {
  from: Date,
  to: Date,
  original: YearOutcome,
  restated: YearOutcome,
  fee_paid: Money,
  settlement: Settlement,
  stores: List<StoreYear>,  // In order of id.
}

pub fn settle_years(
  yearly: Yearly,
  terms: Terms,
  stores: [Store],
  results: [StoreResult],
) -> List<YearStatement> {
  require stores.size == results.size
  proved require every one in results { has_ordered_periods(one) }
  claim if succeeds { are_years(result, yearly, terms, results) }
  claim if succeeds {
    every each in result {
      every at, one in each.stores { one.id == stores[at].id }
    }
  }

  var statements = List<YearStatement>()
  var original_surplus = 0, restated_surplus = 0
  for at, year in yearly.years {
    invariant statements.size == at
    invariant original_surplus
      == if at == 0 { 0 } else { statements[at - 1].original.surplus_left_kwh }
    invariant restated_surplus
      == if at == 0 { 0 } else { statements[at - 1].restated.surplus_left_kwh }
    invariant every done in 0..at {
      is_year(statements[done], yearly.years[done], yearly.ease_for_closures, results)
    }

    invariant every done in 0..at {
      is_year_outcome(
        statements[done].original,
        terms,
        yearly.years[done],
        if done == 0 { 0 } else { statements[done - 1].original.surplus_left_kwh },
        yearly.carry_surplus,
      )
        and is_year_outcome(
          statements[done].restated,
          terms,
          yearly.years[done],
          if done == 0 { 0 } else { statements[done - 1].restated.surplus_left_kwh },
          yearly.carry_surplus,
        )
    }

    listed = share_out(year, stores, results)
    original = year_outcome(
      terms,
      year,
      year.guaranteed_kwh,
      to_int(listed.sum(one => i128(one.original_kwh))),
      original_surplus,
      yearly.carry_surplus,
    )
    restated = year_outcome(
      terms,
      year,
      if yearly.ease_for_closures { eased_guarantee(year, results) } else { year.guaranteed_kwh },
      to_int(listed.sum(one => i128(one.restated_kwh))),
      restated_surplus,
      yearly.carry_surplus,
    )
    original_surplus = original.surplus_left_kwh
    restated_surplus = restated.surplus_left_kwh
    statements.push(YearStatement {
      from: year.from,
      to: year.to,
      original,
      restated,
      fee_paid: year.fee_paid,
      settlement: fee.settle(restated.fee, year.fee_paid),
      stores: listed,
    })
  }

  statements
}

pub spec fn are_years(
  found: [YearStatement],
  yearly: Yearly,
  terms: Terms,
  results: [StoreResult],
) -> Bool {
  found.size == yearly.years.size
    and are_outcomes(found.map(each => each.original), terms, yearly)
    and are_outcomes(found.map(each => each.restated), terms, yearly)
    and every at, year in yearly.years {
      is_year(found[at], year, yearly.ease_for_closures, results)
    }
}

// The year's savings are exactly its stores', only its restated guarantee is ever eased, and it
// settles against its own payment.
pub spec fn is_year(found: YearStatement, year: Year, eases: Bool, results: [StoreResult]) -> Bool {
  baseline = results.sum(one => agreed_in(year, one))
  lost = results.sum(one => lost_in(year, one))
  found.from == year.from
    and found.to == year.to
    and is_shared_out(found.stores, year, results)
    and found.original.savings_kwh == found.stores.sum(one => one.original_kwh)
    and found.restated.savings_kwh == found.stores.sum(one => one.restated_kwh)
    and found.original.guaranteed_kwh == year.guaranteed_kwh
    and found.restated.guaranteed_kwh
      == (if eases { cut_by(year.guaranteed_kwh, baseline, lost) } else { year.guaranteed_kwh })
    and found.fee_paid == year.fee_paid
    and is_settlement(found.settlement, found.restated.fee, year.fee_paid)
}

// The stores add up to their exact savings for the year, rounded down once, and each is within a
// kilowatt-hour of its own.
spec fn is_shared_out(found: [StoreYear], year: Year, results: [StoreResult]) -> Bool {
  found.size == results.size
    and found.sum(one => one.original_kwh)
      == results.sum(one => original_in(year, one)).floor_div(per_kwh)
    and found.sum(one => one.restated_kwh)
      == results.sum(one => restated_in(year, one)).floor_div(per_kwh)
    and every at, one in results {
      is_within_a_kwh(found[at].original_kwh, original_in(year, one))
        and is_within_a_kwh(found[at].restated_kwh, restated_in(year, one))
    }
}

// A store's figures for one year, in millionths of a kWh.
pub spec fn original_in(year: Year, found: StoreResult) -> Int {
  results_in(year, found).sum(each => each.savings.original.units)
}

pub spec fn restated_in(year: Year, found: StoreResult) -> Int {
  results_in(year, found).sum(each => each.savings.restated.units)
}

pub spec fn agreed_in(year: Year, found: StoreResult) -> Int {
  results_in(year, found).sum(each => each.agreed_baseline.units)
}

pub spec fn lost_in(year: Year, found: StoreResult) -> Int {
  results_in(year, found).sum(each => each.lost_to_closures.units)
}

pub spec fn results_in(year: Year, found: StoreResult) -> [PeriodResult] {
  found.periods.filter(each => is_in_year(each.period, year))
}

pub spec fn has_ordered_periods(found: StoreResult) -> Bool {
  are_in_order(found.periods.map(each => each.period))
}

// Rounds the year's savings and shares them among the stores, as if it were a term.
fn share_out(year: Year, stores: [Store], results: [StoreResult]) -> List<StoreYear> {
  require stores.size == results.size
  proved require every one in results { has_ordered_periods(one) }
  claim if succeeds { is_shared_out(result, year, results) }
  claim if succeeds {
    every at, one in result { one.id == stores[at].id }
  }

  saved = results.map(one => store.total_savings(in_year(year, one)))
  prove every at, one in results {
    saved[at].original.units == original_in(year, one)
      and saved[at].restated.units == restated_in(year, one)
  }

  prove saved.sum(one => one.original.units) == results.sum(one => original_in(year, one))
  prove saved.sum(one => one.restated.units) == results.sum(one => restated_in(year, one))
  whole = in_whole_kwh(saved)
  List.filled_by(stores.size, at => StoreYear {
    id: stores[at].id,
    original_kwh: whole[at].original,
    restated_kwh: whole[at].restated,
  })
}

fn eased_guarantee(year: Year, results: [StoreResult]) -> Guarantee {
  proved require every one in results { has_ordered_periods(one) }
  claim result == cut_by(
    year.guaranteed_kwh,
    results.sum(one => agreed_in(year, one)),
    results.sum(one => lost_in(year, one)),
  )

  baseline = results.sum(one => in_year(year, one).sum(each => i128(each.agreed_baseline.units)))
  lost = results.sum(one => in_year(year, one).sum(each => i128(each.lost_to_closures.units)))
  prove baseline == results.sum(one => agreed_in(year, one))
  prove lost == results.sum(one => lost_in(year, one))
  eased(year.guaranteed_kwh, baseline, lost)
}

fn in_year(year: Year, found: StoreResult) -> [PeriodResult] {
  proved require has_ordered_periods(found)
  claim result == results_in(year, found)

  start = found.periods.partition_point(each => each.period.from < year.from)
  end = start + found.periods[start..].partition_point(each => each.period.to <= year.to)
  prove every at, each in found.periods { is_in_year(each.period, year) == (start <= at < end) }
  prove found.periods[..start].filter(each => is_in_year(each.period, year)) == []
  prove found.periods[end..].filter(each => is_in_year(each.period, year)) == []
  prove found.periods[start..end].filter(each => is_in_year(each.period, year))
    == found.periods[start..end]
  found.periods[start..end]
}
