// Settles a term year by year, from its stores' exact results.
import time { Date }
import ./fee { Guarantee, Settlement, Terms }
import ./store { PeriodResult, Store, StoreResult }
import ./units { Money, to_energy, to_int }
import ./whole_kwh { apportion }
import ./year_fee { YearOutcome, eased, year_outcome }
import ./years { Year, Yearly }

// A store's part of one year's whole kilowatt-hours.
pub data StoreYear { id: Text, original_kwh: Int, restated_kwh: Int }

pub data YearStatement {
  from: Date,
  to: Date,
  original: YearOutcome,
  restated: YearOutcome,
  fee_paid: Money,
  settlement: Settlement,
  stores: List<StoreYear>,  // In order of id.
}

pub fn settle_years(
  yearly: Yearly,
  terms: Terms,
  stores: [Store],
  results: [StoreResult],
) -> List<YearStatement> {
  require stores.size == results.size

  var statements = List<YearStatement>()
  var original_surplus = 0, restated_surplus = 0
  for year in yearly.years {
    listed = share_out(year, stores, results)
    original = year_outcome(
      terms,
      year,
      year.guaranteed_kwh,
      to_int(listed.sum(one => i128(one.original_kwh))),
      original_surplus,
      yearly.carry_surplus,
    )
    restated = year_outcome(
      terms,
      year,
      if yearly.ease_for_closures { eased_guarantee(year, results) } else { year.guaranteed_kwh },
      to_int(listed.sum(one => i128(one.restated_kwh))),
      restated_surplus,
      yearly.carry_surplus,
    )
    original_surplus = original.surplus_left_kwh
    restated_surplus = restated.surplus_left_kwh
    statements.push(YearStatement {
      from: year.from,
      to: year.to,
      original,
      restated,
      fee_paid: year.fee_paid,
      settlement: fee.settle(restated.fee, year.fee_paid),
      stores: listed,
    })
  }

  statements
}

// Rounds the year's savings and shares them among the stores, as if it were a term.
fn share_out(year: Year, stores: [Store], results: [StoreResult]) -> List<StoreYear> {
  require stores.size == results.size

  saved = results.map(one => store.total_savings(in_year(year, one.periods)))
  original = apportion(saved.map(one => one.original))
  restated = apportion(saved.map(one => one.restated))
  List.filled_by(stores.size, at => StoreYear {
    id: stores[at].id,
    original_kwh: original[at],
    restated_kwh: restated[at],
  })
}

fn eased_guarantee(year: Year, results: [StoreResult]) -> Guarantee {
  baseline =
    results.sum(one => in_year(year, one.periods).sum(each => i128(each.agreed_baseline.units)))
  lost =
    results.sum(one => in_year(year, one.periods).sum(each => i128(each.lost_to_closures.units)))
  eased(year.guaranteed_kwh, baseline, lost)
}

fn in_year(year: Year, periods: [PeriodResult]) -> [PeriodResult] {
  start = periods.partition_point(each => each.period.from < year.from)
  end = periods.partition_point(each => each.period.from <= year.to)
  periods[start..end]
}
