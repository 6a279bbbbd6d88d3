import time { Date }
import ./changes { Change, Equipment, ExtraHours, HoursChange, Party, Standby }
import ./fee { Guarantee, Terms }
import ./formula { Formula, Temperatures }
import ./periods { Period }
import ./readings { Reading }
import ./restatement { Case, Contract }
import ./store { Store }
import ./units { Kwh, Money, Usage }
import ./years { Year, Yearly }

// Counts days from the start of 2026, so day(1) is 1 January.
pub fn day(number: Int) -> Date {
  Date.of(2025, 12, 31)?.plus_days(number) else panic("that's a date")
}

// This comes to 1,000 kWh on a day of 15 °C.
pub const thousand_a_day = Formula {
  kwh_per_day: 660,
  kwh_per_open_hour: 20,
  open_hours: 12,
  kwh_per_degree_day: 10,
  base_celsius: 5,
}

pub fn equipment(
  id: Str,
  kwh_per_day: Kwh,
  from: Int = 1,
  to: Int? = none,
  made_by: Party = :chain,
) -> Change {
  Change {
    id,
    from: day(from),
    to: to.map(day),
    what: :equipment(Equipment { made_by, kwh_per_day }),
  }
}

pub fn hours(id: Str, extra_per_day: HoursChange, from: Int = 1, to: Int? = none) -> Change {
  Change { id, from: day(from), to: to.map(day), what: :hours(ExtraHours { extra_per_day }) }
}

pub fn closure(id: Str, kwh_per_day: Usage, from: Int = 1, to: Int? = none) -> Change {
  Change { id, from: day(from), to: to.map(day), what: :closure(Standby { kwh_per_day }) }
}

pub fn period(from: Int, to: Int) -> Period { Period { from: day(from), to: day(to) } }

pub fn year(from: Int, to: Int, guaranteed_kwh: Guarantee = 0, fee_paid: Money = 0) -> Year {
  Year { from: day(from), to: day(to), guaranteed_kwh, fee_paid }
}

pub fn reading(from: Int, to: Int, kwh: Usage?) -> Reading {
  Reading { from: day(from), to: day(to), kwh }
}

pub fn reissue(from: Int, to: Int, kwh: Usage?, issued: Int) -> Reading {
  Reading { ..reading(from, to, kwh), issued: day(issued) }
}

// A bill that's issued on day 30, and the null that withdraws it on day 60.
pub fn withdrawn_bill(from: Int, to: Int, kwh: Usage) -> List<Reading> {
  [reissue(from, to, kwh, issued: 30), reissue(from, to, none, issued: 60)]
}

// It's 15 °C on each of the first `days` days.
pub fn mild_weather(days: Int) -> Temperatures {
  Map.of(day(1).through(day(days)), date => (date, 15))
}

pub fn shop(id: Str, readings: [Reading], changes: [Change] = []) -> Store {
  Store { id, station: "town", formula: thousand_a_day, readings, changes }
}

// A case with a threshold of 5%, and mild weather up to the end of its last period.
pub fn case_of(stores: [Store], periods: [Period], terms: Terms, fee_paid: Money = 0) -> Case {
  Case {
    contract: Contract { periods, threshold_percent: 5, fee: terms },
    fee_paid,
    weather: Map.of_pairs([("town", mild_weather(periods.sum(each => each.dates().size)))]),
    stores,
  }
}

// Periods of three days, in each of which a shop's agreed baseline is 3,000 kWh. The contractor
// gets 10 cents for each kWh saved, and pays 10 cents for each that it's short.
pub fn short_case(
  stores: [Store],
  period_count: Size = 1,
  guaranteed_kwh: Guarantee = 0,
  fee_paid: Money = 0,
) -> Case {
  periods = List.filled_by(period_count, at => period(3 * at + 1, 3 * at + 3))
  terms = Terms {
    price_per_kwh: 0.25,
    contractor_share_percent: 40,
    guaranteed_kwh,
    shortfall_price_per_kwh: 0.1,
  }

  case_of(stores, periods, terms, fee_paid)
}

// A short case of two periods, with a guarantee of 500 kWh.
pub fn six_day_case(stores: [Store], fee_paid: Money = 0) -> Case {
  short_case(stores, period_count: 2, guaranteed_kwh: 500, fee_paid: fee_paid)
}

// One period, for which a shop's agreed baseline is 10,000 kWh. The contractor gets 10 cents for
// each kWh saved, and pays 30 cents for each that it's short of 3,000.
pub fn ten_day_case(stores: [Store], fee_paid: Money = 0) -> Case {
  terms = Terms {
    price_per_kwh: 0.2,
    contractor_share_percent: 50,
    guaranteed_kwh: 3000,
    shortfall_price_per_kwh: 0.3,
  }

  case_of(stores, [period(1, 10)], terms, fee_paid)
}

// A short case whose term, guarantee and payment are those of these years together.
pub fn yearly_case(
  stores: [Store],
  years: [Year],
  carry_surplus: Bool = false,
  ease_for_closures: Bool = false,
) -> Case {
  days = years.sum(each => each.from.through(each.to).size)
  var case = short_case(
    stores,
    period_count: days / 3,
    guaranteed_kwh: years.sum(each => each.guaranteed_kwh),
    fee_paid: years.sum(each => each.fee_paid),
  )
  case.contract.yearly = Yearly { years, carry_surplus, ease_for_closures }
  case
}

// One reading for each period of a short case.
pub fn readings_of(figures: [Usage?]) -> List<Reading> {
  List.filled_by(figures.size, at => reading(3 * at + 1, 3 * at + 3, figures[at]))
}
