import time { Date }
import ./changes { Change, Equipment, ExtraHours, HoursChange, Party, Standby }
import ./formula { Formula, Temperatures }
import ./periods { Period }
import ./readings { Reading }
import ./store { Store }
import ./units { Kwh, Usage }

// Counts days from the start of 2026, so day(1) is 1 January.
pub fn day(number: Int) -> Date {
  Date.of(2025, 12, 31)?.plus_days(number) else panic("that's a date")
}

// This comes to 1,000 kWh on a day of 15 °C.
pub const thousand_a_day = Formula {
  kwh_per_day: 660,
  kwh_per_open_hour: 20,
  open_hours: 12,
  kwh_per_degree_day: 10,
  base_celsius: 5,
}

pub fn equipment(
  id: Str,
  kwh_per_day: Kwh,
  from: Int = 1,
  to: Int? = none,
  made_by: Party = :chain,
) -> Change {
  Change {
    id,
    from: day(from),
    to: to.map(day),
    what: :equipment(Equipment { made_by, kwh_per_day }),
  }
}

pub fn hours(id: Str, extra_per_day: HoursChange, from: Int = 1) -> Change {
  Change { id, from: day(from), what: :hours(ExtraHours { extra_per_day }) }
}

pub fn closure(id: Str, kwh_per_day: Usage, from: Int = 1, to: Int? = none) -> Change {
  Change { id, from: day(from), to: to.map(day), what: :closure(Standby { kwh_per_day }) }
}

pub fn period(from: Int, to: Int) -> Period { Period { from: day(from), to: day(to) } }

pub fn reading(from: Int, to: Int, kwh: Usage?) -> Reading {
  Reading { from: day(from), to: day(to), kwh }
}

// It's 15 °C on each of the first `days` days.
pub fn mild_weather(days: Int) -> Temperatures {
  Map.of(day(1).through(day(days)), date => (date, 15))
}

pub fn shop(id: Str, readings: [Reading], changes: [Change] = []) -> Store {
  Store { id, station: "town", formula: thousand_a_day, readings, changes }
}
