// The agreed formula for what a store's refrigeration would have used without the upgrade.
import time { Date }
import ./problem { Problem }
import ./rules { degrees_on }
import ./units { Celsius, Hours, Kwh, MicroKwh, Usage, to_micro }

// A day's baseline is kwh_per_day + kwh_per_open_hour * open_hours + kwh_per_degree_day * the
// degrees by which the day's mean temperature is above base_celsius.
pub data Formula {
  kwh_per_day: Kwh,  // A fitted constant can be negative.
  kwh_per_open_hour: Usage,
  open_hours: Hours,
  kwh_per_degree_day: Usage,
  base_celsius: Celsius,
}

// One weather station's mean temperature for each day.
pub type Temperatures = Map<Date, Celsius>

// Dates span 10,000 years, and temperatures 150 degrees.
type DayCount = Int where 0 <= it <= 3_652_425
pub type DegreeDays = Decimal(2) where 0 <= it <= 547_863_750

// A stretch of time, and how warm it was.
pub data Exposure { days: DayCount, degree_days: DegreeDays }

// A rate of use that grows with the heat. Formulas and changes both come down to one.
pub data Load { per_day: MicroKwh, per_degree_day: Kwh } where -(1 << 80) <= per_day <= 1 << 80

pub fn Load.over(self, exposure: Exposure) -> MicroKwh {
  @per_day * exposure.days + i128(@per_degree_day.units) * exposure.degree_days.units
}

internal fn Formula.load(self) -> Load {
  Load {
    per_day: to_micro(@kwh_per_day) + i128(@kwh_per_open_hour.units) * @open_hours.units,
    per_degree_day: @kwh_per_degree_day,
  }
}

internal fn Formula.exposure_on(self, date: Date, temperatures: Temperatures) -> Exposure {
  claim succeeds == temperatures.has(date)
  claim if succeeds {
    result.days == 1 and result.degree_days.units == degrees_on(date, self, temperatures)
  }

  mean = temperatures.get(date) else fail Problem.no_weather(date)
  Exposure { days: 1, degree_days: DegreeDays.units(max(mean.units - @base_celsius.units, 0)) }
}

internal fn Formula.exposure_over(self, dates: [Date], temperatures: Temperatures) -> Exposure {
  claim if succeeds {
    every date in dates { temperatures.has(date) }
  }

  claim if succeeds {
    result.days == dates.size
      and result.degree_days.units == dates.sum(date => degrees_on(date, self, temperatures))
  }

  Exposure {
    days: dates.size,
    degree_days: dates.map(date => @exposure_on(date, temperatures).degree_days).sum(),
  }
}
