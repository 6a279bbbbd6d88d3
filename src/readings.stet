// Adds up a store's meter readings for each period. Nothing is estimated or prorated.
import time { Date }
import ./periods { Period }
import ./problem { Problem }
import ./units { Energy, MicroKwh, Usage, to_energy, to_micro }

// What was used from `from` to `to`, both included. With no `kwh`, it's as if it weren't listed.
pub data Reading { from: Date, to: Date, kwh: Usage? }
  where from <= to, "a reading can't end before it starts"

// A period's whole use, or else its first day with no reading.
pub type Metered = kwh(Energy) | missing(Date)

// Returns what was metered in each period. Readings that touch none of them are left out.
pub fn meter(periods: [Period], readings: [Reading]) -> List<Metered> {
  claim if succeeds { result.size == periods.size }
  claim if succeeds {
    every at, period in periods {
      if result[at] is :kwh(_) { is_fully_read(period, readings) }
    }
  }

  taken = readings.filter(reading => reading.kwh is not none).sorted_by(reading => reading.from)
  for at in 1..taken.size {
    if taken[at].from <= taken[at - 1].to { fail Problem.readings_overlap(taken[at].from) }
  }

  var totals = List<Metered>()
  for period in periods {
    start = taken.partition_point(reading => reading.to < period.from)
    end = taken.partition_point(reading => reading.from <= period.to)
    totals.push(add_up(period, taken[start..end]))
  }

  totals
}

pub spec fn is_fully_read(period: Period, readings: [Reading]) -> Bool {
  every day in period.from.day_number()..=period.to.day_number() {
    any reading in readings { is_read_by(day, reading) }
  }
}

spec fn is_read_by(day: Int, reading: Reading) -> Bool {
  reading.kwh is not none and reading.from.day_number() <= day <= reading.to.day_number()
}

// The readings are those that touch the period, in order.
fn add_up(period: Period, readings: [Reading]) -> Metered {
  claim if succeeds and result is :kwh(_) { is_fully_read(period, readings) }

  if readings.first_where(each => each.from < period.from or each.to > period.to) is some(reading) {
    fail Problem.reading_crosses_periods(reading.from)
  }

  var total: MicroKwh = 0, next_day: Int = period.from.day_number()
  for reading in readings {
    invariant every day in period.from.day_number()..next_day {
      any each in readings { is_read_by(day, each) }
    }

    kwh = reading.kwh else break
    if reading.from.day_number() != next_day { break }
    total += to_micro(kwh)
    next_day = reading.to.day_number() + 1
  }

  if next_day <= period.to.day_number() { return :missing(Date.from_day_number(next_day)) }
  :kwh(to_energy(total))
}
