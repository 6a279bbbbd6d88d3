// Adds up a store's meter readings for each period. Nothing is estimated or prorated.
import time { Date }
import ./periods { Period }
import ./problem { Problem }
import ./units { Energy, MicroKwh, Usage, to_energy, to_micro }

// What was used from `from` to `to`, both included. With a `kwh` it's a figure, and without one
// it's a null. Unless a null has been replaced or rebilled, it marks its days as missing, even if a
// figure covers them. `issued` tells the versions of a bill apart, as reissues.stet describes.
pub data Reading { from: Date, to: Date, kwh: Usage?, issued: Date? = none }
  where from <= to, "a reading can't end before it starts"

internal fn Reading.is_figure(self) -> Bool { @kwh is not none }

internal fn Reading.is_null(self) -> Bool { @kwh is none }

// A period's whole use, or else its first day that's missing.
pub type Metered = kwh(Energy) | missing(Date)

// `total` is the sum of every figure that arrived for the period, even if it's missing.
pub data Tally { metered: Metered, total: MicroKwh }

// Returns what was metered in each period, from the readings that count. Those that touch no period
// are left out.
pub fn meter(periods: [Period], readings: [Reading]) -> List<Tally> {
  claim if succeeds { result.size == periods.size }
  claim if succeeds {
    every at, period in periods {
      is_metered(result[at].metered, period, readings)
        and result[at].total == total_read(period, readings)
    }
  }

  claim if succeeds { reads_no_day_twice(readings) }

  taken = in_order_of_date(readings)
  gaps = readings.filter(reading => reading.is_null())
  var tallies = List<Tally>()
  for at, period in periods {
    found = meter_period(period, taken)
    tallies.push(Tally { ..found, metered: with_gaps(found.metered, period, gaps) })
    proof same_metering(tallies[at].metered, period, taken, gaps, readings)
  }

  tallies
}

// The claims have their own words for these, so that a slip in the code's can't change them too.
pub spec fn is_figure(reading: Reading) -> Bool { reading.kwh is not none }

pub spec fn is_null(reading: Reading) -> Bool { reading.kwh is none }

pub spec fn is_metered(found: Metered, period: Period, readings: [Reading]) -> Bool {
  follows_from(found, period, readings, readings)
}

// A period is missing just when one of its days has no figure in `readings` or is marked missing in
// `gaps`, and the first such day is named. Otherwise its use is the sum of the readings that touch
// it. Either way, none of those reaches outside it.
spec fn follows_from(found: Metered, period: Period, readings: [Reading], gaps: [Reading]) -> Bool {
  first = period.from.day_number()
  last = period.to.day_number()
  every reading in readings {
    if figure_touches(reading, period) { is_inside(reading, period) }
  }
    and match found {
      :missing(date) => first <= date.day_number() <= last
        and are_read(first, date.day_number(), readings)
        and not has_gap(first, date.day_number(), gaps)
        and (has_gap(date.day_number(), date.day_number() + 1, gaps)
          or every reading in readings { not is_read_by(date.day_number(), reading) })
      :kwh(used) => are_read(first, last + 1, readings)
        and not has_gap(first, last + 1, gaps)
        and used.units == total_read(period, readings)
    }
}

pub spec fn is_fully_read(period: Period, readings: [Reading]) -> Bool {
  are_read(period.from.day_number(), period.to.day_number() + 1, readings)
    and not has_gap(period.from.day_number(), period.to.day_number() + 1, readings)
}

pub spec fn total_read(period: Period, readings: [Reading]) -> Int {
  readings.sum(reading => use_in(period, reading))
}

pub spec fn reads_no_day_twice(readings: [Reading]) -> Bool {
  every at, reading in readings {
    every earlier in 0..at { not figures_overlap(readings[earlier], reading) }
  }
}

// Each day from `first` up to `end`, which isn't included, has a reading.
spec fn are_read(first: Int, end: Int, readings: [Reading]) -> Bool {
  every day in first..end {
    any reading in readings { is_read_by(day, reading) }
  }
}

// One of those days is marked missing.
spec fn has_gap(first: Int, end: Int, readings: [Reading]) -> Bool {
  first < end and any reading in readings {
    is_null(reading) and reading.from.day_number() < end and first <= reading.to.day_number()
  }
}

pub spec fn is_read_by(day: Int, reading: Reading) -> Bool {
  is_figure(reading) and reading.from.day_number() <= day <= reading.to.day_number()
}

spec fn figures_overlap(a: Reading, b: Reading) -> Bool {
  is_figure(a)
    and is_figure(b)
    and a.from.day_number() <= b.to.day_number()
    and b.from.day_number() <= a.to.day_number()
}

pub spec fn figure_touches(reading: Reading, period: Period) -> Bool {
  is_figure(reading)
    and reading.from.day_number() <= period.to.day_number()
    and period.from.day_number() <= reading.to.day_number()
}

spec fn is_inside(reading: Reading, period: Period) -> Bool {
  period.from.day_number() <= reading.from.day_number()
    and reading.to.day_number() <= period.to.day_number()
}

// In millionths of a kWh.
spec fn use_in(period: Period, reading: Reading) -> Int {
  if figure_touches(reading, period) and reading.kwh is some(kwh) { kwh.units * 100 } else { 0 }
}

// Each reading is a figure, and ends before any later one starts.
spec fn is_in_order(readings: [Reading]) -> Bool {
  every at, reading in readings {
    is_figure(reading) and every earlier in 0..at {
      readings[earlier].to.day_number() < reading.from.day_number()
    }
  }
}

// Returns the figures, and leaves out the nulls.
fn in_order_of_date(readings: [Reading]) -> List<Reading> {
  claim if succeeds { is_in_order(result) }
  claim if succeeds {
    is_permutation(result, readings.filter(reading => is_figure(reading)))
  }

  taken = readings.filter(reading => reading.is_figure()).sorted_by(reading => reading.from)
  for at in 1..taken.size {
    invariant is_in_order(taken[..min(at, taken.size)])

    if taken[at].from <= taken[at - 1].to { fail Problem.readings_overlap(taken[at].from) }
  }

  taken
}

proof fn same_metering(
  found: Metered,
  period: Period,
  taken: [Reading],
  gaps: [Reading],
  readings: [Reading],
) {
  require is_permutation(taken, readings.filter(reading => is_figure(reading)))
  require gaps == readings.filter(reading => is_null(reading))
  require follows_from(found, period, taken, gaps)
  claim is_metered(found, period, readings)
  claim total_read(period, taken) == total_read(period, readings)

  prove every first: Int, end: Int {
    are_read(first, end, taken) == are_read(first, end, readings)
  }
}

// Makes the period missing from its first day that's marked so, unless an earlier one is unread.
fn with_gaps(found: Metered, period: Period, gaps: [Reading]) -> Metered {
  proved require every gap in gaps { is_null(gap) }
  claim every readings: List<Reading> {
    if follows_from(found, period, readings, []) { follows_from(result, period, readings, gaps) }
  }

  end = if found is :missing(date) { date.day_number() } else { period.to.day_number() + 1 }
  var first = end
  for at, gap in gaps {
    invariant first <= end and not has_gap(period.from.day_number(), first, gaps[..at])
    invariant first == end
      or (period.from.day_number() <= first and has_gap(first, first + 1, gaps))

    if period.from <= gap.to { first = min(first, max(gap.from, period.from).day_number()) }
  }

  if first < end { :missing(Date.from_day_number(first)) } else { found }
}

fn meter_period(period: Period, readings: [Reading]) -> Tally {
  proved require is_in_order(readings)
  claim if succeeds { follows_from(result.metered, period, readings, []) }
  claim if succeeds { result.total == total_read(period, readings) }

  start = readings.partition_point(reading => reading.to < period.from)
  end = readings.partition_point(reading => reading.from <= period.to)
  prove every at, reading in readings { figure_touches(reading, period) == (start <= at < end) }
  add_up(period, readings[start..end])
}

fn add_up(period: Period, readings: [Reading]) -> Tally {
  proved require is_in_order(readings),
    every reading in readings { figure_touches(reading, period) }
  claim if succeeds { follows_from(result.metered, period, readings, []) }
  claim if succeeds { result.total == total_read(period, readings) }

  if readings.first_where(each => each.from < period.from or each.to > period.to) is some(reading) {
    fail Problem.reading_crosses_periods(reading.from)
  }

  total = readings.sum(each => to_micro(each.kwh else never))
  var next_day: Int = period.from.day_number()
  for at, reading in readings {
    invariant are_read(period.from.day_number(), next_day, readings)
    invariant next_day
      == if at == 0 { period.from.day_number() } else { readings[at - 1].to.day_number() + 1 }

    if reading.from.day_number() != next_day { break }
    next_day = reading.to.day_number() + 1
  }

  if next_day > period.to.day_number() { return Tally { metered: :kwh(to_energy(total)), total } }
  Tally { metered: :missing(Date.from_day_number(next_day)), total }
}
