// A set of days. It's kept as runs, so that adding a century costs no more than adding a day.
import time { Date }

data Run { first: Int, last: Int }

pub type DaySet { runs: List<Run> }
  // The runs are in order, with at least a day between them.
  claim every at, run in @runs {
    run.first <= run.last and every earlier in 0..at { @runs[earlier].last + 1 < run.first }
  }

pub fn DaySet.new() -> DaySet { DaySet { runs: [] } }

pub spec fn DaySet.has(self, day: Int) -> Bool {
  any run in @runs { run.first <= day <= run.last }
}

// Both dates are included, here and in `has_all`.
pub fn DaySet.add(edit self, from: Date, to: Date) {
  require from <= to
  claim every day: Int {
    @has(day) == ((old self).has(day) or from.day_number() <= day <= to.day_number())
  }

  var joined = Run { first: from.day_number(), last: to.day_number() }
  start = @runs.partition_point(run => run.last < joined.first - 1)
  end = @runs.partition_point(run => run.first <= joined.last + 1)
  if start < end {
    joined.first = min(joined.first, @runs[start].first)
    joined.last = max(joined.last, @runs[end - 1].last)
  }

  @runs.remove_range(start, end)
  @runs.insert(start, joined)
}

pub fn DaySet.has_all(self, from: Date, to: Date) -> Bool {
  require from <= to
  claim result == every day in from.day_number()..=to.day_number() { @has(day) }

  at = @runs.partition_point(run => run.last < from.day_number())
  at < @runs.size and @runs[at].first <= from.day_number() and to.day_number() <= @runs[at].last
}
