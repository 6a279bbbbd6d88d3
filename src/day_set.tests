import ./helpers { day }

type Day = Int where 0 <= it <= 12
type Extra = Int where 0 <= it <= 4

test "it has just the days that were added" (spans: List<(Day, Extra)>) {
  var days = DaySet(), listed = List<Date>()
  for (from, extra) in spans {
    days.add(day(from), day(from + extra))
    listed += day(from).through(day(from + extra))
  }

  for from in -1..=17 {
    for to in from..=17 {
      expect days.has_all(day(from), day(to))
        == day(from).through(day(to)).all(date => listed.has(date))
    }
  }
}

test "one day joins two runs of a thousand years" {
  var days = DaySet()
  days.add(day(1), day(365_000))
  days.add(day(-365_000), day(-1))
  expect not days.has_all(day(-365_000), day(365_000))

  days.add(day(0), day(0))
  expect days.has_all(day(-365_000), day(365_000))
}
