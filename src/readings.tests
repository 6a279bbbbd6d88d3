import ./helpers { day, period, reading, shop, short_case, ten_day_case }
import ./report { report }
import ./restatement { restate }

fn two_weeks(readings: [Reading]) -> List<Metered> {
  meter([period(1, 7), period(8, 14)], readings).map(tally => tally.metered)
}

test "readings of any length and in any order add up by period" {
  expect two_weeks([reading(8, 14, 700), reading(2, 7, 600.5), reading(1, 1, 0)])
    == [:kwh(600.5), :kwh(700)]
}

test "one day without a reading makes the period missing, wherever it falls" {
  gap = each(1..=7)
  readings = daily_except(gap)
  expect two_weeks(readings) == [:missing(day(gap)), :kwh(70)]
  expect two_weeks([]) == [:missing(day(1)), :missing(day(8))]
}

fn daily_except(gap: Int) -> List<Reading> {
  List.filled_by(14, at => reading(at + 1, at + 1, if at + 1 == gap { none } else { 10 }))
}

test "a known gap may cross periods" {
  expect two_weeks([reading(1, 5, 50), reading(6, 9, none), reading(10, 14, 50)])
    == [:missing(day(6)), :missing(day(8))]
}

test "readings outside the term are left out" {
  expect two_weeks([reading(-6, 0, 9), reading(1, 7, 1), reading(8, 14, 2), reading(15, 15, 9)])
    == [:kwh(1), :kwh(2)]
}

test "a day can't be read twice" {
  expect two_weeks([reading(1, 7, 70), reading(each(1, 4, 7), 7, 10)]) fails :readings_overlap(_)
}

test "a reading isn't split between periods, or at the ends of the term" {
  from = each(0, 7, 14)
  expect two_weeks([reading(from, from + 1, 10)]) fails :reading_crosses_periods(_)
}

type Day = Int where 0 <= it <= 7  // Days 0 and 7 are outside the term.
type Extra = Int where 0 <= it <= 2
data Draft { from: Day, extra_days: Extra, kwh: u8? }
type Drafts = List<Draft> where it.size <= 5

fn Draft.covers(self, today: Int) -> Bool {
  @kwh is not none and @from <= today <= @from + @extra_days
}

fn Draft.reading(self) -> Reading {
  helpers.reading(@from, @from + @extra_days, @kwh.map(kwh => Usage(kwh)))
}

test "readings are refused just when a day is read twice or an edge is crossed" (drafts: Drafts) {
  periods = [period(1, 3), period(4, 6)]
  readings = drafts.map(draft => draft.reading())
  days = List.filled_by(10, today => today)
  crossing =
    drafts.filter(draft => [0, 3, 6].any(eve => draft.covers(eve) and draft.covers(eve + 1)))

  if days.first_where(today => drafts.count(draft => draft.covers(today)) > 1) is some(today) {
    expect meter(periods, readings) fails Problem.readings_overlap(date) and date == day(today)
  } else if crossing.map(draft => draft.from).min() is some(from) {
    expect meter(periods, readings) fails Problem.reading_crosses_periods(date)
      and date == day(from)
  } else {
    expect meter(periods, readings) succeeds
  }
}

test "a period is missing from its first day that's unread or marked missing" (
  marked: Drafts,
  unread: Day,
) {
  gaps = marked.map(draft => Draft { ..draft, kwh: none }.reading())
  daily =
    [1, 2, 3, 4, 5, 6].filter(today => today != unread).map(today => reading(today, today, 10))
  expected = [[1, 2, 3], [4, 5, 6]].map(days => {
    first = days.first_where(today => {
      today == unread or gaps.any(gap => gap.from <= day(today) <= gap.to)
    })

    if first is some(today) { Metered.missing(day(today)) } else { Metered.kwh(30) }
  })

  expect meter([period(1, 3), period(4, 6)], gaps + daily).map(tally => tally.metered)
    == expected[..]
}

test "neither an unread day nor a null hides a loss that the figures show" {
  given: List<Reading> = each(
    [reading(1, 10, 12_000)],
    [reading(1, 9, 12_000)],
    [reading(2, 10, 12_000)],
    [reading(1, 4, 5000), reading(6, 10, 7000)],
    [reading(1, 10, 12_000), reading(5, 5, none)],
  )
  expect restate(ten_day_case([shop("a", given)])).restated.fee == -1500
}

test "a period with a reading that's marked missing earns nothing, even under another reading" {
  found = restate(ten_day_case([shop("a", [reading(1, 10, 6000), reading(4, 6, none)])]))
  expect found.restated.savings_kwh == 0 and not found.restated.meets_guarantee
  expect found.stores[0].exact.periods[0].metered == :missing(day(4))
}

test "a figure under a null can show a loss, but never a saving" {
  stores = [
    shop("Ilkley", [reading(1, 3, 3400), reading(2, 2, none)]),
    shop("Otley", [reading(1, 3, 2500), reading(3, 3, none)]),
    shop("Ripon", [reading(1, 2, 3000)]),
    shop("Selby", [reading(1, 3, 2000)]),
  ]
  case = short_case(stores, guaranteed_kwh: 600, fee_paid: 100)
  expect report(restate(case)) == """
    Refrigeration savings, 2026-01-01 to 2026-01-03

    Savings in kWh  Original  Restated
    Ilkley              -400      -400
    Otley                  0         0
    Ripon                  0         0
    Selby              1,000     1,000
    Whole chain          600       600

    Store   Period with no savings    First day with no reading  Original kWh  Restated kWh
    Ilkley  2026-01-01 to 2026-01-03  2026-01-02                         -400          -400
    Otley   2026-01-01 to 2026-01-03  2026-01-03                            0             0
    Ripon   2026-01-01 to 2026-01-03  2026-01-03                            0             0

                      Original  Restated
    Guarantee              met       met
    Shortfall in kWh         0         0
    Share of savings     60.00     60.00
    Less penalty          0.00      0.00
    Fee                  60.00     60.00

    Already paid: 100.00
    Recover: the contractor pays the chain 40.00.

    """
}
