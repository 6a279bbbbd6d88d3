import json
import server/scenarios
import ./changes { Standby }
import ./helpers {
  closure, day, equipment, hours, reading, readings_of, shop, short_case, six_day_case,
  thousand_a_day,
}
import ./main { example_with, expect_refusal, with_tool }
import ./report { report }
import ./restatement { restate }

const first = Date { year: 2026, month: 1, day: 1 }

// The baseline for a day of 15 °C, with a threshold of 50 kWh a day.
fn restated(changes: [Change]) -> units.Energy {
  yardstick = Yardstick(thousand_a_day, Exposure { days: 10, degree_days: 100 }, 5)
  found = baseline_on(first, Exposure { days: 1, degree_days: 10 }, yardstick, changes)
  expect units.to_energy(found.agreed) == 1000
  units.to_energy(found.restated)
}

test "changes that pass adjust the baseline in full, up or down" {
  expect restated([]) == 1000
  expect restated([equipment("a", 60)]) == 1060
  expect restated([equipment("a", 30), hours("b", 1.5)]) == 1060
  expect restated([equipment("a", -30), hours("b", -1.5)]) == 940
}

test "small changes that don't pass leave it alone" {
  expect restated([equipment("a", 30), hours("b", 1)]) == 1000
  expect restated([equipment("a", 30), equipment("b", 200)]) == 1200
}

// README.md warns of this.
test "a change that grows past the threshold leaves the small ones behind" {
  expect restated([equipment("a", 45), equipment("b", 50)]) == 1095
  expect restated([equipment("a", 45), equipment("b", 51)]) == 1051
}

test "the contractor's improvement doesn't lower it" {
  expect restated([equipment("doors", -300, made_by: :contractor)]) == 1000
}

test "a closed store's baseline is its standby load" {
  expect restated([equipment("a", 200), closure("shut", 80), hours("b", -24)]) == 80
  expect restated([closure("shut", 0)]) == 0
}

// Expects that a closure may have this standby load, and no more, beside the other changes.
fn expect_standby_limit(limit: units.Usage, others: [Change]) {
  expect restated(others + [closure("shut", limit)]).units == units.to_micro(limit)
  expect restated(others + [closure("shut", limit + 0.0001)]) fails :standby_too_high(first)
}

test "a standby load may reach the open store's restated baseline, but not pass it" {
  expect_standby_limit(1000, [])
  expect_standby_limit(1100, [equipment("large", 100)])
  expect_standby_limit(900, [equipment("removed", -100)])
  expect_standby_limit(1060, [equipment("small", 30), hours("small too", 1.5)])
}

test "changes that wouldn't adjust the open store's baseline don't move that limit" {
  expect_standby_limit(1000, [equipment("doors", each(-200, 200), made_by: :contractor)])
  expect_standby_limit(1000, [equipment("small", each(-50, 50))])
  expect_standby_limit(1000, [equipment("later", 100, from: 2)])
}

test "a standby load of zero is always accepted, and a closed day's hours aren't checked" {
  expect_standby_limit(0, [equipment("strip-out", -1200)])
  expect_standby_limit(1480, [hours("a", 24)])
}

test "a closed store's standby load follows the weather" {
  standby = changes.Standby { kwh_per_day: 80, kwh_per_degree_day: 2.5 }
  expect restated([Change { id: "shut", from: day(1), what: :closure(standby) }]) == 105
}

test "only the changes in force that day can contradict each other" {
  expect restated([closure("old", 0, from: -5, to: 0), closure("shut", 80)]) == 80
  expect restated([hours("a", 12), hours("later", 12, from: 2)]) == 1240
  expect restated([hours("a", -12)]) == 760
}

test "an agreed baseline of zero is accepted" {
  fitted = formula.Formula { ..thousand_a_day, kwh_per_day: -340 }
  exposure = Exposure { days: 1, degree_days: 10 }
  expect baseline_on(first, exposure, Yardstick(fitted, exposure, 5), []).restated == 0
}

test "a negative agreed baseline is refused, even if a change would lift it" {
  fitted = formula.Formula { ..thousand_a_day, kwh_per_day: -340.0001 }
  exposure = Exposure { days: 1, degree_days: 10 }
  expect baseline_on(first, exposure, Yardstick(fitted, exposure, 5), [
    equipment("a", 500),
  ]) fails :negative_baseline(first)
}

test "changes that can't all be true are refused" {
  expect restated([equipment("a", -1000)]) == 0
  expect restated([equipment("a", -1000.0001)]) fails :negative_baseline(first)
  expect restated([hours("a", 12)]) == 1240
  expect restated([hours("a", 12), hours("b", 0.01)]) fails :impossible_hours(first)
  expect restated([hours("a", -12.01)]) fails :impossible_hours(first)
  expect restated([closure("a", 0), closure("b", 0)]) fails :closures_overlap(first)
}

test "hours are counted from the store's own, with temporary changes too" {
  all_night = formula.Formula { ..thousand_a_day, open_hours: 24 }
  exposure = Exposure { days: 1, degree_days: 10 }
  yardstick = Yardstick(all_night, exposure, 5)
  late = Change { ..hours("a", 0.01), to: day(1) }
  expect baseline_on(first, exposure, yardstick, [late]) fails :impossible_hours(first)
  expect baseline_on(first, exposure, yardstick, [hours("a", -24)]) succeeds
}

test "a store may go from no hours to all of them" {
  expect restated([hours("a", -12), hours("b", 24)]) == 1240
}

test "impossible hours are refused from the day that the store reopens" with scenarios {
  listed = [
    hours("all night", 12, from: 2, to: 6),
    hours("late opening", 0.01, from: 3, to: 6),
    closure("refit", 0, from: 3, to: 4),
  ]
  case = six_day_case([shop("Otley", readings_of([2500, 2000]), listed)])
  with_tool(() => {
    expect_refusal(
      json.encode(case),
      `store "Otley": its hours for 2026-01-05 wouldn't be between 0 and 24`,
    )
  })
}

test "a standby load that ties, or is zero, gets a statement" {
  otley = [
    equipment("doors", -200, made_by: :contractor),
    equipment("freezer", 100),
    closure("holiday", 1100, from: 2, to: 2),
  ]
  ripon = [closure("refit", 0, from: 2), equipment("strip-out", -1200, from: 2)]
  stores = [shop("Otley", [reading(1, 3, 2700)], otley), shop("Ripon", [reading(1, 3, 900)], ripon)]
  expect report(restate(short_case(stores))) == """
    Refrigeration savings, 2026-01-01 to 2026-01-03

    Savings in kWh  Original  Restated
    Otley                300       600
    Ripon              2,100       100
    Whole chain        2,400       700

    Store  Change     From        To          Baseline kWh  Ruling
    Otley  doors      2026-01-01  2026-01-03             0  not adjusted: the contractor's own work
    Otley  freezer    2026-01-01  2026-01-01           100  adjusted: passes the threshold alone
    Otley  freezer    2026-01-02  2026-01-02             0  not adjusted: the store was closed
    Otley  freezer    2026-01-03  2026-01-03           100  adjusted: passes the threshold alone
    Otley  holiday    2026-01-02  2026-01-02           100  adjusted: closure
    Ripon  refit      2026-01-02  2026-01-03        -2,000  adjusted: closure
    Ripon  strip-out  2026-01-02  2026-01-03             0  not adjusted: the store was closed

                      Original  Restated
    Guarantee              met       met
    Shortfall in kWh         0         0
    Share of savings    240.00     70.00
    Less penalty          0.00      0.00
    Fee                 240.00     70.00

    Already paid: 0.00
    Top up: the chain pays the contractor 70.00.

    """
}

fn standby_too_high(store_id: Str, date: Str) -> Text {
  "store \"{store_id}\": its standby load for {date} is more than its baseline would be if it "
    + "were open"
}

test "an impossible standby load is refused, with its store and first day" with scenarios {
  flooded = shop("Wetherby", [reading(1, 3, 1700)], [closure("flood", 4000, from: 2, to: 2)])

  // As it warms, the standby load goes 1,000, 1,100, 1,120, and the baseline 1,050, 1,100, 1,110.
  standby = Standby { kwh_per_day: 900, kwh_per_degree_day: 20 }
  refit = Change { id: "refit", from: day(1), to: day(3), what: :closure(standby) }
  var warming =
    short_case([shop("Otley", [reading(1, 3, 2700)], [equipment("chiller", 30), refit])])
  warming.stores[0].formula.kwh_per_day = 760
  warming.weather["town"] = Map.of_pairs([(day(1), 10), (day(2), 15), (day(3), 16)])

  with_tool(() => {
    expect_refusal(
      example_with(`day": 40`, `day": 4000`),
      standby_too_high("Wetherby", "2026-05-09"),
    )
    expect_refusal(json.encode(short_case([flooded])), standby_too_high("Wetherby", "2026-01-02"))
    expect_refusal(json.encode(warming), standby_too_high("Otley", "2026-01-03"))
  })
}
