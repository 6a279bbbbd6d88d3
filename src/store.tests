import ./helpers { closure, day, equipment, mild_weather, period, reading, reissue, shop }

// Two periods of ten days, each with an agreed baseline of 10,000 kWh.
fn restated(readings: [Reading], changes: [Change]) -> StoreResult {
  periods = [period(1, 10), period(11, 20)]
  restate_store(shop("a", readings, changes), period(1, 20), periods, mild_weather(20), 5)
}

fn both_read() -> List<Reading> { [reading(1, 10, 8000), reading(11, 20, 10_500)] }

test "with no changes, the savings stand, and a loss counts against them" {
  found = restated(both_read(), [])
  expect found.periods.map(each => each.savings.restated) == [2000, -500]
  expect found.savings == Savings { original: 1500, restated: 1500 }
}

test "an added freezer raises the baseline from the day it arrived" {
  found = restated(both_read(), [equipment("freezer", 200, from: 14)])
  expect found.periods.map(each => each.restated_baseline) == [10_000, 11_400]
  expect found.savings == Savings { original: 1500, restated: 2900 }
}

test "a closure takes back what the shut store seemed to save" {
  found = restated(both_read(), [closure("flood", 100, from: 9, to: 10)])
  expect found.savings == Savings { original: 1500, restated: -300 }
}

test "each closed day loses its agreed baseline less its standby load, and never gains" {
  listed = [
    equipment("freezer", 300),
    closure("flood", 100, from: 9, to: 11),
    closure("holiday", 1250, from: 12, to: 12),
  ]
  expect restated([], listed).periods.map(each => each.lost_to_closures) == [1800, 900]
}

test "only closures lose any baseline" {
  found = restated(both_read(), [equipment("removed", -400)])
  expect found.periods.map(each => each.lost_to_closures) == [0, 0]
}

test "a period with a missing reading earns nothing, whatever changed" {
  found =
    restated([reading(1, 10, 8000), reading(11, 19, 1)], [equipment("freezer", 200, from: 11)])
  expect found.periods[1] == PeriodResult {
    period: period(11, 20),
    agreed_baseline: 10_000,
    restated_baseline: 12_000,
    metered: :missing(day(20)),
    savings: Savings { original: 0, restated: 0 },
  }

  expect found.savings == Savings { original: 2000, restated: 2000 }
}

test "a reissued bill is counted in place of the earlier one" {
  found = restated(both_read() + [reissue(1, 10, 8400, issued: 45)], [])
  expect found.periods.map(each => each.metered) == [:kwh(8400), :kwh(10_500)]
  expect found.savings == Savings { original: 1100, restated: 1100 }
}

test "a change that's entered twice is refused" {
  expect restated(both_read(), [equipment("x", 30), equipment("x", 30)]) fails :duplicate_change(
    "x"
  )
}

test "which repeated change is named doesn't depend on their order" {
  var listed = [equipment("x", 1), equipment("x", 1), equipment("y", 1), equipment("y", 1)]
  if each(false, true) { listed.reverse() }

  expect restated(both_read(), listed) fails :duplicate_change("x")
}

test "a loss that's too large to hold is refused" {
  expect restated([reading(1, 9, 900_000_000_000_000)], []) fails :too_large
}
