import ./helpers { closure, day, equipment, period, reading, shop, ten_day_case }
import ./readings { Reading }

test "a closure turns a met guarantee into a missed one, and the fee is recovered" {
  stores = [
    shop("a", [reading(1, 10, 9000)]),
    shop("b", [reading(1, 10, 7000)], [closure("refit", 0, from: 9)]),
  ]
  found = restate(ten_day_case(stores, 400))
  expect found.original.meets_guarantee and found.original.fee == 400
  expect found.restated.shortfall_kwh == 1000 and found.restated.fee == -100
  expect found.settlement == :recover(500)

  // Once that's paid, there's nothing more to settle.
  expect restate(ten_day_case(stores, -100)).settlement == :settled
}

test "added freezers turn a missed guarantee into a met one, and the fee is topped up" {
  found =
    restate(ten_day_case([shop("a", [reading(1, 10, 7500)], [equipment("freezers", 100)])], 100))
  expect not found.original.meets_guarantee and found.original.fee == 100
  expect found.restated.meets_guarantee and found.restated.fee == 350
  expect found.settlement == :top_up(250)
}

test "whole kilowatt-hours add up, with ties broken by id and not by order" {
  var stores = [
    shop("a", [reading(1, 10, 9989.5)]),
    shop("b", [reading(1, 10, 10_003.5)]),
    shop("c", []),
    shop("d", [reading(1, 10, 9999.5)]),
  ]
  if each(false, true) { stores.reverse() }

  found = restate(ten_day_case(stores))
  expect found.stores.map(one => "{one.id} {one.restated_kwh}") == ["a 11", "b -4", "c 0", "d 0"]
  expect found.restated.savings_kwh == 7
}

test "a store with no changes can lose its spare kilowatt-hour to one with some" {
  stores = [
    shop("a", [reading(1, 10, 9989.4)]),
    shop("b", [reading(1, 10, 9989.5)], [equipment("freezer", 100.02)]),
  ]
  unchanged = restate(ten_day_case(stores)).stores[0]
  expect unchanged.original_kwh == 11 and unchanged.restated_kwh == 10
}

test "rounding doesn't meet a guarantee that was missed" {
  expect restate(ten_day_case([shop("a", [reading(1, 10, 7000.0001)])])).restated.shortfall_kwh == 1
}

test "a chain with no stores misses its whole guarantee" {
  expect restate(ten_day_case([])).settlement == :recover(900)
}

test "a refusal names the store" {
  expect restate(ten_day_case([shop("a", []), shop("b", []), shop("a", [])])) fails Refusal {
    store: some("a"),
    problem: :duplicate_store,
  }

  expect restate(ten_day_case([Store { ..shop("a", []), station: "moon" }])) fails Refusal {
    store: some("a"),
    problem: :unknown_station("moon"),
  }
}

test "a refusal names the store at fault, and not the first one" {
  expect restate(ten_day_case([
    shop("a", []),
    Store { ..shop("b", []), station: "moon" },
  ])) fails Refusal { store: some("b"), problem: :unknown_station("moon") }

  expect restate(ten_day_case([shop("a", []), shop("b", []), shop("b", [])])) fails Refusal {
    store: some("b"),
    problem: :duplicate_store,
  }
}

test "neither an unread day nor a null hides a loss that the figures show" {
  given: List<Reading> = each(
    [reading(1, 10, 12_000)],
    [reading(1, 9, 12_000)],
    [reading(2, 10, 12_000)],
    [reading(1, 4, 5000), reading(6, 10, 7000)],
    [reading(1, 10, 12_000), reading(5, 5, none)],
  )
  expect restate(ten_day_case([shop("a", given)])).restated.fee == -1500
}

test "each store gets the weather of its own station" {
  var stores = [
    Store { ..shop("a", [reading(1, 10, 9000)]), station: "coast" },
    shop("b", [reading(1, 10, 9000)]),
  ]
  if each(false, true) { stores.reverse() }

  var case = ten_day_case(stores)
  case.weather["coast"] = Map.of(period(1, 10).dates(), date => (date, 25))
  expect restate(case).stores.map(one => one.restated_kwh) == [2000, 1000]
}

test "a period with a reading that's marked missing earns nothing, even under another reading" {
  found = restate(ten_day_case([shop("a", [reading(1, 10, 6000), reading(4, 6, none)])]))
  expect found.restated.savings_kwh == 0 and not found.restated.meets_guarantee
  expect found.stores[0].exact.periods[0].metered == :missing(day(4))
}

table Space      | chars: Str {
  nothing        | ""
  plain          | " "
  tab            | "\t"
  line_end       | "\r\n"
  no_break       | "\u{a0}"
  other_no_break | "\u{202f} \u{2007}"
  ideographic    | "\u{3000}"
}

// Capitals, accents and space inside an id all make it another one.
table Stem | chars: Str {
  blank    | ""
  joined   | "ab"
  capital  | "Ab"
  accented | "àb"
  spaced   | "a b"
}

data Padded { before: Space, stem: Stem, after: Space }
type PaddedIds = List<Padded> where it.size <= 4

test "ids are refused just when they match without their padding, and are otherwise kept" (
  padded: PaddedIds,
) {
  given = padded.map(id => "{id.before.chars}{id.stem.chars}{id.after.chars}")
  of_stores = ten_day_case(given.map(id => shop(id, [])))
  of_changes = ten_day_case([shop("a", [], given.map(id => equipment(id, 100)))])
  if Set.of(padded.map(id => id.stem)).size < padded.size {
    expect restate(of_stores) fails Refusal { problem: :duplicate_store, .. }
    expect restate(of_changes) fails Refusal { problem: :duplicate_change(_), .. }
  } else {
    expect restate(of_stores).stores.map(one => one.id) == given.sorted()
    expect restate(of_changes).stores[0].exact.decisions.map(one => one.change) == given.sorted()
  }
}
