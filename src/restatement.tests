import ./helpers { closure, equipment, period, reading, shop, ten_day_case }

test "a closure turns a met guarantee into a missed one, and the fee is recovered" {
  stores = [
    shop("a", [reading(1, 10, 9000)]),
    shop("b", [reading(1, 10, 7000)], [closure("refit", 0, from: 9)]),
  ]
  found = restate(ten_day_case(stores, 400))
  expect found.original.meets_guarantee and found.original.fee == 400
  expect found.restated.shortfall_kwh == 1000 and found.restated.fee == -100
  expect found.settlement == :recover(500)

  // Once that's paid, there's nothing more to settle.
  expect restate(ten_day_case(stores, -100)).settlement == :settled
}

test "added freezers turn a missed guarantee into a met one, and the fee is topped up" {
  found =
    restate(ten_day_case([shop("a", [reading(1, 10, 7500)], [equipment("freezers", 100)])], 100))
  expect not found.original.meets_guarantee and found.original.fee == 100
  expect found.restated.meets_guarantee and found.restated.fee == 350
  expect found.settlement == :top_up(250)
}

test "a chain with no stores misses its whole guarantee" {
  expect restate(ten_day_case([])).settlement == :recover(900)
}

test "a refusal names the store" {
  expect restate(ten_day_case([shop("a", []), shop("b", []), shop("a", [])])) fails Refusal {
    store: some("a"),
    problem: :duplicate_store,
  }

  expect restate(ten_day_case([Store { ..shop("a", []), station: "moon" }])) fails Refusal {
    store: some("a"),
    problem: :unknown_station("moon"),
  }
}

test "a refusal names the store at fault, and not the first one" {
  expect restate(ten_day_case([
    shop("a", []),
    Store { ..shop("b", []), station: "moon" },
  ])) fails Refusal { store: some("b"), problem: :unknown_station("moon") }

  expect restate(ten_day_case([shop("a", []), shop("b", []), shop("b", [])])) fails Refusal {
    store: some("b"),
    problem: :duplicate_store,
  }
}

test "each store gets the weather of its own station" {
  var stores = [
    Store { ..shop("a", [reading(1, 10, 9000)]), station: "coast" },
    shop("b", [reading(1, 10, 9000)]),
  ]
  if each(false, true) { stores.reverse() }

  var case = ten_day_case(stores)
  case.weather["coast"] = Map.of(period(1, 10).dates(), date => (date, 25))
  expect restate(case).stores.map(one => one.restated_kwh) == [2000, 1000]
}
