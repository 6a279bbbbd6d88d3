import ./helpers { equipment, reading, shop, ten_day_case }
import ./restatement { restate }

test "the spare kilowatt-hours go to the largest fractions" {
  expect apportion([1.2, 2.9, 3.9]) == [1, 3, 4]
  expect apportion([]) == []
}

test "ties go to the earliest" {
  expect apportion([0.5, 0.5, 0.5, 0.5, 0.5]) == [1, 1, 0, 0, 0]
}

test "losses are shared out with the savings" {
  expect apportion([10.6, -3.3, -0.3]) == [10, -3, 0]
  expect apportion([-0.5, -0.5, -0.5]) == [0, -1, -1]
}

test "a store that saved exactly nothing gets nothing" {
  expect apportion([0, 0.999999, 0.000001]) == [0, 1, 0]
}

test "matches handing out one kilowatt-hour at a time" (quarters: List<i8>, noise: List<Energy>) {
  exact = quarters.map(count => Energy.units(Int(count) * 250_000)) + noise
  var shares = exact.map(energy => energy.to_int(:floor))
  var left = exact.map(energy => energy.units.floor_mod(1_000_000))
  for _ in 0..left.sum() / 1_000_000 {
    largest = left.find_min_by(fraction => -fraction) else panic("there's a fraction left")
    shares[largest] += 1
    left[largest] = 0
  }

  expect apportion(exact) == shares
}

test "whole kilowatt-hours add up, with ties broken by id and not by order" {
  var stores = [
    shop("a", [reading(1, 10, 9989.5)]),
    shop("b", [reading(1, 10, 10_003.5)]),
    shop("c", []),
    shop("d", [reading(1, 10, 9999.5)]),
  ]
  if each(false, true) { stores.reverse() }

  found = restate(ten_day_case(stores))
  expect found.stores.map(one => "{one.id} {one.restated_kwh}") == ["a 11", "b -4", "c 0", "d 0"]
  expect found.restated.savings_kwh == 7
}

test "a store with no changes can lose its spare kilowatt-hour to one with some" {
  stores = [
    shop("a", [reading(1, 10, 9989.4)]),
    shop("b", [reading(1, 10, 9989.5)], [equipment("freezer", 100.02)]),
  ]
  unchanged = restate(ten_day_case(stores)).stores[0]
  expect unchanged.original_kwh == 11 and unchanged.restated_kwh == 10
}

test "rounding doesn't meet a guarantee that was missed" {
  expect restate(ten_day_case([shop("a", [reading(1, 10, 7000.0001)])])).restated.shortfall_kwh == 1
}
