test "the spare kilowatt-hours go to the largest fractions" {
  expect apportion([1.2, 2.9, 3.9]) == [1, 3, 4]
  expect apportion([]) == []
}

test "ties go to the earliest" {
  expect apportion([0.5, 0.5, 0.5, 0.5, 0.5]) == [1, 1, 0, 0, 0]
}

test "losses are shared out with the savings" {
  expect apportion([10.6, -3.3, -0.3]) == [10, -3, 0]
  expect apportion([-0.5, -0.5, -0.5]) == [0, -1, -1]
}

test "a store that saved exactly nothing gets nothing" {
  expect apportion([0, 0.999999, 0.000001]) == [0, 1, 0]
}

test "matches handing out one kilowatt-hour at a time" (quarters: List<i8>, noise: List<Energy>) {
  exact = quarters.map(count => Energy.units(Int(count) * 250_000)) + noise
  var shares = exact.map(energy => energy.to_int(:floor))
  var left = exact.map(energy => energy.units.floor_mod(1_000_000))
  for _ in 0..left.sum() / 1_000_000 {
    largest = left.find_min_by(fraction => -fraction) else panic("there's a fraction left")
    shares[largest] += 1
    left[largest] = 0
  }

  expect apportion(exact) == shares
}
