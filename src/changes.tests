import ./helpers { closure, day, equipment, hours, thousand_a_day }

// The threshold is 5% of 1,000 kWh a day.
fn rulings(changes: [Change], on_day: Int = 1) -> List<Ruling> {
  yardstick = Yardstick(thousand_a_day, Exposure { days: 10, degree_days: 100 }, 5)
  standing = yardstick.standing_on(day(on_day), changes)
  changes.map(change => yardstick.ruling(change, standing))
}

test "a change has to exceed the threshold, in either direction" {
  sign = each(1, -1)
  expect rulings([equipment("a", Kwh(50) * sign)]) == [:below_threshold]
  expect rulings([equipment("a", Kwh.units(500_001) * sign)]) == [:passes_alone]
}

test "a change's size counts its hours and its response to the weather" {
  expect rulings([hours("a", 2.5)]) == [:below_threshold]
  expect rulings([hours("a", 2.51)]) == [:passes_alone]

  freezer = Equipment { made_by: :chain, kwh_per_day: 30, kwh_per_degree_day: 2.1 }
  expect rulings([Change { id: "a", from: day(1), what: :equipment(freezer) }]) == [:passes_alone]
}

test "small changes count from the day they jointly pass until they fall back" {
  changes = [equipment("a", 30), equipment("b", 30, from: 4, to: 6)]
  expect rulings(changes, 3) == [:below_threshold, :not_in_force]
  expect rulings(changes, each(4, 6)) == [:passes_jointly, :passes_jointly]
  expect rulings(changes, 7) == [:below_threshold, :not_in_force]
}

test "small removals are netted against small additions" {
  expect rulings([equipment("a", 40), equipment("b", -40)]) == [:below_threshold, :below_threshold]
}

test "a large change neither carries a small one nor is canceled by it" {
  expect rulings([equipment("a", 60), equipment("b", each(20, -20))])
    == [:passes_alone, :below_threshold]
}

test "the contractor's work never counts, and tips nothing over the threshold" {
  doors = equipment("doors", each(-300, -30, 30, 300), made_by: :contractor)
  expect rulings([doors, equipment("a", each(30, -30))]) == [:contractors_own, :below_threshold]
}

test "a closure sets the other changes aside while it lasts" {
  changes = [closure("refit", 0, from: 2, to: 2), equipment("a", 60)]
  expect rulings(changes, 2) == [:closure, :store_closed]
  expect rulings(changes, 3) == [:not_in_force, :passes_alone]
}
