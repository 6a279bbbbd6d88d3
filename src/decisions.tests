import ./helpers { closure, day, equipment, mild_weather, period, thousand_a_day }

fn explained(changes: [Change]) -> List<Decision> {
  yardstick = Yardstick(thousand_a_day, formula.Exposure { days: 10, degree_days: 100 }, 5)
  explain(changes, period(1, 10), mild_weather(10), yardstick)
}

fn spell(from: Int, to: Int, ruling: Ruling, amount: Energy) -> Spell {
  Spell { from: day(from), to: day(to), ruling, adjustment: amount }
}

test "a change's history follows the changes around it" {
  found = explained([
    closure("shut", 100, from: 7, to: 8),
    equipment("b", 25, from: 4),
    equipment("a", 30, from: -99),
  ])
  expect found.map(decision => decision.change) == ["a", "b", "shut"]
  expect found[0].spells == [
    spell(1, 3, :below_threshold, 0),
    spell(4, 6, :passes_jointly, 90),
    spell(7, 8, :store_closed, 0),
    spell(9, 10, :passes_jointly, 60),
  ]
  expect found[2].spells == [spell(7, 8, :closure, -1800)]
}

test "changes are listed by date, and then by id" {
  var listed = [
    equipment("c", 1, from: 2),
    equipment("a", 1, from: 5),
    equipment("d", 1, from: 1),
    equipment("b", 1, from: 2),
  ]
  if each(false, true) { listed.reverse() }

  expect explained(listed).map(decision => decision.change) == ["d", "b", "c", "a"]
}

test "a change outside the term is listed with no spells" {
  found =
    explained([equipment("late", 500, from: 999_999), equipment("early", 500, from: -5, to: 0)])
  expect found
    == [Decision { change: "early", spells: [] }, Decision { change: "late", spells: [] }]
}
