import json
import server/scenarios
import ./helpers { closure, day, equipment, hours, readings_of, shop, six_day_case, thousand_a_day }
import ./decisions { Spell }
import ./main { run_on, with_tool }
import ./restatement { Statement }
import ./store { Savings, Store }

// The threshold is 5% of 1,000 kWh a day.
fn rulings(changes: [Change], on_day: Int = 1) -> List<Ruling> {
  yardstick = Yardstick(thousand_a_day, Exposure { days: 10, degree_days: 100 }, 5)
  standing = yardstick.standing_on(day(on_day), changes)
  changes.map(change => yardstick.ruling(change, standing))
}

test "a change has to exceed the threshold, in either direction" {
  sign = each(1, -1)
  expect rulings([equipment("a", Kwh(50) * sign)]) == [:below_threshold]
  expect rulings([equipment("a", Kwh.units(500_001) * sign)]) == [:passes_alone]
}

test "a change's size counts its hours and its response to the weather" {
  expect rulings([hours("a", 2.5)]) == [:below_threshold]
  expect rulings([hours("a", 2.51)]) == [:passes_alone]

  freezer = Equipment { made_by: :chain, kwh_per_day: 30, kwh_per_degree_day: 2.1 }
  expect rulings([Change { id: "a", from: day(1), what: :equipment(freezer) }]) == [:passes_alone]
}

test "small changes count from the day they jointly pass until they fall back" {
  changes = [equipment("a", 30), equipment("b", 30, from: 4, to: 6)]
  expect rulings(changes, 3) == [:below_threshold, :not_in_force]
  expect rulings(changes, each(4, 6)) == [:passes_jointly, :passes_jointly]
  expect rulings(changes, 7) == [:below_threshold, :not_in_force]
}

test "small removals are netted against small additions" {
  expect rulings([equipment("a", 40), equipment("b", -40)]) == [:below_threshold, :below_threshold]
}

test "a large change neither carries a small one nor is canceled by it" {
  expect rulings([equipment("a", 60), equipment("b", each(20, -20))])
    == [:passes_alone, :below_threshold]
}

test "the contractor's work never counts, and tips nothing over the threshold" {
  doors = equipment("doors", each(-300, -30, 30, 300), made_by: :contractor)
  expect rulings([doors, equipment("a", each(30, -30))]) == [:contractors_own, :below_threshold]
}

test "a closure sets the other changes aside while it lasts" {
  changes = [closure("refit", 0, from: 2, to: 2), equipment("a", 60)]
  expect rulings(changes, 2) == [:closure, :store_closed]
  expect rulings(changes, 3) == [:not_in_force, :passes_alone]
}

test "half a kilowatt-hour tips a tie over the threshold, for as long as it lasts" with scenarios {
  listed = [
    equipment("chiller", 30, to: 6),
    hours("late opening", 1, from: 2, to: 6),
    equipment("ice maker", 0.5, from: 4, to: 5),
    equipment("fans", 40, to: 6, made_by: :contractor),
    equipment("bakery", 500, from: 10, to: 12),
  ]
  case = six_day_case([shop("Otley", readings_of([2500, 2000]), listed)], fee_paid: 160.1)
  with_tool(() => {
    expect run_on(case).stdout == """
      Refrigeration savings, 2026-01-01 to 2026-01-06

      Savings in kWh  Original  Restated
      Otley              1,500     1,601
      Whole chain        1,500     1,601

      Store  Change        From        To          Baseline kWh  Ruling
      Otley  chiller       2026-01-01  2026-01-03             0  not adjusted: below the threshold
      Otley  chiller       2026-01-04  2026-01-05            60  adjusted: passes the threshold jointly
      Otley  chiller       2026-01-06  2026-01-06             0  not adjusted: below the threshold
      Otley  fans          2026-01-01  2026-01-06             0  not adjusted: the contractor's own work
      Otley  late opening  2026-01-02  2026-01-03             0  not adjusted: below the threshold
      Otley  late opening  2026-01-04  2026-01-05            40  adjusted: passes the threshold jointly
      Otley  late opening  2026-01-06  2026-01-06             0  not adjusted: below the threshold
      Otley  ice maker     2026-01-04  2026-01-05             1  adjusted: passes the threshold jointly
      Otley  bakery                                           0  not adjusted: outside the term

                        Original  Restated
      Guarantee              met       met
      Shortfall in kWh         0         0
      Share of savings    150.00    160.10
      Less penalty          0.00      0.00
      Fee                 150.00    160.10

      Already paid: 160.10
      Settled: there's nothing to recover or top up.

      """
  })
}

test "each store's small changes are netted by themselves, apart from its large ones"
    with scenarios {
  given = readings_of([2500, 2000])
  ilkley = [equipment("chiller", 45, to: 6), equipment("freezer", 51, to: 6)]
  otley = [
    equipment("chiller", 30, to: 6),
    equipment("freezer", 30, to: 6),
    equipment("old cabinet", -20, to: 6),
  ]
  ripon = [equipment("cabinet 1", -30, to: 6), equipment("cabinet 2", -30, from: 4, to: 6)]
  stores = [shop("Ilkley", given, ilkley), shop("Otley", given, otley), shop("Ripon", given, ripon)]
  with_tool(() => {
    expect run_on(six_day_case(stores, fee_paid: 450)).stdout == """
      Refrigeration savings, 2026-01-01 to 2026-01-06

      Savings in kWh  Original  Restated
      Ilkley             1,500     1,806
      Otley              1,500     1,500
      Ripon              1,500     1,320
      Whole chain        4,500     4,626

      Store   Change       From        To          Baseline kWh  Ruling
      Ilkley  chiller      2026-01-01  2026-01-06             0  not adjusted: below the threshold
      Ilkley  freezer      2026-01-01  2026-01-06           306  adjusted: passes the threshold alone
      Otley   chiller      2026-01-01  2026-01-06             0  not adjusted: below the threshold
      Otley   freezer      2026-01-01  2026-01-06             0  not adjusted: below the threshold
      Otley   old cabinet  2026-01-01  2026-01-06             0  not adjusted: below the threshold
      Ripon   cabinet 1    2026-01-01  2026-01-03             0  not adjusted: below the threshold
      Ripon   cabinet 1    2026-01-04  2026-01-06           -90  adjusted: passes the threshold jointly
      Ripon   cabinet 2    2026-01-04  2026-01-06           -90  adjusted: passes the threshold jointly

                        Original  Restated
      Guarantee              met       met
      Shortfall in kWh         0         0
      Share of savings    450.00    462.60
      Less penalty          0.00      0.00
      Fee                 450.00    462.60

      Already paid: 450.00
      Top up: the chain pays the contractor 12.60.

      """
  })
}

// The fan runs only on the coast's cold days, but it's sized with the hot ones too.
test "a change's size goes by the whole term's weather at its own station" with scenarios {
  load = Equipment { made_by: :chain, kwh_per_day: 0, kwh_per_degree_day: 5 }
  fan = Change { id: "fan", from: day(1), to: day(3), what: :equipment(load) }
  otley = shop("Otley", readings_of([2500, 3000]), [fan])
  var case = six_day_case([Store { ..otley, id: "Whitby", station: "coast" }, otley])
  case.weather["coast"] = Map.of_pairs([
    (day(1), -3),
    (day(2), 5),
    (day(3), 7.5),
    (day(4), 25),
    (day(5), 25),
    (day(6), 25),
  ])
  with_tool(() => {
    found = json.decode_strict<Statement>(run_on(case, "--json").stdout)
    expect found.stores.flat_map(one => one.exact.decisions[0].spells) == [
      Spell { from: day(1), to: day(3), ruling: :below_threshold, adjustment: 0 },
      Spell { from: day(1), to: day(3), ruling: :passes_alone, adjustment: 12.5 },
    ]

    whitby = found.stores[1].exact
    expect whitby.periods.map(each => each.agreed_baseline) == [2725, 3300]
    expect whitby.periods.map(each => each.restated_baseline) == [2737.5, 3300]
    expect whitby.savings == Savings { original: 525, restated: 537.5 }
    expect found.stores.map(one => one.restated_kwh) == [500, 537]
    expect found.original.fee == 102.5 and found.settlement == :top_up(103.7)
  })
}
