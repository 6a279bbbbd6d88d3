// Calls the library for one store, where engineers found a freezer that was added on 3 June.
import time { Date }
import savings {
  Case, Change, Contract, Equipment, Formula, Period, Reading, Store, Temperatures, Terms, restate,
}

fn june(day: Int) -> Date { Date.of(2026, 6, day) else panic("that's a date") }

fn demo_case() -> Case {
  week = Period { from: june(1), to: june(7) }
  temperatures: Temperatures = Map.of(week.dates(), date => (date, 15))
  freezer = Equipment { made_by: :chain, kwh_per_day: 100 }
  otley = Store {
    id: "Otley",
    station: "Leeds",
    formula: Formula {
      kwh_per_day: 660,
      kwh_per_open_hour: 20,
      open_hours: 12,
      kwh_per_degree_day: 10,
      base_celsius: 5,
    },
    readings: [Reading { from: week.from, to: week.to, kwh: 6000 }],
    changes: [Change { id: "freezer", from: june(3), what: :equipment(freezer) }],
  }

  terms = Terms {
    price_per_kwh: 0.24,
    contractor_share_percent: 40,
    guaranteed_kwh: 1000,
    shortfall_price_per_kwh: 0.12,
  }

  Case {
    contract: Contract { periods: [week], threshold_percent: 5, fee: terms },
    fee_paid: 96,
    weather: Map.of_pairs([("Leeds", temperatures)]),
    stores: [otley],
  }
}

fn main() {
  statement = restate(demo_case())
  Console.print(
    "{statement.original.savings_kwh} kWh is restated as {statement.restated.savings_kwh}"
  )
  match statement.settlement {
    :top_up(amount) => Console.print("top up {amount}")
    :recover(amount) => Console.print("recover {amount}")
    :settled => Console.print("nothing is owed")
  }
}

expect restate(demo_case()).settlement == :top_up(48)
