import server/scenarios
import ./helpers { readings_of, shop, six_day_case }
import ./main { run_on, with_tool }

const terms = Terms {
  price_per_kwh: 0.2,
  contractor_share_percent: 40,
  guaranteed_kwh: 1000,
  shortfall_price_per_kwh: 0.15,
}

test "savings that reach the guarantee earn their share with no penalty" {
  expect outcome(terms, 1000) == Outcome {
    savings_kwh: 1000,
    meets_guarantee: true,
    shortfall_kwh: 0,
    share: 80,
    penalty: 0,
    fee: 80,
  }
}

test "one kilowatt-hour short misses the guarantee" {
  expect outcome(terms, 999) == Outcome {
    savings_kwh: 999,
    meets_guarantee: false,
    shortfall_kwh: 1,
    share: 79.92,
    penalty: 0.15,
    fee: 79.77,
  }
}

test "a loss earns no share, and deepens the shortfall" {
  expect outcome(terms, -200) == Outcome {
    savings_kwh: -200,
    meets_guarantee: false,
    shortfall_kwh: 1200,
    share: 0,
    penalty: 180,
    fee: -180,
  }
}

test "the share is rounded once, with half a cent going up" {
  expect value_of(1, 0.01, 50) == 0.01
  expect value_of(1, 0.009999, 50) == 0
}

test "the settlement is the difference from what was paid" {
  expect settle(80, 50) == :top_up(30)
  expect settle(80, 80) == :settled
  expect settle(80, 80.01) == :recover(0.01)
  expect settle(-180, 50) == :recover(230)
}

test "figures that don't fit are refused" {
  expect outcome(terms, each(Int.min_value(), Int.max_value())) fails :too_large
  expect settle(Money.units(Int.max_value()), -1) fails :too_large
}

test "the savings are rounded down, and then the share and the penalty to the cent" with scenarios {
  stores = [
    shop("Ripon", readings_of([2999.5, 3000])),
    shop("Otley", readings_of([2989.5, 3000])),
    shop("Ilkley", readings_of([3003.5, 3000])),
  ]
  var case = six_day_case(stores, fee_paid: -1)
  case.contract.fee.price_per_kwh = 0.0125
  case.contract.fee.shortfall_price_per_kwh = 0.005
  with_tool(() => {
    expect run_on(case).stdout == """
      Refrigeration savings, 2026-01-01 to 2026-01-06

      Savings in kWh  Original  Restated
      Ilkley                -3        -3
      Otley                 10        10
      Ripon                  0         0
      Whole chain            7         7

                        Original  Restated
      Guarantee           missed    missed
      Shortfall in kWh       493       493
      Share of savings      0.04      0.04
      Less penalty          2.47      2.47
      Fee                  -2.43     -2.43

      Already paid: -1.00
      Recover: the contractor pays the chain 1.43.

      """
  })
}
