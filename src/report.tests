import ./helpers { closure, equipment, mild_weather, period, reading, shop }

// This chain's totals all differ, so none can be printed in another's place. It has every ruling,
// and misses its guarantee both before and after the restatement.
fn troubled_chain() -> restatement.Case {
  terms = fee.Terms {
    price_per_kwh: 2.2,
    contractor_share_percent: 50,
    guaranteed_kwh: 9000,
    shortfall_price_per_kwh: 0.3,
  }

  refitted = [
    equipment("chiller", 30),
    equipment("doors", -200, from: 2, made_by: :contractor),
    equipment("ice maker", 25.5, from: 4, to: 6),
    closure("refit", 100, from: 9, to: 10),
  ]
  extended = [equipment("freezers", 400, from: 3), equipment("bakery", 70, from: 40)]
  restatement.Case {
    contract: restatement.Contract {
      periods: [period(1, 10), period(11, 20)],
      threshold_percent: 5,
      fee: terms,
    },
    fee_paid: 1234.56,
    weather: Map.of_pairs([("town", mild_weather(20))]),
    stores: [
      shop("North", [reading(1, 10, 9100), reading(11, 13, 2000)], refitted),
      shop("South", [reading(1, 10, 8000), reading(11, 20, 11_050)], extended),
    ],
  }
}

test "every figure is printed in its own place" {
  expect report(restatement.restate(troubled_chain())) == """
    Refrigeration savings, 2026-01-01 to 2026-01-20

    Savings in kWh  Original  Restated
    North                900      -734
    South                950     8,150
    Whole chain        1,850     7,416

    Store  Change     From        To          Baseline kWh  Ruling
    North  chiller    2026-01-01  2026-01-03             0  not adjusted: below the threshold
    North  chiller    2026-01-04  2026-01-06            90  adjusted: passes the threshold jointly
    North  chiller    2026-01-07  2026-01-08             0  not adjusted: below the threshold
    North  chiller    2026-01-09  2026-01-10             0  not adjusted: the store was closed
    North  chiller    2026-01-11  2026-01-20             0  not adjusted: below the threshold
    North  doors      2026-01-02  2026-01-20             0  not adjusted: the contractor's own work
    North  ice maker  2026-01-04  2026-01-06          76.5  adjusted: passes the threshold jointly
    North  refit      2026-01-09  2026-01-10        -1,800  adjusted: closure
    South  freezers   2026-01-03  2026-01-20         7,200  adjusted: passes the threshold alone
    South  bakery                                        0  not adjusted: outside the term

    Store  Period with no savings    First day with no reading
    North  2026-01-11 to 2026-01-20  2026-01-14

                      Original  Restated
    Guarantee           missed    missed
    Shortfall in kWh     7,150     1,584
    Share of savings  2,035.00  8,157.60
    Less penalty      2,145.00    475.20
    Fee                -110.00  7,682.40

    Already paid: 1,234.56
    Top up: the chain pays the contractor 6,447.84.

    """
}

test "a chain with no changes or gaps has no tables for them" {
  case = restatement.Case {
    ..troubled_chain(),
    stores: [shop("North", [reading(1, 10, 5000), reading(11, 20, 6000)])],
  }

  expect report(restatement.restate(case)) == """
    Refrigeration savings, 2026-01-01 to 2026-01-20

    Savings in kWh  Original  Restated
    North              9,000     9,000
    Whole chain        9,000     9,000

                      Original  Restated
    Guarantee              met       met
    Shortfall in kWh         0         0
    Share of savings  9,900.00  9,900.00
    Less penalty          0.00      0.00
    Fee               9,900.00  9,900.00

    Already paid: 1,234.56
    Top up: the chain pays the contractor 8,665.44.

    """
}

test "every unread period of every store is listed" {
  case = restatement.Case {
    ..troubled_chain(),
    stores: [shop("North", [reading(1, 2, 5)]), shop("South", [reading(1, 10, 5)])],
  }

  expect report(restatement.restate(case)).contains("""
    North  2026-01-01 to 2026-01-10  2026-01-03
    North  2026-01-11 to 2026-01-20  2026-01-11
    South  2026-01-11 to 2026-01-20  2026-01-11
    """)
}
