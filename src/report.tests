import server/scenarios
import ./helpers {
  case_of, closure, equipment, period, reading, readings_of, shop, short_case, year, yearly_case,
}
import ./main { report_with, with_tool }
import ./restatement { Case, restate }
import ./years { Year }

// This chain's totals all differ, so none can be printed in another's place. It has every ruling,
// and misses its guarantee both before and after the restatement.
fn troubled_chain() -> Case {
  terms = fee.Terms {
    price_per_kwh: 2.2,
    contractor_share_percent: 50,
    guaranteed_kwh: 9000,
    shortfall_price_per_kwh: 0.3,
  }

  refitted = [
    equipment("chiller", 30),
    equipment("doors", -200, from: 2, made_by: :contractor),
    equipment("ice maker", 25.5, from: 4, to: 6),
    closure("refit", 100, from: 9, to: 10),
  ]
  extended = [equipment("freezers", 400, from: 3), equipment("bakery", 70, from: 40)]
  stores = [
    shop("North", [reading(1, 10, 9100), reading(11, 13, 2000)], refitted),
    shop("South", [reading(1, 10, 8000), reading(11, 20, 11_050)], extended),
  ]
  case_of(stores, [period(1, 10), period(11, 20)], terms, fee_paid: 1234.56)
}

test "every figure is printed in its own place" {
  expect report(restate(troubled_chain())) == """
    Refrigeration savings, 2026-01-01 to 2026-01-20

    Savings in kWh  Original  Restated
    North                900      -734
    South                950     8,150
    Whole chain        1,850     7,416

    Store  Change     From        To          Baseline kWh  Ruling
    North  chiller    2026-01-01  2026-01-03             0  not adjusted: below the threshold
    North  chiller    2026-01-04  2026-01-06            90  adjusted: passes the threshold jointly
    North  chiller    2026-01-07  2026-01-08             0  not adjusted: below the threshold
    North  chiller    2026-01-09  2026-01-10             0  not adjusted: the store was closed
    North  chiller    2026-01-11  2026-01-20             0  not adjusted: below the threshold
    North  doors      2026-01-02  2026-01-20             0  not adjusted: the contractor's own work
    North  ice maker  2026-01-04  2026-01-06          76.5  adjusted: passes the threshold jointly
    North  refit      2026-01-09  2026-01-10        -1,800  adjusted: closure
    South  freezers   2026-01-03  2026-01-20         7,200  adjusted: passes the threshold alone
    South  bakery                                        0  not adjusted: outside the term

    Store  Period with no savings    First day with no reading  Original kWh  Restated kWh
    North  2026-01-11 to 2026-01-20  2026-01-14                            0             0

                      Original  Restated
    Guarantee           missed    missed
    Shortfall in kWh     7,150     1,584
    Share of savings  2,035.00  8,157.60
    Less penalty      2,145.00    475.20
    Fee                -110.00  7,682.40

    Already paid: 1,234.56
    Top up: the chain pays the contractor 6,447.84.

    """
}

test "a chain with no changes or gaps has no tables for them" {
  case = Case {
    ..troubled_chain(),
    stores: [shop("North", [reading(1, 10, 5000), reading(11, 20, 6000)])],
  }

  expect report(restate(case)) == """
    Refrigeration savings, 2026-01-01 to 2026-01-20

    Savings in kWh  Original  Restated
    North              9,000     9,000
    Whole chain        9,000     9,000

                      Original  Restated
    Guarantee              met       met
    Shortfall in kWh         0         0
    Share of savings  9,900.00  9,900.00
    Less penalty          0.00      0.00
    Fee               9,900.00  9,900.00

    Already paid: 1,234.56
    Top up: the chain pays the contractor 8,665.44.

    """
}

test "every unread period of every store is listed" {
  case = Case {
    ..troubled_chain(),
    stores: [shop("North", [reading(1, 2, 5)]), shop("South", [reading(1, 10, 5)])],
  }

  expect report(restate(case)).contains("""
    North  2026-01-01 to 2026-01-10  2026-01-03                            0             0
    North  2026-01-11 to 2026-01-20  2026-01-11                            0             0
    South  2026-01-11 to 2026-01-20  2026-01-11                            0             0
    """)
}

test "a missing period's loss is shown against each baseline" {
  otley = [reading(1, 1, 2100), reading(3, 3, 2150.5), reading(4, 6, 2900)]
  stores = [
    shop("Ilkley", [reading(1, 3, 2000), reading(4, 6, 2000)]),
    shop("Otley", otley, [equipment("freezer", 60)]),
  ]
  case = short_case(stores, period_count: 2, guaranteed_kwh: 1500, fee_paid: 210)
  expect report(restate(case)) == """
    Refrigeration savings, 2026-01-01 to 2026-01-06

    Savings in kWh  Original  Restated
    Ilkley             2,000     2,000
    Otley             -1,151      -791
    Whole chain          849     1,209

    Store  Change   From        To          Baseline kWh  Ruling
    Otley  freezer  2026-01-01  2026-01-06           360  adjusted: passes the threshold alone

    Store  Period with no savings    First day with no reading  Original kWh  Restated kWh
    Otley  2026-01-01 to 2026-01-03  2026-01-02                     -1,250.5      -1,070.5

                      Original  Restated
    Guarantee           missed    missed
    Shortfall in kWh       651       291
    Share of savings     84.90    120.90
    Less penalty         65.10     29.10
    Fee                  19.80     91.80

    Already paid: 210.00
    Recover: the contractor pays the chain 118.20.

    """
}

test "each year has a table, with its own prices, surplus and cap" {
  ilkley =
    shop("Ilkley", readings_of([2000, 2700, 2800]), [equipment("freezers removed", -100, to: 3)])
  listed = [
    year(1, 3, 400, 100),
    Year { ..year(4, 6, 500, 20), price_per_kwh: 0.3 },
    Year { ..year(7, 9, 600, 30), shortfall_price_per_kwh: 0.2, penalty_cap: 45 },
  ]
  expect report(restate(yearly_case([ilkley], listed, carry_surplus: true))) == """
    Refrigeration savings, 2026-01-01 to 2026-01-09

    Savings in kWh  Original  Restated
    Ilkley             1,500     1,200
    Whole chain        1,500     1,200

    Store   Change            From        To          Baseline kWh  Ruling
    Ilkley  freezers removed  2026-01-01  2026-01-03          -300  adjusted: passes the threshold alone

    2026-01-01 to 2026-01-03  Original  Restated
    Savings in kWh               1,000       700
    Guarantee in kWh               400       400
    Surplus used in kWh              0         0
    Surplus left in kWh            600       300
    Guarantee                      met       met
    Shortfall in kWh                 0         0
    Share of savings            100.00     70.00
    Less penalty                  0.00      0.00
    Fee                         100.00     70.00
    Penalty waived                0.00      0.00
    Already paid                          100.00
    Balance                               -30.00

    2026-01-04 to 2026-01-06  Original  Restated
    Savings in kWh                 300       300
    Guarantee in kWh               500       500
    Surplus used in kWh            200       200
    Surplus left in kWh            400       100
    Guarantee                      met       met
    Shortfall in kWh                 0         0
    Share of savings             36.00     36.00
    Less penalty                  0.00      0.00
    Fee                          36.00     36.00
    Penalty waived                0.00      0.00
    Already paid                           20.00
    Balance                                16.00

    2026-01-07 to 2026-01-09  Original  Restated
    Savings in kWh                 200       200
    Guarantee in kWh               600       600
    Surplus used in kWh            400       100
    Surplus left in kWh              0         0
    Guarantee                      met    missed
    Shortfall in kWh                 0       300
    Share of savings             20.00     20.00
    Less penalty                  0.00     45.00
    Fee                          20.00    -25.00
    Penalty waived                0.00     15.00
    Already paid                           30.00
    Balance                               -55.00

    Whole term        Original  Restated
    Guarantee              met    missed
    Shortfall in kWh         0       300
    Share of savings    156.00    126.00
    Less penalty          0.00     45.00
    Fee                 156.00     81.00

    Already paid: 150.00
    Recover: the contractor pays the chain 69.00.

    """
}

test "the report ends with who pays whom" with scenarios {
  with_tool(() => {
    expect report_with("3763.78", "2000")
      .ends_with("Top up: the chain pays the contractor 50.61.\n")
    expect report_with("3763.78", "2050.61")
      .ends_with("Settled: there's nothing to recover or top up.\n")
  })
}

test "the report shows that more has been paid back than was paid" with scenarios {
  with_tool(() => {
    expect report_with("3763.78", "-1000")
      .ends_with("Already paid: -1,000.00\nTop up: the chain pays the contractor 3,050.61.\n")
  })
}

test "the report lists a change that falls outside the term" with scenarios {
  with_tool(() => {
    expect report_with("2026-05-11\",", "2031-05-11\",")
      .lines()
      .any(line => line.contains("freezer aisle") and line.ends_with("outside the term"))
  })
}
