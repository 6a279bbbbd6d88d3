// Settles whole yearly cases.
import ./changes { Change }
import ./helpers { closure, day, equipment, period, readings_of, shop, year, yearly_case }
import ./report { report }
import ./restatement { restate }

test "a store's whole kilowatt-hours are the sum of its years', each rounded by itself" {
  stores = [shop("a", readings_of([2999.5, 2999.5])), shop("b", readings_of([2999.5, 2999.5]))]
  found = restate(yearly_case(stores, [year(1, 3), year(4, 6)]))
  expect found.stores.map(one => one.restated_kwh) == [2, 0]
}

test "the threshold is measured over the whole term, and not over a year" {
  // The fan is 10% of the baseline in the hot year, and just 4% over the term.
  var fan = equipment("fan", 0)
  fan.what =
    :equipment(changes.Equipment { made_by: :chain, kwh_per_day: 0, kwh_per_degree_day: 4 })
  var case = yearly_case([shop("a", readings_of([1, 1, 1]), [fan])], [year(1, 3), year(4, 9)])
  case.weather["town"] =
    Map.of(period(1, 9).dates(), date => (date, if date <= day(3) { 35 } else { 5 }))
  case.contract.threshold_percent = 4
  expect restate(case).stores[0].exact.decisions[0].spells.map(spell => spell.ruling)
    == [:below_threshold]
}

test "surplus never repays an earlier year, and a closure eases nothing unless it's agreed" {
  ilkley =
    shop("Ilkley", readings_of([3200, 2400, 2900, 1950]), [closure("refit", 0, from: 12, to: 12)])
  listed = [
    year(1, 3, 300, 0),
    year(4, 6, 400, 60),
    year(7, 9, 300, 10),
    Year { ..year(10, 12, 300, 0), penalty_cap: 0 },
  ]
  expect report(restate(yearly_case([ilkley], listed, carry_surplus: true))) == """
    Refrigeration savings, 2026-01-01 to 2026-01-12

    Savings in kWh  Original  Restated
    Ilkley             1,550       550
    Whole chain        1,550       550

    Store   Change  From        To          Baseline kWh  Ruling
    Ilkley  refit   2026-01-12  2026-01-12        -1,000  adjusted: closure

    2026-01-01 to 2026-01-03  Original  Restated
    Savings in kWh                -200      -200
    Guarantee in kWh               300       300
    Surplus used in kWh              0         0
    Surplus left in kWh              0         0
    Guarantee                   missed    missed
    Shortfall in kWh               500       500
    Share of savings              0.00      0.00
    Less penalty                 50.00     50.00
    Fee                         -50.00    -50.00
    Penalty waived                0.00      0.00
    Already paid                            0.00
    Balance                               -50.00

    2026-01-04 to 2026-01-06  Original  Restated
    Savings in kWh                 600       600
    Guarantee in kWh               400       400
    Surplus used in kWh              0         0
    Surplus left in kWh            200       200
    Guarantee                      met       met
    Shortfall in kWh                 0         0
    Share of savings             60.00     60.00
    Less penalty                  0.00      0.00
    Fee                          60.00     60.00
    Penalty waived                0.00      0.00
    Already paid                           60.00
    Balance                                 0.00

    2026-01-07 to 2026-01-09  Original  Restated
    Savings in kWh                 100       100
    Guarantee in kWh               300       300
    Surplus used in kWh            200       200
    Surplus left in kWh              0         0
    Guarantee                      met       met
    Shortfall in kWh                 0         0
    Share of savings             10.00     10.00
    Less penalty                  0.00      0.00
    Fee                          10.00     10.00
    Penalty waived                0.00      0.00
    Already paid                           10.00
    Balance                                 0.00

    2026-01-10 to 2026-01-12  Original  Restated
    Savings in kWh               1,050        50
    Guarantee in kWh               300       300
    Surplus used in kWh              0         0
    Surplus left in kWh            750         0
    Guarantee                      met    missed
    Shortfall in kWh                 0       250
    Share of savings            105.00      5.00
    Less penalty                  0.00      0.00
    Fee                         105.00      5.00
    Penalty waived                0.00     25.00
    Already paid                            0.00
    Balance                                 5.00

    Whole term        Original  Restated
    Guarantee           missed    missed
    Shortfall in kWh       500       750
    Share of savings    175.00     75.00
    Less penalty         50.00     50.00
    Fee                 125.00     25.00

    Already paid: 70.00
    Recover: the contractor pays the chain 45.00.

    """
}

test "a closure eases the restated guarantee, and a missing reading doesn't" {
  stores = [
    shop("Ilkley", readings_of([2500, 1000]), [closure("flood", 100, from: 4, to: 5)]),
    shop("Otley", readings_of([1399, none])),
  ]
  var case = yearly_case(stores, [year(1, 6, 1001, 150)], ease_for_closures: true)
  case.stores[1].formula.kwh_per_day = 160
  expect report(restate(case)) == """
    Refrigeration savings, 2026-01-01 to 2026-01-06

    Savings in kWh  Original  Restated
    Ilkley             2,500       700
    Otley                101       101
    Whole chain        2,601       801

    Store   Change  From        To          Baseline kWh  Ruling
    Ilkley  flood   2026-01-04  2026-01-05        -1,800  adjusted: closure

    Store  Period with no savings    First day with no reading  Original kWh  Restated kWh
    Otley  2026-01-04 to 2026-01-06  2026-01-04                            0             0

    2026-01-01 to 2026-01-06  Original  Restated
    Savings in kWh               2,601       801
    Guarantee in kWh             1,001       801
    Surplus used in kWh              0         0
    Surplus left in kWh              0         0
    Guarantee                      met       met
    Shortfall in kWh                 0         0
    Share of savings            260.10     80.10
    Less penalty                  0.00      0.00
    Fee                         260.10     80.10
    Penalty waived                0.00      0.00
    Already paid                          150.00
    Balance                               -69.90

    Whole term        Original  Restated
    Guarantee              met       met
    Shortfall in kWh         0         0
    Share of savings    260.10     80.10
    Less penalty          0.00      0.00
    Fee                 260.10     80.10

    Already paid: 150.00
    Recover: the contractor pays the chain 69.90.

    """
}

test "each year is eased by its own closed days, and surplus is what's above the eased guarantee" {
  otley = [equipment("freezer aisle", 200, to: 6), closure("holiday", 1100, from: 6, to: 6)]
  stores = [
    shop("Ilkley", readings_of([1700, 900]), [closure("refit", 0, from: 3, to: 5)]),
    shop("Otley", readings_of([3200, 3450]), otley),
  ]
  listed = [year(1, 3, 700, 110), year(4, 6, 700, 165)]
  case = yearly_case(stores, listed, carry_surplus: true, ease_for_closures: true)
  expect report(restate(case)) == """
    Refrigeration savings, 2026-01-01 to 2026-01-06

    Savings in kWh  Original  Restated
    Ilkley             3,400       400
    Otley               -650       450
    Whole chain        2,750       850

    Store   Change         From        To          Baseline kWh  Ruling
    Ilkley  refit          2026-01-03  2026-01-05        -3,000  adjusted: closure
    Otley   freezer aisle  2026-01-01  2026-01-05         1,000  adjusted: passes the threshold alone
    Otley   freezer aisle  2026-01-06  2026-01-06             0  not adjusted: the store was closed
    Otley   holiday        2026-01-06  2026-01-06           100  adjusted: closure

    2026-01-01 to 2026-01-03  Original  Restated
    Savings in kWh               1,100       700
    Guarantee in kWh               700       584
    Surplus used in kWh              0         0
    Surplus left in kWh            400       116
    Guarantee                      met       met
    Shortfall in kWh                 0         0
    Share of savings            110.00     70.00
    Less penalty                  0.00      0.00
    Fee                         110.00     70.00
    Penalty waived                0.00      0.00
    Already paid                          110.00
    Balance                               -40.00

    2026-01-04 to 2026-01-06  Original  Restated
    Savings in kWh               1,650       150
    Guarantee in kWh               700       467
    Surplus used in kWh              0       116
    Surplus left in kWh          1,350         0
    Guarantee                      met    missed
    Shortfall in kWh                 0       201
    Share of savings            165.00     15.00
    Less penalty                  0.00     20.10
    Fee                         165.00     -5.10
    Penalty waived                0.00      0.00
    Already paid                          165.00
    Balance                              -170.10

    Whole term        Original  Restated
    Guarantee              met    missed
    Shortfall in kWh         0       201
    Share of savings    275.00     85.00
    Less penalty          0.00     20.10
    Fee                 275.00     64.90

    Already paid: 275.00
    Recover: the contractor pays the chain 210.10.

    """
}
