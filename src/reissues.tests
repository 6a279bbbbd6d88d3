import json
import server/scenarios
import ./helpers {
  day, period, reading, readings_of, reissue, shop, short_case, six_day_case, ten_day_case,
  withdrawn_bill, year, yearly_case,
}
import ./main { expect_refusal, run_on, with_tool }
import ./report { report }
import ./restatement { Refusal, Statement, restate }
import ./units { Usage }

const term = period(1, 9)

test "the latest version of a bill replaces the rest, whether it's higher or lower" {
  latest = reissue(1, 3, each(2400, 3200), issued: 370)
  var given: List<Reading> = [
    reissue(1, 3, 2900, issued: 4),
    latest,
    reading(1, 3, 2500),
    reissue(1, 3, 3100, issued: 365),
  ]
  if each(false, true) { given.reverse() }

  expect readings_that_count(given, term) == [latest]
}

test "a reading with no date of issue is earlier than any that has one" {
  dated = reissue(1, 3, 2600, issued: each(-700_000, 2, 2_000_000))
  expect readings_that_count([dated, reading(1, 3, 2500)], term) == [dated]
}

test "a tie between readings that are both replaced does no harm" {
  latest = reissue(1, 3, 2700, issued: 9)
  tied = each(reading(1, 3, 2500), reissue(1, 3, 2500, issued: 8))
  expect readings_that_count([tied, latest, tied], term) == [latest]
}

test "a figure and a null that tie for the latest both count" {
  tied: List<Reading> = [reissue(1, 3, 2700, issued: 9), reissue(1, 3, none, issued: 9)]
  expect readings_that_count([reading(1, 3, 2500)] + tied, term) == tied
}

test "a reading with other dates replaces nothing" {
  (from, to) = each((1, 2), (2, 3), (0, 4), (4, 6))
  given: List<Reading> = [reading(1, 3, 2500), reissue(from, to, none, issued: 9)]
  expect readings_that_count(given, term) == given
}

test "a figure replaces a null that was issued before it" {
  arrived = reissue(1, 3, 2700, issued: 9)
  expect readings_that_count([reading(1, 3, none), arrived, reissue(1, 3, none, issued: 8)], term)
    == [arrived]
}

test "a bill's last figure still counts when a null withdraws it" {
  last = reissue(1, 3, 3200, issued: 8)
  null = reissue(1, 3, none, issued: 9)
  expect readings_that_count([reading(1, 3, 3900), last, null], term) == [last, null]
}

test "withdrawn figures that tie both count" {
  null = reissue(1, 3, none, issued: 9)
  given: List<Reading> = [reading(1, 3, 3200), reading(1, 3, each(3200, 3300)), null]
  expect readings_that_count(given, term) == given
}

test "a withdrawn figure still counts when another overlaps it or is next to it" {
  (from, to) = each((3, 4), (5, 5), (6, 7), (3, 7), (3, 3), (7, 7))
  given = withdrawn_bill(4, 6, 3200) + [reading(8, 9, 1), reading(from, to, 1), reading(1, 2, 1)]
  expect readings_that_count(given, term) == given
}

test "a withdrawn figure counts only if it has a day in the term" {
  inside = each(withdrawn_bill(-1, 1, 3200), withdrawn_bill(9, 11, 3200))
  expect readings_that_count(inside, term) == inside

  outside = each(withdrawn_bill(-1, 0, 3200), withdrawn_bill(10, 11, 3200))
  expect readings_that_count(outside, term) == [outside[1]]
}

test "only figures from the day of a bill's latest null or later rebill it" {
  old_bill = withdrawn_bill(1, 3, 3200) + [reissue(1, 3, none, issued: 40)]
  rest = reissue(2, 3, 1600, issued: 90)
  prompt: List<Reading> = [reissue(1, 1, 800, issued: each(60, 61, 2_000_000)), rest]
  expect readings_that_count(old_bill + prompt, term) == prompt

  early: List<Reading> = [each(reissue(1, 1, 800, issued: 59), reading(1, 1, 800)), rest]
  expect readings_that_count(old_bill + early, term) == withdrawn_bill(1, 3, 3200) + early
}

test "a bill isn't rebilled while any day has no new figure, even outside the term" {
  gap = each(0..=3)
  given = withdrawn_bill(0, 3, 3200)
    + List.filled_by(4, at => reissue(at, at, if at == gap { none } else { 800 }, issued: 90))
  expect readings_that_count(given, term) == given
}

test "a bill stays rebilled when a new figure is withdrawn, even outside the term" {
  inside = reissue(1, 3, 2400, issued: 90)
  null = reissue(-2, 0, none, issued: 120)
  given = withdrawn_bill(0, 3, 3200) + [inside, reissue(-2, 0, 800, issued: 90), null]
  expect readings_that_count(given, term) == [inside, null]
}

test "a figure that ties with its null isn't withdrawn, and so can't be rebilled" {
  given: List<Reading> = [
    reissue(1, 3, 3200, issued: 9),
    reissue(1, 3, none, issued: 9),
    reissue(1, 4, 1, issued: 90),
  ]
  expect readings_that_count(given, term) == given
}

test "a null that's issued later takes away a saving, but hides no loss" {
  (kwh, savings) = each((Usage(6000), 0), (Usage(12_000), -2000))
  found =
    restate(ten_day_case([shop("a", [reading(1, 10, kwh), reissue(1, 10, none, issued: 40)])]))
  expect found.original.savings_kwh == savings and found.restated.savings_kwh == savings
  expect found.stores[0].exact.periods[0].metered == :missing(day(1))
}

// To drop either would raise the fee above what it is without that one's null.
test "two withdrawn figures that overlap are refused" {
  given: List<Reading> = [
    reading(1, 10, 12_000),
    reissue(1, 10, none, issued: 40),
    reading(2, 10, 11_000),
    reissue(2, 10, none, issued: 40),
  ]
  expect restate(ten_day_case([shop("a", given)])) fails Refusal {
    problem: :readings_overlap(date),
    ..,
  } and date == day(2)
}

test "a reissued bill is reported in place of the earlier one, which isn't listed" {
  stores = [
    shop("Otley", readings_of([2500, 2600]) + [reissue(1, 3, 2900, issued: 75)]),
    shop("Ripon", readings_of([2700, 2800])),
  ]
  case = short_case(stores, period_count: 2, guaranteed_kwh: 1200, fee_paid: 140)
  expect report(restate(case)) == """
    Refrigeration savings, 2026-01-01 to 2026-01-06

    Savings in kWh  Original  Restated
    Otley                500       500
    Ripon                500       500
    Whole chain        1,000     1,000

                      Original  Restated
    Guarantee           missed    missed
    Shortfall in kWh       200       200
    Share of savings    100.00    100.00
    Less penalty         20.00     20.00
    Fee                  80.00     80.00

    Already paid: 140.00
    Recover: the contractor pays the chain 60.00.

    """
}

test "replaced readings may tie, or be outside the term" {
  given = [
    reading(1, 3, 2500),
    reissue(4, 6, 2600, issued: 6),
    reading(1, 3, 2550),
    reissue(1, 3, 2400, issued: 31),
    reissue(1, 3, 2450, issued: 31),
    reissue(1, 3, 2700, issued: 32),
    reading(7, 9, 2000),
    reissue(7, 9, 2100, issued: 32),
  ]
  case = short_case([shop("Otley", given)], period_count: 2, guaranteed_kwh: 600, fee_paid: 90)
  expect report(restate(case)) == """
    Refrigeration savings, 2026-01-01 to 2026-01-06

    Savings in kWh  Original  Restated
    Otley                700       700
    Whole chain          700       700

                      Original  Restated
    Guarantee              met       met
    Shortfall in kWh         0         0
    Share of savings     70.00     70.00
    Less penalty          0.00      0.00
    Fee                  70.00     70.00

    Already paid: 90.00
    Recover: the contractor pays the chain 20.00.

    """
}

test "a reissued reading belongs to the year of its dates, and not of its issue" {
  stores = [shop("Otley", readings_of([2300, 2900]) + [reissue(1, 3, 2500, issued: 5)])]
  case = yearly_case(stores, [year(1, 3, 400, 70), year(4, 6, 400, 10)], carry_surplus: true)
  expect report(restate(case)) == """
    Refrigeration savings, 2026-01-01 to 2026-01-06

    Savings in kWh  Original  Restated
    Otley                600       600
    Whole chain          600       600

    2026-01-01 to 2026-01-03  Original  Restated
    Savings in kWh                 500       500
    Guarantee in kWh               400       400
    Surplus used in kWh              0         0
    Surplus left in kWh            100       100
    Guarantee                      met       met
    Shortfall in kWh                 0         0
    Share of savings             50.00     50.00
    Less penalty                  0.00      0.00
    Fee                          50.00     50.00
    Penalty waived                0.00      0.00
    Already paid                           70.00
    Balance                               -20.00

    2026-01-04 to 2026-01-06  Original  Restated
    Savings in kWh                 100       100
    Guarantee in kWh               400       400
    Surplus used in kWh            100       100
    Surplus left in kWh              0         0
    Guarantee                   missed    missed
    Shortfall in kWh               200       200
    Share of savings             10.00     10.00
    Less penalty                 20.00     20.00
    Fee                         -10.00    -10.00
    Penalty waived                0.00      0.00
    Already paid                           10.00
    Balance                               -20.00

    Whole term        Original  Restated
    Guarantee           missed    missed
    Shortfall in kWh       200       200
    Share of savings     60.00     60.00
    Less penalty         20.00     20.00
    Fee                  40.00     40.00

    Already paid: 80.00
    Recover: the contractor pays the chain 40.00.

    """
}

test "the JSON has only the latest version of a bill" with scenarios {
  given = [
    reissue(1, 3, 2900, issued: 4),
    reissue(1, 3, 2599.5, issued: 370),
    reissue(1, 3, 3100, issued: 365),
  ]
  case = short_case([shop("Otley", given)], guaranteed_kwh: 300, fee_paid: 10)
  dates = `{"from":"2026-01-01","to":"2026-01-03"}`
  outcome = `{"savings_kwh":400,"meets_guarantee":true,"shortfall_kwh":0,`
    + `"share":40.00,"penalty":0.00,"fee":40.00}`
  savings = `"savings":{"original":400.500000,"restated":400.500000}`
  with_tool(() => {
    expect json.parse(run_on(case, "--json").stdout).json()
      == `{"term":`
        + dates
        + `,"original":`
        + outcome
        + `,"restated":`
        + outcome
        + `,"fee_paid":10.00,"settlement":{"top_up":30.00},`
        + `"stores":[{"id":"Otley","original_kwh":400,"restated_kwh":400,"exact":{`
        + savings
        + `,"periods":[{"period":`
        + dates
        + `,"agreed_baseline":3000.000000,"restated_baseline":3000.000000,`
        + `"metered":{"kwh":2599.500000},`
        + savings
        + `}],"decisions":[]}}]}`
  })
}

// The JSON for a case whose one store has these readings.
fn otley_with(given: [Reading]) -> Text {
  json.encode(
    short_case([shop("Otley", given)], period_count: 2, guaranteed_kwh: 600, fee_paid: 90)
  )
}

test "a reissue that ties, has other dates or crosses an edge is refused" with scenarios {
  first = readings_of([2500, 2600])
  with_tool(() => {
    expect_refusal(
      otley_with(first + [reissue(4, 6, 2650, issued: 31), reissue(4, 6, 2700, issued: 31)]),
      `store "Otley": two readings cover 2026-01-04`,
    )
    expect_refusal(
      otley_with(first + [reissue(4, 5, 1800, issued: 31)]),
      `store "Otley": two readings cover 2026-01-04`,
    )
    expect_refusal(
      otley_with([reading(1, 6, 5100), reissue(1, 6, 5200, issued: 31)]),
      `store "Otley": the reading from 2026-01-01 crosses the edge of a period`,
    )
  })
}

test "a withdrawn figure that ties with or overlaps another is refused" with scenarios {
  bill = withdrawn_bill(1, 3, 5000)
  given = bill + [reading(4, 6, 2000)]
  with_tool(() => {
    expect_refusal(otley_with(given + bill), `store "Otley": two readings cover 2026-01-01`)
    expect_refusal(
      otley_with(given + [reissue(2, 2, 1700, issued: 90)]),
      `store "Otley": two readings cover 2026-01-02`,
    )
  })
}

test "withdrawn bills outside the term change nothing" with scenarios {
  given = readings_of([2500, 2000])
  outside = withdrawn_bill(10, 12, 900) + withdrawn_bill(11, 13, 900)
  with_tool(() => {
    run = run_on(six_day_case([shop("A", given + outside)]))
    expect run == run_on(six_day_case([shop("A", given)]))
    expect run.stdout.ends_with("Top up: the chain pays the contractor 150.00.\n")
  })
}

test "a bill that's withdrawn and billed again in parts earns its savings" with scenarios {
  parts = [reissue(1, 1, 800, issued: 60), reissue(2, 3, 1600, issued: 90)]
  given = withdrawn_bill(1, 3, 2500) + parts + [reading(4, 6, 2000)]
  with_tool(() => {
    expect run_on(six_day_case([shop("A", given)])).stdout == """
      Refrigeration savings, 2026-01-01 to 2026-01-06

      Savings in kWh  Original  Restated
      A                  1,600     1,600
      Whole chain        1,600     1,600

                        Original  Restated
      Guarantee              met       met
      Shortfall in kWh         0         0
      Share of savings    160.00    160.00
      Less penalty          0.00      0.00
      Fee                 160.00    160.00

      Already paid: 0.00
      Top up: the chain pays the contractor 160.00.

      """
  })
}

test "a further null undoes a rebilling, so the old figure clashes with the new" with scenarios {
  parts = [reissue(1, 1, 800, issued: 90), reissue(2, 3, 1600, issued: 90)]
  given =
    withdrawn_bill(1, 3, 2500) + parts + [reissue(1, 3, none, issued: 120), reading(4, 6, 2000)]
  with_tool(() => expect_refusal(otley_with(given), `store "Otley": two readings cover 2026-01-01`))
}

test "a rebilled bill may tie, cross an edge, or have a part withdrawn in turn" with scenarios {
  second = reading(4, 6, 2000)
  merged = withdrawn_bill(1, 1, 5000)
    + withdrawn_bill(1, 1, 5000)
    + withdrawn_bill(2, 3, 5000)
    + [reissue(1, 3, 2700, issued: 90), second]
  misdated =
    withdrawn_bill(1, 4, 2500) + [reissue(1, 3, 2500, issued: 90), reissue(4, 6, 2000, issued: 90)]
  parts: List<Reading> = [
    reissue(1, 1, 800, issued: 90),
    reissue(2, 3, 2600, issued: 90),
    reissue(2, 3, none, issued: 120),
  ]
  stores = [
    shop("merged", merged),
    shop("misdated", misdated),
    shop("part withdrawn", withdrawn_bill(1, 3, 9000) + parts + [second]),
    shop(" padded ", readings_of([2500, 2000])),
  ]
  with_tool(() => {
    found = json.decode_strict<Statement>(run_on(six_day_case(stores), "--json").stdout)
    expect found.stores.map(one => one.id) == [" padded ", "merged", "misdated", "part withdrawn"]
    expect found.stores.map(one => one.exact.periods[0].metered)
      == [:kwh(2500), :kwh(2700), :kwh(2500), :missing(day(2))]
    expect found.stores.all(one => one.exact.periods[1].metered == :kwh(2000))
    expect found.stores.map(one => one.restated_kwh) == [1500, 1300, 1500, 600]
    expect found.original == found.restated and found.settlement == :top_up(490)
  })
}

test "a null stands if it withdraws nothing, ties with a figure or isn't rebilled" with scenarios {
  second = reading(4, 6, 2000)
  dead = [reissue(2, 2, none, issued: 30), reissue(1, 3, 2500, issued: 90), second]
  stores = [
    shop("dead meter", dead),
    shop("tied", withdrawn_bill(1, 3, 2500) + [reissue(1, 3, 2400, issued: 60), second]),
    shop("withdrawn", withdrawn_bill(1, 3, 5000) + [second]),
  ]
  with_tool(() => {
    expect run_on(six_day_case(stores)).stdout == """
      Refrigeration savings, 2026-01-01 to 2026-01-06

      Savings in kWh  Original  Restated
      dead meter         1,000     1,000
      tied               1,000     1,000
      withdrawn         -1,000    -1,000
      Whole chain        1,000     1,000

      Store       Period with no savings    First day with no reading  Original kWh  Restated kWh
      dead meter  2026-01-01 to 2026-01-03  2026-01-02                            0             0
      tied        2026-01-01 to 2026-01-03  2026-01-01                            0             0
      withdrawn   2026-01-01 to 2026-01-03  2026-01-01                       -2,000        -2,000

                        Original  Restated
      Guarantee              met       met
      Shortfall in kWh         0         0
      Share of savings    100.00    100.00
      Less penalty          0.00      0.00
      Fee                 100.00    100.00

      Already paid: 0.00
      Top up: the chain pays the contractor 100.00.

      """
  })
}
