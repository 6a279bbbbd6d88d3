import json
import server/scenarios
import ./helpers { day, period, readings_of, shop, year, yearly_case }
import ./main { expect_refusal, with_tool }
import ./restatement { Refusal, restate }

// Three periods of three days.
fn check(years: [Year]) {
  check_dates(years, period(1, 9), [period(1, 3), period(4, 6), period(7, 9)])
}

test "a year is any run of whole periods" {
  expect check([year(1, 9)]) succeeds
  expect check([year(1, 6), year(7, 9)]) succeeds
  expect check([year(1, 3), year(4, 6), year(7, 9)]) succeeds
}

test "the years have to fill the term, and no more" {
  expect check([]) fails :no_years
  expect check([year(each(0, 4), 9)]) fails :first_year_misplaced(day(1))
  expect check([year(1, 3), year(4, each(6, 12))]) fails :last_year_misplaced(day(9))
}

test "years that leave a gap, overlap or are out of order are refused" {
  expect check([year(1, 3), year(7, 9)]) fails :years_not_consecutive(day(7))
  expect check([year(1, 6), year(4, 9)]) fails :years_not_consecutive(day(4))
  expect check([year(1, 9), year(1, 9)]) fails :years_not_consecutive(day(1))
  expect check([year(1, 3), year(7, 9), year(4, 6)]) fails :years_not_consecutive(day(7))
}

test "a year can't end partway through a period" {
  expect check([year(1, 3), year(4, 7), year(8, 9)]) fails :year_splits_period(day(7))
}

test "the years' guarantees and payments have to add up to the term's" {
  years = [year(1, 3, 400, 50), year(4, 9, 600, -20)]
  expect check_totals(years, 1000, 30) succeeds
  expect check_totals(years, each(999, 1001), 30) fails :years_guarantees_differ
  expect check_totals(years, 1000, each(29.99, 30.01)) fails :years_payments_differ
}

test "totals that are too large to hold just don't add up" {
  huge = year(1, 3, Int.max_value(), Money.units(Int.max_value()))
  expect check_totals([huge, huge], 0, 0) fails :years_guarantees_differ
  expect check_totals([huge, year(4, 9, 0, 1)], Int.max_value(), 0) fails :years_payments_differ
}

test "years that don't fit the term are refused" with scenarios {
  (good, bad, message) = each(
    (
      `"2026-01-03","guaranteed_kwh":400,"fee_paid":50.00},{"from":"2026-01-04"`,
      `"2026-01-04","guaranteed_kwh":400,"fee_paid":50.00},{"from":"2026-01-05"`,
      "the year to 2026-01-04 ends partway through a period",
    ),
    (":800", ":801", "the years' guarantees don't add up to the term's"),
    (":100.00", ":100.01", "the years' payments don't add up to the term's"),
    (
      `"2026-01-06","guaranteed_kwh"`,
      `"2026-01-03","guaranteed_kwh"`,
      `"contract.yearly.years[1]": a year can't end before it starts`,
    ),
    (`,"fee_paid":50.00`, "", `"contract.yearly.years[0].fee_paid": is needed`),
    (`,"guaranteed_kwh":400`, "", `"contract.yearly.years[0].guaranteed_kwh": is needed`),
    (":400", ":-400", `"contract.yearly.years[0].guaranteed_kwh": must be at least 0`),
    (
      ":50.00",
      `:50.00,"penalty_cap":-0.01`,
      `"contract.yearly.years[0].penalty_cap": must be at least 0`,
    ),
  )
  stores = [shop("Ilkley", readings_of([2500, 2500]))]
  input = json.encode(yearly_case(stores, [year(1, 3, 400, 50), year(4, 6, 400, 50)]))
  with_tool(() => expect_refusal(input.replace(good, bad), message))
}

test "a fault in the years is reported ahead of one in a store" {
  var case = yearly_case([shop("a", []), shop("a", [])], [year(1, 3)])
  case.fee_paid = 1
  expect restate(case) fails Refusal { store: none, problem: :years_payments_differ }
}
