import ./helpers { day, period, year }

// Three periods of three days.
fn check(years: [Year]) {
  check_dates(years, period(1, 9), [period(1, 3), period(4, 6), period(7, 9)])
}

test "a year is any run of whole periods" {
  expect check([year(1, 9)]) succeeds
  expect check([year(1, 6), year(7, 9)]) succeeds
  expect check([year(1, 3), year(4, 6), year(7, 9)]) succeeds
}

test "the years have to fill the term, and no more" {
  expect check([]) fails :no_years
  expect check([year(each(0, 4), 9)]) fails :first_year_misplaced(day(1))
  expect check([year(1, 3), year(4, each(6, 12))]) fails :last_year_misplaced(day(9))
}

test "years that leave a gap, overlap or are out of order are refused" {
  expect check([year(1, 3), year(7, 9)]) fails :years_not_consecutive(day(7))
  expect check([year(1, 6), year(4, 9)]) fails :years_not_consecutive(day(4))
  expect check([year(1, 9), year(1, 9)]) fails :years_not_consecutive(day(1))
  expect check([year(1, 3), year(7, 9), year(4, 6)]) fails :years_not_consecutive(day(7))
}

test "a year can't end partway through a period" {
  expect check([year(1, 3), year(4, 7), year(8, 9)]) fails :year_splits_period(day(7))
}

test "the years' guarantees and payments have to add up to the term's" {
  years = [year(1, 3, 400, 50), year(4, 9, 600, -20)]
  expect check_totals(years, 1000, 30) succeeds
  expect check_totals(years, each(999, 1001), 30) fails :years_guarantees_differ
  expect check_totals(years, 1000, each(29.99, 30.01)) fails :years_payments_differ
}

test "totals that are too large to hold just don't add up" {
  huge = year(1, 3, Int.max_value(), Money.units(Int.max_value()))
  expect check_totals([huge, huge], 0, 0) fails :years_guarantees_differ
  expect check_totals([huge, year(4, 9, 0, 1)], Int.max_value(), 0) fails :years_payments_differ
}
