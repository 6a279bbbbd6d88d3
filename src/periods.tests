import ./helpers { day, period }

test "the term runs from the first period to the last" {
  expect term_of([period(1, 31), period(32, 32), period(33, 59)]) == period(1, 59)
  expect period(31, 32).dates() == [day(31), day(32)]
}

test "periods have to follow each other with no gap or overlap" {
  expect term_of([]) fails :no_periods
  expect term_of([period(5, 10), period(each(1, 10, 12), 20)]) fails :periods_not_consecutive(_)
}
