const date = Date { year: 2026, month: 5, day: 9 }

fn message(problem: Problem) -> Text { "{problem}" }

test message {
  :no_periods                    => "the contract has no periods"
  :no_years                      => "the contract is yearly, but has no years"
  :first_year_misplaced(date)    => "the first year has to start with the term, on 2026-05-09"
  :years_not_consecutive(date)   => "the year from 2026-05-09 doesn't follow on from the one before"
  :last_year_misplaced(date)     => "the last year has to end with the term, on 2026-05-09"
  :unknown_station("Leeds")      => `there's no weather for its station, "Leeds"`
  :readings_overlap(date)        => "two readings cover 2026-05-09"
  :reading_crosses_periods(date) => "the reading from 2026-05-09 crosses the edge of a period"
  :duplicate_change("flood")     => `two changes have the id "flood"`
  :negative_baseline(date)       => "its baseline for 2026-05-09 would be negative"
  :impossible_hours(date)        => "its hours for 2026-05-09 wouldn't be between 0 and 24"
  :closures_overlap(date)        => "two closures cover 2026-05-09"
}
