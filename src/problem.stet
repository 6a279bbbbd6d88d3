// The reasons why the library refuses to restate. It never guesses its way past one.
import time { Date }

pub type Problem =
  | no_periods
  | periods_not_consecutive(Date)
  | no_years
  | first_year_misplaced(Date)  // This is when it should start.
  | years_not_consecutive(Date)
  | last_year_misplaced(Date)  // This is when it should end.
  | year_splits_period(Date)
  | years_guarantees_differ
  | years_payments_differ
  | duplicate_store
  | unknown_station(Text)
  | readings_overlap(Date)
  | reading_crosses_periods(Date)
  | no_weather(Date)
  | duplicate_change(Text)
  | negative_baseline(Date)
  | impossible_hours(Date)
  | closures_overlap(Date)
  | standby_too_high(Date)
  | too_large  // A figure is beyond what its type can hold, which takes trillions of kWh.

pub Problem is Shown {
  fn text(self) -> Text {
    match self {
      :no_periods => "the contract has no periods"
      :periods_not_consecutive(from) =>
        "the period from {from} doesn't follow on from the one before"
      :no_years => "the contract is yearly, but has no years"
      :first_year_misplaced(from) => "the first year has to start with the term, on {from}"
      :years_not_consecutive(from) => "the year from {from} doesn't follow on from the one before"
      :last_year_misplaced(to) => "the last year has to end with the term, on {to}"
      :year_splits_period(to) => "the year to {to} ends partway through a period"
      :years_guarantees_differ => "the years' guarantees don't add up to the term's"
      :years_payments_differ => "the years' payments don't add up to the term's"
      :duplicate_store => "it's listed twice"
      :unknown_station(name) => "there's no weather for its station, \"{name}\""
      :readings_overlap(date) => "two readings cover {date}"
      :reading_crosses_periods(from) => "the reading from {from} crosses the edge of a period"
      :no_weather(date) => "its weather station has no temperature for {date}"
      :duplicate_change(id) => "two changes have the id \"{id}\""
      :negative_baseline(date) => "its baseline for {date} would be negative"
      :impossible_hours(date) => "its hours for {date} wouldn't be between 0 and 24"
      :closures_overlap(date) => "two closures cover {date}"
      :standby_too_high(date) =>
        "its standby load for {date} is more than its baseline would be if it were open"
      :too_large => "the figures are too large to work out exactly"
    }
  }
}
