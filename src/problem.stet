// The reasons why the library refuses to restate. It never guesses its way past one.
import time { Date }

pub type Problem =
  | no_weather(Date)
  | negative_baseline(Date)
  | impossible_hours(Date)
  | closures_overlap(Date)
  | too_large  // A figure is beyond what its type can hold, which takes trillions of kWh.

pub Problem is Shown {
  fn text(self) -> Text {
    match self {
      :no_weather(date) => "its weather station has no temperature for {date}"
      :negative_baseline(date) => "its baseline for {date} would be negative"
      :impossible_hours(date) => "its hours for {date} wouldn't be between 0 and 24"
      :closures_overlap(date) => "two closures cover {date}"
      :too_large => "the figures are too large to work out exactly"
    }
  }
}
