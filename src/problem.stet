// The reasons why the library refuses to restate. It never guesses its way past one.
import time { Date }

pub type Problem =
  | no_weather(Date)
  | too_large  // A figure is beyond what its type can hold, which takes trillions of kWh.

pub Problem is Shown {
  fn text(self) -> Text {
    match self {
      :no_weather(date) => "its weather station has no temperature for {date}"
      :too_large => "the figures are too large to work out exactly"
    }
  }
}
