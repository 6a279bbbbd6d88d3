import json
import server/scenarios
import ./helpers { day, readings_of, shop, six_day_case }
import ./main { expect_refusal, with_tool }

const formula = Formula {
  kwh_per_day: 400,
  kwh_per_open_hour: 2.5,
  open_hours: 12,
  kwh_per_degree_day: 10.0001,
  base_celsius: 5,
}

fn baseline(dates: [Date]) -> units.Energy {
  temperatures: Temperatures = Map.of_pairs([(day(1), -3), (day(2), 5), (day(3), 7.01)])
  units.to_energy(formula.load().over(formula.exposure_over(dates, temperatures)))
}

test "a day at or below the base temperature adds nothing for the weather" {
  expect baseline([day(each(1, 2))]) == 430
}

test "a warm day adds its degrees, with no rounding" { expect baseline([day(3)]) == 450.100201 }

test "a cold day doesn't cancel a warm one" {
  expect baseline([day(1), day(2), day(3)]) == 1310.100201
}

test "a day with no temperature is refused" {
  expect baseline([day(3), day(4)]) fails :no_weather(Date { year: 2026, month: 1, day: 4 })
}

test "a gap in the middle of the term's weather is refused, with its store" with scenarios {
  var case = six_day_case([shop("Otley", readings_of([2500, 2000]))])
  case.weather["town"].retain((date, _) => date != day(5))
  with_tool(() => {
    expect_refusal(
      json.encode(case),
      `store "Otley": its weather station has no temperature for 2026-01-05`,
    )
  })
}
