// How the command reads a case from JSON, and what it says of one that it refuses.
import json
import tasks
import server/scenarios
import ./helpers { day, mild_weather, reading, shop, short_case }
import ./main {
  example, example_bytes, example_report, example_with, expect_refusal, report_with, with_tool,
}
import ./restatement { Case, restate }

test "a reading with no kwh is missing, and a closure with no standby load has none"
    with scenarios {
  with_tool(() => {
    expect report_with(`, "kwh": null`, "").bytes == example_report
    expect report_with(`, "kwh_per_day": 40`, "").contains("-18,050.64  adjusted: closure")
  })
}

test "input that's malformed is refused, with its place" with scenarios {
  with_tool(() => {
    expect_refusal(
      example_with(`"to": "2026-05-28"`, `"until": "2026-05-28"`),
      `"stores[2].changes[0]": line 78: the name at column 48 isn't allowed here`,
    )
    expect_refusal(
      example_with(`"to": "2026-05-28"`, `"to": "2026-05-08"`),
      `"stores[2].changes[0]": a change can't end before it starts`,
    )
    expect_refusal(
      example_with(`"made_by": "contractor", `, ""),
      `"stores[0].changes[0].what.made_by": is needed`,
    )
    expect_refusal(
      example_with("17310", "-17310"),
      `"stores[1].readings[0].kwh": must be at least 0`,
    )
    expect_refusal(
      example_with("17310", "17310.00001"),
      `"stores[1].readings[0].kwh": must have at most 4 digits after the point`,
    )
    expect_refusal(
      example_with(`01": 8.0`, `01": -9999`),
      `"weather.Leeds.2026-04-01": must be -90 to 60`,
    )
    expect_refusal(
      example_with(`"2026-04-02":`, `"2026-04-01":`),
      `"weather.Leeds.2026-04-01": appears twice`,
    )
  })
}

test "a bad temperature in a case on one line is named by its station and date" with scenarios {
  (bad, reason) = each(("-99.9", "must be -90 to 60"), ("null", "is null"))
  input = json.encode(short_case([shop("Otley", [reading(1, 3, 2700)])]))
  with_tool(() => {
    expect_refusal(
      input.replace(`-02":15.00`, `-02":` + bad),
      `"weather.town.2026-01-02": ` + reason,
    )
  })
}

// The station is one that no store uses, and day 9 is outside the term. They're checked all the
// same.
test "any bad temperature is named, however the case is written" with scenarios {
  (bad, reason) = each(
    ("60.01", "must be -90 to 60"),
    ("1e400", "is out of range"),
    ("null", "is null"),
    (`"warm"`, "must be a number"),
    ("[8]", "must be a number"),
    ("NaN", "must be a number"),  // Python writes these two, though they aren't JSON.
    // The reader says this of any text that only starts like a number.
    ("-Infinity", "isn't valid"),
    ("8.125", "must have at most 2 digits after the point"),
  )
  long = "Leeds ".repeat(30)
  (written, station) =
    each(("St. Ives", "St. Ives"), (`Z\u00fcrich`, "Zürich"), (long[..], long[..]))
  date = day(each(1, 9))

  var case = short_case([shop("Otley", [reading(1, 3, 2700)])])
  case.weather["STATION"] = mild_weather(9)
  case.weather["STATION"][date] = 33.33
  valid = each(json.encode(case), json.pretty(json.encode(case))).replace("STATION", written)
  with_tool(() => {
    expect_refusal(valid.replace("33.33", bad), "\"weather.{station}.{date}\": {reason}")
  })
}

test "whatever else is wrong in the weather names its station too" with scenarios {
  with_tool(() => {
    expect_refusal(
      example_with(`"2026-04-02":`, `"2026-04-31":`),
      `"weather.Leeds.2026-04-31": its name must be a date, such as 2026-01-02`,
    )
    expect_refusal(
      example_with(`"Leeds": {`, `"York": null, "Leeds": {`),
      `"weather.York": is null`,
    )
    expect_refusal(
      example_with(`"Leeds": {`, `"Leeds": {}, "Leeds": {`),
      `"weather.Leeds": appears twice`,
    )
  })
}

test "a reading's date of issue is a date or null" with scenarios {
  (bad, reason) = each(
    (`"2026-06-31"`, "must be a date, such as 2026-01-02"),
    (`"2026-07-01T09:00:00Z"`, "must be a date, such as 2026-01-02"),
    (`""`, "must be a date, such as 2026-01-02"),
    ("20260701", "must be a string"),
    ("false", "must be a string"),
  )
  with_tool(() => {
    expect report_with("17310", `17310, "issued": null`).bytes == example_report
    expect report_with("17310", `17310, "issued": "2031-01-01"`).bytes == example_report
    expect_refusal(
      example_with("17310", `17310, "issued": ` + bad),
      `"stores[1].readings[0].issued": ` + reason,
    )
  })
}

test "a period or a reading can't end before it starts" with scenarios {
  with_tool(() => {
    expect_refusal(
      example_with(`"2026-06-30"}`, `"2026-05-31"}`),
      `"contract.periods[2]": a period can't end before it starts`,
    )
    expect_refusal(
      example_with(`"2026-04-30", "kwh": 17310`, `"2026-03-31", "kwh": 17310`),
      `"stores[1].readings[0]": a reading can't end before it starts`,
    )
  })
}

// A default for any of these would change the settlement without a word.
test "what the fee depends on can't be left out" with scenarios {
  with_tool(() => {
    expect_refusal(example_with(`"fee_paid": 3763.78,`, ""), `"fee_paid": is needed`)
    expect_refusal(
      example_with(`, "kwh_per_day": 22`, ""),
      `"stores[1].changes[0].what.kwh_per_day": is needed`,
    )
    expect_refusal(example_with(from_up_to(`"stores"`, `"weather"`), ""), `"stores": is needed`)
    expect_refusal(
      example_with(from_up_to(`"readings"`, `"changes"`), ""),
      `"stores[0].readings": is needed`,
    )
  })
}

// The example's text from the first `start` up to the first `end`.
fn from_up_to(start: Str, end: Str) -> Text {
  text = example()
  from = text.find_bytes(start) else panic("it's in the example")
  to = text.find_bytes(end) else panic("it's in the example")
  text[from..to]
}

test "a number outside its range is refused" with scenarios {
  with_tool(() => {
    expect_refusal(
      example_with("0.24", "-0.24"),
      `"contract.fee.price_per_kwh": must be at least 0`,
    )
    expect_refusal(
      example_with("0.12", "-0.12"),
      `"contract.fee.shortfall_price_per_kwh": must be at least 0`,
    )
    expect_refusal(example_with("35000", "-1"), `"contract.fee.guaranteed_kwh": must be at least 0`)
    expect_refusal(
      example_with(`percent": 40`, `percent": 100.01`),
      `"contract.fee.contractor_share_percent": must be 0 to 100`,
    )
    expect_refusal(
      example_with(`percent": 5`, `percent": -0.01`),
      `"contract.threshold_percent": must be 0 to 100`,
    )
    expect_refusal(
      example_with(`hours": 14`, `hours": 24.01`),
      `"stores[0].formula.open_hours": must be 0 to 24`,
    )
    expect_refusal(
      example_with("9.25", "-9.25"),
      `"stores[1].formula.kwh_per_open_hour": must be at least 0`,
    )
    expect_refusal(
      example_with("21.35", "-21.35"),
      `"stores[0].formula.kwh_per_degree_day": must be at least 0`,
    )
    expect_refusal(
      example_with(`day": 40`, `day": 40, "kwh_per_degree_day": -1`),
      `"stores[2].changes[0].what.kwh_per_degree_day": must be at least 0`,
    )
    expect_refusal(
      example_with(`day": 40`, `day": -40`),
      `"stores[2].changes[0].what.kwh_per_day": must be at least 0`,
    )
  })
}

test "a case that contradicts itself is refused, with its store" with scenarios {
  with_tool(() => {
    expect_refusal(
      example_with(`"2026-04-01": 8.0,`, ""),
      `store "Harrogate": its weather station has no temperature for 2026-04-01`,
    )
    expect_refusal(
      example_with(`"id": "Otley"`, `"id": "Wetherby"`),
      `store "Wetherby": it's listed twice`,
    )
    expect_refusal(
      example_with(`"from": "2026-05-01"`, `"from": "2026-05-02"`),
      "the period from 2026-05-02 doesn't follow on from the one before",
    )
    expect_refusal(
      example_with(`820`, `900000000000000`),
      `store "Harrogate": the figures are too large to work out exactly`,
    )
  })
}

// Changes one byte of the example, or truncates it there.
test "damaged input never panics or hangs" (position: u16, new_byte: u8?) {
  var input = copy example_bytes
  index = Int(position) % input.size
  if new_byte is some(byte) { input[index] = byte } else { input.truncate(index) }
  _ = tasks.isolated(limits: tasks.Limits { cpu: :total(1s), memory: 1 << 28 }, () => {
    restate(json.decode_strict<Case>(input)).stores.size catch _ { 0 }
  })
}
