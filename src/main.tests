// These tests run the real main on a simulated machine.
import tasks
import server/scenarios { CommandResult, run_command, start_command }
import ./helpers {
  day, equipment, mild_weather, reading, readings_of, shop, short_case, year, yearly_case,
}

const example_bytes: [u8] = embed "../examples/chain.json"
const example_report: [u8] = embed "../examples/chain.txt"

fn example() -> Text { example_bytes.utf8() else panic("the example is text") }

// The example's JSON, with one piece of it replaced.
pub fn example_with(from: Str, to: Str) -> Text { example().replace(from, to) }

pub fn with_tool(scene: fn()) {
  scenarios.run(main, autostart: false, files: [("chain.json", example())], scene)
}

pub fn run_on(case: Case, options: Str = "") -> CommandResult {
  run_command(options, input: json.encode(case))
}

pub fn report_with(from: Str, to: Str) -> Text {
  run_command("", input: example_with(from, to)).stdout
}

// Expects the command to exit with 1, and to print nothing but this message.
pub fn expect_refusal(input: Str, message: Str) {
  expect run_command("", input: input)
    == CommandResult { exit_code: 1, stderr: "restate: {message}\n" }
}

test "the example's report" with scenarios {
  with_tool(() => expect run_command("chain.json").stdout.bytes == example_report)
}

test "the report ends with who pays whom" with scenarios {
  with_tool(() => {
    expect report_with("3763.78", "2000")
      .ends_with("Top up: the chain pays the contractor 50.61.\n")
    expect report_with("3763.78", "2050.61")
      .ends_with("Settled: there's nothing to recover or top up.\n")
  })
}

test "the report shows that more has been paid back than was paid" with scenarios {
  with_tool(() => {
    expect report_with("3763.78", "-1000")
      .ends_with("Already paid: -1,000.00\nTop up: the chain pays the contractor 3,050.61.\n")
  })
}

test "a reading with no kwh is missing, and a closure with no standby load has none"
    with scenarios {
  with_tool(() => {
    expect report_with(`, "kwh": null`, "").bytes == example_report
    expect report_with(`, "kwh_per_day": 40`, "").contains("-18,050.64  adjusted: closure")
  })
}

test "the report lists a change that falls outside the term" with scenarios {
  with_tool(() => {
    expect report_with("2026-05-11\",", "2031-05-11\",")
      .lines()
      .any(line => line.contains("freezer aisle") and line.ends_with("outside the term"))
  })
}

test "the statement is printed as JSON, from a file or standard input" with scenarios {
  with_tool(() => {
    run = run_command("--json chain.json")
    expect run.exit_code == 0 and run == run_command("--json", input: example())

    statement = json.decode_strict<restatement.Statement>(run.stdout)
    expect statement.stores.map(one => one.restated_kwh) == [18_091, 9024, 1823]
    expect statement.restated.savings_kwh == 28_938
    expect statement.settlement == :recover(1713.17)
  })
}

test "the JSON shows a missing period's loss in its savings" with scenarios {
  case = short_case([shop("Otley", [reading(2, 3, 3200.25)], [equipment("freezer", 100)])])
  with_tool(() => {
    printed = json.parse(run_on(case, "--json").stdout)
    expect printed.at("original").at("fee").json() == "-20.10"
    expect printed.at("restated").at("fee").json() == "0.00"

    otley = printed.at("stores").item(0)
    expect otley.at("original_kwh").int() == -201 and otley.at("restated_kwh").int() == 0
    expect otley.at("exact").at("periods").item(0).json()
      == `{"period":{"from":"2026-01-01","to":"2026-01-03"},`
        + `"agreed_baseline":3000.000000,"restated_baseline":3300.000000,`
        + `"metered":{"missing":"2026-01-01"},`
        + `"savings":{"original":-200.250000,"restated":0.000000}}`
  })
}

test "the JSON ends with the years, each rounded and shared out by itself" with scenarios {
  stores = [
    shop("Ilkley", readings_of([2499.4, 2899.4])),
    shop("Otley", readings_of([2799.4, 3050.8])),
  ]
  case = yearly_case(stores, [year(1, 3, 600, 80), year(4, 6, 50, 0)])
  term = `{"savings_kwh":750,"meets_guarantee":false,"shortfall_kwh":1,`
    + `"share":75.00,"penalty":0.10,"fee":74.90}`
  first = `{"savings_kwh":701,"meets_guarantee":true,"shortfall_kwh":0,`
    + `"share":70.10,"penalty":0.00,"fee":70.10,`
    + `"guaranteed_kwh":600,"surplus_used_kwh":0,"surplus_left_kwh":0,"penalty_waived":0.00}`
  second = `{"savings_kwh":49,"meets_guarantee":false,"shortfall_kwh":1,`
    + `"share":4.90,"penalty":0.10,"fee":4.80,`
    + `"guaranteed_kwh":50,"surplus_used_kwh":0,"surplus_left_kwh":0,"penalty_waived":0.00}`
  with_tool(() => {
    printed = json.parse(run_on(case, "--json").stdout).json()
    expect printed.starts_with(
      `{"term":{"from":"2026-01-01","to":"2026-01-06"},"original":`
        + term
        + `,"restated":`
        + term
        + `,"fee_paid":80.00,"settlement":{"recover":5.10},`
        + `"stores":[{"id":"Ilkley","original_kwh":601,"restated_kwh":601,`
    )
    expect printed.contains(`{"id":"Otley","original_kwh":149,"restated_kwh":149,`)
    expect printed.ends_with(
      `"years":[{"from":"2026-01-01","to":"2026-01-03","original":`
        + first
        + `,"restated":`
        + first
        + `,"fee_paid":80.00,"settlement":{"recover":9.90},`
        + `"stores":[{"id":"Ilkley","original_kwh":501,"restated_kwh":501},`
        + `{"id":"Otley","original_kwh":200,"restated_kwh":200}]},`
        + `{"from":"2026-01-04","to":"2026-01-06","original":`
        + second
        + `,"restated":`
        + second
        + `,"fee_paid":0.00,"settlement":{"top_up":4.80},`
        + `"stores":[{"id":"Ilkley","original_kwh":100,"restated_kwh":100},`
        + `{"id":"Otley","original_kwh":-51,"restated_kwh":-51}]}]}`
    )
  })
}

test "the JSON has nothing about years or easing unless the contract does" with scenarios {
  with_tool(() => {
    printed = run_command("--json chain.json").stdout
    expect not printed.contains("years") and not printed.contains("lost")
  })
}

test "input that's malformed is refused, with its place" with scenarios {
  with_tool(() => {
    expect_refusal(
      example_with(`"to": "2026-05-28"`, `"until": "2026-05-28"`),
      `"stores[2].changes[0]": line 78: the name at column 48 isn't allowed here`,
    )
    expect_refusal(
      example_with(`"to": "2026-05-28"`, `"to": "2026-05-08"`),
      `"stores[2].changes[0]": a change can't end before it starts`,
    )
    expect_refusal(
      example_with(`"made_by": "contractor", `, ""),
      `"stores[0].changes[0].what.made_by": is needed`,
    )
    expect_refusal(
      example_with("17310", "-17310"),
      `"stores[1].readings[0].kwh": must be at least 0`,
    )
    expect_refusal(
      example_with("17310", "17310.00001"),
      `"stores[1].readings[0].kwh": must have at most 4 digits after the point`,
    )
    expect_refusal(
      example_with(`01": 8.0`, `01": -9999`),
      `"weather.Leeds.2026-04-01": must be -90 to 60`,
    )
    expect_refusal(
      example_with(`"2026-04-02":`, `"2026-04-01":`),
      `"weather.Leeds.2026-04-01": appears twice`,
    )
  })
}

test "a bad temperature in a case on one line is named by its station and date" with scenarios {
  (bad, reason) = each(("-99.9", "must be -90 to 60"), ("null", "is null"))
  input = json.encode(short_case([shop("Otley", [reading(1, 3, 2700)])]))
  with_tool(() => {
    expect_refusal(
      input.replace(`-02":15.00`, `-02":` + bad),
      `"weather.town.2026-01-02": ` + reason,
    )
  })
}

// The station is one that no store uses, and day 9 is outside the term. They're checked all the
// same.
test "any bad temperature is named, however the case is written" with scenarios {
  (bad, reason) = each(
    ("60.01", "must be -90 to 60"),
    ("1e400", "is out of range"),
    ("null", "is null"),
    (`"warm"`, "must be a number"),
    ("[8]", "must be a number"),
    ("NaN", "must be a number"),  // Python writes these two, though they aren't JSON.
    // The reader says this of any text that only starts like a number.
    ("-Infinity", "isn't valid"),
    ("8.125", "must have at most 2 digits after the point"),
  )
  long = "Leeds ".repeat(30)
  (written, station) =
    each(("St. Ives", "St. Ives"), (`Z\u00fcrich`, "Zürich"), (long[..], long[..]))
  date = day(each(1, 9))

  var case = short_case([shop("Otley", [reading(1, 3, 2700)])])
  case.weather["STATION"] = mild_weather(9)
  case.weather["STATION"][date] = 33.33
  valid = each(json.encode(case), json.pretty(json.encode(case))).replace("STATION", written)
  with_tool(() => {
    expect_refusal(valid.replace("33.33", bad), "\"weather.{station}.{date}\": {reason}")
  })
}

test "whatever else is wrong in the weather names its station too" with scenarios {
  with_tool(() => {
    expect_refusal(
      example_with(`"2026-04-02":`, `"2026-04-31":`),
      `"weather.Leeds.2026-04-31": its name must be a date, such as 2026-01-02`,
    )
    expect_refusal(
      example_with(`"Leeds": {`, `"York": null, "Leeds": {`),
      `"weather.York": is null`,
    )
    expect_refusal(
      example_with(`"Leeds": {`, `"Leeds": {}, "Leeds": {`),
      `"weather.Leeds": appears twice`,
    )
  })
}

test "a reading's date of issue is a date or null" with scenarios {
  (bad, reason) = each(
    (`"2026-06-31"`, "must be a date, such as 2026-01-02"),
    (`"2026-07-01T09:00:00Z"`, "must be a date, such as 2026-01-02"),
    (`""`, "must be a date, such as 2026-01-02"),
    ("20260701", "must be a string"),
    ("false", "must be a string"),
  )
  with_tool(() => {
    expect report_with("17310", `17310, "issued": null`).bytes == example_report
    expect report_with("17310", `17310, "issued": "2031-01-01"`).bytes == example_report
    expect_refusal(
      example_with("17310", `17310, "issued": ` + bad),
      `"stores[1].readings[0].issued": ` + reason,
    )
  })
}

test "a period or a reading can't end before it starts" with scenarios {
  with_tool(() => {
    expect_refusal(
      example_with(`"2026-06-30"}`, `"2026-05-31"}`),
      `"contract.periods[2]": a period can't end before it starts`,
    )
    expect_refusal(
      example_with(`"2026-04-30", "kwh": 17310`, `"2026-03-31", "kwh": 17310`),
      `"stores[1].readings[0]": a reading can't end before it starts`,
    )
  })
}

// A default for any of these would change the settlement without a word.
test "what the fee depends on can't be left out" with scenarios {
  with_tool(() => {
    expect_refusal(example_with(`"fee_paid": 3763.78,`, ""), `"fee_paid": is needed`)
    expect_refusal(
      example_with(`, "kwh_per_day": 22`, ""),
      `"stores[1].changes[0].what.kwh_per_day": is needed`,
    )
    expect_refusal(example_with(from_up_to(`"stores"`, `"weather"`), ""), `"stores": is needed`)
    expect_refusal(
      example_with(from_up_to(`"readings"`, `"changes"`), ""),
      `"stores[0].readings": is needed`,
    )
  })
}

// The example's text from the first `start` up to the first `end`.
fn from_up_to(start: Str, end: Str) -> Text {
  text = example()
  from = text.find_bytes(start) else panic("it's in the example")
  to = text.find_bytes(end) else panic("it's in the example")
  text[from..to]
}

test "a figure outside its range is refused" with scenarios {
  with_tool(() => {
    expect_refusal(
      example_with("0.24", "-0.24"),
      `"contract.fee.price_per_kwh": must be at least 0`,
    )
    expect_refusal(
      example_with("0.12", "-0.12"),
      `"contract.fee.shortfall_price_per_kwh": must be at least 0`,
    )
    expect_refusal(example_with("35000", "-1"), `"contract.fee.guaranteed_kwh": must be at least 0`)
    expect_refusal(
      example_with(`percent": 40`, `percent": 100.01`),
      `"contract.fee.contractor_share_percent": must be 0 to 100`,
    )
    expect_refusal(
      example_with(`percent": 5`, `percent": -0.01`),
      `"contract.threshold_percent": must be 0 to 100`,
    )
    expect_refusal(
      example_with(`hours": 14`, `hours": 24.01`),
      `"stores[0].formula.open_hours": must be 0 to 24`,
    )
    expect_refusal(
      example_with("9.25", "-9.25"),
      `"stores[1].formula.kwh_per_open_hour": must be at least 0`,
    )
    expect_refusal(
      example_with("21.35", "-21.35"),
      `"stores[0].formula.kwh_per_degree_day": must be at least 0`,
    )
    expect_refusal(
      example_with(`day": 40`, `day": 40, "kwh_per_degree_day": -1`),
      `"stores[2].changes[0].what.kwh_per_degree_day": must be at least 0`,
    )
    expect_refusal(
      example_with(`day": 40`, `day": -40`),
      `"stores[2].changes[0].what.kwh_per_day": must be at least 0`,
    )
  })
}

test "a case that contradicts itself is refused, with its store" with scenarios {
  with_tool(() => {
    expect_refusal(
      example_with(`"2026-04-01": 8.0,`, ""),
      `store "Harrogate": its weather station has no temperature for 2026-04-01`,
    )
    expect_refusal(
      example_with(`"id": "Otley"`, `"id": "Wetherby"`),
      `store "Wetherby": it's listed twice`,
    )
    expect_refusal(
      example_with(`"from": "2026-05-01"`, `"from": "2026-05-02"`),
      "the period from 2026-05-02 doesn't follow on from the one before",
    )
    expect_refusal(
      example_with(`820`, `900000000000000`),
      `store "Harrogate": the figures are too large to work out exactly`,
    )
  })
}

test "a file that can't be read exits with 2" with scenarios {
  with_tool(() => {
    expect run_command("x")
      == CommandResult { exit_code: 2, stderr: "restate: \"x\": no such file or folder\n" }
  })
}

test "a reader that goes away ends the tool with 141" with scenarios {
  with_tool(() => {
    process = start_command("chain.json")
    process.close_output()
    expect process.wait_for_exit(1m) == 141
  })
}

// Changes one byte of the example, or truncates it there.
test "damaged input never panics or hangs" (position: u16, new_byte: u8?) {
  var input = copy example_bytes
  index = Int(position) % input.size
  if new_byte is some(byte) { input[index] = byte } else { input.truncate(index) }
  _ = tasks.isolated(limits: tasks.Limits { cpu: :total(1s), memory: 1 << 28 }, () => {
    restate(json.decode_strict<Case>(input)).stores.size catch _ { 0 }
  })
}
