// The command's output and exit codes. These helpers run the real main on a simulated machine, and
// the tests of other subjects use them too.
import server/scenarios { CommandResult, run_command, start_command }
import ./helpers { equipment, reading, readings_of, shop, short_case, year, yearly_case }
import ./restatement { Statement }

pub const example_bytes: [u8] = embed "../examples/chain.json"
pub const example_report: [u8] = embed "../examples/chain.txt"

pub fn example() -> Text { example_bytes.utf8() else panic("the example is text") }

// The example's JSON, with one piece of it replaced.
pub fn example_with(from: Str, to: Str) -> Text { example().replace(from, to) }

pub fn with_tool(scene: fn()) {
  scenarios.run(main, autostart: false, files: [("chain.json", example())], scene)
}

pub fn run_on(case: Case, options: Str = "") -> CommandResult {
  run_command(options, input: json.encode(case))
}

pub fn report_with(from: Str, to: Str) -> Text {
  run_command("", input: example_with(from, to)).stdout
}

// Expects the command to exit with 1, and to print nothing but this message.
pub fn expect_refusal(input: Str, message: Str) {
  expect run_command("", input: input)
    == CommandResult { exit_code: 1, stderr: "restate: {message}\n" }
}

test "the example's report" with scenarios {
  with_tool(() => expect run_command("chain.json").stdout.bytes == example_report)
}

test "the statement is printed as JSON, from a file or standard input" with scenarios {
  with_tool(() => {
    run = run_command("--json chain.json")
    expect run.exit_code == 0 and run == run_command("--json", input: example())

    statement = json.decode_strict<Statement>(run.stdout)
    expect statement.stores.map(one => one.restated_kwh) == [18_091, 9024, 1823]
    expect statement.restated.savings_kwh == 28_938
    expect statement.settlement == :recover(1713.17)
  })
}

test "the JSON shows a missing period's loss in its savings" with scenarios {
  case = short_case([shop("Otley", [reading(2, 3, 3200.25)], [equipment("freezer", 100)])])
  with_tool(() => {
    printed = json.parse(run_on(case, "--json").stdout)
    expect printed.at("original").at("fee").json() == "-20.10"
    expect printed.at("restated").at("fee").json() == "0.00"

    otley = printed.at("stores").item(0)
    expect otley.at("original_kwh").int() == -201 and otley.at("restated_kwh").int() == 0
    expect otley.at("exact").at("periods").item(0).json()
      == `{"period":{"from":"2026-01-01","to":"2026-01-03"},`
        + `"agreed_baseline":3000.000000,"restated_baseline":3300.000000,`
        + `"metered":{"missing":"2026-01-01"},`
        + `"savings":{"original":-200.250000,"restated":0.000000}}`
  })
}

test "the JSON ends with the years, each rounded and shared out by itself" with scenarios {
  stores = [
    shop("Ilkley", readings_of([2499.4, 2899.4])),
    shop("Otley", readings_of([2799.4, 3050.8])),
  ]
  case = yearly_case(stores, [year(1, 3, 600, 80), year(4, 6, 50, 0)])
  term = `{"savings_kwh":750,"meets_guarantee":false,"shortfall_kwh":1,`
    + `"share":75.00,"penalty":0.10,"fee":74.90}`
  first = `{"savings_kwh":701,"meets_guarantee":true,"shortfall_kwh":0,`
    + `"share":70.10,"penalty":0.00,"fee":70.10,`
    + `"guaranteed_kwh":600,"surplus_used_kwh":0,"surplus_left_kwh":0,"penalty_waived":0.00}`
  second = `{"savings_kwh":49,"meets_guarantee":false,"shortfall_kwh":1,`
    + `"share":4.90,"penalty":0.10,"fee":4.80,`
    + `"guaranteed_kwh":50,"surplus_used_kwh":0,"surplus_left_kwh":0,"penalty_waived":0.00}`
  with_tool(() => {
    printed = json.parse(run_on(case, "--json").stdout).json()
    expect printed.starts_with(
      `{"term":{"from":"2026-01-01","to":"2026-01-06"},"original":`
        + term
        + `,"restated":`
        + term
        + `,"fee_paid":80.00,"settlement":{"recover":5.10},`
        + `"stores":[{"id":"Ilkley","original_kwh":601,"restated_kwh":601,`
    )
    expect printed.contains(`{"id":"Otley","original_kwh":149,"restated_kwh":149,`)
    expect printed.ends_with(
      `"years":[{"from":"2026-01-01","to":"2026-01-03","original":`
        + first
        + `,"restated":`
        + first
        + `,"fee_paid":80.00,"settlement":{"recover":9.90},`
        + `"stores":[{"id":"Ilkley","original_kwh":501,"restated_kwh":501},`
        + `{"id":"Otley","original_kwh":200,"restated_kwh":200}]},`
        + `{"from":"2026-01-04","to":"2026-01-06","original":`
        + second
        + `,"restated":`
        + second
        + `,"fee_paid":0.00,"settlement":{"top_up":4.80},`
        + `"stores":[{"id":"Ilkley","original_kwh":100,"restated_kwh":100},`
        + `{"id":"Otley","original_kwh":-51,"restated_kwh":-51}]}]}`
    )
  })
}

test "the JSON has nothing about years or easing unless the contract does" with scenarios {
  with_tool(() => {
    printed = run_command("--json chain.json").stdout
    expect not printed.contains("years") and not printed.contains("lost")
  })
}

test "a file that can't be read exits with 2" with scenarios {
  with_tool(() => {
    expect run_command("x")
      == CommandResult { exit_code: 2, stderr: "restate: \"x\": no such file or folder\n" }
  })
}

test "a reader that goes away ends the tool with 141" with scenarios {
  with_tool(() => {
    process = start_command("chain.json")
    process.close_output()
    expect process.wait_for_exit(1m) == 141
  })
}
