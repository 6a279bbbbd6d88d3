// restate [--json] [FILE]
//
// Reads a case as JSON, from the file or standard input, and prints its restatement.
import cli
import io
import json
import system
import ./report { report }
import ./restatement { Case, restate }
import ./units { Celsius }

// Restates shared refrigeration savings, and says what fee to recover or top up.
data Options {
  file: cli.File?,  // the case, or standard input if it's left out
  json: Bool,       // print the whole statement as JSON
}

Options is cli.Cli { file as "FILE" }

// Prints the message on standard error, with any control characters escaped, and returns the code.
fn report_error(exit_code: u8, message: Str) -> u8 {
  io.report(exit_code, "restate: {system.unquoted_line(message)}")
}

// Says why the input isn't a case. The reader's own message has stars for stations and dates.
fn describe(error: json.Error, input: [u8]) -> Text {
  if find_bad_temperature(input) is some(message) { return message }
  if error.logged_path().starts_with("weather.*") { error.public_message() } else { "{error}" }
}

// This reads the input again, since an Error has no path for NaN, and garbles a name that's long or
// has escapes. It's lenient about all else, so that no other fault gets in the way.
fn find_bad_temperature(input: [u8]) -> Text? {
  options = json.Options { allow_duplicates: true }
  doc = json.parse_with(json.make_strict(input, :text), options) catch _ { return none }
  for station in try doc.at("weather").as_object() {
    days = station.value.as_object() else continue
    for day in days {
      _ = day.value.decode_strict<Celsius>() catch e {
        return "\"weather.{station.name}.{day.name}\": {e.reason}"
      }
    }
  }

  none
}

fn main() -> u8 {
  options = cli.read<Options>("restate") catch e { return cli.report(e) }
  input = io.reader_or_stdin(options.file?.path()).read_all() catch e {
    return report_error(2, "{e}")
  }

  // A misspelled field that was skipped would silently change the fee.
  case = json.decode_strict<Case>(input) catch e { return report_error(1, describe(e, input)) }
  statement = restate(case) catch refusal { return report_error(1, "{refusal}") }

  output = if options.json { json.pretty(json.encode(statement)) + "\n" } else { report(statement) }
  io.with_stdout(add => add(output)) catch e {
    return report_error(3, "the output is incomplete: {e}")
  }

  0
}
