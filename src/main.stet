// retainers [--json] [FILE]
//
// Exits with 1 if the week is invalid, 2 if the command line or the file can't be read, and 3 if
// output was lost.
import cli
import io
import json
import ./planner
import ./report
import ./week { Week }

// Plans a week of assistants' hours. Reads the week as JSON, from FILE or standard input.
data Options {
  file: cli.File?,
  as_json: Bool,  // print the plan as JSON, with each client's balance for next week
}

Options is cli.Cli { file as "FILE", as_json as "--json" }

// Unknown fields are refused, since a misspelled `due` or `balance` would quietly change the plan.
fn respond(input: [u8], as_json: Bool) -> Text {
  given = json.decode_strict<Week>(input)
  plan = planner.plan(given)
  if as_json { return json.pretty(json.encode(plan)) + "\n" }
  report.describe(plan, week.find_zone(given.zone))
}

fn main() -> u8 {
  options = cli.read<Options>("retainers") catch e { return cli.report(e) }
  input = io.reader_or_stdin(options.file?.path()).read_all() catch e {
    return io.report(2, "retainers: {e}")
  }

  output = respond(input, options.as_json) catch e { return io.report(1, "retainers: {e}") }
  io.write_stdout(output) catch e { return io.report(3, "retainers: output was lost: {e}") }
  0
}
