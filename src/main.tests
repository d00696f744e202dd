// These tests run the real main on a simulated machine.
import server/scenarios { CommandResult, run_command, start_command }
import ./planner { Plan }

const readme: Str = embed "../README.md"
const small_week: Str = embed "../examples/small-week.json"
const example: Str = embed "../examples/crowded-week.json"
const example_report: Str = embed "../examples/crowded-week.txt"
const midweek: Str = embed "../examples/midweek.json"
const midweek_report: Str = embed "../examples/midweek.txt"

fn with_tool(scene: fn()) {
  scenarios.run(main, autostart: false, files: [("week.json", example)], scene)
}

fn refusal(exit_code: u8, message: Str) -> CommandResult {
  CommandResult { exit_code, stderr: "retainers: {message}\n" }
}

test "the example is planned from a file or from standard input" with scenarios {
  with_tool(() => {
    expect run_command("week.json") == CommandResult { stdout: example_report }
    expect run_command("", input: example) == CommandResult { stdout: example_report }
  })
}

test "README.md shows the small week, and just what's printed for it" with scenarios {
  with_tool(() => {
    expect readme.contains("```json\n{small_week}```")
    expect readme.contains("```text\n{run_command("", input: small_week).stdout}```")
  })
}

test "--json prints the library's plan" with scenarios {
  with_tool(() => {
    printed = json.decode_strict<Plan>(run_command("--json week.json").stdout)
    expect json.encode(printed) == json.encode(planner.plan(json.decode<Week>(example)))
  })
}

test "a late request that isn't served says so" with scenarios {
  with_tool(() => {
    late = example.replace("2027-01-21T08:00", "2027-01-23T08:00")
    expect run_command("", input: late).stdout.contains("210  agency full (asked late)\n")
  })
}

test "a bad week or a missing file is reported, and nothing is printed" with scenarios {
  with_tool(() => {
    expect run_command("", input: example.replace("Bayani", "Ann"))
      == refusal(1, "two assistants are named Ann")
    expect run_command("", input: example.replace("Asia/Manila", "Manila"))
      == refusal(1, "no time zone is named Manila")
    expect run_command("", input: example.replace(`"due"`, `"deu"`))
      == refusal(1, `"requests[1]": line 51: deu isn't allowed here. Did you mean due?`)
    expect run_command("", input: example.replace(": 600", ": -600"))
      == refusal(1, `"clients[0].balance[0].minutes": must be 0 to 4294967295`)
    expect run_command("", input: example.replace(`"2027-01-25"`, `"9999-12-30"`))
      == refusal(1, "the week and its extensions must be within the years 1 to 9998")
    expect run_command("--jsno").exit_code == 2
    expect run_command("x") == refusal(2, `"x": no such file or folder`)
  })
}

// The example, in which Acme has 240 minutes of rollover for February, and this cap.
fn with_cap(cap: Str) -> Text {
  rollover = `{"kind": "rollover", "minutes": 240, "expires": "2027-02-28"}`
  example.replace(`"2027-01-31"}]`, `"2027-01-31"}, ` + rollover + `], "rollover_cap": ` + cap)
}

test "what a cap takes is shown as expired" with scenarios {
  with_tool(() => {
    (cap, row) =
      each(("0", "450        0"), ("100", "350      100"), ("4294967295", "210      240"))
    expect run_command("", input: with_cap(cap))
      == CommandResult { stdout: example_report.replace("210        0\n", "{row}\n") }
  })
}

test "a cap that's negative, not whole or too large is refused by name" with scenarios {
  with_tool(() => {
    (cap, problem) = each(
      ("-1", "must be 0 to 4294967295"),
      ("1.5", "must be a whole number"),
      ("4294967296", "must be 0 to 4294967295"),
    )
    expect run_command("", input: with_cap(cap))
      == refusal(1, `"clients[0].rollover_cap": ` + problem)
  })
}

test "output that's lost ends the command with 3" with scenarios {
  with_tool(() => {
    process = start_command("week.json")
    process.close_output()
    expect process.wait_for_exit(1m) == 3
  })
}

test "a plan that's made again ends with its changes, even if there are none" with scenarios {
  with_tool(() => {
    expect run_command("", input: midweek) == CommandResult { stdout: midweek_report }
    ending = json.pretty(
      `{"changes":[{"change":"dropped","assistant":"Ann","start":"2027-01-25T11:00:00.000Z","end":"2027-01-25T12:00:00.000Z","client":"Cedar","request":"travel"},{"change":"added","assistant":"Ann","start":"2027-01-25T11:00:00.000Z","end":"2027-01-25T12:00:00.000Z","client":"Birch","request":"rush"}]}`
    )
    expect run_command("--json", input: midweek).stdout.ends_with(ending[1..] + "\n")

    too_late = midweek.replace("09:40:00.000Z", "12:00:00.000Z")
    expect run_command("", input: too_late).stdout
      .ends_with("\n\nChanges\nchange  assistant  from  to  client  request\n")
    expect run_command("--json", input: too_late).stdout.ends_with(`"changes": []` + "\n}\n")
    expect not run_command("--json week.json").stdout.contains("changes")
  })
}

test "a refused replan names the assistant or the request" with scenarios {
  with_tool(() => {
    (given, edited, message) = each(
      (`"assistant": "Ann"`, `"assistant": "Bo"`, "no assistant is named Bo"),
      (
        `"start": "2027-01-25T11`,
        `"start": "2027-01-25T10`,
        "assignments for inbox and travel overlap for Ann",
      ),
      ("12:00:00.000Z", "12:10:00.000Z", "an assignment of Ann to travel isn't whole blocks"),
      (`"id": "travel"`, `"id": "trip"`, "the request travel is gone, but Ann has begun it"),
      (`"minutes": 120`, `"minutes": 30`, "more blocks of travel have begun than it needs"),
      (
        `"buys_extras": true`,
        `"buys_extras": false`,
        "more blocks of travel have begun than Cedar can pay for",
      ),
      (`, "Cedar"]`, "]", "work that Ann has begun on travel breaks training, hours or dates"),
    )
    expect run_command("", input: midweek.replace(given, edited)) == refusal(1, message)
    expect run_command(
      "",
      input: midweek.replace(`"now": "2027-01-25T09:40:00.000Z",`, ""),
    ).exit_code == 1
  })
}
