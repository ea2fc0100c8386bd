// Runs the real main on a simulated machine. The tests here are about how it fails, and how it
// keeps the terminal safe. end_to_end/ has a file for each other subject.
import server/scenarios { CommandResult, run_command, start_command }
import ./fitter { Fit, Fitter, Pace }
import ./end_to_end/races { race }

// The machine starts with `race` in the file race.csv.
pub fn with_tool(scene: fn()) {
  scenarios.run(main, autostart: false, files: [("race.csv", race)], scene)
}

// Returns what the tool prints, and expects it to succeed with no warnings.
pub fn printed(args: Str, input: Str = "") -> Text {
  result = run_command(args, input: input)
  expect result.exit_code == 0 and result.stderr == ""
  result.stdout.trim_end()
}

// All that the tool printed, in order. A blank line comes between each part and the next.
pub data Report { tables: List<Text>, sheets: List<Text> }

pub fn report_of(args: Str, input: Str = "") -> Report {
  parts = printed(args, input).split_text("\n\n").map(part => "{part}")
  first_sheet = parts.find_where(part => not part.starts_with("Course ")) else parts.size
  Report { tables: parts[..first_sheet], sheets: parts[first_sheet..] }
}

pub fn Report.sheet_of(self, name: Str) -> Text {
  @sheets.first_where(sheet => sheet.starts_with("{name} (")) else panic("there's no such sheet")
}

test "a name can't control the terminal" with scenarios {
  with_tool(() => {
    result = run_command("", input: "A\u{1b}[2J,start,3\u{1b}1,finish\nAino\u{1b}[2J,,-,9:45")
    expect result.exit_code == 0 and not result.stdout.has(0x1b)
  })
}

test "each failure has its message and exit code" with scenarios {
  with_tool(() => {
    expect run_command("", input: "A,start,finish\n,,9:45")
      == CommandResult { exit_code: 1, stderr: "minutes: line 2: the name is blank\n" }
    expect run_command("", input: "A,start,finish\n")
      == CommandResult { exit_code: 1, stderr: "minutes: there are no runners\n" }
    expect run_command("x")
      == CommandResult { exit_code: 2, stderr: "minutes: \"x\": no such file or folder\n" }
  })
}

test "--min-finishers can't be under three" with scenarios {
  with_tool(() => {
    result = run_command("--min-finishers 2", input: "A,start,31,finish\nAino,,2:00,5:00\n")
    expect result.exit_code == 2 and result.stdout == "" and result.stderr.contains("min-finishers")
  })
}

test "nothing is printed if Python gives the wrong number of paces" with scenarios {
  count = each(0, 7, 9)  // The race has 8 runners.
  paces: List<Pace?> = List.filled(count, Pace { factor: 1.0, network: 0 })
  Fitter.fit.answer_next(:ok(Fit { paces, difficulties: Map() }))
  with_tool(() => {
    expect run_command("race.csv") == CommandResult {
      exit_code: 1,
      stderr: "minutes: the times couldn't be fitted: Python didn't give one pace for each runner\n",
    }
  })
}

test "a reader that goes away ends the tool with 141" with scenarios {
  with_tool(() => {
    process = start_command("race.csv")
    process.close_output()
    expect process.wait_for_exit(1m) == 141
  })
}
