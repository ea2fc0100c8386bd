// These tests run the real main on a simulated machine.
import server/scenarios { CommandResult, run_command, start_command }

const race = """
  Long,start,31,32,finish
  Aino,10:00,2:10,5:00,9:45
  Eero,10:02,-,5:30,-
  """

fn with_tool(scene: fn()) {
  scenarios.run(main, autostart: false, files: [("race.csv", race)], scene)
}

test "each runner gets a sheet" with scenarios {
  with_tool(() => {
    expect run_command("race.csv").stdout == """
      Aino (Long)
      Recorded 9:45
      Leg  Controls   Time
        1  start-31   2:10
        2  31-32      2:50
        3  32-finish  4:45

      Eero (Long)
      Did not finish
      Leg  Controls  Time
      1-2  start-32  5:30  no punch at 31

      """
    expect run_command("", input: race) == run_command("race.csv")
  })
}

test "a name can't control the terminal" with scenarios {
  with_tool(() => {
    result = run_command("", input: "A\u{1b}[2J,start,3\u{1b}1,finish\nAino\u{1b}[2J,,-,9:45")
    expect result.exit_code == 0 and not result.stdout.has(0x1b)
  })
}

test "each failure has its message and exit code" with scenarios {
  with_tool(() => {
    expect run_command("", input: "A,start,finish\n,,9:45")
      == CommandResult { exit_code: 1, stderr: "minutes: line 2: the name is blank\n" }
    expect run_command("", input: "A,start,finish\n")
      == CommandResult { exit_code: 1, stderr: "minutes: there are no runners\n" }
    expect run_command("x")
      == CommandResult { exit_code: 2, stderr: "minutes: \"x\": no such file or folder\n" }
  })
}

test "a reader that goes away ends the tool with 141" with scenarios {
  with_tool(() => {
    process = start_command("race.csv")
    process.close_output()
    expect process.wait_for_exit(1m) == 141
  })
}
