// These tests run the real main on a simulated machine.
import server/scenarios { CommandResult, run_command, start_command }
import ./fitter { Fit, Fitter, Pace }
import ./sample_exports { class, club, export, outcome, person, start_time, team }

const race = """
  Long,start,31,32,33,34,finish
  Aino,10:00,1:40,5:00,12:00,15:20,17:00
  Eero,10:10,1:20,4:00,8:00,10:40,12:00
  Helmi,10:20,2:05,6:15,12:30,16:40,18:45
  Onni,10:30,1:40,5:00,10:00,13:20,15:00
  Veikko,10:40,1:40,-,11:00,14:20,16:00
  Sanni,10:50,1:40,5:00,10:00,20:00,-
  Ilmari,11:00,-,-,-,-,20:00
  Short,start,31,32,33,50,finish
  Lumi,11:10,1:40,5:30,10:30,11:00,12:00
  """

fn with_tool(scene: fn()) {
  scenarios.run(main, autostart: false, files: [("race.csv", race)], scene)
}

// Returns what the tool prints, and expects it to succeed with no warnings.
fn printed(args: Str, input: Str = "") -> Text {
  result = run_command(args, input: input)
  expect result.exit_code == 0 and result.stderr == ""
  result.stdout.trim_end()
}

// All that the tool printed, in order. A blank line comes between each part and the next.
data Report { tables: List<Text>, sheets: List<Text> }

fn report_of(args: Str, input: Str = "") -> Report {
  parts = printed(args, input).split_text("\n\n").map(part => "{part}")
  first_sheet = parts.find_where(part => not part.starts_with("Course ")) else parts.size
  Report { tables: parts[..first_sheet], sheets: parts[first_sheet..] }
}

fn Report.sheet_of(self, name: Str) -> Text {
  @sheets.first_where(sheet => sheet.starts_with("{name} (")) else panic("there's no such sheet")
}

test "the report opens with a table for each course" with scenarios {
  with_tool(() => {
    shown = report_of("--min-finishers 4 race.csv")
    expect shown.tables[0] == """
      Course Long  Recorded  Lost  Clean
      Eero            12:00  0:00  12:00
      Onni            15:00  0:00  15:00
      Veikko          16:00  0:00  16:00  missing punch
      Aino            17:00  2:00  15:00
      Helmi           18:45  0:00  18:45
      Ilmari          20:00     ?      ?  missing punch
      Sanni               -               did not finish
      """
    expect shown.tables[1].starts_with("Course Short")
    expect shown.tables[1].ends_with("12:00  0:30  11:30  no estimate for 2 splits")
  })
}

test "a sheet has the losses by leg, and the clean time" with scenarios {
  with_tool(() => {
    shown = report_of("--min-finishers 4 race.csv")
    expect shown.sheet_of("Aino") == """
      Aino (Long)
      Recorded 17:00 = clean run 15:00 + lost 2:00
      Pace: the same as a typical finisher's
      Leg  Controls   Time  Expected  Lost
        1  start-31   1:40      1:40
        2  31-32      3:20      3:20
        3  32-33      7:00      5:00  2:00
        4  33-34      3:20      3:20
        5  34-finish  1:40      1:40
      """
    expect shown.sheet_of("Eero").contains("Pace: 20% less time per leg than a typical finisher")
    expect shown.sheet_of("Helmi").contains("clean run 18:45 + lost 0:00\nPace: 25% more time")
  })
}

test "a missing punch shows as one merged split" with scenarios {
  with_tool(() => {
    expect report_of("--min-finishers 4 race.csv").sheet_of("Veikko") == """
      Veikko (Long)
      Recorded 16:00 = clean run 16:00 + lost 0:00
      Pace: the same as a typical finisher's
      Leg  Controls   Time  Expected  Lost
        1  start-31   1:40      1:40
      2-3  31-33      9:20      8:20        no punch at 32
        4  33-34      3:20      3:20
        5  34-finish  1:40      1:40
      """
  })
}

test "a split with no estimate says why" with scenarios {
  with_tool(() => {
    shown = report_of("--min-finishers 4 race.csv")
    expect shown.sheet_of("Lumi") == """
      Lumi (Short)
      Recorded 12:00 = clean run 11:30 + lost 0:30, with no estimate for 2 splits
      Pace: the same as a typical finisher's
      Leg  Controls   Time  Expected  Lost
        1  start-31   1:40      1:40
        2  31-32      3:50      3:20  0:30
        3  32-33      5:00      5:00
        4  33-50      0:30         ?     ?  too few finishers
        5  50-finish  1:00         ?     ?  too few finishers
      """
    expect shown.sheet_of("Ilmari") == """
      Ilmari (Long)
      Recorded 20:00, with no estimate for any split
      Leg  Controls       Time  Expected  Lost
      1-5  start-finish  20:00         ?     ?  no punch at 31, 32, 33, 34; too few splits to find a pace
      """
  })
}

// All five finished the last two legs, but the missing punch leaves too few legs for a pace.
test "a leg with enough finishers isn't said to have too few" with scenarios {
  with_tool(() => {
    var input = "A,start,31,32,33,finish\nAino,,-,4:00,6:00,8:00"
    for number in 1..=4 { input.add("\nEero {number},,2:00,4:00,6:00,8:00") }
    expect run_command("--runner Aino", input: input).stdout.lines()[3..] == [
      "1-2  start-32   4:00         ?     ?  no punch at 31; too few finishers",
      "  3  32-33      2:00         ?     ?  too few usable times",
      "  4  33-finish  2:00         ?     ?  too few usable times",
    ]
  })
}

test "a runner who gave up still sees their losses" with scenarios {
  with_tool(() => {
    shown = report_of("--min-finishers 4 race.csv")
    expect shown.sheet_of("Sanni").starts_with("Sanni (Long)\nDid not finish\n")
    expect shown.sheet_of("Sanni").ends_with("4  33-34     10:00      3:20  6:40")
  })
}

test "a runner with no punches has no table" with scenarios {
  with_tool(() => {
    expect run_command("--runner Aino", input: "A,start,31,finish\nAino,,,").stdout
      == "Aino (A)\nDid not finish\n"
  })
}

test "a sheet says who the runner was with" with scenarios {
  with_tool(() => {
    input = """
      Long,start,31,32,33,finish
      Aino,10:00,4:00,6:00,8:00,10:00
      Onni,10:02,2:05,4:05,6:05,9:00
      Eero,10:02,2:00,4:00,6:00,8:00
      """
    expect run_command("", input: input).stdout.lines().filter(line => line.starts_with("Together"))
      == [
        "Together on legs 2-3 with Onni",
        "Together on legs 2-4 with Eero",
        "Together on legs 1-3 with Eero",
        "Together on legs 2-3 with Aino",
        "Together on legs 1-3 with Onni",
        "Together on legs 2-4 with Aino",
      ]
  })
}

test "a companion is named once, even if two of their laps match" with scenarios {
  with_tool(() => {
    input = """
      One lap,start,31,32,31,finish
      Aino,10:00,1:05,1:10,1:15,5:00
      Two laps,start 2,31,32,31,32,31,finish
      Eero,10:00,1:00,1:05,1:10,1:15,1:20,9:00
      """
    expect run_command("--runner Aino", input: input).stdout.ends_with("legs 2-3 with Eero\n")
  })
}

test "namesakes are two companions" with scenarios {
  with_tool(() => {
    input = "A,start,31,finish\nAino,9:00,2:00,4:00\nEero,9:00,2:00,4:00\nEero,9:00,2:00,4:01"
    expect run_command("--runner Aino", input: input).stdout.ends_with("with Eero; Eero\n")
  })
}

test "a large pack is counted, and not listed in full" with scenarios {
  with_tool(() => {
    var input = "Relay,start,31,finish\n"
    for name in "G F E D C B A".words() { input.add("{name},23:00,2:00,4:00\n") }
    expect run_command("", input: input).stdout.ends_with("legs 1-2 with B; C; D; E and 2 others\n")
  })
}

test "a leg needs five finishers unless the user says otherwise" with scenarios {
  with_tool(() => {
    expect run_command("", input: race) == run_command("--min-finishers 5 race.csv")
    expect not run_command("--min-finishers 7 race.csv").stdout.contains("clean run")
    expect run_command("--min-finishers 2 race.csv").exit_code == 2
  })
}

test "one runner's sheet still uses everyone's times" with scenarios {
  with_tool(() => {
    sheet = report_of("--min-finishers 4 race.csv").sheet_of("Aino")
    expect run_command("--min-finishers 4 --runner aino race.csv").stdout == sheet + "\n"
    expect run_command("--runner Ain race.csv")
      == CommandResult { exit_code: 2, stderr: "minutes: there's no runner named \"Ain\"\n" }
  })
}

test "namesakes each get a sheet" with scenarios {
  with_tool(() => {
    result = run_command("--runner MÄKI", input: "A,start,finish\nMäki,,9:00\nMäki,,8:00")
    expect result.stdout.count("Mäki (A)") == 2
  })
}

test "a name can't control the terminal" with scenarios {
  with_tool(() => {
    result = run_command("", input: "A\u{1b}[2J,start,3\u{1b}1,finish\nAino\u{1b}[2J,,-,9:45")
    expect result.exit_code == 0 and not result.stdout.has(0x1b)
  })
}

test "each failure has its message and exit code" with scenarios {
  with_tool(() => {
    expect run_command("", input: "A,start,finish\n,,9:45")
      == CommandResult { exit_code: 1, stderr: "minutes: line 2: the name is blank\n" }
    expect run_command("", input: "A,start,finish\n")
      == CommandResult { exit_code: 1, stderr: "minutes: there are no runners\n" }
    expect run_command("x")
      == CommandResult { exit_code: 2, stderr: "minutes: \"x\": no such file or folder\n" }
  })
}

test "nothing is printed if Python gives the wrong number of paces" with scenarios {
  count = each(0, 7, 9)  // The race has 8 runners.
  paces: List<Pace?> = List.filled(count, Pace { factor: 1.0, field: 0 })
  Fitter.fit.answer_next(:ok(Fit { paces, difficulties: Map() }))
  with_tool(() => {
    expect run_command("race.csv") == CommandResult {
      exit_code: 1,
      stderr: "minutes: the times couldn't be fitted: Python didn't give one pace for each runner\n",
    }
  })
}

test "a reader that goes away ends the tool with 141" with scenarios {
  with_tool(() => {
    process = start_command("race.csv")
    process.close_output()
    expect process.wait_for_exit(1m) == 141
  })
}

// Everyone runs evenly. C takes twice as long as A on the first leg, and 4/3 as long on the run-in.
test "a course that's quick on the run-in loses nothing on another shared leg" with scenarios {
  with_tool(() => {
    input = """
      A,start,31,32,33,100,finish
      A1,,2:40,6:40,9:52,12:16,12:40
      A2,,3:00,7:30,11:06,13:48,14:15
      A3,,3:20,8:20,12:20,15:20,15:50
      A4,,3:40,9:10,13:34,16:52,17:25
      A5,,4:00,10:00,14:48,18:24,19:00
      A6,,3:20,8:20,12:20,15:20,15:50
      C,start,31,42,43,100,finish
      C1,,5:20,10:08,15:44,19:44,20:16
      C2,,6:00,11:24,17:42,22:12,22:48
      C3,,6:40,12:40,19:40,24:40,25:20
      C4,,7:20,13:56,21:38,27:08,27:52
      C5,,8:00,15:12,23:36,29:36,30:24
      """
    expect run_command("--runner C3", input: input).stdout.trim_end() == """
      C3 (C)
      Recorded 25:20 = clean run 25:20 + lost 0:00
      Pace: 47% more time per leg than a typical finisher
      Leg  Controls    Time  Expected  Lost
        1  start-31    6:40      6:40
        2  31-42       6:00      6:00
        3  42-43       7:00      7:00
        4  43-100      5:00      5:00
        5  100-finish  0:40      1:00
      """
    expect run_command("", input: input).stdout.count("+ lost 0:00\n") == 11
  })
}

// Three runners with no mistakes. The middle one is the typical finisher.
const trio = """
  A,start,31,32,33,100,finish
  A1,,2:40,6:40,9:52,12:32,13:04
  A2,,3:20,8:20,12:20,15:40,16:20
  A3,,4:10,10:25,15:25,19:35,20:25
  """

test "a time of zero is a missing punch" with scenarios {
  with_tool(() => {
    input = """
      {trio}
      X,,0:00,8:20,12:20,15:40,16:20
      X,,3:20,8:20,0:00,15:40,16:20
      """
    expect printed("--min-finishers 3 --runner X", input) == """
      X (A)
      Recorded 16:20 = clean run 16:20 + lost 0:00
      Pace: the same as a typical finisher's
      Leg  Controls    Time  Expected  Lost
      1-2  start-32    8:20      8:20        no punch at 31
        3  32-33       4:00      4:00
        4  33-100      3:20      3:20
        5  100-finish  0:40      0:40

      X (A)
      Recorded 16:20 = clean run 16:20 + lost 0:00
      Pace: the same as a typical finisher's
      Leg  Controls    Time  Expected  Lost
        1  start-31    3:20      3:20
        2  31-32       5:00      5:00
      3-4  32-100      7:20      7:20        no punch at 33
        5  100-finish  0:40      0:40
      """
  })
}

test "a repeated time is a missing punch, except at the finish" with scenarios {
  with_tool(() => {
    input = """
      {trio}
      X,,3:20,3:20,12:20,15:40,16:20
      X,,3:20,8:20,12:20,15:40,15:40
      X,,3:20,8:20,12:20,0:00,0:00
      """
    expect printed("--min-finishers 3 --runner X", input) == """
      X (A)
      Recorded 16:20 = clean run 16:20 + lost 0:00
      Pace: the same as a typical finisher's
      Leg  Controls    Time  Expected  Lost
        1  start-31    3:20      3:20
      2-3  31-33       9:00      9:00        no punch at 32
        4  33-100      3:20      3:20
        5  100-finish  0:40      0:40

      X (A)
      Recorded 15:40 = clean run 15:40 + lost 0:00
      Pace: the same as a typical finisher's
      Leg  Controls    Time  Expected  Lost
        1  start-31    3:20      3:20
        2  31-32       5:00      5:00
        3  32-33       4:00      4:00
        4  33-100      3:20      3:20
        5  100-finish  0:00      0:40

      X (A)
      Did not finish
      Pace: the same as a typical finisher's
      Leg  Controls  Time  Expected  Lost
        1  start-31  3:20      3:20
        2  31-32     5:00      5:00
        3  32-33     4:00      4:00
      """
  })
}

test "a finisher who skipped controls has no clean time, and follows the others" with scenarios {
  with_tool(() => {
    input = "{trio}\nY,,3:20,8:20,12:20,-,-\nX,,3:20,8:20,12:20,-,14:59\n"
    expect run_command("--min-finishers 3", input: input).stdout.trim_end() == """
      Course A  Recorded  Lost  Clean
      A1           13:04  0:00  13:04
      A2           16:20  0:00  16:20
      A3           20:25  0:00  20:25
      X            14:59               skipped controls
      Y                -               did not finish

      A1 (A)
      Recorded 13:04 = clean run 13:04 + lost 0:00
      Pace: 20% less time per leg than a typical finisher
      Leg  Controls    Time  Expected  Lost
        1  start-31    2:40      2:40
        2  31-32       4:00      4:00
        3  32-33       3:12      3:12
        4  33-100      2:40      2:40
        5  100-finish  0:32      0:32

      A2 (A)
      Recorded 16:20 = clean run 16:20 + lost 0:00
      Pace: the same as a typical finisher's
      Leg  Controls    Time  Expected  Lost
        1  start-31    3:20      3:20
        2  31-32       5:00      5:00
        3  32-33       4:00      4:00
        4  33-100      3:20      3:20
        5  100-finish  0:40      0:40

      A3 (A)
      Recorded 20:25 = clean run 20:25 + lost 0:00
      Pace: 25% more time per leg than a typical finisher
      Leg  Controls    Time  Expected  Lost
        1  start-31    4:10      4:10
        2  31-32       6:15      6:15
        3  32-33       5:00      5:00
        4  33-100      4:10      4:10
        5  100-finish  0:50      0:50

      Y (A)
      Did not finish
      Pace: the same as a typical finisher's
      Leg  Controls  Time  Expected  Lost
        1  start-31  3:20      3:20
        2  31-32     5:00      5:00
        3  32-33     4:00      4:00

      X (A)
      Recorded 14:59, with no clean time: skipped controls
      Pace: the same as a typical finisher's
      Leg  Controls   Time  Expected  Lost
        1  start-31   3:20      3:20
        2  31-32      5:00      5:00
        3  32-33      4:00      4:00
      4-5  33-finish  2:39      4:00        no punch at 100
      """
  })
}

test "a merged split of exactly two thirds of its expected time isn't skipping" with scenarios {
  with_tool(() => {
    input = """
      {trio}
      X,,3:20,8:20,12:20,-,15:00
      Vacant,,-,-,-,-,-
      Vacant,,-,-,-,-,-
      """
    expect printed("--min-finishers 3 --runner X", input) == """
      X (A)
      Recorded 15:00 = clean run 15:00 + lost 0:00
      Pace: the same as a typical finisher's
      Leg  Controls   Time  Expected  Lost
        1  start-31   3:20      3:20
        2  31-32      5:00      5:00
        3  32-33      4:00      4:00
      4-5  33-finish  2:40      4:00        no punch at 100
      """
  })
}

test "a row that's pasted in twice is refused, with both of its lines" with scenarios {
  with_tool(() => {
    input = "{trio}\nA,start,31,32,33,100,finish\na2,,3.20,8.20,12.20,15.40,0:16:20\n"
    expect run_command("", input: input) == CommandResult {
      exit_code: 1,
      stderr: "minutes: line 6: this row repeats the one on line 3\n",
    }
  })
}

test "a time that a spreadsheet turned into 24:33:00 is refused" with scenarios {
  with_tool(() => {
    expect run_command("", input: "{trio}\nX,,5:00,12:30,18:30,23:30,24:33:00\n") == CommandResult {
      exit_code: 1,
      stderr: "minutes: line 5: the time at finish, \"24:33:00\", is 24 hours or more"
        + " (a spreadsheet may have changed it)\n",
    }
  })
}

const pyrinto = club("Tampereen Pyrintö", "TP")
const rasti = club("Kalevan Rasti", "KR")

// The trio's times, as in an export.
const quick = "31=160 32=400 33=592 100=752"
const typical = "31=200 32=500 33=740 100=940"
const slow = "31=250 32=625 33=925 100=1175"

fn exported_trio() -> List<Text> {
  [
    person("Aino Aho", pyrinto + outcome(quick, "784")),
    person("Eero Mäki", pyrinto + outcome(typical, "980")),
    person("Helmi Oja", pyrinto + outcome(slow, "1225")),
  ]
}

test "an export is read from a file" with scenarios {
  with_tool(() => {
    additional =
      "<SplitTime status='Additional'><ControlCode>77</ControlCode><Time>333</Time></SplitTime>"
    onni = outcome("31=200.9 32=500.2 33=- 100=940.5", "980.9", "MissingPunch", additional)
    scenarios.write_file("race.xml", export([
      class(
        "H21",
        exported_trio() + [
          person("Onni Salo", onni),
          person("Sanni Laine", outcome("31=200 32=500 33=740 100=-", "800", "DidNotFinish")),
          person("Ilmari Koski", outcome("31=- 32=- 33=- 100=-", "", "DidNotStart")),
        ],
      ),
    ]))
    expect printed("--min-finishers 3 race.xml") == """
      Course H21   Recorded  Lost  Clean
      Aino Aho        13:04  0:00  13:04
      Eero Mäki       16:20  0:00  16:20
      Onni Salo       16:20  0:00  16:20  missing punch
      Helmi Oja       20:25  0:00  20:25
      Sanni Laine         -               did not finish

      Aino Aho (H21)
      Recorded 13:04 = clean run 13:04 + lost 0:00
      Pace: 20% less time per leg than a typical finisher
      Leg  Controls    Time  Expected  Lost
        1  start-31    2:40      2:40
        2  31-32       4:00      4:00
        3  32-33       3:12      3:12
        4  33-100      2:40      2:40
        5  100-finish  0:32      0:32

      Eero Mäki (H21)
      Recorded 16:20 = clean run 16:20 + lost 0:00
      Pace: the same as a typical finisher's
      Leg  Controls    Time  Expected  Lost
        1  start-31    3:20      3:20
        2  31-32       5:00      5:00
        3  32-33       4:00      4:00
        4  33-100      3:20      3:20
        5  100-finish  0:40      0:40

      Helmi Oja (H21)
      Recorded 20:25 = clean run 20:25 + lost 0:00
      Pace: 25% more time per leg than a typical finisher
      Leg  Controls    Time  Expected  Lost
        1  start-31    4:10      4:10
        2  31-32       6:15      6:15
        3  32-33       5:00      5:00
        4  33-100      4:10      4:10
        5  100-finish  0:50      0:50

      Onni Salo (H21)
      Recorded 16:20 = clean run 16:20 + lost 0:00
      Pace: the same as a typical finisher's
      Leg  Controls    Time  Expected  Lost
        1  start-31    3:20      3:20
        2  31-32       5:00      5:00
      3-4  32-100      7:20      7:20        no punch at 33
        5  100-finish  0:40      0:40

      Sanni Laine (H21)
      Did not finish
      Pace: the same as a typical finisher's
      Leg  Controls  Time  Expected  Lost
        1  start-31  3:20      3:20
        2  31-32     5:00      5:00
        3  32-33     4:00      4:00
      """
  })
}

test "bad times are set aside, and reported for just the sheets that are printed" with scenarios {
  with_tool(() => {
    input = export([
      class("H21", [
        person("Aino Aho", outcome("31=160 32=400 33=592 34=752 35=992 100=1152", "1184")),
        person("Eero Mäki", outcome("31=200 32=500 33=740 34=940 35=1240 100=1440", "1480")),
        person("Helmi Oja", outcome("31=250 32=625 33=925 34=1175 35=1550 100=1800", "1850")),
        person("Onni Salo", outcome("31=200 32=4100 33=740 34=940 35=1240 100=1440", "1480")),
        person("Onni Salo", outcome("31=200 32=500 33=740 34=100 35=1240 100=1440", "1480")),
        person("Onni Salo", outcome("31=200 32=800 33=740 34=940 35=1240 100=1440", "1480")),
        person("Onni Salo", outcome("31=-3400 32=500 33=740 34=940 35=1240 100=1440", "1480")),
      ]),
    ])
    result = run_command(`--min-finishers 3 --runner "Onni Salo"`, input: input)
    expect result.exit_code == 0
    expect result.stdout.trim_end() == """
      Onni Salo (H21)
      Recorded 24:40 = clean run 24:40 + lost 0:00
      Pace: the same as a typical finisher's
      Leg  Controls    Time  Expected  Lost
        1  start-31    3:20      3:20
      2-3  31-33       9:00      9:00        no punch at 32
        4  33-34       3:20      3:20
        5  34-35       5:00      5:00
        6  35-100      3:20      3:20
        7  100-finish  0:40      0:40

      Onni Salo (H21)
      Recorded 24:40 = clean run 24:40 + lost 0:00
      Pace: the same as a typical finisher's
      Leg  Controls    Time  Expected  Lost
        1  start-31    3:20      3:20
        2  31-32       5:00      5:00
        3  32-33       4:00      4:00
      4-5  33-35       8:20      8:20        no punch at 34
        6  35-100      3:20      3:20
        7  100-finish  0:40      0:40

      Onni Salo (H21)
      Recorded 24:40 = clean run 24:40 + lost 0:00
      Pace: the same as a typical finisher's
      Leg  Controls     Time  Expected  Lost
        1  start-31     3:20      3:20
      2-4  31-34       12:20     12:20        no punch at 32, 33
        5  34-35        5:00      5:00
        6  35-100       3:20      3:20
        7  100-finish   0:40      0:40

      Onni Salo (H21)
      Recorded 24:40 = clean run 24:40 + lost 0:00
      Pace: the same as a typical finisher's
      Leg  Controls    Time  Expected  Lost
      1-2  start-32    8:20      8:20        no punch at 31
        3  32-33       4:00      4:00
        4  33-34       3:20      3:20
        5  34-35       5:00      5:00
        6  35-100      3:20      3:20
        7  100-finish  0:40      0:40
      """
    expect result.stderr
      == [32, 34, 32, 33, 31]
        .map(code => {
          "minutes: Onni Salo (H21): the time at {code} can't be trusted, so it counts as a missing punch\n"
        })
        .join("")
    expect run_command("", input: input).stderr == result.stderr
    expect printed(`--runner "Aino Aho"`, input).starts_with("Aino Aho")
  })
}

test "a name can't add a line to a warning" with scenarios {
  with_tool(() => {
    input = export([class("H&#10;21", [person("Ai&#10;no", outcome("3&#10;1=-5", "60"))])])
    expect run_command("", input: input).stderr.lines().size == 1
  })
}

test "a bad export gives its line, and no report" with scenarios {
  with_tool(() => {
    whole = export([class("H21", exported_trio())])
    (input, message) = each(
      (
        whole.replace("<Time>500<", "<Time>8:20<"),
        `line 6: the Time, "8:20", isn't a number of seconds`,
      ),
      (whole.replace("ResultList", "StartList"), "line 2: expected a ResultList in IOF XML 3.0"),
      (
        whole.replace("</ClassResult>\n</ResultList>\n", ""),
        "line 8: the XML is malformed: the document ends too soon",
      ),
      (
        export([class("H21", exported_trio() + exported_trio())]),
        "line 8: this runner repeats the one on line 5",
      ),
      (export([]), "there are no runners"),
    )
    expect run_command("", input: input)
      == CommandResult { exit_code: 1, stderr: "minutes: {message}\n" }
  })
}

test "a disqualified finisher is marked, and is ordered with those who skipped controls"
    with scenarios {
  with_tool(() => {
    input = export([
      class(
        "H21",
        [
          person("V", outcome("31=200 32=500 33=- 100=-", "", "Disqualified")),
          person("W", outcome("31=200 32=500 33=740 100=-", "898", "Disqualified")),
          person("X", outcome("31=200 32=500 33=740 100=-", "899")),
          person("Y", outcome("31=- 32=- 33=- 100=-", "900", "Disqualified")),
          person("Z", outcome("31=160 32=400 33=652 100=812", "844", "Disqualified")),
        ] + exported_trio(),
      ),
    ])
    shown = report_of("--min-finishers 3", input)
    expect shown.tables.size == 1
    expect shown.tables[0] == """
      Course H21  Recorded  Lost  Clean
      Aino Aho       13:04  0:00  13:04
      Eero Mäki      16:20  0:00  16:20
      Helmi Oja      20:25  0:00  20:25
      Z              14:04  1:00  13:04  disqualified
      W              14:58               disqualified; skipped controls
      X              14:59               skipped controls
      Y              15:00     ?      ?  disqualified; missing punch
      V                  -               did not finish
      """
    expect shown.sheets
      == report_of("--min-finishers 3", input.replace("Disqualified", "OK")).sheets
  })
}

fn two_clubs() -> Text {
  sanni = outcome("31=200 32=500 33=860 100=1060", "1100", extra: start_time("18:00:10"))
  export([
    class("H21", [
      person("Aino Aho", pyrinto + outcome(quick, "784")),
      person("Eero Mäki", pyrinto + outcome(typical, "980", extra: start_time("18:00:00"))),
      person("Helmi Oja", pyrinto + outcome(slow, "1225")),
      person("Onni Salo", rasti + outcome("31=160 32=400 33=- 100=752", "784", "Disqualified")),
      person("Sanni Laine", rasti + sanni),
      person("Lumi Koski", rasti + outcome("31=200 32=500 33=740 100=-", "899", "MissingPunch")),
    ]),
    class("H60", [person("Väinö Niemi", pyrinto + outcome(slow, "1225"))]),
  ])
}

test "a club gets only its own rows and sheets, which still name other clubs' runners"
    with scenarios {
  with_tool(() => {
    expect printed("--min-finishers 3 --club {each("kr", `" KALEVAN rasti"`)}", two_clubs()) == """
      Course H21   Recorded  Lost  Clean
      Sanni Laine     18:20  2:00  16:20
      Onni Salo       13:04  0:00  13:04  disqualified; missing punch
      Lumi Koski      14:59               skipped controls

      Onni Salo (H21)
      Recorded 13:04 = clean run 13:04 + lost 0:00
      Pace: 20% less time per leg than a typical finisher
      Leg  Controls    Time  Expected  Lost
        1  start-31    2:40      2:40
        2  31-32       4:00      4:00
      3-4  32-100      5:52      5:52        no punch at 33
        5  100-finish  0:32      0:32

      Sanni Laine (H21)
      Recorded 18:20 = clean run 16:20 + lost 2:00
      Pace: the same as a typical finisher's
      Leg  Controls    Time  Expected  Lost
        1  start-31    3:20      3:20
        2  31-32       5:00      5:00
        3  32-33       6:00      4:00  2:00
        4  33-100      3:20      3:20
        5  100-finish  0:40      0:40
      Together on legs 1-2 with Eero Mäki

      Lumi Koski (H21)
      Recorded 14:59, with no clean time: skipped controls
      Pace: the same as a typical finisher's
      Leg  Controls   Time  Expected  Lost
        1  start-31   3:20      3:20
        2  31-32      5:00      5:00
        3  32-33      4:00      4:00
      4-5  33-finish  2:39      4:00        no punch at 100
      """
  })
}

test "a sheet is the same with or without --club" with scenarios {
  with_tool(() => {
    everyone = report_of("", two_clubs()).sheets
    by_club = ["tp", "kr"].flat_map(name => report_of("--club {name}", two_clubs()).sheets)
    expect everyone.size == 7 and everyone.sorted() == by_club.sorted()
    expect printed(`--club kr --runner "sanni laine"`, two_clubs()) == everyone[4]
  })
}

fn relay_runner(name: Str, leg: Int, start: Str, splits: Str, finish: Int, overall: Int) -> Text {
  total = "<OverallResult><Time>{overall}</Time><Status>OK</Status></OverallResult>"
  person(name, outcome(splits, "{finish}", extra: "<Leg>{leg}</Leg>{start_time(start)}{total}"))
}

test "a relay's runners are in their team's club" with scenarios {
  with_tool(() => {
    first = [
      relay_runner("Aino Aho", 1, "14:00:00", quick, 784, 784),
      relay_runner("Eero Mäki", 2, "14:13:04", quick, 784, 1568),
    ]
    second = [
      relay_runner("Helmi Oja", 1, "14:00:00", slow, 1225, 1225),
      relay_runner("Onni Salo", 2, "14:20:25", slow, 1225, 2450),
    ]
    third = [
      relay_runner("Sanni Laine", 1, "14:00:00", typical, 980, 980),
      relay_runner("", 2, "14:16:20", "31=200 42=560 33=760 100=960", 1000, 1980),
    ]
    teams = [
      team(first, pyrinto),
      team(second, pyrinto),
      team(third, club("Rasti &amp; Polku", "RP")),
    ]
    expect printed(`--min-finishers 3 --club "rasti & polku"`, export([class("Venla", teams)]))
      == """
        Course Venla leg 1  Recorded  Lost  Clean
        Sanni Laine            16:20  0:00  16:20

        Course Venla leg 2  Recorded  Lost  Clean
        Unknown                16:40  0:00  16:40  no estimate for 2 splits

        Sanni Laine (Venla leg 1)
        Recorded 16:20 = clean run 16:20 + lost 0:00
        Pace: the same as a typical finisher's
        Leg  Controls    Time  Expected  Lost
          1  start-31    3:20      3:20
          2  31-32       5:00      5:00
          3  32-33       4:00      4:00
          4  33-100      3:20      3:20
          5  100-finish  0:40      0:40

        Unknown (Venla leg 2)
        Recorded 16:40 = clean run 16:40 + lost 0:00, with no estimate for 2 splits
        Pace: the same as a typical finisher's
        Leg  Controls    Time  Expected  Lost
          1  start-31    3:20      3:20
          2  31-42       6:00         ?     ?  too few finishers
          3  42-33       3:20         ?     ?  too few finishers
          4  33-100      3:20      3:20
          5  100-finish  0:40      0:40
        """
  })
}

test "a club's tables keep the whole race's order, and it gets only its own warnings"
    with scenarios {
  with_tool(() => {
    input = export([
      class("A", [person("Aino", pyrinto + outcome("31=-5", "60"))]),
      class("B", [person("Eero", rasti + outcome("31=-5", "60"))]),
      class("A", [person("Onni", rasti + outcome("31=30", "60"))]),
    ])
    result = run_command("--club KR", input: input)
    expect result.stdout.lines().filter(line => line.starts_with("Course")).map(line => line[..8])
      == ["Course A", "Course B"]
    expect result.stderr.lines().size == 1 and result.stderr.contains("Eero")
  })
}

test "a club that nobody matches is named" with scenarios {
  with_tool(() => {
    input = export([
      class("H21", exported_trio() + [person("Onni Salo", rasti + outcome(typical, "980"))]),
    ])
    expect run_command(`--club "Kalevan Rasti" --runner "Aino Aho"`, input: input)
      == CommandResult {
        exit_code: 2,
        stderr: "minutes: there's no runner named \"Aino Aho\" in the club \"Kalevan Rasti\"\n",
      }

    expect run_command("--club Kalevan", input: each(input[..], race)) == CommandResult {
      exit_code: 2,
      stderr: "minutes: there's no runner in the club \"Kalevan\"\n",
    }
  })
}

// Five runners on one course. Aino loses time from 32 to 33, and Onni from 31 to 32.
const quintet = """
  Long,start,31,32,33,34,finish
  Aino Virtanen,18:00:00,1:40,5:00,12:00,17:00,17:40
  Eero Korhonen,18:02:00,1:50,5:30,8:15,13:45,14:29
  Sanni Laine,18:05:00,2:00,6:00,9:00,15:00,15:48
  Onni Nieminen,18:10:00,2:10,8:30,11:45,18:15,19:07
  Helmi Koski,18:15:00,2:20,7:00,10:30,17:30,18:26
  """

// The same race, in which Eero is disqualified and Helmi is in another club.
fn exported_quintet() -> Text {
  runners = [
    ("Aino Virtanen", rasti, "18:00:00", "31=100 32=300 33=720 34=1020", "1060", "OK"),
    ("Eero Korhonen", rasti, "18:02:00", "31=110 32=330 33=495 34=825", "869", "Disqualified"),
    ("Sanni Laine", rasti, "18:05:00", "31=120 32=360 33=540 34=900", "948", "OK"),
    ("Onni Nieminen", rasti, "18:10:00", "31=130 32=510 33=705 34=1095", "1147", "OK"),
    ("Helmi Koski", pyrinto, "18:15:00", "31=140 32=420 33=630 34=1050", "1106", "OK"),
  ].map(((name, organisation, start, splits, finish, status)) => {
    person(name, organisation + outcome(splits, finish, status, start_time(start)))
  })

  export([class("Long", runners)])
}

test "an empty Time is a missing punch on the sheet" with scenarios {
  with_tool(() => {
    input = exported_quintet().replace("<Time>360</Time>", "<Time/>")
    expect printed(`--runner "Sanni Laine" --min-finishers 4`, input) == """
      Sanni Laine (Long)
      Recorded 15:48 = clean run 15:48 + lost 0:00
      Pace: 1% more time per leg than a typical finisher
      Leg  Controls   Time  Expected  Lost
        1  start-31   2:00      2:00
      2-3  31-33      7:00      7:00        no punch at 32
        4  33-34      6:00      6:00
        5  34-finish  0:48      0:48
      """
  })
}

test "a sheet takes off each void leg once, however it's named" with scenarios {
  with_tool(() => {
    args = `--void START-31 --void 34-finish --void start-31 --runner "Onni Nieminen"`
    expect printed(args, quintet) == """
      Onni Nieminen (Long)
      Recorded 19:07 = clean run 17:07 + lost 2:00
      Counted 16:05 = recorded 19:07 - void 3:02
      Pace: 9% more time per leg than a typical finisher
      Leg  Controls   Time  Expected  Lost
        1  start-31   2:10      2:10        void
        2  31-32      6:20      4:20  2:00
        3  32-33      3:15      3:15
        4  33-34      6:30      6:30
        5  34-finish  0:52      0:52        void
      """
  })
}

test "a void leg with a missing punch is never given a time" with scenarios {
  with_tool(() => {
    input = "{trio}\nX,,3:20,-,12:20,15:40,16:20"
    expect printed("--min-finishers 3 --runner X --void {each("31-32", "32-33")}", input) == """
      X (A)
      Recorded 16:20 = clean run 16:20 + lost 0:00
      Counted time unknown: a void leg has a missing punch
      Pace: the same as a typical finisher's
      Leg  Controls    Time  Expected  Lost
        1  start-31    3:20      3:20
      2-3  31-33       9:00      9:00        void in part; no punch at 32
        4  33-100      3:20      3:20
        5  100-finish  0:40      0:40
      """

    both = printed("--min-finishers 3 --runner X --void 31-32 --void 32-33", input).lines()
    expect both[2] == "Counted 7:20 = recorded 16:20 - void 9:00"
    expect both[6] == "2-3  31-33       9:00      9:00        void; no punch at 32"
  })
}

test "a time that was set aside isn't used for a void leg" with scenarios {
  with_tool(() => {
    input = exported_quintet().replace("<Time>360</Time>", "<Time>9999</Time>")
    result = run_command(`--void 32-33 --runner "Sanni Laine"`, input: input)
    expect result.exit_code == 0 and result.stderr.contains("the time at 32 can't be trusted")
    expect result.stdout.lines()[2] == "Counted time unknown: a void leg has a missing punch"
  })
}

test "a leg that's on no runner's course is named as it was given" with scenarios {
  with_tool(() => {
    expect run_command("--void 33-32", input: quintet) == CommandResult {
      exit_code: 2,
      stderr: "minutes: no runner's course has the leg \"33-32\"\n",
    }

    input = "{quintet}\nUnused,start,50,finish"
    expect run_command("--void START-50 --void 32-33 --void 31-33 --void 31-33", input: input)
      == CommandResult {
        exit_code: 2,
        stderr: "minutes: no runner's course has the leg \"START-50\" or \"31-33\"\n",
      }
  })
}

test "a void leg may be on only the courses of runners who aren't printed" with scenarios {
  with_tool(() => {
    expect printed("--runner Aino --void 33-50", race) == printed("--runner Aino", race)
  })
}

test "the table is in order of counted time" with scenarios {
  with_tool(() => {
    expect report_of("--void 32-33", quintet).tables.join("\n\n") == """
      Course Long    Recorded  Counted  Lost  Clean
      Aino Virtanen     17:40    10:40  4:30  13:10
      Eero Korhonen     14:29    11:44  0:00  14:29
      Sanni Laine       15:48    12:48  0:00  15:48
      Helmi Koski       18:26    14:56  0:00  18:26
      Onni Nieminen     19:07    15:52  2:00  17:07
      """
  })
}

test "each sheet marks the void leg, and takes it off the recorded time" with scenarios {
  with_tool(() => {
    expect report_of("--void 32-33", quintet).sheets.join("\n\n") == """
      Aino Virtanen (Long)
      Recorded 17:40 = clean run 13:10 + lost 4:30
      Counted 10:40 = recorded 17:40 - void 7:00
      Pace: 16% less time per leg than a typical finisher
      Leg  Controls   Time  Expected  Lost
        1  start-31   1:40      1:40
        2  31-32      3:20      3:20
        3  32-33      7:00      2:30  4:30  void
        4  33-34      5:00      5:00
        5  34-finish  0:40      0:40

      Eero Korhonen (Long)
      Recorded 14:29 = clean run 14:29 + lost 0:00
      Counted 11:44 = recorded 14:29 - void 2:45
      Pace: 8% less time per leg than a typical finisher
      Leg  Controls   Time  Expected  Lost
        1  start-31   1:50      1:50
        2  31-32      3:40      3:40
        3  32-33      2:45      2:45        void
        4  33-34      5:30      5:30
        5  34-finish  0:44      0:44

      Sanni Laine (Long)
      Recorded 15:48 = clean run 15:48 + lost 0:00
      Counted 12:48 = recorded 15:48 - void 3:00
      Pace: 1% more time per leg than a typical finisher
      Leg  Controls   Time  Expected  Lost
        1  start-31   2:00      2:00
        2  31-32      4:00      4:00
        3  32-33      3:00      3:00        void
        4  33-34      6:00      6:00
        5  34-finish  0:48      0:48

      Onni Nieminen (Long)
      Recorded 19:07 = clean run 17:07 + lost 2:00
      Counted 15:52 = recorded 19:07 - void 3:15
      Pace: 9% more time per leg than a typical finisher
      Leg  Controls   Time  Expected  Lost
        1  start-31   2:10      2:10
        2  31-32      6:20      4:20  2:00
        3  32-33      3:15      3:15        void
        4  33-34      6:30      6:30
        5  34-finish  0:52      0:52

      Helmi Koski (Long)
      Recorded 18:26 = clean run 18:26 + lost 0:00
      Counted 14:56 = recorded 18:26 - void 3:30
      Pace: 17% more time per leg than a typical finisher
      Leg  Controls   Time  Expected  Lost
        1  start-31   2:20      2:20
        2  31-32      4:40      4:40
        3  32-33      3:30      3:30        void
        4  33-34      7:00      7:00
        5  34-finish  0:56      0:56
      """
  })
}

test "a leg is void on every course that runs it in that direction" with scenarios {
  with_tool(() => {
    others = """
      Ilmari Salo,,2:30,7:30,11:15,-,-
      Short,start,33,32,finish
      Lumi Aalto,,3:20,8:50,13:20
      Kerttu Niemi,,4:10,5:50,10:50
      Easy,start,32,33,finish
      Otso Lahti,,3:20,5:00,10:00
      Vilma Ranta,,3:40,4:40,9:20
      """
    shown = report_of("--void 32-33", "{quintet}\n{others}")
    expect shown.tables.join("\n\n") == """
      Course Long    Recorded  Counted  Lost  Clean
      Aino Virtanen     17:40    10:40  4:30  13:10
      Eero Korhonen     14:29    11:44  0:00  14:29
      Sanni Laine       15:48    12:48  0:00  15:48
      Helmi Koski       18:26    14:56  0:00  18:26
      Onni Nieminen     19:07    15:52  2:00  17:07
      Ilmari Salo           -                        did not finish

      Course Short  Recorded  Counted  Lost  Clean
      Kerttu Niemi     10:50    10:50     ?      ?
      Lumi Aalto       13:20    13:20     ?      ?

      Course Easy  Recorded  Counted  Lost  Clean
      Otso Lahti      10:00     8:20     ?      ?
      Vilma Ranta      9:20     8:20     ?      ?
      """
    expect shown.sheets[..5] == report_of("--void 32-33", quintet).sheets
    expect shown.sheets[5..].join("\n\n") == """
      Ilmari Salo (Long)
      Did not finish
      Pace: 26% more time per leg than a typical finisher
      Leg  Controls  Time  Expected  Lost
        1  start-31  2:30      2:30
        2  31-32     5:00      5:00
        3  32-33     3:45      3:45        void

      Lumi Aalto (Short)
      Recorded 13:20, with no estimate for any split
      Leg  Controls   Time  Expected  Lost
        1  start-33   3:20         ?     ?  too few finishers
        2  33-32      5:30         ?     ?  too few finishers
        3  32-finish  4:30         ?     ?  too few finishers

      Kerttu Niemi (Short)
      Recorded 10:50, with no estimate for any split
      Leg  Controls   Time  Expected  Lost
        1  start-33   4:10         ?     ?  too few finishers
        2  33-32      1:40         ?     ?  too few finishers
        3  32-finish  5:00         ?     ?  too few finishers

      Otso Lahti (Easy)
      Recorded 10:00, with no estimate for any split
      Counted 8:20 = recorded 10:00 - void 1:40
      Leg  Controls   Time  Expected  Lost
        1  start-32   3:20         ?     ?  too few finishers
        2  32-33      1:40         ?     ?  void; too few splits to find a pace
        3  33-finish  5:00         ?     ?  too few finishers

      Vilma Ranta (Easy)
      Recorded 9:20, with no estimate for any split
      Counted 8:20 = recorded 9:20 - void 1:00
      Leg  Controls   Time  Expected  Lost
        1  start-32   3:40         ?     ?  too few finishers
        2  32-33      1:00         ?     ?  void; too few splits to find a pace
        3  33-finish  4:40         ?     ?  too few finishers
      """
  })
}

test "a void leg that's run twice comes off both times" with scenarios {
  with_tool(() => {
    input = """
      Loops,start,31,32,33,31,32,finish
      Aino Virtanen,,1:00,2:40,4:40,6:10,8:20,9:05
      """
    expect printed("--void 31-32", input) == """
      Course Loops   Recorded  Counted  Lost  Clean
      Aino Virtanen      9:05     5:15     ?      ?

      Aino Virtanen (Loops)
      Recorded 9:05, with no estimate for any split
      Counted 5:15 = recorded 9:05 - void 3:50
      Leg  Controls   Time  Expected  Lost
        1  start-31   1:00         ?     ?  too few finishers
        2  31-32      1:40         ?     ?  void; too few finishers
        3  32-33      2:00         ?     ?  too few finishers
        4  33-31      1:30         ?     ?  too few finishers
        5  31-32      2:10         ?     ?  void; too few finishers
        6  32-finish  0:45         ?     ?  too few finishers
      """
  })
}

test "a club's table has counted times, and a disqualified finisher still follows" with scenarios {
  with_tool(() => {
    expect printed("--void 31-32 --void 32-33 --club kr", exported_quintet()) == """
      Course Long    Recorded  Counted  Lost  Clean
      Aino Virtanen     17:40     7:20  4:30  13:10
      Sanni Laine       15:48     8:48  0:00  15:48
      Onni Nieminen     19:07     9:32  2:00  17:07
      Eero Korhonen     14:29     8:04  0:00  14:29  disqualified

      Aino Virtanen (Long)
      Recorded 17:40 = clean run 13:10 + lost 4:30
      Counted 7:20 = recorded 17:40 - void 10:20
      Pace: 16% less time per leg than a typical finisher
      Leg  Controls   Time  Expected  Lost
        1  start-31   1:40      1:40
        2  31-32      3:20      3:20        void
        3  32-33      7:00      2:30  4:30  void
        4  33-34      5:00      5:00
        5  34-finish  0:40      0:40

      Eero Korhonen (Long)
      Recorded 14:29 = clean run 14:29 + lost 0:00
      Counted 8:04 = recorded 14:29 - void 6:25
      Pace: 8% less time per leg than a typical finisher
      Leg  Controls   Time  Expected  Lost
        1  start-31   1:50      1:50
        2  31-32      3:40      3:40        void
        3  32-33      2:45      2:45        void
        4  33-34      5:30      5:30
        5  34-finish  0:44      0:44

      Sanni Laine (Long)
      Recorded 15:48 = clean run 15:48 + lost 0:00
      Counted 8:48 = recorded 15:48 - void 7:00
      Pace: 1% more time per leg than a typical finisher
      Leg  Controls   Time  Expected  Lost
        1  start-31   2:00      2:00
        2  31-32      4:00      4:00        void
        3  32-33      3:00      3:00        void
        4  33-34      6:00      6:00
        5  34-finish  0:48      0:48

      Onni Nieminen (Long)
      Recorded 19:07 = clean run 17:07 + lost 2:00
      Counted 9:32 = recorded 19:07 - void 9:35
      Pace: 9% more time per leg than a typical finisher
      Leg  Controls   Time  Expected  Lost
        1  start-31   2:10      2:10
        2  31-32      6:20      4:20  2:00  void
        3  32-33      3:15      3:15        void
        4  33-34      6:30      6:30
        5  34-finish  0:52      0:52
      """
  })
}

test "an unknown counted time follows the known ones, in its own part of the table" with scenarios {
  with_tool(() => {
    input = """
      {trio}
      Gave up,,3:20,-,12:20,-,-
      Cut to 33,,3:20,-,5:00,8:20,9:00
      Cut home,,3:20,8:20,12:20,-,14:59
      Missed 31,,-,8:20,12:20,15:40,16:20
      Missed 32,,2:40,-,9:52,12:32,13:04
      Missed 33,,3:20,8:20,-,15:40,16:20
      """
    expect report_of("--min-finishers 3 --void 31-32", input).tables[0] == """
      Course A   Recorded  Counted  Lost  Clean
      A1            13:04     9:04  0:00  13:04
      A2            16:20    11:20  0:00  16:20
      Missed 33     16:20    11:20  0:00  16:20  missing punch
      A3            20:25    14:10  0:00  20:25
      Missed 32     13:04        ?  0:00  13:04  missing punch
      Missed 31     16:20        ?  0:00  16:20  missing punch
      Cut home      14:59     9:59               skipped controls
      Cut to 33      9:00        ?               skipped controls
      Gave up           -                        did not finish
      """
  })
}

// Returns the lines of a report's sheets, without what --void adds to them.
fn sheets_but_for_voids(shown: Report) -> List<Text> {
  shown.sheets
    .flat_map(sheet => sheet.lines())
    .filter(line => not line.starts_with("Counted"))
    .map(line => line.replace("void in part; ", "").replace("void; ", "").replace("void", ""))
    .map(line => "{line.trim_end()}")
}

test "voiding a leg changes nothing else on a sheet" with scenarios {
  with_tool(() => {
    leg = each("start-31", "31-32", "32-33", "33-100", "100-finish")
    expect sheets_but_for_voids(report_of("--min-finishers 3 --void {leg}", two_clubs()))
      == sheets_but_for_voids(report_of("--min-finishers 3", two_clubs()))
  })
}

// Repeats a row or a sheet for five runners, with each one's number in place of the #.
fn five(text: Str, separator: Str = "\n") -> Text {
  List.filled_by(5, index => text.replace("#", "{index + 1}")).join(separator)
}

test "someone who gave up and walked to the finish doesn't head the table" with scenarios {
  with_tool(() => {
    input = """
      Long,start,31,32,33,34,100,finish
      {five("L#,,3:00,8:00,12:00,18:00,20:00,20:30")}
      Pekka,,3:00,8:00,-,-,-,15:00
      Cutter,,3:00,8:00,12:00,-,14:00,14:30
      Ilmari,,3:00,8:00,12:00,-,-,-
      """
    clean_sheet = """
      L# (Long)
      Recorded 20:30 = clean run 20:30 + lost 0:00
      Pace: the same as a typical finisher's
      Leg  Controls    Time  Expected  Lost
        1  start-31    3:00      3:00
        2  31-32       5:00      5:00
        3  32-33       4:00      4:00
        4  33-34       6:00      6:00
        5  34-100      2:00      2:00
        6  100-finish  0:30      0:30
      """
    expect printed("", input) == """
      Course Long  Recorded  Lost  Clean
      {five("L#              20:30  0:00  20:30")}
      Cutter          14:30               skipped controls
      Pekka           15:00     ?      ?  missing punch
      Ilmari              -               did not finish

      {five(clean_sheet, "\n\n")}

      Pekka (Long)
      Recorded 15:00, with no estimate for any split
      Leg  Controls   Time  Expected  Lost
        1  start-31   3:00         ?     ?  too few splits to find a pace
        2  31-32      5:00         ?     ?  too few splits to find a pace
      3-6  32-finish  7:00         ?     ?  no punch at 33, 34, 100; too few splits to find a pace

      Cutter (Long)
      Recorded 14:30, with no clean time: skipped controls
      Pace: the same as a typical finisher's
      Leg  Controls    Time  Expected  Lost
        1  start-31    3:00      3:00
        2  31-32       5:00      5:00
        3  32-33       4:00      4:00
      4-5  33-100      2:00      8:00        no punch at 34
        6  100-finish  0:30      0:30

      Ilmari (Long)
      Did not finish
      Pace: the same as a typical finisher's
      Leg  Controls  Time  Expected  Lost
        1  start-31  3:00      3:00
        2  31-32     5:00      5:00
        3  32-33     4:00      4:00
      """
  })
}

test "with no estimates, one missed control keeps a place, and two in a row don't" with scenarios {
  with_tool(() => {
    input = """
      Easy,start,31,32,33,34,finish
      Pekka,,2:00,-,-,5:00,6:00
      Aino,,2:30,5:00,8:00,11:00,12:00
      Eero,,2:00,-,7:00,-,10:00
      Sanni,,2:10,4:30,-,10:00,11:00
      Onni,,-,-,-,-,4:00
      """
    expect printed("", input) == """
      Course Easy  Recorded  Lost  Clean
      Eero            10:00     ?      ?  missing punch
      Sanni           11:00     ?      ?  missing punch
      Aino            12:00     ?      ?
      Onni             4:00     ?      ?  missing punch
      Pekka            6:00     ?      ?  missing punch

      Pekka (Easy)
      Recorded 6:00, with no estimate for any split
      Leg  Controls   Time  Expected  Lost
        1  start-31   2:00         ?     ?  too few finishers
      2-4  31-34      3:00         ?     ?  no punch at 32, 33; too few finishers
        5  34-finish  1:00         ?     ?  too few finishers

      Aino (Easy)
      Recorded 12:00, with no estimate for any split
      Leg  Controls   Time  Expected  Lost
        1  start-31   2:30         ?     ?  too few finishers
        2  31-32      2:30         ?     ?  too few finishers
        3  32-33      3:00         ?     ?  too few finishers
        4  33-34      3:00         ?     ?  too few finishers
        5  34-finish  1:00         ?     ?  too few finishers

      Eero (Easy)
      Recorded 10:00, with no estimate for any split
      Leg  Controls   Time  Expected  Lost
        1  start-31   2:00         ?     ?  too few finishers
      2-3  31-33      5:00         ?     ?  no punch at 32; too few finishers
      4-5  33-finish  3:00         ?     ?  no punch at 34; too few finishers

      Sanni (Easy)
      Recorded 11:00, with no estimate for any split
      Leg  Controls   Time  Expected  Lost
        1  start-31   2:10         ?     ?  too few finishers
        2  31-32      2:20         ?     ?  too few finishers
      3-4  32-34      5:30         ?     ?  no punch at 33; too few finishers
        5  34-finish  1:00         ?     ?  too few finishers

      Onni (Easy)
      Recorded 4:00, with no estimate for any split
      Leg  Controls      Time  Expected  Lost
      1-5  start-finish  4:00         ?     ?  no punch at 31, 32, 33, 34; too few finishers
      """
  })
}

test "a few runners' mistakes on two shared legs aren't charged to another course" with scenarios {
  with_tool(() => {
    input = """
      A,start,31,32,41,100,finish
      A1,,5:00,10:00,15:00,22:00,23:00
      A2,,5:00,10:00,15:00,20:00,21:00
      A3,,5:00,15:00,20:00,25:00,26:00
      A4,,10:00,15:00,20:00,25:00,26:00
      A5,,5:00,15:00,20:00,25:00,26:00
      A6,,10:00,15:00,20:00,25:00,26:00
      B,start,31,32,51,100,finish
      {five("B#,,5:00,10:00,15:00,20:00,21:00")}
      """
    shown = report_of("", input)
    expect shown.tables.join("\n\n") == """
      Course A  Recorded  Lost  Clean
      A2           21:00  0:00  21:00
      A1           23:00  2:00  21:00
      A3           26:00  5:00  21:00
      A4           26:00  5:00  21:00
      A5           26:00  5:00  21:00
      A6           26:00  5:00  21:00

      Course B  Recorded  Lost  Clean
      {five("B#           21:00  0:00  21:00")}
      """
    expect shown.sheets[2] == """
      A3 (A)
      Recorded 26:00 = clean run 21:00 + lost 5:00
      Pace: the same as a typical finisher's
      Leg  Controls     Time  Expected  Lost
        1  start-31     5:00      5:00
        2  31-32       10:00      5:00  5:00
        3  32-41        5:00      5:00
        4  41-100       5:00      5:00
        5  100-finish   1:00      1:00
      """
    expect shown.sheets.size == 11
    for sheet in shown.sheets {
      lines = sheet.lines()
      expect lines[2] == "Pace: the same as a typical finisher's"
      expect lines[4..].filter_map(row => row.words().get(3))
        == ["5:00", "5:00", "5:00", "5:00", "1:00"]
    }
  })
}

// Lost alone joins A and B, and takes 7:00 on 42-100 where 2:00 would have done.
test "another runner's mistake doesn't get the winner marked as skipping controls" with scenarios {
  with_tool(() => {
    input = export([
      class("A", [
        five(person("A#", rasti + outcome("31=300 32=600 33=900 100=960", "990")), ""),
        person("Winner", rasti + outcome("31=240 32=480 33=720 100=-", "792")),
      ]),
      class("B", [five(person("B#", outcome("41=300 42=600 100=720", "750")), "")]),
      class("C", [person("Lost", outcome("31=300 32=600 42=900 100=1320", "1350"))]),
    ])
    clean_sheet = """
      A# (A)
      Recorded 16:30 = clean run 16:30 + lost 0:00
      Pace: 72% more time per leg than a typical finisher
      Leg  Controls    Time  Expected  Lost
        1  start-31    5:00      5:00
        2  31-32       5:00      5:00
        3  32-33       5:00      5:00
        4  33-100      1:00      1:00
        5  100-finish  0:30      0:30
      """
    expect printed("--club KR", input) == """
      Course A  Recorded  Lost  Clean
      Winner       13:12  0:00  13:12  missing punch
      {five("A#           16:30  0:00  16:30")}

      {five(clean_sheet, "\n\n")}

      Winner (A)
      Recorded 13:12 = clean run 13:12 + lost 0:00
      Pace: 37% more time per leg than a typical finisher
      Leg  Controls   Time  Expected  Lost
        1  start-31   4:00      4:00
        2  31-32      4:00      4:00
        3  32-33      4:00      4:00
      4-5  33-finish  1:12      1:12        no punch at 100
      """
  })
}

// Returns Even's sheet. A and B share no leg, B's runners are faster, and Even keeps A's pace.
fn sheet_of_even(codes: Str, punches: Str) -> Text {
  input = """
    A,start,31,32,33,100,finish
    {five("A#,,6:00,12:00,18:00,24:00,25:00")}
    B,start,41,42,43,99,finish
    {five("B#,,4:00,8:00,12:00,16:00,16:40")}
    C,start,{codes},finish
    Even,,{punches}
    """
  printed("--runner Even", input)
}

test "a merged split on legs that nothing joins to the runner's has no estimate" with scenarios {
  with_tool(() => {
    sheet = sheet_of_even("31,32,41,42,43,33,100", "6:00,12:00,18:00,-,30:00,36:00,42:00,43:00")
    expect sheet == """
      Even (C)
      Recorded 43:00 = clean run 43:00 + lost 0:00, with no estimate for 3 splits
      Pace: the same as a typical finisher's
      Leg  Controls     Time  Expected  Lost
        1  start-31     6:00      6:00
        2  31-32        6:00      6:00
        3  32-41        6:00         ?     ?  too few finishers
      4-5  41-43       12:00         ?     ?  no punch at 42; can't be compared with the other legs
        6  43-33        6:00         ?     ?  too few finishers
        7  33-100       6:00      6:00
        8  100-finish   1:00      1:00
      """
  })
}

test "a runner who gave up is measured on the earlier of two sets that tie" with scenarios {
  with_tool(() => {
    sheet = sheet_of_even("31,32,33,41,42,43,99", "6:00,12:00,18:00,24:00,30:00,36:00,42:00,-")
    expect sheet == """
      Even (C)
      Did not finish
      Pace: the same as a typical finisher's
      Leg  Controls  Time  Expected  Lost
        1  start-31  6:00      6:00
        2  31-32     6:00      6:00
        3  32-33     6:00      6:00
        4  33-41     6:00         ?     ?  too few finishers
        5  41-42     6:00         ?     ?  can't be compared with the other legs
        6  42-43     6:00         ?     ?  can't be compared with the other legs
        7  43-99     6:00         ?     ?  can't be compared with the other legs
      """
  })
}

test "two copies of an Excel CSV are refused, though each has a byte-order mark" with scenarios {
  with_tool(() => {
    file = """
      \u{feff}Short,start,31,32,41,35,36,100,finish
      Lumi Koskinen,18:21,4:20,11:38,17:02,21:15,27:44,30:36,31:18
      Väinö Järvinen,18:23,6:55,13:49,18:51,22:58,29:02,31:45,32:25
      Kerttu Lehtonen,18:25,4:49,12:55,19:03,23:40,34:12,37:24,38:11
      """
    expect run_command("", input: "{file}\n{file}\n") == CommandResult {
      exit_code: 1,
      stderr: "minutes: line 6: this row repeats the one on line 2\n",
    }
  })
}

test "a byte-order mark may come before a quote or a runner's name" with scenarios {
  with_tool(() => {
    input = "\u{feff}Short,start,31,32,finish\r\nLumi,,4:20,11:38,12:20\r\n"
      + "\u{feff}\"Short\",start,31,32,finish\r\n\u{feff}Kerttu,,4:00,10:55,11:40\r\n"
    expect printed("", input) == """
      Course Short  Recorded  Lost  Clean
      Kerttu           11:40     ?      ?
      Lumi             12:20     ?      ?

      Lumi (Short)
      Recorded 12:20, with no estimate for any split
      Leg  Controls   Time  Expected  Lost
        1  start-31   4:20         ?     ?  too few finishers
        2  31-32      7:18         ?     ?  too few finishers
        3  32-finish  0:42         ?     ?  too few finishers

      Kerttu (Short)
      Recorded 11:40, with no estimate for any split
      Leg  Controls   Time  Expected  Lost
        1  start-31   4:00         ?     ?  too few finishers
        2  31-32      6:55         ?     ?  too few finishers
        3  32-finish  0:45         ?     ?  too few finishers
      """
  })
}
