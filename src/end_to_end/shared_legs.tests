// What runners are charged when their courses share some legs, or none.
import server/scenarios { run_command }
import /src/main { printed, report_of, with_tool }
import /src/sample_exports { class, export, outcome, person }
import ./races { five, rasti }

test "courses with different starts don't share their first leg" with scenarios {
  with_tool(() => {
    input = """
      A,start,31,32,33,100,finish
      A1,,2:00,6:00,9:00,14:00,14:40
      A2,,2:00,6:00,9:00,14:00,14:40
      A3,,2:00,6:00,9:00,14:00,14:40
      A4,,2:00,6:00,9:00,14:00,14:40
      A5,,2:00,6:00,9:00,14:00,14:40
      A6,,2:00,6:00,9:00,14:00,14:40
      B,Start 2,31,32,33,100,finish
      B1,,5:00,9:00,12:00,17:00,17:40
      B2,,5:00,9:00,12:00,17:00,17:40
      B3,,5:00,9:00,12:00,17:00,17:40
      B4,,5:00,9:00,12:00,17:00,17:40
      B5,,5:00,9:00,12:00,17:00,17:40
      """
    expect printed("--runner B1", input) == """
      B1 (B)
      Recorded 17:40 = clean run 17:40 + lost 0:00
      Pace: the same as a typical finisher's
      Leg  Controls    Time  Expected  Lost
        1  start 2-31  5:00      5:00
        2  31-32       4:00      4:00
        3  32-33       3:00      3:00
        4  33-100      5:00      5:00
        5  100-finish  0:40      0:40
      """
  })
}

// Everyone runs evenly. C takes twice as long as A on the first leg, and 4/3 as long on the run-in.
test "a course that's quick on the run-in loses nothing on another shared leg" with scenarios {
  with_tool(() => {
    input = """
      A,start,31,32,33,100,finish
      A1,,2:40,6:40,9:52,12:16,12:40
      A2,,3:00,7:30,11:06,13:48,14:15
      A3,,3:20,8:20,12:20,15:20,15:50
      A4,,3:40,9:10,13:34,16:52,17:25
      A5,,4:00,10:00,14:48,18:24,19:00
      A6,,3:20,8:20,12:20,15:20,15:50
      C,start,31,42,43,100,finish
      C1,,5:20,10:08,15:44,19:44,20:16
      C2,,6:00,11:24,17:42,22:12,22:48
      C3,,6:40,12:40,19:40,24:40,25:20
      C4,,7:20,13:56,21:38,27:08,27:52
      C5,,8:00,15:12,23:36,29:36,30:24
      """
    expect run_command("--runner C3", input: input).stdout.trim_end() == """
      C3 (C)
      Recorded 25:20 = clean run 25:20 + lost 0:00
      Pace: 47% more time per leg than a typical finisher
      Leg  Controls    Time  Expected  Lost
        1  start-31    6:40      6:40
        2  31-42       6:00      6:00
        3  42-43       7:00      7:00
        4  43-100      5:00      5:00
        5  100-finish  0:40      1:00
      """
    expect run_command("", input: input).stdout.count("+ lost 0:00\n") == 11
  })
}

test "a few runners' mistakes on two shared legs aren't charged to another course" with scenarios {
  with_tool(() => {
    input = """
      A,start,31,32,41,100,finish
      A1,,5:00,10:00,15:00,22:00,23:00
      A2,,5:00,10:00,15:00,20:00,21:00
      A3,,5:00,15:00,20:00,25:00,26:00
      A4,,10:00,15:00,20:00,25:00,26:00
      A5,,5:00,15:00,20:00,25:00,26:00
      A6,,10:00,15:00,20:00,25:00,26:00
      B,start,31,32,51,100,finish
      {five("B#,,5:00,10:00,15:00,20:00,21:00")}
      """
    shown = report_of("", input)
    expect shown.tables.join("\n\n") == """
      Course A  Recorded  Lost  Clean
      A2           21:00  0:00  21:00
      A1           23:00  2:00  21:00
      A3           26:00  5:00  21:00
      A4           26:00  5:00  21:00
      A5           26:00  5:00  21:00
      A6           26:00  5:00  21:00

      Course B  Recorded  Lost  Clean
      {five("B#           21:00  0:00  21:00")}
      """
    expect shown.sheets[2] == """
      A3 (A)
      Recorded 26:00 = clean run 21:00 + lost 5:00
      Pace: the same as a typical finisher's
      Leg  Controls     Time  Expected  Lost
        1  start-31     5:00      5:00
        2  31-32       10:00      5:00  5:00
        3  32-41        5:00      5:00
        4  41-100       5:00      5:00
        5  100-finish   1:00      1:00
      """
    expect shown.sheets.size == 11
    for sheet in shown.sheets {
      lines = sheet.lines()
      expect lines[2] == "Pace: the same as a typical finisher's"
      expect lines[4..].filter_map(row => row.words().get(3))
        == ["5:00", "5:00", "5:00", "5:00", "1:00"]
    }
  })
}

// Lost alone joins A and B, and takes 7:00 on 42-100 where 2:00 would have done.
test "another runner's mistake doesn't get the winner marked as skipping controls" with scenarios {
  with_tool(() => {
    input = export([
      class("A", [
        five(person("A#", rasti + outcome("31=300 32=600 33=900 100=960", "990")), ""),
        person("Winner", rasti + outcome("31=240 32=480 33=720 100=-", "792")),
      ]),
      class("B", [five(person("B#", outcome("41=300 42=600 100=720", "750")), "")]),
      class("C", [person("Lost", outcome("31=300 32=600 42=900 100=1320", "1350"))]),
    ])
    clean_sheet = """
      A# (A)
      Recorded 16:30 = clean run 16:30 + lost 0:00
      Pace: 72% more time per leg than a typical finisher
      Leg  Controls    Time  Expected  Lost
        1  start-31    5:00      5:00
        2  31-32       5:00      5:00
        3  32-33       5:00      5:00
        4  33-100      1:00      1:00
        5  100-finish  0:30      0:30
      """
    expect printed("--club KR", input) == """
      Course A  Recorded  Lost  Clean
      Winner       13:12  0:00  13:12  missing punch
      {five("A#           16:30  0:00  16:30")}

      {five(clean_sheet, "\n\n")}

      Winner (A)
      Recorded 13:12 = clean run 13:12 + lost 0:00
      Pace: 37% more time per leg than a typical finisher
      Leg  Controls   Time  Expected  Lost
        1  start-31   4:00      4:00
        2  31-32      4:00      4:00
        3  32-33      4:00      4:00
      4-5  33-finish  1:12      1:12        no punch at 100
      """
  })
}

// Only J1 and J2 join A, B and C. Both Xs take 1:00 from control 100, as A does, while B takes
// 0:30. D's X is in a group with C, where nobody else has that run-in.
test "a runner is judged by their group's run-in, or by the shared one if it has too few times"
    with scenarios {
  with_tool(() => {
    input = """
      A,start,31,32,33,100,finish
      {five("A#,,5:00,10:00,15:00,20:00,21:00")}
      B,start,41,42,43,100,finish
      B1,,5:00,10:00,15:00,20:00,20:30
      B2,,5:00,10:00,15:00,20:00,20:30
      B3,,5:00,10:00,15:00,20:00,20:30
      B4,,5:00,10:00,15:00,20:00,20:30
      B5,,5:00,10:00,15:00,20:00,20:30
      B6,,5:00,10:00,15:00,20:00,20:30
      B7,,5:00,10:00,15:00,20:00,20:30
      B8,,5:00,10:00,15:00,20:00,20:30
      X,,5:00,10:00,15:00,20:00,21:00
      C,start,51,52,53,99,finish
      {five("C#,,5:00,10:00,15:00,20:00,22:00")}
      AB,start,31,32,42,43,100,finish
      J1,,5:00,10:00,15:00,20:00,25:00,25:30
      CB,start,51,52,42,43,100,finish
      J2,,5:00,10:00,15:00,20:00,25:00,25:30
      D,start,51,52,53,100,finish
      X,,5:00,10:00,15:00,20:00,21:00
      """
    expect printed("--runner X", input) == """
      X (B)
      Recorded 21:00 = clean run 20:30 + lost 0:30
      Pace: the same as a typical finisher's
      Leg  Controls    Time  Expected  Lost
        1  start-41    5:00      5:00
        2  41-42       5:00      5:00
        3  42-43       5:00      5:00
        4  43-100      5:00      5:00
        5  100-finish  1:00      0:30  0:30

      X (D)
      Recorded 21:00 = clean run 21:00 + lost 0:00, with no estimate for 1 split
      Pace: the same as a typical finisher's
      Leg  Controls    Time  Expected  Lost
        1  start-51    5:00      5:00
        2  51-52       5:00      5:00
        3  52-53       5:00      5:00
        4  53-100      5:00         ?     ?  too few finishers
        5  100-finish  1:00      1:00
      """
  })
}

// Returns Even's sheet. A and B share no leg, B's runners are faster, and Even keeps A's pace.
fn sheet_of_even(codes: Str, punches: Str) -> Text {
  input = """
    A,start,31,32,33,100,finish
    {five("A#,,6:00,12:00,18:00,24:00,25:00")}
    B,start,41,42,43,99,finish
    {five("B#,,4:00,8:00,12:00,16:00,16:40")}
    C,start,{codes},finish
    Even,,{punches}
    """
  printed("--runner Even", input)
}

test "a merged split on legs that nothing joins to the runner's has no estimate" with scenarios {
  with_tool(() => {
    sheet = sheet_of_even("31,32,41,42,43,33,100", "6:00,12:00,18:00,-,30:00,36:00,42:00,43:00")
    expect sheet == """
      Even (C)
      Recorded 43:00 = clean run 43:00 + lost 0:00, with no estimate for 3 splits
      Pace: the same as a typical finisher's
      Leg  Controls     Time  Expected  Lost
        1  start-31     6:00      6:00
        2  31-32        6:00      6:00
        3  32-41        6:00         ?     ?  too few finishers
      4-5  41-43       12:00         ?     ?  no punch at 42; can't be compared with the other legs
        6  43-33        6:00         ?     ?  too few finishers
        7  33-100       6:00      6:00
        8  100-finish   1:00      1:00
      """
  })
}

test "a runner who gave up is measured on the earlier of two networks that tie" with scenarios {
  with_tool(() => {
    sheet = sheet_of_even("31,32,33,41,42,43,99", "6:00,12:00,18:00,24:00,30:00,36:00,42:00,-")
    expect sheet == """
      Even (C)
      Did not finish
      Pace: the same as a typical finisher's
      Leg  Controls  Time  Expected  Lost
        1  start-31  6:00      6:00
        2  31-32     6:00      6:00
        3  32-33     6:00      6:00
        4  33-41     6:00         ?     ?  too few finishers
        5  41-42     6:00         ?     ?  can't be compared with the other legs
        6  42-43     6:00         ?     ?  can't be compared with the other legs
        7  43-99     6:00         ?     ?  can't be compared with the other legs
      """
  })
}
