// A runner's sheet: its totals, its splits and their remarks.
import server/scenarios { run_command }
import /src/main { printed, report_of, with_tool }
import ./races { race, trio }

test "a sheet has the losses by leg, and the clean time" with scenarios {
  with_tool(() => {
    shown = report_of("--min-finishers 4 race.csv")
    expect shown.sheet_of("Aino") == """
      Aino (Long)
      Recorded 17:00 = clean run 15:00 + lost 2:00
      Pace: the same as a typical finisher's
      Leg  Controls   Time  Expected  Lost
        1  start-31   1:40      1:40
        2  31-32      3:20      3:20
        3  32-33      7:00      5:00  2:00
        4  33-34      3:20      3:20
        5  34-finish  1:40      1:40
      """
    expect shown.sheet_of("Eero").contains("Pace: 20% less time per leg than a typical finisher")
    expect shown.sheet_of("Helmi").contains("clean run 18:45 + lost 0:00\nPace: 25% more time")
  })
}

test "a missing punch shows as one merged split" with scenarios {
  with_tool(() => {
    expect report_of("--min-finishers 4 race.csv").sheet_of("Veikko") == """
      Veikko (Long)
      Recorded 16:00 = clean run 16:00 + lost 0:00
      Pace: the same as a typical finisher's
      Leg  Controls   Time  Expected  Lost
        1  start-31   1:40      1:40
      2-3  31-33      9:20      8:20        no punch at 32
        4  33-34      3:20      3:20
        5  34-finish  1:40      1:40
      """
  })
}

test "a merged split of exactly two thirds of its expected time isn't skipping" with scenarios {
  with_tool(() => {
    input = """
      {trio}
      X,,3:20,8:20,12:20,-,15:00
      Vacant,,-,-,-,-,-
      Vacant,,-,-,-,-,-
      """
    expect printed("--min-finishers 3 --runner X", input) == """
      X (A)
      Recorded 15:00 = clean run 15:00 + lost 0:00
      Pace: the same as a typical finisher's
      Leg  Controls   Time  Expected  Lost
        1  start-31   3:20      3:20
        2  31-32      5:00      5:00
        3  32-33      4:00      4:00
      4-5  33-finish  2:40      4:00        no punch at 100
      """
  })
}

test "a split with no estimate says why" with scenarios {
  with_tool(() => {
    shown = report_of("--min-finishers 4 race.csv")
    expect shown.sheet_of("Lumi") == """
      Lumi (Short)
      Recorded 12:00 = clean run 11:30 + lost 0:30, with no estimate for 2 splits
      Pace: the same as a typical finisher's
      Leg  Controls   Time  Expected  Lost
        1  start-31   1:40      1:40
        2  31-32      3:50      3:20  0:30
        3  32-33      5:00      5:00
        4  33-50      0:30         ?     ?  too few finishers
        5  50-finish  1:00         ?     ?  too few finishers
      """
    expect shown.sheet_of("Ilmari") == """
      Ilmari (Long)
      Recorded 20:00, with no estimate for any split
      Leg  Controls       Time  Expected  Lost
      1-5  start-finish  20:00         ?     ?  no punch at 31, 32, 33, 34; too few splits to find a pace
      """
  })
}

test "a leg needs five finishers unless the user says otherwise" with scenarios {
  with_tool(() => {
    expect run_command("", input: race) == run_command("--min-finishers 5 race.csv")
    expect not run_command("--min-finishers 7 race.csv").stdout.contains("clean run")
    expect run_command("--min-finishers 2 race.csv").exit_code == 2
  })
}

// All five finished the last two legs, but the missing punch leaves too few legs for a pace.
test "a leg with enough finishers isn't said to have too few" with scenarios {
  with_tool(() => {
    var input = "A,start,31,32,33,finish\nAino,,-,4:00,6:00,8:00"
    for number in 1..=4 { input.add("\nEero {number},,2:00,4:00,6:00,8:00") }
    expect run_command("--runner Aino", input: input).stdout.lines()[3..] == [
      "1-2  start-32   4:00         ?     ?  no punch at 31; too few finishers",
      "  3  32-33      2:00         ?     ?  too few usable times",
      "  4  33-finish  2:00         ?     ?  too few usable times",
    ]
  })
}

test "a runner who gave up still sees their losses" with scenarios {
  with_tool(() => {
    shown = report_of("--min-finishers 4 race.csv")
    expect shown.sheet_of("Sanni").starts_with("Sanni (Long)\nDid not finish\n")
    expect shown.sheet_of("Sanni").ends_with("4  33-34     10:00      3:20  6:40")
  })
}

test "a runner with no punches has no table" with scenarios {
  with_tool(() => {
    expect run_command("--runner Aino", input: "A,start,31,finish\nAino,,,").stdout
      == "Aino (A)\nDid not finish\n"
  })
}
