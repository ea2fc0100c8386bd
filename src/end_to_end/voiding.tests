// --void: naming the legs, then what it does to the sheets, and then to the tables.
import server/scenarios { CommandResult, run_command }
import /src/main { Report, printed, report_of, with_tool }
import ./races { exported_quintet, quintet, race, trio, two_clubs }

test "a sheet takes off each void leg once, however it's named" with scenarios {
  with_tool(() => {
    args = `--void START-31 --void 34-finish --void start-31 --runner "Onni Nieminen"`
    expect printed(args, quintet) == """
      Onni Nieminen (Long)
      Recorded 19:07 = clean run 17:07 + lost 2:00
      Counted 16:05 = recorded 19:07 - void 3:02
      Pace: 9% more time per leg than a typical finisher
      Leg  Controls   Time  Expected  Lost
        1  start-31   2:10      2:10        void
        2  31-32      6:20      4:20  2:00
        3  32-33      3:15      3:15
        4  33-34      6:30      6:30
        5  34-finish  0:52      0:52        void
      """
  })
}

test "a leg that's on no runner's course is named as it was given" with scenarios {
  with_tool(() => {
    expect run_command("--void 33-32", input: quintet) == CommandResult {
      exit_code: 2,
      stderr: "minutes: no runner's course has the leg \"33-32\"\n",
    }

    input = "{quintet}\nUnused,start,50,finish"
    expect run_command("--void START-50 --void 32-33 --void 31-33 --void 31-33", input: input)
      == CommandResult {
        exit_code: 2,
        stderr: "minutes: no runner's course has the leg \"START-50\" or \"31-33\"\n",
      }
  })
}

test "a void leg may be on only the courses of runners who aren't printed" with scenarios {
  with_tool(() => {
    expect printed("--runner Aino --void 33-50", race) == printed("--runner Aino", race)
  })
}

test "a leg is void on every course that runs it in that direction" with scenarios {
  with_tool(() => {
    others = """
      Ilmari Salo,,2:30,7:30,11:15,-,-
      Short,start,33,32,finish
      Lumi Aalto,,3:20,8:50,13:20
      Kerttu Niemi,,4:10,5:50,10:50
      Easy,start,32,33,finish
      Otso Lahti,,3:20,5:00,10:00
      Vilma Ranta,,3:40,4:40,9:20
      """
    shown = report_of("--void 32-33", "{quintet}\n{others}")
    expect shown.tables.join("\n\n") == """
      Course Long    Recorded  Counted  Lost  Clean
      Aino Virtanen     17:40    10:40  4:30  13:10
      Eero Korhonen     14:29    11:44  0:00  14:29
      Sanni Laine       15:48    12:48  0:00  15:48
      Helmi Koski       18:26    14:56  0:00  18:26
      Onni Nieminen     19:07    15:52  2:00  17:07
      Ilmari Salo           -                        did not finish

      Course Short  Recorded  Counted  Lost  Clean
      Kerttu Niemi     10:50    10:50     ?      ?
      Lumi Aalto       13:20    13:20     ?      ?

      Course Easy  Recorded  Counted  Lost  Clean
      Otso Lahti      10:00     8:20     ?      ?
      Vilma Ranta      9:20     8:20     ?      ?
      """
    expect shown.sheets[..5] == report_of("--void 32-33", quintet).sheets
    expect shown.sheets[5..].join("\n\n") == """
      Ilmari Salo (Long)
      Did not finish
      Pace: 26% more time per leg than a typical finisher
      Leg  Controls  Time  Expected  Lost
        1  start-31  2:30      2:30
        2  31-32     5:00      5:00
        3  32-33     3:45      3:45        void

      Lumi Aalto (Short)
      Recorded 13:20, with no estimate for any split
      Leg  Controls   Time  Expected  Lost
        1  start-33   3:20         ?     ?  too few finishers
        2  33-32      5:30         ?     ?  too few finishers
        3  32-finish  4:30         ?     ?  too few finishers

      Kerttu Niemi (Short)
      Recorded 10:50, with no estimate for any split
      Leg  Controls   Time  Expected  Lost
        1  start-33   4:10         ?     ?  too few finishers
        2  33-32      1:40         ?     ?  too few finishers
        3  32-finish  5:00         ?     ?  too few finishers

      Otso Lahti (Easy)
      Recorded 10:00, with no estimate for any split
      Counted 8:20 = recorded 10:00 - void 1:40
      Leg  Controls   Time  Expected  Lost
        1  start-32   3:20         ?     ?  too few finishers
        2  32-33      1:40         ?     ?  void; too few splits to find a pace
        3  33-finish  5:00         ?     ?  too few finishers

      Vilma Ranta (Easy)
      Recorded 9:20, with no estimate for any split
      Counted 8:20 = recorded 9:20 - void 1:00
      Leg  Controls   Time  Expected  Lost
        1  start-32   3:40         ?     ?  too few finishers
        2  32-33      1:00         ?     ?  void; too few splits to find a pace
        3  33-finish  4:40         ?     ?  too few finishers
      """
  })
}

test "each sheet marks the void leg, and takes it off the recorded time" with scenarios {
  with_tool(() => {
    expect report_of("--void 32-33", quintet).sheets.join("\n\n") == """
      Aino Virtanen (Long)
      Recorded 17:40 = clean run 13:10 + lost 4:30
      Counted 10:40 = recorded 17:40 - void 7:00
      Pace: 16% less time per leg than a typical finisher
      Leg  Controls   Time  Expected  Lost
        1  start-31   1:40      1:40
        2  31-32      3:20      3:20
        3  32-33      7:00      2:30  4:30  void
        4  33-34      5:00      5:00
        5  34-finish  0:40      0:40

      Eero Korhonen (Long)
      Recorded 14:29 = clean run 14:29 + lost 0:00
      Counted 11:44 = recorded 14:29 - void 2:45
      Pace: 8% less time per leg than a typical finisher
      Leg  Controls   Time  Expected  Lost
        1  start-31   1:50      1:50
        2  31-32      3:40      3:40
        3  32-33      2:45      2:45        void
        4  33-34      5:30      5:30
        5  34-finish  0:44      0:44

      Sanni Laine (Long)
      Recorded 15:48 = clean run 15:48 + lost 0:00
      Counted 12:48 = recorded 15:48 - void 3:00
      Pace: 1% more time per leg than a typical finisher
      Leg  Controls   Time  Expected  Lost
        1  start-31   2:00      2:00
        2  31-32      4:00      4:00
        3  32-33      3:00      3:00        void
        4  33-34      6:00      6:00
        5  34-finish  0:48      0:48

      Onni Nieminen (Long)
      Recorded 19:07 = clean run 17:07 + lost 2:00
      Counted 15:52 = recorded 19:07 - void 3:15
      Pace: 9% more time per leg than a typical finisher
      Leg  Controls   Time  Expected  Lost
        1  start-31   2:10      2:10
        2  31-32      6:20      4:20  2:00
        3  32-33      3:15      3:15        void
        4  33-34      6:30      6:30
        5  34-finish  0:52      0:52

      Helmi Koski (Long)
      Recorded 18:26 = clean run 18:26 + lost 0:00
      Counted 14:56 = recorded 18:26 - void 3:30
      Pace: 17% more time per leg than a typical finisher
      Leg  Controls   Time  Expected  Lost
        1  start-31   2:20      2:20
        2  31-32      4:40      4:40
        3  32-33      3:30      3:30        void
        4  33-34      7:00      7:00
        5  34-finish  0:56      0:56
      """
  })
}

test "a void leg that's run twice comes off both times" with scenarios {
  with_tool(() => {
    input = """
      Loops,start,31,32,33,31,32,finish
      Aino Virtanen,,1:00,2:40,4:40,6:10,8:20,9:05
      """
    expect printed("--void 31-32", input) == """
      Course Loops   Recorded  Counted  Lost  Clean
      Aino Virtanen      9:05     5:15     ?      ?

      Aino Virtanen (Loops)
      Recorded 9:05, with no estimate for any split
      Counted 5:15 = recorded 9:05 - void 3:50
      Leg  Controls   Time  Expected  Lost
        1  start-31   1:00         ?     ?  too few finishers
        2  31-32      1:40         ?     ?  void; too few finishers
        3  32-33      2:00         ?     ?  too few finishers
        4  33-31      1:30         ?     ?  too few finishers
        5  31-32      2:10         ?     ?  void; too few finishers
        6  32-finish  0:45         ?     ?  too few finishers
      """
  })
}

test "a void leg with a missing punch is never given a time" with scenarios {
  with_tool(() => {
    input = "{trio}\nX,,3:20,-,12:20,15:40,16:20"
    expect printed("--min-finishers 3 --runner X --void {each("31-32", "32-33")}", input) == """
      X (A)
      Recorded 16:20 = clean run 16:20 + lost 0:00
      Counted time unknown: a void leg has a missing punch
      Pace: the same as a typical finisher's
      Leg  Controls    Time  Expected  Lost
        1  start-31    3:20      3:20
      2-3  31-33       9:00      9:00        void in part; no punch at 32
        4  33-100      3:20      3:20
        5  100-finish  0:40      0:40
      """

    both = printed("--min-finishers 3 --runner X --void 31-32 --void 32-33", input).lines()
    expect both[2] == "Counted 7:20 = recorded 16:20 - void 9:00"
    expect both[6] == "2-3  31-33       9:00      9:00        void; no punch at 32"
  })
}

test "counted times need no estimates, nor a punch between two void legs" with scenarios {
  with_tool(() => {
    input = """
      A,start,31,32,33,finish
      Aino,,-,4:00,7:00,8:00
      Eero,,2:00,-,9:00,10:30
      Onni,,2:30,5:00,8:00,9:30
      """
    expect printed("--void 31-32 --void 32-33", input) == """
      Course A  Recorded  Counted  Lost  Clean
      Eero         10:30     3:30     ?      ?  missing punch
      Onni          9:30     4:00     ?      ?
      Aino          8:00        ?     ?      ?  missing punch

      Aino (A)
      Recorded 8:00, with no estimate for any split
      Counted time unknown: a void leg has a missing punch
      Leg  Controls   Time  Expected  Lost
      1-2  start-32   4:00         ?     ?  void in part; no punch at 31; too few finishers
        3  32-33      3:00         ?     ?  void; too few finishers
        4  33-finish  1:00         ?     ?  too few finishers

      Eero (A)
      Recorded 10:30, with no estimate for any split
      Counted 3:30 = recorded 10:30 - void 7:00
      Leg  Controls   Time  Expected  Lost
        1  start-31   2:00         ?     ?  too few finishers
      2-3  31-33      7:00         ?     ?  void; no punch at 32; too few finishers
        4  33-finish  1:30         ?     ?  too few finishers

      Onni (A)
      Recorded 9:30, with no estimate for any split
      Counted 4:00 = recorded 9:30 - void 5:30
      Leg  Controls   Time  Expected  Lost
        1  start-31   2:30         ?     ?  too few finishers
        2  31-32      2:30         ?     ?  void; too few finishers
        3  32-33      3:00         ?     ?  void; too few finishers
        4  33-finish  1:30         ?     ?  too few finishers
      """
  })
}

test "a time that was set aside isn't used for a void leg" with scenarios {
  with_tool(() => {
    input = exported_quintet().replace("<Time>360</Time>", "<Time>9999</Time>")
    result = run_command(`--void 32-33 --runner "Sanni Laine"`, input: input)
    expect result.exit_code == 0 and result.stderr.contains("the time at 32 can't be trusted")
    expect result.stdout.lines()[2] == "Counted time unknown: a void leg has a missing punch"
  })
}

// Returns the lines of a report's sheets, without what --void adds to them.
fn sheets_but_for_voids(shown: Report) -> List<Text> {
  shown.sheets
    .flat_map(sheet => sheet.lines())
    .filter(line => not line.starts_with("Counted"))
    .map(line => line.replace("void in part; ", "").replace("void; ", "").replace("void", ""))
    .map(line => "{line.trim_end()}")
}

test "voiding a leg changes nothing else on a sheet" with scenarios {
  with_tool(() => {
    leg = each("start-31", "31-32", "32-33", "33-100", "100-finish")
    expect sheets_but_for_voids(report_of("--min-finishers 3 --void {leg}", two_clubs()))
      == sheets_but_for_voids(report_of("--min-finishers 3", two_clubs()))
  })
}

test "the table is in order of counted time" with scenarios {
  with_tool(() => {
    expect report_of("--void 32-33", quintet).tables.join("\n\n") == """
      Course Long    Recorded  Counted  Lost  Clean
      Aino Virtanen     17:40    10:40  4:30  13:10
      Eero Korhonen     14:29    11:44  0:00  14:29
      Sanni Laine       15:48    12:48  0:00  15:48
      Helmi Koski       18:26    14:56  0:00  18:26
      Onni Nieminen     19:07    15:52  2:00  17:07
      """
  })
}

test "an unknown counted time follows the known ones, in its own part of the table" with scenarios {
  with_tool(() => {
    input = """
      {trio}
      Gave up,,3:20,-,12:20,-,-
      Cut to 33,,3:20,-,5:00,8:20,9:00
      Cut home,,3:20,8:20,12:20,-,14:59
      Missed 31,,-,8:20,12:20,15:40,16:20
      Missed 32,,2:40,-,9:52,12:32,13:04
      Missed 33,,3:20,8:20,-,15:40,16:20
      """
    expect report_of("--min-finishers 3 --void 31-32", input).tables[0] == """
      Course A   Recorded  Counted  Lost  Clean
      A1            13:04     9:04  0:00  13:04
      A2            16:20    11:20  0:00  16:20
      Missed 33     16:20    11:20  0:00  16:20  missing punch
      A3            20:25    14:10  0:00  20:25
      Missed 32     13:04        ?  0:00  13:04  missing punch
      Missed 31     16:20        ?  0:00  16:20  missing punch
      Cut home      14:59     9:59               skipped controls
      Cut to 33      9:00        ?               skipped controls
      Gave up           -                        did not finish
      """
  })
}

test "a club's table has counted times, and a disqualified finisher still follows" with scenarios {
  with_tool(() => {
    expect printed("--void 31-32 --void 32-33 --club kr", exported_quintet()) == """
      Course Long    Recorded  Counted  Lost  Clean
      Aino Virtanen     17:40     7:20  4:30  13:10
      Sanni Laine       15:48     8:48  0:00  15:48
      Onni Nieminen     19:07     9:32  2:00  17:07
      Eero Korhonen     14:29     8:04  0:00  14:29  disqualified

      Aino Virtanen (Long)
      Recorded 17:40 = clean run 13:10 + lost 4:30
      Counted 7:20 = recorded 17:40 - void 10:20
      Pace: 16% less time per leg than a typical finisher
      Leg  Controls   Time  Expected  Lost
        1  start-31   1:40      1:40
        2  31-32      3:20      3:20        void
        3  32-33      7:00      2:30  4:30  void
        4  33-34      5:00      5:00
        5  34-finish  0:40      0:40

      Eero Korhonen (Long)
      Recorded 14:29 = clean run 14:29 + lost 0:00
      Counted 8:04 = recorded 14:29 - void 6:25
      Pace: 8% less time per leg than a typical finisher
      Leg  Controls   Time  Expected  Lost
        1  start-31   1:50      1:50
        2  31-32      3:40      3:40        void
        3  32-33      2:45      2:45        void
        4  33-34      5:30      5:30
        5  34-finish  0:44      0:44

      Sanni Laine (Long)
      Recorded 15:48 = clean run 15:48 + lost 0:00
      Counted 8:48 = recorded 15:48 - void 7:00
      Pace: 1% more time per leg than a typical finisher
      Leg  Controls   Time  Expected  Lost
        1  start-31   2:00      2:00
        2  31-32      4:00      4:00        void
        3  32-33      3:00      3:00        void
        4  33-34      6:00      6:00
        5  34-finish  0:48      0:48

      Onni Nieminen (Long)
      Recorded 19:07 = clean run 17:07 + lost 2:00
      Counted 9:32 = recorded 19:07 - void 9:35
      Pace: 9% more time per leg than a typical finisher
      Leg  Controls   Time  Expected  Lost
        1  start-31   2:10      2:10
        2  31-32      6:20      4:20  2:00  void
        3  32-33      3:15      3:15        void
        4  33-34      6:30      6:30
        5  34-finish  0:52      0:52
      """
  })
}
