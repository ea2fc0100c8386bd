// A course's table: its rows, their remarks and their order. voiding.tests has the order
// with --void.
import server/scenarios { run_command }
import /src/main { printed, report_of, with_tool }
import /src/sample_exports { class, export, outcome, person }
import ./races { exported_trio, five, trio }

test "the report opens with a table for each course" with scenarios {
  with_tool(() => {
    shown = report_of("--min-finishers 4 race.csv")
    expect shown.tables[0] == """
      Course Long  Recorded  Lost  Clean
      Eero            12:00  0:00  12:00
      Onni            15:00  0:00  15:00
      Veikko          16:00  0:00  16:00  missing punch
      Aino            17:00  2:00  15:00
      Helmi           18:45  0:00  18:45
      Ilmari          20:00     ?      ?  missing punch
      Sanni               -               did not finish
      """
    expect shown.tables[1].starts_with("Course Short")
    expect shown.tables[1].ends_with("12:00  0:30  11:30  no estimate for 2 splits")
  })
}

test "a finisher who skipped controls has no clean time, and follows the others" with scenarios {
  with_tool(() => {
    input = "{trio}\nY,,3:20,8:20,12:20,-,-\nX,,3:20,8:20,12:20,-,14:59\n"
    expect run_command("--min-finishers 3", input: input).stdout.trim_end() == """
      Course A  Recorded  Lost  Clean
      A1           13:04  0:00  13:04
      A2           16:20  0:00  16:20
      A3           20:25  0:00  20:25
      X            14:59               skipped controls
      Y                -               did not finish

      A1 (A)
      Recorded 13:04 = clean run 13:04 + lost 0:00
      Pace: 20% less time per leg than a typical finisher
      Leg  Controls    Time  Expected  Lost
        1  start-31    2:40      2:40
        2  31-32       4:00      4:00
        3  32-33       3:12      3:12
        4  33-100      2:40      2:40
        5  100-finish  0:32      0:32

      A2 (A)
      Recorded 16:20 = clean run 16:20 + lost 0:00
      Pace: the same as a typical finisher's
      Leg  Controls    Time  Expected  Lost
        1  start-31    3:20      3:20
        2  31-32       5:00      5:00
        3  32-33       4:00      4:00
        4  33-100      3:20      3:20
        5  100-finish  0:40      0:40

      A3 (A)
      Recorded 20:25 = clean run 20:25 + lost 0:00
      Pace: 25% more time per leg than a typical finisher
      Leg  Controls    Time  Expected  Lost
        1  start-31    4:10      4:10
        2  31-32       6:15      6:15
        3  32-33       5:00      5:00
        4  33-100      4:10      4:10
        5  100-finish  0:50      0:50

      Y (A)
      Did not finish
      Pace: the same as a typical finisher's
      Leg  Controls  Time  Expected  Lost
        1  start-31  3:20      3:20
        2  31-32     5:00      5:00
        3  32-33     4:00      4:00

      X (A)
      Recorded 14:59, with no clean time: skipped controls
      Pace: the same as a typical finisher's
      Leg  Controls   Time  Expected  Lost
        1  start-31   3:20      3:20
        2  31-32      5:00      5:00
        3  32-33      4:00      4:00
      4-5  33-finish  2:39      4:00        no punch at 100
      """
  })
}

test "a disqualified finisher is marked, and is ordered with those who skipped controls"
    with scenarios {
  with_tool(() => {
    input = export([
      class(
        "H21",
        [
          person("V", outcome("31=200 32=500 33=- 100=-", "", "Disqualified")),
          person("W", outcome("31=200 32=500 33=740 100=-", "898", "Disqualified")),
          person("X", outcome("31=200 32=500 33=740 100=-", "899")),
          person("Y", outcome("31=- 32=- 33=- 100=-", "900", "Disqualified")),
          person("Z", outcome("31=160 32=400 33=652 100=812", "844", "Disqualified")),
        ] + exported_trio(),
      ),
    ])
    shown = report_of("--min-finishers 3", input)
    expect shown.tables.size == 1
    expect shown.tables[0] == """
      Course H21  Recorded  Lost  Clean
      Aino Aho       13:04  0:00  13:04
      Eero Mäki      16:20  0:00  16:20
      Helmi Oja      20:25  0:00  20:25
      Z              14:04  1:00  13:04  disqualified
      W              14:58               disqualified; skipped controls
      X              14:59               skipped controls
      Y              15:00     ?      ?  disqualified; missing punch
      V                  -               did not finish
      """
    expect shown.sheets
      == report_of("--min-finishers 3", input.replace("Disqualified", "OK")).sheets
  })
}

test "someone who gave up and walked to the finish doesn't head the table" with scenarios {
  with_tool(() => {
    input = """
      Long,start,31,32,33,34,100,finish
      {five("L#,,3:00,8:00,12:00,18:00,20:00,20:30")}
      Pekka,,3:00,8:00,-,-,-,15:00
      Cutter,,3:00,8:00,12:00,-,14:00,14:30
      Ilmari,,3:00,8:00,12:00,-,-,-
      """
    clean_sheet = """
      L# (Long)
      Recorded 20:30 = clean run 20:30 + lost 0:00
      Pace: the same as a typical finisher's
      Leg  Controls    Time  Expected  Lost
        1  start-31    3:00      3:00
        2  31-32       5:00      5:00
        3  32-33       4:00      4:00
        4  33-34       6:00      6:00
        5  34-100      2:00      2:00
        6  100-finish  0:30      0:30
      """
    expect printed("", input) == """
      Course Long  Recorded  Lost  Clean
      {five("L#              20:30  0:00  20:30")}
      Cutter          14:30               skipped controls
      Pekka           15:00     ?      ?  missing punch
      Ilmari              -               did not finish

      {five(clean_sheet, "\n\n")}

      Pekka (Long)
      Recorded 15:00, with no estimate for any split
      Leg  Controls   Time  Expected  Lost
        1  start-31   3:00         ?     ?  too few splits to find a pace
        2  31-32      5:00         ?     ?  too few splits to find a pace
      3-6  32-finish  7:00         ?     ?  no punch at 33, 34, 100; too few splits to find a pace

      Cutter (Long)
      Recorded 14:30, with no clean time: skipped controls
      Pace: the same as a typical finisher's
      Leg  Controls    Time  Expected  Lost
        1  start-31    3:00      3:00
        2  31-32       5:00      5:00
        3  32-33       4:00      4:00
      4-5  33-100      2:00      8:00        no punch at 34
        6  100-finish  0:30      0:30

      Ilmari (Long)
      Did not finish
      Pace: the same as a typical finisher's
      Leg  Controls  Time  Expected  Lost
        1  start-31  3:00      3:00
        2  31-32     5:00      5:00
        3  32-33     4:00      4:00
      """
  })
}

test "with no estimates, one missed control keeps a place, and two in a row don't" with scenarios {
  with_tool(() => {
    input = """
      Easy,start,31,32,33,34,finish
      Pekka,,2:00,-,-,5:00,6:00
      Aino,,2:30,5:00,8:00,11:00,12:00
      Eero,,2:00,-,7:00,-,10:00
      Sanni,,2:10,4:30,-,10:00,11:00
      Onni,,-,-,-,-,4:00
      """
    expect printed("", input) == """
      Course Easy  Recorded  Lost  Clean
      Eero            10:00     ?      ?  missing punch
      Sanni           11:00     ?      ?  missing punch
      Aino            12:00     ?      ?
      Onni             4:00     ?      ?  missing punch
      Pekka            6:00     ?      ?  missing punch

      Pekka (Easy)
      Recorded 6:00, with no estimate for any split
      Leg  Controls   Time  Expected  Lost
        1  start-31   2:00         ?     ?  too few finishers
      2-4  31-34      3:00         ?     ?  no punch at 32, 33; too few finishers
        5  34-finish  1:00         ?     ?  too few finishers

      Aino (Easy)
      Recorded 12:00, with no estimate for any split
      Leg  Controls   Time  Expected  Lost
        1  start-31   2:30         ?     ?  too few finishers
        2  31-32      2:30         ?     ?  too few finishers
        3  32-33      3:00         ?     ?  too few finishers
        4  33-34      3:00         ?     ?  too few finishers
        5  34-finish  1:00         ?     ?  too few finishers

      Eero (Easy)
      Recorded 10:00, with no estimate for any split
      Leg  Controls   Time  Expected  Lost
        1  start-31   2:00         ?     ?  too few finishers
      2-3  31-33      5:00         ?     ?  no punch at 32; too few finishers
      4-5  33-finish  3:00         ?     ?  no punch at 34; too few finishers

      Sanni (Easy)
      Recorded 11:00, with no estimate for any split
      Leg  Controls   Time  Expected  Lost
        1  start-31   2:10         ?     ?  too few finishers
        2  31-32      2:20         ?     ?  too few finishers
      3-4  32-34      5:30         ?     ?  no punch at 33; too few finishers
        5  34-finish  1:00         ?     ?  too few finishers

      Onni (Easy)
      Recorded 4:00, with no estimate for any split
      Leg  Controls      Time  Expected  Lost
      1-5  start-finish  4:00         ?     ?  no punch at 31, 32, 33, 34; too few finishers
      """
  })
}
