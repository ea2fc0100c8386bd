// Results that come as a CSV.
import server/scenarios { CommandResult, run_command }
import /src/main { printed, with_tool }
import ./races { five, trio }

// Aino's mistakes are the smallest that count: 15 seconds on leg 1, and 15% on leg 3.
test "a Finnish spreadsheet has semicolons, dots, padding and commas in its names" with scenarios {
  with_tool(() => {
    input = "A 5,2 km;Start;31;32;33;34;35;100;Finish;;\r\n;;;;;;;;;;\r\n"
      + five("R#;;1.00;2.00;7.00;12.00;16.00;20.00;21.00;;\r\n", "")
      + "Mäki, Aino;; 1.15 ;2.15;8.00;13.00;17.00;21.00;22.00;;\r\n"
    expect printed(`--runner "MÄKI, AINO"`, input) == """
      Mäki, Aino (A 5,2 km)
      Recorded 22:00 = clean run 21:00 + lost 1:00
      Pace: the same as a typical finisher's
      Leg  Controls    Time  Expected  Lost
        1  start-31    1:15      1:00  0:15
        2  31-32       1:00      1:00
        3  32-33       5:45      5:00  0:45
        4  33-34       5:00      5:00
        5  34-35       4:00      4:00
        6  35-100      4:00      4:00
        7  100-finish  1:00      1:00
      """
  })
}

test "a file may have tabs, several dashes and times of over an hour" with scenarios {
  with_tool(() => {
    input = """
      Ultra\tstart\t31\t32\t33\tfinish
      Aino\t\t---\t40:00\t75:00\t1:20:00
      R1\t\t20:00\t40:00\t1:15:00\t1:20:00
      R2\t\t20:00\t40:00\t1:15:00\t1:20:00
      R3\t\t20:00\t40:00\t1:15:00\t1:20:00
      R4\t\t20:00\t40:00\t1:15:00\t1:20:00
      """
    expect printed("--runner Aino", input) == """
      Aino (Ultra)
      Recorded 1:20:00, with no estimate for any split
      Leg  Controls    Time  Expected  Lost
      1-2  start-32   40:00         ?     ?  no punch at 31; too few finishers
        3  32-33      35:00         ?     ?  too few usable times
        4  33-finish   5:00         ?     ?  too few usable times
      """
  })
}

test "a time of zero is a missing punch" with scenarios {
  with_tool(() => {
    input = """
      {trio}
      X,,0:00,8:20,12:20,15:40,16:20
      X,,3:20,8:20,0:00,15:40,16:20
      """
    expect printed("--min-finishers 3 --runner X", input) == """
      X (A)
      Recorded 16:20 = clean run 16:20 + lost 0:00
      Pace: the same as a typical finisher's
      Leg  Controls    Time  Expected  Lost
      1-2  start-32    8:20      8:20        no punch at 31
        3  32-33       4:00      4:00
        4  33-100      3:20      3:20
        5  100-finish  0:40      0:40

      X (A)
      Recorded 16:20 = clean run 16:20 + lost 0:00
      Pace: the same as a typical finisher's
      Leg  Controls    Time  Expected  Lost
        1  start-31    3:20      3:20
        2  31-32       5:00      5:00
      3-4  32-100      7:20      7:20        no punch at 33
        5  100-finish  0:40      0:40
      """
  })
}

test "a repeated time is a missing punch, except at the finish" with scenarios {
  with_tool(() => {
    input = """
      {trio}
      X,,3:20,3:20,12:20,15:40,16:20
      X,,3:20,8:20,12:20,15:40,15:40
      X,,3:20,8:20,12:20,0:00,0:00
      """
    expect printed("--min-finishers 3 --runner X", input) == """
      X (A)
      Recorded 16:20 = clean run 16:20 + lost 0:00
      Pace: the same as a typical finisher's
      Leg  Controls    Time  Expected  Lost
        1  start-31    3:20      3:20
      2-3  31-33       9:00      9:00        no punch at 32
        4  33-100      3:20      3:20
        5  100-finish  0:40      0:40

      X (A)
      Recorded 15:40 = clean run 15:40 + lost 0:00
      Pace: the same as a typical finisher's
      Leg  Controls    Time  Expected  Lost
        1  start-31    3:20      3:20
        2  31-32       5:00      5:00
        3  32-33       4:00      4:00
        4  33-100      3:20      3:20
        5  100-finish  0:00      0:40

      X (A)
      Did not finish
      Pace: the same as a typical finisher's
      Leg  Controls  Time  Expected  Lost
        1  start-31  3:20      3:20
        2  31-32     5:00      5:00
        3  32-33     4:00      4:00
      """
  })
}

test "a time that goes backward is refused, and blank lines count toward its line" with scenarios {
  with_tool(() => {
    input = """
      A,start,31,32,33,finish
      Aino,,2:00,5:00,8:00,9:00

      Eero,,2:10,5:00,2:10,9:45
      """
    expect run_command("", input: input) == CommandResult {
      exit_code: 1,
      stderr: "minutes: line 4: the time at 33 is earlier than the one before it"
        + " (times count from the start)\n",
    }
  })
}

test "a time that a spreadsheet turned into 24:33:00 is refused" with scenarios {
  with_tool(() => {
    expect run_command("", input: "{trio}\nX,,5:00,12:30,18:30,23:30,24:33:00\n") == CommandResult {
      exit_code: 1,
      stderr: "minutes: line 5: the time at finish, \"24:33:00\", is 24 hours or more"
        + " (a spreadsheet may have changed it)\n",
    }
  })
}

test "a row that's pasted in twice is refused, with both of its lines" with scenarios {
  with_tool(() => {
    input = "{trio}\nA,start,31,32,33,100,finish\na2,,3.20,8.20,12.20,15.40,0:16:20\n"
    expect run_command("", input: input) == CommandResult {
      exit_code: 1,
      stderr: "minutes: line 6: this row repeats the one on line 3\n",
    }
  })
}

test "two copies of an Excel CSV are refused, though each has a byte-order mark" with scenarios {
  with_tool(() => {
    file = """
      \u{feff}Short,start,31,32,41,35,36,100,finish
      Lumi Koskinen,18:21,4:20,11:38,17:02,21:15,27:44,30:36,31:18
      Väinö Järvinen,18:23,6:55,13:49,18:51,22:58,29:02,31:45,32:25
      Kerttu Lehtonen,18:25,4:49,12:55,19:03,23:40,34:12,37:24,38:11
      """
    expect run_command("", input: "{file}\n{file}\n") == CommandResult {
      exit_code: 1,
      stderr: "minutes: line 6: this row repeats the one on line 2\n",
    }
  })
}

test "a byte-order mark may come before a quote or a runner's name" with scenarios {
  with_tool(() => {
    input = "\u{feff}Short,start,31,32,finish\r\nLumi,,4:20,11:38,12:20\r\n"
      + "\u{feff}\"Short\",start,31,32,finish\r\n\u{feff}Kerttu,,4:00,10:55,11:40\r\n"
    expect printed("", input) == """
      Course Short  Recorded  Lost  Clean
      Kerttu           11:40     ?      ?
      Lumi             12:20     ?      ?

      Lumi (Short)
      Recorded 12:20, with no estimate for any split
      Leg  Controls   Time  Expected  Lost
        1  start-31   4:20         ?     ?  too few finishers
        2  31-32      7:18         ?     ?  too few finishers
        3  32-finish  0:42         ?     ?  too few finishers

      Kerttu (Short)
      Recorded 11:40, with no estimate for any split
      Leg  Controls   Time  Expected  Lost
        1  start-31   4:00         ?     ?  too few finishers
        2  31-32      6:55         ?     ?  too few finishers
        3  32-finish  0:45         ?     ?  too few finishers
      """
  })
}
