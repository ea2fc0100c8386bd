// The lines of a sheet that say who the runner was with.
import server/scenarios { run_command }
import /src/main { printed, with_tool }

test "a sheet says who the runner was with" with scenarios {
  with_tool(() => {
    input = """
      Long,start,31,32,33,finish
      Aino,10:00,4:00,6:00,8:00,10:00
      Onni,10:02,2:05,4:05,6:05,9:00
      Eero,10:02,2:00,4:00,6:00,8:00
      """
    expect run_command("", input: input).stdout.lines().filter(line => line.starts_with("Together"))
      == [
        "Together on legs 2-3 with Onni",
        "Together on legs 2-4 with Eero",
        "Together on legs 1-3 with Eero",
        "Together on legs 2-3 with Aino",
        "Together on legs 1-3 with Onni",
        "Together on legs 2-4 with Aino",
      ]
  })
}

test "a companion is named once, even if two of their laps match" with scenarios {
  with_tool(() => {
    input = """
      One lap,start,31,32,31,finish
      Aino,10:00,1:05,1:10,1:15,5:00
      Two laps,start 2,31,32,31,32,31,finish
      Eero,10:00,1:00,1:05,1:10,1:15,1:20,9:00
      """
    expect run_command("--runner Aino", input: input).stdout.ends_with("legs 2-3 with Eero\n")
  })
}

test "namesakes are two companions" with scenarios {
  with_tool(() => {
    input = "A,start,31,finish\nAino,9:00,2:00,4:00\nEero,9:00,2:00,4:00\nEero,9:00,2:00,4:01"
    expect run_command("--runner Aino", input: input).stdout.ends_with("with Eero; Eero\n")
  })
}

test "a large pack is counted, and not listed in full" with scenarios {
  with_tool(() => {
    var input = "Relay,start,31,finish\n"
    for name in "G F E D C B A".words() { input.add("{name},23:00,2:00,4:00\n") }
    expect run_command("", input: input).stdout.ends_with("legs 1-2 with B; C; D; E and 2 others\n")
  })
}

test "company reaches 15 seconds across midnight, and ends at a missing punch" with scenarios {
  with_tool(() => {
    input = """
      Night,start,31,32,33,finish
      Aino,23:59:55,4:00,9:00,12:00,13:00
      Veikko,0:00:10,4:00,9:00,12:00,13:00
      Sanni,0:00:10,4:00,9:00,12:00,13:00
      Onni,0:00:10,4:00,9:00,12:00,13:00
      Lumi,0:00:10,4:00,9:00,12:00,13:00
      Helmi,0:00:10,4:00,9:00,12:00,13:00
      Eero,0:00:10,4:00,9:00,12:00,13:00
      Aamu,0:00:11,4:00,9:00,12:00,13:00
      Pekka,23:59:55,4:00,9:00,-,13:00
      """
    expect printed("--runner Aino", input) == """
      Aino (Night)
      Recorded 13:00 = clean run 13:00 + lost 0:00
      Pace: the same as a typical finisher's
      Leg  Controls   Time  Expected  Lost
        1  start-31   4:00      4:00
        2  31-32      5:00      5:00
        3  32-33      3:00      3:00
        4  33-finish  1:00      1:00
      Together on legs 1-2 with Pekka
      Together on legs 1-4 with Eero; Helmi; Lumi; Onni and 2 others
      """
  })
}
