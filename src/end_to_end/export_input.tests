// Results that come as an export.
import server/scenarios { CommandResult, run_command }
import /src/main { printed, with_tool }
import /src/sample_exports { class, export, outcome, person }
import ./races { exported_quintet, exported_trio }

test "an export is read from a file" with scenarios {
  with_tool(() => {
    additional =
      "<SplitTime status='Additional'><ControlCode>77</ControlCode><Time>333</Time></SplitTime>"
    onni = outcome("31=200.9 32=500.2 33=- 100=940.5", "980.9", "MissingPunch", additional)
    scenarios.write_file("race.xml", export([
      class(
        "H21",
        exported_trio() + [
          person("Onni Salo", onni),
          person("Sanni Laine", outcome("31=200 32=500 33=740 100=-", "800", "DidNotFinish")),
          person("Ilmari Koski", outcome("31=- 32=- 33=- 100=-", "", "DidNotStart")),
        ],
      ),
    ]))
    expect printed("--min-finishers 3 race.xml") == """
      Course H21   Recorded  Lost  Clean
      Aino Aho        13:04  0:00  13:04
      Eero Mäki       16:20  0:00  16:20
      Onni Salo       16:20  0:00  16:20  missing punch
      Helmi Oja       20:25  0:00  20:25
      Sanni Laine         -               did not finish

      Aino Aho (H21)
      Recorded 13:04 = clean run 13:04 + lost 0:00
      Pace: 20% less time per leg than a typical finisher
      Leg  Controls    Time  Expected  Lost
        1  start-31    2:40      2:40
        2  31-32       4:00      4:00
        3  32-33       3:12      3:12
        4  33-100      2:40      2:40
        5  100-finish  0:32      0:32

      Eero Mäki (H21)
      Recorded 16:20 = clean run 16:20 + lost 0:00
      Pace: the same as a typical finisher's
      Leg  Controls    Time  Expected  Lost
        1  start-31    3:20      3:20
        2  31-32       5:00      5:00
        3  32-33       4:00      4:00
        4  33-100      3:20      3:20
        5  100-finish  0:40      0:40

      Helmi Oja (H21)
      Recorded 20:25 = clean run 20:25 + lost 0:00
      Pace: 25% more time per leg than a typical finisher
      Leg  Controls    Time  Expected  Lost
        1  start-31    4:10      4:10
        2  31-32       6:15      6:15
        3  32-33       5:00      5:00
        4  33-100      4:10      4:10
        5  100-finish  0:50      0:50

      Onni Salo (H21)
      Recorded 16:20 = clean run 16:20 + lost 0:00
      Pace: the same as a typical finisher's
      Leg  Controls    Time  Expected  Lost
        1  start-31    3:20      3:20
        2  31-32       5:00      5:00
      3-4  32-100      7:20      7:20        no punch at 33
        5  100-finish  0:40      0:40

      Sanni Laine (H21)
      Did not finish
      Pace: the same as a typical finisher's
      Leg  Controls  Time  Expected  Lost
        1  start-31  3:20      3:20
        2  31-32     5:00      5:00
        3  32-33     4:00      4:00
      """
  })
}

test "an empty Time is a missing punch on the sheet" with scenarios {
  with_tool(() => {
    input = exported_quintet().replace("<Time>360</Time>", "<Time/>")
    expect printed(`--runner "Sanni Laine" --min-finishers 4`, input) == """
      Sanni Laine (Long)
      Recorded 15:48 = clean run 15:48 + lost 0:00
      Pace: 1% more time per leg than a typical finisher
      Leg  Controls   Time  Expected  Lost
        1  start-31   2:00      2:00
      2-3  31-33      7:00      7:00        no punch at 32
        4  33-34      6:00      6:00
        5  34-finish  0:48      0:48
      """
  })
}

test "bad times are set aside, and reported for just the sheets that are printed" with scenarios {
  with_tool(() => {
    input = export([
      class("H21", [
        person("Aino Aho", outcome("31=160 32=400 33=592 34=752 35=992 100=1152", "1184")),
        person("Eero Mäki", outcome("31=200 32=500 33=740 34=940 35=1240 100=1440", "1480")),
        person("Helmi Oja", outcome("31=250 32=625 33=925 34=1175 35=1550 100=1800", "1850")),
        person("Onni Salo", outcome("31=200 32=4100 33=740 34=940 35=1240 100=1440", "1480")),
        person("Onni Salo", outcome("31=200 32=500 33=740 34=100 35=1240 100=1440", "1480")),
        person("Onni Salo", outcome("31=200 32=800 33=740 34=940 35=1240 100=1440", "1480")),
        person("Onni Salo", outcome("31=-3400 32=500 33=740 34=940 35=1240 100=1440", "1480")),
      ]),
    ])
    result = run_command(`--min-finishers 3 --runner "Onni Salo"`, input: input)
    expect result.exit_code == 0
    expect result.stdout.trim_end() == """
      Onni Salo (H21)
      Recorded 24:40 = clean run 24:40 + lost 0:00
      Pace: the same as a typical finisher's
      Leg  Controls    Time  Expected  Lost
        1  start-31    3:20      3:20
      2-3  31-33       9:00      9:00        no punch at 32
        4  33-34       3:20      3:20
        5  34-35       5:00      5:00
        6  35-100      3:20      3:20
        7  100-finish  0:40      0:40

      Onni Salo (H21)
      Recorded 24:40 = clean run 24:40 + lost 0:00
      Pace: the same as a typical finisher's
      Leg  Controls    Time  Expected  Lost
        1  start-31    3:20      3:20
        2  31-32       5:00      5:00
        3  32-33       4:00      4:00
      4-5  33-35       8:20      8:20        no punch at 34
        6  35-100      3:20      3:20
        7  100-finish  0:40      0:40

      Onni Salo (H21)
      Recorded 24:40 = clean run 24:40 + lost 0:00
      Pace: the same as a typical finisher's
      Leg  Controls     Time  Expected  Lost
        1  start-31     3:20      3:20
      2-4  31-34       12:20     12:20        no punch at 32, 33
        5  34-35        5:00      5:00
        6  35-100       3:20      3:20
        7  100-finish   0:40      0:40

      Onni Salo (H21)
      Recorded 24:40 = clean run 24:40 + lost 0:00
      Pace: the same as a typical finisher's
      Leg  Controls    Time  Expected  Lost
      1-2  start-32    8:20      8:20        no punch at 31
        3  32-33       4:00      4:00
        4  33-34       3:20      3:20
        5  34-35       5:00      5:00
        6  35-100      3:20      3:20
        7  100-finish  0:40      0:40
      """
    expect result.stderr
      == [32, 34, 32, 33, 31]
        .map(code => {
          "minutes: Onni Salo (H21): the time at {code} can't be trusted, so it counts as a missing punch\n"
        })
        .join("")
    expect run_command("", input: input).stderr == result.stderr
    expect printed(`--runner "Aino Aho"`, input).starts_with("Aino Aho")
  })
}

test "a name can't add a line to a warning" with scenarios {
  with_tool(() => {
    input = export([class("H&#10;21", [person("Ai&#10;no", outcome("3&#10;1=-5", "60"))])])
    expect run_command("", input: input).stderr.lines().size == 1
  })
}

test "a bad export gives its line, and no report" with scenarios {
  with_tool(() => {
    whole = export([class("H21", exported_trio())])
    (input, message) = each(
      (
        whole.replace("<Time>500<", "<Time>8:20<"),
        `line 6: the Time, "8:20", isn't a number of seconds`,
      ),
      (whole.replace("ResultList", "StartList"), "line 2: expected a ResultList in IOF XML 3.0"),
      (
        whole.replace("</ClassResult>\n</ResultList>\n", ""),
        "line 8: the XML is malformed: the document ends too soon",
      ),
      (
        export([class("H21", exported_trio() + exported_trio())]),
        "line 8: this runner repeats the one on line 5",
      ),
      (export([]), "there are no runners"),
    )
    expect run_command("", input: input)
      == CommandResult { exit_code: 1, stderr: "minutes: {message}\n" }
  })
}
