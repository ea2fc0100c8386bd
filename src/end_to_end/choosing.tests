// Choosing whose rows and sheets to print, with --runner and --club.
import server/scenarios { CommandResult, run_command }
import /src/main { printed, report_of, with_tool }
import /src/sample_exports { class, club, export, outcome, person, start_time, team }
import ./races { exported_trio, pyrinto, quick, race, rasti, slow, two_clubs, typical }

test "one runner's sheet still uses everyone's times" with scenarios {
  with_tool(() => {
    sheet = report_of("--min-finishers 4 race.csv").sheet_of("Aino")
    expect run_command("--min-finishers 4 --runner aino race.csv").stdout == sheet + "\n"
    expect run_command("--runner Ain race.csv")
      == CommandResult { exit_code: 2, stderr: "minutes: there's no runner named \"Ain\"\n" }
  })
}

test "namesakes each get a sheet" with scenarios {
  with_tool(() => {
    result = run_command("--runner MÄKI", input: "A,start,finish\nMäki,,9:00\nMäki,,8:00")
    expect result.stdout.count("Mäki (A)") == 2
  })
}

test "a club gets only its own rows and sheets, which still name other clubs' runners"
    with scenarios {
  with_tool(() => {
    expect printed("--min-finishers 3 --club {each("kr", `" KALEVAN rasti"`)}", two_clubs()) == """
      Course H21   Recorded  Lost  Clean
      Sanni Laine     18:20  2:00  16:20
      Onni Salo       13:04  0:00  13:04  disqualified; missing punch
      Lumi Koski      14:59               skipped controls

      Onni Salo (H21)
      Recorded 13:04 = clean run 13:04 + lost 0:00
      Pace: 20% less time per leg than a typical finisher
      Leg  Controls    Time  Expected  Lost
        1  start-31    2:40      2:40
        2  31-32       4:00      4:00
      3-4  32-100      5:52      5:52        no punch at 33
        5  100-finish  0:32      0:32

      Sanni Laine (H21)
      Recorded 18:20 = clean run 16:20 + lost 2:00
      Pace: the same as a typical finisher's
      Leg  Controls    Time  Expected  Lost
        1  start-31    3:20      3:20
        2  31-32       5:00      5:00
        3  32-33       6:00      4:00  2:00
        4  33-100      3:20      3:20
        5  100-finish  0:40      0:40
      Together on legs 1-2 with Eero Mäki

      Lumi Koski (H21)
      Recorded 14:59, with no clean time: skipped controls
      Pace: the same as a typical finisher's
      Leg  Controls   Time  Expected  Lost
        1  start-31   3:20      3:20
        2  31-32      5:00      5:00
        3  32-33      4:00      4:00
      4-5  33-finish  2:39      4:00        no punch at 100
      """
  })
}

test "a sheet is the same with or without --club" with scenarios {
  with_tool(() => {
    everyone = report_of("", two_clubs()).sheets
    by_club = ["tp", "kr"].flat_map(name => report_of("--club {name}", two_clubs()).sheets)
    expect everyone.size == 7 and everyone.sorted() == by_club.sorted()
    expect printed(`--club kr --runner "sanni laine"`, two_clubs()) == everyone[4]
  })
}

fn relay_runner(name: Str, leg: Int, start: Str, splits: Str, finish: Int, overall: Int) -> Text {
  total = "<OverallResult><Time>{overall}</Time><Status>OK</Status></OverallResult>"
  person(name, outcome(splits, "{finish}", extra: "<Leg>{leg}</Leg>{start_time(start)}{total}"))
}

test "a relay's runners are in their team's club" with scenarios {
  with_tool(() => {
    first = [
      relay_runner("Aino Aho", 1, "14:00:00", quick, 784, 784),
      relay_runner("Eero Mäki", 2, "14:13:04", quick, 784, 1568),
    ]
    second = [
      relay_runner("Helmi Oja", 1, "14:00:00", slow, 1225, 1225),
      relay_runner("Onni Salo", 2, "14:20:25", slow, 1225, 2450),
    ]
    third = [
      relay_runner("Sanni Laine", 1, "14:00:00", typical, 980, 980),
      relay_runner("", 2, "14:16:20", "31=200 42=560 33=760 100=960", 1000, 1980),
    ]
    teams = [
      team(first, pyrinto),
      team(second, pyrinto),
      team(third, club("Rasti &amp; Polku", "RP")),
    ]
    expect printed(`--min-finishers 3 --club "rasti & polku"`, export([class("Venla", teams)]))
      == """
        Course Venla leg 1  Recorded  Lost  Clean
        Sanni Laine            16:20  0:00  16:20

        Course Venla leg 2  Recorded  Lost  Clean
        Unknown                16:40  0:00  16:40  no estimate for 2 splits

        Sanni Laine (Venla leg 1)
        Recorded 16:20 = clean run 16:20 + lost 0:00
        Pace: the same as a typical finisher's
        Leg  Controls    Time  Expected  Lost
          1  start-31    3:20      3:20
          2  31-32       5:00      5:00
          3  32-33       4:00      4:00
          4  33-100      3:20      3:20
          5  100-finish  0:40      0:40

        Unknown (Venla leg 2)
        Recorded 16:40 = clean run 16:40 + lost 0:00, with no estimate for 2 splits
        Pace: the same as a typical finisher's
        Leg  Controls    Time  Expected  Lost
          1  start-31    3:20      3:20
          2  31-42       6:00         ?     ?  too few finishers
          3  42-33       3:20         ?     ?  too few finishers
          4  33-100      3:20      3:20
          5  100-finish  0:40      0:40
        """
  })
}

test "a club's tables keep the whole race's order, and it gets only its own warnings"
    with scenarios {
  with_tool(() => {
    input = export([
      class("A", [person("Aino", pyrinto + outcome("31=-5", "60"))]),
      class("B", [person("Eero", rasti + outcome("31=-5", "60"))]),
      class("A", [person("Onni", rasti + outcome("31=30", "60"))]),
    ])
    result = run_command("--club KR", input: input)
    expect result.stdout.lines().filter(line => line.starts_with("Course")).map(line => line[..8])
      == ["Course A", "Course B"]
    expect result.stderr.lines().size == 1 and result.stderr.contains("Eero")
  })
}

test "a club that nobody matches is named" with scenarios {
  with_tool(() => {
    input = export([
      class("H21", exported_trio() + [person("Onni Salo", rasti + outcome(typical, "980"))]),
    ])
    expect run_command(`--club "Kalevan Rasti" --runner "Aino Aho"`, input: input)
      == CommandResult {
        exit_code: 2,
        stderr: "minutes: there's no runner named \"Aino Aho\" in the club \"Kalevan Rasti\"\n",
      }

    expect run_command("--club Kalevan", input: each(input[..], race)) == CommandResult {
      exit_code: 2,
      stderr: "minutes: there's no runner in the club \"Kalevan\"\n",
    }
  })
}
