// These go through results.parse, which tells an export from a CSV and refuses repeats.
import ./results { BadLine }
import ./sample_exports { class, club, export, outcome, person, start_time, team }

// The runner is on line 5.
fn solo(rest: Str) -> Text { export([class("H21", [person("Aino Aho", rest)])]) }

fn run_of(rest: Str) -> Run { results.parse(solo(rest))[0] }

fn refusal(file: Str) -> (Size, Problem)? {
  _ = results.parse(file) catch e {
    :bad_export(problem) = e.problem else panic("it wasn't refused as an export")
    return (e.line, problem)
  }

  none
}

test "each runner has their class's name, and their own controls" {
  all = results.parse(export([
    class("H21", [
      person("Aino Aho", outcome("31=130 3A=300", "585", extra: start_time("10:00:05"))),
      person("Eero Mäki", outcome("32=180", "420")),
    ]),
    class(" D21 ", [person("Helmi Oja", outcome("", "500"))]),
  ]))
  expect all == results.parse("""
    H21,start,31,3a,finish
    Aino Aho,10:00:05,2:10,5:00,9:45
    H21,start,32,finish
    Eero Mäki,,3:00,7:00
    D21,start,finish
    Helmi Oja,,8:20
    """)
}

test "a relay runner's course is named for their leg, and their times are their own" {
  overall = "<OverallResult><Time>1568</Time><Status>DidNotFinish</Status></OverallResult>"
  all = results.parse(export([
    class("Jukola", [
      team([
        person("Aino Aho", outcome("31=130", "585", extra: "<Leg>2</Leg>{overall}")),
        person("Eero Mäki", outcome("31=-", "", "DidNotStart", "<Leg>3</Leg>")),
        person("Helmi Oja", outcome("32=180", "420", extra: each("", "<Leg/>"))),
      ]),
      person("Onni Salo", outcome("", "500", extra: "<Leg>1</Leg>")),
    ]),
  ]))
  expect all == results.parse("""
    Jukola leg 2,start,31,finish
    Aino Aho,,2:10,9:45
    Jukola,start,32,finish
    Helmi Oja,,3:00,7:00
    Jukola,start,finish
    Onni Salo,,8:20
    """)
}

test "a relay runner has their own club, or else their team's" {
  ran = outcome("", "")
  nested = "<Organisation><Name>Own</Name><ParentOrganisation><Name>X</Name></ParentOrganisation></Organisation>"
  members = [person("A", nested + ran), person("B", ran), person("C", club("", " ") + ran)]
  all = results.parse(export([
    class("Jukola", [
      team(members, club("One", "1") + club("Two", "")),
      team([person("D", ran)]),
      person("E", ran),
    ]),
  ]))
  expect all.map(run => run.details.club_names.join(" "))
    == ["Own", "One 1 Two", "One 1 Two", "", ""]
}

// Few codes and short legs give repeated controls, times of zero, repeated times and repeated
// runners.
type Few = Int where 0 <= it <= 2
data Sketch { number: Few, leg: Few, start: TimeOfDay?, legs: List<(Few, Few?)>, run_in: Few? }

// Returns the runner as a team in an export, and as a heading and a row in a CSV.
fn Sketch.written(self) -> (Text, Text) {
  var splits = "", codes = "", cells = "", elapsed = 0
  for (code, seconds) in @legs {
    elapsed += seconds else 0
    splits.add(if seconds is none { "{code}A=- " } else { "{code}A={elapsed}.5 " })
    codes.add("{code}A,")
    cells.add(if seconds is none { "-," } else { "{times.format(elapsed)}," })
  }

  finish = @run_in.map(seconds => elapsed + seconds)
  clock =
    @start.map(start => "{start / 3600}:{times.format(3600 + start % 3600)[2..]}".pad_start(8, '0'))
  extra = "<Leg>{@leg}</Leg>{clock.map(text => start_time(text)) else ""}"
  ran = outcome(splits, finish.map(seconds => "{seconds}") else "", extra: extra)
  row =
    "Aino {@number},{clock else ""},{cells}{finish.map(seconds => times.format(seconds)) else ""}"
  (team([person("Aino {@number}", ran)]), "A leg {@leg},start,{codes}finish\n{row}\n")
}

fn runs_in(file: Str) -> List<Run>? {
  results.parse(file) catch _ { return none }
}

test "an export with no bad times reads just as that race's CSV does" (sketches: List<Sketch>) {
  both = sketches.map(sketch => sketch.written())
  expect runs_in(export([class("A", both.map(pair => pair.0))]))
    == runs_in(both.map(pair => pair.1).join(""))
}

test "an export may follow a byte-order mark and white space, and is decoded as a CSV is" {
  file = export([class("H21", [person("Eero Mäki", outcome("", "420"))])])
  opened = each("", "\u{feff}") + each("", " \r\n\t") + each(file[..], file.cut('\n').1 else "")
  (before, after) = opened.cut_text("ä")
  letter: List<u8> = each([0xe4], [0xc3, 0xa4])
  expect results.parse(concat([before, letter, after else ""]))[0].name == "Eero Mäki"
}

test "an export loses only the byte-order mark that opens it" {
  name = "Aino\n\u{feff}Aho"
  expect results.parse(export([class("H21", [person(name, outcome("", "420"))])]))[0].name == name
}

test "a CSV may begin with other markup" {
  expect results.parse("<A>,start,finish\nAino,,9:45")[0].course.name == "<A>"
}

test "a name is made of the parts that aren't blank" {
  ran = outcome("", "")
  runners = [person("Aino", ran), person(" Aho", ran), person("\t \u{a0}", ran)]
  all = results.parse(export([class("H21", runners + ["<PersonResult>{ran}</PersonResult>"])]))
  expect all.map(run => run.name) == ["Aino", "Aho", "Unknown", "Unknown"]
}

test "an empty Time or StartTime counts as absent" {
  empty = each("<Time/>", "<Time> </Time>")
  ran = outcome("31=130 32=300", "585", extra: "<StartTime/>")
  expect run_of(ran.replace("<Time>130</Time>", empty)) == run_of(outcome("31=- 32=300", "585"))
  expect run_of(ran.replace("<Time>585</Time>", empty)) == run_of(outcome("31=130 32=300", ""))
}

test "other elements are ignored, whatever is in them" {
  decoys = "<Name>X</Name><Time>x</Time><Status>Inactive</Status>{outcome("9=9", "9")}"
  plain = solo(outcome("31=130", "585"))
  tag = each("ClassResult", "Class", "PersonResult", "Person", "Name", "Result", "SplitTime")
  padded = plain.replace("<{tag}>", "<{tag}><Extensions>{decoys}{person("X", decoys)}</Extensions>")
  expect results.parse(padded) == results.parse(plain)
}

test "an additional punch is ignored, and a missing one has no time" {
  splits = """
    <SplitTime status="Additional"><ControlCode/><Time>x</Time></SplitTime>
    <SplitTime status="Missing"><ControlCode>31</ControlCode><Time>100</Time></SplitTime>
    <SplitTime status="OK"><ControlCode>32</ControlCode><Time> 200 </Time></SplitTime>
    """
  run = run_of(outcome("33 34= 35=-", "585", extra: splits))
  expect run.course.controls == ["start", "31", "32", "33", "34", "35", "finish"]
  expect run.punches == [0, none, 200, none, none, none, 585]
}

test "fractions are dropped before any other rule" {
  expect run_of(outcome("31=0.9 32=-0.9 33=200.1 34=200.9 35=5.859e2", "585.1")).punches
    == [0, none, none, 200, none, 585, 585]
  expect run_of(outcome("", "86399.9")).recorded_time() == 86_399
  expect not run_of(outcome("", each("", " ", "0", "0.9", "-0.9"))).is_finished()
}

test "the start is the time of day as it's written" {
  stamp = "2026-06-13T18:02:30{each("", ".999")}{each("", "Z", "+03:00", "-11:30")}"
  expect run_of(outcome("", "585", extra: "<StartTime>{stamp}</StartTime>")).start == 64_950
  expect run_of(outcome("", "585", extra: start_time("00:00:00"))).start == 0
  expect run_of(outcome("", "585", extra: each("", "<StartTime/>"))).start is none
}

test "those who didn't run are left out, whatever their Result holds" {
  status = each("DidNotStart", "DidNotEnter", "Cancelled", "Inactive")
  expect results.parse(solo(each("", outcome("=x", "-1", status)[..]))).is_empty()
}

test "DidNotFinish means no finish, whatever Time says" {
  run = run_of(outcome("31=200 32=500", each("300", "800", "-1", "x"), "DidNotFinish"))
  expect run.punches == [0, 200, 500, none]
}

test "other statuses change nothing" {
  status = each("MissingPunch", "OverTime", "NotCompeting", "Active", "SportingWithdrawal", "")
  expect run_of(outcome("31=200", "585", status)) == run_of(outcome("31=200", "585"))
}

test "a bad time becomes a missing punch" {
  bad = each("-3400", "86400", "1e30", "981", "100")
  run = run_of(outcome("31=200 32=500 33={bad} 34=940", "980"))
  expect run.punches == [0, 200, 500, none, 940, 980] and run.details.set_aside == [3]
}

test "zero and repeated times are missing punches before any is set aside" {
  run = run_of(outcome("31=200 32=0 33=200 34=4100 35=4100 36=940", "980"))
  expect run.punches == [0, 200, none, none, none, none, 940, 980] and run.details.set_aside == [4]

  // The second 200 doesn't repeat the last punch, so it's in dispute with the first.
  expect run_of(outcome("31=200 32=4100 33=200 34=940", "980")).details.set_aside == [1, 2, 3]
}

test "a time that can't be read is refused, with its own line" {
  text = each("8:20", "1,5", "NaN", "INF", "1 2", "-")
  time = "\n<Time>{text}</Time>"
  rest = each(time, "<SplitTime><ControlCode>31</ControlCode>{time}</SplitTime>")
  file = solo("<Result>{rest}</Result>").replace("\n", each("\n", "\r\n", "\r"))
  expect refusal(file) == (6, :bad_time(text))
}

test "a start that can't be read is refused" {
  text = each("soon", "18:00:00", "2026-06-13", "2026-06-13T25:00:00", "2026-06-13T18:00:00 pm")
  expect refusal(solo("<Result>\n<StartTime>{text}</StartTime></Result>")) == (6, :bad_start(text))
}

test "a finish that's negative, or 24 hours or more, is refused" {
  text = each("-1", "86400", "1e30")
  expect refusal(solo(outcome("", text, extra: "\n"))) == (6, :bad_finish(text))
}

test "a blank class name or control code is refused" {
  named = each("", "<Class/>", "<Class><Name> </Name></Class>")
  expect refusal(export(["<ClassResult>{named}</ClassResult>"])) == (4, :blank_class)
  split = each("<SplitTime/>", "<SplitTime status='Missing'><ControlCode/></SplitTime>")
  expect refusal(solo(outcome("", "585", extra: "\n{split}"))) == (6, :blank_code)
}

test "a runner with several Results is refused" {
  first = outcome("", "585", each("OK", "DidNotStart"))
  expect refusal(solo("{first}\n{outcome("", "600")}")) == (6, :several_results)
}

test "anything but a ResultList in version 3.0 is refused as that" {
  root = each("<ResultList/>", "<ResultList iofVersion='2.0.3'/>", "<StartList iofVersion='3.0'/>")
  file = "<?xml version='1.0'?>\n{each(root[..], "<!DOCTYPE a><ResultList iofVersion='3.0'/>")}"
  expect refusal(file) is some((2, problem)) and problem.message().contains("IOF XML 3.0")
}

test "a repeated runner is refused, but a namesake or an empty place isn't" {
  aino = person("Aino Aho", outcome("31=200 32=-", "585"))
  again = person("AINO aho", outcome("31=200.5 32={each("-", "0", "200", "9000")}", "585"))
  expect results.parse(export([class("H21", [aino]), class("H21", [again])])) fails BadLine {
    line: 8,
    problem: :repeated_runner(5),
  }

  namesake = person("Aino Aho", outcome("31=200 32=-", "586"))
  vacant = person("", outcome("31=-", ""))
  expect results.parse(export([class("H21", [aino, namesake, vacant, vacant])])).size == 4
}

test "a damaged export is read or refused, and never panics" (position: u16, new_byte: u8?) {
  var file = copy solo(outcome("31=200 32=- 33=740", "980", extra: start_time("18:00:00"))).bytes
  index = Int(position) % file.size
  if new_byte is some(byte) { file[index] = byte } else { file.truncate(index) }
  _ = results.parse(file) catch e { expect e.line >= 1 }
}
