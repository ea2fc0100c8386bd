// Reads a timing program's export, which is a ResultList in IOF XML 3.0.
import time
import unicode
import ./bad_times
import ./elements { Element }
import ./encodings
import ./real_punches { shows_punch }
import ./runs { Course, Details, Run }
import ./times { Elapsed, Seconds, TimeOfDay }

pub data Refusal { line: Size, problem: Problem }

pub type Problem =
  | not_xml(message: Text)
  | has_doctype
  | wrong_root
  | blank_class
  | blank_code
  | several_results
  | bad_start(text: Text)
  | bad_time(text: Text)
  | bad_finish(text: Text)

pub fn Problem.message(self) -> Text {
  match self {
    :not_xml(message) => "the XML is malformed: {message}"
    :has_doctype => "an export in IOF XML 3.0 has no DOCTYPE"
    :wrong_root => "expected a ResultList in IOF XML 3.0"
    :blank_class => "the class's name is blank"
    :blank_code => "a control's code is blank"
    :several_results => "this runner has several Results, so export one race at a time"
    :bad_start(text) => "the StartTime, \"{text}\", isn't a time such as 2026-06-13T18:00:00"
    :bad_time(text) => "the Time, \"{text}\", isn't a number of seconds"
    :bad_finish(text) => "the finish's Time, \"{text}\", is negative, or 24 hours or more"
  }
}

// A run, and the line where its runner's element begins.
pub data Entry { run: Run, line: Size }

// The deepest element that matters is
// ClassResult/TeamResult/TeamMemberResult/Result/SplitTime/Time.
const levels = 6

const absent_statuses: List<Text> = ["DidNotStart", "DidNotEnter", "Cancelled", "Inactive"]

pub fn is_export(bytes: [u8]) -> Bool {
  opening = bytes.trim_start()
  opening.starts_with("<?xml") or opening.starts_with("<ResultList")
}

// Returns the runs in the file's order.
pub fn parse(bytes: [u8]) -> List<Entry> {
  // A lone CR ends a line in XML, but an element's line only counts LFs.
  with_lfs = encodings.decode(bytes).replace("\r\n", "\n").replace("\r", "\n")
  root = elements.parse(with_lfs, levels) catch e {
    problem: Problem = if e.kind == :doctype { :has_doctype } else { :not_xml(e.kind.message) }
    fail Refusal { line: e.line, problem }
  }

  if root.name != "ResultList" or root.attribute("iofVersion") != "3.0" {
    fail Refusal { line: root.line, problem: :wrong_root }
  }

  var entries = List<Entry>()
  for class_result in root.children {
    if class_result.name == "ClassResult" { entries.append(class_entries(class_result)) }
  }

  entries
}

fn class_entries(class_result: Element) -> List<Entry> {
  class = class_result.child("Class")
    else fail Refusal { line: class_result.line, problem: :blank_class }
  class_name = required_text(class, "Name", :blank_class)

  var entries = List<Entry>()
  for child in class_result.children {
    if child.name == "PersonResult" and result_of(child) is some(outcome) {
      run = read_run(child, outcome, class_name, club_names_of(child))
      entries.push(Entry { run, line: child.line })
    } else if child.name == "TeamResult" {
      entries.append(team_entries(child, class_name))
    }
  }

  entries
}

fn team_entries(team: Element, class_name: Str) -> List<Entry> {
  team_club = club_names_of(team)
  var entries = List<Entry>()
  for member in team.children {
    if member.name == "TeamMemberResult" and result_of(member) is some(outcome) {
      leg = outcome.text_of("Leg")
      course_name = if leg.is_empty() { "{class_name}" } else { "{class_name} leg {leg}" }
      own_club = club_names_of(member)
      club_names = if own_club.is_empty() { team_club } else { own_club }
      run = read_run(member, outcome, course_name, club_names)
      entries.push(Entry { run, line: member.line })
    }
  }

  entries
}

fn required_text(parent: Element, name: Str, if_blank: Problem) -> Text {
  child = parent.child(name) else fail Refusal { line: parent.line, problem: if_blank }
  if child.text.is_empty() { fail Refusal { line: child.line, problem: if_blank } }
  child.text
}

// Returns the runner's Result, or none if they're to be left out.
fn result_of(runner: Element) -> read Element? {
  lines =
    runner.children.filter_map(child => if child.name == "Result" { child.line } else { none })
  if lines.get(1) is some(line) { fail Refusal { line, problem: :several_results } }

  outcome = try runner.child("Result")
  if absent_statuses.has(outcome.text_of("Status")) { none } else { outcome }
}

fn read_run(
  runner: Element,
  outcome: Element,
  course_name: Str,
  take club_names: List<Text>,
) -> Run {
  start = read_start(outcome)
  finish = read_finish(outcome)

  var controls: List<Text> = ["start"], written = List<Int?>()
  for split in outcome.children {
    status = split.attribute("status")
    if split.name != "SplitTime" or status == "Additional" { continue }
    controls.push(unicode.name_key(required_text(split, "ControlCode", :blank_code)))
    written.push(if status == "Missing" { none } else { read_time(split) })
  }

  controls.push("finish")
  Sifted { punches, set_aside } = sift(written, finish)
  course = Frozen.of(Course { name: course_name, controls })
  is_disqualified = outcome.text_of("Status") == "Disqualified"
  details = Details { set_aside, is_disqualified, club_names }
  Run(name_of(runner), course, start, punches, details) catch _ {
    panic("trusted times never go backward")
  }
}

// A run's punches, from its start to its finish, and the positions that were set aside.
data Sifted { punches: List<Seconds?>, set_aside: List<Size> }

// `written` has an item for each control between the start and the finish.
fn sift(written: [Int?], finish: Elapsed?) -> Sifted {
  claim result.punches.size == written.size + 2
    and result.punches[0] == 0
    and result.punches[written.size + 1] == finish
  claim every position in result.set_aside {
    1 <= position <= written.size and result.punches[position] is none
  }

  // **No control's time can get a run refused for going backward.**
  claim every later in 0..result.punches.size {
    every earlier in 0..later {
      if result.punches[earlier] is some(a) and result.punches[later] is some(b) { a <= b }
    }
  }

  // **Each punch is the time written for its control, and none is dropped without being listed.**
  claim every index in 0..written.size {
    match result.punches[index + 1] {
      some(seconds) => shows_punch(written, index)
        and written[index] == Int(seconds)
        and not result.set_aside.has(index + 1)
      none => result.set_aside.has(index + 1) == shows_punch(written, index)
    }
  }

  punched = real_punches.at_controls(written)
  trusted = bad_times.trusted(punched, finish)
  var punches: List<Seconds?> = [0], set_aside = List<Size>()
  for index, punch in trusted {
    invariant punches.size == index + 1 and punches[0] == 0
    invariant every position in 1..=index { punches[position] == trusted[position - 1] }

    if punch is none and punched[index] is not none { set_aside.push(punches.size) }
    punches.push(punch)
  }

  punches.push(finish)
  Sifted { punches, set_aside }
}

fn name_of(runner: Element) -> Text {
  name = runner.child("Person")?.child("Name") else return "Unknown"
  full = unicode.trim("{name.text_of("Given")} {name.text_of("Family")}")
  if full.is_empty() { "Unknown" } else { full }
}

// A team may have several Organisations.
fn club_names_of(runner_or_team: Element) -> List<Text> {
  var names = List<Text>()
  for child in runner_or_team.children {
    if child.name != "Organisation" { continue }
    for field in ["Name", "ShortName"] {
      if given(child, field) is some(name) { names.push(name.text) }
    }
  }

  names
}

// Returns the child with this name, unless it's absent or blank.
fn given(parent: Element, name: Str) -> read Element? {
  child = try parent.child(name)
  if child.text.is_empty() { none } else { child }
}

fn read_start(outcome: Element) -> TimeOfDay? {
  start = try given(outcome, "StartTime")
  clock = time_of_day(start.text)
    else fail Refusal { line: start.line, problem: :bad_start(start.text) }
  clock
}

// Returns the time of day as it's written in a timestamp, which needn't have a zone.
fn time_of_day(stamp: Str) -> TimeOfDay? {
  if time.parse(stamp) is none and time.parse("{stamp}Z") is none { return none }
  times.parse_time_of_day(stamp["2026-06-13T".size.."2026-06-13T18:00:00".size])
}

fn read_finish(outcome: Element) -> Elapsed? {
  if outcome.text_of("Status") == "DidNotFinish" { return none }
  written = try given(outcome, "Time")
  finish = Elapsed.of(whole_seconds(written))
    else fail Refusal { line: written.line, problem: :bad_finish(written.text) }
  real_punches.at_finish(finish)
}

fn read_time(split: Element) -> Int? { whole_seconds(try given(split, "Time")) }

// The standard makes a Time a double. One that's too large for an Int is still just a bad time.
fn whole_seconds(written: Element) -> Int {
  seconds = written.text.to_float()
    else fail Refusal { line: written.line, problem: :bad_time(written.text) }
  seconds.to_int_clamped()
}
