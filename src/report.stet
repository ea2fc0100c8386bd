// Lays out the text that the command prints.
import printf
import unicode
import ./estimates { Estimate, JudgedSplit }
import ./packs { Stretch }
import ./runs { Course, Run }
import ./times { Seconds }
import ./voids { Voids }

// After a mass start, a runner can have hundreds of companions.
const max_names = 4

// What a runner's table row and sheet say about their run as a whole.
type Outcome =
  | did_not_finish
  | skipped_controls(recorded: Seconds)
  | no_estimates(recorded: Seconds)
  | estimated(recorded: Seconds, clean: Seconds)

fn outcome_of(estimate: Estimate) -> Outcome {
  recorded = estimate.run.recorded_time() else return :did_not_finish
  clean = estimate.clean_time else return :skipped_controls(recorded)
  if unjudged_count(estimate) == estimate.splits.size { return :no_estimates(recorded) }
  :estimated(recorded, clean)
}

// The cells of one line in a course's table.
data TableRow {
  name: Text,
  recorded: Text,
  counted: Text = "",
  lost: Text = "",
  clean: Text = "",
  remarks: Text = "",
}

table Column | alignment: unicode.Align {
  runner     | :left
  recorded   | :right
  counted    | :right
  lost       | :right
  clean      | :right
  remarks    | :left
}

fn TableRow.cell(self, column: Column) -> Text {
  match column {
    :runner => @name
    :recorded => @recorded
    :counted => @counted
    :lost => @lost
    :clean => @clean
    :remarks => @remarks
  }
}

// Returns a table of the chosen runners on each course, with its finishers in order of their
// counted times, which are their recorded times if no leg is void. Those who skipped controls, may
// have, or were disqualified follow the other finishers.
pub fn overview(all: [Estimate], chosen: [Size], voids: Voids) -> Text {
  // The whole race sets the order of the tables.
  var by_course = Map.of(all, estimate => (estimate.run.course.name, List<Size>()))
  for runner in chosen {
    by_course.get_or_insert(all[runner].run.course.name, []).push(runner)
  }

  columns = Column.all.filter(column => column != :counted or not voids.legs.is_empty())
  var tables = List<Text>()
  for name, runners in by_course {
    if runners.is_empty() { continue }
    ranked = runners.sorted_by(runner => rank_of(all[runner], voids).sort_key())
    rows = [heading_row(name)] + ranked.map(runner => overview_row(all[runner], voids))
    cells = rows.map(row => columns.map(column => row.cell(column)))
    tables.push(unicode.format_table(cells, columns.map(column => column.alignment)))
  }

  tables.join("\n")
}

// Each merged split took two thirds of its expected time, or has none and lacks just one punch.
spec fn may_have_run_it_all(estimate: Estimate) -> Bool {
  every judged in estimate.splits {
    missed = judged.split.to - judged.split.from - 1
    if judged.verdict is :expected(seconds) {
      missed == 0 or 3 * judged.split.seconds >= 2 * seconds
    } else {
      missed <= 1
    }
  }
}

// A table's rows are in order of these fields. An unknown counted time can't be compared with a
// known one, so it comes after them all, and then `time` is the recorded time.
data Rank { standing: Standing, has_unknown_time: Bool, time: Seconds }

fn Rank.sort_key(self) -> (Int, Bool, Int) { (Int(@standing), @has_unknown_time, @time) }

// The parts of a table, from the top.
type Standing = placed | unplaced | did_not_finish

fn rank_of(estimate: Estimate, voids: Voids) -> Rank {
  // **A finisher who missed two controls in a row is only placed if their time shows no shortcut.**
  // Nobody else loses their place, unless they skipped controls or were disqualified.
  claim (result.standing == :did_not_finish) == not estimate.run.is_finished()
  claim if estimate.run.is_finished() {
    (result.standing == :unplaced)
      == (estimate.run.details.is_disqualified or not may_have_run_it_all(estimate))
  }

  recorded = estimate.run.recorded_time()
    else return Rank { standing: :did_not_finish, has_unknown_time: true, time: 0 }
  is_unplaced = estimate.has_skipped_controls()
    or estimate.has_unjudged_gap()
    or estimate.run.details.is_disqualified
  counted = voids.counted_time(estimate.run)
  Rank {
    standing: if is_unplaced { :unplaced } else { :placed },
    has_unknown_time: counted is none,
    time: counted else recorded,
  }
}

fn heading_row(course_name: Str) -> TableRow {
  TableRow {
    name: "Course {course_name}",
    recorded: "Recorded",
    counted: "Counted",
    lost: "Lost",
    clean: "Clean",
  }
}

fn overview_row(estimate: Estimate, voids: Voids) -> TableRow {
  match outcome_of(estimate) {
    :did_not_finish => TableRow {
      name: estimate.run.name,
      recorded: "-",
      remarks: "did not finish",
    }
    :skipped_controls(recorded) => finisher_row(estimate, recorded, voids)
    :no_estimates(recorded) => TableRow {
      ..finisher_row(estimate, recorded, voids),
      lost: "?",
      clean: "?",
    }
    :estimated(recorded, clean) => TableRow {
      ..finisher_row(estimate, recorded, voids),
      lost: times.format(estimate.lost),
      clean: times.format(clean),
    }
  }
}

// Fills the cells that every finisher has.
fn finisher_row(estimate: Estimate, recorded: Seconds, voids: Voids) -> TableRow {
  TableRow {
    name: estimate.run.name,
    recorded: times.format(recorded),
    counted: voids.counted_time(estimate.run).map(time => times.format(time)) else "?",
    remarks: finisher_remarks(estimate).join("; "),
  }
}

fn finisher_remarks(estimate: Estimate) -> List<Text> {
  require estimate.run.is_finished()

  // **A finisher with a missing punch is always marked, and nobody else is.**
  claim (result.has("missing punch") or result.has("skipped controls"))
    == estimate.run.punches.has(none)

  var remarks = List<Text>()
  if estimate.run.details.is_disqualified { remarks.push("disqualified") }
  if estimate.has_skipped_controls() { return remarks + ["skipped controls"] }
  if estimate.run.punches.has(none) { remarks.push("missing punch") }
  unjudged = unjudged_count(estimate)
  if 0 < unjudged < estimate.splits.size { remarks.push(no_estimate_for(unjudged)) }
  remarks
}

pub fn runner_sheet(estimate: Estimate, stretches: [Stretch], race: [Run], voids: Voids) -> Text {
  run = estimate.run
  var rows: List<List<Text>> = [["Leg", "Controls", "Time", "Expected", "Lost"]]
  for judged in estimate.splits { rows.push(split_row(run.course, judged, voids)) }

  var sheet = line("{run.name} ({run.course.name})") + line(total(estimate))
  if counted_total(run, voids) is some(sum) { sheet.add(line(sum)) }
  if estimate.pace is some(pace) { sheet.add(line("Pace: {describe_pace(pace.factor)}")) }
  if not estimate.splits.is_empty() {
    sheet.add(unicode.format_table(rows, [:right, :left, :right, :right, :right]))
  }

  for (from, to), shared in stretches.sorted_by(span).group_by(span) {
    sheet.add(line("Together on legs {leg_numbers(from, to)} with {companions(shared, race)}"))
  }

  sheet
}

// Returns a line for each of the runner's times that was set aside.
pub fn bad_time_warnings(run: Run) -> List<Text> {
  run.details.set_aside.map(position => {
    control = run.course.controls[position]
    warning = "{run.name} ({run.course.name}): the time at {control} can't be trusted"
    printf.replace_control_chars("{warning}, so it counts as a missing punch")
  })
}

fn total(estimate: Estimate) -> Text {
  match outcome_of(estimate) {
    :did_not_finish => "Did not finish"
    :skipped_controls(recorded) =>
      "Recorded {times.format(recorded)}, with no clean time: skipped controls"
    :no_estimates(recorded) => "Recorded {times.format(recorded)}, with no estimate for any split"
    :estimated(recorded, clean) => {
      sum = "clean run {times.format(clean)} + lost {times.format(estimate.lost)}"
      unjudged = unjudged_count(estimate)
      caveat = if unjudged == 0 { "" } else { ", with {no_estimate_for(unjudged)}" }
      "Recorded {times.format(recorded)} = {sum}{caveat}"
    }
  }
}

// Only a finisher whose course has a void leg gets this line.
fn counted_total(run: Run, voids: Voids) -> Text? {
  if not voids.has_leg_of(run.course) { return none }
  recorded = try run.recorded_time()
  counted =
    voids.counted_time(run) else return "Counted time unknown: a void leg has a missing punch"
  void = times.format(recorded - counted)
  "Counted {times.format(counted)} = recorded {times.format(recorded)} - void {void}"
}

fn unjudged_count(estimate: Estimate) -> Size {
  estimate.splits.count(judged => judged.verdict is not :expected(_))
}

fn no_estimate_for(count: Size) -> Text { "no estimate for {count.with_noun("split", "splits")}" }

fn describe_pace(pace: F64) -> Text {
  percent = ((pace - 1.0).abs() * 100.0).to_fixed(0)
  if percent == "0" { return "the same as a typical finisher's" }
  "{percent}% {if pace > 1.0 { "more" } else { "less" }} time per leg than a typical finisher"
}

fn split_row(course: Course, judged: JudgedSplit, voids: Voids) -> List<Text> {
  split = judged.split
  var expected = "?", lost = "?", remarks = List<Text>()
  match voids.share_of(course, split) {
    :no_legs => {}
    :some_legs => remarks.push("void in part")
    :all_legs => remarks.push("void")
  }

  if split.is_merged() {
    remarks.push("no punch at {course.controls[split.from + 1..split.to].join(", ")}")
  }

  match judged.verdict {
    :expected(seconds) => {
      expected = times.format(seconds)
      lost = if judged.lost() > 0 { times.format(judged.lost()) } else { "" }
    }
    :too_few_finishers => remarks.push("too few finishers")
    :no_difficulty => remarks.push("too few usable times")
    :no_pace => remarks.push("too few splits to find a pace")
    :not_comparable => remarks.push("can't be compared with the other legs")
  }

  [
    leg_numbers(split.from, split.to),
    "{course.controls[split.from]}-{course.controls[split.to]}",
    times.format(split.seconds),
    expected,
    lost,
    remarks.join("; "),
  ]
}

fn span(stretch: Stretch) -> (Size, Size) { (stretch.from, stretch.to) }

fn companions(stretches: [Stretch], race: [Run]) -> Text {
  // On a very short loop, two of a companion's laps can match the same legs.
  runners = Set.of(stretches.map(stretch => stretch.companion.runner))
  names = runners.map(runner => race[runner].name[..]).sorted()
  listed = names.first_items(max_names).join("; ")  // A name may have a comma in it.
  if names.size <= max_names { return listed }
  "{listed} and {(names.size - max_names).with_noun("other", "others")}"
}

// Numbers the legs between two positions. Leg 1 leaves the start.
fn leg_numbers(from: Size, to: Size) -> Text {
  if to == from + 1 { "{to}" } else { "{from + 1}-{to}" }
}

// Names come from the file, so they mustn't be able to control the terminal.
fn line(text: Str) -> Text { "{printf.replace_control_chars(text)}\n" }
