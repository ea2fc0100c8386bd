// Reads a CSV in which each course has a heading, and then a row for each of its runners:
//
//     Long,start,31,32,finish
//     Aino Virtanen,10:00,2:10,-,9:45
import csv
import unicode
import ./encodings
import ./real_punches
import ./runs { Course, Run }
import ./times { Elapsed, Seconds, TimeOfDay }

pub data Refusal { line: Size, problem: Problem }

pub type Problem =
  | not_csv(message: Text)
  | no_heading
  | no_finish
  | no_name
  | blank_code
  | wrong_time_count(expected: Int)
  | bad_start(cell: Text)
  | bad_time(control: Text, cell: Text)
  | too_long(control: Text, cell: Text)
  | out_of_order(control: Text)

pub fn Problem.message(self) -> Text {
  match self {
    :not_csv(message) => message
    :no_heading => "expected a course's heading first, such as Long,start,31,32,finish"
    :no_finish => "a course's heading has to end with finish"
    :no_name => "the name is blank"
    :blank_code => "a control's code is blank"
    :wrong_time_count(expected) =>
      "expected a start and {expected.with_noun("time", "times")}, with - for a missing punch"
    :bad_start(cell) => "the start, \"{cell}\", isn't a time of day such as 10:05 or 10:05:30"
    :bad_time(control, cell) =>
      "the time at {control}, \"{cell}\", isn't a time such as 12:34 or 1:02:03"
    :too_long(control, cell) =>
      "the time at {control}, \"{cell}\", is 24 hours or more (a spreadsheet may have changed it)"
    :out_of_order(control) =>
      "the time at {control} is earlier than the one before it (times count from the start)"
  }
}

// Passes each run to `handle` with its line, in the file's order.
pub fn each_run<E>(bytes: [u8], handle: fn(take Run, Size) fails E) {
  text = encodings.decode(without_row_marks(bytes))
  var reader = csv.reader(text, separator_of(text)), course: Frozen<Course>? = none

  while next_row(edit reader) is some(cells) {
    line = reader.line
    if is_heading(cells) {
      course = Frozen.of(parse_heading(cells) catch problem { fail Refusal { line, problem } })
    } else {
      heading = course else fail Refusal { line, problem: :no_heading }
      run = parse_run(cells, heading) catch problem { fail Refusal { line, problem } }
      handle(run, line)
    }
  }
}

// Excel begins a CSV with a byte-order mark, so in files that were joined, any row may have one.
fn without_row_marks(bytes: [u8]) -> List<u8> {
  var lines = List<List<u8>>(), is_in_quotes = false
  for line in bytes.split('\n') {
    var rest = line
    while not is_in_quotes and encodings.after_mark(rest) is some(after) { rest = after }
    lines.push(rest)
    if line.count(byte => byte == '"') % 2 == 1 { is_in_quotes = not is_in_quotes }
  }

  lines.join("\n")
}

const separators: List<csv.Separator> = [',', ';', '\t']

// Returns the separator that makes the first row a heading. The library's guess expects no row to
// be longer than the first, so it's only a last resort.
fn separator_of(text: Str) -> csv.Separator {
  for separator in separators {
    if opens_with_heading(text, separator) { return separator }
  }

  csv.guess_separator(text)
}

fn opens_with_heading(text: Str, separator: csv.Separator) -> Bool {
  var reader = csv.reader(text, separator)
  row = next_row(edit reader) catch _ { return false }
  cells = row else return false
  if not is_heading(cells) { return false }
  _ = parse_heading(cells) catch _ { return false }
  true
}

// Returns the trimmed cells of the next row that isn't blank.
fn next_row(edit reader: csv.Reader) -> List<Text>? {
  loop {
    has_row = reader.next() catch e {
      fail Refusal { line: e.line, problem: :not_csv("{e.kind.message()}") }
    }

    if not has_row { return none }
    cells = reader.row.map(cell => "{unicode.trim(cell)}")
    if cells.any(cell => not cell.is_empty()) { return cells }
  }
}

// A race may have several starts and finishes, such as "start 2", so only the prefix is fixed.
fn is_heading(cells: [Text]) -> Bool {
  cells.get(1) is some(cell) and cell.lower_ascii().starts_with("start")
}

fn parse_heading(cells: [Text]) -> Course {
  var controls = cells[1..].map(code => unicode.name_key(code))

  // A spreadsheet pads every row to the width of the longest course.
  while controls.last() == "" { _ = controls.pop() }

  if cells[0].is_empty() { fail Problem.no_name }
  if controls.has("") { fail Problem.blank_code }
  if not controls[controls.size - 1].starts_with("finish") { fail Problem.no_finish }
  Course { name: cells[0], controls }
}

// The last time other than zero that the row has before this position, or else the start's.
spec fn time_before(cells: [Text], position: Int) -> Seconds {
  if position <= 1 or position >= cells.size { return 0 }
  cell = cells[position]
  if not is_missing(cell) and times.parse_elapsed(cell) is some(time) and time > 0 { return time }
  time_before(cells, position - 1)
}

// The cell for this position has no time, a time of zero, or at a control, the one before it again.
spec fn shows_no_punch(cells: [Text], position: Size, finish: Int) -> Bool {
  cell = cells.get(1 + position) else return false
  if is_missing(cell) { return true }
  time = times.parse_elapsed(cell) else return false
  time == 0 or (position != finish and time == time_before(cells, position))
}

fn parse_run(cells: [Text], course: Frozen<Course>) -> Run {
  // **Each punch comes from the cell under its control, and is missing just when that cell says
  // so.**
  claim if succeeds {
    result.name == cells[0]
      and result.course == course
      and every position in 1..course.controls.size {
        cell = cells[1 + position]
        is_unpunched = shows_no_punch(cells, position, course.controls.size - 1)
        match result.punches[position] {
          some(time) => not is_unpunched and times.parse_elapsed(cell) == time
          none => is_unpunched
        }
      }
  }

  // **No run takes 24 hours.**
  claim if succeeds {
    every punch in result.punches { (punch else 0) < 24 * 3600 }
  }

  // A row that's a cell short would put every later time on the wrong control.
  width = 1 + course.controls.size
  if cells.size < width or cells[width..].any(cell => not cell.is_empty()) {
    fail Problem.wrong_time_count(course.controls.size - 1)
  }

  if cells[0].is_empty() { fail Problem.no_name }
  start = parse_start(cells[1])
  punches = parse_punches(cells, course)
  Run(cells[0], course, start, punches) catch e {
    fail Problem.out_of_order(course.controls[e.position])
  }
}

// Returns a punch for each control, from the start to the finish.
fn parse_punches(cells: [Text], course: Course) -> List<Seconds?> {
  require cells.size > course.controls.size

  finish = course.controls.size - 1
  var written = List<Int?>()
  for position in 1..finish {
    written.push(parse_punch(cells[1 + position], course.controls[position]))
  }

  var punches: List<Seconds?> = [0]
  for index, punch in real_punches.at_controls(written) {
    invariant punches.size == index + 1
    invariant every done in 1..=index {
      if shows_no_punch(cells, done, finish) {
        punches[done] is none
      } else {
        punches[done] is some(time)
          and times.parse_elapsed(cells[1 + done]) == time
          and time < 24 * 3600
      }
    }

    proof times_before_agree(cells, written, index)
    prove shows_no_punch(cells, index + 1, finish) == (punch is none)
    punches.push(punch)
  }

  punches.push(real_punches.at_finish(parse_punch(cells[1 + finish], course.controls[finish])))
  punches
}

// These are the times in the cells under the first controls.
spec fn is_read_from(written: [Int?], cells: [Text]) -> Bool {
  2 + written.size <= cells.size and every index in 0..written.size {
    cell = cells[2 + index]
    match written[index] {
      some(time) => not is_missing(cell)
        and times.parse_elapsed(cell) is some(parsed)
        and time == parsed
        and time < 24 * 3600
      none => is_missing(cell)
    }
  }
}

// The last time before a control is the same, whether it's found in the cells or in their times.
proof fn times_before_agree(cells: [Text], written: [Int?], index: Int) {
  require is_read_from(written, cells) and 0 <= index <= written.size
  claim real_punches.time_before(written, index) == time_before(cells, 1 + index)

  if index > 0 { times_before_agree(cells, written, index - 1) }
}

fn parse_start(cell: Str) -> TimeOfDay? {
  if is_missing(cell) { return none }
  start = times.parse_time_of_day(cell) else fail Problem.bad_start(cell)
  start
}

fn parse_punch(cell: Str, control: Str) -> Elapsed? {
  if is_missing(cell) { return none }
  if times.parse_elapsed(cell) is some(time) and time < times.seconds_per_day { return time }
  if times.looks_elapsed(cell) { fail Problem.too_long(control, cell) }
  fail Problem.bad_time(control, cell)
}

// Timing programs write a missing punch as nothing, or as any number of dashes.
fn is_missing(cell: Str) -> Bool {
  claim result == every i in 0..cell.size { cell[i] == '-' }

  cell.bytes.all(byte => byte == '-')
}
