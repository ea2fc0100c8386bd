// These go through results.parse, which tells a CSV from an export and refuses repeats.
import ./results { BadLine, parse }

test "each runner belongs to the heading above" {
  all = parse("""
    Long,start,31,32,finish
    Aino,10:00,2:10,5:00,9:45

    Short,Start 2,32,finish
    "Korhonen, Eero",,3:00,7:00
    """)
  expect all.map(run => "{run.name} on {run.course.name}")
    == ["Aino on Long", "Korhonen, Eero on Short"]
  expect all[0].start == 36_000 and all[0].punches == [0, 130, 300, 585]
  expect all[1].start is none and all[1].course.controls == ["start 2", "32", "finish"]
}

test "a blank or dashes are a missing punch" {
  all = parse("Long,start,31,32,33,finish\nAino,10:00,,-,-----,9:45")
  expect all[0].punches == [0, none, none, none, 585]
}

test "a run reads the same, however its missing punches are written" {
  heading = "Long,start,31,32,33,finish\nAino,0:00"
  var dashed = "{heading}", written = "{heading}", last_punch = "0:00"
  for position in 1..=4 {
    if each(true, false) {
      last_punch = "{position}:30"
      dashed.add(",{last_punch}")
      written.add(",{last_punch}")
    } else {
      dashed.add(",-")
      written.add(
        ",{each("", "0:00", "00.00.00", if position < 4 { last_punch[..] } else { "--" })}"
      )
    }
  }

  expect parse(written) == parse(dashed)
  expect parse(written)[0].start == 0
}

test "a time that repeats an older punch than the last is still out of order" {
  expect parse("Long,start,31,32,33,finish\nAino,,2:10,5:00,2:10,9:45") fails BadLine {
    line: 2,
    problem: :bad_csv(:out_of_order("33")),
  }
}

test "a Finnish spreadsheet has semicolons, dots, padding and Latin-1" {
  all = parse(concat(["B;start;31;finish;;\r\n;;;;;\r\nM", [0xe4], "ki;10.00; 2.10 ;9.45;;\r\n"]))
  expect all.size == 1 and all[0].name == "Mäki" and all[0].punches == [0, 130, 585]
}

test "a byte-order mark isn't part of the course's name" {
  expect parse("\u{feff}B,start,finish\nAino,,9:45")[0].course.name == "B"
}

type Outcome = accepted(List<Run>) | refused(BadLine)

fn outcome_of(file: [u8]) -> Outcome {
  race = parse(file) catch e { return :refused(e) }
  :accepted(race)
}

// The last row is good, a repeat, malformed, or makes the whole file Windows-1252. An empty file
// that's joined to another leaves two marks.
test "byte-order marks change nothing, whichever rows they begin" {
  last = each(
    concat(["Mäki;;8.00"]),
    concat(["aino;;9.45"]),
    concat(["\"Eero;;8.00"]),
    concat(["M", [0xe4], "ki;;8.00"]),
  )
  rows = ["", "A;start;finish", "Aino;;9.45", "\"A\";start;finish"].map(row => concat([row]))
  (line_end, marks) = each(("\n", "\u{feff}"), ("\r\n", "\u{feff}\u{feff}"))
  var plain = List<u8>(), marked = List<u8>()
  for row in rows + [last] {
    plain.extend(concat([row, line_end]))
    marked.extend(concat([each("", marks), row, line_end]))
  }

  expect outcome_of(marked) == outcome_of(plain)
}

test "a line inside a quoted cell isn't a row" {
  name = "Aino\n\u{feff}Aho"
  expect parse("A,start,finish\n\"{name}\",,9:45")[0].name == name
}

test "a bad heading is refused" {
  expect parse("Aino,10:00,9:45") fails BadLine { line: 1, problem: :bad_csv(:no_heading) }
  expect parse("Long,start,31,32") fails BadLine { line: 1, problem: :bad_csv(:no_finish) }
  expect parse("Long,start") fails BadLine { line: 1, problem: :bad_csv(:no_finish) }
  expect parse("Long,start,,finish") fails BadLine { line: 1, problem: :bad_csv(:blank_code) }
  expect parse(",start,finish") fails BadLine { line: 1, problem: :bad_csv(:no_name) }
}

fn problem_with(row: Str) -> Problem? {
  _ = parse("Long,start,31,finish\n\n{row}") catch e {
    expect e.line == 3
    :bad_csv(problem) = e.problem else panic("it wasn't refused as a CSV")
    return problem
  }

  none
}

test "a bad row is refused, with its line" {
  expect problem_with("Aino,10:00,9:45") == :wrong_time_count(2)
  expect problem_with("Aino,10:00,2:10,5:00,9:45") == :wrong_time_count(2)
  expect problem_with(",10:00,2:10,9:45") == :no_name
  expect problem_with("Aino,25:00,2:10,9:45") == :bad_start("25:00")
  expect problem_with("Aino,10:00,2:1,9:45") == :bad_time("31", "2:1")
  expect problem_with("Aino,10:00,2:10,1:45") == :out_of_order("finish")
  expect problem_with("\"Aino,10:00,2:10,9:45") is some(:not_csv(_))
}

test "a time of 24 hours or more is refused as that, in any form and any column" {
  time =
    each("24:00:00", "24.00.00", "1440:00", "99:59:59", "4000000000:00:00", "{"9".repeat(30)}:00")
  problem = problem_with(each("Aino,,2:10,{time}", "Aino,,{time},-", "Aino,,{time},25:00"))
  expect problem is some(found) and found.message().contains("24 hours")
}

test "a second under 24 hours is accepted" {
  expect parse("A,start,finish\nAino,,{each("23:59:59", "1439:59")}")[0].punches == [0, 86_399]
}

data Row { start: TimeOfDay?, legs: [u16?; 3] }

test "a written race reads back the same, with any separator" (rows: List<Row>) {
  separator = each(",", ";", "\t")
  var file = ["Long", "start", "31", "32", "finish"].join(separator)
  var written = List<(TimeOfDay?, List<Seconds?>)>()
  for number, row in rows {
    var cells: List<Text> = ["Aino Mäki {number}", row.start.map(start => clock(start)) else ""]
    var punches: List<Seconds?> = [0], elapsed = 0
    for index, leg in row.legs {
      elapsed += leg else 0
      is_unpunched = leg is none or elapsed == 0 or (leg == 0 and index < 2)
      punches.push(if is_unpunched { none } else { elapsed })
      cells.push(if leg is none { "" } else { clock(elapsed) })
    }

    line = "\n{cells.join(separator)}"
    if elapsed >= 86_400 {
      expect parse(file + line) fails BadLine { problem: :bad_csv(:too_long(_, _)), .. }
    } else {
      file.add(line)
      written.push((row.start, punches))
    }
  }

  expect parse(file).map(run => (run.start, run.punches)) == written
}

fn clock(time: Int) -> Text {
  "{time / 3600}:{(time / 60 % 60).zero_pad(2)}:{(time % 60).zero_pad(2)}"
}

test "a comma in a name isn't taken for the separator" {
  file = "\nA, 5,2 km;start;31;finish\nMäki, Aino;10.00;2.10;9.45".replace(";", each(";", "\t"))
  expect parse(file).map(run => "{run.name} on {run.course.name}") == ["Mäki, Aino on A, 5,2 km"]
}

test "commas in the names don't hide the separator when a longer course comes later" {
  all = parse("""
    C 2,5 km;start;31;finish
    Mäki, Aino;10.00;2.10;9.45
    A 5,2 km;start;31;32;finish
    Laine, Eero;10.00;2.10;5.00;9.45
    """)
  expect all.map(run => run.name) == ["Mäki, Aino", "Laine, Eero"]
}

const odd_names: List<Text> = ["Mäki", "Mäki, Aino", "C 2,5 km", "A; B", "A, start 2"]

// Writes a row as a spreadsheet would, with quotes only if the name needs them.
fn csv_row(name: Str, words: Str, separator: Str) -> Text {
  cell = if name.contains(separator) { "\"{name}\"" } else { "{name}" }
  "{cell}{separator}{words.replace(" ", separator)}\n"
}

test "any names and course lengths read back, with any separator" {
  separator = each(",", ";", "\t")
  course = each(odd_names)
  runner = each(odd_names)
  lengths = [each(0, 4), each(0, 4)]
  var file = "{separator.repeat(each(0, 3))}\n"
  for hour, controls in lengths {
    file.add(csv_row(course, "start {"31 ".repeat(controls)}finish", separator))
    punches = List.filled_by(controls, minutes => "{minutes}.10 ").join("")
    file.add(csv_row(runner, "{hour}.00 {punches}9.45", separator))
  }

  all = parse(file)
  expect all.map(run => run.splits.size - 1) == lengths
  expect all.all(run => run.name == runner and run.course.name == course)
}

test "a damaged file is read or refused, and never panics" (position: u16, new_byte: u8?) {
  var file = copy "A,start,31,finish\nAino,10:00,2:10,9:45\nB,start,finish\nEero,-,1:02:03\n".bytes
  index = Int(position) % file.size
  if new_byte is some(byte) { file[index] = byte } else { file.truncate(index) }
  _ = parse(file) catch e { expect e.line >= 1 }
}
