test "each runner belongs to the heading above" {
  all = parse("""
    Long,start,31,32,finish
    Aino,10:00,2:10,5:00,9:45

    Short,Start 2,32,finish
    "Korhonen, Eero",,3:00,7:00
    """)
  expect all.map(run => "{run.name} on {run.course.name}")
    == ["Aino on Long", "Korhonen, Eero on Short"]
  expect all[0].start == 36_000 and all[0].punches == [0, 130, 300, 585]
  expect all[1].start is none and all[1].course.controls == ["start 2", "32", "finish"]
}

test "a blank or dashes are a missing punch" {
  all = parse("Long,start,31,32,33,finish\nAino,10:00,,-,-----,9:45")
  expect all[0].punches == [0, none, none, none, 585]
}

test "a Finnish spreadsheet has semicolons, dots, padding and Latin-1" {
  all = parse(concat(["B;start;31;finish;;\r\n;;;;;\r\nM", [0xe4], "ki;10.00; 2.10 ;9.45;;\r\n"]))
  expect all.size == 1 and all[0].name == "Mäki" and all[0].punches == [0, 130, 585]
}

test "a byte-order mark isn't part of the course's name" {
  expect parse("\u{feff}B,start,finish\nAino,,9:45")[0].course.name == "B"
}

test "a bad heading is refused" {
  expect parse("Aino,10:00,9:45") fails BadLine { line: 1, problem: :no_heading }
  expect parse("Long,start,31,32") fails BadLine { line: 1, problem: :no_finish }
  expect parse("Long,start") fails BadLine { line: 1, problem: :no_finish }
  expect parse("Long,start,,finish") fails BadLine { line: 1, problem: :blank_code }
  expect parse(",start,finish") fails BadLine { line: 1, problem: :no_name }
}

fn problem_with(row: Str) -> Problem? {
  _ = parse("Long,start,31,finish\n\n{row}") catch e {
    expect e.line == 3
    return e.problem
  }

  none
}

test "a bad row is refused, with its line" {
  expect problem_with("Aino,10:00,9:45") == :wrong_time_count(2)
  expect problem_with("Aino,10:00,2:10,5:00,9:45") == :wrong_time_count(2)
  expect problem_with(",10:00,2:10,9:45") == :no_name
  expect problem_with("Aino,25:00,2:10,9:45") == :bad_start("25:00")
  expect problem_with("Aino,10:00,2:1,9:45") == :bad_time("31", "2:1")
  expect problem_with("Aino,10:00,2:10,1:45") == :out_of_order("finish")
  expect problem_with("\"Aino,10:00,2:10,9:45") is some(:not_csv(_))
}

test "a damaged file is read or refused, and never panics" (position: u16, new_byte: u8?) {
  var file = copy "A,start,31,finish\nAino,10:00,2:10,9:45\nB,start,finish\nEero,-,1:02:03\n".bytes
  index = Int(position) % file.size
  if new_byte is some(byte) { file[index] = byte } else { file.truncate(index) }
  _ = parse(file) catch e { expect e.line >= 1 }
}
