// Decoding and repeats. Each format has the rest of its tests beside its reader.

test "a name from Excel keeps the letters that Latin-1 lacks" {
  name = concat(["Sa", [0x9a], "a O", [0x92], "Brien-", [0x8e], "ukov"])
  expect parse(concat(["B;start;finish\n", name, ";;9.45"]))[0].name == "Saša O’Brien-Žukov"
}

// Each list has ways to write one run. No two lists have the same run.
const spellings: List<List<Text>> = [
  [
    "A,start,3a,finish\nMäki,10:00,-,9:45",
    "A,Start,3A,finish,\n MÄKI ,10.00.00,0:00,0.09.45,",
    "A,start,3a,finish\nMa\u{308}ki,10:00,,9:45",
  ],
  ["A,start,3a,finish\nMaki,10:00,-,9:45"],
  ["B,start,3a,finish\nMäki,10:00,-,9:45"],
  ["A,start,3b,finish\nMäki,10:00,-,9:45"],
  ["A,start,3a,finish\nMäki,0:00,-,9:45"],
  ["A,start,3a,finish\nMäki,,-,9:45", "A,start,3a,finish\nMäki,-,-,9:45"],
  ["A,start,3a,finish\nMäki,10:00,-,9:46"],
  ["A,start,3a,finish\nMäki,10:00,2:10,9:45"],
  ["A,start,3a,finish\nMäki,10:00,2:10,-", "A,start,3a,finish\nMäki,10:00,2:10,0:00"],
]

test "a row is refused just when it's an earlier run again, however that's written" {
  (first, second) = (each(spellings), each(spellings))
  file = "{each(first)}\nC,start,finish\nEero,,8:00\n\n{each(second)}"
  refused_line = {
    _ = parse(file)
    0
  } catch e {
    e.line
  }

  expect refused_line == if first == second { 7 } else { 0 }
}

test "of a repeat and a bad row, the earlier is the one that's refused" {
  (repeat, bad) = ("Aino,,9:45", each("Eero,,9:4", "\"Eero,,9:45"))
  file = "A,start,finish\nAino,,9:45\n" + each("{repeat}\n{bad}", "{bad}\n{repeat}")
  expect parse(file) fails BadLine { line: 3, .. }
}

test "rows with no punches may repeat, even with a start" {
  expect parse("A,start,31,finish" + "\nVacant,10:00,0:00,-".repeat(2)).size == 2
}
