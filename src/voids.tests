import ./samples

// `names` is as in "31-32 33-finish".
fn voiding(names: Str) -> Voids {
  Voids {
    legs: Set.of(names.words().map(name => {
      (origin, target) = name.cut('-')
      Leg { origin, target: target else "" }
    })),
  }
}

// No two sets of these legs take the same time. They add up to 150.
fn run_missing(missed: [Int]) -> Run { samples.run("31 32 33", [10, 20, 40, 80], missed) }

test "a void leg comes off, in its own direction only" {
  expect voiding("31-32").counted_time(run_missing([])) == 130
  expect voiding("start-31 33-finish").counted_time(run_missing([])) == 60
  expect voiding(each("", "32-31", "31-33")).counted_time(run_missing([])) == 150
}

test "a leg that's run twice comes off both times" {
  expect voiding("31-32").counted_time(samples.run("31 32 31 32", [1, 2, 4, 8, 16])) == 21
}

test "a runner who did not finish has no counted time" {
  expect voiding(each("", "31-32")).counted_time(run_missing([4])) is none
}

test "a missing punch at either end of a void leg leaves no counted time" {
  expect voiding("31-32").counted_time(run_missing([each(1, 2)])) is none
  expect voiding("31-32").counted_time(run_missing([3])) == 130
}

test "a merged split comes off whole if all of its legs are void" {
  expect voiding("31-32 32-33").counted_time(run_missing([2])) == 90
  expect voiding("start-31 31-32 32-33 33-finish").counted_time(run_missing([1, 2, 3])) == 0
}

test "a merged split isn't the leg that joins its two ends" {
  expect voiding("31-33").counted_time(run_missing([2])) == 150
  expect not voiding("31-33").has_leg_of(run_missing([2]).course)
}

test "a leg is named by its two codes in any case, on anyone's course" {
  race = [samples.run("31 3ä", [60; 3]), samples.run("40", [60; 2], missed: [1, 2])]
  expect named(["31-3Ä", "START-40", "31-3ä"], race) == voiding("31-3ä start-40")
  expect named([], race) == Voids {}
}

test "a name that isn't a leg of any course is refused" {
  name: Text = each("32-31", "31-33", "31-32-33", "31", "31-", "-", "")
  expect named(["31-32", name], [run_missing([2])]) fails UnknownLegs { names: [name] }
}

test "a code may have a hyphen" {
  run = samples.run("a-1 b a 1-b", [1, 2, 4, 8, 16])
  expect named(["start-a-1"], [run]).counted_time(run) == 30
  expect named(["a-1-b"], [run]).counted_time(run) == 21
}

// With so few codes, a course often has a leg twice.
type Code = Int where 1 <= it <= 3
data Visit { code: Code, seconds: u8, is_missed: Bool }

// The model knows each leg's true time, even where a punch is missing.
test "a counted time is the true time on the other legs, if the punches can tell it" (
  visits: List<Visit>,
  run_in: u8,
  pairs: List<(Code, Code)>,
  has_void_start: Bool,
  has_void_finish: Bool,
) {
  codes = visits.map(visit => "{visit.code}")
  var names = pairs.first_items(4).map(((origin, target)) => "{origin}-{target}")
  if has_void_start { names.push("start-{codes.first() else "finish"}") }
  if has_void_finish { names.push("{codes.last() else "start"}-finish") }

  seconds = visits.map(visit => Int(visit.seconds)) + [Int(run_in)]
  var missed = List<Int>()
  for index, visit in visits {
    if visit.is_missed { missed.push(index + 1) }
  }

  run = samples.run(codes.join(" "), seconds, missed)

  controls = run.course.controls
  is_void = List.filled_by(seconds.size, leg => names.has("{controls[leg]}-{controls[leg + 1]}"))
  is_hidden = missed.any(position => is_void[position - 1] != is_void[position])
  var on_others = 0
  for leg, time in seconds {
    if not is_void[leg] { on_others += time }
  }

  voids = voiding(names.join(" "))
  expect voids.counted_time(run) == if is_hidden { none } else { Seconds.of(on_others) }
  expect voids.has_leg_of(run.course) == is_void.has(true)
}
