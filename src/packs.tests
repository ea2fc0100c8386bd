import ./samples

const codes = "31 32 33 34"

// Returns (from, to, companion) for each of a runner's stretches.
fn shared(race: [Run], runner: Size = 0) -> List<(Int, Int, Int)> {
  stretches(race, Visits(race), runner)
    .map(stretch => (Int(stretch.from), Int(stretch.to), Int(stretch.companion.runner)))
}

fn steady(start: TimeOfDay?) -> Run { samples.run(codes, [100; 5], start: start) }

test "a runner who is caught up has company from there until they part" {
  race = [samples.run(codes, [220, 100, 100, 100, 200], start: 0), steady(120)]
  expect shared(race, 0) == [(1, 4, 1)] and shared(race, 1) == [(1, 4, 0)]
}

test "15 seconds apart is together, and 16 isn't" {
  start = each(1000..1015)
  expect shared([steady(start), steady(start + 15)]) == [(0, 5, 1)]
  expect shared([steady(start), steady(start + 16)]).is_empty()
}

test "one leg together isn't a stretch" {
  expect shared([steady(0), samples.run(codes, [100, 200, 100, 100, 100], start: 0)]).is_empty()
}

test "the same splits with no start times aren't company" {
  expect shared([steady(none), steady(none)]).is_empty()
}

test "runners on different courses can be together" {
  other = samples.run("32 33 34 50", [50, 100, 100, 100, 100], start: 150)
  expect shared([steady(0), other]) == [(2, 4, 1)]
}

test "nobody is placed at a control that they didn't punch" {
  expect shared([steady(0), samples.run(codes, [100; 5], missed: [2], start: 0)]) == [(3, 5, 1)]
}

test "runners who part and meet again have two stretches" {
  longer = "{codes} 35"
  race = [
    samples.run(longer, [100; 6], start: 0),
    samples.run(longer, [100, 100, 160, 40, 100, 100], start: 0),
  ]
  expect shared(race) == [(0, 2, 1), (4, 6, 1)]
}

test "a night race may cross midnight" { expect shared([steady(86_395), steady(5)]) == [(0, 5, 1)] }

// Few codes and short legs make meetings common.
type Code = Int where 31 <= it <= 32
type Pause = Int where 0 <= it <= 20
data Sketch { start: Pause, legs: [(Code, Pause); 4], missed: Pause }

fn Sketch.run(self) -> Run {
  samples.run(
    @legs.map(((code, _)) => "{code}").join(" "),
    @legs.map(((_, seconds)) => Int(seconds)) + [10],
    missed: [@missed],
    start: (86_370 + 2 * @start) % 86_400,
  )
}

test "the index finds what a search of every pair does" (sketches: [Sketch; 3]) {
  race = sketches.map(sketch => sketch.run())
  var expected = List<(Int, Int, Int)>()
  for other in 1..3 {
    for shift in -5..=5 {
      var streak = 0
      for position in 0..=6 {
        if meets(race[0], position, race[other], position + shift) {
          streak += 1
        } else {
          if streak >= 3 { expected.push((position - streak, position - 1, other)) }
          streak = 0
        }
      }
    }
  }

  expect shared(race).sorted() == expected.sorted()
}
