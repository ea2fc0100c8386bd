// Any race can be fitted, and slowness isn't taken for a mistake. The tests in this folder call the
// real Python, and judge its fit by the estimates that come of it.
import random
import /src/estimates { for_race }
import /src/runs { Run }
import /src/samples

// Few codes make courses share and repeat legs. Times run from nothing to an hour.
type Code = Int where 31 <= it <= 32
type LegSeconds = Int where 0 <= it <= 3600
type Position = Int where 0 <= it <= 12
data Sketch { legs: [(Code, LegSeconds); 5], missed: [Position; 2] }

fn Sketch.run(self) -> Run {
  samples.run(
    @legs.map(((code, _)) => "{code}").join(" "),
    @legs.map(((_, seconds)) => Int(seconds)) + [30],
    missed: @missed.map(position => Int(position)),
  )
}

type Percent = Int where 50 <= it <= 400

// Returns a run with no mistakes, at a pace that's a percentage.
fn even_run(pace: Int, missed: [Int]) -> Run {
  times = [100, 200, 300, 200, 100, 300, 200].map(seconds => seconds * pace / 100)
  samples.run("31 32 33 34 35 36", times, missed)
}

// The claims only cover a fit that succeeds.
test "an odd race can still be fitted" (sketches: List<Sketch>) {
  expect for_race(sketches.map(sketch => sketch.run()), 3).size == sketches.size
}

test "the order of the runners changes nothing, with mistakes and missing punches" (seed: u64) {
  var rng = random.new(seed)
  race = List.filled_by(8, _ => {
    times = List.filled_by(8, _ => rng.between(100, 200))
    samples.run("31 32 31 32 33 34 35", times, missed: [rng.between(1, 7)])
  })

  expect for_race(race, 3).map(estimate => estimate.splits)
    == for_race(race.reversed(), 3).reversed().map(estimate => estimate.splits)
}

test "a leg that's slow for everyone isn't a mistake" {
  race = samples.field("31 32 33 34", [100, 100, 2000, 100, 100], [80, 90, 100, 110, 120])
  expect for_race(race, 5).all(estimate => estimate.lost == 0)
}

test "nobody loses time at an even pace, however the courses' paces differ" (
  long: [Percent; 5],
  short: [Percent; 5],
) {
  race = samples.field("31 32 33 34", [100, 200, 300, 200, 100], long.map(pace => Int(pace)))
    + samples.field("31 51 52", [100, 400, 200, 300], short.map(pace => Int(pace)))
  for estimate in for_race(race, 5) {
    expect estimate.lost == 0 and estimate.splits.all(judged => judged.verdict is :expected(_))
  }
}

// The slow runners have times for some legs, and the fast ones for others.
test "other runners' missing punches don't turn slowness into a mistake" {
  race = [
    even_run(140, [2]),
    even_run(130, [6]),
    even_run(70, [2, 6]),
    even_run(190, []),
    even_run(200, []),
  ]
  expect for_race(race, 3).map(estimate => estimate.lost) == [0, 0, 0, 0, 0]
}

test "at an even pace, each expected time is the real one, whichever punches are missing" {
  var rng = random.new(1)
  for _ in 0..300 {
    race = List.filled_by(7, _ => {
      even_run(rng.between(50, 400), [1, 2, 3, 4, 5, 6].filter(_ => rng.chance(0.2)))
    })

    for judged in for_race(race, 3).flat_map(estimate => estimate.splits) {
      if judged.verdict is :expected(seconds) { expect seconds == judged.split.seconds }
    }
  }
}
