// Which legs a runner is measured on, when finishers don't join them all.
import /src/estimates { for_race }
import /src/runs { Leg }
import /src/samples

// Returns the first digit that a leg's codes share, which is 3 or 4 on the two courses below.
fn digit_of(leg: Leg) -> u8? {
  digits = [leg.origin[0], leg.target[0]].filter(byte => byte.is_digit())
  if digits.all(digit => digit == digits[0]) { digits[0] } else { none }
}

// The two courses share no leg, and one is three times as slow. The runner goes back and forth.
test "a runner is measured on just one network, whichever punches they missed" {
  route = each("31 32 33 42 43 44", "41 42 31 32 33 34 44", "31 32 41 42 43 33 34")
  count = route.words().count() + 1
  missed = List.filled_by(count, index => index + 1).filter(_ => each(false, true))
  run = samples.run(route, List.filled(count, 200), missed)
  race = [run]
    + samples.field("31 32 33 34", [100; 5], [100; 5])
    + samples.field("41 42 43 44", [100; 5], [300; 5])

  // Only a finisher with a pace can join the two courses.
  timed = run.splits
    .filter(split => not split.is_merged())
    .filter_map(split => digit_of(run.course.leg(split.from)))
  most = timed.map(digit => timed.count(other => other == digit)).max()
  home = timed.first_where(digit => timed.count(other => other == digit) == most)
  measured = timed.filter(digit => run.is_finished() or digit == home)

  estimate = for_race(race, 5)[0]
  expect (estimate.pace is not none) == (measured.size >= 3)
  for judged in estimate.splits {
    var is_measured = measured.size >= 3
    for position in judged.split.from..judged.split.to {
      if not measured.any(digit => digit == digit_of(run.course.leg(position))) {
        is_measured = false
      }
    }

    if is_measured {
      expect judged.verdict == :expected(judged.split.seconds)
    } else {
      expect judged.verdict is not :expected(_)
    }
  }
}

test "legs that only the run-in joins can be compared" {
  race = [samples.run("31 32 41 42 43 100", [200; 7], missed: [7])]
    + samples.field("31 32 33 100", [100; 5], [100; 5])
    + samples.field("41 42 43 100", [100; 5], [300; 5])
  expect for_race(race, 5)[0].splits.count(judged => judged.verdict == :expected(200)) == 5
}
