// A runner's mistake isn't charged to anyone else.
import random
import /src/estimates { for_race }
import /src/runs { Run }
import /src/samples
import ./even_races { Plan, chained_race, fork_position, forked_race, overlapping_race }

// Returns one course's runs, each with at most one mistake, which may be too small to count. They
// crowd onto a few legs in a row, so most may go wrong on one or another, but under half on each.
fn with_crowded_mistakes(edit rng: random.Rng, plans: [Plan]) -> List<Run> {
  leg_count = plans[0].legs.size
  first_trap = if rng.chance(0.5) { 0 } else { rng.below(leg_count) }
  traps = rng.between(2, 4)
  var mistakes = List.filled(leg_count, 0), actual = copy plans
  for edit plan in actual {
    position = (first_trap + rng.below(traps)) % leg_count
    if 2 * (mistakes[position] + 1) < plans.size {
      mistakes[position] += 1
      plan.legs[position] += rng.between(15, 600)
    }
  }

  actual.map(plan => plan.run())
}

// Each runner on the forked course has a fork of their own, and both courses begin with start-31.
test "a mistake on a forked course is found, and isn't blamed on another course" {
  forks = each(6, 7)
  forked = List.filled_by(forks, fork => {
    first_leg = if fork == 0 { 220 } else { 100 }
    samples.run("31 32 33 34 {41 + fork} 35", [first_leg, 100, 100, 100, 100, 100, 100])
  })

  race = forked + samples.field("31 52 53 54", [100; 5], [150; 5])
  expect for_race(race, 5).map(estimate => estimate.lost) == [120] + List.filled(forks + 4, 0)
}

test "a lone mistake moves nobody's expected times, whoever makes it" (seed: u64) {
  var rng = random.new(seed)
  plans = forked_race(edit rng)
  for _ in 0..3 {
    var actual = copy plans
    edit unlucky = actual[rng.below(actual.size)]
    position = if rng.chance(0.5) { 0 } else { rng.below(unlucky.legs.size) }
    unlucky.plant_mistake(edit rng, position)

    race = actual.map(plan => plan.run())
    for runner, estimate in for_race(race, 3) {
      for judged in estimate.splits {
        planned = plans[runner].legs[judged.split.from..judged.split.to].sum()
        is_forked = judged.split.from <= fork_position <= judged.split.to
        if is_forked and judged.verdict == :too_few_finishers { continue }
        expect judged.verdict == :expected(planned)
      }
    }
  }
}

// Two runners can't outvote a mistake, and the first and third courses are only joined through
// them.
test "a lone mistake on a small course that joins two others is charged to nobody else" (
  seed: u64,
) {
  var rng = random.new(seed)
  sizes = [rng.between(3, 7), rng.between(1, 2), rng.between(3, 7), rng.between(0, 7)]
  plans = chained_race(edit rng, sizes, [6; 4])
  unlucky = sizes[0]
  for position in 0..plans[unlucky].legs.size {
    var actual = copy plans
    actual[unlucky].plant_mistake(edit rng, position)
    for runner, estimate in for_race(actual.map(plan => plan.run()), 3) {
      expect runner == unlucky or estimate.lost == 0
    }
  }
}

test "no clean split is charged while fewer than half of a course go wrong on any leg" (seed: u64) {
  var rng = random.new(seed)
  for _ in 0..10 {
    courses = overlapping_race(edit rng)
    plans = courses.flat_map(course => course)
    race = courses.flat_map(course => with_crowded_mistakes(edit rng, course))
    for runner, estimate in for_race(race, 5) {
      for position, judged in estimate.splits {
        expect judged.verdict is :expected(_)
        expect judged.lost() == 0 or judged.split.seconds > plans[runner].legs[position]
      }
    }
  }
}
