// A runner's mistake isn't charged to anyone else.
import random
import /src/estimates { for_race }
import /src/runs { Leg, Run }
import /src/samples
import ./even_races { Plan, chained_race, fork_position, overlapping_courses, planned_race }

// Each runner on the forked course has a fork of their own, and both courses begin with start-31.
test "a mistake on a forked course is found, and isn't blamed on another course" {
  forks = each(6, 7)
  forked = List.filled_by(forks, fork => {
    first_leg = if fork == 0 { 220 } else { 100 }
    samples.run("31 32 33 34 {41 + fork} 35", [first_leg, 100, 100, 100, 100, 100, 100])
  })

  race = forked + samples.field("31 52 53 54", [100; 5], [150; 5])
  expect for_race(race, 5).map(estimate => estimate.lost) == [120] + List.filled(forks + 4, 0)
}

test "a lone mistake moves nobody's expected times, whoever makes it" (seed: u64) {
  var rng = random.new(seed)
  plans = planned_race(edit rng)
  for _ in 0..3 {
    var actual = copy plans
    edit unlucky = actual[rng.below(actual.size)]
    position = if rng.chance(0.5) { 0 } else { rng.below(unlucky.legs.size) }

    // This is over both 15% and 15 seconds, so it's a mistake.
    unlucky.legs[position] += unlucky.legs[position] / 5 + rng.between(30, 600)

    race = actual.map(plan => plan.run())
    for runner, estimate in for_race(race, 3) {
      for judged in estimate.splits {
        planned = plans[runner].legs[judged.split.from..judged.split.to].sum()
        is_forked = judged.split.from <= fork_position <= judged.split.to
        if is_forked and judged.verdict == :too_few_finishers { continue }
        expect judged.verdict == :expected(planned)
      }
    }
  }
}

// Two runners can't outvote a mistake, and the first and third courses are only joined through
// them.
test "a lone mistake on a small course that joins two others is charged to nobody else" (
  seed: u64,
) {
  var rng = random.new(seed)
  sizes = [rng.between(3, 7), rng.between(1, 2), rng.between(3, 7), rng.between(0, 7)]
  plans = chained_race(edit rng, sizes, [6; 4]).map(runner => runner.plan)
  unlucky = sizes[0]
  for position, seconds in plans[unlucky].legs {
    var actual = copy plans
    actual[unlucky].legs[position] += seconds / 5 + rng.between(30, 600)
    for runner, estimate in for_race(actual.map(plan => plan.run()), 3) {
      expect runner == unlucky or estimate.lost == 0
    }
  }
}

// The mistakes crowd onto a few legs in a row, so most of a course may go wrong on one or another.
test "no clean split is charged while fewer than half of a course go wrong on any leg" (seed: u64) {
  var rng = random.new(seed)
  for _ in 0..10 {
    var plans = List<Plan>(), race = List<Run>(), difficulties = Map<Leg, Int>()
    for route in overlapping_courses(edit rng) {
      course = samples.course(route)
      typical = List.filled_by(course.controls.size - 1, position => {
        difficulties.get_or_insert(course.leg(position), rng.between(30, 400))
      })

      size = rng.between(5, 9)
      course_pace = rng.between(70, 200)
      first_trap = if rng.chance(0.5) { 0 } else { rng.below(typical.size) }
      traps = rng.between(2, 4)
      var mistakes = List.filled(typical.size, 0)
      for _ in 0..size {
        pace = course_pace + rng.between(0, 60)
        var times = typical.map(seconds => seconds * pace / 100)
        plans.push(Plan { codes: route, legs: times, missed: [] })
        position = (first_trap + rng.below(traps)) % times.size
        if 2 * (mistakes[position] + 1) < size {
          mistakes[position] += 1
          times[position] += rng.between(15, 600)
        }

        race.push(samples.run(route, times))
      }
    }

    for runner, estimate in for_race(race, 5) {
      for position, judged in estimate.splits {
        expect judged.verdict is :expected(_)
        expect judged.lost() == 0 or judged.split.seconds > plans[runner].legs[position]
      }
    }
  }
}
