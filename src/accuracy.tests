// Makes up races whose mistakes are known, and measures how well the estimates recover them.
import random
import ./estimates { Estimate }
import ./runs { Leg, Run }
import ./samples

// Three courses, which share some legs. The shorter ones have slower runners.
const courses: List<(Text, F64)> = [
  ("31 32 33 34 35 36 37 38 39 40 41 42 43 100", 0.8),
  ("31 32 51 52 53 37 38 54 55 56 100", 1.1),
  ("61 62 53 37 63 64 65 66 100", 1.5),
]

data Planted { run: Run, mistakes: List<Int> }

// Each leg varies by about 5%, and one in five has a mistake of between 30 seconds and 5 minutes.
fn planted_race(seed: u64) -> List<Planted> {
  var rng = random.new(seed), race = List<Planted>(), difficulties = Map<Leg, Int>()
  for (codes, course_pace) in courses {
    course = samples.course(codes)
    for _ in 0..25 {
      pace = course_pace * (0.15 * rng.normal()).exp()
      var legs = List<Int>(), mistakes = List<Int>()
      for position in 0..course.controls.size - 1 {
        difficulty = difficulties.get_or_insert(course.leg(position), rng.between(40, 300))
        clean = F64(difficulty) * pace * (0.05 * rng.normal()).exp()
        mistake = if rng.chance(0.2) { rng.between(30, 300) } else { 0 }
        legs.push((clean.to_int() else panic("a leg's time is finite")) + mistake)
        mistakes.push(mistake)
      }

      race.push(Planted { run: samples.run(codes, legs), mistakes })
    }
  }

  race
}

fn estimated(race: [Planted]) -> List<(Planted, Estimate)> {
  all = estimates.for_race(race.map(runner => runner.run), 5)
  List.filled_by(race.size, index => (race[index], all[index]))
}

test "planted mistakes are found, and clean legs are left alone" {
  var planted = 0, found = 0, clean_legs = 0, false_alarms = 0
  for (runner, estimate) in estimated(planted_race(each(1, 2, 3, 4, 5))) {
    for position, mistake in runner.mistakes {
      is_reported = estimate.splits[position].lost() > 0
      if mistake > 0 { planted += 1 } else { clean_legs += 1 }
      if is_reported and mistake > 0 { found += 1 }
      if is_reported and mistake == 0 { false_alarms += 1 }
    }
  }

  expect found * 100 >= planted * 90
  expect false_alarms * 100 <= clean_legs
}

// Returns how far the clean times are from the true ones, as a percentage of the true ones.
fn percent_error(race: [(Planted, Estimate)]) -> F64 {
  error = race.sum(((runner, estimate)) => (estimate.lost - runner.mistakes.sum()).abs())
  total = race.sum(((runner, _)) => (runner.run.recorded_time() else 0) - runner.mistakes.sum())
  100.0 * F64(error) / F64(total)
}

test "clean times are close to the true ones" {
  race = estimated(planted_race(each(1, 2, 3, 4, 5)))
  expect percent_error(race) < 1.5

  // Most of that error is from runners with a mistake on about half of their legs, which looks like
  // a slow pace. Knowing every true pace and difficulty would still leave about 0.55%.
  isolated = race.filter(((runner, _)) => {
    runner.mistakes.count(mistake => mistake > 0) * 100 < runner.mistakes.size * 40
  })

  expect percent_error(isolated) < 0.8
}

test "the order of the runners changes nothing" {
  race = planted_race(1).map(runner => runner.run)
  expect estimates.for_race(race, 5).map(estimate => estimate.splits)
    == estimates.for_race(race.reversed(), 5).reversed().map(estimate => estimate.splits)
}
