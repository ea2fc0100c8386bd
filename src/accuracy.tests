// Makes up races whose mistakes are known, and measures how well the estimates recover them.
import random
import ./estimates { Estimate }
import ./runs { Leg, Run }
import ./samples

// Three courses, which share some legs. The shorter ones have slower runners.
const courses: List<(Text, F64)> = [
  ("31 32 33 34 35 36 37 38 39 40 41 42 43 100", 0.8),
  ("31 32 51 52 53 37 38 54 55 56 100", 1.1),
  ("61 62 53 37 63 64 65 66 100", 1.5),
]

// The same, but the third shares five legs besides the run-in, and not just one.
const linked_courses: List<(Text, F64)> = courses[..2] + [("31 62 53 37 38 64 42 43 100", 1.5)]

data Planted { run: Run, mistakes: List<Int> }

// Each course has `field` runners. Each leg varies by about `noise` of itself, and one in five has
// a mistake of between 30 seconds and 5 minutes.
fn planted_race(
  seed: u64,
  field: Int = 25,
  noise: F64 = 0.05,
  is_linked: Bool = false,
) -> List<Planted> {
  var rng = random.new(seed), race = List<Planted>(), difficulties = Map<Leg, Int>()
  for (codes, course_pace) in (if is_linked { linked_courses } else { courses }) {
    course = samples.course(codes)
    for _ in 0..field {
      pace = course_pace * (0.15 * rng.normal()).exp()
      var legs = List<Int>(), mistakes = List<Int>()
      for position in 0..course.controls.size - 1 {
        difficulty = difficulties.get_or_insert(course.leg(position), rng.between(40, 300))
        clean = F64(difficulty) * pace * (noise * rng.normal()).exp()
        mistake = if rng.chance(0.2) { rng.between(30, 300) } else { 0 }
        legs.push((clean.to_int() else panic("a leg's time is finite")) + mistake)
        mistakes.push(mistake)
      }

      race.push(Planted { run: samples.run(codes, legs), mistakes })
    }
  }

  race
}

fn estimated(race: [Planted]) -> List<(Planted, Estimate)> {
  all = estimates.for_race(race.map(runner => runner.run), 5)
  List.filled_by(race.size, index => (race[index], all[index]))
}

// Returns the percentage of planted mistakes that were reported, and of clean legs that were.
fn percents_reported(race: [(Planted, Estimate)], with_run_in: Bool = true) -> (F64, F64) {
  var planted = 0, found = 0, clean_legs = 0, false_alarms = 0
  for (runner, estimate) in race {
    for position, mistake in runner.mistakes {
      if position == runner.mistakes.size - 1 and not with_run_in { continue }
      is_reported = estimate.splits[position].lost() > 0
      if mistake > 0 { planted += 1 } else { clean_legs += 1 }
      if is_reported and mistake > 0 { found += 1 }
      if is_reported and mistake == 0 { false_alarms += 1 }
    }
  }

  (100.0 * F64(found) / F64(planted), 100.0 * F64(false_alarms) / F64(clean_legs))
}

test "planted mistakes are found, and clean legs are left alone" {
  (found, false_alarms) = percents_reported(estimated(planted_race(each(1, 2, 3, 4, 5))))
  expect found >= 90.0
  expect false_alarms <= 1.0
}

// Returns how far the clean times are from the true ones, as a percentage of the true ones.
fn percent_error(race: [(Planted, Estimate)]) -> F64 {
  error = race.sum(((runner, estimate)) => (estimate.lost - runner.mistakes.sum()).abs())
  total = race.sum(((runner, _)) => (runner.run.recorded_time() else 0) - runner.mistakes.sum())
  100.0 * F64(error) / F64(total)
}

test "clean times are close to the true ones" {
  race = estimated(planted_race(each(1, 2, 3, 4, 5)))
  expect percent_error(race) < 1.5

  // Most of that error is from runners with a mistake on about half of their legs, which looks like
  // a slow pace. Knowing every true pace and difficulty would still leave about 0.55%.
  isolated = race.filter(((runner, _)) => {
    runner.mistakes.count(mistake => mistake > 0) * 100 < runner.mistakes.size * 40
  })

  expect percent_error(isolated) < 0.8
}

// These are the percentages that README.md gives. Each is a little worse than what was measured, so
// that they catch a fit that gets worse. The last two are for the worst single race.
// `small` has looser limits than `linked`, because the run-in may not correct the scale when most
// of a course go wrong on its one linking leg.
table Field | runners: Int | is_linked: Bool | found: F64 | flagged: F64 | error: F64
    | worst_found: F64 | worst_error: F64 {
  linked | 5  | true  | 85.0 | 0.7 | 3.1  | 65.0 | 8.0
  small  | 5  | false | 85.0 | 0.9 | 3.3  | 63.0 | 9.0
  medium | 10 | false | 92.0 | 0.7 | 1.6  | 85.0 | 3.5
  large  | 25 | false | 94.0 | 0.7 | 1.25 | 89.0 | 1.8
}

test "accuracy holds up as far as the size of the field allows" {
  field = each(Field.all)
  races = List.filled_by(
    40,
    index => estimated(
      planted_race(u64(index + 1), field.runners, noise: 0.06, is_linked: field.is_linked)
    ),
  )
  for race in races {
    expect percents_reported(race).0 >= field.worst_found
    expect percent_error(race) < field.worst_error
  }

  pooled = races.flat_map(race => race)
  (found, false_alarms) = percents_reported(pooled)
  expect found >= field.found
  expect false_alarms <= field.flagged
  expect percents_reported(pooled, with_run_in: false).1 <= 0.7
  expect percent_error(pooled) < field.error
}

test "five runners on a course get an estimate for every leg, and four only for shared legs" {
  for (_, estimate) in estimated(planted_race(1, field: 5)) {
    expect estimate.splits.all(judged => judged.verdict is :expected(_))
  }

  // The first course shares its legs from the start, 31, 37 and 100.
  (_, first) = estimated(planted_race(1, field: 4))[0]
  with_estimate = first.splits.filter(judged => judged.verdict is :expected(_))
  expect with_estimate.map(judged => first.run.course.controls[judged.split.from])
    == ["start", "31", "37", "100"]
}

test "the order of the runners changes nothing" {
  race = planted_race(1).map(runner => runner.run)
  expect estimates.for_race(race, 5).map(estimate => estimate.splits)
    == estimates.for_race(race.reversed(), 5).reversed().map(estimate => estimate.splits)
}
