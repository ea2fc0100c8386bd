import random
import ./fitter { Fit, Fitter, Positive }
import ./samples

const codes = "31 32 33 34"
const legs = [100, 200, 300, 200, 100]

// Estimates a run in a race with five others, who make no mistakes.
fn among_others(run: Run) -> Estimate {
  for_race([run] + samples.field(codes, legs, [80, 90, 100, 110, 120]), 5)[0]
}

fn Estimate.losses(self) -> List<Int> { @splits.map(judged => judged.lost()) }

test "a mistake has to be both 15 seconds and 15%" {
  expect loss(54, 40) == 0 and loss(55, 40) == 15
  expect loss(229, 200) == 0 and loss(230, 200) == 30
  expect loss(100, 200) == 0
}

test "an isolated mistake comes off the clean time" {
  estimate = among_others(samples.run(codes, [100, 200, 420, 200, 100]))
  expect estimate.losses() == [0, 0, 120, 0, 0]
  expect estimate.lost == 120 and estimate.clean_time == 900
}

test "a mistake of exactly 15% is found in full, at any pace" {
  pace = each(5..=40)
  run = samples.run(codes, [10, 23, 30, 20, 10].map(seconds => seconds * pace))
  expect among_others(run).losses() == [0, 3 * pace, 0, 0, 0]
}

test "being slow on every leg isn't a mistake" {
  estimate = among_others(samples.run(codes, [300, 600, 900, 600, 300]))
  expect estimate.lost == 0 and estimate.clean_time == 2700
}

test "a slow runner's mistake is measured at their own pace" {
  expect among_others(samples.run(codes, [200, 500, 600, 400, 200])).losses() == [0, 100, 0, 0, 0]
}

test "a leg that's slow for everyone isn't a mistake" {
  race = samples.field(codes, [100, 100, 2000, 100, 100], [80, 90, 100, 110, 120])
  expect for_race(race, 5).all(estimate => estimate.lost == 0)
}

test "a merged split has one loss" {
  estimate = among_others(samples.run(codes, [100, 260, 360, 200, 100], missed: [2]))
  expect estimate.losses() == [0, 120, 0, 0] and estimate.clean_time == 900
}

test "a leg with too few finishers counts as it was run" {
  estimate = among_others(samples.run("31 32 33 99", [100, 260, 300, 5000, 100]))
  expect estimate.splits[3].verdict == :too_few_finishers
  expect estimate.losses() == [0, 60, 0, 0, 0] and estimate.clean_time == 5700
}

test "a merged split needs enough finishers on each of its legs" {
  estimate = among_others(samples.run("{codes} 99", [100, 200, 300, 900, 100, 100], missed: [4]))
  expect estimate.splits[3].verdict == :too_few_finishers
}

test "a runner with only a finish time has no pace" {
  estimate = among_others(samples.run(codes, [900; 5], missed: [1, 2, 3, 4]))
  expect estimate.splits[0].verdict == :no_pace and estimate.clean_time == 4500
}

test "a runner who gave up has losses, but no clean time" {
  estimate = among_others(samples.run(codes, [100, 200, 300, 900, 100], missed: [5]))
  expect estimate.losses() == [0, 0, 0, 700] and estimate.clean_time is none
}

test "only a merged split with an estimate counts as skipping, however quick the others are" {
  expect among_others(samples.run(codes, [100, 10, 300, 200, 100])).clean_time == 710
  unjudged = samples.run("{codes} 99", [100, 200, 300, 5, 5, 100], missed: [4])
  expect among_others(unjudged).clean_time == 710
}

test "a runner who skipped controls keeps their losses, and is a finisher of their other legs" {
  skipper = samples.run(codes, [160, 200, 300, 50, 50], missed: [4])
  all = for_race(
    [skipper] + samples.field(codes, legs, [100; 3]) + samples.field("50 51 33 34", legs, [100; 4]),
    4,
  )
  expect all[0].clean_time is none and all[0].losses() == [60, 0, 0, 0]
  expect all[1].splits[0].verdict == :expected(100)
}

fn pace_of(factor: Positive) -> Pace { Pace { factor, field: 0 } }

// Gives the course's first legs these difficulties, in the same field as pace_of's.
fn difficulties_of(route: Str, seconds: [Positive]) -> Map<Leg, Difficulty> {
  Map.of_pairs(List.filled_by(seconds.size, position => {
    (samples.course(route).leg(position), Difficulty { seconds: seconds[position], field: 0 })
  }))
}

fn fit_with(pace: Positive) -> Fit {
  Fit { paces: [pace_of(pace)], difficulties: difficulties_of(codes, [10.0]) }
}

test "Python can't give an estimate to a leg with too few finishers" {
  Fitter.fit.answer_next(:ok(fit_with(1.0)))
  expect for_race([samples.run(codes, legs)], 5)[0].splits[0].verdict == :too_few_finishers
}

test "an expected time is the runner's own pace times its legs' sum, rounded once" {
  difficulties = difficulties_of("31 32", [10.2, 20.2, 30.5])
  paces: List<Pace?> = [pace_of(1.0), pace_of(2.0), none]
  Fitter.fit.answer_next(:ok(Fit { paces, difficulties }))

  whole = samples.run("31 32", [60; 3])
  all = for_race([whole, samples.run("31 32", [60; 3], missed: [1]), whole], 2)
  verdicts = all.map(estimate => estimate.splits.map(judged => judged.verdict))
  expect verdicts[0] == [:expected(10), :expected(20), :expected(31)]
  expect verdicts[1] == [:expected(61), :expected(61)]
  expect verdicts[2] == [:no_pace, :no_pace, :no_pace]
}

test "a set's own run-in comes before the shared one, in a merged split too" {
  difficulties = difficulties_of("31", [100.0, 50.0])
  own = Pace { ..pace_of(2.0), run_ins: Map.of_pairs([(samples.course("31").leg(1), 10.0)]) }
  Fitter.fit.answer_next(:ok(Fit { paces: [pace_of(2.0), own, own], difficulties }))

  whole = samples.run("31", [60; 2])
  all = for_race([whole, whole, samples.run("31", [60; 2], missed: [1])], 2)
  expect all.map(estimate => estimate.splits[estimate.splits.size - 1].verdict)
    == [:expected(100), :expected(20), :expected(220)]
}

test "one leg in another field leaves a split with no estimate, but the other reasons come first" {
  (least, fitted_legs, has_pace, verdict) = each(
    (2, 2, false, Verdict.too_few_finishers),
    (1, 2, true, Verdict.no_difficulty),
    (1, 3, false, Verdict.no_pace),
    (1, 3, true, Verdict.not_comparable),
  )
  var difficulties = difficulties_of("31 32", List.filled(fitted_legs, 60.0))
  difficulties[samples.course("31 32").leg(each(0, 1))] = Difficulty { seconds: 60.0, field: 1 }
  pace: Pace? = if has_pace { pace_of(1.0) } else { none }
  Fitter.fit.answer_next(:ok(Fit { paces: [pace, pace], difficulties }))

  race = [samples.run("31 32", [60; 3], missed: [1, 2]), samples.run("31 32", [60; 3])]
  expect for_race(race, least)[0].splits[0].verdict == verdict
}

test "an absurd expected time is a failure" {
  Fitter.fit.answer_next(:ok(fit_with(1e300)))
  expect for_race([samples.run(codes, legs)], 1) fails FitFailed { .. }
}

test "Python has to give exactly one pace for each runner" {
  count = each(0, 1, 3)
  Fitter.fit.answer_next(:ok(Fit { ..fit_with(1.0), paces: List.filled(count, pace_of(1.0)) }))

  expect for_race(samples.field(codes, legs, [100, 110]), 1) fails FitFailed { .. }
}

// Few codes make courses share and repeat legs. Times run from nothing to an hour.
type Code = Int where 31 <= it <= 32
type LegSeconds = Int where 0 <= it <= 3600
type Position = Int where 0 <= it <= 12
data Sketch { legs: [(Code, LegSeconds); 5], missed: [Position; 2] }

fn Sketch.run(self) -> Run {
  samples.run(
    @legs.map(((code, _)) => "{code}").join(" "),
    @legs.map(((_, seconds)) => Int(seconds)) + [30],
    missed: @missed.map(position => Int(position)),
  )
}

// The claims only cover a fit that succeeds.
test "an odd race can still be fitted" (sketches: List<Sketch>) {
  expect for_race(sketches.map(sketch => sketch.run()), 3).size == sketches.size
}

type Percent = Int where 50 <= it <= 400

test "nobody loses time at an even pace, however the courses' paces differ" (
  long: [Percent; 5],
  short: [Percent; 5],
) {
  race = samples.field(codes, legs, long.map(pace => Int(pace)))
    + samples.field("31 51 52", [100, 400, 200, 300], short.map(pace => Int(pace)))
  for estimate in for_race(race, 5) {
    expect estimate.lost == 0 and estimate.splits.all(judged => judged.verdict is :expected(_))
  }
}

// Returns a run with no mistakes, at a pace that's a percentage.
fn even_run(pace: Int, missed: [Int]) -> Run {
  times = [100, 200, 300, 200, 100, 300, 200].map(seconds => seconds * pace / 100)
  samples.run("31 32 33 34 35 36", times, missed)
}

// The slow runners have times for some legs, and the fast ones for others.
test "other runners' missing punches don't turn slowness into a mistake" {
  race = [
    even_run(140, [2]),
    even_run(130, [6]),
    even_run(70, [2, 6]),
    even_run(190, []),
    even_run(200, []),
  ]
  expect for_race(race, 3).map(estimate => estimate.lost) == [0, 0, 0, 0, 0]
}

test "at an even pace, each expected time is the real one, whichever punches are missing" {
  var rng = random.new(1)
  for _ in 0..300 {
    race = List.filled_by(7, _ => {
      even_run(rng.between(50, 400), [1, 2, 3, 4, 5, 6].filter(_ => rng.chance(0.2)))
    })

    for judged in for_race(race, 3).flat_map(estimate => estimate.splits) {
      if judged.verdict is :expected(seconds) { expect seconds == judged.split.seconds }
    }
  }
}

test "the order of the runners changes nothing, with mistakes and missing punches" (seed: u64) {
  var rng = random.new(seed)
  race = List.filled_by(8, _ => {
    times = List.filled_by(8, _ => rng.between(100, 200))
    samples.run("31 32 31 32 33 34 35", times, missed: [rng.between(1, 7)])
  })

  expect for_race(race, 3).map(estimate => estimate.splits)
    == for_race(race.reversed(), 3).reversed().map(estimate => estimate.splits)
}

// Each runner on the forked course has a fork of their own, and both courses begin with start-31.
test "a mistake on a forked course is found, and isn't blamed on another course" {
  forks = each(6, 7)
  forked = List.filled_by(forks, fork => {
    first_leg = if fork == 0 { 220 } else { 100 }
    samples.run("31 32 33 34 {41 + fork} 35", [first_leg, 100, 100, 100, 100, 100, 100])
  })

  race = forked + samples.field("31 52 53 54", [100; 5], [150; 5])
  expect for_race(race, 5).map(estimate => estimate.lost) == [120] + List.filled(forks + 4, 0)
}

// What a runner would do with no mistake.
data Plan { codes: Text, legs: List<Int>, missed: List<Int> }

fn Plan.run(self) -> Run { samples.run(@codes, @legs, @missed) }

const fork_position = 10

// Three courses at different paces share only their first leg. Each may have forks, and a butterfly
// whose loops come in any order. Two runners on each miss a punch, which leaves at least three with
// all their times: the fewest that can outvote a mistake.
fn planned_race(edit rng: random.Rng) -> List<Plan> {
  var plans = List<Plan>(), difficulties = Map<Leg, Int>()
  for name in ["a", "b", "c"] {
    forks = rng.between(1, 3)
    has_butterfly = rng.chance(0.5)
    course_pace = rng.between(8, 20)
    for runner in 0..rng.between(5, 9) {
      var loops = ["x", "y", "z"].map(wing => "{name}{wing} {name}2")
      if has_butterfly { rng.shuffle(edit loops) }
      route = "31 {name}1 {name}2 {loops.join(" ")} {name}3{rng.between(1, forks)} {name}4"
      course = samples.course(route)
      pace = course_pace + rng.between(0, 6)
      times = List.filled_by(course.controls.size - 1, position => {
        pace * difficulties.get_or_insert(course.leg(position), rng.between(4, 30))
      })

      missed: List<Int> = if runner < 2 { [rng.between(1, times.size - 1)] } else { [] }
      plans.push(Plan { codes: route, legs: times, missed })
    }
  }

  plans
}

test "a lone mistake moves nobody's expected times, whoever makes it" (seed: u64) {
  var rng = random.new(seed)
  plans = planned_race(edit rng)
  for _ in 0..3 {
    var actual = copy plans
    edit unlucky = actual[rng.below(actual.size)]
    position = if rng.chance(0.5) { 0 } else { rng.below(unlucky.legs.size) }

    // This is over both 15% and 15 seconds, so it's a mistake.
    unlucky.legs[position] += unlucky.legs[position] / 5 + rng.between(30, 600)

    race = actual.map(plan => plan.run())
    for runner, estimate in for_race(race, 3) {
      for judged in estimate.splits {
        planned = plans[runner].legs[judged.split.from..judged.split.to].sum()
        is_forked = judged.split.from <= fork_position <= judged.split.to
        if is_forked and judged.verdict == :too_few_finishers { continue }
        expect judged.verdict == :expected(planned)
      }
    }
  }
}

// All four share the run-in. Otherwise the second shares a leg or more with the first and the
// third, and the last shares nothing.
fn chained_courses(edit rng: random.Rng) -> List<Text> {
  from_first = ["31", "32", "33"][..rng.between(1, 3)].join(" ")
  from_third = ["52", "53", "54"][rng.below(3)..].join(" ")
  ["31 32 33 34 100", "{from_first} {from_third} 100", "51 52 53 54 100", "61 62 63 100"]
}

data EvenRunner { plan: Plan, pace: Int }

// Each course has as many runners as `sizes` says. They keep to their own paces, but for the
// run-in, which is as difficult for them as `run_ins` says.
fn chained_race(edit rng: random.Rng, sizes: [Int], run_ins: [Int]) -> List<EvenRunner> {
  var runners = List<EvenRunner>(), difficulties = Map<Leg, Int>()
  for index, route in chained_courses(edit rng) {
    course = samples.course(route)
    forest = List.filled_by(course.controls.size - 2, position => {
      difficulties.get_or_insert(course.leg(position), rng.between(4, 30))
    })

    course_pace = rng.between(8, 20)
    for _ in 0..sizes[index] {
      pace = course_pace + rng.between(0, 6)
      times = (forest + [run_ins[index]]).map(difficulty => difficulty * pace)
      runners.push(EvenRunner { plan: Plan { codes: route, legs: times, missed: [] }, pace })
    }
  }

  runners
}

fn Estimate.before_run_in(self) -> [JudgedSplit] { @splits[..@splits.size - 1] }

test "the other legs decide how paces compare, however few runners join the courses" (seed: u64) {
  var rng = random.new(seed)
  sizes = [rng.between(3, 7), rng.between(1, 5), rng.between(3, 7), rng.between(3, 7)]
  run_ins = List.filled_by(4, _ => rng.between(4, 12))
  runners = chained_race(edit rng, sizes, run_ins)
  all = for_race(runners.map(runner => runner.plan.run()), 3)
  for estimate in all {
    for judged in estimate.before_run_in() {
      leg = estimate.run.course.leg(judged.split.from)
      is_rare = sizes[1] < 3 and leg.origin.starts_with("3") and leg.target.starts_with("5")
      expect judged.verdict
        == if is_rare { :too_few_finishers } else { :expected(judged.split.seconds) }
    }
  }

  scales =
    List.filled_by(sizes[..3].sum(), i => (all[i].pace?.factor else 0.0) / F64(runners[i].pace))
  expect scales.all(scale => (scale / scales[0] - 1.0).abs() < 1e-6)
}

test "a course's speed on the run-in moves no other expected time, in an uneven race" (seed: u64) {
  var rng = random.new(seed)
  sizes = [rng.between(1, 7), rng.between(3, 7), rng.between(1, 7), rng.between(0, 7)]
  var plans = chained_race(edit rng, sizes, [2; 4]).map(runner => runner.plan)
  for edit plan in plans {
    for edit seconds in plan.legs {
      seconds += rng.below(seconds / 8) + if rng.chance(0.2) { rng.between(30, 300) } else { 0 }
    }
  }

  before = for_race(plans.map(plan => plan.run()), 3)
  var factors = Map<Text, Int>()
  for edit plan in plans {
    plan.legs[plan.legs.size - 1] *= factors.get_or_insert(plan.codes, rng.between(1, 4))
  }

  for runner, estimate in for_race(plans.map(plan => plan.run()), 3) {
    expect estimate.before_run_in() == before[runner].before_run_in()
  }
}

test "the run-in joins courses that nothing else does, and is judged like any leg" {
  race = samples.field("31 32 100", [100; 4], [100; 5])
    + samples.field("41 42 100", [300, 300, 300, 100], [400; 4])
    + [samples.run("41 42 100", [1200, 1200, 1200, 500])]
  all = for_race(race, 5)
  expect [all[0], all[9]].map(estimate => (estimate.pace?.factor else 0.0).to_fixed(2))
    == ["0.50", "2.00"]
  expect all.map(estimate => estimate.lost) == List.filled(9, 0) + [100]
}

test "the run-in is one of the three splits that give a pace, on a course of any size" {
  position = each(0..3)
  var times = [100; 3], losses = [0; 3]
  times[position] = 120
  losses[position] = 20
  race = [samples.run("31 100", times)]
    + samples.field("31 100", [100; 3], List.filled(each(0, 1, 4), 100))
    + samples.field("31 32 33 31 100", [100; 6], [100; 5])
  all = for_race(race, 5)
  expect all[0].losses() == losses
  expect all.flat_map(estimate => estimate.splits).all(judged => judged.verdict == :expected(100))
}

// Two runners can't outvote a mistake, and the first and third courses are only joined through
// them.
test "a lone mistake on a small course that joins two others is charged to nobody else" (
  seed: u64,
) {
  var rng = random.new(seed)
  sizes = [rng.between(3, 7), rng.between(1, 2), rng.between(3, 7), rng.between(0, 7)]
  plans = chained_race(edit rng, sizes, [6; 4]).map(runner => runner.plan)
  unlucky = sizes[0]
  for position, seconds in plans[unlucky].legs {
    var actual = copy plans
    actual[unlucky].legs[position] += seconds / 5 + rng.between(30, 600)
    for runner, estimate in for_race(actual.map(plan => plan.run()), 3) {
      expect runner == unlucky or estimate.lost == 0
    }
  }
}

// Each course has from five to nine legs. It shares a stretch with an earlier one, from the start
// or anywhere else, and has one of two run-ins.
fn overlapping_courses(edit rng: random.Rng) -> List<Text> {
  var routes = List<List<Text>>()
  for index in 0..rng.between(1, 4) {
    var route = List.filled_by(rng.between(3, 7), position => "{index}{position}")
    if index > 0 {
      other = routes[rng.below(index)]
      length = rng.between(1, 3)
      is_from_start = rng.chance(0.5)
      from = if is_from_start { 0 } else { rng.between(0, other.size - length) }
      to = if is_from_start { 0 } else { rng.between(0, route.size - length) }
      for offset in 0..length { route[to + offset] = other[from + offset] }
    }

    routes.push(route)
  }

  routes.map(route => "{route.join(" ")} {if rng.chance(0.8) { 100 } else { 99 }}")
}

// The mistakes crowd onto a few legs in a row, so most of a course may go wrong on one or another.
test "no clean split is charged while fewer than half of a course go wrong on any leg" (seed: u64) {
  var rng = random.new(seed)
  for _ in 0..10 {
    var plans = List<Plan>(), race = List<Run>(), difficulties = Map<Leg, Int>()
    for route in overlapping_courses(edit rng) {
      course = samples.course(route)
      typical = List.filled_by(course.controls.size - 1, position => {
        difficulties.get_or_insert(course.leg(position), rng.between(30, 400))
      })

      size = rng.between(5, 9)
      course_pace = rng.between(70, 200)
      first_trap = if rng.chance(0.5) { 0 } else { rng.below(typical.size) }
      traps = rng.between(2, 4)
      var mistakes = List.filled(typical.size, 0)
      for _ in 0..size {
        pace = course_pace + rng.between(0, 60)
        var times = typical.map(seconds => seconds * pace / 100)
        plans.push(Plan { codes: route, legs: times, missed: [] })
        position = (first_trap + rng.below(traps)) % times.size
        if 2 * (mistakes[position] + 1) < size {
          mistakes[position] += 1
          times[position] += rng.between(15, 600)
        }

        race.push(samples.run(route, times))
      }
    }

    for runner, estimate in for_race(race, 5) {
      for position, judged in estimate.splits {
        expect judged.verdict is :expected(_)
        expect judged.lost() == 0 or judged.split.seconds > plans[runner].legs[position]
      }
    }
  }
}

// Returns a field at even paces, and one more runner like the first, whose last punch failed.
fn with_failed_punch(field: [Plan]) -> List<Run> {
  failed = Plan { ..field[0], missed: [field[0].legs.size - 1] }
  field.map(plan => plan.run()) + [failed.run()]
}

fn Estimate.is_as_expected(self) -> Bool {
  @splits.all(judged => judged.verdict == :expected(judged.split.seconds))
}

test "courses that one or two runners join are each judged by their own run-in" (seed: u64) {
  var rng = random.new(seed)
  sizes = [rng.between(3, 7), rng.between(1, 2), rng.between(3, 7), rng.between(3, 7)]
  run_ins = List.filled_by(4, _ => rng.between(4, 30))
  plans = chained_race(edit rng, sizes, run_ins).map(runner => runner.plan)
  courses = plans.group_by(plan => plan.codes).values()
  others = [0, 2, 3].flat_map(index => with_failed_punch(courses[index]))
  for position, seconds in courses[1][0].legs {
    var joiners = copy courses[1]
    joiners[0].legs[position] += seconds / 5 + rng.between(30, 600)
    all = for_race(others + joiners.map(plan => plan.run()), 3)
    for estimate in all[..others.size] {
      expect estimate.clean_time == estimate.run.recorded_time()
      run_in = estimate.splits[estimate.splits.size - 1]
      expect run_in.split.is_merged() or run_in.verdict == :expected(run_in.split.seconds)

      // If two disagree, the run-in breaks the tie, and their times can then nudge a forest leg.
      if joiners.size == 1 { expect estimate.is_as_expected() }
    }
  }
}

// Only run-ins join the first course to the others, and one runner's time on 99-finish has a say.
test "a mistake on a run-in that joins two courses moves nobody else's expected times" {
  others = ["31 32 33 100", "41 42 43 100", "41 42 43 99"].flat_map(route => {
    with_failed_punch(List.filled(5, Plan {
      codes: route,
      legs: [300, 300, 300, 30, 60],
      missed: [],
    }))
  })

  lost = samples.run("31 32 33 99", [300, 300, 300, 30, 360])
  expect for_race(others + [lost], 5)[..others.size].all(estimate => estimate.is_as_expected())
}

// The second course takes twice as long as the first on the run-in, and as long on every other leg.
test "three runners settle how two courses compare, and the run-in is then shared" {
  joiners = each(1..=3)
  race = samples.field("41 42 100", [100, 100, 100, 200], [100; 3])
    + samples.field("31 32 100", [100; 4], [100; 5])
    + samples.field("31 32 42 100", [100; 5], List.filled(joiners, 100))
  expect for_race(race, 3)[0].lost == if joiners == 3 { 100 } else { 0 }
}

test "a mistake on the run-in is found by its own course's standard" {
  race = [samples.run("41 42 100", [100, 100, 100, 80])]
    + samples.field("41 42 100", [100, 100, 100, 50], [100; 2])
    + samples.field("31 32 100", [100; 4], [100; 5])
    + [samples.run("31 32 42 100", [100; 5])]
  expect for_race(race, 3).map(estimate => estimate.lost) == [30] + List.filled(8, 0)
}

// The joining runner goes wrong on their only leg in one set, and has the rest in the other.
test "a joining runner's run-in counts for a set that would otherwise have too few" {
  times = [300, 300, 300, 60, 60]
  lost = each(
    samples.run("41 32 33 100", [1200, 300, 300, 60, 60]),
    samples.run("41 42 33 100", [300, 300, 300, 360, 60]),
  )
  others = [samples.run("31 32 33 100", times, missed: [4])]
    + samples.field("31 32 33 100", times, [100; 2])
    + samples.field("41 42 43 100", times, [100; 5])
  expect for_race(others + [lost], 3)[..others.size].all(estimate => estimate.is_as_expected())
}

// Returns the first digit that a leg's codes share, which is 3 or 4 on the two courses below.
fn digit_of(leg: Leg) -> u8? {
  digits = [leg.origin[0], leg.target[0]].filter(byte => byte.is_digit())
  if digits.all(digit => digit == digits[0]) { digits[0] } else { none }
}

// The two courses share no leg, and one is three times as slow. The runner goes back and forth.
test "a runner is measured on just one set of joined legs, whichever punches they missed" {
  route = each("31 32 33 42 43 44", "41 42 31 32 33 34 44", "31 32 41 42 43 33 34")
  count = route.words().count() + 1
  missed = List.filled_by(count, index => index + 1).filter(_ => each(false, true))
  run = samples.run(route, List.filled(count, 200), missed)
  race = [run]
    + samples.field("31 32 33 34", [100; 5], [100; 5])
    + samples.field("41 42 43 44", [100; 5], [300; 5])

  // Only a finisher with a pace can join the two courses.
  timed = run.splits
    .filter(split => not split.is_merged())
    .filter_map(split => digit_of(run.course.leg(split.from)))
  most = timed.map(digit => timed.count(other => other == digit)).max()
  home = timed.first_where(digit => timed.count(other => other == digit) == most)
  measured = timed.filter(digit => run.is_finished() or digit == home)

  estimate = for_race(race, 5)[0]
  expect (estimate.pace is not none) == (measured.size >= 3)
  for judged in estimate.splits {
    var is_measured = measured.size >= 3
    for position in judged.split.from..judged.split.to {
      if not measured.any(digit => digit == digit_of(run.course.leg(position))) {
        is_measured = false
      }
    }

    if is_measured {
      expect judged.verdict == :expected(judged.split.seconds)
    } else {
      expect judged.verdict is not :expected(_)
    }
  }
}

test "legs that only the run-in joins can be compared" {
  race = [samples.run("31 32 41 42 43 100", [200; 7], missed: [7])]
    + samples.field("31 32 33 100", [100; 5], [100; 5])
    + samples.field("41 42 43 100", [100; 5], [300; 5])
  expect for_race(race, 5)[0].splits.count(judged => judged.verdict == :expected(200)) == 5
}
