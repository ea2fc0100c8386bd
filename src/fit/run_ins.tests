// What the run-in says about paces, and which run-in a runner is judged by.
import random
import /src/estimates { Estimate, JudgedSplit, for_race }
import /src/runs { Run }
import /src/samples
import ./even_races { Plan, chained_race }

fn before_run_in(estimate: Estimate) -> [JudgedSplit] {
  estimate.splits[..estimate.splits.size - 1]
}

fn is_as_expected(estimate: Estimate) -> Bool {
  estimate.splits.all(judged => judged.verdict == :expected(judged.split.seconds))
}

// Returns a field at even paces, and one more runner like the first, whose last punch failed.
fn with_failed_punch(field: [Plan]) -> List<Run> {
  failed = Plan { ..field[0], missed: [field[0].legs.size - 1] }
  field.map(plan => plan.run()) + [failed.run()]
}

test "the other legs decide how paces compare, however few runners join the courses" (seed: u64) {
  var rng = random.new(seed)
  sizes = [rng.between(3, 7), rng.between(1, 5), rng.between(3, 7), rng.between(3, 7)]
  run_ins = List.filled_by(4, _ => rng.between(4, 12))
  plans = chained_race(edit rng, sizes, run_ins)
  all = for_race(plans.map(plan => plan.run()), 3)
  for estimate in all {
    for judged in before_run_in(estimate) {
      leg = estimate.run.course.leg(judged.split.from)
      is_rare = sizes[1] < 3 and leg.origin.starts_with("3") and leg.target.starts_with("5")
      expect judged.verdict
        == if is_rare { :too_few_finishers } else { :expected(judged.split.seconds) }
    }
  }

  scales =
    List.filled_by(sizes[..3].sum(), i => (all[i].pace?.factor else 0.0) / F64(plans[i].pace))
  expect scales.all(scale => (scale / scales[0] - 1.0).abs() < 1e-6)
}

test "a course's speed on the run-in moves no other expected time, in an uneven race" (seed: u64) {
  var rng = random.new(seed)
  sizes = [rng.between(1, 7), rng.between(3, 7), rng.between(1, 7), rng.between(0, 7)]
  var plans = chained_race(edit rng, sizes, [2; 4])
  for edit plan in plans {
    for edit seconds in plan.legs {
      seconds += rng.below(seconds / 8) + if rng.chance(0.2) { rng.between(30, 300) } else { 0 }
    }
  }

  before = for_race(plans.map(plan => plan.run()), 3)
  var factors = Map<Text, Int>()
  for edit plan in plans {
    plan.legs[plan.legs.size - 1] *= factors.get_or_insert(plan.codes, rng.between(1, 4))
  }

  for runner, estimate in for_race(plans.map(plan => plan.run()), 3) {
    expect before_run_in(estimate) == before_run_in(before[runner])
  }
}

test "the run-in joins courses that nothing else does, and is judged like any leg" {
  race = samples.field("31 32 100", [100; 4], [100; 5])
    + samples.field("41 42 100", [300, 300, 300, 100], [400; 4])
    + [samples.run("41 42 100", [1200, 1200, 1200, 500])]
  all = for_race(race, 5)
  expect [all[0], all[9]].map(estimate => (estimate.pace?.factor else 0.0).to_fixed(2))
    == ["0.50", "2.00"]
  expect all.map(estimate => estimate.lost) == List.filled(9, 0) + [100]
}

test "the run-in is one of the three splits that give a pace, on a course of any size" {
  position = each(0..3)
  var times = [100; 3], losses = [0; 3]
  times[position] = 120
  losses[position] = 20
  race = [samples.run("31 100", times)]
    + samples.field("31 100", [100; 3], List.filled(each(0, 1, 4), 100))
    + samples.field("31 32 33 31 100", [100; 6], [100; 5])
  all = for_race(race, 5)
  expect all[0].splits.map(judged => judged.lost()) == losses
  expect all.flat_map(estimate => estimate.splits).all(judged => judged.verdict == :expected(100))
}

test "courses that one or two runners join are each judged by their own run-in" (seed: u64) {
  var rng = random.new(seed)
  sizes = [rng.between(3, 7), rng.between(1, 2), rng.between(3, 7), rng.between(3, 7)]
  run_ins = List.filled_by(4, _ => rng.between(4, 30))
  plans = chained_race(edit rng, sizes, run_ins)
  courses = plans.group_by(plan => plan.codes).values()
  others = [0, 2, 3].flat_map(index => with_failed_punch(courses[index]))
  for position in 0..courses[1][0].legs.size {
    var joiners = copy courses[1]
    joiners[0].plant_mistake(edit rng, position)
    all = for_race(others + joiners.map(plan => plan.run()), 3)
    for estimate in all[..others.size] {
      expect estimate.clean_time == estimate.run.recorded_time()
      run_in = estimate.splits[estimate.splits.size - 1]
      expect run_in.split.is_merged() or run_in.verdict == :expected(run_in.split.seconds)

      // If two disagree, the run-in breaks the tie, and their times can then nudge a forest leg.
      if joiners.size == 1 { expect is_as_expected(estimate) }
    }
  }
}

// Only run-ins join the first course to the others, and one runner's time on 99-finish has a say.
test "a mistake on a run-in that joins two courses moves nobody else's expected times" {
  others = ["31 32 33 100", "41 42 43 100", "41 42 43 99"].flat_map(route => {
    with_failed_punch(List.filled(5, Plan { codes: route, legs: [300, 300, 300, 30, 60] }))
  })

  lost = samples.run("31 32 33 99", [300, 300, 300, 30, 360])
  expect for_race(others + [lost], 5)[..others.size].all(estimate => is_as_expected(estimate))
}

// The second course takes twice as long as the first on the run-in, and as long on every other leg.
test "three runners settle how two courses compare, and the run-in is then shared" {
  joiners = each(1..=3)
  race = samples.field("41 42 100", [100, 100, 100, 200], [100; 3])
    + samples.field("31 32 100", [100; 4], [100; 5])
    + samples.field("31 32 42 100", [100; 5], List.filled(joiners, 100))
  expect for_race(race, 3)[0].lost == if joiners == 3 { 100 } else { 0 }
}

test "a mistake on the run-in is found by its own course's standard" {
  race = [samples.run("41 42 100", [100, 100, 100, 80])]
    + samples.field("41 42 100", [100, 100, 100, 50], [100; 2])
    + samples.field("31 32 100", [100; 4], [100; 5])
    + [samples.run("31 32 42 100", [100; 5])]
  expect for_race(race, 3).map(estimate => estimate.lost) == [30] + List.filled(8, 0)
}

// The joining runner goes wrong on their only leg in one group, and has the rest in the other.
test "a joining runner's run-in counts for a group that would otherwise have too few" {
  times = [300, 300, 300, 60, 60]
  lost = each(
    samples.run("41 32 33 100", [1200, 300, 300, 60, 60]),
    samples.run("41 42 33 100", [300, 300, 300, 360, 60]),
  )
  others = [samples.run("31 32 33 100", times, missed: [4])]
    + samples.field("31 32 33 100", times, [100; 2])
    + samples.field("41 42 43 100", times, [100; 5])
  expect for_race(others + [lost], 3)[..others.size].all(estimate => is_as_expected(estimate))
}
