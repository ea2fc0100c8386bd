// How a split is judged, given a fit. The tests of the fit itself are in fit/.
import ./fitter { Fit, Fitter, Positive }
import ./samples

const codes = "31 32 33 34"
const legs = [100, 200, 300, 200, 100]

// Estimates a run in a race with five others, who make no mistakes.
fn among_others(run: Run) -> Estimate {
  for_race([run] + samples.field(codes, legs, [80, 90, 100, 110, 120]), 5)[0]
}

fn Estimate.losses(self) -> List<Int> { @splits.map(judged => judged.lost()) }

fn pace_of(factor: Positive) -> Pace { Pace { factor, network: 0 } }

// Gives the course's first legs these difficulties, in the same network as pace_of's.
fn difficulties_of(route: Str, seconds: [Positive]) -> Map<Leg, Difficulty> {
  Map.of_pairs(List.filled_by(seconds.size, position => {
    (samples.course(route).leg(position), Difficulty { seconds: seconds[position], network: 0 })
  }))
}

fn fit_with(pace: Positive) -> Fit {
  Fit { paces: [pace_of(pace)], difficulties: difficulties_of(codes, [10.0]) }
}

test "a mistake has to be both 15 seconds and 15%" {
  expect loss(54, 40) == 0 and loss(55, 40) == 15
  expect loss(229, 200) == 0 and loss(230, 200) == 30
  expect loss(100, 200) == 0
}

test "an isolated mistake comes off the clean time" {
  estimate = among_others(samples.run(codes, [100, 200, 420, 200, 100]))
  expect estimate.losses() == [0, 0, 120, 0, 0]
  expect estimate.lost == 120 and estimate.clean_time == 900
}

test "a mistake of exactly 15% is found in full, at any pace" {
  pace = each(5..=40)
  run = samples.run(codes, [10, 23, 30, 20, 10].map(seconds => seconds * pace))
  expect among_others(run).losses() == [0, 3 * pace, 0, 0, 0]
}

test "being slow on every leg isn't a mistake" {
  estimate = among_others(samples.run(codes, [300, 600, 900, 600, 300]))
  expect estimate.lost == 0 and estimate.clean_time == 2700
}

test "a slow runner's mistake is measured at their own pace" {
  expect among_others(samples.run(codes, [200, 500, 600, 400, 200])).losses() == [0, 100, 0, 0, 0]
}

test "a merged split has one loss" {
  estimate = among_others(samples.run(codes, [100, 260, 360, 200, 100], missed: [2]))
  expect estimate.losses() == [0, 120, 0, 0] and estimate.clean_time == 900
}

test "a leg with too few finishers counts as it was run" {
  estimate = among_others(samples.run("31 32 33 99", [100, 260, 300, 5000, 100]))
  expect estimate.splits[3].verdict == :too_few_finishers
  expect estimate.losses() == [0, 60, 0, 0, 0] and estimate.clean_time == 5700
}

test "a merged split needs enough finishers on each of its legs" {
  estimate = among_others(samples.run("{codes} 99", [100, 200, 300, 900, 100, 100], missed: [4]))
  expect estimate.splits[3].verdict == :too_few_finishers
}

test "a runner with only a finish time has no pace" {
  estimate = among_others(samples.run(codes, [900; 5], missed: [1, 2, 3, 4]))
  expect estimate.splits[0].verdict == :no_pace and estimate.clean_time == 4500
}

test "a runner who gave up has losses, but no clean time" {
  estimate = among_others(samples.run(codes, [100, 200, 300, 900, 100], missed: [5]))
  expect estimate.losses() == [0, 0, 0, 700] and estimate.clean_time is none
}

test "only a merged split with an estimate counts as skipping, however quick the others are" {
  expect among_others(samples.run(codes, [100, 10, 300, 200, 100])).clean_time == 710
  unjudged = samples.run("{codes} 99", [100, 200, 300, 5, 5, 100], missed: [4])
  expect among_others(unjudged).clean_time == 710
}

test "a runner who skipped controls keeps their losses, and is a finisher of their other legs" {
  skipper = samples.run(codes, [160, 200, 300, 50, 50], missed: [4])
  all = for_race(
    [skipper] + samples.field(codes, legs, [100; 3]) + samples.field("50 51 33 34", legs, [100; 4]),
    4,
  )
  expect all[0].clean_time is none and all[0].losses() == [60, 0, 0, 0]
  expect all[1].splits[0].verdict == :expected(100)
}

test "Python can't give an estimate to a leg with too few finishers" {
  Fitter.fit.answer_next(:ok(fit_with(1.0)))
  expect for_race([samples.run(codes, legs)], 5)[0].splits[0].verdict == :too_few_finishers
}

test "an expected time is the runner's own pace times its legs' sum, rounded once" {
  difficulties = difficulties_of("31 32", [10.2, 20.2, 30.5])
  paces: List<Pace?> = [pace_of(1.0), pace_of(2.0), none]
  Fitter.fit.answer_next(:ok(Fit { paces, difficulties }))

  whole = samples.run("31 32", [60; 3])
  all = for_race([whole, samples.run("31 32", [60; 3], missed: [1]), whole], 2)
  verdicts = all.map(estimate => estimate.splits.map(judged => judged.verdict))
  expect verdicts[0] == [:expected(10), :expected(20), :expected(31)]
  expect verdicts[1] == [:expected(61), :expected(61)]
  expect verdicts[2] == [:no_pace, :no_pace, :no_pace]
}

test "a group's own run-in comes before the shared one, in a merged split too" {
  difficulties = difficulties_of("31", [100.0, 50.0])
  own = Pace { ..pace_of(2.0), run_ins: Map.of_pairs([(samples.course("31").leg(1), 10.0)]) }
  Fitter.fit.answer_next(:ok(Fit { paces: [pace_of(2.0), own, own], difficulties }))

  whole = samples.run("31", [60; 2])
  all = for_race([whole, whole, samples.run("31", [60; 2], missed: [1])], 2)
  expect all.map(estimate => estimate.splits[estimate.splits.size - 1].verdict)
    == [:expected(100), :expected(20), :expected(220)]
}

test "one leg in another network leaves a split with no estimate, but the other reasons come first" {
  (least, fitted_legs, has_pace, verdict) = each(
    (2, 2, false, Verdict.too_few_finishers),
    (1, 2, true, Verdict.no_difficulty),
    (1, 3, false, Verdict.no_pace),
    (1, 3, true, Verdict.not_comparable),
  )
  var difficulties = difficulties_of("31 32", List.filled(fitted_legs, 60.0))
  difficulties[samples.course("31 32").leg(each(0, 1))] = Difficulty { seconds: 60.0, network: 1 }
  pace: Pace? = if has_pace { pace_of(1.0) } else { none }
  Fitter.fit.answer_next(:ok(Fit { paces: [pace, pace], difficulties }))

  race = [samples.run("31 32", [60; 3], missed: [1, 2]), samples.run("31 32", [60; 3])]
  expect for_race(race, least)[0].splits[0].verdict == verdict
}

test "an absurd expected time is a failure" {
  Fitter.fit.answer_next(:ok(fit_with(1e300)))
  expect for_race([samples.run(codes, legs)], 1) fails FitFailed { .. }
}

test "Python has to give exactly one pace for each runner" {
  count = each(0, 1, 3)
  Fitter.fit.answer_next(:ok(Fit { ..fit_with(1.0), paces: List.filled(count, pace_of(1.0)) }))

  expect for_race(samples.field(codes, legs, [100, 110]), 1) fails FitFailed { .. }
}
