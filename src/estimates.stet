// Decides what each runner lost on each split. Python only proposes expected times, so the claims
// here hold whatever it returns.
must only panic explicitly

import ./finishers
import ./fitter { Difficulty, Fit, FitFailed, Network, Pace }
import ./runs { Leg, Run, Split }
import ./times { Seconds }

// A split is a mistake if it's over its expected time by both of these. Anything less is the
// ordinary unevenness of running through a forest.
pub const min_loss_seconds = 15
pub const min_loss_percent = 15

fn loss(actual: Seconds, expected: Seconds) -> Seconds {
  claim result == 0 or result == actual - expected
  claim (result > 0) == (actual >= expected + 15 and actual * 100 >= expected * 115)

  excess = actual - expected
  if excess >= min_loss_seconds and excess * 100 >= expected * min_loss_percent {
    excess
  } else {
    0
  }
}

pub type Verdict =
  | expected(Seconds)
  | too_few_finishers
  | no_difficulty  // A leg had enough finishers, but the fit couldn't use enough of their times.
  | no_pace
  | not_comparable  // Nothing joins a leg to those that gave the runner their pace.

// Python's fit, and our own count of each leg's finishers, which has the last word.
data Evidence {
  paces: List<Pace?>,
  difficulties: Map<Leg, Difficulty>,
  finishers: Map<Leg, Int>,
  min_finishers: Int,
}

fn Evidence.has_enough_finishers(self, leg: Leg) -> Bool {
  (@finishers.get(leg) else 0) >= @min_finishers
}

pub data JudgedSplit { split: Split, verdict: Verdict }

pub fn JudgedSplit.lost(self) -> Seconds {
  claim result <= @split.seconds
  claim @verdict is :expected(_) or result == 0
  claim if @verdict is :expected(seconds) { result == loss(@split.seconds, seconds) }

  if @verdict is :expected(expected) { loss(@split.seconds, expected) } else { 0 }
}

// A runner whose punch failed still went to the control, so their merged split can't be this quick.
fn JudgedSplit.skips_controls(self) -> Bool {
  @split.is_merged() and @verdict is :expected(expected) and @split.seconds * 3 < expected * 2
}

pub type Estimate {
  pub readonly run: Run,
  pub readonly pace: Pace?,
  pub readonly splits: List<JudgedSplit>,
  pub readonly lost: Seconds,
  pub readonly clean_time: Seconds?,  // none if the runner didn't finish, or skipped controls
}
  claim @splits.map(judged => judged.split) == @run.splits
  claim @lost == @splits.sum(judged => judged.lost())

  // **Every second is accounted for, and a course that was cut short has no clean time.**
  claim match @run.punches[@run.punches.size - 1] {
    some(recorded) if not has_shortcut(@splits) =>
      @clean_time is some(clean) and clean + @lost == recorded
    else => @clean_time is none
  }

pub fn Estimate.has_skipped_controls(self) -> Bool {
  claim result == (@run.is_finished() and has_shortcut(@splits))

  @run.is_finished() and @clean_time is none
}

// One missed control may be a failed punch. Two in a row are likelier a shortcut, and with no
// estimate, the time can't show otherwise.
pub fn Estimate.has_unjudged_gap(self) -> Bool {
  @splits.any(judged => judged.split.missed_controls() >= 2 and judged.verdict is not :expected(_))
}

// A split of several legs took less than two thirds of its expected time.
spec fn has_shortcut(splits: [JudgedSplit]) -> Bool {
  any judged in splits {
    judged.split.to - judged.split.from >= 2
      and judged.verdict is :expected(seconds)
      and 3 * judged.split.seconds < 2 * seconds
  }
}

// Every split that has an expected time is made of legs that had enough finishers.
spec fn has_evidence(estimate: Estimate, race: [Run], min_finishers: Int) -> Bool {
  every judged in estimate.splits {
    if judged.verdict is :expected(_) {
      every position in judged.split.from..judged.split.to {
        finishers.count(race, estimate.run.course.leg(position)) >= min_finishers
      }
    }
  }
}

// A split is said to have too few finishers just when one of its legs did.
spec fn reports_shortages(estimate: Estimate, race: [Run], min_finishers: Int) -> Bool {
  every judged in estimate.splits {
    (judged.verdict is :too_few_finishers) == any position in judged.split.from..judged.split.to {
      finishers.count(race, estimate.run.course.leg(position)) < min_finishers
    }
  }
}

spec fn has_finishers(run: Run, split: Split, evidence: Evidence) -> Bool {
  split.to < run.punches.size and every position in split.from..split.to {
    evidence.has_enough_finishers(run.course.leg(position))
  }
}

spec fn has_difficulties(run: Run, split: Split, difficulties: Map<Leg, Difficulty>) -> Bool {
  split.to < run.punches.size
    and every position in split.from..split.to { difficulties.has(run.course.leg(position)) }
}

spec fn is_in_network(run: Run, split: Split, network: Network, evidence: Evidence) -> Bool {
  split.to < run.punches.size and every position in split.from..split.to {
    evidence.difficulties.get(run.course.leg(position)) is some(leg) and leg.network == network
  }
}

// The sum of the difficulties of the legs between two positions, in running order. A run-in counts
// as it does in the runner's own group.
spec fn total_difficulty(run: Run, from: Size, to: Size, pace: Pace, evidence: Evidence) -> F64 {
  if to <= from or to >= run.punches.size { return 0.0 }
  earlier = total_difficulty(run, from, to - 1, pace, evidence)
  leg = run.course.leg(to - 1)
  if pace.run_ins.get(leg) is some(own) { return earlier + own }
  if evidence.difficulties.get(leg) is some(last) { earlier + last.seconds } else { earlier }
}

// The verdict that a split is owed, or none if its expected time is out of range.
spec fn due_verdict(run: Run, split: Split, pace: Pace?, evidence: Evidence) -> Verdict? {
  if not has_finishers(run, split, evidence) { return :too_few_finishers }
  if not has_difficulties(run, split, evidence.difficulties) { return :no_difficulty }
  own_pace = pace else return :no_pace
  if not is_in_network(run, split, own_pace.network, evidence) { return :not_comparable }
  expected = own_pace.factor * total_difficulty(run, split.from, split.to, own_pace, evidence)
  :expected(try Seconds.of(try expected.round().to_int()))
}

// The estimate is for a runner at this pace, and each split has the verdict that it's owed.
spec fn is_judged_at(estimate: Estimate, pace: Pace?, evidence: Evidence) -> Bool {
  identical(estimate.pace, pace) and every judged in estimate.splits {
    due_verdict(estimate.run, judged.split, pace, evidence) == judged.verdict
  }
}

spec fn is_out_of_range(run: Run, pace: Pace?, evidence: Evidence) -> Bool {
  any split in run.splits { due_verdict(run, split, pace, evidence) is none }
}

// Returns an estimate for each run, in the same order.
pub fn for_race(race: [Run], min_finishers: Int) -> List<Estimate> {
  claim if succeeds {
    result.size == race.size and every i in 0..race.size { result[i].run == race[i] }
  }

  // **No estimate without evidence.**
  claim if succeeds {
    every estimate in result { has_evidence(estimate, race, min_finishers) }
  }

  // **"Too few finishers" is never a false excuse.**
  claim if succeeds {
    every estimate in result { reports_shortages(estimate, race, min_finishers) }
  }

  // **No estimate is withheld, and each is at the runner's own pace.**
  claim before gather_evidence(asked, least) { identical(asked, race) and least == min_finishers }
  claim if succeeds {
    last gather_evidence returned gathered
      and gathered.paces.size == result.size
      and every i in 0..result.size { is_judged_at(result[i], gathered.paces[i], gathered) }
  }

  // A fit is only turned down for an expected time that's out of range.
  claim if fails {
    gather_evidence failed _
      or (last gather_evidence returned gathered
        and gathered.paces.size == race.size
        and any i in 0..race.size { is_out_of_range(race[i], gathered.paces[i], gathered) })
  }

  evidence = gather_evidence(race, min_finishers)
  var all = List<Estimate>()
  for index, run in race {
    invariant all.size == index and every i in 0..index { all[i].run == race[i] }

    estimate = for_run(run, evidence.paces[index], evidence)
    prove has_evidence(estimate, race, min_finishers)
    prove reports_shortages(estimate, race, min_finishers)
    all.push(estimate)
  }

  all
}

fn gather_evidence(race: [Run], min_finishers: Int) -> Evidence {
  claim if succeeds {
    every leg: Leg {
      result.has_enough_finishers(leg) == (finishers.count(race, leg) >= min_finishers)
    }
  }

  // Python's fit is passed on unchanged.
  claim before fitter.fit(asked, least) { identical(asked, race) and least == min_finishers }
  claim if fails { fitter.fit failed _ }
  claim if succeeds {
    last fitter.fit returned proposed
      and identical(result.paces, proposed.paces)
      and identical(result.difficulties, proposed.difficulties)
  }

  Fit { paces, difficulties } = fitter.fit(race, min_finishers)
  Evidence { paces, difficulties, finishers: finishers.by_leg(race), min_finishers }
}

fn for_run(run: Run, pace: Pace?, evidence: Evidence) -> Estimate {
  claim if succeeds {
    identical(result.run, run) and is_judged_at(result, pace, evidence)
  } else {
    is_out_of_range(run, pace, evidence)
  }

  var splits = List<JudgedSplit>(), lost: Seconds = 0
  for index, split in run.splits {
    invariant lost <= run.splits[..index].sum(earlier => earlier.seconds)

    judged = JudgedSplit { split, verdict: judge(run, split, pace, evidence) }
    lost += judged.lost()
    splits.push(judged)
  }

  has_skipped = splits.any(judged => judged.skips_controls())
  clean_time: Seconds? = if run.recorded_time() is some(recorded) and not has_skipped {
    recorded - lost
  } else {
    none
  }

  Estimate { run, pace, splits, lost, clean_time }
}

// A merged split is judged whole, against the sum of its legs.
fn judge(run: Run, split: Split, pace: Pace?, evidence: Evidence) -> Verdict {
  require split.to < run.punches.size
  claim match due_verdict(run, split, pace, evidence) {
    some(verdict) => succeeds and result == verdict
    none => fails
  }

  for position in split.from..split.to {
    if not evidence.has_enough_finishers(run.course.leg(position)) { return :too_few_finishers }
  }

  for position in split.from..split.to {
    if not evidence.difficulties.has(run.course.leg(position)) { return :no_difficulty }
  }

  known_pace = pace else return :no_pace
  var total = 0.0
  for position in split.from..split.to {
    invariant identical(total, total_difficulty(run, split.from, position, known_pace, evidence))

    leg = run.course.leg(position)
    difficulty = evidence.difficulties.get(leg) else panic("each leg has a difficulty")
    if difficulty.network != known_pace.network { return :not_comparable }
    total += known_pace.run_ins.get(leg) else difficulty.seconds
  }

  :expected(whole_seconds(known_pace.factor * total)
    else fail FitFailed { message: "an expected time is out of range" })
}

fn whole_seconds(seconds: F64) -> Seconds? { Seconds.of(try seconds.round().to_int()) }
