// Decides what each runner lost on each split. Python only proposes expected times, so the claims
// here hold whatever it returns.
import ./finishers
import ./fitter { FitFailed, Positive }
import ./runs { Leg, Run, Split }
import ./times { Seconds }

// A split is a mistake if it's over its expected time by both of these. Anything less is the
// ordinary unevenness of running through a forest.
pub const min_loss_seconds = 15
pub const min_loss_percent = 15

fn loss(actual: Seconds, expected: Seconds) -> Seconds {
  claim result == 0 or result == actual - expected
  claim (result > 0) == (actual >= expected + 15 and actual * 100 >= expected * 115)

  excess = actual - expected
  if excess >= min_loss_seconds and excess * 100 >= expected * min_loss_percent {
    excess
  } else {
    0
  }
}

pub type Verdict = expected(Seconds) | too_few_finishers | no_pace

pub data JudgedSplit { split: Split, verdict: Verdict }

pub fn JudgedSplit.lost(self) -> Seconds {
  claim result <= @split.seconds
  claim @verdict is :expected(_) or result == 0
  claim if @verdict is :expected(seconds) { result == loss(@split.seconds, seconds) }

  if @verdict is :expected(expected) { loss(@split.seconds, expected) } else { 0 }
}

pub type Estimate {
  pub readonly run: Run,
  pub readonly pace: Positive?,
  pub readonly splits: List<JudgedSplit>,
  pub readonly lost: Seconds,
  pub readonly clean_time: Seconds?,  // none if the runner didn't finish
}
  claim @splits.map(judged => judged.split) == @run.splits
  claim @lost == @splits.sum(judged => judged.lost())

  // **Every second is accounted for.**
  claim match @run.punches[@run.punches.size - 1] {
    some(recorded) => @clean_time is some(clean) and clean + @lost == recorded
    none => @clean_time is none
  }

// Every split that has an expected time is made of legs that had enough finishers.
spec fn has_evidence(estimate: Estimate, race: [Run], min_finishers: Int) -> Bool {
  every judged in estimate.splits {
    if judged.verdict is :expected(_) {
      every position in judged.split.from..judged.split.to {
        finishers.count(race, estimate.run.course.leg(position)) >= min_finishers
      }
    }
  }
}

// Returns an estimate for each run, in the same order.
pub fn for_race(race: [Run], min_finishers: Int) -> List<Estimate> {
  claim if succeeds {
    result.size == race.size and every i in 0..race.size { result[i].run == race[i] }
  }

  // **No estimate without evidence.**
  claim if succeeds {
    every estimate in result { has_evidence(estimate, race, min_finishers) }
  }

  fit = fitter.fit(race, min_finishers)
  counts = finishers.by_leg(race)
  var difficulties = fit.difficulties
  difficulties.retain((leg, _) => counts.get(leg) is some(count) and count >= min_finishers)
  prove every leg: Leg {
    if difficulties.has(leg) { finishers.count(race, leg) >= min_finishers }
  }

  var all = List<Estimate>()
  for index, run in race {
    invariant all.size == index and every i in 0..index { all[i].run == race[i] }

    estimate = for_run(run, fit.paces[index], difficulties)
    prove has_evidence(estimate, race, min_finishers)
    all.push(estimate)
  }

  all
}

fn for_run(run: Run, pace: Positive?, difficulties: Map<Leg, Positive>) -> Estimate {
  claim if succeeds { identical(result.run, run) }
  claim if succeeds {
    every judged in result.splits {
      if judged.verdict is :expected(_) { has_difficulties(run, judged.split, difficulties) }
    }
  }

  var splits = List<JudgedSplit>(), lost: Seconds = 0
  for split in run.splits {
    judged = JudgedSplit { split, verdict: judge(run, split, pace, difficulties) }
    lost += judged.lost()
    splits.push(judged)
  }

  clean_time: Seconds? = if run.recorded_time() is some(recorded) { recorded - lost } else { none }
  Estimate { run, pace, splits, lost, clean_time }
}

spec fn has_difficulties(run: Run, split: Split, difficulties: Map<Leg, Positive>) -> Bool {
  every position in split.from..split.to { difficulties.has(run.course.leg(position)) }
}

// A merged split is judged whole, against the sum of its legs.
fn judge(run: Run, split: Split, pace: Positive?, difficulties: Map<Leg, Positive>) -> Verdict {
  claim if succeeds and result is :expected(_) { has_difficulties(run, split, difficulties) }

  var difficulty = 0.0
  for position in split.from..split.to {
    difficulty += difficulties.get(run.course.leg(position)) else return :too_few_finishers
  }

  known_pace = pace else return :no_pace
  :expected(whole_seconds(known_pace * difficulty)
    else fail FitFailed { message: "an expected time is out of range" })
}

fn whole_seconds(seconds: F64) -> Seconds? { Seconds.of(try seconds.round().to_int()) }
