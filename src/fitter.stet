// Separates each runner's pace from each leg's difficulty, so that a clean leg takes about
// pace * difficulty seconds. fitter.py answers the port.
must only panic explicitly

import glue
import ./runs { Course, Leg, Run }
import ./times { Seconds }

// With fewer legs than this, a mistake can't be told from a slow pace.
pub const min_legs_for_pace = 3

// One leg's time, from a punch at each of its ends.
pub data Timing { leg: Leg, seconds: Seconds }
pub data Runner { course: Course, is_finished: Bool, timings: List<Timing> }

pub type Positive = F64 where 0.0 < it <= F64.max_value()

// A network is all the legs that finishers join together, through run-ins too. Each has a scale
// of its own, so a pace in one says nothing about a leg in another.
pub type Network = Size

// A leg takes `seconds` at a pace of 1 in its network.
pub data Difficulty { seconds: Positive, network: Network }

pub data Pace {
  // 1 is the pace of a typical finisher in this network, and 1.2 takes 20% longer.
  factor: Positive,
  network: Network,

  // The run-ins for which this runner's group has its own difficulty, to use in place of the Fit's.
  // run_in_standards in fitter.py says when it does.
  run_ins: Map<Leg, Positive> = Map(),
}

pub data Fit {
  paces: List<Pace?>,  // There's an item for each runner.

  // A leg with too little evidence is left out.
  difficulties: Map<Leg, Difficulty>,
}

pub port Fitter {
  fit(runners: [Runner], min_finishers: Int, min_legs: Int) readonly within forever
    -> ok(Fit) | failed(glue.LibraryError)
}

pub data FitFailed { message: Text }

// The runner is as the race recorded them, with a timing for each single leg that took some time.
spec fn describes(runner: Runner, run: Run) -> Bool {
  singles = run.splits.filter(split => split.to - split.from == 1 and split.seconds != 0)
  runner.course.name == run.course.name
    and runner.course.controls == run.course.controls
    and runner.is_finished == (run.last_punched == run.punches.size - 1)
    and runner.timings.size == singles.size
    and every i, split in singles {
      runner.timings[i].seconds == split.seconds
        and runner.timings[i].leg.origin == run.course.controls[split.from]
        and runner.timings[i].leg.target == run.course.controls[split.to]
    }
}

pub fn fit(race: [Run], min_finishers: Int) -> Fit {
  claim if succeeds { result.paces.size == race.size }

  // **Python sees everyone's real times, in order, and no invented ones.**
  claim before Fitter.fit(asked, least_finishers, least_legs) {
    least_finishers == min_finishers
      and least_legs == 3
      and asked.size == race.size
      and every i, run in race { describes(asked[i], run) }
  }

  // Its answer is passed on unchanged, and a sound one is never refused.
  claim Fitter.fit.calls.size == 1
  claim every Fitter.fit(_, _, _) returned answer {
    if answer is :ok(fitted) and fitted.paces.size == race.size {
      succeeds and identical(result, fitted)
    } else {
      fails
    }
  }

  runners = race.map(run => Runner {
    course: run.course,
    is_finished: run.is_finished(),
    timings: timings(run),
  })

  match Fitter.fit(runners, min_finishers, min_legs_for_pace) {
    :ok(fitted) if fitted.paces.size == race.size => fitted
    // With a pace too few or too many, there's no telling whose the others are.
    :ok(_) => fail FitFailed { message: "Python didn't give one pace for each runner" }
    :failed(e) => fail FitFailed { message: e.message }
    :malformed => fail FitFailed { message: "Python's answer was broken or out of range" }
    :timed_out | :canceled => fail FitFailed { message: "Python didn't answer" }
  }
}

// A merged split is no evidence about any one of its legs, so it's left out. So is a split of no
// time at all, which says nothing about pace.
fn timings(run: Run) -> List<Timing> {
  run.splits
    .filter(split => not split.is_merged() and split.seconds > 0)
    .map(split => Timing { leg: run.course.leg(split.from), seconds: split.seconds })
}
