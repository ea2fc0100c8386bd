// Counts the finishers of each leg. The fit has its own count, but this one is proved, and has the
// last word on whether a leg gets an estimate.
must only panic explicitly

import ./runs { Leg, Run }

// The runner punched both ends of the leg that leaves this position.
spec fn has_timed_at(run: Run, position: Int, leg: Leg) -> Bool {
  0 <= position < run.punches.size - 1
    and run.punches[position] is not none
    and run.punches[position + 1] is not none
    and run.course.controls[position] == leg.origin
    and run.course.controls[position + 1] == leg.target
}

spec fn is_finisher_of(run: Run, leg: Leg) -> Bool {
  run.punches[run.punches.size - 1] is not none
    and any position in 0..run.punches.size - 1 { has_timed_at(run, position, leg) }
}

// The number of runners, on any course, who finished the race and have a time for this leg.
pub spec fn count(race: [Run], leg: Leg) -> Int { race.count(run => is_finisher_of(run, leg)) }

// A leg with no finishers is left out.
pub fn by_leg(race: [Run]) -> Map<Leg, Int> {
  claim every leg: Leg { (result.get(leg) else 0) == count(race, leg) }

  var counts = Map<Leg, Int>()
  for index, run in race {
    invariant every leg: Leg { (counts.get(leg) else 0) == count(race[..index], leg) }

    for leg in finished_legs(run) { counts.increment(leg) }
  }

  counts
}

// This is a set, so that a runner who runs a leg twice is still one finisher.
fn finished_legs(run: Run) -> Set<Leg> {
  claim every leg: Leg { result.has(leg) == is_finisher_of(run, leg) }

  var legs = Set<Leg>()
  if not run.is_finished() { return legs }

  for position in 0..run.punches.size - 1 {
    invariant every leg: Leg {
      legs.has(leg) == any earlier in 0..position { has_timed_at(run, earlier, leg) }
    }

    if run.punches[position] is not none and run.punches[position + 1] is not none {
      legs.add(run.course.leg(position))
    }
  }

  legs
}
