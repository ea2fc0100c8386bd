// Takes the legs that the organizers voided off a finisher's time. It reads only the splits that
// were recorded, and the estimates know nothing of it.
must only panic explicitly

import unicode
import ./runs { Course, Leg, Run, Split }
import ./times { Seconds }

// The void legs of the whole race.
pub data Voids { legs: Set<Leg> = Set() }

// No runner's course has the legs with these names, which are as the user gave them.
pub data UnknownLegs { names: List<Text> }

// Finds the legs that a sheet would call by these names, such as "32-33". A code may have a hyphen
// of its own, so a name is matched whole.
pub fn named(names: [Text], race: [Run]) -> Voids {
  if names.is_empty() { return Voids {} }

  var all = Set<Leg>()
  for run in race {
    for position in 0..run.course.controls.size - 1 { all.add(run.course.leg(position)) }
  }

  by_name = all.keys().group_by(leg => unicode.name_key("{leg.origin}-{leg.target}"))
  var legs = Set<Leg>(), unknown = List<Text>()
  for name in names {
    match by_name.get(unicode.name_key(name)) {
      some(found) => legs.extend(found)
      none => _ = unknown.push_unique(name)
    }
  }

  if not unknown.is_empty() { fail UnknownLegs { names: unknown } }
  Voids { legs }
}

// The leg that leaves this position is void.
spec fn is_void(voids: Voids, course: Course, position: Int) -> Bool {
  0 <= position < course.controls.size - 1 and voids.legs.has(Leg {
    origin: course.controls[position],
    target: course.controls[position + 1],
  })
}

// A void leg meets one that counts at this control.
spec fn is_boundary(voids: Voids, course: Course, position: Int) -> Bool {
  is_void(voids, course, position - 1) != is_void(voids, course, position)
}

// How many of a split's legs are void. Only a merged split can be partly void.
pub type Share = no_legs | some_legs | all_legs

pub fn Voids.share_of(self, course: Course, split: Split) -> Share {
  require split.to < course.controls.size
  claim (result is :no_legs)
    == every position in split.from..split.to { not is_void(self, course, position) }
  claim (result is :all_legs)
    == every position in split.from..split.to { is_void(self, course, position) }

  claim if result is :some_legs {
    any position in split.from + 1..split.to { is_boundary(self, course, position) }
  }

  var has_void = false, has_other = false
  for position in split.from..split.to {
    invariant has_void == any leg in split.from..position { is_void(self, course, leg) }
    invariant has_other == any leg in split.from..position { not is_void(self, course, leg) }

    if @legs.has(course.leg(position)) { has_void = true } else { has_other = true }
  }

  if not has_void { :no_legs } else if has_other { :some_legs } else { :all_legs }
}

pub fn Voids.has_leg_of(self, course: Course) -> Bool {
  claim result == any position in 0..course.controls.size - 1 { is_void(self, course, position) }

  for position in 0..course.controls.size - 1 {
    if @legs.has(course.leg(position)) { return true }
  }

  false
}

// These could be the runner's true times at every control, including those that they didn't punch.
spec fn fits(clock: [Int], run: Run) -> Bool {
  clock.size == run.punches.size and every position in 0..clock.size {
    if run.punches[position] is some(time) { clock[position] == time }
  }
}

// The time spent on void legs, from the start to the control at `end`.
spec fn void_time(voids: Voids, course: Course, clock: [Int], end: Int) -> Int {
  if end <= 0 or end >= clock.size { return 0 }
  earlier = void_time(voids, course, clock, end - 1)
  if is_void(voids, course, end - 1) { earlier + clock[end] - clock[end - 1] } else { earlier }
}

spec fn has_hidden_end(voids: Voids, run: Run) -> Bool {
  any position in 1..run.punches.size - 1 {
    run.punches[position] is none and is_boundary(voids, run.course, position)
  }
}

// Over legs that are all void, the times in between cancel out. Legs that count add nothing.
proof fn void_time_over(voids: Voids, course: Course, clock: [Int], from: Int, to: Int) {
  require 0 <= from <= to < clock.size
  claim if every position in from..to { is_void(voids, course, position) } {
    void_time(voids, course, clock, to)
      == void_time(voids, course, clock, from) + clock[to] - clock[from]
  }

  claim if every position in from..to { not is_void(voids, course, position) } {
    void_time(voids, course, clock, to) == void_time(voids, course, clock, from)
  }

  if from < to { void_time_over(voids, course, clock, from, to - 1) }
}

// Returns the recorded time less the time on void legs. That's none if the runner didn't finish, or
// if a split is partly void, since dividing it would invent a time.
pub fn Voids.counted_time(self, run: Run) -> Seconds? {
  // **A counted time is right, whenever the runner really passed the controls that they missed.**
  claim if result is some(time) {
    run.recorded_time() is some(recorded) and every clock: List<Int> {
      if fits(clock, run) {
        time == recorded - void_time(self, run.course, clock, clock.size - 1)
      }
    }
  }

  // **No finisher goes without one, unless a missing punch hides it.**
  claim (result is not none) == (run.is_finished() and not has_hidden_end(self, run))

  // Voiding never adds time, and does nothing to a course with no void leg.
  claim if result is some(time) { run.recorded_time() is some(recorded) and time <= recorded }
  claim if not @has_leg_of(run.course) { result == run.recorded_time() }

  recorded = try run.recorded_time()
  var counted = recorded
  spec var reached = 0
  for index, split in run.splits {
    invariant reached == if index == 0 { 0 } else { run.splits[index - 1].to }
    invariant recorded - run.splits[..index].sum(earlier => earlier.seconds) <= counted <= recorded
    invariant every clock: List<Int> {
      if fits(clock, run) {
        counted == recorded - void_time(self, run.course, clock, reached)
      }
    }

    invariant every position in 1..reached {
      if run.punches[position] is none { not is_boundary(self, run.course, position) }
    }

    match @share_of(run.course, split) {
      :no_legs => {}
      :some_legs => return none
      :all_legs => counted -= split.seconds
    }

    prove every clock: List<Int> {
      if fits(clock, run) {
        counted == recorded - void_time(self, run.course, clock, split.to)
      }
    } by {
      if fits(clock, run) {
        void_time_over(self, run.course, clock, split.from, split.to)
      }
    }

    spec reached = split.to
  }

  counted
}
