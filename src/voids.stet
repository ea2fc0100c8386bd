// Takes the legs that the organizers voided off a finisher's time. It reads only the splits that
// were recorded, and the estimates know nothing of it.
must only panic explicitly

import unicode
import ./runs { Course, Leg, Run, Split }
import ./times { Seconds }

// The void legs of the whole race.
pub data Voids { legs: Set<Leg> = Set() }

// No runner's course has the legs with these names, which are as the user gave them.
pub data UnknownLegs { names: List<Text> }

// Finds the legs that a sheet would call by these names, such as "32-33". A code may have a hyphen
// of its own, so a name is matched whole.
pub fn named(names: [Text], race: [Run]) -> Voids {
  if names.is_empty() { return Voids {} }

  var all = Set<Leg>()
  for run in race {
    for position in 0..run.course.controls.size - 1 { all.add(run.course.leg(position)) }
  }

  by_name = all.keys().group_by(leg => unicode.name_key("{leg.origin}-{leg.target}"))
  var legs = Set<Leg>(), unknown = List<Text>()
  for name in names {
    match by_name.get(unicode.name_key(name)) {
      some(found) => legs.extend(found)
      none => _ = unknown.push_unique(name)
    }
  }

  if not unknown.is_empty() { fail UnknownLegs { names: unknown } }
  Voids { legs }
}

// How many of a split's legs are void. Only a merged split can be partly void.
pub type Share = no_legs | some_legs | all_legs

pub fn Voids.share_of(self, course: Course, split: Split) -> Share {
  require split.to < course.controls.size

  var has_void = false, has_other = false
  for position in split.from..split.to {
    if @legs.has(course.leg(position)) { has_void = true } else { has_other = true }
  }

  if not has_void { :no_legs } else if has_other { :some_legs } else { :all_legs }
}

pub fn Voids.has_leg_of(self, course: Course) -> Bool {
  for position in 0..course.controls.size - 1 {
    if @legs.has(course.leg(position)) { return true }
  }

  false
}

// Returns the recorded time less the time on void legs. That's none if the runner didn't finish, or
// if a split is partly void, since dividing it would invent a time.
pub fn Voids.counted_time(self, run: Run) -> Seconds? {
  var counted = try run.recorded_time()
  for split in run.splits {
    match @share_of(run.course, split) {
      :no_legs => {}
      :some_legs => return none
      :all_legs => counted -= split.seconds
    }
  }

  counted
}
