// One runner's punches, and the splits between them.
must only panic explicitly

import ./times { Seconds, TimeOfDay }

// `controls` has the codes in running order, from the start to the finish. Elsewhere, a control is
// given by its position in this list, since a course may visit the same one twice.
pub data Course { name: Text, controls: List<Text> } where controls.size >= 2

// Courses share a leg if they go between the same two codes in the same direction.
pub data Leg { origin: Text, target: Text }

// Returns the leg that leaves the control at this position.
pub fn Course.leg(self, position: Size) -> Leg {
  require position + 1 < @controls.size
  claim never panics
  claim result.origin == @controls[position] and result.target == @controls[position + 1]

  Leg { origin: @controls[position], target: @controls[position + 1] }
}

// The time from the control at one position to the next one that the runner punched.
pub data Split { from: Size, to: Size, seconds: Seconds } where from < to

pub fn Split.is_merged(self) -> Bool { @to > @from + 1 }

pub fn Split.missed_controls(self) -> Size { @to - @from - 1 }

// A split is the difference between two real punches, with no other punch between them.
pub spec fn is_recorded(split: Split, punches: [Seconds?]) -> Bool {
  split.to < punches.size
    and punches[split.from] is some(left)
    and punches[split.to] is some(arrived)
    and split.seconds == arrived - left
    and every position in split.from + 1..split.to { punches[position] is none }
}

// The splits lead from the start to the control at `end`, with no gap or overlap.
spec fn leads_to(splits: [Split], end: Int) -> Bool {
  if splits.is_empty() { return end == 0 }
  splits[0].from == 0
    and splits[splits.size - 1].to == end
    and every i in 1..splits.size { splits[i].from == splits[i - 1].to }
}

// What an export says about a run besides its times. The estimates use none of it.
pub data Details {
  set_aside: List<Size> = [],  // the positions whose times were bad, and became missing punches
  is_disqualified: Bool = false,
  club_names: List<Text> = [],  // full and short
}

pub type Run {
  pub readonly name: Text,
  pub readonly course: Frozen<Course>,
  pub readonly start: TimeOfDay?,
  pub readonly punches: List<Seconds?>,  // the time since the start, at each of the controls
  pub readonly splits: List<Split>,
  pub readonly last_punched: Size,  // the finish's position, unless the runner gave up
  pub readonly details: Details,
}
  claim @punches.size == @course.controls.size and @last_punched < @punches.size
  claim every position in @last_punched + 1..@punches.size { @punches[position] is none }

  // **No invented splits.**
  claim every split in @splits { is_recorded(split, @punches) }
  claim leads_to(@splits, @last_punched)

  // **No split begins or ends at a time that was set aside.**
  claim every split in @splits {
    not @details.set_aside.has(split.from) and not @details.set_aside.has(split.to)
  }

  // **No second is lost or counted twice.**
  claim @punches[@last_punched] is some(time) and time == @splits.sum(split => split.seconds)

// The punch at this position has an earlier time than the punch before it.
pub data OutOfOrder { position: Size }

// `punches` has an item for each control, and the start's is 0.
pub fn Run.new(
  take name: Text,
  course: Frozen<Course>,
  start: TimeOfDay?,
  punches: [Seconds?],
  take details: Details = Details {},
) -> Run {
  require punches.size == course.controls.size and punches[0] == 0
  require every position in details.set_aside {
    position < punches.size and punches[position] is none
  }

  claim if succeeds { result.punches == punches and result.details == old details }
  claim if succeeds {
    result.name == old name and result.course == course and result.start == start
  }

  // Missing punches are never a reason to refuse a run.
  claim if fails {
    any later in 0..punches.size {
      any earlier in 0..later {
        punches[earlier] is some(a) and punches[later] is some(b) and b < a
      }
    }
  }

  var splits = List<Split>(), from: Size = 0, left: Seconds = 0
  for to in 1..punches.size {
    invariant from < to and punches[from] == left

    arrived = punches[to] else continue
    if arrived < left { fail OutOfOrder { position: to } }
    splits.push(Split { from, to, seconds: arrived - left })
    from = to
    left = arrived
  }

  Run { name, course, start, punches, splits, last_punched: from, details }
}

// Returns the time at the finish, or none if the runner didn't get there.
pub fn Run.recorded_time(self) -> Seconds? { @punches[@punches.size - 1] }

pub fn Run.is_finished(self) -> Bool { @recorded_time() is not none }
