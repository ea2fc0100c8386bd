// Finds the stretches where runners traveled together, by the time of day at which they punched.
must only panic explicitly

import ./runs { Run }
import ./times { TimeOfDay, seconds_per_day }

// Runners are together if they punch this many controls in a row, each within this many seconds.
const min_controls = 3
const max_gap_seconds = 15

// The day is cut into slots as long as that gap, so a companion's punch is at most one slot away.
const slots_per_day = seconds_per_day / max_gap_seconds

// A runner's index in the race, and a position on their course.
pub data Visit { runner: Size, position: Size }

// `from` and `to` are positions on the runner's own course. `companion` is the other runner, at the
// first of those controls.
pub data Stretch { from: Size, to: Size, companion: Visit }

// Every punch in a race, by its control's code and its slot.
pub type Visits { by_slot: Map<(Text, Int), List<Visit>> }

// How often a visit is listed under this code and slot.
spec fn listings(by_slot: Map<(Text, Int), List<Visit>>, key: (Text, Int), visit: Visit) -> Int {
  if by_slot.get(key) is some(listed) { listed.count_of(visit) } else { 0 }
}

// The visit is a punch of the control with this code, during this slot.
spec fn belongs_at(visit: Visit, race: [Run], key: (Text, Int)) -> Bool {
  visit.runner < race.size
    and visit.position < race[visit.runner].punches.size
    and race[visit.runner].course.controls[visit.position] == key.0
    and race[visit.runner].start is some(start)
    and race[visit.runner].punches[visit.position] is some(elapsed)
    and (start + elapsed) % seconds_per_day / max_gap_seconds == key.1
}

// Each punch in this race is listed once, where it belongs, and nothing else is listed.
pub spec fn Visits.is_index_of(self, race: [Run]) -> Bool {
  every key: (Text, Int) {
    every visit: Visit {
      listings(@by_slot, key, visit) == once_if(belongs_at(visit, race, key))
    }
  }
}

spec fn once_if(condition: Bool) -> Int {
  if condition { 1 } else { 0 }
}

pub fn Visits.new(race: [Run]) -> Visits {
  claim result.is_index_of(race)

  var by_slot = Map<(Text, Int), List<Visit>>()
  for runner, run in race {
    invariant every key: (Text, Int) {
      every visit: Visit {
        listings(by_slot, key, visit)
          == once_if(visit.runner < runner and belongs_at(visit, race, key))
      }
    }

    for position, code in run.course.controls {
      invariant every key: (Text, Int) {
        every visit: Visit {
          is_done = visit.runner < runner or (visit.runner == runner and visit.position < position)
          listings(by_slot, key, visit) == once_if(is_done and belongs_at(visit, race, key))
        }
      }

      time = time_of_day(run, position) else continue
      by_slot.get_or_insert((code, time / max_gap_seconds), []).push(Visit { runner, position })
    }
  }

  Visits { by_slot }
}

// Returns the punches of the same control that might be close enough in time to this one.
fn Visits.near(self, race: [Run], runner: Size, position: Size) -> List<Visit> {
  proved require @is_index_of(race) and runner < race.size
  claim every visit in result { visit.runner < race.size }

  // Each punch that was together with this one is there just once.
  claim every visit: Visit {
    if visit.runner < race.size
        and were_together(race[runner], position, race[visit.runner], visit.position) {
      result.count_of(visit) == 1
    }
  }

  run = race[runner]
  var found = List<Visit>()
  time = time_of_day(run, position) else return found
  for offset in -1..=1 {
    slot = (time / max_gap_seconds + offset).floor_mod(slots_per_day)
    if @by_slot.get((run.course.controls[position], slot)) is some(visits) { found.extend(visits) }
  }

  found
}

// Both runners punched the same control, at most 15 seconds apart on a 24-hour clock.
spec fn were_together(run: Run, position: Int, other: Run, other_position: Int) -> Bool {
  0 <= position < run.punches.size
    and 0 <= other_position < other.punches.size
    and run.course.controls[position] == other.course.controls[other_position]
    and run.start is some(start)
    and other.start is some(other_start)
    and run.punches[position] is some(elapsed)
    and other.punches[other_position] is some(other_elapsed)
    and (start + elapsed - other_start - other_elapsed + 15).floor_mod(86_400) <= 30
}

spec fn is_real(stretch: Stretch, race: [Run], runner: Size) -> Bool {
  other = stretch.companion
  runner < race.size
    and other.runner < race.size
    and other.runner != runner
    and stretch.to >= stretch.from + 2
    and every step in 0..stretch.to - stretch.from + 1 {
      were_together(race[runner], stretch.from + step, race[other.runner], other.position + step)
    }
}

// The stretch is real, and the two weren't together at the control before it or the one after it.
spec fn is_whole(stretch: Stretch, race: [Run], runner: Size) -> Bool {
  other = stretch.companion
  length = stretch.to - stretch.from + 1
  is_real(stretch, race, runner)
    and not were_together(race[runner], stretch.from - 1, race[other.runner], other.position - 1)
    and not were_together(
      race[runner],
      stretch.from + length,
      race[other.runner],
      other.position + length,
    )
}

// Returns each stretch that this runner shared with another, at its full length, in running order.
pub fn stretches(race: [Run], visits: Visits, runner: Size) -> List<Stretch> {
  require runner < race.size
  proved require visits.is_index_of(race)

  // **No false company.**
  claim every stretch in result { is_real(stretch, race, runner) }

  // **No stretch is missed, cut short or given twice.**
  claim every stretch: Stretch {
    result.count_of(stretch) == once_if(is_whole(stretch, race, runner))
  }

  run = race[runner]
  var found = List<Stretch>()
  for from in 0..run.punches.size {
    invariant every stretch: Stretch {
      found.count_of(stretch) == once_if(stretch.from < from and is_whole(stretch, race, runner))
    }

    nearby = visits.near(race, runner, from)
    for index, companion in nearby {
      invariant every stretch: Stretch {
        found.count_of(stretch)
          == if stretch.from == from and is_whole(stretch, race, runner) {
            nearby[..index].count_of(stretch.companion)
          } else {
            once_if(stretch.from < from and is_whole(stretch, race, runner))
          }
      }

      if stretch_from(race, runner, from, companion) is some(stretch) { found.push(stretch) }
    }
  }

  found
}

// Returns the stretch that begins with these two punches, if one does.
fn stretch_from(race: [Run], runner: Size, from: Size, companion: Visit) -> Stretch? {
  require runner < race.size and companion.runner < race.size
  claim every stretch: Stretch {
    (result == stretch)
      == (stretch.from == from
        and stretch.companion == companion
        and is_whole(stretch, race, runner))
  }

  run = race[runner]
  other = race[companion.runner]
  is_continued = meets(run, from - 1, other, companion.position - 1)
  if companion.runner == runner or is_continued { return none }

  count = meetings_in_a_row(run, from, other, companion.position)
  if count < min_controls { return none }
  Stretch { from, to: from + count - 1, companion }
}

fn meetings_in_a_row(run: Run, position: Size, other: Run, other_position: Size) -> Size {
  claim every step in 0..result {
    were_together(run, position + step, other, other_position + step)
  }

  claim not were_together(run, position + result, other, other_position + result)

  var count: Size = 0
  while meets(run, position + count, other, other_position + count) { count += 1 }
  count
}

// A position may be off either end of its course, where nobody meets.
fn meets(run: Run, position: Int, other: Run, other_position: Int) -> Bool {
  claim result == were_together(run, position, other, other_position)

  time = time_of_day(run, position) else return false
  other_time = time_of_day(other, other_position) else return false
  gap = (time - other_time).abs()

  // The shorter way round the clock may cross midnight.
  min(gap, seconds_per_day - gap) <= max_gap_seconds
    and run.course.controls[position] == other.course.controls[other_position]
}

fn time_of_day(run: Run, position: Int) -> TimeOfDay? {
  elapsed = try try run.punches.get(position)
  ((try run.start) + elapsed) % seconds_per_day
}
