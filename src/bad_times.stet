// Decides which of a runner's control times to trust, when a control's clock may have been wrong.
// Each list here has an item for each control, which is none where there's no time.
must only panic explicitly

import ./times { Elapsed, seconds_per_day }

// The time isn't negative, 24 hours or more, or later than the finish.
pub spec fn is_possible(time: Int, finish: Elapsed?) -> Bool {
  0 <= time < 24 * 3600 and time <= (finish else time)
}

// Of the possible times, each is later than all those before it.
spec fn possible_times_rise(punches: [Int?], finish: Elapsed?) -> Bool {
  every later in 0..punches.size {
    every earlier in 0..later {
      if punches[earlier] is some(a)
          and punches[later] is some(b)
          and is_possible(a, finish)
          and is_possible(b, finish) {
        a < b
      }
    }
  }
}

spec fn rises(punches: [Elapsed?]) -> Bool {
  every later in 0..punches.size {
    every earlier in 0..later {
      if punches[earlier] is some(a) and punches[later] is some(b) { a < b }
    }
  }
}

// Each time in `kept` is the one that `punches` has for the same control.
spec fn is_kept_from(kept: [Elapsed?], punches: [Elapsed?]) -> Bool {
  kept.size == punches.size and every i in 0..kept.size { kept[i] is none or kept[i] == punches[i] }
}

// Returns the times, with none for each one that's set aside.
pub fn trusted(punches: [Int?], finish: Elapsed?) -> List<Elapsed?> {
  // **No time is changed, moved or invented, and those that are left make sense.**
  claim result.size == punches.size and rises(result)
  claim every i in 0..result.size {
    if result[i] is some(time) { punches[i] == Int(time) and is_possible(time, finish) }
  }

  // **A possible time is only set aside if some are out of order.**
  claim if possible_times_rise(punches, finish) {
    every i in 0..result.size {
      if punches[i] is some(time) and is_possible(time, finish) { result[i] is not none }
    }
  }

  latest = finish else (seconds_per_day - 1)
  possible = punches.map(punch => up_to(latest, try punch))
  if record_highs(possible) == possible { return possible }  // This is the usual case.
  undisputed(on_longest_rises(possible))
}

fn up_to(latest: Elapsed, time: Int) -> Elapsed? {
  if 0 <= time <= latest { time } else { none }
}

// A rise is a choice of times that strictly increase. Setting aside the fewest leaves a longest
// one. This keeps each time that's on any of those.
fn on_longest_rises(punches: [Elapsed?]) -> List<Elapsed?> {
  claim is_kept_from(result, punches)

  ending_at = rise_lengths(punches)
  starting_at = rise_lengths(mirrored(punches)).reversed()
  longest = ending_at.max() else 0
  List.filled_by(punches.size, i => {
    if ending_at[i] + starting_at[i] - 1 == longest { punches[i] } else { none }
  })
}

// Returns the length of the longest rise that ends with each time.
fn rise_lengths(punches: [Elapsed?]) -> List<Size> {
  claim result.size == punches.size

  var lengths = List<Size>()
  var earliest_ends = List<Elapsed>()  // for a rise of one time, of two times, and so on
  for punch in punches {
    if punch is some(time) {
      before = earliest_ends.partition_point(end => end < time)
      if before == earliest_ends.size { earliest_ends.push(time) }
      earliest_ends[before] = time
      lengths.push(before + 1)
    } else {
      lengths.push(0)
    }
  }

  lengths
}

// Keeps each time that's in order with all the others. Of the times on longest rises, those are
// just the ones on every such rise, since a rise that lacked one could be made longer by adding it.
fn undisputed(punches: [Elapsed?]) -> List<Elapsed?> {
  claim is_kept_from(result, punches) and rises(result)

  after_earlier = record_highs(punches)
  before_later = record_highs(mirrored(punches)).reversed()
  List.filled_by(punches.size, i => if before_later[i] is none { none } else { after_earlier[i] })
}

// Keeps each time that's later than all those before it.
fn record_highs(punches: [Elapsed?]) -> List<Elapsed?> {
  claim is_kept_from(result, punches) and rises(result)
  claim if rises(punches) { result == punches }

  var highs = List<Elapsed?>(), highest = -1
  for index, punch in punches {
    invariant if rises(punches) {
      highs == punches[..index] and every later in index..punches.size {
        if punches[later] is some(time) { time > highest }
      }
    }

    if punch is some(time) and time > highest {
      highs.push(time)
      highest = time
    } else {
      highs.push(none)
    }
  }

  highs
}

// The same run, played backward from the end of the day.
fn mirrored(punches: [Elapsed?]) -> List<Elapsed?> {
  punches.reversed().map(punch => punch.map(time => seconds_per_day - 1 - time))
}
