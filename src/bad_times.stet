// Decides which of a runner's control times to trust, when a control's clock may have been wrong.
// Each list here has an item for each control, which is none where there's no time.
must only panic explicitly

import ./times { Elapsed, seconds_per_day }

// Returns the times, with none for each one that's set aside.
pub fn trusted(punches: [Int?], finish: Elapsed?) -> List<Elapsed?> {
  latest = finish else (seconds_per_day - 1)
  possible = punches.map(punch => up_to(latest, try punch))
  if record_highs(possible) == possible { return possible }  // This is the usual case.
  undisputed(on_longest_rises(possible))
}

fn up_to(latest: Elapsed, time: Int) -> Elapsed? {
  if 0 <= time <= latest { time } else { none }
}

// A rise is a choice of times that strictly increase. Setting aside the fewest leaves a longest
// one. This keeps each time that's on any of those.
fn on_longest_rises(punches: [Elapsed?]) -> List<Elapsed?> {
  ending_at = rise_lengths(punches)
  starting_at = rise_lengths(mirrored(punches)).reversed()
  longest = ending_at.max() else 0
  List.filled_by(punches.size, i => {
    if ending_at[i] + starting_at[i] - 1 == longest { punches[i] } else { none }
  })
}

// Returns the length of the longest rise that ends with each time.
fn rise_lengths(punches: [Elapsed?]) -> List<Size> {
  var lengths = List<Size>()
  var earliest_ends = List<Elapsed>()  // for a rise of one time, of two times, and so on
  for punch in punches {
    if punch is some(time) {
      before = earliest_ends.partition_point(end => end < time)
      if before == earliest_ends.size { earliest_ends.push(time) }
      earliest_ends[before] = time
      lengths.push(before + 1)
    } else {
      lengths.push(0)
    }
  }

  lengths
}

// Keeps each time that's in order with all the others. Of the times on longest rises, those are
// just the ones on every such rise, since a rise that lacked one could be made longer by adding it.
fn undisputed(punches: [Elapsed?]) -> List<Elapsed?> {
  after_earlier = record_highs(punches)
  before_later = record_highs(mirrored(punches)).reversed()
  List.filled_by(punches.size, i => if before_later[i] is none { none } else { after_earlier[i] })
}

// Keeps each time that's later than all those before it.
fn record_highs(punches: [Elapsed?]) -> List<Elapsed?> {
  var highs = List<Elapsed?>(), highest = -1
  for punch in punches {
    if punch is some(time) and time > highest {
      highs.push(time)
      highest = time
    } else {
      highs.push(none)
    }
  }

  highs
}

// The same run, played backward from the end of the day.
fn mirrored(punches: [Elapsed?]) -> List<Elapsed?> {
  punches.reversed().map(punch => punch.map(time => seconds_per_day - 1 - time))
}
