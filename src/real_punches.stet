// Decides which of a runner's written times are real punches, in a CSV or an export. For a missing
// punch, some timing programs write zero, or repeat the time before it.
import ./times { Elapsed }

// The last time other than zero that's written before this index, or else the start's.
pub spec fn time_before(written: [Int?], index: Int) -> Int {
  if index <= 0 or index > written.size { return 0 }
  if written[index - 1] is some(seconds) and seconds != 0 { return seconds }
  time_before(written, index - 1)
}

pub spec fn shows_punch(written: [Int?], index: Int) -> Bool {
  written.get(index) is some(some(seconds))
    and seconds != 0
    and seconds != time_before(written, index)
}

// `written` has an item for each control between the start and the finish. Returns those times,
// with none for each that's zero or repeats the last punch.
pub fn at_controls(written: [Int?]) -> List<Int?> {
  claim result.size == written.size and every i in 0..written.size {
    result[i] == if shows_punch(written, i) { written[i] } else { none }
  }

  var punches = List<Int?>(), last_time = 0
  for index, each in written {
    invariant last_time == time_before(written, index)

    if each is some(seconds) and seconds != 0 and seconds != last_time {
      punches.push(seconds)
      last_time = seconds
    } else {
      punches.push(none)
    }
  }

  punches
}

// A finish time that repeats the last punch stays as it was recorded.
pub fn at_finish(written: Elapsed?) -> Elapsed? {
  if written == 0 { none } else { written }
}
