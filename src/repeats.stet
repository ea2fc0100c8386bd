// Keeps a run from being counted twice, as it would be if a row or a file were pasted in again.
import unicode
import ./runs { Course, Run }
import ./times { Seconds, TimeOfDay }

// Nothing tells these two apart, and they have a punch, so they can't be two empty places.
spec fn is_same_run(run: Run, other: Run) -> Bool {
  unicode.name_key(run.name) == unicode.name_key(other.name)
    and run.course == other.course
    and run.start == other.start
    and run.punches == other.punches
    and any position in 1..run.punches.size { run.punches[position] is not none }
}

pub spec fn has_no_repeats(race: [Run]) -> Bool {
  every later in 0..race.size {
    every earlier in 0..later { not is_same_run(race[earlier], race[later]) }
  }
}

// What tells one run from another.
data RunKey { name: Text, course: Course, start: TimeOfDay?, punches: List<Seconds?> }

// The runs that have been read so far, and the lines that they're on.
pub type DistinctRuns { pub readonly runs: List<Run> = [], lines: Map<RunKey, Size> = Map() }
  claim every run in @runs {
    unicode.name_key(run.name) returns _ and @lines.has(RunKey {
      name: unicode.name_key(run.name),
      course: run.course,
      start: run.start,
      punches: run.punches,
    })
  }

  claim has_no_repeats(@runs)

pub fn DistinctRuns.new() -> DistinctRuns { DistinctRuns {} }

// If the run is a repeat, this leaves it out and returns the earlier one's line.
pub fn DistinctRuns.add(edit self, take run: Run, line: Size) -> Size? {
  name = unicode.name_key(run.name)
  key = RunKey { name, course: run.course, start: run.start, punches: run.punches }
  if run.last_punched > 0 and @lines.get(key) is some(earlier) { return earlier }
  @lines[key] = line
  @runs.push(run)
  none
}
