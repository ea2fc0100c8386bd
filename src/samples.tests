// Builds courses and runs for the other modules' tests.
import ./runs { Course, Run }
import ./times { Seconds, TimeOfDay }

// `codes` has the controls between the start and the finish, such as "31 32".
pub fn course(codes: Str) -> Frozen<Course> {
  Frozen.of(Course { name: codes, controls: "start {codes} finish".words().map(code => "{code}") })
}

// Returns a run with these leg times, which lacks the punches at the positions in `missed`.
pub fn run(codes: Str, legs: [Int], missed: [Int] = [], start: TimeOfDay? = none) -> Run {
  var punches: List<Seconds?> = [0], elapsed = 0
  for index, seconds in legs {
    elapsed += seconds
    punches.push(if missed.has(index + 1) { none } else { elapsed })
  }

  Run("runner", course(codes), start, punches) catch _ { panic("a leg's time is negative") }
}

// Returns a run with no mistakes for each pace, which is a percentage of the leg times in `legs`.
pub fn field(codes: Str, legs: [Int], paces: [Int]) -> List<Run> {
  paces.map(pace => run(codes, legs.map(seconds => seconds * pace / 100)))
}
