// Reads a results file, whether it's a CSV or an export.
import ./csv_files
import ./encodings
import ./exports
import ./repeats { DistinctRuns }
import ./runs { Run }

pub data BadLine { line: Size, problem: Problem }

pub type Problem =
  | bad_csv(csv_files.Problem)
  | bad_export(exports.Problem)
  | repeated_row(earlier_line: Size)
  | repeated_runner(earlier_line: Size)

pub fn Problem.message(self) -> Text {
  match self {
    :bad_csv(problem) => problem.message()
    :bad_export(problem) => problem.message()
    :repeated_row(earlier_line) => "this row repeats the one on line {earlier_line}"
    :repeated_runner(earlier_line) => "this runner repeats the one on line {earlier_line}"
  }
}

// Returns the runs in the file's order.
pub fn parse(bytes: [u8]) -> List<Run> {
  // **No run is counted twice.**
  claim if succeeds { repeats.has_no_repeats(result) }

  contents = encodings.after_mark(bytes) else bytes
  race = if exports.is_export(contents) { parse_export(contents) } else { parse_csv(contents) }
  race.runs
}

fn parse_export(bytes: [u8]) -> DistinctRuns {
  entries = exports.parse(bytes) catch e {
    fail BadLine { line: e.line, problem: :bad_export(e.problem) }
  }

  var race = DistinctRuns()
  for entry in take entries {
    if race.add(entry.run, entry.line) is some(earlier) {
      fail BadLine { line: entry.line, problem: :repeated_runner(earlier) }
    }
  }

  race
}

// Each row is tested as it's read, so that the file's first bad line is the one that's refused.
fn parse_csv(bytes: [u8]) -> DistinctRuns {
  var race = DistinctRuns()
  csv_files.each_run(bytes, (run, line) => {
    if race.add(run, line) is some(earlier) {
      fail BadLine { line, problem: :repeated_row(earlier) }
    }
  }) catch csv_files.Refusal(e) {
    fail BadLine { line: e.line, problem: :bad_csv(e.problem) }
  }

  race
}
