// minutes [FILE]
//
// Reads an orienteering race's results, and prints where each runner lost time.
import cli
import io
import system
import ./report
import ./results

// Estimates the time that each orienteer lost to mistakes, from a CSV of punch times.
data Options {
  file: cli.File?,  // the results, or standard input if it's left out
}

Options is cli.Cli { file as "FILE" }

data Failure { exit_code: u8, message: Text }

const bad_results: u8 = 1
const unreadable: u8 = 2
const incomplete: u8 = 3

fn run(options: Options) {
  input = io.reader_or_stdin(options.file?.path()).read_all() catch e {
    fail Failure { exit_code: unreadable, message: "{e}" }
  }

  race = results.parse(input) catch e {
    fail Failure { exit_code: bad_results, message: "line {e.line}: {e.problem.message()}" }
  }

  if race.is_empty() {
    fail Failure { exit_code: bad_results, message: "there are no runners" }
  }

  output = race.map(each => report.runner_sheet(each)).join("\n")
  io.with_stdout(print => print(output)) catch e {
    fail Failure { exit_code: incomplete, message: "the output is incomplete: {e}" }
  }
}

fn main() -> u8 {
  options = cli.read<Options>("minutes") catch e { return cli.report(e) }
  run(options) catch failure {
    return io.report(failure.exit_code, "minutes: {system.unquoted_line(failure.message)}")
  }

  0
}
