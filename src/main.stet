// minutes [--runner NAME] [--club NAME] [--void LEG]... [--min-finishers N] [FILE]
//
// Reads an orienteering race's results, and prints where each runner lost time.
import cli
import io
import system
import unicode
import ./estimates
import ./packs
import ./report
import ./results
import ./runs { Run }
import ./voids

// Estimates the time that each orienteer lost to mistakes, from a CSV or an IOF XML 3.0 export.
data Options {
  file: cli.File?,                  // the results, or standard input if it's left out
  runner: Text?,                    // print only this runner's sheet
  club: Text?,                      // print only this club's runners
  void: List<Text>,                 // take this leg, such as 32-33, off each finisher's time
  min_finishers: MinFinishers = 5,  // the finishers that a leg needs for an estimate
}

// With only two times, there's no telling which is the normal one.
type MinFinishers = Int where it >= 3

Options is cli.Cli {
  file as "FILE",
  runner as "--runner NAME",
  club as "--club NAME",
  void as "--void LEG",
  min_finishers as "--min-finishers N"
}

data Failure { exit_code: u8, message: Text }

const bad_results: u8 = 1
const bad_argument: u8 = 2
const incomplete: u8 = 3

fn run(options: Options) {
  // The estimates use everyone in the file, and the user's own limit.
  claim before estimates.for_race(asked, least) {
    least == options.min_finishers and last results.parse returned parsed and asked == parsed
  }

  // **A sheet is made from the whole race, whoever else is chosen and whatever is void.**
  claim before report.runner_sheet(estimate, company, everyone, _) {
    last results.parse returned parsed
      and everyone == parsed
      and last estimates.for_race returned estimated
      and last packs.stretches(searched, _, runner) returned found
      and searched == parsed
      and company == found
      and runner < estimated.size
      and identical(estimate, estimated[runner])
  }

  // The tables have the same estimates, and the same legs are void for everyone.
  claim before voids.named(names, searched) {
    names == options.void and last results.parse returned parsed and searched == parsed
  }

  claim before report.overview(shown, _, void_legs) {
    last estimates.for_race returned estimated
      and identical(shown, estimated)
      and last voids.named returned found
      and identical(void_legs, found)
  }

  claim before report.runner_sheet(_, _, _, void_legs) {
    last voids.named returned found and identical(void_legs, found)
  }

  input = io.reader_or_stdin(options.file?.path()).read_all() catch e {
    fail Failure { exit_code: bad_argument, message: "{e}" }
  }

  race = results.parse(input) catch e {
    fail Failure { exit_code: bad_results, message: "line {e.line}: {e.problem.message()}" }
  }

  if race.is_empty() {
    fail Failure { exit_code: bad_results, message: "there are no runners" }
  }

  chosen = chosen_runners(race, options.runner, options.club)
  voided = voids.named(options.void, race) catch e {
    legs = e.names.map(name => "\"{name}\"").join(" or ")
    fail Failure { exit_code: bad_argument, message: "no runner's course has the leg {legs}" }
  }

  all = estimates.for_race(race, options.min_finishers) catch e {
    fail Failure { exit_code: bad_results, message: "the times couldn't be fitted: {e.message}" }
  }

  for runner in chosen {
    for warning in report.bad_time_warnings(race[runner]) { io.print_error("minutes: {warning}") }
  }

  visits = packs.Visits(race)
  io.with_stdout(print => {
    if options.runner is none { print(report.overview(all, chosen, voided) + "\n") }
    for index, runner in chosen {
      if index > 0 { print("\n") }
      print(report.runner_sheet(all[runner], packs.stretches(race, visits, runner), race, voided))
    }
  }) catch e {
    fail Failure { exit_code: incomplete, message: "the output is incomplete: {e}" }
  }
}

// Returns the indexes of the runs to print. A name may have several, on different courses.
fn chosen_runners(race: [Run], name: Text?, club: Text?) -> List<Size> {
  var chosen = List<Size>()
  for runner, each in race {
    if matches(name, [each.name]) and matches(club, each.details.club_names) { chosen.push(runner) }
  }

  if chosen.is_empty() {
    named = name.map(text => " named \"{text}\"") else ""
    in_club = club.map(text => " in the club \"{text}\"") else ""
    fail Failure { exit_code: bad_argument, message: "there's no runner{named}{in_club}" }
  }

  chosen
}

// An option that's left out matches everyone.
fn matches(option: Text?, names: [Text]) -> Bool {
  key = unicode.name_key(option else return true)
  names.any(name => unicode.name_key(name) == key)
}

fn main() -> u8 {
  options = cli.read<Options>("minutes") catch e { return cli.report(e) }
  run(options) catch failure {
    return io.report(failure.exit_code, "minutes: {system.unquoted_line(failure.message)}")
  }

  0
}
