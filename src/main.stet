// The greenwave command: reads a road, and prints its timing plan.
must not panic
must terminate
must be proved

import cli
import io
import system
import ./cycle_list
import ./report
import ./road_file { Mistake }
import ./scheme { Scheme }
import ./search
import ./spreadsheet
import ./warnings

// The claims below give these as numbers, so that a slip here can't go unnoticed.
table Exit    | code: u8 {
  planned     | 0
  no_band     | 1
  bad_input   | 2
  output_lost | 3
}

const no_band_message = """
  No two-way band: no safe offsets let cars through in both directions without stopping.
  Try another cycle, longer greens or other speeds.

  """

// Finds the signal offsets that give the widest green band in both directions along a road.
//
// FILE, or standard input, describes the road from one end to the other:
//
//   cycle: 80 s
//   signal Mill Lane: green 40 s
//   road: length 420 m, speed 30 mph
//   single-lane Bridge: length 90 m, speed 30 km/h, green 24/20 s, all-red 14 s
//
// A pair such as 24/20 is outbound, in the order of the file, and then inbound.
//
// To have the cycle chosen and the greens fitted to it, write:
//
//   cycle: 60 to 120 s, step 2 s
//   signal Mill Lane: red 44 s
//   road: length 420 m, speed 30 mph
//   single-lane Bridge: length 90 m, speed 30 km/h, green at least 20/16 s, all-red 14 s
//
// A signal that gives its red is green for the rest of the cycle. A lane's "green at least" grows
// into the time that the cycle leaves over, as far as the road beyond can hold its queue. Both
// work with a single cycle too.
//
// A range tries up to 1,000 cycles, 5 s apart unless it gives a step. They're listed, and the plan
// is for the one whose bands take the largest share of the cycle, or the shorter one on a tie.
//
// With --csv, standard output holds the plan's table as comma-separated values, and nothing else.
// Any warnings go to standard error, as does the message that there's no two-way band.
//
// Exits with 1 if there's no two-way band, 2 for bad input, and 3 if the answer or a warning can't
// be written. A closed pipe on standard output ends it with 141.
data Options {
  file: cli.FileOrDash?,
  csv: Bool,  // print just the table, for a spreadsheet
}

Options is cli.Cli { file as "FILE" }

fn read_input(file: cli.FileOrDash?) -> Text {
  input = io.reader_or_stdin(file?.path()).read_all()
  input.into_text() else fail Mistake { line: none, message: "the input isn't UTF-8 text" }
}

fn complain(exit: Exit, message: Str) -> u8 {
  io.report(exit.code, "greenwave: {system.unquoted_line(message)}")
}

fn print(text: Str, exit: Exit) -> u8 {
  io.with_stdout(add => add(text)) catch e {
    return complain(:output_lost, "the output is incomplete: {e}")
  }

  exit.code
}

fn print_answer(scheme: Scheme) -> u8 {
  claim result == 0 or result == 1 or result == 3
  claim (result == 3) == (io.with_stdout failed)

  spec found = search.best_cycle(scheme)
  claim if result == 0 {
    found.chosen is some(best)
      and io.printed()
        == cycle_list.list_text(scheme, found) + report.describe(best.road, best.plan)
  }

  claim if result == 1 {
    found.chosen is none and io.printed() == cycle_list.list_text(scheme, found) + no_band_message
  }

  findings = search.best_cycle(scheme)
  list = cycle_list.describe(scheme, findings)
  best = findings.chosen else return print(list + no_band_message, :no_band)
  print(list + report.describe(best.road, best.plan), :planned)
}

spec fn sent_to_stderr() -> [u8] { Stderr.write.calls.flat_map(call => call.args.bytes) }

spec fn stderr_failed() -> Bool {
  any Stderr.write(_) returned outcome { outcome is not :done }
}

// Standard output holds only the rows, so whatever else the planner has to know goes to standard
// error. If that can't be written, only the exit code is left to say so.
fn print_csv(scheme: Scheme) -> u8 {
  claim result == 0 or result == 1 or result == 3

  // It's the same plan that print_answer reports.
  spec found = search.best_cycle(scheme)
  spec has_warning =
    found.chosen is some(best) and not warnings.due_text(best.road, best.plan).is_empty()
  claim (result == 3) == (io.with_stdout failed or (has_warning and stderr_failed()))
  claim if result == 0 {
    found.chosen is some(best)
      and io.printed() == spreadsheet.describe(best.road, best.plan)
      and sent_to_stderr() == warnings.due_text(best.road, best.plan)
      and not stderr_failed()
  }

  claim if result == 1 {
    found.chosen is none and io.printed() == "" and sent_to_stderr() == no_band_message
  }

  best = search.best_cycle(scheme).chosen else {
    _ = Stderr.write(no_band_message)
    return Exit.no_band.code
  }

  exit_code = print(spreadsheet.describe(best.road, best.plan), :planned)
  lines = warnings.describe(best.road, best.plan)
  if exit_code != Exit.planned.code or lines.is_empty() { return exit_code }
  if Stderr.write(lines) is :done { Exit.planned.code } else { Exit.output_lost.code }
}

fn main() -> u8 {
  // Apart from the help, all that's printed is the one answer for the road that was read.
  claim never uses Stdout except [print_answer, print_csv, cli.read, cli.report]
  claim print_answer.calls.size + print_csv.calls.size <= 1
  claim before print_answer(scheme) {
    any road_file.parse(_) returned parsed { parsed == scheme }
  }

  claim before print_csv(scheme) {
    any road_file.parse(_) returned parsed { parsed == scheme }
  }

  claim every cli.read<Options>(_) returned given {
    if given.csv { print_answer never called } else { print_csv never called }
  }

  claim after road_file.parse(_) returned _ { print_answer called or print_csv called }
  claim every print_answer(_) returned exit_code { result == exit_code }
  claim every print_csv(_) returned exit_code { result == exit_code }

  // Nothing that's meant for the planner is lost behind an exit code of 0.
  claim if result == 0 { not stderr_failed() }

  // Bad input is never taken for a plan, or for a road that has no band.
  claim print_answer called or print_csv called or result == 2 or cli.read<Options> failed

  options = cli.read<Options>("greenwave") catch e { return cli.report(e) }
  scheme = road_file.parse(read_input(options.file)) catch e {
    return match e {
      Mistake { line: some(line), message } => complain(:bad_input, "line {line}: {message}")
      Mistake { line: none, message } => complain(:bad_input, message)
      io.Error(error) => complain(:bad_input, "{error}")
    }
  }

  if options.csv { print_csv(scheme) } else { print_answer(scheme) }
}
