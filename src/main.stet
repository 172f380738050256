// The greenwave command: reads a road, and prints its timing plan.
must not panic
must terminate
must be proved

import cli
import io
import system
import ./report
import ./road_file { Mistake }
import ./scheme { Scheme }
import ./search

// Finds the signal offsets that give the widest green band in both directions along a road.
//
// FILE, or standard input, describes the road from one end to the other:
//
//   cycle: 80 s
//   signal Mill Lane: green 40 s
//   road: length 420 m, speed 30 mph
//   single-lane Bridge: length 90 m, speed 30 km/h, green 24/20 s, all-red 14 s
//
// A pair such as 24/20 is outbound, in the order of the file, and then inbound.
// Exits with 1 if there's no two-way band, 2 for bad input, and 3 if the answer can't be written.
// A closed pipe ends it with 141.
data Options { file: cli.FileOrDash? }

Options is cli.Cli { file as "FILE" }

fn read_input(file: cli.FileOrDash?) -> Text {
  input = io.reader_or_stdin(file?.path()).read_all()
  input.into_text() else fail Mistake { line: none, message: "the input isn't UTF-8 text" }
}

fn complain(exit_code: u8, message: Str) -> u8 {
  io.report(exit_code, "greenwave: {system.unquoted_line(message)}")
}

fn print(text: Str, exit_code: u8) -> u8 {
  io.with_stdout(add => add(text)) catch e { return complain(3, "the output is incomplete: {e}") }
  exit_code
}

fn print_plan(scheme: Scheme) -> u8 {
  claim result == 0 or result == 1 or result == 3
  claim (result == 3) == (io.with_stdout failed)
  claim if result == 0 {
    search.best_cycle(scheme).chosen is some(best)
      and io.printed() == report.describe(best.road, best.plan)
  }

  claim if result == 1 {
    search.best_cycle(scheme).chosen is none and io.printed() == report.no_band
  }

  best = search.best_cycle(scheme).chosen else return print(report.no_band, 1)
  print(report.describe(best.road, best.plan), 0)
}

fn main() -> u8 {
  // Apart from the help, all that's printed is the one answer for the road that was read.
  claim never uses Stdout except [print_plan, cli.read, cli.report]
  claim print_plan.calls.size <= 1
  claim before print_plan(scheme) {
    any road_file.parse(_) returned parsed { parsed == scheme }
  }

  claim after road_file.parse(_) returned _ { print_plan called }
  claim every print_plan(_) returned exit_code { result == exit_code }

  // Bad input is never taken for a plan, or for a road that has no band.
  claim print_plan called or result == 2 or cli.read<Options> failed

  options = cli.read<Options>("greenwave") catch e { return cli.report(e) }
  scheme = road_file.parse(read_input(options.file)) catch e {
    return match e {
      Mistake { line: some(line), message } => complain(2, "line {line}: {message}")
      Mistake { line: none, message } => complain(2, message)
      io.Error(error) => complain(2, "{error}")
    }
  }

  print_plan(scheme)
}
