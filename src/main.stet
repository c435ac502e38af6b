import cli
import io
import system
import ./histories
import ./report
import ./rows

const exit_flagged: u8 = 1
const exit_bad_input: u8 = 2
const exit_output_lost: u8 = 3

// Turns cumulative meter readings into the consumption of each period. FILE is a CSV file with the
// columns meter, kind, date, reading, opening, dials and max_daily, or - for standard input. Exits
// with 1 if a period is flagged for review, and with 2 if the file can't be used.
data Options {
  file: cli.FileOrDash,
  csv: Bool,  // print CSV in place of a table
}

Options is cli.Cli { file as "FILE" }

fn complain(exit_code: u8, message: Str) -> u8 {
  io.report(exit_code, "meter-reads: {system.unquoted_line(message)}")
}

fn main() -> u8 {
  options = cli.read<Options>("meter-reads") catch e { return cli.report(e) }
  bytes = io.reader_or_stdin(options.file.path()).read_all() catch e {
    return complain(exit_bad_input, "{e}")
  }

  text = bytes.utf8() else return complain(exit_bad_input, "the file isn't UTF-8 text")
  supplies = histories.read_supplies(text) catch rows.BadFile(file) {
    for problem in file.problems {
      _ = complain(exit_bad_input, "line {problem.line}: {problem.message}")
    }

    return exit_bad_input
  }

  statements = supplies.map(supply => report.statement_of(supply))
  output = if options.csv { report.as_csv(statements) } else { report.as_table(statements) }
  io.with_stdout(add => add(output)) catch e {
    return complain(exit_output_lost, "the output is incomplete: {e}")
  }

  if report.flagged_count(statements) > 0 { exit_flagged } else { 0 }
}
