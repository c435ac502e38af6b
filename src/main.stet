import cli
import io
import system
import ./decisions { Decision, Record }
import ./histories
import ./meters { Supply }
import ./refusals { BadFile }
import ./report

const exit_flagged: u8 = 1
const exit_bad_input: u8 = 2
const exit_output_lost: u8 = 3

// Turns cumulative meter readings into the consumption of each period. FILE is a CSV file with the
// columns meter, kind, date, reading, opening, dials, max_daily and multiplier, or - for standard
// input. Exits with 1 if a period is flagged for review, and with 2 if a file can't be used.
data Options {
  file: cli.FileOrDash,
  csv: Bool,  // print CSV in place of a table
  // settle flags by a CSV file of meter, date, reading, decision and value
  decisions: cli.FileOrDash?,
}

Options is cli.Cli { file as "FILE", decisions as "--decisions FILE" }

data Unreadable { message: Text }

fn complain(exit_code: u8, message: Str) -> u8 {
  io.report(exit_code, "meter-reads: {system.unquoted_line(message)}")
}

fn read_text(file: cli.FileOrDash, called: Str) -> Text {
  bytes = io.reader_or_stdin(file.path()).read_all() catch e { fail Unreadable { message: "{e}" } }
  bytes.into_text() else fail Unreadable { message: "{called} isn't UTF-8 text" }
}

fn read_files(options: Options) -> (List<Supply>, Record) {
  var decided = List<Decision>()
  if options.decisions is some(file) {
    if file.path() is none and options.file.path() is none {
      fail Unreadable { message: "the readings and the decisions can't both be standard input" }
    }

    decided = decisions.read_decisions(read_text(file, "the decisions file"))
  }

  (histories.read_supplies(read_text(options.file, "the file"), decided), Record(decided))
}

fn main() -> u8 {
  // Otherwise a second decisions file would silently take the place of the first.
  options = cli.read<Options>("meter-reads", reject_repeats: true) catch e { return cli.report(e) }
  (supplies, record) = read_files(options) catch e {
    match e {
      Unreadable(file) => _ = complain(exit_bad_input, file.message)
      BadFile(file) => for problem in file.problems {
        _ = complain(exit_bad_input, problem.words())
      }
    }

    return exit_bad_input
  }

  statements = supplies.map(supply => report.statement_of(supply))
  output = if options.csv {
    report.as_csv(statements, record)
  } else {
    report.as_table(statements, record)
  }

  io.with_stdout(add => add(output)) catch e {
    return complain(exit_output_lost, "the output is incomplete: {e}")
  }

  if report.flagged_count(statements) > 0 { exit_flagged } else { 0 }
}
