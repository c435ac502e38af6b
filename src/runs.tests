// Runs the program for a test, from the files' text to the CSV report, and reads that back.
import csv
import ./decisions { Record }
import ./histories
import ./report
import ./rows { BadFile }
import ./samples { decisions_of, file_of }

fn csv_for(text: Str, decided: [Str]) -> Text {
  all = decisions.read_decisions(decisions_of(decided))
  statements = histories.read_supplies(text, all).map(supply => report.statement_of(supply))
  report.as_csv(statements, Record(all))
}

// Returns the lines of the CSV report without its header, or else the reasons for refusing the run.
pub fn settled(readings: [Str], decided: [Str] = []) -> List<Text> {
  printed = csv_for(file_of(readings), decided) catch BadFile(file) {
    return file.problems.map(problem => problem.words())
  }

  printed.lines()[1..].map(line => copy line)
}

// Returns the rows of the CSV report, without its header.
pub fn report_for(text: Str, decided: [Str] = []) -> List<List<Text>> {
  csv.rows(csv_for(text, decided), ',')[1..]
}

// Reads a cell, or a word of a working, which a comma may follow.
pub fn number(word: Str) -> Int {
  word.trim_suffix(",").to_int() else panic("expected a number")
}
