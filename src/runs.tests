// Runs the program for a test, from the files' text to the CSV report, and reads that back.
import csv
import ./decisions { Record }
import ./histories
import ./refusals { BadFile }
import ./report
import ./rows
import ./samples { decisions_of, file_of }

fn csv_for(text: Str, decided: [Str]) -> Text {
  all = decisions.read_decisions(decisions_of(decided))
  statements = histories.read_supplies(text, all).map(supply => report.statement_of(supply))
  report.as_csv(statements, Record(all))
}

// Returns the lines of the CSV report without its header, or else the reasons for refusing the run.
pub fn settled(readings: [Str], decided: [Str] = []) -> List<Text> {
  printed = csv_for(file_of(readings), decided) catch BadFile(file) {
    return file.problems.map(problem => problem.words())
  }

  printed.lines()[1..].map(line => copy line)
}

// One row of the CSV report.
pub data Printed {
  meter: Text,
  from: Text,
  to: Text,
  start: Text,
  start_kind: Text,
  end: Text,
  end_kind: Text,
  used: Text,
  status: Text,
  how: Text = "",
}

pub fn Printed.without_working(self) -> Printed { Printed { ..self, how: "" } }

pub fn Printed.clauses(self) -> List<Text> { @how.split_text("; ").map(clause => copy clause) }

pub fn periods_in(csv_report: Str) -> List<Printed> {
  csv.rows(csv_report, ',')[1..].map(cells => {
    [meter, from, to, start, start_kind, end, end_kind, used, status, how] =
      cells else panic("a row has ten cells")
    Printed { meter, from, to, start, start_kind, end, end_kind, used, status, how }
  })
}

pub fn report_for(text: Str, decided: [Str] = []) -> List<Printed> {
  periods_in(csv_for(text, decided))
}

pub fn report_on_lines(lines: [Text]) -> List<Printed> {
  report_for(file_of(lines.map(line => line[..])))
}

// Returns the problems with a readings file's own header and rows.
pub fn problems_in(text: Str) -> List<Text> {
  _ = rows.read_rows(text) catch e {
    return e.problems.map(problem => "{problem.line}: {problem.message}")
  }

  []
}

// Reads a cell, or a word of a working, which a comma may follow.
pub fn number(word: Str) -> Int {
  word.trim_suffix(",").to_int() else panic("expected a number")
}
