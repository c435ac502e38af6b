// Reads the analyst's decisions, each on its own.
import time
import ./meters { Line, Units }
import ./refusals { BadFile }
import ./rows { Column }
import ./sheets

// It names every actual, closing and opening reading with this date and number, as exported.
pub data Target { day: time.DayNumber, number: Units }

pub fn Target.date(self) -> time.Date { time.Date.from_day_number(@day) }

pub fn Target.words(self) -> Text { "{@number} on {@date()}" }

pub type Change = amend(Units) | estimate(Units) | discard
pub type Action = revise(Change) | confirm(Units)

pub data Decision { line: Line, meter: Text, target: Target, action: Action }

// All the decisions, by their lines.
pub data Record { by_line: Map<Line, Decision> }

pub fn Record.new(all: [Decision]) -> Record {
  Record { by_line: Map.of(all, decision => (decision.line, decision)) }
}

pub fn Record.at(self, line: Line) -> read Decision {
  @by_line.get(line) else panic("a history only names the lines of its decisions")
}

const columns: List<Column> = [:meter, :date, :reading, :decision, :value]

fn read_decision(reader: sheets.Reader) -> Decision {
  meter = rows.read_name(reader)
  target = Target { day: rows.read_day(reader), number: rows.read_units(reader, :reading) }
  action: Action = match rows.cell(reader, :decision).lower_ascii() {
    "amend" => :revise(:amend(rows.read_units(reader, :value)))
    "estimate" => :revise(:estimate(rows.read_units(reader, :value)))
    "discard" if rows.cell(reader, :value).is_empty() => :revise(:discard)
    "discard" =>
      fail refusals.in_decisions(reader.line(), "value should be empty when decision is discard")
    "confirm" => :confirm(rows.read_units(reader, :value))
    else => fail rows.bad_cell(reader, :decision)
  }

  Decision { line: reader.line(), meter, target, action }
}

pub fn read_decisions(text: Str) -> List<Decision> {
  rows.read_table(text, columns, read_decision) catch BadFile(file) {
    fail BadFile {
      problems: file.problems.map(problem => refusals.in_decisions(problem.line, problem.message)),
    }
  }
}
