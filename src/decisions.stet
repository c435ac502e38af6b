// Reads the analyst's decisions, each on its own.
import time
import ./cells
import ./meters { Line, Units }
import ./sheets { Reader }

// It names every actual, closing and opening reading with this date and number, as exported.
pub data Target { day: time.DayNumber, number: Units }

pub fn Target.date(self) -> time.Date { time.Date.from_day_number(@day) }

pub fn Target.words(self) -> Text { "{@number} on {@date()}" }

pub type Change = amend(Units) | estimate(Units) | discard
pub type Action = revise(Change) | confirm(Units)

pub data Decision { line: Line, meter: Text, target: Target, action: Action }

// All the decisions, by their lines.
pub data Record { by_line: Map<Line, Decision> }

pub fn Record.new(all: [Decision]) -> Record {
  Record { by_line: Map.of(all, decision => (decision.line, decision)) }
}

pub fn Record.at(self, line: Line) -> read Decision {
  @by_line.get(line) else panic("a history only names the lines of its decisions")
}

type Column = meter | date | reading | decision | value

Column is sheets.Column {
  fn heading(self) -> Str { @name }
  fn is_required(self) -> Bool { true }
}

fn read_action(reader: Reader) -> Action {
  match reader.cell(Column.decision).lower_ascii() {
    "amend" => :revise(:amend(cells.read_units(reader, Column.value)))
    "estimate" => :revise(:estimate(cells.read_units(reader, Column.value)))
    "discard" if reader.cell(Column.value).is_empty() => :revise(:discard)
    "discard" => fail reader.problem("value should be empty when decision is discard")
    "confirm" => :confirm(cells.read_units(reader, Column.value))
    else => fail reader.bad_cell(Column.decision, "amend, estimate, discard or confirm")
  }
}

fn read_decision(reader: Reader) -> Decision {
  meter = cells.read_name(reader, Column.meter)
  target = Target {
    day: cells.read_day(reader, Column.date),
    number: cells.read_units(reader, Column.reading),
  }

  Decision { line: reader.line(), meter, target, action: read_action(reader) }
}

pub fn read_decisions(text: Str) -> List<Decision> {
  sheets.read_all(text, :decisions, Column.all, read_decision)
}
