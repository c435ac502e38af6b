// Reads the rows of the readings file, each on its own.
import ./cells
import ./meters { DailyMax, DailyUse, Dials, Factor, Multiplier, Reading }
import ./sheets { Reader }

// `dials` is none if the new meter has as many as the old one.
pub data Replacement { closing: Reading, opening: Reading, dials: Dials? }
  where closing.kind == :closing, opening.kind == :opening, closing.day == opening.day

pub type Event = read(Reading) | replaced(Replacement)
pub data Setup { dials: Dials, daily_max: DailyMax, multiplier: Multiplier }
pub type Content = setup(Setup) | event(Event)
pub data Row { line: Int, meter: Text, content: Content }

type Column = meter | kind | date | reading | opening | dials | max_daily | multiplier

Column is sheets.Column {
  fn heading(self) -> Str { @name }
  fn is_required(self) -> Bool { self is not :opening | :multiplier }
}

type RowKind = meter | actual | estimated | replaced

table belongs_in(column: Column, kind: RowKind) -> Bool {
  :meter or :kind   | _                                  => true
  :date or :reading | :actual or :estimated or :replaced => true
  :opening          | :replaced                          => true
  :dials            | :meter or :replaced                => true
  :max_daily        | :meter                             => true
  :multiplier       | :meter                             => true
  _                 | _                                  => false
}

fn read_kind(reader: Reader) -> RowKind {
  expected = "meter, actual, estimated or replaced"
  reader.read_cell(Column.kind, expected, text => RowKind.from_name(text.lower_ascii()))
}

fn read_dials(reader: Reader) -> Dials {
  expected = "a number from 1 to 18"
  reader.read_cell(Column.dials, expected, text => Dials.of(try text.parse_digits(10)))
}

fn read_daily_max(reader: Reader) -> DailyMax {
  expected = "a number from 0 up, with at most 3 decimal places"
  reader.read_cell(Column.max_daily, expected, text => DailyMax.of(try DailyUse.read(text)))
}

fn read_multiplier(reader: Reader) -> Multiplier {
  if reader.cell(Column.multiplier).is_empty() { return 1 }
  expected = "a number above 0 and up to 100000, with at most 6 decimal places"
  reader.read_cell(Column.multiplier, expected, text => Multiplier.of(try Factor.read(text)))
}

fn read_reading(reader: Reader, column: Column, kind: meters.Kind) -> Reading {
  Reading {
    day: cells.read_day(reader, Column.date),
    value: cells.read_units(reader, column),
    kind,
  }
}

fn read_replacement(reader: Reader) -> Replacement {
  Replacement {
    closing: read_reading(reader, :reading, :closing),
    opening: read_reading(reader, :opening, :opening),
    dials: if reader.cell(Column.dials).is_empty() { none } else { read_dials(reader) },
  }
}

fn read_row(reader: Reader) -> Row {
  meter = cells.read_name(reader, Column.meter)
  kind = read_kind(reader)

  // A value that would be ignored is more likely a mistake, such as a swap marked as a reading.
  for column in Column.all {
    if not belongs_in(column, kind) and not reader.cell(column).is_empty() {
      fail reader.problem("{column.name} should be empty when kind is {kind.name}")
    }
  }

  content: Content = match kind {
    :meter => :setup(Setup {
      dials: read_dials(reader),
      daily_max: read_daily_max(reader),
      multiplier: read_multiplier(reader),
    })
    :actual => :event(:read(read_reading(reader, :reading, :actual)))
    :estimated => :event(:read(read_reading(reader, :reading, :estimated)))
    :replaced => :event(:replaced(read_replacement(reader)))
  }

  Row { line: reader.line(), meter, content }
}

pub fn read_rows(text: Str) -> List<Row> { sheets.read_all(text, :readings, Column.all, read_row) }
