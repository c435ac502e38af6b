// Reads the rows of the analyst's CSV file, each on its own.
import csv
import time
import ./meters { DailyMax, DailyUse, Dials, Factor, Multiplier, Reading, Units }
import ./refusals { BadFile, Problem }
import ./sheets

// `dials` is none if the new meter has as many as the old one.
pub data Replacement { closing: Reading, opening: Reading, dials: Dials? }
  where closing.kind == :closing, opening.kind == :opening, closing.day == opening.day

pub type Event = read(Reading) | replaced(Replacement)
pub data Setup { dials: Dials, daily_max: DailyMax, multiplier: Multiplier }
pub type Content = setup(Setup) | event(Event)
pub data Row { line: Int, meter: Text, content: Content }

pub table Column | is_required: Bool | expected: Str {
  meter          | true              | "a name"
  kind           | true              | "meter, actual, estimated or replaced"
  date           | true              | "a date such as 2026-01-31"
  reading        | true              | "a whole number of up to 18 digits"
  opening        | false             | "a whole number of up to 18 digits"
  dials          | true              | "a number from 1 to 18"
  max_daily      | true              | "a number from 0 up, with at most 3 decimal places"
  multiplier     | false             | "a number above 0 and up to 100000, with at most 6 decimal places"
  decision       | true              | "amend, estimate, discard or confirm"
  value          | true              | "a whole number of up to 18 digits"
}

const columns: List<Column> = [
  :meter,
  :kind,
  :date,
  :reading,
  :opening,
  :dials,
  :max_daily,
  :multiplier,
]

type RowKind = meter | actual | estimated | replaced

table belongs_in(column: Column, kind: RowKind) -> Bool {
  :meter or :kind   | _                                  => true
  :date or :reading | :actual or :estimated or :replaced => true
  :opening          | :replaced                          => true
  :dials            | :meter or :replaced                => true
  :max_daily        | :meter                             => true
  :multiplier       | :meter                             => true
  _                 | _                                  => false
}

pub fn cell(reader: sheets.Reader, column: Column) -> Str {
  text = reader.get(column.name) else return ""  // An optional column may be missing.
  text.trim()
}

pub fn bad_cell(reader: sheets.Reader, column: Column) -> Problem {
  text = cell(reader, column)
  found = if text.is_empty() { "it's empty" } else { "it's \"{text}\"" }
  Problem {
    source: :readings,
    line: reader.line(),
    message: "{column.name} should be {column.expected}, but {found}",
  }
}

fn parse_units(text: Str) -> Units? { Units.of(try text.parse_digits(10)) }

fn parse_dials(text: Str) -> Dials? { Dials.of(try text.parse_digits(10)) }

fn parse_daily_max(text: Str) -> DailyMax? { DailyMax.of(try DailyUse.read(text)) }

fn parse_multiplier(text: Str) -> Multiplier? {
  if text.is_empty() { return 1 }
  Multiplier.of(try Factor.read(text))
}

fn read_cell<T>(reader: sheets.Reader, column: Column, parse: fn(Str) -> T?) -> T {
  parse(cell(reader, column)) else fail bad_cell(reader, column)
}

pub fn read_name(reader: sheets.Reader) -> Text {
  name = cell(reader, :meter)
  if name.is_empty() { fail bad_cell(reader, :meter) }
  name
}

pub fn read_day(reader: sheets.Reader) -> time.DayNumber {
  read_cell(reader, :date, text => time.Date.parse(text)).day_number()
}

pub fn read_units(reader: sheets.Reader, column: Column) -> Units {
  read_cell(reader, column, parse_units)
}

fn read_reading(reader: sheets.Reader, column: Column, kind: meters.Kind) -> Reading {
  Reading { day: read_day(reader), value: read_units(reader, column), kind }
}

fn read_replacement(reader: sheets.Reader) -> Replacement {
  Replacement {
    closing: read_reading(reader, :reading, :closing),
    opening: read_reading(reader, :opening, :opening),
    dials: if cell(reader, :dials).is_empty() {
      none
    } else {
      read_cell(reader, :dials, parse_dials)
    },
  }
}

fn read_row(reader: sheets.Reader) -> Row {
  meter = read_name(reader)
  kind = read_cell(reader, :kind, text => RowKind.from_name(text.lower_ascii()))

  // A value that would be ignored is more likely a mistake, such as a swap marked as a reading.
  for column in columns {
    if not belongs_in(column, kind) and not cell(reader, column).is_empty() {
      fail Problem {
        source: :readings,
        line: reader.line(),
        message: "{column.name} should be empty when kind is {kind.name}",
      }
    }
  }

  content: Content = match kind {
    :meter => :setup(Setup {
      dials: read_cell(reader, :dials, parse_dials),
      daily_max: read_cell(reader, :max_daily, parse_daily_max),
      multiplier: read_cell(reader, :multiplier, parse_multiplier),
    })
    :actual => :event(:read(read_reading(reader, :reading, :actual)))
    :estimated => :event(:read(read_reading(reader, :reading, :estimated)))
    :replaced => :event(:replaced(read_replacement(reader)))
  }

  Row { line: reader.line(), meter, content }
}

fn read_header(text: Str, wanted: [Column]) -> sheets.Reader {
  reader = sheets.Reader(text)
  missing = wanted.filter(column => column.is_required and not reader.has(column.name))
  if not missing.is_empty() {
    names = missing.map(column => column.name).join(", ")
    fail BadFile {
      problems: [
        Problem {
          source: :readings,
          line: reader.line(),
          message: "the header lacks these columns: {names}",
        },
      ],
    }
  }

  reader
}

// Reports every bad row at once, unless the CSV itself is broken, which ends the reading there.
pub fn read_table<T: Owned>(
  text: Str,
  wanted: [Column],
  read_one: fn(sheets.Reader) -> T fails Problem,
) -> List<T> {
  var rows = List<T>(), problems = List<Problem>()
  {
    var reader = read_header(text, wanted)
    while reader.next() {
      rows.push(read_one(reader)) catch Problem(problem) { problems.push(problem) }
    }
  } catch csv.ParseError(e) {
    problems.push(Problem { source: :readings, line: e.line, message: "{e.kind.message()}" })
  }

  if not problems.is_empty() { fail BadFile { problems } }
  rows
}

pub fn read_rows(text: Str) -> List<Row> { read_table(text, columns, read_row) }
