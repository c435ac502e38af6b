// Reads either CSV file by its headings, and skips any row that has only blank cells.
// csv.named_reader would take such a row for the header, or refuse it for its width.
import csv
import ./refusals { BadFile, Problem, Source }

// Each file has its own columns.
pub trait Column {
  heading(self) -> Str
  is_required(self) -> Bool
}

// It's at one row of a file.
pub type Reader {
  source: Source,
  rows: csv.Reader,
  width: Size = 0,
  places: Map<Text, Size> = Map(),
}

// Reports every bad row at once, unless the CSV itself is broken, which ends the reading there.
pub fn read_all<T: Owned>(
  text: Str,
  source: Source,
  columns: [any Column],
  read_one: fn(Reader) -> T fails Problem,
) -> List<T> {
  var rows = List<T>(), problems = List<Problem>()
  {
    var reader = Reader(text, source)
    reader.check_header(columns)
    while reader.next() {
      rows.push(read_one(reader)) catch Problem(problem) { problems.push(problem) }
    }
  } catch csv.ParseError(e) {
    problems.push(Problem { source, line: e.line, message: "{e.kind.message()}" })
  }

  if not problems.is_empty() { fail BadFile { problems } }
  rows
}

// Returns the line that the current row starts on.
pub fn Reader.line(self) -> Size { @rows.line }

pub fn Reader.problem(self, message: Str) -> Problem {
  Problem { source: @source, line: @line(), message }
}

pub fn Reader.cell(self, column: any Column) -> Str {
  place = @places.get(column.heading()) else return ""  // An optional column may be missing.
  @rows.row[place].trim()
}

pub fn Reader.bad_cell(self, column: any Column, expected: Str) -> Problem {
  text = @cell(column)
  found = if text.is_empty() { "it's empty" } else { "it's \"{text}\"" }
  @problem("{column.heading()} should be {expected}, but {found}")
}

pub fn Reader.read_cell<T>(self, column: any Column, expected: Str, parse: fn(Str) -> T?) -> T {
  parse(@cell(column)) else fail @bad_cell(column, expected)
}

// Reads the header, whose names may be in any case. Without one, there are no columns.
fn Reader.new(text: Str, source: Source) -> Reader {
  var reader = Reader { source, rows: csv.reader(text, ',') }
  if not reader.skip_to_row() { return Reader { source, rows: csv.reader("", ',') } }

  reader.width = reader.rows.row.size
  for at, heading in reader.rows.row {
    name = heading.trim().lower_ascii()
    if reader.places.has(name) {
      fail csv.ParseError { line: reader.line(), kind: :duplicate_column }
    }

    if not name.is_empty() { reader.places[name] = at }
  }

  reader
}

fn Reader.check_header(self, columns: [any Column]) {
  var missing = List<Text>()
  for column in columns {
    if column.is_required() and not @places.has(column.heading()) { missing.push(column.heading()) }
  }

  if not missing.is_empty() {
    fail BadFile { problems: [@problem("the header lacks these columns: {missing.join(", ")}")] }
  }
}

// Moves to the next row, or returns false if there's none.
fn Reader.next(edit self) -> Bool {
  if not @skip_to_row() { return false }
  if @rows.row.size != @width {
    fail csv.ParseError { line: @line(), kind: :wrong_cell_count }
  }

  true
}

fn Reader.skip_to_row(edit self) -> Bool {
  while @rows.next() {
    if not @rows.row.all(cell => cell.is_blank()) { return true }
  }

  false
}
