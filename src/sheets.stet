// Reads CSV by its headings, and skips any row that has only blank cells. csv.named_reader would
// take such a row for the header, or refuse it for its width.
import csv

pub type Reader { rows: csv.Reader, width: Size = 0, places: Map<Text, Size> = Map() }

fn Reader.skip_to_row(edit self) -> Bool {
  while @rows.next() {
    if not @rows.row.all(cell => cell.is_blank()) { return true }
  }

  false
}

// Reads the header, whose names may be in any case. Without one, there are no columns.
pub fn Reader.new(text: Str) -> Reader {
  var reader = Reader { rows: csv.reader(text, ',') }
  if not reader.skip_to_row() { return Reader { rows: csv.reader("", ',') } }

  reader.width = reader.rows.row.size
  for at, heading in reader.rows.row {
    name = heading.trim().lower_ascii()
    if reader.has(name) {
      fail csv.ParseError { line: reader.line(), kind: :duplicate_column }
    }

    if not name.is_empty() { reader.places[name] = at }
  }

  reader
}

// Returns the line that the current row starts on.
pub fn Reader.line(self) -> Size { @rows.line }

pub fn Reader.has(self, name: Str) -> Bool { @places.has(name) }

// Moves to the next row, or returns false if there's none.
pub fn Reader.next(edit self) -> Bool {
  if not @skip_to_row() { return false }
  if @rows.row.size != @width {
    fail csv.ParseError { line: @line(), kind: :wrong_cell_count }
  }

  true
}

// Returns the current row's cell, or none if there's no such column.
pub fn Reader.get(self, name: Str) -> Str? { @rows.row[try @places.get(name)] }
