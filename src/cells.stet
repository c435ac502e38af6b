// Reads the kinds of cell that both files have.
import time
import ./meters { Units }
import ./sheets { Column, Reader }

pub fn read_name(reader: Reader, column: any Column) -> Text {
  name = reader.cell(column)
  if name.is_empty() { fail reader.bad_cell(column, "a name") }
  name
}

pub fn read_day(reader: Reader, column: any Column) -> time.DayNumber {
  reader.read_cell(column, "a date such as 2026-01-31", text => time.Date.parse(text)).day_number()
}

pub fn read_units(reader: Reader, column: any Column) -> Units {
  expected = "a whole number of up to 18 digits"
  reader.read_cell(column, expected, text => Units.of(try text.parse_digits(10)))
}
