// Lays out the results, as a table to read or as CSV for billing.
import csv
import unicode
import ./billing
import ./decisions { Record }
import ./meters { Dials, Reading, Supply, Units }
import ./periods { Period }
import ./workings

pub data Statement { supply: Supply, periods: List<Period> }

pub fn statement_of(take supply: Supply) -> Statement {
  Statement { periods: periods.periods_of(supply), supply }
}

fn Statement.billed(self) -> List<i128?> { billing.amounts(@periods, @supply.multiplier) }

pub fn flagged_count(statements: [Statement]) -> Int {
  claim result
    == statements.sum(statement => statement.periods.count(period => period.used() is none))

  statements.sum(statement => statement.periods.count(period => period.status() == :review))
}

// Only its decision still has a discarded reading's number.
fn number_of(reading: Reading, record: Record) -> Units {
  if reading.is_usable() { reading.value } else { record.at(reading.revised_on).target.number }
}

table mark(kind: meters.Kind) -> Str {
  :actual or :closing or :opening => ""
  :estimated                      => "e"
  :discarded                      => "x"
}

fn dial_face(reading: Reading, dials: Dials, record: Record) -> Text {
  number_of(reading, record).zero_pad(dials) + mark(reading.kind)
}

fn table_row(supply: Supply, period: Period, billed: i128?, record: Record) -> List<Text> {
  [
    supply.name,
    "{period.start().date()}",
    "{period.end().date()}",
    dial_face(period.start(), period.gaps[0].stretch.dials, record),
    dial_face(period.end(), period.gaps[period.gaps.size - 1].stretch.dials, record),
    billed.map(amount => "{amount}") else "?",
    period.status().name,
    workings.describe(supply, period, billed, record),
  ]
}

pub fn as_table(statements: [Statement], record: Record) -> Text {
  var rows: List<List<Text>> = [["meter", "from", "to", "start", "end", "used", "status", "how"]]
  for statement in statements {
    billed = statement.billed()
    for at, period in statement.periods {
      rows.push(table_row(statement.supply, period, billed[at], record))
    }

    if statement.periods.is_empty() {
      rows.push([statement.supply.name, "", "", "", "", "", "", "too few readings for a period"])
    }
  }

  count = statements.sum(statement => statement.periods.size).with_noun("period", "periods")
  lines = unicode.format_table(rows, [:left, :left, :left, :left, :left, :right])
  "{lines}\n{count}, {flagged_count(statements).with_commas()} flagged for review\n"
}

fn csv_row(supply: Supply, period: Period, billed: i128?, record: Record) -> List<Text> {
  [
    supply.name,
    "{period.start().date()}",
    "{period.end().date()}",
    "{number_of(period.start(), record)}",
    period.start().kind.name,
    "{number_of(period.end(), record)}",
    period.end().kind.name,
    billed.map(amount => "{amount}") else "",
    period.status().name,
    workings.describe(supply, period, billed, record),
  ]
}

pub fn as_csv(statements: [Statement], record: Record) -> Text {
  // Billing matches meters by name, so names are written exactly, with no marks for a spreadsheet.
  var writer = csv.Writer.for_programs(',', line_ending: :lf)
  writer.write_row([
    "meter", "from", "to", "start", "start_kind", "end", "end_kind", "used", "status", "how",
  ])
  for statement in statements {
    billed = statement.billed()
    for at, period in statement.periods {
      writer.write_row(csv_row(statement.supply, period, billed[at], record))
    }
  }

  writer.take_text()
}
