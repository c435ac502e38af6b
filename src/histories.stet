// Gathers a file's rows into each supply's history of meters and readings.
import time
import ./meters { Dials, Meter, Reading, Supply, full_turn }
import ./rows { BadFile, Event, Problem, Replacement, Row, Setup }

data Entry { line: Int, event: Event }

fn Entry.day(self) -> time.DayNumber {
  match @event {
    :read(reading) => reading.day
    :replaced(replacement) => replacement.closing.day
  }
}

// A reading on the day of a replacement could be of either meter. It goes before the replacement
// (-1) if it matches only the closing reading, and after it (1) if it matches only the opening one.
fn side_of(replacement: Replacement, event: Event) -> Int {
  :read(reading) = event else return 0
  match (reading.value == replacement.closing.value, reading.value == replacement.opening.value) {
    (true, false) => -1
    (false, true) => 1
    else => 0
  }
}

// The sorts are stable, so the file's order decides what the dates and the values don't.
fn in_order(entries: [Entry]) -> List<Entry> {
  by_day = entries.sorted_by(entry => entry.day())
  var ordered = List<Entry>()
  for day in by_day.chunks_by(entry => entry.day()) {
    match day.filter_map(entry => if entry.event is :replaced(found) {
      some(found)
    } else {
      none
    }) {
      [replacement] => ordered.append(day.sorted_by(entry => side_of(replacement, entry.event)))
      else => ordered.extend(day)
    }
  }

  ordered
}

fn fitted(reading: Reading, dials: Dials, line: Int) -> Reading {
  if reading.value >= full_turn(dials) {
    fail Problem {
      line,
      message: "{reading.value} doesn't fit on {dials.with_noun("dial", "dials")}",
    }
  }

  reading
}

fn meters_in(entries: [Entry], first_dials: Dials) -> List<Meter> {
  var history = List<Meter>(), dials = first_dials, readings = List<Reading>()
  for entry in in_order(entries) {
    match entry.event {
      :read(reading) => readings.push(fitted(reading, dials, entry.line))
      :replaced(replacement) => {
        readings.push(fitted(replacement.closing, dials, entry.line))
        history.push(Meter { dials, readings })
        dials = replacement.dials else dials
        readings = [fitted(replacement.opening, dials, entry.line)]
      }
    }
  }

  history.push(Meter { dials, readings })
  history
}

// `own_rows` are all the rows that have one name, so there's at least one.
fn supply_from(own_rows: [Row]) -> Supply {
  name = own_rows[0].meter
  var found: Setup? = none, entries = List<Entry>()
  for row in own_rows {
    match row.content {
      :setup(_) if found is not none => {
        fail Problem { line: row.line, message: "\"{name}\" already has a row of kind meter" }
      }
      :setup(setup) => found = setup
      :event(event) => entries.push(Entry { line: row.line, event })
    }
  }

  setup = found else fail Problem {
    line: own_rows[0].line,
    message: "\"{name}\" needs a row of kind meter, with its dials and max_daily",
  }

  Supply { name, daily_max: setup.daily_max, meters: meters_in(entries, setup.dials) }
}

// Returns the supplies in the order that the file first names them. Once every row is readable, it
// reports the first problem of each supply that has one.
pub fn read_supplies(text: Str) -> List<Supply> {
  var supplies = List<Supply>(), problems = List<Problem>()
  for _, own_rows in rows.read_rows(text).group_by(row => row.meter) {
    supplies.push(supply_from(own_rows)) catch problem { problems.push(problem) }
  }

  if not problems.is_empty() {
    fail BadFile { problems: problems.sorted_by(problem => problem.line) }
  }

  supplies
}
