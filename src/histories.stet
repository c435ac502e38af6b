// Gathers a file's rows into each supply's history of meters and readings.
import time
import ./meters { Dials, Meter, Reading, Supply, Units, full_turn }
import ./rows { BadFile, Event, Problem, Replacement, Row, Setup }

data Entry { line: Int, event: Event }

fn Entry.day(self) -> time.DayNumber {
  match @event {
    :read(reading) => reading.day
    :replaced(replacement) => replacement.closing.day
  }
}

fn Entry.is_replacement(self) -> Bool { @event is :replaced(_) }

// Says whether this is a reading that equals `value`, and not `other`.
fn Entry.shows_only(self, value: Units, other: Units) -> Bool {
  @event is :read(reading) and reading.value == value and value != other
}

// A reading on the day of a replacement could be of either meter. It moves to the old meter if it
// matches only the closing reading, and to the new one if it matches only the opening reading. Each
// meter's readings keep the file's order, since swapping two of them would look like a rollover.
fn in_order_on_one_day(entries: [Entry]) -> List<Entry> {
  at = entries.find_where(entry => entry.is_replacement()) else return entries
  :replaced(replacement) = entries[at].event else panic("it was found as a replacement")
  (before, after) = (entries[..at], entries[at + 1..])
  if after.any(entry => entry.is_replacement()) { return entries }

  (closing, opening) = (replacement.closing.value, replacement.opening.value)
  before.filter(entry => not entry.shows_only(opening, closing))
    + after.filter(entry => entry.shows_only(closing, opening))
    + [entries[at]]
    + before.filter(entry => entry.shows_only(opening, closing))
    + after.filter(entry => not entry.shows_only(closing, opening))
}

// The sort is stable, so the file's order decides what the dates and the values don't.
fn in_order(entries: [Entry]) -> List<Entry> {
  by_day = entries.sorted_by(entry => entry.day())
  by_day.chunks_by(entry => entry.day()).flat_map(day => in_order_on_one_day(day))
}

fn fitted(reading: Reading, dials: Dials, line: Int) -> Reading {
  if reading.value >= full_turn(dials) {
    fail Problem {
      line,
      message: "{reading.value} doesn't fit on {dials.with_noun("dial", "dials")}",
    }
  }

  reading
}

fn meters_in(entries: [Entry], first_dials: Dials) -> List<Meter> {
  var history = List<Meter>(), dials = first_dials, readings = List<Reading>()
  for entry in in_order(entries) {
    match entry.event {
      :read(reading) => readings.push(fitted(reading, dials, entry.line))
      :replaced(replacement) => {
        readings.push(fitted(replacement.closing, dials, entry.line))
        history.push(Meter { dials, readings })
        dials = replacement.dials else dials
        readings = [fitted(replacement.opening, dials, entry.line)]
      }
    }
  }

  history.push(Meter { dials, readings })
  history
}

// `own_rows` are all the rows that have one name, so there's at least one.
fn supply_from(own_rows: [Row]) -> Supply {
  name = own_rows[0].meter
  var found: Setup? = none, entries = List<Entry>()
  for row in own_rows {
    match row.content {
      :setup(_) if found is not none => {
        fail Problem { line: row.line, message: "\"{name}\" already has a row of kind meter" }
      }
      :setup(setup) => found = setup
      :event(event) => entries.push(Entry { line: row.line, event })
    }
  }

  setup = found else fail Problem {
    line: own_rows[0].line,
    message: "\"{name}\" needs a row of kind meter, with its dials and max_daily",
  }

  Supply { name, daily_max: setup.daily_max, meters: meters_in(entries, setup.dials) }
}

// Returns the supplies in the order that the file first names them. Once every row is readable, it
// reports the first problem of each supply that has one.
pub fn read_supplies(text: Str) -> List<Supply> {
  var supplies = List<Supply>(), problems = List<Problem>()
  for _, own_rows in rows.read_rows(text).group_by(row => row.meter) {
    supplies.push(supply_from(own_rows)) catch problem { problems.push(problem) }
  }

  if not problems.is_empty() {
    fail BadFile { problems: problems.sorted_by(problem => problem.line) }
  }

  supplies
}
