// Puts one supply's readings and replacements in the order that they happened. On a replacement's
// date, that decides which physical meter a reading goes with.
import time
import ./meters { Reading }
import ./refusals { Source }
import ./rows { Event, Replacement }

// A reading or a replacement, and its line in the readings file.
pub data Entry { line: Int, event: Event }

fn Entry.day(self) -> time.DayNumber {
  match @event {
    :read(reading) => reading.day
    :replaced(replacement) => replacement.closing.day
  }
}

// Returns the file and the line that gave one of this entry's readings its number.
pub fn Entry.origin_of(self, reading: Reading) -> (Source, Int) {
  if reading.is_revised() { (:decisions, reading.revised_on) } else { (:readings, @line) }
}

fn Entry.is_replacement(self) -> Bool { @event is :replaced(_) }

type Side = old_meter | new_meter

// The rule for a date with one replacement. A reading that equals just the closing reading is the
// old meter's, and one that equals just the opening reading is the new meter's. Any other stays on
// the side where it's listed, and so does a discarded one, which has no number.
fn side_of(entry: Entry, replacement: Replacement, listed: Side) -> Side {
  :read(reading) = entry.event else return listed
  (closing, opening) = (replacement.closing.value, replacement.opening.value)
  if not reading.is_usable() or closing == opening { return listed }
  if reading.value == closing { return :old_meter }
  if reading.value == opening { :new_meter } else { listed }
}

// Each meter's readings keep the file's order, since swapping two of them would look like a
// rollover. So does all of a date that has no replacement, or several.
fn in_order_on_one_day(entries: [Entry]) -> List<Entry> {
  claim is_permutation(result, entries)

  at = entries.find_where(entry => entry.is_replacement()) else return entries
  :replaced(replacement) = entries[at].event else panic("it was found as a replacement")
  (before, after) = (entries[..at], entries[at + 1..])
  if after.any(entry => entry.is_replacement()) { return entries }

  before.filter(entry => side_of(entry, replacement, :old_meter) == :old_meter)
    + after.filter(entry => side_of(entry, replacement, :new_meter) == :old_meter)
    + [entries[at]]
    + before.filter(entry => side_of(entry, replacement, :old_meter) == :new_meter)
    + after.filter(entry => side_of(entry, replacement, :new_meter) == :new_meter)
}

// The sort is stable, so the file's order decides what the dates and the values don't.
pub fn in_order(entries: [Entry]) -> List<Entry> {
  claim is_permutation(result, entries)

  by_day = entries.sorted_by(entry => entry.day())
  days = by_day.chunks_by(entry => entry.day())
  var ordered = List<Entry>()
  for at, day in days {
    invariant is_permutation(ordered, days[..at].flat_map(each => each))

    ordered.append(in_order_on_one_day(day))
  }

  ordered
}
