// Finds the two readings that each confirmed total lies between, once the others are revised.
import ./decisions { refusal }
import ./meters { Confirmation, Line, Meter, Reading, full_turn }
import ./rows { BadFile, Problem }

// The confirmed totals of one supply, by the `key_of` the reading that each runs up to.
pub type Wanted = Map<Reading, Confirmation>

// A decision names closing and opening readings along with actual ones.
fn key_of(reading: Reading) -> Reading { Reading { ..reading, kind: :actual } }

// Only a date's first actual reading can follow one of an earlier date, so no copy gets a total.
fn placed_on(meter: Meter, wanted: Wanted) -> Map<(Reading, Reading), Confirmation> {
  var placed = Map<(Reading, Reading), Confirmation>(), previous: Reading? = none
  for end in meter.readings {
    if not end.is_actual() { continue }
    if previous is some(start) and start.day < end.day and wanted.get(key_of(end)) is some(found) {
      placed[(start, end)] = found
    }

    previous = end
  }

  placed
}

fn with_totals(meter: Meter, wanted: Wanted) -> Meter {
  claim if succeeds { result.readings == meter.readings }

  confirmed = placed_on(meter, wanted)
  var problems = List<Problem>()
  for (start, end), confirmation in confirmed {
    if meters.brings_dials(confirmation.total, full_turn(meter.dials), start, end) { continue }
    problems.push(
      refusal(
        confirmation.line,
        "{confirmation.total} wouldn't bring the dials from {start.value} to {end.value}",
      )
    )
  }

  if not problems.is_empty() { fail BadFile { problems } }
  Meter { ..meter, confirmed }
}

// Returns a supply's meters with every total in its place, or else refuses those that have none.
pub fn confirm(history: [Meter], wanted: Wanted) -> List<Meter> {
  claim if succeeds {
    result.size == history.size
      and every at, meter in result { meter.readings == history[at].readings }
  }

  var confirmed = List<Meter>(), placed = Set<Confirmation>()
  for meter in history { confirmed.push(with_totals(meter, wanted)) }
  for meter in confirmed { placed.extend(meter.confirmed.values()) }

  left = wanted.values().filter(confirmation => not placed.has(confirmation))
  if not left.is_empty() {
    reason = "the previous actual reading of that physical meter is missing or has the same date"
    fail BadFile { problems: left.map(confirmation => refusal(confirmation.line, reason)) }
  }

  confirmed
}
