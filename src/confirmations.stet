// Finds the two readings that each confirmed total lies between, once the others are revised.
import ./meters { ConfirmKey, Confirmation, Meter, Reading, full_turn }
import ./refusals { BadFile, Problem }

// A confirmed total, and the reading that it runs up to.
pub data Total { up_to: ConfirmKey, confirmation: Confirmation }

pub spec fn has_total(history: [Meter], total: Total) -> Bool {
  any meter in history {
    any (_, end), confirmation in meter.confirmed {
      total == Total { up_to: end.confirm_key(), confirmation }
    }
  }
}

// Says whether each total's two readings are successive actual ones, so that it will be billed.
pub spec fn are_in_place(
  confirmed: Map<(Reading, Reading), Confirmation>,
  readings: [Reading],
) -> Bool {
  every ends, _ in confirmed {
    any first in 0..readings.size {
      any last in 0..readings.size {
        meters.are_successive_actuals(readings, first, last)
          and ends == (readings[first], readings[last])
      }
    }
  }
}

// Only a date's first actual reading can follow one of an earlier date, so no copy gets a total.
fn placed_on(
  readings: [Reading],
  wanted: Map<ConfirmKey, Confirmation>,
) -> Map<(Reading, Reading), Confirmation> {
  claim are_in_place(result, readings)
  claim every (_, end), confirmation in result { wanted.get(end.confirm_key()) == confirmation }

  var placed = Map<(Reading, Reading), Confirmation>()
  for last, end in readings {
    if not end.is_actual() { continue }
    confirmation = wanted.get(end.confirm_key()) else continue
    first = readings[..last].find_last_where(reading => reading.is_actual()) else continue
    if readings[first].day < end.day { placed[(readings[first], end)] = confirmation }
  }

  placed
}

fn with_totals(meter: Meter, wanted: Map<ConfirmKey, Confirmation>) -> Meter {
  claim if succeeds {
    result.readings == meter.readings and are_in_place(result.confirmed, result.readings)
  }

  claim if succeeds {
    every (_, end), confirmation in result.confirmed {
      wanted.get(end.confirm_key()) == confirmation
    }
  }

  confirmed = placed_on(meter.readings, wanted)
  var problems = List<Problem>()
  for (start, end), confirmation in confirmed {
    if meters.brings_dials(confirmation.total, full_turn(meter.dials), start, end) { continue }
    problems.push(
      refusals.in_decisions(
        confirmation.line,
        "{confirmation.total} wouldn't bring the dials from {start.value} to {end.value}",
      )
    )
  }

  if not problems.is_empty() { fail BadFile { problems } }
  Meter { ..meter, confirmed }
}

fn totals_in(history: [Meter]) -> Set<Total> {
  claim every total: Total { result.has(total) == has_total(history, total) }

  var totals = Set<Total>()
  for at, meter in history {
    invariant every total: Total { totals.has(total) == has_total(history[..at], total) }

    for (_, end), confirmation in meter.confirmed {
      invariant every total: Total {
        totals.has(total)
          == (has_total(history[..at], total) or any ends, each in meter.confirmed {
            not _rest.has(ends)
              and total == Total { up_to: ends.1.confirm_key(), confirmation: each }
          })
      }

      totals.add(Total { up_to: end.confirm_key(), confirmation })
    }
  }

  totals
}

// Returns a supply's meters with every total in its place, or else refuses those that have none.
pub fn confirm(history: [Meter], totals: [Total]) -> List<Meter> {
  claim if succeeds {
    result.size == history.size
      and every at, meter in result { meter.readings == history[at].readings }
  }

  claim if succeeds {
    every meter in result { are_in_place(meter.confirmed, meter.readings) }
  }

  claim if succeeds {
    every total: Total { has_total(result, total) == totals.has(total) }
  }

  wanted = Map.of(totals, total => (total.up_to, total.confirmation))
  prove every up_to, confirmation in wanted { totals.has(Total { up_to, confirmation }) }
  var confirmed = List<Meter>()
  for meter in history {
    invariant every done in confirmed {
      every (_, end), confirmation in done.confirmed {
        wanted.get(end.confirm_key()) == confirmation
      }
    }

    confirmed.push(with_totals(meter, wanted))
  }

  placed = totals_in(confirmed)
  left = totals.filter(total => not placed.has(total))
  if not left.is_empty() {
    reason = "the previous actual reading of that physical meter is missing or has the same date"
    fail BadFile {
      problems: left.map(total => refusals.in_decisions(total.confirmation.line, reason)),
    }
  }

  confirmed
}
