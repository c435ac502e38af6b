// Applies one supply's decisions in their turn. Readings are revised first, since their new numbers
// decide which meter they go with. Totals are confirmed last, between the readings that remain.
import ./confirmations
import ./decisions { Decision }
import ./meters { Dials, Meter, Reading }
import ./ordering { Entry }
import ./physical_meters
import ./rows { Event, Replacement }
import ./rulings { Rulings }
import ./tallies { is_confirmed_by, readings_in, times_decided, times_kept }

pub fn meters_in(entries: [Entry], first_dials: Dials, own_decisions: [Decision]) -> List<Meter> {
  claim if succeeds {
    every reading: Reading {
      times_kept(result, reading)
        == entries.sum(entry => times_decided(entry.event, own_decisions, reading))
    }
  }

  claim if succeeds { is_confirmed_by(result, own_decisions) }

  // Most supplies have no decisions, and this is quicker.
  if own_decisions.is_empty() {
    prove every event: Event {
      every reading: Reading {
        times_decided(event, own_decisions, reading) == readings_in(event).count_of(reading)
      }
    }

    return physical_meters.meters_in(entries, first_dials)
  }

  ruled = Rulings(own_decisions, exported_readings(entries))
  as_decided = entries.map(entry => Entry { ..entry, event: revised(entry.event, ruled) })
  confirmations.confirm(physical_meters.meters_in(as_decided, first_dials), ruled.wanted_totals())
}

fn exported_readings(entries: [Entry]) -> List<Reading> {
  var readings = List<Reading>()
  for entry in entries {
    match entry.event {
      :read(reading) => readings.push(reading)
      :replaced(replacement) => readings.extend([replacement.closing, replacement.opening])
    }
  }

  readings
}

fn revised(event: Event, ruled: Rulings) -> Event {
  match event {
    :read(reading) => :read(ruled.revised(reading))
    :replaced(Replacement { closing, opening, dials }) => :replaced(Replacement {
      closing: ruled.revised(closing),
      opening: ruled.revised(opening),
      dials,
    })
  }
}
