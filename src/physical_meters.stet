// Splits one supply's readings among its physical meters, at each replacement.
import ./meters { Dials, Meter, Reading, full_turn }
import ./ordering { Entry }
import ./refusals { Problem }
import ./tallies { readings_in, times_kept }

// `entries` may be in any order.
pub fn meters_in(entries: [Entry], first_dials: Dials) -> List<Meter> {
  claim if succeeds {
    every at in 1..result.size { meters.is_replaced_by(result[at - 1], result[at]) }
  }

  claim if succeeds {
    every reading: Reading {
      times_kept(result, reading)
        == entries.sum(entry => readings_in(entry.event).count_of(reading))
    }
  }

  claim if succeeds {
    every meter in result { meter.confirmed.is_empty() }
  }

  var history = List<Meter>(), dials = first_dials, readings = List<Reading>()
  ordered = ordering.in_order(entries)
  for at, entry in ordered {
    invariant every i in 1..history.size { meters.is_replaced_by(history[i - 1], history[i]) }
    invariant if history.last() is some(replaced) {
      replaced.readings.last() is some(last)
        and readings.first() is some(first)
        and last.kind == :closing
        and first.kind == :opening
        and last.day == first.day
    }

    invariant every reading: Reading {
      times_kept(history, reading) + readings.count_of(reading)
        == ordered[..at].sum(done => readings_in(done.event).count_of(reading))
    }

    match entry.event {
      :read(reading) => readings.push(fitted(reading, dials, entry))
      :replaced(replacement) => {
        readings.push(fitted(replacement.closing, dials, entry))
        history.push(Meter { dials, readings })
        dials = replacement.dials else dials
        readings = [fitted(replacement.opening, dials, entry)]
      }
    }
  }

  history.push(Meter { dials, readings })
  history
}

fn fitted(reading: Reading, dials: Dials, entry: Entry) -> Reading {
  if reading.value < full_turn(dials) { return reading }
  (source, line) = entry.origin_of(reading)
  message = "{reading.value} doesn't fit on {dials.with_noun("dial", "dials")}"
  fail Problem { source, line, message }
}
