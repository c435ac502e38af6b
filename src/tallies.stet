// The terms for claiming that a history has just the readings and the confirmed totals that the two
// files give it.
import ./confirmations
import ./decisions { Decision }
import ./meters { Meter, Reading }
import ./rows { Event, Row }
import ./rulings

pub spec fn readings_in(event: Event) -> [Reading] {
  match event {
    :read(reading) => [reading]
    :replaced(replacement) => [replacement.closing, replacement.opening]
  }
}

pub spec fn times_kept(history: [Meter], reading: Reading) -> Int {
  history.sum(meter => meter.readings.count_of(reading))
}

// Returns how many times the rows give this reading for the supply called `name`, once its own
// decisions have revised them.
pub spec fn times_given(file: [Row], decided: [Decision], name: Text, reading: Reading) -> Int {
  own = decided.filter(decision => decision.meter == name)
  file.filter(row => row.meter == name).sum(row => times_in(row, own, reading))
}

pub spec fn times_in(row: Row, own: [Decision], reading: Reading) -> Int {
  if row.content is :event(event) { times_decided(event, own, reading) } else { 0 }
}

pub spec fn times_decided(event: Event, own: [Decision], reading: Reading) -> Int {
  readings_in(event).count(exported => rulings.as_decided(own, exported) == reading)
}

// Says whether the meters have every total that's confirmed, and no other, ready to be billed.
pub spec fn is_confirmed_by(history: [Meter], own: [Decision]) -> Bool {
  (every meter in history { confirmations.are_in_place(meter.confirmed, meter.readings) })
    and every total: confirmations.Total {
      confirmations.has_total(history, total) == rulings.is_decided(own, total)
    }
}
