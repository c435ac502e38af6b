// Rule 13: what's billed when a reading is lower than the one before it.
part of periods

// Says whether the later of these actual readings is the lower, and the rollover between them is
// more than half a turn and isn't confirmed.
spec fn is_large_drop(meter: meters.Meter, first: Int, last: Int) -> Bool {
  require 0 <= first < last < meter.readings.size

  (start, end) = (meter.readings[first], meter.readings[last])
  start.is_actual()
    and end.is_actual()
    and not meter.is_confirmed(first, last)
    and 0 < 2 * (start.value - end.value) < full_turn(meter.dials)
}

// Unless it's confirmed, a drop is never billed as more than half a turn, whatever kind of readings
// show it and whatever lies between them.
pub proof fn no_drop_costs_most_of_a_turn(supply: Supply, which: Int, first: Int, last: Int) {
  require 0 <= which < supply.meters.size

  spec meter = supply.meters[which]

  require gaps.bound_a_stretch(meter.readings, first, last), not meter.is_confirmed(first, last)
  require meter.readings[last].value < meter.readings[first].value

  spec all = periods_of(supply).flat_map(period => period.gaps)
  spec offset = gaps_before(supply, which)
  claim 2 * gaps.billed(all[offset + first..offset + last]) <= full_turn(meter.dials)

  at_most_the_advance(supply, which, first, last)
  a_doubt_leaves_nothing(supply, which, first, last)

  // A stretch with an estimate or a discarded reading at one end has its own limit.
  if not meter.readings[first].is_actual() or not meter.readings[last].is_actual() {
    gaps.an_outermost_estimate_is_doubted(meter, supply.daily_max, first, last)
    prove 2 * gaps.billed(gaps.settle(meter, supply.daily_max)[first..last])
      <= full_turn(meter.dials)
    at_most_as_settled(supply, which, first, last)
  }
}
