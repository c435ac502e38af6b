// Rule 8: what's billed beside an actual reading that its other neighbor contradicts.
part of periods

// Says whether these are successive actual readings of a meter, with no plausible or confirmed
// amount between.
spec fn is_contradicted(supply: Supply, which: Int, first: Int, last: Int) -> Bool {
  require 0 <= which < supply.meters.size

  meter = supply.meters[which]
  gaps.bound_a_stretch(meter.readings, first, last)
    and meter.readings[first].is_actual()
    and meter.readings[last].is_actual()
    and not meter.is_confirmed(first, last)
    and not is_plausible(
      counted(full_turn(meter.dials), meter.readings[first], meter.readings[last]),
      supply.daily_max,
      meter.readings[first],
      meter.readings[last],
    )
}

// Says whether these are one actual reading, or two `actual` rows with the same date and number and
// no different one between them.
spec fn are_copies(readings: [Reading], first: Int, last: Int) -> Bool {
  0 <= first <= last < readings.size
    and readings[first].is_actual()
    and readings[last].is_actual()
    and (first == last or every at in first..last + 1 {
      not readings[at].is_actual()
        or readings[at].kind == :actual
          and readings[at].day == readings[first].day
          and readings[at].value == readings[first].value
    })
}

// Says whether the reading at `first` is contradicted by the one before its copies, and the dials
// advance less to the reading at `last` without them.
spec fn is_less_without_start(supply: Supply, which: Int, first: Int, last: Int) -> Bool {
  require 0 <= which < supply.meters.size, 0 <= first < last < supply.meters[which].readings.size

  readings = supply.meters[which].readings
  turn = full_turn(supply.meters[which].dials)
  any earlier in 0..first {
    any twin in earlier + 1..first + 1 {
      are_copies(readings, twin, first)
        and is_contradicted(supply, which, earlier, twin)
        and counted(turn, readings[earlier], readings[last])
          < counted(turn, readings[first], readings[last])
    }
  }
}

// Says the same of the reading at `last`, and the one after its copies.
spec fn is_less_without_end(supply: Supply, which: Int, first: Int, last: Int) -> Bool {
  require 0 <= which < supply.meters.size, 0 <= first < last < supply.meters[which].readings.size

  readings = supply.meters[which].readings
  turn = full_turn(supply.meters[which].dials)
  any later in last + 1..readings.size {
    any twin in last..later {
      are_copies(readings, last, twin)
        and is_contradicted(supply, which, twin, later)
        and counted(turn, readings[first], readings[later])
          < counted(turn, readings[first], readings[last])
    }
  }
}

// Says whether the dials advance less than the use between these actual readings, when one of them
// that its other neighbor contradicts is left out. Confirmed use is exempt.
spec fn rests_on_misread(supply: Supply, which: Int, first: Int, last: Int) -> Bool {
  require 0 <= which < supply.meters.size, 0 <= first < last < supply.meters[which].readings.size

  readings = supply.meters[which].readings
  readings[first].is_actual()
    and readings[last].is_actual()
    and not supply.meters[which].is_confirmed(first, last)
    and (is_less_without_start(supply, which, first, last)
      or is_less_without_end(supply, which, first, last))
}

// Take three successive actual readings of one meter, with no confirmed use between them. The
// middle one may be given again, up to `last_copy`. If no amount is plausible on one side of it,
// the other side is never billed more than the dials advance without that reading.
pub proof fn a_contradicted_reading_adds_nothing(
  supply: Supply,
  which: Int,
  first: Int,
  middle: Int,
  last_copy: Int,
  last: Int,
) {
  require 0 <= which < supply.meters.size

  spec readings = supply.meters[which].readings
  spec turn = full_turn(supply.meters[which].dials)

  require gaps.bound_a_stretch(readings, first, middle), readings[first].is_actual()
  require are_copies(readings, middle, last_copy)
  require gaps.bound_a_stretch(readings, last_copy, last), readings[last].is_actual()
  require not supply.meters[which].is_confirmed(first, middle)
  require not supply.meters[which].is_confirmed(last_copy, last)

  spec start = readings[first]
  spec shared = readings[middle]
  spec end = readings[last]
  spec all = periods_of(supply).flat_map(period => period.gaps)
  spec offset = gaps_before(supply, which)
  claim if not is_plausible(counted(turn, shared, end), supply.daily_max, shared, end) {
    gaps.billed(all[offset + first..offset + middle]) <= counted(turn, start, end)
  }

  claim if not is_plausible(counted(turn, start, shared), supply.daily_max, start, shared) {
    gaps.billed(all[offset + last_copy..offset + last]) <= counted(turn, start, end)
  }

  at_most_the_advance(supply, which, first, middle)
  a_doubt_leaves_nothing(supply, which, first, middle)
  at_most_the_advance(supply, which, last_copy, last)
  a_doubt_leaves_nothing(supply, which, last_copy, last)
}
