// The lemmas that carry the misread check from a supply's gaps back to one meter's readings.
part of periods

// A meter's gaps lie together among the supply's, and judging their dates only takes amounts away.
proof fn gaps_of_one_meter(supply: Supply, which: Int) {
  require 0 <= which < supply.meters.size

  spec settled = gaps.settle(supply.meters[which], supply.daily_max)
  spec offset = gaps_before(supply, which)
  spec all = gaps_of(supply)
  claim offset + settled.size <= all.size
  claim every at, gap in settled {
    all[offset + at] == Gap { ..gap, outcome: all[offset + at].outcome }
      and (all[offset + at].used() is none and gap.stretch.only_day() is not none
        or all[offset + at] == gap)
  }

  prove supply.meters
    == supply.meters[..which] + [supply.meters[which]] + supply.meters[which + 1..]
}

// The stretches that are found beside each other are those of successive actual readings.
proof fn neighbors_are_found(supply: Supply, which: Int, first: Int, middle: Int, last: Int) {
  require 0 <= which < supply.meters.size

  spec meter = supply.meters[which]

  require gaps.bound_a_stretch(meter.readings, first, middle)
  require gaps.bound_a_stretch(meter.readings, middle, last), meter.readings[middle].is_actual()

  spec offset = gaps_before(supply, which)
  spec all = gaps_of(supply)
  claim offset + last <= all.size

  spec earlier = all[offset + middle - 1].stretch
  spec later = all[offset + middle].stretch
  claim every at in offset + first..offset + middle {
    all[at].stretch.runs(meter, meter.readings[first], meter.readings[middle])
      and misreads.stretch_from(all, at + 1) == later
  }

  claim every at in offset + middle..offset + last {
    all[at].stretch.runs(meter, meter.readings[middle], meter.readings[last])
      and misreads.stretch_before(all, at) == earlier
  }

  gaps_of_one_meter(supply, which)

  prove every at in offset + first + 1..offset + middle { not all[at].start.is_actual() }
  prove every at in offset + first..offset + middle { misreads.stretch_from(all, at + 1) == later }

  prove every at in offset + middle..offset + last {
    misreads.stretch_before(all, at) == earlier
  } by {
    misreads.the_previous_stretch(all, offset + middle - 1, at)
  }
}

proof fn billed_no_more(lesser: [Gap], greater: [Gap]) {
  require lesser.size == greater.size
  require every at in 0..lesser.size { (lesser[at].used() else 0) <= (greater[at].used() else 0) }

  claim gaps.billed(lesser) <= gaps.billed(greater)
}

proof fn a_misread_leaves_nothing(supply: Supply, which: Int, first: Int, last: Int) {
  require 0 <= which < supply.meters.size
  require gaps.bound_a_stretch(supply.meters[which].readings, first, last)

  spec all = periods_of(supply).flat_map(period => period.gaps)
  spec offset = gaps_before(supply, which)
  claim if rests_on_misread(supply, which, first, last) {
    gaps.billed(all[offset + first..offset + last]) == 0
  }

  if not rests_on_misread(supply, which, first, last) { return }
  prove offset + last <= all.size
  prove every place in offset + first..offset + last { all[place].used() is none } by {
    just_that_use_is_flagged(supply, which, first, last, place - offset)
  }
}

proof fn at_most_the_advance(supply: Supply, which: Int, first: Int, last: Int) {
  require 0 <= which < supply.meters.size

  spec meter = supply.meters[which]

  require gaps.bound_a_stretch(meter.readings, first, last), not meter.is_confirmed(first, last)

  spec all = periods_of(supply).flat_map(period => period.gaps)
  spec offset = gaps_before(supply, which)
  claim gaps.billed(all[offset + first..offset + last])
    <= counted(full_turn(meter.dials), meter.readings[first], meter.readings[last])

  gaps_of_one_meter(supply, which)
  spec settled = gaps.settle(meter, supply.daily_max)

  billed_no_more(all[offset + first..offset + last], settled[first..last])
  settled_at_most_the_advance(meter, supply.daily_max, first, last)
}

proof fn settled_at_most_the_advance(
  meter: meters.Meter,
  daily_max: meters.DailyMax,
  first: Int,
  last: Int,
) {
  require gaps.bound_a_stretch(meter.readings, first, last), not meter.is_confirmed(first, last)

  claim gaps.billed(gaps.settle(meter, daily_max)[first..last])
    <= counted(full_turn(meter.dials), meter.readings[first], meter.readings[last])
}

// The gap before a meter's first ends at a closing reading.
proof fn a_meter_follows_a_closing(supply: Supply, which: Int) {
  require 0 <= which < supply.meters.size

  spec offset = gaps_before(supply, which)
  spec all = gaps_of(supply)
  claim offset == 0
    or which > 0
      and offset <= all.size
      and all[offset - 1].end.kind == :closing
      and all[offset - 1].stretch.end.kind == :closing

  if which > 0 {
    spec readings = supply.meters[which - 1].readings
    one_meter_further(supply, which - 1)

    // That meter's last stretch ends at its last reading.
    prove readings.size <= 1
      or gaps.bound_a_stretch(
        readings,
        start_of_stretch(readings, readings.size - 1),
        readings.size - 1,
      )
  }
}

// The gap after a meter's last starts at an opening reading.
proof fn an_opening_follows_a_meter(supply: Supply, which: Int) {
  require 0 <= which < supply.meters.size

  spec next = gaps_before(supply, which + 1)
  spec all = gaps_of(supply)
  claim next == all.size
    or which + 1 < supply.meters.size
      and next < all.size
      and all[next].start.kind == :opening
      and all[next].stretch.start.kind == :opening

  if which + 1 < supply.meters.size {
    spec readings = supply.meters[which + 1].readings
    one_meter_further(supply, which + 1)

    // That meter's first stretch starts at its first reading.
    prove readings.size <= 1 or gaps.bound_a_stretch(readings, 0, end_of_stretch(readings, 0))
  }
}

proof fn one_meter_further(supply: Supply, which: Int) {
  require 0 <= which < supply.meters.size

  claim gaps_before(supply, which + 1)
    == gaps_before(supply, which) + gaps.settle(supply.meters[which], supply.daily_max).size
}

spec fn start_of_stretch(readings: [Reading], last: Int) -> Int {
  require 0 < last < readings.size

  claim 0 <= result < last and gaps.is_bound(readings, result)
  claim every at in result + 1..last { not gaps.is_bound(readings, at) }
  claim if gaps.is_bound(readings, last) { gaps.bound_a_stretch(readings, result, last) }

  if gaps.is_bound(readings, last - 1) { last - 1 } else { start_of_stretch(readings, last - 1) }
}

spec fn end_of_stretch(readings: [Reading], first: Int) -> Int {
  require 0 <= first < readings.size - 1

  claim first < result < readings.size
  claim if gaps.is_bound(readings, first) { gaps.bound_a_stretch(readings, first, result) }

  if gaps.is_bound(readings, first + 1) { first + 1 } else { end_of_stretch(readings, first + 1) }
}

// A gap's start is doubted just when the meter's own readings say so.
proof fn a_doubted_start(supply: Supply, which: Int, first: Int, last: Int, at: Int) {
  require 0 <= which < supply.meters.size

  spec readings = supply.meters[which].readings
  spec turn = full_turn(supply.meters[which].dials)

  require gaps.bound_a_stretch(readings, first, last), first <= at < last

  spec all = gaps_of(supply)
  spec offset = gaps_before(supply, which)
  claim misreads.may_start_at_misread(
    all[offset + at].stretch,
    misreads.stretch_before(all, offset + at),
    supply.daily_max,
  )
    == (readings[last].is_actual()
      and not supply.meters[which].is_confirmed(first, last)
      and first > 0
      and is_contradicted(supply, which, start_of_stretch(readings, first), first)
      and counted(turn, readings[start_of_stretch(readings, first)], readings[last])
        < counted(turn, readings[first], readings[last]))

  gaps_of_one_meter(supply, which)
  if not readings[first].is_actual() { return }
  if first > 0 {
    neighbors_are_found(supply, which, start_of_stretch(readings, first), first, last)
  } else {
    a_meter_follows_a_closing(supply, which)
    prove all[offset + at].stretch.start == readings[0]
    prove every i in offset..offset + at { not all[i].end.is_actual() }
  }
}

// The same holds of its end.
proof fn a_doubted_end(supply: Supply, which: Int, first: Int, last: Int, at: Int) {
  require 0 <= which < supply.meters.size

  spec readings = supply.meters[which].readings
  spec turn = full_turn(supply.meters[which].dials)

  require gaps.bound_a_stretch(readings, first, last), first <= at < last

  spec all = gaps_of(supply)
  spec offset = gaps_before(supply, which)
  claim misreads.may_end_at_misread(
    all[offset + at].stretch,
    misreads.stretch_from(all, offset + at + 1),
    supply.daily_max,
  )
    == (readings[first].is_actual()
      and not supply.meters[which].is_confirmed(first, last)
      and last < readings.size - 1
      and is_contradicted(supply, which, last, end_of_stretch(readings, last))
      and counted(turn, readings[first], readings[end_of_stretch(readings, last)])
        < counted(turn, readings[first], readings[last]))

  gaps_of_one_meter(supply, which)
  if not readings[last].is_actual() { return }
  if last < readings.size - 1 {
    neighbors_are_found(supply, which, first, last, end_of_stretch(readings, last))
  } else {
    an_opening_follows_a_meter(supply, which)
    prove all[offset + at].stretch.end == readings[last]
    prove every i in offset + at + 1..offset + last { not all[i].start.is_actual() }
  }
}

proof fn later_meters_have_later_dates(supply: Supply, which: Int, other: Int) {
  require 0 <= which < other < supply.meters.size

  spec readings = supply.meters[which].readings
  claim readings[readings.size - 1].day <= supply.meters[other].readings[0].day

  if which < other - 1 { later_meters_have_later_dates(supply, which, other - 1) }
}

proof fn later_readings_have_later_dates(meter: meters.Meter, at: Int, later: Int) {
  require 0 <= at <= later < meter.readings.size

  claim meter.readings[at].day <= meter.readings[later].day

  if at < later { later_readings_have_later_dates(meter, at, later - 1) }
}
