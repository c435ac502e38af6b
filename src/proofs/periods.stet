// The lemmas that carry the misread check from a supply's gaps back to one meter's readings.
part of periods

// A meter's gaps lie together among the supply's, and judging their dates only takes amounts away.
proof fn gaps_of_one_meter(supply: Supply, which: Int) {
  require 0 <= which < supply.meters.size

  spec settled = gaps.settle(supply.meters[which], supply.daily_max)
  spec offset = gaps_before(supply, which)
  spec all = gaps_of(supply)
  claim offset + settled.size <= all.size
  claim every at, gap in settled {
    all[offset + at] == Gap { ..gap, outcome: all[offset + at].outcome }
      and if dates.may_be_a_jump(gap.stretch, supply) {
        all[offset + at].used() is none
      } else {
        all[offset + at].used() is none and gap.stretch.only_day() is not none
          or all[offset + at] == gap
      }
  }

  prove supply.meters
    == supply.meters[..which] + [supply.meters[which]] + supply.meters[which + 1..]
}

// Looking for a stretch passes over a reading's copies, in either direction.
proof fn copies_are_passed(supply: Supply, which: Int, first: Int, last: Int) {
  require 0 <= which < supply.meters.size

  spec readings = supply.meters[which].readings

  require are_copies(readings, first, last)
  decreases last

  spec offset = gaps_before(supply, which)
  spec all = gaps_of(supply)
  claim offset + last <= all.size
  claim misreads.stretch_before(all, offset + last) == misreads.stretch_before(all, offset + first)
  claim misreads.stretch_from(all, offset + first) == misreads.stretch_from(all, offset + last)

  if first == last { return }
  spec previous = start_of_stretch(readings, last)
  copies_are_passed(supply, which, first, previous)
  gaps_of_one_stretch(supply, which, previous, last)
  misreads.no_stretch_ends_between(all, offset + previous, offset + last)
  misreads.no_stretch_starts_between(all, offset + previous, offset + last)
}

// All of a stretch's gaps find the same stretches beside it.
proof fn gaps_of_one_stretch(supply: Supply, which: Int, first: Int, last: Int) {
  require 0 <= which < supply.meters.size

  spec meter = supply.meters[which]

  require gaps.bound_a_stretch(meter.readings, first, last)

  spec offset = gaps_before(supply, which)
  spec all = gaps_of(supply)
  claim offset + last <= all.size
  claim all[offset + first].start == meter.readings[first]
  claim all[offset + last - 1].end == meter.readings[last]
  claim every at in offset + first..offset + last {
    all[at].stretch.runs(meter, meter.readings[first], meter.readings[last])
  }

  claim every at in offset + first..offset + last {
    misreads.stretch_before(all, at) == misreads.stretch_before(all, offset + first)
  } by {
    misreads.no_stretch_ends_between(all, offset + first, at)
  }

  claim every at in offset + first..offset + last {
    misreads.stretch_from(all, at + 1) == misreads.stretch_from(all, offset + last)
  } by {
    misreads.no_stretch_starts_between(all, at + 1, offset + last)
  }

  gaps_of_one_meter(supply, which)
}

proof fn billed_no_more(lesser: [Gap], greater: [Gap]) {
  require lesser.size == greater.size
  require every at in 0..lesser.size { (lesser[at].used() else 0) <= (greater[at].used() else 0) }

  claim gaps.billed(lesser) <= gaps.billed(greater)
}

proof fn a_doubt_leaves_nothing(supply: Supply, which: Int, first: Int, last: Int) {
  require 0 <= which < supply.meters.size
  require gaps.bound_a_stretch(supply.meters[which].readings, first, last)

  spec all = periods_of(supply).flat_map(period => period.gaps)
  spec offset = gaps_before(supply, which)
  spec is_doubted =
    rests_on_misread(supply, which, first, last) or is_large_drop(supply.meters[which], first, last)
  claim if is_doubted { gaps.billed(all[offset + first..offset + last]) == 0 }

  if not is_doubted { return }
  prove offset + last <= all.size
  prove every place in offset + first..offset + last { all[place].used() is none } by {
    just_that_use_is_flagged(supply, which, first, last, place - offset)
  }
}

// The checks only take amounts away.
proof fn at_most_as_settled(supply: Supply, which: Int, first: Int, last: Int) {
  require 0 <= which < supply.meters.size, 0 <= first < last < supply.meters[which].readings.size

  spec settled = gaps.settle(supply.meters[which], supply.daily_max)
  spec all = periods_of(supply).flat_map(period => period.gaps)
  spec offset = gaps_before(supply, which)
  claim offset + last <= all.size
  claim gaps.billed(all[offset + first..offset + last]) <= gaps.billed(settled[first..last])

  gaps_of_one_meter(supply, which)
  prove every at, gap in gaps_of(supply) { all[at].used() is none or all[at] == gap }
  prove every at in first..last {
    all[offset + at].used() is none or all[offset + at] == settled[at]
  }

  billed_no_more(all[offset + first..offset + last], settled[first..last])
}

proof fn at_most_the_advance(supply: Supply, which: Int, first: Int, last: Int) {
  require 0 <= which < supply.meters.size

  spec meter = supply.meters[which]

  require gaps.bound_a_stretch(meter.readings, first, last), not meter.is_confirmed(first, last)

  spec all = periods_of(supply).flat_map(period => period.gaps)
  spec offset = gaps_before(supply, which)
  claim gaps.billed(all[offset + first..offset + last])
    <= counted(full_turn(meter.dials), meter.readings[first], meter.readings[last])

  at_most_as_settled(supply, which, first, last)
  settled_at_most_the_advance(meter, supply.daily_max, first, last)
}

proof fn settled_at_most_the_advance(
  meter: meters.Meter,
  daily_max: meters.DailyMax,
  first: Int,
  last: Int,
) {
  require gaps.bound_a_stretch(meter.readings, first, last), not meter.is_confirmed(first, last)

  claim gaps.billed(gaps.settle(meter, daily_max)[first..last])
    <= counted(full_turn(meter.dials), meter.readings[first], meter.readings[last])
}

// The gap before a meter's first ends at a closing reading.
proof fn a_meter_follows_a_closing(supply: Supply, which: Int) {
  require 0 <= which < supply.meters.size

  spec offset = gaps_before(supply, which)
  spec all = gaps_of(supply)
  claim offset == 0
    or which > 0
      and offset <= all.size
      and all[offset - 1].end.kind == :closing
      and all[offset - 1].stretch.end.kind == :closing

  if which > 0 {
    spec readings = supply.meters[which - 1].readings
    one_meter_further(supply, which - 1)

    // That meter's last stretch ends at its last reading.
    prove readings.size <= 1
      or gaps.bound_a_stretch(
        readings,
        start_of_stretch(readings, readings.size - 1),
        readings.size - 1,
      )
  }
}

// The gap after a meter's last starts at an opening reading.
proof fn an_opening_follows_a_meter(supply: Supply, which: Int) {
  require 0 <= which < supply.meters.size

  spec next = gaps_before(supply, which + 1)
  spec all = gaps_of(supply)
  claim next == all.size
    or which + 1 < supply.meters.size
      and next < all.size
      and all[next].start.kind == :opening
      and all[next].stretch.start.kind == :opening

  if which + 1 < supply.meters.size {
    spec readings = supply.meters[which + 1].readings
    one_meter_further(supply, which + 1)

    // That meter's first stretch starts at its first reading.
    prove readings.size <= 1 or gaps.bound_a_stretch(readings, 0, end_of_stretch(readings, 0))
  }
}

proof fn one_meter_further(supply: Supply, which: Int) {
  require 0 <= which < supply.meters.size

  claim gaps_before(supply, which + 1)
    == gaps_before(supply, which) + gaps.settle(supply.meters[which], supply.daily_max).size
}

spec fn start_of_stretch(readings: [Reading], last: Int) -> Int {
  require 0 < last < readings.size

  claim 0 <= result < last and gaps.is_bound(readings, result)
  claim every at in result + 1..last { not gaps.is_bound(readings, at) }
  claim if gaps.is_bound(readings, last) { gaps.bound_a_stretch(readings, result, last) }

  if gaps.is_bound(readings, last - 1) { last - 1 } else { start_of_stretch(readings, last - 1) }
}

spec fn end_of_stretch(readings: [Reading], first: Int) -> Int {
  require 0 <= first < readings.size - 1

  claim first < result < readings.size
  claim if gaps.is_bound(readings, first) { gaps.bound_a_stretch(readings, first, result) }

  if gaps.is_bound(readings, first + 1) { first + 1 } else { end_of_stretch(readings, first + 1) }
}

spec fn first_copy(readings: [Reading], at: Int) -> Int {
  require 0 <= at < readings.size, readings[at].is_actual()
  decreases at

  claim are_copies(readings, result, at)
  claim result == 0 or not are_copies(readings, start_of_stretch(readings, result), result)

  if at == 0 or not are_copies(readings, start_of_stretch(readings, at), at) { return at }
  first_copy(readings, start_of_stretch(readings, at))
}

spec fn last_copy_of(readings: [Reading], at: Int) -> Int {
  require 0 <= at < readings.size, readings[at].is_actual()
  decreases readings.size - at

  claim are_copies(readings, at, result)
  claim result == readings.size - 1
    or not are_copies(readings, result, end_of_stretch(readings, result))

  if at == readings.size - 1 or not are_copies(readings, at, end_of_stretch(readings, at)) {
    return at
  }

  last_copy_of(readings, end_of_stretch(readings, at))
}

// A gap's start is doubted just when the meter's own readings say so.
proof fn a_doubted_start(supply: Supply, which: Int, first: Int, last: Int, at: Int) {
  require 0 <= which < supply.meters.size

  spec readings = supply.meters[which].readings

  require gaps.bound_a_stretch(readings, first, last), first <= at < last

  spec all = gaps_of(supply)
  spec offset = gaps_before(supply, which)
  claim misreads.may_start_at_misread(
    all[offset + at].stretch,
    misreads.stretch_before(all, offset + at),
    supply.daily_max,
  )
    == (readings[last].is_actual()
      and not supply.meters[which].is_confirmed(first, last)
      and is_less_without_start(supply, which, first, last))

  gaps_of_one_stretch(supply, which, first, last)
  if not readings[first].is_actual() { return }
  spec twin = first_copy(readings, first)
  copies_are_passed(supply, which, twin, first)

  // Copies don't contradict each other, so only the first can be contradicted from before.
  prove every earlier in 0..first {
    every other in earlier + 1..first + 1 {
      if are_copies(readings, other, first) and is_contradicted(supply, which, earlier, other) {
        other == twin and earlier == start_of_stretch(readings, twin)
      }
    }
  }

  if twin > 0 {
    spec previous = start_of_stretch(readings, twin)
    spec before = all[offset + twin - 1].stretch
    gaps_of_one_stretch(supply, which, previous, twin)
    prove misreads.stretch_before(all, offset + twin) == before
    spec turn = full_turn(supply.meters[which].dials)
    prove if misreads.may_start_at_misread(all[offset + at].stretch, before, supply.daily_max) {
      are_copies(readings, twin, first)
        and is_contradicted(supply, which, previous, twin)
        and counted(turn, readings[previous], readings[last])
          < counted(turn, readings[first], readings[last])
    }
  } else {
    a_meter_follows_a_closing(supply, which)
  }
}

// The same holds of its end.
proof fn a_doubted_end(supply: Supply, which: Int, first: Int, last: Int, at: Int) {
  require 0 <= which < supply.meters.size

  spec readings = supply.meters[which].readings

  require gaps.bound_a_stretch(readings, first, last), first <= at < last

  spec all = gaps_of(supply)
  spec offset = gaps_before(supply, which)
  claim misreads.may_end_at_misread(
    all[offset + at].stretch,
    misreads.stretch_from(all, offset + at + 1),
    supply.daily_max,
  )
    == (readings[first].is_actual()
      and not supply.meters[which].is_confirmed(first, last)
      and is_less_without_end(supply, which, first, last))

  gaps_of_one_stretch(supply, which, first, last)
  if not readings[last].is_actual() { return }
  spec twin = last_copy_of(readings, last)
  copies_are_passed(supply, which, last, twin)
  prove every later in last + 1..readings.size {
    every other in last..later {
      if are_copies(readings, last, other) and is_contradicted(supply, which, other, later) {
        other == twin and later == end_of_stretch(readings, twin)
      }
    }
  }

  if twin < readings.size - 1 {
    gaps_of_one_stretch(supply, which, twin, end_of_stretch(readings, twin))
    prove misreads.stretch_from(all, offset + twin) == all[offset + twin].stretch
  } else {
    one_meter_further(supply, which)
    an_opening_follows_a_meter(supply, which)
  }
}

proof fn later_meters_have_later_dates(supply: Supply, which: Int, other: Int) {
  require 0 <= which < other < supply.meters.size

  spec readings = supply.meters[which].readings
  claim readings[readings.size - 1].day <= supply.meters[other].readings[0].day

  if which < other - 1 { later_meters_have_later_dates(supply, which, other - 1) }
}

proof fn later_readings_have_later_dates(meter: meters.Meter, at: Int, later: Int) {
  require 0 <= at <= later < meter.readings.size

  claim meter.readings[at].day <= meter.readings[later].day

  if at < later { later_readings_have_later_dates(meter, at, later - 1) }
}
