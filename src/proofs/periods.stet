// The lemmas for all the theorems: where a meter's gaps and stretches lie among its supply's, that
// the checks only take amounts away, and that dates never go back.
part of periods

// A meter's gaps lie together among the supply's, and judging their dates only takes amounts away.
proof fn gaps_of_one_meter(supply: Supply, which: Int) {
  require 0 <= which < supply.meters.size

  spec settled = gaps.settle(supply.meters[which], supply.daily_max)
  spec offset = gaps_before(supply, which)
  spec all = dates.check(settle_meters(supply), supply)
  claim offset + settled.size <= all.size
  claim every at, gap in settled {
    all[offset + at] == Gap { ..gap, outcome: all[offset + at].outcome }
      and if dates.may_be_a_jump(gap.stretch, supply) {
        all[offset + at].used() is none
      } else {
        all[offset + at].used() is none and gap.stretch.only_day() is not none
          or all[offset + at] == gap
      }
  }

  prove supply.meters
    == supply.meters[..which] + [supply.meters[which]] + supply.meters[which + 1..]
}

// All of a stretch's gaps find the same stretches beside it.
proof fn gaps_of_one_stretch(supply: Supply, which: Int, first: Int, last: Int) {
  require 0 <= which < supply.meters.size

  spec meter = supply.meters[which]

  require gaps.bound_a_stretch(meter.readings, first, last)

  spec offset = gaps_before(supply, which)
  spec all = dates.check(settle_meters(supply), supply)
  claim offset + last <= all.size
  claim all[offset + first].start == meter.readings[first]
  claim all[offset + last - 1].end == meter.readings[last]
  claim every at in offset + first..offset + last {
    all[at].stretch.runs(meter, meter.readings[first], meter.readings[last])
  }

  claim every at in offset + first..offset + last {
    misreads.stretch_before(all, at) == misreads.stretch_before(all, offset + first)
  } by {
    misreads.no_stretch_ends_between(all, offset + first, at)
  }

  claim every at in offset + first..offset + last {
    misreads.stretch_from(all, at + 1) == misreads.stretch_from(all, offset + last)
  } by {
    misreads.no_stretch_starts_between(all, at + 1, offset + last)
  }

  gaps_of_one_meter(supply, which)
}

proof fn billed_no_more(lesser: [Gap], greater: [Gap]) {
  require lesser.size == greater.size
  require every at in 0..lesser.size { (lesser[at].used() else 0) <= (greater[at].used() else 0) }

  claim gaps.billed(lesser) <= gaps.billed(greater)
}

proof fn a_doubt_leaves_nothing(supply: Supply, which: Int, first: Int, last: Int) {
  require 0 <= which < supply.meters.size
  require gaps.bound_a_stretch(supply.meters[which].readings, first, last)

  spec all = periods_of(supply).flat_map(period => period.gaps)
  spec offset = gaps_before(supply, which)
  spec is_doubted =
    rests_on_misread(supply, which, first, last) or is_large_drop(supply.meters[which], first, last)
  claim if is_doubted { gaps.billed(all[offset + first..offset + last]) == 0 }

  if not is_doubted { return }
  prove offset + last <= all.size
  prove every place in offset + first..offset + last { all[place].used() is none } by {
    just_misread_use_and_large_drops_are_flagged(supply, which, first, last, place - offset)
  }
}

// The checks only take amounts away.
proof fn at_most_as_settled(supply: Supply, which: Int, first: Int, last: Int) {
  require 0 <= which < supply.meters.size, 0 <= first < last < supply.meters[which].readings.size

  spec settled = gaps.settle(supply.meters[which], supply.daily_max)
  spec all = periods_of(supply).flat_map(period => period.gaps)
  spec offset = gaps_before(supply, which)
  claim offset + last <= all.size
  claim gaps.billed(all[offset + first..offset + last]) <= gaps.billed(settled[first..last])

  gaps_of_one_meter(supply, which)
  spec by_date = dates.check(settle_meters(supply), supply)
  prove every at, gap in by_date { all[at].used() is none or all[at] == gap }

  billed_no_more(all[offset + first..offset + last], settled[first..last])
}

proof fn at_most_the_advance(supply: Supply, which: Int, first: Int, last: Int) {
  require 0 <= which < supply.meters.size

  spec meter = supply.meters[which]

  require gaps.bound_a_stretch(meter.readings, first, last), not meter.is_confirmed(first, last)

  spec all = periods_of(supply).flat_map(period => period.gaps)
  spec offset = gaps_before(supply, which)
  claim gaps.billed(all[offset + first..offset + last])
    <= counted(full_turn(meter.dials), meter.readings[first], meter.readings[last])

  at_most_as_settled(supply, which, first, last)
  settled_at_most_the_advance(meter, supply.daily_max, first, last)
}

proof fn settled_at_most_the_advance(
  meter: meters.Meter,
  daily_max: meters.DailyMax,
  first: Int,
  last: Int,
) {
  require gaps.bound_a_stretch(meter.readings, first, last), not meter.is_confirmed(first, last)

  claim gaps.billed(gaps.settle(meter, daily_max)[first..last])
    <= counted(full_turn(meter.dials), meter.readings[first], meter.readings[last])
}

spec fn start_of_stretch(readings: [Reading], last: Int) -> Int {
  require 0 < last < readings.size

  claim 0 <= result < last and gaps.is_bound(readings, result)
  claim every at in result + 1..last { not gaps.is_bound(readings, at) }
  claim if gaps.is_bound(readings, last) { gaps.bound_a_stretch(readings, result, last) }

  if gaps.is_bound(readings, last - 1) { last - 1 } else { start_of_stretch(readings, last - 1) }
}

spec fn end_of_stretch(readings: [Reading], first: Int) -> Int {
  require 0 <= first < readings.size - 1

  claim first < result < readings.size
  claim if gaps.is_bound(readings, first) { gaps.bound_a_stretch(readings, first, result) }

  if gaps.is_bound(readings, first + 1) { first + 1 } else { end_of_stretch(readings, first + 1) }
}

proof fn later_meters_have_later_dates(supply: Supply, which: Int, other: Int) {
  require 0 <= which < other < supply.meters.size

  spec readings = supply.meters[which].readings
  claim readings[readings.size - 1].day <= supply.meters[other].readings[0].day

  if which < other - 1 { later_meters_have_later_dates(supply, which, other - 1) }
}

proof fn later_readings_have_later_dates(meter: meters.Meter, at: Int, later: Int) {
  require 0 <= at <= later < meter.readings.size

  claim meter.readings[at].day <= meter.readings[later].day

  if at < later { later_readings_have_later_dates(meter, at, later - 1) }
}
