// The lemmas that carry the misread check from a supply's gaps back to one meter's readings.
part of periods

// Looking for a stretch passes over a reading's copies, in either direction.
proof fn copies_are_passed(supply: Supply, which: Int, first: Int, last: Int) {
  require 0 <= which < supply.meters.size

  spec readings = supply.meters[which].readings

  require are_copies(readings, first, last)
  decreases last

  spec offset = gaps_before(supply, which)
  spec all = dates.check(settle_meters(supply), supply)
  claim offset + last <= all.size
  claim misreads.stretch_before(all, offset + last) == misreads.stretch_before(all, offset + first)
  claim misreads.stretch_from(all, offset + first) == misreads.stretch_from(all, offset + last)

  if first == last { return }
  spec previous = start_of_stretch(readings, last)
  copies_are_passed(supply, which, first, previous)
  gaps_of_one_stretch(supply, which, previous, last)
  misreads.no_stretch_ends_between(all, offset + previous, offset + last)
  misreads.no_stretch_starts_between(all, offset + previous, offset + last)
}

// The gap before a meter's first ends at a closing reading.
proof fn a_meter_follows_a_closing(supply: Supply, which: Int) {
  require 0 <= which < supply.meters.size

  spec offset = gaps_before(supply, which)
  spec all = dates.check(settle_meters(supply), supply)
  claim offset == 0
    or which > 0
      and offset <= all.size
      and all[offset - 1].end.kind == :closing
      and all[offset - 1].stretch.end.kind == :closing

  if which > 0 {
    spec readings = supply.meters[which - 1].readings
    one_meter_further(supply, which - 1)

    // That meter's last stretch ends at its last reading.
    prove readings.size <= 1
      or gaps.bound_a_stretch(
        readings,
        start_of_stretch(readings, readings.size - 1),
        readings.size - 1,
      )
  }
}

// The gap after a meter's last starts at an opening reading.
proof fn an_opening_follows_a_meter(supply: Supply, which: Int) {
  require 0 <= which < supply.meters.size

  spec next = gaps_before(supply, which + 1)
  spec all = dates.check(settle_meters(supply), supply)
  claim next == all.size
    or which + 1 < supply.meters.size
      and next < all.size
      and all[next].start.kind == :opening
      and all[next].stretch.start.kind == :opening

  if which + 1 < supply.meters.size {
    spec readings = supply.meters[which + 1].readings
    one_meter_further(supply, which + 1)

    // That meter's first stretch starts at its first reading.
    prove readings.size <= 1 or gaps.bound_a_stretch(readings, 0, end_of_stretch(readings, 0))
  }
}

proof fn one_meter_further(supply: Supply, which: Int) {
  require 0 <= which < supply.meters.size

  claim gaps_before(supply, which + 1)
    == gaps_before(supply, which) + gaps.settle(supply.meters[which], supply.daily_max).size
}

spec fn first_copy(readings: [Reading], at: Int) -> Int {
  require 0 <= at < readings.size, readings[at].is_actual()
  decreases at

  claim are_copies(readings, result, at)
  claim result == 0 or not are_copies(readings, start_of_stretch(readings, result), result)

  if at == 0 or not are_copies(readings, start_of_stretch(readings, at), at) { return at }
  first_copy(readings, start_of_stretch(readings, at))
}

spec fn last_copy_of(readings: [Reading], at: Int) -> Int {
  require 0 <= at < readings.size, readings[at].is_actual()
  decreases readings.size - at

  claim are_copies(readings, at, result)
  claim result == readings.size - 1
    or not are_copies(readings, result, end_of_stretch(readings, result))

  if at == readings.size - 1 or not are_copies(readings, at, end_of_stretch(readings, at)) {
    return at
  }

  last_copy_of(readings, end_of_stretch(readings, at))
}

// A gap's start is doubted just when the meter's own readings say so.
proof fn a_doubted_start(supply: Supply, which: Int, first: Int, last: Int, at: Int) {
  require 0 <= which < supply.meters.size

  spec readings = supply.meters[which].readings

  require gaps.bound_a_stretch(readings, first, last), first <= at < last

  spec all = dates.check(settle_meters(supply), supply)
  spec offset = gaps_before(supply, which)
  claim misreads.may_start_at_misread(
    all[offset + at].stretch,
    misreads.stretch_before(all, offset + at),
    supply.daily_max,
  )
    == (readings[last].is_actual()
      and not supply.meters[which].is_confirmed(first, last)
      and is_less_without_start(supply, which, first, last))

  gaps_of_one_stretch(supply, which, first, last)
  if not readings[first].is_actual() { return }
  spec twin = first_copy(readings, first)
  copies_are_passed(supply, which, twin, first)

  // Copies don't contradict each other, so only the first can be contradicted from before.
  prove every earlier in 0..first {
    every other in earlier + 1..first + 1 {
      if are_copies(readings, other, first) and is_contradicted(supply, which, earlier, other) {
        other == twin and earlier == start_of_stretch(readings, twin)
      }
    }
  }

  if twin > 0 {
    spec previous = start_of_stretch(readings, twin)
    spec before = all[offset + twin - 1].stretch
    gaps_of_one_stretch(supply, which, previous, twin)
    prove misreads.stretch_before(all, offset + twin) == before
    spec turn = full_turn(supply.meters[which].dials)
    prove if misreads.may_start_at_misread(all[offset + at].stretch, before, supply.daily_max) {
      are_copies(readings, twin, first)
        and is_contradicted(supply, which, previous, twin)
        and counted(turn, readings[previous], readings[last])
          < counted(turn, readings[first], readings[last])
    }
  } else {
    a_meter_follows_a_closing(supply, which)
  }
}

// The same holds of its end.
proof fn a_doubted_end(supply: Supply, which: Int, first: Int, last: Int, at: Int) {
  require 0 <= which < supply.meters.size

  spec readings = supply.meters[which].readings

  require gaps.bound_a_stretch(readings, first, last), first <= at < last

  spec all = dates.check(settle_meters(supply), supply)
  spec offset = gaps_before(supply, which)
  claim misreads.may_end_at_misread(
    all[offset + at].stretch,
    misreads.stretch_from(all, offset + at + 1),
    supply.daily_max,
  )
    == (readings[first].is_actual()
      and not supply.meters[which].is_confirmed(first, last)
      and is_less_without_end(supply, which, first, last))

  gaps_of_one_stretch(supply, which, first, last)
  if not readings[last].is_actual() { return }
  spec twin = last_copy_of(readings, last)
  copies_are_passed(supply, which, last, twin)
  prove every later in last + 1..readings.size {
    every other in last..later {
      if are_copies(readings, last, other) and is_contradicted(supply, which, other, later) {
        other == twin and later == end_of_stretch(readings, twin)
      }
    }
  }

  if twin < readings.size - 1 {
    gaps_of_one_stretch(supply, which, twin, end_of_stretch(readings, twin))
    prove misreads.stretch_from(all, offset + twin) == all[offset + twin].stretch
  } else {
    an_opening_follows_a_meter(supply, which)
  }
}
