// Billing periods, which run from one reading of a supply to the next, across any replacements.
part proofs/periods

import time
import ./dates
import ./drops
import ./gaps { Gap }
import ./meters { Reading, Supply, counted, full_turn, is_plausible }
import ./misreads

// It has a gap for each physical meter that was in service during it.
pub data Period { gaps: List<Gap> } where gaps.size >= 1

pub type Status =
  | actual       // Both readings are actual.
  | estimated    // It begins or ends with an estimate that fits the actual readings around it.
  | corrected    // It has a share by days of the use between actual readings.
  | provisional  // It rests on an estimate that lacks an actual reading on one side.
  | review       // It has no amount.

pub fn Period.start(self) -> Reading { @gaps[0].start }

pub fn Period.end(self) -> Reading { @gaps[@gaps.size - 1].end }

pub fn Period.used(self) -> i128? {
  claim (result is none) == @gaps.any(gap => gap.used() is none)
  claim if result is some(total) { total == gaps.billed(@gaps) }

  var total: i128 = 0
  for gap in @gaps { total += try gap.used() }
  total
}

pub fn Period.status(self) -> Status {
  claim (result == :review) == (@used() is none)

  // An amount is provisional just when some meter's part lacks an actual reading on one side.
  claim (result is :actual | :estimated | :corrected)
    == every gap in @gaps { gap.used() is not none and gap.stretch.is_between_actuals() }

  // A share by days is never passed off as what the dials showed.
  claim if result is :actual | :estimated {
    every gap in @gaps { gap.outcome is :as_read(_) }
  }

  claim if result == :corrected {
    any gap in @gaps { gap.outcome is :by_days(_) }
  }

  claim if result is :actual | :estimated {
    (result == :actual) == (@start().kind != :estimated and @end().kind != :estimated)
  }

  if @gaps.any(gap => gap.outcome is :flagged(_)) { return :review }
  if @gaps.any(gap => not gap.stretch.start.is_actual() or not gap.stretch.end.is_actual()) {
    return :provisional
  }

  if @gaps.any(gap => gap.outcome is :by_days(_)) { return :corrected }
  if @start().is_estimate() or @end().is_estimate() { :estimated } else { :actual }
}

// Says whether periods go on past closing readings, and no others. The last may end at one.
spec fn end_at_readings(periods: [Period]) -> Bool {
  (every period in periods {
    every at in 0..period.gaps.size - 1 { period.gaps[at].end.kind == :closing }
  }) and every at in 0..periods.size - 1 { periods[at].end().kind != :closing }
}

// Says whether each gap starts where the one before it ended, unless the meter was replaced there.
spec fn follow_on(all: [Gap]) -> Bool {
  every at in 1..all.size {
    all[at - 1].end.kind == :closing or all[at - 1].end == all[at].start
  }
}

// A gap that ends at a closing reading shares its period with the gap after it.
fn join_at_replacements(all: [Gap]) -> List<Period> {
  claim result.flat_map(period => period.gaps) == all
  claim end_at_readings(result)
  claim if follow_on(all) {
    every at in 1..result.size { result[at].start() == result[at - 1].end() }
  }

  var periods = List<Period>(), start = 0
  for at, gap in all {
    invariant periods.flat_map(period => period.gaps) == all[..start]

    if gap.end.kind == :closing and at < all.size - 1 { continue }
    periods.push(Period { gaps: all[start..at + 1] })
    start = at + 1
  }

  periods
}

// Returns the gaps of all the supply's meters, with each date's readings judged together.
fn gaps_of(supply: Supply) -> List<Gap> {
  // Each meter's gaps are here once, and nothing else is, such as the jump to a new meter.
  claim dates.are_checked(
    result,
    supply.meters.flat_map(meter => gaps.settle(meter, supply.daily_max)),
    supply,
  )
  claim follow_on(result)
  claim gaps.are_read_from_usable(result)
  claim every day: time.DayNumber {
    dates.billed_within(result, day) * 1000 <= supply.daily_max.units
  }

  var all = List<Gap>()
  for at, meter in supply.meters {
    invariant all == supply.meters[..at].flat_map(done => gaps.settle(done, supply.daily_max))
    invariant at == supply.meters.size or all.is_empty() or all[all.size - 1].end.kind == :closing

    all.append(gaps.settle(meter, supply.daily_max))
  }

  dates.check(all, supply)
}

pub fn periods_of(supply: Supply) -> List<Period> {
  // Each of those gaps is billed once, unless a misread may add to it or it's in a large rollover,
  // and nothing else is.
  claim drops.are_checked(
    result.flat_map(period => period.gaps),
    misreads.check(gaps_of(supply), supply.daily_max),
  )

  // A period runs to the next reading, across replacements, and the next period starts from there.
  claim end_at_readings(result)
  claim every at in 1..result.size { result[at].start() == result[at - 1].end() }

  // An actual period never starts at a discarded reading, so its bill is rounded on its own.
  claim every period in result {
    if period.status() == :actual { period.start().is_actual() }
  }

  // However many readings and meters a date has, it's billed no more than one day's maximum.
  claim every day: time.DayNumber {
    dates.billed_within(result.flat_map(period => period.gaps), day) * 1000
      <= supply.daily_max.units
  }

  // So no share is ever negative, which would break its type.
  claim never panics

  join_at_replacements(drops.check(misreads.check(gaps_of(supply), supply.daily_max)))
}

// Returns how many gaps come before those of the meter at `which`.
spec fn gaps_before(supply: Supply, which: Int) -> Int {
  require 0 <= which <= supply.meters.size

  supply.meters[..which].flat_map(meter => gaps.settle(meter, supply.daily_max)).size
}

// Says whether these are successive actual readings of a meter, with no plausible or confirmed
// amount between.
spec fn is_contradicted(supply: Supply, which: Int, first: Int, last: Int) -> Bool {
  require 0 <= which < supply.meters.size

  meter = supply.meters[which]
  gaps.bound_a_stretch(meter.readings, first, last)
    and meter.readings[first].is_actual()
    and meter.readings[last].is_actual()
    and not meter.is_confirmed(first, last)
    and not is_plausible(
      counted(full_turn(meter.dials), meter.readings[first], meter.readings[last]),
      supply.daily_max,
      meter.readings[first],
      meter.readings[last],
    )
}

// Says whether these are one actual reading, or two `actual` rows with the same date and number and
// no different one between them.
spec fn are_copies(readings: [Reading], first: Int, last: Int) -> Bool {
  0 <= first <= last < readings.size
    and readings[first].is_actual()
    and readings[last].is_actual()
    and (first == last or every at in first..last + 1 {
      not readings[at].is_actual()
        or readings[at].kind == :actual
          and readings[at].day == readings[first].day
          and readings[at].value == readings[first].value
    })
}

// Says whether the reading at `first` is contradicted by the one before its copies, and the dials
// advance less to the reading at `last` without them.
spec fn is_less_without_start(supply: Supply, which: Int, first: Int, last: Int) -> Bool {
  require 0 <= which < supply.meters.size, 0 <= first < last < supply.meters[which].readings.size

  readings = supply.meters[which].readings
  turn = full_turn(supply.meters[which].dials)
  any earlier in 0..first {
    any twin in earlier + 1..first + 1 {
      are_copies(readings, twin, first)
        and is_contradicted(supply, which, earlier, twin)
        and counted(turn, readings[earlier], readings[last])
          < counted(turn, readings[first], readings[last])
    }
  }
}

// Says the same of the reading at `last`, and the one after its copies.
spec fn is_less_without_end(supply: Supply, which: Int, first: Int, last: Int) -> Bool {
  require 0 <= which < supply.meters.size, 0 <= first < last < supply.meters[which].readings.size

  readings = supply.meters[which].readings
  turn = full_turn(supply.meters[which].dials)
  any later in last + 1..readings.size {
    any twin in last..later {
      are_copies(readings, last, twin)
        and is_contradicted(supply, which, twin, later)
        and counted(turn, readings[first], readings[later])
          < counted(turn, readings[first], readings[last])
    }
  }
}

// Says whether the dials advance less than the use between these actual readings, when one of them
// that its other neighbor contradicts is left out. Confirmed use is exempt.
spec fn rests_on_misread(supply: Supply, which: Int, first: Int, last: Int) -> Bool {
  require 0 <= which < supply.meters.size, 0 <= first < last < supply.meters[which].readings.size

  readings = supply.meters[which].readings
  readings[first].is_actual()
    and readings[last].is_actual()
    and not supply.meters[which].is_confirmed(first, last)
    and (is_less_without_start(supply, which, first, last)
      or is_less_without_end(supply, which, first, last))
}

// Says whether the later of these actual readings is the lower, and the rollover between them is
// more than half a turn and isn't confirmed.
spec fn is_large_drop(meter: meters.Meter, first: Int, last: Int) -> Bool {
  require 0 <= first < last < meter.readings.size

  (start, end) = (meter.readings[first], meter.readings[last])
  start.is_actual()
    and end.is_actual()
    and not meter.is_confirmed(first, last)
    and 0 < 2 * (start.value - end.value) < full_turn(meter.dials)
}

// Each gap of use that rests on a misread is flagged for that, or else for a large drop. Any other
// gap stays as it was, and so does an earlier flag.
pub proof fn just_that_use_is_flagged(supply: Supply, which: Int, first: Int, last: Int, at: Int) {
  require 0 <= which < supply.meters.size
  require gaps.bound_a_stretch(supply.meters[which].readings, first, last), first <= at < last

  spec place = gaps_before(supply, which) + at
  spec all = periods_of(supply).flat_map(period => period.gaps)
  spec had_amount = gaps_of(supply)[place].used() is not none
  claim if had_amount and rests_on_misread(supply, which, first, last) {
    all[place].outcome is :flagged(:start_misread | :end_misread)
  } else if had_amount and is_large_drop(supply.meters[which], first, last) {
    all[place].outcome == :flagged(:rollover_or_slip)
  } else {
    all[place] == gaps_of(supply)[place]
  }

  gaps_of_one_stretch(supply, which, first, last)
  a_doubted_start(supply, which, first, last, at)
  a_doubted_end(supply, which, first, last, at)

  // The check for misreads comes first, and the one for drops takes its result.
  spec checked = misreads.check(gaps_of(supply), supply.daily_max)
  prove checked[place] == misreads.with_ends_checked(gaps_of(supply), place, supply.daily_max)
  prove if had_amount and rests_on_misread(supply, which, first, last) {
    checked[place].outcome is :flagged(:start_misread | :end_misread)
  } else {
    checked[place] == gaps_of(supply)[place]
  }

  prove drops.is_large_rollover(checked[place].stretch)
    == is_large_drop(supply.meters[which], first, last)
}

// Take three successive actual readings of one meter, with no confirmed use between them. The
// middle one may be given again, up to `last_copy`. If no amount is plausible on one side of it,
// the other side is never billed more than the dials advance without that reading.
pub proof fn a_contradicted_reading_adds_nothing(
  supply: Supply,
  which: Int,
  first: Int,
  middle: Int,
  last_copy: Int,
  last: Int,
) {
  require 0 <= which < supply.meters.size

  spec readings = supply.meters[which].readings
  spec turn = full_turn(supply.meters[which].dials)

  require gaps.bound_a_stretch(readings, first, middle), readings[first].is_actual()
  require are_copies(readings, middle, last_copy)
  require gaps.bound_a_stretch(readings, last_copy, last), readings[last].is_actual()
  require not supply.meters[which].is_confirmed(first, middle)
  require not supply.meters[which].is_confirmed(last_copy, last)

  spec start = readings[first]
  spec shared = readings[middle]
  spec end = readings[last]
  spec all = periods_of(supply).flat_map(period => period.gaps)
  spec offset = gaps_before(supply, which)
  claim if not is_plausible(counted(turn, shared, end), supply.daily_max, shared, end) {
    gaps.billed(all[offset + first..offset + middle]) <= counted(turn, start, end)
  }

  claim if not is_plausible(counted(turn, start, shared), supply.daily_max, start, shared) {
    gaps.billed(all[offset + last_copy..offset + last]) <= counted(turn, start, end)
  }

  at_most_the_advance(supply, which, first, middle)
  a_doubt_leaves_nothing(supply, which, first, middle)
  at_most_the_advance(supply, which, last_copy, last)
  a_doubt_leaves_nothing(supply, which, last_copy, last)
}

// Unless it's confirmed, a drop is never billed as more than half a turn, whatever kind of readings
// show it and whatever lies between them.
pub proof fn no_drop_costs_most_of_a_turn(supply: Supply, which: Int, first: Int, last: Int) {
  require 0 <= which < supply.meters.size

  spec meter = supply.meters[which]

  require gaps.bound_a_stretch(meter.readings, first, last), not meter.is_confirmed(first, last)
  require meter.readings[last].value < meter.readings[first].value

  spec all = periods_of(supply).flat_map(period => period.gaps)
  spec offset = gaps_before(supply, which)
  claim 2 * gaps.billed(all[offset + first..offset + last]) <= full_turn(meter.dials)

  at_most_the_advance(supply, which, first, last)
  a_doubt_leaves_nothing(supply, which, first, last)

  // A stretch with an estimate or a discarded reading at one end has its own limit.
  if not meter.readings[first].is_actual() or not meter.readings[last].is_actual() {
    gaps.an_outermost_estimate_is_doubted(meter, supply.daily_max, first, last)
    prove 2 * gaps.billed(gaps.settle(meter, supply.daily_max)[first..last])
      <= full_turn(meter.dials)
    at_most_as_settled(supply, which, first, last)
  }
}

// Nobody is billed for unconfirmed use that begins or ends at a row which may be either meter's.
pub proof fn use_at_a_repeated_replacement_is_flagged(
  supply: Supply,
  which: Int,
  first: Int,
  last: Int,
  at: Int,
) {
  require 0 <= which < supply.meters.size

  spec meter = supply.meters[which]

  require gaps.bound_a_stretch(meter.readings, first, last), not meter.is_confirmed(first, last)
  require dates.may_be_of_either_meter(meter.readings[first], supply)
    or dates.may_be_of_either_meter(meter.readings[last], supply)
  require first <= at < last

  spec all = periods_of(supply).flat_map(period => period.gaps)
  claim all[gaps_before(supply, which) + at].used() is none

  gaps_of_one_meter(supply, which)
}

// Nobody is billed for use that has only discarded readings on one side.
pub proof fn uncovered_use_is_flagged(supply: Supply, which: Int, at: Int) {
  require 0 <= which < supply.meters.size

  spec readings = supply.meters[which].readings

  require 0 <= at < readings.size - 1
  require (every i in 0..at + 1 { readings[i].kind == :discarded })
    or every i in at + 1..readings.size { readings[i].kind == :discarded }

  spec all = periods_of(supply).flat_map(period => period.gaps)
  claim all[gaps_before(supply, which) + at].used() is none

  spec first = start_of_stretch(readings, at + 1)
  spec last = end_of_stretch(readings, first)
  prove gaps.bound_a_stretch(readings, first, last) and at < last
  prove not readings[first].is_usable() or not readings[last].is_usable()
  prove gaps.settle(supply.meters[which], supply.daily_max)[at].used() is none
  gaps_of_one_meter(supply, which)
}

// Rule 10: each part of a confirmed total has an amount, and they add up to just that total.
pub proof fn a_confirmed_total_is_billed(
  supply: Supply,
  which: Int,
  first: Int,
  last: Int,
  confirmation: meters.Confirmation,
) {
  require 0 <= which < supply.meters.size

  spec meter = supply.meters[which]

  require meters.are_successive_actuals(meter.readings, first, last)
  require meter.confirmation(meter.readings[first], meter.readings[last]) == confirmation

  spec offset = gaps_before(supply, which)
  spec all = periods_of(supply).flat_map(period => period.gaps)
  claim every gap in all[offset + first..offset + last] {
    gap.used() is not none and gap.stretch.confirmed == confirmation
  }

  claim gaps.billed(all[offset + first..offset + last]) == confirmation.total

  gaps.discards_move_no_bound(meter.readings, first, last)
  gaps_of_one_meter(supply, which)

  // None of the later checks touches these gaps.
  spec settled = gaps.settle(meter, supply.daily_max)
  prove every at in first..last {
    settled[at].stretch.confirmed == confirmation and settled[at].stretch.only_day() is none
  }

  prove every at in first..last { all[offset + at] == settled[at] }
}

// It's billed once: whatever copies there are, only one of a supply's stretches can have a total
// that's confirmed up to a given date.
pub proof fn a_total_is_confirmed_once(
  supply: Supply,
  which: Int,
  first: Int,
  last: Int,
  other: Int,
  other_first: Int,
  other_last: Int,
) {
  require 0 <= which <= other < supply.meters.size

  spec meter = supply.meters[which]
  spec later = supply.meters[other]

  require gaps.bound_a_stretch(meter.readings, first, last), meter.is_confirmed(first, last)
  require gaps.bound_a_stretch(later.readings, other_first, other_last)
  require later.is_confirmed(other_first, other_last)
  require meter.readings[last].day == later.readings[other_last].day

  claim other == which and other_first == first and other_last == last

  // Another stretch could only start on that date or later, and a confirmed one spans two dates.
  if which < other {
    later_readings_have_later_dates(meter, last, meter.readings.size - 1)
    later_meters_have_later_dates(supply, which, other)
    later_readings_have_later_dates(later, 0, other_first)
  } else if last <= other_first {
    later_readings_have_later_dates(meter, last, other_first)
  } else if other_last <= first {
    later_readings_have_later_dates(meter, other_last, first)
  }
}
