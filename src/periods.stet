// Works out a supply's billing periods, which run from one reading to the next, across any
// replacements. `periods_of` has the main steps. What they guarantee about one meter's readings is
// in theorems/, by rule, and the lemmas for that are in proofs/.
part theorems/decisions, theorems/drops, theorems/misreads, theorems/order_of_flags
part theorems/repeats
part proofs/misreads, proofs/periods

import time
import ./dates
import ./drops
import ./gaps { Gap }
import ./meters { Reading, Supply, counted, full_turn, is_plausible }
import ./misreads

// It has a gap for each physical meter that was in service during it.
pub data Period { gaps: List<Gap> } where gaps.size >= 1

pub type Status =
  | actual       // Both readings are actual.
  | estimated    // It begins or ends with an estimate that fits the actual readings around it.
  | corrected    // It has a share by days of the use between actual readings.
  | provisional  // It rests on an estimate that lacks an actual reading on one side.
  | review       // It has no amount.

// A gap has at most one flag, and the order of these steps decides which.
pub fn periods_of(supply: Supply) -> List<Period> {
  // Each meter's gaps are billed once, unless a check flags them, and nothing else is.
  claim drops.are_checked(
    result.flat_map(period => period.gaps),
    misreads.check(dates.check(settle_meters(supply), supply), supply.daily_max),
  )

  // A period runs to the next reading, across replacements, and the next period starts from there.
  claim end_at_readings(result)
  claim every at in 1..result.size { result[at].start() == result[at - 1].end() }

  // An actual period never starts at a discarded reading, so its bill is rounded on its own.
  claim every period in result {
    if period.status() == :actual { period.start().is_actual() }
  }

  // However many readings and meters a date has, it's billed no more than one day's maximum.
  claim every day: time.DayNumber {
    dates.billed_within(result.flat_map(period => period.gaps), day) * 1000
      <= supply.daily_max.units
  }

  // So no share is ever negative, which would break its type.
  claim never panics

  // Each stretch gets a total or a flag, from its own two ends alone.
  var all = settle_meters(supply)

  // A date's flag replaces a stretch's own, and one for repeated rows comes before one for too much
  // use. A date's total counts all that has an amount so far, even if a later check flags it.
  all = dates.check(all, supply)

  // These two only flag use that still has an amount, so every earlier flag stands.
  all = misreads.check(all, supply.daily_max)
  all = drops.check(all)

  prove gaps.are_read_from_usable(all)
  prove every day: time.DayNumber {
    dates.billed_within(all, day) * 1000 <= supply.daily_max.units
  }

  join_at_replacements(all)
}

// Returns the gaps of all the supply's meters, before any check.
fn settle_meters(supply: Supply) -> List<Gap> {
  // Each meter's gaps are here once, and nothing else is, such as the jump to a new meter.
  claim result == supply.meters.flat_map(meter => gaps.settle(meter, supply.daily_max))
  claim follow_on(result)
  claim gaps.are_read_from_usable(result)

  var all = List<Gap>()
  for at, meter in supply.meters {
    invariant at == supply.meters.size or all.is_empty() or all[all.size - 1].end.kind == :closing

    all.append(gaps.settle(meter, supply.daily_max))
  }

  all
}

// A gap that ends at a closing reading shares its period with the gap after it.
fn join_at_replacements(all: [Gap]) -> List<Period> {
  claim result.flat_map(period => period.gaps) == all
  claim end_at_readings(result)
  claim if follow_on(all) {
    every at in 1..result.size { result[at].start() == result[at - 1].end() }
  }

  var periods = List<Period>(), start = 0
  for at, gap in all {
    invariant periods.flat_map(period => period.gaps) == all[..start]

    if gap.end.kind == :closing and at < all.size - 1 { continue }
    periods.push(Period { gaps: all[start..at + 1] })
    start = at + 1
  }

  periods
}

pub fn Period.start(self) -> Reading { @gaps[0].start }

pub fn Period.end(self) -> Reading { @gaps[@gaps.size - 1].end }

pub fn Period.used(self) -> i128? {
  claim (result is none) == @gaps.any(gap => gap.used() is none)
  claim if result is some(total) { total == gaps.billed(@gaps) }

  var total: i128 = 0
  for gap in @gaps { total += try gap.used() }
  total
}

pub fn Period.status(self) -> Status {
  claim (result == :review) == (@used() is none)

  // An amount is provisional just when some meter's part lacks an actual reading on one side.
  claim (result is :actual | :estimated | :corrected)
    == every gap in @gaps { gap.used() is not none and gap.stretch.is_between_actuals() }

  // A share by days is never passed off as what the dials showed.
  claim if result is :actual | :estimated {
    every gap in @gaps { gap.outcome is :as_read(_) }
  }

  claim if result == :corrected {
    any gap in @gaps { gap.outcome is :by_days(_) }
  }

  claim if result is :actual | :estimated {
    (result == :actual) == (@start().kind != :estimated and @end().kind != :estimated)
  }

  if @gaps.any(gap => gap.outcome is :flagged(_)) { return :review }
  if @gaps.any(gap => not gap.stretch.start.is_actual() or not gap.stretch.end.is_actual()) {
    return :provisional
  }

  if @gaps.any(gap => gap.outcome is :by_days(_)) { return :corrected }
  if @start().is_estimate() or @end().is_estimate() { :estimated } else { :actual }
}

// Says whether periods go on past closing readings, and no others. The last may end at one.
spec fn end_at_readings(periods: [Period]) -> Bool {
  (every period in periods {
    every at in 0..period.gaps.size - 1 { period.gaps[at].end.kind == :closing }
  }) and every at in 0..periods.size - 1 { periods[at].end().kind != :closing }
}

// Says whether each gap starts where the one before it ended, unless the meter was replaced there.
spec fn follow_on(all: [Gap]) -> Bool {
  every at in 1..all.size {
    all[at - 1].end.kind == :closing or all[at - 1].end == all[at].start
  }
}

// Returns how many gaps come before those of the meter at `which`.
spec fn gaps_before(supply: Supply, which: Int) -> Int {
  require 0 <= which <= supply.meters.size

  supply.meters[..which].flat_map(meter => gaps.settle(meter, supply.daily_max)).size
}
