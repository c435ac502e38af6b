// Judges the actual readings of one date together. Each two neighbors may look right on their own,
// even though the date as a whole doesn't.
import time { DayNumber }
import ./gaps { Gap, Stretch }
import ./meters { CopyKey, Reading, Supply, plausible_use }

// Says whether the dials go from one reading to a different one twice, as they do from a closing to
// an opening reading when a replacement is given twice.
fn repeats_a_step(readings: [Reading]) -> Bool {
  var steps = Set<(CopyKey, CopyKey)>()
  for at in 1..readings.size {
    (from, to) = (readings[at - 1], readings[at])
    if from.value != to.value and not steps.add((from.copy_key(), to.copy_key())) { return true }
  }

  false
}

// Says whether a reading comes back after a different one. That leaves out closing and opening
// readings, since most new meters open at 0.
fn repeats_a_reading(readings: [Reading]) -> Bool {
  var earlier = Set<CopyKey>()
  for run in readings.chunks_by(reading => reading.value) {
    if run.any(reading => reading.is_actual_row() and earlier.has(reading.copy_key())) {
      return true
    }

    for reading in run { earlier.add(reading.copy_key()) }
  }

  false
}

// Returns the dates whose rows seem to be given twice.
fn repeated_days(supply: Supply) -> Set<DayNumber> {
  actuals = supply.meters.flat_map(meter => meter.readings.filter(reading => reading.is_actual()))
  var days = Set<DayNumber>()
  for readings in actuals.chunks_by(reading => reading.day) {
    if repeats_a_step(readings) or repeats_a_reading(readings) { days.add(readings[0].day) }
  }

  days
}

spec fn has_replacement(supply: Supply, day: DayNumber) -> Bool {
  any at in 1..supply.meters.size { supply.meters[at].readings[0].day == day }
}

fn with_replacement(days: Set<DayNumber>, supply: Supply) -> Set<DayNumber> {
  claim every day: DayNumber {
    result.has(day) == (days.has(day) and has_replacement(supply, day))
  }

  var replaced = Set<DayNumber>()
  for at in 1..supply.meters.size {
    day = supply.meters[at].readings[0].day
    if days.has(day) { replaced.add(day) }
  }

  replaced
}

// Says whether this is an actual row of a replacement's date whose rows seem to be given twice, so
// that nothing shows which meter it belongs to.
pub spec fn may_be_of_either_meter(reading: Reading, supply: Supply) -> Bool {
  reading.kind == :actual
    and repeated_days(supply).has(reading.day)
    and has_replacement(supply, reading.day)
}

pub spec fn may_be_a_jump(stretch: Stretch, supply: Supply) -> Bool {
  stretch.confirmed is none
    and stretch.start.kind != :discarded
    and stretch.end.kind != :discarded
    and (may_be_of_either_meter(stretch.start, supply)
      or may_be_of_either_meter(stretch.end, supply))
}

// Returns the earlier date of `days` on which unconfirmed use begins or ends at an actual row. Use
// that ends at a discarded reading is flagged already, and has no sum to show.
fn day_of_actual_end(stretch: Stretch, days: Set<DayNumber>) -> DayNumber? {
  Stretch { start, end, confirmed, .. } = stretch
  if confirmed is not none or not start.is_usable() or not end.is_usable() { return none }
  if start.is_actual_row() and days.has(start.day) { return start.day }
  if end.is_actual_row() and days.has(end.day) { end.day } else { none }
}

// Returns all that's billed between the actual readings of one date, on any of the meters.
pub spec fn billed_within(all: [Gap], day: DayNumber) -> Int {
  all.sum(gap => if gap.stretch.only_day() == day { gap.used() else 0 } else { 0 })
}

fn totals_by_day(all: [Gap]) -> Map<DayNumber, i128> {
  claim every day: DayNumber { (result.get(day) else 0) == billed_within(all, day) }

  var totals = Map<DayNumber, i128>()
  for at, gap in all {
    invariant every _, total in totals { 0 <= total <= at * 1_000_000_000_000_000_000 }

    day = gap.stretch.only_day() else continue
    totals.get_or_insert(day, 0) += gap.used() else 0
  }

  totals
}

spec fn is_doubtful(day: DayNumber, settled: [Gap], supply: Supply) -> Bool {
  repeated_days(supply).has(day) or billed_within(settled, day) * 1000 > supply.daily_max.units
}

// Says whether the gaps that are within a doubtful date, or may be the jump between two meters,
// have lost their amounts, and nothing else changed.
pub spec fn are_checked(checked: [Gap], settled: [Gap], supply: Supply) -> Bool {
  checked.size == settled.size and every at, gap in settled {
    if may_be_a_jump(gap.stretch, supply)
        or (gap.stretch.only_day() is some(day) and is_doubtful(day, settled, supply)) {
      checked[at].used() is none and checked[at] == Gap { ..gap, outcome: checked[at].outcome }
    } else {
      checked[at] == gap
    }
  }
}

// `settled` has the gaps of all the supply's meters.
pub fn check(settled: [Gap], supply: Supply) -> List<Gap> {
  claim are_checked(result, settled, supply)
  claim if gaps.are_read_from_usable(settled) { gaps.are_read_from_usable(result) }
  claim every day: DayNumber { billed_within(result, day) * 1000 <= supply.daily_max.units }

  repeated = repeated_days(supply)
  replaced = with_replacement(repeated, supply)
  totals = totals_by_day(settled)
  settled.map(gap => {
    if day_of_actual_end(gap.stretch, replaced) is some(day) {
      return Gap { ..gap, outcome: :flagged(:given_twice(day)) }
    }

    day = gap.stretch.only_day() else return gap
    if repeated.has(day) { return Gap { ..gap, outcome: :flagged(:given_twice(day)) } }
    total = totals.get(day) else 0
    most = plausible_use(supply.daily_max, gap.stretch.start, gap.stretch.end)
    if total > most { Gap { ..gap, outcome: :flagged(:too_much_in_a_day) } } else { gap }
  })
}
