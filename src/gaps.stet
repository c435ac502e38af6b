// Works out the use in each gap between neighboring readings of one physical meter.
import time
import ./estimates { running_total }
import ./meters {
  Confirmation, DailyMax, Dials, Meter, Reading, Turn, Units, advance, counted, full_turn,
  is_plausible,
}
import ./verdicts { Doubt, Verdict, judge }

// The readings from one actual reading to the next, which are settled together. At either end of a
// meter's history, the outermost estimate stands in for the actual reading that's missing. Any
// discarded readings beyond the outermost usable one make a stretch of their own.
pub data Stretch {
  dials: Dials,
  start: Reading,
  end: Reading,
  has_discard: Bool,
  confirmed: Confirmation?,
} where start.value < full_turn(dials), end.value < full_turn(dials)

pub fn Stretch.is_between_actuals(self) -> Bool { @start.is_actual() and @end.is_actual() }

pub fn Stretch.is_between_copies(self) -> Bool {
  @start.is_actual_row() and @end.is_copy_of(@start)
}

pub fn Stretch.least_use(self) -> Units {
  claim result == counted(full_turn(@dials), @start, @end)

  advance(full_turn(@dials), @start.value, @end.value)
}

// Returns the use in the whole turns that a confirmed total has beyond the dials' advance.
pub fn Stretch.extra_use(self) -> Int {
  claim if @confirmed is none { result == 0 }

  confirmation = @confirmed else return 0
  confirmation.total - @least_use()
}

// Returns the date of a stretch that runs between two actual readings of one date.
pub fn Stretch.only_day(self) -> time.DayNumber? {
  claim (result is not none) == (@is_between_actuals() and @start.day == @end.day)
  claim if result is some(day) { day == @start.day }

  if not @start.is_actual() or not @end.is_actual() or @start.day != @end.day { return none }
  @start.day
}

fn verdict_on(meter: Meter, daily_max: DailyMax, start: Reading, end: Reading) -> Verdict {
  require start.value < full_turn(meter.dials), end.value < full_turn(meter.dials)

  // Only confirmed use is exempt from being judged.
  claim match meter.confirmed.get((start, end)) {
    some(confirmation) => result == :used(confirmation.total)
    none if start.kind == :discarded or end.kind == :discarded => result is :flagged(_)
    none => result == judge(full_turn(meter.dials), daily_max, start, end)
  }

  if meter.confirmation(start, end) is some(confirmation) { return :used(confirmation.total) }
  if not start.is_usable() or not end.is_usable() { return :flagged(:no_usable_reading) }
  judge(full_turn(meter.dials), daily_max, start, end)
}

pub type Outcome =
  | as_read(Units)  // the advance of the dials between the gap's own readings
  | by_days(Units)  // a share of the stretch's use, since the readings inside it don't divide it
  | flagged(Doubt)

pub data Gap { start: Reading, end: Reading, stretch: Stretch, outcome: Outcome }

fn Outcome.used(self) -> Units? {
  match self {
    :as_read(used) | :by_days(used) => used
    :flagged(_) => none
  }
}

pub fn Gap.used(self) -> Units? { @outcome.used() }

pub spec fn billed(gaps: [Gap]) -> Int { gaps.sum(gap => gap.used() else 0) }

spec fn is_fair(amount: Int, daily_max: DailyMax, start: Reading, end: Reading) -> Bool {
  (end.value < start.value or amount <= end.value - start.value)
    and amount * 1000 <= daily_max.units * max(end.day - start.day, 1)
}

spec fn is_within_limit(
  outcome: Outcome,
  daily_max: DailyMax,
  start: Reading,
  end: Reading,
) -> Bool {
  match outcome {
    :as_read(used) => is_plausible(used, daily_max, start, end)
    :by_days(share) => is_plausible(share - 1, daily_max, start, end)
    :flagged(_) => true
  }
}

// Says whether no amount is read off the dials from a discarded reading.
pub spec fn are_read_from_usable(gaps: [Gap]) -> Bool {
  every gap in gaps {
    gap.outcome is not :as_read(_) or gap.start.kind != :discarded
  }
}

// Says whether `gaps` have between them just what was judged for their stretch.
spec fn agree_with(gaps: [Gap], verdict: Verdict) -> Bool {
  match verdict {
    :used(total) => gaps.all(gap => gap.used() is not none) and billed(gaps) == total
    :flagged(_) => gaps.all(gap => gap.used() is none)
  }
}

// Says whether the gap after the reading at `at` has its own part of `total`: what the dials
// counted if the estimates fit, all of it if there's no other gap, or else its share by days.
spec fn is_own_share(
  outcome: Outcome,
  at: Int,
  turn: Turn,
  daily_max: DailyMax,
  readings: [Reading],
  total: Int,
) -> Bool {
  require 0 <= at < readings.size - 1

  if estimates.fit(turn, daily_max, readings, total) {
    outcome is :as_read(used) and used == counted(turn, readings[at], readings[at + 1])
  } else if readings.size == 2 {
    outcome is :as_read(used) and used == total
  } else {
    outcome is :by_days(share)
      and share == running_total(readings, at + 1, total) - running_total(readings, at, total)
  }
}

spec fn are_divided(gaps: [Gap], turn: Turn, daily_max: DailyMax, readings: [Reading]) -> Bool {
  gaps.size == readings.size - 1 and every at, gap in gaps {
    gap.used() is none or is_own_share(gap.outcome, at, turn, daily_max, readings, billed(gaps))
  }
}

// Says whether the reading at `at` is actual, the meter's outermost, or its outermost usable one.
pub spec fn is_bound(readings: [Reading], at: Int) -> Bool {
  require 0 <= at < readings.size

  readings[at].is_actual()
    or at == 0
    or at == readings.size - 1
    or readings.find_where(reading => reading.is_usable()) == at
    or readings.find_last_where(reading => reading.is_usable()) == at
}

// Says whether these are two successive bounds. Any two consecutive actual readings are.
pub spec fn bound_a_stretch(readings: [Reading], first: Int, last: Int) -> Bool {
  0 <= first < last < readings.size
    and is_bound(readings, first)
    and is_bound(readings, last)
    and every at in first + 1..last { not is_bound(readings, at) }
}

// Says whether this is the meter's stretch between these readings.
pub spec fn Stretch.runs(self, meter: Meter, start: Reading, end: Reading) -> Bool {
  @dials == meter.dials
    and @start == start
    and @end == end
    and @confirmed == meter.confirmation(start, end)
}

fn share_out(turn: Turn, daily_max: DailyMax, readings: [Reading], total: Units) -> List<Outcome> {
  require readings.size >= 2, meters.is_in_date_order(readings)
  require every reading in readings { reading.value < turn }

  claim result.size == readings.size - 1
  claim result.sum(outcome => outcome.used() else 0) == total
  claim every at, outcome in result { is_own_share(outcome, at, turn, daily_max, readings, total) }
  claim if is_plausible(total, daily_max, readings[0], readings[readings.size - 1]) {
    every at, outcome in result {
      is_within_limit(outcome, daily_max, readings[at], readings[at + 1])
    }
  }

  match estimates.shares_as_read(turn, daily_max, readings, total) {
    some(shares) => shares.map(share => Outcome.as_read(share))
    none if readings.size == 2 => [:as_read(total)]  // Only a confirmed total gets here.
    none => estimates.shares_by_days(readings, total).map(share => Outcome.by_days(share))
  }
}

fn settle_stretch(meter: Meter, daily_max: DailyMax, readings: [Reading]) -> List<Gap> {
  require readings.size >= 2, meters.is_in_date_order(readings)
  require every reading in readings { reading.value < full_turn(meter.dials) }

  claim result.size == readings.size - 1
  claim every at, gap in result { gap.start == readings[at] and gap.end == readings[at + 1] }
  claim every gap in result {
    gap.stretch.runs(meter, readings[0], readings[readings.size - 1])
  }

  claim agree_with(result, verdict_on(meter, daily_max, readings[0], readings[readings.size - 1]))
  claim are_divided(result, full_turn(meter.dials), daily_max, readings)
  claim meter.confirmation(readings[0], readings[readings.size - 1]) is not none
    or is_fair(billed(result), daily_max, readings[0], readings[readings.size - 1])
  claim every gap in result {
    gap.stretch.confirmed is not none or is_within_limit(gap.outcome, daily_max, gap.start, gap.end)
  }

  claim are_read_from_usable(result)

  turn = full_turn(meter.dials)
  stretch = Stretch {
    dials: meter.dials,
    start: readings[0],
    end: readings[readings.size - 1],
    has_discard: readings.any(reading => not reading.is_usable()),
    confirmed: meter.confirmation(readings[0], readings[readings.size - 1]),
  }

  outcomes: List<Outcome> = match verdict_on(meter, daily_max, stretch.start, stretch.end) {
    :flagged(doubt) => List.filled(readings.size - 1, Outcome.flagged(doubt))
    :used(total) => share_out(turn, daily_max, readings, total)
  }

  var gaps = List<Gap>()
  for at, outcome in outcomes {
    gaps.push(Gap { start: readings[at], end: readings[at + 1], stretch, outcome })
  }

  // This spares the prover a long search.
  prove gaps.map(gap => gap.outcome) == outcomes
  gaps
}

pub fn settle(meter: Meter, daily_max: DailyMax) -> List<Gap> {
  // Each pair of neighboring readings gets one gap.
  claim result.size == max(meter.readings.size - 1, 0)
  claim every at, gap in result {
    gap.start == meter.readings[at] and gap.end == meter.readings[at + 1]
  }

  // A stretch's two ends alone decide its total, and whether it's flagged.
  claim every first in 0..meter.readings.size {
    every last in 0..meter.readings.size {
      if bound_a_stretch(meter.readings, first, last) {
        agree_with(
          result[first..last],
          verdict_on(meter, daily_max, meter.readings[first], meter.readings[last]),
        )
      }
    }
  }

  // If the two ends show no drop, nobody pays for more than their difference. Whatever they
  // show, nobody pays for more than the daily maximum allows. Only confirmed use is exempt.
  claim every first in 0..meter.readings.size {
    every last in 0..meter.readings.size {
      if bound_a_stretch(meter.readings, first, last) and not meter.is_confirmed(first, last) {
        is_fair(billed(result[first..last]), daily_max, meter.readings[first], meter.readings[last])
      }
    }
  }

  // Each gap has its own part of that total, and not just one that adds up.
  claim every first in 0..meter.readings.size {
    every last in 0..meter.readings.size {
      if bound_a_stretch(meter.readings, first, last) {
        are_divided(
          result[first..last],
          full_turn(meter.dials),
          daily_max,
          meter.readings[first..last + 1],
        )
      }
    }
  }

  // Each gap names the readings that it rests on, which its status and its working are taken from.
  claim every first in 0..meter.readings.size {
    every last in 0..meter.readings.size {
      if bound_a_stretch(meter.readings, first, last) {
        every at in first..last {
          result[at].stretch.runs(meter, meter.readings[first], meter.readings[last])
        }
      }
    }
  }

  // No gap is billed more than its own days allow, apart from one unit when a share is rounded.
  claim every gap in result {
    gap.stretch.confirmed is not none or is_within_limit(gap.outcome, daily_max, gap.start, gap.end)
  }

  claim are_read_from_usable(result)

  readings = meter.readings
  first_usable = readings.find_where(reading => reading.is_usable())
  last_usable = readings.find_last_where(reading => reading.is_usable())
  var gaps = List<Gap>(), start = 0
  for at in 1..readings.size {
    // Everything up to `start` is settled, and no bound has been passed since.
    invariant gaps.size == start and start < at
    invariant start == 0 or is_bound(readings, start)
    invariant every between in start + 1..at { not is_bound(readings, between) }

    is_outermost = at == readings.size - 1 or first_usable == at or last_usable == at
    if not readings[at].is_actual() and not is_outermost { continue }
    gaps.append(settle_stretch(meter, daily_max, readings[start..at + 1]))
    start = at
  }

  gaps
}

// Two readings that would bound a stretch if the discarded ones weren't there still do. So they
// alone decide its total, and whether it's flagged.
pub proof fn discards_move_no_bound(readings: [Reading], first: Int, last: Int) {
  require 0 <= first < last < readings.size, readings[first].is_usable(), readings[last].is_usable()
  require readings[first].is_actual() or every at in 0..first { readings[at].kind == :discarded }
  require readings[last].is_actual()
    or every at in last + 1..readings.size { readings[at].kind == :discarded }
  require every at in first + 1..last { readings[at].kind is :estimated | :discarded }

  claim bound_a_stretch(readings, first, last)
}

// Rule 1 where a history begins or ends with an estimate: a drop from the first estimate is never
// billed, and nor is more than half a turn.
pub proof fn an_outermost_estimate_is_doubted(
  meter: Meter,
  daily_max: DailyMax,
  first: Int,
  last: Int,
) {
  require bound_a_stretch(meter.readings, first, last)

  spec start = meter.readings[first]
  spec end = meter.readings[last]
  spec gaps = settle(meter, daily_max)[first..last]
  claim if start.kind == :estimated and end.value < start.value {
    gaps.all(gap => gap.used() is none)
  }

  claim if start.kind == :estimated or end.kind == :estimated {
    2 * billed(gaps) <= full_turn(meter.dials)
  }
}

// Rule 1 from the customer's side. Suppose that they really used `really_used` in a stretch, and
// that the readings at its ends were too high by these amounts. An overestimate at the start, of
// less than half a turn, never adds to their bill, and one at the end adds no more than itself.
pub proof fn an_overestimate_costs_no_turn(
  meter: Meter,
  daily_max: DailyMax,
  first: Int,
  last: Int,
  really_used: Int,
  start_excess: Units,
  end_excess: Units,
) {
  require bound_a_stretch(meter.readings, first, last)

  spec start = meter.readings[first]
  spec end = meter.readings[last]
  spec turn = full_turn(meter.dials)

  require really_used >= 0, not meter.is_confirmed(first, last)
  require start.kind == :estimated or start_excess == 0, 2 * start_excess < turn
  require (start.value - start_excess + really_used + end_excess).floor_mod(turn) == end.value

  claim billed(settle(meter, daily_max)[first..last]) <= really_used + end_excess
}
