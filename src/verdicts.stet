// Decides how much was used between two readings of one meter, or why that can't be known.
import time { DayNumber }
import ./meters { DailyMax, Reading, Turn, Units, advance, counted, plausible_use }

// Why there's no amount.
pub type Doubt =
  | nothing_fits            // Even the least advance of the dials is more than is plausible.
  | several_fit             // The least advance is plausible, and so is a whole turn more.
  | overestimate            // The start is an estimate that ran too high, by an unknown amount.
  | rollover_or_error       // The dials went forward, or else an estimate at one end is wrong.
  | rollover_or_slip        // The dials went most of a turn, or a reading or its date is wrong.
  | given_twice(DayNumber)  // That date's rows repeat, so they may count use twice, or a jump.
  | too_much_in_a_day       // The date's readings together show more use than is plausible.
  | start_misread           // The reading before contradicts the start, which may add to the use.
  | end_misread             // The reading after contradicts the end, which may add to the use.
  | no_usable_reading       // On one side, the meter has only discarded readings.

pub type Verdict = used(Units) | flagged(Doubt)

// Says whether this much use is plausible, and would leave the dials showing the end reading.
pub spec fn explains(
  used: Int,
  turn: Int,
  daily_max: DailyMax,
  start: Reading,
  end: Reading,
) -> Bool {
  used >= 0
    and used * 1000 <= daily_max.units * max(end.day - start.day, 1)
    and (start.value + used) % turn == end.value
}

// An estimate is only passed as `start` or `end` if the meter has no actual reading beyond it.
pub fn judge(turn: Turn, daily_max: DailyMax, start: Reading, end: Reading) -> Verdict {
  require start.value < turn, end.value < turn

  // An amount is the only explanation.
  claim if result is :used(used) {
    explains(used, turn, daily_max, start, end) and every other: Int {
      if explains(other, turn, daily_max, start, end) { other == used }
    }
  }

  // Two actual readings are flagged only if nothing explains them, or two amounts do.
  claim if result is :flagged(_) and start.kind != :estimated and end.kind != :estimated {
    every used: Int {
      if explains(used, turn, daily_max, start, end) {
        explains(used + turn, turn, daily_max, start, end)
          or explains(used - turn, turn, daily_max, start, end)
      }
    }
  }

  // A drop from an estimate is never taken for a rollover.
  claim if start.kind == :estimated and end.value < start.value { result is :flagged(_) }

  // Nobody is billed for most of a turn on the word of an estimate.
  claim if result is :used(used) and (start.kind == :estimated or end.kind == :estimated) {
    2 * used <= turn
  }

  // Otherwise a sole explanation is given, even if it rests on an estimate.
  claim every used: Int {
    if explains(used, turn, daily_max, start, end)
        and 2 * used <= turn
        and not explains(used + turn, turn, daily_max, start, end)
        and (start.kind != :estimated or start.value <= end.value) {
      result is :used(_)
    }
  }

  // The reason that's given is true.
  claim if result is :flagged(:nothing_fits | :overestimate) {
    every used: Int { not explains(used, turn, daily_max, start, end) }
  }

  // It takes an actual reading to show that an estimate was wrong.
  claim if result is :flagged(:overestimate) {
    start.kind == :estimated and end.kind != :estimated and end.value < start.value
  }

  claim if result is :flagged(:several_fit) {
    explains(counted(turn, start, end), turn, daily_max, start, end)
      and explains(counted(turn, start, end) + turn, turn, daily_max, start, end)
  }

  // These are left to the checks that see more than two readings, or come after those.
  claim result is not :flagged(
    :rollover_or_slip
      | :given_twice(_)
      | :too_much_in_a_day
      | :start_misread
      | :end_misread
      | :no_usable_reading
  )

  least = advance(turn, start.value, end.value)
  most = plausible_use(daily_max, start, end)
  if start.is_estimate() and end.value < start.value {
    if least <= most { return :flagged(:rollover_or_error) }
    return :flagged(if end.is_estimate() { :nothing_fits } else { :overestimate })
  }

  if least > most { return :flagged(:nothing_fits) }
  if least + turn <= most { return :flagged(:several_fit) }

  // More than half a turn forward looks the same as a shorter step back from a wrong estimate.
  if (start.is_estimate() or end.is_estimate()) and 2 * least > turn {
    return :flagged(:rollover_or_error)
  }

  :used(least)
}
