// Says in words how a period's use was worked out, or why it couldn't be.
import time
import ./billing { million }
import ./decisions { Decision, Record }
import ./estimates
import ./gaps { Gap, Stretch }
import ./meters {
  DailyMax, Dials, Line, Meter, Multiplier, Reading, Supply, Units, advance, counted, full_turn,
  plausible_use,
}
import ./periods { Period }
import ./verdicts { Doubt }

fn arithmetic(dials: Dials, start: Reading, end: Reading, used: Int) -> Text {
  (from, to) = (start.value.zero_pad(dials), end.value.zero_pad(dials))
  extra = used - advance(full_turn(dials), start.value, end.value)
  turns = if extra > 0 { " + {extra}" } else { "" }
  if end.value >= start.value { return "{to} - {from}{turns} = {used}" }
  "{full_turn(dials)} - {from} + {to}{turns} = {used} (rollover)"
}

fn stretch_arithmetic(stretch: Stretch) -> Text {
  arithmetic(stretch.dials, stretch.start, stretch.end, stretch.least_use() + stretch.extra_use())
}

// Returns none unless the reading is an estimate inside the stretch that was off.
fn estimate_error(stretch: Stretch, reading: Reading) -> Text? {
  if reading == stretch.start or reading == stretch.end { return none }
  error = estimates.overshoot(full_turn(stretch.dials), stretch.start, reading, stretch.end)
  if error == 0 { return none }
  direction = if error > 0 { "high" } else { "low" }
  "estimate {reading.value.zero_pad(stretch.dials)} ran {error.abs()} too {direction}"
}

fn correction(gap: Gap, share: Int) -> Text {
  stretch = gap.stretch

  // It takes an actual reading on both sides to show which estimate was off.
  var parts: List<Text> = if stretch.has_discard or stretch.extra_use() > 0 {
    []
  } else if stretch.is_between_actuals() {
    [gap.start, gap.end].filter_map(reading => estimate_error(stretch, reading))
  } else {
    ["the estimates don't fit"]
  }

  days = "{gap.end.day - gap.start.day} of {stretch.end.day - stretch.start.day} days"
  parts.push("{share} is the share for {days} of {stretch_arithmetic(stretch)}")
  parts.join("; ")
}

fn reason_for_review(doubt: Doubt, stretch: Stretch, daily_max: DailyMax) -> Text {
  Stretch { dials, start, end, .. } = stretch
  least = stretch_arithmetic(stretch)
  days = (end.day - start.day).with_noun("day", "days")
  most = plausible_use(daily_max, start, end)
  limit = "at most {most} is plausible in {days}"
  match doubt {
    :nothing_fits =>
      "nothing fits: {least}, but {limit}; look for a misread or an unrecorded replacement"
    :several_fit => {
      next = stretch.least_use() + full_turn(dials)
      "several fit: {least}, or {next} with one more rollover; {limit}"
    }
    :overestimate => "estimate {start.value.zero_pad(dials)} ran too high, by an unknown amount"
    :rollover_or_error => "several fit: {least}, or an estimate is wrong"
    :rollover_or_slip => "several fit: {least}, or a reading or its date is wrong"
    :given_twice(day) =>
      "rows of {time.Date.from_day_number(day)} seem to be given twice, and show {least}"
    :too_much_in_a_day =>
      "nothing fits: {least}, but in all, {start.date()} has more than the {most} that's plausible"
    :start_misread | :end_misread => {
      shared = if doubt == :start_misread { start } else { end }
      "several fit: {least}, or {shared.value.zero_pad(dials)} on {shared.date()} is a misread"
    }
    :no_usable_reading => "no usable reading"
  }
}

fn describe_gap(gap: Gap, daily_max: DailyMax) -> Text {
  var text = match gap.outcome {
    :as_read(used) => arithmetic(gap.stretch.dials, gap.start, gap.end, used)
    :by_days(share) => correction(gap, share)
    :flagged(doubt) => reason_for_review(doubt, gap.stretch, daily_max)
  }

  if gap.outcome == :flagged(:no_usable_reading) { return text }
  if gap.stretch.start.is_estimate() { text.add("; no earlier actual reading") }
  if gap.stretch.end.is_estimate() { text.add("; no later actual reading") }
  text
}

fn multiplication(used: i128, multiplier: Multiplier, billed: i128) -> Text {
  product = billing.millionths(used, multiplier)
  (whole, fraction) = (product / million, Int(product % million))
  exact = "{whole}.{fraction.zero_pad(6)}".without_trailing_zeros()
  step = "{used} x {multiplier.text().without_trailing_zeros()} = {exact}"
  if fraction == 0 { step } else { "{step}, billed as {billed}" }
}

fn note(decision: Decision) -> Text {
  match decision.action {
    :revise(:amend(value)) => "{decision.target.words()} amended to {value}"
    :revise(:estimate(value)) => "{decision.target.words()} estimated as {value}"
    :revise(:discard) => "{decision.target.words()} discarded"
    :confirm(total) => "{total} confirmed up to {decision.target.date()}"
  }
}

// Returns the lines of the decisions that a period rests on, once each and in order.
fn decisions_behind(period: Period) -> List<Line> {
  var lines = List<Line>()
  for gap in period.gaps {
    if gap.start.is_revised() { lines.push(gap.start.revised_on) }
    if gap.end.is_revised() { lines.push(gap.end.revised_on) }
    if gap.stretch.confirmed is some(confirmation) { lines.push(confirmation.line) }
  }

  lines.sort()
  lines.dedup()
  lines
}

pub fn describe(supply: Supply, period: Period, billed: i128?, record: Record) -> Text {
  var parts = List<Text>()
  if period.start().kind == :opening { parts.push("meter replaced on {period.start().date()}") }
  for gap in period.gaps {
    parts.push(describe_gap(gap, supply.daily_max))
    if gap.end.kind == :closing { parts.push("meter replaced on {gap.end.date()}") }
  }

  if supply.multiplier != 1 and (period.used(), billed) is (some(used), some(amount)) {
    parts.push(multiplication(used, supply.multiplier, amount))
  }

  for line in decisions_behind(period) { parts.push(note(record.at(line))) }

  parts.join("; ")
}

// The numbers that a working is written from agree with what's billed: a subtraction comes to its
// gap's amount, and the total that a share is of is what its stretch is billed.
pub proof fn the_working_agrees_with_the_bill(
  meter: Meter,
  daily_max: DailyMax,
  first: Int,
  last: Int,
  at: Int,
) {
  require gaps.bound_a_stretch(meter.readings, first, last), first <= at < last

  spec settled = gaps.settle(meter, daily_max)
  spec gap = settled[at]
  claim if gap.outcome is :as_read(used) {
    used
      == counted(full_turn(gap.stretch.dials), gap.start, gap.end)
        + if last == first + 1 { gap.stretch.extra_use() } else { 0 }
  }

  claim if gap.outcome is :by_days(_) {
    counted(full_turn(gap.stretch.dials), gap.stretch.start, gap.stretch.end)
        + gap.stretch.extra_use()
      == gaps.billed(settled[first..last])
  }
}
