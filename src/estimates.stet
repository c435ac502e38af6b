// Shares a known total among the gaps that estimates cut it into. Estimates never change the total.
import time
import ./meters { DailyMax, Reading, Turn, Units, advance, counted, is_plausible, plausible_use }

// Returns what the dials count in each gap, if every reading is right.
spec fn counts(turn: Turn, readings: [Reading]) -> [Int] {
  range_list(1, readings.size).map(at => counted(turn, readings[at - 1], readings[at]))
}

// Says whether the dials could have shown every reading in turn, at a plausible rate, while they
// counted just `total`. Nobody knows what they showed at a discarded reading.
pub spec fn fit(turn: Turn, daily_max: DailyMax, readings: [Reading], total: Int) -> Bool {
  readings.all(reading => reading.kind != :discarded)
    and counts(turn, readings).sum() == total
    and every at, used in counts(turn, readings) {
      is_plausible(used, daily_max, readings[at], readings[at + 1])
    }
}

// Returns how much of `total` is billed up to the reading at `at`, when it's shared by days.
pub spec fn running_total(readings: [Reading], at: Int, total: Int) -> Int {
  require 0 <= at < readings.size

  days = readings[readings.size - 1].day - readings[0].day
  if at == 0 { return 0 }
  if days == 0 { total } else { total * (readings[at].day - readings[0].day) / days }
}

// Says whether `share` is less than one unit away from `days` in every `all_days` of `total`.
pub spec fn is_proportional(share: Int, total: Int, days: Int, all_days: Int) -> Bool {
  all_days == 0 or (share - 1) * all_days < total * days < (share + 1) * all_days
}

// Returns the use in each gap with the estimates taken as they are, or none if they don't fit: some
// gap's use would be unknown or implausible, or the dials would go further round than `total`.
pub fn shares_as_read(
  turn: Turn,
  daily_max: DailyMax,
  readings: [Reading],
  total: Units,
) -> List<Units>? {
  require readings.size >= 2, every reading in readings { reading.value < turn }

  claim if result is some(shares) { shares.size == readings.size - 1 and shares.sum() == total }
  claim (result is not none) == fit(turn, daily_max, readings, total)
  claim if result is some(shares) {
    every at, share in shares { share == counted(turn, readings[at], readings[at + 1]) }
  }

  if readings.any(reading => not reading.is_usable()) { return none }

  spec all = counts(turn, readings)
  prove every used in all { used >= 0 }
  var shares = List<Units>(), left = total
  for at in 1..readings.size {
    invariant left == total - all[..at - 1].sum()

    used = advance(turn, readings[at - 1].value, readings[at].value)
    if used > left or used > plausible_use(daily_max, readings[at - 1], readings[at]) {
      return none
    }

    shares.push(used)
    left -= used
  }

  if left == 0 { shares } else { none }
}

// Returns how much of `total` is used by `day` at an even rate, rounded down.
fn used_by(day: time.DayNumber, start: Reading, end: Reading, total: Units) -> Units {
  require start.day <= day <= end.day

  if day == end.day { return total }
  Units(i128(total) * (day - start.day) / (end.day - start.day))
}

// Returns the use in each gap in proportion to its days. It rounds the running total and not each
// share, so that no unit is lost.
pub fn shares_by_days(readings: [Reading], total: Units) -> List<Units> {
  require readings.size >= 2, meters.is_in_date_order(readings)

  claim result.size == readings.size - 1 and result.sum() == total
  claim every at, share in result {
    share == running_total(readings, at + 1, total) - running_total(readings, at, total)
  }

  // Rounding never moves a whole unit into a period or out of it.
  claim every at, share in result {
    is_proportional(
      share,
      total,
      readings[at + 1].day - readings[at].day,
      readings[readings.size - 1].day - readings[0].day,
    )
  }

  start = readings[0]
  end = readings[readings.size - 1]
  var shares = List<Units>(), before: Units = 0
  for at in 1..readings.size {
    so_far = used_by(readings[at].day, start, end, total)
    shares.push(so_far - before)
    before = so_far
  }

  shares
}

// Returns how far an estimate is above the reading that an even rate gives for its day. It's
// negative if the estimate was too low.
pub fn overshoot(turn: Turn, start: Reading, estimate: Reading, end: Reading) -> Int {
  require start.value < turn, estimate.value < turn, end.value < turn
  require start.day <= estimate.day <= end.day

  total = advance(turn, start.value, end.value)
  forward = advance(turn, start.value, estimate.value)
  backward = start.value - estimate.value

  // An estimate below the start has either rolled over or fallen short. The smaller error wins.
  has_fallen_short = 0 < backward < forward - total
  estimated_use = if has_fallen_short { -backward } else { forward }
  estimated_use - used_by(estimate.day, start, end, total)
}
