// Shares a known total among the gaps that estimates cut it into. Estimates never change the total.
import time
import ./meters { DailyMax, Reading, Turn, Units, advance, plausible_use }

// Returns the use in each gap with the estimates taken as they are, or none if they don't fit: some
// gap's use would be implausible, or the dials would go further round than `total`.
pub fn shares_as_read(
  turn: Turn,
  daily_max: DailyMax,
  readings: [Reading],
  total: Units,
) -> List<Units>? {
  require readings.size >= 2, every reading in readings { reading.value < turn }

  claim if result is some(shares) { shares.size == readings.size - 1 and shares.sum() == total }

  var shares = List<Units>(), left = total
  for at in 1..readings.size {
    used = advance(turn, readings[at - 1].value, readings[at].value)
    if used > left or used > plausible_use(daily_max, readings[at - 1], readings[at]) {
      return none
    }

    shares.push(used)
    left -= used
  }

  if left == 0 { shares } else { none }
}

// Returns how much of `total` is used by `day` at an even rate, rounded down.
fn used_by(day: time.DayNumber, start: Reading, end: Reading, total: Units) -> Units {
  require start.day <= day <= end.day

  if day == end.day { return total }
  Units(i128(total) * (day - start.day) / (end.day - start.day))
}

// Returns the use in each gap in proportion to its days. It rounds the running total and not each
// share, so that no unit is lost.
pub fn shares_by_days(readings: [Reading], total: Units) -> List<Units> {
  require readings.size >= 2, meters.is_in_date_order(readings)

  claim result.size == readings.size - 1 and result.sum() == total

  start = readings[0]
  end = readings[readings.size - 1]
  var shares = List<Units>(), before: Units = 0
  for at in 1..readings.size {
    so_far = used_by(readings[at].day, start, end, total)
    shares.push(so_far - before)
    before = so_far
  }

  shares
}

// Returns how far an estimate is above the reading that an even rate gives for its day. It's
// negative if the estimate was too low.
pub fn overshoot(turn: Turn, start: Reading, estimate: Reading, end: Reading) -> Int {
  require start.value < turn, estimate.value < turn, end.value < turn
  require start.day <= estimate.day <= end.day

  total = advance(turn, start.value, end.value)
  forward = advance(turn, start.value, estimate.value)
  backward = start.value - estimate.value

  // An estimate below the start has either rolled over or fallen short. The smaller error wins.
  has_fallen_short = 0 < backward < forward - total
  estimated_use = if has_fallen_short { -backward } else { forward }
  estimated_use - used_by(estimate.day, start, end, total)
}
