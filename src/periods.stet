// Billing periods, which run from one reading of a supply to the next, across any replacements.
import ./gaps { Gap }
import ./meters { Reading, Supply }

// It has a gap for each physical meter that was in service during it.
pub data Period { gaps: List<Gap> } where gaps.size >= 1

pub type Status =
  | actual       // Both readings are actual.
  | estimated    // It begins or ends with an estimate that fits the actual readings around it.
  | corrected    // The estimates didn't fit, so it has a share of the use between actual readings.
  | provisional  // It rests on an estimate that lacks an actual reading on one side.
  | review       // It has no amount.

pub fn Period.start(self) -> Reading { @gaps[0].start }

pub fn Period.end(self) -> Reading { @gaps[@gaps.size - 1].end }

pub fn Period.used(self) -> i128? {
  claim (result is none) == @gaps.any(gap => gap.used() is none)
  claim if result is some(total) { total == gaps.billed(@gaps) }

  var total: i128 = 0
  for gap in @gaps { total += try gap.used() }
  total
}

pub fn Period.status(self) -> Status {
  claim (result == :review) == (@used() is none)

  if @gaps.any(gap => gap.outcome is :flagged(_)) { return :review }
  if @gaps.any(gap => gap.stretch.start.is_estimate() or gap.stretch.end.is_estimate()) {
    return :provisional
  }

  if @gaps.any(gap => gap.outcome is :by_days(_)) { return :corrected }
  if @start().is_estimate() or @end().is_estimate() { :estimated } else { :actual }
}

// A gap that ends at a closing reading shares its period with the gap after it.
fn join_at_replacements(all: [Gap]) -> List<Period> {
  claim result.flat_map(period => period.gaps) == all

  var periods = List<Period>(), start = 0
  for at, gap in all {
    invariant periods.flat_map(period => period.gaps) == all[..start]

    if gap.end.kind == :closing and at < all.size - 1 { continue }
    periods.push(Period { gaps: all[start..at + 1] })
    start = at + 1
  }

  periods
}

pub fn periods_of(supply: Supply) -> List<Period> {
  // Each meter's gaps are billed once, and nothing else is, such as the jump to a new meter.
  claim result.flat_map(period => period.gaps)
    == supply.meters.flat_map(meter => gaps.settle(meter, supply.daily_max))

  join_at_replacements(supply.meters.flat_map(meter => gaps.settle(meter, supply.daily_max)))
}
