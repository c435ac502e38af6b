// Turns each period's use on the dials into the whole units that are billed.
import ./meters { Multiplier }
import ./periods { Period }

pub const million = 1_000_000

// Returns the exact product, in millionths of a billed unit.
pub fn millionths(used: i128, multiplier: Multiplier) -> i128 { used * multiplier.units }

// Returns the whole number that's nearest to the product, with a half rounded up.
fn nearest(used: i128, multiplier: Multiplier) -> i128 {
  (millionths(used, multiplier) + million / 2) / million
}

// Returns what each of a supply's periods is billed, or none if it's flagged. It rounds the running
// total since the last actual reading and not each product, since estimates would otherwise change
// the total. That runs on through a replacement, as one period would if there were no estimates.
pub fn amounts(all: [Period], multiplier: Multiplier) -> List<i128?> {
  var billed = List<i128?>(), so_far: i128 = 0
  for period in all {
    if period.start().is_actual() { so_far = 0 }
    if period.used() is some(used) {
      billed.push(nearest(so_far + used, multiplier) - nearest(so_far, multiplier))
      so_far += used
    } else {
      billed.push(none)
      so_far = 0
    }
  }

  billed
}
