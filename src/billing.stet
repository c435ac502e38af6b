// Turns each period's use on the dials into the whole units that are billed.
import ./meters { Multiplier, Supply }
import ./periods { Period }

pub const million = 1_000_000

// Returns the exact product, in millionths of a billed unit.
pub fn millionths(used: i128, multiplier: Multiplier) -> i128 { used * multiplier.units }

spec fn rounded(used: Int, multiplier: Multiplier) -> Int {
  // It's the whole number that's nearest to the product, with a half rounded up.
  claim -500_000 < result * 1_000_000 - used * multiplier.units <= 500_000

  (used * multiplier.units + 500_000).floor_div(1_000_000)
}

fn nearest(used: i128, multiplier: Multiplier) -> i128 {
  require used >= 0

  claim result == rounded(used, multiplier)

  (millionths(used, multiplier) + million / 2) / million
}

// Returns the use in these periods since the last one that starts at an actual reading or follows a
// flag.
spec fn running_use(done: [Period]) -> Int {
  claim result >= 0

  last = done.last() else return 0
  used = last.used() else return 0
  if last.start().is_actual() { used } else { running_use(done[..done.size - 1]) + used }
}

// Says whether `amount` is what the period at `at` adds to the rounded running total.
spec fn is_own_amount(amount: i128?, all: [Period], at: Int, multiplier: Multiplier) -> Bool {
  require 0 <= at < all.size

  used = all[at].used() else return amount is none
  total = running_use(all[..at + 1])
  amount is some(billed)
    and billed == rounded(total, multiplier) - rounded(total - used, multiplier)
}

// Returns what each of a supply's periods is billed, or none if it's flagged. It rounds the running
// total since the last actual reading and not each product, since estimates would otherwise change
// the total. That runs on through a replacement, as one period would if there were no estimates.
pub fn amounts(all: [Period], multiplier: Multiplier) -> List<i128?> {
  claim result.size == all.size
  claim every at, amount in result { is_own_amount(amount, all, at, multiplier) }

  var billed = List<i128?>(), so_far: i128 = 0
  for at, period in all {
    invariant billed.size == at and so_far == running_use(all[..at])

    if period.start().is_actual() { so_far = 0 }
    if period.used() is some(used) {
      billed.push(nearest(so_far + used, multiplier) - nearest(so_far, multiplier))
      so_far += used
    } else {
      billed.push(none)
      so_far = 0
    }
  }

  billed
}

// A period is billed just when it has a use, and less than one unit from the exact product.
pub proof fn an_amount_is_near_its_product(all: [Period], multiplier: Multiplier, at: Int) {
  require 0 <= at < all.size

  spec amount = amounts(all, multiplier)[at]
  claim (amount is none) == (all[at].used() is none)
  claim if amount is some(billed) and all[at].used() is some(used) {
    billed >= 0
      and (billed - 1) * 1_000_000 < used * multiplier.units < (billed + 1) * 1_000_000
      and (multiplier != 1 or billed == used)
  }
}

pub proof fn an_actual_period_gets_the_nearest(supply: Supply, at: Int) {
  spec all = periods.periods_of(supply)

  require 0 <= at < all.size, all[at].status() == :actual

  claim amounts(all, supply.multiplier)[at] is some(billed)
    and all[at].used() is some(used)
    and billed == rounded(used, supply.multiplier)
}

// Rule 2 after the multiplier: the use since an actual reading is rounded once, as a whole, however
// estimates and discarded readings divide it.
pub proof fn a_total_is_rounded_once(all: [Period], multiplier: Multiplier, first: Int, last: Int) {
  require 0 <= first < last <= all.size, all[first].start().is_actual()
  require every at in first + 1..last { not all[at].start().is_actual() }
  require every at in first..last { all[at].used() is not none }

  spec total = all[first..last].sum(period => period.used() else 0)
  claim running_use(all[..last]) == total
  claim amounts(all, multiplier)[first..last].sum(amount => amount else 0)
    == rounded(total, multiplier)

  if first < last - 1 { a_total_is_rounded_once(all, multiplier, first, last - 1) }
}

// Rule 12: the periods are the same at any multiplier, with their flags and all that decides a
// status.
pub proof fn a_multiplier_changes_no_period(supply: Supply, multiplier: Multiplier) {
  claim periods.periods_of(Supply { ..supply, multiplier }) == periods.periods_of(supply)
}
