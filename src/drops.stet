// Flags a drop between actual readings that would be billed as most of a turn of the dials. A small
// slip in a reading, or a mistyped date, looks just the same.
import ./gaps { Gap, Stretch }
import ./meters { full_turn }

pub fn is_large_rollover(stretch: Stretch) -> Bool {
  stretch.is_between_actuals()
    and stretch.confirmed is none
    and stretch.end.value < stretch.start.value
    and 2 * stretch.least_use() > full_turn(stretch.dials)
}

// Says whether the gaps of such drops have lost their amounts, and nothing else changed.
pub spec fn are_checked(checked: [Gap], all: [Gap]) -> Bool {
  checked.size == all.size and every at, gap in all {
    if gap.used() is not none and is_large_rollover(gap.stretch) {
      checked[at] == Gap { ..gap, outcome: :flagged(:rollover_or_slip) }
    } else {
      checked[at] == gap
    }
  }
}

pub fn check(take all: List<Gap>) -> List<Gap> {
  claim are_checked(result, old all)

  for edit gap in all {
    if gap.used() is not none and is_large_rollover(gap.stretch) {
      gap.outcome = :flagged(:rollover_or_slip)
    }
  }

  all
}
