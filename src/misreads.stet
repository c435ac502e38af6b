// Flags the use beside two actual readings that contradict each other. Either of them may be a
// misread, which would make the use on its other side too high.
import ./gaps { Gap, Stretch }
import ./meters { DailyMax, Reading, full_turn, plausible_use }

// Says whether no amount is plausible between two actual readings, whatever their flag says.
fn is_contradiction(stretch: Stretch, daily_max: DailyMax) -> Bool {
  stretch.is_between_actuals()
    and stretch.least_use() > plausible_use(daily_max, stretch.start, stretch.end)
}

// Says whether `own` lies between actual readings, and uses more than the dials advance from
// `start` to `end`.
fn exceeds_advance(own: Stretch, start: Reading, end: Reading) -> Bool {
  own.is_between_actuals()
    and own.least_use() > (end.value - start.value).floor_mod(full_turn(own.dials))
}

// Stretches of different meters share no reading, since one closes and the other opens.
fn may_start_at_misread(own: Stretch, before: Stretch?, daily_max: DailyMax) -> Bool {
  before is some(other)
    and other.end == own.start
    and is_contradiction(other, daily_max)
    and exceeds_advance(own, other.start, own.end)
}

fn may_end_at_misread(own: Stretch, after: Stretch?, daily_max: DailyMax) -> Bool {
  after is some(other)
    and other.start == own.end
    and is_contradiction(other, daily_max)
    and exceeds_advance(own, own.start, other.end)
}

spec fn stretch_before(all: [Gap], at: Int) -> Stretch? {
  require 0 <= at <= all.size

  all[..at].last_where(gap => gap.end.kind != :estimated)?.stretch
}

spec fn stretch_from(all: [Gap], at: Int) -> Stretch? {
  require 0 <= at <= all.size

  all[at..].first_where(gap => gap.start.kind != :estimated)?.stretch
}

// Says whether the gaps that a misread may add to have lost their amounts, and nothing else
// changed.
pub spec fn are_checked(checked: [Gap], all: [Gap], daily_max: DailyMax) -> Bool {
  checked.size == all.size and every at, gap in all {
    checked[at]
      == if gap.used() is none {
        gap
      } else if may_start_at_misread(gap.stretch, stretch_before(all, at), daily_max) {
        Gap { ..gap, outcome: :flagged(:start_misread) }
      } else if may_end_at_misread(gap.stretch, stretch_from(all, at + 1), daily_max) {
        Gap { ..gap, outcome: :flagged(:end_misread) }
      } else {
        gap
      }
  }
}

// `all` has the gaps of all a supply's meters. A gap keeps the first flag that it gets.
pub fn check(take all: List<Gap>, daily_max: DailyMax) -> List<Gap> {
  claim are_checked(result, old all, daily_max)

  var before: Stretch? = none
  for edit gap in all {
    if gap.used() is not none and may_start_at_misread(gap.stretch, before, daily_max) {
      gap.outcome = :flagged(:start_misread)
    }

    if not gap.end.is_estimate() { before = gap.stretch }
  }

  var after: Stretch? = none
  for edit gap in reverse all {
    if gap.used() is not none and may_end_at_misread(gap.stretch, after, daily_max) {
      gap.outcome = :flagged(:end_misread)
    }

    if not gap.start.is_estimate() { after = gap.stretch }
  }

  all
}
