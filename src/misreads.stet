// Flags the use beside two actual readings that contradict each other. Either of them may be a
// misread, which would make the use on its other side too high. A reading's copies count as one.
import ./gaps { Gap, Stretch }
import ./meters { DailyMax, Reading, full_turn, plausible_use }

// Says whether no amount is plausible or confirmed between two actual readings, whatever their
// flag says.
fn is_contradiction(stretch: Stretch, daily_max: DailyMax) -> Bool {
  stretch.is_between_actuals()
    and stretch.confirmed is none
    and stretch.least_use() > plausible_use(daily_max, stretch.start, stretch.end)
}

// Says whether `own` lies between actual readings, isn't confirmed, and uses more than the dials
// advance from `start` to `end`.
fn exceeds_advance(own: Stretch, start: Reading, end: Reading) -> Bool {
  own.is_between_actuals()
    and own.confirmed is none
    and own.least_use() > (end.value - start.value).floor_mod(full_turn(own.dials))
}

// Stretches of different meters share no reading, since one closes and the other opens.
pub fn may_start_at_misread(own: Stretch, before: Stretch?, daily_max: DailyMax) -> Bool {
  before is some(other)
    and other.end.is_copy_of(own.start)
    and is_contradiction(other, daily_max)
    and exceeds_advance(own, other.start, own.end)
}

pub fn may_end_at_misread(own: Stretch, after: Stretch?, daily_max: DailyMax) -> Bool {
  after is some(other)
    and other.start.is_copy_of(own.end)
    and is_contradiction(other, daily_max)
    and exceeds_advance(own, own.start, other.end)
}

// Returns the stretch before that of the gap at `at`, past any copies. It may be another meter's.
pub spec fn stretch_before(all: [Gap], at: Int) -> Stretch? {
  require 0 <= at <= all.size

  all[..at].last_where(gap => gap.end.is_actual() and not gap.stretch.is_between_copies())?.stretch
}

// Returns the first stretch that starts at an actual reading, from the gap at `at` on, past any
// copies.
pub spec fn stretch_from(all: [Gap], at: Int) -> Stretch? {
  require 0 <= at <= all.size

  all[at..].first_where(
    gap => gap.start.is_actual() and not gap.stretch.is_between_copies()
  )?.stretch
}

spec fn with_start_checked(all: [Gap], at: Int, daily_max: DailyMax) -> Gap {
  require 0 <= at < all.size

  gap = all[at]
  is_doubted = may_start_at_misread(gap.stretch, stretch_before(all, at), daily_max)
  if gap.used() is not none and is_doubted {
    Gap { ..gap, outcome: :flagged(:start_misread) }
  } else {
    gap
  }
}

pub spec fn with_ends_checked(all: [Gap], at: Int, daily_max: DailyMax) -> Gap {
  require 0 <= at < all.size

  gap = with_start_checked(all, at, daily_max)
  is_doubted = may_end_at_misread(gap.stretch, stretch_from(all, at + 1), daily_max)
  if gap.used() is not none and is_doubted {
    Gap { ..gap, outcome: :flagged(:end_misread) }
  } else {
    gap
  }
}

// Says whether the gaps that a misread may add to have lost their amounts, and nothing else
// changed.
pub spec fn are_checked(checked: [Gap], all: [Gap], daily_max: DailyMax) -> Bool {
  checked.size == all.size
    and every at in 0..all.size { checked[at] == with_ends_checked(all, at, daily_max) }
}

// `all` has the gaps of all a supply's meters. Starts are checked before ends, so that the earlier
// reading is named if both are in doubt.
pub fn check(take all: List<Gap>, daily_max: DailyMax) -> List<Gap> {
  claim are_checked(result, old all, daily_max)

  var before: Stretch? = none
  spec given = all
  for at, edit gap in all {
    invariant all.size == given.size and before == stretch_before(given, at)
    invariant every i in 0..at { all[i] == with_start_checked(given, i, daily_max) }

    if gap.used() is not none and may_start_at_misread(gap.stretch, before, daily_max) {
      gap.outcome = :flagged(:start_misread)
    }

    if gap.end.is_actual() and not gap.stretch.is_between_copies() { before = gap.stretch }
  }

  var after: Stretch? = none
  for at, edit gap in reverse all {
    invariant all.size == given.size and after == stretch_from(given, at)

    // The gaps that have been passed are final.
    invariant every i in at..all.size { all[i] == with_ends_checked(given, i, daily_max) }

    if gap.used() is not none and may_end_at_misread(gap.stretch, after, daily_max) {
      gap.outcome = :flagged(:end_misread)
    }

    if gap.start.is_actual() and not gap.stretch.is_between_copies() { after = gap.stretch }
  }

  all
}

pub proof fn no_stretch_ends_between(all: [Gap], from: Int, to: Int) {
  require 0 <= from <= to <= all.size
  require every at in from..to {
    not all[at].end.is_actual() or all[at].stretch.is_between_copies()
  }

  claim stretch_before(all, to) == stretch_before(all, from)

  if from < to { no_stretch_ends_between(all, from, to - 1) }
}

pub proof fn no_stretch_starts_between(all: [Gap], from: Int, to: Int) {
  require 0 <= from <= to <= all.size
  require every at in from..to {
    not all[at].start.is_actual() or all[at].stretch.is_between_copies()
  }

  claim stretch_from(all, from) == stretch_from(all, to)

  if from < to { no_stretch_starts_between(all, from + 1, to) }
}
