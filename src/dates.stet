// Judges the actual readings of one date together. Each two neighbors may look right on their own,
// even though the date as a whole doesn't.
import time { DayNumber }
import ./gaps { Gap }
import ./meters { Reading, Supply }

// Returns the dates on which one actual reading gives way to a different one, and then does so
// again. That's what a replacement or a run of rows looks like when it's given twice.
fn repeated_days(supply: Supply) -> Set<DayNumber> {
  actuals =
    supply.meters.flat_map(meter => meter.readings.filter(reading => not reading.is_estimate()))
  var steps = Set<(Reading, Reading)>(), days = Set<DayNumber>()
  for at in 1..actuals.size {
    (from, to) = (actuals[at - 1], actuals[at])
    if from.day != to.day or from.value == to.value { continue }
    if not steps.add((from, to)) { days.add(from.day) }
  }

  days
}

// Returns all that's billed between the actual readings of one date, on any of the meters.
pub spec fn billed_within(all: [Gap], day: DayNumber) -> Int {
  all.sum(gap => if gap.stretch.only_day() == day { gap.used() else 0 } else { 0 })
}

// Says whether the gaps within a doubtful date have lost their amounts, and nothing else changed.
pub spec fn are_checked(checked: [Gap], settled: [Gap], supply: Supply) -> Bool {
  checked.size == settled.size and every at, gap in settled {
    if gap.stretch.only_day() is some(day) and repeated_days(supply).has(day) {
      checked[at].used() is none and checked[at] == Gap { ..gap, outcome: checked[at].outcome }
    } else {
      checked[at] == gap
    }
  }
}

// `settled` has the gaps of all the supply's meters.
pub fn check(settled: [Gap], supply: Supply) -> List<Gap> {
  claim are_checked(result, settled, supply)

  repeated = repeated_days(supply)
  settled.map(gap => {
    day = gap.stretch.only_day() else return gap
    if repeated.has(day) { Gap { ..gap, outcome: :flagged(:given_twice) } } else { gap }
  })
}
