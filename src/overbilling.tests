// Compares the bill for a generated history with what was really used.
import ./generated_histories { History, Sighting, Step, file_for, file_with_rows }
import ./refusals { BadFile }
import ./runs { report_for }

// This knows nothing of the rules, only what went through the meters. A provisional amount can be
// too high by what the first estimate fell short and what the last one overshot, each the shorter
// way round the dials.
fn most_billable(history: History) -> Int {
  var overshoot = 0, shortfall = 0
  for row in history.rows() {
    Sighting { excess, faces, .. } = row[0]
    if 2 * excess <= faces { overshoot = max(overshoot, excess) }
    if 2 * excess >= faces { shortfall = max(shortfall, faces - excess) }
  }

  history.steps.sum(step => step.used) + shortfall + overshoot
}

fn billed_for(text: Str) -> Int { report_for(text).sum(period => period.used.to_int() else 0) }

test "nobody is billed for more than they used, plus two estimates' errors" (history: History) {
  expect billed_for(file_for([history])) <= most_billable(history)
}

test "nobody is billed for more than that when any run of rows is given twice" (history: History) {
  all = history.rows()
  for to in 1..=all.size {
    for from in 0..to {
      billed = billed_for(file_with_rows(history, all[..to] + all[from..])) catch BadFile(file) {
        // A row that comes again after a replacement may be too long for the new meter.
        expect file.problems.all(problem => problem.message.ends_with("doesn't fit on 1 dial"))
        continue
      }

      expect billed <= most_billable(history)
    }
  }
}

test "nobody is billed for more than that when an actual reading is given again anywhere" (
  history: History,
) {
  all = history.rows()
  for row in all {
    if row[0].kind != :actual { continue }
    is_replaced_that_day = all.any(other => other.size == 2 and other[0].day == row[0].day)
    for at in 0..=all.size {
      // A copy on the wrong side of its date's replacement may be too long for that meter.
      text = file_with_rows(history, all[..at] + [row] + all[at..])
      billed = billed_for(text) catch BadFile(file) {
        expect is_replaced_that_day
          and file.problems.all(problem => problem.message.ends_with("doesn't fit on 1 dial"))
        continue
      }

      expect billed <= most_billable(history)
    }
  }
}

test "a first estimate that fell short and a last one that overshot are both provisional" {
  steps: List<Step> = [
    Step { wait: :none_at_all, used: 3, visit: :estimate(62) },
    Step { wait: :days(3), used: 0, visit: :read },
    Step { wait: :days(3), used: 0, visit: :estimate(28) },
  ]
  periods = report_for(file_for([History { tenths: 127, first_face: 35, steps }]))
  expect periods.map(period => "{period.used} {period.status}")
    == ["38 provisional", "28 provisional"]
}
