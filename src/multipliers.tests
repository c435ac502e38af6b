// Gives generated exports a multiplier, and compares the report with the model, and with the report
// on the same export without one.
import random
import ./diaries { file_with_rows, with_multiplier }
import ./inquiries { Inquiry }
import ./period_model { expected_periods }
import ./runs { number, report_for }

const million = 1_000_000

// Returns a multiplier other than 1, in millionths. Quarters make halves and whole products common.
fn draw_multiplier(seed: u64) -> Int {
  var rng = random.new(~seed)
  step = if rng.below(2) == 0 { million / 4 } else { 1 }
  drawn = step * (1 + rng.below(4 * million / step))
  if drawn == million { 40 * million } else { drawn }
}

fn written(millionths: Int) -> Text {
  var places = (millionths % million).zero_pad(6)
  while places.ends_with("0") { _ = places.pop() }
  "{millionths / million}{if places.is_empty() { "" } else { "." }}{places}"
}

test "every period matches the model" (seed: u64) {
  (inquiry, multiplier) = (Inquiry(seed), draw_multiplier(seed))
  expect inquiry.report(multiplier).map(period => copy period[..9])
    == expected_periods(0, inquiry.diary.tenths, inquiry.decided, multiplier)
}

test "a multiplier of 1 changes nothing" (seed: u64) {
  inquiry = Inquiry(seed)
  expect inquiry.report(million) == inquiry.report()
}

test "any other only scales each amount, and adds a step before the notes" (seed: u64) {
  (inquiry, multiplier) = (Inquiry(seed), draw_multiplier(seed))
  (before, after) = (inquiry.report(), inquiry.report(multiplier))
  expect after.size == before.size

  notes = inquiry.findings.map(finding => finding.note())
  for at, plain in before {
    scaled = after[at]
    if plain[8] == "review" {
      expect scaled == plain
      continue
    }

    expect scaled[..7] == plain[..7] and scaled[8] == plain[8]

    exact = number(plain[7]) * multiplier
    excess = number(scaled[7]) * million - exact
    expect excess.abs() < million
    expect plain[8] != "actual" or -million < 2 * excess <= million

    var clauses = plain[9].split_text("; ").map(clause => copy clause)
    rounding: Text = if exact % million == 0 { "" } else { ", billed as {scaled[7]}" }
    clauses.insert(
      clauses.find_where(clause => notes.has(clause)) else clauses.size,
      "{plain[7]} x {written(multiplier)} = {written(exact)}{rounding}",
    )
    expect scaled[9] == clauses.join("; ")
  }
}

// Returns what's billed from each actual row to the next, or none if some of it is flagged.
fn totals_between_actuals(periods: [List<Text>]) -> List<Int?> {
  var totals = List<Int?>()
  for last, period in periods {
    if period[6] != "actual" { continue }
    first = periods[..last + 1].find_last_where(other => other[4] == "actual") else continue
    own = periods[first..last + 1]
    is_flagged = own.any(other => other[8] == "review")
    totals.push(if is_flagged { none } else { own.sum(other => number(other[7])) })
  }

  totals
}

// This knows nothing of how amounts are rounded, and only compares two runs.
test "estimates don't change what's billed between actual readings" (seed: u64) {
  Inquiry { diary, exported, .. } = Inquiry(seed)
  without_estimates = exported.filter(row => row[0].kind != :estimated)
  totals = [exported, without_estimates].map(rows => {
    export = with_multiplier(file_with_rows(diary, rows), draw_multiplier(seed))
    totals_between_actuals(report_for(export))
  })

  expect totals[0] == totals[1]
}
