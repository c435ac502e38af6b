// Gives generated exports a multiplier, and compares the report with the model of periods, and with
// the report on the same export without one.
import random
import ./generated_decisions { DecidedHistory }
import ./generated_histories { file_with_rows, with_multiplier }
import ./model_of_periods { expected_periods }
import ./runs { Printed, number, report_for }

const million = 1_000_000

// Returns a multiplier other than 1, in millionths. Quarters make halves and whole products common.
fn draw_multiplier(seed: u64) -> Int {
  var rng = random.new(~seed)
  step = if rng.below(2) == 0 { million / 4 } else { 1 }
  drawn = step * (1 + rng.below(4 * million / step))
  if drawn == million { 40 * million } else { drawn }
}

fn written(millionths: Int) -> Text {
  var places = (millionths % million).zero_pad(6)
  while places.ends_with("0") { _ = places.pop() }
  "{millionths / million}{if places.is_empty() { "" } else { "." }}{places}"
}

test "every period matches the model" (seed: u64) {
  (case, multiplier) = (DecidedHistory(seed), draw_multiplier(seed))
  expect case.report(multiplier).map(period => period.without_working())
    == expected_periods(0, case.history.tenths, case.decided, multiplier)
}

test "a multiplier of 1 changes nothing" (seed: u64) {
  case = DecidedHistory(seed)
  expect case.report(million) == case.report()
}

test "any other only scales each amount, and adds a step before the notes" (seed: u64) {
  (case, multiplier) = (DecidedHistory(seed), draw_multiplier(seed))
  (before, after) = (case.report(), case.report(multiplier))
  expect after.size == before.size

  notes = case.findings.map(finding => finding.note())
  for at, plain in before {
    scaled = after[at]
    if plain.status == "review" {
      expect scaled == plain
      continue
    }

    expect Printed { ..scaled, used: plain.used, how: plain.how } == plain

    exact = number(plain.used) * multiplier
    excess = number(scaled.used) * million - exact
    expect excess.abs() < million
    expect plain.status != "actual" or -million < 2 * excess <= million

    var clauses = plain.clauses()
    rounding: Text = if exact % million == 0 { "" } else { ", billed as {scaled.used}" }
    clauses.insert(
      clauses.find_where(clause => notes.has(clause)) else clauses.size,
      "{plain.used} x {written(multiplier)} = {written(exact)}{rounding}",
    )
    expect scaled.how == clauses.join("; ")
  }
}

// Returns what's billed from each actual row to the next, or none if some of it is flagged.
fn totals_between_actuals(periods: [Printed]) -> List<Int?> {
  var totals = List<Int?>()
  for last, period in periods {
    if period.end_kind != "actual" { continue }
    first = periods[..last + 1].find_last_where(other => other.start_kind == "actual") else continue
    own = periods[first..last + 1]
    is_flagged = own.any(other => other.status == "review")
    totals.push(if is_flagged { none } else { own.sum(other => number(other.used)) })
  }

  totals
}

// This knows nothing of how amounts are rounded, and only compares two runs.
test "estimates don't change what's billed between actual readings" (seed: u64) {
  DecidedHistory { history, exported, .. } = DecidedHistory(seed)
  without_estimates = exported.filter(row => row[0].kind != :estimated)
  totals = [exported, without_estimates].map(rows => {
    export = with_multiplier(file_with_rows(history, rows), draw_multiplier(seed))
    totals_between_actuals(report_for(export))
  })

  expect totals[0] == totals[1]
}
