// Checks the printed working as an analyst would, by doing its sums again and comparing them with
// the rest of the row.
import random
import ./generated_decisions { DecidedHistory }
import ./generated_histories {
  Days, Face, History, Step, TenthsPerDay, date_of, file_for, long_history,
}
import ./runs { Printed, number, report_for }
import ./samples { file_of }

data Sum { start: Int, end: Int, used: Int, turn: Int }

// Reads the subtraction that the words begin with, and expects it to be right.
fn checked_sum(words: [Str]) -> Sum {
  // Extra turns are a number of their own, just before the equals sign.
  equals = words.find("=") else panic("expected a sum")
  if equals == 7 or equals == 5 and not words.any(word => word.starts_with("(rollover)")) {
    (extra, total) = (number(words[equals - 1]), number(words[equals + 1]))
    least = "{words[..equals - 2].join(" ")} = {total - extra} {words[equals + 2..].join(" ")}"
    sum = checked_sum(least.words().list())
    expect words[equals - 2] == "+" and extra > 0 and extra % sum.turn == 0
    return Sum { ..sum, used: total }
  }

  if words is [turn, "-", start, "+", end, "=", used, "(rollover)" | "(rollover),", ..] {
    expect turn == "1" + "0".repeat(start.size) and number(end) < number(start)
    expect number(turn) - number(start) + number(end) == number(used)
    return Sum { start: number(start), end: number(end), used: number(used), turn: number(turn) }
  }

  [end, "-", start, "=", used, ..] = words else panic("expected a subtraction")
  expect number(end) - number(start) == number(used) and number(used) >= 0
  Sum { start: number(start), end: number(end), used: number(used), turn: 10.pow(start.size) }
}

// What the clauses of one period's working come to.
data Audit { amounts: List<Int> = [], is_doubted: Bool = false, rests_on_estimate: Bool = false }

fn audit(how: Str, tenths: Int) -> Audit {
  var found = Audit {}, next: Int? = none
  for clause in how.split_text("; ") {
    words = clause.words().list()
    match words[..] {
      [_, "-", ..] => found.amounts.push(checked_sum(words).used)
      [share, "is", "the", "share", "for", days, "of", all_days, "days", "of", ..] => {
        total = checked_sum(words[10..]).used
        error = number(share) * number(all_days) - total * number(days)
        expect if number(all_days) == 0 {
          number(share) == 0 or number(share) == total
        } else {
          error.abs() < number(all_days)
        }

        found.amounts.push(number(share))
      }
      ["nothing", "fits:", .., "but", "at", "most", most, "is", "plausible", "in", days, _] => {
        expect number(most) == tenths * max(number(days), 1) / 10
        expect checked_sum(words[2..]).used > number(most)
        found.is_doubted = true
      }
      ["nothing", "fits:", .., "has", "more", "than", "the", most, "that's", "plausible"] => {
        expect number(most) == tenths / 10
        _ = checked_sum(words[2..])
        found.is_doubted = true
      }
      ["several", "fit:", .., "or", more, "with", "one", "more", "rollover"] => {
        sum = checked_sum(words[2..])
        expect number(more) == sum.used + sum.turn
        next = number(more)
        found.is_doubted = true
      }
      ["at", "most", most, "is", "plausible", "in", days, _] => {
        expect number(most) == tenths * max(number(days), 1) / 10
        expect next is some(more) and more <= number(most)
      }
      ["several", "fit:", .., "or", "an", "estimate", "is", "wrong"] => {
        _ = checked_sum(words[2..])
        found.is_doubted = true
      }
      ["several", "fit:", .., "or", "a", "reading", "or", "its", "date", "is", "wrong"] => {
        sum = checked_sum(words[2..])
        expect sum.end < sum.start and 2 * sum.used > sum.turn
        found.is_doubted = true
      }
      ["several", "fit:", .., "or", reading, "on", _, "is", "a", "misread"] => {
        sum = checked_sum(words[2..])
        expect number(reading) == sum.start or number(reading) == sum.end
        found.is_doubted = true
      }
      ["rows", "of", _, "seem", "to", "be", "given", "twice,", "and", "show", ..] => {
        _ = checked_sum(words[10..])
        found.is_doubted = true
      }
      ["estimate", _, "ran", "too", "high,", "by", "an", "unknown", "amount"] =>
        found.is_doubted = true
      ["no", "usable", "reading"] => found.is_doubted = true
      ["no", "earlier" | "later", "actual", "reading"] => found.rests_on_estimate = true
      ["estimate", _, "ran", _, "too", "high" | "low"]
        | ["the", "estimates", "don't", "fit"]
        | ["meter", "replaced", "on", _]
        | [_, "on", _, "amended" | "estimated" | "discarded", ..]
        | [_, "confirmed", "up", "to", _]
        | ["look", "for", ..] => {}
      else => panic("the working has a clause that this test can't read")
    }
  }

  found
}

fn check_sums(periods: [Printed], tenths: Int) {
  for period in periods {
    Printed { used, status, how, .. } = period
    found = audit(how, tenths)
    expect used == if found.is_doubted { "" } else { "{found.amounts.sum()}" }
    expect found.is_doubted or found.rests_on_estimate == (status == "provisional")
  }
}

test "the working's sums are right, and come to the amount that's billed" (history: History) {
  check_sums(report_for(file_for([history])), history.tenths)
}

test "the working's sums are still right after decisions" (seed: u64) {
  case = DecidedHistory(seed)
  check_sums(case.report(), case.history.tenths)
}

test "a plain subtraction is of the period's own readings" (history: History) {
  for period in report_for(file_for([history])) {
    Printed { start, end, status, how, .. } = period
    if status != "actual" and status != "estimated" { continue }
    clauses = how.split_text("; ").filter(clause => clause.contains(" = "))
    expect checked_sum(clauses[0].words().list()).start == number(start)
    expect checked_sum(clauses[clauses.size - 1].words().list()).end == number(end)
  }
}

test "a share blames an estimate only if there's an actual reading on both sides" (
  history: History,
  seed: u64,
) {
  var rng = random.new(seed)
  for period in report_for(file_for([history, long_history(edit rng)])) {
    clauses = period.clauses()
    for part in clauses.split_where(clause => clause.starts_with("meter replaced")) {
      at = part.find_where(clause => clause.contains("is the share")) else continue
      if part.any(clause => clause.ends_with("actual reading")) {
        expect part[..at] == ["the estimates don't fit"]
      } else {
        expect part[..at].all(clause => clause.starts_with("estimate "))
      }
    }
  }
}

test "no working says that an estimate was off, unless its meter has an actual reading" (
  tenths: TenthsPerDay,
  estimates: List<(Days, Face)>,
) {
  steps = estimates.first_items(12)
    .map(((days, face)) => Step { wait: :days(days), used: 0, visit: :estimate(face) })
  for period in report_for(file_for([History { tenths, first_face: 0, steps }])) {
    expect not period.how.contains(" ran ")
  }
}

// Returns how far the working says that an estimate ran over. It says nothing of one that's right.
fn printed_error(how: Str, estimate: Int) -> Int {
  for clause in how.split_text("; ") {
    if clause.words().list() is ["estimate", value, "ran", error, "too", way]
        and number(value) == estimate {
      return if way == "high" { number(error) } else { -number(error) }
    }
  }

  0
}

test "an estimate, less its printed error, is where its share leaves the dials" (
  first: Face,
  estimate: Face,
  last: Face,
  days_before: Days,
  days_after: Days,
) {
  [before, after] = report_for(file_of([
    "A,meter,,,,2,4",
    "A,actual,{date_of(0)},{first},,,",
    "A,estimated,{date_of(days_before)},{estimate},,,",
    "A,actual,{date_of(days_before + days_after)},{last},,,",
  ])) else panic("three readings make two periods")
  if before.status != "corrected" { return }

  error = printed_error(before.how, estimate)
  expect (estimate - error).floor_mod(100) == (first + number(before.used)) % 100
  expect printed_error(after.how, estimate) == error
}
