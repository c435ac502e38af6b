// Checks the totals between actual readings, and their flags, against a model that counts out on
// the dials every amount that could have been used. It knows nothing of how a total is shared, and
// calls none of the code's arithmetic.
import ./generated_histories { AnyRow, Face, FewTenthsPerDay, date_of }
import ./runs { Printed, report_on_lines }

// Unlike a generated history's, these rows show any numbers at all, and no two share a date.
type DaysApart = Int where 1 <= it <= 20

// Returns the only amount that takes the dials from one face to another in the time, if there is
// one.
fn only_explanation(from: Int, to: Int, faces: Int, tenths_allowed: Int) -> Int? {
  var face = from, fitting = List<Int>()
  for used in 0..=tenths_allowed / 10 {
    if face == to { fitting.push(used) }
    face = if face == faces - 1 { 0 } else { face + 1 }
  }

  if fitting is [used] { used } else { none }
}

fn add_up(amounts: [Int?]) -> Int? {
  var total = 0
  for amount in amounts { total += try amount }
  total
}

// Two successive actual readings of one physical meter. `meter` counts the replacements before it.
data Pair { meter: Int, from: Int, to: Int, faces: Int, tenths_allowed: Int }

fn Pair.is_implausible(self) -> Bool { clicks(@from, @to, @faces) * 10 > @tenths_allowed }

fn clicks(from: Int, to: Int, faces: Int) -> Int { (to + faces - from) % faces }

// Returns the use of the pair at `at`, unless it's a rollover of more than half a turn, or leaving
// out a contradicted reading would lessen it.
fn use_of(pairs: [Pair], at: Int) -> Int? {
  Pair { meter, from, to, faces, tenths_allowed } = pairs[at]
  used = try only_explanation(from, to, faces, tenths_allowed)
  if to < from and used > faces / 2 { return none }
  for other in [at - 1, at + 1] {
    neighbor = pairs.get(other) else continue
    if neighbor.meter != meter or not neighbor.is_implausible() { continue }
    if clicks(pairs[min(at, other)].from, pairs[max(at, other)].to, faces) < used { return none }
  }

  used
}

// The rows of a file, and what the model expects of it.
data Case {
  lines: List<Text>,
  period_ends: List<Text>,
  totals: List<(Text, Int?)>,  // the date of each actual reading, and the use since the last one
}

// The history begins and ends with an actual reading.
fn case_of(
  tenths: FewTenthsPerDay,
  first: Face,
  listed: [(DaysApart, AnyRow)],
  last: Face,
) -> Case {
  var lines: List<Text> = [
    "A,meter,,,,2,{tenths / 10}.{tenths % 10}",
    "A,actual,{date_of(0)},{first},,,",
  ]
  var period_ends = List<Text>(), pairs = List<Pair>(), pair_counts = List<(Text, Int)>()
  var day = 0, meter = 0, faces = 100, known_day = 0, known_face: Int = first
  for (days, row) in listed + [(DaysApart(10), AnyRow.read(last))] {
    day += days
    tenths_allowed = tenths * (day - known_day)
    match row {
      :estimate(face) => {
        lines.push("A,estimated,{date_of(day)},{face % faces},,,")
        period_ends.push(date_of(day))
      }
      :read(face) => {
        lines.push("A,actual,{date_of(day)},{face % faces},,,")
        period_ends.push(date_of(day))
        pairs.push(Pair { meter, from: known_face, to: face % faces, faces, tenths_allowed })
        pair_counts.push((date_of(day), pairs.size))
        known_day = day
        known_face = face % faces
      }
      :replace(closing, opening, has_one_dial) => {
        closed_at = closing % faces
        pairs.push(Pair { meter, from: known_face, to: closed_at, faces, tenths_allowed })
        meter += 1
        faces = if has_one_dial { 10 } else { 100 }
        known_day = day
        known_face = opening % faces
        lines.push(
          "A,replaced,{date_of(day)},{closed_at},{known_face},{if has_one_dial { 1 } else { 2 }},"
        )
      }
    }
  }

  uses = List.filled_by(pairs.size, at => use_of(pairs, at))
  var totals = List<(Text, Int?)>(), done = 0
  for (date, count) in pair_counts {
    totals.push((date, add_up(uses[done..count])))
    done = count
  }

  Case { lines, period_ends, totals }
}

fn totals_at_actual_readings(periods: [Printed]) -> List<(Text, Int?)> {
  var totals = List<(Text, Int?)>(), parts = List<Int?>()
  for period in periods {
    Printed { to, end_kind, used, .. } = period
    parts.push(used.to_int())
    if end_kind == "actual" {
      totals.push((to, add_up(parts)))
      parts.clear()
    }
  }

  totals
}

test "totals and flags match the model, with the estimates and without them" (
  tenths: FewTenthsPerDay,
  first: Face,
  listed: List<(DaysApart, AnyRow)>,
  last: Face,
) {
  case = case_of(tenths, first, listed, last)
  periods = report_on_lines(case.lines)
  expect periods.map(period => period.to) == case.period_ends
  expect totals_at_actual_readings(periods) == case.totals
  expect periods.all(period => period.used.is_empty() == (period.status == "review"))

  without_estimates = case.lines.filter(line => not line.contains("estimated"))
  expect totals_at_actual_readings(report_on_lines(without_estimates)) == case.totals
  expect report_on_lines(case.lines.reversed()) == periods
}
