// Checks the whole way from a file's text to the CSV report against a model, which counts out on
// the dials every amount that could have been used. It calls none of the code's arithmetic.
import ./diaries { date_of }
import ./rows
import ./runs { Printed, report_for }
import ./samples { file_of }

// Small dials make rollovers and ambiguity common.
type Face = Int where 0 <= it <= 99
type Wait = Int where 1 <= it <= 20
type TenthsPerDay = Int where 0 <= it <= 80

type Visit = read(Face) | estimate(Face) | replace(closing: Face, opening: Face, has_one_dial: Bool)

// Returns the only amount that takes the dials from one face to another in the time, if there is
// one.
fn only_explanation(from: Int, to: Int, faces: Int, tenths_allowed: Int) -> Int? {
  var face = from, fitting = List<Int>()
  for used in 0..=tenths_allowed / 10 {
    if face == to { fitting.push(used) }
    face = if face == faces - 1 { 0 } else { face + 1 }
  }

  if fitting is [used] { used } else { none }
}

fn add_up(amounts: [Int?]) -> Int? {
  var total = 0
  for amount in amounts { total += try amount }
  total
}

// Two successive actual readings of one physical meter. `meter` counts the replacements before it.
data Pair { meter: Int, from: Int, to: Int, faces: Int, tenths_allowed: Int }

fn Pair.is_implausible(self) -> Bool { clicks(@from, @to, @faces) * 10 > @tenths_allowed }

fn clicks(from: Int, to: Int, faces: Int) -> Int { (to + faces - from) % faces }

// Returns the use of the pair at `at`, unless it's a rollover of more than half a turn, or leaving
// out a contradicted reading would lessen it.
fn use_of(pairs: [Pair], at: Int) -> Int? {
  Pair { meter, from, to, faces, tenths_allowed } = pairs[at]
  used = try only_explanation(from, to, faces, tenths_allowed)
  if to < from and used > faces / 2 { return none }
  for other in [at - 1, at + 1] {
    neighbor = pairs.get(other) else continue
    if neighbor.meter != meter or not neighbor.is_implausible() { continue }
    if clicks(pairs[min(at, other)].from, pairs[max(at, other)].to, faces) < used { return none }
  }

  used
}

// The rows of a file, and what the model expects of it.
data Case {
  lines: List<Text>,
  period_ends: List<Text>,
  totals: List<(Text, Int?)>,  // the date of each actual reading, and the use since the last one
}

// The history begins and ends with an actual reading.
fn case_of(tenths: TenthsPerDay, first: Face, visits: [(Wait, Visit)], last: Face) -> Case {
  var lines: List<Text> = [
    "A,meter,,,,2,{tenths / 10}.{tenths % 10}",
    "A,actual,{date_of(0)},{first},,,",
  ]
  var period_ends = List<Text>(), pairs = List<Pair>(), pair_counts = List<(Text, Int)>()
  var day = 0, meter = 0, faces = 100, known_day = 0, known_face: Int = first
  for (wait, visit) in visits + [(Wait(10), Visit.read(last))] {
    day += wait
    tenths_allowed = tenths * (day - known_day)
    match visit {
      :estimate(face) => {
        lines.push("A,estimated,{date_of(day)},{face % faces},,,")
        period_ends.push(date_of(day))
      }
      :read(face) => {
        lines.push("A,actual,{date_of(day)},{face % faces},,,")
        period_ends.push(date_of(day))
        pairs.push(Pair { meter, from: known_face, to: face % faces, faces, tenths_allowed })
        pair_counts.push((date_of(day), pairs.size))
        known_day = day
        known_face = face % faces
      }
      :replace(closing, opening, has_one_dial) => {
        closed_at = closing % faces
        pairs.push(Pair { meter, from: known_face, to: closed_at, faces, tenths_allowed })
        meter += 1
        faces = if has_one_dial { 10 } else { 100 }
        known_day = day
        known_face = opening % faces
        lines.push(
          "A,replaced,{date_of(day)},{closed_at},{known_face},{if has_one_dial { 1 } else { 2 }},"
        )
      }
    }
  }

  uses = List.filled_by(pairs.size, at => use_of(pairs, at))
  var totals = List<(Text, Int?)>(), done = 0
  for (date, count) in pair_counts {
    totals.push((date, add_up(uses[done..count])))
    done = count
  }

  Case { lines, period_ends, totals }
}

fn totals_at_actual_readings(periods: [Printed]) -> List<(Text, Int?)> {
  var totals = List<(Text, Int?)>(), parts = List<Int?>()
  for period in periods {
    Printed { to, end_kind, used, .. } = period
    parts.push(used.to_int())
    if end_kind == "actual" {
      totals.push((to, add_up(parts)))
      parts.clear()
    }
  }

  totals
}

fn report_on_lines(lines: [Text]) -> List<Printed> {
  report_for(file_of(lines.map(line => line[..])))
}

test "totals and flags match the model, with the estimates and without them" (
  tenths: TenthsPerDay,
  first: Face,
  visits: List<(Wait, Visit)>,
  last: Face,
) {
  case = case_of(tenths, first, visits, last)
  periods = report_on_lines(case.lines)
  expect periods.map(period => period.to) == case.period_ends
  expect totals_at_actual_readings(periods) == case.totals
  expect periods.all(period => period.used.is_empty() == (period.status == "review"))

  without_estimates = case.lines.filter(line => not line.contains("estimated"))
  expect totals_at_actual_readings(report_on_lines(without_estimates)) == case.totals
  expect report_on_lines(case.lines.reversed()) == periods
}

// Three days hold every order of estimates, readings and replacements, on one date or several.
type Day = Int where 0 <= it <= 2

test "any history is reported, and its periods follow on from each other" (
  tenths: TenthsPerDay,
  visits: List<(Day, Visit)>,
) {
  var lines: List<Text> = ["A,meter,,,,2,{tenths}"]
  for (day, visit) in visits {
    lines.push(match visit {
      :read(face) => "A,actual,{date_of(day)},{face},,,"
      :estimate(face) => "A,estimated,{date_of(day)},{face},,,"
      :replace(closing, opening, _) => "A,replaced,{date_of(day)},{closing},{opening},,"
    })
  }

  periods = report_on_lines(lines)
  for at in 1..periods.size {
    expect periods[at].from == periods[at - 1].to
    expect periods[at].start == periods[at - 1].end
    expect periods[at].start_kind == periods[at - 1].end_kind
  }
}

test "the largest readings, maximum and dates don't overflow" {
  nines = "9".repeat(18)
  var lines: List<Text> = ["A,meter,,,,18,9000000000000000", "A,actual,{date_of(0)},0,,,"]
  for swap in 1..=10 { lines.push("A,replaced,{date_of(120 * swap)},{nines},0,,") }
  lines.append([
    "B,meter,,,,18,1000000000",
    "B,actual,0000-01-01,{nines},,,",
    "B,estimated,5000-01-01,{nines},,,",
    "B,actual,9999-12-31,3000000000000000,,,",
  ])
  expect report_on_lines(lines).map(period => period.used)
    == ["9999999999999999990", "1500000821372327", "1499999178627674"]
}

const example: [u8] = embed "../examples/readings.csv"

test "a damaged file is reported or refused, and never crashes" (position: u16, new_byte: u8?) {
  var bytes = copy example
  at = Int(position) % bytes.size
  if new_byte is some(byte) { bytes[at] = byte } else { bytes.truncate(at) }
  _ = report_for(bytes.utf8_lossy()) catch rows.BadFile(file) {
    expect not file.problems.is_empty()
    return
  }
}
