// Checks every period's dates, readings, amount and status against a model that's written from
// README.md and NOTES.md. It counts a unit at a time, and calls none of the code's arithmetic.
import ./generated_histories {
  History, Row, Sighting, Step, Visit, date_of, file_for, file_with_rows,
}
import ./runs { Printed, report_for }

// Of its parts' statuses, a period has the one that comes last here.
type Status = actual | estimated | corrected | provisional | review

// One meter's part of a period.
data Part { start: Sighting, end: Sighting, used: Int, status: Status, confirmed_by: Int? = none }

// Says whether the row at `at` belongs before its date's only replacement, which is at `swap`.
fn is_of_old_meter(day: [Row], at: Int, swap: Int) -> Bool {
  if day[at][0].kind == :discarded { return at < swap }
  is_closing = day[at][0].face == day[swap][0].face
  is_opening = day[at][0].face == day[swap][1].face
  if is_closing != is_opening { is_closing } else { at < swap }
}

pub fn sightings_in_order(rows: [Row]) -> List<Sighting> {
  var sightings = List<Sighting>()
  for day in rows.chunks_by(row => row[0].day) {
    [swap] = List.filled_by(day.size, at => at).filter(at => day[at].size == 2) else {
      for row in day { sightings.extend(row) }
      continue
    }

    var later = copy day[swap]
    for at, row in day {
      if at == swap { continue }
      if is_of_old_meter(day, at, swap) {
        sightings.push(Sighting { ..row[0], faces: day[swap][0].faces })
      } else {
        later.push(Sighting { ..row[0], faces: day[swap][1].faces })
      }
    }

    sightings.append(later)
  }

  sightings
}

// Returns every plausible amount that takes the dials from one sighting to another, least first.
fn explanations(tenths: Int, start: Sighting, end: Sighting) -> List<Int> {
  var face = start.face, fitting = List<Int>()
  for used in 0..=tenths * max(end.day - start.day, 1) / 10 {
    if face == end.face { fitting.push(used) }
    face = if face == start.faces - 1 { 0 } else { face + 1 }
  }

  fitting
}

fn total_between(tenths: Int, start: Sighting, end: Sighting) -> Int? {
  if end.confirmation is some((_, confirmed)) { return confirmed }
  [total] = explanations(tenths, start, end) else return none
  if start.kind == :estimated and end.face < start.face { return none }
  if (start.kind == :estimated or end.kind == :estimated) and total > start.faces / 2 {
    return none
  }

  total
}

// Says whether the gap that ends at `at` is the first by whose end an even rate has used `unit`.
fn gets_unit(stretch: [Sighting], at: Int, unit: Int, total: Int) -> Bool {
  (from, days) = (stretch[0].day, stretch[stretch.size - 1].day - stretch[0].day)
  stretch[1..].find_where(end => (end.day - from) * total >= unit * days) == at - 1
}

// Returns the part that ends at `at`, in a run of sightings with only estimates inside it.
fn part_of(tenths: Int, stretch: [Sighting], at: Int) -> Part {
  (first, last) = (stretch[0], stretch[stretch.size - 1])
  (start, end) = (stretch[at - 1], stretch[at])
  total = total_between(tenths, first, last)
    else return Part { start, end, used: 0, status: :review }

  as_read = List
    .filled_by(stretch.size - 1, gap => gap)
    .filter_map(gap => explanations(tenths, stretch[gap], stretch[gap + 1]).first())
  do_fit = as_read.size == stretch.size - 1
    and as_read.sum() == total
    and stretch.all(each => each.kind != :discarded)
  used = if do_fit {
    as_read[at - 1]
  } else {
    List.filled_by(total, unit => unit + 1).count(unit => gets_unit(stretch, at, unit, total))
  }

  status: Status = if first.kind == :estimated or last.kind == :estimated {
    :provisional
  } else if not do_fit and stretch.size > 2 {
    :corrected
  } else if stretch.size > 2 {
    :estimated
  } else {
    :actual
  }

  Part { start, end, used, status }
}

// Returns the sightings of a date that were read off the dials.
fn actuals_on(all: [Sighting], day: Int) -> List<Sighting> {
  all.filter(each => each.day == day and each.is_read())
}

fn has_repeat(actuals: [Sighting]) -> Bool {
  for at, each in actuals {
    if each.kind != :actual { continue }
    first = actuals.find_where(other => other.kind == :actual and other.face == each.face)
      else panic("it's among them")
    if actuals[first..at].any(other => other.face != each.face) { return true }
  }

  changes = List
    .filled_by(actuals.size - 1, at => (actuals[at], actuals[at + 1]))
    .filter(((from, to)) => from.face != to.face)
    .map(((from, to)) => "{from.kind.name} {from.face} to {to.kind.name} {to.face}")
  changes.any(change => changes.count(other => other == change) > 1)
}

fn may_be_of_either_meter(all: [Sighting], own: Sighting) -> Bool {
  actuals = actuals_on(all, own.day)
  own.kind == :actual and actuals.any(each => each.kind == :closing) and has_repeat(actuals)
}

fn use_among(tenths: Int, actuals: [Sighting]) -> Int {
  var used = 0
  for at in 1..actuals.size {
    if actuals[at].kind == :opening { continue }
    used += total_between(tenths, actuals[at - 1], actuals[at]) else 0
  }

  used
}

// Counts the dials forward from one sighting until they first show another.
fn clicks(start: Sighting, end: Sighting) -> Int {
  var count = 0
  while (start.face + count) % start.faces != end.face { count += 1 }
  count
}

// Returns a sighting's copies among these, which lead away from it, and the next one that was read.
fn copies_and_neighbor(own: Sighting, beyond: [Sighting]) -> (List<Sighting>, Sighting?) {
  var copies: List<Sighting> = [own]
  for other in beyond {
    if not other.is_read() { continue }
    if (other.day, other.face, other.kind) != (own.day, own.face, :actual) {
      return (copies, other)
    }

    copies.push(other)
  }

  (copies, none)
}

// Says whether leaving out an end that its other neighbor contradicts, along with its copies, would
// make the use less.
fn rests_on_misread(tenths: Int, all: [Sighting], first: Int, last: Int) -> Bool {
  (start, end) = (all[first], all[last])
  if start.kind == :estimated or end.kind == :estimated { return false }
  if end.confirmation is not none { return false }
  if start.kind != :opening
      and copies_and_neighbor(start, all[..first].reversed()) is (copies, some(before))
      and copies.all(each => each.confirmation is none)
      and explanations(tenths, before, start).is_empty()
      and clicks(before, end) < clicks(start, end) {
    return true
  }

  end.kind != :closing
    and copies_and_neighbor(end, all[last + 1..]) is (_, some(after))
    and after.confirmation is none
    and explanations(tenths, end, after).is_empty()
    and clicks(start, after) < clicks(start, end)
}

fn is_large_drop(start: Sighting, end: Sighting) -> Bool {
  end.confirmation is none and end.face < start.face and clicks(start, end) > start.faces / 2
}

fn parts_of(tenths: Int, rows: [Row]) -> List<Part> {
  var all = sightings_in_order(rows)

  // A total runs up to its reading's first copy.
  for at in 0..all.size {
    if all[..at].any(each => each.confirmation == all[at].confirmation) {
      all[at].confirmation = none
    }
  }

  var parts = List<Part>()
  for at in 1..all.size {
    if all[at].kind == :opening { continue }  // The jump to a new meter isn't use.
    (some(earliest), some(latest)) = (
      all[..at].find_where(each => each.kind != :discarded),
      all[at..].find_last_where(each => each.kind != :discarded),
    ) else {
      parts.push(Part { start: all[at - 1], end: all[at], used: 0, status: :review })
      continue
    }

    first = all[..at].find_last_where(each => each.is_read()) else earliest
    last = at + (all[at..].find_where(each => each.is_read()) else latest)
    var part = part_of(tenths, all[first..last + 1], at - first)
    if all[last].confirmation is some((decision, _)) { part.confirmed_by = decision }
    actuals = actuals_on(all, all[at].day)
    if actuals.has(all[first])
        and actuals.has(all[last])
        and (has_repeat(actuals) or use_among(tenths, actuals) > tenths / 10) {
      part.status = :review
    }

    if all[last].confirmation is none
        and (may_be_of_either_meter(all, all[first]) or may_be_of_either_meter(all, all[last])) {
      part.status = :review
    }

    if rests_on_misread(tenths, all, first, last) { part.status = :review }
    if is_large_drop(all[first], all[last]) { part.status = :review }
    parts.push(part)
  }

  parts
}

fn parts_by_period(tenths: Int, rows: [Row]) -> List<List<Part>> {
  parts = parts_of(tenths, rows)
  var periods = List<List<Part>>(), first = 0
  for at, part in parts {
    if part.end.kind == :closing and at + 1 < parts.size { continue }
    periods.push(parts[first..at + 1])
    first = at + 1
  }

  periods
}

// Returns the decisions that each period has to note.
pub fn noted_decisions(tenths: Int, rows: [Row]) -> List<List<Int>> {
  parts_by_period(tenths, rows).map(
    own => own.flat_map(
      part => [part.start.revision, part.end.revision, part.confirmed_by].filter_map(
        decision => decision
      )
    )
  )
}

// Returns each period's cells, apart from its working. `millionths` is the multiplier.
pub fn expected_periods(
  name: Int,
  tenths: Int,
  rows: [Row],
  millionths: Int = 1_000_000,
) -> List<Printed> {
  var periods = List<Printed>(), owed = 0
  for own in parts_by_period(tenths, rows) {
    (start, end) = (own[0].start, own[own.size - 1].end)
    status = own.map(each => each.status).max_by(each => Int(each)) else panic("it has a part")

    // A unit is billed for as long as half of one is owed. What's left over, either way, is
    // forgotten at an actual reading or a flag.
    var billed = 0
    owed += own.sum(each => each.used) * millionths
    while owed >= 500_000 {
      billed += 1
      owed -= 1_000_000
    }

    if end.is_read() or status == :review { owed = 0 }
    periods.push(Printed {
      meter: "{name}",
      from: date_of(start.day),
      to: date_of(end.day),
      start: "{start.face}",
      start_kind: start.kind.name,
      end: "{end.face}",
      end_kind: end.kind.name,
      used: if status == :review { "" } else { "{billed}" },
      status: status.name,
    })
  }

  periods
}

test "every period matches the model, for two supplies in one file" (
  first: History,
  second: History,
) {
  expect report_for(file_for([first, second])).map(period => period.without_working())
    == expected_periods(0, first.tenths, first.rows())
      + expected_periods(1, second.tenths, second.rows())
}

test "every period matches the model when actual readings are wrong" (history: History) {
  // Each estimate in turn is passed off as an actual reading, and stays one.
  var all = history.rows()
  for at in 0..all.size {
    if all[at][0].kind != :estimated { continue }
    all[at][0].kind = :actual
    expect report_for(file_with_rows(history, all)).map(period => period.without_working())
      == expected_periods(0, history.tenths, all)
  }
}

// Generated readings seldom equal a closing or an opening reading of their own date.
test "every order of four rows on one date matches the model" {
  visits: List<Visit> = [:read, :estimate(1), :replace(0, false), :replace(2, false)]
  var choices = List<Step>()
  for visit in visits {
    for used in 0..=1 { choices.push(Step { wait: :none_at_all, used, visit }) }
  }

  for code in 0..choices.size.pow(4) {
    steps = List.filled_by(4, at => choices[code / choices.size.pow(at) % choices.size])
    history = History { tenths: 990, first_face: 0, steps }
    expect report_for(file_for([history])).map(period => period.without_working())
      == expected_periods(0, history.tenths, history.rows())
  }
}
