// Generates an export with wrong readings and an analyst's decisions about it, and compares the
// report with the model of periods. What a decision does, and when it's refused, is written from
// README.md and NOTES.md.
import random { Rng }
import ./generated_histories {
  History, Row, Sighting, date_of, file_with_rows, long_history, with_multiplier,
}
import ./model_of_periods { expected_periods, noted_decisions, sightings_in_order }
import ./refusals { BadFile }
import ./runs { Printed, report_for }

pub type Verb = amend | estimate | discard | confirm

// A sighting names a finding by its `id`.
pub data Finding { id: Int, day: Int, face: Int, verb: Verb, value: Int }

fn Finding.names(self, sighting: Sighting) -> Bool {
  sighting.is_read() and sighting.day == @day and sighting.face == @face
}

pub fn Finding.note(self) -> Text {
  match @verb {
    :amend => "{@face} on {date_of(@day)} amended to {@value}"
    :estimate => "{@face} on {date_of(@day)} estimated as {@value}"
    :discard => "{@face} on {date_of(@day)} discarded"
    :confirm => "{@value} confirmed up to {date_of(@day)}"
  }
}

// `decided` is `exported` with the findings applied. Each of `refused` would refuse the run if it
// came after the findings that are paired with it.
pub data DecidedHistory {
  history: History,
  exported: List<Row>,
  decided: List<Row>,
  findings: List<Finding> = [],
  refused: List<(List<Finding>, Finding)> = [],
}

fn DecidedHistory.named_by(self, finding: Finding) -> List<Sighting> {
  @exported.flat_map(row => row.filter(sighting => finding.names(sighting)))
}

fn DecidedHistory.with_finding(self, finding: Finding) -> List<Row> {
  var all = copy @decided
  for at, row in @exported {
    for side, sighting in row {
      if not finding.names(sighting) { continue }
      edit changed = all[at][side]
      if finding.verb == :confirm {
        changed.confirmation = (finding.id, finding.value)
        continue
      }

      changed.revision = finding.id
      if finding.verb == :discard {
        changed.kind = :discarded
      } else {
        changed.face = finding.value
      }

      if finding.verb == :estimate { changed.kind = :estimated }
    }
  }

  all
}

// Returns the two sightings that a total would lie between, if it can be confirmed there.
fn DecidedHistory.span_of(self, finding: Finding) -> (Sighting, Sighting)? {
  all = sightings_in_order(@with_finding(finding))
  at = try all.find_where(each => each.confirmation == (finding.id, finding.value))
  previous = try all[..at].last_where(each => each.is_read())
  if all[at].kind == :opening or previous.day == all[at].day { none } else { (previous, all[at]) }
}

fn DecidedHistory.allows(self, finding: Finding) -> Bool {
  named = @named_by(finding)
  (is_closing, is_opening) =
    (named.any(each => each.kind == :closing), named.any(each => each.kind == :opening))
  if named.is_empty() or is_closing and is_opening { return false }
  if (is_closing or is_opening) and finding.verb is :estimate | :discard { return false }
  for other in @findings {
    if other.day != finding.day or other.face != finding.face { continue }
    if (other.verb, finding.verb) is not (:amend, :confirm) | (:confirm, :amend) { return false }
  }

  finding.verb != :confirm
    or @span_of(finding) is some((start, end))
      and (start.face + finding.value) % end.faces == end.face
}

fn DecidedHistory.propose(edit self, verb: Verb, edit rng: Rng) {
  all = @exported.flat_map(row => row)
  Sighting { day, face, .. } = all[rng.below(all.size)]
  var finding = Finding { id: @findings.size, day, face, verb, value: 0 }

  // Another reading's number makes for copies, and for moves across a replacement.
  faces = @named_by(finding).map(each => each.faces).min() else 10
  finding.value = (all[rng.below(all.size)].face + rng.below(2) * rng.below(20)) % faces
  if verb == :confirm and rng.below(5) > 0 and @span_of(finding) is some((start, end)) {
    finding.value = (end.face - start.face).floor_mod(end.faces) + rng.below(5) / 2 * end.faces
  }

  if @allows(finding) {
    @decided = @with_finding(finding)
    @findings.push(finding)
  } else {
    @refused.push((@findings, finding))
  }
}

pub fn DecidedHistory.new(seed: u64) -> DecidedHistory {
  var rng = random.new(seed), exported = List<Row>()
  history = long_history(edit rng)
  for row in history.rows() {
    exported.push(row)
    if rng.below(6) == 0 {
      exported[exported.size - 1][0].face = rng.below(row[0].faces)
    }

    if rng.below(6) == 0 and row.size == 1 { exported.push(row) }
  }

  var case = DecidedHistory { history, exported, decided: exported }
  for _ in 0..rng.below(5) { case.propose(Verb.all[min(rng.below(4), 2)], edit rng) }
  for _ in 0..rng.below(5) { case.propose(:confirm, edit rng) }
  rng.shuffle(edit case.findings)
  case
}

// Without `millionths`, the export has no column for a multiplier.
pub fn DecidedHistory.report(self, millionths: Int? = none) -> List<Printed> {
  lines = @findings.map(finding => {
    value = if finding.verb == :discard { "" } else { "{finding.value}" }
    "0,{date_of(finding.day)},{finding.face},{finding.verb.name},{value}"
  })

  var export = file_with_rows(@history, @exported)
  if millionths is some(given) { export = with_multiplier(export, given) }
  report_for(export, lines.map(line => line[..]))
}

test "every period and its notes match the model" (seed: u64) {
  case = DecidedHistory(seed)
  periods = case.report()
  expect periods.map(period => period.without_working())
    == expected_periods(0, case.history.tenths, case.decided)

  all_notes = case.findings.map(finding => finding.note())
  for at, ids in noted_decisions(case.history.tenths, case.decided) {
    notes = case.findings.filter(finding => ids.has(finding.id)).map(finding => finding.note())
    clauses = periods[at].clauses()
    first = clauses.find_where(clause => all_notes.has(clause)) else clauses.size
    expect clauses[first..] == notes
  }
}

test "each decision that the model refuses is reported on its own line" (seed: u64) {
  case = DecidedHistory(seed)
  for (before, finding) in case.refused {
    var lines = List<Text>()
    _ = DecidedHistory { ..case, findings: before + [finding] }.report() catch BadFile(file) {
      lines = file.problems.map(problem => "{problem.source.name} {problem.line}")
    }

    expect lines == ["decisions {before.size + 2}"]
  }
}

test "amendments and estimates only add notes to what such an export would print" (seed: u64) {
  var case = DecidedHistory(seed)
  case.findings.retain(finding => finding.verb is :amend | :estimate)
  case.decided = case.exported
  for finding in copy case.findings { case.decided = case.with_finding(finding) }

  notes = case.findings.map(finding => finding.note())
  var periods = case.report()
  for edit period in periods {
    period.how = period.clauses().filter(clause => not notes.has(clause)).join("; ")
  }

  expect periods == report_for(file_with_rows(case.history, case.decided))
}

// This knows nothing of the rules, and only compares two runs.
test "the exported number of a revised reading affects no amount or flag" (seed: u64) {
  case = DecidedHistory(seed)
  var garbled = copy case
  for finding in case.findings {
    if finding.verb == :confirm { continue }
    face = 7777 + finding.id
    for edit row in garbled.exported {
      for edit sighting in row {
        if finding.names(sighting) { sighting.face = face }
      }
    }

    for edit other in garbled.findings {
      if other.day == finding.day and other.face == finding.face { other.face = face }
    }
  }

  expect garbled.report().map(period => (period.used, period.status))
    == case.report().map(period => (period.used, period.status))
}

fn without_periods_between_copies(periods: [Printed]) -> List<Printed> {
  periods.filter(
    period => period.from != period.to
      or period.start != period.end
      or period.start_kind != period.end_kind
  )
}

// This knows nothing of the rules either. A copy is no new evidence, whether the reading is right,
// wrong, amended or confirmed.
test "giving an actual reading twice in a row changes no other period, nor its words" (seed: u64) {
  case = DecidedHistory(seed)
  expected = without_periods_between_copies(case.report())
  for at, row in case.exported {
    if case.decided[at][0].kind != :actual { continue }
    var repeated = copy case
    repeated.exported.insert(at, row)
    expect without_periods_between_copies(repeated.report()) == expected
  }
}
