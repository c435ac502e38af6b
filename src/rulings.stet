// Checks one supply's decisions against its export, and applies them to its readings.
import ./confirmations
import ./decisions { Change, Decision, Target, refusal }
import ./meters { Confirmation, Kind, Line, Reading }
import ./rows { BadFile, Problem }

pub data Revision { change: Change, line: Line }

// One supply's decisions, by what they name.
pub data Rulings { revisions: Map<Target, Revision>, totals: Map<Target, Confirmation> }

fn target_of(reading: Reading) -> Target { Target { day: reading.day, number: reading.value } }

// Returns a reading as the decision that amends, estimates or discards it says, if there is one.
pub spec fn as_decided(own: [Decision], reading: Reading) -> Reading {
  if reading.kind == :estimated { return reading }
  decision = own.last_where(
    each => each.target == Target { day: reading.day, number: reading.value }
      and each.action is :revise(_)
  ) else return reading
  (day, revised_on) = (reading.day, decision.line)
  match decision.action {
    :revise(:amend(value)) => Reading { day, value, kind: reading.kind, revised_on }
    :revise(:estimate(value)) => Reading { day, value, kind: :estimated, revised_on }
    else => Reading { day, value: 0, kind: :discarded, revised_on }
  }
}

// `kinds` are those of the exported readings that have the decision's date and number.
fn check_target(decision: Decision, kinds: [Kind]) {
  named = decision.target.words()
  if kinds.all(kind => kind == :estimated) {
    fail refusal(
      decision.line,
      "\"{decision.meter}\" has no actual, closing or opening reading of {named}",
    )
  }

  if kinds.has(:closing) and kinds.has(:opening) {
    fail refusal(decision.line, "{named} is both a closing and an opening reading")
  }

  if decision.action is :revise(:estimate(_) | :discard)
      and (kinds.has(:closing) or kinds.has(:opening)) {
    fail refusal(decision.line, "a closing or opening reading can't be discarded or estimated")
  }
}

// Returns the line of an earlier decision that this one can't go with.
fn Rulings.clash(self, decision: Decision) -> Line? {
  if @revisions.get(decision.target) is some(earlier)
      and not (earlier.change is :amend(_) and decision.action is :confirm(_)) {
    return earlier.line
  }

  if decision.action is :revise(:amend(_)) { return none }
  @totals.get(decision.target)?.line
}

fn Rulings.add(edit self, decision: Decision) {
  Decision { line, target, action, meter: _ } = decision
  if @clash(decision) is some(earlier) {
    fail refusal(line, "{target.words()} already has a decision, on line {earlier}")
  }

  match action {
    :revise(change) => @revisions[target] = Revision { change, line }
    :confirm(total) => @totals[target] = Confirmation { total, line }
  }
}

// Reports every decision that can't be made about these exported readings.
pub fn Rulings.new(own: [Decision], exported: [Reading]) -> Rulings {
  claim if succeeds {
    every reading: Reading { result.revised(reading) == as_decided(own, reading) }
  }

  var kinds = Map<Target, List<Kind>>()
  for decision in own { kinds[decision.target] = [] }
  for reading in exported {
    if edit kinds.get(target_of(reading)) is some(found) { _ = found.push_unique(reading.kind) }
  }

  var rulings = Rulings { revisions: Map(), totals: Map() }, problems = List<Problem>()
  for at, decision in own {
    invariant if problems.is_empty() {
      every reading: Reading { rulings.revised(reading) == as_decided(own[..at], reading) }
    }

    {
      check_target(decision, kinds.get(decision.target) else panic("every target was added"))
      rulings.add(decision)
    } catch problem {
      problems.push(problem)
    }
  }

  if not problems.is_empty() { fail BadFile { problems } }
  rulings
}

// Returns what the export should have said in place of this reading.
pub fn Rulings.revised(self, reading: Reading) -> Reading {
  if reading.is_estimate() { return reading }
  revision = @revisions.get(target_of(reading)) else return reading
  revised_on = revision.line
  match revision.change {
    :amend(value) => Reading { ..reading, value, revised_on }
    :estimate(value) => Reading { day: reading.day, value, kind: :estimated, revised_on }
    :discard => Reading { day: reading.day, value: 0, kind: :discarded, revised_on }
  }
}

pub fn Rulings.wanted_totals(self) -> confirmations.Wanted {
  var wanted = Map<Reading, Confirmation>()
  for target, confirmation in @totals {
    wanted[@revised(Reading { day: target.day, value: target.number, kind: :actual })] =
      confirmation
  }

  wanted
}

// Rule 9: a revised reading comes out the same, whatever number was exported.
pub proof fn the_exported_number_is_forgotten(
  rulings: Rulings,
  reading: Reading,
  other_rulings: Rulings,
  other: Reading,
) {
  require reading.is_actual(), other == Reading { ..reading, value: other.value }
  require rulings.revisions.has(target_of(reading))
  require other_rulings.revisions.get(target_of(other)) == rulings.revisions.get(target_of(reading))

  claim other_rulings.revised(other) == rulings.revised(reading)
}
