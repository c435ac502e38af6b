// Checks one supply's decisions against its export, and applies them to its readings.
import ./confirmations { Total }
import ./decisions { Change, Decision, Target }
import ./meters { ConfirmKey, Confirmation, Kind, Line, Reading }
import ./refusals { BadFile, Problem }

pub data Revision { change: Change, line: Line }

// One supply's decisions, by what they name.
pub data Rulings { revisions: Map<Target, Revision>, totals: Map<Target, Confirmation> }

fn target_of(reading: Reading) -> Target { Target { day: reading.day, number: reading.value } }

spec fn revising(own: [Decision], target: Target) -> Decision? {
  own.last_where(each => each.target == target and each.action is :revise(_))
}

// Returns a reading as the decision that amends, estimates or discards it says, if there is one.
pub spec fn as_decided(own: [Decision], reading: Reading) -> Reading {
  if reading.kind == :estimated { return reading }
  decision = revising(own, Target { day: reading.day, number: reading.value }) else return reading
  (day, revised_on) = (reading.day, decision.line)
  match decision.action {
    :revise(:amend(value)) => Reading { day, value, kind: reading.kind, revised_on }
    :revise(:estimate(value)) => Reading { day, value, kind: :estimated, revised_on }
    else => Reading { day, value: 0, kind: :discarded, revised_on }
  }
}

// Returns the key that the readings with this target have, after any amendment.
spec fn key_as_decided(own: [Decision], target: Target) -> ConfirmKey {
  if revising(own, target) is some(decision) and decision.action is :revise(:amend(value)) {
    ConfirmKey { day: target.day, value, revised_on: decision.line }
  } else {
    ConfirmKey { day: target.day, value: target.number, revised_on: meters.unrevised }
  }
}

// Says whether some decision confirms this total, up to its reading as that's been revised.
pub spec fn is_decided(own: [Decision], total: Total) -> Bool {
  any decision in own {
    decision.action == :confirm(total.confirmation.total)
      and decision.line == total.confirmation.line
      and total.up_to == key_as_decided(own, decision.target)
  }
}

spec fn Rulings.holds(self, decision: Decision) -> Bool {
  match decision.action {
    :revise(change) => @revisions.get(decision.target) == Revision { change, line: decision.line }
    :confirm(total) => @totals.get(decision.target) == Confirmation { total, line: decision.line }
  }
}

// Returns the kinds of the readings that have each decision's date and number.
fn kinds_by_target(own: [Decision], exported: [Reading]) -> Map<Target, List<Kind>> {
  claim every target, found in result {
    every kind in found {
      any reading in exported { target_of(reading) == target and reading.kind == kind }
    }
  }

  var kinds = Map<Target, List<Kind>>()
  for decision in own { kinds[decision.target] = [] }
  for reading in exported {
    if edit kinds.get(target_of(reading)) is some(found) { _ = found.push_unique(reading.kind) }
  }

  kinds
}

// `kinds` are those of the exported readings that have the decision's date and number.
fn check_target(decision: Decision, kinds: [Kind]) {
  named = decision.target.words()
  if kinds.all(kind => kind == :estimated) {
    fail refusals.in_decisions(
      decision.line,
      "\"{decision.meter}\" has no actual, closing or opening reading of {named}",
    )
  }

  if kinds.has(:closing) and kinds.has(:opening) {
    fail refusals.in_decisions(decision.line, "{named} is both a closing and an opening reading")
  }

  if decision.action is :revise(:estimate(_) | :discard)
      and (kinds.has(:closing) or kinds.has(:opening)) {
    fail refusals.in_decisions(
      decision.line,
      "a closing or opening reading can't be discarded or estimated",
    )
  }
}

// Returns the line of an earlier decision that this one can't go with.
fn Rulings.clash(self, decision: Decision) -> Line? {
  if @revisions.get(decision.target) is some(earlier)
      and not (earlier.change is :amend(_) and decision.action is :confirm(_)) {
    return earlier.line
  }

  if decision.action is :revise(:amend(_)) { return none }
  @totals.get(decision.target)?.line
}

fn Rulings.add(edit self, decision: Decision) {
  Decision { line, target, action, meter: _ } = decision
  if @clash(decision) is some(earlier) {
    fail refusals.in_decisions(line, "{target.words()} already has a decision, on line {earlier}")
  }

  match action {
    :revise(change) => @revisions[target] = Revision { change, line }
    :confirm(total) => @totals[target] = Confirmation { total, line }
  }
}

// Reports every decision that can't be made about these exported readings.
pub fn Rulings.new(own: [Decision], exported: [Reading]) -> Rulings {
  claim if succeeds {
    every reading: Reading { result.revised(reading) == as_decided(own, reading) }
  }

  claim if succeeds {
    every total: Total { result.wants(total) == is_decided(own, total) }
  }

  // Rule 11: each decision names some reading, and none takes the place of another.
  claim if succeeds {
    every decision in own {
      result.holds(decision) and any reading in exported {
        reading.kind != :estimated and target_of(reading) == decision.target
      }
    }
  }

  kinds = kinds_by_target(own, exported)
  var rulings = Rulings { revisions: Map(), totals: Map() }, problems = List<Problem>()
  for at, decision in own {
    invariant if problems.is_empty() {
      every reading: Reading { rulings.revised(reading) == as_decided(own[..at], reading) }
    }

    invariant if problems.is_empty() {
      every target: Target { rulings.key_for(target) == key_as_decided(own[..at], target) }
    }

    invariant if problems.is_empty() {
      every done in own[..at] { rulings.holds(done) }
    }

    invariant every target, confirmation in rulings.totals {
      any done in own {
        done.target == target
          and done.line == confirmation.line
          and done.action == :confirm(confirmation.total)
      }
    }

    {
      check_target(decision, kinds.get(decision.target) else panic("every target was added"))
      rulings.add(decision)
    } catch problem {
      problems.push(problem)
    }
  }

  if not problems.is_empty() { fail BadFile { problems } }
  rulings
}

// Returns what the export should have said in place of this reading.
pub fn Rulings.revised(self, reading: Reading) -> Reading {
  if reading.is_estimate() { return reading }
  revision = @revisions.get(target_of(reading)) else return reading
  revised_on = revision.line
  match revision.change {
    :amend(value) => Reading { ..reading, value, revised_on }
    :estimate(value) => Reading { day: reading.day, value, kind: :estimated, revised_on }
    :discard => Reading { day: reading.day, value: 0, kind: :discarded, revised_on }
  }
}

// Returns the key that finds a target's readings once they're revised. Of the revisions, only an
// amendment can go with a confirmed total.
fn Rulings.key_for(self, target: Target) -> ConfirmKey {
  claim every reading: Reading {
    if target_of(reading) == target
        and reading.revised_on == meters.unrevised
        and @revised(reading).is_actual() {
      @revised(reading).confirm_key() == result
    }
  }

  if @revisions.get(target) is some(revision) and revision.change is :amend(value) {
    return ConfirmKey { day: target.day, value, revised_on: revision.line }
  }

  ConfirmKey { day: target.day, value: target.number, revised_on: meters.unrevised }
}

pub fn Rulings.wanted_totals(self) -> List<Total> {
  claim every total: Total { result.has(total) == @wants(total) }

  var wanted = List<Total>()
  for target, confirmation in @totals {
    wanted.push(Total { up_to: @key_for(target), confirmation })
  }

  wanted
}

pub spec fn Rulings.wants(self, total: Total) -> Bool {
  any target, confirmation in @totals { total == Total { up_to: @key_for(target), confirmation } }
}

// Rule 9: a revised reading comes out the same, whatever number was exported.
pub proof fn the_exported_number_is_forgotten(
  rulings: Rulings,
  reading: Reading,
  other_rulings: Rulings,
  other: Reading,
) {
  require reading.is_actual(), other == Reading { ..reading, value: other.value }
  require rulings.revisions.has(target_of(reading))
  require other_rulings.revisions.get(target_of(other)) == rulings.revisions.get(target_of(reading))

  claim other_rulings.revised(other) == rulings.revised(reading)
}
