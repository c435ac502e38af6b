// Checks one supply's decisions against its export, and applies them to its readings.
import ./decisions { Decision, Target, refusal }
import ./meters { Kind, Reading }
import ./rows { BadFile, Problem }

// One supply's decisions, by what they name.
pub data Rulings { revisions: Map<Target, Decision> }

fn target_of(reading: Reading) -> Target { Target { day: reading.day, number: reading.value } }

// `kinds` are those of the exported readings that have the decision's date and number.
fn check_target(decision: Decision, kinds: [Kind]) {
  named = decision.target.words()
  if kinds.all(kind => kind == :estimated) {
    fail refusal(
      decision.line,
      "\"{decision.meter}\" has no actual, closing or opening reading of {named}",
    )
  }

  if kinds.has(:closing) and kinds.has(:opening) {
    fail refusal(decision.line, "{named} is both a closing and an opening reading")
  }

  if decision.action is :estimate(_) | :discard and (kinds.has(:closing) or kinds.has(:opening)) {
    fail refusal(decision.line, "a closing or opening reading can't be discarded or estimated")
  }
}

fn Rulings.add(edit self, decision: Decision) {
  if @revisions.get(decision.target) is some(earlier) {
    fail refusal(
      decision.line,
      "{decision.target.words()} already has a decision, on line {earlier.line}",
    )
  }

  @revisions[decision.target] = decision
}

// Reports every decision that can't be made about these exported readings.
pub fn Rulings.new(own: [Decision], exported: [Reading]) -> Rulings {
  var kinds = Map<Target, List<Kind>>()
  for decision in own { kinds[decision.target] = [] }
  for reading in exported {
    if edit kinds.get(target_of(reading)) is some(found) { _ = found.push_unique(reading.kind) }
  }

  var rulings = Rulings { revisions: Map() }, problems = List<Problem>()
  for decision in own {
    {
      check_target(decision, kinds.get(decision.target) else panic("every target was added"))
      rulings.add(decision)
    } catch problem {
      problems.push(problem)
    }
  }

  if not problems.is_empty() { fail BadFile { problems } }
  rulings
}

// Returns what the export should have said in place of this reading.
pub fn Rulings.revised(self, reading: Reading) -> Reading {
  if reading.is_estimate() { return reading }
  decision = @revisions.get(target_of(reading)) else return reading
  revised_on = decision.line
  match decision.action {
    :amend(value) => Reading { ..reading, value, revised_on }
    :estimate(value) => Reading { day: reading.day, value, kind: :estimated, revised_on }
    :discard => Reading { day: reading.day, value: 0, kind: :discarded, revised_on }
  }
}
