// Gathers a file's rows by name, into each supply's history of meters and readings.
import ./decided_meters
import ./decisions { Decision }
import ./meters { Reading, Supply }
import ./ordering { Entry }
import ./refusals { BadFile, Problem }
import ./rows { Row, Setup }
import ./tallies { is_confirmed_by, times_given, times_in, times_kept }

// `own_rows` are all the rows that have one name, so there's at least one.
fn supply_from(own_rows: [Row], own_decisions: [Decision]) -> Supply {
  claim if succeeds { result.name == own_rows[0].meter }
  claim if succeeds {
    every reading: Reading {
      times_kept(result.meters, reading)
        == own_rows.sum(row => times_in(row, own_decisions, reading))
    }
  }

  claim if succeeds { is_confirmed_by(result.meters, own_decisions) }

  name = own_rows[0].meter
  var found: Setup? = none, entries = List<Entry>()
  for row in own_rows {
    match row.content {
      :setup(_) if found is not none => {
        fail refusals.in_readings(row.line, "\"{name}\" already has a row of kind meter")
      }
      :setup(setup) => found = setup
      :event(event) => entries.push(Entry { line: row.line, event })
    }
  }

  setup = found else fail refusals.in_readings(
    own_rows[0].line,
    "\"{name}\" needs a row of kind meter, with its dials and max_daily",
  )

  history = decided_meters.meters_in(entries, setup.dials, own_decisions)
  Supply { name, daily_max: setup.daily_max, multiplier: setup.multiplier, meters: history }
}

// Returns the supplies in the order that the file first names them. It reports what first goes
// wrong for each supply.
fn supplies_from(take file: List<Row>, decided: [Decision]) -> List<Supply> {
  // Each name in the file has one supply.
  claim if succeeds {
    every row in old file { result.count(supply => supply.name == row.meter) == 1 }
  }

  // No reading is dropped, repeated or given to another supply, and only a decision alters one.
  claim if succeeds {
    every supply in result {
      every reading: Reading {
        times_kept(supply.meters, reading) == times_given(old file, decided, supply.name, reading)
      }
    }
  }

  // Each decision reaches a supply, whose confirmed totals are just those of its own decisions.
  claim if succeeds {
    every decision in decided { result.count(supply => supply.name == decision.meter) == 1 }
  }

  claim if succeeds {
    every supply in result {
      is_confirmed_by(supply.meters, decided.filter(decision => decision.meter == supply.name))
    }
  }

  var supplies = List<Supply>(), problems = List<Problem>()
  groups = file.group_by(row => row.meter)
  drop(file)  // The groups are copies, and the rows take a lot of memory.
  decided_for = decided.group_by(decision => decision.meter)
  for own_name, own_rows in groups {
    invariant every name: Text {
      if problems.is_empty() {
        supplies.count(supply => supply.name == name)
          == if groups.has(name) and not _rest.has(name) { 1 } else { 0 }
      }
    }

    supplies.push(supply_from(own_rows, decided_for.get(own_name) else [])) catch e {
      match e {
        Problem(problem) => problems.push(problem)
        BadFile(refused) => problems.extend(refused.problems)
      }
    }
  }

  for decision in decided {
    if groups.has(decision.meter) { continue }
    problems.push(refusals.in_decisions(decision.line, "\"{decision.meter}\" has no readings"))
  }

  if not problems.is_empty() {
    fail BadFile { problems: problems.sorted_by(problem => (Int(problem.source), problem.line)) }
  }

  supplies
}

pub fn read_supplies(text: Str, decided: [Decision] = []) -> List<Supply> {
  supplies_from(rows.read_rows(text), decided)
}
