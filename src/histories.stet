// Gathers a file's rows into each supply's history of meters and readings.
import ./confirmations
import ./decisions { Decision }
import ./meters { Dials, Meter, Reading, Supply, full_turn }
import ./ordering { Entry }
import ./refusals { BadFile, Problem }
import ./rows { Event, Replacement, Row, Setup }
import ./rulings { Rulings }

spec fn readings_in(event: Event) -> [Reading] {
  match event {
    :read(reading) => [reading]
    :replaced(replacement) => [replacement.closing, replacement.opening]
  }
}

// Returns how many times the rows give this reading for the supply called `name`, once its own
// decisions have revised them.
spec fn times_given(file: [Row], decided: [Decision], name: Text, reading: Reading) -> Int {
  own = decided.filter(decision => decision.meter == name)
  file.filter(row => row.meter == name).sum(row => times_in(row, own, reading))
}

spec fn times_in(row: Row, own: [Decision], reading: Reading) -> Int {
  if row.content is :event(event) { times_decided(event, own, reading) } else { 0 }
}

spec fn times_decided(event: Event, own: [Decision], reading: Reading) -> Int {
  readings_in(event).count(exported => rulings.as_decided(own, exported) == reading)
}

spec fn times_kept(history: [Meter], reading: Reading) -> Int {
  history.sum(meter => meter.readings.count_of(reading))
}

// Says whether the meters have every total that's confirmed, and no other, ready to be billed.
spec fn is_confirmed_by(history: [Meter], own: [Decision]) -> Bool {
  (every meter in history { confirmations.are_in_place(meter.confirmed, meter.readings) })
    and every total: confirmations.Total {
      confirmations.has_total(history, total) == rulings.is_decided(own, total)
    }
}

fn fitted(reading: Reading, dials: Dials, line: Int) -> Reading {
  if reading.value >= full_turn(dials) {
    message = "{reading.value} doesn't fit on {dials.with_noun("dial", "dials")}"
    if reading.revised_on != meters.unrevised {
      fail refusals.in_decisions(reading.revised_on, message)
    }

    fail refusals.in_readings(line, message)
  }

  reading
}

fn meters_in(entries: [Entry], first_dials: Dials) -> List<Meter> {
  claim if succeeds {
    every at in 1..result.size { meters.is_replaced_by(result[at - 1], result[at]) }
  }

  claim if succeeds {
    every reading: Reading {
      times_kept(result, reading)
        == entries.sum(entry => readings_in(entry.event).count_of(reading))
    }
  }

  claim if succeeds {
    every meter in result { meter.confirmed.is_empty() }
  }

  var history = List<Meter>(), dials = first_dials, readings = List<Reading>()
  ordered = ordering.in_order(entries)
  for at, entry in ordered {
    invariant every i in 1..history.size { meters.is_replaced_by(history[i - 1], history[i]) }
    invariant if history.last() is some(replaced) {
      replaced.readings.last() is some(last)
        and readings.first() is some(first)
        and last.kind == :closing
        and first.kind == :opening
        and last.day == first.day
    }

    invariant every reading: Reading {
      times_kept(history, reading) + readings.count_of(reading)
        == ordered[..at].sum(done => readings_in(done.event).count_of(reading))
    }

    match entry.event {
      :read(reading) => readings.push(fitted(reading, dials, entry.line))
      :replaced(replacement) => {
        readings.push(fitted(replacement.closing, dials, entry.line))
        history.push(Meter { dials, readings })
        dials = replacement.dials else dials
        readings = [fitted(replacement.opening, dials, entry.line)]
      }
    }
  }

  history.push(Meter { dials, readings })
  history
}

fn exported_readings(entries: [Entry]) -> List<Reading> {
  var readings = List<Reading>()
  for entry in entries {
    match entry.event {
      :read(reading) => readings.push(reading)
      :replaced(replacement) => readings.extend([replacement.closing, replacement.opening])
    }
  }

  readings
}

fn revised(event: Event, ruled: Rulings) -> Event {
  match event {
    :read(reading) => :read(ruled.revised(reading))
    :replaced(Replacement { closing, opening, dials }) => :replaced(Replacement {
      closing: ruled.revised(closing),
      opening: ruled.revised(opening),
      dials,
    })
  }
}

fn decided_meters_in(
  entries: [Entry],
  first_dials: Dials,
  own_decisions: [Decision],
) -> List<Meter> {
  claim if succeeds {
    every reading: Reading {
      times_kept(result, reading)
        == entries.sum(entry => times_decided(entry.event, own_decisions, reading))
    }
  }

  claim if succeeds { is_confirmed_by(result, own_decisions) }

  // Most supplies have no decisions, and this is quicker.
  if own_decisions.is_empty() {
    prove every event: Event {
      every reading: Reading {
        times_decided(event, own_decisions, reading) == readings_in(event).count_of(reading)
      }
    }

    return meters_in(entries, first_dials)
  }

  ruled = Rulings(own_decisions, exported_readings(entries))
  as_decided = entries.map(entry => Entry { ..entry, event: revised(entry.event, ruled) })
  confirmations.confirm(meters_in(as_decided, first_dials), ruled.wanted_totals())
}

// `own_rows` are all the rows that have one name, so there's at least one.
fn supply_from(own_rows: [Row], own_decisions: [Decision]) -> Supply {
  claim if succeeds { result.name == own_rows[0].meter }
  claim if succeeds {
    every reading: Reading {
      times_kept(result.meters, reading)
        == own_rows.sum(row => times_in(row, own_decisions, reading))
    }
  }

  claim if succeeds { is_confirmed_by(result.meters, own_decisions) }

  name = own_rows[0].meter
  var found: Setup? = none, entries = List<Entry>()
  for row in own_rows {
    match row.content {
      :setup(_) if found is not none => {
        fail refusals.in_readings(row.line, "\"{name}\" already has a row of kind meter")
      }
      :setup(setup) => found = setup
      :event(event) => entries.push(Entry { line: row.line, event })
    }
  }

  setup = found else fail refusals.in_readings(
    own_rows[0].line,
    "\"{name}\" needs a row of kind meter, with its dials and max_daily",
  )

  history = decided_meters_in(entries, setup.dials, own_decisions)
  Supply { name, daily_max: setup.daily_max, multiplier: setup.multiplier, meters: history }
}

// Returns the supplies in the order that the file first names them. It reports what first goes
// wrong for each supply.
fn supplies_from(take file: List<Row>, decided: [Decision]) -> List<Supply> {
  // Each name in the file has one supply.
  claim if succeeds {
    every row in old file { result.count(supply => supply.name == row.meter) == 1 }
  }

  // No reading is dropped, repeated or given to another supply, and only a decision alters one.
  claim if succeeds {
    every supply in result {
      every reading: Reading {
        times_kept(supply.meters, reading) == times_given(old file, decided, supply.name, reading)
      }
    }
  }

  // Each decision reaches a supply, whose confirmed totals are just those of its own decisions.
  claim if succeeds {
    every decision in decided { result.count(supply => supply.name == decision.meter) == 1 }
  }

  claim if succeeds {
    every supply in result {
      is_confirmed_by(supply.meters, decided.filter(decision => decision.meter == supply.name))
    }
  }

  var supplies = List<Supply>(), problems = List<Problem>()
  groups = file.group_by(row => row.meter)
  drop(file)  // The groups are copies, and the rows take a lot of memory.
  decided_for = decided.group_by(decision => decision.meter)
  for own_name, own_rows in groups {
    invariant every name: Text {
      if problems.is_empty() {
        supplies.count(supply => supply.name == name)
          == if groups.has(name) and not _rest.has(name) { 1 } else { 0 }
      }
    }

    supplies.push(supply_from(own_rows, decided_for.get(own_name) else [])) catch e {
      match e {
        Problem(problem) => problems.push(problem)
        BadFile(refused) => problems.extend(refused.problems)
      }
    }
  }

  for decision in decided {
    if groups.has(decision.meter) { continue }
    problems.push(refusals.in_decisions(decision.line, "\"{decision.meter}\" has no readings"))
  }

  if not problems.is_empty() {
    fail BadFile { problems: problems.sorted_by(problem => (Int(problem.source), problem.line)) }
  }

  supplies
}

pub fn read_supplies(text: Str, decided: [Decision] = []) -> List<Supply> {
  supplies_from(rows.read_rows(text), decided)
}
