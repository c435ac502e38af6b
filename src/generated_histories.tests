// Generates what really happened at a supply, and the rows that an analyst would have of it.
import random { Rng }
import time
import ./meters { Kind }
import ./samples { file_of, file_with_multipliers }

// Small dials make rollovers and ambiguity common.
pub type Face = Int where 0 <= it <= 99
pub type TenthsPerDay = Int where 0 <= it <= 999

// Half of all visits are on the same date as the one before.
pub type Wait = none_at_all | days(Days)
pub type Days = Int where 1 <= it <= 12
pub type Use = Int where 0 <= it <= 30

pub type Visit =
  | read
  | estimate(too_high_by: Face)  // Near a whole turn, that's the same as too low.
  | replace(opening: Face, has_one_dial: Bool)

pub data Step { wait: Wait, used: Use, visit: Visit }
pub type Steps = List<Step> where it.size <= 12
pub data History { tenths: TenthsPerDay, first_face: Face, steps: Steps }

// A test's own History is mostly too short for shares by days, or for decisions to meet each other.
pub fn long_history(edit rng: Rng) -> History {
  most = if rng.below(3) == 0 { 2 } else { 31 }
  steps = List.filled_by(1 + rng.below(12), _ => Step {
    wait: if rng.below(3) == 0 { :none_at_all } else { :days(1 + rng.below(12)) },
    used: rng.below(most),
    visit: match rng.below(7) {
      0 => :replace(rng.below(3), rng.below(4) == 0)
      1 => :estimate(rng.below(100))
      2 => :estimate(rng.below(3))
      else => :read
    },
  })

  History { tenths: rng.below(120), first_face: rng.below(100), steps }
}

// A row whose numbers needn't follow from any use, for tests that need no true history.
pub type AnyRow =
  | read(Face)
  | estimate(Face)
  | replace(closing: Face, opening: Face, has_one_dial: Bool)

// A maximum that's low enough for such rows to have one explanation fairly often.
pub type FewTenthsPerDay = Int where 0 <= it <= 80

// `faces` is how many values the dials can show, and `excess` is how far ahead of them `face` is.
pub data Sighting {
  day: Int,
  face: Int,
  faces: Int,
  kind: Kind,
  excess: Int = 0,
  revision: Int? = none,             // the decision that changed it
  confirmation: (Int, Int)? = none,  // the decision that confirms a total up to it, and that total
}

pub fn Sighting.is_read(self) -> Bool { @kind != :estimated and @kind != :discarded }

// A reading is one sighting, and a replacement is two.
pub type Row = List<Sighting>

pub fn History.rows(self) -> List<Row> {
  var rows = List<Row>(), day = 0, face: Int = @first_face, faces = 100
  for step in @steps {
    if step.wait is :days(days) { day += days }
    face = (face + step.used) % faces
    match step.visit {
      :read => rows.push([Sighting { day, face, faces, kind: :actual }])
      :estimate(too_high_by) => {
        excess = too_high_by % faces
        rows.push([
          Sighting { day, face: (face + excess) % faces, faces, kind: :estimated, excess },
        ])
      }
      :replace(opening, has_one_dial) => {
        closing = Sighting { day, face, faces, kind: :closing }
        faces = if has_one_dial { 10 } else { 100 }
        face = opening % faces
        rows.push([closing, Sighting { day, face, faces, kind: :opening }])
      }
    }
  }

  rows
}

pub fn date_of(day: Int) -> Text {
  date = time.Date.of(2026, 1, 1)?.plus_days(day) else panic("the dates are near 2026")
  "{date}"
}

fn line_of(name: Str, row: Row) -> Text {
  first = row[0]
  [closing, opening] =
    row else return "{name},{first.kind.name},{date_of(first.day)},{first.face},,,"

  dials = if opening.faces == closing.faces { "" } else if opening.faces == 10 { "1" } else { "2" }
  "{name},replaced,{date_of(first.day)},{closing.face},{opening.face},{dials},"
}

fn setup_line(name: Str, history: History) -> Text {
  "{name},meter,,,,2,{history.tenths / 10}.{history.tenths % 10}"
}

// The supplies are called 0, 1 and so on. Their rows are mixed together, with the latest date
// first.
pub fn file_for(histories: [History]) -> Text {
  var dated = List<(Int, Text)>()
  for name, history in histories {
    dated.push((Int.min_value(), setup_line("{name}", history)))
    for row in history.rows() { dated.push((-row[0].day, line_of("{name}", row))) }
  }

  dated.sort_by(((order, _)) => order)
  file_of(dated.map(each => each.1[..]))
}

// Writes these rows of one supply, in the order that they're given.
pub fn file_with_rows(history: History, rows: [Row]) -> Text {
  lines = [setup_line("0", history)] + rows.map(row => line_of("0", row))
  file_of(lines.map(line => line[..]))
}

// Gives this multiplier to every supply in a file.
pub fn with_multiplier(text: Str, millionths: Int) -> Text {
  multiplier = "{millionths / 1_000_000}.{(millionths % 1_000_000).zero_pad(6)}"
  lines = text.lines()[1..]
    .map(line => if line.contains(",meter,") { "{line},{multiplier}" } else { "{line}," })
  file_with_multipliers(lines.map(line => line[..]))
}
