// Meters and their readings.
import time

pub type Dials = Int where 1 <= it <= 18  // A reading of 19 digits may not fit in an Int.

// The use that takes the dials all the way round, such as 10,000 for four dials.
pub type Turn = Int where 10 <= it <= 1_000_000_000_000_000_000

// What the dials show, or an amount used that's less than a turn of them.
pub type Units = Int where 0 <= it < 1_000_000_000_000_000_000

pub type DailyUse = Decimal(3)
pub type DailyMax = DailyUse where it >= 0

// How many billed units one unit on the dials stands for.
pub type Factor = Decimal(6)
pub type Multiplier = Factor where 0 < it <= 100_000

// A replacement's closing and opening readings are read off the dials, as an actual one is. A
// discarded reading only marks a date, and its value is 0.
pub type Kind = actual | estimated | closing | opening | discarded

// A line of the decisions file.
pub type Line = Size

// Lines count from 1. An optional one would make every reading and gap larger.
pub const unrevised: Line = 0

// A reading that a decision has changed names that decision, and doesn't keep its exported number.
// `==` compares that too, so it's only for finding the very same reading again, such as a stretch's
// own end. To compare one row with another, use a CopyKey or a ConfirmKey.
pub data Reading { day: time.DayNumber, value: Units, kind: Kind, revised_on: Line = unrevised }

pub fn Reading.date(self) -> time.Date { time.Date.from_day_number(@day) }

pub fn Reading.is_estimate(self) -> Bool { @kind == :estimated }

pub fn Reading.is_revised(self) -> Bool { @revised_on != unrevised }

pub fn Reading.is_usable(self) -> Bool {
  claim result == (@is_actual() or @kind == :estimated)

  @kind != :discarded
}

// Says whether it was read off the dials, as a closing or an opening reading is too.
pub fn Reading.is_actual(self) -> Bool {
  claim result == (@kind != :estimated and @kind != :discarded)

  @kind is :actual | :closing | :opening
}

// Says whether it's from a row of kind `actual`, and not from a replacement. Unlike a closing or an
// opening reading, it can be listed with the wrong meter, or have copies on its own meter.
pub fn Reading.is_actual_row(self) -> Bool { @kind == :actual }

// What a reading's copies share. It leaves out the decision, since an amended reading repeats
// another just as if the export had said so.
pub data CopyKey { day: time.DayNumber, value: Units, kind: Kind }

pub fn Reading.copy_key(self) -> CopyKey { CopyKey { day: @day, value: @value, kind: @kind } }

pub fn Reading.is_copy_of(self, other: Reading) -> Bool { @copy_key() == other.copy_key() }

// What the readings that one `confirm` names share. It differs from a CopyKey on purpose. It has no
// kind, since a decision names closing and opening readings along with actual rows. It has the
// decision, since a reading that's amended to equal another was exported with a different number.
pub data ConfirmKey { day: time.DayNumber, value: Units, revised_on: Line }

pub fn Reading.confirm_key(self) -> ConfirmKey {
  ConfirmKey { day: @day, value: @value, revised_on: @revised_on }
}

pub fn is_in_date_order(readings: [Reading]) -> Bool {
  every at in 1..readings.size { readings[at - 1].day <= readings[at].day }
}

pub spec fn are_successive_actuals(readings: [Reading], first: Int, last: Int) -> Bool {
  0 <= first < last < readings.size
    and readings[first].is_actual()
    and readings[last].is_actual()
    and every at in first + 1..last { not readings[at].is_actual() }
}

// A total that the analyst vouches for, and the line where they do.
pub data Confirmation { total: Units, line: Line }

pub fn brings_dials(used: Units, turn: Turn, start: Reading, end: Reading) -> Bool {
  (start.value + used) % turn == end.value
}

// One physical meter, from when it was fitted until it was replaced. `confirmed` has totals by the
// two successive actual readings that they lie between.
pub data Meter {
  dials: Dials,
  readings: List<Reading>,
  confirmed: Map<(Reading, Reading), Confirmation> = Map(),
}
  where is_in_date_order(readings),
    every reading in readings { reading.value < full_turn(dials) },
    every (start, end), confirmation in confirmed {
      start.is_actual()
        and end.is_actual()
        and start.day < end.day
        and brings_dials(confirmation.total, full_turn(dials), start, end)
    }

pub fn Meter.confirmation(self, start: Reading, end: Reading) -> Confirmation? {
  if @confirmed.is_empty() { none } else { @confirmed.get((start, end)) }  // This saves a hash.
}

pub spec fn Meter.is_confirmed(self, first: Int, last: Int) -> Bool {
  require 0 <= first < last < @readings.size

  @confirmed.has((@readings[first], @readings[last]))
}

// Says whether the old meter ends with a closing reading, and the new one begins with an opening
// reading of the same date.
pub fn is_replaced_by(old_meter: Meter, new_meter: Meter) -> Bool {
  old_meter.readings.last() is some(last)
    and new_meter.readings.first() is some(first)
    and last.kind == :closing
    and first.kind == :opening
    and last.day == first.day
}

// The meters that have served one place, oldest first. The file and the report call this a meter,
// since it keeps its name through a replacement.
pub data Supply { name: Text, daily_max: DailyMax, multiplier: Multiplier = 1, meters: List<Meter> }
  where every at in 1..meters.size { is_replaced_by(meters[at - 1], meters[at]) }

pub table full_turn(dials: Dials) -> Turn {
  1  => 10
  2  => 100
  3  => 1_000
  4  => 10_000
  5  => 100_000
  6  => 1_000_000
  7  => 10_000_000
  8  => 100_000_000
  9  => 1_000_000_000
  10 => 10_000_000_000
  11 => 100_000_000_000
  12 => 1_000_000_000_000
  13 => 10_000_000_000_000
  14 => 100_000_000_000_000
  15 => 1_000_000_000_000_000
  16 => 10_000_000_000_000_000
  17 => 100_000_000_000_000_000
  18 => 1_000_000_000_000_000_000
}

// The other claims take this table as given.
claim every dials: Dials { full_turn(dials) == 10.power(dials) }

pub spec fn is_plausible(used: Int, daily_max: DailyMax, start: Reading, end: Reading) -> Bool {
  used * 1000 <= daily_max.units * max(end.day - start.day, 1)
}

// Returns how far the dials go forward from one reading to another, short of a whole turn.
pub spec fn counted(turn: Turn, start: Reading, end: Reading) -> Int {
  (end.value - start.value).floor_mod(turn)
}

// Returns the most that can plausibly be used between two readings. Dates have no time of day, so
// readings on the same date may be up to a day apart.
pub fn plausible_use(daily_max: DailyMax, start: Reading, end: Reading) -> i128 {
  i128(daily_max.units) * max(end.day - start.day, 1) / 1000
}

// Returns the least use that takes the dials from one value to another.
pub fn advance(turn: Turn, start: Units, end: Units) -> Units {
  require start < turn, end < turn

  claim result == (end - start).floor_mod(turn)

  if end >= start { end - start } else { turn - start + end }
}
