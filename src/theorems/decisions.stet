// What's billed after a reading is discarded, and rule 10, about confirmed totals.
part of periods

// Nobody is billed for use that has only discarded readings on one side.
pub proof fn uncovered_use_is_flagged(supply: Supply, which: Int, at: Int) {
  require 0 <= which < supply.meters.size

  spec readings = supply.meters[which].readings

  require 0 <= at < readings.size - 1
  require (every i in 0..at + 1 { readings[i].kind == :discarded })
    or every i in at + 1..readings.size { readings[i].kind == :discarded }

  spec all = periods_of(supply).flat_map(period => period.gaps)
  claim all[gaps_before(supply, which) + at].used() is none

  spec first = start_of_stretch(readings, at + 1)
  spec last = end_of_stretch(readings, first)
  prove gaps.bound_a_stretch(readings, first, last) and at < last
  prove not readings[first].is_usable() or not readings[last].is_usable()
  prove gaps.settle(supply.meters[which], supply.daily_max)[at].used() is none
  gaps_of_one_meter(supply, which)
}

// Rule 10: each part of a confirmed total has an amount, and they add up to just that total.
pub proof fn a_confirmed_total_is_billed(
  supply: Supply,
  which: Int,
  first: Int,
  last: Int,
  confirmation: meters.Confirmation,
) {
  require 0 <= which < supply.meters.size

  spec meter = supply.meters[which]

  require meters.are_successive_actuals(meter.readings, first, last)
  require meter.confirmation(meter.readings[first], meter.readings[last]) == confirmation

  spec offset = gaps_before(supply, which)
  spec all = periods_of(supply).flat_map(period => period.gaps)
  claim every gap in all[offset + first..offset + last] {
    gap.used() is not none and gap.stretch.confirmed == confirmation
  }

  claim gaps.billed(all[offset + first..offset + last]) == confirmation.total

  gaps.discards_move_no_bound(meter.readings, first, last)
  gaps_of_one_meter(supply, which)

  // None of the later checks touches these gaps.
  spec settled = gaps.settle(meter, supply.daily_max)
  prove every at in first..last {
    settled[at].stretch.confirmed == confirmation and settled[at].stretch.only_day() is none
  }

  prove every at in first..last { all[offset + at] == settled[at] }
}

// It's billed once: whatever copies there are, only one of a supply's stretches can have a total
// that's confirmed up to a given date.
pub proof fn a_total_is_confirmed_once(
  supply: Supply,
  which: Int,
  first: Int,
  last: Int,
  other: Int,
  other_first: Int,
  other_last: Int,
) {
  require 0 <= which <= other < supply.meters.size

  spec meter = supply.meters[which]
  spec later = supply.meters[other]

  require gaps.bound_a_stretch(meter.readings, first, last), meter.is_confirmed(first, last)
  require gaps.bound_a_stretch(later.readings, other_first, other_last)
  require later.is_confirmed(other_first, other_last)
  require meter.readings[last].day == later.readings[other_last].day

  claim other == which and other_first == first and other_last == last

  // Another stretch could only start on that date or later, and a confirmed one spans two dates.
  if which < other {
    later_readings_have_later_dates(meter, last, meter.readings.size - 1)
    later_meters_have_later_dates(supply, which, other)
    later_readings_have_later_dates(later, 0, other_first)
  } else if last <= other_first {
    later_readings_have_later_dates(meter, last, other_first)
  } else if other_last <= first {
    later_readings_have_later_dates(meter, other_last, first)
  }
}
