// Rules 8 and 13 together: which use the last two checks flag, and which flag it gets.
part of periods

// Each gap of use that rests on a misread is flagged for that, or else for a large drop. Any other
// gap stays as it was, and so does an earlier flag.
pub proof fn just_misread_use_and_large_drops_are_flagged(
  supply: Supply,
  which: Int,
  first: Int,
  last: Int,
  at: Int,
) {
  require 0 <= which < supply.meters.size
  require gaps.bound_a_stretch(supply.meters[which].readings, first, last), first <= at < last

  spec place = gaps_before(supply, which) + at
  spec all = periods_of(supply).flat_map(period => period.gaps)
  spec by_date = dates.check(settle_meters(supply), supply)
  spec had_amount = by_date[place].used() is not none
  claim if had_amount and rests_on_misread(supply, which, first, last) {
    all[place].outcome is :flagged(:start_misread | :end_misread)
  } else if had_amount and is_large_drop(supply.meters[which], first, last) {
    all[place].outcome == :flagged(:rollover_or_slip)
  } else {
    all[place] == by_date[place]
  }

  gaps_of_one_stretch(supply, which, first, last)
  a_doubted_start(supply, which, first, last, at)
  a_doubted_end(supply, which, first, last, at)

  // The check for misreads comes first, and the one for drops takes its result.
  spec checked = misreads.check(by_date, supply.daily_max)
  prove checked[place] == misreads.with_ends_checked(by_date, place, supply.daily_max)
  prove if had_amount and rests_on_misread(supply, which, first, last) {
    checked[place].outcome is :flagged(:start_misread | :end_misread)
  } else {
    checked[place] == by_date[place]
  }

  prove drops.is_large_rollover(checked[place].stretch)
    == is_large_drop(supply.meters[which], first, last)
}
