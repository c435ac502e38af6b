// Rules 5 and 7: what's billed beside a replacement's date whose rows are given twice.
part of periods

// Nobody is billed for unconfirmed use that begins or ends at a row which may be either meter's.
pub proof fn use_at_a_repeated_replacement_is_flagged(
  supply: Supply,
  which: Int,
  first: Int,
  last: Int,
  at: Int,
) {
  require 0 <= which < supply.meters.size

  spec meter = supply.meters[which]

  require gaps.bound_a_stretch(meter.readings, first, last), not meter.is_confirmed(first, last)
  require dates.may_be_of_either_meter(meter.readings[first], supply)
    or dates.may_be_of_either_meter(meter.readings[last], supply)
  require first <= at < last

  spec all = periods_of(supply).flat_map(period => period.gaps)
  claim all[gaps_before(supply, which) + at].used() is none

  gaps_of_one_meter(supply, which)
}
