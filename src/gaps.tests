import ./samples { actual, estimate }

// The meter has three dials, and at most 10 is used in a day.
fn outcomes(readings: [Reading]) -> List<Outcome> {
  settle(Meter { dials: 3, readings }, 10).map(gap => gap.outcome)
}

test "fewer than two readings have no gap" {
  expect outcomes([]).is_empty()
  expect outcomes([actual(0, 100)]).is_empty()
}

test "the same drop is an overestimate or a rollover, by the actual reading before it" {
  expect outcomes([actual(0, 10), estimate(30, 950), actual(60, 50)])
    == [:by_days(20), :by_days(20)]
  expect outcomes([actual(0, 800), estimate(30, 950), actual(60, 50)])
    == [:as_read(150), :as_read(100)]
}

test "a drop that could be either is flagged back to the last actual reading" {
  expect outcomes([actual(0, 10), estimate(60, 600), actual(120, 50), actual(150, 80)])
    == [:flagged(:several_fit), :flagged(:several_fit), :as_read(30)]
}

test "the outermost estimate stands in for a missing actual reading" {
  expect outcomes([estimate(0, 100), actual(30, 200), estimate(60, 450), estimate(90, 300)])
    == [:as_read(100), :by_days(50), :by_days(50)]
  expect outcomes([estimate(0, 300), actual(30, 200)]) == [:flagged(:overestimate)]
}
