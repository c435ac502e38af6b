import ./samples { actual, estimate }

test "a rise is use, up to the plausible maximum" {
  expect judge(1000, 10, actual(0, 100), actual(30, 100)) == :used(0)
  expect judge(1000, 10, actual(0, 100), actual(30, 400)) == :used(300)
  expect judge(1000, 10, actual(0, 100), actual(30, 401)) == :flagged(:nothing_fits)
}

test "a drop is a rollover only if that much use is plausible" {
  expect judge(1000, 10, actual(0, 900), actual(30, 200)) == :used(300)
  expect judge(1000, 10, actual(0, 900), actual(30, 201)) == :flagged(:nothing_fits)
}

test "time enough for an unseen turn of the dials is flagged" {
  expect judge(1000, 10, actual(0, 100), actual(110, 201)) == :used(101)
  expect judge(1000, 10, actual(0, 100), actual(110, 200)) == :flagged(:several_fit)
}

test "a drop from an estimate is flagged" {
  expect judge(1000, 10, estimate(0, 900), actual(30, 850)) == :flagged(:overestimate)
  expect judge(1000, 10, estimate(0, 900), actual(30, 50)) == :flagged(:rollover_or_error)
}

test "a drop from an estimate is called an overestimate only if a rollover isn't plausible" {
  expect judge(1000, 10, estimate(0, 900), actual(30, 200)) == :flagged(:rollover_or_error)
  expect judge(1000, 10, estimate(0, 900), actual(30, 201)) == :flagged(:overestimate)
}

test "an estimate may roll over, but not by most of a turn" {
  expect judge(1000, 10, actual(0, 900), estimate(100, 400)) == :used(500)
  expect judge(1000, 10, actual(0, 900), estimate(100, 401)) == :flagged(:rollover_or_error)
  expect judge(1000, 10, estimate(0, 5), actual(100, 995)) == :flagged(:rollover_or_error)
}
