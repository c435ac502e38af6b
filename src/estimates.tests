import ./samples { actual, estimate }

fn with_estimate(value: Units) -> List<Reading> {
  [actual(0, 900), estimate(30, value), actual(60, 300)]
}

test "an estimate that fits stands, on either side of a rollover" {
  expect shares_as_read(1000, 10, with_estimate(0), 400) == some([100, 300])
  expect shares_as_read(1000, 20, with_estimate(950), 400) == some([50, 350])
  expect shares_as_read(1000, 20, with_estimate(300), 400) == some([400, 0])
}

test "an estimate outside the actual readings doesn't fit, however high the maximum" {
  expect shares_as_read(1000, 100, with_estimate(each(301, 899)), 400) is none
}

test "an estimate that makes a gap's use implausible doesn't fit" {
  expect shares_as_read(1000, 10, with_estimate(each(999, 201)), 400) is none
}

test "estimates don't fit a total that the dials fall short of" {
  expect shares_as_read(1000, 100, with_estimate(0), 401) is none
}

test "sharing by days loses no unit" {
  readings = [actual(0, 0), estimate(10, 0), estimate(20, 0), actual(30, 100)]
  expect shares_by_days(readings, 100) == [33, 33, 34]
}

test "readings on one day can be shared among" {
  expect shares_by_days([actual(0, 0), estimate(0, 9), actual(0, 5)], 5) == [5, 0]
  expect shares_by_days([actual(0, 0), estimate(0, 9), actual(9, 5)], 5) == [0, 5]
}

test "an estimate's error is measured from an even rate" {
  expect overshoot(1000, actual(0, 100), estimate(30, 900), actual(60, 200)) == 750
  expect overshoot(1000, actual(0, 100), estimate(30, 90), actual(60, 200)) == -60
  expect overshoot(1000, actual(0, 900), estimate(30, 20), actual(60, 950)) == 95
  expect overshoot(1000, actual(0, 900), estimate(30, 950), actual(60, 300)) == -150
}

test "an estimate below the start is measured from the nearer actual reading" {
  expect overshoot(1000, actual(0, 600), estimate(30, 200), actual(60, 800)) == 500
  expect overshoot(1000, actual(0, 600), estimate(30, 201), actual(60, 800)) == -499
}
