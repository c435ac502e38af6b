fn on_day(day: time.DayNumber) -> Reading { Reading { day, value: 0, kind: :actual } }

test "a full turn has a zero for each dial" {
  for dials in 1..=18 { expect "{full_turn(dials)}" == "1" + "0".repeat(dials) }
}

test "plausible use grows with the days, and is rounded down" {
  expect plausible_use(40, on_day(0), on_day(31)) == 1240
  expect plausible_use(0.5, on_day(0), on_day(31)) == 15
}

expect plausible_use(40, on_day(7), on_day(7)) == 40

expect advance(1000, 100, 100) == 0
expect advance(1000, 100, 250) == 150
expect advance(1000, 999, 0) == 1
