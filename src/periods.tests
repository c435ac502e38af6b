import ./samples { actual, closing, estimate, opening, supply_of }

fn results(histories: List<List<Reading>>) -> List<(i128?, Status)> {
  periods_of(supply_of(histories)).map(period => (period.used(), period.status()))
}

test "each status" {
  readings: List<Reading> = [
    actual(0, 0),
    actual(10, 50),
    estimate(20, 90),
    actual(30, 150),
    estimate(40, 500),
    actual(50, 250),
    actual(60, 100),
    estimate(70, 130),
  ]
  expect results([readings]) == [
    (50, :actual),
    (40, :estimated),
    (60, :estimated),
    (50, :corrected),
    (50, :corrected),
    (none, :review),
    (30, :provisional),
  ]
}

test "a period adds up what each of its meters counted" {
  expect results([
    [actual(0, 980), closing(10, 20)],
    [opening(10, 500), closing(20, 505)],
    [opening(20, 0), actual(30, 70)],
  ]) == [(115, :actual)]
}

test "a closing reading corrects the estimates before it" {
  expect results([
    [actual(0, 100), estimate(30, 390), closing(40, 300)],
    [opening(40, 0), actual(60, 70)],
  ]) == [(150, :corrected), (120, :corrected)]
}

test "a period has no amount if either meter's part is in doubt" {
  expect results([[actual(0, 100), closing(10, 50)], [opening(10, 0), actual(30, 70)]])
    == [(none, :review)]
}

test "a period is provisional if either meter's part rests on an estimate alone" {
  expect results([[estimate(0, 100), closing(10, 150)], [opening(10, 0), actual(30, 70)]])
    == [(120, :provisional)]
  expect results([[actual(0, 100), closing(10, 150)], [opening(10, 0), estimate(30, 70)]])
    == [(120, :provisional)]
}

test "a history may begin or end with a replacement" {
  expect results([
    [closing(0, 700)],
    [opening(0, 5), actual(10, 25), closing(20, 55)],
    [opening(20, 0)],
  ]) == [(20, :actual), (30, :actual)]
}
