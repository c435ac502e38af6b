import ./runs { settled }
import ./samples { actual, closing, estimate, opening, supply_of }

fn workings_of(histories: List<List<Reading>>) -> List<Text> {
  supply = supply_of(histories)
  periods.periods_of(supply).map(period => describe(supply, period, period.used(), Record([])))
}

test "a rise and a rollover" {
  expect workings_of([[actual(0, 800), estimate(30, 950), actual(60, 50)]])
    == ["950 - 800 = 150", "1000 - 950 + 050 = 100 (rollover)"]
}

test "estimates that were too high, just right and too low" {
  expect workings_of([
    [actual(0, 10), estimate(10, 950), estimate(20, 30), estimate(30, 5), actual(40, 50)],
  ])
    == [
      "estimate 950 ran 930 too high; 10 is the share for 10 of 40 days of 050 - 010 = 40",
      "estimate 950 ran 930 too high; 10 is the share for 10 of 40 days of 050 - 010 = 40",
      "estimate 005 ran 35 too low; 10 is the share for 10 of 40 days of 050 - 010 = 40",
      "estimate 005 ran 35 too low; 10 is the share for 10 of 40 days of 050 - 010 = 40",
    ]
}

test "an estimate on an actual reading's own date" {
  expect workings_of([[actual(0, 10), estimate(0, 950), actual(40, 50)]]) == [
    "estimate 950 ran 940 too high; 0 is the share for 0 of 40 days of 050 - 010 = 40",
    "estimate 950 ran 940 too high; 40 is the share for 40 of 40 days of 050 - 010 = 40",
  ]
}

test "replacements" {
  expect workings_of([
    [closing(0, 5)],
    [opening(0, 0), actual(10, 70), closing(20, 90)],
    [opening(20, 500), actual(30, 530)],
  ])
    == [
      "meter replaced on 1970-01-01; 070 - 000 = 70",
      "090 - 070 = 20; meter replaced on 1970-01-21; 530 - 500 = 30",
    ]
}

test "each reason for review" {
  expect workings_of([
    [estimate(0, 600), actual(10, 500), actual(20, 400), actual(130, 450), estimate(230, 440)],
  ])
    == [
      "estimate 600 ran too high, by an unknown amount; no earlier actual reading",
      "nothing fits: 1000 - 500 + 400 = 900 (rollover), but at most 100 is plausible in 10 days; look for a misread or an unrecorded replacement",
      "several fit: 450 - 400 = 50, or 1050 with one more rollover; at most 1100 is plausible in 110 days",
      "several fit: 1000 - 450 + 440 = 990 (rollover), or an estimate is wrong; no later actual reading",
    ]
}

test "an estimate is only called wrong between actual readings" {
  expect workings_of([[actual(0, 100), estimate(31, 400), estimate(59, 300)]]) == [
    "the estimates don't fit; 105 is the share for 31 of 59 days of 300 - 100 = 200; no later actual reading",
    "the estimates don't fit; 95 is the share for 28 of 59 days of 300 - 100 = 200; no later actual reading",
  ]
  expect workings_of([[actual(0, 100), estimate(31, 400), actual(59, 300)]]) == [
    "estimate 400 ran 195 too high; 105 is the share for 31 of 59 days of 300 - 100 = 200",
    "estimate 400 ran 195 too high; 95 is the share for 28 of 59 days of 300 - 100 = 200",
  ]
}

test "each provisional share says once that the estimates don't fit, however many were off" {
  expect workings_of([
    [estimate(0, 10), estimate(10, 20), estimate(20, 950), estimate(30, 5), closing(40, 50)],
    [opening(40, 0), estimate(50, 90), estimate(60, 20)],
  ])
    == [
      "the estimates don't fit; 10 is the share for 10 of 40 days of 050 - 010 = 40; no earlier actual reading",
      "the estimates don't fit; 10 is the share for 10 of 40 days of 050 - 010 = 40; no earlier actual reading",
      "the estimates don't fit; 10 is the share for 10 of 40 days of 050 - 010 = 40; no earlier actual reading",
      "the estimates don't fit; 10 is the share for 10 of 40 days of 050 - 010 = 40; no earlier actual reading; meter replaced on 1970-02-10; the estimates don't fit; 10 is the share for 10 of 20 days of 020 - 000 = 20; no later actual reading",
      "the estimates don't fit; 10 is the share for 10 of 20 days of 020 - 000 = 20; no later actual reading",
    ]
}

test "a drop between two estimates blames neither, but an actual reading shows the first wrong" {
  readings = [
    "guessed,meter,,,,3,5",
    "guessed,estimated,2026-01-01,600,,,",
    "guessed,estimated,2026-02-01,500,,,",
    "read,meter,,,,3,5",
    "read,estimated,2026-01-01,600,,,",
    "read,actual,2026-02-01,500,,,",
  ]
  expect settled(readings) == [
    `guessed,2026-01-01,2026-02-01,600,estimated,500,estimated,,review,"nothing fits: 1000 - 600 + 500 = 900 (rollover), but at most 155 is plausible in 31 days; look for a misread or an unrecorded replacement; no earlier actual reading; no later actual reading"`,
    `read,2026-01-01,2026-02-01,600,estimated,500,actual,,review,"estimate 600 ran too high, by an unknown amount; no earlier actual reading"`,
  ]
}

test "an estimate that's below the start, or among readings of one date, is corrected" {
  readings = [
    "low,meter,,,,4,20",
    "low,actual,2026-01-01,5020,,,",
    "low,estimated,2026-02-01,4990,,,",
    "low,actual,2026-03-01,5138,,,",
    "day,meter,,,,4,20",
    "day,actual,2026-01-01,100,,,",
    "day,estimated,2026-01-01,900,,,",
    "day,actual,2026-01-01,110,,,",
  ]
  expect settled(readings) == [
    "low,2026-01-01,2026-02-01,5020,actual,4990,estimated,62,corrected,estimate 4990 ran 92 too low; 62 is the share for 31 of 59 days of 5138 - 5020 = 118",
    "low,2026-02-01,2026-03-01,4990,estimated,5138,actual,56,corrected,estimate 4990 ran 92 too low; 56 is the share for 28 of 59 days of 5138 - 5020 = 118",
    "day,2026-01-01,2026-01-01,100,actual,900,estimated,10,corrected,estimate 0900 ran 790 too high; 10 is the share for 0 of 0 days of 0110 - 0100 = 10",
    "day,2026-01-01,2026-01-01,900,estimated,110,actual,0,corrected,estimate 0900 ran 790 too high; 0 is the share for 0 of 0 days of 0110 - 0100 = 10",
  ]
}
