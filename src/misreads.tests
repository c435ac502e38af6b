import ./generated_histories { Face, History, Step, file_with_rows }
import ./runs { report_for, settled }
import ./samples { file_of }

test "the use before a reading that's too high is flagged" {
  expect settled([
    "high,meter,,,,5,60",
    "high,actual,2026-01-01,12000,,,",
    "high,actual,2026-02-01,12300,,,",
    "high,actual,2026-03-01,13600,,,",
    "high,actual,2026-04-01,12900,,,",
    "high,actual,2026-05-01,13200,,,",
  ])
    == [
      "high,2026-01-01,2026-02-01,12000,actual,12300,actual,300,actual,12300 - 12000 = 300",
      `high,2026-02-01,2026-03-01,12300,actual,13600,actual,,review,"several fit: 13600 - 12300 = 1300, or 13600 on 2026-03-01 is a misread"`,
      `high,2026-03-01,2026-04-01,13600,actual,12900,actual,,review,"nothing fits: 100000 - 13600 + 12900 = 99300 (rollover), but at most 1860 is plausible in 31 days; look for a misread or an unrecorded replacement"`,
      "high,2026-04-01,2026-05-01,12900,actual,13200,actual,300,actual,13200 - 12900 = 300",
    ]
}

test "the use after a reading that's too low is flagged, across its estimates" {
  expect settled([
    "low,meter,,,,5,60",
    "low,actual,2026-01-01,12000,,,",
    "low,actual,2026-02-01,12300,,,",
    "low,actual,2026-03-01,11600,,,",
    "low,estimated,2026-04-01,12200,,,",
    "low,actual,2026-05-01,13200,,,",
    "low,actual,2026-06-01,13500,,,",
  ])
    == [
      "low,2026-01-01,2026-02-01,12000,actual,12300,actual,300,actual,12300 - 12000 = 300",
      `low,2026-02-01,2026-03-01,12300,actual,11600,actual,,review,"nothing fits: 100000 - 12300 + 11600 = 99300 (rollover), but at most 1680 is plausible in 28 days; look for a misread or an unrecorded replacement"`,
      `low,2026-03-01,2026-04-01,11600,actual,12200,estimated,,review,"several fit: 13200 - 11600 = 1600, or 11600 on 2026-03-01 is a misread"`,
      `low,2026-04-01,2026-05-01,12200,estimated,13200,actual,,review,"several fit: 13200 - 11600 = 1600, or 11600 on 2026-03-01 is a misread"`,
      "low,2026-05-01,2026-06-01,13200,actual,13500,actual,300,actual,13500 - 13200 = 300",
    ]
}

test "a new meter's reading that's listed before the replacement isn't billed as a rollover" {
  expect settled([
    "early,meter,,,,4,20",
    "early,actual,2026-01-01,9700,,,",
    "early,actual,2026-01-31,3,,,",
    "early,replaced,2026-01-31,9820,0,,",
    "early,actual,2026-03-01,150,,,",
    "early,actual,2026-04-01,300,,,",
  ])
    == [
      `early,2026-01-01,2026-01-31,9700,actual,3,actual,,review,"several fit: 10000 - 9700 + 0003 = 303 (rollover), or 0003 on 2026-01-31 is a misread"`,
      `early,2026-01-31,2026-03-01,3,actual,150,actual,,review,"nothing fits: 9820 - 0003 = 9817, but at most 20 is plausible in 0 days; look for a misread or an unrecorded replacement; meter replaced on 2026-01-31; 0150 - 0000 = 150"`,
      "early,2026-03-01,2026-04-01,150,actual,300,actual,150,actual,0300 - 0150 = 150",
    ]
}

test "the use beside a leak or an unrecorded swap stands, as does provisional use" {
  expect settled([
    "leak,meter,,,,4,20",
    "leak,actual,2026-01-01,1000,,,",
    "leak,actual,2026-02-01,1200,,,",
    "leak,actual,2026-03-01,1900,,,",
    "leak,actual,2026-04-01,2100,,,",
    "swap,meter,,,,4,20",
    "swap,actual,2026-01-01,4000,,,",
    "swap,actual,2026-02-01,4200,,,",
    "swap,actual,2026-03-01,125,,,",
    "swap,actual,2026-04-01,325,,,",
    "open,meter,,,,4,20",
    "open,estimated,2026-01-01,1000,,,",
    "open,actual,2026-02-01,1400,,,",
    "open,actual,2026-03-01,1300,,,",
    "open,estimated,2026-04-01,1500,,,",
  ])
    == [
      "leak,2026-01-01,2026-02-01,1000,actual,1200,actual,200,actual,1200 - 1000 = 200",
      `leak,2026-02-01,2026-03-01,1200,actual,1900,actual,,review,"nothing fits: 1900 - 1200 = 700, but at most 560 is plausible in 28 days; look for a misread or an unrecorded replacement"`,
      "leak,2026-03-01,2026-04-01,1900,actual,2100,actual,200,actual,2100 - 1900 = 200",
      "swap,2026-01-01,2026-02-01,4000,actual,4200,actual,200,actual,4200 - 4000 = 200",
      `swap,2026-02-01,2026-03-01,4200,actual,125,actual,,review,"nothing fits: 10000 - 4200 + 0125 = 5925 (rollover), but at most 560 is plausible in 28 days; look for a misread or an unrecorded replacement"`,
      "swap,2026-03-01,2026-04-01,125,actual,325,actual,200,actual,0325 - 0125 = 200",
      "open,2026-01-01,2026-02-01,1000,estimated,1400,actual,400,provisional,1400 - 1000 = 400; no earlier actual reading",
      `open,2026-02-01,2026-03-01,1400,actual,1300,actual,,review,"nothing fits: 10000 - 1400 + 1300 = 9900 (rollover), but at most 560 is plausible in 28 days; look for a misread or an unrecorded replacement"`,
      "open,2026-03-01,2026-04-01,1300,actual,1500,estimated,200,provisional,1500 - 1300 = 200; no later actual reading",
    ]
}

test "if both ends may be misreads the earlier is named, and the flag spreads no further" {
  expect settled([
    "both,meter,,,,4,20",
    "both,actual,2026-01-01,100,,,",
    "both,actual,2026-02-01,250,,,",
    "both,actual,2026-03-01,200,,,",
    "both,actual,2026-04-01,500,,,",
    "both,actual,2026-05-01,450,,,",
    "both,actual,2026-06-01,460,,,",
  ])
    == [
      `both,2026-01-01,2026-02-01,100,actual,250,actual,,review,"several fit: 0250 - 0100 = 150, or 0250 on 2026-02-01 is a misread"`,
      `both,2026-02-01,2026-03-01,250,actual,200,actual,,review,"nothing fits: 10000 - 0250 + 0200 = 9950 (rollover), but at most 560 is plausible in 28 days; look for a misread or an unrecorded replacement"`,
      `both,2026-03-01,2026-04-01,200,actual,500,actual,,review,"several fit: 0500 - 0200 = 300, or 0200 on 2026-03-01 is a misread"`,
      `both,2026-04-01,2026-05-01,500,actual,450,actual,,review,"nothing fits: 10000 - 0500 + 0450 = 9950 (rollover), but at most 600 is plausible in 30 days; look for a misread or an unrecorded replacement"`,
      "both,2026-05-01,2026-06-01,450,actual,460,actual,10,actual,0460 - 0450 = 10",
    ]
}

test "an opening reading counts as actual, and a date's flags keep their words" {
  expect settled([
    "new,meter,,,,4,20",
    "new,actual,2026-01-01,4200,,,",
    "new,replaced,2026-01-20,4390,5,,",
    "new,actual,2026-02-01,225,,,",
    "new,actual,2026-03-01,5,,,",
    "day,meter,,,,4,20",
    "day,actual,2026-01-01,100,,,",
    "day,actual,2026-01-01,115,,,",
    "day,actual,2026-01-01,130,,,",
    "day,actual,2026-01-01,120,,,",
  ])
    == [
      `new,2026-01-01,2026-02-01,4200,actual,225,actual,,review,"4390 - 4200 = 190; meter replaced on 2026-01-20; several fit: 0225 - 0005 = 220, or 0225 on 2026-02-01 is a misread"`,
      `new,2026-02-01,2026-03-01,225,actual,5,actual,,review,"nothing fits: 10000 - 0225 + 0005 = 9780 (rollover), but at most 560 is plausible in 28 days; look for a misread or an unrecorded replacement"`,
      `day,2026-01-01,2026-01-01,100,actual,115,actual,,review,"nothing fits: 0115 - 0100 = 15, but in all, 2026-01-01 has more than the 20 that's plausible"`,
      `day,2026-01-01,2026-01-01,115,actual,130,actual,,review,"nothing fits: 0130 - 0115 = 15, but in all, 2026-01-01 has more than the 20 that's plausible"`,
      `day,2026-01-01,2026-01-01,130,actual,120,actual,,review,"nothing fits: 10000 - 0130 + 0120 = 9990 (rollover), but in all, 2026-01-01 has more than the 20 that's plausible"`,
    ]
}

test "a misread that's given again flags the same use, in the same words" {
  readings = [
    "high,meter,,,,5,60",
    "high,actual,2026-02-01,12300,,,",
    "high,actual,2026-03-01,13600,,,",
    "high,actual,2026-03-01,13600,,,",
    "high,actual,2026-04-01,12900,,,",
    "low,meter,,,,5,60",
    "low,actual,2026-02-01,12300,,,",
    "low,actual,2026-03-01,11600,,,",
    "low,actual,2026-03-01,11600,,,",
    "low,actual,2026-03-01,11600,,,",
    "low,actual,2026-04-01,12900,,,",
  ]
  expect settled(readings) == [
    `high,2026-02-01,2026-03-01,12300,actual,13600,actual,,review,"several fit: 13600 - 12300 = 1300, or 13600 on 2026-03-01 is a misread"`,
    "high,2026-03-01,2026-03-01,13600,actual,13600,actual,0,actual,13600 - 13600 = 0",
    `high,2026-03-01,2026-04-01,13600,actual,12900,actual,,review,"nothing fits: 100000 - 13600 + 12900 = 99300 (rollover), but at most 1860 is plausible in 31 days; look for a misread or an unrecorded replacement"`,
    `low,2026-02-01,2026-03-01,12300,actual,11600,actual,,review,"nothing fits: 100000 - 12300 + 11600 = 99300 (rollover), but at most 1680 is plausible in 28 days; look for a misread or an unrecorded replacement"`,
    "low,2026-03-01,2026-03-01,11600,actual,11600,actual,0,actual,11600 - 11600 = 0",
    "low,2026-03-01,2026-03-01,11600,actual,11600,actual,0,actual,11600 - 11600 = 0",
    `low,2026-03-01,2026-04-01,11600,actual,12900,actual,,review,"several fit: 12900 - 11600 = 1300, or 11600 on 2026-03-01 is a misread"`,
  ]
}

test "a total that's confirmed up to a misread's copies is billed" {
  readings = [
    "high,meter,,,,5,60",
    "high,actual,2026-02-01,12300,,,",
    "high,actual,2026-03-01,13600,,,",
    "high,actual,2026-03-01,13600,,,",
    "high,actual,2026-04-01,12900,,,",
  ]
  expect settled(readings, ["high,2026-03-01,13600,confirm,1300"]) == [
    "high,2026-02-01,2026-03-01,12300,actual,13600,actual,1300,actual,13600 - 12300 = 1300; 1300 confirmed up to 2026-03-01",
    "high,2026-03-01,2026-03-01,13600,actual,13600,actual,0,actual,13600 - 13600 = 0",
    `high,2026-03-01,2026-04-01,13600,actual,12900,actual,,review,"nothing fits: 100000 - 13600 + 12900 = 99300 (rollover), but at most 1860 is plausible in 31 days; look for a misread or an unrecorded replacement"`,
  ]
}

test "copies are found across an estimate or an amendment, but not across dates or meters" {
  readings = [
    "amended,meter,,,,5,60",
    "amended,actual,2026-02-01,12300,,,",
    "amended,actual,2026-03-01,13600,,,",
    "amended,estimated,2026-03-01,12600,,,",
    "amended,actual,2026-03-01,31600,,,",
    "amended,actual,2026-04-01,12900,,,",
    "later,meter,,,,5,60",
    "later,actual,2026-02-01,12300,,,",
    "later,actual,2026-03-01,13600,,,",
    "later,actual,2026-03-02,13600,,,",
    "later,actual,2026-04-01,12900,,,",
    "swapped,meter,,,,5,60",
    "swapped,actual,2026-02-01,12300,,,",
    "swapped,actual,2026-03-01,13600,,,",
    "swapped,replaced,2026-03-01,13600,13600,,",
    "swapped,actual,2026-03-01,13600,,,",
    "swapped,actual,2026-04-01,12900,,,",
  ]
  periods = report_for(file_of(readings), ["amended,2026-03-01,31600,amend,13600"])
  expect periods.map(period => period.used) == ["", "0", "0", "", "1300", "0", "", "1300", "0", ""]
}

// Returns a history of plausible use between two actual readings, with a date for each row.
fn made_ordinary(history: History) -> History {
  steps = history.steps.first_items(10).map(step => {
    days = if step.wait is :days(waited) { waited } else { 1 }
    Step { ..step, wait: :days(days), used: min(step.used, history.tenths * days / 10) }
  })

  read = Step { wait: :days(1), used: 0, visit: :read }
  History { ..history, steps: [read] + steps + [read] }
}

// This knows nothing of the rule, only what went through the meters.
test "a misread that leaves some use implausible never adds to the bill" (
  any_history: History,
  wrong_face: Face,
) {
  history = made_ordinary(any_history)
  for at, row in history.rows() {
    for side, sighting in row {
      var rows = history.rows()
      rows[at][side].face = wrong_face % sighting.faces
      periods = report_for(file_with_rows(history, rows))
      if not periods.any(period => period.how.contains("nothing fits")) { continue }
      expect periods.sum(period => period.used.to_int() else 0)
        <= history.steps.sum(step => step.used)
    }
  }
}
