import ./runs { settled }

test "a small drop isn't billed as nearly a full turn, and its neighbor stands" {
  readings = [
    "vacant,meter,,,,4,60",
    "vacant,actual,2026-01-01,4400,,,",
    "vacant,actual,2026-07-01,4399,,,",
    "year,meter,,,,4,20",
    "year,actual,2026-01-01,4000,,,",
    "year,actual,2028-02-01,4200,,,",
    "year,actual,2026-03-01,4400,,,",
  ]
  expect settled(readings) == [
    `vacant,2026-01-01,2026-07-01,4400,actual,4399,actual,,review,"several fit: 10000 - 4400 + 4399 = 9999 (rollover), or a reading or its date is wrong"`,
    "year,2026-01-01,2026-03-01,4000,actual,4400,actual,400,actual,4400 - 4000 = 400",
    `year,2026-03-01,2028-02-01,4400,actual,4200,actual,,review,"several fit: 10000 - 4400 + 4200 = 9800 (rollover), or a reading or its date is wrong"`,
  ]
}

test "a rollover is flagged from just over half a turn, across its estimates, and a rise isn't" {
  readings = [
    "half,meter,,,,4,200",
    "half,actual,2026-01-01,6000,,,",
    "half,actual,2026-02-01,1000,,,",
    "over,meter,,,,4,200",
    "over,actual,2026-01-01,6000,,,",
    "over,estimated,2026-01-16,8500,,,",
    "over,actual,2026-02-01,1001,,,",
    "rise,meter,,,,4,200",
    "rise,actual,2026-01-01,1000,,,",
    "rise,actual,2026-02-01,7000,,,",
  ]
  expect settled(readings) == [
    "half,2026-01-01,2026-02-01,6000,actual,1000,actual,5000,actual,10000 - 6000 + 1000 = 5000 (rollover)",
    `over,2026-01-01,2026-01-16,6000,actual,8500,estimated,,review,"several fit: 10000 - 6000 + 1001 = 5001 (rollover), or a reading or its date is wrong"`,
    `over,2026-01-16,2026-02-01,8500,estimated,1001,actual,,review,"several fit: 10000 - 6000 + 1001 = 5001 (rollover), or a reading or its date is wrong"`,
    "rise,2026-01-01,2026-02-01,1000,actual,7000,actual,6000,actual,7000 - 1000 = 6000",
  ]
}

test "a rollover of more than half a turn is billed once it's confirmed" {
  readings = [
    "mill,meter,,,,4,60",
    "mill,actual,2026-01-01,4400,,,",
    "mill,actual,2026-07-01,2400,,,",
  ]
  expect settled(readings, ["mill,2026-07-01,2400,confirm,8000"]) == [
    "mill,2026-01-01,2026-07-01,4400,actual,2400,actual,8000,actual,10000 - 4400 + 2400 = 8000 (rollover); 8000 confirmed up to 2026-07-01",
  ]
}

test "closing and opening readings count as actual, and the jump between them isn't a drop" {
  readings = [
    "A,meter,,,,4,60",
    "A,actual,2026-01-01,4400,,,",
    "A,replaced,2026-07-01,4399,4398,,",
    "A,actual,2027-01-01,4397,,,",
  ]
  expect settled(readings) == [
    `A,2026-01-01,2027-01-01,4400,actual,4397,actual,,review,"several fit: 10000 - 4400 + 4399 = 9999 (rollover), or a reading or its date is wrong; meter replaced on 2026-07-01; several fit: 10000 - 4398 + 4397 = 9999 (rollover), or a reading or its date is wrong"`,
  ]
}

test "a misread's flag comes first, and a large rollover still counts toward its date's total" {
  readings = [
    "misread,meter,,,,4,60",
    "misread,actual,2026-01-01,4400,,,",
    "misread,actual,2026-07-01,4000,,,",
    "misread,actual,2026-07-02,4500,,,",
    "day,meter,,,,2,70",
    "day,actual,2026-01-01,50,,,",
    "day,actual,2026-01-01,10,,,",
    "day,actual,2026-01-01,30,,,",
  ]
  expect settled(readings) == [
    `misread,2026-01-01,2026-07-01,4400,actual,4000,actual,,review,"several fit: 10000 - 4400 + 4000 = 9600 (rollover), or 4000 on 2026-07-01 is a misread"`,
    `misread,2026-07-01,2026-07-02,4000,actual,4500,actual,,review,"nothing fits: 4500 - 4000 = 500, but at most 60 is plausible in 1 day; look for a misread or an unrecorded replacement"`,
    `day,2026-01-01,2026-01-01,50,actual,10,actual,,review,"nothing fits: 100 - 50 + 10 = 60 (rollover), but in all, 2026-01-01 has more than the 70 that's plausible"`,
    `day,2026-01-01,2026-01-01,10,actual,30,actual,,review,"nothing fits: 30 - 10 = 20, but in all, 2026-01-01 has more than the 70 that's plausible"`,
  ]
}
