import ./samples { settled }

test "a small drop isn't billed as nearly a full turn, and its neighbor stands" {
  readings = [
    "vacant,meter,,,,4,60",
    "vacant,actual,2026-01-01,4400,,,",
    "vacant,actual,2026-07-01,4399,,,",
    "year,meter,,,,4,20",
    "year,actual,2026-01-01,4000,,,",
    "year,actual,2028-02-01,4200,,,",
    "year,actual,2026-03-01,4400,,,",
  ]
  expect settled(readings, []) == [
    `vacant,2026-01-01,2026-07-01,4400,actual,4399,actual,,review,"several fit: 10000 - 4400 + 4399 = 9999 (rollover), or a reading or its date is wrong"`,
    "year,2026-01-01,2026-03-01,4000,actual,4400,actual,400,actual,4400 - 4000 = 400",
    `year,2026-03-01,2028-02-01,4400,actual,4200,actual,,review,"several fit: 10000 - 4400 + 4200 = 9800 (rollover), or a reading or its date is wrong"`,
  ]
}

test "a rollover is flagged from just over half a turn, across its estimates, and a rise isn't" {
  readings = [
    "half,meter,,,,4,200",
    "half,actual,2026-01-01,6000,,,",
    "half,actual,2026-02-01,1000,,,",
    "over,meter,,,,4,200",
    "over,actual,2026-01-01,6000,,,",
    "over,estimated,2026-01-16,8500,,,",
    "over,actual,2026-02-01,1001,,,",
    "rise,meter,,,,4,200",
    "rise,actual,2026-01-01,1000,,,",
    "rise,actual,2026-02-01,7000,,,",
  ]
  expect settled(readings, []) == [
    "half,2026-01-01,2026-02-01,6000,actual,1000,actual,5000,actual,10000 - 6000 + 1000 = 5000 (rollover)",
    `over,2026-01-01,2026-01-16,6000,actual,8500,estimated,,review,"several fit: 10000 - 6000 + 1001 = 5001 (rollover), or a reading or its date is wrong"`,
    `over,2026-01-16,2026-02-01,8500,estimated,1001,actual,,review,"several fit: 10000 - 6000 + 1001 = 5001 (rollover), or a reading or its date is wrong"`,
    "rise,2026-01-01,2026-02-01,1000,actual,7000,actual,6000,actual,7000 - 1000 = 6000",
  ]
}

test "a rollover of more than half a turn is billed once it's confirmed" {
  readings = [
    "mill,meter,,,,4,60",
    "mill,actual,2026-01-01,4400,,,",
    "mill,actual,2026-07-01,2400,,,",
  ]
  expect settled(readings, ["mill,2026-07-01,2400,confirm,8000"]) == [
    "mill,2026-01-01,2026-07-01,4400,actual,2400,actual,8000,actual,10000 - 4400 + 2400 = 8000 (rollover); 8000 confirmed up to 2026-07-01",
  ]
}
