import ./runs { settled }

test "a confirmed total is billed once, whatever the maximum or a misread suggests" {
  readings = [
    "leak,meter,,,,4,20",
    "leak,actual,2026-02-01,1200,,,",
    "leak,actual,2026-03-01,1900,,,",
    "leak,actual,2026-03-01,1900,,,",
    "leak,actual,2026-04-01,2800,,,",
    "burst,meter,,,,3,10",
    "burst,actual,2026-01-01,100,,,",
    "burst,actual,2026-02-01,300,,,",
    "burst,actual,2026-03-01,250,,,",
    "burst,actual,2026-04-01,450,,,",
    "beside,meter,,,,5,60",
    "beside,actual,2026-02-01,12300,,,",
    "beside,actual,2026-03-01,13600,,,",
    "beside,actual,2026-04-01,12900,,,",
  ]
  decided = [
    "leak,2026-03-01,1900,confirm,700",
    "burst,2026-03-01,250,confirm,950",
    "beside,2026-03-01,13600,confirm,1300",
  ]
  expect settled(readings, decided) == [
    "leak,2026-02-01,2026-03-01,1200,actual,1900,actual,700,actual,1900 - 1200 = 700; 700 confirmed up to 2026-03-01",
    "leak,2026-03-01,2026-03-01,1900,actual,1900,actual,0,actual,1900 - 1900 = 0",
    `leak,2026-03-01,2026-04-01,1900,actual,2800,actual,,review,"nothing fits: 2800 - 1900 = 900, but at most 620 is plausible in 31 days; look for a misread or an unrecorded replacement"`,
    "burst,2026-01-01,2026-02-01,100,actual,300,actual,200,actual,300 - 100 = 200",
    "burst,2026-02-01,2026-03-01,300,actual,250,actual,950,actual,1000 - 300 + 250 = 950 (rollover); 950 confirmed up to 2026-03-01",
    "burst,2026-03-01,2026-04-01,250,actual,450,actual,200,actual,450 - 250 = 200",
    "beside,2026-02-01,2026-03-01,12300,actual,13600,actual,1300,actual,13600 - 12300 = 1300; 1300 confirmed up to 2026-03-01",
    `beside,2026-03-01,2026-04-01,13600,actual,12900,actual,,review,"nothing fits: 100000 - 13600 + 12900 = 99300 (rollover), but at most 1860 is plausible in 31 days; look for a misread or an unrecorded replacement"`,
  ]
}

test "a confirmed total may have extra turns, and its estimates stand if they fit" {
  readings = [
    "turns,meter,,,,3,30",
    "turns,actual,2026-01-01,100,,,",
    "turns,actual,2026-04-01,300,,,",
    "stand,meter,,,,3,30",
    "stand,actual,2026-01-01,100,,,",
    "stand,estimated,2026-02-01,750,,,",
    "stand,actual,2026-03-01,300,,,",
    "shared,meter,,,,4,20",
    "shared,actual,2026-01-01,1000,,,",
    "shared,estimated,2026-02-01,2600,,,",
    "shared,actual,2026-03-01,2500,,,",
  ]
  decided = [
    "turns,2026-04-01,300,confirm,2200",
    "stand,2026-03-01,300,confirm,1200",
    "shared,2026-03-01,2500,confirm,1500",
  ]
  expect settled(readings, decided) == [
    "turns,2026-01-01,2026-04-01,100,actual,300,actual,2200,actual,300 - 100 + 2000 = 2200; 2200 confirmed up to 2026-04-01",
    "stand,2026-01-01,2026-02-01,100,actual,750,estimated,650,estimated,750 - 100 = 650; 1200 confirmed up to 2026-03-01",
    "stand,2026-02-01,2026-03-01,750,estimated,300,actual,550,estimated,1000 - 750 + 300 = 550 (rollover); 1200 confirmed up to 2026-03-01",
    "shared,2026-01-01,2026-02-01,1000,actual,2600,estimated,788,corrected,estimate 2600 ran 812 too high; 788 is the share for 31 of 59 days of 2500 - 1000 = 1500; 1500 confirmed up to 2026-03-01",
    "shared,2026-02-01,2026-03-01,2600,estimated,2500,actual,712,corrected,estimate 2600 ran 812 too high; 712 is the share for 28 of 59 days of 2500 - 1000 = 1500; 1500 confirmed up to 2026-03-01",
  ]
}

test "a total is confirmed after the readings are amended and discarded" {
  readings = [
    "all,meter,,,,3,10",
    "all,actual,2026-01-01,900,,,",
    "all,actual,2026-02-01,555,,,",
    "all,replaced,2026-02-20,750,0,,",
    "all,actual,2026-03-01,60,,,",
    "all,actual,2026-04-01,260,,,",
  ]
  decided = [
    "all,2026-02-20,750,confirm,1250",
    "all,2026-02-01,555,discard,",
    "all,2026-02-20,750,amend,150",
  ]
  expect settled(readings, decided) == [
    "all,2026-01-01,2026-02-01,900,actual,555,discarded,775,corrected,775 is the share for 31 of 50 days of 1000 - 900 + 150 + 1000 = 1250 (rollover); 1250 confirmed up to 2026-02-20; 555 on 2026-02-01 discarded",
    "all,2026-02-01,2026-03-01,555,discarded,60,actual,535,corrected,475 is the share for 19 of 50 days of 1000 - 900 + 150 + 1000 = 1250 (rollover); meter replaced on 2026-02-20; 060 - 000 = 60; 1250 confirmed up to 2026-02-20; 555 on 2026-02-01 discarded; 750 on 2026-02-20 amended to 150",
    "all,2026-03-01,2026-04-01,60,actual,260,actual,200,actual,260 - 060 = 200",
  ]
}

test "a total has to bring the dials from the previous reading as amended" {
  readings = [
    "leak,meter,,,,4,20",
    "leak,actual,2026-01-01,1000,,,",
    "leak,actual,2026-02-01,1200,,,",
    "leak,actual,2026-03-01,1900,,,",
  ]
  decided = [
    "leak,2026-02-01,1200,amend,1250",
    "leak,2026-03-01,1900,confirm,700",
  ]
  expect settled(readings, decided)
    == ["decisions line 3: 700 wouldn't bring the dials from 1250 to 1900"]
}

// The estimate has to be off, or no working would blame it anyway. An even rate would give 150.
test "shares of a total with extra turns blame no estimate" {
  readings = [
    "turns,meter,,,,3,10",
    "turns,actual,2026-01-01,100,,,",
    "turns,estimated,2026-01-11,130,,,",
    "turns,actual,2026-01-21,200,,,",
  ]
  expect settled(readings, ["turns,2026-01-21,200,confirm,1100"]) == [
    "turns,2026-01-01,2026-01-11,100,actual,130,estimated,550,corrected,550 is the share for 10 of 20 days of 200 - 100 + 1000 = 1100; 1100 confirmed up to 2026-01-21",
    "turns,2026-01-11,2026-01-21,130,estimated,200,actual,550,corrected,550 is the share for 10 of 20 days of 200 - 100 + 1000 = 1100; 1100 confirmed up to 2026-01-21",
  ]
}

test "the largest total is shared without overflow" {
  readings = [
    "A,meter,,,,3,10", "A,actual,2026-01-01,100,,,", "A,estimated,2026-01-11,150,,,",
    "A,actual,2026-01-21,200,,,",
  ]
  expect settled(readings, ["A,2026-01-21,200,confirm,999999999999999100"])[0]
    == "A,2026-01-01,2026-01-11,100,actual,150,estimated,499999999999999550,corrected,499999999999999550 is the share for 10 of 20 days of 200 - 100 + 999999999999999000 = 999999999999999100; 999999999999999100 confirmed up to 2026-01-21"
}

test "a total needs an actual reading of an earlier date, on the same physical meter" {
  readings = [
    "A,meter,,,,3,10",
    "A,actual,2026-01-01,100,,,",
    "A,actual,2026-01-11,150,,,",
    "A,actual,2026-01-11,150,,,",
    "A,actual,2026-01-11,155,,,",
    "A,replaced,2026-01-21,200,300,,",
  ]
  removal = each("A,2026-01-01,100,discard,", "A,2026-01-01,100,estimate,100")
  total = each(
    "A,2026-01-11,150,confirm,50",
    "A,2026-01-11,150,confirm,0",
    "A,2026-01-11,155,confirm,5",
    "A,2026-01-21,300,confirm,100",
    "A,2026-01-21,300,confirm,145",
  )
  expect settled(readings, [total, removal]) == [
    "decisions line 2: the previous actual reading of that physical meter is missing or has the same date",
  ]
}

test "a confirmed reading still has to fit its dials" {
  readings = ["A,meter,,,,3,10", "A,actual,2026-01-01,100,,,", "A,actual,2026-01-11,1150,,,"]
  expect settled(readings, ["A,2026-01-11,1150,confirm,1050"])
    == ["line 4: 1150 doesn't fit on 3 dials"]
}

test "a period has no amount if its other meter's part is flagged" {
  readings = [
    "A,meter,,,,3,10", "A,actual,2026-01-01,100,,,", "A,replaced,2026-01-11,700,0,,",
    "A,actual,2026-01-21,50,,,",
  ]
  expect settled(readings, ["A,2026-01-11,700,confirm,600", "A,2026-01-21,50,discard,"]) == [
    "A,2026-01-01,2026-01-21,100,actual,50,discarded,,review,700 - 100 = 600; meter replaced on 2026-01-11; no usable reading; 600 confirmed up to 2026-01-11; 50 on 2026-01-21 discarded",
  ]
}

test "a reading that's amended to equal an earlier one isn't its copy for a total" {
  readings = [
    "copy,meter,,,,5,60",
    "copy,actual,2026-02-01,12300,,,",
    "copy,actual,2026-03-01,13600,,,",
    "copy,actual,2026-03-01,31600,,,",
    "copy,actual,2026-04-01,12900,,,",
  ]
  decided = [
    "copy,2026-03-01,31600,amend,13600",
    "copy,2026-03-01,31600,confirm,1300",
  ]
  expect settled(readings, decided) == [
    "decisions line 3: the previous actual reading of that physical meter is missing or has the same date",
  ]
}
