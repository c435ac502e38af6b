import ./runs { report_for, settled }
import ./samples { file_of }

test "amended and estimated readings are billed as if exported so, and noted" {
  readings = [
    "high,meter,,,,5,60",
    "high,actual,2026-02-01,12300,,,",
    "high,actual,2026-03-01,13600,,,",
    "high,actual,2026-04-01,12900,,,",
    "swap,meter,,,,4,20",
    "swap,actual,2026-01-01,4200,,,",
    "swap,replaced,2026-01-20,43900,500,,",
    "swap,actual,2026-02-01,125,,,",
    "latest,meter,,,,4,20",
    "latest,actual,2026-01-01,100,,,",
    "latest,actual,2026-02-01,400,,,",
    "latest,actual,2026-03-01,70,,,",
  ]
  decided = [
    "high,2026-03-01,13600,amend,12600",
    "swap,2026-01-20,500,amend,5",
    "swap,2026-01-20,43900,amend,4390",
    "latest,2026-03-01,0070,estimate,680",
  ]
  expect settled(readings, decided) == [
    "high,2026-02-01,2026-03-01,12300,actual,12600,actual,300,actual,12600 - 12300 = 300; 13600 on 2026-03-01 amended to 12600",
    "high,2026-03-01,2026-04-01,12600,actual,12900,actual,300,actual,12900 - 12600 = 300; 13600 on 2026-03-01 amended to 12600",
    "swap,2026-01-01,2026-02-01,4200,actual,125,actual,310,actual,4390 - 4200 = 190; meter replaced on 2026-01-20; 0125 - 0005 = 120; 500 on 2026-01-20 amended to 5; 43900 on 2026-01-20 amended to 4390",
    "latest,2026-01-01,2026-02-01,100,actual,400,actual,300,actual,0400 - 0100 = 300",
    "latest,2026-02-01,2026-03-01,400,actual,680,estimated,280,provisional,0680 - 0400 = 280; no later actual reading; 70 on 2026-03-01 estimated as 680",
  ]
}

test "a decision names every copy as exported, and no estimate" {
  readings = [
    "A,meter,,,,3,10",
    "A,actual,2026-01-01,100,,,",
    "A,estimated,2026-01-11,150,,,",
    "A,actual,2026-01-11,150,,,",
    "A,actual,2026-01-11,150,,,",
    "A,actual,2026-01-11,152,,,",
  ]
  expect settled(readings, ["A,2026-01-11,150,amend,152", "A,2026-01-11,152,amend,155"]) == [
    "A,2026-01-01,2026-01-11,100,actual,150,estimated,50,estimated,150 - 100 = 50",
    "A,2026-01-11,2026-01-11,150,estimated,152,actual,2,estimated,152 - 150 = 2; 150 on 2026-01-11 amended to 152",
    "A,2026-01-11,2026-01-11,152,actual,152,actual,0,actual,152 - 152 = 0; 150 on 2026-01-11 amended to 152",
    "A,2026-01-11,2026-01-11,152,actual,155,actual,3,actual,155 - 152 = 3; 150 on 2026-01-11 amended to 152; 152 on 2026-01-11 amended to 155",
  ]
}

const swaps: [Str] = [
  "A,meter,,,,3,10",
  "A,actual,2026-01-01,100,,,",
  "A,estimated,2026-01-05,120,,,",
  "A,actual,2026-01-11,150,,,",
  "A,replaced,2026-01-11,150,0,2,",
  "A,replaced,2026-01-12,7,7,,",
]

test "every decision that can't be made about the export is refused" {
  expect settled(swaps, [
    "a,2026-01-01,100,amend,1",
    "A,2026-01-02,100,amend,1",
    "A,2026-01-05,120,amend,1",
    "A,2026-01-12,7,amend,1",
    "A,2026-01-11,150,estimate,1",
    "A,2026-01-11,0,estimate,1",
    "A,2026-01-01,100,amend,1",
    "A,2026-01-01,0100,amend,1",
  ])
    == [
      `decisions line 2: "a" has no readings`,
      `decisions line 3: "A" has no actual, closing or opening reading of 100 on 2026-01-02`,
      `decisions line 4: "A" has no actual, closing or opening reading of 120 on 2026-01-05`,
      "decisions line 5: 7 on 2026-01-12 is both a closing and an opening reading",
      "decisions line 6: a closing or opening reading can't be discarded or estimated",
      "decisions line 7: a closing or opening reading can't be discarded or estimated",
      "decisions line 9: 100 on 2026-01-01 already has a decision, on line 8",
    ]
}

test "a new number has to fit the dials of its own physical meter" {
  expect settled(swaps, ["A,2026-01-01,100,{each("amend", "estimate")},1000"])
    == ["decisions line 2: 1000 doesn't fit on 3 dials"]
  expect settled(swaps, ["A,2026-01-11,0,amend,100"])
    == ["decisions line 2: 100 doesn't fit on 2 dials"]
}

test "an estimate can't be discarded" {
  readings = [
    "m,meter,,,,4,20",
    "m,actual,2026-01-01,100,,,",
    "m,estimated,2026-02-01,400,,,",
    "m,actual,2026-03-01,650,,,",
  ]
  decided = ["m,2026-02-01,400,discard,"]
  expect settled(readings, decided)
    == [`decisions line 2: "m" has no actual, closing or opening reading of 400 on 2026-02-01`]
}

test "only one amend and one confirm go together" {
  readings = ["A,meter,,,,3,10", "A,actual,2026-01-01,100,,,", "A,actual,2026-01-11,150,,,"]
  actions = ["amend,150", "confirm,50", "estimate,150", "discard,"]
  all = actions.map(action => "A,2026-01-11,150,{action}")
  (first, second) = (each(0..4), each(0..4))
  clash = "150 on 2026-01-11 already has a decision, on line"
  if first + second != 1 {
    expect settled(readings, [all[first], all[second]]) == ["decisions line 3: {clash} 2"]
    return
  }

  period = report_for(file_of(readings), [all[first], all[second]])[0]
  expect period.used == "50" and period.status == "actual"
  expect settled(readings, [all[first], all[second], all[each(0..4)]])[0]
    .starts_with("decisions line 4: {clash}")
}
