import ./meters { Meter }
import ./samples { actual, closing, estimate, file_of, opening }

test "rows may come in any order, and a replacement may change the dials" {
  expect read_supplies(file_of([
    "B,actual,1970-01-31,1200,,,",
    "A,meter,,,,5,1",
    "B,replaced,1970-01-21,950,1000,4,",
    "B,actual,1970-01-01,800,,,",
    "B,meter,,,,3,20",
    "B,estimated,1970-01-11,900,,,",
  ]))
    == [
      Supply {
        name: "B",
        daily_max: 20,
        meters: [
          Meter { dials: 3, readings: [actual(0, 800), estimate(10, 900), closing(20, 950)] },
          Meter { dials: 4, readings: [opening(20, 1000), actual(30, 1200)] },
        ],
      },
      Supply { name: "A", daily_max: 1, meters: [Meter { dials: 5, readings: [] }] },
    ]
}

test "a replacement without dials has those of the meter that it replaces" {
  supplies = read_supplies(file_of([
    "A,meter,,,,3,20", "A,replaced,2026-01-01,1,0,5,", "A,replaced,2026-01-02,1,0,,",
  ]))
  expect supplies[0].meters.map(meter => Int(meter.dials)) == [3, 5, 5]
}

test "names are compared exactly, apart from spaces around them" {
  supplies =
    read_supplies(file_of(["a,meter,,,,3,20", "A,meter,,,,3,20", " A ,actual,2026-01-01,5,,,"]))
  expect supplies.map(supply => "{supply.name}{supply.meters[0].readings.size}") == ["a0", "A1"]
}

test "a second row of kind meter is refused, even if it differs" {
  expect read_supplies(file_of(["A,meter,,,,3,20", "A,meter,,,,4,30"])) fails BadFile {
    problems: [
      Problem { source: :readings, line: 3, message: `"A" already has a row of kind meter` },
    ],
  }
}

test "each supply's problem is reported, in the order of the lines" {
  expect read_supplies(file_of([
    "A,meter,,,,3,20",
    "B,actual,2026-01-01,5,,,",
    "A,meter,,,,3,20",
    "C,meter,,,,3,20",
    "C,estimated,2026-01-01,1000,,,",
    "D,meter,,,,3,20",
    "D,replaced,2026-01-01,1000,0,4,",
    "E,meter,,,,3,20",
    "E,replaced,2026-01-01,999,10,1,",
  ])) fails BadFile {
    problems: [
      Problem {
        source: :readings,
        line: 3,
        message: `"B" needs a row of kind meter, with its dials and max_daily`,
      },
      Problem { source: :readings, line: 4, message: `"A" already has a row of kind meter` },
      Problem { source: :readings, line: 6, message: "1000 doesn't fit on 3 dials" },
      Problem { source: :readings, line: 8, message: "1000 doesn't fit on 3 dials" },
      Problem { source: :readings, line: 10, message: "10 doesn't fit on 1 dial" },
    ],
  }
}
