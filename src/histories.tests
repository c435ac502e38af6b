import ./runs { settled }
import ./samples { actual, closing, estimate, file_of, opening }

fn values_by_meter(lines: [Str]) -> List<List<Int>> {
  supplies = read_supplies(file_of(lines))
  supplies[0].meters.map(meter => meter.readings.map(reading => Int(reading.value)))
}

test "rows may come in any order, and a replacement may change the dials" {
  expect read_supplies(file_of([
    "B,actual,1970-01-31,1200,,,",
    "A,meter,,,,5,1",
    "B,replaced,1970-01-21,950,1000,4,",
    "B,actual,1970-01-01,800,,,",
    "B,meter,,,,3,20",
    "B,estimated,1970-01-11,900,,,",
  ]))
    == [
      Supply {
        name: "B",
        daily_max: 20,
        meters: [
          Meter { dials: 3, readings: [actual(0, 800), estimate(10, 900), closing(20, 950)] },
          Meter { dials: 4, readings: [opening(20, 1000), actual(30, 1200)] },
        ],
      },
      Supply { name: "A", daily_max: 1, meters: [Meter { dials: 5, readings: [] }] },
    ]
}

test "a reading on the day of a replacement goes with the meter that it matches" {
  expect values_by_meter([
    "A,meter,,,,3,20",
    "A,actual,2026-01-01,0,,,",
    "A,replaced,2026-01-01,990,0,,",
    "A,actual,2026-01-01,990,,,",
  ]) == [[990, 990], [0, 0]]
}

test "a reading that matches a replacement doesn't jump over its own meter's other readings" {
  expect values_by_meter([
    "A,meter,,,,3,20",
    "A,actual,2026-01-01,988,,,",
    "A,actual,2026-01-01,990,,,",
    "A,replaced,2026-01-01,990,0,,",
    "A,actual,2026-01-01,0,,,",
    "A,actual,2026-01-01,2,,,",
  ]) == [[988, 990, 990], [0, 0, 2]]

  expect values_by_meter([
    "A,meter,,,,3,20",
    "A,actual,2026-01-01,0,,,",
    "A,actual,2026-01-01,988,,,",
    "A,replaced,2026-01-01,990,0,,",
    "A,actual,2026-01-01,2,,,",
    "A,actual,2026-01-01,990,,,",
  ]) == [[988, 990, 990], [0, 0, 2]]
}

test "otherwise one day's rows keep the file's order" {
  expect values_by_meter([
    "A,meter,,,,3,20",
    "A,actual,2026-01-01,988,,,",
    "A,replaced,2026-01-01,990,0,,",
    "A,actual,2026-01-01,2,,,",
    "A,replaced,2026-01-02,5,100,,",
    "A,actual,2026-01-02,101,,,",
    "A,replaced,2026-01-02,101,0,,",
  ]) == [[988, 990], [0, 2, 5], [100, 101, 101], [0]]
}

test "a replacement without dials has those of the meter that it replaces" {
  supplies = read_supplies(file_of([
    "A,meter,,,,3,20", "A,replaced,2026-01-01,1,0,5,", "A,replaced,2026-01-02,1,0,,",
  ]))
  expect supplies[0].meters.map(meter => Int(meter.dials)) == [3, 5, 5]
}

test "names are compared exactly, apart from spaces around them" {
  supplies =
    read_supplies(file_of(["a,meter,,,,3,20", "A,meter,,,,3,20", " A ,actual,2026-01-01,5,,,"]))
  expect supplies.map(supply => "{supply.name}{supply.meters[0].readings.size}") == ["a0", "A1"]
}

test "a second row of kind meter is refused, even if it differs" {
  expect read_supplies(file_of(["A,meter,,,,3,20", "A,meter,,,,4,30"])) fails BadFile {
    problems: [
      Problem { source: :readings, line: 3, message: `"A" already has a row of kind meter` },
    ],
  }
}

test "a reading that repeats an earlier one is kept" {
  expect values_by_meter([
    "A,meter,,,,3,20",
    "A,actual,2026-01-01,5,,,",
    "A,estimated,2026-01-02,9,,,",
    "A,actual,2026-01-01,5,,,",
    "A,estimated,2026-01-02,9,,,",
  ]) == [[5, 5, 9, 9]]
}

test "each supply's problem is reported, in the order of the lines" {
  expect read_supplies(file_of([
    "A,meter,,,,3,20",
    "B,actual,2026-01-01,5,,,",
    "A,meter,,,,3,20",
    "C,meter,,,,3,20",
    "C,estimated,2026-01-01,1000,,,",
    "D,meter,,,,3,20",
    "D,replaced,2026-01-01,1000,0,4,",
    "E,meter,,,,3,20",
    "E,replaced,2026-01-01,999,10,1,",
  ])) fails BadFile {
    problems: [
      Problem {
        source: :readings,
        line: 3,
        message: `"B" needs a row of kind meter, with its dials and max_daily`,
      },
      Problem { source: :readings, line: 4, message: `"A" already has a row of kind meter` },
      Problem { source: :readings, line: 6, message: "1000 doesn't fit on 3 dials" },
      Problem { source: :readings, line: 8, message: "1000 doesn't fit on 3 dials" },
      Problem { source: :readings, line: 10, message: "10 doesn't fit on 1 dial" },
    ],
  }
}

test "a replacement may begin or end a history, or be out of order on its date" {
  readings = [
    "ends,meter,,,,4,20",
    "ends,replaced,2026-01-01,700,5,5,",
    "ends,actual,2026-02-01,305,,,",
    "ends,replaced,2026-03-01,555,0,,",
    "order,meter,,,,4,20",
    "order,actual,2026-01-01,9700,,,",
    "order,actual,2026-01-31,0,,,",
    "order,replaced,2026-01-31,9820,0,,",
    "order,actual,2026-01-31,9820,,,",
    "order,actual,2026-03-01,150,,,",
  ]
  expect settled(readings) == [
    "ends,2026-01-01,2026-02-01,5,opening,305,actual,300,actual,meter replaced on 2026-01-01; 00305 - 00005 = 300",
    "ends,2026-02-01,2026-03-01,305,actual,555,closing,250,actual,00555 - 00305 = 250; meter replaced on 2026-03-01",
    "order,2026-01-01,2026-01-31,9700,actual,9820,actual,120,actual,9820 - 9700 = 120",
    "order,2026-01-31,2026-01-31,9820,actual,0,actual,0,actual,9820 - 9820 = 0; meter replaced on 2026-01-31; 0000 - 0000 = 0",
    "order,2026-01-31,2026-03-01,0,actual,150,actual,150,actual,0150 - 0000 = 150",
  ]
}
