import ./histories { read_supplies }
import ./runs { settled }
import ./samples { file_of }

fn values_by_meter(lines: [Str]) -> List<List<Int>> {
  supplies = read_supplies(file_of(lines))
  supplies[0].meters.map(meter => meter.readings.map(reading => Int(reading.value)))
}

test "a reading on the day of a replacement goes with the meter that it matches" {
  expect values_by_meter([
    "A,meter,,,,3,20",
    "A,actual,2026-01-01,0,,,",
    "A,replaced,2026-01-01,990,0,,",
    "A,actual,2026-01-01,990,,,",
  ]) == [[990, 990], [0, 0]]
}

test "a reading that matches a replacement doesn't jump over its own meter's other readings" {
  expect values_by_meter([
    "A,meter,,,,3,20",
    "A,actual,2026-01-01,988,,,",
    "A,actual,2026-01-01,990,,,",
    "A,replaced,2026-01-01,990,0,,",
    "A,actual,2026-01-01,0,,,",
    "A,actual,2026-01-01,2,,,",
  ]) == [[988, 990, 990], [0, 0, 2]]

  expect values_by_meter([
    "A,meter,,,,3,20",
    "A,actual,2026-01-01,0,,,",
    "A,actual,2026-01-01,988,,,",
    "A,replaced,2026-01-01,990,0,,",
    "A,actual,2026-01-01,2,,,",
    "A,actual,2026-01-01,990,,,",
  ]) == [[988, 990, 990], [0, 0, 2]]
}

test "otherwise one day's rows keep the file's order" {
  expect values_by_meter([
    "A,meter,,,,3,20",
    "A,actual,2026-01-01,988,,,",
    "A,replaced,2026-01-01,990,0,,",
    "A,actual,2026-01-01,2,,,",
    "A,replaced,2026-01-02,5,100,,",
    "A,actual,2026-01-02,101,,,",
    "A,replaced,2026-01-02,101,0,,",
  ]) == [[988, 990], [0, 2, 5], [100, 101, 101], [0]]
}

test "a reading that repeats an earlier one is kept" {
  expect values_by_meter([
    "A,meter,,,,3,20",
    "A,actual,2026-01-01,5,,,",
    "A,estimated,2026-01-02,9,,,",
    "A,actual,2026-01-01,5,,,",
    "A,estimated,2026-01-02,9,,,",
  ]) == [[5, 5, 9, 9]]
}

test "a replacement may begin or end a history, or be out of order on its date" {
  readings = [
    "ends,meter,,,,4,20",
    "ends,replaced,2026-01-01,700,5,5,",
    "ends,actual,2026-02-01,305,,,",
    "ends,replaced,2026-03-01,555,0,,",
    "order,meter,,,,4,20",
    "order,actual,2026-01-01,9700,,,",
    "order,actual,2026-01-31,0,,,",
    "order,replaced,2026-01-31,9820,0,,",
    "order,actual,2026-01-31,9820,,,",
    "order,actual,2026-03-01,150,,,",
  ]
  expect settled(readings) == [
    "ends,2026-01-01,2026-02-01,5,opening,305,actual,300,actual,meter replaced on 2026-01-01; 00305 - 00005 = 300",
    "ends,2026-02-01,2026-03-01,305,actual,555,closing,250,actual,00555 - 00305 = 250; meter replaced on 2026-03-01",
    "order,2026-01-01,2026-01-31,9700,actual,9820,actual,120,actual,9820 - 9700 = 120",
    "order,2026-01-31,2026-01-31,9820,actual,0,actual,0,actual,9820 - 9820 = 0; meter replaced on 2026-01-31; 0000 - 0000 = 0",
    "order,2026-01-31,2026-03-01,0,actual,150,actual,150,actual,0150 - 0000 = 150",
  ]
}
