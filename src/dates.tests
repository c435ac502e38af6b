import ./diaries { report_for }
import ./samples { file_of }

// The meter has four dials, and at most 20 is used in a day.
fn results(lines: [Str]) -> List<Text> {
  report_for(file_of(["A,meter,,,,4,20"] + lines)).map(period => "{period[7]} {period[8]}".trim())
}

test "a replacement that's given twice doesn't bill the jump between the meters" {
  expect results([
    "A,actual,2026-01-01,9700,,,",
    "A,replaced,2026-01-20,15,0,,",
    "A,actual,2026-02-01,120,,,",
    "A,replaced,2026-01-20,15,0,,",
  ]) == ["review"]
}

test "two readings of one date that are given twice don't bill their use twice" {
  expect results([
    "A,actual,2026-01-01,100,,,",
    "A,actual,2026-01-01,115,,,",
    "A,actual,2026-01-01,100,,,",
    "A,actual,2026-01-01,115,,,",
    "A,actual,2026-02-01,300,,,",
  ]) == ["review", "review", "review", "185 actual"]
}
