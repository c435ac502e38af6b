// Checks the amounts in README.md's list of limits. They're known to be wrong bills, so whoever
// mends one should change its test and that list together.
import ./runs { report_for }
import ./samples { file_of, file_with_multipliers }

// A flagged period's amount is empty.
fn amounts(lines: [Str]) -> List<Text> {
  report_for(file_of(["A,meter,,,,4,20"] + lines)).map(period => period.used)
}

test "an unrecorded swap may be billed as a rollover" {
  expect amounts(["A,actual,2026-01-01,9700,,,", "A,actual,2026-02-01,125,,,"]) == ["425"]
}

test "a repeated replacement can hide a misread just after it" {
  swap = ["A,replaced,2026-01-31,3106,0,,", "A,actual,2026-01-31,3106,,,"]
  later = ["A,actual,2026-02-10,9840,,,", "A,actual,2026-03-12,328,,,"]
  expect amounts(swap[..] + later).last() == ""
  expect amounts(swap[..] + swap + later).last() == "488"
}

test "use that's already flagged doesn't count toward its date's total" {
  expect amounts([
    "A,actual,2026-01-01,100,,,", "A,actual,2026-01-01,110,,,", "A,actual,2026-01-01,140,,,",
  ]) == ["10", ""]
}

test "a history that begins or ends on a replacement's date can lose some use" {
  expect amounts([
    "A,actual,2026-01-01,0,,,", "A,replaced,2026-01-01,15,0,,", "A,actual,2026-02-01,300,,,",
  ]) == ["0", "300"]
  expect amounts([
    "A,actual,2026-01-01,0,,,",
    "A,replaced,2026-01-31,12,0,,",
    "A,actual,2026-01-31,5,,,",
    "A,actual,2026-01-31,12,,,",
  ]) == ["12", "5"]
}

test "shares are rounded before the multiplier, and a misspelled heading is ignored" {
  text = file_with_multipliers([
    "A,meter,,,,4,20,100000",
    "A,actual,2026-01-01,100,,,,",
    "A,estimated,2026-02-01,200,,,,",
    "A,actual,2026-03-01,101,,,,",
  ])
  expect report_for(text).map(period => period.used) == ["0", "100000"]
  expect report_for(text.replace("multiplier", "multipler")).map(period => period.used)
    == ["0", "1"]
}
