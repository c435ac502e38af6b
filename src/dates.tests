import ./decisions
import ./diaries { report_for }
import ./samples { decisions_of, file_of }

// The meter has four dials, and at most 20 is used in a day.
fn results(lines: [Str], decided: [Str] = []) -> List<Text> {
  all = decisions.read_decisions(decisions_of(decided))
  report_for(file_of(["A,meter,,,,4,20"] + lines), all)
    .map(period => "{period[7]} {period[8]}".trim())
}

test "a replacement that's given twice doesn't bill the jump between the meters" {
  expect results([
    "A,actual,2026-01-01,9700,,,",
    "A,replaced,2026-01-20,15,0,,",
    "A,actual,2026-02-01,120,,,",
    "A,replaced,2026-01-20,15,0,,",
  ]) == ["review"]
}

test "two readings of one date that are given twice don't bill their use twice" {
  expect results([
    "A,actual,2026-01-01,100,,,",
    "A,actual,2026-01-01,115,,,",
    "A,actual,2026-01-01,100,,,",
    "A,actual,2026-01-01,115,,,",
    "A,actual,2026-02-01,300,,,",
  ]) == ["review", "review", "review", "185 actual"]
}

// The copy looks like a misread too, since the dials advance only 185 without it.
test "one reading that's given again later on its date doesn't bill any use twice" {
  expect results([
    "A,actual,2026-01-01,100,,,",
    "A,actual,2026-01-01,115,,,",
    "A,actual,2026-02-01,300,,,",
    "A,actual,2026-01-01,100,,,",
  ]) == ["review", "review", "review"]
}

test "the working says which date's rows were given twice" {
  replacement = "A,replaced,2026-01-20,4390,5,,"
  [period] = report_for(file_of(["A,meter,,,,4,20", replacement, replacement]))
    else panic("only the meter between the two has a gap")
  expect period[9].split_text("; ")
    .has("rows of 2026-01-20 seem to be given twice, and show 4390 - 0005 = 4385")
}

test "a repeat that can't add to the bill isn't flagged" {
  expect results([
    "A,actual,2026-01-01,100,,,",
    "A,actual,2026-01-01,100,,,",
    "A,actual,2026-01-01,100,,,",
    "A,replaced,2026-01-20,300,300,,",
    "A,replaced,2026-01-20,300,300,,",
    "A,actual,2026-02-01,400,,,",
  ]) == ["0 actual", "0 actual", "300 actual"]
}

test "replacements that differ in a reading or in their date aren't a repeat" {
  expect results([
    "A,actual,2026-01-01,9700,,,",
    "A,replaced,2026-01-20,15,0,,",
    "A,replaced,2026-01-20,3,0,,",
    "A,replaced,2026-01-21,15,0,,",
    "A,actual,2026-02-01,120,,,",
  ]) == ["453 actual"]
}

test "readings in between don't let one date use more than a day's maximum" {
  expect results([
    "A,actual,2026-01-01,100,,,",
    "A,actual,2026-01-01,120,,,",
    "A,actual,2026-01-01,140,,,",
    "A,actual,2026-01-01,160,,,",
    "A,actual,2026-02-01,300,,,",
  ]) == ["review", "review", "review", "140 actual"]
}

test "a replacement doesn't let one date use more than a day's maximum" {
  expect results([
    "A,actual,2026-01-01,100,,,", "A,replaced,2026-01-01,120,0,,", "A,actual,2026-01-01,20,,,",
  ]) == ["review"]
}

test "a date may use all of a day's maximum, and its estimates don't count toward that" {
  expect results([
    "A,actual,2026-01-01,100,,,",
    "A,estimated,2026-01-01,900,,,",
    "A,actual,2026-01-01,110,,,",
    "A,actual,2026-01-01,120,,,",
    "A,estimated,2026-01-01,125,,,",
  ]) == ["10 corrected", "0 corrected", "10 actual", "5 provisional"]
}

test "the working says which date used too much" {
  periods = report_for(file_of([
    "A,meter,,,,4,20",
    "A,actual,2026-01-01,100,,,",
    "A,actual,2026-01-01,110,,,",
    "A,actual,2026-01-01,121,,,",
  ]))
  expect periods[0][9]
    == "nothing fits: 0110 - 0100 = 10, but in all, 2026-01-01 has more than the 20 that's plausible"
}

test "an amendment can show that a date's rows were given twice" {
  lines = [
    "A,actual,2026-01-01,9700,,,",
    "A,replaced,2026-01-20,15,0,,",
    "A,replaced,2026-01-20,51,0,,",
    "A,actual,2026-02-01,120,,,",
  ]
  expect results(lines, ["A,2026-01-20,51,amend,15"]) == ["review"]
}

test "a discarded reading between two copies doesn't make their date a repeat" {
  lines = ["A,actual,2026-01-01,100,,,", "A,actual,2026-01-01,115,,,", "A,actual,2026-01-01,100,,,"]
  expect results(lines, ["A,2026-01-01,115,discard,"]) == ["0 corrected", "0 corrected"]
}

test "a total that's confirmed up to a date leaves that date's own flags" {
  lines = [
    "A,actual,2026-01-01,100,,,",
    "A,actual,2026-02-01,900,,,",
    "A,actual,2026-02-01,915,,,",
    "A,actual,2026-02-01,900,,,",
    "A,actual,2026-02-01,915,,,",
  ]
  expect results(lines, ["A,2026-02-01,900,confirm,800"])
    == ["800 actual", "review", "review", "review"]
}
