import ./generated_histories { Face }
import ./runs { report_for, report_on_lines, settled }
import ./samples { file_of }

// The meter has four dials, and at most 20 is used in a day.
fn results(lines: [Str], decided: [Str] = []) -> List<Text> {
  report_for(file_of(["A,meter,,,,4,20"] + lines), decided)
    .map(period => "{period.used} {period.status}".trim())
}

test "a replacement that's given twice doesn't bill the jump between the meters" {
  expect results([
    "A,actual,2026-01-01,9700,,,",
    "A,replaced,2026-01-20,15,0,,",
    "A,actual,2026-02-01,120,,,",
    "A,replaced,2026-01-20,15,0,,",
  ]) == ["review"]
}

test "two readings of one date that are given twice don't bill their use twice" {
  expect results([
    "A,actual,2026-01-01,100,,,",
    "A,actual,2026-01-01,115,,,",
    "A,actual,2026-01-01,100,,,",
    "A,actual,2026-01-01,115,,,",
    "A,actual,2026-02-01,300,,,",
  ]) == ["review", "review", "review", "185 actual"]
}

// The copy looks like a misread too, since the dials advance only 185 without it.
test "one reading that's given again later on its date doesn't bill any use twice" {
  expect results([
    "A,actual,2026-01-01,100,,,",
    "A,actual,2026-01-01,115,,,",
    "A,actual,2026-02-01,300,,,",
    "A,actual,2026-01-01,100,,,",
  ]) == ["review", "review", "review"]
}

test "the working says which date's rows were given twice" {
  replacement = "A,replaced,2026-01-20,4390,5,,"
  [period] = report_for(file_of(["A,meter,,,,4,20", replacement, replacement]))
    else panic("only the meter between the two has a gap")
  expect period.clauses()
    .has("rows of 2026-01-20 seem to be given twice, and show 4390 - 0005 = 4385")
}

test "a repeat that can't add to the bill isn't flagged" {
  expect results([
    "A,actual,2026-01-01,100,,,",
    "A,actual,2026-01-01,100,,,",
    "A,actual,2026-01-01,100,,,",
    "A,replaced,2026-01-20,300,300,,",
    "A,replaced,2026-01-20,300,300,,",
    "A,actual,2026-02-01,400,,,",
  ]) == ["0 actual", "0 actual", "300 actual"]
}

test "replacements that differ in a reading or in their date aren't a repeat" {
  expect results([
    "A,actual,2026-01-01,9700,,,",
    "A,replaced,2026-01-20,15,0,,",
    "A,replaced,2026-01-20,3,0,,",
    "A,replaced,2026-01-21,15,0,,",
    "A,actual,2026-02-01,120,,,",
  ]) == ["453 actual"]
}

test "readings in between don't let one date use more than a day's maximum" {
  expect results([
    "A,actual,2026-01-01,100,,,",
    "A,actual,2026-01-01,120,,,",
    "A,actual,2026-01-01,140,,,",
    "A,actual,2026-01-01,160,,,",
    "A,actual,2026-02-01,300,,,",
  ]) == ["review", "review", "review", "140 actual"]
}

test "a replacement doesn't let one date use more than a day's maximum" {
  expect results([
    "A,actual,2026-01-01,100,,,", "A,replaced,2026-01-01,120,0,,", "A,actual,2026-01-01,20,,,",
  ]) == ["review"]
}

test "a date may use all of a day's maximum, and its estimates don't count toward that" {
  expect results([
    "A,actual,2026-01-01,100,,,",
    "A,estimated,2026-01-01,900,,,",
    "A,actual,2026-01-01,110,,,",
    "A,actual,2026-01-01,120,,,",
    "A,estimated,2026-01-01,125,,,",
  ]) == ["10 corrected", "0 corrected", "10 actual", "5 provisional"]
}

test "the working says which date used too much" {
  periods = report_for(file_of([
    "A,meter,,,,4,20",
    "A,actual,2026-01-01,100,,,",
    "A,actual,2026-01-01,110,,,",
    "A,actual,2026-01-01,121,,,",
  ]))
  expect periods[0].how
    == "nothing fits: 0110 - 0100 = 10, but in all, 2026-01-01 has more than the 20 that's plausible"
}

test "an amendment can show that a date's rows were given twice" {
  lines = [
    "A,actual,2026-01-01,9700,,,",
    "A,replaced,2026-01-20,15,0,,",
    "A,replaced,2026-01-20,51,0,,",
    "A,actual,2026-02-01,120,,,",
  ]
  expect results(lines, ["A,2026-01-20,51,amend,15"]) == ["review"]
}

test "a discarded reading between two copies doesn't make their date a repeat" {
  lines = ["A,actual,2026-01-01,100,,,", "A,actual,2026-01-01,115,,,", "A,actual,2026-01-01,100,,,"]
  expect results(lines, ["A,2026-01-01,115,discard,"]) == ["0 corrected", "0 corrected"]
}

test "a total that's confirmed up to a date leaves that date's own flags" {
  lines = [
    "A,actual,2026-01-01,100,,,",
    "A,actual,2026-02-01,900,,,",
    "A,actual,2026-02-01,915,,,",
    "A,actual,2026-02-01,900,,,",
    "A,actual,2026-02-01,915,,,",
  ]
  expect results(lines, ["A,2026-02-01,900,confirm,800"])
    == ["800 actual", "review", "review", "review"]
}

test "use at an actual row of a repeated replacement's date is flagged, on either side" {
  readings = [
    "below,meter,,,,4,20",
    "below,actual,2026-01-01,9700,,,",
    "below,replaced,2026-01-31,9820,0,,",
    "below,replaced,2026-01-31,9820,0,,",
    "below,actual,2026-01-31,9820,,,",
    "below,actual,2026-01-31,9820,,,",
    "below,actual,2026-03-01,150,,,",
    "above,meter,,,,4,20",
    "above,actual,2026-01-01,9700,,,",
    "above,actual,2026-01-31,0,,,",
    "above,actual,2026-01-31,0,,,",
    "above,replaced,2026-01-31,9820,0,,",
    "above,replaced,2026-01-31,9820,0,,",
    "above,actual,2026-03-01,150,,,",
    "short,meter,,,,4,20",
    "short,actual,2026-01-01,20,,,",
    "short,replaced,2026-01-31,100,0,,",
    "short,replaced,2026-01-31,100,0,,",
    "short,actual,2026-01-31,100,,,",
    "short,actual,2026-03-01,150,,,",
  ]
  expect settled(readings) == [
    `below,2026-01-01,2026-01-31,9700,actual,9820,actual,,review,"9820 - 9700 = 120; meter replaced on 2026-01-31; rows of 2026-01-31 seem to be given twice, and show 9820 - 0000 = 9820; meter replaced on 2026-01-31; rows of 2026-01-31 seem to be given twice, and show 9820 - 0000 = 9820"`,
    `below,2026-01-31,2026-01-31,9820,actual,9820,actual,,review,"rows of 2026-01-31 seem to be given twice, and show 9820 - 9820 = 0"`,
    `below,2026-01-31,2026-03-01,9820,actual,150,actual,,review,"rows of 2026-01-31 seem to be given twice, and show 10000 - 9820 + 0150 = 330 (rollover)"`,
    `above,2026-01-01,2026-01-31,9700,actual,0,actual,,review,"rows of 2026-01-31 seem to be given twice, and show 10000 - 9700 + 0000 = 300 (rollover)"`,
    `above,2026-01-31,2026-01-31,0,actual,0,actual,,review,"rows of 2026-01-31 seem to be given twice, and show 0000 - 0000 = 0"`,
    `above,2026-01-31,2026-03-01,0,actual,150,actual,,review,"rows of 2026-01-31 seem to be given twice, and show 9820 - 0000 = 9820; meter replaced on 2026-01-31; rows of 2026-01-31 seem to be given twice, and show 9820 - 0000 = 9820; meter replaced on 2026-01-31; 0150 - 0000 = 150"`,
    `short,2026-01-01,2026-01-31,20,actual,100,actual,,review,"0100 - 0020 = 80; meter replaced on 2026-01-31; rows of 2026-01-31 seem to be given twice, and show 0100 - 0000 = 100; meter replaced on 2026-01-31; rows of 2026-01-31 seem to be given twice, and show 0100 - 0000 = 100"`,
    `short,2026-01-31,2026-03-01,100,actual,150,actual,,review,"rows of 2026-01-31 seem to be given twice, and show 0150 - 0100 = 50"`,
  ]
}

test "provisional use is flagged there too, but not at a repeated date with no replacement" {
  readings = [
    "run,meter,,,,4,20",
    "run,actual,2026-01-01,9700,,,",
    "run,replaced,2026-01-31,9820,0,,",
    "run,actual,2026-01-31,9820,,,",
    "run,replaced,2026-01-31,9820,0,,",
    "run,actual,2026-01-31,9820,,,",
    "run,estimated,2026-03-01,150,,,",
    "unswapped,meter,,,,4,20",
    "unswapped,actual,2026-01-01,100,,,",
    "unswapped,actual,2026-01-31,200,,,",
    "unswapped,actual,2026-01-31,205,,,",
    "unswapped,actual,2026-01-31,200,,,",
    "unswapped,actual,2026-01-31,205,,,",
    "unswapped,actual,2026-03-01,400,,,",
  ]
  expect settled(readings) == [
    `run,2026-01-01,2026-01-31,9700,actual,9820,actual,,review,"9820 - 9700 = 120; meter replaced on 2026-01-31; rows of 2026-01-31 seem to be given twice, and show 9820 - 0000 = 9820"`,
    `run,2026-01-31,2026-01-31,9820,actual,9820,actual,,review,"rows of 2026-01-31 seem to be given twice, and show 9820 - 9820 = 0; meter replaced on 2026-01-31; rows of 2026-01-31 seem to be given twice, and show 9820 - 0000 = 9820"`,
    `run,2026-01-31,2026-03-01,9820,actual,150,estimated,,review,"rows of 2026-01-31 seem to be given twice, and show 10000 - 9820 + 0150 = 330 (rollover); no later actual reading"`,
    "unswapped,2026-01-01,2026-01-31,100,actual,200,actual,100,actual,0200 - 0100 = 100",
    `unswapped,2026-01-31,2026-01-31,200,actual,205,actual,,review,"rows of 2026-01-31 seem to be given twice, and show 0205 - 0200 = 5"`,
    `unswapped,2026-01-31,2026-01-31,205,actual,200,actual,,review,"rows of 2026-01-31 seem to be given twice, and show 10000 - 0205 + 0200 = 9995 (rollover)"`,
    `unswapped,2026-01-31,2026-01-31,200,actual,205,actual,,review,"rows of 2026-01-31 seem to be given twice, and show 0205 - 0200 = 5"`,
    "unswapped,2026-01-31,2026-03-01,205,actual,400,actual,195,actual,0400 - 0205 = 195",
  ]
}

test "confirmed use is billed, even from an actual row of a repeated replacement's date" {
  readings = [
    "swap,meter,,,,4,20",
    "swap,actual,2026-01-01,20,,,",
    "swap,replaced,2026-01-31,100,0,,",
    "swap,replaced,2026-01-31,100,0,,",
    "swap,actual,2026-01-31,5,,,",
    "swap,actual,2026-03-01,150,,,",
  ]
  expect settled(readings, ["swap,2026-03-01,150,confirm,145"]) == [
    `swap,2026-01-01,2026-01-31,20,actual,5,actual,,review,"0100 - 0020 = 80; meter replaced on 2026-01-31; rows of 2026-01-31 seem to be given twice, and show 0100 - 0000 = 100; meter replaced on 2026-01-31; rows of 2026-01-31 seem to be given twice, and show 0005 - 0000 = 5"`,
    "swap,2026-01-31,2026-03-01,5,actual,150,actual,145,actual,0150 - 0005 = 145; 145 confirmed up to 2026-03-01",
  ]
}

test "the flag names the earlier date that has an actual row, and comes before any other" {
  readings = [
    "A,meter,,,,4,60",
    "A,replaced,2026-01-01,100,0,,",
    "A,replaced,2026-01-01,100,0,,",
    "A,actual,2026-02-01,9000,,,",
    "A,replaced,2026-02-01,300,0,,",
    "A,replaced,2026-02-01,300,0,,",
    "A,actual,2026-02-01,5,,,",
    "A,estimated,2026-05-01,2,,,",
    "A,actual,2026-08-01,4,,,",
    "A,replaced,2026-08-01,5,0,,",
    "A,replaced,2026-08-01,5,0,,",
  ]
  periods = report_for(file_of(readings))
  expect periods[0].how.ends_with(
    "; rows of 2026-02-01 seem to be given twice, and show 9000 - 0000 = 9000"
  )
  expect periods[each(2, 3)].how
    == "rows of 2026-02-01 seem to be given twice, and show 10000 - 0005 + 0004 = 9999 (rollover)"
}

test "use up to a discarded reading keeps its words, since it has no sum to show" {
  readings = [
    "A,meter,,,,4,20",
    "A,replaced,2026-01-31,100,0,,",
    "A,replaced,2026-01-31,100,0,,",
    "A,actual,2026-01-31,5,,,",
    "A,actual,2026-03-01,150,,,",
  ]
  expect settled(readings, ["A,2026-03-01,150,discard,"])[1]
    == "A,2026-01-31,2026-03-01,5,actual,150,discarded,,review,no usable reading; 150 on 2026-03-01 discarded"
}

// The rows that a replacement's date may have. The meters are each read twice, 3 units apart.
type Entry = old_meter | at_closing | replacement | at_opening | new_meter

// This knows nothing of the rule, only what went through the meters. It judges each period on its
// own, since in a total the flagged ones would leave room for a wrong one.
test "however a repeated replacement's date is listed, each amount is what was really used" (
  closing: Face,
  opening: Face,
  listed: List<Entry>,
  places: (u8, u8),
  ends_with_estimate: Bool,
) {
  // Without a jump, nothing shows that the replacement is given twice.
  if closing == opening { return }

  var entries = copy listed
  for place in [places.0, places.1] { entries.insert(place % (entries.size + 1), :replacement) }

  // Each reading is listed with all that's been used up to it.
  var lines: List<Text> = ["A,meter,,,,2,9", "A,actual,2026-01-01,{(closing + 80) % 100},,,"]
  var used_by: List<Int> = [0]
  for entry in entries {
    (face, so_far) = match entry {
      :old_meter => (closing + 97, 17)
      :at_closing => (closing + 0, 20)
      :at_opening => (opening + 0, 20)
      :new_meter => (opening + 3, 23)
      :replacement => {
        lines.push("A,replaced,2026-01-11,{closing},{opening},,")
        continue
      }
    }

    lines.push("A,actual,2026-01-11,{face % 100},,,")
    used_by.push(so_far)
  }

  kind = if ends_with_estimate { "estimated" } else { "actual" }
  lines.push("A,{kind},2026-01-21,{(opening + 25) % 100},,,")
  used_by.push(45)
  for at, period in report_on_lines(lines) {
    expect period.used == "" or period.used == "{used_by[at + 1] - used_by[at]}"
  }
}

test "a row on the wrong side of its replacement is billed if nothing seems to be given twice" {
  (first, replacement) = ("A,actual,2026-01-01,0,,,", "A,replaced,2026-01-31,12,0,,")
  late = "A,actual,2026-01-31,10,,,"
  expect results([first, replacement, late]) == ["22 actual"]
  expect results([first, replacement, late, late]) == ["22 actual", "0 actual"]
  expect results([first, late, replacement, late]) == ["review", "review"]
}

test "a reading that's amended to equal another is a repeat or a copy, as if exported so" {
  readings = [
    "twice,meter,,,,4,20",
    "twice,actual,2026-01-01,9700,,,",
    "twice,replaced,2026-01-20,15,0,,",
    "twice,replaced,2026-01-20,51,0,,",
    "twice,actual,2026-02-01,120,,,",
    "copy,meter,,,,5,60",
    "copy,actual,2026-02-01,12300,,,",
    "copy,actual,2026-03-01,13600,,,",
    "copy,actual,2026-03-01,31600,,,",
    "copy,actual,2026-04-01,12900,,,",
  ]
  decided = [
    "twice,2026-01-20,51,amend,15",
    "copy,2026-03-01,31600,amend,13600",
  ]
  expect settled(readings, decided) == [
    `twice,2026-01-01,2026-02-01,9700,actual,120,actual,,review,"10000 - 9700 + 0015 = 315 (rollover); meter replaced on 2026-01-20; rows of 2026-01-20 seem to be given twice, and show 0015 - 0000 = 15; meter replaced on 2026-01-20; 0120 - 0000 = 120; 51 on 2026-01-20 amended to 15"`,
    `copy,2026-02-01,2026-03-01,12300,actual,13600,actual,,review,"several fit: 13600 - 12300 = 1300, or 13600 on 2026-03-01 is a misread"`,
    "copy,2026-03-01,2026-03-01,13600,actual,13600,actual,0,actual,13600 - 13600 = 0; 31600 on 2026-03-01 amended to 13600",
    `copy,2026-03-01,2026-04-01,13600,actual,12900,actual,,review,"nothing fits: 100000 - 13600 + 12900 = 99300 (rollover), but at most 1860 is plausible in 31 days; look for a misread or an unrecorded replacement; 31600 on 2026-03-01 amended to 13600"`,
  ]
}
