// Gives the program arbitrary, huge and damaged files.
import ./generated_histories { AnyRow, FewTenthsPerDay, date_of }
import ./refusals { BadFile }
import ./runs { report_for, report_on_lines }

// Three days hold every order of estimates, readings and replacements, on one date or several.
type Day = Int where 0 <= it <= 2

test "any history is reported, and its periods follow on from each other" (
  tenths: FewTenthsPerDay,
  listed: List<(Day, AnyRow)>,
) {
  var lines: List<Text> = ["A,meter,,,,2,{tenths}"]
  for (day, row) in listed {
    lines.push(match row {
      :read(face) => "A,actual,{date_of(day)},{face},,,"
      :estimate(face) => "A,estimated,{date_of(day)},{face},,,"
      :replace(closing, opening, _) => "A,replaced,{date_of(day)},{closing},{opening},,"
    })
  }

  periods = report_on_lines(lines)
  for at in 1..periods.size {
    expect periods[at].from == periods[at - 1].to
    expect periods[at].start == periods[at - 1].end
    expect periods[at].start_kind == periods[at - 1].end_kind
  }
}

test "the largest readings, maximum and dates don't overflow" {
  nines = "9".repeat(18)
  var lines: List<Text> = ["A,meter,,,,18,9000000000000000", "A,actual,{date_of(0)},0,,,"]
  for swap in 1..=10 { lines.push("A,replaced,{date_of(120 * swap)},{nines},0,,") }
  lines.append([
    "B,meter,,,,18,1000000000",
    "B,actual,0000-01-01,{nines},,,",
    "B,estimated,5000-01-01,{nines},,,",
    "B,actual,9999-12-31,3000000000000000,,,",
  ])
  expect report_on_lines(lines).map(period => period.used)
    == ["9999999999999999990", "1500000821372327", "1499999178627674"]
}

const example: [u8] = embed "../examples/readings.csv"

test "a damaged file is reported or refused, and never crashes" (position: u16, new_byte: u8?) {
  var bytes = copy example
  at = Int(position) % bytes.size
  if new_byte is some(byte) { bytes[at] = byte } else { bytes.truncate(at) }
  _ = report_for(bytes.utf8_lossy()) catch BadFile(file) {
    expect not file.problems.is_empty()
    return
  }
}
