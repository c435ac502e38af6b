import ./generated_histories { History, file_for }
import ./histories
import ./runs { Printed, report_for }

fn face_of(value: Str, kind: Str) -> Text { "{value}{if kind == "estimated" { "e" } else { "" }}" }

fn without_leading_zero(face: Str) -> Str {
  if face.size > 1 and face[0] == '0' and face[1].is_digit() { face[1..] } else { face }
}

// The models check the CSV, so this carries that over to the table.
test "the table says what the CSV does" (first: History, second: History) {
  text = file_for([first, second])
  periods = report_for(text)
  shown = as_table(histories.read_supplies(text).map(supply => statement_of(supply)), Record([]))
  lines = shown.lines().filter(line => not line.ends_with("too few readings for a period"))
  expect lines.size == periods.size + 3

  for at, period in periods {
    Printed { meter, from, to, start, start_kind, end, end_kind, used, status, how } = period
    cells = lines[at + 1].words().list()
    expect cells[..3].join(" ") == "{meter} {from} {to}"
    expect without_leading_zero(cells[3]) == face_of(start, start_kind)
    expect without_leading_zero(cells[4]) == face_of(end, end_kind)
    expect cells[5..].join(" ") == "{if used.is_empty() { "?" } else { used }} {status} {how}"
  }

  flagged = periods.count(period => period.used.is_empty())
  expect lines[lines.size - 1]
    == "{periods.size.with_noun("period", "periods")}, {flagged} flagged for review"
}
