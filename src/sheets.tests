import ./rows { read_rows }
import ./runs { problems_in }
import ./samples { file_of }

test "a file that isn't the expected CSV" {
  expect problems_in("")
    == ["1: the header lacks these columns: meter, kind, date, reading, dials, max_daily"]
  expect problems_in("meter,kind,date,reading")
    == ["1: the header lacks these columns: dials, max_daily"]
  expect problems_in(file_of(["A,actual,2026-01-01,12"]))
    == ["2: a row has a different number of cells than the header"]
}

test "a header that lacks columns is reported on its own line" {
  expect problems_in("\n\nmeter,kind,date\nm,actual,2026-01-01\n")
    == ["3: the header lacks these columns: reading, dials, max_daily"]
}

test "a file with no header at all is reported on line 1" {
  expect problems_in(each("\n", "\n\n\n", "\u{feff}\r\n\r\n"))
    == ["1: the header lacks these columns: meter, kind, date, reading, dials, max_daily"]
}

test "a row of empty cells is skipped" { expect read_rows(file_of([",,,, ,,"])).is_empty() }

type Blank = empty | space | tab | quoted

fn empty_row(cells: [Blank]) -> Text {
  cells.map(blank => ["", " ", "\t", `" "`][Int(blank)]).join(",")
}

// An empty line is known to be skipped, and to count toward line numbers.
test "any empty rows, anywhere in a good or a bad file, are just like empty lines" (
  inserted: List<(u8, List<Blank>)>,
) {
  header = file_of([]).trim()
  var with_rows: List<Text> = each(
    [header, "A,meter,,,,4,20", "A,actual,2026-01-01,5,,,"],
    [header, "A,guess,2026-01-01,5,,,", "A,actual", "A,meter,,,,0,20"],
    [header, ",,,,,,,A"],
    ["meter,kind", "A,meter"],
    ["meter,Meter"],
    [],
  )
  var with_lines = copy with_rows
  for (place, cells) in inserted {
    at = place % (with_rows.size + 1)
    with_rows.insert(at, empty_row(cells))
    with_lines.insert(at, "")
  }

  (text, plain) = (with_rows.join("\n"), with_lines.join("\n"))
  expect problems_in(text) == problems_in(plain)
  if problems_in(plain).is_empty() { expect read_rows(text) == read_rows(plain) }
}

test "a row with any one cell filled isn't skipped" {
  var cells = List.filled(7, "")
  cells[each(0..7)] = "1"
  expect problems_in(file_of([cells.join(",")])).size == 1
}

test "broken CSV refuses the file, along with the bad rows before it" {
  expect problems_in(file_of([
    ",actual,2026-01-01,1,,,",
    `"A,actual,2026-01-02,2,,,`,
    "A,actual,2026-01-03,3,,,",
  ])) == ["2: meter should be a name, but it's empty", "3: a quote isn't closed"]
  expect problems_in("meter,kind,date,reading,dials,max_daily,Reading")
    == ["1: two columns have the same name"]
}

test "empty lines above a file move each of its problems down by as many" {
  text = each(
    "meter,kind,date",
    "\"a long\nnote\",meter\nA,B",
    "meter,meter",
    "meter,Meter",
    "\"meter",
    file_of([",actual,2026-01-01,1,,,", "", "A,guess,2026-01-01,1,,,", "A,actual"]),
  )
  count = each(1..=3)
  moved = problems_in(text).map(problem => {
    (line, some(message)) = problem.cut(':') else panic("it begins with its line")
    "{(line.to_int() else panic("a line is a number")) + count}:{message}"
  })

  expect not moved.is_empty()
  expect problems_in(each("", "\u{feff}") + each("\n", "\r\n").repeat(count) + text) == moved
}
