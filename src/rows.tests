import ./runs { problems_in }
import ./samples { actual, closing, estimate, file_of, file_with_multipliers, opening }

test "each kind of row" {
  rows = read_rows(file_of([
    "A,meter,,,,5,0.25",
    "A,actual,1970-01-01,00120,,,",
    "",
    "A,estimated,1970-01-02,130,,,",
    "B,replaced,1970-01-03,140,7,,",
    "B,replaced,1970-01-04,9,0,6,",
  ]))
  expect rows.map(row => "{row.line}{row.meter}") == ["2A", "3A", "5A", "6B", "7B"]
  expect rows.map(row => row.content) == [
    :setup(Setup { dials: 5, daily_max: 0.25, multiplier: 1 }),
    :event(:read(actual(0, 120))),
    :event(:read(estimate(1, 130))),
    :event(:replaced(Replacement {
      closing: closing(2, 140),
      opening: opening(2, 7),
      dials: none,
    })),
    :event(:replaced(Replacement { closing: closing(3, 9), opening: opening(3, 0), dials: 6 })),
  ]
}

test "a spreadsheet's export, with its own columns and no replacements" {
  text = "\u{feff}Date, Meter,Kind,Reading,Dials,Max_Daily,Note\r\n1970-01-01,\"A, rear\", Actual ,5,,,dog\r\n"
  expect read_rows(text)
    == [Row { line: 2, meter: "A, rear", content: :event(:read(actual(0, 5))) }]
}

test "every bad row is reported" {
  expect problems_in(file_of([
    ",actual,2026-01-01,1,,,",
    "A,guess,2026-01-01,1,,,",
    "A,actual,2026-02-30,1,,,",
    "A,actual,2026-01-01,-1,,,",
    "A,actual,2026-01-01,1000000000000000000,,,",
    "A,actual,2026-01-01,1,0,,",
    "A,replaced,2026-01-01,1,,,",
    "A,meter,,,,19,5",
    "A,meter,,,,5,-1",
    "A,meter,,,,5,0.0001",
  ]))
    == [
      "2: meter should be a name, but it's empty",
      `3: kind should be meter, actual, estimated or replaced, but it's "guess"`,
      `4: date should be a date such as 2026-01-31, but it's "2026-02-30"`,
      `5: reading should be a whole number of up to 18 digits, but it's "-1"`,
      `6: reading should be a whole number of up to 18 digits, but it's "1000000000000000000"`,
      "7: opening should be empty when kind is actual",
      "8: opening should be a whole number of up to 18 digits, but it's empty",
      `9: dials should be a number from 1 to 18, but it's "19"`,
      `10: max_daily should be a number from 0 up, with at most 3 decimal places, but it's "-1"`,
      `11: max_daily should be a number from 0 up, with at most 3 decimal places, but it's "0.0001"`,
    ]
}

test "each cell that a row's kind doesn't use has to be empty" {
  (row, unused) = each(
    ("A,meter,,,,3,20", "date reading opening"),
    ("A,actual,2026-01-01,5,,,", "opening dials max_daily"),
    ("A,estimated,2026-01-01,5,,,", "opening dials max_daily"),
    ("A,replaced,2026-01-01,5,0,3,", "max_daily"),
  )
  names = file_of([]).trim().split(',').map(name => copy name)
  for name in unused.words() {
    var cells = row.split(',').map(text => copy text)
    cells[names.find(name) else panic("it's a column")] = "1"
    expect problems_in(file_of([cells.join(",")]))
      == ["2: {name} should be empty when kind is {cells[1]}"]
  }
}

test "the readings may have columns of their own that the decisions use too" {
  text = "meter,kind,date,reading,dials,max_daily,decision,value\nA,actual,1970-01-01,5,,,keep,high"
  expect read_rows(text) == [Row { line: 2, meter: "A", content: :event(:read(actual(0, 5))) }]
}

test "a multiplier is read by its value, and is 1 if it's empty" {
  (text, units) = each(
    ("", 1_000_000),
    (" 1.02264 ", 1_022_640),
    ("0.000001", 1),
    ("100000", 100_000_000_000),
    ("+2", 2_000_000),
    (".5", 500_000),
    ("4e1", 40_000_000),
    ("1.5000000", 1_500_000),
  )
  expect read_rows(file_with_multipliers(["A,meter,,,,4,20,{text}"]))[0].content
    == :setup(Setup { dials: 4, daily_max: 20, multiplier: Factor.units(units) })
}

test "any other multiplier is refused" {
  text = each("0", "-1", "100000.000001", "1.0226401", "0.0000001", "x40", "99999999999999999999")
  expected = "a number above 0 and up to 100000, with at most 6 decimal places"
  expect problems_in(file_with_multipliers(["A,meter,,,,4,20,40", "B,meter,,,,4,20,{text}"]))
    == ["3: multiplier should be {expected}, but it's \"{text}\""]
}

test "only a meter's own row may have a multiplier, even one of 1" {
  (kind, cells) = each(("actual", "5,"), ("estimated", "5,"), ("replaced", "5,0"))
  expect problems_in(file_with_multipliers(["A,{kind},2026-01-01,{cells},,,{each(1, 80)}"]))
    == ["2: multiplier should be empty when kind is {kind}"]
}
