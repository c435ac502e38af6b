import ./refusals { BadFile }
import ./runs { settled }

test "decisions are read as the readings are" {
  text = "\u{feff}\r\nValue, Decision ,Why,Reading,Date,Meter\r\n,,,,,\r\n007, AMEND ,typo,0070,1970-01-02,\" A, rear\"\r\n"
  expect read_decisions(text) == [
    Decision {
      line: 4,
      meter: "A, rear",
      target: Target { day: 1, number: 70 },
      action: :revise(:amend(7)),
    },
  ]
}

test "a bad header and broken CSV are reported as the decisions' own" {
  expect read_decisions("\nmeter,date,reading,decision") fails BadFile {
    problems: [refusals.in_decisions(2, "the header lacks these columns: value")],
  }

  expect settled([], [`"A`]) == ["decisions line 2: a quote isn't closed"]
}

test "every bad cell is reported" {
  expect settled(
    [],
    [
      ",2026-01-01,1,amend,2",
      "A,2026-02-30,1,amend,2",
      "A,2026-01-01,-1,amend,2",
      "A,2026-01-01,1,accept,2",
      "A,2026-01-01,1,amend,",
      "A,2026-01-01,1,estimate,1000000000000000000",
      "A,2026-01-01,1,discard,0",
      "A,2026-01-01,1,confirm,1.5",
    ],
  )
    == [
      "decisions line 2: meter should be a name, but it's empty",
      `decisions line 3: date should be a date such as 2026-01-31, but it's "2026-02-30"`,
      `decisions line 4: reading should be a whole number of up to 18 digits, but it's "-1"`,
      `decisions line 5: decision should be amend, estimate, discard or confirm, but it's "accept"`,
      "decisions line 6: value should be a whole number of up to 18 digits, but it's empty",
      `decisions line 7: value should be a whole number of up to 18 digits, but it's "1000000000000000000"`,
      "decisions line 8: value should be empty when decision is discard",
      `decisions line 9: value should be a whole number of up to 18 digits, but it's "1.5"`,
    ]
}
