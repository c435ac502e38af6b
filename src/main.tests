// These tests run the real main on a simulated machine.
import server/scenarios { CommandResult, run_command, write_file }
import ./generated_histories { History, file_for }
import ./runs { periods_in, report_for }
import ./samples { decisions_of, file_of, file_with_multipliers }

const example: [u8] = embed "../examples/readings.csv"
const example_report: [u8] = embed "../examples/report.txt"
const example_decisions: [u8] = embed "../examples/decisions.csv"
const example_settled: [u8] = embed "../examples/settled.txt"
const readme: [u8] = embed "../README.md"

fn with_tool(scene: fn()) { scenarios.run(main, autostart: false, scene) }

test "the example has a rollover, an overestimate, a replacement and a flag" with scenarios {
  with_tool(() => {
    write_file("readings.csv", example)
    expect run_command("readings.csv")
      == CommandResult { exit_code: 1, stdout: example_report.utf8_lossy() }
  })
}

test "the example's decision settles its flag" with scenarios {
  with_tool(() => {
    write_file("readings.csv", example)
    write_file("decisions.csv", example_decisions)
    expect run_command("--decisions decisions.csv readings.csv")
      == CommandResult { stdout: example_settled.utf8_lossy() }
  })
}

test "README.md shows the example's report, decision and settled period as they are" {
  settled = example_settled.utf8_lossy().lines().filter(line => line.starts_with("odd")).join("\n")
  expect not settled.is_empty()
  shown = each(example_report.utf8_lossy(), example_decisions.utf8_lossy(), settled)
  for line in shown.lines() { expect line.is_empty() or readme.contains("\n    {line}\n") }
}

test "it reads standard input, and exits with 0 if nothing is flagged" with scenarios {
  input = file_of([
    "A,meter,,,,3,5", "A,actual,2028-02-28,7,,,", "A,actual,2028-03-01,17,,,", "B,meter,,,,3,5",
  ])
  stdout = """
    meter  from        to          start  end  used  status  how
    A      2028-02-28  2028-03-01  007    017    10  actual  017 - 007 = 10
    B                                                        too few readings for a period

    1 period, 0 flagged for review

    """
  with_tool(() => {
    expect run_command("-", input: input) == CommandResult { stdout }
  })
}

test "a file that can't be used prints its problems and no amounts" with scenarios {
  with_tool(() => {
    stderr = """
      meter-reads: line 2: dials should be a number from 1 to 18, but it's "0"
      meter-reads: line 3: date should be a date such as 2026-01-31, but it's "1/2/26"

      """
    expect run_command("-", input: file_of(["A,meter,,,,0,5", "A,actual,1/2/26,7,,,"]))
      == CommandResult { exit_code: 2, stderr }

    write_file("latin1.csv", [0xe9])
    expect run_command("latin1.csv")
      == CommandResult { exit_code: 2, stderr: "meter-reads: the file isn't UTF-8 text\n" }
    expect run_command("missing.csv") == CommandResult {
      exit_code: 2,
      stderr: "meter-reads: \"missing.csv\": no such file or folder\n",
    }
  })
}

test "in CSV, a flagged period has no amount, and a name is kept exactly" with scenarios {
  input = file_of([
    "-A,meter,,,,3,5",
    "-A,estimated,2026-01-01,30,,,",
    "-A,actual,2026-01-11,20,,,",
    "-A,replaced,2026-01-21,45,0,,",
  ])
  stdout = """
    meter,from,to,start,start_kind,end,end_kind,used,status,how
    -A,2026-01-01,2026-01-11,30,estimated,20,actual,,review,"estimate 030 ran too high, by an unknown amount; no earlier actual reading"
    -A,2026-01-11,2026-01-21,20,actual,45,closing,25,actual,045 - 020 = 25; meter replaced on 2026-01-21

    """
  with_tool(() => {
    expect run_command("--csv -", input: input) == CommandResult { exit_code: 1, stdout }
  })
}

test "it prints every period, and exits with 1 just when one has no amount" (
  first: History,
  second: History,
) with scenarios {
  input = file_for([first, second])
  periods = report_for(input)
  with_tool(() => {
    run = run_command("--csv -", input: input)
    expect periods_in(run.stdout) == periods
    expect run.exit_code == if periods.any(period => period.used.is_empty()) { 1 } else { 0 }
  })
}

test "a wrong command line isn't mistaken for a flag" with scenarios {
  with_tool(() => {
    expect run_command(each("", "--tsv -")) is CommandResult { exit_code: 2, stdout: "", .. }
  })
}

const misread = file_of(["A,meter,,,,3,5", "A,actual,2026-01-01,7,,,", "A,actual,2026-01-03,71,,,"])
const amendment = decisions_of(["A,2026-01-03,71,amend,17"])

test "a decision settles a flag, and either file may be standard input" with scenarios {
  stdout = """
    meter  from        to          start  end  used  status  how
    A      2026-01-01  2026-01-03  007    017    10  actual  017 - 007 = 10; 71 on 2026-01-03 amended to 17

    1 period, 0 flagged for review

    """
  with_tool(() => {
    write_file("r.csv", misread)
    write_file("d.csv", amendment)
    expect run_command("--decisions d.csv r.csv") == CommandResult { stdout }
    expect run_command("--decisions d.csv -", input: misread) == CommandResult { stdout }
    expect run_command("--decisions - r.csv", input: amendment) == CommandResult { stdout }
  })
}

test "a decisions file with only a header changes nothing" with scenarios {
  with_tool(() => {
    write_file("readings.csv", example)
    expect run_command("--decisions - readings.csv", input: decisions_of([]))
      == CommandResult { exit_code: 1, stdout: example_report.utf8_lossy() }
  })
}

test "decisions that can't be used print the reason and no periods" with scenarios {
  (command, reason) = each(
    ("--decisions missing.csv r.csv", `"missing.csv": no such file or folder`),
    ("--decisions latin1.csv r.csv", "the decisions file isn't UTF-8 text"),
    (
      "--decisions r.csv r.csv",
      "decisions line 1: the header lacks these columns: decision, value",
    ),
    ("--decisions - -", "the readings and the decisions can't both be standard input"),
  )
  with_tool(() => {
    write_file("r.csv", misread)
    write_file("latin1.csv", [0xe9])
    expect run_command(command) == CommandResult { exit_code: 2, stderr: "meter-reads: {reason}\n" }
  })
}

test "a second decisions file doesn't silently replace the first" with scenarios {
  with_tool(() => {
    write_file("d.csv", amendment)
    run = run_command("--decisions d.csv --decisions d.csv -", input: misread)
    expect run is CommandResult { exit_code: 2, stdout: "", .. }
    expect run.stderr.contains("was given twice")
  })
}

test "the table marks a discarded reading, and its shares blame no estimate" with scenarios {
  readings = file_of([
    "high,meter,,,,4,60",
    "high,actual,2026-02-01,2300,,,",
    "high,actual,2026-03-01,3600,,,",
    "high,actual,2026-04-01,2900,,,",
    "rolled,meter,,,,4,20",
    "rolled,actual,2026-01-01,9700,,,",
    "rolled,estimated,2026-02-01,9950,,,",
    "rolled,actual,2026-03-01,910,,,",
    "rolled,actual,2026-04-01,300,,,",
  ])
  input = decisions_of([
    "high,2026-03-01,3600,discard,",
    "rolled,2026-03-01,910,discard,",
  ])
  stdout = """
    meter   from        to          start  end    used  status     how
    high    2026-02-01  2026-03-01  2300   3600x   284  corrected  284 is the share for 28 of 59 days of 2900 - 2300 = 600; 3600 on 2026-03-01 discarded
    high    2026-03-01  2026-04-01  3600x  2900    316  corrected  316 is the share for 31 of 59 days of 2900 - 2300 = 600; 3600 on 2026-03-01 discarded
    rolled  2026-01-01  2026-02-01  9700   9950e   206  corrected  206 is the share for 31 of 90 days of 10000 - 9700 + 0300 = 600 (rollover)
    rolled  2026-02-01  2026-03-01  9950e  0910x   187  corrected  187 is the share for 28 of 90 days of 10000 - 9700 + 0300 = 600 (rollover); 910 on 2026-03-01 discarded
    rolled  2026-03-01  2026-04-01  0910x  0300    207  corrected  207 is the share for 31 of 90 days of 10000 - 9700 + 0300 = 600 (rollover); 910 on 2026-03-01 discarded

    5 periods, 0 flagged for review

    """
  with_tool(() => {
    write_file("r.csv", readings)
    expect run_command("--decisions - r.csv", input: input) == CommandResult { stdout }
  })
}

test "each meter is billed by its own multiplier, and one of 1 adds no step" with scenarios {
  input = file_with_multipliers([
    "mill,meter,,,,4,20,40",
    "mill,actual,2026-01-01,9700,,,,",
    "mill,estimated,2026-02-01,9950,,,,",
    "mill,actual,2026-03-01,180,,,,",
    "high,meter,,,,4,20,10",
    "high,actual,2026-01-01,9700,,,,",
    "high,estimated,2026-02-01,9950,,,,",
    "high,actual,2026-03-01,9818,,,,",
    "house,meter,,,,4,20,",
    "house,actual,2026-01-01,100,,,,",
    "house,actual,2026-02-01,400,,,,",
    "flat,meter,,,,4,20,1.000",
    "flat,actual,2026-01-01,100,,,,",
    "flat,actual,2026-02-01,400,,,,",
  ])
  stdout = """
    meter,from,to,start,start_kind,end,end_kind,used,status,how
    mill,2026-01-01,2026-02-01,9700,actual,9950,estimated,10000,estimated,9950 - 9700 = 250; 250 x 40 = 10000
    mill,2026-02-01,2026-03-01,9950,estimated,180,actual,9200,estimated,10000 - 9950 + 0180 = 230 (rollover); 230 x 40 = 9200
    high,2026-01-01,2026-02-01,9700,actual,9950,estimated,620,corrected,estimate 9950 ran 188 too high; 62 is the share for 31 of 59 days of 9818 - 9700 = 118; 62 x 10 = 620
    high,2026-02-01,2026-03-01,9950,estimated,9818,actual,560,corrected,estimate 9950 ran 188 too high; 56 is the share for 28 of 59 days of 9818 - 9700 = 118; 56 x 10 = 560
    house,2026-01-01,2026-02-01,100,actual,400,actual,300,actual,0400 - 0100 = 300
    flat,2026-01-01,2026-02-01,100,actual,400,actual,300,actual,0400 - 0100 = 300

    """
  with_tool(() => {
    expect run_command("--csv -", input: input) == CommandResult { stdout }
  })
}

test "the working says what's billed only if the product isn't whole" with scenarios {
  input = file_with_multipliers([
    "gas,meter,,,,4,20,1.02264",
    "gas,actual,2026-01-01,1000,,,,",
    "gas,actual,2026-02-01,1300,,,,",
    "gas,actual,2026-03-01,1400,,,,",
    "gas,actual,2026-04-01,1400,,,,",
    "half,meter,,,,4,20,0.50",
    "half,actual,2026-01-01,10,,,,",
    "half,actual,2026-02-01,15,,,,",
  ])
  stdout = """
    meter  from        to          start  end   used  status  how
    gas    2026-01-01  2026-02-01  1000   1300   307  actual  1300 - 1000 = 300; 300 x 1.02264 = 306.792, billed as 307
    gas    2026-02-01  2026-03-01  1300   1400   102  actual  1400 - 1300 = 100; 100 x 1.02264 = 102.264, billed as 102
    gas    2026-03-01  2026-04-01  1400   1400     0  actual  1400 - 1400 = 0; 0 x 1.02264 = 0
    half   2026-01-01  2026-02-01  0010   0015     3  actual  0015 - 0010 = 5; 5 x 0.5 = 2.5, billed as 3

    4 periods, 0 flagged for review

    """
  with_tool(() => {
    expect run_command("-", input: input) == CommandResult { stdout }
  })
}

test "a multiplier holds through a replacement, and adds no step to a flagged period"
    with scenarios {
  input = file_with_multipliers([
    "swapped,meter,,,,4,20,2.5",
    "swapped,actual,2026-01-01,4200,,,,",
    "swapped,replaced,2026-01-20,4390,5,5,,",
    "swapped,actual,2026-02-01,125,,,,",
    "swapped,estimated,2026-03-01,401,,,,",
    "odd,meter,,,,4,20,0.1",
    "odd,actual,2026-01-01,4200,,,,",
    "odd,actual,2026-02-01,125,,,,",
  ])
  stdout = """
    meter,from,to,start,start_kind,end,end_kind,used,status,how
    swapped,2026-01-01,2026-02-01,4200,actual,125,actual,775,actual,4390 - 4200 = 190; meter replaced on 2026-01-20; 00125 - 00005 = 120; 310 x 2.5 = 775
    swapped,2026-02-01,2026-03-01,125,actual,401,estimated,690,provisional,00401 - 00125 = 276; no later actual reading; 276 x 2.5 = 690
    odd,2026-01-01,2026-02-01,4200,actual,125,actual,,review,"nothing fits: 10000 - 4200 + 0125 = 5925 (rollover), but at most 620 is plausible in 31 days; look for a misread or an unrecorded replacement"

    """
  with_tool(() => {
    expect run_command("--csv -", input: input) == CommandResult { exit_code: 1, stdout }
  })
}

test "decisions are in the dials' units, and their notes follow the multiplier's step"
    with scenarios {
  input = file_with_multipliers([
    "leak,meter,,,,3,10,40",
    "leak,actual,2026-01-01,100,,,,",
    "leak,actual,2026-02-01,300,,,,",
    "typo,meter,,,,5,60,1.02264",
    "typo,actual,2026-02-01,12300,,,,",
    "typo,actual,2026-03-01,21600,,,,",
    "wrong,meter,,,,5,60,10",
    "wrong,actual,2026-02-01,12300,,,,",
    "wrong,actual,2026-03-01,13600,,,,",
    "wrong,actual,2026-04-01,12900,,,,",
  ])
  decided = decisions_of([
    "leak,2026-02-01,300,confirm,2200",
    "typo,2026-03-01,21600,amend,12600",
    "wrong,2026-03-01,13600,discard,",
  ])
  stdout = """
    meter,from,to,start,start_kind,end,end_kind,used,status,how
    leak,2026-01-01,2026-02-01,100,actual,300,actual,88000,actual,300 - 100 + 2000 = 2200; 2200 x 40 = 88000; 2200 confirmed up to 2026-02-01
    typo,2026-02-01,2026-03-01,12300,actual,12600,actual,307,actual,"12600 - 12300 = 300; 300 x 1.02264 = 306.792, billed as 307; 21600 on 2026-03-01 amended to 12600"
    wrong,2026-02-01,2026-03-01,12300,actual,13600,discarded,2840,corrected,284 is the share for 28 of 59 days of 12900 - 12300 = 600; 284 x 10 = 2840; 13600 on 2026-03-01 discarded
    wrong,2026-03-01,2026-04-01,13600,discarded,12900,actual,3160,corrected,316 is the share for 31 of 59 days of 12900 - 12300 = 600; 316 x 10 = 3160; 13600 on 2026-03-01 discarded

    """
  with_tool(() => {
    write_file("d.csv", decided)
    expect run_command("--csv --decisions d.csv -", input: input) == CommandResult { stdout }
  })
}

test "the largest and smallest products are exact" with scenarios {
  input = file_with_multipliers([
    "most,meter,,,,18,100000000000000,100000",
    "most,actual,2000-01-01,0,,,,",
    "most,actual,2026-01-01,900000000000000001,,,,",
    "long,meter,,,,18,100000000000000,99999.999999",
    "long,actual,2000-01-01,0,,,,",
    "long,actual,2026-01-01,900000000000000001,,,,",
    "least,meter,,,,4,20,0.000001",
    "least,actual,2026-01-01,100,,,,",
    "least,actual,2026-02-01,400,,,,",
  ])
  stdout = """
    meter,from,to,start,start_kind,end,end_kind,used,status,how
    most,2000-01-01,2026-01-01,0,actual,900000000000000001,actual,90000000000000000100000,actual,900000000000000001 - 000000000000000000 = 900000000000000001; 900000000000000001 x 100000 = 90000000000000000100000
    long,2000-01-01,2026-01-01,0,actual,900000000000000001,actual,89999999999100000100000,actual,"900000000000000001 - 000000000000000000 = 900000000000000001; 900000000000000001 x 99999.999999 = 89999999999100000099999.999999, billed as 89999999999100000100000"
    least,2026-01-01,2026-02-01,100,actual,400,actual,0,actual,"0400 - 0100 = 300; 300 x 0.000001 = 0.0003, billed as 0"

    """
  with_tool(() => {
    expect run_command("--csv -", input: input) == CommandResult { stdout }
  })
}

test "empty rows are skipped in both files, above and below the header" with scenarios {
  readings = """
    ,,,,,,
    \u{20}
    meter,kind,date,reading,opening,dials,max_daily
    m,meter,,,,4,20
    \t
    m,actual,2026-01-01,100,,,
    ,,
    m,actual,2026-02-01,4000,,,
    , ,,,,,,,,
    \u{20}

    """
  input = ",,,,\nmeter,date,reading,decision,value\n \nm,2026-02-01,4000,amend,400\n,\n"
  stdout = """
    meter,from,to,start,start_kind,end,end_kind,used,status,how
    m,2026-01-01,2026-02-01,100,actual,400,actual,300,actual,0400 - 0100 = 300; 4000 on 2026-02-01 amended to 400

    """
  with_tool(() => {
    write_file("r.csv", readings)
    expect run_command("--csv --decisions - r.csv", input: input) == CommandResult { stdout }
  })
}

test "a short row still refuses the file, on a line that counts the empty rows" with scenarios {
  input = ",,,,,,\n"
    + file_of(["m,meter,,,,4,20", " ", ",,", "m,actual,2026-01-01,100,,,", "m,actual,2026-02-01"])
  stderr = "meter-reads: line 7: a row has a different number of cells than the header\n"
  with_tool(() => {
    expect run_command("--csv -", input: input) == CommandResult { exit_code: 2, stderr }
  })
}

test "the table gives each way that several explanations can fit" with scenarios {
  input = file_of([
    "slow,meter,,,,3,10",
    "slow,actual,2026-01-01,100,,,",
    "slow,actual,2026-04-21,200,,,",
    "first,meter,,,,3,10",
    "first,estimated,2026-01-01,900,,,",
    "first,actual,2026-01-31,50,,,",
    "last,meter,,,,3,20",
    "last,actual,2026-01-01,100,,,",
    "last,estimated,2026-01-31,601,,,",
    "new,meter,,,,3,10",
    "new,actual,2026-01-01,0,,,",
  ])
  stdout = """
    meter  from        to          start  end   used  status  how
    slow   2026-01-01  2026-04-21  100    200      ?  review  several fit: 200 - 100 = 100, or 1100 with one more rollover; at most 1100 is plausible in 110 days
    first  2026-01-01  2026-01-31  900e   050      ?  review  several fit: 1000 - 900 + 050 = 150 (rollover), or an estimate is wrong; no earlier actual reading
    last   2026-01-01  2026-01-31  100    601e     ?  review  several fit: 601 - 100 = 501, or an estimate is wrong; no later actual reading
    new                                                       too few readings for a period

    3 periods, 3 flagged for review

    """
  with_tool(() => {
    expect run_command("-", input: input) == CommandResult { exit_code: 1, stdout }
  })
}

test "the running total is rounded across estimates, and afresh after a flag" with scenarios {
  input = file_with_multipliers([
    "half,meter,,,,3,10,0.5",
    "half,actual,2026-01-01,0,,,,",
    "half,estimated,2026-01-11,5,,,,",
    "half,estimated,2026-01-21,10,,,,",
    "half,actual,2026-01-31,15,,,,",
    "afresh,meter,,,,3,10,0.5",
    "afresh,actual,2026-01-01,0,,,,",
    "afresh,estimated,2026-01-11,5,,,,",
    "afresh,replaced,2026-01-21,7,0,,,",
    "afresh,replaced,2026-01-31,900,0,,,",
    "afresh,estimated,2026-02-10,2,,,,",
    "afresh,actual,2026-02-20,7,,,,",
  ])
  stdout = """
    meter,from,to,start,start_kind,end,end_kind,used,status,how
    half,2026-01-01,2026-01-11,0,actual,5,estimated,3,estimated,"005 - 000 = 5; 5 x 0.5 = 2.5, billed as 3"
    half,2026-01-11,2026-01-21,5,estimated,10,estimated,2,estimated,"010 - 005 = 5; 5 x 0.5 = 2.5, billed as 2"
    half,2026-01-21,2026-01-31,10,estimated,15,actual,3,estimated,"015 - 010 = 5; 5 x 0.5 = 2.5, billed as 3"
    afresh,2026-01-01,2026-01-11,0,actual,5,estimated,3,estimated,"005 - 000 = 5; 5 x 0.5 = 2.5, billed as 3"
    afresh,2026-01-11,2026-02-10,5,estimated,2,estimated,,review,"007 - 005 = 2; meter replaced on 2026-01-21; nothing fits: 900 - 000 = 900, but at most 100 is plausible in 10 days; look for a misread or an unrecorded replacement; meter replaced on 2026-01-31; 002 - 000 = 2"
    afresh,2026-02-10,2026-02-20,2,estimated,7,actual,3,estimated,"007 - 002 = 5; 5 x 0.5 = 2.5, billed as 3"

    """
  with_tool(() => {
    expect run_command("--csv -", input: input) == CommandResult { exit_code: 1, stdout }
  })
}

test "a problem in the decisions is reported before any in the readings" with scenarios {
  input = "\nmeter,date,reading,decision\nm,2026-01-01,100,discard\n"
  stderr = "meter-reads: decisions line 2: the header lacks these columns: value\n"
  with_tool(() => {
    write_file("r.csv", file_of(["m,meter,,,,4,20", "m,actual,2026-02-30,100,,,"]))
    expect run_command("--csv --decisions - r.csv", input: input)
      == CommandResult { exit_code: 2, stderr }
  })
}
