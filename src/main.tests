// These tests run the real main on a simulated machine.
import csv
import server/scenarios { CommandResult, run_command, write_file }
import ./diaries { Diary, file_for, report_for }
import ./samples { decisions_of, file_of }

const example: [u8] = embed "../examples/readings.csv"
const example_report: [u8] = embed "../examples/report.txt"

fn with_tool(scene: fn()) { scenarios.run(main, autostart: false, scene) }

test "the example has a rollover, an overestimate, a replacement and a flag" with scenarios {
  with_tool(() => {
    write_file("readings.csv", example)
    expect run_command("readings.csv")
      == CommandResult { exit_code: 1, stdout: example_report.utf8_lossy() }
  })
}

test "it reads standard input, and exits with 0 if nothing is flagged" with scenarios {
  input = file_of([
    "A,meter,,,,3,5", "A,actual,2028-02-28,7,,,", "A,actual,2028-03-01,17,,,", "B,meter,,,,3,5",
  ])
  stdout = """
    meter  from        to          start  end  used  status  how
    A      2028-02-28  2028-03-01  007    017    10  actual  017 - 007 = 10
    B                                                        too few readings for a period

    1 period, 0 flagged for review

    """
  with_tool(() => {
    expect run_command("-", input: input) == CommandResult { stdout }
  })
}

test "a file that can't be used prints its problems and no amounts" with scenarios {
  with_tool(() => {
    stderr = """
      meter-reads: line 2: dials should be a number from 1 to 18, but it's "0"
      meter-reads: line 3: date should be a date such as 2026-01-31, but it's "1/2/26"

      """
    expect run_command("-", input: file_of(["A,meter,,,,0,5", "A,actual,1/2/26,7,,,"]))
      == CommandResult { exit_code: 2, stderr }

    write_file("latin1.csv", [0xe9])
    expect run_command("latin1.csv")
      == CommandResult { exit_code: 2, stderr: "meter-reads: the file isn't UTF-8 text\n" }
    expect run_command("missing.csv") == CommandResult {
      exit_code: 2,
      stderr: "meter-reads: \"missing.csv\": no such file or folder\n",
    }
  })
}

test "in CSV, a flagged period has no amount, and a name is kept exactly" with scenarios {
  input = file_of([
    "-A,meter,,,,3,5",
    "-A,estimated,2026-01-01,30,,,",
    "-A,actual,2026-01-11,20,,,",
    "-A,replaced,2026-01-21,45,0,,",
  ])
  stdout = """
    meter,from,to,start,start_kind,end,end_kind,used,status,how
    -A,2026-01-01,2026-01-11,30,estimated,20,actual,,review,"estimate 030 ran too high, by an unknown amount; no earlier actual reading"
    -A,2026-01-11,2026-01-21,20,actual,45,closing,25,actual,045 - 020 = 25; meter replaced on 2026-01-21

    """
  with_tool(() => {
    expect run_command("--csv -", input: input) == CommandResult { exit_code: 1, stdout }
  })
}

test "it prints every period, and exits with 1 just when one has no amount" (
  first: Diary,
  second: Diary,
) with scenarios {
  input = file_for([first, second])
  periods = report_for(input)
  with_tool(() => {
    run = run_command("--csv -", input: input)
    expect csv.rows(run.stdout, ',')[1..] == periods
    expect run.exit_code == if periods.any(period => period[7].is_empty()) { 1 } else { 0 }
  })
}

test "a wrong command line isn't mistaken for a flag" with scenarios {
  with_tool(() => {
    expect run_command(each("", "--tsv -")) is CommandResult { exit_code: 2, stdout: "", .. }
  })
}

const misread = file_of(["A,meter,,,,3,5", "A,actual,2026-01-01,7,,,", "A,actual,2026-01-03,71,,,"])
const amendment = decisions_of(["A,2026-01-03,71,amend,17"])

test "a decision settles a flag, and either file may be standard input" with scenarios {
  stdout = """
    meter  from        to          start  end  used  status  how
    A      2026-01-01  2026-01-03  007    017    10  actual  017 - 007 = 10; 71 on 2026-01-03 amended to 17

    1 period, 0 flagged for review

    """
  with_tool(() => {
    write_file("r.csv", misread)
    write_file("d.csv", amendment)
    expect run_command("--decisions d.csv r.csv") == CommandResult { stdout }
    expect run_command("--decisions d.csv -", input: misread) == CommandResult { stdout }
    expect run_command("--decisions - r.csv", input: amendment) == CommandResult { stdout }
  })
}

test "a decisions file with only a header changes nothing" with scenarios {
  with_tool(() => {
    write_file("readings.csv", example)
    expect run_command("--decisions - readings.csv", input: decisions_of([]))
      == CommandResult { exit_code: 1, stdout: example_report.utf8_lossy() }
  })
}

test "decisions that can't be used print the reason and no periods" with scenarios {
  (command, reason) = each(
    ("--decisions missing.csv r.csv", `"missing.csv": no such file or folder`),
    ("--decisions latin1.csv r.csv", "the decisions file isn't UTF-8 text"),
    (
      "--decisions r.csv r.csv",
      "decisions line 1: the header lacks these columns: decision, value",
    ),
    ("--decisions - -", "the readings and the decisions can't both be standard input"),
  )
  with_tool(() => {
    write_file("r.csv", misread)
    write_file("latin1.csv", [0xe9])
    expect run_command(command) == CommandResult { exit_code: 2, stderr: "meter-reads: {reason}\n" }
  })
}

test "a second decisions file doesn't silently replace the first" with scenarios {
  with_tool(() => {
    write_file("d.csv", amendment)
    run = run_command("--decisions d.csv --decisions d.csv -", input: misread)
    expect run is CommandResult { exit_code: 2, stdout: "", .. }
    expect run.stderr.contains("was given twice")
  })
}

test "the table marks a discarded reading, and its shares blame no estimate" with scenarios {
  readings = file_of([
    "high,meter,,,,4,60",
    "high,actual,2026-02-01,2300,,,",
    "high,actual,2026-03-01,3600,,,",
    "high,actual,2026-04-01,2900,,,",
    "rolled,meter,,,,4,20",
    "rolled,actual,2026-01-01,9700,,,",
    "rolled,estimated,2026-02-01,9950,,,",
    "rolled,actual,2026-03-01,910,,,",
    "rolled,actual,2026-04-01,300,,,",
  ])
  input = decisions_of([
    "high,2026-03-01,3600,discard,",
    "rolled,2026-03-01,910,discard,",
  ])
  stdout = """
    meter   from        to          start  end    used  status     how
    high    2026-02-01  2026-03-01  2300   3600x   284  corrected  284 is the share for 28 of 59 days of 2900 - 2300 = 600; 3600 on 2026-03-01 discarded
    high    2026-03-01  2026-04-01  3600x  2900    316  corrected  316 is the share for 31 of 59 days of 2900 - 2300 = 600; 3600 on 2026-03-01 discarded
    rolled  2026-01-01  2026-02-01  9700   9950e   206  corrected  206 is the share for 31 of 90 days of 10000 - 9700 + 0300 = 600 (rollover)
    rolled  2026-02-01  2026-03-01  9950e  0910x   187  corrected  187 is the share for 28 of 90 days of 10000 - 9700 + 0300 = 600 (rollover); 910 on 2026-03-01 discarded
    rolled  2026-03-01  2026-04-01  0910x  0300    207  corrected  207 is the share for 31 of 90 days of 10000 - 9700 + 0300 = 600 (rollover); 910 on 2026-03-01 discarded

    5 periods, 0 flagged for review

    """
  with_tool(() => {
    write_file("r.csv", readings)
    expect run_command("--decisions - r.csv", input: input) == CommandResult { stdout }
  })
}
