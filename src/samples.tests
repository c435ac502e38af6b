// Short ways to write readings and decisions in tests.
import time
import ./decisions { Record }
import ./histories
import ./meters { Reading, Units }
import ./report
import ./rows { BadFile }

pub fn actual(day: time.DayNumber, value: Units) -> Reading {
  Reading { day, value, kind: :actual }
}

pub fn estimate(day: time.DayNumber, value: Units) -> Reading {
  Reading { day, value, kind: :estimated }
}

pub fn closing(day: time.DayNumber, value: Units) -> Reading {
  Reading { day, value, kind: :closing }
}

pub fn opening(day: time.DayNumber, value: Units) -> Reading {
  Reading { day, value, kind: :opening }
}

pub fn file_of(lines: [Str]) -> Text {
  "meter,kind,date,reading,opening,dials,max_daily\n" + lines.join("\n")
}

pub fn file_with_multipliers(lines: [Str]) -> Text {
  "meter,kind,date,reading,opening,dials,max_daily,multiplier\n" + lines.join("\n")
}

pub fn decisions_of(lines: [Str]) -> Text {
  "meter,date,reading,decision,value\n" + lines.join("\n")
}

// Returns the lines of the CSV report without its header, or else the reasons for refusing the run.
pub fn settled(readings: [Str], decided: [Str]) -> List<Text> {
  {
    all = decisions.read_decisions(decisions_of(decided))
    supplies = histories.read_supplies(file_of(readings), all)
    printed = report.as_csv(supplies.map(supply => report.statement_of(supply)), Record(all))
    printed.lines()[1..].map(line => copy line)
  } catch BadFile(file) {
    file.problems.map(problem => problem.words())
  }
}
