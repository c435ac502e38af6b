// Short ways to write readings, supplies and files in tests.
import time
import ./meters { Meter, Reading, Supply, Units }

pub fn actual(day: time.DayNumber, value: Units) -> Reading {
  Reading { day, value, kind: :actual }
}

pub fn estimate(day: time.DayNumber, value: Units) -> Reading {
  Reading { day, value, kind: :estimated }
}

pub fn closing(day: time.DayNumber, value: Units) -> Reading {
  Reading { day, value, kind: :closing }
}

pub fn opening(day: time.DayNumber, value: Units) -> Reading {
  Reading { day, value, kind: :opening }
}

// Each meter has three dials, and at most 10 is used in a day.
pub fn supply_of(histories: [List<Reading>]) -> Supply {
  Supply {
    name: "A",
    daily_max: 10,
    meters: histories.map(readings => Meter { dials: 3, readings }),
  }
}

pub fn file_of(lines: [Str]) -> Text {
  "meter,kind,date,reading,opening,dials,max_daily\n" + lines.join("\n")
}

pub fn file_with_multipliers(lines: [Str]) -> Text {
  "meter,kind,date,reading,opening,dials,max_daily,multiplier\n" + lines.join("\n")
}

pub fn decisions_of(lines: [Str]) -> Text {
  "meter,date,reading,decision,value\n" + lines.join("\n")
}
