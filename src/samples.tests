// Short ways to write readings in tests.
import time
import ./meters { Reading, Units }

pub fn actual(day: time.DayNumber, value: Units) -> Reading {
  Reading { day, value, kind: :actual }
}

pub fn estimate(day: time.DayNumber, value: Units) -> Reading {
  Reading { day, value, kind: :estimated }
}

pub fn closing(day: time.DayNumber, value: Units) -> Reading {
  Reading { day, value, kind: :closing }
}

pub fn opening(day: time.DayNumber, value: Units) -> Reading {
  Reading { day, value, kind: :opening }
}

pub fn file_of(lines: [Str]) -> Text {
  "meter,kind,date,reading,opening,dials,max_daily\n" + lines.join("\n")
}
