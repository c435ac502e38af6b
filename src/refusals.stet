// The reasons for refusing a run, each with the file and the line to blame.

pub table Source | label: Str {
  readings       | "line"
  decisions      | "decisions line"
}

pub data Problem { source: Source, line: Int, message: Text }

pub fn in_readings(line: Int, message: Str) -> Problem {
  Problem { source: :readings, line, message }
}

pub fn in_decisions(line: Int, message: Str) -> Problem {
  Problem { source: :decisions, line, message }
}

pub fn Problem.words(self) -> Text { "{@source.label} {@line}: {@message}" }

// A file can't be used. There's at least one problem, and each file's are in the order of its
// lines.
pub data BadFile { problems: List<Problem> } where problems.size >= 1
