// The reports and folders that the server sends, as `TestBand.report` and `TestBand.folder` read
// them.
import json { Json }
import ./music { Name }

pub data Assignment {
  student: Name,
  is_absent: Bool,
  part: Name?,
  familiar_part: Name?,
  is_moved: Bool,
  is_pinned: Bool,
  pinned_part: Name?,
}

pub Assignment is Json { writes_null = true }

pub data Suggestion is Json {
  instrument: Text,
  max_difficulty: Int,
  lines: List<Text>,
  student: Text,
}

pub data Uncovered is Json { line: Name, suggestions: List<Suggestion> }
pub data Report is Json { assignments: List<Assignment>, uncovered: List<Uncovered>, is_best: Bool }

pub fn Report.of(self, student: Str) -> Assignment {
  @assignments.first_where(row => row.student == student) else panic("a student isn't reported")
}

// Each student's part, or "none".
pub fn Report.parts(self) -> List<Text> { @assignments.map(row => "{row.part else "none"}") }

pub fn Report.pinned(self) -> List<Name> {
  @assignments.filter(row => row.is_pinned).map(row => row.student)
}

pub fn Report.uncovered_lines(self) -> List<Name> { @uncovered.map(gap => gap.line) }

pub data File is Json { piece: Name, part: Name, is_changed: Bool }
pub data Folder is Json { files: List<File>, pieces_without_part: List<Name> }

// The pieces whose files are flagged.
pub fn Folder.flagged(self) -> List<Name> {
  @files.filter(file => file.is_changed).map(file => file.piece)
}

// As in "waltz tuba.pdf, march cue.pdf*", where the star is a flag.
pub fn Folder.listing(self) -> Text {
  @files.map(file => "{file.piece} {file.part}{if file.is_changed { "*" } else { "" }}").join(", ")
}
