// Which of a student's files have changed since they last downloaded them.
import ./music { Name }

// What tells one file from another. Uploading the same bytes again makes the same version.
pub data Version { part: Name, sha256: Text }

// What a student last downloaded, by piece.
pub type Downloads = Map<Name, Version>

// A file that was never downloaded counts as changed.
pub fn is_changed(downloads: Downloads, piece: Name, current: Version) -> Bool {
  downloads.get(piece) != current
}
