// Which of a student's files have changed since they last downloaded them.
import ./music { Name }

// What tells one file from another. Uploading the same bytes again makes the same version.
pub data Version { part: Name, sha256: Text }

// What a student last downloaded or confirmed, by piece.
pub type Downloads = Map<Name, Version>

// A file that was never downloaded counts as changed.
pub fn is_changed(downloads: Downloads, piece: Name, current: Version) -> Bool {
  claim result
    == not (downloads.get(piece) is some(last)
      and last.part == current.part
      and last.sha256 == current.sha256)

  downloads.get(piece) != current
}

pub fn record(edit downloads: Downloads, piece: Name, sent: Version) {
  // This clears the flag for just the version that was sent, and no other piece's.
  claim every version: Version { is_changed(downloads, piece, version) == (version != sent) }
  claim every other: Name {
    other == piece or downloads.get(other) == (old downloads).get(other)
  }

  downloads[piece] = sent
}
