// Which of a student's files have changed since they last downloaded them.
import ./music { Name }

// What tells one file from another. Uploading the same bytes again makes the same version.
pub data Version { part: Name, sha256: Text }

// What a student last downloaded or confirmed, by piece.
pub type Downloads = Map<Name, Version>

// A file that was never downloaded counts as changed.
pub fn is_changed(downloads: Downloads, piece: Name, current: Version) -> Bool {
  claim result
    == not (downloads.get(piece) is some(last)
      and last.part == current.part
      and last.sha256 == current.sha256)

  downloads.get(piece) != current
}

// What counts as held in one of a student's folders: their everyday downloads, and in an event
// their receipts there too.
pub data Held { downloads: Downloads, receipts: Downloads }

pub fn Held.lacks(self, piece: Name, current: Version) -> Bool {
  is_changed(@downloads, piece, current) and is_changed(@receipts, piece, current)
}

pub fn record(edit downloads: Downloads, piece: Name, sent: Version) {
  // This clears the flag for just the version that was sent, and no other piece's.
  claim every version: Version { is_changed(downloads, piece, version) == (version != sent) }
  claim every other: Name {
    other == piece or downloads.get(other) == (old downloads).get(other)
  }

  downloads[piece] = sent
}
