// What's saved, in the words that claims use. These read a row whoever is asking, so only claims
// can call them. Code reads rows through access.stet.
part of state

// The contents of a row that's filed under a band.
pub spec fn opened<T: Copy + Owned>(row: Private<T>?, band: Str) -> T? {
  (try row).read(private_rows.read_as(band))
}

pub spec fn State.saved_student(self, band: Str, name: Str) -> Student? {
  opened(@students.row((band, name)), band)
}

pub spec fn State.has_roster(self, band: Str, roster: Roster) -> Bool {
  every name: Name { identical(roster.get(name), @saved_student(band, name)) }
}

// The roster is the saved one, except that exactly the `absent` are away.
pub spec fn State.has_attendance(self, band: Str, absent: [Name], roster: Roster) -> Bool {
  every name: Name {
    identical(roster.get(name), music.marked(@saved_student(band, name), absent.has(name)))
  }
}

pub spec fn State.saved_piece(self, band: Str, name: Str) -> Piece? {
  opened(@pieces.row((band, name)), band)
}

pub spec fn State.saved_seating(self, band: Str, piece: Str) -> Seating {
  opened(@seatings.row((band, piece)), band) else Seating {}
}

// A pin lasts for as long as its piece, its part and its student do.
pub spec fn State.saved_pin(self, band: Str, piece: Str, student: Name) -> Name? {
  @saved_seating(band, piece)
    .lasting_pin(try @saved_piece(band, piece), student, @saved_student(band, student) is not none)
}

pub spec fn State.has_pins(self, band: Str, piece: Str, pins: Map<Name, Name>) -> Bool {
  every student: Name { pins.get(student) == @saved_pin(band, piece, student) }
}

pub spec fn State.saved_event(self, band: Str, name: Str) -> Event? {
  opened(@events.row((band, name)), band)
}

pub spec fn State.lists(self, band: Str, event: Str, piece: Name) -> Bool {
  @saved_event(band, event) is some(saved) and saved.pieces.has(piece)
}

pub spec fn State.saved_plan(self, band: Str, event: Str, piece: Str) -> Seating? {
  opened(@plans.row((band, event, piece)), band)
}

pub spec fn State.seating_for(self, band: Str, occasion: Occasion, piece: Str) -> Seating {
  match occasion {
    :today => @saved_seating(band, piece)
    :event(event) => @saved_plan(band, event, piece) else Seating {}
  }
}

// What a student last downloaded or confirmed of a piece.
pub spec fn State.saved_download(self, band: Str, student: Str, piece: Name) -> Version? {
  (try opened(@downloads.row((band, student)), band)).get(piece)
}

// What a student last confirmed of a piece in an event.
pub spec fn State.saved_receipt(
  self,
  band: Str,
  event: Str,
  student: Str,
  piece: Name,
) -> Version? {
  (try opened(@receipts.row((band, event, student)), band)).get(piece)
}

// Whether the student holds this version, for rule 9 of NOTES.md.
pub spec fn State.holds(
  self,
  band: Str,
  occasion: Occasion,
  student: Str,
  piece: Name,
  part: Name,
  sha256: Text,
) -> Bool {
  is_downloaded = @saved_download(band, student, piece) is some(last)
    and last.part == part
    and last.sha256 == sha256
  is_confirmed = occasion is :event(event)
    and @saved_receipt(band, event, student, piece) is some(receipt)
    and receipt.part == part
    and receipt.sha256 == sha256
  is_downloaded or is_confirmed
}
