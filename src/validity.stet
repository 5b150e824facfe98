// What's saved, in the words that claims use, and what every change has to keep true of it.
part of state

// The contents of a row that's filed under a band.
pub spec fn opened<T: Copy + Owned>(row: Private<T>?, band: Str) -> T? {
  (try row).read(private_rows.read_as(band))
}

pub spec fn State.saved_piece(self, band: Str, name: Str) -> Piece? {
  opened(@pieces.row((band, name)), band)
}

pub spec fn State.saved_seating(self, band: Str, piece: Str) -> Seating {
  opened(@seatings.row((band, piece)), band) else Seating {}
}

pub spec fn State.saved_student(self, band: Str, name: Str) -> Student? {
  opened(@students.row((band, name)), band)
}

// What a student last downloaded or confirmed of a piece.
pub spec fn State.saved_download(self, band: Str, student: Str, piece: Name) -> Version? {
  (try opened(@downloads.row((band, student)), band)).get(piece)
}

pub spec fn State.saved_event(self, band: Str, name: Str) -> Event? {
  opened(@events.row((band, name)), band)
}

pub spec fn State.lists(self, band: Str, event: Str, piece: Name) -> Bool {
  @saved_event(band, event) is some(saved) and saved.pieces.has(piece)
}

pub spec fn State.saved_plan(self, band: Str, event: Str, piece: Str) -> Seating? {
  opened(@plans.row((band, event, piece)), band)
}

// What a student last confirmed of a piece in an event.
pub spec fn State.saved_receipt(
  self,
  band: Str,
  event: Str,
  student: Str,
  piece: Name,
) -> Version? {
  (try opened(@receipts.row((band, event, student)), band)).get(piece)
}

pub spec fn State.seating_for(self, band: Str, occasion: Occasion, piece: Str) -> Seating {
  match occasion {
    :today => @saved_seating(band, piece)
    :event(event) => @saved_plan(band, event, piece) else Seating {}
  }
}

// Whether the student holds this version, for rules 5 and 11 of NOTES.md.
pub spec fn State.holds(
  self,
  band: Str,
  occasion: Occasion,
  student: Str,
  piece: Name,
  part: Name,
  sha256: Text,
) -> Bool {
  is_downloaded = @saved_download(band, student, piece) is some(last)
    and last.part == part
    and last.sha256 == sha256
  is_confirmed = occasion is :event(event)
    and @saved_receipt(band, event, student, piece) is some(receipt)
    and receipt.part == part
    and receipt.sha256 == sha256
  is_downloaded or is_confirmed
}

pub spec fn State.differs_only_in_students(self, before: State) -> Bool {
  identical(self, State { ..before, students: @students })
}

pub spec fn State.differs_only_in_seatings(self, before: State) -> Bool {
  identical(self, State { ..before, seatings: @seatings })
}

pub spec fn State.has_roster(self, band: Str, roster: Roster) -> Bool {
  every name: Name { identical(roster.get(name), @saved_student(band, name)) }
}

// A piece's seating is right for the piece and the roster as they are now. A piece that has been
// deleted has none.
pub spec fn State.is_seated(self, band: Str, name: Str) -> Bool {
  piece = @saved_piece(band, name) else return @seatings.row((band, name)) is none
  any roster: Roster {
    @has_roster(band, roster) and @saved_seating(band, name).is_right_for(piece, roster)
  }
}

pub spec fn State.is_valid(self) -> Bool {
  every band: Text {
    every piece: Text { @is_seated(band, piece) }
  }
}

// The state is valid, except that one band's pieces may be seated for another roster.
pub spec fn State.is_valid_but_for_roster(self, changed_band: Str) -> Bool {
  every band: Text, piece: Text {
    (band == changed_band and @pieces.row((band, piece)) is not none) or @is_seated(band, piece)
  }
}

pub proof fn seating_is_kept(before: State, after: State, band: Str, piece: Str) {
  claim if before.is_seated(band, piece)
      and identical(after.pieces.row((band, piece)), before.pieces.row((band, piece)))
      and identical(after.seatings.row((band, piece)), before.seatings.row((band, piece)))
      and every name: Text {
        identical(after.students.row((band, name)), before.students.row((band, name)))
      } {
    after.is_seated(band, piece)
  }
}

pub proof fn new_state_is_valid() { claim State {}.is_valid() }
