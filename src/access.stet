// Who may do what. Handlers look inside rows only through these functions, and don't test the
// caller themselves. Someone who isn't in a band gets 404, as if it didn't exist.
import error
import json { Json }
import settings { Given, Secret }
import sha256
import time
import server/private_rows { Private, Reader }
import ./flags { Downloads, Held, Version }
import ./music { Event, Name, Occasion, Part, Piece, Roster, Student, Title }
import ./seating { FamiliarToday, Seating }
import ./state { is_kept_or_own, only_learned, plans_are_kept, seating_is_kept, State }

// The operator's FOUNDING_CODE, if there is one.
pub type FoundingCode { secret: Secret? }

pub fn FoundingCode.from_settings() -> FoundingCode {
  secret = settings.secret("FOUNDING_CODE")

  // The settings module takes an empty variable for an unset one, which would let anyone in.
  if secret is none and Env.names().has("FOUNDING_CODE") {
    fail settings.invalid(
      "FOUNDING_CODE",
      "it's empty. Give it a value, or unset it to let anyone found a band",
    )
  }

  FoundingCode { secret }
}

// Someone who may found a band.
pub check Founder {}

pub fn founder(sent_code: Str?) -> Founder {
  claim any Given<FoundingCode>.get() returned needed {
    succeeds
      == if needed.secret is some(secret) {
        sent_code is some(sent) and sent.bytes == secret.expose().bytes
      } else {
        true
      }
  }

  if Given<FoundingCode>.get().secret is some(secret)
      and not (sent_code is some(sent) and sha256.constant_time_eq(sent, secret.expose())) {
    fail error.forbidden("Founding a band here takes the operator's code.", code: "wrong_code")
  }

  Founder {}
}

// Everyone in a band may read its title and its calendar.
pub fn band_title(state: State, account: Str, band: Str) -> Title {
  claim if succeeds { state.roles.row((account, band)) is not none }
  claim if state.roles.row((account, band)) is none { fails error.Error { status: 404, .. } }

  _ = error.found(state.roles.get((account, band)))
  stored = error.found(state.bands.get(band))
  error.found(stored.read(private_rows.read_as(band))).title
}

pub data CalendarEntry is Json { event: Name, title: Title, date: time.Date }

pub fn calendar(state: State, account: Str, band: Str) -> List<CalendarEntry> {
  claim if succeeds { state.roles.row((account, band)) is not none }
  claim if state.roles.row((account, band)) is none { fails error.Error { status: 404, .. } }

  _ = error.found(state.roles.get((account, band)))
  state.events.all().under(band).to_list().map((((_, name), stored)) => {
    event = open(stored, private_rows.read_as(band))
    CalendarEntry { event: name, title: event.title, date: event.date }
  })
}

// A band's arranger, who may read and change all of it.
pub check Arranger { reader: Reader }

// Inside a change, `account` is `tx.user_id`.
pub fn arranger(state: State, account: Str, band: Str) -> Arranger {
  claim if succeeds {
    state.roles.row((account, result.reader.owner)) is some(:arranger)
  }

  claim if state.roles.row((account, band)) is none { fails error.Error { status: 404, .. } }

  if error.found(state.roles.get((account, band))) is not :arranger {
    fail error.forbidden("Only the band's arranger can do that.", code: "not_arranger")
  }

  Arranger { reader: private_rows.read_as(band) }
}

pub fn Arranger.band(self) -> Str { @reader.owner }

pub fn Arranger.student(self, state: State, name: Str) -> Student? {
  open(try state.students.get((@band(), name)), @reader)
}

// Whether an account holds the student's place.
pub fn Arranger.has_joined(self, state: State, name: Str) -> Bool {
  claim result == any account: Text {
    state.roles.row((account, @band())) is some(:student(student)) and student == name
  }

  state.roles.find(it => it.student, (@band(), name)) is not none
}

pub fn Arranger.roster(self, state: State) -> Roster {
  claim state.has_roster(@reader.owner, result)

  var roster = Roster()
  for row in state.students.all().under(@band()) {
    invariant every name: Name {
      if _rest.rows_left().has((@reader.owner, name)) {
        not roster.has(name)
      } else {
        identical(roster.get(name), state.saved_student(@band(), name))
      }
    }

    roster[row.key().1] = open(row.value(), @reader)
  }

  roster
}

pub fn Arranger.piece(self, state: State, name: Str) -> Piece? {
  open(try state.pieces.get((@band(), name)), @reader)
}

pub fn Arranger.piece_names(self, state: State) -> List<Name> { piece_names_in(state, @reader) }

pub fn Arranger.seating(self, state: State, piece: Str) -> Seating {
  seating_of(state, @reader, piece)
}

// This copies less than `seating` does.
pub fn Arranger.familiar_today(self, state: State, piece: Str) -> FamiliarToday {
  stored = state.seatings.get((@band(), piece)) else return FamiliarToday { parts: Map() }
  seated = stored.read(@reader) else panic("a row is filed under another band")
  FamiliarToday { parts: seated.familiar }
}

pub fn Arranger.event(self, state: State, name: Str) -> Event? {
  open(try state.events.get((@band(), name)), @reader)
}

pub fn Arranger.event_names(self, state: State) -> List<Name> {
  state.events.keys_in(:under(@band())).map(((_, name)) => name)
}

// Returns none if the piece isn't in the event, or is new to it and has yet to be planned.
pub fn Arranger.plan(self, state: State, event: Str, piece: Str) -> Seating? {
  open(try state.plans.get((@band(), event, piece)), @reader)
}

pub fn Arranger.held(self, state: State, occasion: Occasion, student: Str) -> Held {
  held_by(state, @reader, occasion, student)
}

pub fn Arranger.forget_downloads(self, edit state: State, piece: Name) {
  claim state.differs_only_in_downloads(old state)
  claim every band: Text, student: Text {
    key = (band, student)
    is_kept_or_own(state.downloads.row(key), (old state).downloads.row(key), band, @band())
  }

  for (key, stored) in state.downloads.all().under(@band()).to_list() {
    var downloads = open(stored, @reader)
    if downloads.swap_remove(piece) is not none {
      state.downloads.put(key, Private(@band(), downloads))
    }
  }
}

// Forgets the event's receipts for all but these pieces.
pub fn Arranger.keep_receipts(self, edit state: State, event: Str, pieces: [Name]) {
  claim state.differs_only_in_receipts(old state)
    and state.differs_only_by_one_event(old state, @band(), event)

  kept = Set.of(pieces)
  for (key, stored) in state.receipts.all().under((@band(), event)).to_list() {
    invariant state.differs_only_in_receipts(old state)
      and state.differs_only_by_one_event(old state, @band(), event)

    receipts = open(stored, @reader)
    if not receipts.all((piece, _) => kept.has(piece)) {
      state.receipts.put(key, Private(@band(), receipts.filter((piece, _) => kept.has(piece))))
    }
  }
}

// The account that holds a student's place in a band. It may see only their own part of each piece.
pub check StudentAccount { reader: Reader, pub readonly name: Name }

// Inside a change, `account` is `tx.user_id`.
pub fn student_account(state: State, account: Str, band: Str) -> StudentAccount {
  claim if succeeds {
    state.roles.row((account, result.reader.owner)) is some(:student(name)) and name == result.name
  }

  claim if state.roles.row((account, band)) is none { fails error.Error { status: 404, .. } }

  :student(name) = error.found(state.roles.get((account, band)))
    else fail error.forbidden("Only a student has a folder.", code: "not_student")

  StudentAccount { reader: private_rows.read_as(band), name }
}

pub fn StudentAccount.band(self) -> Str { @reader.owner }

// An event's pieces are in playing order. Returns none if there's no such event.
pub fn StudentAccount.piece_names(self, state: State, occasion: Occasion) -> List<Name>? {
  match occasion {
    :today => piece_names_in(state, @reader)
    :event(event) => open(try state.events.get((@band(), event)), @reader).pieces
  }
}

// `title` is the piece's.
pub data OwnPart { student: Name, title: Title, name: Name, part: Part }

pub fn OwnPart.version(self) -> Version { Version { part: @name, sha256: @part.file.sha256 } }

// This is the part that the saved seating or plan gives the student.
pub spec fn OwnPart.is_for(
  self,
  state: State,
  band: Str,
  occasion: Occasion,
  student: Name,
  piece_name: Str,
) -> Bool {
  @student == student
    and state.saved_piece(band, piece_name) is some(piece)
    and state.seating_for(band, occasion, piece_name).parts.get(student) == @name
    and identical(piece.parts.get(@name), some(@part))
    and @title == piece.title
}

// Returns none if there's no such piece, or the student has no part in it.
pub fn StudentAccount.own_part(
  self,
  state: State,
  occasion: Occasion,
  piece_name: Str,
) -> OwnPart? {
  claim if result is some(own) {
    own.is_for(state, @band(), occasion, @name, piece_name)
  } else {
    state.saved_piece(@band(), piece_name) is none
      or not state.seating_for(@band(), occasion, piece_name).parts.has(@name)
  }

  piece = open(try state.pieces.get((@reader.owner, piece_name)), @reader)
  seated = match occasion {
    :today => seating_of(state, @reader, piece_name)
    :event(event) => open(try state.plans.get((@band(), event, piece_name)), @reader)
  }

  name = try seated.parts.get(@name)
  OwnPart { student: @name, title: piece.title, name, part: piece.parts[name] }
}

pub fn StudentAccount.held(self, state: State, occasion: Occasion) -> Held {
  held_by(state, @reader, occasion, @name)
}

// Fails with 404 unless the piece is in the event.
pub fn StudentAccount.record_event_receipt(
  self,
  edit state: State,
  event: Name,
  piece: Name,
  version: Version,
) {
  claim succeeds == (old state).lists(@band(), event, piece)
  claim state.differs_only_in_receipts(old state)
    and state.differs_only_by_one_event(old state, @band(), event)

  // This records the version, and changes no other receipt of this student's or of anyone else's.
  claim every student: Text, any_piece: Name {
    state.saved_receipt(@band(), event, student, any_piece)
      == if succeeds and student == @name and any_piece == piece {
        some(version)
      } else {
        (old state).saved_receipt(@band(), event, student, any_piece)
      }
  }

  if not error.found(@piece_names(state, :event(event))).has(piece) { fail error.not_found() }

  var receipts = receipts_of(state, @reader, event, @name)
  flags.record(edit receipts, piece, version)
  state.receipts.put((@band(), event, @name), Private(@band(), receipts))
}

pub fn StudentAccount.record_download(self, edit state: State, piece_name: Name, version: Version) {
  claim if (old state).is_valid() { state.is_valid() }
  claim if (old state).has_valid_plans() { state.has_valid_plans() }
  claim state.seatings_differ_only_by_learning(old state, @band(), @name)

  // This records the version, and changes no other download of this student's or of anyone else's.
  claim every any_band: Text, student: Text, piece: Name {
    is_this_one = any_band == @band() and student == @name and piece == piece_name
    state.saved_download(any_band, student, piece)
      == if is_this_one and state.saved_piece(any_band, piece) is not none {
        some(version)
      } else {
        (old state).saved_download(any_band, student, piece)
      }
  }

  spec was = state
  band = @reader.owner

  // The piece may have been deleted while its file was being sent.
  piece = open(state.pieces.get((band, piece_name)) else return, @reader)
  var downloads = downloads_of(state, @reader, @name)
  flags.record(edit downloads, piece_name, version)
  state.downloads.put((band, @name), Private(band, downloads))

  student = open(
    state.students.get((band, @name)) else panic("an account's student is on the roster"),
    @reader,
  )
  var seated = seating_of(state, @reader, piece_name)
  if seated.learn(piece, @name, student, version.part) {
    state.seatings.put((band, piece_name), Private(band, seated))
    proof only_learned(was, state, band, piece_name, @name)
    prove every roster: Roster {
      if was.has_roster(band, roster)
          and was.saved_seating(band, piece_name).is_right_for(piece, roster) {
        state.has_roster(band, roster)
          and state.saved_seating(band, piece_name).is_right_for(piece, roster)
      }
    }
  }

  prove every other: Text, name: Text {
    if was.is_seated(other, name) { state.is_seated(other, name) }
  } by {
    seating_is_kept(was, state, other, name)  // No other piece's rows have changed.
  }

  proof plans_are_kept(was, state)
}

fn piece_names_in(state: State, reader: Reader) -> List<Name> {
  state.pieces.keys_in(:under(reader.owner)).map(((_, name)) => name)
}

fn seating_of(state: State, reader: Reader, piece: Str) -> Seating {
  open(state.seatings.get((reader.owner, piece)) else return Seating {}, reader)
}

fn held_by(state: State, reader: Reader, occasion: Occasion, student: Str) -> Held {
  receipts = match occasion {
    :today => Downloads()
    :event(event) => receipts_of(state, reader, event, student)
  }

  Held { downloads: downloads_of(state, reader, student), receipts }
}

fn downloads_of(state: State, reader: Reader, student: Str) -> Downloads {
  open(state.downloads.get((reader.owner, student)) else return Downloads(), reader)
}

fn receipts_of(state: State, reader: Reader, event: Str, student: Str) -> Downloads {
  open(state.receipts.get((reader.owner, event, student)) else return Downloads(), reader)
}

fn open<T: Copy + Owned>(stored: Private<T>, reader: Reader) -> T {
  stored.read(reader) else panic("a row is filed under another band")
}
