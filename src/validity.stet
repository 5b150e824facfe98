// What's saved, in the words that claims use, and what every change has to keep true of it.
part of state

// The contents of a row that's filed under a band.
pub spec fn opened<T: Copy + Owned>(row: Private<T>?, band: Str) -> T? {
  (try row).read(private_rows.read_as(band))
}

pub spec fn State.saved_piece(self, band: Str, name: Str) -> Piece? {
  opened(@pieces.row((band, name)), band)
}

pub spec fn State.saved_seating(self, band: Str, piece: Str) -> Seating {
  opened(@seatings.row((band, piece)), band) else Seating {}
}

pub spec fn State.saved_student(self, band: Str, name: Str) -> Student? {
  opened(@students.row((band, name)), band)
}

// A pin lasts for as long as its piece, its part and its student do.
pub spec fn State.saved_pin(self, band: Str, piece: Str, student: Name) -> Name? {
  @saved_seating(band, piece)
    .lasting_pin(try @saved_piece(band, piece), student, @saved_student(band, student) is not none)
}

pub spec fn State.has_pins(self, band: Str, piece: Str, pins: Map<Name, Name>) -> Bool {
  every student: Name { pins.get(student) == @saved_pin(band, piece, student) }
}

pub spec fn State.has_same_pins(self, before: State, band: Str, piece: Str) -> Bool {
  every student: Name {
    @saved_pin(band, piece, student) == before.saved_pin(band, piece, student)
  }
}

// What a student last downloaded or confirmed of a piece.
pub spec fn State.saved_download(self, band: Str, student: Str, piece: Name) -> Version? {
  (try opened(@downloads.row((band, student)), band)).get(piece)
}

pub spec fn State.saved_event(self, band: Str, name: Str) -> Event? {
  opened(@events.row((band, name)), band)
}

pub spec fn State.lists(self, band: Str, event: Str, piece: Name) -> Bool {
  @saved_event(band, event) is some(saved) and saved.pieces.has(piece)
}

pub spec fn State.saved_plan(self, band: Str, event: Str, piece: Str) -> Seating? {
  opened(@plans.row((band, event, piece)), band)
}

// What a student last confirmed of a piece in an event.
pub spec fn State.saved_receipt(
  self,
  band: Str,
  event: Str,
  student: Str,
  piece: Name,
) -> Version? {
  (try opened(@receipts.row((band, event, student)), band)).get(piece)
}

pub spec fn State.seating_for(self, band: Str, occasion: Occasion, piece: Str) -> Seating {
  match occasion {
    :today => @saved_seating(band, piece)
    :event(event) => @saved_plan(band, event, piece) else Seating {}
  }
}

// Whether the student holds this version, for rule 9 of NOTES.md.
pub spec fn State.holds(
  self,
  band: Str,
  occasion: Occasion,
  student: Str,
  piece: Name,
  part: Name,
  sha256: Text,
) -> Bool {
  is_downloaded = @saved_download(band, student, piece) is some(last)
    and last.part == part
    and last.sha256 == sha256
  is_confirmed = occasion is :event(event)
    and @saved_receipt(band, event, student, piece) is some(receipt)
    and receipt.part == part
    and receipt.sha256 == sha256
  is_downloaded or is_confirmed
}

pub spec fn State.differs_only_in_students(self, before: State) -> Bool {
  identical(self, State { ..before, students: @students })
}

pub spec fn State.differs_only_in_seatings(self, before: State) -> Bool {
  identical(self, State { ..before, seatings: @seatings })
}

pub spec fn State.has_roster(self, band: Str, roster: Roster) -> Bool {
  every name: Name { identical(roster.get(name), @saved_student(band, name)) }
}

// A piece's seating is right for the piece and the roster as they are now. A piece that has been
// deleted has none.
pub spec fn State.is_seated(self, band: Str, name: Str) -> Bool {
  piece = @saved_piece(band, name) else return @seatings.row((band, name)) is none
  any roster: Roster {
    @has_roster(band, roster) and @saved_seating(band, name).is_right_for(piece, roster)
  }
}

pub spec fn State.is_valid(self) -> Bool {
  every band: Text {
    every piece: Text { @is_seated(band, piece) }
  }
}

// The state is valid, except that one band's pieces may be seated for another roster.
pub spec fn State.is_valid_but_for_roster(self, changed_band: Str) -> Bool {
  every band: Text, piece: Text {
    (band == changed_band and @pieces.row((band, piece)) is not none) or @is_seated(band, piece)
  }
}

// Rule 5 of NOTES.md, for today. The piece is gone, or its parts are as they were, or else as few
// of them have changed as could.
pub spec fn State.changes_least(self, before: State, band: Str, name: Str) -> Bool {
  piece = @saved_piece(band, name) else return true
  (seated, earlier) = (@saved_seating(band, name), before.saved_seating(band, name).parts)
  identical(seated.parts, earlier) or any roster: Roster {
    @has_roster(band, roster) and seated.changes_least(piece, roster, earlier)
  }
}

pub spec fn State.has_fewest_changes(self, before: State) -> Bool {
  every band: Text, piece: Text { @changes_least(before, band, piece) }
}

pub proof fn seating_is_kept(before: State, after: State, band: Str, piece: Str) {
  claim if before.is_seated(band, piece)
      and identical(after.pieces.row((band, piece)), before.pieces.row((band, piece)))
      and identical(after.seatings.row((band, piece)), before.seatings.row((band, piece)))
      and every name: Text {
        identical(after.students.row((band, name)), before.students.row((band, name)))
      } {
    after.is_seated(band, piece)
  }
}

pub proof fn seatings_are_kept(before: State, after: State) {
  require identical(after.students, before.students),
    identical(after.pieces, before.pieces),
    identical(after.seatings, before.seatings)
  claim if before.is_valid() { after.is_valid() }
}

pub proof fn new_state_is_valid() { claim State {}.is_valid() }

pub spec fn State.differs_only_in_plans(self, before: State) -> Bool {
  identical(self, State { ..before, plans: @plans })
}

// The roster is the saved one, except that exactly the `absent` are away.
pub spec fn State.has_attendance(self, band: Str, absent: [Name], roster: Roster) -> Bool {
  every name: Name {
    identical(roster.get(name), music.marked(@saved_student(band, name), absent.has(name)))
  }
}

// The plan is right for the piece, its pins, the roster and the event's absences as they are now.
pub spec fn State.is_plan_for(self, band: Str, event: Name, name: Name, plan: Seating) -> Bool {
  @saved_event(band, event) is some(saved)
    and @saved_piece(band, name) is some(piece)
    and @has_pins(band, name, plan.pins)
    and any roster: Roster {
      @has_attendance(band, saved.absent, roster) and plan.is_right_for(piece, roster)
    }
}

// Each of an event's pieces has a plan that's right, and no other piece has one.
pub spec fn State.is_planned(self, band: Str, event: Name, piece: Name) -> Bool {
  if not @lists(band, event, piece) { return @plans.row((band, event, piece)) is none }
  @saved_plan(band, event, piece) is some(plan) and @is_plan_for(band, event, piece, plan)
}

pub spec fn State.has_valid_plans(self) -> Bool {
  every band: Text, event: Name, piece: Name { @is_planned(band, event, piece) }
}

// The plans are valid, except that one band's may be for another roster.
pub spec fn State.has_valid_plans_but_for_roster(self, changed_band: Str) -> Bool {
  every band: Text, event: Name, piece: Name {
    (band == changed_band and @lists(band, event, piece)) or @is_planned(band, event, piece)
  }
}

// The event, its plans and its receipts are as they were.
pub spec fn State.has_same_event(self, before: State, band: Str, event: Str) -> Bool {
  identical(@events.row((band, event)), before.events.row((band, event))) and every name: Text {
    key = (band, event, name)
    identical(@plans.row(key), before.plans.row(key))
      and identical(@receipts.row(key), before.receipts.row(key))
  }
}

// A row that's filed under `band` is as it was, or else it's the changed band's own.
pub spec fn is_kept_or_own<T: Copy + Owned>(
  now: Private<T>?,
  was: Private<T>?,
  band: Str,
  changed_band: Str,
) -> Bool {
  identical(now, was) or (band == changed_band and is_owned_by(now, band))
}

pub spec fn State.differs_only_in_events(self, before: State, changed_band: Str) -> Bool {
  identical(self, State { ..before, events: @events, plans: @plans, receipts: @receipts })
    and (every band: Text, event: Text {
      is_kept_or_own(
        @events.row((band, event)),
        before.events.row((band, event)),
        band,
        changed_band,
      )
    })
    and every band: Text, event: Text, name: Text {
      key = (band, event, name)
      is_kept_or_own(@plans.row(key), before.plans.row(key), band, changed_band)
        and is_kept_or_own(@receipts.row(key), before.receipts.row(key), band, changed_band)
    }
}

// Nothing has changed but one band's students, and what follows from them.
pub spec fn State.differs_only_by_roster(self, before: State, changed_band: Str) -> Bool {
  State { ..self, students: before.students, seatings: before.seatings }.differs_only_in_events(
    before, changed_band,
  )
    and every band: Text, name: Text {
      key = (band, name)
      is_kept_or_own(@students.row(key), before.students.row(key), band, changed_band)
        and is_kept_or_own(@seatings.row(key), before.seatings.row(key), band, changed_band)
    }
}

// No seating has changed, except that this student may have learned a regular part.
pub spec fn State.has_only_learned(self, before: State, changed_band: Str, student: Str) -> Bool {
  every band: Text, piece: Text {
    (now, was) = (@seatings.row((band, piece)), before.seatings.row((band, piece)))
    identical(now, was)
      or (band == changed_band
        and has_same_seats(was, now, private_rows.read_as(band))
        and before.only_learns(private_rows.read_as(band), piece, student, was, now))
  }
}

pub proof fn only_learned(before: State, after: State, band: Str, piece_name: Str, student: Str) {
  require every other: Text, name: Text {
    (other == band and name == piece_name)
      or identical(after.seatings.row((other, name)), before.seatings.row((other, name)))
  }

  require before.saved_piece(band, piece_name) is some(piece)
    and opened(before.seatings.row((band, piece_name)), band) is some(was)
    and opened(after.seatings.row((band, piece_name)), band) is some(now)
    and identical(now.parts, was.parts)
    and identical(now.pins, was.pins)
    and every name: Name {
      now.familiar.get(name) == was.familiar.get(name)
        or (name == student
          and now.familiar.get(name) is some(part)
          and piece.parts.get(part)?.is_alternate == false)
    }

  claim after.has_only_learned(before, band, student)
}

// Nothing has changed but one band's seatings and plans.
pub spec fn State.differs_only_in_assignments(self, before: State, changed_band: Str) -> Bool {
  identical(self, State { ..before, seatings: @seatings, plans: @plans })
    and @differs_only_by_roster(before, changed_band)
}

// Nothing has changed, except that one band may have lost roles, codes, downloads and receipts.
pub spec fn State.has_only_lost_access(self, before: State, changed_band: Str) -> Bool {
  identical(self, State {
    ..before,
    roles: @roles,
    invitations: @invitations,
    downloads: @downloads,
    receipts: @receipts,
  })
    and (every band: Text, name: Text {
      may_lose = band == changed_band
      is_kept_or_lost(@roles.row((name, band)), before.roles.row((name, band)), may_lose)
        and is_kept_or_lost(
          @invitations.row((band, name)),
          before.invitations.row((band, name)),
          may_lose,
        )
        and is_kept_or_lost(
          @downloads.row((band, name)),
          before.downloads.row((band, name)),
          may_lose,
        )
    })
    and every band: Text, event: Text, name: Text {
      key = (band, event, name)
      is_kept_or_lost(@receipts.row(key), before.receipts.row(key), band == changed_band)
    }
}

spec fn is_kept_or_lost<T: Exact>(now: T?, was: T?, may_lose: Bool) -> Bool {
  identical(now, was) or (may_lose and now is none)
}

pub spec fn State.differs_only_in_downloads(self, before: State) -> Bool {
  identical(self, State { ..before, downloads: @downloads })
}

pub spec fn State.differs_only_in_receipts(self, before: State) -> Bool {
  identical(self, State { ..before, receipts: @receipts })
}

// Rule 11 of NOTES.md. Nothing has changed but this event, its plans and its receipts.
pub spec fn State.differs_only_in_event(self, before: State, band: Str, event: Str) -> Bool {
  @differs_only_in_events(before, band)
    and every other: Text { other == event or @has_same_event(before, band, other) }
}

// The roster is as it was, but for who is away today.
pub spec fn State.has_same_players(self, before: State, band: Str) -> Bool {
  every name: Name {
    identical(
      music.marked(@saved_student(band, name), false),
      music.marked(before.saved_student(band, name), false),
    )
  }
}

// A plan depends on neither today's absences nor the event's other pieces.
pub proof fn plan_is_kept(before: State, after: State, band: Str, event: Name, piece: Name) {
  claim if before.is_planned(band, event, piece)
      and after.lists(band, event, piece) == before.lists(band, event, piece)
      and identical(after.saved_event(band, event)?.absent, before.saved_event(band, event)?.absent)
      and identical(after.pieces.row((band, piece)), before.pieces.row((band, piece)))
      and identical(after.plans.row((band, event, piece)), before.plans.row((band, event, piece)))
      and after.has_same_players(before, band)
      and after.has_same_pins(before, band, piece) {
    after.is_planned(band, event, piece)
  }
}

pub proof fn plans_are_kept(before: State, after: State) {
  require identical(after.events, before.events),
    identical(after.plans, before.plans),
    identical(after.pieces, before.pieces)
  require every band: Text { after.has_same_players(before, band) }
  require every band: Text, piece: Text { after.has_same_pins(before, band, piece) }
  claim if before.has_valid_plans() { after.has_valid_plans() }

  prove every band: Text, event: Name, piece: Name {
    if before.is_planned(band, event, piece) { after.is_planned(band, event, piece) }
  } by {
    plan_is_kept(before, after, band, event, piece)
  }
}

pub proof fn other_plans_are_kept(before: State, after: State, changed_band: Str) {
  require identical(after.events, before.events),
    identical(after.plans, before.plans),
    identical(after.pieces, before.pieces)
  require every band: Text, name: Text {
    band == changed_band
      or (identical(after.students.row((band, name)), before.students.row((band, name)))
        and identical(after.seatings.row((band, name)), before.seatings.row((band, name))))
  }

  claim if before.has_valid_plans() { after.has_valid_plans_but_for_roster(changed_band) }

  prove every band: Text, event: Name, piece: Name {
    if band != changed_band and before.is_planned(band, event, piece) {
      after.is_planned(band, event, piece)
    }
  } by {
    plan_is_kept(before, after, band, event, piece)
  }
}

// After a change to one piece or its seating, only that piece has to be planned again.
pub proof fn other_pieces_keep_plans(
  before: State,
  after: State,
  changed_band: Str,
  changed_piece: Name,
) {
  require identical(after.events, before.events),
    identical(after.plans, before.plans),
    identical(after.students, before.students)
  require every band: Text, piece: Text {
    (band == changed_band and piece == changed_piece)
      or (identical(after.pieces.row((band, piece)), before.pieces.row((band, piece)))
        and identical(after.seatings.row((band, piece)), before.seatings.row((band, piece))))
  }

  claim every band: Text, event: Name, piece: Name {
    is_due = band == changed_band and piece == changed_piece and after.lists(band, event, piece)
    if before.is_planned(band, event, piece) and not is_due { after.is_planned(band, event, piece) }
  } by {
    plan_is_kept(before, after, band, event, piece)
  }
}

pub proof fn new_state_has_valid_plans() { claim State {}.has_valid_plans() }

// Rule 2 of NOTES.md, from a pinned student's side. Whoever is away, they have the part that they
// were pinned to, in every folder that has the piece.
pub proof fn pin_holds(state: State, band: Text, occasion: Occasion, piece_name: Name, name: Name) {
  require state.is_valid(), state.has_valid_plans()
  require if occasion is :event(event) { state.lists(band, event, piece_name) }
  claim if state.saved_seating(band, piece_name).pins.get(name) is some(pin) {
    state.saved_student(band, name) is some(student)
      and state.saved_piece(band, piece_name) is some(piece)
      and piece.parts.get(pin) is some(part)
      and (state.seating_for(band, occasion, piece_name).parts.get(name) == pin
        or not seating.can_play(student, part))
  }

  prove state.is_seated(band, piece_name)

  if occasion is :event(event) { prove state.is_planned(band, event, piece_name) }
}
