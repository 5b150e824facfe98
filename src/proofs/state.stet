// Why a valid state stays valid. A new one is, and a change only has to make right again the
// seatings and plans that depend on what it touched.
part of state

// Today's seatings

pub proof fn new_state_is_valid() { claim State {}.is_valid() }

pub proof fn seating_is_kept(before: State, after: State, band: Str, piece: Str) {
  claim if before.is_seated(band, piece)
      and identical(after.pieces.row((band, piece)), before.pieces.row((band, piece)))
      and identical(after.seatings.row((band, piece)), before.seatings.row((band, piece)))
      and every name: Text {
        identical(after.students.row((band, name)), before.students.row((band, name)))
      } {
    after.is_seated(band, piece)
  }
}

pub proof fn seatings_are_kept(before: State, after: State) {
  require identical(after.students, before.students),
    identical(after.pieces, before.pieces),
    identical(after.seatings, before.seatings)
  claim if before.is_valid() { after.is_valid() }
}

pub proof fn only_learned(before: State, after: State, band: Str, piece_name: Str, student: Str) {
  require every other: Text, name: Text {
    (other == band and name == piece_name)
      or identical(after.seatings.row((other, name)), before.seatings.row((other, name)))
  }

  require before.saved_piece(band, piece_name) is some(piece)
    and opened(before.seatings.row((band, piece_name)), band) is some(was)
    and opened(after.seatings.row((band, piece_name)), band) is some(now)
    and identical(now.parts, was.parts)
    and identical(now.pins, was.pins)
    and every name: Name {
      now.familiar.get(name) == was.familiar.get(name)
        or (name == student
          and now.familiar.get(name) is some(part)
          and piece.parts.get(part)?.is_alternate == false)
    }

  claim after.seatings_differ_only_by_learning(before, band, student)
}

// Events' plans

pub proof fn new_state_has_valid_plans() { claim State {}.has_valid_plans() }

// A plan depends on neither today's absences nor the event's other pieces.
pub proof fn plan_is_kept(before: State, after: State, band: Str, event: Name, piece: Name) {
  claim if before.is_planned(band, event, piece)
      and after.lists(band, event, piece) == before.lists(band, event, piece)
      and identical(after.saved_event(band, event)?.absent, before.saved_event(band, event)?.absent)
      and identical(after.pieces.row((band, piece)), before.pieces.row((band, piece)))
      and identical(after.plans.row((band, event, piece)), before.plans.row((band, event, piece)))
      and after.has_same_players(before, band)
      and after.has_same_pins(before, band, piece) {
    after.is_planned(band, event, piece)
  }
}

pub proof fn plans_are_kept(before: State, after: State) {
  require identical(after.events, before.events),
    identical(after.plans, before.plans),
    identical(after.pieces, before.pieces)
  require every band: Text { after.has_same_players(before, band) }
  require every band: Text, piece: Text { after.has_same_pins(before, band, piece) }
  claim if before.has_valid_plans() { after.has_valid_plans() }

  prove every band: Text, event: Name, piece: Name {
    if before.is_planned(band, event, piece) { after.is_planned(band, event, piece) }
  } by {
    plan_is_kept(before, after, band, event, piece)
  }
}

pub proof fn other_plans_are_kept(before: State, after: State, changed_band: Str) {
  require identical(after.events, before.events),
    identical(after.plans, before.plans),
    identical(after.pieces, before.pieces)
  require every band: Text, name: Text {
    band == changed_band
      or (identical(after.students.row((band, name)), before.students.row((band, name)))
        and identical(after.seatings.row((band, name)), before.seatings.row((band, name))))
  }

  claim if before.has_valid_plans() { after.has_valid_plans_but_for_roster(changed_band) }

  prove every band: Text, event: Name, piece: Name {
    if band != changed_band and before.is_planned(band, event, piece) {
      after.is_planned(band, event, piece)
    }
  } by {
    plan_is_kept(before, after, band, event, piece)
  }
}

// After a change to one piece or its seating, only that piece has to be planned again.
pub proof fn other_pieces_keep_plans(
  before: State,
  after: State,
  changed_band: Str,
  changed_piece: Name,
) {
  require identical(after.events, before.events),
    identical(after.plans, before.plans),
    identical(after.students, before.students)
  require every band: Text, piece: Text {
    (band == changed_band and piece == changed_piece)
      or (identical(after.pieces.row((band, piece)), before.pieces.row((band, piece)))
        and identical(after.seatings.row((band, piece)), before.seatings.row((band, piece))))
  }

  claim every band: Text, event: Name, piece: Name {
    is_due = band == changed_band and piece == changed_piece and after.lists(band, event, piece)
    if before.is_planned(band, event, piece) and not is_due { after.is_planned(band, event, piece) }
  } by {
    plan_is_kept(before, after, band, event, piece)
  }
}

// What follows for a student

// Rule 2 of NOTES.md, from a pinned student's side. Whoever is away, they have the part that they
// were pinned to, in every folder that has the piece.
pub proof fn pin_holds(state: State, band: Text, occasion: Occasion, piece_name: Name, name: Name) {
  require state.is_valid(), state.has_valid_plans()
  require if occasion is :event(event) { state.lists(band, event, piece_name) }
  claim if state.saved_seating(band, piece_name).pins.get(name) is some(pin) {
    state.saved_student(band, name) is some(student)
      and state.saved_piece(band, piece_name) is some(piece)
      and piece.parts.get(pin) is some(part)
      and (state.seating_for(band, occasion, piece_name).parts.get(name) == pin
        or not seating.can_play(student, part))
  }

  prove state.is_seated(band, piece_name)

  if occasion is :event(event) { prove state.is_planned(band, event, piece_name) }
}
