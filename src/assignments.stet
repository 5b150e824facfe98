// Keeps each piece's saved seating up to date.
//
// A seating is worked out in the same change as whatever affects it. So it's never stale, and a
// folder only changes when the arranger has changed something.
import error
import json { Json }
import server/http { Request, Response, SignedIn }
import server/private_rows { Private }
import server/verbs { Verbs }
import ./access { Arranger }
import ./music { Name, Piece, Roster }
import ./plans
import ./retries { steps_per_change }
import ./seating { Seating }
import ./state {
  database, is_kept_or_own, other_pieces_keep_plans, seating_is_kept, seatings_are_kept, State,
}

pub fn add_routes(edit router: http.Router<Text>) {
  router.with(plans.slow, group => {
    group.write("PUT /bands/:band/pieces/:piece/familiar/:student", set_familiar)
    group.write("PUT /bands/:band/pieces/:piece/pins/:student", set_pin)
    group.write("DELETE /bands/:band/pieces/:piece/pins/:student", remove_pin)
  })
}

// Call this after a change to one piece.
pub fn reseat_piece(edit state: State, arranger: Arranger, piece: Name) {
  claim state.is_seated(arranger.band(), piece)
  claim has_only_reseated(old state, state, arranger.band(), [piece])
  claim state.has_fewest_changes(old state)

  roster = arranger.roster(state)
  next = next_seating(state, arranger, roster, piece, steps_per_change)
  save_all(edit state, arranger, proof_only(roster), [piece], [next])
}

// Call this after a change to the roster.
pub fn reseat_band(edit state: State, arranger: Arranger, max_steps: Int = steps_per_change) {
  spec band = arranger.band()
  claim if (old state).is_valid_but_for_roster(band) { state.is_valid() }
  claim state.has_fewest_changes(old state)
  claim state.differs_only_in_seatings(old state)
  claim every other: Text, piece: Text { state.has_same_pins(old state, other, piece) }
  claim every other: Text, piece: Text {
    is_kept_or_own(
      state.seatings.row((other, piece)),
      (old state).seatings.row((other, piece)),
      other,
      band,
    )
  }

  spec was = state
  roster = arranger.roster(state)
  pieces = arranger.piece_names(state)
  seatings = retries.share_steps(:today, pieces.size, max_steps, (at, steps, head_start) => {
    next_seating(state, arranger, roster, pieces[at], steps, head_start)
  })

  save_all(edit state, arranger, proof_only(roster), pieces, seatings)
  prove has_only_reseated(was, state, band, pieces)
  prove every piece in pieces { is_right(state, band, piece, roster) }
  prove state.has_roster(band, roster)
  prove every other: Text, piece: Text {
    if was.is_valid_but_for_roster(band) { state.is_seated(other, piece) }
  } by {
    if other != band { seating_is_kept(was, state, other, piece) }
  }
}

spec fn is_right(state: State, band: Str, name: Str, roster: Roster) -> Bool {
  state.saved_piece(band, name) is some(piece)
    and state.saved_seating(band, name).is_right_for(piece, roster)
}

// Nothing has changed but the seatings of these pieces.
pub spec fn has_only_reseated(before: State, after: State, band: Str, pieces: [Name]) -> Bool {
  after.differs_only_in_seatings(before) and every other: Text, piece: Text {
    (now, was) = (after.seatings.row((other, piece)), before.seatings.row((other, piece)))
    is_kept_or_own(now, was, other, band)
      and (identical(now, was) or any name in pieces { name == piece })
  }
}

// The seating is right for the piece and its pins, and changes least from the one that's saved.
spec fn is_next(state: State, band: Str, name: Str, roster: Roster, next: Seating) -> Bool {
  state.saved_piece(band, name) is some(piece)
    and next.is_right_for(piece, roster)
    and (if state.has_roster(band, roster) { state.has_pins(band, name, next.pins) })
    and next.changes_least(piece, roster, state.saved_seating(band, name).parts)
}

fn next_seating(
  state: State,
  arranger: Arranger,
  roster: Roster,
  name: Name,
  max_steps: Int,
  head_start: Map<Name, Name>? = none,
) -> Seating {
  claim is_next(state, arranger.band(), name, roster, result)

  piece = arranger.piece(state, name) else panic("only a saved piece is seated")
  seating.assign(piece, roster, arranger.seating(state, name), max_steps, head_start)
}

fn save_all(
  edit state: State,
  arranger: Arranger,
  roster: ProofOnly<Roster>,
  pieces: [Name],
  seatings: [Seating],
) {
  spec band = arranger.band()
  proved require state.has_roster(band, roster)
  proved require seatings.size == pieces.size
    and every at, piece in pieces { is_next(state, band, piece, roster, seatings[at]) }

  claim every piece in pieces { is_right(state, band, piece, roster) }
  claim has_only_reseated(old state, state, band, pieces)
  claim every other: Text, piece: Text { state.has_same_pins(old state, other, piece) }
  claim state.has_fewest_changes(old state)

  for at, piece in pieces {
    invariant every other: Text, name: Text { state.has_same_pins(old state, other, name) }

    last = arranger.seating(state, piece)
    prove every saved: Piece {
      if seatings[at] == last and seatings[at].is_right_for(saved, roster) {
        last.is_right_for(saved, roster)
      }
    } by {
      seating.equal_seating_is_right(seatings[at], last, saved, roster)
    }

    if seatings[at] != last {
      state.seatings.put((arranger.band(), piece), Private(arranger.band(), seatings[at]))
      prove state.has_roster(band, roster)
        and is_next(old state, band, piece, roster, state.saved_seating(band, piece))
      prove every other: Text, name: Text { state.changes_least(old state, other, name) }
    }
  }
}

data ChosenPart is Json { part: Name }

fn set_familiar(
  caller: SignedIn<Text>,
  request: Request,
  band: Str,
  piece: Name,
  student: Name,
  chosen: ChosenPart,
) -> Response {
  choose_part(caller, request, band, piece, student, chosen.part, :familiar)
}

fn set_pin(
  caller: SignedIn<Text>,
  request: Request,
  band: Str,
  piece: Name,
  student: Name,
  chosen: ChosenPart,
) -> Response {
  choose_part(caller, request, band, piece, student, chosen.part, :pinned)
}

type ChosenAs = familiar | pinned

fn choose_part(
  caller: SignedIn<Text>,
  request: Request,
  band: Str,
  piece: Name,
  student: Name,
  part: Name,
  chosen_as: ChosenAs,
) -> Response {
  database.write(request, caller, (state, tx) => {
    arranger = access.arranger(state, tx.user_id, band)
    check_playable(state, arranger, piece, student, part)
    var seated = arranger.seating(state, piece)
    match chosen_as {
      :familiar => seated.familiar[student] = part
      :pinned => seated.pins[student] = part
    }

    reseat_and_plan(edit state, arranger, piece, seated)
    http.empty(204)
  })
}

fn remove_pin(
  caller: SignedIn<Text>,
  request: Request,
  band: Str,
  piece: Name,
  student: Name,
) -> Response {
  database.write(request, caller, (state, tx) => {
    arranger = access.arranger(state, tx.user_id, band)
    _ = error.found(arranger.student(state, student))
    _ = error.found(arranger.piece(state, piece))
    var seated = arranger.seating(state, piece)
    if seated.pins.swap_remove(student) is not none {
      reseat_and_plan(edit state, arranger, piece, seated)
    }

    http.empty(204)
  })
}

fn check_playable(state: State, arranger: Arranger, piece: Name, name: Name, part_name: Name) {
  student = error.found(arranger.student(state, name))
  found = error.found(arranger.piece(state, piece))
  part = error.check_field("part", found.parts.get(part_name), "isn't a part of this piece")
  if not seating.can_play(student, part) {
    fail error.conflict(
      "That part isn't for this student's instrument and level.",
      code: "cannot_play",
    )
  }
}

// `seated` is the saved seating, with a change to its familiar parts or its pins.
fn reseat_and_plan(edit state: State, arranger: Arranger, piece: Name, take seated: Seating) {
  proved require identical(seated.parts, state.saved_seating(arranger.band(), piece).parts)
  claim if (old state).is_valid() { state.is_valid() }
  claim if (old state).has_valid_plans() { state.has_valid_plans() }
  claim state.has_fewest_changes(old state)
  claim state.differs_only_by_assignments(old state, arranger.band())

  spec was = state
  state.seatings.put((arranger.band(), piece), Private(arranger.band(), seated))
  reseat_piece(edit state, arranger, piece)
  prove every band: Text, name: Text {
    if was.is_seated(band, name) { state.is_seated(band, name) }
  } by {
    seating_is_kept(was, state, band, name)
  }

  proof other_pieces_keep_plans(was, state, arranger.band(), piece)
  spec reseated = state
  plans.plan_piece(edit state, arranger, piece)
  proof seatings_are_kept(reseated, state)
}
