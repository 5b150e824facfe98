// Keeps each piece's saved seating up to date.
//
// A seating is worked out in the same change as whatever affects it. So it's never stale, and a
// folder only changes when the arranger has changed something.
import error
import json { Json }
import server/http { Request, Response, SignedIn }
import server/private_rows { Private }
import server/verbs { Verbs }
import ./access { Arranger }
import ./music { Name, Piece, Roster }
import ./plans
import ./seating
import ./state { database, is_kept_or_own, plans_are_kept, seating_is_kept, State }

pub fn add_routes(edit router: http.Router<Text>) {
  router.with(plans.slow, group => {
    group.write("PUT /bands/:band/pieces/:piece/familiar/:student", set_familiar)
  })
}

// How much searching one change may do for today, and again for events. Other writers wait for it,
// and the store usually stops a change after about a second. This much takes a few tenths.
pub const steps_per_change = 5_000_000

// Call this after a change to one piece.
pub fn reseat_piece(edit state: State, arranger: Arranger, piece: Name) {
  claim state.is_seated(arranger.band(), piece)
  claim has_only_reseated(old state, state, arranger.band(), [piece])
  claim state.has_fewest_changes(old state)

  _ = reseat(edit state, arranger, arranger.roster(state), piece, steps_per_change)
}

// Call this after a change to the roster. The pieces share half of the steps, and those that
// needed more then share the other half.
pub fn reseat_band(edit state: State, arranger: Arranger, max_steps: Int = steps_per_change) {
  spec band = arranger.band()
  claim if (old state).is_valid_but_for_roster(band) { state.is_valid() }
  claim state.has_fewest_changes(old state)
  claim state.differs_only_in_seatings(old state)
  claim every other: Text, piece: Text {
    is_kept_or_own(
      state.seatings.row((other, piece)),
      (old state).seatings.row((other, piece)),
      other,
      band,
    )
  }

  spec was = state
  roster = arranger.roster(state)
  pieces = arranger.piece_names(state)
  unsettled = reseat_each(edit state, arranger, roster, pieces, max_steps / 2)
  _ = reseat_each(edit state, arranger, roster, unsettled, max_steps / 2)
  prove has_only_reseated(was, state, band, pieces)
  prove every piece in pieces { is_right(state, band, piece, roster) }
  prove state.has_roster(band, roster)
  prove every other: Text, piece: Text {
    if was.is_valid_but_for_roster(band) { state.is_seated(other, piece) }
  } by {
    if other != band { seating_is_kept(was, state, other, piece) }
  }
}

spec fn is_right(state: State, band: Str, name: Str, roster: Roster) -> Bool {
  state.saved_piece(band, name) is some(piece)
    and state.saved_seating(band, name).is_right_for(piece, roster)
}

// Nothing has changed but the seatings of these pieces.
pub spec fn has_only_reseated(before: State, after: State, band: Str, pieces: [Name]) -> Bool {
  after.differs_only_in_seatings(before) and every other: Text, piece: Text {
    (now, was) = (after.seatings.row((other, piece)), before.seatings.row((other, piece)))
    is_kept_or_own(now, was, other, band)
      and (identical(now, was) or any name in pieces { name == piece })
  }
}

// Returns the pieces whose new seatings aren't known to be the best.
fn reseat_each(
  edit state: State,
  arranger: Arranger,
  roster: Roster,
  pieces: [Name],
  max_steps: Int,
) -> List<Name> {
  spec band = arranger.band()
  claim every piece in pieces { is_right(state, band, piece, roster) }
  claim has_only_reseated(old state, state, band, pieces)
  claim every piece in result { pieces.has(piece) }

  var unsettled = List<Name>()
  for at, piece in pieces {
    invariant every done in pieces[..at] { is_right(state, band, done, roster) }
    invariant has_only_reseated(old state, state, band, pieces)
    invariant every left in unsettled { pieces.has(left) }

    if not reseat(edit state, arranger, roster, piece, max_steps / pieces.size) {
      unsettled.push(piece)
    }
  }

  unsettled
}

// Returns whether the new seating is known to be the best.
fn reseat(
  edit state: State,
  arranger: Arranger,
  roster: Roster,
  name: Name,
  max_steps: Int,
) -> Bool {
  claim is_right(state, arranger.band(), name, roster)
  claim has_only_reseated(old state, state, arranger.band(), [name])

  piece = arranger.piece(state, name) else panic("only a saved piece is seated")
  last = arranger.seating(state, name)
  next = seating.assign(piece, roster, last, max_steps)
  prove if next == last { last.is_right_for(piece, roster) } by {
    seating.equal_seating_is_right(next, last, piece, roster)
  }

  if next != last {
    state.seatings.put((arranger.band(), name), Private(arranger.band(), next))
  }

  next.is_best
}

data FamiliarPart is Json { part: Name }

fn set_familiar(
  caller: SignedIn<Text>,
  request: Request,
  band: Str,
  piece: Name,
  student: Name,
  familiar: FamiliarPart,
) -> Response {
  database.write(request, caller, (state, tx) => {
    arranger = access.arranger(state, tx.user_id, band)
    player = error.found(arranger.student(state, student))
    found = error.found(arranger.piece(state, piece))
    part = error.check_field("part", found.parts.get(familiar.part), "isn't a part of this piece")
    if not seating.can_play(player, part) {
      fail error.conflict(
        "That part isn't for this student's instrument and level.",
        code: "cannot_play",
      )
    }

    spec was = state
    var seated = arranger.seating(state, piece)
    seated.familiar[student] = familiar.part
    state.seatings.put((band, piece), Private(band, seated))
    reseat_piece(edit state, arranger, piece)
    proof plans_are_kept(was, state)
    plans.plan_piece(edit state, arranger, piece)
    prove if was.has_valid_plans() { state.has_valid_plans() }
    http.empty(204)
  })
}
