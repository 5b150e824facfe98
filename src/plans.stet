// Keeps the plan for each piece of each event up to date.
//
// A plan is a seating with its own copy of the familiar parts, as they were when it was made. So a
// student who learns a part later doesn't change it, and nor does the report on it change.
import server/http
import server/private_rows { Private }
import ./access { Arranger }
import ./assignments { steps_per_change }
import ./music { Name, Roster }
import ./seating { Seating }
import ./state { State }

// For a route that plans. Putting a student in the largest band makes 200 plans as well as 100
// seatings, which can take a second and a half. The usual limits would stop it after one, and an
// upload after a quarter.
pub const slow = http.Options { cpu: 10s }

// One piece of one event.
data Slot { event: Name, piece: Name }

// Call this after an event is put.
pub fn plan_event(
  edit state: State,
  arranger: Arranger,
  event: Name,
  max_steps: Int = steps_per_change,
) {
  plan_all(
    edit state,
    arranger,
    slots(state, arranger).filter(slot => slot.event == event),
    max_steps,
  )
}

// Call this after a change to one piece, once it's reseated.
pub fn plan_piece(edit state: State, arranger: Arranger, piece: Name) {
  plan_all(edit state, arranger, slots(state, arranger).filter(slot => slot.piece == piece))
}

// Call this after a student is put or deleted, once the band is reseated.
pub fn plan_band(edit state: State, arranger: Arranger) {
  plan_all(edit state, arranger, slots(state, arranger))
}

fn slots(state: State, arranger: Arranger) -> List<Slot> {
  var found = List<Slot>()
  for name in arranger.event_names(state) {
    event = arranger.event(state, name) else panic("a listed event is saved")
    for piece in event.pieces { found.push(Slot { event: name, piece }) }
  }

  found
}

// Plans have steps of their own, so that today's seatings are the same with events or without. They
// share a quarter, and those that needed more then share the rest. A first try that was cut short
// isn't saved, or the second would break its ties by that and not by the last plan.
fn plan_all(
  edit state: State,
  arranger: Arranger,
  slots: [Slot],
  max_steps: Int = steps_per_change,
) {
  if slots.is_empty() { return }

  roster = arranger.roster(state)
  var unsettled = List<Slot>()
  for slot in slots {
    plan = next_plan(state, arranger, roster, slot, max_steps / 4 / slots.size)
    if plan.is_best { save(edit state, arranger, slot, plan) } else { unsettled.push(slot) }
  }

  for slot in unsettled {
    plan = next_plan(state, arranger, roster, slot, (max_steps - max_steps / 4) / unsettled.size)
    save(edit state, arranger, slot, plan)
  }
}

fn next_plan(
  state: State,
  arranger: Arranger,
  roster: Roster,
  slot: Slot,
  max_steps: Int,
) -> Seating {
  event = arranger.event(state, slot.event) else panic("only a saved event is planned")
  piece = arranger.piece(state, slot.piece) else panic("an event's pieces are saved")
  today = arranger.seating(state, slot.piece)
  last_parts = arranger.plan(state, slot.event, slot.piece)?.parts else today.parts
  last = Seating { parts: last_parts, familiar: today.familiar }
  seating.assign(piece, event.attendance(roster), last, max_steps)
}

fn save(edit state: State, arranger: Arranger, slot: Slot, take plan: Seating) {
  if arranger.plan(state, slot.event, slot.piece) != plan {
    state.plans.put((arranger.band(), slot.event, slot.piece), Private(arranger.band(), plan))
  }
}
