// Keeps the plan for each piece of each event up to date.
//
// A plan is a seating with its own copy of the familiar parts, as they were when it was made. So a
// student who learns a part later doesn't change the plan, though its report shows today's familiar
// parts. It has a copy of the pins too, and those are always today's.
import server/http
import server/private_rows { Private }
import ./access { Arranger }
import ./music { Name, Piece, Roster }
import ./retries { steps_per_change }
import ./seating { Seating }
import ./state { is_kept_or_own, plan_is_kept, State }

// For a route that reseats or plans. Putting a student in the largest band makes 200 plans as well
// as 100 seatings, which can take about three seconds. The usual limits would stop it after one,
// and an upload after a quarter.
pub const slow = http.Options { cpu: 10s }

// One piece of one event.
data Slot { event: Name, piece: Name }

// Call this after an event is put.
pub fn plan_event(
  edit state: State,
  arranger: Arranger,
  event: Name,
  max_steps: Int = steps_per_change,
) {
  spec band = arranger.band()
  claim every piece: Name {
    if state.lists(band, event, piece) { state.is_planned(band, event, piece) }
  }

  claim keeps_plans(old state, state, band)
    and state.differs_only_by_one_event(old state, band, event)

  plan_slots(
    edit state,
    arranger,
    slots(state, arranger).filter(slot => slot.event == event),
    max_steps,
  )
}

// Call this after a change to one piece, once it's reseated.
pub fn plan_piece(edit state: State, arranger: Arranger, piece: Name) {
  spec band = arranger.band()
  claim every event: Name {
    if state.lists(band, event, piece) { state.is_planned(band, event, piece) }
  }

  claim keeps_plans(old state, state, band)

  plan_slots(edit state, arranger, slots(state, arranger).filter(slot => slot.piece == piece))
}

// Call this after a student is put or deleted, once the band is reseated.
pub fn plan_band(edit state: State, arranger: Arranger) {
  spec band = arranger.band()
  claim if (old state).has_valid_plans_but_for_roster(band) { state.has_valid_plans() }
  claim keeps_plans(old state, state, band)

  plan_slots(edit state, arranger, slots(state, arranger))
}

// Nothing has changed but one band's plans, and any that was right still is.
spec fn keeps_plans(before: State, after: State, changed_band: Str) -> Bool {
  after.differs_only_in_plans(before)
    and (every band: Text, event: Text, piece: Text {
      key = (band, event, piece)
      is_kept_or_own(after.plans.row(key), before.plans.row(key), band, changed_band)
    })
    and every band: Text, event: Name, piece: Name {
      if before.is_planned(band, event, piece) { after.is_planned(band, event, piece) }
    }
}

// Nothing has changed but the plans for these slots.
spec fn has_only_planned(before: State, after: State, changed_band: Str, slots: [Slot]) -> Bool {
  after.differs_only_in_plans(before) and every band: Text, event: Text, piece: Text {
    (band == changed_band and any slot in slots { slot.event == event and slot.piece == piece })
      or identical(after.plans.row((band, event, piece)), before.plans.row((band, event, piece)))
  }
}

fn slots(state: State, arranger: Arranger) -> List<Slot> {
  claim every event: Name, piece: Name {
    result.has(Slot { event, piece }) == state.lists(arranger.band(), event, piece)
  }

  names = arranger.event_names(state)
  var found = List<Slot>()
  for at, name in names {
    invariant every event: Name, piece: Name {
      found.has(Slot { event, piece })
        == (names[..at].has(event) and state.lists(arranger.band(), event, piece))
    }

    event = arranger.event(state, name) else panic("a listed event is saved")
    found += event.pieces.map(piece => Slot { event: name, piece })
  }

  found
}

fn plan_slots(
  edit state: State,
  arranger: Arranger,
  slots: [Slot],
  max_steps: Int = steps_per_change,
) {
  spec band = arranger.band()
  proved require every slot in slots { state.lists(band, slot.event, slot.piece) }
  claim every slot in slots { state.is_planned(band, slot.event, slot.piece) }
  claim keeps_plans(old state, state, band) and has_only_planned(old state, state, band, slots)

  if slots.is_empty() { return }

  roster = arranger.roster(state)
  plans = retries.share_steps(:plans, slots.size, max_steps, (at, steps, head_start) => {
    next_plan(state, arranger, roster, slots[at], steps, head_start)
  })

  spec made = plans
  prove made.size == slots.size
    and every at, slot in slots { state.is_plan_for(band, slot.event, slot.piece, made[at]) }
  for at, plan in take plans {
    invariant keeps_plans(old state, state, band)
      and has_only_planned(old state, state, band, slots)
    invariant every done in slots[..at] { state.is_planned(band, done.event, done.piece) }

    prove (old state).is_plan_for(band, slots[at].event, slots[at].piece, plan)
    save(edit state, arranger, slots[at], plan)
  }
}

fn next_plan(
  state: State,
  arranger: Arranger,
  roster: Roster,
  slot: Slot,
  max_steps: Int,
  head_start: Map<Name, Name>?,
) -> Seating {
  spec band = arranger.band()
  proved require state.has_roster(band, roster)
  claim state.is_plan_for(band, slot.event, slot.piece, result)

  // Changes are counted from the last plan, or from today's seating if there's none.
  claim state.saved_event(band, slot.event) is some(listed)
    and state.saved_piece(band, slot.piece) is some(saved)
    and any expected: Roster {
      earlier =
        state.saved_plan(band, slot.event, slot.piece) else state.saved_seating(band, slot.piece)
      state.has_attendance(band, listed.absent, expected)
        and result.changes_least(saved, expected, earlier.parts)
    }

  event = arranger.event(state, slot.event) else panic("only a saved event is planned")
  piece = arranger.piece(state, slot.piece) else panic("an event's pieces are saved")
  today = arranger.seating(state, slot.piece)
  last_parts = arranger.plan(state, slot.event, slot.piece)?.parts else today.parts
  last = Seating { parts: last_parts, familiar: today.familiar, pins: today.pins }
  seating.assign(piece, event.attendance(roster), last, max_steps, head_start)
}

fn save(edit state: State, arranger: Arranger, slot: Slot, take plan: Seating) {
  spec band = arranger.band()
  proved require state.lists(band, slot.event, slot.piece)
    and state.is_plan_for(band, slot.event, slot.piece, plan)
  claim state.is_planned(band, slot.event, slot.piece)
  claim keeps_plans(old state, state, band) and has_only_planned(old state, state, band, [slot])

  spec was = state
  last = arranger.plan(state, slot.event, slot.piece)
  prove every piece: Piece, roster: Roster {
    if last == plan and plan.is_right_for(piece, roster) {
      (last else plan).is_right_for(piece, roster)
    }
  } by {
    seating.equal_seating_is_right(plan, last else plan, piece, roster)
  }

  if last != plan {
    state.plans.put((arranger.band(), slot.event, slot.piece), Private(arranger.band(), plan))
  }

  prove state.is_planned(band, slot.event, slot.piece)
  prove every other: Text, event: Name, piece: Name {
    if was.is_planned(other, event, piece) { state.is_planned(other, event, piece) }
  } by {
    plan_is_kept(was, state, other, event, piece)
  }
}
