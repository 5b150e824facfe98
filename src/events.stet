// The routes for concerts and rehearsals. Everyone in a band may list them, and the rest is the
// arranger's.
import error
import json { Json }
import time
import server/http { Request, Response, SignedIn }
import server/private_rows { Private }
import server/verbs { Verbs }
import ./access { Arranger, CalendarEntry }
import ./music { Event, Name, Title }
import ./plans
import ./state { database, plan_is_kept, State }

pub fn add_routes(edit router: http.Router<Text>) {
  router.read("GET /bands/:band/events", list)
  router.read("GET /bands/:band/events/:event", show)
  router.with(plans.slow, group => group.write("PUT /bands/:band/events/:event", put))
  router.write("DELETE /bands/:band/events/:event", delete)
}

data EventList is Json { events: List<CalendarEntry> }

fn list(caller: SignedIn<Text>, request: Request, band: Str) -> EventList {
  database.read(request, state => {
    entries = access.calendar(state, caller.id, band)
    EventList { events: entries.sorted_by(entry => (entry.date, entry.event[..])) }
  })
}

data EventDetails is Json { title: Title, date: time.Date, pieces: List<Name>, absent: List<Name> }

fn show(caller: SignedIn<Text>, request: Request, band: Str, event: Name) -> EventDetails {
  database.read(request, state => {
    Event { title, date, pieces, absent } =
      error.found(access.arranger(state, caller.id, band).event(state, event))
    EventDetails { title, date, pieces, absent }
  })
}

// Anyone but the arranger is refused before the body is read.
fn put(
  caller: SignedIn<Text>,
  request: Request,
  band: Str,
  event: Str,
  body: http.Later<EventDetails>,
) -> Response {
  database.write(request, caller, (state, tx) => {
    arranger = access.arranger(state, tx.user_id, band)
    name = music.chosen_name("event", event)
    save_and_plan(edit state, arranger, name, checked_event(state, band, body.read()))
    http.empty(204)
  })
}

fn save_and_plan(edit state: State, arranger: Arranger, name: Name, take event: Event) {
  claim state.differs_only_by_one_event(old state, arranger.band(), name)
  claim if (old state).has_valid_plans() { state.has_valid_plans() }

  spec (was, band) = (state, arranger.band())
  save(edit state, arranger, name, event)
  prove every other: Text, any_event: Name, piece: Name {
    if was.is_planned(other, any_event, piece)
        and not (other == band and any_event == name and state.lists(band, name, piece)) {
      state.is_planned(other, any_event, piece)
    }
  } by {
    plan_is_kept(was, state, other, any_event, piece)
  }

  plans.plan_event(edit state, arranger, name)
}

fn checked_event(state: State, band: Str, details: EventDetails) -> Event {
  EventDetails { title, date, pieces, absent } = details
  if Set.of(pieces).size != pieces.size {
    fail error.bad_request("An event lists each piece once.", code: "repeated_piece")
  }

  unknown_pieces = pieces.filter(piece => not state.pieces.has((band, piece)))
  if not unknown_pieces.is_empty() {
    refusal = error.bad_request("the band has no such piece", code: "unknown_piece")
    fail error.with_field(refusal, unknown_pieces.join(", "))
  }

  unknown_students = absent.filter(student => not state.students.has((band, student)))
  if not unknown_students.is_empty() {
    refusal = error.bad_request("the roster has no such student", code: "unknown_student")
    fail error.with_field(refusal, unknown_students.join(", "))
  }

  Event { title, date, pieces, absent: Set.of(absent).keys() }
}

fn delete(caller: SignedIn<Text>, request: Request, band: Str, event: Name) -> Response {
  database.write(request, caller, (state, tx) => {
    _ = error.found(access.arranger(state, tx.user_id, band).event(state, event))
    remove(edit state, band, event)
    http.empty(204)
  })
}

fn remove(edit state: State, band: Str, event: Name) {
  claim state.differs_only_by_one_event(old state, band, event)
  claim if (old state).has_valid_plans() { state.has_valid_plans() }

  state.events.remove((band, event))
  _ = state.plans.remove_range(:under((band, event)))
  _ = state.receipts.remove_range(:under((band, event)))
}

// Takes a piece that's about to be deleted out of every event.
pub fn remove_piece(edit state: State, arranger: Arranger, piece: Name) {
  spec band = arranger.band()
  claim every event: Name { not state.lists(band, event, piece) }
  claim if (old state).has_valid_plans() { state.has_valid_plans() }
  claim state.differs_only_by_calendar(old state, band)

  names = arranger.event_names(state)
  for at, name in names {
    invariant every event: Name {
      names[at..].has(event) or not state.lists(band, event, piece)
    }

    invariant if (old state).has_valid_plans() { state.has_valid_plans() }
    invariant state.differs_only_by_calendar(old state, band)

    event = arranger.event(state, name) else panic("a listed event is saved")
    if event.pieces.has(piece) {
      pieces = event.pieces.filter(listed => listed != piece)
      spec was = state
      save(edit state, arranger, name, Event { ..event, pieces })
      prove every other: Text, any_event: Name, any_piece: Name {
        if was.is_planned(other, any_event, any_piece) {
          state.is_planned(other, any_event, any_piece)
        }
      } by {
        plan_is_kept(was, state, other, any_event, any_piece)
      }
    }
  }
}

// Takes a student who has left the roster out of every event's absences.
pub fn remove_student(edit state: State, arranger: Arranger, student: Name) {
  spec band = arranger.band()
  spec was_valid = (old state).has_valid_plans_but_for_roster(band)
  claim if was_valid { state.has_valid_plans_but_for_roster(band) }
  claim state.differs_only_by_calendar(old state, band)

  for name in arranger.event_names(state) {
    invariant if was_valid { state.has_valid_plans_but_for_roster(band) }
    invariant state.differs_only_by_calendar(old state, band)

    event = arranger.event(state, name) else panic("a listed event is saved")
    if event.absent.has(student) {
      absent = event.absent.filter(listed => listed != student)
      save(edit state, arranger, name, Event { ..event, absent })
    }
  }
}

// A piece that leaves the event takes its plan and its receipts with it.
fn save(edit state: State, arranger: Arranger, name: Name, take event: Event) {
  spec band = arranger.band()
  claim identical(state.saved_event(band, name), some(old event))
  claim state.differs_only_by_one_event(old state, band, name)
  claim every piece: Name {
    key = (band, name, piece)
    if (old event).pieces.has(piece) {
      identical(state.plans.row(key), (old state).plans.row(key))
    } else {
      state.plans.row(key) is none
    }
  }

  keys = state.plans.keys_in(:under((arranger.band(), name)))
  for at, key in keys {
    invariant state.differs_only_in_plans(old state)
      and state.differs_only_by_one_event(old state, band, name)
    invariant every piece: Name {
      row = state.plans.row((band, name, piece))
      if event.pieces.has(piece) {
        identical(row, (old state).plans.row((band, name, piece)))
      } else {
        row is none or keys[at..].has((band, name, piece))
      }
    }

    if not event.pieces.has(Name(key.2)) { state.plans.remove(key) }
  }

  arranger.keep_receipts(edit state, name, event.pieces)
  state.events.put((arranger.band(), name), Private(arranger.band(), event))
}
