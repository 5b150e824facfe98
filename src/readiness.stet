// Shows the arranger what an event still lacks, over all of its pieces.
import error
import json { Json }
import server/http { Request, SignedIn }
import server/verbs { Verbs }
import ./access { Arranger }
import ./coverage
import ./flags { Held, Version }
import ./music { Name, Piece, Roster }
import ./seating { FamiliarToday, Seating }
import ./state { database, State }

pub fn add_routes(edit router: http.Router<Text>) {
  router.read("GET /bands/:band/events/:event/readiness", show)
}

data Gap is Json { piece: Name, line: Name }
data Seat is Json { piece: Name, student: Name, part: Name }

data Readiness is Json {
  uncovered: List<Gap>,
  covers: List<Seat>,
  waiting: List<Seat>,
  is_best: Bool,
}

// The student is coming, and the saved plan gives them this part.
spec fn Seat.is_taken(self, state: State, band: Str, event: Name) -> Bool {
  state.saved_event(band, event) is some(saved)
    and saved.pieces.has(@piece)
    and state.saved_student(band, @student) is not none
    and not saved.absent.has(@student)
    and state.seating_for(band, :event(event), @piece).parts.get(@student) == @part
}

// Rule 9 of NOTES.md. The folder's claim says when a file is flagged in the same words.
spec fn Seat.is_awaited(self, state: State, band: Str, event: Name) -> Bool {
  @is_taken(state, band, event)
    and state.saved_piece(band, @piece) is some(piece)
    and piece.parts.get(@part) is some(part)
    and not state.holds(band, :event(event), @student, @piece, @part, part.file.sha256)
}

// Rule 8 of NOTES.md. They're on an alternate, or off the part that's familiar to them today.
spec fn Seat.is_standing_in(self, state: State, band: Str, event: Name, roster: Roster) -> Bool {
  familiar = state.saved_seating(band, @piece).familiar
  parts = state.seating_for(band, :event(event), @piece).parts
  @is_taken(state, band, event)
    and state.saved_piece(band, @piece) is some(piece)
    and (piece.parts.get(@part)?.is_alternate == true
      or seating.is_moved(piece, roster, familiar, parts, @student))
}

// Rule 3 of NOTES.md, given who is coming.
spec fn Gap.is_open(self, state: State, band: Str, event: Name, roster: Roster) -> Bool {
  state.lists(band, event, @piece)
    and state.saved_piece(band, @piece) is some(piece)
    and piece.essential_lines.has(@line)
    and not coverage.is_heard(
      piece,
      roster,
      state.seating_for(band, :event(event), @piece).parts,
      @line,
    )
}

fn show(caller: SignedIn<Text>, request: Request, band: Str, event: Name) -> Readiness {
  claim if succeeds {
    any readiness_for(_, account, asked_band, asked_event) returned readiness {
      account == caller.id and asked_band == band and asked_event == event and readiness == result
    }
  }

  database.read(request, state => readiness_for(state, caller.id, band, event))
}

fn readiness_for(state: State, account: Str, band: Str, event_name: Name) -> Readiness {
  claim succeeds
    == (state.roles.row((account, band)) is some(:arranger)
      and state.events.row((band, event_name)) is not none)
  claim if succeeds {
    every seat: Seat {
      result.waiting.has(seat) == seat.is_awaited(state, band, event_name)
    }
  }

  claim if succeeds {
    state.saved_event(band, event_name) is some(event) and any roster: Roster {
      state.has_attendance(band, event.absent, roster) and every gap: Gap {
        result.uncovered.has(gap) == gap.is_open(state, band, event_name, roster)
      }
    }
  }

  claim if succeeds {
    state.saved_event(band, event_name) is some(event) and any roster: Roster {
      state.has_attendance(band, event.absent, roster) and every seat: Seat {
        result.covers.has(seat) == seat.is_standing_in(state, band, event_name, roster)
      }
    }
  }

  claim if succeeds {
    result.is_best == every piece: Name {
      not state.lists(band, event_name, piece)
        or state.seating_for(band, :event(event_name), piece).is_best
    }
  }

  arranger = access.arranger(state, account, band)
  event = error.found(arranger.event(state, event_name))
  roster = event.attendance(arranger.roster(state))
  prove state.has_attendance(band, event.absent, roster)
  held = held_by_each(state, arranger, event_name, roster)

  var all = Readiness { uncovered: [], covers: [], waiting: [], is_best: true }
  for at, name in event.pieces {
    invariant every seat: Seat {
      all.waiting.has(seat)
        == (event.pieces[..at].has(seat.piece) and seat.is_awaited(state, band, event_name))
    }

    invariant every gap: Gap {
      all.uncovered.has(gap)
        == (event.pieces[..at].has(gap.piece) and gap.is_open(state, band, event_name, roster))
    }

    invariant every seat: Seat {
      all.covers.has(seat)
        == (event.pieces[..at].has(seat.piece)
          and seat.is_standing_in(state, band, event_name, roster))
    }

    invariant all.is_best == every done in event.pieces[..at] {
      state.seating_for(band, :event(event_name), done).is_best
    }

    piece = arranger.piece(state, name) else panic("an event's pieces are saved")
    plan = arranger.plan(state, event_name, name) else panic("an event's pieces are planned")
    seats = taken_seats(name, roster, plan)
    new_gaps = gaps(name, piece, roster, plan)
    prove every gap: Gap {
      new_gaps.has(gap) == (gap.piece == name and gap.is_open(state, band, event_name, roster))
    }

    waiting = waiting_seats(seats, piece, held)
    prove every seat: Seat {
      seats.has(seat) == (seat.piece == name and seat.is_taken(state, band, event_name))
    }

    prove every seat: Seat {
      waiting.has(seat) == (seat.piece == name and seat.is_awaited(state, band, event_name))
    }

    familiar = arranger.familiar_today(state, name)
    covers = seats.filter(seat => seat.is_cover(piece, roster, familiar))
    prove every seat: Seat {
      covers.has(seat)
        == (seat.piece == name and seat.is_standing_in(state, band, event_name, roster))
    }

    all.uncovered += new_gaps
    all.covers += covers
    all.waiting += waiting
    if not plan.is_best { all.is_best = false }
  }

  all
}

fn held_by_each(state: State, arranger: Arranger, event: Name, roster: Roster) -> Map<Name, Held> {
  claim every student, held in result {
    every piece: Name, version: Version {
      held.lacks(piece, version)
        != state.holds(arranger.band(), :event(event), student, piece, version.part, version.sha256)
    }
  }

  var all = Map<Name, Held>()
  for student, _ in roster { all[student] = arranger.held(state, :event(event), student) }

  all
}

fn gaps(name: Name, piece: Piece, roster: Roster, plan: Seating) -> List<Gap> {
  claim every gap: Gap {
    result.has(gap)
      == (gap.piece == name
        and piece.essential_lines.has(gap.line)
        and not coverage.is_heard(piece, roster, plan.parts, gap.line))
  }

  coverage.uncovered_lines(piece, roster, plan.parts).map(line => Gap { piece: name, line })
}

// The parts of those who are coming. A roster is in the order of its names.
fn taken_seats(piece: Name, roster: Roster, plan: Seating) -> List<Seat> {
  claim every seat: Seat {
    result.has(seat)
      == (seat.piece == piece
        and roster.get(seat.student)?.is_absent == false
        and plan.parts.get(seat.student) == seat.part)
  }

  var seats = List<Seat>()
  for name, student in roster {
    invariant every seat: Seat {
      seats.has(seat)
        == (seat.piece == piece
          and not _rest.has(seat.student)
          and roster.get(seat.student)?.is_absent == false
          and plan.parts.get(seat.student) == seat.part)
    }

    if not student.is_absent and plan.parts.get(name) is some(part) {
      seats.push(Seat { piece, student: name, part })
    }
  }

  seats
}

fn Seat.is_cover(self, piece: Piece, roster: Roster, familiar: FamiliarToday) -> Bool {
  familiar_part = familiar.part_of(piece, @student, roster[@student])
  piece.parts[@part].is_alternate or seating.is_off_familiar(familiar_part, @part)
}

fn waiting_seats(seats: [Seat], piece: Piece, held: Map<Name, Held>) -> List<Seat> {
  claim every seat in seats { held.has(seat.student) and piece.parts.has(seat.part) }
  claim every seat: Seat {
    result.has(seat) == (seats.has(seat) and seat.is_waiting(piece, held[seat.student]))
  }

  var waiting = List<Seat>()
  for seat in seats {
    if seat.is_waiting(piece, held[seat.student]) { waiting.push(seat) }
  }

  waiting
}

fn Seat.is_waiting(self, piece: Piece, held: Held) -> Bool {
  held.lacks(@piece, Version { part: @part, sha256: piece.parts[@part].file.sha256 })
}
