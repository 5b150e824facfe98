// Shows the arranger what an event still lacks, over all of its pieces.
import error
import json { Json }
import server/http { Request, SignedIn }
import server/verbs { Verbs }
import ./access
import ./coverage
import ./flags { Held, Version }
import ./music { Name, Piece, Roster }
import ./seating { Seating }
import ./state { database, State }

pub fn add_routes(edit router: http.Router<Text>) {
  router.read("GET /bands/:band/events/:event/readiness", show)
}

data Gap is Json { piece: Name, line: Name }
data Seat is Json { piece: Name, student: Name, part: Name }

data Readiness is Json {
  uncovered: List<Gap>,
  covers: List<Seat>,
  waiting: List<Seat>,
  is_best: Bool,
}

fn show(caller: SignedIn<Text>, request: Request, band: Str, event: Name) -> Readiness {
  database.read(request, state => readiness_for(state, caller.id, band, event))
}

fn readiness_for(state: State, account: Str, band: Str, event_name: Name) -> Readiness {
  arranger = access.arranger(state, account, band)
  event = error.found(arranger.event(state, event_name))
  roster = event.attendance(arranger.roster(state))
  held =
    Map.of(roster.keys(), student => (student, arranger.held(state, :event(event_name), student)))

  var all = Readiness { uncovered: [], covers: [], waiting: [], is_best: true }
  for name in event.pieces {
    piece = arranger.piece(state, name) else panic("an event's pieces are saved")
    plan = arranger.plan(state, event_name, name) else panic("an event's pieces are planned")
    seats = taken_seats(name, roster, plan)
    all.uncovered += coverage.uncovered_lines(piece, roster, plan.parts)
      .map(line => Gap { piece: name, line })
    all.covers += seats.filter(seat => seat.is_cover(piece, roster, plan))
    all.waiting += seats.filter(seat => seat.is_waiting(piece, held[seat.student]))
    if not plan.is_best { all.is_best = false }
  }

  all
}

// The parts of those who are coming. A roster is in the order of its names.
fn taken_seats(piece: Name, roster: Roster, plan: Seating) -> List<Seat> {
  var seats = List<Seat>()
  for name, student in roster {
    if not student.is_absent and plan.parts.get(name) is some(part) {
      seats.push(Seat { piece, student: name, part })
    }
  }

  seats
}

fn Seat.is_cover(self, piece: Piece, roster: Roster, plan: Seating) -> Bool {
  familiar_part = plan.familiar_part(piece, @student, roster[@student])
  piece.parts[@part].is_alternate or (familiar_part is not none and familiar_part != @part)
}

fn Seat.is_waiting(self, piece: Piece, held: Held) -> Bool {
  held.lacks(@piece, Version { part: @part, sha256: piece.parts[@part].file.sha256 })
}
