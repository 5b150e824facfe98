// Shows the arranger who plays what in a piece, and what would fill each uncovered line.
import error
import json { Json }
import server/http { Request, SignedIn }
import server/verbs { Verbs }
import ./access
import ./coverage
import ./music { Name, Piece, Roster, Student }
import ./retries { steps_per_report }
import ./seating { FamiliarToday, Seating }
import ./state { database, State }
import ./suggestions { Suggestion }

pub fn add_routes(edit router: http.Router<Text>) {
  router.read("GET /bands/:band/pieces/:piece/assignments", show)
  router.read("GET /bands/:band/events/:event/pieces/:piece/assignments", show_plan)
}

const max_suggestions = 20

// `part` is null if the student can't play any. `pinned_part` shows a pin even while it's ignored.
pub data Assignment {
  student: Name,
  is_absent: Bool,
  part: Name?,
  familiar_part: Name?,
  is_moved: Bool,
  is_pinned: Bool,
  pinned_part: Name?,
}

pub Assignment is Json { writes_null = true }

pub data Uncovered is Json { line: Name, suggestions: List<Suggestion> }
pub data Report is Json { assignments: List<Assignment>, uncovered: List<Uncovered>, is_best: Bool }

// Whatever the report is for, `familiar` has to be today's.
spec fn Report.goes_by(
  self,
  piece: Piece,
  roster: Roster,
  parts: Map<Name, Name>,
  familiar: Map<Name, Name>,
) -> Bool {
  every assignment in @assignments {
    name = assignment.student
    counts = familiar.get(name) is some(part) and seating.is_suitable(piece, roster, name, part)
    assignment.familiar_part == (if counts { familiar.get(name) } else { none })
      and assignment.is_moved == seating.is_moved(piece, roster, familiar, parts, name)
  }
}

// The report has the seating as it's saved, with its warning, and keeps rules 3 and 4 of NOTES.md.
spec fn Report.shows(self, piece: Piece, roster: Roster, seated: Seating) -> Bool {
  lists_everyone = @assignments.size == roster.size and every at, assignment in @assignments {
    assignment.student == roster.key_at(at)
      and assignment.is_absent == roster.value_at(at).is_absent
      and assignment.part == seated.parts.get(assignment.student)
      and assignment.is_pinned == seating.is_pinned(piece, roster, seated.pins, assignment.student)
      and assignment.pinned_part == seated.pins.get(assignment.student)
  }

  has_every_gap = every line in piece.essential_lines {
    coverage.is_heard(piece, roster, seated.parts, line)
      or any gap in @uncovered { gap.line == line }
  }

  has_no_others = every gap in @uncovered {
    piece.essential_lines.has(gap.line)
      and not coverage.is_heard(piece, roster, seated.parts, gap.line)
  }

  has_true_suggestions = not (seated.is_best and seated.is_right_for(piece, roster))
    or every gap in @uncovered {
      every suggestion in gap.suggestions { suggestion.fills(gap.line, piece, roster, seated) }
    }

  lists_everyone
    and has_every_gap
    and has_no_others
    and has_true_suggestions
    and @is_best == seated.is_best
}

fn show(caller: SignedIn<Text>, request: Request, band: Str, piece: Name) -> Report {
  claim if succeeds {
    any report_for(_, account, asked_band, asked_piece) returned report {
      account == caller.id and asked_band == band and asked_piece == piece and report == result
    }
  }

  database.read(request, state => report_for(state, caller.id, band, piece))
}

pub fn report_for(state: State, account: Str, band: Str, name: Name) -> Report {
  claim succeeds
    == (state.roles.row((account, band)) is some(:arranger)
      and state.pieces.row((band, name)) is not none)
  claim if succeeds {
    state.saved_piece(band, name) is some(piece) and any roster: Roster {
      today = state.saved_seating(band, name)
      state.has_roster(band, roster)
        and result.shows(piece, roster, today)
        and result.goes_by(piece, roster, today.parts, today.familiar)
        and (today.is_right_for(piece, roster) or not state.is_valid())
    }
  }

  arranger = access.arranger(state, account, band)
  piece = error.found(arranger.piece(state, name))
  (roster, seated) = (arranger.roster(state), arranger.seating(state, name))
  prove every saved: Roster {
    if state.has_roster(band, saved) and seated.is_right_for(piece, saved) {
      seated.is_right_for(piece, roster)
    }
  } by {
    seating.roster_order_is_ignored(seated, piece, saved, roster)
  }

  report(piece, roster, seated, arranger.familiar_today(state, name))
}

fn show_plan(
  caller: SignedIn<Text>,
  request: Request,
  band: Str,
  event: Name,
  piece: Name,
) -> Report {
  claim if succeeds {
    any plan_report_for(_, account, asked_band, asked_event, asked_piece) returned report {
      account == caller.id
        and asked_band == band
        and asked_event == event
        and asked_piece == piece
        and report == result
    }
  }

  database.read(request, state => plan_report_for(state, caller.id, band, event, piece))
}

fn plan_report_for(state: State, account: Str, band: Str, event_name: Name, name: Name) -> Report {
  claim succeeds
    == (state.roles.row((account, band)) is some(:arranger) and state.lists(band, event_name, name))
  claim if succeeds {
    state.saved_event(band, event_name) is some(event)
      and state.saved_piece(band, name) is some(piece)
      and state.saved_plan(band, event_name, name) is some(plan)
      and any roster: Roster {
        state.has_attendance(band, event.absent, roster)
          and result.shows(piece, roster, plan)
          and result.goes_by(piece, roster, plan.parts, state.saved_seating(band, name).familiar)
          and (plan.is_right_for(piece, roster) or not state.has_valid_plans())
      }
  }

  arranger = access.arranger(state, account, band)
  event = error.found(arranger.event(state, event_name))
  if not event.pieces.has(name) { fail error.not_found() }

  piece = arranger.piece(state, name) else panic("an event's pieces are saved")
  plan = arranger.plan(state, event_name, name) else panic("an event's pieces are planned")
  roster = event.attendance(arranger.roster(state))
  prove state.has_attendance(band, event.absent, roster)
  prove every saved: Roster {
    if state.has_attendance(band, event.absent, saved) and plan.is_right_for(piece, saved) {
      plan.is_right_for(piece, roster)
    }
  } by {
    seating.roster_order_is_ignored(plan, piece, saved, roster)
  }

  report(piece, roster, plan, arranger.familiar_today(state, name))
}

// `seated` is today's seating or an event's plan.
fn report(piece: Piece, roster: Roster, seated: Seating, familiar: FamiliarToday) -> Report {
  claim result.shows(piece, roster, seated)
  claim result.goes_by(piece, roster, seated.parts, familiar.parts)

  assignments = roster.map((name, student) => assignment(piece, seated, familiar, name, student))
  stand_ins = suggestions.stand_ins(piece, roster, seated, steps_per_report)
  uncovered = coverage.uncovered_lines(piece, roster, seated.parts).map(line => {
    Uncovered {
      line,
      suggestions: stand_ins.first_items(max_suggestions)
        .map(stand_in => stand_in.suggestion(line)),
    }
  })

  Report { assignments, uncovered, is_best: seated.is_best }
}

fn assignment(
  piece: Piece,
  seated: Seating,
  familiar: FamiliarToday,
  name: Name,
  student: Student,
) -> Assignment {
  part: Name? = seated.parts.get(name)
  familiar_part = familiar.part_of(piece, name, student)
  is_moved = seating.is_off_familiar(familiar_part, part)
  is_pinned = seated.active_pin(piece, name, student) is not none
  Assignment {
    student: name,
    is_absent: student.is_absent,
    part,
    familiar_part,
    is_moved,
    is_pinned,
    pinned_part: seated.pins.get(name),
  }
}
