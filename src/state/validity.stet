// What every change has to keep true of the saved seatings and plans. Nothing tests this as the
// server runs. `State.rules` has each route prove it, with the lemmas in proofs/state.stet.
part of state

// Today's seatings

// A piece's seating is right for the piece and the roster as they are now. A piece that has been
// deleted has none.
pub spec fn State.is_seated(self, band: Str, name: Str) -> Bool {
  piece = @saved_piece(band, name) else return @seatings.row((band, name)) is none
  any roster: Roster {
    @has_roster(band, roster) and @saved_seating(band, name).is_right_for(piece, roster)
  }
}

pub spec fn State.is_valid(self) -> Bool {
  every band: Text {
    every piece: Text { @is_seated(band, piece) }
  }
}

// The state is valid, except that one band's pieces may be seated for another roster.
pub spec fn State.is_valid_but_for_roster(self, changed_band: Str) -> Bool {
  every band: Text, piece: Text {
    (band == changed_band and @pieces.row((band, piece)) is not none) or @is_seated(band, piece)
  }
}

// Rule 5 of NOTES.md, for today. The piece is gone, or its parts are as they were, or else as few
// of them have changed as could.
pub spec fn State.changes_least(self, before: State, band: Str, name: Str) -> Bool {
  piece = @saved_piece(band, name) else return true
  (seated, earlier) = (@saved_seating(band, name), before.saved_seating(band, name).parts)
  identical(seated.parts, earlier) or any roster: Roster {
    @has_roster(band, roster) and seated.changes_least(piece, roster, earlier)
  }
}

pub spec fn State.has_fewest_changes(self, before: State) -> Bool {
  every band: Text, piece: Text { @changes_least(before, band, piece) }
}

// Events' plans

// The plan is right for the piece, its pins, the roster and the event's absences as they are now.
pub spec fn State.is_plan_for(self, band: Str, event: Name, name: Name, plan: Seating) -> Bool {
  @saved_event(band, event) is some(saved)
    and @saved_piece(band, name) is some(piece)
    and @has_pins(band, name, plan.pins)
    and any roster: Roster {
      @has_attendance(band, saved.absent, roster) and plan.is_right_for(piece, roster)
    }
}

// Rule 7 of NOTES.md. Each of an event's pieces has a plan that's right, and no other piece has
// one.
pub spec fn State.is_planned(self, band: Str, event: Name, piece: Name) -> Bool {
  if not @lists(band, event, piece) { return @plans.row((band, event, piece)) is none }
  @saved_plan(band, event, piece) is some(plan) and @is_plan_for(band, event, piece, plan)
}

pub spec fn State.has_valid_plans(self) -> Bool {
  every band: Text, event: Name, piece: Name { @is_planned(band, event, piece) }
}

// The plans are valid, except that one band's may be for another roster.
pub spec fn State.has_valid_plans_but_for_roster(self, changed_band: Str) -> Bool {
  every band: Text, event: Name, piece: Name {
    (band == changed_band and @lists(band, event, piece)) or @is_planned(band, event, piece)
  }
}
