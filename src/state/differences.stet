// How a state may differ from an earlier one. A function that edits rows claims one of these, so
// that its callers know what it leaves alone.
part of state

// `differs_only_in_…` names the one table that may have changed, in any way.

pub spec fn State.differs_only_in_students(self, before: State) -> Bool {
  identical(self, State { ..before, students: @students })
}

pub spec fn State.differs_only_in_seatings(self, before: State) -> Bool {
  identical(self, State { ..before, seatings: @seatings })
}

pub spec fn State.differs_only_in_plans(self, before: State) -> Bool {
  identical(self, State { ..before, plans: @plans })
}

pub spec fn State.differs_only_in_downloads(self, before: State) -> Bool {
  identical(self, State { ..before, downloads: @downloads })
}

pub spec fn State.differs_only_in_receipts(self, before: State) -> Bool {
  identical(self, State { ..before, receipts: @receipts })
}

// `differs_only_by_…` names a kind of change to one band.

// Nothing has changed but one band's events, their plans and their receipts.
pub spec fn State.differs_only_by_calendar(self, before: State, changed_band: Str) -> Bool {
  identical(self, State { ..before, events: @events, plans: @plans, receipts: @receipts })
    and (every band: Text, event: Text {
      is_kept_or_own(
        @events.row((band, event)),
        before.events.row((band, event)),
        band,
        changed_band,
      )
    })
    and every band: Text, event: Text, name: Text {
      key = (band, event, name)
      is_kept_or_own(@plans.row(key), before.plans.row(key), band, changed_band)
        and is_kept_or_own(@receipts.row(key), before.receipts.row(key), band, changed_band)
    }
}

// Rule 11 of NOTES.md. Nothing has changed but this event, its plans and its receipts.
pub spec fn State.differs_only_by_one_event(self, before: State, band: Str, event: Str) -> Bool {
  @differs_only_by_calendar(before, band)
    and every other: Text { other == event or @has_same_event(before, band, other) }
}

// Nothing has changed but one band's students, and what follows from them.
pub spec fn State.differs_only_by_roster(self, before: State, changed_band: Str) -> Bool {
  State { ..self, students: before.students, seatings: before.seatings }.differs_only_by_calendar(
    before, changed_band,
  )
    and every band: Text, name: Text {
      key = (band, name)
      is_kept_or_own(@students.row(key), before.students.row(key), band, changed_band)
        and is_kept_or_own(@seatings.row(key), before.seatings.row(key), band, changed_band)
    }
}

// Nothing has changed but one band's seatings and plans.
pub spec fn State.differs_only_by_assignments(self, before: State, changed_band: Str) -> Bool {
  identical(self, State { ..before, seatings: @seatings, plans: @plans })
    and @differs_only_by_roster(before, changed_band)
}

// No seating has changed, except that this student may have learned a regular part.
pub spec fn State.seatings_differ_only_by_learning(
  self,
  before: State,
  changed_band: Str,
  student: Str,
) -> Bool {
  every band: Text, piece: Text {
    (now, was) = (@seatings.row((band, piece)), before.seatings.row((band, piece)))
    identical(now, was)
      or (band == changed_band
        and has_same_seats(was, now, private_rows.read_as(band))
        and before.only_learns(private_rows.read_as(band), piece, student, was, now))
  }
}

// Nothing has changed, except that one band may have lost roles, codes, downloads and receipts.
pub spec fn State.differs_only_by_lost_access(self, before: State, changed_band: Str) -> Bool {
  identical(self, State {
    ..before,
    roles: @roles,
    invitations: @invitations,
    downloads: @downloads,
    receipts: @receipts,
  })
    and (every band: Text, name: Text {
      may_lose = band == changed_band
      is_kept_or_lost(@roles.row((name, band)), before.roles.row((name, band)), may_lose)
        and is_kept_or_lost(
          @invitations.row((band, name)),
          before.invitations.row((band, name)),
          may_lose,
        )
        and is_kept_or_lost(
          @downloads.row((band, name)),
          before.downloads.row((band, name)),
          may_lose,
        )
    })
    and every band: Text, event: Text, name: Text {
      key = (band, event, name)
      is_kept_or_lost(@receipts.row(key), before.receipts.row(key), band == changed_band)
    }
}

spec fn is_kept_or_lost<T: Exact>(now: T?, was: T?, may_lose: Bool) -> Bool {
  identical(now, was) or (may_lose and now is none)
}

// A row that's filed under `band` is as it was, or else it's the changed band's own.
pub spec fn is_kept_or_own<T: Copy + Owned>(
  now: Private<T>?,
  was: Private<T>?,
  band: Str,
  changed_band: Str,
) -> Bool {
  identical(now, was) or (band == changed_band and is_owned_by(now, band))
}

// `has_same_…` names something that hasn't changed, whatever else has.

// The roster is as it was, but for who is away today.
pub spec fn State.has_same_players(self, before: State, band: Str) -> Bool {
  every name: Name {
    identical(
      music.marked(@saved_student(band, name), false),
      music.marked(before.saved_student(band, name), false),
    )
  }
}

pub spec fn State.has_same_pins(self, before: State, band: Str, piece: Str) -> Bool {
  every student: Name {
    @saved_pin(band, piece, student) == before.saved_pin(band, piece, student)
  }
}

// The event, its plans and its receipts are as they were.
pub spec fn State.has_same_event(self, before: State, band: Str, event: Str) -> Bool {
  identical(@events.row((band, event)), before.events.row((band, event))) and every name: Text {
    key = (band, event, name)
    identical(@plans.row(key), before.plans.row(key))
      and identical(@receipts.row(key), before.receipts.row(key))
  }
}
