// Why a suggested version fills its line. With the stand-in on it, a seating covers that line and
// all that were covered before. So a best seating covers more lines than the old one, which it
// can't do without someone playing the new version.
part of suggestions

spec fn is_covered_without(
  piece: Piece,
  roster: Roster,
  parts: Map<Name, Name>,
  student: Name,
  line: Name,
) -> Bool {
  any name, part in parts {
    name != student
      and is_suitable(piece, roster, name, part)
      and not roster[name].is_absent
      and piece.parts[part].lines.has(line)
  }
}

// With these parts, the other students cover every essential line but those that this one keeps.
spec fn are_taken_over(
  piece: Piece,
  roster: Roster,
  parts: Map<Name, Name>,
  student: Name,
  kept: [Name],
) -> Bool {
  every line in piece.essential_lines {
    kept.has(line) or is_covered_without(piece, roster, parts, student, line)
  }
}

spec fn can_leave(
  piece: Piece,
  roster: Roster,
  pins: Map<Name, Name>,
  student: Name,
  kept: [Name],
) -> Bool {
  any parts: Map<Name, Name> {
    keeps_pins(piece, roster, pins, parts) and are_taken_over(piece, roster, parts, student, kept)
  }
}

// `covered` is the piece without its uncovered lines.
spec fn is_covered_part(
  piece: Piece,
  roster: Roster,
  parts: Map<Name, Name>,
  covered: Piece,
) -> Bool {
  identical(covered.parts, piece.parts)
    and (every line in covered.essential_lines { coverage.is_heard(piece, roster, parts, line) })
    and every line in piece.essential_lines {
      covered.essential_lines.has(line) or not coverage.is_heard(piece, roster, parts, line)
    }
}

// The others can keep their pins and cover all that's covered, apart from the lines that this
// student keeps.
spec fn is_spared(
  piece: Piece,
  roster: Roster,
  seated: Seating,
  student: Name,
  kept: [Name],
) -> Bool {
  opaque

  any others: Map<Name, Name> {
    keeps_pins(piece, roster, seated.pins, others) and every line in piece.essential_lines {
      if is_covered(piece, roster, seated.parts, line) {
        kept.has(line) or is_covered_without(piece, roster, others, student, line)
      }
    }
  }
}

pub spec fn StandIn.can_be_spared(self, piece: Piece, roster: Roster, seated: Seating) -> Bool {
  roster.get(@student) is some(student)
    and not student.is_absent
    and student.instruments.get(@instrument) == @level
    and not is_pinned(piece, roster, seated.pins, @student)
    and is_spared(piece, roster, seated, @student, @kept_lines)
}

// If the line is heard, then it's from one of `sole` or from two students.
spec fn has_sole_player(
  piece: Piece,
  roster: Roster,
  parts: Map<Name, Name>,
  line: Name,
  sole: Set<Name>,
) -> Bool {
  not coverage.is_heard(piece, roster, parts, line) or any name, part in parts {
    coverage.plays(piece, roster, name, part, line)
      and (sole.has(name) or any other, other_part in parts {
        other != name and coverage.plays(piece, roster, other, other_part, line)
      })
  }
}

proof fn spare_player_keeps_nothing(
  piece: Piece,
  roster: Roster,
  parts: Map<Name, Name>,
  student: Name,
) {
  require every name, part in parts { is_suitable(piece, roster, name, part) }
  require every line in piece.essential_lines {
    any name, part in parts {
      name != student and coverage.plays(piece, roster, name, part, line)
    }
  }

  claim are_taken_over(piece, roster, parts, student, [])
}

proof fn leaving_spares(
  piece: Piece,
  roster: Roster,
  seated: Seating,
  covered: Piece,
  student: Name,
  kept: [Name],
) {
  require is_covered_part(piece, roster, seated.parts, covered),
    can_leave(covered, roster, seated.pins, student, kept)
  claim is_spared(piece, roster, seated, student, kept)
}

proof fn one_more_is_counted(
  lines: [Name],
  line: Name,
  before: fn(Name) -> Bool,
  after: fn(Name) -> Bool,
) {
  require lines.has(line), not before(line), after(line)
  require every each in lines {
    if before(each) { after(each) }
  }

  claim lines.count(after) > lines.count(before)
}

// Puts one student on a part, and leaves the others' as they are. Only proofs call this, but a spec
// function can't build a Map.
fn with_seat(roster: Roster, parts: Map<Name, Name>, student: Name, part: Name) -> Map<Name, Name> {
  claim never panics
  claim if roster.has(student) { result.get(student) == part }
  claim every name, other_part in parts {
    if roster.has(name) and name != student { result.get(name) == other_part }
  }

  var seats = Map<Name, Name>()
  for at in 0..roster.size {
    invariant every done in 0..at {
      seats.get(roster.key_at(done))
        == if roster.key_at(done) == student {
          part
        } else {
          parts.get(roster.key_at(done)) else part
        }
    }

    name = roster.key_at(at)
    seats[name] = if name == student { part } else { parts.get(name) else part }
  }

  seats
}

// No pin names the new version, so the same students are pinned before and after it's uploaded.
proof fn upload_keeps_pins(
  suggestion: Suggestion,
  piece: Piece,
  roster: Roster,
  seated: Seating,
  extended: Piece,
  name: Name,
  reseated: Seating,
  parts: Map<Name, Name>,
) {
  require suggestion.is_uploaded(piece, extended, name)
  require seated.is_right_for(piece, roster), reseated.pins == seated.pins
  claim every student: Name {
    is_pinned(extended, roster, reseated.pins, student)
      == is_pinned(piece, roster, seated.pins, student)
  }

  claim keeps_pins(extended, roster, reseated.pins, parts)
    == keeps_pins(piece, roster, seated.pins, parts)

  prove every student: Name { reseated.pins.get(student) == seated.pins.get(student) }
}

proof fn stand_in_covers_more(
  stand_in: StandIn,
  suggestion: Suggestion,
  line: Name,
  piece: Piece,
  roster: Roster,
  seated: Seating,
  extended: Piece,
  name: Name,
  others: Map<Name, Name>,
  reseated: Seating,
) {
  require stand_in.is_given_by(suggestion, line), stand_in.can_be_spared(piece, roster, seated)
  require suggestion.is_uploaded(piece, extended, name),
    reseated.is_right_for(extended, roster),
    reseated.is_best
  require seated.is_right_for(piece, roster),
    reseated.pins == seated.pins,
    keeps_pins(piece, roster, seated.pins, others)
  require piece.essential_lines.has(line), not is_covered(piece, roster, seated.parts, line)
  require every each in piece.essential_lines {
    if is_covered(piece, roster, seated.parts, each) {
      stand_in.kept_lines.has(each)
        or is_covered_without(piece, roster, others, stand_in.student, each)
    }
  }

  claim covered_count(extended, roster, reseated.parts) > covered_count(piece, roster, seated.parts)

  rival = with_seat(roster, others, stand_in.student, name)

  prove every each in suggestion.lines { is_covered(extended, roster, rival, each) }
  prove every each in piece.essential_lines {
    if is_covered_without(piece, roster, others, stand_in.student, each) {
      is_covered(extended, roster, rival, each)
    }
  }

  one_more_is_counted(
    piece.essential_lines,
    line,
    each => is_covered(piece, roster, seated.parts, each),
    each => is_covered(extended, roster, rival, each),
  )
  upload_keeps_pins(suggestion, piece, roster, seated, extended, name, reseated, others)

  // Only the stand-in has left the others' parts, and they aren't pinned.
  prove not is_pinned(extended, roster, reseated.pins, stand_in.student)
  prove keeps_pins(extended, roster, reseated.pins, rival)
  prove reseated.is_no_worse(extended, roster, rival)
}

spec fn StandIn.is_given_by(self, suggestion: Suggestion, line: Name) -> Bool {
  suggestion.instrument == @instrument
    and suggestion.max_difficulty <= @level
    and suggestion.lines.has(line)
    and every kept in @kept_lines { suggestion.lines.has(kept) }
}

proof fn new_version_is_played(
  suggestion: Suggestion,
  line: Name,
  piece: Piece,
  roster: Roster,
  seated: Seating,
  extended: Piece,
  name: Name,
  parts: Map<Name, Name>,
) {
  require suggestion.is_uploaded(piece, extended, name), suggestion.lines.has(line)
  require seated.is_right_for(piece, roster),
    seated.is_best,
    keeps_pins(piece, roster, seated.pins, parts)
  require covered_count(extended, roster, parts) > covered_count(piece, roster, seated.parts)
  claim is_covered(extended, roster, parts, line)

  if is_covered(extended, roster, parts, line) { return }

  // Nobody who's here plays the new version, so these parts would have beaten the old seating.
  prove covered_count(extended, roster, parts) <= covered_count(piece, roster, parts)
}

proof fn suggestion_fills(
  stand_in: StandIn,
  suggestion: Suggestion,
  line: Name,
  piece: Piece,
  roster: Roster,
  seated: Seating,
) {
  require stand_in.is_given_by(suggestion, line), stand_in.can_be_spared(piece, roster, seated)
  require seated.is_right_for(piece, roster), seated.is_best
  require piece.essential_lines.has(line), not coverage.is_heard(piece, roster, seated.parts, line)
  claim suggestion.fills(line, piece, roster, seated)

  prove every extended: Piece, name: Name, reseated: Seating {
    if suggestion.is_uploaded(piece, extended, name)
        and reseated.is_right_for(extended, roster)
        and reseated.is_best
        and reseated.pins == seated.pins {
      is_covered(extended, roster, reseated.parts, line)
        and covered_count(extended, roster, reseated.parts)
          > covered_count(piece, roster, seated.parts)
    }
  } by {
    prove every others: Map<Name, Name> {
      if keeps_pins(piece, roster, seated.pins, others) and every each in piece.essential_lines {
        if is_covered(piece, roster, seated.parts, each) {
          stand_in.kept_lines.has(each)
            or is_covered_without(piece, roster, others, stand_in.student, each)
        }
      } {
        covered_count(extended, roster, reseated.parts) > covered_count(piece, roster, seated.parts)
      }
    } by {
      stand_in_covers_more(
        stand_in, suggestion, line, piece, roster, seated, extended, name, others, reseated,
      )
    }

    upload_keeps_pins(suggestion, piece, roster, seated, extended, name, reseated, reseated.parts)
    new_version_is_played(suggestion, line, piece, roster, seated, extended, name, reseated.parts)
  }
}
