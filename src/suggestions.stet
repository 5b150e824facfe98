// Works out which additional version of a part would fill an uncovered line.
import json { Json }
import ./coverage
import ./music { Level, Name, Piece, Roster }
import ./retries
import ./seating { covered_count, is_covered, is_pinned, is_suitable, keeps_pins, Seating }

part proofs/suggestions

// A student who could take a new version, if it's for this instrument and no harder than their
// level. It also has to carry `kept_lines`, which nobody else could take over from them. `moved` is
// how many students would then be off their familiar parts.
pub data StandIn {
  student: Name,
  instrument: Name,
  level: Level,
  kept_lines: List<Name>,
  moved: Int,
}

// A part to write. `student` is someone who could take it.
pub data Suggestion is Json {
  instrument: Name,
  max_difficulty: Level,
  lines: List<Name>,
  student: Name,
}

// `extended` is the piece with this version added, under a new name.
spec fn Suggestion.is_uploaded(self, piece: Piece, extended: Piece, name: Name) -> Bool {
  part = extended.parts.get(name) else return false
  part.instrument == @instrument
    and part.difficulty <= @max_difficulty
    and (every line in @lines { part.lines.has(line) })
    and not piece.parts.has(name)
    and extended.essential_lines == piece.essential_lines
    and every other: Name {
      other == name or identical(extended.parts.get(other), piece.parts.get(other))
    }
}

// Rule 4 of NOTES.md. Once the version is uploaded, every best seating with the same pins covers
// the line, and more lines in all than `seated` does.
pub spec fn Suggestion.fills(
  self,
  line: Name,
  piece: Piece,
  roster: Roster,
  seated: Seating,
) -> Bool {
  opaque

  every extended: Piece, name: Name, reseated: Seating {
    if @is_uploaded(piece, extended, name)
        and reseated.is_right_for(extended, roster)
        and reseated.is_best
        and reseated.pins == seated.pins {
      is_covered(extended, roster, reseated.parts, line)
        and covered_count(extended, roster, reseated.parts)
          > covered_count(piece, roster, seated.parts)
    }
  }
}

pub fn StandIn.suggestion(self, line: Name) -> Suggestion {
  claim every piece: Piece, roster: Roster, seated: Seating {
    if seated.is_right_for(piece, roster)
        and seated.is_best
        and @can_be_spared(piece, roster, seated)
        and piece.essential_lines.has(line)
        and not coverage.is_heard(piece, roster, seated.parts, line) {
      result.fills(line, piece, roster, seated)
    }
  } by {
    suggestion_fills(self, result, line, piece, roster, seated)
  }

  Suggestion {
    instrument: @instrument,
    max_difficulty: @level,
    lines: [line] + @kept_lines,
    student: @student,
  }
}

// Returns the best stand-in on each instrument, with the least trouble first. Any of them can fill
// any one uncovered line, and every line that's covered now stays covered. None is pinned.
pub fn stand_ins(piece: Piece, roster: Roster, seated: Seating, max_steps: Int) -> List<StandIn> {
  claim if seated.is_right_for(piece, roster) {
    every stand_in in result { stand_in.can_be_spared(piece, roster, seated) }
  }

  uncovered = coverage.uncovered_lines(piece, roster, seated.parts)
  if uncovered.is_empty() { return [] }

  covered = Piece {
    ..piece,
    essential_lines: piece.essential_lines.filter(line => not uncovered.has(line)),
  }

  needed = sole_players(covered, roster, seated)
  spec is_right = seated.is_right_for(piece, roster)
  var found = List<StandIn>()
  for name, student in roster {
    invariant if is_right {
      every stand_in in found { stand_in.can_be_spared(piece, roster, seated) }
    }

    if student.is_absent or seated.active_pin(piece, name, student) is not none { continue }

    Loss { lines: kept_lines, moved } = if needed.has(name) {
      loss_without(name, covered, roster, seated, max_steps / needed.size)
    } else {
      Loss { lines: [], moved: count_moved(name, piece, roster, seated) }
    }

    prove if is_right and not needed.has(name) {
      are_taken_over(covered, roster, seated.parts, name, [])
    } by {
      spare_player_keeps_nothing(covered, roster, seated.parts, name)
    }

    prove if is_right { is_spared(piece, roster, seated, name, kept_lines) } by {
      leaving_spares(piece, roster, seated, covered, name, kept_lines)
    }

    for instrument, level in student.instruments {
      invariant if is_right {
        every stand_in in found { stand_in.can_be_spared(piece, roster, seated) }
      }

      found.push(StandIn { student: name, instrument, level, kept_lines, moved })
    }
  }

  found.sort_by(stand_in => (stand_in.kept_lines.size, stand_in.moved, -stand_in.level))
  var seen = Set<Name>()
  found.retain(stand_in => seen.add(stand_in.instrument))
  found
}

// The students who are alone on an essential line.
fn sole_players(piece: Piece, roster: Roster, seated: Seating) -> Set<Name> {
  claim every line in piece.essential_lines {
    has_sole_player(piece, roster, seated.parts, line, result)
  }

  var sole = Set<Name>()
  for at, line in piece.essential_lines {
    invariant every done in piece.essential_lines[..at] {
      has_sole_player(piece, roster, seated.parts, done, sole)
    }

    players =
      seated.parts.filter((student, part) => coverage.plays(piece, roster, student, part, line))
    prove every name, part in players {
      seated.parts.get(name) == part and coverage.plays(piece, roster, name, part, line)
    }

    prove if coverage.is_heard(piece, roster, seated.parts, line) { players.size > 0 }
    prove if players.size > 1 {
      players.key_at(0) != players.key_at(1)
        and players.has(players.key_at(0))
        and players.has(players.key_at(1))
    }

    if players.size == 1 { sole.add(players.key_at(0)) }
  }

  sole
}

// What it costs for a student to leave their part: the essential lines that nobody else can take
// over, and how many students are then off their familiar parts.
data Loss { lines: List<Name>, moved: Int }

// Works out a seating as if one student were absent, and saves nothing.
fn loss_without(name: Name, piece: Piece, roster: Roster, seated: Seating, max_steps: Int) -> Loss {
  claim can_leave(piece, roster, seated.pins, name, result.lines)

  var others = copy roster
  others[name].is_absent = true
  reseated = retries.assign_with_repair(piece, others, seated, max_steps)
  lost = coverage.uncovered_lines(piece, others, reseated.parts)
  prove every other, part in reseated.parts { is_suitable(piece, roster, other, part) }
  prove keeps_pins(piece, roster, seated.pins, reseated.parts)
  prove are_taken_over(piece, roster, reseated.parts, name, lost)
  Loss { lines: lost, moved: count_moved(name, piece, roster, reseated) }
}

// How many students are off their familiar parts, once `stand_in` has left theirs. In an event this
// goes by the plan's familiar parts, as the seatings that it compares do.
fn count_moved(stand_in: Name, piece: Piece, roster: Roster, seated: Seating) -> Int {
  roster.count((name, student) => {
    part: Str? = if name == stand_in { none } else { seated.parts.get(name) }
    seating.is_off_familiar(seated.familiar_part(piece, name, student), part)
  })
}
