// Works out which additional version of a part would fill an uncovered line.
import ./coverage
import ./music { Level, Name, Piece, Roster }
import ./seating { Seating }

// A student who could take a new version, if it's for this instrument and no harder than their
// level. It also has to carry `kept_lines`, which nobody else could take over from them. `moved` is
// how many students would then be off their familiar parts.
pub data StandIn {
  student: Name,
  instrument: Name,
  level: Level,
  kept_lines: List<Name>,
  moved: Int,
}

// Returns the best stand-in on each instrument, with the least trouble first. Any of them can fill
// any one uncovered line, and every line that's covered now stays covered.
pub fn stand_ins(piece: Piece, roster: Roster, seated: Seating, max_steps: Int) -> List<StandIn> {
  uncovered = coverage.uncovered_lines(piece, roster, seated.parts)
  if uncovered.is_empty() { return [] }

  covered = Piece {
    ..piece,
    essential_lines: piece.essential_lines.filter(line => not uncovered.has(line)),
  }

  needed = sole_players(covered, roster, seated)
  var found = List<StandIn>()
  for name, student in roster {
    if student.is_absent { continue }

    (kept_lines, moved) = if needed.has(name) {
      without(name, covered, roster, seated, max_steps / needed.size)
    } else {
      (List<Name>(), count_moved(name, piece, roster, seated))
    }

    for instrument, level in student.instruments {
      found.push(StandIn { student: name, instrument, level, kept_lines, moved })
    }
  }

  found.sort_by(stand_in => (stand_in.kept_lines.size, stand_in.moved, -stand_in.level))
  var seen = Set<Name>()
  found.retain(stand_in => seen.add(stand_in.instrument))
  found
}

// The students who are alone on an essential line.
fn sole_players(piece: Piece, roster: Roster, seated: Seating) -> Set<Name> {
  var sole = Set<Name>()
  for line in piece.essential_lines {
    players =
      seated.parts.filter((student, part) => coverage.plays(piece, roster, student, part, line))
    if players.size == 1 { sole.add(players.key_at(0)) }
  }

  sole
}

// Reseats everyone as if one student were absent. Returns the lines that are lost, and how many
// students are moved.
fn without(
  name: Name,
  piece: Piece,
  roster: Roster,
  seated: Seating,
  max_steps: Int,
) -> (List<Name>, Int) {
  var others = copy roster
  others[name].is_absent = true
  reseated = seating.assign(piece, others, seated, max_steps)
  (
    coverage.uncovered_lines(piece, others, reseated.parts),
    count_moved(name, piece, roster, reseated),
  )
}

// How many students are off their familiar parts, once `stand_in` has left theirs.
fn count_moved(stand_in: Name, piece: Piece, roster: Roster, seated: Seating) -> Int {
  roster.count((name, student) => {
    seated.familiar_part(piece, name, student) is some(part)
      and (name == stand_in or seated.parts.get(name) != part)
  })
}
