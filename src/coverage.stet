// Which essential lines a seating leaves out.
import ./music { Name, Piece, Roster }

// `parts` goes from a student to their part.
pub fn uncovered_lines(piece: Piece, roster: Roster, parts: Map<Name, Name>) -> List<Name> {
  piece.essential_lines.filter(line => {
    not parts.any((student, part) => is_here(roster, student) and carries(piece, part, line))
  })
}

fn is_here(roster: Roster, name: Name) -> Bool {
  roster.get(name) is some(student) and not student.is_absent
}

fn carries(piece: Piece, name: Name, line: Name) -> Bool {
  piece.parts.get(name) is some(part) and part.lines.has(line)
}
