// Which essential lines a seating leaves out.
import ./music { Name, Piece, Roster }

// `parts` goes from a student to their part.
pub fn uncovered_lines(piece: Piece, roster: Roster, parts: Map<Name, Name>) -> List<Name> {
  claim every line in piece.essential_lines {
    result.has(line) or is_heard(piece, roster, parts, line)
  }

  claim every line in result {
    piece.essential_lines.has(line) and not is_heard(piece, roster, parts, line)
  }

  piece.essential_lines.filter(line => {
    not parts.any((student, part) => plays(piece, roster, student, part, line))
  })
}

// Whether the line is heard if this student is on this part.
pub fn plays(piece: Piece, roster: Roster, student: Name, part: Name, line: Name) -> Bool {
  roster.get(student)?.is_absent == false
    and piece.parts.get(part) is some(found)
    and found.lines.has(line)
}

pub spec fn is_heard(piece: Piece, roster: Roster, parts: Map<Name, Name>, line: Name) -> Bool {
  any name, part in parts {
    roster.has(name)
      and not roster[name].is_absent
      and piece.parts.has(part)
      and piece.parts[part].lines.has(line)
  }
}
