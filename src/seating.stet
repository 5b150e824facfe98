// A seating says who plays which part of a piece. This file defines one, and what makes it right.
// seating/assigning.stet works one out, and seating/newcomers.stet then places its newcomers.
import ./limits
import ./line_sets { LineSet, lines_in }
import ./music { Name, Part, Piece, Roster, Student }
import ./repair
import ./search { Choice, Choices, Move }

part seating/assigning
part seating/newcomers
part seating/preferences
part seating/nudging
part seating/most_lines
part seating/balancing
part proofs/seating

// Each map goes from a student to a part, so nobody can have two.
pub data Seating {
  parts: Map<Name, Name> = Map(),
  familiar: Map<Name, Name> = Map(),
  is_best: Bool = true,  // False if the search was cut short, so that there may be a better one.
  pins: Map<Name, Name> = Map(),
}

pub fn can_play(student: Student, part: Part) -> Bool {
  student.instruments.get(part.instrument) is some(level) and part.difficulty <= level
}

// The familiar part that this seating goes by, so for a plan, the one that it was made with. It
// doesn't count while it's deleted, or is one that the student can't play.
pub fn Seating.familiar_part(self, piece: Piece, name: Name, student: Student) -> Name? {
  if_playable(piece, student, try @familiar.get(name))
}

// Nor does a pin, since rule 1 of NOTES.md comes first.
pub fn Seating.active_pin(self, piece: Piece, name: Name, student: Student) -> Name? {
  if_playable(piece, student, try @pins.get(name))
}

fn if_playable(piece: Piece, student: Student, part: Name) -> Name? {
  if can_play(student, try piece.parts.get(part)) { part } else { none }
}

// A piece's familiar parts as they are now. Reports and `covers` show these, even for an event
// whose plan was made with older ones.
pub data FamiliarToday { parts: Map<Name, Name> }

pub fn FamiliarToday.part_of(self, piece: Piece, name: Name, student: Student) -> Name? {
  if_playable(piece, student, try @parts.get(name))
}

// Whether a student who has `part` counts as moved.
pub fn is_off_familiar(familiar_part: Str?, part: Str?) -> Bool {
  familiar_part is not none and familiar_part != part
}

// Makes a downloaded part the student's familiar one, if they have none, it's still their part and
// it's no alternate, and returns whether it did. The best seating is then still the best, so nobody
// has to be reseated.
pub fn Seating.learn(edit self, piece: Piece, name: Name, student: Student, part: Name) -> Bool {
  claim identical(@parts, old @parts) and identical(@pins, old @pins) and @is_best == old @is_best
  claim if result { piece.parts.get(part)?.is_alternate == false }
  claim every other: Name {
    @familiar.get(other)
      == if result and other == name { some(part) } else { (old @familiar).get(other) }
  }

  claim every roster: Roster {
    if identical(roster.get(name), some(student)) and (old self).is_right_for(piece, roster) {
      @is_right_for(piece, roster)
    }
  }

  spec was = self
  if @parts.get(name) != part or @familiar_part(piece, name, student) is not none { return false }
  if piece.parts[part].is_alternate { return false }  // A stand-in has to be free to go back.
  @familiar[name] = part
  prove every roster: Roster {
    if identical(roster.get(name), some(student)) and was.is_right_for(piece, roster) {
      @is_right_for(piece, roster)
    }
  } by {
    learning_keeps_it_right(was, self, piece, roster, name)
  }

  true
}

pub spec fn is_suitable(piece: Piece, roster: Roster, name: Name, part_name: Name) -> Bool {
  roster.get(name) is some(student)
    and piece.parts.get(part_name) is some(part)
    and student.instruments.get(part.instrument) is some(level)
    and level >= part.difficulty
}

pub spec fn is_pinned(piece: Piece, roster: Roster, pins: Map<Name, Name>, name: Name) -> Bool {
  pins.get(name) is some(part) and is_suitable(piece, roster, name, part)
}

// The start of rule 2 of NOTES.md. Whoever is pinned to a part that they can play has it.
pub spec fn keeps_pins(
  piece: Piece,
  roster: Roster,
  pins: Map<Name, Name>,
  parts: Map<Name, Name>,
) -> Bool {
  every name, part in pins {
    if is_suitable(piece, roster, name, part) { parts.get(name) == part }
  }
}

// Whether someone who's here has a part that they can play, and that carries the line.
pub spec fn is_covered(piece: Piece, roster: Roster, parts: Map<Name, Name>, line: Name) -> Bool {
  any name, part in parts {
    is_suitable(piece, roster, name, part)
      and not roster[name].is_absent
      and piece.parts[part].lines.has(line)
  }
}

pub spec fn covered_count(piece: Piece, roster: Roster, parts: Map<Name, Name>) -> Int {
  piece.essential_lines.count(line => is_covered(piece, roster, parts, line))
}

pub spec fn is_moved(
  piece: Piece,
  roster: Roster,
  familiar: Map<Name, Name>,
  parts: Map<Name, Name>,
  name: Name,
) -> Bool {
  familiar.get(name) is some(part)
    and is_suitable(piece, roster, name, part)
    and parts.get(name) != part
}

spec fn moved_count(
  piece: Piece,
  roster: Roster,
  familiar: Map<Name, Name>,
  parts: Map<Name, Name>,
) -> Int {
  roster.entry_list().count(entry => is_moved(piece, roster, familiar, parts, entry.key))
}

// The seating covers more essential lines than the rival does, or as many with no more students off
// their familiar parts.
pub spec fn Seating.is_no_worse(
  self,
  piece: Piece,
  roster: Roster,
  rival: Map<Name, Name>,
) -> Bool {
  (covered, rival_covered) =
    (covered_count(piece, roster, @parts), covered_count(piece, roster, rival))
  covered > rival_covered
    or (covered == rival_covered
      and moved_count(piece, roster, @familiar, @parts)
        <= moved_count(piece, roster, @familiar, rival))
}

// Rules 1 and 2 of NOTES.md.
pub spec fn Seating.is_right_for(self, piece: Piece, roster: Roster) -> Bool {
  opaque

  // Every part that's handed out is for the student's instrument, and within their level.
  are_suitable = every name, part in @parts { is_suitable(piece, roster, name, part) }

  // Nobody is left without a part if there's one that they could play.
  are_all_seated = every name, _ in roster {
    every part, _ in piece.parts {
      if is_suitable(piece, roster, name, part) { @parts.has(name) }
    }
  }

  // Unless the search was cut short, no way to hand out the parts around the pins is better.
  is_unbeaten = if @is_best {
    every rival: Map<Name, Name> {
      if keeps_pins(piece, roster, @pins, rival) { @is_no_worse(piece, roster, rival) }
    }
  } else {
    true
  }

  // A student who has left has no familiar part for a namesake to inherit.
  has_no_leavers = every name, _ in @familiar { roster.has(name) }

  // Nor does a pin outlast its student or its part.
  has_no_loose_pins = every name, part in @pins { roster.has(name) and piece.parts.has(part) }

  are_suitable
    and are_all_seated
    and keeps_pins(piece, roster, @pins, @parts)
    and is_unbeaten
    and has_no_leavers
    and has_no_loose_pins
}

spec fn is_changed(earlier: Map<Name, Name>, parts: Map<Name, Name>, name: Name) -> Bool {
  parts.has(name) and parts.get(name) != earlier.get(name)
}

spec fn changed_count(roster: Roster, earlier: Map<Name, Name>, parts: Map<Name, Name>) -> Int {
  roster.entry_list().count(entry => is_changed(earlier, parts, entry.key))
}

// Everyone who has a part in the seating has one in `others` too, and can play it.
spec fn Seating.all_play_in(self, piece: Piece, roster: Roster, others: Map<Name, Name>) -> Bool {
  every name, _ in @parts {
    others.get(name) is some(part) and is_suitable(piece, roster, name, part)
  }
}

// Everyone who has a part has a familiar one or is pinned, so there's nobody to place.
spec fn Seating.has_no_newcomers(self, piece: Piece, roster: Roster) -> Bool {
  every name, _ in @parts {
    (@familiar.get(name) is some(part) and is_suitable(piece, roster, name, part))
      or is_pinned(piece, roster, @pins, name)
  }
}

spec fn Seating.is_matched_by(self, piece: Piece, roster: Roster, rival: Map<Name, Name>) -> Bool {
  @all_play_in(piece, roster, rival)
    and keeps_pins(piece, roster, @pins, rival)
    and covered_count(piece, roster, rival) >= covered_count(piece, roster, @parts)
    and moved_count(piece, roster, @familiar, rival)
      <= moved_count(piece, roster, @familiar, @parts)
}

// Rule 5 of NOTES.md. `earlier` has the part that each student had before.
pub spec fn Seating.changes_least(
  self,
  piece: Piece,
  roster: Roster,
  earlier: Map<Name, Name>,
) -> Bool {
  opaque

  if not (@is_best and @has_no_newcomers(piece, roster)) { return true }
  every rival: Map<Name, Name> {
    if @is_matched_by(piece, roster, rival) {
      changed_count(roster, earlier, @parts) <= changed_count(roster, earlier, rival)
    }
  }
}

pub spec fn Seating.lasting_pin(self, piece: Piece, name: Name, is_on_roster: Bool) -> Name? {
  part = try @pins.get(name)
  if is_on_roster and piece.parts.has(part) { part } else { none }
}
