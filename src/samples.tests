// Pieces and rosters for the tests that don't need a server, and a slow model of the best seating.
import random
import server/attachments { fake_file }
import ./music { Name, Part, Piece, Roster, Student }

pub fn new_part(
  instrument: Str,
  difficulty: Int,
  lines: [Str],
  is_alternate: Bool = false,
) -> Part {
  Part { instrument, difficulty, lines: names(lines), is_alternate, file: fake_file() }
}

pub fn new_piece(essential_lines: [Str], parts: [(Str, Part)], other_lines: [Str] = []) -> Piece {
  var piece = Piece {
    title: "Piece",
    essential_lines: names(essential_lines),
    other_lines: names(other_lines),
    parts: Map(),
  }

  for (name, part) in parts { piece.parts[name] = part }

  piece
}

// Each entry is a student, an instrument and a level.
pub fn new_roster(entries: [(Str, Str, Int)], absent: [Str] = []) -> Roster {
  var roster = Roster()
  for (name, instrument, level) in entries {
    new = Student { full_name: name, instruments: Map(), is_absent: absent.has(name) }
    var student = roster.get(name) else new
    var instruments: Map<Name, music.Level> = student.instruments
    instruments[instrument] = level
    roster[name] = Student { ..student, instruments }
  }

  roster
}

// Each pair is a student and a part.
pub fn seats(pairs: [(Str, Str)]) -> Map<Name, Name> {
  var map = Map<Name, Name>()
  for (student, part) in pairs { map[student] = part }

  map
}

fn names(words: [Str]) -> List<Name> { words.map(word => word) }

const all_instruments: [Str; 3] = ["flute", "horn", "tuba"]
const all_lines: [Str; 5] = ["a", "b", "c", "d", "e"]

pub fn random_piece(edit rng: random.Rng) -> Piece {
  essential_count = rng.below(6)
  var piece = new_piece(all_lines[..essential_count], [], other_lines: all_lines[essential_count..])
  for number in 0..rng.below(8) {
    carried = all_lines.filter(_ => rng.below(4) == 0)
    piece.parts["p{number}"] =
      new_part(all_instruments[rng.below(3)], 1 + rng.below(3), carried, rng.below(3) == 0)
  }

  piece
}

pub fn random_roster(edit rng: random.Rng) -> Roster {
  var entries = List<(Str, Str, Int)>()
  students: [Str; 5] = ["ann", "bo", "cy", "di", "ed"]
  for _ in 0..rng.below(9) {
    entries.push((students[rng.below(5)], all_instruments[rng.below(3)], 1 + rng.below(4)))
  }

  new_roster(entries, absent: students.filter(_ => rng.below(5) == 0))
}

// Four flutes with one regular part and four cues, so that many seatings are equally good.
pub fn random_section(edit rng: random.Rng) -> (Piece, Roster) {
  var piece = new_piece(all_lines, [("p0", new_part("flute", 1, ["a"]))])
  for number in 1..5 {
    piece.parts["p{number}"] = new_part("flute", 1 + rng.below(3), [all_lines[rng.below(3)]], true)
  }

  students: [Str; 4] = ["ann", "bo", "cy", "di"]
  entries: List<(Str, Str, Int)> = students.map(name => (name, "flute", 1 + rng.below(3)))
  (piece, new_roster(entries, absent: students.filter(_ => rng.below(5) == 0)))
}

// Up to six students at mixed levels, mostly on one instrument, so that they compete for its parts.
pub fn random_crowd(edit rng: random.Rng) -> (Piece, Roster) {
  (essential_count, has_cues, most_lines) = (rng.below(4), rng.below(2) == 0, 1 + rng.below(3))
  var piece = new_piece(all_lines[..essential_count], [], other_lines: all_lines[essential_count..])
  for number in 0..2 + rng.below(5) {
    carried = Set.of(List.filled_by(1 + rng.below(most_lines), _ => rng.below(5))).keys()
    piece.parts["p{number}"] = new_part(
      all_instruments[rng.below(4) / 3],
      1 + rng.below(3),
      carried.map(line => all_lines[line]),
      is_alternate: has_cues and rng.below(3) == 0,
    )
  }

  var entries = List<(Str, Str, Int)>()
  students: [Str; 6] = ["ann", "bo", "cy", "di", "ed", "fi"]
  for name in students[..2 + rng.below(5)] {
    for _ in 0..1 + rng.below(4) / 3 {
      entries.push((name, all_instruments[rng.below(4) / 3], 1 + rng.below(3)))
    }
  }

  (piece, new_roster(entries, absent: students.filter(_ => rng.below(5) == 0)))
}

// Six flutes for twenty lines that are scattered over their parts, which takes a long search.
pub fn tangled_band() -> (Piece, Roster) {
  var rng = random.new(1), lines = List.filled_by(20, number => "line-{number}")
  var piece = new_piece(lines.map(line => line[..]), []), roster = Roster()
  for number in 0..12 {
    rng.shuffle(edit lines)
    piece.parts["p{number}"] = new_part("flute", 1, lines[..3].map(line => line[..]))
  }

  for number in 0..6 {
    instruments: music.Levels = Map.of_pairs([("flute", 1)])
    roster["s{number}"] = Student { full_name: "Student", instruments, is_absent: false }
  }

  (piece, roster)
}

// Four players for each section.
pub fn random_sections(edit rng: random.Rng, section_count: Size) -> Roster {
  var roster = Roster()
  for number in 0..4 * section_count {
    instruments: music.Levels = Map.of_pairs([("{number % section_count}", 2 + rng.below(3))])
    roster["s{number}"] = Student { full_name: "Student", instruments, is_absent: false }
  }

  roster
}

// Two essential lines for each section, with a regular part for each, and cues all over the band.
pub fn hard_piece(edit rng: random.Rng, section_count: Size, cue_count: Size) -> Piece {
  lines = List.filled_by(2 * section_count, number => "line-{number}")
  var piece = new_piece(lines.map(line => line[..]), [])
  for number, line in lines {
    piece.parts[line] = new_part("{number % section_count}", 2, [line])
  }

  for number in 0..cue_count {
    first = rng.below(lines.size)
    carried = List.filled_by(1 + rng.below(2), at => lines[(first + at) % lines.size][..])
    piece.parts["cue-{number}"] =
      new_part("{rng.below(section_count)}", 2 + rng.below(3), carried, is_alternate: true)
  }

  piece
}

// Some of these parts don't exist, or can't be played by their students.
pub fn random_seats(edit rng: random.Rng, roster: Roster) -> Map<Name, Name> {
  Map.of(roster.keys(), name => (name, "p{rng.below(7)}"))
}

// A part for each student who can play any.
pub fn playable_seats(edit rng: random.Rng, piece: Piece, roster: Roster) -> Map<Name, Name> {
  var parts = Map<Name, Name>()
  for name, student in roster {
    playable = piece.parts.keys().filter(part => suits(piece, student, part))
    if rng.choice(playable) is some(part) { parts[name] = part }
  }

  parts
}

// Pins for about a third of the roster, some of which can't be played or don't exist.
pub fn random_pins(edit rng: random.Rng, piece: Piece, roster: Roster) -> Map<Name, Name> {
  var pins = random_seats(edit rng, roster).filter((_, _) => rng.below(6) == 0)
  for name, part in playable_seats(edit rng, piece, roster) {
    if rng.below(4) == 0 { pins[name] = part }
  }

  pins
}

// The model. It's written from the spec's words, and calls none of the program's functions.

pub fn suits(piece: Piece, student: Student, part_name: Name) -> Bool {
  part = piece.parts.get(part_name) else return false
  student.instruments.any(
    (instrument, level) => instrument == part.instrument and level >= part.difficulty
  )
}

// The pins that hold, which are those that their students can play.
pub fn held_pins(piece: Piece, roster: Roster, pins: Map<Name, Name>) -> Map<Name, Name> {
  pins.filter((name, part) => suits(piece, roster[name], part))
}

pub fn played_lines(piece: Piece, roster: Roster, parts: Map<Name, Name>) -> Set<Name> {
  var played = Set<Name>()
  for name, part in parts {
    if not roster[name].is_absent { played.extend(piece.parts[part].lines) }
  }

  played
}

pub fn missing_lines(piece: Piece, roster: Roster, parts: Map<Name, Name>) -> List<Name> {
  played = played_lines(piece, roster, parts)
  piece.essential_lines.filter(line => not played.has(line))
}

// The essential lines that are missing, and the students who are off their familiar parts.
pub fn harm(
  piece: Piece,
  roster: Roster,
  familiar: Map<Name, Name>,
  parts: Map<Name, Name>,
) -> (Int, Int) {
  disturbed =
    familiar.count((name, part) => suits(piece, roster[name], part) and parts.get(name) != part)
  (missing_lines(piece, roster, parts).size, disturbed)
}

// Tries every part, and no part, for each student from `next` on who has none in `parts`.
pub fn least_harm(
  piece: Piece,
  roster: Roster,
  familiar: Map<Name, Name>,
  parts: Map<Name, Name> = Map(),
  next: Size = 0,
) -> (Int, Int) {
  if next == roster.size { return harm(piece, roster, familiar, parts) }
  var least = least_harm(piece, roster, familiar, parts, next + 1)
  if parts.has(roster.key_at(next)) { return least }
  for part, _ in piece.parts {
    if not suits(piece, roster.value_at(next), part) { continue }
    var tried = copy parts
    tried[roster.key_at(next)] = part
    found = least_harm(piece, roster, familiar, tried, next + 1)
    if found < least { least = found }
  }

  least
}

pub fn alternate_count(piece: Piece, parts: Map<Name, Name>) -> Int {
  parts.count((_, part) => piece.parts[part].is_alternate)
}

// Every way to give each of the `movable` students a part that they can play.
pub fn reseatings(
  piece: Piece,
  roster: Roster,
  parts: Map<Name, Name>,
  movable: [Name],
) -> List<Map<Name, Name>> {
  var seatings: List<Map<Name, Name>> = [parts]
  for name in movable {
    playable = piece.parts.keys().filter(part => suits(piece, roster[name], part))
    seatings = seatings.flat_map(earlier => playable.map(part => {
      var tried = copy earlier
      tried[name] = part
      tried
    }))
  }

  seatings
}

// Every way to move the `movable` students that loses no line.
pub fn rearrangements(
  piece: Piece,
  roster: Roster,
  parts: Map<Name, Name>,
  movable: [Name],
) -> List<Map<Name, Name>> {
  played = played_lines(piece, roster, parts)
  reseatings(piece, roster, parts, movable)
    .filter(tried => played_lines(piece, roster, tried).has_all(played))
}

pub fn fewest_alternates(
  piece: Piece,
  roster: Roster,
  parts: Map<Name, Name>,
  movable: [Name],
) -> Int {
  rearrangements(piece, roster, parts, movable).map(tried => alternate_count(piece, tried)).min()
    else panic("the given parts lose no line")
}

// What newcomers are spread by, most important first, and lower is better: the essential lines
// that nobody plays, all such lines, the alternates, and the pairs who share a regular part.
pub fn spread(piece: Piece, roster: Roster, parts: Map<Name, Name>) -> (Int, Int, Int, Int) {
  played = played_lines(piece, roster, parts)
  regular = parts.values().filter(part => not piece.parts[part].is_alternate)
  (
    piece.essential_lines.count(line => not played.has(line)),
    (piece.essential_lines + piece.other_lines).count(line => not played.has(line)),
    alternate_count(piece, parts),
    regular.sum(part => regular.count(other => other == part) - 1) / 2,
  )
}

pub fn best_spread(
  piece: Piece,
  roster: Roster,
  parts: Map<Name, Name>,
  movable: [Name],
) -> (Int, Int, Int, Int) {
  reseatings(piece, roster, parts, movable).map(tried => spread(piece, roster, tried)).min()
    else panic("the given parts are among them")
}

// How many students get a different part from the one that they had.
pub fn change_count(earlier: Map<Name, Name>, parts: Map<Name, Name>) -> Int {
  parts.count((name, part) => earlier.get(name) != part)
}

// Tries every way to hand out the parts that leaves the `pinned` alone and does just as much harm.
pub fn fewest_changes(
  piece: Piece,
  roster: Roster,
  familiar: Map<Name, Name>,
  earlier: Map<Name, Name>,
  parts: Map<Name, Name>,
  pinned: Map<Name, Name> = Map(),
) -> Int {
  done = harm(piece, roster, familiar, parts)
  reseatings(piece, roster, parts, parts.keys().filter(name => not pinned.has(name)))
      .filter(tried => harm(piece, roster, familiar, tried) == done)
      .map(tried => change_count(earlier, tried))
      .min()
    else panic("the given parts are among them")
}
