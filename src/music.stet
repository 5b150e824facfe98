// The things that a band is made of.
import error
import time
import server/attachments

// What people call a band, a piece, a student or an event.
pub type Title = Text where 1 <= it.size <= 200

// What identifies a student, an instrument, a piece, a part, a line or an event. There's one
// spelling of each, so "Tuba" is refused instead of silently failing to match "tuba". It's safe in
// a URL or as a file's name.
pub type Name = Text
  where is_name(it),
    "must be 1 to 64 lower-case letters, digits, dashes, underscores or dots, and start with a letter or a digit"

// The same words, since a `where` can't take its message from a constant.
pub const name_rule: Literal = "must be 1 to 64 lower-case letters, digits, dashes, underscores or dots, and start with a letter or a digit"

// Reads the name that something is being put under, or fails with 400 and the rule. A handler that
// took a `Name` from its path would give 404, which is only right for looking something up.
pub fn chosen_name(field: Str, text: Str) -> Name {
  error.check_field(field, Name.of(text), name_rule)
}

fn is_name(text: Str) -> Bool {
  text.size <= 64
    and text.bytes.first() is some('a'..='z' | '0'..='9')
    and text.bytes.all(byte => byte is 'a'..='z' | '0'..='9' | '-' | '_' | '.')
}

test is_name {
  "trumpet-1.pdf" => true
  "2nd_horn"      => true
  ""              => false
  "Tuba"          => false
  "alto sax"      => false
  ".."            => false
}

// A player's level or a part's difficulty, on whatever scale the band uses. Higher is harder.
pub type Level = Int where 1 <= it <= 100

// A student's level on each instrument that they play.
pub type Levels = Map<Name, Level> where it.size <= 20, "can have at most 20 instruments"

pub data Student { full_name: Title, instruments: Levels, is_absent: Bool }

pub type Roster = Map<Name, Student>

// Musical lines, such as "melody" or "bass".
pub type Lines = List<Name> where is_line_list(it), "must be at most 64 different lines"

pub fn is_line_list(lines: [Name]) -> Bool { lines.size <= 64 and Set.of(lines).size == lines.size }

// One file of a piece. An alternate lets one instrument cover another's line.
pub data Part {
  instrument: Name,
  difficulty: Level,
  lines: Lines,
  is_alternate: Bool,
  file: attachments.File,
}

pub data Piece { title: Title, essential_lines: Lines, other_lines: Lines, parts: Map<Name, Part> }
  where essential_lines.size + other_lines.size <= 64

// A concert or a rehearsal. Its pieces are in playing order.
pub data Event { title: Title, date: time.Date, pieces: List<Name>, absent: List<Name> }

pub spec fn marked(student: Student?, is_absent: Bool) -> Student? {
  Student { ..(try student), is_absent }
}

// The roster, as if exactly the event's `absent` were away.
pub fn Event.attendance(self, roster: Roster) -> Roster {
  claim every name: Name {
    identical(result.get(name), marked(roster.get(name), @absent.has(name)))
  }

  absent = Set.of(@absent)
  var expected = copy roster
  for name, edit student in expected { student.is_absent = absent.has(name) }

  expected
}

// Which of a student's folders is meant: the everyday one, or an event's.
pub type Occasion = today | event(Name)
