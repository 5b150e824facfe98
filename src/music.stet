// The things that a band is made of.

// What people call a band, a piece or a student.
pub type Title = Text where 1 <= it.size <= 200

// What identifies a student, an instrument, a piece, a part or a line. There's one spelling of
// each, so "Tuba" is refused instead of silently failing to match "tuba". It's safe in a URL or as
// a file's name.
pub type Name = Text
  where is_name(it),
    "must be 1 to 64 lower-case letters, digits, dashes, underscores or dots, and start with a letter or a digit"

fn is_name(text: Str) -> Bool {
  text.size <= 64
    and text.bytes.first() is some('a'..='z' | '0'..='9')
    and text.bytes.all(byte => byte is 'a'..='z' | '0'..='9' | '-' | '_' | '.')
}

test is_name {
  "trumpet-1.pdf" => true
  "2nd_horn"      => true
  ""              => false
  "Tuba"          => false
  "alto sax"      => false
  ".."            => false
}

// A player's level or a part's difficulty, on whatever scale the band uses. Higher is harder.
pub type Level = Int where 1 <= it <= 100

// A student's level on each instrument that they play.
pub type Levels = Map<Name, Level> where it.size <= 20, "can have at most 20 instruments"

pub data Student { full_name: Title, instruments: Levels, is_absent: Bool }

pub type Roster = Map<Name, Student>
