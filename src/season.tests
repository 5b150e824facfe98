// Plays a random season against the server, and after each step compares every report and folder
// with a plain model. The model is written from NOTES.md, and calls none of the program's
// functions.
import json { Json }
import random
import server/scenarios { TestClient, power_loss, start }
import ./clients { TestBand, new_band, sign_up }
import ./main
import ./music { Name, Piece, Roster }
import ./samples { harm, least_harm, missing_lines, new_part, new_piece, new_roster, suits }

const students: List<Name> = ["al", "bo", "cy"]
const piece_names: List<Name> = ["march", "waltz"]
const instruments: [Str; 2] = ["horn", "tuba"]
const lines: [Str; 3] = ["a", "b", "c"]

data Seat is Json {
  student: Name,
  is_absent: Bool,
  part: Name?,
  familiar_part: Name?,
  is_moved: Bool,
}

data Suggestion is Json { instrument: Text, max_difficulty: Int, lines: List<Text> }
data Uncovered is Json { line: Name, suggestions: List<Suggestion> }
data Report is Json { assignments: List<Seat>, uncovered: List<Uncovered>, is_best: Bool }
data File is Json { piece: Name, part: Name, is_changed: Bool }
data Folder is Json { files: List<File>, pieces_without_part: List<Name> }

// `seats` is the server's choice, which the model judges and then remembers.
data Score {
  piece: Piece,
  contents: Map<Name, Text> = Map(),            // by part
  seats: Map<Name, Name> = Map(),               // by student
  familiar: Map<Name, Name> = Map(),            // by student
  downloaded: Map<Name, (Name, Text)> = Map(),  // each student's part, and its contents
}

data Season {
  band: TestBand,
  accounts: Map<Name, TestClient>,
  roster: Roster = Roster(),
  scores: Map<Name, Score> = Map(),
}

test "every report and folder agrees with a plain model" (seed: u64) with scenarios {
  set_time_limit(120s)
  scenarios.run(main.main, () => {
    var rng = random.new(seed)
    accounts = Map.of(students, name => (name, sign_up(name)))
    var season = Season { band: new_band("ann"), accounts }
    for name in students { season.put_student(edit rng, name) }

    for _ in 0..30 {
      season.take_step(edit rng)
      for piece in season.scores.keys() { season.check_report(piece) }

      for name in season.roster.keys() { season.check_folder(name) }
    }
  })
}

fn Season.take_step(edit self, edit rng: random.Rng) {
  (student, piece) = (students[rng.below(3)], piece_names[rng.below(5) / 4])
  part: Name = "p{rng.below(4)}"
  if not @roster.has(student) { return @put_student(edit rng, student) }
  if not @scores.has(piece) { return @put_piece(edit rng, piece) }

  match rng.below(36) {
    0..=8 => {
      new = new_part(
        instruments[rng.below(2)],
        1 + rng.below(2),
        lines.filter(_ => rng.below(3) == 0),
        is_alternate: rng.below(3) == 0,
      )
      @put_part(piece, part, new, "draft {rng.below(2)}")
    }
    9..=14 => @download(piece, student)
    15..=17 => @set_absent(@roster.keys().filter(_ => rng.below(3) == 0))
    18..=20 => @follow_suggestion(edit rng, piece)
    21..=22 => @set_familiar(piece, student, part)
    23..=24 => @put_student(edit rng, student)
    25 => @put_piece(edit rng, piece)
    26 => @delete_part(piece, part)
    27 => @delete_student(student)
    28 => {
      expect @band.delete("/pieces/{piece}").status() == 204
      _ = @scores.swap_remove(piece)
    }
    29..=30 => @get_file(piece, student)
    31..=32 => @confirm(piece, student, part, "draft {rng.below(2)}")
    33..=34 =>
      @confirm(piece, student, @scores[piece].seats.get(student) else part, "draft {rng.below(2)}")
    else => {
      power_loss()
      start([])
    }
  }
}

fn Season.put_student(edit self, edit rng: random.Rng, name: Name) {
  first = rng.below(2)
  levels = List.filled_by(1 + rng.below(2), at => (instruments[(first + at) % 2], 1 + rng.below(3)))
  @band.put_student(name, levels)
  if not @roster.has(name) {
    expect clients.accept_code(@accounts[name], @band.invite(name)).status() == 201
  }

  is_absent = @roster.get(name)?.is_absent else false
  @roster[name] =
    new_roster(levels.map(((instrument, level)) => (name[..], instrument, level)))[name]
  @roster[name].is_absent = is_absent
}

fn Season.delete_student(edit self, name: Name) {
  expect @band.delete("/students/{name}").status() == 204
  _ = @roster.swap_remove(name)
  for _, edit score in @scores {
    _ = score.familiar.swap_remove(name)
    _ = score.downloaded.swap_remove(name)
  }
}

fn Season.set_absent(edit self, absent: [Name]) {
  @band.set_absent(absent.map(name => name[..]))
  for name, edit student in @roster { student.is_absent = absent.has(name) }
}

fn Season.put_piece(edit self, edit rng: random.Rng, name: Name) {
  count = 2 + rng.below(2)
  @band.put_piece(name, lines[..count], other_lines: lines[count..])
  piece = new_piece(lines[..count], [], other_lines: lines[count..])
  edit score = @scores.get_or_insert(name, Score { piece })
  score.piece = Piece { ..piece, parts: score.piece.parts }
}

fn Season.put_part(edit self, piece: Name, name: Name, part: music.Part, contents: Str) {
  carried = part.lines.map(line => "&line={line}").join("")
  query = "instrument={part.instrument}&difficulty={part.difficulty}{carried}&alternate={part.is_alternate}"
  @band.put_part(piece, name, query, contents)
  @scores[piece].piece.parts[name] = part
  @scores[piece].contents[name] = contents
}

fn Season.delete_part(edit self, piece: Name, name: Name) {
  existed = @scores[piece].piece.parts.swap_remove(name) is not none
  expect @band.delete("/pieces/{piece}/parts/{name}").status() == if existed { 204 } else { 404 }
}

fn Season.set_familiar(edit self, piece: Name, student: Name, part: Name) {
  is_suitable = suits(@scores[piece].piece, @roster[student], part)
  expect (@band.set_familiar(piece, student, part).status() == 204) == is_suitable
  if is_suitable { @scores[piece].familiar[student] = part }
}

fn Season.download(edit self, piece: Name, student: Name) {
  reply = @accounts[student].post("{@band.path}/folder/{piece}/download", "")
  edit score = @scores[piece]
  part = score.seats.get(student) else {
    expect reply.status() == 404
    return
  }

  expect reply.body == score.contents[part]
  score.hold(@roster, student, part, copy score.contents[part])
}

fn Season.get_file(self, piece: Name, student: Name) {
  reply = @band.get_file(@accounts[student], piece)
  if @scores[piece].seats.get(student) is some(part) {
    expect reply.body == @scores[piece].contents[part]
  } else {
    expect reply.status() == 404
  }
}

// The part needn't be the student's, or exist, and the contents needn't be the part's.
fn Season.confirm(edit self, piece: Name, student: Name, part: Name, contents: Str) {
  expect @band.confirm(@accounts[student], piece, part, contents).status() == 204
  @scores[piece].hold(@roster, student, part, contents)
}

fn Score.hold(edit self, roster: Roster, student: Name, part: Name, contents: Str) {
  @downloaded[student] = (part, contents)
  if @seats.get(student) == part
      and not @piece.parts[part].is_alternate
      and @familiar_part(roster, student) is none {
    @familiar[student] = part
  }
}

fn Season.follow_suggestion(edit self, edit rng: random.Rng, piece: Name) {
  before = @report(piece).uncovered
  uncovered = rng.choice(before) else return
  suggestion = rng.choice(uncovered.suggestions) else return
  carried = suggestion.lines.map(line => line[..])
  version = new_part(suggestion.instrument, suggestion.max_difficulty, carried, is_alternate: true)
  @put_part(piece, "cue{@scores[piece].contents.size}", version, "cue")

  after = @report(piece).uncovered.map(left => left.line)
  expect not after.has(uncovered.line) and after.size < before.size
}

fn Season.report(self, piece: Name) -> Report {
  json.decode<Report>(@band.get("/pieces/{piece}/assignments").body)
}

fn Score.familiar_part(self, roster: Roster, student: Name) -> Name? {
  part = try @familiar.get(student)
  if suits(@piece, roster[student], part) { part } else { none }
}

fn Season.check_report(edit self, name: Name) {
  report = @report(name)
  edit score = @scores[name]
  expect report.assignments.map(seat => seat.student) == @roster.keys().sorted()
  score.seats = Map()
  for Seat { student, is_absent, part, familiar_part, is_moved } in report.assignments {
    expect is_absent == @roster[student].is_absent
    expect familiar_part == score.familiar_part(@roster, student)
    expect is_moved == (familiar_part is not none and familiar_part != part)
    playable =
      score.piece.parts.keys().filter(each_part => suits(score.piece, @roster[student], each_part))
    expect if part is some(given) { playable.has(given) } else { playable.is_empty() }
    if part is some(given) { score.seats[student] = given }
  }

  expect report.is_best
  expect harm(score.piece, @roster, score.familiar, score.seats)
    == least_harm(score.piece, @roster, score.familiar)

  // Nobody is left on an alternate that no line needs, unless it's their familiar part.
  movable = score.seats.keys().filter(student => score.familiar_part(@roster, student) is none)
  expect samples.alternate_count(score.piece, score.seats)
    == samples.fewest_alternates(score.piece, @roster, score.seats, movable)

  expect report.uncovered.map(uncovered => uncovered.line)
    == missing_lines(score.piece, @roster, score.seats)
  is_anyone_here = @roster.any((_, student) => not student.is_absent)
  expect report.uncovered.all(uncovered => uncovered.suggestions.is_empty() != is_anyone_here)
}

fn Season.check_folder(self, student: Name) {
  var expected = Folder { files: [], pieces_without_part: [] }
  for piece in @scores.keys().sorted() {
    score = @scores[piece]
    if score.seats.get(student) is some(part) {
      is_changed = score.downloaded.get(student) != (part, score.contents[part])
      expected.files.push(File { piece, part, is_changed })
    } else {
      expected.pieces_without_part.push(piece)
    }
  }

  expect json.decode<Folder>(@accounts[student].get("{@band.path}/folder").body) == expected
}
