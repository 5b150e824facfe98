import graph
import random
import ./samples { new_part, new_piece, new_roster, seats }

const plenty = 1_000_000

test "a seating is as good as the best of all seatings, and then stays as it is" (seed: u64) {
  var rng = random.new(seed)
  for _ in 0..10 {
    piece = samples.random_piece(edit rng)
    roster = samples.random_roster(edit rng)
    familiar = samples.random_seats(edit rng, roster)
    last = Seating { familiar, parts: samples.random_seats(edit rng, roster) }

    seating = assign(piece, roster, last, plenty)
    expect seating.is_best
    expect samples.harm(piece, roster, familiar, seating.parts)
      == samples.least_harm(piece, roster, familiar)
    expect seating.parts.all((name, part) => samples.suits(piece, roster[name], part))
    expect assign(piece, roster, seating, plenty) == seating
  }
}

test "if everyone has a familiar part, no seating that's as good changes fewer parts" (seed: u64) {
  var rng = random.new(seed)
  for round in 0..100 {
    (piece, roster) = if round % 2 == 0 {
      samples.random_section(edit rng)
    } else {
      (samples.random_piece(edit rng), samples.random_roster(edit rng))
    }

    familiar = samples.playable_seats(edit rng, piece, roster)
    earlier = samples.random_seats(edit rng, roster)
    parts = assign(piece, roster, Seating { parts: earlier, familiar }, plenty).parts
    expect samples.change_count(earlier, parts)
      == samples.fewest_changes(piece, roster, familiar, earlier, parts)
  }
}

test "if no part carries two essential lines, even a search with no steps finds the best seating" (
  seed: u64,
) {
  var rng = random.new(seed)
  for _ in 0..20 {
    var piece = samples.random_piece(edit rng)
    for _, edit part in piece.parts {
      part.lines = rng.choice(piece.essential_lines).map(line => [line]) else []
    }

    roster = samples.random_roster(edit rng)
    familiar = samples.random_seats(edit rng, roster)
    last = Seating { familiar, parts: samples.random_seats(edit rng, roster) }
    expect samples.harm(piece, roster, familiar, assign(piece, roster, last, 0).parts)
      == samples.least_harm(piece, roster, familiar)
  }
}

test "newcomers get no more alternates than their lines take" (seed: u64) {
  var rng = random.new(seed)
  for _ in 0..200 {
    piece = samples.random_piece(edit rng)
    roster = samples.random_roster(edit rng)
    familiar = samples.random_seats(edit rng, roster).filter((_, _) => rng.below(3) == 0)
    last = Seating { familiar, parts: samples.random_seats(edit rng, roster) }
    seated = assign(piece, roster, last, plenty)

    newcomers = seated.parts.keys().filter(name => {
      not (familiar.get(name) is some(part) and samples.suits(piece, roster[name], part))
    })

    expect samples.alternate_count(piece, seated.parts)
      == samples.fewest_alternates(piece, roster, seated.parts, newcomers)
    expect assign(piece, roster, seated, plenty) == seated
  }
}

test "no way to place the newcomers plays more lines, or spreads them more evenly" (seed: u64) {
  var rng = random.new(seed)
  for _ in 0..40 {
    (piece, roster) = samples.random_crowd(edit rng)
    familiar = samples.playable_seats(edit rng, piece, roster).filter((_, _) => rng.below(5) == 0)
    pins = samples.playable_seats(edit rng, piece, roster).filter((_, _) => rng.below(8) == 0)
    last = Seating { parts: samples.random_seats(edit rng, roster), familiar, pins }
    seated = assign(piece, roster, last, plenty)

    newcomers = seated.parts.keys().filter(name => not familiar.has(name) and not pins.has(name))
    expect samples.spread(piece, roster, seated.parts)
      == samples.best_spread(piece, roster, seated.parts, newcomers)
    expect samples.harm(piece, roster, familiar, seated.parts)
      == samples.least_harm(piece, roster, familiar, pins)
    expect assign(piece, roster, seated, plenty) == seated
  }
}

test "with no alternates, no spread that's as good changes fewer parts" (seed: u64) {
  var rng = random.new(seed)
  for _ in 0..10 {
    var (piece, roster) = samples.random_crowd(edit rng)
    for _, edit part in piece.parts { part.is_alternate = false }

    earlier = samples.playable_seats(edit rng, piece, roster)
    parts = assign(piece, roster, Seating { parts: earlier }, plenty).parts
    rank = (samples.spread(piece, roster, parts), samples.change_count(earlier, parts))
    for rival in samples.reseatings(piece, roster, parts, parts.keys()) {
      expect rank <= (samples.spread(piece, roster, rival), samples.change_count(earlier, rival))
    }
  }
}

// The most lines that these students can play, if each part carries one.
fn most_lines(piece: Piece, roster: Roster) -> Int {
  lines = piece.essential_lines + piece.other_lines
  var edges = List<(Int, Int)>()
  for at, student in roster.values() {
    for name, part in piece.parts {
      if not student.is_absent and samples.suits(piece, student, name) {
        edges.push((lines.size + at, lines.find(part.lines[0]) else panic("an unknown line")))
      }
    }
  }

  network = graph.Network.undirected(lines.size + roster.size, edges) else panic("a bad edge")
  network.maximum_matching().count(edge => edge is not none) / 2
}

test "if no part carries two lines, a new band plays all that it can even with no steps" (
  seed: u64,
) {
  var rng = random.new(seed)
  var (piece, roster) = concert_band(edit rng, alternate_count: rng.below(60))
  lines = copy piece.essential_lines
  piece = Piece {
    ..piece,
    essential_lines: lines.filter(line => line.ends_with("-0")),
    other_lines: lines.filter(line => not line.ends_with("-0")),
  }

  for _, edit part in piece.parts { part.difficulty = 1 + rng.below(4) }

  for _, edit student in roster { student.is_absent = rng.below(3) == 0 }

  parts = assign(piece, roster, Seating {}, 0).parts
  expect samples.played_lines(piece, roster, parts).size == most_lines(piece, roster)
}

test "300 newcomers on a ladder of 20 parts are spread evenly even with no steps" {
  var rng = random.new(each(1, 2, 3))
  var levels = List.filled_by(300, at => 1 + at % 20), difficulties = copy levels[..20]
  rng.shuffle(edit levels)
  rng.shuffle(edit difficulties)

  var piece = new_piece(["melody"], []), roster = Roster()
  for difficulty in difficulties {
    piece.parts["p{difficulty}"] = new_part("flute", difficulty, ["melody"])
  }

  for at, level in levels {
    instruments: music.Levels = Map.of_pairs([("flute", level)])
    roster["s{at}"] = Student { full_name: "Student", instruments, is_absent: false }
  }

  parts = assign(piece, roster, Seating {}, 0).parts
  for at, level in levels { expect parts["s{at}"] == "p{level}" }
}

// With one regular part, nobody has to change just to spread out.
test "newcomers change no more than their fewest alternates take" (seed: u64) {
  var rng = random.new(seed)
  for _ in 0..50 {
    (piece, roster) = samples.random_section(edit rng)
    newcomers = roster.keys().filter(_ => rng.below(4) > 0)
    familiar =
      seats(roster.keys().filter(name => not newcomers.has(name)).map(name => (name[..], "p0")))
    earlier = samples.random_seats(edit rng, roster)
    seated = assign(piece, roster, Seating { parts: earlier, familiar }, plenty)

    rank =
      (samples.alternate_count(piece, seated.parts), samples.change_count(earlier, seated.parts))
    for rival in samples.rearrangements(piece, roster, seated.parts, newcomers) {
      expect rank <= (samples.alternate_count(piece, rival), samples.change_count(earlier, rival))
    }
  }
}

test "pinned students get their parts, and the rest are seated as well as they can be" (seed: u64) {
  var rng = random.new(seed)
  for round in 0..60 {
    (piece, roster) = if round % 2 == 0 {
      samples.random_section(edit rng)
    } else {
      (samples.random_piece(edit rng), samples.random_roster(edit rng))
    }

    pins = samples.random_pins(edit rng, piece, roster)
    familiar = samples.playable_seats(edit rng, piece, roster).filter((_, _) => rng.below(4) > 0)
    last = Seating { parts: samples.random_seats(edit rng, roster), familiar, pins }
    pinned = samples.held_pins(piece, roster, pins)
    seated = assign(piece, roster, last, plenty)
    for parts in [seated.parts, assign(piece, roster, last, 0).parts] {
      expect pinned.all((name, part) => parts[name] == part)
      expect parts.all((name, part) => samples.suits(piece, roster[name], part))
    }

    expect seated.is_best and seated.familiar == familiar
    expect samples.harm(piece, roster, familiar, seated.parts)
      == samples.least_harm(piece, roster, familiar, pinned)
    expect assign(piece, roster, seated, plenty) == seated

    newcomers = seated.parts.keys().filter(name => not familiar.has(name) and not pinned.has(name))
    expect samples.alternate_count(piece, seated.parts)
      == samples.fewest_alternates(piece, roster, seated.parts, newcomers)
    if newcomers.is_empty() {
      expect samples.change_count(last.parts, seated.parts)
        == samples.fewest_changes(piece, roster, familiar, last.parts, seated.parts, pinned)
    }
  }
}

fn march() -> Piece {
  new_piece(
    ["melody", "counter", "bass"],
    [
      ("trumpet", new_part("trumpet", 2, ["melody"])),
      ("trumpet-counter", new_part("trumpet", 3, ["counter"], is_alternate: true)),
      ("trombone", new_part("trombone", 2, ["counter"])),
      ("trombone-bass", new_part("trombone", 2, ["bass"], is_alternate: true)),
      ("tuba", new_part("tuba", 2, ["bass"])),
    ],
  )
}

fn brass(absent: [Str]) -> Roster {
  new_roster(
    [("al", "trumpet", 2), ("bo", "trumpet", 3), ("cy", "trombone", 2), ("di", "tuba", 2)],
    absent,
  )
}

fn usual() -> Map<Name, Name> {
  seats([("al", "trumpet"), ("bo", "trumpet"), ("cy", "trombone"), ("di", "tuba")])
}

test "nobody gets an alternate that isn't needed" {
  expect assign(march(), brass([]), Seating {}, plenty).parts == usual()
}

test "a chain of moves covers an absence, and is undone when the player is back" {
  covered = assign(march(), brass(["di"]), Seating { parts: usual(), familiar: usual() }, plenty)
  expect covered.parts == seats([
    ("al", "trumpet"),
    ("bo", "trumpet-counter"),
    ("cy", "trombone-bass"),
    ("di", "tuba"),
  ])
  expect assign(march(), brass([]), covered, plenty).parts == usual()
}

test "nobody leaves a familiar part just to trade one line for another" {
  last = Seating { parts: usual(), familiar: usual() }
  expect assign(march(), brass(["bo", "di"]), last, plenty).parts == usual()
}

test "whoever is covering a line goes on doing so" {
  roster = new_roster([("al", "trumpet", 3), ("bo", "trumpet", 3)])
  familiar = seats([("al", "trumpet"), ("bo", "trumpet")])
  var parts = copy familiar
  parts[each("al", "bo")] = "trumpet-counter"
  expect assign(march(), roster, Seating { parts, familiar }, plenty).parts == parts
}

test "newcomers spread over the parts, but nobody is disturbed for a line that isn't essential" {
  piece = new_piece(
    ["melody"],
    [("first", new_part("flute", 1, ["melody"])), ("second", new_part("flute", 1, ["harmony"]))],
    other_lines: ["harmony"],
  )
  roster =
    new_roster([("al", "flute", 1), ("bo", "flute", 1), ("cy", "flute", 1), ("di", "flute", 1)])
  expect assign(piece, roster, Seating {}, plenty).parts.count((_, part) => part == "second") == 2

  familiar = seats([("al", "first"), ("bo", "first"), ("cy", "first"), ("di", "first")])
  expect assign(piece, roster, Seating { familiar }, plenty).parts == familiar
}

test "newcomers spread around those who are pinned" {
  piece = new_piece(
    ["melody"],
    [("first", new_part("flute", 1, ["melody"])), ("second", new_part("flute", 1, ["melody"]))],
  )
  roster =
    new_roster([("al", "flute", 1), ("bo", "flute", 1), ("cy", "flute", 1), ("di", "flute", 1)])
  pins = seats([("cy", "first"), ("di", "first")])
  expect assign(piece, roster, Seating { pins }, plenty).parts
    == seats([("al", "second"), ("bo", "second"), ("cy", "first"), ("di", "first")])
}

// Fifteen sections, each with its number of players and of lines.
const sections = [
  (1, 1),
  (8, 2),
  (2, 2),
  (2, 1),
  (12, 3),
  (2, 1),
  (6, 2),
  (2, 1),
  (1, 1),
  (9, 3),
  (4, 4),
  (6, 3),
  (2, 1),
  (3, 1),
  (6, 5),
]

// 66 players and 31 essential lines, with a part for each line and some alternates.
fn concert_band(edit rng: random.Rng, alternate_count: Size = 25) -> (Piece, Roster) {
  var lines = List<Text>(), piece = new_piece([], []), roster = Roster()
  for section, (player_count, line_count) in sections {
    for number in 0..line_count {
      line = "{section}-{number}"
      piece.parts[line] = new_part("{section}", 2, [line])
      lines.push(line)
    }

    for number in 0..player_count {
      instruments: music.Levels = Map.of_pairs([("{section}", 2 + rng.below(3))])
      roster["{section}-{number}"] = Student { full_name: "Student", instruments, is_absent: false }
    }
  }

  for number in 0..alternate_count {
    line = lines[rng.below(lines.size)]
    piece.parts["cue-{number}"] = new_part("{rng.below(15)}", 2 + rng.below(3), [line], true)
  }

  (Piece { ..piece, essential_lines: lines.map(line => line) }, roster)
}

// 100,000 steps is a piece's share when a band has 25 of them.
test "a concert band with a fifth of its players away gets a seating that's known to be the best" {
  var rng = random.new(each(1, 2, 3, 4, 5, 6, 7, 8))
  (piece, everyone) = concert_band(edit rng)
  familiar = assign(piece, everyone, Seating {}, plenty).parts
  expect samples.missing_lines(piece, everyone, familiar).is_empty()

  var roster = copy everyone
  for name in everyone.keys() { roster[name].is_absent = rng.below(5) == 0 }

  expect assign(piece, roster, Seating { parts: familiar, familiar }, 100_000).is_best
}

// A piece gets two searches of 25,000 steps when a band has 100 that are like it. With these seeds,
// that isn't enough for them to finish.
test "a concert band with many alternates and a full library still gets the best seating" {
  var rng = random.new(each(198, 204, 217))
  (piece, everyone) = concert_band(edit rng, alternate_count: 60)
  familiar = assign(piece, everyone, Seating {}, plenty).parts
  var roster = copy everyone
  for name in everyone.keys() { roster[name].is_absent = rng.below(3) == 0 }

  last = Seating { parts: familiar, familiar }
  best = assign(piece, roster, last, 5 * plenty)
  expect best.is_best

  first_try = assign(piece, roster, last, 25_000)
  hurried = assign(piece, roster, last, 25_000, head_start: first_try.parts)
  expect samples.harm(piece, roster, familiar, hurried.parts)
    == samples.harm(piece, roster, familiar, best.parts)
}

test "a part doesn't become familiar if it's an alternate, or the student was moved off it" {
  roster = brass(["cy"])
  var seated = assign(march(), roster, Seating { parts: usual() }, plenty)
  expect seated.parts["bo"] == "trumpet-counter"
  expect not seated.learn(march(), "bo", roster["bo"], "trumpet") and seated.familiar.is_empty()
  expect not seated.learn(march(), "bo", roster["bo"], "trumpet-counter")
  expect seated.learn(march(), "al", roster["al"], "trumpet")
  expect seated.familiar == seats([("al", "trumpet")])
}

test "the best seating is still the best after any downloads" (seed: u64) {
  var rng = random.new(seed)
  for _ in 0..10 {
    piece = samples.random_piece(edit rng)
    roster = samples.random_roster(edit rng)
    last = Seating { familiar: samples.random_seats(edit rng, roster) }
    var seated = assign(piece, roster, last, plenty)
    for name, student in roster {
      for part, _ in piece.parts {
        if rng.below(2) == 0 { _ = seated.learn(piece, name, student, part) }
      }
    }

    expect samples.harm(piece, roster, seated.familiar, seated.parts)
      == samples.least_harm(piece, roster, seated.familiar)
  }
}
