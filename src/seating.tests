import random
import ./samples { new_part, new_piece, new_roster, seats }

const plenty = 1_000_000

test "a seating is as good as the best of all seatings, and then stays as it is" (seed: u64) {
  var rng = random.new(seed)
  for _ in 0..10 {
    piece = samples.random_piece(edit rng)
    roster = samples.random_roster(edit rng)
    familiar = samples.random_seats(edit rng, roster)
    last = Seating { familiar, parts: samples.random_seats(edit rng, roster) }

    seating = assign(piece, roster, last, plenty)
    expect seating.is_best
    expect samples.harm(piece, roster, familiar, seating.parts)
      == samples.least_harm(piece, roster, familiar)
    expect seating.parts.all((name, part) => samples.suits(piece, roster[name], part))
    expect assign(piece, roster, seating, plenty) == seating
  }
}

fn march() -> Piece {
  new_piece(
    ["melody", "counter", "bass"],
    [
      ("trumpet", new_part("trumpet", 2, ["melody"])),
      ("trumpet-counter", new_part("trumpet", 3, ["counter"], is_alternate: true)),
      ("trombone", new_part("trombone", 2, ["counter"])),
      ("trombone-bass", new_part("trombone", 2, ["bass"], is_alternate: true)),
      ("tuba", new_part("tuba", 2, ["bass"])),
    ],
  )
}

fn brass(absent: [Str]) -> Roster {
  new_roster(
    [("al", "trumpet", 2), ("bo", "trumpet", 3), ("cy", "trombone", 2), ("di", "tuba", 2)],
    absent,
  )
}

fn usual() -> Map<Name, Name> {
  seats([("al", "trumpet"), ("bo", "trumpet"), ("cy", "trombone"), ("di", "tuba")])
}

test "nobody gets an alternate that isn't needed" {
  expect assign(march(), brass([]), Seating {}, plenty).parts == usual()
}

test "a chain of moves covers an absence, and is undone when the player is back" {
  covered = assign(march(), brass(["di"]), Seating { parts: usual(), familiar: usual() }, plenty)
  expect covered.parts == seats([
    ("al", "trumpet"),
    ("bo", "trumpet-counter"),
    ("cy", "trombone-bass"),
    ("di", "tuba"),
  ])
  expect assign(march(), brass([]), covered, plenty).parts == usual()
}

test "nobody leaves a familiar part just to trade one line for another" {
  last = Seating { parts: usual(), familiar: usual() }
  expect assign(march(), brass(["bo", "di"]), last, plenty).parts == usual()
}

test "whoever is covering a line goes on doing so" {
  roster = new_roster([("al", "trumpet", 3), ("bo", "trumpet", 3)])
  familiar = seats([("al", "trumpet"), ("bo", "trumpet")])
  var parts = copy familiar
  parts[each("al", "bo")] = "trumpet-counter"
  expect assign(march(), roster, Seating { parts, familiar }, plenty).parts == parts
}

test "new players spread over the parts, but nobody is disturbed for a line that isn't essential" {
  piece = new_piece(
    ["melody"],
    [("first", new_part("flute", 1, ["melody"])), ("second", new_part("flute", 1, ["harmony"]))],
    other_lines: ["harmony"],
  )
  roster =
    new_roster([("al", "flute", 1), ("bo", "flute", 1), ("cy", "flute", 1), ("di", "flute", 1)])
  expect assign(piece, roster, Seating {}, plenty).parts.count((_, part) => part == "second") == 2

  familiar = seats([("al", "first"), ("bo", "first"), ("cy", "first"), ("di", "first")])
  expect assign(piece, roster, Seating { familiar }, plenty).parts == familiar
}
