import random
import server/scenarios
import ./clients
import ./main
import ./samples { least_harm, missing_lines, new_part, new_piece, new_roster }
import ./views

const plenty = 1_000_000

fn with_version(piece: Piece, instrument: Name, difficulty: Int, lines: [Name]) -> Piece {
  var extended = copy piece
  extended.parts["new"] = new_part(instrument, difficulty, lines.map(line => line[..]), true)
  extended
}

test "each suggestion fills its line, and asks for no more lines than it has to" (seed: u64) {
  var rng = random.new(seed)
  for round in 0..10 {
    piece = samples.random_piece(edit rng)
    roster = samples.random_roster(edit rng)
    pins = if round < 5 { Map<Name, Name>() } else { samples.random_pins(edit rng, piece, roster) }
    pinned = samples.held_pins(piece, roster, pins)
    seated = seating.assign(
      piece,
      roster,
      Seating { familiar: samples.random_seats(edit rng, roster), pins },
      plenty,
    )
    missing = missing_lines(piece, roster, seated.parts)
    found = stand_ins(piece, roster, seated, plenty)
    expect found.all(stand_in => not pinned.has(stand_in.student))
    for line in missing {
      for stand_in in found {
        extended =
          with_version(piece, stand_in.instrument, stand_in.level, [line] + stand_in.kept_lines)
        left =
          missing_lines(extended, roster, seating.assign(extended, roster, seated, plenty).parts)
        expect not left.has(line) and left.size < missing.size
      }

      // Every instrument that's here and not pinned is offered, and for the line alone if that
      // would do.
      others = Piece {
        ..piece,
        essential_lines: piece.essential_lines.filter(
          each_line => each_line == line or not missing.has(each_line)
        ),
      }

      for _, student in roster.filter(
        (name, student) => not student.is_absent and not pinned.has(name)
      ) {
        for instrument, _ in student.instruments {
          offered = found.first_where(stand_in => stand_in.instrument == instrument)
            else panic("none offered")
          if least_harm(with_version(others, instrument, 1, [line]), roster, Map(), pinned).0 == 0 {
            expect offered.kept_lines.is_empty()
          }
        }
      }
    }
  }
}

// A piece and a roster in which `rN` is the only regular part with its lines, and `sN` is to play
// it. But hidden among the cues is a way to cover all those lines without s0, the only oboe.
fn band_with_hidden_cover(edit rng: random.Rng, line_count: Size) -> (Piece, Roster) {
  var lines: List<Name> = List.filled_by(line_count, n => "l{n}")
  var piece = Piece { ..new_piece([], []), essential_lines: lines + ["solo"] }, roster = Roster()
  instruments = List.filled_by(line_count * 2 / 3, n => if n == 0 { "oboe" } else { "i{n % 15}" })
  for n, instrument in instruments {
    levels: music.Levels = Map.of_pairs([(instrument, 1)])
    roster["s{n}"] = music.Student { full_name: "Student", instruments: levels, is_absent: false }
    piece.parts["r{n}"] = new_part(instrument, 1, share_of(lines, n, instruments.size))
  }

  rng.shuffle(edit lines)
  others = instruments[1..]
  var cues =
    List.filled_by(others.size, n => new_part(others[n], 1, share_of(lines, n, others.size), true))
  while cues.size < 100 {
    rng.shuffle(edit lines)
    carried = lines[..1 + rng.below(7) / 6].map(line => line[..])
    cues.push(new_part(others[rng.below(others.size)], 1, carried, true))
  }

  rng.shuffle(edit cues)
  for n, cue in cues { piece.parts["a{n}"] = cue }

  (piece, roster)
}

// What one player gets when the lines are dealt out in turn.
fn share_of(lines: [Name], player: Size, player_count: Size) -> List<Str> {
  count = (lines.size - player).ceil_div(player_count)
  List.filled_by(count, round => lines[player + round * player_count][..])
}

test "in a hard piece, a player whom the others could do without keeps no line" {
  var rng = random.new(u64(each(0..10)))
  (piece, roster) = band_with_hidden_cover(edit rng, line_count: each(24, 32, 40))
  familiar: Map<Name, Name> = Map.of(roster.keys(), name => (name, name.replace("s", "r")))
  seated = seating.assign(piece, roster, Seating { parts: familiar, familiar }, plenty)
  expect seated.is_best

  oboe = try stand_ins(piece, roster, seated, plenty).first_where(found => found.student == "s0")
  expect oboe.kept_lines == []
}

test "a spare player comes before one who'd have to keep their own line too" {
  piece = new_piece(
    ["melody", "counter", "bass"],
    [("flute", new_part("flute", 1, ["melody"])), ("horn", new_part("horn", 1, ["counter"]))],
  )
  roster = new_roster(
    [("al", "flute", 5), ("bo", "horn", 2), ("cy", "horn", 3), ("di", "tuba", 3)],
    absent: ["di"],
  )
  found = stand_ins(piece, roster, seating.assign(piece, roster, Seating {}, plenty), plenty)
  expect found == [
    StandIn { student: "cy", instrument: "horn", level: 3, kept_lines: [], moved: 0 },
    StandIn { student: "al", instrument: "flute", level: 5, kept_lines: ["melody"], moved: 0 },
  ]
}

test "a stand-in keeps a line that only a pinned player could have taken over" {
  piece = new_piece(
    ["melody", "bass"],
    [("first", new_part("flute", 1, ["melody"])), ("second", new_part("flute", 1, []))],
  )
  roster = new_roster([("al", "flute", 1), ("bo", "flute", 5)])
  pins = samples.seats([("bo", "second")])
  found = stand_ins(piece, roster, seating.assign(piece, roster, Seating { pins }, plenty), plenty)
  expect found
    == [StandIn { student: "al", instrument: "flute", level: 1, kept_lines: ["melody"], moved: 0 }]
}

test "a hard piece that's marked best gets no suggestion with a line that it doesn't need"
    with scenarios {
  scenarios.run(main.main, () => {
    band = clients.new_band("ann")
    for n in 0..21 { band.put_student("s{n}", [("i{n % 12}", 1)]) }

    lines = List.filled_by(24, n => "l{n}")
    band.put_piece("march", lines.map(line => line[..]) + ["solo"])
    for n in 0..24 {
      band.put_part("march", "r{n}", "instrument=i{n % 12}&difficulty=1&line=l{n}")
    }

    for n in 0..60 {
      second = if n % 7 == 0 { "&line=l{(4 * n + 1) % 24}" } else { "" }
      carried = "line=l{5 * (n + n / 12) % 24}{second}"
      band.put_part("march", "a{n}", "instrument=i{n % 12}&difficulty=1&{carried}&alternate=true")
    }

    report = band.report()
    expect report.is_best and report.uncovered.size == 1
    expect report.uncovered[0].suggestions.size == 12
    for suggestion in report.uncovered[0].suggestions { expect suggestion.lines == ["solo"] }
  })
}

test "a suggestion still lists a line that its player has to keep" with scenarios {
  scenarios.run(main.main, () => {
    band = clients.new_band("ann")
    for name in ["al", "bo"] { band.put_student(name, [("trumpet", 2)]) }

    band.put_piece("march", ["melody", "bass", "solo"])
    band.put_part("march", "trumpet.pdf", "instrument=trumpet&difficulty=1&line=melody")
    band.put_part(
      "march",
      "bass-cue.pdf",
      "instrument=trumpet&difficulty=1&line=bass&alternate=true",
    )

    report = band.report()
    expect report.uncovered.size == 1 and report.uncovered[0].suggestions.size == 1
    suggestion = report.uncovered[0].suggestions[0]
    own = if report.of(suggestion.student).part == "trumpet.pdf" { "melody" } else { "bass" }
    expect suggestion.lines == ["solo", own]
  })
}

test "a line gets at most 20 suggestions, with the highest level first" with scenarios {
  scenarios.run(main.main, () => {
    band = clients.new_band("ann")
    for n in 1..=21 { band.put_student("s{n}", [("i{n}", n)]) }

    band.put_piece("march", ["solo"])
    report = band.report()
    expect report.uncovered_lines() == ["solo"]
    expect report.uncovered[0].suggestions == List.filled_by(20, at => {
      n = 21 - at
      views.Suggestion { instrument: "i{n}", max_difficulty: n, lines: ["solo"], student: "s{n}" }
    })
  })
}

fn instruments_for_solo(report: views.Report) -> List<Text> {
  expect report.uncovered_lines() == ["solo"]
  report.uncovered[0].suggestions.map(suggestion => suggestion.instrument)
}

test "an event's suggestions are ranked by the familiar parts that its plan was made with"
    with scenarios {
  scenarios.run(main.main, () => {
    band = clients.new_band("ann")
    band.put_student("al", [("flute", 3)])
    band.put_student("bo", [("horn", 2)])
    band.put_piece("march", ["solo"], other_lines: ["tune"])
    band.put_part("march", "flute.pdf", "instrument=flute&difficulty=1&line=tune")
    band.put_part("march", "horn.pdf", "instrument=horn&difficulty=1&line=tune")
    band.put_event("spring", ["march"])
    spring = band.at("spring")
    expect instruments_for_solo(band.report()) == ["flute", "horn"]
    expect instruments_for_solo(spring.report()) == ["flute", "horn"]

    band.download(band.enroll("al"), "march")
    expect instruments_for_solo(band.report()) == ["horn", "flute"]
    expect instruments_for_solo(spring.report()) == ["flute", "horn"]

    band.put_event("spring", ["march"])
    expect instruments_for_solo(spring.report()) == ["horn", "flute"]
  })
}

test "a full piece still gets a suggestion, which can replace one of its parts" with scenarios {
  scenarios.run(main.main, () => {
    band = clients.new_band("ann")
    band.put_student("al", [("trumpet", 2)])
    band.put_piece("march", ["melody", "solo"])
    for n in 0..200 {
      band.put_part("march", "p{n}", "instrument=trumpet&difficulty=1&line=melody")
    }

    expect json.encode(band.report().uncovered)
      == `[{"line":"solo","suggestions":[`
        + `{"instrument":"trumpet","max_difficulty":2,"lines":["solo","melody"],"student":"al"}]}]`

    both = "instrument=trumpet&difficulty=2&line=solo&line=melody"
    refusal = band.upload("march", "both.pdf", both, "notes")
    expect refusal.status() == 409 and refusal.text_at("error") == "too_many_parts"
    band.put_part("march", "p199", both)
    expect band.report().parts() == ["p199"] and band.report().uncovered.is_empty()
  })
}
