import random
import server/scenarios
import ./clients { new_band }
import ./main
import ./reports
import ./sample_bands { add_event, brass_band, unseated_band }
import ./samples { new_piece }

with scenarios

test "an absent player's line is reported until an alternate covers it" {
  scenarios.run(main.main, () => {
    band = brass_band()
    expect band.set_familiar("march", "bo", "trumpet").status() == 204
    expect band.report().parts() == ["trumpet", "trumpet", "tuba"]
      and band.report().uncovered_lines().is_empty()

    band.set_absent(["cy"])
    expect band.report().uncovered_lines() == ["bass"]
    expect band.get("/pieces/march/assignments").json_at("uncovered.0.suggestions")
      == `[{"instrument":"trumpet","max_difficulty":2,"lines":["bass"],"student":"al"}]`

    band.put_part("march", "cue", "instrument=trumpet&difficulty=3&line=bass&alternate=true")
    expect band.report().parts() == ["trumpet", "cue", "tuba"]
      and band.report().uncovered_lines().is_empty()
    expect json.encode(band.report().of("bo"))
      == `{"student":"bo","is_absent":false,"part":"cue","familiar_part":"trumpet",`
        + `"is_moved":true,"is_pinned":false,"pinned_part":null}`

    band.set_absent([])
    expect band.report().parts() == ["trumpet", "trumpet", "tuba"]
  })
}

test "a student loses a part at once when they can no longer play it" {
  scenarios.run(main.main, () => {
    band = brass_band()
    expect band.set_familiar("march", "cy", "tuba").status() == 204
    match each(0..4) {
      0 => band.put_student("cy", [("tuba", 1)])
      1 => band.put_student("cy", [("flute", 6)])
      2 => band.put_part("march", "tuba", "instrument=tuba&difficulty=3&line=bass")
      else => expect band.delete("/pieces/march/parts/tuba").status() == 204
    }

    expect band.report().parts() == ["trumpet", "trumpet", "none"]
      and band.report().uncovered_lines() == ["bass"]
  })
}

test "a line is reported when its player is removed, or when it becomes essential" {
  scenarios.run(main.main, () => {
    band = brass_band()
    expect band.delete("/students/cy").status() == 204
    expect band.report().uncovered_lines() == ["bass"]
    band.put_piece("march", ["solo"], other_lines: ["bass"])
    expect band.report().uncovered_lines() == ["solo"]
  })
}

test "a familiar part has to be one that the student can play" {
  scenarios.run(main.main, () => {
    band = brass_band()
    expect band.set_familiar("march", "al", "tuba").status() == 409
    expect band.set_familiar("march", "al", "kazoo").status() == 400
    expect band.set_familiar("march", "zed", "tuba").status() == 404
  })
}

test "a suggestion lists the line that its player has to keep, and then fills both" {
  scenarios.run(main.main, () => {
    band = brass_band()
    band.set_absent(["bo", "cy"])
    expect band.get("/pieces/march/assignments").json_at("uncovered.0.suggestions")
      == `[{"instrument":"trumpet","max_difficulty":2,"lines":["bass","melody"],"student":"al"}]`

    band.put_part("march", "both", "instrument=trumpet&difficulty=2&line=bass&line=melody")
    expect band.report().uncovered_lines().is_empty()
  })
}

test "a new student doesn't inherit the familiar part of one who had the same name" {
  scenarios.run(main.main, () => {
    band = brass_band()
    expect band.set_familiar("march", "bo", "trumpet").status() == 204
    expect band.delete("/students/bo").status() == 204
    band.put_student("bo", [("trumpet", 3)])
    expect band.report().of("bo").familiar_part is none
  })
}

test "with everyone here, two students aren't left covering for each other" {
  scenarios.run(main.main, () => {
    band = new_band("ann")
    band.put_student("al", [("flute", 1)])
    band.put_student("cy", [("tuba", 1)])
    band.put_piece("march", ["melody", "bass"])
    band.put_part("march", "flute-cue", "instrument=flute&difficulty=1&line=bass&alternate=true")
    band.put_part("march", "flute", "instrument=flute&difficulty=1&line=melody")
    band.put_part("march", "tuba-cue", "instrument=tuba&difficulty=1&line=melody&alternate=true")
    band.put_part("march", "tuba", "instrument=tuba&difficulty=1&line=bass")
    expect band.report().parts() == ["flute", "tuba"]
  })
}

fn is_reported_best(state: State, piece: Name) -> Bool {
  reports.report_for(state, "ann", "winds", piece).is_best
}

test "a report warns of a search that was cut short, until the piece gets a longer one" {
  var (state, arranger) = unseated_band()
  reseat_band(edit state, arranger, max_steps: 100)
  expect not is_reported_best(state, "tangle")
  expect is_reported_best(state, "empty-0")

  reseat_piece(edit state, arranger, "tangle")
  expect is_reported_best(state, "tangle")
}

test "a piece that needs more than its share of steps gets those that the others left" {
  // Two searches with its own share, of 200 steps, wouldn't settle it.
  (piece, roster) = samples.tangled_band()
  hurried = seating.assign(piece, roster, seating.Seating {}, 200)
  expect not seating.assign(piece, roster, seating.Seating {}, 200, hurried.parts).is_best

  var (state, arranger) = unseated_band()
  reseat_band(edit state, arranger, max_steps: 2 * 50 * 200)
  expect arranger.seating(state, "tangle").is_best
}

// Ann's band, with everyone here and on a familiar part in every piece.
fn hard_band(
  edit rng: random.Rng,
  section_count: Size,
  piece_count: Size,
  cue_count: Size,
) -> (State, Arranger) {
  var state = State()
  state.roles.put(("ann", "winds"), :arranger)
  roster = samples.random_sections(edit rng, section_count)
  for name, student in roster {
    state.students.put(("winds", name), Private("winds", student))
  }

  for number in 0..piece_count {
    piece = samples.hard_piece(edit rng, section_count, cue_count)
    parts = seating.assign(piece, roster, seating.Seating {}, steps_per_change).parts
    seated = seating.Seating { parts, familiar: parts }
    state.pieces.put(("winds", "piece-{number}"), Private("winds", piece))
    state.seatings.put(("winds", "piece-{number}"), Private("winds", seated))
  }

  arranger = access.arranger(state, "ann", "winds")
  (state, arranger)
}

// Marks a third of the roster as away and the rest as here, but reseats nobody.
fn draw_absences(edit rng: random.Rng, edit state: State, arranger: Arranger) -> List<Name> {
  roster = arranger.roster(state)
  var absent = roster.keys()
  rng.shuffle(edit absent)
  absent.truncate(roster.size / 3)
  for name, student in roster {
    marked = music.Student { ..student, is_absent: absent.has(name) }
    state.students.put(("winds", name), Private("winds", marked))
  }

  absent
}

// With this seed, some pieces need a second search, and one is too hard even for that.
test "in 60 hard pieces, absences change as many parts today as they do in a new event" {
  var rng = random.new(16)
  var (state, arranger) = hard_band(edit rng, section_count: 15, piece_count: 60, cue_count: 40)
  _ = draw_absences(edit rng, edit state, arranger)
  reseat_band(edit state, arranger)

  earlier = copy state
  absent = draw_absences(edit rng, edit state, arranger)
  add_event(edit state, arranger, "spring", absent)
  plans.plan_event(edit state, arranger, "spring")
  reseat_band(edit state, arranger)

  var compared = 0
  for piece in arranger.piece_names(state) {
    had = arranger.seating(earlier, piece).parts
    today = arranger.seating(state, piece)
    plan = arranger.plan(state, "spring", piece) else panic("each piece is planned")
    if not (today.is_best and plan.is_best) { continue }
    expect samples.change_count(had, today.parts) == samples.change_count(had, plan.parts)
    compared += 1
  }

  expect compared >= 59
}

test "however few steps it had, a seating or a plan that's marked best changes least" (seed: u64) {
  var rng = random.new(seed)
  var (state, arranger) = hard_band(edit rng, section_count: 4, piece_count: 10, cue_count: 40)

  // These leave their share of the steps for the others' second searches.
  for number in 0..40 {
    state.pieces.put(("winds", "empty-{number}"), Private("winds", new_piece([], [])))
  }

  for round in 0..8 {
    earlier = copy state
    (event, steps): (Name, Int) = ("event-{round}", 5_000 + rng.below(30_000))
    absent = draw_absences(edit rng, edit state, arranger)
    add_event(edit state, arranger, event, absent)
    plans.plan_event(edit state, arranger, event, steps)
    reseat_band(edit state, arranger, steps)

    roster = arranger.roster(state)
    for name in arranger.piece_names(state) {
      piece = arranger.piece(state, name) else panic("a listed piece is saved")
      plan = arranger.plan(state, event, name) else panic("each piece is planned")
      last = arranger.seating(earlier, name)
      best = seating.assign(piece, roster, last, steps_per_change)
      expect best.is_best

      fewest = samples.change_count(last.parts, best.parts)
      for seated in [arranger.seating(state, name), plan] {
        if seated.is_best {
          expect samples.change_count(last.parts, seated.parts) == fewest
        }
      }
    }
  }
}
