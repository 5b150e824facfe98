import json
import server/scenarios
import ./clients
import ./main
import ./sample_bands { add_event, band_with_cue, band_with_two_pieces, bass_cue, unseated_band }
import ./samples

with scenarios

test "an event is planned as if exactly its absent were away, and today is as it was" {
  scenarios.run(main.main, () => {
    band = band_with_two_pieces().0
    spring = band.at("spring")
    band.set_absent(["bo"])
    today = band.snapshot([], ["march", "waltz"])
    band.put_event("spring", ["waltz", "march"], absent: ["cy"])
    expect spring.report().parts() == ["trumpet.pdf", "cue.pdf", "tuba.pdf"]

    waltz = spring.report("waltz")
    expect waltz.assignments.map(row => row.is_absent) == [false, false, true]
    expect waltz.parts() == ["trumpet.pdf", "trumpet.pdf", "tuba.pdf"]
    expect json.encode(waltz.uncovered)
      == `[{"line":"bass","suggestions":[{"instrument":"trumpet","max_difficulty":3,"lines":["bass"],"student":"bo"}]}]`
    expect band.snapshot([], ["march", "waltz"]) == today
  })
}

test "only the arranger gets a report, and only for one of the event's pieces" {
  scenarios.run(main.main, () => {
    (band, _, bo, _) = band_with_two_pieces()
    band.put_event("spring", ["march"])
    report = "{band.path}/events/spring/pieces/march/assignments"
    expect bo.get(report).status() == 403
    expect clients.sign_up("eve").get(report).status() == 404
    expect band.get("/events/spring/pieces/waltz/assignments").status() == 404
    expect band.get("/events/tryout/pieces/march/assignments").status() == 404
  })
}

test "a plan keeps the familiar parts that it was made with, until its piece is planned again" {
  scenarios.run(main.main, () => {
    band = band_with_cue()
    spring = band.at("spring")
    band.put_part("march", "oboe.pdf", "instrument=oboe&difficulty=1")
    band.put_piece("waltz", [])
    band.put_part("waltz", "cue.pdf", "instrument=trumpet&difficulty=1")
    band.put_student("di", [("flute", 1)])
    band.put_event("spring", ["march", "waltz"], absent: ["cy"])
    band.put_student("al", [("trumpet", 3)])
    before = spring.report().parts()
    expect before[..2] == ["trumpet.pdf", "cue.pdf"]

    // Once Bo has learned the melody, a new plan has Al cover instead.
    band.download(band.enroll("bo"), "march")
    band.set_absent(["al", "cy"])
    band.put_event("tryout", ["march"])
    expect band.set_familiar("waltz", "al", "cue.pdf").status() == 204
    expect band.delete("/pieces/waltz").status() == 204
    expect spring.report().parts() == before
    expect spring.report().is_best

    match each(0..7) {
      0 => band.put_event("spring", ["march"], absent: ["cy"])
      1 => band.put_student("di", [("flute", 1)])
      2 => expect band.delete("/students/di").status() == 204
      3 => band.put_piece("march", ["melody", "bass"])
      4 => band.put_part("march", "cue.pdf", bass_cue)
      5 => expect band.delete("/pieces/march/parts/oboe.pdf").status() == 204
      else => expect band.set_familiar("march", "cy", "tuba.pdf").status() == 204
    }

    expect spring.report().parts()[..2] == ["cue.pdf", "trumpet.pdf"]
  })
}

test "a tie goes to the last plan, or to today's assignments if the piece is new to the event" {
  scenarios.run(main.main, () => {
    band = band_with_two_pieces().0
    spring = band.at("spring")
    band.put_student("al", [("trumpet", 3)])
    band.put_student("di", [("trumpet", 2)])
    al_covers: List<Text> = ["cue.pdf", "trumpet.pdf", "tuba.pdf", "trumpet.pdf"]
    bo_covers: List<Text> = ["trumpet.pdf", "cue.pdf", "tuba.pdf", "trumpet.pdf"]

    band.set_absent(["al", "cy"])
    band.put_event("spring", ["march"], absent: ["cy"])
    expect spring.report().parts() == bo_covers

    band.set_absent(["bo", "cy"])
    band.put_event("spring", ["march"], absent: ["cy"])
    band.put_event("tryout", ["march"], absent: ["cy"])
    band.put_student("di", [("trumpet", 2)])
    expect spring.report().parts() == bo_covers and band.at("tryout").report().parts() == al_covers

    if each(true, false) {
      band.put_event("spring", [])
    } else {
      expect band.delete("/events/spring").status() == 204
    }

    band.put_event("spring", ["march"], absent: ["cy"])
    expect spring.report().parts() == al_covers
  })
}

test "a plan that needs more than its share of steps gets the rest, and warns if that's too few" {
  (piece, roster) = samples.tangled_band()
  var (state, arranger) = unseated_band()
  add_event(edit state, arranger, "spring", absent: [])
  var hurried = copy state
  plan_event(edit hurried, arranger, "spring", max_steps: 100)
  expect arranger.plan(hurried, "spring", "tangle")?.is_best == false

  // Its own share is 100 steps. The answer is that of one long search from the start.
  plan_event(edit state, arranger, "spring", max_steps: 4 * 50 * 100)
  best = seating.assign(piece, roster, Seating {}, steps_per_change)
  expect best.is_best and arranger.plan(state, "spring", "tangle") == best
}
