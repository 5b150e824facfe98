// Among assignments that are equally good, those that change the fewest folders win.
import server/scenarios
import ./main
import ./sample_bands { band_with_two_cues, bass_cue, hand_out, trumpets }

with scenarios

const easy_cue = "instrument=trumpet&difficulty=2&line=bass&alternate=true"

test "a stand-in takes the next cue, so that nobody else has music to fetch" {
  scenarios.run(main.main, () => {
    band = band_with_two_cues()
    students = hand_out(band)
    band.set_absent(["cy"])
    expect trumpets(band) == ["trumpet.pdf", "bass-cue.pdf"]

    band.set_absent(["di"])
    expect trumpets(band) == ["trumpet.pdf", "solo-cue.pdf"]
    expect band.folder(students["al"]).listing() == "march trumpet.pdf"
    expect band.folder(students["bo"]).listing() == "march solo-cue.pdf*"
  })
}

test "no line goes uncovered, and nobody stays off a familiar part, to save a change" {
  scenarios.run(main.main, () => {
    band = band_with_two_cues()
    _ = hand_out(band)
    band.set_absent(["cy"])
    band.set_absent(["di"])

    band.set_absent(["cy", "di"])
    expect trumpets(band) == ["solo-cue.pdf", "bass-cue.pdf"]
    band.set_absent(["di"])
    expect trumpets(band) == ["solo-cue.pdf", "trumpet.pdf"]
    band.set_absent([])
    expect trumpets(band) == ["trumpet.pdf", "trumpet.pdf"]
  })
}

test "the stand-in takes the next cue whatever their place on the roster" {
  scenarios.run(main.main, () => {
    band = band_with_two_cues(al_level: 3, bo_level: 2)
    _ = hand_out(band)
    band.set_absent(["cy"])
    expect trumpets(band) == ["bass-cue.pdf", "trumpet.pdf"]
    band.set_absent(["di"])
    expect trumpets(band) == ["solo-cue.pdf", "trumpet.pdf"]
  })
}

test "a stand-in whose cue is deleted gets the one that replaces it" {
  scenarios.run(main.main, () => {
    band = band_with_two_cues()
    _ = hand_out(band)
    band.set_absent(["cy"])
    band.put_part("march", "easy-cue.pdf", easy_cue)
    expect trumpets(band) == ["trumpet.pdf", "bass-cue.pdf"]

    expect band.delete("/pieces/march/parts/bass-cue.pdf").status() == 204
    expect trumpets(band) == ["trumpet.pdf", "easy-cue.pdf"]
  })
}

test "an event's changes are counted from its last plan" {
  scenarios.run(main.main, () => {
    band = band_with_two_cues()
    students = hand_out(band)
    everyday = students.map((_, student) => band.folder(student))
    band.put_event("spring", ["march"], absent: ["cy"])
    band.put_event("spring", ["march"], absent: ["di"])
    expect trumpets(band.at("spring")) == ["trumpet.pdf", "solo-cue.pdf"]

    ready = band.at("spring").get("/readiness")
    only_bo = `[{"piece":"march","student":"bo","part":"solo-cue.pdf"}]`
    expect ready.json_at("covers") == only_bo and ready.json_at("waiting") == only_bo
    expect students.map((_, student) => band.folder(student)) == everyday
  })
}

test "a new event's changes are counted from today's assignments" {
  scenarios.run(main.main, () => {
    band = band_with_two_cues()
    students = hand_out(band)
    band.set_absent(["cy"])
    band.put_event("spring", ["march"], absent: ["di"])
    expect trumpets(band.at("spring")) == ["trumpet.pdf", "solo-cue.pdf"]
    expect band.folder(students["bo"]).listing() == "march bass-cue.pdf*"
  })
}

test "a stand-in takes the next cue even if nobody has a familiar part" {
  scenarios.run(main.main, () => {
    band = band_with_two_cues()
    band.set_absent(["cy"])
    expect trumpets(band) == ["trumpet.pdf", "bass-cue.pdf"]
    band.set_absent(["di"])
    expect trumpets(band) == ["trumpet.pdf", "solo-cue.pdf"]
  })
}

test "a stand-in with no familiar part doesn't trade their cue for a harder one" {
  scenarios.run(main.main, () => {
    band = band_with_two_cues(al_level: 1)
    band.put_part("march", "bass-cue.pdf", easy_cue)
    band.set_absent(["cy"])
    band.put_part("march", "hard-cue.pdf", bass_cue)
    expect trumpets(band) == ["trumpet.pdf", "bass-cue.pdf"]
  })
}
