// A student who is pinned to a part stays on it.
import json
import tasks
import server/scenarios { TestClient, kill, start }
import ./clients { TestBand, sign_up }
import ./main
import ./sample_bands { band_with_two_cues, hand_out, solo_cue, trumpets }
import ./views { Assignment }

with scenarios

fn with_band(scene: fn(TestBand, Map<Text, TestClient>)) {
  scenarios.run(main.main, () => {
    band = band_with_two_cues()
    scene(band, hand_out(band))
  })
}

test "someone else covers in place of a pinned student" {
  with_band((band, students) => {
    band.pin("march", "al", "trumpet.pdf")
    band.set_absent(["di"])
    expect trumpets(band) == ["trumpet.pdf", "solo-cue.pdf"] and band.report().pinned() == ["al"]
    expect band.folder(students["al"]).listing() == "march trumpet.pdf"
    expect band.folder(students["bo"]).listing() == "march solo-cue.pdf*"
  })
}

test "a pin takes a stand-in back at once, and removing it changes no part that it needn't" {
  with_band((band, students) => {
    band.set_absent(["cy"])
    band.set_absent(["di"])
    expect trumpets(band) == ["trumpet.pdf", "solo-cue.pdf"]

    band.pin("march", "bo", "trumpet.pdf")
    expect trumpets(band) == ["solo-cue.pdf", "trumpet.pdf"]
    expect band.folder(students["al"]).listing() == "march solo-cue.pdf*"
    expect band.folder(students["bo"]).listing() == "march trumpet.pdf"

    for _ in 0..2 {
      band.unpin("march", "bo")
      expect trumpets(band) == ["solo-cue.pdf", "trumpet.pdf"] and band.report().pinned().is_empty()
    }
  })
}

test "a student who is pinned to an alternate has it, here or away, and it isn't familiar" {
  with_band((band, students) => {
    band.pin("march", "al", "solo-cue.pdf")
    expect trumpets(band) == ["solo-cue.pdf", "trumpet.pdf"]
    expect band.folder(students["al"]).listing() == "march solo-cue.pdf*"
    expect json.encode(band.report().of("al"))
      == `{"student":"al","is_absent":false,"part":"solo-cue.pdf","familiar_part":"trumpet.pdf",`
        + `"is_moved":true,"is_pinned":true,"pinned_part":"solo-cue.pdf"}`

    band.set_absent(["di"])
    expect trumpets(band) == ["solo-cue.pdf", "trumpet.pdf"]
    band.set_absent(["al", "di"])
    expect trumpets(band) == ["solo-cue.pdf", "solo-cue.pdf"]

    band.set_absent([])
    band.unpin("march", "al")
    expect trumpets(band) == ["trumpet.pdf", "trumpet.pdf"]
  })
}

test "a pin replaces the student's last, may share a part, and outlasts a restart" {
  with_band((band, _) => {
    band.pin("march", "bo", "bass-cue.pdf")
    band.pin("march", "bo", "solo-cue.pdf")
    band.pin("march", "al", "solo-cue.pdf")
    expect trumpets(band) == ["solo-cue.pdf", "solo-cue.pdf"]
      and band.report().pinned() == ["al", "bo"]

    kill()
    start([])
    expect trumpets(band) == ["solo-cue.pdf", "solo-cue.pdf"]
      and band.report().pinned() == ["al", "bo"]
  })
}

test "a pin plans the piece again in its events" {
  with_band((band, students) => {
    spring = band.at("spring")
    band.put_event("spring", ["march"], absent: ["cy"])
    band.put_event("spring", ["march"], absent: ["di"])
    expect trumpets(spring) == ["trumpet.pdf", "solo-cue.pdf"]

    band.pin("march", "bo", "trumpet.pdf")
    expect trumpets(spring) == ["solo-cue.pdf", "trumpet.pdf"]
      and spring.report().pinned() == ["bo"]
    ready = spring.get("/readiness")
    only_al = `[{"piece":"march","student":"al","part":"solo-cue.pdf"}]`
    expect ready.json_at("covers") == only_al and ready.json_at("waiting") == only_al
    expect trumpets(band) == ["trumpet.pdf", "trumpet.pdf"]
    for name in ["al", "bo"] {
      expect band.folder(students[name]).listing() == "march trumpet.pdf"
    }
  })
}

test "a pin ends with its part, and doesn't come back with it" {
  with_band((band, _) => {
    band.pin("march", "al", "solo-cue.pdf")
    expect band.delete("/pieces/march/parts/solo-cue.pdf").status() == 204
    expect trumpets(band) == ["trumpet.pdf", "trumpet.pdf"] and band.report().pinned().is_empty()

    band.put_part("march", "solo-cue.pdf", solo_cue)
    expect trumpets(band) == ["trumpet.pdf", "trumpet.pdf"] and band.report().pinned().is_empty()
  })
}

test "only the arranger sets a pin, and only for a piece, a student and a part that exist" {
  with_band((band, students) => {
    expect band.try_pin("march", "zed", "trumpet.pdf").status() == 404
    expect band.try_pin("waltz", "al", "trumpet.pdf").status() == 404
    expect band.try_pin("march", "al", "nope.pdf").status() == 400
    for (caller, status) in [(students["bo"], 403), (sign_up("eve"), 404)] {
      other = TestBand { ..band, arranger: caller }
      expect other.try_pin("march", "bo", "trumpet.pdf").status() == status
    }

    expect trumpets(band) == ["trumpet.pdf", "trumpet.pdf"] and band.report().pinned().is_empty()
  })
}

test "only the arranger removes a pin, and only for a piece and a student that exist" {
  with_band((band, students) => {
    band.pin("march", "bo", "trumpet.pdf")
    expect band.delete("/pieces/march/pins/zed").status() == 404
    expect band.delete("/pieces/waltz/pins/bo").status() == 404
    expect students["bo"].delete("{band.path}/pieces/march/pins/bo").status() == 403
    expect sign_up("eve").delete("{band.path}/pieces/march/pins/bo").status() == 404
    expect band.report().pinned() == ["bo"]
  })
}

test "a pinned student stays even if a line goes uncovered, and isn't suggested for it" {
  with_band((band, _) => {
    band.put_event("spring", ["march"], absent: ["cy"])
    band.set_absent(["cy"])
    band.pin("march", "bo", "trumpet.pdf")
    for occasion in [band, band.at("spring")] {
      report = occasion.report()
      expect report.of("bo").part == "trumpet.pdf" and report.is_best
      expect json.encode(report.uncovered)
        == `[{"line":"bass","suggestions":[`
          + `{"instrument":"trumpet","max_difficulty":2,"lines":["bass"],"student":"al"},`
          + `{"instrument":"oboe","max_difficulty":2,"lines":["bass"],"student":"di"}]}]`
    }
  })
}

test "a pin to a part that the student can't play is refused, and their last one stays" {
  with_band((band, _) => {
    band.pin("march", "al", "solo-cue.pdf")
    expect band.try_pin("march", "al", each("bass-cue.pdf", "tuba.pdf")).status() == 409
    expect trumpets(band) == ["solo-cue.pdf", "trumpet.pdf"] and band.report().pinned() == ["al"]
  })
}

test "a pin is ignored while its student can't play the part, and can be removed meanwhile" {
  with_band((band, _) => {
    band.put_event("spring", ["march"])
    band.pin("march", "al", "solo-cue.pdf")
    if each(true, false) {
      band.put_student("al", [("trumpet", 1)])
    } else {
      band.put_part("march", "solo-cue.pdf", "instrument=trumpet&difficulty=3&line=solo")
    }

    for occasion in [band, band.at("spring")] {
      expect trumpets(occasion) == ["trumpet.pdf", "trumpet.pdf"]
        and occasion.report().pinned().is_empty()
    }

    is_removed = each(true, false)
    if is_removed { band.unpin("march", "al") }
    band.put_student("al", [("trumpet", 3)])
    for occasion in [band, band.at("spring")] {
      expect trumpets(occasion)[0] == if is_removed { "trumpet.pdf" } else { "solo-cue.pdf" }
      expect occasion.report().pinned().has("al") != is_removed
    }
  })
}

test "a pin shows in both reports for as long as it lasts, even while it's ignored" {
  scenarios.run(main.main, () => {
    band = clients.new_band("ann")
    band.put_student("al", [("trumpet", 2)])
    band.put_student("cy", [("tuba", 2)])
    band.put_piece("march", ["melody"], other_lines: ["solo"])
    band.put_part("march", "trumpet.pdf", "instrument=trumpet&difficulty=1&line=melody")
    band.put_part("march", "solo.pdf", solo_cue)
    band.put_event("spring", ["march"])

    band.pin("march", "al", "solo.pdf")
    al = band.report().of("al")
    expect al.part == "solo.pdf" and al.pinned_part == "solo.pdf" and al.is_pinned
    expect_in_both(band, al)

    band.put_part("march", "solo.pdf", "instrument=trumpet&difficulty=3&line=solo&alternate=true")
    ignored = Assignment { ..al, part: "trumpet.pdf", is_pinned: false }
    expect_in_both(band, ignored)
    kill()
    start([])
    expect_in_both(band, ignored)

    band.put_student("al", [("trumpet", 3)])
    expect_in_both(band, al)
    for occasion in [band, band.at("spring")] {
      expect occasion.report().uncovered_lines() == ["melody"]
    }

    band.put_student("al", [])
    expect_in_both(band, Assignment { ..ignored, part: none })
    expect band.delete("/pieces/march/parts/solo.pdf").status() == 204
    expect_in_both(band, Assignment { ..ignored, part: none, pinned_part: none })
  })
}

// Today's report and the spring's have this row, and Cy has no pin in either.
fn expect_in_both(band: TestBand, row: Assignment) {
  for report in [band.report(), band.at("spring").report()] {
    expect report.of(row.student) == row and report.of("cy").pinned_part is none
  }
}

test "a pin outlasts putting its piece, its part or its student again, and holds in a new event" {
  with_band((band, _) => {
    band.pin("march", "al", "solo-cue.pdf")
    band.put_piece("march", ["melody", "bass"], other_lines: ["solo"])
    band.put_part("march", "solo-cue.pdf", solo_cue, "a new draft")
    band.put_student("al", [("trumpet", 3)])
    band.put_event("spring", ["march"], absent: ["al"])
    for occasion in [band, band.at("spring")] {
      expect trumpets(occasion) == ["solo-cue.pdf", "trumpet.pdf"]
        and occasion.report().pinned() == ["al"]
    }
  })
}

test "a new student or piece doesn't inherit the pin of one that had the same name" {
  with_band((band, _) => {
    band.put_event("spring", ["march"])
    band.pin("march", "al", "solo-cue.pdf")
    if each(true, false) {
      expect band.delete("/students/al").status() == 204
      band.put_student("al", [("trumpet", 2)])
    } else {
      expect band.delete("/pieces/march").status() == 204
      band.put_piece("march", ["solo"])
      band.put_part("march", "solo-cue.pdf", solo_cue)
      band.put_event("spring", ["march"])
    }

    expect band.report().pinned().is_empty() and band.at("spring").report().pinned().is_empty()
  })
}

test "a pin makes no part familiar, and removing one that isn't there plans nothing again" {
  scenarios.run(main.main, () => {
    band = band_with_two_cues()
    spring = band.at("spring")
    band.put_event("spring", ["march"], absent: ["di"])
    band.pin("march", "al", "trumpet.pdf")
    expect spring.report().of("al").familiar_part is none

    band.download(band.enroll("al"), "march")
    expect band.report().of("al").familiar_part == "trumpet.pdf"

    // Once Bo has learned the melody, a new plan has Ed cover instead.
    band.put_student("ed", [("trumpet", 2)])
    band.download(band.enroll("bo"), "march")
    planned = spring.report()
    expect planned.of("bo").part == "solo-cue.pdf"

    band.unpin("march", "bo")
    expect spring.report() == planned
    band.unpin("march", "al")
    expect spring.report().of("ed").part == "solo-cue.pdf"
  })
}

test "a regular part that's first downloaded while pinned or covering is kept until another is named" {
  scenarios.run(main.main, () => {
    band = band_with_two_cues()
    band.put_student("al", [("trumpet", 1), ("tuba", 2)])
    expect band.delete("/pieces/march/parts/bass-cue.pdf").status() == 204
    if each(true, false) { band.pin("march", "al", "tuba.pdf") } else { band.set_absent(["cy"]) }
    band.download(band.enroll("al"), "march")

    band.unpin("march", "al")
    band.set_absent([])
    expect trumpets(band) == ["tuba.pdf", "trumpet.pdf"]
    expect not band.report().of("al").is_moved

    expect band.set_familiar("march", "al", "trumpet.pdf").status() == 204
    expect trumpets(band) == ["trumpet.pdf", "trumpet.pdf"]
  })
}

test "whatever fails, a pin holds today and in its event, or in neither" {
  with_band((band, _) => {
    band.put_event("spring", ["march"])
    reply = simulate(() => band.try_pin("march", "al", "solo-cue.pdf"))
    is_pinned = band.report().pinned() == ["al"]
    for occasion in [band, band.at("spring")] {
      expect trumpets(occasion)[0] == if is_pinned { "solo-cue.pdf" } else { "trumpet.pdf" }
      expect occasion.report().pinned().has("al") == is_pinned
    }

    if reply.end is :status(204) { expect is_pinned }
  })
}

test "no pin is lost among other pins, a download, an absence and a new event at once" {
  scenarios.run(main.main, () => {
    band = band_with_two_cues()
    cy = band.enroll("cy")
    band.pin("march", "ed", "trumpet.pdf")
    simulate(only: [], () => {
      _ = tasks.all(
        () => band.pin("march", "al", "solo-cue.pdf"),
        () => band.pin("march", "bo", "bass-cue.pdf"),
        () => band.download(cy, "march"),
        () => band.set_absent(["cy"]),
        () => band.put_event("spring", ["march"], absent: ["di"]),
      )
    })

    for occasion in [band, band.at("spring")] {
      expect trumpets(occasion) == ["solo-cue.pdf", "bass-cue.pdf"]
      expect occasion.report().pinned() == ["al", "bo", "ed"]
    }
  })
}
