import server/scenarios { power_loss, start }
import ./clients { TestBand }
import ./main
import ./sample_bands { band_with_cue, band_with_two_pieces }

with scenarios

fn readiness(event: TestBand) -> Readiness { json.decode<Readiness>(event.get("/readiness").body) }

fn words(seats: [Seat]) -> Text {
  seats.map(seat => "{seat.piece} {seat.student} {seat.part}").join(", ")
}

fn covers(event: TestBand) -> Text { words(readiness(event).covers) }
fn waiting(event: TestBand) -> Text { words(readiness(event).waiting) }

test "a concert is made ready, while today goes its own way" {
  scenarios.run(main.main, () => {
    (band, al, bo, cy) = band_with_two_pieces()
    (spring, tryout, pieces) = (band.at("spring"), band.at("tryout"), ["march", "waltz"])
    today = band.snapshot([al, bo, cy], pieces)
    band.put_event("spring", ["waltz", "march"], absent: ["cy"])
    expect spring.get("/readiness").body
      == `{"uncovered":[{"piece":"waltz","line":"bass"}],`
        + `"covers":[{"piece":"march","student":"bo","part":"cue.pdf"}],`
        + `"waiting":[{"piece":"march","student":"bo","part":"cue.pdf"}],"is_best":true}`
    expect spring.folder(bo).listing() == "waltz trumpet.pdf, march cue.pdf*"

    // Bo gets the cue early.
    expect spring.get_file(bo, "march").body == "low" and waiting(spring) == "march bo cue.pdf"
    expect spring.confirm(bo, "march", "cue.pdf", "low").status() == 204
    power_loss()
    start([])
    expect spring.folder(bo).listing() == "waltz trumpet.pdf, march cue.pdf"
      and waiting(spring) == ""
    expect band.snapshot([al, bo, cy], pieces) == today

    planned = (spring.snapshot([al, bo, cy], pieces), readiness(spring))
    absences: List<List<Str>> = [["al", "bo"], ["cy"], []]
    for absent in absences {
      band.set_absent(absent)
      expect (spring.snapshot([al, bo, cy], pieces), readiness(spring)) == planned
      if absent == ["cy"] {
        expect band.folder(bo).listing() == "march cue.pdf*, waltz trumpet.pdf"
      }
    }

    // The arranger fills the gap, and revises the march.
    band.put_part(
      "waltz",
      "low.pdf",
      "instrument=trumpet&difficulty=3&line=bass&alternate=true",
      "hum",
    )
    band.put_part("march", "trumpet.pdf", "instrument=trumpet&difficulty=2&line=melody", "tootle")
    band.put_part("march", "tuba.pdf", "instrument=tuba&difficulty=2&line=bass", "oompah")
    expect readiness(spring).uncovered.is_empty()
    expect covers(spring) == "waltz bo low.pdf, march bo cue.pdf"
    expect waiting(spring) == "waltz bo low.pdf, march al trumpet.pdf"
    expect spring.folder(cy).listing() == "waltz tuba.pdf, march tuba.pdf*"
    band.download(al, "march")
    expect waiting(spring) == "waltz bo low.pdf"

    // Cy can come after all, and then can't.
    band.put_event("spring", ["waltz", "march"])
    expect covers(spring) == "" and waiting(spring) == "march bo trumpet.pdf, march cy tuba.pdf"
    band.put_event("spring", ["waltz", "march"], absent: ["cy"])
    expect spring.folder(bo).listing() == "waltz low.pdf*, march cue.pdf"
    expect waiting(spring) == "waltz bo low.pdf"
    band.put_event("tryout", ["march"], absent: ["cy"], date: "2027-03-05")
    expect tryout.folder(bo).listing() == "march cue.pdf*"

    // The waltz is dropped, and Cy leaves and joins again.
    expect band.delete("/pieces/waltz").status() == 204
    expect band.delete("/students/cy").status() == 204
    band.put_student("cy", [("tuba", 2)])
    expect clients.accept_code(cy, band.invite("cy")).status() == 201
    for event in [spring, tryout] {
      expect event.folder(bo).listing() == "march trumpet.pdf*"
        and event.folder(cy).listing() == "march tuba.pdf*"
    }

    band.download(cy, "march")
    expect band.report().of("cy").familiar_part == "tuba.pdf"
    expect spring.report().of("cy").familiar_part == "tuba.pdf"
    expect band.delete("/events/tryout").status() == 204
    expect bo.get("{tryout.path}/folder").status() == 404
  })
}

test "a cover is moved or on an alternate, and a student waits even with no account" {
  scenarios.run(main.main, () => {
    band = band_with_cue()
    band.put_student("abe", [("trumpet", 2), ("tuba", 2)])
    band.put_student("di", [("flute", 1)])
    expect band.set_familiar("march", "abe", "trumpet.pdf").status() == 204
    expect band.set_familiar("march", "bo", "cue.pdf").status() == 204
    band.put_event("spring", ["march"], absent: ["cy"])
    band.put_event("tryout", ["march"], absent: ["bo", "cy"])
    expect covers(band.at("spring")) == "march bo cue.pdf"
    expect covers(band.at("tryout")) == "march abe tuba.pdf"
    expect waiting(band.at("tryout")) == "march abe tuba.pdf, march al trumpet.pdf"
  })
}

test "a stand-in shows once they've learned another part, though the event was put before that" {
  scenarios.run(main.main, () => {
    band = clients.new_band("ann")
    band.put_student("bo", [("trumpet", 3)])
    band.put_piece("march", ["melody"], other_lines: ["harmony"])
    band.put_part("march", "first.pdf", "instrument=trumpet&difficulty=2&line=melody")
    band.put_part("march", "second.pdf", "instrument=trumpet&difficulty=1&line=harmony")
    band.put_student("al", [("trumpet", 2)])
    band.put_event("spring", ["march"], absent: ["bo"])
    (spring, al, bo) = (band.at("spring"), band.enroll("al"), band.enroll("bo"))
    planned = spring.report()
    expect band.folder(al).listing() == "march second.pdf*"
      and spring.folder(al).listing() == "march first.pdf*"
    expect covers(spring) == ""

    is_download = each(true, false)
    for (student, part) in [(al, "second.pdf"), (bo, "first.pdf")] {
      if is_download {
        band.download(student, "march")
      } else {
        expect band.confirm(student, "march", part, "notes").status() == 204
      }
    }

    expect covers(spring) == "march al first.pdf" and waiting(spring) == "march al first.pdf"
    report = spring.report()
    expect report.of("al").familiar_part == "second.pdf" and report.of("al").is_moved
    expect report.is_best and report.parts() == planned.parts()
  })
}

test "gaps go in playing order and then the piece's order, and are only for the arranger" {
  scenarios.run(main.main, () => {
    (band, _, bo, _) = band_with_two_pieces()
    band.put_event("spring", ["waltz", "march"], absent: ["al", "bo", "cy"])
    expect readiness(band.at("spring")).uncovered.map(gap => "{gap.piece} {gap.line}")
      == ["waltz melody", "waltz bass", "march melody", "march bass"]

    band.put_event("spring", [])
    expect band.get("/events/spring/readiness").body
      == `{"uncovered":[],"covers":[],"waiting":[],"is_best":true}`
    expect band.get("/events/tryout/readiness").status() == 404
    expect bo.get("{band.path}/events/spring/readiness").status() == 403
    expect clients.sign_up("eve").get("{band.path}/events/spring/readiness").status() == 404
  })
}
