import server/scenarios
import ./clients { TestBand, brass_band }
import ./main

with scenarios

// The march's parts for Al, Bo and Cy.
fn parts(band: TestBand) -> List<Text> {
  report = band.get("/pieces/march/assignments")
  List.filled_by(
    report.int_at("assignments.size"),
    at => report.json_at("assignments.{at}.part").trim_chars("\""),
  )
}

fn uncovered(band: TestBand) -> List<Text> {
  report = band.get("/pieces/march/assignments")
  List.filled_by(report.int_at("uncovered.size"), at => report.text_at("uncovered.{at}.line"))
}

test "an absent player's line is reported until an alternate covers it" {
  scenarios.run(main.main, () => {
    band = brass_band()
    expect band.set_familiar("march", "bo", "trumpet").status() == 204
    expect parts(band) == ["trumpet", "trumpet", "tuba"] and uncovered(band).is_empty()

    band.set_absent(["cy"])
    expect uncovered(band) == ["bass"]
    expect band.get("/pieces/march/assignments").json_at("uncovered.0.suggestions")
      == `[{"instrument":"trumpet","max_difficulty":2,"lines":["bass"],"student":"al"}]`

    band.put_part("march", "cue", "instrument=trumpet&difficulty=3&line=bass&alternate=true")
    expect parts(band) == ["trumpet", "cue", "tuba"] and uncovered(band).is_empty()
    expect band.get("/pieces/march/assignments").json_at("assignments.1")
      == `{"student":"bo","is_absent":false,"part":"cue","familiar_part":"trumpet","is_moved":true}`

    band.set_absent([])
    expect parts(band) == ["trumpet", "trumpet", "tuba"]
  })
}

test "a student loses a part at once when they can no longer play it" {
  scenarios.run(main.main, () => {
    band = brass_band()
    expect band.set_familiar("march", "cy", "tuba").status() == 204
    match each(0..4) {
      0 => band.put_student("cy", [("tuba", 1)])
      1 => band.put_student("cy", [("flute", 6)])
      2 => band.put_part("march", "tuba", "instrument=tuba&difficulty=3&line=bass")
      else => expect band.delete("/pieces/march/parts/tuba").status() == 204
    }

    expect parts(band) == ["trumpet", "trumpet", "null"] and uncovered(band) == ["bass"]
  })
}

test "a line is reported when its player is removed, or when it becomes essential" {
  scenarios.run(main.main, () => {
    band = brass_band()
    expect band.delete("/students/cy").status() == 204
    expect uncovered(band) == ["bass"]
    band.put_piece("march", ["solo"], other_lines: ["bass"])
    expect uncovered(band) == ["solo"]
  })
}

test "a familiar part has to be one that the student can play" {
  scenarios.run(main.main, () => {
    band = brass_band()
    expect band.set_familiar("march", "al", "tuba").status() == 409
    expect band.set_familiar("march", "al", "kazoo").status() == 400
    expect band.set_familiar("march", "zed", "tuba").status() == 404
  })
}
