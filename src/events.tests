import server/scenarios { power_loss, start, wait }
import ./clients { TestBand, sign_up }
import ./main
import ./sample_bands { brass_band, band_with_two_pieces }

with scenarios

const spring =
  `{"title":"The spring","date":"2027-03-12","pieces":["waltz","march"],"absent":["cy"]}`

test "an event is kept as it was put, even after its date, until it's deleted" {
  scenarios.run(main.main, () => {
    band = band_with_two_pieces().0
    band.put_event("spring", ["march"], absent: ["cy", "al", "cy"])
    expect band.get("/events/spring").json_at("absent") == `["cy","al"]`

    expect band.put("/events/spring", spring).status() == 204
    power_loss()
    start([])
    wait(12 * scenarios.day)
    expect band.get("/events/spring").body == spring

    expect band.delete("/events/spring").status() == 204
    expect band.get("/events/spring").status() == 404
    expect band.delete("/events/spring").status() == 404
  })
}

test "a student lists events by date and then name, with no word of who's absent" {
  scenarios.run(main.main, () => {
    band = brass_band()
    band.put_event("spring", ["march"], absent: ["cy"])
    band.put_event("tryout", ["march"], absent: ["cy"], date: "2027-03-05")
    band.put_event("gala", [])
    listed = band.enroll("bo").get("{band.path}/events").body
    expect listed
      == `{"events":[{"event":"tryout","title":"The tryout","date":"2027-03-05"},`
        + `{"event":"gala","title":"The gala","date":"2027-03-12"},`
        + `{"event":"spring","title":"The spring","date":"2027-03-12"}]}`
    expect band.get("/events").body == listed
    expect sign_up("eve").get("{band.path}/events").status() == 404
  })
}

test "only the arranger puts, reads or deletes an event" {
  scenarios.run(main.main, () => {
    (band, _, bo, _) = band_with_two_pieces()
    expect band.put("/events/spring", spring).status() == 204
    for (client, status) in [(bo, 403), (sign_up("eve"), 404)] {
      other = TestBand { ..band, arranger: client }
      for path in ["/events/spring", "/events/unknown"] {
        replies = [
          other.put(path, spring),
          other.put(path, `{}`),
          other.get(path),
          other.delete(path),
        ]
        expect replies.all(reply => reply.status() == status)
      }
    }

    expect band.get("/events/spring").body == spring
  })
}

test "a bad event is refused, and the saved one is as it was" {
  scenarios.run(main.main, () => {
    band = band_with_two_pieces().0
    expect band.put("/events/spring", spring).status() == 204
    for date in [
      "2027-02-29", "2027-13-01", "2027-3-5", "20270312", "2027-03-12T00:00:00Z", " 2027-03-12", "",
    ] {
      expect band.try_event("spring", date, [], []).status() == 400
    }

    expect band.try_event("spring", "2027-03-12", ["march", "waltz", "march"], []).status() == 400
    expect band.put("/events/spring", spring.replace(`,"absent":["cy"]`, "")).status() == 400
    expect band.try_event("Spring", "2027-03-12", [], [])
      .text_at("message")
      .contains(music.name_rule)

    long_name = "z".repeat(64)
    for names in [["polka", long_name[..]], ["zed", long_name[..]]] {
      for reply in [
        band.try_event("spring", "2027-03-12", names, []),
        band.try_event("spring", "2027-03-12", [], names),
      ] {
        expect reply.status() == 400 and names.all(name => reply.text_at("message").contains(name))
      }
    }

    expect band.get("/events/spring").body == spring
    band.put_event("leap", [], date: "2028-02-29")
  })
}

test "a band has at most 20 events" {
  scenarios.run(main.main, () => {
    band = brass_band()
    for number in 0..20 { band.put_event("e{number}", []) }

    expect band.try_event("extra", "2027-03-12", [], []).status() == 409
    band.put_event("e0", ["march"])
    expect band.delete("/events/e1").status() == 204
    band.put_event("extra", [])
  })
}

test "a band's events list at most 200 pieces between them" {
  scenarios.run(main.main, () => {
    band = clients.new_band("ann")
    names = List.filled_by(21, number => "p{number}")
    for name in names { band.put_piece(name, []) }

    pieces = names.map(name => name[..])
    for number in 0..10 { band.put_event("e{number}", pieces[..20]) }

    expect band.try_event("extra", "2027-03-12", pieces[..1], []).status() == 409
    expect band.try_event("e0", "2027-03-12", pieces, []).status() == 409
    band.put_event("e0", pieces[2..])
    band.put_event("extra", pieces[..1])
  })
}

test "a deleted piece and a student who has left drop out of every event, and don't come back" {
  scenarios.run(main.main, () => {
    band = band_with_two_pieces().0
    for name in ["spring", "tryout"] {
      band.put_event(name, ["waltz", "march"], absent: ["cy", "al"])
    }

    expect band.delete("/pieces/waltz").status() == 204
    expect band.delete("/students/cy").status() == 204
    band.put_piece("waltz", [])
    band.put_student("cy", [("tuba", 2)])
    for name in ["spring", "tryout"] {
      event = band.get("/events/{name}")
      expect event.json_at("pieces") == `["march"]` and event.json_at("absent") == `["al"]`
    }
  })
}
