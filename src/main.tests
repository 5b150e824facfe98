// These tests run the real server on a simulated network, disk and clock.
import tasks
import server/access_test { Customer }
import server/request_search
import server/scenarios { anonymous, becomes_true, count_files_containing, day, kill, start, wait }
import server/two_worlds
import ./clients { log_in, new_band, sign_up }
import ./sample_bands { brass_band }

fn with_server(scenario: fn()) { scenarios.run(main, scenario) }

test "a band is founded once for each idempotency key, and survives a crash" with scenarios {
  with_server(() => {
    ann = sign_up("ann")
    for _ in 0..2 {
      expect ann.with_header("idempotency-key", "k").post("/bands", `{"title":"a"}`).status() == 201
    }

    kill()
    start([])
    expect ann.get("/bands").int_at("bands.size") == 1
  })
}

// The next tests find each route by themselves. If they can't make one work, call it here.
fn set_up_customer(name: Str) -> Customer {
  // The server ignores this code. Without one to copy, the access test takes the field for an
  // invitation's code, and then takes a band that the leaver founds with it for the customer's.
  band = new_band(name, founding_code: "x")
  (kid, leaver) = ("{name}-kid", "{name}-leaver")
  for student in [kid, leaver] { band.put_student(student, [("tuba", 3)]) }
  band.set_absent([kid])

  // Only the title has the customer's name in it. The access test has the other customer upload the
  // same file, under the same names, to their own band, and would then take those for a leak.
  _ = band.put(
    "/pieces/march",
    "\{\"title\":\"{name} march\",\"essential_lines\":[\"bass\",\"melody\"]}",
  )
  band.put_part("march", "tuba-1", "instrument=tuba&difficulty=2&line=bass")
  _ = band.set_familiar("march", kid, "tuba-1")
  band.pin("march", kid, "tuba-1")
  band.put_piece("waltz", [])
  band.put_event("spring", ["march", "waltz"], absent: [leaver])

  (player, leaving) = (band.enroll(kid), band.enroll(leaver))
  _ = band.try_download(player)
  _ = band.confirm(player, "march", "tuba-1", "an older draft")
  _ = band.at("spring").confirm(player, "march", "tuba-1", "an older draft")
  spare = log_in(name)
  Customer {
    people: [band.arranger, player],
    refused: [
      (
        player,
        "/bands/:band/* except /bands/:band/folder/* /bands/:band/events /bands/:band/events/:event/folder/*",
      ),
    ],
    leavers: [
      (spare, spare.new_request("POST", "/logout", "")),
      (leaving, band.arranger.new_request("DELETE", "{band.path}/students/{leaver}", "")),
    ],
  }
}

test "each route keeps bands apart" with scenarios {
  set_time_limit(5m)

  // An invitation's code is meant to work for whoever is handed it.
  access_test.run(with_server, set_up_customer, [:shared_input("POST /memberships", "code")])
}

test "no sequence of requests breaks a rule" (seed: request_search.Seed) with scenarios {
  request_search.run(with_server, seed, set_up_customer)
}

test "nobody else can tell that Ann has another band" with scenarios {
  set_time_limit(5m)
  two_worlds.run(with_server, worlds => {
    // Every word in the scene is tried in each part of each path, so a full set-up would take too
    // long.
    (ann, bo) = (new_band("ann").arranger, new_band("bo").arranger)
    founded = worlds.secretly(
      owner: ann,
      outsiders: [bo, anonymous()],
      () => ann.post("/bands", `{"title":"Jazz band"}`),
    )

    // The test can't make up a receipt's hash, or an event's date.
    jazz = clients.TestBand { arranger: ann, path: "/bands/{founded.text_at("id")}" }
    for outsider in [bo, anonymous()] {
      for folder in [jazz, jazz.at("march")] {
        _ = folder.confirm(outsider, "march", "tuba", "oom")
      }

      _ = clients.TestBand { ..jazz, arranger: outsider }.try_event("march", "2027-03-12", [], [])
    }
  })
}

test "a student can't tell what's in another's folder, or what they've downloaded" with scenarios {
  set_time_limit(5m)
  two_worlds.run(with_server, worlds => {
    band = new_band("ann")
    band.put_student("bo", [("horn", 1)])
    band.put_student("cy", [("tuba", 1)])
    band.put_piece("march", [])
    band.put_part("march", "horn", "instrument=horn&difficulty=1")
    band.put_event("march", ["march"])  // One name for both keeps the number of paths down.
    (bo, cy) = (band.enroll("bo"), band.enroll("cy"))
    _ = worlds.secretly(owner: cy, outsiders: [bo], () => {
      band.put_part("march", "tuba", "instrument=tuba&difficulty=1", "oom")
      _ = band.at("march").confirm(cy, "march", "tuba", "oom")
      band.try_download(cy)
    })

    // This would be a right guess.
    for folder in [band, band.at("march")] { _ = folder.confirm(bo, "march", "tuba", "oom") }
  })
}

// This runs many times, with a crash, a power loss or a bad disk at each write and sync in turn.
test "whatever fails, a flag is clear only if the student was sent the current file"
    with scenarios {
  with_server(() => {
    band = brass_band()
    cy = band.enroll("cy")
    expect band.try_download(cy).body == "oom"

    upload =
      simulate(() => band.upload("march", "tuba", "instrument=tuba&difficulty=2&line=bass", "new"))
    is_changed = band.folder(cy).files[0].is_changed
    contents = band.try_download(cy).body
    expect contents == if is_changed { "new" } else { "oom" }
    if upload.end is :status(204) { expect is_changed }
  })
}

test "whatever fails, a receipt that was answered is kept, with its familiar part" with scenarios {
  with_server(() => {
    band = brass_band()
    cy = band.enroll("cy")
    receipt = simulate(() => band.confirm(cy, "march", "tuba", "oom"))
    is_clear = not band.folder(cy).files[0].is_changed
    familiar = band.report().of("cy").familiar_part
    expect if is_clear { familiar == "tuba" } else { familiar is none }
    if receipt.end is :status(204) { expect is_clear }
  })
}

test "an absence, an upload and a change of level at once leave the best seating" with scenarios {
  with_server(() => {
    band = brass_band()
    simulate(only: [], () => {
      _ = tasks.all(
        () => band.set_absent(["cy"]),
        () => band.put_part(
          "march",
          "cue",
          "instrument=trumpet&difficulty=3&line=bass&alternate=true",
        ),
        () => band.put_student("bo", [("trumpet", 2)]),
        () => band.put_student("al", [("trumpet", 3)]),
      )
    })

    report = band.report()
    expect report.of("al").part == "cue" and report.of("bo").part == "trumpet"
  })
}

test "whatever fails, an upload changes today and every event, or none of them" with scenarios {
  with_server(() => {
    band = brass_band()
    band.set_absent(["cy"])
    for name in ["spring", "tryout"] { band.put_event(name, ["march"], absent: ["cy"]) }

    upload = simulate(
      () => band.upload("march", "cue", "instrument=trumpet&difficulty=3&line=bass", "low")
    )
    gaps = band.report().uncovered.size
    for name in ["spring", "tryout"] {
      expect band.at(name).get("/readiness").int_at("uncovered.size") == gaps
    }

    if upload.end is :status(204) { expect gaps == 0 }
  })
}

test "an event that's put during a receipt, a deletion and an absence has the right plan"
    with scenarios {
  with_server(() => {
    (band, _, bo, _) = sample_bands.band_with_two_pieces()
    band.put_event("spring", ["march", "waltz"])
    simulate(only: [], () => {
      _ = tasks.all(
        () => band.put_event("spring", ["march"], absent: ["al", "cy"]),
        () => expect band.at("spring").confirm(bo, "march", "cue.pdf", "low").status() == 204,
        () => band.put_student("di", [("trumpet", 2)]),
        () => band.set_absent(["bo"]),
        () => expect band.delete("/pieces/waltz").status() == 204,
      )
    })

    expect band.get("/events/spring/readiness").body
      == `{"uncovered":[],"covers":[{"piece":"march","student":"bo","part":"cue.pdf"}],`
        + `"waiting":[{"piece":"march","student":"di","part":"trumpet.pdf"}],"is_best":true}`
  })
}

test "an old session needs the password to delete the account" with scenarios {
  with_server(() => {
    ann = sign_up("ann")
    wait(day)
    expect ann.delete("/me").status() == 403
    expect ann.call("DELETE", "/me", `{"password":"ann password"}`).status() == 204
  })
}

test "when an arranger closes their account, the band and its files go too" with scenarios {
  with_server(() => {
    band = brass_band()
    band.put_part("march", "tuba", "instrument=tuba&difficulty=2", "a private draft")
    cy = band.enroll("cy")
    expect band.arranger.delete("/me").status() == 204
    expect becomes_true(5m, () => count_files_containing("a private draft") == 0)
    expect cy.get("/bands").int_at("bands.size") == 0
  })
}
