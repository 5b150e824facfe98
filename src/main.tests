// These tests run the real server on a simulated network, disk and clock.
import server/access_test { Customer }
import server/request_search
import server/scenarios { anonymous, day, kill, start, wait }
import server/two_worlds
import ./clients { log_in, new_band, sign_up }

fn with_server(scenario: fn()) { scenarios.run(main, scenario) }

test "a band is founded once for each idempotency key, and survives a crash" with scenarios {
  with_server(() => {
    ann = sign_up("ann")
    for _ in 0..2 {
      expect ann.with_header("idempotency-key", "k").post("/bands", `{"title":"a"}`).status() == 201
    }

    kill()
    start([])
    expect ann.get("/bands").int_at("bands.size") == 1
  })
}

// The next tests find each route by themselves. If they can't make one work, call it here.
fn set_up_customer(name: Str) -> Customer {
  band = new_band(name)
  (kid, leaver) = ("{name}-kid", "{name}-leaver")
  for student in [kid, leaver] { band.put_student(student, [("tuba", 3)]) }
  band.set_absent([kid])

  piece = "{name}-march"
  band.put_piece(piece, ["bass", "melody"])

  // The file doesn't have the customer's name in it. The access test has the other customer upload
  // the same bytes to their own band, and would then take them for a leak.
  band.put_part(piece, "{name}-tuba", "instrument=tuba&difficulty=2&line=bass")
  _ = band.set_familiar(piece, kid, "{name}-tuba")

  (player, leaving) = (band.enroll(kid), band.enroll(leaver))
  _ = player.post("{band.path}/folder/{piece}/download", "")
  spare = log_in(name)
  Customer {
    people: [band.arranger, player],
    refused: [(player, "/bands/:band/* except /bands/:band/folder/*")],
    leavers: [
      (spare, spare.new_request("POST", "/logout", "")),
      (leaving, band.arranger.new_request("DELETE", "{band.path}/students/{leaver}", "")),
    ],
  }
}

test "each route keeps bands apart" with scenarios {
  set_time_limit(5m)

  // An invitation's code is meant to work for whoever is handed it.
  access_test.run(with_server, set_up_customer, [:shared_input("POST /memberships", "code")])
}

test "no sequence of requests breaks a rule" (seed: request_search.Seed) with scenarios {
  request_search.run(with_server, seed, set_up_customer)
}

test "nobody else can tell that Ann has another band" with scenarios {
  two_worlds.run(with_server, worlds => {
    // Every word in the scene is tried in each part of each path, so a full set-up would take too
    // long.
    (ann, bo) = (new_band("ann").arranger, new_band("bo").arranger)
    _ = worlds.secretly(
      owner: ann,
      outsiders: [bo, anonymous()],
      () => ann.post("/bands", `{"title":"Jazz band"}`),
    )
  })
}

test "an old session needs the password to delete the account" with scenarios {
  with_server(() => {
    ann = sign_up("ann")
    wait(day)
    expect ann.delete("/me").status() == 403
    expect ann.call("DELETE", "/me", `{"password":"ann password"}`).status() == 204
  })
}
