import json
import server/scenarios { TestClient, start }
import ./clients { brass_band, sign_up }
import ./main

with scenarios

const code = "brass-and-reeds"

fn found(client: TestClient, sent_code: Str) -> scenarios.Reply {
  client.post("/bands", json.object().put("title", "Jazz").put("code", sent_code).finish())
}

fn is_wrong_code(reply: scenarios.Reply) -> Bool {
  reply.status() == 403 and reply.text_at("error") == "wrong_code"
}

test "with a founding code set, founding a band takes it, and nothing else does" {
  scenarios.run(main.main, () => {
    band = brass_band()
    start(["FOUNDING_CODE={code}"])
    eve = sign_up("eve")
    expect is_wrong_code(eve.post("/bands", `{"title":"Jazz"}`))
    expect is_wrong_code(found(eve, "brass"))
    expect eve.get("/bands").int_at("bands.size") == 0
    expect found(eve, code).status() == 201

    band.set_absent(["cy"])
    _ = band.enroll("bo")
  })
}

test "without a founding code, anyone may found a band, and a code is ignored" {
  scenarios.run(main.main, () => {
    sent = each(`"brass"`, `""`, "null", "7")
    expect sign_up("eve").post("/bands", "\{\"title\":\"Jazz\",\"code\":{sent}}").status() == 201
  })
}

test "an empty founding code stops the server before it opens its data" {
  scenarios.run(main.main, autostart: false, () => {
    ended = scenarios.run_command("FOUNDING_CODE= DATA=data")
    expect ended.exit_code == 2 and ended.stderr.contains("FOUNDING_CODE")
    expect scenarios.count_files_containing("") == 0
  })
}
