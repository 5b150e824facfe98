import json
import random
import server/scenarios { TestClient, start }
import ./clients { sign_up }
import ./main
import ./sample_bands { brass_band }

with scenarios

const code = "brass-and-reeds"

fn found(client: TestClient, sent_code: Str) -> scenarios.Reply {
  client.post("/bands", json.object().put("title", "Jazz").put("code", sent_code).finish())
}

fn is_wrong_code(reply: scenarios.Reply) -> Bool {
  reply.status() == 403 and reply.text_at("error") == "wrong_code"
}

test "with a founding code set, founding a band takes it, and nothing else does" {
  scenarios.run(main.main, () => {
    band = brass_band()
    start(["FOUNDING_CODE={code}"])
    eve = sign_up("eve")
    expect is_wrong_code(eve.post("/bands", `{"title":"Jazz"}`))
    expect is_wrong_code(found(eve, "brass"))
    expect eve.get("/bands").int_at("bands.size") == 0
    expect found(eve, code).status() == 201

    band.set_absent(["cy"])
    _ = band.enroll("bo")
  })
}

// The code, or something close to it, as JSON.
fn random_guess(edit rng: random.Rng) -> Text {
  at = rng.below(code.size + 1)
  extras: [Str; 4] = [" ", "\n", "\0", "s"]
  match rng.below(6) {
    0 => json.quote(code)
    1 => json.quote(code[..at])
    2 => json.quote(code[at..])
    3 => json.quote("{code[..at]}{extras[rng.below(4)]}{code[at..]}")
    4 => json.quote("{code[..at]}{code[at..].upper_ascii()}")
    else => copy ["null", "true", "0", `["brass-and-reeds"]`][rng.below(4)]
  }
}

test "only the exact code founds a band, and it's never shown, logged or saved" (seed: u64) {
  scenarios.run(main.main, autostart: false, () => {
    var rng = random.new(seed), founded = 0
    since = scenarios.checkpoint()
    start(["FOUNDING_CODE={code}"])
    eve = sign_up("eve")
    for number in 0..10 {
      guess = random_guess(edit rng)
      reply = eve.with_header("idempotency-key", "{number}")
        .post("/bands", "\{\"title\":\"Jazz\",\"code\":{guess}}")
      if guess == json.quote(code) {
        expect reply.status() == 201
        founded += 1
      } else {
        expect is_wrong_code(reply)
      }

      bands = eve.get("/bands")
      expect bands.int_at("bands.size") == founded
      expect not reply.contains(code) and not bands.contains(code)
    }

    expect not since.was_logged(code) and not since.output().contains(code)
    expect scenarios.count_writes_containing(code) == 0
  })
}

test "without a founding code, anyone may found a band, and a code is ignored" {
  scenarios.run(main.main, () => {
    sent = each(`"brass"`, `""`, "null", "7")
    expect sign_up("eve").post("/bands", "\{\"title\":\"Jazz\",\"code\":{sent}}").status() == 201
  })
}

test "an empty founding code stops the server before it opens its data" {
  scenarios.run(main.main, autostart: false, () => {
    ended = scenarios.run_command("FOUNDING_CODE= DATA=data")
    expect ended.exit_code == 2 and ended.stderr.contains("FOUNDING_CODE")
    expect scenarios.count_files_containing("") == 0
  })
}
