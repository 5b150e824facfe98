// What happens when something is put under a name that isn't allowed.
import random
import server/scenarios { Reply }
import ./clients { TestBand }
import ./main
import ./sample_bands { brass_band }

with scenarios

const rule = "1 to 64 lower-case letters, digits, dashes, underscores or dots, and start with a letter or a digit"

fn put_student(band: TestBand, name: Str) -> Reply {
  band.put("/students/{name.percent_encode()}", `{"full_name":"Dee","instruments":{"tuba":1}}`)
}

fn put_piece(band: TestBand, name: Str) -> Reply {
  band.put("/pieces/{name.percent_encode()}", `{"title":"Waltz","essential_lines":[]}`)
}

fn put_part(band: TestBand, name: Str) -> Reply {
  band.upload("march", name.percent_encode(), "instrument=trumpet&difficulty=2&line=melody", "toot")
}

fn gives_rule(reply: Reply) -> Bool {
  reply.status() == 400 and reply.text_at("message").contains(rule)
}

test "a name that isn't allowed gets the rule for names" {
  scenarios.run(main.main, () => {
    band = brass_band()
    expect gives_rule(put_student(band, "Dee"))
    expect gives_rule(put_piece(band, "Waltz"))
    expect gives_rule(put_part(band, "Trumpet 1.pdf"))

    // A name in a body gets the same words, and one that's only looked up is missing.
    expect gives_rule(band.set_familiar("march", "al", "Trumpet"))
    expect band.get("/pieces/Waltz").status() == 404
      and band.delete("/students/Dee").status() == 404
  })
}

test "so does a name that the library won't route" {
  scenarios.run(main.main, () => {
    band = brass_band()
    for name in [".;0.x", ".", "..", "AC/DC", "a/../b", "a\nb"] {
      expect put_each(band, name).all(reply => gives_rule(reply))
    }
  })
}

// Mostly characters that are allowed, so that one bad one often decides.
fn random_name(edit rng: random.Rng) -> Text {
  (good, bad) = ("az09-_.".char_list(), "A /\\?#%+;é♯".char_list())
  var name = ""
  for _ in 0..1 + rng.below(4) {
    name.push_char(
      if rng.below(6) == 0 { bad[rng.below(bad.size)] } else { good[rng.below(good.size)] }
    )
  }

  name + "x".repeat(if rng.below(4) == 0 { 60 + rng.below(4) } else { 1 })
}

// This is written from the rule's words.
fn is_allowed(name: Str) -> Bool {
  first = "abcdefghijklmnopqrstuvwxyz0123456789"
  1 <= name.size <= 64
    and first.bytes.has(name[0])
    and name.bytes.all(byte => first.bytes.has(byte) or "-_.".bytes.has(byte))
}

fn put_each(band: TestBand, name: Str) -> List<Reply> {
  [put_student(band, name), put_piece(band, name), put_part(band, name)]
}

fn contents(band: TestBand) -> List<Text> {
  ["/students", "/pieces", "/pieces/march"].map(path => band.get(path).body)
}

test "any name is saved or gets the rule, and anyone but the arranger is refused" (seed: u64) {
  scenarios.run(main.main, () => {
    var rng = random.new(seed)
    band = brass_band()
    student = TestBand { ..band, arranger: band.enroll("cy") }
    outsider = TestBand { ..band, arranger: clients.sign_up("eve") }
    for _ in 0..10 {
      name = random_name(edit rng)
      before = contents(band)
      replies = put_each(band, name)
      for reply in replies {
        expect if is_allowed(name) { reply.status() == 204 } else { gives_rule(reply) }
      }

      if not is_allowed(name) { expect contents(band) == before }

      // The library refuses an odd path without looking at the band or the caller.
      is_odd_path = replies[0].contains("odd_path")
      for (other, status) in [(student, 403), (outsider, 404)] {
        expect put_each(other, name)
          .all(reply => reply.status() == if is_odd_path { 400 } else { status })
      }
    }
  })
}
