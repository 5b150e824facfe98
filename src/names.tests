// What happens when something is put under a name that isn't allowed.
import server/scenarios { Reply }
import ./clients { TestBand, brass_band }
import ./main

with scenarios

const rule = "1 to 64 lower-case letters, digits, dashes, underscores or dots, and start with a letter or a digit"

fn put_student(band: TestBand, name: Str) -> Reply {
  band.put("/students/{name.percent_encode()}", `{"full_name":"Dee","instruments":{"tuba":1}}`)
}

fn put_piece(band: TestBand, name: Str) -> Reply {
  band.put("/pieces/{name.percent_encode()}", `{"title":"Waltz","essential_lines":[]}`)
}

fn put_part(band: TestBand, name: Str) -> Reply {
  band.upload("march", name.percent_encode(), "instrument=trumpet&difficulty=2&line=melody", "toot")
}

fn gives_rule(reply: Reply) -> Bool {
  reply.status() == 400 and reply.text_at("message").contains(rule)
}

test "a name that isn't allowed gets the rule for names" {
  scenarios.run(main.main, () => {
    band = brass_band()
    expect gives_rule(put_student(band, "Dee"))
    expect gives_rule(put_piece(band, "Waltz"))
    expect gives_rule(put_part(band, "Trumpet 1.pdf"))
  })
}
