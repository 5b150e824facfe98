import random
import tasks
import server/scenarios { count_files_containing, becomes_true, power_loss, start }
import ./clients { new_band }
import ./main
import ./sample_bands { band_with_cue }

with scenarios

test "a part's file and details outlast a power loss and a change to its piece" {
  scenarios.run(main.main, () => {
    band = new_band("ann")
    band.put_piece("march", ["melody", "bass"])
    band.put_part(
      "march",
      "tuba.pdf",
      "instrument=tuba&difficulty=2&line=bass&alternate=true",
      "oom",
    )
    band.put_piece("march", ["bass"], other_lines: ["melody"])
    power_loss()
    start([])

    expect band.get("/pieces").text_at("pieces.0.piece") == "march"
    expect band.get("/pieces/march/parts/tuba.pdf").body == "oom"
    piece = band.get("/pieces/march")
    expect piece.json_at("essential_lines") == `["bass"]`
    expect piece.json_at("parts.0.lines") == `["bass"]` and piece.int_at("parts.0.difficulty") == 2
    expect piece.json_at("parts.0.is_alternate") == "true"
  })
}

test "a file is freed when it's replaced, or its part, piece or band is deleted" {
  scenarios.run(main.main, () => {
    band = new_band("ann")
    band.put_piece("march", [])
    for contents in ["first draft", "second draft"] {
      band.put_part("march", "tuba.pdf", "instrument=tuba&difficulty=2", contents)
    }

    expect count_files_containing("second draft") == 1
    expect band.delete(each("/pieces/march/parts/tuba.pdf", "/pieces/march", "")).status() == 204
    expect band.get("/pieces/march/parts/tuba.pdf").status() == 404
    expect becomes_true(1m, () => count_files_containing(" draft") == 0)
  })
}

test "a piece's lines are each listed once" {
  scenarios.run(main.main, () => {
    band = new_band("ann")
    for lines in [`["a","a"]`, `["a"],"other_lines":["a"]`] {
      expect band.put("/pieces/march", "\{\"title\":\"March\",\"essential_lines\":{lines}}")
          .status()
        == 400
    }
  })
}

test "an upload that doesn't fit its piece is refused" {
  scenarios.run(main.main, () => {
    band = new_band("ann")
    band.put_piece("march", ["bass"])
    tuba = "instrument=tuba&difficulty=2"
    expect band.upload("waltz", "tuba.pdf", tuba, "oom").status() == 404
    expect band.upload("march", "tuba.pdf", "{tuba}&line=base", "oom").text_at("error")
      == "unknown_line"
    expect band.upload("march", "tuba.pdf", "{tuba}&line=bass&line=bass", "oom").status() == 400
    expect band.upload("march", "tuba.pdf", "instrument=tuba", "oom").status() == 400
    expect band.upload("march", "tuba.pdf", tuba, "").text_at("error") == "empty_file"
    expect band.get("/pieces/march").int_at("parts.size") == 0
  })
}

test "a mistyped upload is refused by name, and leaves its piece as it was" {
  scenarios.run(main.main, () => {
    band = band_with_cue()
    before = band.get("/pieces/march").body
    for (part, query, mistyped) in [
      ("tuba.pdf", "instrument=tuba&difficulty=2&lines=bass", "lines"),
      ("x.pdf", "instrument=tuba&difficulty=2&line=bass&alternative=true", "alternative"),
    ] {
      reply = band.upload("march", part, query, "other bytes")
      expect reply.status() == 400 and reply.text_at("message").contains(mistyped)
    }

    expect band.get("/pieces/march").body == before
  })
}

// Adds, drops or replaces one character.
fn with_slip(edit rng: random.Rng, word: Str) -> Text {
  slips: [Str; 8] = ["s", "E", "_", " ", "[]", "/", "é", ""]
  at = rng.below(word.size + 1)
  rest = min(at + rng.below(2), word.size)
  "{word[..at]}{slips[rng.below(8)]}{word[rest..]}"
}

test "an upload saves all that its query says, or is refused with the names that it can't" (
  seed: u64,
) {
  scenarios.run(main.main, () => {
    var rng = random.new(seed)
    band = new_band("ann")
    band.put_piece("march", ["bass"])
    var pairs: List<(Str, Str)> = [
      ("instrument", "tuba"),
      ("difficulty", "2"),
      ("line", "bass"),
      ("alternate", "true"),
    ]
    for number in 0..10 {
      rng.shuffle(edit pairs)
      names: List<Text> = pairs.map(((name, _)) => if rng.below(4) == 0 {
        with_slip(edit rng, name)
      } else {
        "{name}"
      })

      query = List.filled_by(4, at => "{names[at].percent_encode()}={pairs[at].1}").join("&")
      unknown = names.filter(name => not pairs.any(((known, _)) => known == name))
      before = band.get("/pieces/march").body
      reply = band.upload("march", "tuba.pdf", query, "draft {number}")
      after = band.get("/pieces/march").body
      if unknown.is_empty() {
        expect reply.status() == 204 and after != before
        expect after.contains(
          `"instrument":"tuba","difficulty":2,"lines":["bass"],"is_alternate":true`
        )
      } else {
        expect reply.status() == 400 and after == before
        expect unknown.all(name => reply.text_at("message").contains(name))
      }
    }
  })
}

test "two bands can use the same names, and neither gets the other's file" {
  scenarios.run(main.main, () => {
    (winds, jazz) = (new_band("ann"), new_band("eve"))
    for band in [winds, jazz] {
      band.put_piece("march", [])
      band.put_part("march", "tuba.pdf", "instrument=tuba&difficulty=2", band.path)
    }

    for band in [winds, jazz] {
      expect band.get("/pieces/march/parts/tuba.pdf").body == band.path
    }

    expect jazz.arranger.get("{winds.path}/pieces/march/parts/tuba.pdf").status() == 404
  })
}

test "when two uploads race for a piece's last place, only one gets it" {
  scenarios.run(main.main, () => {
    band = new_band("ann")
    band.put_piece("march", [])
    tuba = "instrument=tuba&difficulty=2"
    for number in 1..200 { band.put_part("march", "{number}", tuba) }

    statuses = tasks.map(["a", "b"], part => band.upload("march", part, tuba, "oom").status())
    expect statuses.sorted() == [204, 409]
    band.put_part("march", "1", tuba, "a part can still be replaced")
  })
}

test "a part keeps a line that's taken out of its piece, and covers it again when it's back" {
  scenarios.run(main.main, () => {
    band = new_band("ann")
    band.put_student("cy", [("tuba", 2)])
    band.put_piece("march", ["melody", "bass"])
    tuba = "instrument=tuba&difficulty=1&line=bass"
    band.put_part("march", "tuba.pdf", tuba)

    band.put_piece("march", ["melody"])
    expect band.get("/pieces/march").json_at("parts.0.lines") == `["bass"]`
    expect band.report().parts() == ["tuba.pdf"]
    refusal = band.upload("march", "tuba.pdf", tuba, "notes")
    expect refusal.status() == 400 and refusal.text_at("error") == "unknown_line"

    band.put_piece("march", ["melody", "bass"])
    expect band.report().uncovered_lines() == ["melody"]
  })
}
