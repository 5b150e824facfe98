import tasks
import server/scenarios { Reply, TestClient, close, power_loss, start, wait, write, write_bytes }
import ./clients { TestBand }
import ./main
import ./sample_bands { band_with_cue, brass_band, band_with_two_pieces }

with scenarios

const tuba = "instrument=tuba&difficulty=2&line=bass"

// More than the network holds, so its download lasts until the student reads it.
fn large_file() -> Text { "oom ".repeat(250_000) }

// Asks for the march on the connection "phone", and reads none of it.
fn start_download(
  band: TestBand,
  student: TestClient,
  method: Str = "POST",
  route: Str = "download",
) {
  headers = student.headers.map(((name, value)) => "{name}: {value}\r\n").join("")
  _ = write(
    "phone",
    "{method} {band.path}/folder/march/{route} HTTP/1.1\r\nhost: localhost\r\n{headers}\r\n",
    0s,
  )
  wait(5s)
}

fn finish_download() {
  expect write_bytes("phone", [], 5s).bytes().ends_with(large_file())
}

test "a file is flagged until its own student downloads it, and again when its bytes change" {
  scenarios.run(main.main, () => {
    band = brass_band()
    band.put_piece("waltz", ["bass"])
    band.put_part("waltz", "tuba", tuba, "pah pah")
    band.put_student("di", [("tuba", 2)])
    (cy, di) = (band.enroll("cy"), band.enroll("di"))
    expect band.folder(cy).flagged() == ["march", "waltz"]

    expect band.try_download(cy).body == "oom"
    expect band.folder(cy).flagged() == ["waltz"]
      and band.folder(di).flagged() == ["march", "waltz"]

    power_loss()
    start([])
    band.put_part("march", "tuba", "instrument=tuba&difficulty=1&line=bass", "oom")
    band.put_part("march", "trumpet", "instrument=trumpet&difficulty=2&line=melody", "tootle")
    expect band.folder(cy).flagged() == ["waltz"]
    band.put_part("march", "tuba", tuba, "oompah")
    expect band.folder(cy).flagged() == ["march", "waltz"]
    band.put_part("march", "tuba", tuba, "oom")
    expect band.folder(cy).flagged() == ["waltz"]
  })
}

test "the first part that a student downloads becomes their familiar one" {
  scenarios.run(main.main, () => {
    band = brass_band()
    band.put_part("march", "cue", "instrument=trumpet&difficulty=3&line=bass&alternate=true", "low")
    bo = band.enroll("bo")
    expect band.try_download(bo).body == "toot"

    band.set_absent(["cy"])
    expect band.folder(bo).flagged() == ["march"] and band.try_download(bo).body == "low"
    expect band.report().of("bo").familiar_part == "trumpet"

    band.set_absent([])
    expect band.folder(bo).flagged() == ["march"] and band.try_download(bo).body == "toot"
  })
}

test "a stand-in whose first download was an alternate goes back when the player returns" {
  scenarios.run(main.main, () => {
    band = band_with_cue()
    bo = band.enroll("bo")
    band.set_absent(["cy"])
    expect band.try_download(bo).body == "low" and band.folder(bo).flagged().is_empty()
    expect band.report().of("bo").familiar_part is none

    band.set_absent([])
    expect band.report().of("bo").part == "trumpet.pdf" and band.folder(bo).flagged() == ["march"]
    expect band.try_download(bo).body == "toot"
      and band.report().of("bo").familiar_part == "trumpet.pdf"

    band.set_absent(["cy"])
    expect band.report().of("bo").part == "cue.pdf" and band.folder(bo).flagged() == ["march"]
    expect band.report().of("bo").is_moved

    // The arranger may still make an alternate familiar, and a download leaves it so.
    band.set_absent([])
    expect band.set_familiar("march", "bo", "cue.pdf").status() == 204
    expect band.try_download(bo).body == "low"
    expect band.report().of("bo").part == "cue.pdf" and not band.report().of("bo").is_moved
    expect band.report().of("bo").familiar_part == "cue.pdf"
    expect band.report().of("al").part == "trumpet.pdf"
  })
}

test "a student gets no file but their own" {
  scenarios.run(main.main, () => {
    band = brass_band()
    cy = band.enroll("cy")
    expect cy.get("{band.path}/pieces/march/parts/trumpet").status() == 403
    expect band.get("/folder").status() == 403

    band.put_student("cy", [("tuba", 1)])
    expect band.try_download(cy).status() == 404
    expect cy.get("{band.path}/folder").body == `{"files":[],"pieces_without_part":["march"]}`
  })
}

test "a new account, or a piece that's added again, starts with no downloads" {
  scenarios.run(main.main, () => {
    band = brass_band()
    cy = band.enroll("cy")
    _ = band.try_download(cy)
    if each(true, false) {
      expect clients.accept_code(cy, band.invite("cy")).status() == 201
    } else {
      expect band.delete("/pieces/march").status() == 204
      band.put_piece("march", ["bass"])
      band.put_part("march", "tuba", tuba, "oom")
    }

    expect band.folder(cy).flagged() == ["march"]
  })
}

test "a download that breaks off stays flagged" {
  scenarios.run(main.main, () => {
    band = brass_band()
    band.put_part("march", "tuba", tuba, large_file())
    cy = band.enroll("cy")
    since = scenarios.checkpoint()
    start_download(band, cy)
    if each(true, false) { close("phone") }  // It hangs up, or it just stops reading.
    wait(5m)
    expect since.was_logged("download")
    expect band.folder(cy).flagged() == ["march"]
  })
}

test "a file that's replaced during its download is flagged unless the new one was sent" {
  scenarios.run(main.main, () => {
    band = brass_band()
    cy = band.enroll("cy")
    (reply, is_flagged) = simulate(only: [], () => {
      (sent, _) =
        tasks.all(() => band.try_download(cy), () => band.put_part("march", "tuba", tuba, "new"))
      (sent, band.folder(cy).flagged() == ["march"])
    })

    expect is_flagged == (reply.body != "new")
  })
}

test "a flag is clear as soon as its download ends, even on a slow disk" {
  scenarios.run(main.main, () => {
    band = brass_band()
    cy = band.enroll("cy")
    scenarios.set_disk_fault(:slow(200ms))
    expect band.try_download(cy).body == "oom"
    expect band.folder(cy).flagged().is_empty()
  })
}

test "a range or a condition can't clear a flag without the whole file being sent" {
  scenarios.run(main.main, () => {
    band = brass_band()
    band.put_student("di", [("tuba", 2)])
    (cy, di) = (band.enroll("cy"), band.enroll("di"))
    etag = band.try_download(di).header("etag")
    expect band.try_download(cy.with_header("if-none-match", etag)).status() == 412
    expect band.folder(cy).flagged() == ["march"]

    // HTTP ignores the range of a POST.
    expect band.try_download(cy.with_header("range", "bytes=1-").with_header("if-range", etag)).body
      == "oom"
    expect band.folder(cy).flagged().is_empty()
  })
}

test "a download that overlaps the end of its piece or its account leaves no trace" {
  scenarios.run(main.main, () => {
    band = brass_band()
    cy = band.enroll("cy")
    is_piece_deleted = each(true, false)
    simulate(only: [], () => {
      _ = tasks.all(
        () => band.try_download(cy),
        () => {
          path = if is_piece_deleted { "/pieces/march" } else { "/students/cy" }
          expect band.delete(path).status() == 204
        },
      )
    })

    band.put_student("cy", [("tuba", 2)])
    band.put_piece("march", ["bass"])
    band.put_part("march", "tuba", tuba, "oom")
    if not is_piece_deleted {
      expect clients.accept_code(cy, band.invite("cy")).status() == 201
    }

    expect band.folder(cy).flagged() == ["march"]
  })
}

test "a download from one student's folder is never recorded as another's" {
  scenarios.run(main.main, () => {
    band = brass_band()
    band.put_part("march", "tuba", tuba, large_file())

    // Bo was handed Cy's code by mistake, and gets the right one while Cy's part is on its way.
    bo = band.enroll("cy")
    start_download(band, bo)
    _ = band.invite("cy")
    expect clients.accept_code(bo, band.invite("bo")).status() == 201
    expect band.try_download(bo).body == "toot" and band.folder(bo).flagged().is_empty()

    finish_download()
    expect band.folder(bo).flagged().is_empty()
  })
}

test "a small file that never arrives stays flagged, until it's fetched again and confirmed" {
  scenarios.run(main.main, () => {
    band = brass_band()
    file = "oom ".repeat(25_000)
    band.put_part("march", "tuba", tuba, file)
    cy = band.enroll("cy")
    start_download(band, cy, "GET", "file")
    close("phone")
    wait(5m)
    expect band.folder(cy).flagged() == ["march"]

    expect band.get_file(cy, "march").body == file
    expect band.confirm(cy, "march", "tuba", file).status() == 204
    expect band.folder(cy).flagged().is_empty()
  })
}

test "a file is flagged exactly when it differs from what its student says they hold" {
  scenarios.run(main.main, () => {
    band = band_with_cue()
    al = band.enroll("al")
    before = band.snapshot([al])
    expect band.get_file(al, "march").body == "toot"
    expect band.folder(al).flagged() == ["march"] and band.report().of("al").familiar_part is none
    expect band.confirm(al, "march", "tuba.pdf", "oom").status() == 204
    expect band.snapshot([al]) == before

    expect band.confirm(al, "march", "trumpet.pdf", "toot").status() == 204
    expect band.folder(al).flagged().is_empty()
      and band.report().of("al").familiar_part == "trumpet.pdf"
    power_loss()
    start([])
    expect band.folder(al).flagged().is_empty()
      and band.report().of("al").familiar_part == "trumpet.pdf"

    trumpet = "instrument=trumpet&difficulty=2&line=melody"
    band.put_part("march", "trumpet.pdf", trumpet, "tootle")
    expect band.get_file(al, "march").body == "tootle"
    band.put_part("march", "trumpet.pdf", trumpet, "toot")
    expect band.folder(al).flagged().is_empty()
    expect band.confirm(al, "march", "trumpet.pdf", "tootle").status() == 204
    expect band.folder(al).flagged() == ["march"]
  })
}

test "a bad receipt is refused, as are the arranger and an outsider, and no folder changes" {
  scenarios.run(main.main, () => {
    band = band_with_cue()
    (al, bo, eve) = (band.enroll("al"), band.enroll("bo"), clients.sign_up("eve"))
    expect band.confirm(al, "march", "trumpet.pdf", "toot").status() == 204
    before = band.snapshot([al, bo])

    for hash in ["abc", "", "a".repeat(63), "a".repeat(65), "A".repeat(64), "g".repeat(64)] {
      body = "\{\"part\":\"trumpet.pdf\",\"sha256\":\"{hash}\"}"
      expect al.post("{band.path}/folder/march/received", body).status() == 400
    }

    expect band.confirm(al, "march", "Trumpet 1.pdf", "toot").status() == 400
    for (client, piece, status) in [
      (al, "waltz", 404),
      (band.arranger, "march", 403),
      (eve, "march", 404),
    ] {
      expect band.get_file(client, piece).status() == status
      expect band.confirm(client, piece, "trumpet.pdf", "toot").status() == status
    }

    expect band.snapshot([al, bo]) == before
  })
}

test "receipts that overlap each other and an upload each count for their own student" {
  scenarios.run(main.main, () => {
    band = brass_band()
    (al, bo, cy) = (band.enroll("al"), band.enroll("bo"), band.enroll("cy"))
    simulate(only: [], () => {
      _ = tasks.all(
        () => expect band.confirm(al, "march", "trumpet", "toot").status() == 204,
        () => expect band.confirm(bo, "march", "trumpet", "tootle").status() == 204,
        () => expect band.confirm(cy, "march", "tuba", "oom").status() == 204,
        () => band.put_part(
          "march",
          "trumpet",
          "instrument=trumpet&difficulty=2&line=melody",
          "tootle",
        ),
      )
    })

    expect band.folder(al).flagged() == ["march"]
    expect band.folder(bo).flagged().is_empty() and band.folder(cy).flagged().is_empty()
    expect band.report().assignments.map(row => row.familiar_part else "none")
      == ["trumpet", "trumpet", "tuba"]
  })
}

test "a stand-in gets an event's part early, and his receipt counts only there" {
  scenarios.run(main.main, () => {
    (band, al, bo, cy) = band_with_two_pieces()
    today = band.snapshot([al, bo, cy])
    band.put_event("spring", ["waltz", "march"], absent: ["cy"])
    band.put_event("tryout", ["march"], absent: ["cy"])
    spring = band.at("spring")
    expect spring.folder(bo).listing() == "waltz trumpet.pdf, march cue.pdf*"
    expect spring.get_file(bo, "march").body == "low" and spring.folder(bo).flagged() == ["march"]

    expect spring.confirm(bo, "march", "cue.pdf", "low").status() == 204
    power_loss()
    start([])
    expect spring.folder(bo).flagged().is_empty()
      and band.at("tryout").folder(bo).flagged() == ["march"]
    expect band.snapshot([al, bo, cy]) == today

    band.set_absent(["cy"])
    expect band.folder(bo).flagged() == ["march"]
  })
}

test "an event's file is clear if either the everyday folder or its own receipt has it" {
  scenarios.run(main.main, () => {
    band = brass_band()
    band.put_event("spring", ["march"])
    (spring, cy) = (band.at("spring"), band.enroll("cy"))
    expect spring.confirm(cy, "march", "tuba", "oom").status() == 204
    expect spring.folder(cy).flagged().is_empty() and band.folder(cy).flagged() == ["march"]
    expect band.report().of("cy").familiar_part is none

    band.put_part("march", "tuba", tuba, "oompah")
    expect spring.folder(cy).flagged() == ["march"]
    band.download(cy, "march")
    expect spring.folder(cy).flagged().is_empty()
    band.put_part("march", "tuba", tuba, "oom")
    expect spring.folder(cy).flagged().is_empty()
    expect spring.confirm(cy, "march", "trumpet", "oom").status() == 204
    expect spring.folder(cy).flagged() == ["march"]
  })
}

test "a receipt outlasts putting its event again, but not its piece, event or account" {
  scenarios.run(main.main, () => {
    (band, _, bo, _) = band_with_two_pieces()
    band.put_event("spring", ["waltz", "march"], absent: ["cy"])
    expect band.at("spring").confirm(bo, "march", "cue.pdf", "low").status() == 204
    band.put_event("spring", ["march"])
    band.put_event("spring", ["march"], absent: ["cy"])
    expect band.at("spring").folder(bo).flagged().is_empty()

    match each(0..5) {
      0 => band.put_event("spring", ["waltz"])
      1 => expect band.delete("/events/spring").status() == 204
      2 => expect clients.accept_code(bo, band.invite("bo")).status() == 201
      3 => {
        expect band.delete("/students/bo").status() == 204
        band.put_student("bo", [("trumpet", 3)])
        expect clients.accept_code(bo, band.invite("bo")).status() == 201
      }
      else => {
        expect band.delete("/pieces/march").status() == 204
        band.put_piece("march", ["bass"])
        band.put_part("march", "cue.pdf", "instrument=trumpet&difficulty=3&line=bass", "low")
      }
    }

    band.put_event("spring", ["march"], absent: ["cy"])
    expect band.at("spring").folder(bo).listing() == "march cue.pdf*"
  })
}

test "an event's folder is only for students and its own pieces, and has no download" {
  scenarios.run(main.main, () => {
    (band, _, bo, _) = band_with_two_pieces()
    band.put_event("tryout", ["march"])
    (tryout, unknown, eve) = (band.at("tryout"), band.at("unknown"), clients.sign_up("eve"))
    for (event, client, status) in [
      (tryout, band.arranger, 403),
      (tryout, eve, 404),
      (unknown, bo, 404),
    ] {
      expect client.get("{event.path}/folder").status() == status
      expect event.get_file(client, "march").status() == status
      expect event.confirm(client, "march", "cue.pdf", "low").status() == status
    }

    expect tryout.get_file(bo, "waltz").status() == 404
    expect tryout.confirm(bo, "waltz", "trumpet.pdf", "tra la").status() == 404
    expect tryout.confirm(bo, "march", "Cue", "low").status() == 400
    expect tryout.try_download(bo).status() == 404

    band.put_student("bo", [("trumpet", 1)])
    expect bo.get("{tryout.path}/folder").body == `{"files":[],"pieces_without_part":["march"]}`
    expect tryout.get_file(bo, "march").status() == 404
  })
}

test "a deleted familiar part comes back with its file, unless another is downloaded meanwhile" {
  scenarios.run(main.main, () => {
    band = clients.new_band("ann")
    band.put_student("al", [("trumpet", 2)])
    band.put_piece("march", ["melody"])
    (melody, al) = ("instrument=trumpet&difficulty=1&line=melody", band.enroll("al"))
    band.put_part("march", "first.pdf", melody)
    band.download(al, "march")
    band.put_part("march", "second.pdf", melody)
    expect band.delete("/pieces/march/parts/first.pdf").status() == 204
    expect band.report().parts() == ["second.pdf"] and band.report().of("al").familiar_part is none

    band.put_part("march", "first.pdf", melody)
    expect band.folder(al).listing() == "march first.pdf"
    expect band.report().of("al").familiar_part == "first.pdf"

    expect band.delete("/pieces/march/parts/first.pdf").status() == 204
    band.download(al, "march")
    band.put_part("march", "first.pdf", melody)
    expect band.report().parts() == ["second.pdf"]
    expect band.report().of("al").familiar_part == "second.pdf"
  })
}

test "every route sends a file as an attachment that's named for its piece and part" {
  scenarios.run(main.main, () => {
    band = band_with_cue()
    band.put_event("spring", ["march"])
    al = band.enroll("al")
    for reply in [
      band.get("/pieces/march/parts/trumpet.pdf"),
      band.get_file(al, "march"),
      band.try_download(al),
      band.at("spring").get_file(al, "march"),
    ] {
      expect reply.header("content-type") == "application/octet-stream"
      expect reply.header("content-disposition")
        == `attachment; filename="march-trumpet.pdf"; filename*=UTF-8''march-trumpet.pdf`
    }
  })
}
