import tasks
import server/scenarios { count_writes_containing }
import ./clients { accept_code, new_band, sign_up }
import ./main

with scenarios

test "a student who joins sees the band, but can't act as its arranger" {
  scenarios.run(main.main, () => {
    band = new_band("ann")
    band.put_student("bo", [("tuba", 2)])
    bo = band.enroll("bo")
    expect bo.get("/bands").text_at("bands.0.student") == "bo"
    expect bo.get("{band.path}/students").status() == 403
    expect bo.post("{band.path}/students/bo/invitation", "").status() == 403

    expect band.delete("/students/bo").status() == 204
    expect bo.get("/bands").int_at("bands.size") == 0
  })
}

test "a new code ends the last one, and shuts out whoever used it" {
  scenarios.run(main.main, () => {
    band = new_band("ann")
    band.put_student("bo", [("tuba", 2)])
    first = band.enroll("bo")
    (stale, code) = (band.invite("bo"), band.invite("bo"))
    expect first.get("/bands").int_at("bands.size") == 0
    expect accept_code(first, stale).status() == 404
    expect accept_code(band.arranger, code).status() == 409
    expect accept_code(first, code).status() == 201
    expect count_writes_containing(code) == 0
  })
}

test "when two accounts use one code at once, only one joins" {
  scenarios.run(main.main, () => {
    band = new_band("ann")
    band.put_student("bo", [("tuba", 2)])
    code = band.invite("bo")
    rivals = [sign_up("bo"), sign_up("eve")]
    statuses =
      simulate(only: [], () => tasks.map(rivals, rival => accept_code(rival, code).status()))
    expect statuses.sorted() == [201, 404]
  })
}
