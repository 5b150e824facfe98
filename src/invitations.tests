import json { Json }
import random
import tasks
import server/scenarios { becomes_true, count_writes_containing, kill, start, wait }
import ./clients { TestBand, accept_code, new_band, sign_up }
import ./main

with scenarios

test "a student who joins sees the band, but can't act as its arranger" {
  scenarios.run(main.main, () => {
    band = new_band("ann")
    band.put_student("bo", [("tuba", 2)])
    bo = band.enroll("bo")
    expect bo.get("/bands").text_at("bands.0.student") == "bo"
    expect bo.get("{band.path}/students").status() == 403
    expect bo.post("{band.path}/students/bo/invitation", "").status() == 403

    expect band.delete("/students/bo").status() == 204
    expect bo.get("/bands").int_at("bands.size") == 0
  })
}

test "a new code ends the last one, and shuts out whoever used it" {
  scenarios.run(main.main, () => {
    band = new_band("ann")
    band.put_student("bo", [("tuba", 2)])
    first = band.enroll("bo")
    (stale, code) = (band.invite("bo"), band.invite("bo"))
    expect first.get("/bands").int_at("bands.size") == 0
    expect accept_code(first, stale).status() == 404
    expect accept_code(band.arranger, code).status() == 409
    expect accept_code(first, code).status() == 201
    expect count_writes_containing(code) == 0
  })
}

test "when two accounts use one code at once, only one joins" {
  scenarios.run(main.main, () => {
    band = new_band("ann")
    band.put_student("bo", [("tuba", 2)])
    code = band.invite("bo")
    rivals = [sign_up("bo"), sign_up("eve")]
    statuses =
      simulate(only: [], () => tasks.map(rivals, rival => accept_code(rival, code).status()))
    expect statuses.sorted() == [201, 404]
  })
}

data Listed is Json { student: Text, has_joined: Bool }
data Listing is Json { students: List<Listed> }

fn joined(band: TestBand) -> List<Text> {
  students = json.decode<Listing>(band.get("/students").body).students
  students.filter(listed => listed.has_joined).map(listed => listed.student)
}

test "the roster shows who has joined" {
  scenarios.run(main.main, () => {
    band = new_band("ann")
    for name in ["al", "bo", "cy"] { band.put_student(name, [("tuba", 2)]) }
    al_code = band.invite("al")
    bo = band.enroll("bo")
    expect joined(band) == ["bo"]
    band.put_student("bo", [("tuba", 3)])
    expect joined(band) == ["bo"]
    kill()
    start([])
    expect joined(band) == ["bo"]

    bo_code = band.invite("bo")
    expect joined(band).is_empty()
    expect accept_code(bo, bo_code).status() == 201 and joined(band) == ["bo"]
    expect band.delete("/students/bo").status() == 204
    band.put_student("bo", [("tuba", 2)])
    expect joined(band).is_empty()

    al = sign_up("al")
    expect accept_code(al, al_code).status() == 201 and joined(band) == ["al"]
    expect al.delete("/me").status() == 204
    expect becomes_true(3s, () => joined(band).is_empty())
    expect band.get("/students").text_at("students.0.student") == "al"
  })
}

data Place is Json { id: Text, student: Text }
data Places is Json { bands: List<Place> }

// Two bands have students of the same names, and any account may use any code.
test "a student has joined exactly while some account holds their place" (seed: u64) {
  scenarios.run(main.main, () => {
    var rng = random.new(seed), codes = List<Text>()
    var accounts = List.filled_by(3, number => sign_up("account{number}"))
    bands = [new_band("ann"), new_band("eve")]
    for step in 0..40 {
      (band, name, at) = (bands[rng.below(2)], ["al", "bo"][rng.below(2)], rng.below(3))
      match rng.below(10) {
        0..=2 => {
          band.put_student(name, [])
          if rng.below(3) > 0 { codes.push(band.invite(name)) }
        }
        3 => _ = band.delete("/students/{name}")
        4 => {
          expect accounts[at].delete("/me").status() == 204
          wait(3s)
          accounts[at] = sign_up("account{3 + step}")
        }
        else => _ = accept_code(accounts[at], codes.pop() else continue)
      }

      places = accounts.flat_map(account => json.decode<Places>(account.get("/bands").body).bands)
      for checked in bands {
        held = places.filter(place => checked.path == "/bands/{place.id}")
        expect joined(checked) == held.map(place => place.student).sorted()
      }
    }
  })
}
