import server/scenarios
import ./clients { new_band }
import ./main

with scenarios

test "the arranger adds, changes and removes students" {
  scenarios.run(main.main, () => {
    band = new_band("ann")
    band.put_student("bo", [("tuba", 2)])
    band.put_student("cy", [("flute", 4), ("oboe", 1)])
    band.put_student("bo", [("tuba", 3)])
    expect band.get("/students").json_at("students.0.instruments") == `{"tuba":3}`

    expect band.delete("/students/bo").status() == 204
    expect band.delete("/students/bo").status() == 404
    expect band.get("/students").int_at("students.size") == 1
  })
}

test "a bad level or instrument is refused" {
  scenarios.run(main.main, () => {
    band = new_band("ann")
    for instruments in [`{"tuba":0}`, `{"tuba":101}`, `{"Tuba":1}`] {
      body = "\{\"full_name\":\"Bo\",\"instruments\":{instruments}}"
      expect band.put("/students/bo", body).status() == 400
    }
  })
}

test "a list of absences replaces the last one, and outlasts a change of level" {
  scenarios.run(main.main, () => {
    band = new_band("ann")
    for name in ["bo", "cy"] { band.put_student(name, [("tuba", 2)]) }
    band.set_absent(["bo"])
    band.set_absent(["cy"])
    band.put_student("cy", [("tuba", 3)])
    expect band.put("/absences", `{"students":["bo","nobody"]}`).status() == 400

    roster = band.get("/students")
    expect roster.json_at("students.0.is_absent") == "false"
    expect roster.json_at("students.1.is_absent") == "true"
  })
}
