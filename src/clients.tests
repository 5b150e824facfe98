// Helpers for the tests that call the server. sample_bands.tests has the bands that they share.
import codec
import json
import sha256
import server/scenarios { Reply, TestClient, anonymous, as_user }
import ./views { Folder, Report }

pub fn sign_up(name: Str) -> TestClient {
  as_user(name).with_login(anonymous().post("/join", "name={name}&password={name}+password", :form))
}

pub fn log_in(name: Str) -> TestClient {
  as_user(name)
    .with_login(anonymous().post("/login", "name={name}&password={name}+password", :form))
}

// A band as its arranger uses it. `path` is the start of its routes.
pub data TestBand { arranger: TestClient, path: Text }

pub fn new_band(arranger_name: Str, founding_code: Str? = none) -> TestBand {
  arranger = sign_up(arranger_name)
  var body = json.object().put("title", "{arranger_name} band")
  if founding_code is some(code) { body = body.put("code", code) }
  id = arranger.post("/bands", body.finish()).text_at("id")
  TestBand { arranger, path: "/bands/{id}" }
}

pub fn TestBand.get(self, path: Str) -> Reply { @arranger.get("{@path}{path}") }
pub fn TestBand.put(self, path: Str, body: Str) -> Reply { @arranger.put("{@path}{path}", body) }
pub fn TestBand.delete(self, path: Str) -> Reply { @arranger.delete("{@path}{path}") }

pub fn TestBand.put_student(self, name: Str, levels: [(Str, Int)]) {
  instruments = Map.of(levels, ((instrument, level)) => ("{instrument}", level))
  body = json.object().put("full_name", name).put("instruments", instruments).finish()
  expect @put("/students/{name}", body).status() == 204
}

pub fn TestBand.set_absent(self, names: [Str]) {
  body = json.object().put("students", names.map(name => "{name}")).finish()
  expect @put("/absences", body).status() == 204
}

pub fn TestBand.invite(self, student: Str) -> Text {
  @arranger.post("{@path}/students/{student}/invitation", "").text_at("code")
}

pub fn accept_code(client: TestClient, code: Str) -> Reply {
  client.post("/memberships", json.object().put("code", code).finish())
}

// Gives a student who's on the roster an account of the same name.
pub fn TestBand.enroll(self, student: Str) -> TestClient {
  client = sign_up(student)
  expect accept_code(client, @invite(student)).status() == 201
  client
}

pub fn TestBand.put_piece(self, name: Str, essential_lines: [Str], other_lines: [Str] = []) {
  body = json.object()
    .put("title", name)
    .put("essential_lines", essential_lines.map(line => "{line}"))
    .put("other_lines", other_lines.map(line => "{line}"))
  expect @put("/pieces/{name}", body.finish()).status() == 204
}

pub fn TestBand.upload(self, piece: Str, part: Str, query: Str, contents: Str) -> Reply {
  @arranger.call_with_bytes("PUT", "{@path}/pieces/{piece}/parts/{part}?{query}", contents)
}

pub fn TestBand.put_part(self, piece: Str, part: Str, query: Str, contents: Str = "notes") {
  expect @upload(piece, part, query, contents).status() == 204
}

pub fn TestBand.set_familiar(self, piece: Str, student: Str, part: Str) -> Reply {
  @put("/pieces/{piece}/familiar/{student}", json.object().put("part", part).finish())
}

pub fn TestBand.try_pin(self, piece: Str, student: Str, part: Str) -> Reply {
  @put("/pieces/{piece}/pins/{student}", json.object().put("part", part).finish())
}

pub fn TestBand.pin(self, piece: Str, student: Str, part: Str) {
  expect @try_pin(piece, student, part).status() == 204
}

pub fn TestBand.unpin(self, piece: Str, student: Str) {
  expect @delete("/pieces/{piece}/pins/{student}").status() == 204
}

pub fn TestBand.get_file(self, student: TestClient, piece: Str) -> Reply {
  student.get("{@path}/folder/{piece}/file")
}

// The student says that they hold these contents as this part.
pub fn TestBand.confirm(self, student: TestClient, piece: Str, part: Str, contents: Str) -> Reply {
  receipt = json.object().put("part", part).put("sha256", codec.hex(sha256.sha256(contents)))
  student.post("{@path}/folder/{piece}/received", receipt.finish())
}

pub fn TestBand.try_event(self, name: Str, date: Str, pieces: [Str], absent: [Str]) -> Reply {
  body = json.object()
    .put("title", "The {name}")
    .put("date", date)
    .put("pieces", pieces.map(piece => "{piece}"))
    .put("absent", absent.map(student => "{student}"))
  @put("/events/{name}", body.finish())
}

pub fn TestBand.put_event(
  self,
  name: Str,
  pieces: [Str],
  absent: [Str] = [],
  date: Str = "2027-03-12",
) {
  expect @try_event(name, date, pieces, absent).status() == 204
}

pub fn TestBand.try_download(self, student: TestClient, piece: Str = "march") -> Reply {
  student.post("{@path}/folder/{piece}/download", "")
}

pub fn TestBand.download(self, student: TestClient, piece: Str) {
  expect @try_download(student, piece).status() == 200
}

// Folders and reports have the same routes under an event as under its band.
pub fn TestBand.at(self, event: Str) -> TestBand {
  TestBand { ..self, path: "{@path}/events/{event}" }
}

// This also expects the students in order, and every field to be there even if it's null.
pub fn TestBand.report(self, piece: Str = "march") -> Report {
  body = @get("/pieces/{piece}/assignments").body
  report = json.decode<Report>(body)
  expect json.encode(report) == body and report.assignments.map(row => row.student).is_sorted()
  report
}

pub fn TestBand.folder(self, student: TestClient) -> Folder {
  json.decode<Folder>(student.get("{@path}/folder").body)
}

// These students' folders and every piece's report, to show later that nothing has changed.
pub fn TestBand.snapshot(self, students: [TestClient], pieces: [Str] = ["march"]) -> List<Text> {
  students.map(student => student.get("{@path}/folder").body)
    + pieces.map(piece => @get("/pieces/{piece}/assignments").body)
}
