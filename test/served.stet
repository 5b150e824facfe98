// Helpers for the scripts that run the built server. A script runs in an empty folder, with the
// program's path in PROGRAM, a free port in PORT, and its address in URL.
import exec
import json { Json }
import settings
import web

// Starts the server, and waits until it says that it's ready.
pub fn start() -> exec.Child {
  program = settings.program("PROGRAM") else panic("PROGRAM isn't set")
  options = exec.Start { output: :pipe, error: :inherit, overrides: exec.any_environment() }
  :started(server) = exec.start(program, options) else panic("the server didn't start")
  if Exec.stream(server, :output)?.next() is none { panic("the server didn't start") }
  server
}

pub fn stop(take server: exec.Child) {
  if exec.stop(server, :term, 10s) is not :exited(0) { panic("the server didn't stop cleanly") }
}

data Joined is Json { token: Text }

pub fn sign_up(name: Str) -> web.Client {
  url = settings.url("URL") else panic("URL isn't set")
  var api = web.Client { site: web.site(url) }
  login = json.object().put("name", name).put("password", "a long password").finish()
  token = api.post_json<Joined>("/join", login).token
  api.auth = web.bearer_from_secret(copy token, url)
  api
}

// A band as its arranger uses it. Each method fails unless the server answers with a 2xx.
pub data Band { api: web.Client, id: Text }

data Founded is Json { id: Text }

pub fn Band.new() -> Band {
  api = sign_up("arranger")
  id = api.post_json<Founded>("/bands", `{"title":"Winds"}`).id
  Band { api, id }
}

pub fn Band.put_student(self, name: Str, instruments: [Text]) {
  levels = Map.of(instruments, instrument => (instrument, 1))
  body = json.object().put("full_name", name).put("instruments", levels).finish()
  _ = @api.request("/bands/{@id}/students/{name}", web.Request { method: "PUT", body: :json(body) })
}

pub fn Band.set_absent(self, names: List<Text>) {
  body = json.object().put("students", names).finish()
  _ = @api.request("/bands/{@id}/absences", web.Request { method: "PUT", body: :json(body) })
}

pub fn Band.put_piece(self, name: Str, lines: List<Text>, other_lines: List<Text> = []) {
  body = json.object()
    .put("title", name)
    .put("essential_lines", lines)
    .put("other_lines", other_lines)
    .finish()
  _ = @api.request("/bands/{@id}/pieces/{name}", web.Request { method: "PUT", body: :json(body) })
}

pub fn Band.put_event(self, name: Str, pieces: List<Text>, absent: List<Text>) {
  body = json.object()
    .put("title", name)
    .put("date", "2027-03-12")
    .put("pieces", pieces)
    .put("absent", absent)
    .finish()
  _ = @api.request("/bands/{@id}/events/{name}", web.Request { method: "PUT", body: :json(body) })
}

pub fn Band.pin(self, piece: Str, student: Str, part: Str) {
  body = json.object().put("part", part).finish()
  _ = @api.request("/bands/{@id}/pieces/{piece}/pins/{student}", web.Request {
    method: "PUT",
    body: :json(body),
  })
}

pub fn Band.delete(self, path: Url) { _ = @api.request(path, web.Request { method: "DELETE" }) }

// The part carries three lines.
pub fn Band.put_part(
  self,
  piece: Str,
  part: Str,
  instrument: Str,
  lines: [Text],
  file: [u8],
  is_alternate: Bool = false,
) {
  _ = @api.request(
    "/bands/{@id}/pieces/{piece}/parts/{part}?instrument={instrument}&difficulty=1&line={lines[0]}&line={lines[1]}&line={lines[2]}&alternate={is_alternate}",
    web.Request { method: "PUT", body: :bytes("application/pdf", file) },
  )
}

data Invitation is Json { code: Text }

pub fn Band.enroll(self, student: Str) -> web.Client {
  invitation = @api.post_json<Invitation>("/bands/{@id}/students/{student}/invitation", `{}`)
  client = sign_up("student")
  _ = client.post("/memberships", :json(json.encode(invitation)))
  client
}

pub data File is Json { is_changed: Bool }
pub data Folder is Json { files: List<File> }

pub fn Band.folder(self, student: web.Client) -> List<File> {
  student.get_json<Folder>("/bands/{@id}/folder").files
}
