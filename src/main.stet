// A sheet music store that fills each band member's folder from the available parts. NOTES.md lists
// the rules that must always hold, and README.md says what checks each of them.

import cores
import error
import settings
import system
import server/auth
import server/config
import server/http
import server/members
import server/private_rows
import server/saved_state
import ./access
import ./accounts
import ./assignments
import ./bands
import ./events
import ./folders
import ./invitations
import ./music
import ./pieces
import ./readiness
import ./reports
import ./roster
import ./state { database }

// A band's rows can only be read by the store's rules, and through functions that claim whom they
// let in.
claim never uses private_rows.read_as except [
  access.band_title,
  access.calendar,
  access.arranger,
  access.student_account,
  state.State.rules,
]

// Only a download or a receipt is recorded as one. State.rules keeps the arranger's routes from
// writing one directly.
claim never uses access.StudentAccount.record_download except [folders.download, folders.confirm]
claim never uses access.StudentAccount.record_event_receipt except [folders.confirm_for_event]

fn add_routes(edit router: http.Router<Text>) {
  accounts.add_routes(edit router)
  bands.add_routes(edit router)
  roster.add_routes(edit router)
  invitations.add_routes(edit router)
  pieces.add_routes(edit router)
  assignments.add_routes(edit router)
  events.add_routes(edit router)
  reports.add_routes(edit router)
  readiness.add_routes(edit router)
  folders.add_routes(edit router)
  router.health("/healthz", () => true)
}

fn sign_in(request: http.SignInRequest) -> auth.SignIn<Text> {
  members.identify_caller(request, database.members())
}

// The library refuses some paths before any handler sees them, such as one that ends in AC%2FDC. In
// a PUT, what needs changing is a name.
fn error_response(request: http.Request, failure: error.Error) -> http.Response {
  if request.method == "PUT"
      and failure.status == 400
      and http.refusal_of(failure) is some(:bad_path) {
    with_rule = error.bad_request("a name {music.name_rule}", code: "odd_path")
    return http.coded_errors(request, with_rule)
  }

  http.coded_errors(request, failure)
}

// HOSTS lists the names that the server answers to, and DATA is the folder for its data. If
// FOUNDING_CODE is set, founding a band takes it.
fn main() {
  system.private_file_modes()  // so that this machine's other users can't read what it saves
  host = settings.host("HOST") else "127.0.0.1"
  port = settings.port("PORT") else 8080
  founding_code = access.FoundingCode.from_settings()

  http_config = http.Config { max_body: 65_536, logged_params: ["band"] }

  // Check the settings first, since opening the data may upgrade it, and that can't be undone.
  http_config.validate(host)
  with saved_state.Store = database.open(), settings.Given = settings.give(founding_code) {
    cores.each(config.core_count(port), _ => {
      http.serve(
        host,
        port,
        http_config,
        sign_in,
        error_response,
        add_routes,
        store: database.upkeep(),
      )
    })
  }
}
