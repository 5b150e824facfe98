// Ties a student's own account to their place on the roster, by a code that the arranger hands
// over.
import codec
import error
import json { Json }
import sha256
import server/http { Created, Reply, Request, Response, SignedIn }
import server/verbs { Verbs }
import ./access
import ./music { Name }
import ./state { CodeHash, database, State }

pub fn add_routes(edit router: http.Router<Text>) {
  router.write("POST /bands/:band/students/:student/invitation", invite)
  router.with(http.Options { sensitive: true }, group => group.write("POST /memberships", accept))
}

data Invitation is Json { code: Text }

// A new code shuts out whoever used the last one. That's the cure for a code that reached the wrong
// person, and for a forgotten password.
fn invite(caller: SignedIn<Text>, request: Request, band: Str, student: Name) -> Response {
  code = codec.hex(Random.bytes(16))
  database.write(request, caller, (state, tx) => {
    _ = error.found(access.arranger(state, tx.user_id, band).student(state, student))
    state.end_access(band, student)
    state.invitations.insert((band, student), sha256.sha256(code))
    tx.mark_response_secret()
    Created(Invitation { code }).respond()
  })
}

data Membership is Json { band: Text, student: Text }

fn accept(caller: SignedIn<Text>, request: Request, invitation: Invitation) -> Response {
  hash = sha256.sha256(invitation.code)
  database.write(request, caller, (state, tx) => {
    Created(use_code(edit state, tx.user_id, hash)).respond()
  })
}

fn use_code(edit state: State, account: Str, hash: CodeHash) -> Membership {
  // The only place that's given out is the one that this code was made for.
  claim every holder: Text, band: Text {
    state.roles.row((holder, band)) == (old state).roles.row((holder, band))
      or (holder == account
        and state.roles.row((holder, band)) is some(:student(name))
        and (old state).invitations.row((band, name)) == hash)
  }

  ((band, student), _) = error.found(state.invitations.find(it => it.hash, hash))
  if state.roles.has((account, band)) {
    fail error.conflict("This account is already in that band.", code: "already_in_band")
  }

  state.invitations.remove((band, student))
  state.roles.insert((account, band), :student(student))
  Membership { band, student }
}
