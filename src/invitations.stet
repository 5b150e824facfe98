// Ties a student's own account to their place on the roster, by a code that the arranger hands
// over.
import codec
import error
import json { Json }
import sha256
import server/http { Created, Reply, Request, Response, SignedIn }
import server/verbs { Verbs }
import ./access
import ./music { Name }
import ./state { database }

pub fn add_routes(edit router: http.Router<Text>) {
  router.write("POST /bands/:band/students/:student/invitation", invite)
  router.with(http.Options { sensitive: true }, group => group.write("POST /memberships", accept))
}

data Invitation is Json { code: Text }

// A new code shuts out whoever used the last one. That's the cure for a code that reached the wrong
// person, and for a forgotten password.
fn invite(caller: SignedIn<Text>, request: Request, band: Str, student: Name) -> Response {
  code = codec.hex(Random.bytes(16))
  database.write(request, caller, (state, tx) => {
    _ = error.found(access.arranger(state, tx.user_id, band).student(state, student))
    state.end_access(band, student)
    state.invitations.insert((band, student), sha256.sha256(code))
    tx.mark_response_secret()
    Created(Invitation { code }).respond()
  })
}

data Membership is Json { band: Text, student: Text }

fn accept(caller: SignedIn<Text>, request: Request, invitation: Invitation) -> Response {
  hash = sha256.sha256(invitation.code)
  database.write(request, caller, (state, tx) => {
    ((band, student), _) = error.found(state.invitations.find(it => it.hash, hash))
    if state.roles.has((tx.user_id, band)) {
      fail error.conflict("This account is already in that band.", code: "already_in_band")
    }

    state.invitations.remove((band, student))
    state.roles.insert((tx.user_id, band), :student(student))
    Created(Membership { band, student }).respond()
  })
}
