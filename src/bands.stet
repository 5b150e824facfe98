// Founding, listing and deleting bands.
import json { Json }
import server/http { Created, Reply, Request, Response, SignedIn }
import server/verbs { Verbs }
import ./access
import ./music { Title }
import ./state { database }

pub fn add_routes(edit router: http.Router<Text>) {
  router.read("GET /bands", list)
  router.write("POST /bands", create)
  router.write("DELETE /bands/:band", delete)
}

// `student` is the caller's name on the roster, unless they're the arranger.
data BandView is Json { id: Text, title: Text, student: Text? = none }
data BandList is Json { bands: List<BandView> }

fn list(caller: SignedIn<Text>, request: Request) -> BandList {
  database.read(request, state => {
    bands = state.roles.all().under(caller.id).to_list().map((((_, id), role)) => {
      student: Text? = if role is :student(name) { name } else { none }
      BandView { id, title: access.band_title(state, caller.id, id), student }
    })

    BandList { bands }
  })
}

// `code` may be any JSON, since it's ignored unless the server has a founding code.
data NewBand is Json { title: Title, code: json.RawJson? = none }

fn create(caller: SignedIn<Text>, request: Request, new: NewBand) -> Response {
  code: Text? = if new.code is some(sent) { json.try_decode<Text>(sent.text()) } else { none }
  founder = access.founder(code)
  database.write(request, caller, (state, tx) => {
    id = tx.new_id()
    state.found_band(founder, tx.user_id, id, new.title)
    Created(BandView { id, title: new.title }).respond()
  })
}

fn delete(caller: SignedIn<Text>, request: Request, band: Str) -> Response {
  database.write(request, caller, (state, tx) => {
    _ = access.arranger(state, tx.user_id, band)
    state.remove_band(band)
    http.empty(204)
  })
}
