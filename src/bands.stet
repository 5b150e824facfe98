// Founding, listing and deleting bands.
import json { Json }
import server/http { Created, Reply, Request, Response, SignedIn }
import server/private_rows { Private }
import server/verbs { Verbs }
import ./access
import ./music { Title }
import ./state { Band, database }

pub fn add_routes(edit router: http.Router<Text>) {
  router.read("GET /bands", list)
  router.write("POST /bands", create)
  router.write("DELETE /bands/:band", delete)
}

// `student` is the caller's name on the roster, unless they're the arranger.
data BandView is Json { id: Text, title: Text, student: Text? = none }
data BandList is Json { bands: List<BandView> }

fn list(caller: SignedIn<Text>, request: Request) -> BandList {
  database.read(request, state => {
    bands = state.roles.all().under(caller.id).to_list().map((((_, id), role)) => {
      student: Text? = if role is :student(name) { name } else { none }
      BandView { id, title: access.band_title(state, caller.id, id), student }
    })

    BandList { bands }
  })
}

data NewBand is Json { title: Title }

fn create(caller: SignedIn<Text>, request: Request, new: NewBand) -> Response {
  database.write(request, caller, (state, tx) => {
    id = tx.new_id()
    state.bands.insert(id, Private(id, Band { title: new.title }))
    state.roles.insert((tx.user_id, id), :arranger)
    Created(BandView { id, title: new.title }).respond()
  })
}

fn delete(caller: SignedIn<Text>, request: Request, band: Str) -> Response {
  database.write(request, caller, (state, tx) => {
    _ = access.arranger(state, tx.user_id, band)
    state.remove_band(band)
    http.empty(204)
  })
}
