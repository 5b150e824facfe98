// The arranger's routes for pieces, and for the file of each part.
import error
import json { Json }
import url
import server/attachments
import server/http { Request, Response, SignedIn }
import server/private_rows { Private }
import server/rules
import server/verbs { Verbs }
import ./access { Arranger }
import ./assignments
import ./events
import ./music { Level, Lines, Name, Part, Piece, Title }
import ./plans
import ./state { database, other_pieces_keep_plans, State }

const max_file_bytes = 50 << 20
const max_parts = 200

pub fn add_routes(edit router: http.Router<Text>) {
  router.read("GET /bands/:band/pieces", list)
  router.read("GET /bands/:band/pieces/:piece", show)
  router.write("DELETE /bands/:band/pieces/:piece", delete)
  router.stream("GET /bands/:band/pieces/:piece/parts/:part", download_part)
  router.with(plans.slow, group => {
    group.write("PUT /bands/:band/pieces/:piece", put)
    group.write("DELETE /bands/:band/pieces/:piece/parts/:part", delete_part)
    group.with(http.Options { max_body: max_file_bytes, stream_body: true }, uploads => {
      uploads.write_stream("PUT /bands/:band/pieces/:piece/parts/:part", upload_part)
    })
  })
}

data PieceSummary is Json { piece: Text, title: Text }
data PieceList is Json { pieces: List<PieceSummary> }

fn list(caller: SignedIn<Text>, request: Request, band: Str) -> PieceList {
  database.read(request, state => {
    arranger = access.arranger(state, caller.id, band)
    pieces = arranger.piece_names(state).map(piece => {
      PieceSummary { piece, title: error.found(arranger.piece(state, piece)).title }
    })

    PieceList { pieces }
  })
}

data PartView is Json {
  part: Text,
  instrument: Text,
  difficulty: Int,
  lines: Lines,
  is_alternate: Bool,
  sha256: Text,
}

data PieceView is Json {
  title: Text,
  essential_lines: Lines,
  other_lines: Lines,
  parts: List<PartView>,
}

fn show(caller: SignedIn<Text>, request: Request, band: Str, piece: Name) -> PieceView {
  database.read(request, state => {
    found = error.found(access.arranger(state, caller.id, band).piece(state, piece))
    parts = found.parts.map((part, Part { instrument, difficulty, lines, is_alternate, file }) => {
      PartView { part, instrument, difficulty, lines, is_alternate, sha256: file.sha256 }
    })

    PieceView {
      title: found.title,
      essential_lines: found.essential_lines,
      other_lines: found.other_lines,
      parts,
    }
  })
}

data PieceDetails is Json { title: Title, essential_lines: Lines, other_lines: Lines = [] }

// Adds a piece, or changes one and keeps its parts.
fn put(
  caller: SignedIn<Text>,
  request: Request,
  band: Str,
  piece: Str,
  details: PieceDetails,
) -> Response {
  PieceDetails { title, essential_lines, other_lines } = details
  if not music.is_line_list(essential_lines + other_lines) {
    fail error.bad_request("A piece has at most 64 lines, each listed once.", code: "bad_lines")
  }

  database.write(request, caller, (state, tx) => {
    arranger = access.arranger(state, tx.user_id, band)
    name = music.chosen_name("piece", piece)
    parts = arranger.piece(state, name)?.parts else Map<Name, Part>()
    save(edit state, arranger, name, Piece { title, essential_lines, other_lines, parts })

    http.empty(204)
  })
}

fn delete(caller: SignedIn<Text>, request: Request, band: Str, piece: Name) -> Response {
  database.write(request, caller, (state, tx) => {
    arranger = access.arranger(state, tx.user_id, band)
    _ = error.found(arranger.piece(state, piece))
    events.remove_piece(edit state, arranger, piece)
    state.pieces.remove((band, piece))
    state.seatings.remove((band, piece))
    arranger.forget_downloads(edit state, piece)
    http.empty(204)
  })
}

// As in ?instrument=tuba&difficulty=2&line=bass&line=drone.
data PartDetails is http.Query {
  instrument: Name,
  difficulty: Level,
  line: List<Name> = [],
  alternate: Bool = false,
}

const detail_names: [Str] = ["instrument", "difficulty", "line", "alternate"]

// The library ignores a query's unknown names, so a slip would save a part that wasn't meant.
// They're refused before the rest is read, since a slip may also be why a name is missing.
fn read_details(request: Request, query: http.Later<PartDetails>) -> PartDetails {
  params = url.parse_query(request.target().cut('?').1 else "")
  unknown = params.map(param => param.name).filter(name => not detail_names.has(name))
  if not unknown.is_empty() {
    refusal = error.bad_request("an upload's query has no such name", code: "unknown_name")
    fail error.with_field(refusal, unknown.join(", "))
  }

  query.read()
}

// Adds or replaces a part. The body is its file.
fn upload_part(
  caller: SignedIn<Text>,
  edit out: http.Stream,
  request: Request,
  band: Str,
  piece: Name,
  part: Str,
  query: http.Later<PartDetails>,
) {
  details = read_details(request, query)
  lines = error.check_field("line", Lines.of(details.line), "must be at most 64 different lines")
  attachments.receive(
    request,
    rules.caller(caller),
    database.upload_folder(),
    max_file_bytes,
    edit out,
    database,
    (state, tx) => {
      check_fits(
        error.found(access.arranger(state, tx.user_id, band).piece(state, piece)),
        music.chosen_name("part", part),
        lines,
      )
      tx.user_id
    },
    (state, tx, file) => {
      arranger = access.arranger(state, tx.user_id, band)
      var changed = error.found(arranger.piece(state, piece))
      if file.blob.size == 0 {
        fail error.bad_request("The file is empty.", code: "empty_file")
      }

      PartDetails { instrument, difficulty, alternate, .. } = details
      changed.parts[music.chosen_name("part", part)] = Part {
        instrument,
        difficulty,
        lines,
        is_alternate: alternate,
        file,
      }

      save(edit state, arranger, piece, changed)
      http.empty(204)
    },
  )
}

fn check_fits(piece: Piece, part: Str, lines: Lines) {
  if not lines.all(line => piece.essential_lines.has(line) or piece.other_lines.has(line)) {
    fail error.bad_request("The piece doesn't have one of those lines.", code: "unknown_line")
  }

  if piece.parts.size >= max_parts and not piece.parts.has(part) {
    fail error.conflict("A piece can have at most {max_parts} parts.", code: "too_many_parts")
  }
}

fn download_part(
  caller: SignedIn<Text>,
  edit out: http.Stream,
  request: Request,
  band: Str,
  piece: Name,
  part: Name,
) {
  file = database.read(request, state => {
    found = error.found(access.arranger(state, caller.id, band).piece(state, piece))
    error.found(found.parts.get(part)).file
  })

  attachments.send(
    request,
    database.upload_folder(),
    file,
    "application/octet-stream",
    "{piece}-{part}",
    edit out,
  )
}

fn delete_part(
  caller: SignedIn<Text>,
  request: Request,
  band: Str,
  piece: Name,
  part: Name,
) -> Response {
  database.write(request, caller, (state, tx) => {
    arranger = access.arranger(state, tx.user_id, band)
    var changed = error.found(arranger.piece(state, piece))
    _ = error.found(changed.parts.swap_remove(part))
    save(edit state, arranger, piece, changed)
    http.empty(204)
  })
}

fn save(edit state: State, arranger: Arranger, name: Name, take piece: Piece) {
  spec was = state
  state.pieces.put((arranger.band(), name), Private(arranger.band(), piece))
  assignments.reseat_piece(edit state, arranger, name)
  proof other_pieces_keep_plans(was, state, arranger.band(), name)
  plans.plan_piece(edit state, arranger, name)
  prove if was.has_valid_plans() { state.has_valid_plans() }
}
