// A student's routes, for listing their own folder and downloading its files.
import error
import json { Json }
import tasks
import server/attachments
import server/http { Request, SignedIn }
import server/rules
import server/verbs { Verbs }
import ./access { OwnPart }
import ./flags { Downloads }
import ./music { Lines, Name }
import ./state { database }

pub fn add_routes(edit router: http.Router<Text>) {
  router.read("GET /bands/:band/folder", list)

  // This clears a flag, so it isn't a GET, which a link preview or a prefetch could send.
  router.write_stream("POST /bands/:band/folder/:piece/download", download)
}

data FileView is Json {
  piece: Text,
  title: Text,
  part: Text,
  instrument: Text,
  lines: Lines,
  sha256: Text,
  is_changed: Bool,
}

data Folder is Json { files: List<FileView>, pieces_without_part: List<Name> }

fn list(caller: SignedIn<Text>, request: Request, band: Str) -> Folder {
  database.read(request, state => {
    player = access.player(state, caller.id, band)
    downloads = player.downloads(state)
    var folder = Folder { files: [], pieces_without_part: [] }
    for piece in player.piece_names(state) {
      match player.own_part(state, piece) {
        some(own) => folder.files.push(file_view(piece, own, downloads))
        none => folder.pieces_without_part.push(piece)
      }
    }

    folder
  })
}

fn file_view(piece: Name, own: OwnPart, downloads: Downloads) -> FileView {
  FileView {
    piece,
    title: own.title,
    part: own.name,
    instrument: own.part.instrument,
    lines: own.part.lines,
    sha256: own.part.file.sha256,
    is_changed: flags.is_changed(downloads, piece, own.version()),
  }
}

// The download is recorded only after it's sent, so one that breaks off stays flagged. What's
// recorded is the version that was sent, so an upload in the meantime is flagged too.
fn download(
  caller: SignedIn<Text>,
  edit out: http.Stream,
  request: Request,
  band: Str,
  piece: Name,
) {
  own = database.read(request, state => {
    error.found(access.player(state, caller.id, band).own_part(state, piece))
  })

  name = "{piece}-{own.name}"
  attachments.send(
    request,
    database.upload_folder(),
    own.part.file,
    "application/octet-stream",
    name,
    edit out,
  )
  if out.status() != 200 { return }  // Only a range was sent, or nothing.

  // A client may hang up as soon as it has the last byte.
  tasks.uncanceled(10s, () => database.change(rules.caller(caller), (state, tx) => {
    tx.allow_when_full()
    access.player(state, tx.user_id, band).record_download(edit state, piece, own.version())
  }))
}
