// A student's routes, for listing their own folders, getting the files and saying which they hold.
// They have an everyday folder, and one for each event.
import error
import json { Json }
import tasks
import server/attachments
import server/http { Request, Response, SignedIn }
import server/rules
import server/verbs { Verbs }
import ./access { OwnPart }
import ./flags { Held, Version }
import ./music { Lines, Name, Occasion }
import ./state { database, State }

pub fn add_routes(edit router: http.Router<Text>) {
  router.read("GET /bands/:band/folder", list)
  router.stream("GET /bands/:band/folder/:piece/file", get_file)
  router.write("POST /bands/:band/folder/:piece/received", confirm)

  // This clears a flag, so it isn't a GET, which a link preview or a prefetch could send.
  router.write_stream("POST /bands/:band/folder/:piece/download", download)

  router.read("GET /bands/:band/events/:event/folder", list_for_event)
  router.stream("GET /bands/:band/events/:event/folder/:piece/file", get_file_for_event)
  router.write("POST /bands/:band/events/:event/folder/:piece/received", confirm_for_event)
}

data FileView is Json {
  piece: Name,
  title: Text,
  part: Name,
  instrument: Text,
  lines: Lines,
  sha256: Text,
  is_changed: Bool,
}

data Folder is Json { files: List<FileView>, pieces_without_part: List<Name> }

// The file is the student's own part, and keeps rule 9 of NOTES.md.
spec fn FileView.is_true_for(
  self,
  state: State,
  band: Str,
  occasion: Occasion,
  student: Name,
) -> Bool {
  piece = state.saved_piece(band, @piece) else return false
  part = piece.parts.get(@part) else return false
  is_own = state.seating_for(band, occasion, @piece).parts.get(student) == @part
  is_described = @title == piece.title
    and @instrument == part.instrument
    and @lines == part.lines
    and @sha256 == part.file.sha256
  is_held = state.holds(band, occasion, student, @piece, @part, part.file.sha256)
  is_own and is_described and @is_changed == not is_held
}

spec fn Folder.is_true_for(
  self,
  state: State,
  band: Str,
  occasion: Occasion,
  student: Name,
) -> Bool {
  (every file in @files { file.is_true_for(state, band, occasion, student) })
    and every piece in @pieces_without_part { not has_part(state, band, occasion, student, piece) }
}

spec fn has_part(state: State, band: Str, occasion: Occasion, student: Name, piece: Name) -> Bool {
  state.saved_piece(band, piece) is not none
    and state.seating_for(band, occasion, piece).parts.has(student)
}

spec fn Folder.lists(self, piece: Name) -> Bool {
  @pieces_without_part.has(piece) or any file in @files { file.piece == piece }
}

fn list(caller: SignedIn<Text>, request: Request, band: Str) -> Folder {
  claim if succeeds {
    any folder_for(_, account, asked_band, occasion) returned folder {
      account == caller.id and asked_band == band and occasion is :today and folder == result
    }
  }

  database.read(request, state => folder_for(state, caller.id, band, :today))
}

fn list_for_event(caller: SignedIn<Text>, request: Request, band: Str, event: Name) -> Folder {
  claim if succeeds {
    any folder_for(_, account, asked_band, occasion) returned folder {
      account == caller.id and asked_band == band and occasion == :event(event) and folder == result
    }
  }

  database.read(request, state => folder_for(state, caller.id, band, :event(event)))
}

fn folder_for(state: State, account: Str, band: Str, occasion: Occasion) -> Folder {
  spec is_unknown = occasion is :event(event) and state.events.row((band, event)) is none
  claim if state.roles.row((account, band)) is some(:student(name)) and not is_unknown {
    succeeds and result.is_true_for(state, band, occasion, name)
  } else {
    fails
  }

  claim if succeeds {
    every piece: Name {
      result.lists(piece) == match occasion {
        :today => state.pieces.row((band, piece)) is not none
        :event(event) => state.lists(band, event, piece)
      }
    }
  }

  student = access.student_account(state, account, band)
  pieces = error.found(student.piece_names(state, occasion))
  held = student.held(state, occasion)
  var folder = Folder { files: [], pieces_without_part: [] }
  for at, piece in pieces {
    invariant folder.is_true_for(state, band, occasion, student.name)
    invariant every name: Name { folder.lists(name) == pieces[..at].has(name) }

    match student.own_part(state, occasion, piece) {
      some(own) => folder.files.push(file_view(piece, own, held))
      none => folder.pieces_without_part.push(piece)
    }
  }

  folder
}

fn file_view(piece: Name, own: OwnPart, held: Held) -> FileView {
  FileView {
    piece,
    title: own.title,
    part: own.name,
    instrument: own.part.instrument,
    lines: own.part.lines,
    sha256: own.part.file.sha256,
    is_changed: held.lacks(piece, own.version()),
  }
}

// The download is recorded only after it's sent, so one that breaks off stays flagged. What's
// recorded is the version that was sent, so an upload in the meantime is flagged too. A file that's
// sent may still never arrive, which only a receipt can rule out.
fn download(
  caller: SignedIn<Text>,
  edit out: http.Stream,
  request: Request,
  band: Str,
  piece: Name,
) {
  // The file that's sent is the caller's own.
  claim before attachments.send(_, _, file, _, _, _) {
    any part_to_send(_, account, asked_band, occasion, asked_piece) returned own {
      account == caller.id
        and asked_band == band
        and occasion is :today
        and asked_piece == piece
        and identical(file, own.part.file)
    }
  }

  // Nothing is recorded but what has been sent, and only for the student whose part it was.
  claim before access.StudentAccount.record_download(student, _, recorded_piece, version) {
    student.band() == band
      and recorded_piece == piece
      and http.Stream.status returned 200
      and any part_to_send(_, _, _, _, _) returned own {
        student.name == own.student
          and version.part == own.name
          and version.sha256 == own.part.file.sha256
      }
      and any attachments.send(_, _, file, _, _, _) returned _ { file.sha256 == version.sha256 }
  }

  own = send_own_part(caller, edit out, request, band, :today, piece)
  if out.status() != 200 { return }  // Only a range was sent, or nothing.

  // A client may hang up as soon as it has the last byte.
  tasks.uncanceled(10s, () => database.change(rules.caller(caller), (state, tx) => {
    tx.allow_when_full()

    // The account may have become another student's while the file was being sent.
    student = access.student_account(state, tx.user_id, band)
    if student.name == own.student { student.record_download(edit state, piece, own.version()) }
  }))
}

fn get_file(
  caller: SignedIn<Text>,
  edit out: http.Stream,
  request: Request,
  band: Str,
  piece: Name,
) {
  // The file that's sent is the caller's own.
  claim before attachments.send(_, _, file, _, _, _) {
    any part_to_send(_, account, asked_band, occasion, asked_piece) returned own {
      account == caller.id
        and asked_band == band
        and occasion is :today
        and asked_piece == piece
        and identical(file, own.part.file)
    }
  }

  _ = send_own_part(caller, edit out, request, band, :today, piece)
}

fn get_file_for_event(
  caller: SignedIn<Text>,
  edit out: http.Stream,
  request: Request,
  band: Str,
  event: Name,
  piece: Name,
) {
  // The file that's sent is the caller's own.
  claim before attachments.send(_, _, file, _, _, _) {
    any part_to_send(_, account, asked_band, occasion, asked_piece) returned own {
      account == caller.id
        and asked_band == band
        and occasion == :event(event)
        and asked_piece == piece
        and identical(file, own.part.file)
    }
  }

  _ = send_own_part(caller, edit out, request, band, :event(event), piece)
}

fn send_own_part(
  caller: SignedIn<Text>,
  edit out: http.Stream,
  request: Request,
  band: Str,
  occasion: Occasion,
  piece: Name,
) -> OwnPart {
  own = database.read(request, state => part_to_send(state, caller.id, band, occasion, piece))
  name = "{piece}-{own.name}"
  attachments.send(
    request,
    database.upload_folder(),
    own.part.file,
    "application/octet-stream",
    name,
    edit out,
  )
  own
}

fn part_to_send(state: State, account: Str, band: Str, occasion: Occasion, piece: Name) -> OwnPart {
  claim if state.roles.row((account, band)) is some(:student(name))
      and has_part(state, band, occasion, name, piece) {
    succeeds and result.is_for(state, band, occasion, name, piece)
  } else {
    fails
  }

  error.found(access.student_account(state, account, band).own_part(state, occasion, piece))
}

type Sha256 = Text
  where it.size == 64 and it.bytes.all(byte => byte is '0'..='9' | 'a'..='f'),
    "must be 64 lower-case hex digits"

// What a student says they hold. It needn't be their current file, or one that the piece still has.
data Receipt is Json { part: Name, sha256: Sha256 }

fn confirm(
  caller: SignedIn<Text>,
  request: Request,
  band: Str,
  piece: Name,
  receipt: Receipt,
) -> Response {
  claim before record_receipt(_, _, asked_band, asked_piece, recorded) {
    asked_band == band and asked_piece == piece and recorded == receipt
  }

  database.write(request, caller, (state, tx) => {
    tx.allow_when_full()
    record_receipt(edit state, tx.user_id, band, piece, receipt)
    http.empty(204)
  })
}

fn record_receipt(edit state: State, account: Str, band: Str, piece: Name, receipt: Receipt) {
  claim if (old state).roles.row((account, band)) is some(:student(name))
      and (old state).saved_piece(band, piece) is not none {
    succeeds
      and state.saved_download(band, name, piece) is some(last)
      and last.part == receipt.part
      and last.sha256 == receipt.sha256
  }

  student = access.student_account(state, account, band)
  if not state.pieces.has((band, piece)) { fail error.not_found() }
  student.record_download(edit state, piece, Version { part: receipt.part, sha256: receipt.sha256 })
}

fn confirm_for_event(
  caller: SignedIn<Text>,
  request: Request,
  band: Str,
  event: Name,
  piece: Name,
  receipt: Receipt,
) -> Response {
  claim before access.StudentAccount.record_event_receipt(
    student, _, recorded_event, recorded_piece, version,
  ) {
    student.band() == band
      and recorded_event == event
      and recorded_piece == piece
      and version.part == receipt.part
      and version.sha256 == receipt.sha256
  }

  database.write(request, caller, (state, tx) => {
    tx.allow_when_full()
    version = Version { part: receipt.part, sha256: receipt.sha256 }
    access.student_account(state, tx.user_id, band)
      .record_event_receipt(edit state, event, piece, version)
    http.empty(204)
  })
}
