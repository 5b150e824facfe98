// Who may do what. Handlers look inside rows only through these functions, and don't test the
// caller themselves. Someone who isn't in a band gets 404, as if it didn't exist.
import error
import server/private_rows { Private, Reader }
import ./music { Name, Piece, Roster, Student, Title }
import ./seating { Seating }
import ./state { State }

// The one thing that everyone in a band may read.
pub fn band_title(state: State, account: Str, band: Str) -> Title {
  claim if succeeds { state.roles.row((account, band)) is not none }

  _ = error.found(state.roles.get((account, band)))
  stored = error.found(state.bands.get(band))
  error.found(stored.read(private_rows.read_as(band))).title
}

// A band's arranger, who may read and change all of it.
pub check Arranger { reader: Reader }

// Inside a change, `account` is `tx.user_id`.
pub fn arranger(state: State, account: Str, band: Str) -> Arranger {
  claim if succeeds {
    state.roles.row((account, result.reader.owner)) is some(:arranger)
  }

  if error.found(state.roles.get((account, band))) is not :arranger {
    fail error.forbidden("Only the band's arranger can do that.", code: "not_arranger")
  }

  Arranger { reader: private_rows.read_as(band) }
}

pub fn Arranger.band(self) -> Str { @reader.owner }

pub fn Arranger.student(self, state: State, name: Str) -> Student? {
  open(try state.students.get((@band(), name)), @reader)
}

pub fn Arranger.roster(self, state: State) -> Roster {
  var roster = Roster()
  for row in state.students.all().under(@band()) {
    roster[row.key().1] = open(row.value(), @reader)
  }

  roster
}

pub fn Arranger.piece(self, state: State, name: Str) -> Piece? {
  open(try state.pieces.get((@band(), name)), @reader)
}

pub fn Arranger.piece_names(self, state: State) -> List<Name> {
  state.pieces.keys_in(:under(@band())).map(((_, name)) => name)
}

pub fn Arranger.seating(self, state: State, piece: Str) -> Seating {
  open(state.seatings.get((@band(), piece)) else return Seating {}, @reader)
}

fn open<T: Copy + Owned>(stored: Private<T>, reader: Reader) -> T {
  stored.read(reader) else panic("a row is filed under another band")
}
