// The bands that several files of tests start from.
import time
import server/private_rows { Private }
import server/scenarios { TestClient }
import ./access { Arranger }
import ./clients { TestBand, new_band }
import ./music { Name }
import ./samples { new_piece }
import ./state { State }

pub const bass_cue = "instrument=trumpet&difficulty=3&line=bass&alternate=true"
pub const solo_cue = "instrument=trumpet&difficulty=2&line=solo&alternate=true"

// Al, Bo and Cy, and a march that has no parts yet.
fn brass_roster() -> TestBand {
  band = new_band("ann")
  band.put_student("al", [("trumpet", 2)])
  band.put_student("bo", [("trumpet", 3)])
  band.put_student("cy", [("tuba", 2)])
  band.put_piece("march", ["melody", "bass"])
  band
}

// Al and Bo have the march's melody on trumpets, and Cy has its bass on the tuba.
pub fn brass_band() -> TestBand {
  band = brass_roster()
  band.put_part("march", "trumpet", "instrument=trumpet&difficulty=2&line=melody", "toot")
  band.put_part("march", "tuba", "instrument=tuba&difficulty=2&line=bass", "oom")
  band
}

// The same band with file names for its parts, and a cue that lets Bo cover the bass.
pub fn band_with_cue() -> TestBand {
  band = brass_roster()
  band.put_part("march", "trumpet.pdf", "instrument=trumpet&difficulty=2&line=melody", "toot")
  band.put_part("march", "tuba.pdf", "instrument=tuba&difficulty=2&line=bass", "oom")
  band.put_part("march", "cue.pdf", bass_cue, "low")
  band
}

// The band of the tests of events. Al, Bo and Cy have accounts, and have downloaded a march and a
// waltz. Only the march has a cue.
pub fn band_with_two_pieces() -> (TestBand, TestClient, TestClient, TestClient) {
  band = band_with_cue()
  band.put_piece("waltz", ["melody", "bass"])
  band.put_part("waltz", "trumpet.pdf", "instrument=trumpet&difficulty=2&line=melody", "tra la")
  band.put_part("waltz", "tuba.pdf", "instrument=tuba&difficulty=2&line=bass", "pah pah")
  (al, bo, cy) = (band.enroll("al"), band.enroll("bo"), band.enroll("cy"))
  for student in [al, bo, cy] {
    for piece in ["march", "waltz"] { band.download(student, piece) }
  }

  (band, al, bo, cy)
}

// Al and Bo can cover for Cy's tuba and Di's oboe, while Ed holds the melody.
pub fn band_with_two_cues(al_level: Int = 2, bo_level: Int = 3) -> TestBand {
  band = new_band("ann")
  band.put_student("al", [("trumpet", al_level)])
  band.put_student("bo", [("trumpet", bo_level)])
  band.put_student("ed", [("trumpet", 1)])
  band.put_student("cy", [("tuba", 2)])
  band.put_student("di", [("oboe", 2)])
  band.put_piece("march", ["melody", "bass", "solo"])
  band.put_part("march", "trumpet.pdf", "instrument=trumpet&difficulty=1&line=melody")
  band.put_part("march", "tuba.pdf", "instrument=tuba&difficulty=2&line=bass")
  band.put_part("march", "oboe.pdf", "instrument=oboe&difficulty=2&line=solo")
  band.put_part("march", "bass-cue.pdf", bass_cue)
  band.put_part("march", "solo-cue.pdf", solo_cue)
  band
}

// Everyone downloads the march, which makes their part familiar.
pub fn hand_out(band: TestBand) -> Map<Text, TestClient> {
  names: List<Text> = ["al", "bo", "cy", "di", "ed"]
  students = Map.of(names, name => (name, band.enroll(name)))
  for _, student in students { band.download(student, "march") }

  students
}

// Al's and Bo's parts. Everyone else keeps theirs, and the march is covered as well as it can be.
pub fn trumpets(band: TestBand) -> List<Text> {
  report = band.report()
  expect report.uncovered.is_empty() and report.is_best

  parts = report.parts()
  expect parts[2..] == ["tuba.pdf", "oboe.pdf", "trumpet.pdf"]
  copy parts[..2]
}

// The rest are for the tests that work on a State, with no server.

// Ann's band has a piece called "tangle" and 49 empty ones, and nobody is seated yet.
pub fn unseated_band() -> (State, Arranger) {
  (piece, roster) = samples.tangled_band()
  var state = State()
  state.roles.put(("ann", "winds"), :arranger)
  for name, student in roster {
    state.students.put(("winds", name), Private("winds", student))
  }

  state.pieces.put(("winds", "tangle"), Private("winds", piece))
  for number in 0..49 {
    state.pieces.put(("winds", "empty-{number}"), Private("winds", new_piece([], [])))
  }

  arranger = access.arranger(state, "ann", "winds")
  (state, arranger)
}

// Puts every piece in a new event, so that it's planned from today's assignments.
pub fn add_event(edit state: State, arranger: Arranger, name: Name, take absent: List<Name>) {
  pieces = arranger.piece_names(state)
  event = music.Event { title: "Concert", date: time.date(Moment.epoch()), pieces, absent }
  state.events.put(("winds", name), Private("winds", event))
}
