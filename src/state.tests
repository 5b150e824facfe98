// These tests break each rule in `State.rules` on purpose. The routes never do, so nothing else
// would notice if a rule were weakened or removed.
import time
import ./samples { new_part, new_piece, seats }

fn add_band(edit state: State, arranger: Str, band: Str) {
  state.bands.put(band, Private(band, Band { title: "Band" }))
  state.roles.put((arranger, band), :arranger)
}

fn add_student(edit state: State, band: Str, name: Str) {
  student = Student { full_name: name, instruments: Map.of_pairs([("tuba", 3)]), is_absent: false }
  state.students.put((band, name), Private(band, student))
}

fn add_piece(edit state: State, band: Str, name: Str) {
  piece = new_piece(
    [],
    [
      ("easy", new_part("tuba", 3, [])),
      ("cue", new_part("tuba", 3, [], is_alternate: true)),
      ("hard", new_part("tuba", 4, [])),
      ("flute", new_part("flute", 1, [])),
    ],
  )
  state.pieces.put((band, name), Private(band, piece))
}

fn add_event(edit state: State, name: Str, pieces: List<Name> = []) {
  event = Event { title: name, date: time.date(Moment.epoch()), pieces, absent: [] }
  state.events.put(("winds", name), Private("winds", event))
}

fn add_plan(edit state: State, event: Str, piece: Str) {
  state.plans.put(("winds", event, piece), Private("winds", Seating {}))
}

fn seat(edit state: State, student: Str, part: Str) {
  state.seatings.put(("winds", "march"), Private("winds", Seating {
    parts: seats([(student, part)]),
  }))
}

fn put_download(edit state: State, student: Str, piece: Name, sha256: Text) {
  downloads: Downloads = Map.of_pairs([(piece, Version { part: "easy", sha256 })])
  state.downloads.put(("winds", student), Private("winds", downloads))
}

fn put_receipt(edit state: State, student: Str) {
  receipts: Downloads = Map.of_pairs([("march", Version { part: "easy", sha256: "new" })])
  state.receipts.put(("winds", "spring", student), Private("winds", receipts))
}

// Ann arranges for the band "winds", in which Bo plays the tuba and has been invited. Flo
// has joined it, and downloaded the march.
fn winds() -> State {
  var state = State {}
  add_band(edit state, "ann", "winds")
  add_student(edit state, "winds", "bo")
  add_piece(edit state, "winds", "march")
  seat(edit state, "bo", "easy")
  state.roles.put(("flo", "winds"), :student("flo"))
  put_download(edit state, "flo", "march", "old")
  state.invitations.put(("winds", "bo"), [0; 32])
  state
}

// Returns whether the rules let the account make this edit to `winds()`.
fn is_allowed(account: Str, make_edit: fn(edit State)) -> Bool {
  is_allowed_from(winds(), account, make_edit)
}

fn is_allowed_from(before: State, account: Str, make_edit: fn(edit State)) -> Bool {
  var after = copy before, tx = saved_state.fake_tx(account, Moment.epoch())
  make_edit(edit after)
  saved_state.run_rules(before, after, edit tx)
  tx.broken_rule is none
}

test "only its arranger changes a band" {
  expect is_allowed("ann", state => state.remove_band("winds"))
  expect not is_allowed("eve", state => state.remove_band("winds"))
  expect not is_allowed("eve", state => add_band(edit state, "ann", "jazz"))
  expect is_allowed("ann", state => add_student(edit state, "winds", "cy"))
  expect not is_allowed("eve", state => add_student(edit state, "winds", "cy"))
  expect not is_allowed("eve", state => add_piece(edit state, "winds", "waltz"))
  expect is_allowed("ann", state => add_event(edit state, "spring"))
  expect not is_allowed("flo", state => add_event(edit state, "spring"))
  expect is_allowed("ann", state => add_plan(edit state, "spring", "march"))
  expect not is_allowed("flo", state => add_plan(edit state, "spring", "march"))
}

fn join(edit state: State, account: Str, student: Str) {
  state.invitations.remove(("winds", student))
  state.roles.put((account, "winds"), :student(student))
}

test "an account gets into a band only by founding it or by using up a code" {
  expect is_allowed("bo", state => join(edit state, "bo", "bo"))
  expect not is_allowed("bo", state => join(edit state, "bo", "cy"))
  expect not is_allowed("bo", state => join(edit state, "eve", "bo"))
  expect not is_allowed("bo", state => state.roles.put(("bo", "winds"), :student("bo")))
  expect not is_allowed("bo", state => state.roles.put(("bo", "winds"), :arranger))
  expect not is_allowed("bo", state => state.roles.remove(("ann", "winds")))
}

test "only its arranger invites someone to a band" {
  expect is_allowed("ann", state => state.invitations.put(("winds", "bo"), [1; 32]))
  expect not is_allowed("eve", state => state.invitations.put(("winds", "bo"), [1; 32]))
}

test "a row belongs to the band that it's filed under" {
  expect not is_allowed("ann", state => state.bands.put("winds", Private("jazz", Band {
    title: "a",
  })))
}

test "a student's part is for their instrument and within their level" {
  expect not is_allowed("ann", state => seat(edit state, "bo", each("hard", "flute", "missing")))
  expect not is_allowed("ann", state => seat(edit state, "nobody", "easy"))
  expect not is_allowed("ann", state => state.students.remove(("winds", "bo")))
  expect not is_allowed(
    "ann",
    state => state.pieces.put(("winds", "march"), Private("winds", new_piece([], []))),
  )
  expect is_allowed("ann", state => {
    add_student(edit state, "winds", "cy")
    seat(edit state, "cy", "easy")
  })
}

test "only the arranger's changes move a student to another part" {
  learned = Seating { parts: seats([("bo", "easy")]), familiar: seats([("flo", "easy")]) }
  expect is_allowed(
    "flo",
    state => state.seatings.put(("winds", "march"), Private("winds", learned)),
  )
  expect not is_allowed(
    "eve",
    state => state.seatings.put(("winds", "march"), Private("winds", learned)),
  )
  expect not is_allowed(
    "flo",
    state => state.seatings.put(("winds", "march"), Private("winds", Seating {})),
  )
}

fn put_pins(edit state: State, pins: [(Str, Str)]) {
  seated = Seating { parts: seats([("bo", "easy")]), pins: seats(pins) }
  state.seatings.put(("winds", "march"), Private("winds", seated))
}

test "only the arranger sets or removes a pin" {
  var before = winds()
  put_pins(edit before, [("bo", "easy")])
  pins = each<List<(Str, Str)>>([("bo", "easy"), ("flo", "easy")], [("bo", "hard")], [])
  expect not is_allowed_from(before, each("flo", "eve"), state => put_pins(edit state, pins))
  expect is_allowed_from(before, "ann", state => put_pins(edit state, pins))
}

fn put_familiar(edit state: State, familiar: [(Str, Str)]) {
  seated = Seating { parts: seats([("bo", "easy")]), familiar: seats(familiar) }
  state.seatings.put(("winds", "march"), Private("winds", seated))
}

test "a student changes only their own familiar part, and never to an alternate" {
  var before = winds()
  put_familiar(edit before, [("bo", "cue")])
  expect is_allowed_from(before, "flo", state => put_familiar(edit state, [
    ("bo", "cue"),
    ("flo", "easy"),
  ]))

  familiar = each<List<(Str, Str)>>(
    [("bo", "cue"), ("flo", "cue")],
    [("bo", "cue"), ("cy", "easy")],
    [("bo", "easy")],
    [],
  )
  expect not is_allowed_from(before, "flo", state => put_familiar(edit state, familiar))
  expect is_allowed_from(before, "ann", state => put_familiar(edit state, familiar))
}

test "a student can't change another's downloads" {
  expect is_allowed(
    "flo",
    state => state.downloads.put(("winds", "flo"), Private("winds", Downloads())),
  )
  expect not is_allowed(
    "flo",
    state => state.downloads.put(("winds", "bo"), Private("winds", Downloads())),
  )
}

test "only a student records their own download" {
  expect is_allowed("flo", state => put_download(edit state, "flo", "march", "new"))
  expect not is_allowed("ann", state => put_download(edit state, "flo", "march", "new"))
  expect not is_allowed("ann", state => put_download(edit state, "flo", "waltz", "old"))
  expect not is_allowed("ann", state => put_download(edit state, "bo", "march", "old"))
  expect is_allowed(
    "ann",
    state => state.downloads.put(("winds", "flo"), Private("winds", Downloads())),
  )
  expect is_allowed("ann", state => state.end_access("winds", "flo"))
}

test "only a student records their own receipt in an event" {
  expect is_allowed("flo", state => put_receipt(edit state, "flo"))
  expect not is_allowed("flo", state => put_receipt(edit state, "bo"))
  expect not is_allowed("ann", state => put_receipt(edit state, "flo"))

  var before = winds()
  put_receipt(edit before, "bo")
  expect is_allowed_from(before, "ann", state => state.receipts.clear())
  expect not is_allowed_from(before, "flo", state => state.receipts.clear())
}

test "a band has at most 300 students" {
  expect is_allowed("ann", state => for i in 1..300 { add_student(edit state, "winds", "{i}") })
  expect not is_allowed("ann", state => for i in 1..301 { add_student(edit state, "winds", "{i}") })
}

test "a band has at most 100 pieces" {
  expect is_allowed("ann", state => for i in 1..100 { add_piece(edit state, "winds", "{i}") })
  expect not is_allowed("ann", state => for i in 1..101 { add_piece(edit state, "winds", "{i}") })
}

test "an account is in at most 10 bands" {
  expect is_allowed("ann", state => for i in 1..10 { add_band(edit state, "ann", "{i}") })
  expect not is_allowed("ann", state => for i in 1..11 { add_band(edit state, "ann", "{i}") })
}

test "a closed account's bands are deleted, and nobody else's are" {
  var state = winds(), tx = saved_state.fake_tx("ann", Moment.epoch())
  add_band(edit state, "eve", "jazz")
  add_band(edit state, "ann", "strings")
  add_event(edit state, "spring")
  add_plan(edit state, "spring", "march")
  put_receipt(edit state, "flo")
  while state.leave_one_band(edit tx, "ann") {}
  expect state.bands.all().keys() == ["jazz"] and state.roles.size() == 1
  expect state.students.size() == 0 and state.pieces.size() == 0
  expect state.seatings.size() == 0 and state.invitations.size() == 0
  expect state.events.size() == 0 and state.plans.size() == 0 and state.receipts.size() == 0
}

test "a student who closes their account stays on the roster" {
  var state = winds(), tx = saved_state.fake_tx("bo", Moment.epoch())
  join(edit state, "bo", "bo")
  while state.leave_one_band(edit tx, "bo") {}
  expect state.roles.all().keys() == [("ann", "winds"), ("flo", "winds")]
    and state.students.size() == 1
}
