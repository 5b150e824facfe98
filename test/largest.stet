// Gives the built server the largest roster, the largest pieces and the most events, with lines
// scattered at random so that the search is hard. No request may run out of time or memory.
import json { Json }
import random
import tasks
import web
import ./served { Band }

fn main() { try_band(piece_count: 3) }

pub fn try_band(piece_count: Size) {
  server = served.start()
  band = Band()
  (students, instruments, lines) = (long_names(300), long_names(20), long_names(64))
  for student in students { band.put_student(student, instruments) }

  band.set_absent(students)  // This keeps the uploads quick.
  pieces = long_names(piece_count)
  _ = tasks.map_index(
    piece_count,
    max_tasks: 4,
    at => add_piece(band, pieces[at], instruments, lines, u64(at)),
  )

  // It's hardest when there are about as many players as the lines need.
  for here in [300, 30, 22, 15, 7, 3] {
    started = Clock.monotonic()
    band.set_absent(copy students[here..])
    band.put_piece(pieces[0], lines)
    report = band.api.get_json<Report>("/bands/{band.id}/pieces/{pieces[0]}/assignments")
    Console.print(
      "{here} here: {report.uncovered.size} lines uncovered, in {Clock.monotonic() - started}"
    )
    if report.uncovered.size < 64 - 3 * here { panic("a line is missing from the report") }
    if report.uncovered.size > max(64 - 2 * here, 0) { panic("too few lines are covered") }
    if here == 22 and report.is_best { panic("a search that ran out of steps isn't reported") }
    if here == 300 and not report.is_best { panic("an easy seating isn't known to be the best") }
  }

  player = band.enroll(students[0])
  if band.folder(player).size != piece_count { panic("the folder lacks a file") }

  try_other_lines(band, pieces)
  try_events(band, player, pieces)
  try_pins(band, pieces[1])
  band.delete("/bands/{band.id}")
  served.stop(server)
}

// With most lines not essential, everyone is a newcomer who has to be placed on them.
fn try_other_lines(band: Band, pieces: List<Text>) {
  (students, lines) = (long_names(300), long_names(64))
  for piece in pieces { band.put_piece(piece, copy lines[..20], copy lines[20..]) }

  for here in [7, 22, 300] {
    started = Clock.monotonic()
    band.set_absent(copy students[here..])
    Console.print("{here} here: placed on other lines in {Clock.monotonic() - started}")
  }

  report = band.api.get_json<Report>("/bands/{band.id}/pieces/{pieces[0]}/assignments")
  for part in long_names(40) {
    if report.assignments.count(seat => seat.part == part) is not 7..=8 {
      panic("the regular parts aren't shared evenly")
    }
  }

  for piece in pieces { band.put_piece(piece, lines) }
}

// Plans as many events of all the pieces as the limits allow, and then 20 that share a few.
fn try_events(band: Band, player: web.Client, pieces: List<Text>) {
  (students, instruments, lines) = (long_names(300), long_names(20), long_names(64))
  events = long_names(min(20, 200 / pieces.size))
  path: Url = "/bands/{band.id}/events/{events[0]}"
  for here in [300, 7, 22] {
    band.set_absent(copy students[here..])
    for event in events { band.put_event(event, pieces, copy students[here..]) }

    started = Clock.monotonic()
    band.put_student(students[0], instruments)
    Console.print("{here} coming: all planned again in {Clock.monotonic() - started}")

    ready = band.api.get_json<Readiness>("{path}/readiness")
    report = band.api.get_json<Report>("{path}/pieces/{pieces[0]}/assignments")
    if report.uncovered.size < 64 - 3 * here { panic("a line is missing from the plan's report") }
    if ready.uncovered.size > pieces.size * max(64 - 2 * here, 0) {
      panic("too few lines are planned")
    }

    if ready.waiting.size != pieces.size * here { panic("someone isn't waiting") }
    if here == 22 and ready.is_best { panic("a plan that ran out of steps isn't reported") }
    if here == 300 and not ready.is_best { panic("an easy plan isn't known to be the best") }
  }

  if player.get_json<served.Folder>("{path}/folder").files.size != pieces.size {
    panic("the event's folder lacks a file")
  }

  for event in events { band.delete("/bands/{band.id}/events/{event}") }

  for event in long_names(20) {
    band.put_event(event, copy pieces.first_items(10), copy students[22..])
  }

  band.put_piece(pieces[0], lines)
  band.put_part(pieces[0], long_names(1)[0], instruments[0], lines[..3], "new notes")
  band.delete("/bands/{band.id}/pieces/{pieces[0]}/parts/{long_names(1)[0]}")
  band.delete("/bands/{band.id}/students/{students[299]}")
  band.delete("/bands/{band.id}/pieces/{pieces[0]}")
}

// Pins all but the 22 students who are here, and then changes pins with the piece in 20 events.
fn try_pins(band: Band, piece: Text) {
  (students, events, parts) = (long_names(300), long_names(20), long_names(200))
  band.put_student(students[299], long_names(20))
  for event in events { band.delete("/bands/{band.id}/events/{event}") }

  band.set_absent(students)  // This keeps the pins quick.
  for student in students[22..] { band.pin(piece, student, parts[199]) }

  band.set_absent(copy students[22..])
  for event in events { band.put_event(event, [piece], copy students[22..]) }

  started = Clock.monotonic()
  band.pin(piece, students[0], parts[198])
  band.pin(piece, students[1], parts[198])
  band.delete("/bands/{band.id}/pieces/{piece}/pins/{students[1]}")
  Console.print("two pins set and one removed in {Clock.monotonic() - started}")

  band.delete("/bands/{band.id}/students/{students[299]}")
  paths: List<Url> = ["/bands/{band.id}", "/bands/{band.id}/events/{events[19]}"]
  for path in paths {
    report = band.api.get_json<Report>("{path}/pieces/{piece}/assignments")
    pinned = report.assignments.filter(seat => seat.is_pinned).map(seat => seat.part)
    if pinned != [parts[198]] + List.filled(277, parts[199]) { panic("a pin doesn't hold") }
  }
}

data Assignment is Json { part: Text, is_pinned: Bool }
data Uncovered is Json { line: Text }
data Report is Json { assignments: List<Assignment>, uncovered: List<Uncovered>, is_best: Bool }

data Waiting is Json { student: Text }
data Readiness is Json { uncovered: List<Uncovered>, waiting: List<Waiting>, is_best: Bool }

fn long_names(count: Size) -> List<Text> { List.filled_by(count, number => number.zero_pad(64)) }

fn add_piece(band: Band, piece: Str, instruments: [Text], lines: List<Text>, seed: u64) {
  var rng = random.new(seed), shuffled = copy lines
  band.put_piece(piece, lines)
  for at, part in long_names(200) {
    rng.shuffle(edit shuffled)
    band.put_part(
      piece,
      part,
      instruments[at % instruments.size],
      shuffled[..3],
      "notes",
      is_alternate: at >= 40,
    )
  }
}
