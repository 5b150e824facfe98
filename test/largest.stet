// Gives the built server the largest roster and the largest pieces, with lines scattered at random
// so that the search is hard. No request may run out of time or memory.
import json { Json }
import random
import tasks
import web
import ./served { Band }

fn main() { try_band(piece_count: 3) }

pub fn try_band(piece_count: Size) {
  server = served.start()
  band = Band()
  (students, instruments, lines) = (long_names(300), long_names(20), long_names(64))
  for student in students { band.put_student(student, instruments) }

  band.set_absent(students)  // This keeps the uploads quick.
  pieces = long_names(piece_count)
  _ = tasks.map_index(
    piece_count,
    max_tasks: 4,
    at => add_piece(band, pieces[at], instruments, lines, u64(at)),
  )

  // It's hardest when there are about as many players as the lines need.
  for here in [300, 30, 22, 15, 7, 3] {
    started = Clock.monotonic()
    band.set_absent(copy students[here..])
    band.put_piece(pieces[0], lines)
    report = band.api.get_json<Report>("/bands/{band.id}/pieces/{pieces[0]}/assignments")
    Console.print(
      "{here} here: {report.uncovered.size} lines uncovered, in {Clock.monotonic() - started}"
    )
    if report.uncovered.size < 64 - 3 * here { panic("a line is missing from the report") }
    if report.uncovered.size > max(64 - 2 * here, 0) { panic("too few lines are covered") }
    if here == 22 and report.is_best { panic("a search that ran out of steps isn't reported") }
    if here == 300 and not report.is_best { panic("an easy seating isn't known to be the best") }
  }

  if band.folder(band.enroll(students[0])).size != piece_count { panic("the folder lacks a file") }
  _ = band.api.request("/bands/{band.id}", web.Request { method: "DELETE" })
  served.stop(server)
}

data Uncovered is Json { line: Text }
data Report is Json { uncovered: List<Uncovered>, is_best: Bool }

fn long_names(count: Size) -> List<Text> { List.filled_by(count, number => number.zero_pad(64)) }

fn add_piece(band: Band, piece: Str, instruments: [Text], lines: List<Text>, seed: u64) {
  var rng = random.new(seed), shuffled = copy lines
  band.put_piece(piece, lines)
  for at, part in long_names(200) {
    rng.shuffle(edit shuffled)
    band.put_part(
      piece,
      part,
      instruments[at % instruments.size],
      shuffled[..3],
      "notes",
      is_alternate: at >= 40,
    )
  }
}
