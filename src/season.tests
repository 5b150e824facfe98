// Plays a random season against the server, and after each step compares every report and folder
// with a plain model. The model is written from NOTES.md, and calls none of the program's
// functions.
import json { Json }
import random
import server/scenarios { TestClient, power_loss, start }
import ./clients { TestBand, new_band, sign_up }
import ./main
import ./music { Name, Piece, Roster }
import ./samples { harm, least_harm, missing_lines, new_part, new_piece, new_roster, suits }
import ./views { Assignment, File, Folder, Report }

const students: List<Name> = ["al", "bo", "cy"]
const piece_names: List<Name> = ["march", "waltz"]
const event_names: List<Name> = ["spring", "tryout"]
const instruments: [Str; 2] = ["horn", "tuba"]
const lines: [Str; 3] = ["a", "b", "c"]

// `seats` is the server's choice, which the model judges and then remembers.
data Score {
  piece: Piece,
  contents: Map<Name, Text> = Map(),            // by part
  seats: Map<Name, Name> = Map(),               // by student
  familiar: Map<Name, Name> = Map(),            // by student
  pins: Map<Name, Name> = Map(),                // by student
  downloaded: Map<Name, (Name, Text)> = Map(),  // each student's part, and its contents
}

data Gap is Json { piece: Name, line: Name }
data Taken is Json { piece: Name, student: Name, part: Name }

data Readiness is Json {
  uncovered: List<Gap>,
  covers: List<Taken>,
  waiting: List<Taken>,
  is_best: Bool,
}

data Listed is Json { pieces: List<Name>, absent: List<Name> }

// One piece of an event. `is_due` says that the last step should have planned it again.
data Plan {
  seats: Map<Name, Name>,
  familiar: Map<Name, Name> = Map(),
  receipts: Map<Name, (Name, Text)> = Map(),
  is_due: Bool = true,
}

data Concert { plans: Map<Name, Plan>, absent: List<Name> }

data Season {
  band: TestBand,
  accounts: Map<Name, TestClient>,
  roster: Roster = Roster(),
  scores: Map<Name, Score> = Map(),
  concerts: Map<Name, Concert> = Map(),
}

test "every report and folder agrees with a plain model" (seed: u64) with scenarios {
  set_time_limit(120s)
  scenarios.run(main.main, () => {
    var rng = random.new(seed)
    accounts = Map.of(students, name => (name, sign_up(name)))
    var season = Season { band: new_band("ann"), accounts }
    for name in students { season.put_student(edit rng, name) }

    for _ in 0..35 {
      season.take_step(edit rng)
      for piece in season.scores.keys() { season.check_report(piece) }

      for name in season.roster.keys() { season.check_folder(name) }
    }
  })
}

test "so does every event, and nothing done in one shows outside it" (seed: u64) with scenarios {
  set_time_limit(120s)
  scenarios.run(main.main, () => {
    var rng = random.new(seed)
    accounts = Map.of(students, name => (name, sign_up(name)))
    var season = Season { band: new_band("ann"), accounts }
    for name in students { season.put_student(edit rng, name) }

    for step in 0..50 {
      if step < 10 or rng.below(2) == 0 {
        season.take_step(edit rng)
        for piece in season.scores.keys() { season.check_report(piece) }
      } else {
        season.take_event_step(edit rng)
        for piece, score in season.scores {
          expect seats_in(season.band.report(piece)) == score.seats
        }
      }

      for name in season.roster.keys() { season.check_folder(name) }

      for name in season.concerts.keys() { season.check_event(name) }
    }
  })
}

fn Season.take_step(edit self, edit rng: random.Rng) {
  (student, piece) = (students[rng.below(3)], piece_names[rng.below(5) / 4])
  part: Name = "p{rng.below(4)}"
  if not @roster.has(student) { return @put_student(edit rng, student) }
  if not @scores.has(piece) { return @put_piece(edit rng, piece) }

  match rng.below(42) {
    0..=8 => {
      new = new_part(
        instruments[rng.below(2)],
        1 + rng.below(2),
        lines.filter(_ => rng.below(3) == 0),
        is_alternate: rng.below(3) == 0,
      )
      @put_part(piece, part, new, "draft {rng.below(2)}")
    }
    9..=14 => @download(piece, student)
    15..=17 => @set_absent(@roster.keys().filter(_ => rng.below(3) == 0))
    18..=20 => @follow_suggestion(edit rng, piece)
    21..=22 => @set_familiar(piece, student, part)
    23..=24 => @put_student(edit rng, student)
    25 => @put_piece(edit rng, piece)
    26 => @delete_part(piece, part)
    27 => @delete_student(student)
    28 => {
      expect @band.delete("/pieces/{piece}").status() == 204
      _ = @scores.swap_remove(piece)
      for _, edit concert in @concerts { concert.plans.retain((listed, _) => listed != piece) }
    }
    29..=30 => @get_file(piece, student)
    31..=32 => @confirm(piece, student, part, "draft {rng.below(2)}")
    33..=34 =>
      @confirm(piece, student, @scores[piece].seats.get(student) else part, "draft {rng.below(2)}")
    35 => @pin(piece, student, part)
    36..=39 => {
      playable = samples.playable_seats(edit rng, @scores[piece].piece, @roster)
      @pin(piece, student, playable.get(student) else part)
    }
    40 => @unpin(piece, student)
    else => {
      power_loss()
      start([])
    }
  }
}

fn Season.put_student(edit self, edit rng: random.Rng, name: Name) {
  first = rng.below(2)
  levels = List.filled_by(1 + rng.below(2), at => (instruments[(first + at) % 2], 1 + rng.below(3)))
  @band.put_student(name, levels)
  if not @roster.has(name) {
    expect clients.accept_code(@accounts[name], @band.invite(name)).status() == 201
  }

  is_absent = @roster.get(name)?.is_absent else false
  @roster[name] =
    new_roster(levels.map(((instrument, level)) => (name[..], instrument, level)))[name]
  @roster[name].is_absent = is_absent
  @expect_planning(piece_names)
}

fn Season.delete_student(edit self, name: Name) {
  expect @band.delete("/students/{name}").status() == 204
  _ = @roster.swap_remove(name)
  for _, edit score in @scores {
    _ = score.familiar.swap_remove(name)
    _ = score.pins.swap_remove(name)
  }

  for _, edit concert in @concerts { concert.absent.retain(listed => listed != name) }

  @forget_downloads(name)
  @expect_planning(piece_names)
}

fn Season.forget_downloads(edit self, student: Name) {
  for _, edit score in @scores { _ = score.downloaded.swap_remove(student) }

  for _, edit concert in @concerts {
    for _, edit plan in concert.plans { _ = plan.receipts.swap_remove(student) }
  }
}

fn Season.set_absent(edit self, absent: [Name]) {
  @band.set_absent(absent.map(name => name[..]))
  for name, edit student in @roster { student.is_absent = absent.has(name) }
}

fn Season.put_piece(edit self, edit rng: random.Rng, name: Name) {
  count = 2 + rng.below(2)
  @band.put_piece(name, lines[..count], other_lines: lines[count..])
  piece = new_piece(lines[..count], [], other_lines: lines[count..])
  edit score = @scores.get_or_insert(name, Score { piece })
  score.piece = Piece { ..piece, parts: score.piece.parts }
  @expect_planning([name])
}

fn Season.put_part(edit self, piece: Name, name: Name, part: music.Part, contents: Str) {
  carried = part.lines.map(line => "&line={line}").join("")
  query = "instrument={part.instrument}&difficulty={part.difficulty}{carried}&alternate={part.is_alternate}"
  @band.put_part(piece, name, query, contents)
  @scores[piece].piece.parts[name] = part
  @scores[piece].contents[name] = contents
  @expect_planning([piece])
}

fn Season.delete_part(edit self, piece: Name, name: Name) {
  existed = @scores[piece].piece.parts.swap_remove(name) is not none
  expect @band.delete("/pieces/{piece}/parts/{name}").status() == if existed { 204 } else { 404 }
  @scores[piece].pins.retain((_, part) => part != name)
  if existed { @expect_planning([piece]) }
}

fn Season.set_familiar(edit self, piece: Name, student: Name, part: Name) {
  is_suitable = suits(@scores[piece].piece, @roster[student], part)
  expect (@band.set_familiar(piece, student, part).status() == 204) == is_suitable
  if is_suitable {
    @scores[piece].familiar[student] = part
    @expect_planning([piece])
  }
}

fn Season.pin(edit self, piece: Name, student: Name, part: Name) {
  is_suitable = suits(@scores[piece].piece, @roster[student], part)
  refusal = if @scores[piece].piece.parts.has(part) { 409 } else { 400 }
  expect @band.try_pin(piece, student, part).status() == if is_suitable { 204 } else { refusal }
  if is_suitable {
    @scores[piece].pins[student] = part
    @expect_planning([piece])
  }
}

fn Season.unpin(edit self, piece: Name, student: Name) {
  @band.unpin(piece, student)
  if @scores[piece].pins.swap_remove(student) is not none { @expect_planning([piece]) }
}

fn Season.download(edit self, piece: Name, student: Name) {
  reply = @band.try_download(@accounts[student], piece)
  edit score = @scores[piece]
  part = score.seats.get(student) else {
    expect reply.status() == 404
    return
  }

  expect reply.body == score.contents[part]
  score.hold(@roster, student, part, copy score.contents[part])
}

fn Season.get_file(self, piece: Name, student: Name) {
  reply = @band.get_file(@accounts[student], piece)
  if @scores[piece].seats.get(student) is some(part) {
    expect reply.body == @scores[piece].contents[part]
  } else {
    expect reply.status() == 404
  }
}

// The part needn't be the student's, or exist, and the contents needn't be the part's.
fn Season.confirm(edit self, piece: Name, student: Name, part: Name, contents: Str) {
  expect @band.confirm(@accounts[student], piece, part, contents).status() == 204
  @scores[piece].hold(@roster, student, part, contents)
}

fn Score.hold(edit self, roster: Roster, student: Name, part: Name, contents: Str) {
  @downloaded[student] = (part, contents)
  if @seats.get(student) == part
      and not @piece.parts[part].is_alternate
      and @familiar_part(roster, student) is none {
    @familiar[student] = part
  }
}

fn Season.follow_suggestion(edit self, edit rng: random.Rng, piece: Name) {
  before = @band.report(piece).uncovered
  uncovered = rng.choice(before) else return
  suggestion = rng.choice(uncovered.suggestions) else return
  carried = suggestion.lines.map(line => line[..])
  version = new_part(suggestion.instrument, suggestion.max_difficulty, carried, is_alternate: true)
  @put_part(piece, "cue{@scores[piece].contents.size}", version, "cue")

  after = @band.report(piece).uncovered_lines()
  expect not after.has(uncovered.line) and after.size < before.size
}

fn Score.familiar_part(self, roster: Roster, student: Name) -> Name? {
  part = try @familiar.get(student)
  if suits(@piece, roster[student], part) { part } else { none }
}

fn Season.check_report(edit self, name: Name) {
  report = @band.report(name)
  judge(report, @roster, edit @scores[name])
  judge_moves(report, @roster, @scores[name])
}

// An event's report goes by today's familiar parts too.
fn judge_moves(report: Report, roster: Roster, today: Score) {
  for Assignment { student, part, familiar_part, is_moved, .. } in report.assignments {
    expect familiar_part == today.familiar_part(roster, student)
    expect is_moved == (familiar_part is not none and familiar_part != part)
  }
}

fn judge(report: Report, roster: Roster, edit score: Score) {
  expect report.assignments.map(seat => seat.student) == roster.keys().sorted()
  earlier = replace(edit score.seats, Map())
  pinned = samples.held_pins(score.piece, roster, score.pins)
  for Assignment { student, is_absent, part, is_pinned, pinned_part, .. } in report.assignments {
    expect pinned_part == score.pins.get(student)
    expect is_pinned == pinned.has(student)
    if is_pinned { expect part == pinned[student] }
    expect is_absent == roster[student].is_absent
    playable =
      score.piece.parts.keys().filter(each_part => suits(score.piece, roster[student], each_part))
    expect if part is some(given) { playable.has(given) } else { playable.is_empty() }
    if part is some(given) { score.seats[student] = given }
  }

  expect report.is_best
  expect harm(score.piece, roster, score.familiar, score.seats)
    == least_harm(score.piece, roster, score.familiar, pinned)

  // Nobody is left on an alternate that no line needs, unless it's their familiar part or their
  // pin.
  newcomers = score.seats.keys()
    .filter(student => score.familiar_part(roster, student) is none and not pinned.has(student))
  expect samples.alternate_count(score.piece, score.seats)
    == samples.fewest_alternates(score.piece, roster, score.seats, newcomers)

  // Nor could newcomers play more lines, or be spread more evenly.
  expect samples.spread(score.piece, roster, score.seats)
    == samples.best_spread(score.piece, roster, score.seats, newcomers)

  // Unless newcomers had to be placed, no more parts have changed than had to.
  if newcomers.is_empty() {
    expect samples.change_count(earlier, score.seats)
      == samples.fewest_changes(score.piece, roster, score.familiar, earlier, score.seats, pinned)
  }

  expect report.uncovered_lines() == missing_lines(score.piece, roster, score.seats)
  has_stand_in = roster.any((name, student) => not student.is_absent and not pinned.has(name))
  expect report.uncovered.all(uncovered => uncovered.suggestions.is_empty() != has_stand_in)
}

fn Season.check_folder(self, student: Name) {
  var expected = Folder { files: [], pieces_without_part: [] }
  for piece in @scores.keys().sorted() {
    score = @scores[piece]
    if score.seats.get(student) is some(part) {
      is_changed = score.downloaded.get(student) != (part, score.contents[part])
      expected.files.push(File { piece, part, is_changed })
    } else {
      expected.pieces_without_part.push(piece)
    }
  }

  expect @band.folder(@accounts[student]) == expected
}

fn Season.expect_planning(edit self, pieces: [Name]) {
  for _, edit concert in @concerts {
    for piece, edit plan in concert.plans {
      if pieces.has(piece) { plan.is_due = true }
    }
  }
}

fn Season.take_event_step(edit self, edit rng: random.Rng) {
  (name, piece) = (event_names[rng.below(2)], piece_names[rng.below(5) / 4])
  student = copy (rng.choice(@roster.keys()) else return)
  if not @concerts.has(name) { return @put_event(edit rng, name) }

  match rng.below(14) {
    0..=3 => @put_event(edit rng, name)
    4 => {
      expect @band.delete("/events/{name}").status() == 204
      _ = @concerts.swap_remove(name)
    }
    5 => {
      expect clients.accept_code(@accounts[student], @band.invite(student)).status() == 201
      @forget_downloads(student)
    }
    else => @fetch_and_confirm(edit rng, name, piece, student)
  }
}

fn Season.put_event(edit self, edit rng: random.Rng, name: Name) {
  var pieces = @scores.keys().filter(_ => rng.below(5) > 0)
  rng.shuffle(edit pieces)
  absent = @roster.keys().filter(_ => rng.below(3) == 0)
  @band.put_event(name, pieces.map(piece => piece[..]), absent.map(student => student[..]))

  earlier = @concerts.get(name)?.plans else Map<Name, Plan>()
  plans = Map.of(pieces, piece => {
    (piece, Plan { ..(earlier.get(piece) else Plan { seats: @scores[piece].seats }), is_due: true })
  })

  @concerts[name] = Concert { plans, absent }
}

// The receipt is for the student's own part, if they have one, but may be for another draft.
fn Season.fetch_and_confirm(
  edit self,
  edit rng: random.Rng,
  name: Name,
  piece: Name,
  student: Name,
) {
  seat: Name? = @concerts[name].plans.get(piece)?.seats.get(student)
  fetched = @band.at(name).get_file(@accounts[student], piece)
  expect if seat is some(part) {
    fetched.body == @scores[piece].contents[part]
  } else {
    fetched.status() == 404
  }

  receipt: (Name, Text) = (seat else "p0", "draft {rng.below(2)}")
  status = @band.at(name).confirm(@accounts[student], piece, receipt.0, receipt.1).status()
  expect status == if @concerts[name].plans.has(piece) { 204 } else { 404 }
  if edit @concerts[name].plans.get(piece) is some(plan) { plan.receipts[student] = receipt }
}

fn seats_in(report: Report) -> Map<Name, Name> {
  Map.of_pairs(report.assignments.filter_map(seat => seat.part.map(part => (seat.student, part))))
}

fn Season.check_event(edit self, name: Name) {
  event = @band.at(name)
  var concert = @concerts[name], roster = copy @roster
  expect json.decode<Listed>(event.get("").body)
    == Listed { pieces: concert.plans.keys(), absent: concert.absent }
  for student_name, edit student in roster { student.is_absent = concert.absent.has(student_name) }

  var ready = Readiness { uncovered: [], covers: [], waiting: [], is_best: true }
  var folders =
    Map.of(roster.keys(), student => (student, Folder { files: [], pieces_without_part: [] }))
  for piece, edit plan in concert.plans {
    score = @scores[piece]
    report = event.report(piece)
    plan.check(report, roster, score)
    ready.uncovered += report.uncovered.map(uncovered => Gap { piece, line: uncovered.line })
    for seat in report.assignments {
      student = seat.student
      part = seat.part else {
        folders[student].pieces_without_part.push(piece)
        continue
      }

      file = (part, score.contents[part])
      is_changed = score.downloaded.get(student) != file and plan.receipts.get(student) != file
      folders[student].files.push(File { piece, part, is_changed })
      if seat.is_absent { continue }
      if seat.is_moved or score.piece.parts[part].is_alternate {
        ready.covers.push(Taken { piece, student, part })
      }

      if is_changed { ready.waiting.push(Taken { piece, student, part }) }
    }
  }

  expect json.decode<Readiness>(event.get("/readiness").body) == ready
  for student, folder in folders { expect event.folder(@accounts[student]) == folder }

  @concerts[name] = concert
}

fn Plan.check(edit self, report: Report, roster: Roster, today: Score) {
  if @is_due { @familiar = today.familiar } else { expect seats_in(report) == @seats }

  var planned = Score { piece: today.piece, seats: @seats, familiar: @familiar, pins: today.pins }
  judge(report, roster, edit planned)
  judge_moves(report, roster, today)

  // If the last plan is still as good as any, only newcomers are moved.
  is_still_best = @seats.size == planned.seats.size
    and @seats.all(
      (student, part) => roster.has(student) and suits(today.piece, roster[student], part)
    )
    and samples.held_pins(today.piece, roster, today.pins)
      .all((student, part) => @seats.get(student) == part)
    and harm(today.piece, roster, @familiar, @seats)
      == harm(today.piece, roster, @familiar, planned.seats)
  for student, part in planned.seats {
    if is_still_best and planned.familiar_part(roster, student) is not none {
      expect @seats[student] == part
    }
  }

  @seats = planned.seats
  @is_due = false
}
