// Decides who plays which part of a piece. In order of importance, it:
// 1. covers as many essential lines as the students who are here can,
// 2. moves as few students as it can from their familiar parts,
// 3. changes as little as it can from the last seating, and then
// 4. spreads out the students who have no familiar part yet.
import ./music { Name, Part, Piece, Roster, Student }
import ./search { Choice, Choices, LineSet }

// Both maps go from a student to a part, so nobody can have two.
pub data Seating {
  parts: Map<Name, Name> = Map(),
  familiar: Map<Name, Name> = Map(),
  is_best: Bool = true,  // False if the search ran out of steps, so that 1 to 3 aren't certain.
}

// More than a change of seat for everyone in the largest band, each of which costs 1.
const disturbance_cost = 1_000

pub fn can_play(student: Student, part: Part) -> Bool {
  student.instruments.get(part.instrument) is some(level) and part.difficulty <= level
}

// A familiar part doesn't count while it's deleted, or is one that the student can't play.
pub fn Seating.familiar_part(self, piece: Piece, name: Name, student: Student) -> Name? {
  part = try @familiar.get(name)
  if can_play(student, try piece.parts.get(part)) { part } else { none }
}

// Makes a downloaded part the student's familiar one, if they have none and it's still their part,
// and returns whether it did. The best seating is then still the best, so nobody has to be
// reseated.
pub fn Seating.learn(edit self, piece: Piece, name: Name, student: Student, part: Name) -> Bool {
  if @parts.get(name) != part or @familiar_part(piece, name, student) is not none { return false }
  @familiar[name] = part
  true
}

// A student who can play some part. Parts are known by their positions in the piece.
data Player { name: Name, is_absent: Bool, playable: List<Size>, familiar: Size?, last: Size? }

spec fn is_suitable(piece: Piece, roster: Roster, name: Name, part_name: Name) -> Bool {
  roster.get(name) is some(student)
    and piece.parts.get(part_name) is some(part)
    and student.instruments.get(part.instrument) is some(level)
    and level >= part.difficulty
}

pub fn assign(piece: Piece, roster: Roster, last: Seating, max_steps: Int) -> Seating {
  // Every part that's handed out is for the student's instrument, and within their level.
  claim every name, part in result.parts { is_suitable(piece, roster, name, part) }

  // Nobody is left without a part if there's one that they could play.
  claim every name, _ in roster {
    every part, _ in piece.parts {
      if is_suitable(piece, roster, name, part) { result.parts.has(name) }
    }
  }

  players = players_for(piece, roster, last)
  answer = choose(piece, players, max_steps)
  var parts = Map<Name, Name>()
  for at, player in players {
    invariant every name, part in parts { is_suitable(piece, roster, name, part) }
    invariant every done in players[..at] { parts.has(done.name) }

    parts[player.name] = piece.parts.key_at(player.playable[answer.picks[at]])
  }

  Seating {
    parts,
    familiar: last.familiar.filter((name, _) => roster.has(name)),
    is_best: answer.is_best,
  }
}

fn players_for(piece: Piece, roster: Roster, last: Seating) -> List<Player> {
  claim every player in result {
    every position in player.playable {
      position < piece.parts.size
        and is_suitable(piece, roster, player.name, piece.parts.key_at(position))
    }
  }

  claim every name, student in roster {
    result.any(player => player.name == name)
      or every _, part in piece.parts { not can_play(student, part) }
  }

  var players = List<Player>()
  for name, student in roster {
    playable = playable_parts(piece, student)
    if playable.is_empty() { continue }

    players.push(Player {
      name,
      is_absent: student.is_absent,
      playable,
      familiar: position_of(piece, last.familiar_part(piece, name, student)),
      last: position_of(piece, last.parts.get(name)),
    })
  }

  players
}

fn playable_parts(piece: Piece, student: Student) -> List<Size> {
  claim every position in result {
    position < piece.parts.size and can_play(student, piece.parts.value_at(position))
  }

  claim if result.is_empty() {
    every _, part in piece.parts { not can_play(student, part) }
  }

  var playable = List<Size>()
  for position in 0..piece.parts.size {
    if can_play(student, piece.parts.value_at(position)) { playable.push(position) }
  }

  playable
}

fn position_of(piece: Piece, part: Name?) -> Size? { try piece.parts.position(try part) }

// A part, as the search sees it.
data Sheet { essential: LineSet, other: LineSet, is_alternate: Bool, difficulty: Int }

fn sheets_of(piece: Piece) -> List<Sheet> {
  var bits = Map<Name, LineSet>()
  for at, line in piece.essential_lines + piece.other_lines { bits[line] = u64(1) << at }

  essential = search.union(piece.essential_lines.map(line => bits[line]))
  piece.parts.map((_, part) => {
    // The part may list a line that has since been taken out of the piece.
    lines = search.union(part.lines.filter_map(line => bits.get(line)))
    Sheet {
      essential: lines & essential,
      other: lines & ~essential,
      is_alternate: part.is_alternate,
      difficulty: part.difficulty,
    }
  })
}

// An absent student still gets a part to practice, but it covers nothing.
fn Player.lines_on(self, sheet: Sheet) -> LineSet {
  if @is_absent { 0 } else { sheet.essential | sheet.other }
}

fn Player.cost_of(self, part: Size) -> u16 {
  if @familiar == part { return 0 }
  disturbance: u16 = if @familiar is none { 0 } else { disturbance_cost }
  disturbance + if @last == part { 0 } else { 1 }
}

// Returns an index into each player's playable parts.
fn choose(piece: Piece, players: [Player], max_steps: Int) -> search.Answer {
  sheets = sheets_of(piece)
  choices: List<Choices> = players.map(player => player.playable.map(part => {
    Choice {
      lines: player.lines_on(sheets[part]) & sheets[part].essential,
      cost: player.cost_of(part),
    }
  }))

  start = players.map(player => player.starting_pick())
  var answer = search.best_picks(choices, start, max_steps)
  spread_out(edit answer.picks, players, sheets)
  answer
}

// Starting from the last seating means that a hurried search can't do worse than leaving it alone.
fn Player.starting_pick(self) -> Size {
  for known in [@last, @familiar] {
    if known is some(part) and @playable.find(part) is some(pick) { return pick }
  }

  0
}

// How many players are on each part, and how many who are here play each line.
type Tally { on_part: List<Int>, on_line: [Int; 64] = [0; 64] }

fn Tally.add(edit self, part: Size, lines: LineSet, amount: Int) {
  @on_part[part] += amount
  for bit in 0..64 {
    if ((lines >> bit) & 1) == 1 { @on_line[bit] += amount }
  }
}

fn Tally.unplayed_lines(self) -> LineSet {
  var lines: LineSet = 0
  for bit, players in @on_line {
    if players == 0 { lines |= u64(1) << bit }
  }

  lines
}

// Moves each player who has no familiar part to where they're most use. Every move improves the
// whole seating by the same measure, so this ends, and never covers fewer essential lines.
fn spread_out(edit picks: List<Size>, players: [Player], sheets: [Sheet]) {
  var tally = Tally { on_part: List.filled(sheets.size, 0) }
  for at, player in players {
    part = player.playable[picks[at]]
    tally.add(part, player.lines_on(sheets[part]), 1)
  }

  var has_moved = true
  while has_moved {
    has_moved = false
    for at, player in players {
      if player.familiar is not none { continue }

      from = player.playable[picks[at]]
      tally.add(from, player.lines_on(sheets[from]), -1)
      picks[at] = player.most_useful_pick(picks[at], sheets, tally)
      to = player.playable[picks[at]]
      tally.add(to, player.lines_on(sheets[to]), 1)
      if to != from { has_moved = true }
    }
  }
}

// `others` leaves this player out. A tie goes to `current`.
fn Player.most_useful_pick(self, current: Size, sheets: [Sheet], others: Tally) -> Size {
  needed = if @is_absent { 0 } else { others.unplayed_lines() }
  var best = current, best_use = usefulness(@playable[current], needed, sheets, others)
  for pick, part in @playable {
    use = usefulness(part, needed, sheets, others)
    if use > best_use {
      best = pick
      best_use = use
    }
  }

  best
}

// Lines that nobody else plays come first. After that a regular part beats an alternate, an emptier
// one beats a fuller one, and a harder one beats an easier one.
fn usefulness(
  part: Size,
  needed: LineSet,
  sheets: [Sheet],
  others: Tally,
) -> (Int, Int, Bool, Int, Int) {
  sheet = sheets[part]
  (
    (sheet.essential & needed).count_ones(),
    (sheet.other & needed).count_ones(),
    not sheet.is_alternate,
    -others.on_part[part],
    sheet.difficulty,
  )
}
