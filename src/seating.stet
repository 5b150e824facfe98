// Decides who plays which part of a piece. Pinned students get their parts, and then, in order of
// importance, it:
// 1. covers as many essential lines as the students who are here can,
// 2. moves as few students as it can from their familiar parts,
// 3. gives as few students as it can a different part from the last seating's.
//
// It then places the students who have no familiar part yet, even if that takes more changes. They
// play as many lines as they can, with as few alternates as that takes, and then spread out.
import ./music { Name, Part, Piece, Roster, Student }
import ./repair
import ./search { Choice, Choices, LineSet }

part balancing, proofs/seating

// Each map goes from a student to a part, so nobody can have two.
pub data Seating {
  parts: Map<Name, Name> = Map(),
  familiar: Map<Name, Name> = Map(),
  is_best: Bool = true,  // False if the search ran out of steps, so that 1 to 3 aren't certain.
  pins: Map<Name, Name> = Map(),
}

pub fn can_play(student: Student, part: Part) -> Bool {
  student.instruments.get(part.instrument) is some(level) and part.difficulty <= level
}

// A familiar part doesn't count while it's deleted, or is one that the student can't play. Ask
// today's seating, since a plan has only those that it was made with.
pub fn Seating.familiar_part(self, piece: Piece, name: Name, student: Student) -> Name? {
  if_playable(piece, student, try @familiar.get(name))
}

// Nor does a pin, since rule 1 of NOTES.md comes first.
pub fn Seating.active_pin(self, piece: Piece, name: Name, student: Student) -> Name? {
  if_playable(piece, student, try @pins.get(name))
}

fn if_playable(piece: Piece, student: Student, part: Name) -> Name? {
  if can_play(student, try piece.parts.get(part)) { part } else { none }
}

// Makes a downloaded part the student's familiar one, if they have none, it's still their part and
// it's no alternate, and returns whether it did. The best seating is then still the best, so nobody
// has to be reseated.
pub fn Seating.learn(edit self, piece: Piece, name: Name, student: Student, part: Name) -> Bool {
  claim identical(@parts, old @parts) and identical(@pins, old @pins) and @is_best == old @is_best
  claim if result { piece.parts.get(part)?.is_alternate == false }
  claim every other: Name {
    @familiar.get(other)
      == if result and other == name { some(part) } else { (old @familiar).get(other) }
  }

  claim every roster: Roster {
    if identical(roster.get(name), some(student)) and (old self).is_right_for(piece, roster) {
      @is_right_for(piece, roster)
    }
  }

  spec was = self
  if @parts.get(name) != part or @familiar_part(piece, name, student) is not none { return false }
  if piece.parts[part].is_alternate { return false }  // A stand-in has to be free to go back.
  @familiar[name] = part
  prove every roster: Roster {
    if identical(roster.get(name), some(student)) and was.is_right_for(piece, roster) {
      @is_right_for(piece, roster)
    }
  } by {
    learning_keeps_it_right(was, self, piece, roster, name)
  }

  true
}

// A student who can play some part. Parts are known by their positions in the piece. If the student
// is pinned, `playable` has only that part, so no search can move them.
data Player { name: Name, is_absent: Bool, playable: List<Size>, familiar: Size?, last: Size? }

pub spec fn is_suitable(piece: Piece, roster: Roster, name: Name, part_name: Name) -> Bool {
  roster.get(name) is some(student)
    and piece.parts.get(part_name) is some(part)
    and student.instruments.get(part.instrument) is some(level)
    and level >= part.difficulty
}

pub spec fn is_pinned(piece: Piece, roster: Roster, pins: Map<Name, Name>, name: Name) -> Bool {
  pins.get(name) is some(part) and is_suitable(piece, roster, name, part)
}

// The start of rule 2 of NOTES.md. Whoever is pinned to a part that they can play has it.
pub spec fn keeps_pins(
  piece: Piece,
  roster: Roster,
  pins: Map<Name, Name>,
  parts: Map<Name, Name>,
) -> Bool {
  every name, part in pins {
    if is_suitable(piece, roster, name, part) { parts.get(name) == part }
  }
}

// Whether someone who's here has a part that they can play, and that carries the line.
pub spec fn is_covered(piece: Piece, roster: Roster, parts: Map<Name, Name>, line: Name) -> Bool {
  any name, part in parts {
    is_suitable(piece, roster, name, part)
      and not roster[name].is_absent
      and piece.parts[part].lines.has(line)
  }
}

pub spec fn covered_count(piece: Piece, roster: Roster, parts: Map<Name, Name>) -> Int {
  piece.essential_lines.count(line => is_covered(piece, roster, parts, line))
}

pub spec fn is_moved(
  piece: Piece,
  roster: Roster,
  familiar: Map<Name, Name>,
  parts: Map<Name, Name>,
  name: Name,
) -> Bool {
  familiar.get(name) is some(part)
    and is_suitable(piece, roster, name, part)
    and parts.get(name) != part
}

spec fn moved_count(
  piece: Piece,
  roster: Roster,
  familiar: Map<Name, Name>,
  parts: Map<Name, Name>,
) -> Int {
  roster.entry_list().count(entry => is_moved(piece, roster, familiar, parts, entry.key))
}

// The seating covers more essential lines than the rival does, or as many with no more students off
// their familiar parts.
pub spec fn Seating.is_no_worse(
  self,
  piece: Piece,
  roster: Roster,
  rival: Map<Name, Name>,
) -> Bool {
  (covered, rival_covered) =
    (covered_count(piece, roster, @parts), covered_count(piece, roster, rival))
  covered > rival_covered
    or (covered == rival_covered
      and moved_count(piece, roster, @familiar, @parts)
        <= moved_count(piece, roster, @familiar, rival))
}

// Rules 1 and 2 of NOTES.md.
pub spec fn Seating.is_right_for(self, piece: Piece, roster: Roster) -> Bool {
  opaque

  // Every part that's handed out is for the student's instrument, and within their level.
  are_suitable = every name, part in @parts { is_suitable(piece, roster, name, part) }

  // Nobody is left without a part if there's one that they could play.
  are_all_seated = every name, _ in roster {
    every part, _ in piece.parts {
      if is_suitable(piece, roster, name, part) { @parts.has(name) }
    }
  }

  // Unless the search was cut short, no way to hand out the parts around the pins is better.
  is_unbeaten = if @is_best {
    every rival: Map<Name, Name> {
      if keeps_pins(piece, roster, @pins, rival) { @is_no_worse(piece, roster, rival) }
    }
  } else {
    true
  }

  // A student who has left has no familiar part for a namesake to inherit.
  has_no_leavers = every name, _ in @familiar { roster.has(name) }

  // Nor does a pin outlast its student or its part.
  has_no_loose_pins = every name, part in @pins { roster.has(name) and piece.parts.has(part) }

  are_suitable
    and are_all_seated
    and keeps_pins(piece, roster, @pins, @parts)
    and is_unbeaten
    and has_no_leavers
    and has_no_loose_pins
}

spec fn is_changed(earlier: Map<Name, Name>, parts: Map<Name, Name>, name: Name) -> Bool {
  parts.has(name) and parts.get(name) != earlier.get(name)
}

spec fn changed_count(roster: Roster, earlier: Map<Name, Name>, parts: Map<Name, Name>) -> Int {
  roster.entry_list().count(entry => is_changed(earlier, parts, entry.key))
}

// Everyone who has a part in the seating has one in `others` too, and can play it.
spec fn Seating.all_play_in(self, piece: Piece, roster: Roster, others: Map<Name, Name>) -> Bool {
  every name, _ in @parts {
    others.get(name) is some(part) and is_suitable(piece, roster, name, part)
  }
}

// Everyone who has a part has a familiar one or is pinned, so there's nobody to spread out.
spec fn Seating.has_no_newcomers(self, piece: Piece, roster: Roster) -> Bool {
  every name, _ in @parts {
    (@familiar.get(name) is some(part) and is_suitable(piece, roster, name, part))
      or is_pinned(piece, roster, @pins, name)
  }
}

spec fn Seating.is_matched_by(self, piece: Piece, roster: Roster, rival: Map<Name, Name>) -> Bool {
  @all_play_in(piece, roster, rival)
    and keeps_pins(piece, roster, @pins, rival)
    and covered_count(piece, roster, rival) >= covered_count(piece, roster, @parts)
    and moved_count(piece, roster, @familiar, rival)
      <= moved_count(piece, roster, @familiar, @parts)
}

// Rule 5 of NOTES.md. `earlier` has the part that each student had before.
pub spec fn Seating.changes_least(
  self,
  piece: Piece,
  roster: Roster,
  earlier: Map<Name, Name>,
) -> Bool {
  opaque

  if not (@is_best and @has_no_newcomers(piece, roster)) { return true }
  every rival: Map<Name, Name> {
    if @is_matched_by(piece, roster, rival) {
      changed_count(roster, earlier, @parts) <= changed_count(roster, earlier, rival)
    }
  }
}

pub spec fn Seating.lasting_pin(self, piece: Piece, name: Name, is_on_roster: Bool) -> Name? {
  part = try @pins.get(name)
  if is_on_roster and piece.parts.has(part) { part } else { none }
}

// A second search can go on from the parts that the first one found, as `head_start`. Changes are
// still counted from `last`.
pub fn assign(
  piece: Piece,
  roster: Roster,
  last: Seating,
  max_steps: Int,
  head_start: Map<Name, Name>? = none,
) -> Seating {
  claim result.is_right_for(piece, roster)
  claim result.changes_least(piece, roster, last.parts)

  // Even a search that's cut short is no worse than leaving everyone where it started, if the
  // pins allow that.
  claim if keeps_pins(piece, roster, last.pins, head_start else last.parts) {
    result.is_no_worse(piece, roster, head_start else last.parts)
  }

  // A familiar part is kept for just as long as its student is on the roster.
  claim every name: Name {
    result.familiar.get(name) == if roster.has(name) { last.familiar.get(name) } else { none }
  }

  // So is a pin, while the piece has its part.
  claim every name: Name {
    result.pins.get(name) == last.lasting_pin(piece, name, roster.has(name))
  }

  familiar = last.familiar.filter((name, _) => roster.has(name))
  prove every name: Name {
    familiar.get(name) == if roster.has(name) { last.familiar.get(name) } else { none }
  }

  pins = last.pins.filter((name, part) => roster.has(name) and piece.parts.has(part))
  prove every name: Name {
    pins.get(name) == last.lasting_pin(piece, name, roster.has(name))
  }

  players = players_for(piece, roster, familiar, pins, last.parts)
  sheets = sheets_of(piece)
  choices = choices_for(players, sheets)
  spec setup = Setup { piece, roster, familiar, pins, players, sheets, choices }

  start_parts = head_start else last.parts
  start = players.map(player => player.starting_pick(position_in(piece, start_parts, player.name)))
  answer = search.best_picks(choices, start, max_steps)
  picks = place_newcomers(answer.picks, players, sheets, choices, max_steps)
  seated = Seating {
    parts: parts_for(piece, players, picks),
    familiar,
    is_best: answer.is_best,
    pins,
  }

  proof seats_are_suitable(setup, picks, seated.parts)
  proof pins_are_kept(setup, picks, seated.parts)
  prove if setup.allows(start_parts) { seated.is_no_worse(piece, roster, start_parts) } by {
    beats_what_picks_beat(setup, answer.picks, picks, seated, start, start_parts)
  }

  prove every rival: Map<Name, Name> {
    if answer.is_best and setup.allows(rival) { seated.is_no_worse(piece, roster, rival) }
  } by {
    best_picks_beat_all(setup, answer.picks, picks, seated, rival)
  }

  prove every rival: Map<Name, Name> {
    if answer.is_best
        and seated.has_no_newcomers(piece, roster)
        and seated.is_matched_by(piece, roster, rival) {
      changed_count(roster, last.parts, seated.parts) <= changed_count(roster, last.parts, rival)
    }
  } by {
    best_picks_change_least(setup, answer.picks, picks, seated, last.parts, rival)
  }

  seated
}

// Looks for parts that cover more essential lines than these, around the same pins but however many
// students that moves. They're only meant as a head start for `assign`.
pub fn Seating.cover_more(self, piece: Piece, roster: Roster, max_steps: Int) -> Map<Name, Name> {
  players = players_for(piece, roster, @familiar, @pins, @parts)
  start = players.map(player => player.starting_pick(player.last))
  picks = repair.cover_more(choices_for(players, sheets_of(piece)), start, max_steps)
  parts_for(piece, players, picks)
}

fn players_for(
  piece: Piece,
  roster: Roster,
  familiar: Map<Name, Name>,
  pins: Map<Name, Name>,
  last: Map<Name, Name>,
) -> List<Player> {
  claim are_players(piece, roster, familiar, pins, result)
  claim every player in result { player.last == position_in(piece, last, player.name) }

  var players = List<Player>()
  for at in 0..roster.size {
    invariant every player in players { is_player(piece, roster, familiar, pins, player) }
    invariant every player in players { player.last == position_in(piece, last, player.name) }
    invariant players.map(player => player.name) == names_of_players(piece, roster, at)

    (name, student) = (roster.key_at(at), roster.value_at(at))
    playable = playable_parts(piece, student)
    prove playable.is_empty() != has_a_part(piece, student)
    if playable.is_empty() { continue }

    player = Player {
      name,
      is_absent: student.is_absent,
      familiar: if position_in(piece, familiar, name) is some(part) and playable.has(part) {
        part
      } else {
        none
      },
      last: position_in(piece, last, name),
      playable: if position_in(piece, pins, name) is some(part) and playable.has(part) {
        [part]
      } else {
        playable
      },
    }

    prove is_player(piece, roster, familiar, pins, player)
    players.push(player)
  }

  players
}

fn playable_parts(piece: Piece, student: Student) -> List<Size> {
  claim every position in result {
    position < piece.parts.size and can_play(student, piece.parts.value_at(position))
  }

  claim every position in 0..piece.parts.size {
    if can_play(student, piece.parts.value_at(position)) { result.has(position) }
  }

  var playable = List<Size>()
  for position in 0..piece.parts.size {
    if can_play(student, piece.parts.value_at(position)) { playable.push(position) }
  }

  playable
}

// Where a student's part is in the piece.
fn position_in(piece: Piece, parts: Map<Name, Name>, name: Name) -> Size? {
  piece.parts.position(try parts.get(name))
}

fn parts_for(piece: Piece, players: [Player], picks: [Size]) -> Map<Name, Name> {
  proved require have_different_names(players)
  claim are_parts_for(piece, players, picks, result)

  var parts = Map<Name, Name>()
  for at, player in players {
    parts[player.name] = piece.parts.key_at(player.playable[picks[at]])
  }

  parts
}

// A part, as the search sees it.
data Sheet { essential: LineSet, other: LineSet, is_alternate: Bool, difficulty: Int }

fn Sheet.lines(self) -> LineSet { @essential | @other }

fn sheets_of(piece: Piece) -> List<Sheet> {
  claim are_sheets(piece, result)

  var bits = Map<Name, Size>()
  essential = piece.essential_lines
  for at, line in piece.other_lines { bits[line] = essential.size + at }

  prove essential.all_distinct(line => line)
  for at, line in essential {
    invariant every name, bit in bits {
      bit < 64 and (bit >= essential.size or essential[bit] == name)
    }

    invariant every done in 0..at { bits.get(essential[done]) == done }

    bits[line] = at
  }

  piece.parts.map((_, part) => sheet_of(part, essential, bits))
}

fn sheet_of(part: Part, essential_lines: [Name], bits: Map<Name, Size>) -> Sheet {
  claim if are_bits(essential_lines, bits) { is_sheet(essential_lines, part, result) }

  var essential: LineSet = 0, other: LineSet = 0
  for at, line in part.lines {
    invariant if are_bits(essential_lines, bits) {
      every bit in 0..64 {
        has_bit(essential, bit)
          == (bit < essential_lines.size and part.lines[..at].has(essential_lines[bit]))
      }
    }

    invariant every bit in 0..64 { not has_bit(other, bit) or bit >= essential_lines.size }

    // The part may list a line that has since been taken out of the piece.
    bit = bits.get(line) else continue
    if bit < essential_lines.size { essential |= u64(1) << bit } else { other |= u64(1) << bit }
  }

  Sheet { essential, other, is_alternate: part.is_alternate, difficulty: part.difficulty }
}

// An absent student still gets a part to practice, but it covers nothing.
fn Player.lines_on(self, sheet: Sheet) -> LineSet {
  if @is_absent { 0 } else { sheet.lines() }
}

// A change of seat costs 1, even back to a familiar part. Being off a familiar part costs more than
// all of those together.
fn Player.cost_of(self, part: Size, player_count: Size) -> u16 {
  claim result == cost(self, part, player_count)

  disturbance = if @familiar is none or @familiar == part { 0 } else { player_count + 1 }
  u16(disturbance + Int(@last != part))
}

fn choices_for(players: [Player], sheets: [Sheet]) -> List<Choices> {
  claim are_choices(players, sheets, result)

  players.map(player => player.choices(sheets, players.size))
}

fn Player.choices(self, sheets: [Sheet], player_count: Size) -> Choices {
  claim are_choices_of(self, sheets, player_count, result)

  var choices = List<Choice>()
  choices.reserve(@playable.size)
  for part in @playable {
    lines = @lines_on(sheets[part]) & sheets[part].essential
    choices.push(Choice { lines, cost: @cost_of(part, player_count) })
  }

  choices
}

// Starting from a given seating means that a hurried search can't do worse than leaving it alone.
fn Player.starting_pick(self, given: Size?) -> Size {
  claim @playable.is_empty() or result < @playable.size
  claim if given is some(part) and @playable.has(part) { @playable[result] == part }

  for known in [given, @familiar] {
    if known is some(part) and @playable.find(part) is some(pick) { return pick }
  }

  0
}

// Moves only the players who have no familiar part, and covers no fewer essential lines.
// `spread_out` is quick, but it moves one player at a time, so it misses whatever takes several.
fn place_newcomers(
  start: [Size],
  players: [Player],
  sheets: [Sheet],
  choices: [Choices],
  max_steps: Int,
) -> List<Size> {
  proved require are_choices(players, sheets, choices) and are_apart(sheets)
  proved require search.are_picks(choices, start)
  claim is_spread_from(players, choices, start, result)

  var picks = spread_out(start, players, sheets, proof_only(choices))
  picks = adopt(with_most_lines(picks, players, sheets, max_steps), picks, players, sheets, choices)
  adopt(balance(picks, players, sheets, max_steps), picks, players, sheets, choices)
}

// Checks a proposal for the newcomers, and then lets `spread_out` settle the ties that it leaves.
fn adopt(
  proposal: [Size],
  current: [Size],
  players: [Player],
  sheets: [Sheet],
  choices: [Choices],
) -> List<Size> {
  proved require are_choices(players, sheets, choices) and are_apart(sheets)
  proved require search.are_picks(choices, current)
  require proposal.size == current.size
  claim is_spread_from(players, choices, current, result)

  if proposal == current { return copy current }
  for at, player in players {
    if proposal[at] >= player.playable.size
        or (player.familiar is not none and proposal[at] != current[at]) {
      panic("only a newcomer is moved, and to a part that they can play")
    }
  }

  if search.count_lines(choices, proposal) < search.count_lines(choices, current) {
    panic("placing newcomers loses no essential line")
  }

  spread_out(proposal, players, sheets, proof_only(choices))
}

// Whether the player has no familiar part or pin, and has more than one part to choose from.
fn Player.is_free(self) -> Bool { @familiar is none and @playable.size > 1 }

// The lines that are played by those of the players who count.
fn played_lines(
  picks: [Size],
  players: [Player],
  sheets: [Sheet],
  counts: fn(Player) -> Bool,
) -> LineSet {
  var played: LineSet = 0
  for at, player in players {
    if counts(player) {
      played |= player.lines_on(sheets[player.playable[picks[at]]])
    }
  }

  played
}

// The parts that someone who's here is free to take.
fn open_parts(players: [Player], part_count: Size) -> List<Size> {
  var is_open = List.filled(part_count, false)
  for player in players {
    if player.is_absent or not player.is_free() { continue }
    for part in player.playable { is_open[part] = true }
  }

  List.filled_by(part_count, part => Size(part)).filter(part => is_open[part])
}

// This is more than an alternate and a change for each of 64 lines, even with 300 players.
const cost_of_silence: u16 = 65_535

// Moves any number of free players at once, so that they play the most essential lines, and then
// the most others, with the fewest alternates and then the fewest changes.
fn with_most_lines(
  start: [Size],
  players: [Player],
  sheets: [Sheet],
  max_steps: Int,
) -> List<Size> {
  proved require start.size == players.size
    and every at, player in players { start[at] < player.playable.size }

  free = List.filled_by(players.size, at => Size(at)).filter(at => players[at].is_free())
  left = ~played_lines(start, players, sheets, player => not player.is_free())
  others = left & search.union(open_parts(players, sheets.size).map(part => sheets[part].other))
  unplayed = others & ~played_lines(start, players, sheets, _ => true)

  // A line is always worth a search. An alternate gets fewer steps, and needs enough for a pass.
  steps = if unplayed == 0 { max_steps / 4 } else { max_steps }
  may_drop_alternate = steps >= players.sum(player => player.playable.size)
    and free.any(at => sheets[players[at].playable[start[at]]].is_alternate)
  if unplayed == 0 and not may_drop_alternate { return copy start }

  var options: List<Choices> = free.map(at => players[at].options(left, sheets, players.size))
  var first: List<Size> = free.map(at => start[at])

  // The search counts all lines the same. So each line that isn't essential gets a dummy player,
  // who can always carry it, at a cost that comes before any real player's.
  for bit in 0..64 {
    line = others & (u64(1) << bit)
    if line == 0 { continue }
    options.push([Choice { lines: 0, cost: 0 }, Choice { lines: line, cost: cost_of_silence }])
    first.push(if (line & unplayed) == 0 { 0 } else { 1 })
  }

  found = search.best_picks(options, first, steps).picks
  var picks = copy start
  for turn, at in free { picks[at] = found[turn] }

  picks
}

// A change from the last seating costs 1, and an alternate costs more than all of those together.
fn Player.options(self, left: LineSet, sheets: [Sheet], player_count: Size) -> Choices {
  claim result.size == @playable.size

  @playable.map(part => {
    sheet = sheets[part]
    surcharge = if sheet.is_alternate { player_count + 1 } else { 0 }
    Choice { lines: @lines_on(sheet) & left, cost: u16(surcharge + Int(@last != part)) }
  })
}

// How many players are on each part, and how many who are here play each line.
type Tally { on_part: List<Int>, on_line: [Int; 64] = [0; 64] }

fn Tally.add(edit self, part: Size, lines: LineSet, amount: Int) {
  claim every bit in 0..64 {
    @on_line[bit] == (old @on_line)[bit] + if has_bit(lines, bit) { amount } else { 0 }
  }

  @on_part[part] += amount
  for bit in 0..64 {
    if ((lines >> bit) & 1) == 1 { @on_line[bit] += amount }
  }
}

fn Tally.unplayed_lines(self) -> LineSet {
  claim every bit in 0..64 { has_bit(result, bit) == (@on_line[bit] == 0) }

  var lines: LineSet = 0
  for bit, players in @on_line {
    if players == 0 { lines |= u64(1) << bit }
  }

  lines
}

// Moves each player who has no familiar part to where they're most use. Every move improves the
// whole seating by the same measure, so this ends.
fn spread_out(
  start: [Size],
  players: [Player],
  sheets: [Sheet],
  choices: ProofOnly<List<Choices>>,
) -> List<Size> {
  proved require are_choices(players, sheets, choices) and are_apart(sheets)
  proved require search.are_picks(choices, start)
  claim is_spread_from(players, choices, start, result)

  var picks = copy start, tally = Tally { on_part: List.filled(sheets.size, 0) }
  for at, player in players {
    invariant every bit in 0..64 {
      tally.on_line[bit]
        == range_list(0, at).count(each => sounds(players, sheets, picks, each, bit))
    }

    part = player.playable[picks[at]]
    tally.add(part, player.lines_on(sheets[part]), 1)
  }

  var has_moved = true
  while has_moved {
    invariant is_spread_from(players, choices, start, picks)
      and tally.counts(players, sheets, picks)

    has_moved = false
    for at, player in players {
      if player.familiar is not none { continue }

      spec earlier = picks
      from = player.playable[picks[at]]
      tally.add(from, player.lines_on(sheets[from]), -1)
      proof split_tally(players, sheets, earlier, earlier, at)
      prove every bit in 0..64 {
        tally.on_line[bit] == others_on(players, sheets, earlier, at, bit)
      }

      needed = if player.is_absent { 0 } else { tally.unplayed_lines() }
      picks[at] = player.most_useful_pick(picks[at], needed, sheets, tally)
      to = player.playable[picks[at]]
      tally.add(to, player.lines_on(sheets[to]), 1)
      proof split_tally(players, sheets, earlier, picks, at)
      proof move_loses_no_lines(players, sheets, choices, earlier, picks, at, needed)
      if to != from { has_moved = true }
    }
  }

  picks
}

// `others` leaves this player out, and `needed` is what they could add. A tie goes to `current`.
fn Player.most_useful_pick(
  self,
  current: Size,
  needed: LineSet,
  sheets: [Sheet],
  others: Tally,
) -> Size {
  claim result < @playable.size
  claim (sheet_at(sheets, @playable[result]).essential & needed).count_ones()
    >= (sheet_at(sheets, @playable[current]).essential & needed).count_ones()

  var best = current, best_use = @usefulness(@playable[current], needed, sheets, others)
  for pick, part in @playable {
    invariant best_use.0 == (sheet_at(sheets, @playable[best]).essential & needed).count_ones()

    use = @usefulness(part, needed, sheets, others)
    if use > best_use {
      best = pick
      best_use = use
    }
  }

  best
}

// Lines that nobody else plays come first. After that a regular part beats an alternate, an emptier
// one beats a fuller one, the one that they had beats a change, and a harder one beats an easier.
fn Player.usefulness(
  self,
  part: Size,
  needed: LineSet,
  sheets: [Sheet],
  others: Tally,
) -> (Int, Int, Bool, Int, Bool, Int) {
  sheet = sheets[part]
  (
    (sheet.essential & needed).count_ones(),
    (sheet.other & needed).count_ones(),
    not sheet.is_alternate,
    -others.on_part[part],
    @last == part,
    sheet.difficulty,
  )
}
