// Decides who plays which part of a piece. Pinned students get their parts, and then, in order of
// importance, it:
// 1. covers as many essential lines as the students who are here can,
// 2. moves as few students as it can from their familiar parts,
// 3. gives as few students as it can a different part from the last seating's.
//
// The search does that, but knows nothing of students or parts. So most of this file translates
// them into its players, choices and costs, and translates its picks back.
part of seating

// A student who can play some part. Parts are known by their positions in the piece. If the student
// is pinned, `playable` has only that part, so no search can move them.
data Player { name: Name, is_absent: Bool, playable: List<Size>, familiar: Size?, last: Size? }

// A second search can go on from the parts that the first one found, as `head_start`. Changes are
// still counted from `last`. retries.stet says when there is one.
pub fn assign(
  piece: Piece,
  roster: Roster,
  last: Seating,
  max_steps: Int,
  head_start: Map<Name, Name>? = none,
) -> Seating {
  claim result.is_right_for(piece, roster)
  claim result.changes_least(piece, roster, last.parts)

  // Even a search that's cut short is no worse than leaving everyone where it started, if the
  // pins allow that.
  claim if keeps_pins(piece, roster, last.pins, head_start else last.parts) {
    result.is_no_worse(piece, roster, head_start else last.parts)
  }

  // A familiar part is kept for just as long as its student is on the roster.
  claim every name: Name {
    result.familiar.get(name) == if roster.has(name) { last.familiar.get(name) } else { none }
  }

  // So is a pin, while the piece has its part.
  claim every name: Name {
    result.pins.get(name) == last.lasting_pin(piece, name, roster.has(name))
  }

  familiar = last.familiar.filter((name, _) => roster.has(name))
  prove every name: Name {
    familiar.get(name) == if roster.has(name) { last.familiar.get(name) } else { none }
  }

  pins = last.pins.filter((name, part) => roster.has(name) and piece.parts.has(part))
  prove every name: Name {
    pins.get(name) == last.lasting_pin(piece, name, roster.has(name))
  }

  players = players_for(piece, roster, familiar, pins, last.parts)
  sheets = sheets_of(piece)
  choices = choices_for(players, sheets)
  spec setup = Setup { piece, roster, familiar, pins, players, sheets, choices }

  start_parts = head_start else last.parts
  start = players.map(player => player.starting_pick(position_in(piece, start_parts, player.name)))
  answer = search.best_picks(choices, start, max_steps)
  picks = place_newcomers(answer.picks, players, sheets, choices, max_steps)
  seated = Seating {
    parts: parts_for(piece, players, picks),
    familiar,
    is_best: answer.is_best,
    pins,
  }

  proof seats_are_suitable(setup, picks, seated.parts)
  proof pins_are_kept(setup, picks, seated.parts)
  prove if setup.allows(start_parts) { seated.is_no_worse(piece, roster, start_parts) } by {
    beats_what_picks_beat(setup, answer.picks, picks, seated, start, start_parts)
  }

  prove every rival: Map<Name, Name> {
    if answer.is_best and setup.allows(rival) { seated.is_no_worse(piece, roster, rival) }
  } by {
    best_picks_beat_all(setup, answer.picks, picks, seated, rival)
  }

  prove every rival: Map<Name, Name> {
    if answer.is_best
        and seated.has_no_newcomers(piece, roster)
        and seated.is_matched_by(piece, roster, rival) {
      changed_count(roster, last.parts, seated.parts) <= changed_count(roster, last.parts, rival)
    }
  } by {
    best_picks_change_least(setup, answer.picks, picks, seated, last.parts, rival)
  }

  seated
}

// Looks for parts that cover more essential lines than these, around the same pins but however many
// students that moves. They're only meant as a head start for `assign`.
pub fn Seating.repaired_parts(
  self,
  piece: Piece,
  roster: Roster,
  max_steps: Int,
) -> Map<Name, Name> {
  players = players_for(piece, roster, @familiar, @pins, @parts)
  start = players.map(player => player.starting_pick(player.last))
  picks = repair.repaired_picks(choices_for(players, sheets_of(piece)), start, max_steps)
  parts_for(piece, players, picks)
}

fn players_for(
  piece: Piece,
  roster: Roster,
  familiar: Map<Name, Name>,
  pins: Map<Name, Name>,
  last: Map<Name, Name>,
) -> List<Player> {
  claim are_players(piece, roster, familiar, pins, result)
  claim every player in result { player.last == position_in(piece, last, player.name) }

  var players = List<Player>()
  for at in 0..roster.size {
    invariant every player in players { is_player(piece, roster, familiar, pins, player) }
    invariant every player in players { player.last == position_in(piece, last, player.name) }
    invariant players.map(player => player.name) == names_of_players(piece, roster, at)

    (name, student) = (roster.key_at(at), roster.value_at(at))
    playable = playable_parts(piece, student)
    prove playable.is_empty() != has_a_part(piece, student)
    if playable.is_empty() { continue }

    player = Player {
      name,
      is_absent: student.is_absent,
      familiar: if position_in(piece, familiar, name) is some(part) and playable.has(part) {
        part
      } else {
        none
      },
      last: position_in(piece, last, name),
      playable: if position_in(piece, pins, name) is some(part) and playable.has(part) {
        [part]
      } else {
        playable
      },
    }

    prove is_player(piece, roster, familiar, pins, player)
    players.push(player)
  }

  players
}

fn playable_parts(piece: Piece, student: Student) -> List<Size> {
  claim every position in result {
    position < piece.parts.size and can_play(student, piece.parts.value_at(position))
  }

  claim every position in 0..piece.parts.size {
    if can_play(student, piece.parts.value_at(position)) { result.has(position) }
  }

  var playable = List<Size>()
  for position in 0..piece.parts.size {
    if can_play(student, piece.parts.value_at(position)) { playable.push(position) }
  }

  playable
}

// Where a student's part is in the piece.
fn position_in(piece: Piece, parts: Map<Name, Name>, name: Name) -> Size? {
  piece.parts.position(try parts.get(name))
}

fn parts_for(piece: Piece, players: [Player], picks: [Size]) -> Map<Name, Name> {
  proved require have_different_names(players)
  claim are_parts_for(piece, players, picks, result)

  var parts = Map<Name, Name>()
  for at, player in players {
    parts[player.name] = piece.parts.key_at(player.playable[picks[at]])
  }

  parts
}

// A part, as the search sees it.
data Sheet { essential: LineSet, other: LineSet, is_alternate: Bool, difficulty: Int }

fn Sheet.lines(self) -> LineSet { @essential | @other }

fn sheets_of(piece: Piece) -> List<Sheet> {
  claim are_sheets(piece, result)

  var bits = Map<Name, Size>()
  essential = piece.essential_lines
  for at, line in piece.other_lines { bits[line] = essential.size + at }

  prove essential.all_distinct(line => line)
  for at, line in essential {
    invariant every name, bit in bits {
      bit < 64 and (bit >= essential.size or essential[bit] == name)
    }

    invariant every done in 0..at { bits.get(essential[done]) == done }

    bits[line] = at
  }

  piece.parts.map((_, part) => sheet_of(part, essential, bits))
}

fn sheet_of(part: Part, essential_lines: [Name], bits: Map<Name, Size>) -> Sheet {
  claim if are_bits(essential_lines, bits) { is_sheet(essential_lines, part, result) }

  var essential: LineSet = 0, other: LineSet = 0
  for at, line in part.lines {
    invariant if are_bits(essential_lines, bits) {
      every bit in 0..64 {
        has_bit(essential, bit)
          == (bit < essential_lines.size and part.lines[..at].has(essential_lines[bit]))
      }
    }

    invariant every bit in 0..64 { not has_bit(other, bit) or bit >= essential_lines.size }

    // The part may list a line that has since been taken out of the piece.
    bit = bits.get(line) else continue
    only = line_sets.only(bit)
    if bit < essential_lines.size { essential |= only } else { other |= only }
  }

  Sheet { essential, other, is_alternate: part.is_alternate, difficulty: part.difficulty }
}

// An absent student still gets a part to practice, but it covers nothing.
fn Player.lines_on(self, sheet: Sheet) -> LineSet {
  if @is_absent { 0 } else { sheet.lines() }
}

// A change of seat costs 1, even back to a familiar part. Being off a familiar part costs more than
// all of those together.
fn Player.cost_of(self, part: Size, player_count: Size) -> u16 {
  claim result == cost(self, part, player_count)

  disturbance = if @familiar is none or @familiar == part { 0 } else { player_count + 1 }
  u16(disturbance + Int(@last != part))
}

fn choices_for(players: [Player], sheets: [Sheet]) -> List<Choices> {
  claim are_choices(players, sheets, result)

  players.map(player => player.choices(sheets, players.size))
}

fn Player.choices(self, sheets: [Sheet], player_count: Size) -> Choices {
  claim are_choices_of(self, sheets, player_count, result)

  var choices = List<Choice>()
  choices.reserve(@playable.size)
  for part in @playable {
    lines = @lines_on(sheets[part]) & sheets[part].essential
    choices.push(Choice { lines, cost: @cost_of(part, player_count) })
  }

  choices
}

// Starting from a given seating means that a hurried search can't do worse than leaving it alone.
fn Player.starting_pick(self, given: Size?) -> Size {
  claim @playable.is_empty() or result < @playable.size
  claim if given is some(part) and @playable.has(part) { @playable[result] == part }

  for known in [given, @familiar] {
    if known is some(part) and @playable.find(part) is some(pick) { return pick }
  }

  0
}
