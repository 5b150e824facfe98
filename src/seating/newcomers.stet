// Places the students who have no familiar part yet, even if that takes more changes. They play as
// many lines as they can, with as few alternates as that takes, and then spread out.
part of seating

// Moves only the players who have no familiar part, and covers no fewer essential lines.
// `spread_out` is quick, but it moves one player at a time, so it misses whatever takes several.
fn place_newcomers(
  start: [Size],
  players: [Player],
  sheets: [Sheet],
  choices: [Choices],
  max_steps: Int,
) -> List<Size> {
  proved require are_choices(players, sheets, choices) and are_apart(sheets)
  proved require search.are_picks(choices, start)
  claim is_spread_from(players, choices, start, result)

  var picks = spread_out(start, players, sheets, proof_only(choices))
  picks = adopt(with_most_lines(picks, players, sheets, max_steps), picks, players, sheets, choices)
  adopt(balance(picks, players, sheets, max_steps), picks, players, sheets, choices)
}

// Checks a proposal for the newcomers, and then lets `spread_out` settle the ties that it leaves.
fn adopt(
  proposal: [Size],
  current: [Size],
  players: [Player],
  sheets: [Sheet],
  choices: [Choices],
) -> List<Size> {
  proved require are_choices(players, sheets, choices) and are_apart(sheets)
  proved require search.are_picks(choices, current)
  require proposal.size == current.size
  claim is_spread_from(players, choices, current, result)

  if proposal == current { return copy current }
  for at, player in players {
    if proposal[at] >= player.playable.size
        or (player.familiar is not none and proposal[at] != current[at]) {
      panic("only a newcomer is moved, and to a part that they can play")
    }
  }

  if search.count_lines(choices, proposal) < search.count_lines(choices, current) {
    panic("placing newcomers loses no essential line")
  }

  spread_out(proposal, players, sheets, proof_only(choices))
}

// Whether the player has no familiar part or pin, and has more than one part to choose from.
fn Player.is_free(self) -> Bool { @familiar is none and @playable.size > 1 }

// The lines that are played by those of the players who count.
fn played_lines(
  picks: [Size],
  players: [Player],
  sheets: [Sheet],
  counts: fn(Player) -> Bool,
) -> LineSet {
  var played: LineSet = 0
  for at, player in players {
    if counts(player) {
      played |= player.lines_on(sheets[player.playable[picks[at]]])
    }
  }

  played
}

// The parts that someone who's here is free to take.
fn open_parts(players: [Player], part_count: Size) -> List<Size> {
  var is_open = List.filled(part_count, false)
  for player in players {
    if player.is_absent or not player.is_free() { continue }
    for part in player.playable { is_open[part] = true }
  }

  List.filled_by(part_count, part => Size(part)).filter(part => is_open[part])
}

// This is more than an alternate and a change for each of 64 lines, even with 300 players.
const cost_of_silence: u16 = 65_535

// Moves any number of free players at once, so that they play the most essential lines, and then
// the most others, with the fewest alternates and then the fewest changes.
fn with_most_lines(
  start: [Size],
  players: [Player],
  sheets: [Sheet],
  max_steps: Int,
) -> List<Size> {
  proved require start.size == players.size
    and every at, player in players { start[at] < player.playable.size }

  free = List.filled_by(players.size, at => Size(at)).filter(at => players[at].is_free())
  left = ~played_lines(start, players, sheets, player => not player.is_free())
  others = left & search.union(open_parts(players, sheets.size).map(part => sheets[part].other))
  unplayed = others & ~played_lines(start, players, sheets, _ => true)

  // A line is always worth a search. An alternate gets fewer steps, and needs enough for a pass.
  steps = if unplayed == 0 { max_steps / 4 } else { max_steps }
  may_drop_alternate = steps >= players.sum(player => player.playable.size)
    and free.any(at => sheets[players[at].playable[start[at]]].is_alternate)
  if unplayed == 0 and not may_drop_alternate { return copy start }

  var options: List<Choices> = free.map(at => players[at].options(left, sheets, players.size))
  var first: List<Size> = free.map(at => start[at])

  // The search counts all lines the same. So each line that isn't essential gets a dummy player,
  // who can always carry it, at a cost that comes before any real player's.
  for bit in 0..64 {
    line = others & (u64(1) << bit)
    if line == 0 { continue }
    options.push([Choice { lines: 0, cost: 0 }, Choice { lines: line, cost: cost_of_silence }])
    first.push(if (line & unplayed) == 0 { 0 } else { 1 })
  }

  found = search.best_picks(options, first, steps).picks
  var picks = copy start
  for turn, at in free { picks[at] = found[turn] }

  picks
}

// A change from the last seating costs 1, and an alternate costs more than all of those together.
fn Player.options(self, left: LineSet, sheets: [Sheet], player_count: Size) -> Choices {
  claim result.size == @playable.size

  @playable.map(part => {
    sheet = sheets[part]
    surcharge = if sheet.is_alternate { player_count + 1 } else { 0 }
    Choice { lines: @lines_on(sheet) & left, cost: u16(surcharge + Int(@last != part)) }
  })
}
