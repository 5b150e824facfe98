// Moves any number of newcomers at once, so that they play the most essential lines, and then the
// most others, with the fewest alternates and then the fewest changes.
part of seating

// This is more than an alternate and a change for each of 64 lines, even with 300 players.
const cost_of_silence: u16 = 65_535

fn with_most_lines(
  start: [Size],
  players: [Player],
  sheets: [Sheet],
  max_steps: Int,
) -> List<Size> {
  proved require start.size == players.size
    and every at, player in players { start[at] < player.playable.size }

  newcomers = List.filled_by(players.size, at => Size(at)).filter(at => players[at].is_newcomer())
  left = ~played_lines(start, players, sheets, player => not player.is_newcomer())
  others = left & search.union(open_parts(players, sheets.size).map(part => sheets[part].other))
  unplayed = others & ~played_lines(start, players, sheets, _ => true)

  // A line is always worth a search. An alternate gets fewer steps, and needs enough for a pass.
  steps = if unplayed == 0 { max_steps / 4 } else { max_steps }
  may_drop_alternate = steps >= players.sum(player => player.playable.size)
    and newcomers.any(at => sheets[players[at].playable[start[at]]].is_alternate)
  if unplayed == 0 and not may_drop_alternate { return copy start }

  var options: List<Choices> = newcomers.map(at => players[at].options(left, sheets, players.size))
  var first: List<Size> = newcomers.map(at => start[at])

  // The search counts all lines the same. So each line that isn't essential gets a dummy player,
  // who can always carry it, at a cost that comes before any real player's.
  for bit in 0..64 {
    line = others & (u64(1) << bit)
    if line == 0 { continue }
    options.push([Choice { lines: 0, cost: 0 }, Choice { lines: line, cost: cost_of_silence }])
    first.push(if (line & unplayed) == 0 { 0 } else { 1 })
  }

  found = search.best_picks(options, first, steps).picks
  var picks = copy start
  for turn, at in newcomers { picks[at] = found[turn] }

  picks
}

// A change from the last seating costs 1, and an alternate costs more than all of those together.
fn Player.options(self, left: LineSet, sheets: [Sheet], player_count: Size) -> Choices {
  claim result.size == @playable.size

  @playable.map(part => {
    sheet = sheets[part]
    surcharge = if sheet.is_alternate { player_count + 1 } else { 0 }
    Choice { lines: @lines_on(sheet) & left, cost: u16(surcharge + Int(@last != part)) }
  })
}
