// Moves any number of newcomers at once, so that they play the most essential lines, and then the
// most others, with the fewest alternates and then the fewest changes.
part of seating

fn with_most_lines(
  start: [Size],
  players: [Player],
  sheets: [Sheet],
  max_steps: Int,
) -> List<Size> {
  proved require start.size == players.size
    and every at, player in players { start[at] < player.playable.size }

  newcomers = List.filled_by(players.size, at => Size(at)).filter(at => players[at].is_newcomer())
  left = ~played_lines(start, players, sheets, player => not player.is_newcomer())
  others = left & line_sets.union(open_parts(players, sheets.size).map(part => sheets[part].other))
  unplayed = others & ~played_lines(start, players, sheets, _ => true)

  // A line is always worth a search. An alternate gets fewer steps, and needs enough for a pass.
  steps = if unplayed == 0 { max_steps / 4 } else { max_steps }
  may_drop_alternate = steps >= players.sum(player => player.playable.size)
    and newcomers.any(at => sheets[players[at].playable[start[at]]].is_alternate)
  if unplayed == 0 and not may_drop_alternate { return copy start }

  costs = search_costs(players.size)
  var choices: List<Choices> =
    newcomers.map(at => players[at].newcomer_choices(left, sheets, costs))
  var first: List<Size> = newcomers.map(at => start[at])

  // The search counts all lines the same. So each line that isn't essential gets a dummy player,
  // who carries it when no newcomer does, at the cost of an unplayed line.
  for number in lines_in(others) {
    line = line_sets.only(number)
    choices.push([
      Choice { lines: 0, cost: 0 },
      Choice { lines: line, cost: u16(costs.unplayed_line) },
    ])
    first.push(if (line & unplayed) == 0 { 0 } else { 1 })
  }

  found = search.best_picks(choices, first, steps).picks
  var picks = copy start
  for turn, at in newcomers { picks[at] = found[turn] }

  picks
}

// `left` has the lines that are left for the newcomers, since nobody else plays them.
fn Player.newcomer_choices(self, left: LineSet, sheets: [Sheet], costs: Costs) -> Choices {
  claim result.size == @playable.size

  @playable.map(part => {
    cost = costs.of_players(sheets[part], 1) + costs.of_change(self, part)
    Choice { lines: @lines_on(sheets[part]) & left, cost: u16(cost) }
  })
}
