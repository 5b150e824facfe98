// Places the newcomers, who have no familiar part or pin in the piece. The search gives them parts
// like anyone else, but it only looks at essential lines and changes. This then moves them to the
// places that preferences.stet ranks best, even if that takes more changes. It moves nobody else,
// and covers no fewer essential lines.
//
// That takes three steps, since each finds what the others can't:
// - `nudge` moves one newcomer at a time, until no single move helps. It's quick, always finishes
//   and settles every tie, but it misses whatever takes several moves at once.
// - `with_most_lines` searches over all of them at once, for the most lines and then the fewest
//   alternates. The search prices each player alone, so it can't see who shares a part.
// - `with_even_spread` finds the most even spread that plays as many lines, with no more
//   alternates. It doesn't look for more lines, so it comes last.
//
// The last two may run out of steps, and aren't proved, so their answers go through `adopt`.
part of seating

// A pinned student has just one part to choose from, and whoever has just one needs no placing.
fn Player.is_newcomer(self) -> Bool { @familiar is none and @playable.size > 1 }

fn place_newcomers(
  start: [Size],
  players: [Player],
  sheets: [Sheet],
  choices: [Choices],
  max_steps: Int,
) -> List<Size> {
  proved require are_choices(players, sheets, choices) and are_apart(sheets)
  proved require search.are_picks(choices, start)
  claim is_placed_from(players, choices, start, result)

  var picks = nudge(start, players, sheets, proof_only(choices))
  picks = adopt(with_most_lines(picks, players, sheets, max_steps), picks, players, sheets, choices)
  adopt(with_even_spread(picks, players, sheets, max_steps), picks, players, sheets, choices)
}

// Checks a proposal for the newcomers, and then lets `nudge` settle the ties that it leaves.
fn adopt(
  proposal: [Size],
  current: [Size],
  players: [Player],
  sheets: [Sheet],
  choices: [Choices],
) -> List<Size> {
  proved require are_choices(players, sheets, choices) and are_apart(sheets)
  proved require search.are_picks(choices, current)
  require proposal.size == current.size
  claim is_placed_from(players, choices, current, result)

  if proposal == current { return copy current }
  for at, player in players {
    if proposal[at] >= player.playable.size
        or (not player.is_newcomer() and proposal[at] != current[at]) {
      panic("only a newcomer is moved, and to a part that they can play")
    }
  }

  if search.count_lines(choices, proposal) < search.count_lines(choices, current) {
    panic("placing newcomers loses no essential line")
  }

  nudge(proposal, players, sheets, proof_only(choices))
}

// The lines that are played by those of the players who count.
fn played_lines(
  picks: [Size],
  players: [Player],
  sheets: [Sheet],
  counts: fn(Player) -> Bool,
) -> LineSet {
  var played: LineSet = 0
  for at, player in players {
    if counts(player) {
      played |= player.lines_on(sheets[player.playable[picks[at]]])
    }
  }

  played
}

// The parts that some newcomer who's here could take.
fn open_parts(players: [Player], part_count: Size) -> List<Size> {
  var is_open = List.filled(part_count, false)
  for player in players {
    if player.is_absent or not player.is_newcomer() { continue }
    for part in player.playable { is_open[part] = true }
  }

  List.filled_by(part_count, part => Size(part)).filter(part => is_open[part])
}
