import random

// How many lines these picks cover, negated so that lower is better, and what they cost.
fn rank(players: [Choices], picks: [Size]) -> (Int, Int) {
  var lines: u64 = 0, cost = 0
  for player, pick in picks {
    lines |= players[player][pick].lines
    cost += players[player][pick].cost
  }

  (-lines.count_ones(), cost)
}

// Tries every way to finish `picks`.
fn best_rank(players: [Choices], picks: List<Size>) -> (Int, Int) {
  if picks.size == players.size { return rank(players, picks) }
  var best = (1, 0)
  for pick in 0..players[picks.size].size {
    found = best_rank(players, picks + [pick])
    if found < best { best = found }
  }

  best
}

fn random_players(edit rng: random.Rng, count: Size, line_count: Size) -> List<Choices> {
  List.filled_by(count, _ => {
    List.filled_by(1 + rng.below(4), _ => {
      lines = union(List.filled_by(rng.below(4), _ => u64(1) << (63 - rng.below(line_count))))
      Choice { lines, cost: u16(rng.below(4)) }
    })
  })
}

test "the search agrees with trying every combination" (seed: u64) {
  var rng = random.new(seed)
  for count in 0..8 {
    players = random_players(edit rng, count, 1 + rng.below(14))
    start: List<Size> = players.map(choices => rng.below(choices.size))
    best = best_rank(players, [])

    answer = best_picks(players, start, 1_000_000)
    expect answer.is_best and rank(players, answer.picks) == best
    if rank(players, start) == best { expect answer.picks == start }

    hurried = best_picks(players, start, rng.below(60))
    expect rank(players, hurried.picks) <= rank(players, start)
    if hurried.is_best { expect rank(players, hurried.picks) == best }
  }
}

test "a search that's cut short is still the best if no choice has two lines" (seed: u64) {
  var rng = random.new(seed)
  for count in 0..16 {
    line_count = 1 + rng.below(12)
    players: List<Choices> = List.filled_by(count, _ => {
      List.filled_by(1 + rng.below(4), _ => {
        lines = if rng.below(6) == 0 { 0 } else { u64(1) << (63 - rng.below(line_count)) }
        Choice { lines, cost: u16(rng.below(9)) }
      })
    })

    start: List<Size> = players.map(choices => rng.below(choices.size))
    best = best_picks(players, start, 10_000_000)
    expect best.is_best
    expect rank(players, best_picks(players, start, rng.below(60)).picks)
      == rank(players, best.picks)
  }
}

test "a search that runs out of steps says so" {
  var rng = random.new(1)
  players = random_players(edit rng, 40, 64)
  start = List.filled(players.size, Size(0))
  answer = best_picks(players, start, 10_000)
  expect not answer.is_best and rank(players, answer.picks) < rank(players, start)
}

test "sixteen sections that are each short of a player are solved separately" {
  // Player p is in section p % 16, which has three players for its four lines.
  players: List<Choices> = List.filled_by(48, player => {
    List.filled_by(4, line => Choice { lines: u64(1) << (player % 16 * 4 + line), cost: u16(line) })
  })

  answer = best_picks(players, List.filled(48, Size(0)), 10_000)
  expect answer.is_best and rank(players, answer.picks) == (-48, 16 * (0 + 1 + 2))
}
