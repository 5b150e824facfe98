import random
import ./search { Choice }

fn random_choice(edit rng: random.Rng) -> Choice {
  lines = line_sets.union(List.filled_by(rng.below(3), _ => u64(1) << (9 * rng.below(8))))
  Choice { lines, cost: u16(rng.below(4)) }
}

// How many lines these choices cover, negated so that lower is better, and what they cost.
fn rank(picked: [Choice]) -> (Int, Int) {
  (
    -line_sets.union(picked.map(choice => choice.lines)).count_ones(),
    picked.sum(choice => Int(choice.cost)),
  )
}

test "no picks do better by moving the players with at most one line to other such choices" (
  seed: u64,
) {
  var rng = random.new(seed)
  for count in 0..7 {
    players: List<Choices> =
      List.filled_by(count, _ => List.filled_by(1 + rng.below(4), _ => random_choice(edit rng)))
    picks: List<Size> = players.map(choices => rng.below(choices.size))
    var rivals: List<List<Choice>> = [[]]
    for player, choices in players {
      current = choices[picks[player]]
      allowed: List<Choice> = if current.lines.count_ones() > 1 {
        [current]
      } else {
        choices.filter(choice => choice.lines.count_ones() <= 1)
      }

      rivals = rivals.flat_map(earlier => allowed.map(choice => earlier + [choice]))
    }

    matched = rematch(players, picks)
    found = rank(List.filled_by(count, player => players[player][matched[player]]))
    expect rivals.all(rival => found <= rank(rival))
  }
}
