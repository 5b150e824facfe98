// Looks for picks that cover more lines, whatever they cost, after a search has run out of steps.
// Only suggestions use this, as retries.stet says.
//
// Each move gives an uncovered line to whoever loses least by taking it, even if that uncovers
// others. A line weighs more the longer it has gone uncovered, so the moves don't go in circles.
// This can't show that there's nothing better, but if there is, it's far quicker than the search to
// find it.
import random
import ./line_sets { LineSet, lines_in }
import ./search { Choices, Move }

// Returns `start` unless it finds picks that cover more. A step is one try of one choice.
pub fn repaired_picks(players: [Choices], start: [Size], max_steps: Int) -> List<Size> {
  var carriers = List.filled(64, List<Move>()), reachable: LineSet = 0
  for player, choices in players {
    for pick, choice in choices {
      reachable |= choice.lines
      for line in lines_in(choice.lines) { carriers[line].push(Move { player, pick }) }
    }
  }

  var picks = copy start, best = copy start, most_covered = 0, steps_left = max_steps
  var weights = [1; 64], last_moved: Size? = none, rng = random.new(0)
  while steps_left > 0 {
    var covered: LineSet = 0, doubled: LineSet = 0
    for player, choices in players {
      doubled |= covered & choices[picks[player]].lines
      covered |= choices[picks[player]].lines
    }

    if covered.count_ones() > most_covered {
      best = copy picks
      most_covered = covered.count_ones()
    }

    uncovered = lines_in(reachable & ~covered).list()
    for line in uncovered { weights[line] += 1 }

    moves = carriers[rng.choice(uncovered) else break]
    chosen = moves.min_by(move => {
      choices = players[move.player]
      (now, next) = (choices[picks[move.player]].lines, choices[move.pick].lines)
      loss = weight_of(now & ~doubled & ~next, weights) - weight_of(next & ~covered, weights)
      (last_moved == move.player, loss)
    }) else panic("a reachable line has a carrier")

    picks[chosen.player] = chosen.pick
    last_moved = chosen.player
    steps_left -= moves.size + players.size / 8  // Counting the lines again takes time too.
  }

  best
}

fn weight_of(lines: LineSet, weights: [Int]) -> Int {
  var total = 0
  for line in lines_in(lines) { total += weights[line] }

  total
}
