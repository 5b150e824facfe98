// Improves the picks of a search that ran out of steps. It's choices with several lines that make
// the search hard. If those are left as they are, the rest is a matching of lines to players, which
// can be solved exactly in little time.
import graph
import ./line_sets
import ./search { are_picks, Choice, Choices }

// This is more than the extra costs of all 64 lines together, so covering a line comes first.
const cost_of_no_player: u32 = 64 << 16

// Players whose picks have several lines keep them. The others do at least as well as any picks
// that add at most one line each. So if no choice has two lines, these are the best picks of all.
pub fn rematch(players: [Choices], picks: [Size]) -> List<Size> {
  proved require are_picks(players, picks)
  claim are_picks(players, result)

  carried = List.filled_by(players.size, player => players[player][picks[player]].lines)
  open = ~line_sets.union(carried.filter(lines => lines.count_ones() > 1))

  // Each player starts on their cheapest choice. `extra_costs` has a row for each line and a column
  // for each player, and says how much more it would cost for them to carry that line.
  var matched = copy picks, extra_costs = List.filled(64 * players.size, cost_of_no_player)
  for player, choices in players {
    if carried[player].count_ones() > 1 { continue }
    matched[player] = cheapest_pick(choices, picks[player], _ => true)
    for choice in choices {
      added = choice.lines & open
      if added.count_ones() != 1 { continue }

      edit extra_cost = extra_costs[added.trailing_zeros() * players.size + player]
      extra_cost = min(extra_cost, u32(choice.cost - choices[matched[player]].cost))
    }
  }

  for line, column in graph.min_cost_assignment(64, players.size, extra_costs) {
    player = Int(column else continue)
    if extra_costs[line * players.size + player] == cost_of_no_player { continue }
    matched[player] = cheapest_pick(
      players[player],
      picks[player],
      choice => (choice.lines & open) == line_sets.only(line),
    )
  }

  matched
}

// A tie goes to `current`.
fn cheapest_pick(choices: Choices, current: Size, is_wanted: fn(Choice) -> Bool) -> Size {
  claim result < choices.size

  picks: List<Size> = List.filled_by(choices.size, pick => pick)
  picks.min_by(pick => (not is_wanted(choices[pick]), choices[pick].cost, pick != current))
    else panic("a player has a choice")
}
