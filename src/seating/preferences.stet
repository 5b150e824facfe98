// What makes one way to place the newcomers better than another. In order of importance, it has:
// 1. fewer essential lines that nobody plays,
// 2. fewer other such lines,
// 3. fewer players on alternates,
// 4. fewer pairs of players on the same regular part,
// 5. fewer changes from the last seating.
//
// Each step of the placing counts the essential lines first, and then goes by `Costs`.
part of seating

// What each of 2 to 5 costs.
data Costs { unplayed_line: Int, alternate: Int, pair: Int, change: Int }

const full_costs = Costs { unplayed_line: 1 << 40, alternate: 1 << 30, pair: 1 << 10, change: 1 }

// Even in the largest band, each cost is more than all the lesser ones can add up to.
claim full_costs.keep_their_order(limits.students.most)

// The search's costs have only 16 bits, and it can't see who shares a part.
fn search_costs(player_count: Size) -> Costs {
  Costs { unplayed_line: 65_535, alternate: player_count + 1, pair: 0, change: 1 }
}

// These keep their order too, since winning a line takes at most one move for each of the 64 lines.
claim every player_count in 0..=limits.students.most {
  Costs { unplayed_line, alternate, change, .. } = search_costs(player_count)
  alternate > player_count * change and unplayed_line > 64 * (alternate + change)
}

spec fn Costs.keep_their_order(self, player_count: Int) -> Bool {
  changes = player_count * @change
  pairs = player_count * (player_count - 1) / 2 * @pair
  alternates = player_count * @alternate
  @pair > changes and @alternate > pairs + changes and @unplayed_line > alternates + pairs + changes
}

// What it costs to have this many players on a part.
fn Costs.of_players(self, sheet: Sheet, count: Int) -> Int {
  if sheet.is_alternate { @alternate * count } else { @pair * count * (count - 1) / 2 }
}

fn Costs.of_change(self, player: Player, part: Size) -> Int { @change * Int(player.last != part) }
