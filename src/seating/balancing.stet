// Spreads the newcomers evenly over the regular parts, without losing a line or adding an
// alternate. Among spreads that are as even, it takes one with the fewest changes.
//
// A part is *held* if someone who's here has to play it, and leaving one empty costs as much as an
// unplayed line. Given which parts are held, the cheapest spread is a minimum-cost flow, which
// `settle` finds by making chains of moves. The hard part is choosing which to hold so that enough
// lines are played, and `explore` tries each way in turn.
part of seating

// A step here is a look at one move, which is far quicker than a step of the search. These are
// enough to settle a band of ordinary size, however small the piece's share is.
const extra_balancing_steps = 250_000

type Balancer {
  players: [Player],
  sheets: [Sheet],
  open_parts: List<Size>,
  essential: LineSet,
  best: List<Size>,
  steps_left: Int,
}

fn with_even_spread(
  start: [Size],
  players: [Player],
  sheets: [Sheet],
  max_steps: Int,
) -> List<Size> {
  if not players.any(player => player.is_newcomer()) { return copy start }

  var balancer = Balancer {
    players,
    sheets,
    open_parts: open_parts(players, sheets.size),
    essential: line_sets.union(sheets.map(sheet => sheet.essential)),
    best: start,
    steps_left: max_steps + extra_balancing_steps,
  }

  // Holding the parts that carry the lines now is nearly always best, so that gets the first steps.
  fixed = played_lines(start, players, sheets, player => not player.is_newcomer())
  var held = List<Size>(), played = fixed
  for at, player in players {
    part = player.playable[start[at]]
    if (player.lines_on(sheets[part]) & ~played) != 0 { held.push(part) }
    played |= player.lines_on(sheets[part])
  }

  settled = balancer.settle(start, held)
  balancer.best = settled
  reachable = line_sets.union(balancer.open_parts.map(part => sheets[part].lines()))
  held.clear()
  balancer.explore(settled, edit held, fixed | reachable)
  balancer.best
}

// Looks for a cheaper spread that holds these parts, and needs no lines but the `wanted` ones.
fn Balancer.explore(edit self, start: [Size], edit held: List<Size>, wanted: LineSet) {
  if @steps_left < 0 { return }

  goal = @worth_of(played_lines(@best, @players, @sheets, _ => true))
  if @worth_of(wanted) < goal { return }

  // Holding more parts can only cost more.
  picks = @settle(start, held)
  if @cost_of(picks, held) >= @cost_of(@best, []) { return }

  played = played_lines(picks, @players, @sheets, _ => true)
  if @worth_of(played) >= goal {
    @best = picks
    return
  }

  // Either some part carries this line, or the spread does without it.
  line = line_sets.only((wanted & ~played).trailing_zeros())
  for part in @open_parts.filter(part => (@sheets[part].lines() & line) != 0) {
    held.push(part)

    // allow(may-not-terminate): each call down holds or gives up one more of the 64 lines
    @explore(picks, edit held, wanted)
    _ = held.pop()
  }

  @explore(picks, edit held, wanted & ~line)
}

fn Balancer.worth_of(self, lines: LineSet) -> (Int, Int) {
  ((lines & @essential).count_ones(), lines.count_ones())
}

// How many players are on a part, and how many of them are here.
data Load { all: Int = 0, here: Int = 0 }

fn Balancer.loads(self, picks: [Size]) -> List<Load> {
  var loads = List.filled(@sheets.size, Load {})
  for at, player in @players {
    edit load = loads[player.playable[picks[at]]]
    load.all += 1
    load.here += Int(not player.is_absent)
  }

  loads
}

fn Balancer.cost_of(self, picks: [Size], held: [Size]) -> Int {
  loads = @loads(picks)
  var cost = full_costs.unplayed_line * held.count(part => loads[part].here == 0)
  for part, load in loads { cost += full_costs.of_players(@sheets[part], load.all) }

  for at, player in @players {
    cost += full_costs.of_change(player, player.playable[picks[at]])
  }

  cost
}

// Returns the cheapest picks, or the cheapest so far if the steps run out.
fn Balancer.settle(edit self, start: [Size], held: [Size]) -> List<Size> {
  var picks = copy start
  while @cheaper_chain(picks, held) is some(moves) {
    for move in moves { picks[move.player] = move.pick }
  }

  picks
}

// Finds moves that together lower the cost, as a cycle of negative cost in a graph.
//
// Each part has a node for everyone on it, and one for those of them who are here. A player's move
// is an edge between two such nodes. A part gains a player by its edge to the last node, and loses
// one by its edge from there.
fn Balancer.cheaper_chain(edit self, picks: [Size], held: [Size]) -> List<Move>? {
  (loads, last_node) = (@loads(picks), 2 * @sheets.size)
  var is_held = List.filled(@sheets.size, false), routes = Routes(last_node + 1)
  for part in held { is_held[part] = true }

  // A player's moves are tried again only when there's a cheaper route to them.
  var tried_at = List<Int?>.filled(@players.size, none)
  while @steps_left >= 0 {
    @steps_left -= last_node + @players.size
    for part, sheet in @sheets {
      (everyone, present, Load { all, here }) =
        (node_of(part, true), node_of(part, false), loads[part])
      reward = if is_held[part] { full_costs.unplayed_line } else { 0 }
      now = full_costs.of_players(sheet, all)
      routes.add(present, everyone, if here == 0 { -reward } else { 0 })
      routes.add(everyone, last_node, full_costs.of_players(sheet, all + 1) - now)
      if all == 0 { continue }
      routes.add(last_node, everyone, full_costs.of_players(sheet, all - 1) - now)
      if here > 0 {
        routes.add(everyone, present, if here == 1 { reward } else { 0 })
      }
    }

    for at, player in @players {
      current = player.playable[picks[at]]
      from = node_of(current, player.is_absent)
      if not player.is_newcomer() or tried_at[at] == routes.costs[from] { continue }

      tried_at[at] = routes.costs[from]
      @steps_left -= player.playable.size
      for pick, part in player.playable {
        cost = full_costs.of_change(player, part) - full_costs.of_change(player, current)
        routes.add(from, node_of(part, player.is_absent), cost, Move { player: at, pick })
      }
    }

    lowered = try routes.last_lowered.take()
    if routes.cycle_behind(lowered) is some(moves) { return moves }
  }

  none
}

fn node_of(part: Size, has_absent: Bool) -> Size { 2 * part + Int(has_absent) }

// The Bellman-Ford algorithm's cheapest route so far to each node, from anywhere.
type Routes { costs: List<Int>, last_edges: List<Edge?>, last_lowered: Size? = none }
data Edge { from: Size, move: Move? }

fn Routes.new(node_count: Size) -> Routes {
  Routes { costs: List.filled(node_count, 0), last_edges: List.filled(node_count, none) }
}

fn Routes.add(edit self, from: Size, to: Size, cost: Int, move: Move? = none) {
  if @costs[from] + cost >= @costs[to] { return }
  @costs[to] = @costs[from] + cost
  @last_edges[to] = Edge { from, move }
  @last_lowered = to
}

// A route that's longer than there are nodes has a cycle, and that can only be a negative one.
fn Routes.cycle_behind(self, end: Size) -> List<Move>? {
  var node = end
  for _ in 0..@costs.size { node = (try @last_edges[node]).from }

  first = node
  var moves = List<Move>()
  loop {
    edge = @last_edges[node] else panic("a cycle has no end")
    if edge.move is some(move) { moves.push(move) }
    node = edge.from
    if node == first { return moves }
  }
}
