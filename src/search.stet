// Picks one choice for each player, so as to cover the most lines, and then to cost the least.
//
// A choice may carry several lines, so this is a set cover, and can't always be solved quickly. The
// search takes the players in turn, and keeps the cheapest way to reach each set of covered lines.
// It forgets a line once no later player can carry it, so a band's sections are mostly solved one
// after another instead of multiplying together.
//
// A pass keeps only so many of those sets at a time. Each pass is wider than the last, until one
// drops nothing, which shows that its answer is the best, or until the steps run out.

// A set of lines, with a bit for each.
pub type LineSet = u64

pub data Choice { lines: LineSet, cost: u16 }
pub type Choices = List<Choice> where not it.is_empty()

// `picks` has an index into each player's choices. `is_best` is false if the search ran out of
// steps before it could rule out a better answer.
pub data Answer { picks: List<Size>, is_best: Bool }

// The answer is never worse than `start`, and is `start` itself unless there's a better one. A step
// is one try of one choice. The first pass always finishes, and tries each choice once at most.
pub fn best_picks(players: [Choices], start: [Size], max_steps: Int) -> Answer {
  require start.size == players.size

  var search = Search(players, start, max_steps), width = 1
  loop {
    match search.run_pass(players, width) {
      :complete => return Answer { picks: search.best, is_best: true }
      :out_of_steps => return Answer { picks: search.best, is_best: false }
      :too_narrow => width *= 8
    }
  }
}

// What the players from some turn onward can do between them.
data Outlook {
  reachable: LineSet = 0,    // the lines that any of their choices carry
  start_lines: LineSet = 0,  // the lines that they carry at the start
  most_lines: Int = 0,
  least_cost: Int = 0,
}

// A score is a total cost, plus `line_penalty` for each line that could be covered and isn't.
type Search {
  order: List<Size>,        // the player whose turn it is
  outlooks: List<Outlook>,  // one for each turn, and an empty one for the end
  line_penalty: Int,        // more than all of the costs together
  best: List<Size>,
  best_score: Int,
  steps_left: Int,
}

fn Search.new(players: [Choices], start: [Size], max_steps: Int) -> Search {
  reaches = players.map(choices => union(choices.map(choice => choice.lines)))
  order = turn_order(reaches)
  var outlooks = List.filled(order.size + 1, Outlook {})
  for turn, player in reverse order {
    (choices, later) = (players[player], outlooks[turn + 1])
    outlooks[turn] = Outlook {
      reachable: later.reachable | reaches[player],
      start_lines: later.start_lines | choices[start[player]].lines,
      most_lines: later.most_lines + highest(choices, choice => choice.lines.count_ones()),
      least_cost: later.least_cost - highest(choices, choice => -Int(choice.cost)),
    }
  }

  line_penalty = 1 + players.sum(choices => highest(choices, choice => choice.cost))
  var best_score = line_penalty * (outlooks[0].reachable & ~outlooks[0].start_lines).count_ones()
  for player, pick in start { best_score += players[player][pick].cost }

  Search { order, outlooks, line_penalty, best: start, best_score, steps_left: max_steps }
}

// The picks so far. `covered` leaves out the lines that no later player can carry, which `score`
// has already counted. `previous` is an index among the last turn's paths.
data Path { covered: LineSet, score: Int, previous: Size, pick: Size }

// Each step may add a path, so this limits the memory that a turn takes.
const max_steps_per_turn = 250_000

type PassEnd = complete | too_narrow | out_of_steps

fn Search.run_pass(edit self, players: [Choices], width: Int) -> PassEnd {
  var turns: List<List<Path>> = [[Path { covered: 0, score: 0, previous: 0, pick: 0 }]]
  var end = PassEnd.complete
  for turn in 0..@order.size {
    choices = players[@order[turn]]
    steps = turns[turn].size * choices.size
    @steps_left -= steps
    if width > 1 and (@steps_left < 0 or steps > max_steps_per_turn) { return :out_of_steps }

    var paths = @extend(turns[turn], choices, turn)
    if paths.size > width {
      paths.sort_by_int(path => @likely_score(path, @outlooks[turn + 1]))
      paths = copy paths[..width]  // `truncate` would hold on to the memory.
      end = :too_narrow
    }

    turns.push(paths)
  }

  // After the last turn every line is forgotten, so there's one path at most.
  if turns[@order.size].first() is some(winner) { @keep(winner, turns) }
  end
}

// Adds each choice to each path, and returns those that might still beat the best answer.
fn Search.extend(self, paths: [Path], choices: Choices, turn: Size) -> List<Path> {
  later = @outlooks[turn + 1]
  last_chance = @outlooks[turn].reachable & ~later.reachable
  var cheapest = Map<LineSet, Path>()
  for previous, path in paths {
    for pick, choice in choices {
      covered = path.covered | choice.lines
      score = path.score + choice.cost + @line_penalty * (last_chance & ~covered).count_ones()
      next = Path { covered: covered & later.reachable, score, previous, pick }
      if @lowest_score(next, later) >= @best_score { continue }

      edit known = cheapest.get_or_insert(next.covered, next)
      if score < known.score { known = next }
    }
  }

  cheapest.values()
}

// No way to finish the path scores less than this.
fn Search.lowest_score(self, path: Path, later: Outlook) -> Int {
  missing = (later.reachable & ~path.covered).count_ones()
  path.score + later.least_cost + @line_penalty * max(missing - later.most_lines, 0)
}

// Ranks paths by how they'd do if the later players stayed as they started.
fn Search.likely_score(self, path: Path, later: Outlook) -> Int {
  path.score + @line_penalty * (later.reachable & ~(path.covered | later.start_lines)).count_ones()
}

fn Search.keep(edit self, winner: Path, turns: [List<Path>]) {
  @best_score = winner.score
  var path = winner
  for turn in reverse 0..@order.size {
    @best[@order[turn]] = path.pick
    path = turns[turn][path.previous]
  }
}

// Orders the players so that few lines are in play at once. It repeatedly takes everyone who can
// carry some line, and chooses the line whose players bring in the fewest new ones.
fn turn_order(reaches: [LineSet]) -> List<Size> {
  var lines = List<(LineSet, LineSet)>()  // each line, and all that its players can carry
  for bit in 0..64 {
    line = u64(1) << bit
    neighbors = union(reaches.filter(reach => (reach & line) != 0))
    if neighbors != 0 { lines.push((line, neighbors)) }
  }

  var order = List<Size>(), done: LineSet = 0, in_play: LineSet = 0
  while lines.find_min_by(((_, neighbors)) => (neighbors & ~in_play).count_ones()) is some(at) {
    (line, neighbors) = lines.remove(at)
    for player, reach in reaches {
      if (reach & line) != 0 and (reach & done) == 0 { order.push(player) }
    }

    done |= line
    in_play |= neighbors
  }

  for player, reach in reaches {
    if reach == 0 { order.push(player) }
  }

  order
}

pub fn union(sets: [LineSet]) -> LineSet {
  var all: LineSet = 0
  for set in sets { all |= set }

  all
}

fn highest(choices: Choices, measure: fn(Choice) -> Int) -> Int {
  var most = measure(choices[0])
  for choice in choices { most = max(most, measure(choice)) }

  most
}
