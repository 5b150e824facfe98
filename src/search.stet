// Picks one choice for each player, so as to cover the most lines, and then to cost the least.
//
// A choice may carry several lines, so this is a set cover, and can't always be solved quickly. The
// search takes the players in turn, and keeps the cheapest way to reach each set of covered lines.
// It forgets a line once no later player can carry it, so a band's sections are mostly solved one
// after another instead of multiplying together.
//
// A pass keeps only so many of those sets at a time. Each pass is wider than the last, until one
// drops nothing, which shows that its answer is the best, or until the steps run out. Then
// matching.stet improves the answer, and retries.stet says what may follow.
import ./line_sets { LineSet, lines_in, union }
import ./matching

part proofs/search

pub data Choice { lines: LineSet, cost: u16 }
pub type Choices = List<Choice> where not it.is_empty()

// One player takes another of their choices.
pub data Move { player: Size, pick: Size }

// `picks` has an index into each player's choices. `is_best` is false if the search ran out of
// steps before it could rule out a better answer.
pub data Answer { picks: List<Size>, is_best: Bool }

pub spec fn are_picks(players: [Choices], picks: [Size]) -> Bool {
  picks.size == players.size
    and every player in 0..players.size { picks[player] < players[player].size }
}

pub spec fn picked(players: [Choices], picks: [Size], player: Int) -> Choice {
  if 0 <= player < min(players.size, picks.size) and picks[player] < players[player].size {
    players[player][picks[player]]
  } else {
    Choice { lines: 0, cost: 0 }
  }
}

pub spec fn is_carried(players: [Choices], picks: [Size], line: Int) -> Bool {
  any player in 0..players.size { has_bit(picked(players, picks, player).lines, line) }
}

pub spec fn line_count(players: [Choices], picks: [Size]) -> Int {
  range_list(0, 64).count(line => is_carried(players, picks, line))
}

pub spec fn total_cost(players: [Choices], picks: [Size]) -> Int {
  range_list(0, players.size).sum(player => picked(players, picks, player).cost)
}

pub spec fn is_no_worse(players: [Choices], picks: [Size], rival: [Size]) -> Bool {
  line_count(players, picks) > line_count(players, rival)
    or (line_count(players, picks) == line_count(players, rival)
      and total_cost(players, picks) <= total_cost(players, rival))
}

// The answer is `start` itself unless there's a better one. A step is one try of one choice. The
// first pass always finishes, and tries each choice once at most.
pub fn best_picks(players: [Choices], start: [Size], max_steps: Int) -> Answer {
  proved require are_picks(players, start)
  claim are_picks(players, result.picks)
  claim is_no_worse(players, result.picks, start)
  claim if result.is_best {
    every rival: List<Size> {
      if are_picks(players, rival) { is_no_worse(players, result.picks, rival) }
    }
  }

  survey = Survey(players, start)
  var search = Search {
    best: start,
    best_score: survey.score_of(players, start),
    steps_left: max_steps,
  }

  var width = 1
  loop {
    // A pass can only improve on the start.
    invariant search.is_scored(survey, players)
      and search.best_score <= survey.score(players, start)

    end = search.run_pass(survey, players, width)
    if end is :out_of_steps {
      search.consider(survey, players, matching.rematch(players, search.best))
    }

    prove every rival: List<Size> {
      if are_picks(players, rival) and search.best_score <= survey.score(players, rival) {
        is_no_worse(players, search.best, rival)
      }
    } by {
      lower_score_is_no_worse(survey, players, search.best, rival)
    }

    match end {
      :complete => return Answer { picks: search.best, is_best: true }
      :out_of_steps => return Answer { picks: search.best, is_best: false }
      :too_narrow => width *= 8
    }
  }
}

pub fn count_lines(players: [Choices], picks: [Size]) -> Int {
  proved require are_picks(players, picks)
  claim result == line_count(players, picks)

  var lines: LineSet = 0
  for player, choices in players {
    invariant every bit in 0..64 {
      has_bit(lines, bit)
        == any done in 0..player { has_bit(picked(players, picks, done).lines, bit) }
    }

    lines |= choices[picks[player]].lines
  }

  proof ones_are_counted(lines)
  lines.count_ones()
}

// What the players from some turn onward can do between them.
data Outlook {
  reachable: LineSet = 0,    // the lines that any of their choices carry
  start_lines: LineSet = 0,  // the lines that they carry at the start
  most_lines: Int = 0,
  least_cost: Int = 0,
}

// What's worked out about the players once, for every pass to share. A score is a total cost, plus
// `line_penalty` for each line that could be covered and isn't.
type Survey {
  order: List<Size>,        // the player whose turn it is
  outlooks: List<Outlook>,  // one for each turn, and an empty one for the end
  line_penalty: Int,        // more than all of the costs together
}

fn Survey.new(players: [Choices], start: [Size]) -> Survey {
  require start.size == players.size
  claim result.fits(players)

  reaches = players.map(choices => union(choices.map(choice => choice.lines)))
  order = turn_order(reaches)
  var outlooks = List.filled(order.size + 1, Outlook {})
  for turn, player in reverse order {
    invariant outlooks.size == order.size + 1 and outlooks[order.size] == Outlook {}
    invariant every done in turn..order.size {
      allows(outlooks[done], players[order[done]], outlooks[done + 1])
    }

    outlooks[turn] = outlooks[turn + 1].with_player(players[player], start[player])
  }

  Survey { order, outlooks, line_penalty: 1 + highest_total_cost(players) }
}

fn highest_total_cost(players: [Choices]) -> Int {
  claim result >= 0 and every picks: List<Size> { total_cost(players, picks) <= result }

  var total = 0
  for done, choices in players {
    invariant total >= 0 and every picks: List<Size> {
      range_list(0, done).sum(player => picked(players, picks, player).cost) <= total
    }

    total += highest(choices, choice => choice.cost)
  }

  total
}

fn Outlook.with_player(self, choices: Choices, start: Size) -> Outlook {
  claim allows(result, choices, self)

  Outlook {
    reachable: @reachable | union(choices.map(choice => choice.lines)),
    start_lines: @start_lines | choices[start].lines,
    most_lines: @most_lines + highest(choices, choice => choice.lines.count_ones()),
    least_cost: @least_cost - highest(choices, choice => -Int(choice.cost)),
  }
}

fn Survey.score_of(self, players: [Choices], picks: [Size]) -> Int {
  proved require @fits(players) and are_picks(players, picks)
  claim result == @score(players, picks)

  var cost = 0, lines: LineSet = 0
  for turn, player in reverse @order {
    invariant cost == cost_from(players, @order, picks, turn)
    invariant lines == lines_from(players, @order, picks, turn)

    cost += players[player][picks[player]].cost
    lines |= players[player][picks[player]].lines
  }

  cost + @line_penalty * (@outlooks[0].reachable & ~lines).count_ones()
}

type Search { best: List<Size>, best_score: Int, steps_left: Int }

fn Search.consider(edit self, survey: Survey, players: [Choices], take picks: List<Size>) {
  proved require survey.fits(players) and @is_scored(survey, players) and are_picks(players, picks)
  claim @is_scored(survey, players) and @best_score <= old @best_score

  score = survey.score_of(players, picks)
  if score < @best_score {
    @best = picks
    @best_score = score
  }
}

// The picks so far. `covered` leaves out the lines that no later player can carry, which `score`
// has already counted. `previous` is an index among the last turn's paths.
data Path { covered: LineSet = 0, score: Int = 0, previous: Size = 0, pick: Size = 0 }

// Each step may add a path, so this limits the memory that a turn takes.
const max_steps_per_turn = 250_000

type PassEnd = complete | too_narrow | out_of_steps

fn Search.run_pass(edit self, survey: Survey, players: [Choices], width: Int) -> PassEnd {
  proved require survey.fits(players) and @is_scored(survey, players)
  claim @is_scored(survey, players) and @best_score <= old @best_score
  claim if result is :complete {
    every rival: List<Size> {
      if are_picks(players, rival) { @best_score <= survey.score(players, rival) }
    }
  }

  var turns: List<List<Path>> = [[Path {}]]
  var end = PassEnd.complete
  for turn in 0..survey.order.size {
    invariant turns.size == turn + 1 and turns[0] == [Path {}]

    // Every path is a real one, and until some are dropped, none that could win is missing.
    invariant every done in 0..turn {
      survey.are_steps(players[survey.order[done]], done, turns[done], turns[done + 1])
    }

    invariant if end is :complete {
      every done in 0..turn {
        survey.misses_nothing(
          players[survey.order[done]],
          done,
          turns[done],
          turns[done + 1],
          @best_score,
        )
      }
    }

    choices = players[survey.order[turn]]
    steps = turns[turn].size * choices.size
    @steps_left -= steps
    if width > 1 and (@steps_left < 0 or steps > max_steps_per_turn) { return :out_of_steps }

    var paths = survey.extend(turns[turn], choices, turn, @best_score)
    if paths.size > width {
      paths = survey.most_likely(paths, turn + 1, width)
      end = :too_narrow
    }

    turns.push(paths)
  }

  if end is :complete {
    prove every rival: List<Size> {
      if are_picks(players, rival) {
        survey.is_matched(players, rival, survey.order.size, turns[survey.order.size], @best_score)
      }
    } by {
      rival_is_matched(survey, players, rival, turns, @best_score, survey.order.size)
    }
  }

  // After the last turn every line is forgotten, so only a path's score is left.
  if turns[survey.order.size].min_by(path => path.score) is some(winner)
      and winner.score < @best_score {
    @best = survey.picks_along(winner, turns, proof_only(players))
    @best_score = winner.score
  }

  end
}

// Adds each choice to each path, and returns those that might still score less than `to_beat`.
fn Survey.extend(self, paths: [Path], choices: Choices, turn: Size, to_beat: Int) -> List<Path> {
  require turn + 1 < @outlooks.size
  claim @are_steps(choices, turn, paths, result)
  claim @misses_nothing(choices, turn, paths, result, to_beat)

  later = @outlooks[turn + 1]
  last_chance = @outlooks[turn].reachable & ~later.reachable
  var cheapest = Map<LineSet, Path>()
  for previous, path in paths {
    for pick, choice in choices {
      invariant every covered, kept in cheapest {
        kept.covered == covered and @is_step(choices, turn, paths, kept)
      }

      invariant every done in 0..previous {
        every tried in 0..choices.size {
          @is_dealt_with(paths[done], choices[tried], turn, cheapest, to_beat)
        }
      }

      invariant every tried in 0..pick {
        @is_dealt_with(path, choices[tried], turn, cheapest, to_beat)
      }

      covered = path.covered | choice.lines
      score = path.score + choice.cost + @line_penalty * (last_chance & ~covered).count_ones()
      next = Path { covered: covered & later.reachable, score, previous, pick }
      prove next.covered == @covered_after(path, choice, turn)
        and score == @score_after(path, choice, turn)
      if @lowest_score(next, later) >= to_beat { continue }

      edit known = cheapest.get_or_insert(next.covered, next)
      if score < known.score { known = next }
    }
  }

  cheapest.values()
}

// No way to finish the path scores less than this.
fn Survey.lowest_score(self, path: Path, later: Outlook) -> Int {
  missing = (later.reachable & ~path.covered).count_ones()
  path.score + later.least_cost + @line_penalty * max(missing - later.most_lines, 0)
}

// Ranks paths by how they'd do if the players from this turn on stayed as they started.
fn Survey.most_likely(self, take paths: List<Path>, turn: Size, count: Int) -> List<Path> {
  claim every path in result { (old paths).has(path) }

  later = @outlooks[turn]
  paths.sort_by_int(path => {
    path.score
      + @line_penalty * (later.reachable & ~(path.covered | later.start_lines)).count_ones()
  })

  copy paths[..count]  // `truncate` would hold on to the memory.
}

// Follows one of the last turn's paths back to the first turn.
fn Survey.picks_along(
  self,
  winner: Path,
  turns: [List<Path>],
  players: ProofOnly<List<Choices>>,
) -> List<Size> {
  proved require @fits(players) and turns.size == @order.size + 1
  proved require turns[0] == [Path {}] and turns[@order.size].has(winner)
  proved require every turn in 0..@order.size {
    @are_steps(players[@order[turn]], turn, turns[turn], turns[turn + 1])
  }

  claim are_picks(players, result) and @score(players, result) == winner.score

  var picks = List.filled(@order.size, Size(0)), path = winner
  for turn in reverse 0..@order.size {
    invariant are_picks(players, picks) and turns[turn].has(path)
    invariant @final_score(players, picks, turn, path) == winner.score

    spec (earlier_picks, next) = (picks, path)
    picks[@order[turn]] = path.pick
    path = turns[turn][path.previous]
    proof later_turns_agree(players, @order, earlier_picks, picks, turn + 1)
    proof step_keeps_final_score(self, players, picks, turn, path, next)
  }

  picks
}

// Orders the players so that few lines are in play at once. Everyone who can carry the first of
// `line_order` comes first, and so on.
fn turn_order(reaches: [LineSet]) -> List<Size> {
  claim is_order(result, reaches.size)

  lines = line_order(reaches)
  ranks = reaches.map(reach => lines.find_where(line => (reach & line) != 0) else lines.size)
  var order: List<Size> = List.filled_by(reaches.size, player => player)
  spec in_order = order
  order.sort_by_int(player => ranks[player])
  proof shuffled_is_order(order, in_order)
  order
}

// Repeatedly chooses the line whose players bring in the fewest new ones.
fn line_order(reaches: [LineSet]) -> List<LineSet> {
  var lines = List<(LineSet, LineSet)>()  // each line, and all that its players can carry
  for number in lines_in(union(reaches)) {
    line = line_sets.only(number)
    lines.push((line, union(reaches.filter(reach => (reach & line) != 0))))
  }

  var order = List<LineSet>(), in_play: LineSet = 0
  while lines.find_min_by(((_, neighbors)) => (neighbors & ~in_play).count_ones()) is some(at) {
    (line, neighbors) = lines.remove(at)
    order.push(line)
    in_play |= neighbors
  }

  order
}

fn highest(choices: Choices, measure: fn(Choice) -> Int) -> Int {
  claim every choice in choices { measure(choice) <= result }

  var most = measure(choices[0])
  for choice in choices { most = max(most, measure(choice)) }

  most
}
