// Why the search's answer is the best. The argument has three parts:
// 1. A step leaves a path's final score as it was, so a path that reaches the end has the score of
//    its picks, and `lowest_score` is never above that.
// 2. So a pass that drops nothing matches every rival that could beat the best answer so far.
// 3. A lower score means more lines, or as many at a lower cost.
part of search

// Each player has exactly one turn.
spec fn is_order(order: [Size], count: Int) -> Bool {
  order.size == count
    and is_permutation(order.map(player => Int(player)), range_list(0, count))
    and (every turn in 0..count { order[turn] < count })
    and (every player in 0..count {
      any turn in 0..count { order[turn] == player }
    })
    and every later in 0..count {
      every turn in 0..later { order[turn] != order[later] }
    }
}

proof fn shuffled_is_order(order: [Size], in_order: [Size]) {
  require is_permutation(order, in_order)
  require every at, player in in_order { player == at }
  claim is_order(order, in_order.size)

  prove in_order.map(player => Int(player)) == range_list(0, in_order.size)
}

// `now` is true to what a player can choose, given the outlook of those who come after them.
spec fn allows(now: Outlook, choices: [Choice], later: Outlook) -> Bool {
  (later.reachable & ~now.reachable) == 0 and every choice in choices {
    (choice.lines & ~now.reachable) == 0
      and later.most_lines + choice.lines.count_ones() <= now.most_lines
      and later.least_cost + choice.cost >= now.least_cost
  }
}

spec fn Survey.fits(self, players: [Choices]) -> Bool {
  is_order(@order, players.size)
    and @outlooks.size == players.size + 1
    and @outlooks[players.size] == Outlook {}
    and (every turn in 0..players.size {
      allows(@outlooks[turn], players[@order[turn]], @outlooks[turn + 1])
    })
    and @line_penalty > 0
    and every picks: List<Size> { total_cost(players, picks) < @line_penalty }
}

spec fn lines_from(players: [Choices], order: [Size], picks: [Size], turn: Int) -> LineSet {
  decreases order.size - turn

  if not 0 <= turn < order.size { return 0 }
  lines_from(players, order, picks, turn + 1) | picked(players, picks, order[turn]).lines
}

spec fn cost_from(players: [Choices], order: [Size], picks: [Size], turn: Int) -> Int {
  decreases order.size - turn

  if not 0 <= turn < order.size { return 0 }
  cost_from(players, order, picks, turn + 1) + picked(players, picks, order[turn]).cost
}

spec fn Survey.outlook(self, turn: Int) -> Outlook {
  if 0 <= turn < @outlooks.size { @outlooks[turn] } else { Outlook {} }
}

// What a path scores in the end, if the players from this turn on take these picks.
spec fn Survey.final_score(self, players: [Choices], picks: [Size], turn: Int, path: Path) -> Int {
  lost = @outlook(turn).reachable & ~(path.covered | lines_from(players, @order, picks, turn))
  path.score + cost_from(players, @order, picks, turn) + @line_penalty * lost.count_ones()
}

spec fn Survey.score(self, players: [Choices], picks: [Size]) -> Int {
  @final_score(players, picks, 0, Path {})
}

spec fn Search.is_scored(self, survey: Survey, players: [Choices]) -> Bool {
  are_picks(players, @best) and @best_score == survey.score(players, @best)
}

spec fn Survey.covered_after(self, path: Path, choice: Choice, turn: Int) -> LineSet {
  (path.covered | choice.lines) & @outlook(turn + 1).reachable
}

spec fn Survey.score_after(self, path: Path, choice: Choice, turn: Int) -> Int {
  last_chance = @outlook(turn).reachable & ~@outlook(turn + 1).reachable
  path.score
    + choice.cost
    + @line_penalty * (last_chance & ~(path.covered | choice.lines)).count_ones()
}

spec fn Survey.is_step(self, choices: [Choice], turn: Int, paths: [Path], next: Path) -> Bool {
  next.previous < paths.size
    and next.pick < choices.size
    and next.covered == @covered_after(paths[next.previous], choices[next.pick], turn)
    and next.score == @score_after(paths[next.previous], choices[next.pick], turn)
}

spec fn Survey.are_steps(self, choices: [Choice], turn: Int, paths: [Path], nexts: [Path]) -> Bool {
  every next in nexts { @is_step(choices, turn, paths, next) }
}

spec fn Survey.is_hopeless(self, path: Path, choice: Choice, turn: Int, to_beat: Int) -> Bool {
  later = @outlook(turn + 1)
  missing = (later.reachable & ~@covered_after(path, choice, turn)).count_ones()
  @score_after(path, choice, turn)
      + later.least_cost
      + @line_penalty * max(missing - later.most_lines, 0)
    >= to_beat
}

spec fn Survey.is_dealt_with(
  self,
  path: Path,
  choice: Choice,
  turn: Int,
  cheapest: Map<LineSet, Path>,
  to_beat: Int,
) -> Bool {
  @is_hopeless(path, choice, turn, to_beat)
    or (cheapest.get(@covered_after(path, choice, turn)) is some(kept)
      and kept.score <= @score_after(path, choice, turn))
}

// Each step that isn't hopeless is among `nexts`, or else one that's as good is.
spec fn Survey.misses_nothing(
  self,
  choices: [Choice],
  turn: Int,
  paths: [Path],
  nexts: [Path],
  to_beat: Int,
) -> Bool {
  every path in paths {
    every choice in choices {
      @is_hopeless(path, choice, turn, to_beat) or any next in nexts {
        next.covered == @covered_after(path, choice, turn)
          and next.score <= @score_after(path, choice, turn)
      }
    }
  }
}

// The rival can't beat the best answer, or one of these paths can be finished to do as well.
spec fn Survey.is_matched(
  self,
  players: [Choices],
  rival: [Size],
  turn: Int,
  paths: [Path],
  to_beat: Int,
) -> Bool {
  @score(players, rival) >= to_beat or any path in paths {
    @final_score(players, rival, turn, path) <= @score(players, rival)
  }
}

proof fn later_turns_agree(players: [Choices], order: [Size], a: [Size], b: [Size], turn: Int) {
  require 0 <= turn
  require every later in turn..order.size {
    picked(players, a, order[later]) == picked(players, b, order[later])
  }

  decreases order.size - turn
  claim lines_from(players, order, a, turn) == lines_from(players, order, b, turn)
  claim cost_from(players, order, a, turn) == cost_from(players, order, b, turn)

  if turn < order.size { later_turns_agree(players, order, a, b, turn + 1) }
}

proof fn union_is_within(a: LineSet, b: LineSet, later: LineSet, now: LineSet) {
  require (a & ~later) == 0, (later & ~now) == 0, (b & ~now) == 0
  claim ((a | b) & ~now) == 0
  claim (a | b).count_ones() <= a.count_ones() + b.count_ones()
}

proof fn outlook_is_true(survey: Survey, players: [Choices], picks: [Size], turn: Int) {
  require survey.fits(players), are_picks(players, picks), 0 <= turn <= players.size
  decreases players.size - turn
  claim (lines_from(players, survey.order, picks, turn) & ~survey.outlook(turn).reachable) == 0
  claim lines_from(players, survey.order, picks, turn).count_ones()
    <= survey.outlook(turn).most_lines
  claim cost_from(players, survey.order, picks, turn) >= survey.outlook(turn).least_cost

  if turn < players.size {
    outlook_is_true(survey, players, picks, turn + 1)
    union_is_within(
      lines_from(players, survey.order, picks, turn + 1),
      picked(players, picks, survey.order[turn]).lines,
      survey.outlook(turn + 1).reachable,
      survey.outlook(turn).reachable,
    )
  }
}

// The lines that are lost from one turn on are those that it loses, and those that are lost later.
proof fn losses_add_up(
  now: LineSet,
  later: LineSet,
  covered: LineSet,
  chosen: LineSet,
  rest: LineSet,
  penalty: Int,
) {
  require (later & ~now) == 0, (rest & ~later) == 0
  claim penalty * (now & ~(covered | (rest | chosen))).count_ones()
    == penalty * (now & ~later & ~(covered | chosen)).count_ones()
      + penalty * (later & ~(((covered | chosen) & later) | rest)).count_ones()

  prove (now & ~(covered | (rest | chosen))).count_ones()
    == (now & ~later & ~(covered | chosen)).count_ones()
      + (later & ~(((covered | chosen) & later) | rest)).count_ones()
}

proof fn step_keeps_final_score(
  survey: Survey,
  players: [Choices],
  picks: [Size],
  turn: Int,
  path: Path,
  next: Path,
) {
  require survey.fits(players), are_picks(players, picks), 0 <= turn < players.size

  spec choice = picked(players, picks, survey.order[turn])

  require next.covered == survey.covered_after(path, choice, turn)

  claim survey.final_score(players, picks, turn + 1, next) - next.score
    == survey.final_score(players, picks, turn, path) - survey.score_after(path, choice, turn)

  outlook_is_true(survey, players, picks, turn + 1)
  losses_add_up(
    survey.outlook(turn).reachable,
    survey.outlook(turn + 1).reachable,
    path.covered,
    choice.lines,
    lines_from(players, survey.order, picks, turn + 1),
    survey.line_penalty,
  )
}

proof fn missing_lines_are_lost(
  later: LineSet,
  covered: LineSet,
  rest: LineSet,
  most: Int,
  penalty: Int,
) {
  require rest.count_ones() <= most, penalty > 0
  claim penalty * max((later & ~covered).count_ones() - most, 0)
    <= penalty * (later & ~(covered | rest)).count_ones()
}

proof fn hopeless_is_true(
  survey: Survey,
  players: [Choices],
  picks: [Size],
  turn: Int,
  path: Path,
  to_beat: Int,
) {
  require survey.fits(players), are_picks(players, picks), 0 <= turn < players.size

  spec choice = picked(players, picks, survey.order[turn])

  require survey.is_hopeless(path, choice, turn, to_beat)

  claim survey.final_score(players, picks, turn, path) >= to_beat

  covered = survey.covered_after(path, choice, turn)
  later = survey.outlook(turn + 1)
  outlook_is_true(survey, players, picks, turn + 1)
  step_keeps_final_score(survey, players, picks, turn, path, Path { covered })
  missing_lines_are_lost(
    later.reachable,
    covered,
    lines_from(players, survey.order, picks, turn + 1),
    later.most_lines,
    survey.line_penalty,
  )
}

proof fn rival_is_matched(
  survey: Survey,
  players: [Choices],
  rival: [Size],
  turns: [List<Path>],
  to_beat: Int,
  turn: Int,
) {
  require survey.fits(players), are_picks(players, rival), 0 <= turn <= players.size
  require turns.size == players.size + 1, turns[0] == [Path {}]
  require every done in 0..players.size {
    survey.misses_nothing(players[survey.order[done]], done, turns[done], turns[done + 1], to_beat)
  }

  decreases turn
  claim survey.is_matched(players, rival, turn, turns[turn], to_beat)

  if turn == 0 { return }

  last = turn - 1
  rival_is_matched(survey, players, rival, turns, to_beat, last)
  choice = picked(players, rival, survey.order[last])
  path = turns[last].first_where(
    path => survey.final_score(players, rival, last, path) <= survey.score(players, rival)
  ) else return
  if survey.is_hopeless(path, choice, last, to_beat) {
    hopeless_is_true(survey, players, rival, last, path, to_beat)
  } else if turns[turn].first_where(
    next => next.covered == survey.covered_after(path, choice, last)
      and next.score <= survey.score_after(path, choice, last)
  ) is some(next) {
    step_keeps_final_score(survey, players, rival, last, path, next)
  }
}

proof fn turns_add_up(players: [Choices], order: [Size], picks: [Size], turn: Int) {
  require 0 <= turn <= order.size
  decreases order.size - turn
  claim cost_from(players, order, picks, turn)
    == order[turn..].sum(player => picked(players, picks, player).cost)
  claim every line in 0..64 {
    has_bit(lines_from(players, order, picks, turn), line)
      == any later in turn..order.size { has_bit(picked(players, picks, order[later]).lines, line) }
  }

  if turn < order.size { turns_add_up(players, order, picks, turn + 1) }
}

pub proof fn ones_are_counted(set: LineSet) {
  claim set.count_ones() == range_list(0, 64).count(line => has_bit(set, line))
}

proof fn rest_is_lost(all: LineSet, some_lines: LineSet) {
  require (some_lines & ~all) == 0
  claim (all & ~(0 | some_lines)).count_ones() == all.count_ones() - some_lines.count_ones()
}

proof fn score_is_cost_and_lines(survey: Survey, players: [Choices], picks: [Size]) {
  require survey.fits(players), are_picks(players, picks)
  claim survey.score(players, picks)
    == total_cost(players, picks) + survey.line_penalty * (
      survey.outlook(0).reachable.count_ones() - line_count(players, picks)
    )

  lines = lines_from(players, survey.order, picks, 0)
  turns_add_up(players, survey.order, picks, 0)
  permutation_sum(
    survey.order.map(player => Int(player)),
    range_list(0, players.size),
    player => picked(players, picks, player).cost,
  )
  prove cost_from(players, survey.order, picks, 0) == total_cost(players, picks)
  prove every line in 0..64 { has_bit(lines, line) == is_carried(players, picks, line) }
  ones_are_counted(lines)
  prove lines.count_ones() == line_count(players, picks)
  outlook_is_true(survey, players, picks, 0)
  rest_is_lost(survey.outlook(0).reachable, lines)
}

proof fn lower_score_is_no_worse(
  survey: Survey,
  players: [Choices],
  picks: List<Size>,
  rival: List<Size>,
) {
  require survey.fits(players), are_picks(players, picks), are_picks(players, rival)
  require survey.score(players, picks) <= survey.score(players, rival)
  claim is_no_worse(players, picks, rival)

  score_is_cost_and_lines(survey, players, picks)
  score_is_cost_and_lines(survey, players, rival)
}
