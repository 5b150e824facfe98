// Moves newcomers one at a time, each to where they're most use.
part of seating

// How many players are on each part, and how many who are here play each line.
type Tally { on_part: List<Int>, on_line: [Int; 64] = [0; 64] }

fn Tally.add(edit self, part: Size, lines: LineSet, amount: Int) {
  claim every bit in 0..64 {
    @on_line[bit] == (old @on_line)[bit] + if has_bit(lines, bit) { amount } else { 0 }
  }

  @on_part[part] += amount
  for line in lines_in(lines) {
    invariant every bit in 0..64 {
      is_done = has_bit(lines, bit) and not has_bit(_rest.left, bit)
      (has_bit(lines, bit) or not has_bit(_rest.left, bit))
        and @on_line[bit] == (old @on_line)[bit] + if is_done { amount } else { 0 }
    }

    @on_line[line] += amount
  }
}

fn Tally.unplayed_lines(self) -> LineSet {
  claim every bit in 0..64 { has_bit(result, bit) == (@on_line[bit] == 0) }

  var lines: LineSet = 0
  for bit, players in @on_line {
    if players == 0 { lines |= line_sets.only(bit) }
  }

  lines
}

// Every move improves the whole seating by the same measure, so this ends.
fn nudge(
  start: [Size],
  players: [Player],
  sheets: [Sheet],
  choices: ProofOnly<List<Choices>>,
) -> List<Size> {
  proved require are_choices(players, sheets, choices) and are_apart(sheets)
  proved require search.are_picks(choices, start)
  claim is_placed_from(players, choices, start, result)

  var picks = copy start, tally = Tally { on_part: List.filled(sheets.size, 0) }
  for at, player in players {
    invariant every bit in 0..64 {
      tally.on_line[bit]
        == range_list(0, at).count(each => sounds(players, sheets, picks, each, bit))
    }

    part = player.playable[picks[at]]
    tally.add(part, player.lines_on(sheets[part]), 1)
  }

  var has_moved = true
  while has_moved {
    invariant is_placed_from(players, choices, start, picks)
      and tally.counts(players, sheets, picks)

    has_moved = false
    for at, player in players {
      if not player.is_newcomer() { continue }

      spec earlier = picks
      from = player.playable[picks[at]]
      tally.add(from, player.lines_on(sheets[from]), -1)
      proof split_tally(players, sheets, earlier, earlier, at)
      prove every bit in 0..64 {
        tally.on_line[bit] == others_on(players, sheets, earlier, at, bit)
      }

      needed = if player.is_absent { 0 } else { tally.unplayed_lines() }
      picks[at] = player.most_useful_pick(picks[at], needed, sheets, tally)
      to = player.playable[picks[at]]
      tally.add(to, player.lines_on(sheets[to]), 1)
      proof split_tally(players, sheets, earlier, picks, at)
      proof move_loses_no_lines(players, sheets, choices, earlier, picks, at, needed)
      if to != from { has_moved = true }
    }
  }

  picks
}

// `others` leaves this player out, and `needed` is what they could add. A tie goes to `current`.
fn Player.most_useful_pick(
  self,
  current: Size,
  needed: LineSet,
  sheets: [Sheet],
  others: Tally,
) -> Size {
  claim result < @playable.size
  claim (sheet_at(sheets, @playable[result]).essential & needed).count_ones()
    >= (sheet_at(sheets, @playable[current]).essential & needed).count_ones()

  var best = current, best_use = @usefulness(@playable[current], needed, sheets, others)
  for pick, part in @playable {
    invariant best_use.0 == (sheet_at(sheets, @playable[best]).essential & needed).count_ones()

    use = @usefulness(part, needed, sheets, others)
    if use > best_use {
      best = pick
      best_use = use
    }
  }

  best
}

// Ranks a part by the essential lines that the player would add, and then by `Costs`. Here pairs
// count on an alternate too, so the emptier of two wins, and the harder part settles a tie.
fn Player.usefulness(
  self,
  part: Size,
  needed: LineSet,
  sheets: [Sheet],
  others: Tally,
) -> (Int, Int, Int) {
  sheet = sheets[part]
  saving = full_costs.unplayed_line * (sheet.other & needed).count_ones()
  cost = full_costs.of_players(sheet, 1)
    + full_costs.pair * others.on_part[part]
    + full_costs.of_change(self, part)
  ((sheet.essential & needed).count_ones(), saving - cost, sheet.difficulty)
}
