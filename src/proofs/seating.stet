// Why the search's best picks are the best seating. The search sees positions, bits and costs, and
// the claims on `assign` are about students, parts and lines, so most of this ties one to the
// other.
part of seating

// Players

spec fn has_a_part(piece: Piece, student: Student) -> Bool {
  any position in 0..piece.parts.size { can_play(student, piece.parts.value_at(position)) }
}

// Those among the roster's first students who can play some part.
spec fn names_of_players(piece: Piece, roster: Roster, count: Int) -> [Name] {
  if not 0 <= count <= roster.size { return [] }
  roster.entry_list()[..count]
    .filter(entry => has_a_part(piece, entry.value))
    .map(entry => entry.key)
}

spec fn is_player(
  piece: Piece,
  roster: Roster,
  familiar: Map<Name, Name>,
  pins: Map<Name, Name>,
  player: Player,
) -> Bool {
  roster.get(player.name) is some(student)
    and player.is_absent == student.is_absent
    and not player.playable.is_empty()
    and (every part in player.playable {
      part < piece.parts.size and can_play(student, piece.parts.value_at(part))
    })
    and (if is_pinned(piece, roster, pins, player.name) {
      player.playable.size == 1 and position_in(piece, pins, player.name) == player.playable[0]
    } else {
      every part in 0..piece.parts.size {
        if can_play(student, piece.parts.value_at(part)) { player.playable.has(part) }
      }
    })
    and player.familiar
      == if familiar.get(player.name) is some(part)
          and is_suitable(piece, roster, player.name, part) {
            piece.parts.position(part)
          } else {
            none
          }
}

spec fn have_different_names(players: [Player]) -> Bool {
  every later in 0..players.size {
    every at in 0..later { players[at].name != players[later].name }
  }
}

spec fn are_players(
  piece: Piece,
  roster: Roster,
  familiar: Map<Name, Name>,
  pins: Map<Name, Name>,
  players: [Player],
) -> Bool {
  (every player in players { is_player(piece, roster, familiar, pins, player) })
    and players.map(player => player.name) == names_of_players(piece, roster, roster.size)
    and have_different_names(players)
    and every name, student in roster {
      if has_a_part(piece, student) {
        any player in players { player.name == name }
      }
    }
}

// The position of the part that a player has picked.
spec fn seat(players: [Player], picks: [Size], at: Int) -> Int {
  if 0 <= at < min(players.size, picks.size) and picks[at] < players[at].playable.size {
    players[at].playable[picks[at]]
  } else {
    -1
  }
}

spec fn is_seated(
  piece: Piece,
  players: [Player],
  picks: [Size],
  parts: Map<Name, Name>,
  at: Int,
) -> Bool {
  0 <= seat(players, picks, at) < piece.parts.size
    and parts.get(players[at].name) == piece.parts.key_at(seat(players, picks, at))
}

spec fn are_parts_for(
  piece: Piece,
  players: [Player],
  picks: [Size],
  parts: Map<Name, Name>,
) -> Bool {
  (every at in 0..players.size { is_seated(piece, players, picks, parts, at) })
    and every name, _ in parts {
      any at in 0..players.size { players[at].name == name }
    }
}

// Sheets and choices

spec fn are_bits(essential: [Name], bits: Map<Name, Size>) -> Bool {
  (every name, bit in bits {
    bit < 64 and (bit >= essential.size or essential[bit] == name)
  }) and every bit in 0..essential.size { bits.get(essential[bit]) == bit }
}

spec fn is_sheet(essential: [Name], part: Part, sheet: Sheet) -> Bool {
  every bit in 0..64 {
    has_bit(sheet.essential, bit) == (bit < essential.size and part.lines.has(essential[bit]))
      and (not has_bit(sheet.other, bit) or bit >= essential.size)
  }
}

// No line is essential on one sheet and not on another.
spec fn are_apart(sheets: [Sheet]) -> Bool {
  every one in sheets {
    every other in sheets {
      every bit in 0..64 {
        not (has_bit(one.essential, bit) and has_bit(other.other, bit))
      }
    }
  }
}

spec fn are_sheets(piece: Piece, sheets: [Sheet]) -> Bool {
  sheets.size == piece.parts.size
    and (every at in 0..sheets.size {
      is_sheet(piece.essential_lines, piece.parts.value_at(at), sheets[at])
    })
    and are_apart(sheets)
}

spec fn sheet_at(sheets: [Sheet], part: Int) -> Sheet {
  if 0 <= part < sheets.size {
    sheets[part]
  } else {
    Sheet { essential: 0, other: 0, is_alternate: false, difficulty: 0 }
  }
}

spec fn leaves_familiar(player: Player, part: Int) -> Bool {
  player.familiar is some(known) and known != part
}

spec fn cost(player: Player, part: Size, player_count: Int) -> Int {
  Int(player.last != part) + if leaves_familiar(player, part) { player_count + 1 } else { 0 }
}

spec fn is_choice(
  player: Player,
  sheets: [Sheet],
  player_count: Int,
  part: Size,
  choice: Choice,
) -> Bool {
  part < sheets.size
    and choice.lines == (if player.is_absent { 0 } else { sheets[part].essential })
    and choice.cost == cost(player, part, player_count)
}

spec fn are_choices_of(
  player: Player,
  sheets: [Sheet],
  player_count: Int,
  choices: [Choice],
) -> Bool {
  choices.size == player.playable.size and every pick in 0..choices.size {
    is_choice(player, sheets, player_count, player.playable[pick], choices[pick])
  }
}

spec fn are_choices(players: [Player], sheets: [Sheet], choices: [Choices]) -> Bool {
  choices.size == players.size and every at in 0..players.size {
    are_choices_of(players[at], sheets, players.size, choices[at])
  }
}

// Placing newcomers

spec fn is_placed_from(
  players: [Player],
  choices: [Choices],
  start: [Size],
  picks: [Size],
) -> Bool {
  search.are_picks(choices, picks)
    and start.size == picks.size
    and players.size == picks.size
    and search.line_count(choices, picks) >= search.line_count(choices, start)
    and every at in 0..players.size { players[at].familiar is none or picks[at] == start[at] }
}

spec fn sounds(players: [Player], sheets: [Sheet], picks: [Size], at: Int, bit: Int) -> Bool {
  sheet = sheet_at(sheets, seat(players, picks, at))
  0 <= at < players.size
    and not players[at].is_absent
    and has_bit(sheet.essential | sheet.other, bit)
}

spec fn all_on(players: [Player], sheets: [Sheet], picks: [Size], bit: Int) -> Int {
  range_list(0, players.size).count(each => sounds(players, sheets, picks, each, bit))
}

spec fn others_on(players: [Player], sheets: [Sheet], picks: [Size], at: Int, bit: Int) -> Int {
  range_list(0, players.size)
    .count(each => each != at and sounds(players, sheets, picks, each, bit))
}

spec fn Tally.counts(self, players: [Player], sheets: [Sheet], picks: [Size]) -> Bool {
  every bit in 0..64 { @on_line[bit] == all_on(players, sheets, picks, bit) }
}

spec fn differ_only_at(earlier: [Size], picks: [Size], at: Int) -> Bool {
  picks.size == earlier.size
    and every other in 0..picks.size { other == at or picks[other] == earlier[other] }
}

proof fn split_tally(players: [Player], sheets: [Sheet], earlier: [Size], picks: [Size], at: Int) {
  require 0 <= at < players.size, differ_only_at(earlier, picks, at)
  claim every bit in 0..64 {
    all_on(players, sheets, picks, bit)
      == others_on(players, sheets, earlier, at, bit) + Int(sounds(players, sheets, picks, at, bit))
  } by {
    count_differs_at(
      range_list(0, players.size),
      at,
      each => sounds(players, sheets, picks, each, bit),
      each => each != at and sounds(players, sheets, earlier, each, bit),
    )
  }
}

spec fn is_carried_by_another(choices: [Choices], picks: [Size], at: Int, bit: Int) -> Bool {
  any other in 0..choices.size {
    other != at and has_bit(search.picked(choices, picks, other).lines, bit)
  }
}

// The lines that are carried are the other players', and those that this one adds.
proof fn split_lines(
  players: [Player],
  sheets: [Sheet],
  choices: [Choices],
  earlier: [Size],
  picks: [Size],
  at: Int,
  needed: LineSet,
) {
  require are_choices(players, sheets, choices), are_apart(sheets), 0 <= at < players.size
  require search.are_picks(choices, earlier),
    search.are_picks(choices, picks),
    differ_only_at(earlier, picks, at)
  require every bit in 0..64 {
    has_bit(needed, bit)
      == (not players[at].is_absent and others_on(players, sheets, earlier, at, bit) == 0)
  }

  claim search.line_count(choices, picks)
    == range_list(0, 64).count(bit => is_carried_by_another(choices, earlier, at, bit))
      + (sheet_at(sheets, seat(players, picks, at)).essential & needed).count_ones()

  added = sheet_at(sheets, seat(players, picks, at)).essential & needed
  picked_lines(players, sheets, choices, earlier)
  picked_lines(players, sheets, choices, picks)
  prove every other in 0..choices.size {
    other == at or search.picked(choices, picks, other) == search.picked(choices, earlier, other)
  }

  prove every bit in 0..64 {
    Int(search.is_carried(choices, picks, bit))
      == Int(is_carried_by_another(choices, earlier, at, bit)) + Int(has_bit(added, bit))
  } by {
    prove search.is_carried(choices, picks, bit)
      == (is_carried_by_another(choices, earlier, at, bit)
        or has_bit(search.picked(choices, picks, at).lines, bit))
    if has_bit(sheet_at(sheets, seat(players, picks, at)).essential, bit) {
      prove every other in 0..players.size {
        sounds(players, sheets, earlier, other, bit)
          == has_bit(search.picked(choices, earlier, other).lines, bit)
      }

      prove (others_on(players, sheets, earlier, at, bit) > 0)
        == is_carried_by_another(choices, earlier, at, bit)
    }
  }

  search.ones_are_counted(added)
}

proof fn picked_lines(players: [Player], sheets: [Sheet], choices: [Choices], picks: [Size]) {
  require are_choices(players, sheets, choices), search.are_picks(choices, picks)
  claim every at in 0..players.size {
    0 <= seat(players, picks, at) < sheets.size
      and search.picked(choices, picks, at).lines
        == if players[at].is_absent { 0 } else { sheets[seat(players, picks, at)].essential }
  }
}

proof fn move_loses_no_lines(
  players: [Player],
  sheets: [Sheet],
  choices: [Choices],
  earlier: [Size],
  picks: [Size],
  at: Int,
  needed: LineSet,
) {
  require are_choices(players, sheets, choices), are_apart(sheets), 0 <= at < players.size
  require search.are_picks(choices, earlier),
    search.are_picks(choices, picks),
    differ_only_at(earlier, picks, at)
  require every bit in 0..64 {
    has_bit(needed, bit)
      == (not players[at].is_absent and others_on(players, sheets, earlier, at, bit) == 0)
  }

  require (sheet_at(sheets, seat(players, picks, at)).essential & needed).count_ones()
    >= (sheet_at(sheets, seat(players, earlier, at)).essential & needed).count_ones()
  claim search.line_count(choices, picks) >= search.line_count(choices, earlier)

  split_lines(players, sheets, choices, earlier, earlier, at, needed)
  split_lines(players, sheets, choices, earlier, picks, at, needed)
}

// From picks to a seating

// A piece and a roster, and what the search is told about them.
spec data Setup {
  piece: Piece,
  roster: Roster,
  familiar: Map<Name, Name>,
  pins: Map<Name, Name>,
  players: List<Player>,
  sheets: List<Sheet>,
  choices: List<Choices>,
}

spec fn Setup.is_true(self) -> Bool {
  are_players(@piece, @roster, @familiar, @pins, @players)
    and are_sheets(@piece, @sheets)
    and are_choices(@players, @sheets, @choices)
}

spec fn Setup.allows(self, parts: Map<Name, Name>) -> Bool {
  keeps_pins(@piece, @roster, @pins, parts)
}

// Each player picks the part that `parts` gives them, if they can play it.
spec fn Setup.follows(self, picks: [Size], parts: Map<Name, Name>) -> Bool {
  search.are_picks(@choices, picks) and every at, player in @players {
    if position_in(@piece, parts, player.name) is some(part) and player.playable.has(part) {
      seat(@players, picks, at) == part
    }
  }
}

spec fn is_player_moved(players: [Player], picks: [Size], at: Int) -> Bool {
  0 <= at < players.size and leaves_familiar(players[at], seat(players, picks, at))
}

spec fn moved_players(players: [Player], picks: [Size]) -> Int {
  range_list(0, players.size).count(at => is_player_moved(players, picks, at))
}

spec fn is_player_changed(players: [Player], picks: [Size], at: Int) -> Bool {
  0 <= at < players.size
    and not (players[at].last is some(part) and part == seat(players, picks, at))
}

spec fn changed_players(players: [Player], picks: [Size]) -> Int {
  range_list(0, players.size).count(at => is_player_changed(players, picks, at))
}

proof fn seats_are_suitable(setup: Setup, picks: [Size], parts: Map<Name, Name>) {
  require setup.is_true(), are_parts_for(setup.piece, setup.players, picks, parts)
  claim every name, part in parts { is_suitable(setup.piece, setup.roster, name, part) }
  claim every name, _ in setup.roster {
    every part, _ in setup.piece.parts {
      if is_suitable(setup.piece, setup.roster, name, part) { parts.has(name) }
    }
  }
}

proof fn pins_are_kept(setup: Setup, picks: [Size], parts: Map<Name, Name>) {
  require setup.is_true(), are_parts_for(setup.piece, setup.players, picks, parts)
  claim every name, part in setup.pins {
    if is_suitable(setup.piece, setup.roster, name, part) { parts.get(name) == part }
  }
}

// A suitable part is one of some player's playable parts, unless they're pinned to another.
proof fn player_of(setup: Setup, name: Name, part: Name) {
  require setup.is_true(), is_suitable(setup.piece, setup.roster, name, part)
  require if is_pinned(setup.piece, setup.roster, setup.pins, name) { setup.pins.get(name) == part }
  claim setup.piece.parts.position(part) is some(position) and any player in setup.players {
    player.name == name
      and player.playable.has(position)
      and player.is_absent == setup.roster[name].is_absent
  }
}

proof fn covered_line_is_carried(setup: Setup, picks: [Size], parts: Map<Name, Name>, bit: Int) {
  require setup.is_true(),
    setup.allows(parts),
    setup.follows(picks, parts),
    0 <= bit < setup.piece.essential_lines.size
  require is_covered(setup.piece, setup.roster, parts, setup.piece.essential_lines[bit])
  claim search.is_carried(setup.choices, picks, bit)

  Setup { piece, roster, players, sheets, choices, .. } = setup
  line = piece.essential_lines[bit]
  entry = parts.entry_list().first_where(
    entry => is_suitable(piece, roster, entry.key, entry.value)
      and not roster[entry.key].is_absent
      and piece.parts[entry.value].lines.has(line)
  ) else return
  player_of(setup, entry.key, entry.value)
  position = piece.parts.position(entry.value) else return
  picked_lines(players, sheets, choices, picks)
  prove is_sheet(piece.essential_lines, piece.parts.value_at(position), sheets[position])
}

proof fn carried_line_is_covered(setup: Setup, picks: [Size], parts: Map<Name, Name>, bit: Int) {
  require setup.is_true(),
    search.are_picks(setup.choices, picks),
    are_parts_for(setup.piece, setup.players, picks, parts)
  require 0 <= bit < 64, search.is_carried(setup.choices, picks, bit)
  claim bit < setup.piece.essential_lines.size
    and is_covered(setup.piece, setup.roster, parts, setup.piece.essential_lines[bit])

  Setup { piece, roster, familiar, pins, players, sheets, choices } = setup
  at = range_list(0, players.size)
      .first_where(at => has_bit(search.picked(choices, picks, at).lines, bit))
    else return
  picked_lines(players, sheets, choices, picks)
  position = seat(players, picks, at)
  prove is_seated(piece, players, picks, parts, at)
    and is_player(piece, roster, familiar, pins, players[at])
  prove not players[at].is_absent
    and is_sheet(piece.essential_lines, piece.parts.value_at(position), sheets[position])
}

proof fn lines_are_bits(lines: [Name], test: fn(Name) -> Bool) {
  require lines.size <= 64
  claim lines.count(test)
    == range_list(0, 64).count(bit => 0 <= bit < lines.size and test(lines[bit]))

  prove range_list(0, 64) == range_list(0, lines.size) + range_list(lines.size, 64)
}

// A test that only players pass can be counted over them, in place of the roster.
proof fn count_players(setup: Setup, test: fn(Name) -> Bool) {
  require setup.is_true()
  require every entry in setup.roster.entry_list() {
    if test(entry.key) { has_a_part(setup.piece, entry.value) }
  }

  claim setup.roster.entry_list().count(entry => test(entry.key))
    == range_list(0, setup.players.size)
      .count(at => 0 <= at < setup.players.size and test(setup.players[at].name))

  Setup { piece, roster, players, .. } = setup
  prove roster.entry_list().count(entry => test(entry.key))
    == names_of_players(piece, roster, roster.size).count(test)
  prove every done in 0..players.size + 1 {
    players.map(player => player.name)[..done].count(test)
      == range_list(0, done).count(at => 0 <= at < players.size and test(players[at].name))
  }
}

proof fn moved_are_players(setup: Setup, parts: Map<Name, Name>) {
  require setup.is_true()
  claim moved_count(setup.piece, setup.roster, setup.familiar, parts)
    == range_list(0, setup.players.size).count(
      at => 0 <= at < setup.players.size
        and is_moved(setup.piece, setup.roster, setup.familiar, parts, setup.players[at].name)
    )

  count_players(setup, name => is_moved(setup.piece, setup.roster, setup.familiar, parts, name))
}

proof fn picks_match_rival(setup: Setup, picks: [Size], rival: Map<Name, Name>) {
  require setup.is_true(), setup.allows(rival), setup.follows(picks, rival)
  claim search.line_count(setup.choices, picks) >= covered_count(setup.piece, setup.roster, rival)
  claim moved_players(setup.players, picks)
    <= moved_count(setup.piece, setup.roster, setup.familiar, rival)

  Setup { piece, roster, familiar, players, choices, .. } = setup
  lines_are_bits(piece.essential_lines, line => is_covered(piece, roster, rival, line))
  prove every bit in 0..piece.essential_lines.size {
    if is_covered(piece, roster, rival, piece.essential_lines[bit]) {
      search.is_carried(choices, picks, bit)
    }
  } by {
    covered_line_is_carried(setup, picks, rival, bit)
  }

  moved_are_players(setup, rival)
  prove every at in 0..players.size {
    if is_player_moved(players, picks, at) {
      is_moved(piece, roster, familiar, rival, players[at].name)
    }
  }
}

proof fn seating_matches_picks(setup: Setup, picks: [Size], parts: Map<Name, Name>) {
  require setup.is_true(),
    search.are_picks(setup.choices, picks),
    are_parts_for(setup.piece, setup.players, picks, parts)
  claim covered_count(setup.piece, setup.roster, parts) >= search.line_count(setup.choices, picks)
  claim moved_count(setup.piece, setup.roster, setup.familiar, parts)
    <= moved_players(setup.players, picks)

  Setup { piece, roster, familiar, players, choices, .. } = setup
  lines_are_bits(piece.essential_lines, line => is_covered(piece, roster, parts, line))
  prove every bit in 0..64 {
    if search.is_carried(choices, picks, bit) {
      bit < piece.essential_lines.size
        and is_covered(piece, roster, parts, piece.essential_lines[bit])
    }
  } by {
    carried_line_is_covered(setup, picks, parts, bit)
  }

  moved_are_players(setup, parts)
  prove every at in 0..players.size {
    if is_moved(piece, roster, familiar, parts, players[at].name) {
      is_player_moved(players, picks, at)
    }
  }
}

proof fn cost_adds_up(setup: Setup, picks: [Size], count: Int) {
  require setup.is_true(), search.are_picks(setup.choices, picks), 0 <= count <= setup.players.size
  decreases count
  claim range_list(0, count).sum(at => search.picked(setup.choices, picks, at).cost)
    == range_list(0, count).count(at => is_player_changed(setup.players, picks, at))
      + (setup.players.size + 1) * range_list(0, count)
        .count(at => is_player_moved(setup.players, picks, at))

  if count > 0 {
    cost_adds_up(setup, picks, count - 1)
    at = count - 1
    prove search.picked(setup.choices, picks, at).cost
      == cost(setup.players[at], setup.players[at].playable[picks[at]], setup.players.size)
  }
}

// `found` is the search's answer, and `picks` is that once the newcomers are placed.
proof fn beats_what_picks_beat(
  setup: Setup,
  found: [Size],
  picks: [Size],
  seated: Seating,
  rival_picks: [Size],
  rival: Map<Name, Name>,
) {
  require setup.is_true(),
    identical(seated.familiar, setup.familiar),
    search.are_picks(setup.choices, found)
  require is_placed_from(setup.players, setup.choices, found, picks),
    are_parts_for(setup.piece, setup.players, picks, seated.parts)
  require setup.allows(rival),
    setup.follows(rival_picks, rival),
    search.is_no_worse(setup.choices, found, rival_picks)
  claim seated.is_no_worse(setup.piece, setup.roster, rival)

  seating_matches_picks(setup, picks, seated.parts)
  picks_match_rival(setup, rival_picks, rival)
  cost_adds_up(setup, found, setup.players.size)
  cost_adds_up(setup, rival_picks, setup.players.size)
  prove moved_players(setup.players, picks) == moved_players(setup.players, found)
}

spec fn pick_in(piece: Piece, parts: Map<Name, Name>, player: Player) -> Size {
  if position_in(piece, parts, player.name) is some(part)
      and player.playable.find(part) is some(pick) {
    pick
  } else {
    0
  }
}

proof fn best_picks_beat_all(
  setup: Setup,
  found: [Size],
  picks: [Size],
  seated: Seating,
  rival: Map<Name, Name>,
) {
  require setup.is_true(),
    identical(seated.familiar, setup.familiar),
    search.are_picks(setup.choices, found)
  require is_placed_from(setup.players, setup.choices, found, picks),
    are_parts_for(setup.piece, setup.players, picks, seated.parts)
  require setup.allows(rival), found.size <= 1 << 48
  require every other: List<Size> {
    if search.are_picks(setup.choices, other) { search.is_no_worse(setup.choices, found, other) }
  }

  claim seated.is_no_worse(setup.piece, setup.roster, rival)

  rival_picks: List<Size> = setup.players.map(player => pick_in(setup.piece, rival, player))
  prove setup.follows(rival_picks, rival)
  beats_what_picks_beat(setup, found, picks, seated, rival_picks, rival)
}

spec fn Setup.starts_from(self, earlier: Map<Name, Name>) -> Bool {
  every player in @players { player.last == position_in(@piece, earlier, player.name) }
}

proof fn seating_changes_as_picks_do(
  setup: Setup,
  picks: [Size],
  earlier: Map<Name, Name>,
  parts: Map<Name, Name>,
) {
  require setup.is_true(), setup.starts_from(earlier)
  require are_parts_for(setup.piece, setup.players, picks, parts)
  claim changed_count(setup.roster, earlier, parts) <= changed_players(setup.players, picks)

  count_players(setup, name => is_changed(earlier, parts, name))
  prove every at in 0..setup.players.size {
    if is_changed(earlier, parts, setup.players[at].name) {
      is_player_changed(setup.players, picks, at)
    }
  }
}

proof fn rival_changes_as_picks_do(
  setup: Setup,
  picks: [Size],
  earlier: Map<Name, Name>,
  rival: Map<Name, Name>,
) {
  require setup.is_true(),
    setup.starts_from(earlier),
    setup.allows(rival),
    setup.follows(picks, rival)
  require every player in setup.players {
    rival.get(player.name) is some(part)
      and is_suitable(setup.piece, setup.roster, player.name, part)
  }

  claim changed_players(setup.players, picks) <= changed_count(setup.roster, earlier, rival)

  Setup { piece, roster, players, .. } = setup
  count_players(
    setup,
    name => is_changed(earlier, rival, name) and is_suitable(piece, roster, name, rival[name]),
  )
  prove every at in 0..players.size {
    if is_player_changed(players, picks, at) { is_changed(earlier, rival, players[at].name) }
  }
}

// With no newcomers, the seating is the search's answer. A rival that covers as many lines
// and moves no more students can't cost less, so it changes no fewer.
proof fn best_picks_change_least(
  setup: Setup,
  found: [Size],
  picks: [Size],
  seated: Seating,
  earlier: Map<Name, Name>,
  rival: Map<Name, Name>,
) {
  require setup.is_true(),
    setup.starts_from(earlier),
    identical(seated.familiar, setup.familiar),
    identical(seated.pins, setup.pins)
  require search.are_picks(setup.choices, found),
    is_placed_from(setup.players, setup.choices, found, picks),
    are_parts_for(setup.piece, setup.players, picks, seated.parts)
  require every other: List<Size> {
    if search.are_picks(setup.choices, other) { search.is_no_worse(setup.choices, found, other) }
  }

  require seated.has_no_newcomers(setup.piece, setup.roster),
    seated.is_matched_by(setup.piece, setup.roster, rival)
  claim changed_count(setup.roster, earlier, seated.parts)
    <= changed_count(setup.roster, earlier, rival)

  Setup { piece, players, choices, .. } = setup
  prove picks == found
  rival_picks: List<Size> = players.map(player => pick_in(piece, rival, player))
  prove setup.follows(rival_picks, rival)
  seating_matches_picks(setup, found, seated.parts)
  picks_match_rival(setup, rival_picks, rival)
  cost_adds_up(setup, found, players.size)
  cost_adds_up(setup, rival_picks, players.size)  // Both costs split into moves and changes.

  // The rival pays no more for moves, so it has to pay at least as much for changes.
  prove changed_players(players, found) <= changed_players(players, rival_picks)
  seating_changes_as_picks_do(setup, found, earlier, seated.parts)
  rival_changes_as_picks_do(setup, rival_picks, earlier, rival)
}

// The student is on their new familiar part, so this moves nobody, and no rival moves fewer than it
// did.
proof fn learning_keeps_it_right(
  was: Seating,
  now: Seating,
  piece: Piece,
  roster: Roster,
  name: Name,
) {
  require was.is_right_for(piece, roster),
    identical(now.parts, was.parts),
    identical(now.pins, was.pins),
    now.is_best == was.is_best
  require roster.has(name), now.familiar.get(name) == now.parts.get(name)
  require every other: Name {
    other == name or now.familiar.get(other) == was.familiar.get(other)
  }

  require not (was.familiar.get(name) is some(part) and is_suitable(piece, roster, name, part))
  claim now.is_right_for(piece, roster)
}

pub proof fn equal_seating_is_right(right: Seating, other: Seating, piece: Piece, roster: Roster) {
  require right.is_right_for(piece, roster), other == right
  claim other.is_right_for(piece, roster)

  prove every name: Name {
    other.parts.get(name) == right.parts.get(name)
      and other.familiar.get(name) == right.familiar.get(name)
      and other.pins.get(name) == right.pins.get(name)
  }

  prove every line in piece.essential_lines {
    is_covered(piece, roster, other.parts, line) == is_covered(piece, roster, right.parts, line)
  }

  prove covered_count(piece, roster, other.parts) == covered_count(piece, roster, right.parts)
  prove moved_count(piece, roster, other.familiar, other.parts)
    == moved_count(piece, roster, right.familiar, right.parts)
  prove every rival: Map<Name, Name> {
    if right.is_best and keeps_pins(piece, roster, other.pins, rival) {
      other.is_no_worse(piece, roster, rival)
    }
  } by {
    prove right.is_no_worse(piece, roster, rival)
    prove moved_count(piece, roster, other.familiar, rival)
      == moved_count(piece, roster, right.familiar, rival)
  }
}

pub proof fn roster_order_is_ignored(seated: Seating, piece: Piece, roster: Roster, other: Roster) {
  require seated.is_right_for(piece, roster)
  require every name: Name { identical(other.get(name), roster.get(name)) }
  claim seated.is_right_for(piece, other)

  prove every rival: Map<Name, Name> {
    if seated.is_best and keeps_pins(piece, other, seated.pins, rival) {
      seated.is_no_worse(piece, other, rival)
    }
  } by {
    counts_ignore_roster_order(piece, roster, other, seated.familiar, seated.parts)
    counts_ignore_roster_order(piece, roster, other, seated.familiar, rival)
  }
}

proof fn counts_ignore_roster_order(
  piece: Piece,
  roster: Roster,
  other: Roster,
  familiar: Map<Name, Name>,
  parts: Map<Name, Name>,
) {
  require every name: Name { identical(other.get(name), roster.get(name)) }
  claim covered_count(piece, other, parts) == covered_count(piece, roster, parts)
  claim moved_count(piece, other, familiar, parts) == moved_count(piece, roster, familiar, parts)

  (names, other_names) =
    (roster.entry_list().map(entry => entry.key), other.entry_list().map(entry => entry.key))

  prove is_permutation(names, other_names)
  prove names.count(name => is_moved(piece, roster, familiar, parts, name))
    == other_names.count(name => is_moved(piece, roster, familiar, parts, name))
  prove every name in other_names {
    is_moved(piece, roster, familiar, parts, name) == is_moved(piece, other, familiar, parts, name)
  }
}
