// The rules on what the rows may hold, whoever changes them. `State.rules` checks them.
part of state

// A row's owner decides who can read it.
fn check_owners(before: State, after: State, edit tx: Tx) {
  State { bands, students, pieces, seatings, downloads, events, plans, receipts, .. } = after
  has_true_owner = bands.all_changes(before.bands, (band, _, row) => is_owned_by(row, band))
    and students.all_changes(before.students, ((band, _), _, row) => is_owned_by(row, band))
    and pieces.all_changes(before.pieces, ((band, _), _, row) => is_owned_by(row, band))
    and seatings.all_changes(before.seatings, ((band, _), _, row) => is_owned_by(row, band))
    and downloads.all_changes(before.downloads, ((band, _), _, row) => is_owned_by(row, band))
    and events.all_changes(before.events, ((band, _), _, row) => is_owned_by(row, band))
    and plans.all_changes(before.plans, ((band, _, _), _, row) => is_owned_by(row, band))
    and receipts.all_changes(before.receipts, ((band, _, _), _, row) => is_owned_by(row, band))
  kept_true_owner = tx.keeps_rule("a row belongs to the band that it's filed under", has_true_owner)
  proved require kept_true_owner
}

fn is_owned_by<T>(row: Private<T>?, band: Str) -> Bool {
  if row is some(stored) { stored.owner == band } else { true }
}

// Rule 1 of NOTES.md, for today.
fn check_playability(before: State, after: State, edit tx: Tx) {
  is_playable = seatings_to_check(before, after)
    .all(((band, piece)) => { after.is_seating_playable(private_rows.read_as(band), piece) })
  tx.guard_rule("a student's part is for their instrument and within their level", is_playable)
}

// The band and piece of each seating that the change touched, or whose piece or roster it touched.
fn seatings_to_check(before: State, after: State) -> Set<(Text, Text)> {
  var keys = Set<(Text, Text)>(), bands = Set<Text>()
  _ = after.seatings.all_changes(before.seatings, (key, _, _) => {
    keys.add(key)
    true
  })

  _ = after.pieces.all_changes(before.pieces, (key, _, _) => {
    keys.add(key)
    true
  })

  _ = after.students.all_changes(before.students, ((band, _), _, _) => {
    bands.add(band)
    true
  })

  for band in bands { keys.extend(after.seatings.keys_in(:under(band))) }

  keys
}

fn State.is_seating_playable(self, reader: Reader, piece_name: Str) -> Bool {
  key = (reader.owner, piece_name)
  stored_seating = @seatings.get(key) else return true
  stored_piece = @pieces.get(key) else return false
  seated = stored_seating.read(reader) else return false
  piece = stored_piece.read(reader) else return false
  seated.parts.all((name, part_name) => {
    @students.get((reader.owner, name)) is some(stored)
      and stored.read(reader) is some(student)
      and piece.parts.get(part_name) is some(part)
      and seating.can_play(student, part)
  })
}

fn check_limits(before: State, after: State, edit tx: Tx) {
  State { roles, students, pieces, events, .. } = after
  students_fit = students.all_changes(before.students, ((band, _), _, _) => {
    students.count_under(band) <= limits.students.most
  })

  pieces_fit = pieces.all_changes(before.pieces, ((band, _), _, _) => {
    pieces.count_under(band) <= limits.pieces.most
  })

  events_fit = events.all_changes(before.events, ((band, _), _, _) => {
    events.count_under(band) <= limits.events.most
  })

  listed_pieces_fit = events.all_changes(before.events, ((band, _), _, _) => {
    after.listed_piece_count(private_rows.read_as(band)) <= limits.listed_pieces.most
  })

  bands_fit = roles.count_under(tx.user_id) <= limits.bands.most

  guard_limit(edit tx, limits.students, students_fit)
  guard_limit(edit tx, limits.pieces, pieces_fit)
  guard_limit(edit tx, limits.events, events_fit)
  guard_limit(edit tx, limits.listed_pieces, listed_pieces_fit)
  guard_limit(edit tx, limits.bands, bands_fit)
}

fn guard_limit(edit tx: Tx, limit: Limit, is_kept: Bool) {
  tx.guard_rule(limit.rule, is_kept, message: limit.message)
}

fn State.listed_piece_count(self, reader: Reader) -> Int {
  @events.all()
    .under(reader.owner)
    .values()
    .sum(stored => { (stored.read(reader) else return 0).pieces.size })
}
