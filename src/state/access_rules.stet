// The rules on who may make a change. `State.rules` checks them, whichever route made it.
part of state

fn check_who_arranges(before: State, after: State, edit tx: Tx) {
  State { bands, students, pieces, events, plans, .. } = after
  account = copy tx.user_id
  by_arranger = bands.all_changes(
    before.bands,
    (band, _, _) => is_run_by(account, band, before, after),
  )
    and students.all_changes(
      before.students,
      ((band, _), _, _) => before.is_arranger(account, band),
    )
    and pieces.all_changes(before.pieces, ((band, _), _, _) => before.is_arranger(account, band))
    and events.all_changes(before.events, ((band, _), _, _) => before.is_arranger(account, band))
    and plans.all_changes(before.plans, ((band, _, _), _, _) => before.is_arranger(account, band))
  kept_by_arranger = tx.keeps_rule("only its arranger changes a band", by_arranger)
  proved require kept_by_arranger
}

// Whether the account was the band's arranger as the change began, or has just founded the band.
fn is_run_by(account: Str, band: Str, before: State, after: State) -> Bool {
  if before.bands.has(band) {
    before.is_arranger(account, band)
  } else {
    after.is_arranger(account, band)
  }
}

fn check_who_seats(before: State, after: State, edit tx: Tx) {
  State { seatings, .. } = after
  account = copy tx.user_id

  // A student's download can make a part familiar, but changes no seat or pin.
  keeps_seats = seatings.all_changes(before.seatings, ((band, _), was, now) => {
    before.is_arranger(account, band)
      or (before.roles.has((account, band))
        and has_same_seats(was, now, private_rows.read_as(band)))
  })

  kept_seats =
    tx.keeps_rule("only the arranger's changes move, pin or unpin a student", keeps_seats)
  proved require kept_seats

  learns_own_part = seatings.all_changes(before.seatings, ((band, piece), was, now) => {
    before.is_arranger(account, band)
      or (before.roles.get((account, band)) is some(:student(name))
        and before.only_learns(private_rows.read_as(band), piece, name, was, now))
  })

  kept_learns_own_part = tx.keeps_rule(
    "a student changes only their own familiar part, and never to an alternate",
    learns_own_part,
  )
  proved require kept_learns_own_part
}

fn has_same_seats(was: Private<Seating>?, now: Private<Seating>?, reader: Reader) -> Bool {
  (some(stored_before), some(stored_now)) = (was, now) else return false
  (some(before), some(after)) =
    (stored_before.read(reader), stored_now.read(reader)) else return false
  before.parts == after.parts and before.pins == after.pins
}

fn State.only_learns(
  self,
  reader: Reader,
  piece_name: Str,
  student: Str,
  was: Private<Seating>?,
  now: Private<Seating>?,
) -> Bool {
  (some(stored_before), some(stored_now)) = (was, now) else return false
  (some(before), some(after)) =
    (stored_before.read(reader), stored_now.read(reader)) else return false
  stored_piece = @pieces.get((reader.owner, piece_name)) else return false
  piece = stored_piece.read(reader) else return false
  keeps_familiar_parts(before.familiar, after.familiar, piece, student)
}

// Whether every familiar part is as it was, except that this student's may now be a regular part.
fn keeps_familiar_parts(
  before: Map<Name, Name>,
  after: Map<Name, Name>,
  piece: Piece,
  student: Str,
) -> Bool {
  claim result == every name: Name {
    after.get(name) == before.get(name)
      or (name == student
        and after.get(name) is some(part)
        and piece.parts.get(part)?.is_alternate == false)
  }

  before.all((name, _) => after.has(name)) and after.all((name, part) => {
    before.get(name) == part or (name == student and piece.parts.get(part)?.is_alternate == false)
  })
}

fn check_who_downloads(before: State, after: State, edit tx: Tx) {
  State { downloads, receipts, .. } = after
  account = copy tx.user_id
  own_downloads = downloads.all_changes(before.downloads, ((band, name), _, _) => {
    before.is_arranger(account, band) or before.roles.get((account, band)) == Role.student(name)
  })
    and receipts.all_changes(before.receipts, ((band, _, name), _, _) => {
      before.is_arranger(account, band) or before.roles.get((account, band)) == Role.student(name)
    })

  kept_own_downloads = tx.keeps_rule("a student can't change another's downloads", own_downloads)
  proved require kept_own_downloads

  // The arranger's changes may forget downloads, which can only raise a flag.
  by_student = downloads.all_changes(before.downloads, ((band, name), was, now) => {
    before.roles.get((account, band)) == Role.student(name)
      or only_forgets(was, now, private_rows.read_as(band))
  })
    and receipts.all_changes(before.receipts, ((band, _, name), was, now) => {
      before.roles.get((account, band)) == Role.student(name)
        or only_forgets(was, now, private_rows.read_as(band))
    })

  tx.guard_rule("only a student records their own download", by_student)
}

fn only_forgets(was: Private<Downloads>?, now: Private<Downloads>?, reader: Reader) -> Bool {
  stored_now = now else return true
  stored_before = was else return false
  (some(before), some(after)) =
    (stored_before.read(reader), stored_now.read(reader)) else return false
  after.all((piece, version) => before.get(piece) == version)
}

fn check_who_joins(before: State, after: State, edit tx: Tx) {
  State { roles, invitations, .. } = after
  account = copy tx.user_id
  by_invitation = roles.all_changes(before.roles, ((holder, band), _, role) => match role {
    some(:arranger) => holder == account and not before.bands.has(band)
    some(:student(name)) => holder == account
      and before.invitations.has((band, name))
      and not invitations.has((band, name))
    none => holder == account or before.is_arranger(account, band)
  })

  kept_by_invitation = tx.keeps_rule(
    "an account gets into a band only by founding it or by using up a code",
    by_invitation,
  )
  proved require kept_by_invitation

  invited_by_arranger = invitations.all_changes(before.invitations, ((band, _), _, hash) => {
    hash is none or before.is_arranger(account, band)
  })

  kept_invited_by_arranger =
    tx.keeps_rule("only its arranger invites someone to a band", invited_by_arranger)
  proved require kept_invited_by_arranger
}
