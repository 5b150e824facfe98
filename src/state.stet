// The stored data, and the rules that it follows. Rows are kept in memory, and each change is
// synced to a log on disk before its response is sent.
import server/private_rows { Private, Reader }
import server/saved_state { Tx }
import server/store
import ./access { Founder }
import ./flags { Downloads, Version }
import ./music { Event, Name, Occasion, Piece, Roster, Student, Title }
import ./seating { Seating }

part validity

pub data Band { title: Title }

// A `Private` row's owner is its band, and only access.stet can look inside it.
pub type State {
  // Other modules can add a band only by `found_band`.
  pub readonly bands: store.Table<Text, Private<Band>> = store.Table(),
  // by account and band
  pub roles: store.Table<(Text, Text), Role, store.InMemory, RoleIndexes> = store.Table(),
  pub students: store.Table<(Text, Text), Private<Student>> = store.Table(),  // by band and name

  // by band and name
  pub pieces: store.Table<(Text, Text), Private<Piece>> = store.Table(),

  // by band and piece. A piece that has no row has nobody seated.
  pub seatings: store.Table<(Text, Text), Private<Seating>> = store.Table(),

  // by band and student
  pub downloads: store.Table<(Text, Text), Private<Downloads>> = store.Table(),

  // The hash of each unused code, by band and student.
  pub invitations: store.Table<(Text, Text), CodeHash, store.InMemory, InvitationIndexes> =
    store.Table(),

  // by band and name
  pub events: store.Table<(Text, Text), Private<Event>> = store.Table(),

  // by band, event and piece. Each of an event's pieces has a row.
  pub plans: store.Table<(Text, Text, Text), Private<Seating>> = store.Table(),

  // by band, event and student
  pub receipts: store.Table<(Text, Text, Text), Private<Downloads>> = store.Table(),
}

pub State is store.Tables

pub fn State.new() -> State { State {} }

// What an account is to a band.
pub type Role = arranger | student(Text)

// `student` finds the one account that a band's student uses.
pub data RoleIndexes { band: store.Index<Text>, student: store.Index<(Text, Text)> }

pub RoleIndexes is store.Indexes<(Text, Text), Role> {
  fn add_keys(edit self, key: (Text, Text), role: Role) {
    (_, band) = key
    @band.add(band)
    if role is :student(name) { @student.add_unique((band, name)) }
  }
}

pub type CodeHash = [u8; 32]
pub data InvitationIndexes { hash: store.Index<CodeHash> }

pub InvitationIndexes is store.Indexes<(Text, Text), CodeHash> {
  fn add_keys(edit self, _key: (Text, Text), hash: CodeHash) { @hash.add_unique(hash) }
}

pub const database = saved_state.Database<State>.new()

pub fn State.is_arranger(self, account: Str, band: Str) -> Bool {
  @roles.get((account, band)) is some(:arranger)
}

// Withdraws a student's code, and shuts out the account that they used. That may have been the
// wrong person's, so its downloads and receipts are forgotten.
pub fn State.end_access(edit self, band: Str, student: Str) {
  claim if (old self).is_valid() { @is_valid() }
  claim if (old self).has_valid_plans() { @has_valid_plans() }
  claim @has_only_lost_access(old self, band)

  spec was = self
  @invitations.remove((band, student))
  @downloads.remove((band, student))
  for (_, event) in @events.keys_in(:under(band)) { @receipts.remove((band, event, student)) }

  if @roles.find(it => it.student, (band, student)) is some((key, _)) { @roles.remove(key) }
  proof seatings_are_kept(was, self)
  proof plans_are_kept(was, self)
}

pub fn State.found_band(edit self, _founder: Founder, account: Str, id: Str, title: Title) {
  @bands.insert(id, Private(id, Band { title }))
  @roles.insert((account, id), :arranger)
}

pub fn State.remove_band(edit self, band: Str) {
  claim if (old self).is_valid() { @is_valid() }
  claim if (old self).has_valid_plans() { @has_valid_plans() }

  spec was = self

  // A new table won't compile until it's listed here.
  State {
    bands: _,
    roles: _,
    students: _,
    pieces: _,
    seatings: _,
    downloads: _,
    invitations: _,
    events: _,
    plans: _,
    receipts: _,
  } = self

  @bands.remove(band)
  for key in @roles.all_with_key(it => it.band, band).keys() { @roles.remove(key) }
  _ = @students.remove_range(:under(band))
  _ = @pieces.remove_range(:under(band))
  _ = @seatings.remove_range(:under(band))
  _ = @downloads.remove_range(:under(band))
  _ = @invitations.remove_range(:under(band))
  _ = @events.remove_range(:under(band))
  _ = @plans.remove_range(:under(band))
  _ = @receipts.remove_range(:under(band))
  prove every other: Text, piece: Text {
    if was.is_seated(other, piece) { @is_seated(other, piece) }
  } by {
    if other != band { seating_is_kept(was, self, other, piece) }
  }

  prove every other: Text, event: Name, piece: Name {
    if was.is_planned(other, event, piece) { @is_planned(other, event, piece) }
  } by {
    if other != band { plan_is_kept(was, self, other, event, piece) }
  }
}

// Takes a closed account out of one band, and deletes the band if the account was its arranger. The
// library calls it as that account, until it returns false. Several full bands would be too much
// for one change.
pub fn State.leave_one_band(edit self, edit tx: Tx, _member_id: Str) -> Bool {
  claim if (old self).has_valid_plans() { @has_valid_plans() }

  [(account, band), ..] = @roles.keys_in(:under(tx.user_id)) else return false
  if @is_arranger(account, band) { @remove_band(band) } else { @roles.remove((account, band)) }
  true
}

pub State is saved_state.Stored {
  keeps_members = true
  keeps_files = true

  // This runs after every change, whichever route made it. If a rule is broken, nothing is saved.
  fn rules(before: State, after: State, edit tx: Tx) {
    // A new table won't compile until it's listed here. Give it a rule, or write `name: _`.
    State {
      bands,
      roles,
      students,
      pieces,
      seatings,
      downloads,
      invitations,
      events,
      plans,
      receipts,
    } = after

    account = copy tx.user_id
    by_arranger = bands.all_changes(
      before.bands,
      (band, _, _) => is_run_by(account, band, before, after),
    )
      and students.all_changes(
        before.students,
        ((band, _), _, _) => before.is_arranger(account, band),
      )
      and pieces.all_changes(before.pieces, ((band, _), _, _) => before.is_arranger(account, band))
      and events.all_changes(before.events, ((band, _), _, _) => before.is_arranger(account, band))
      and plans.all_changes(before.plans, ((band, _, _), _, _) => before.is_arranger(account, band))
    kept_by_arranger = tx.keeps_rule("only its arranger changes a band", by_arranger)
    proved require kept_by_arranger

    // A student's download can make a part familiar, but changes no seat or pin.
    keeps_seats = seatings.all_changes(before.seatings, ((band, _), was, now) => {
      before.is_arranger(account, band)
        or (before.roles.has((account, band))
          and has_same_seats(was, now, private_rows.read_as(band)))
    })

    kept_seats =
      tx.keeps_rule("only the arranger's changes move, pin or unpin a student", keeps_seats)
    proved require kept_seats

    learns_own_part = seatings.all_changes(before.seatings, ((band, piece), was, now) => {
      before.is_arranger(account, band)
        or (before.roles.get((account, band)) is some(:student(name))
          and before.only_learns(private_rows.read_as(band), piece, name, was, now))
    })

    kept_learns_own_part = tx.keeps_rule(
      "a student changes only their own familiar part, and never to an alternate",
      learns_own_part,
    )
    proved require kept_learns_own_part

    own_downloads = downloads.all_changes(before.downloads, ((band, name), _, _) => {
      before.is_arranger(account, band) or before.roles.get((account, band)) == Role.student(name)
    })
      and receipts.all_changes(before.receipts, ((band, _, name), _, _) => {
        before.is_arranger(account, band) or before.roles.get((account, band)) == Role.student(name)
      })

    kept_own_downloads = tx.keeps_rule("a student can't change another's downloads", own_downloads)
    proved require kept_own_downloads

    // The arranger's changes may forget downloads, which can only raise a flag.
    by_student = downloads.all_changes(before.downloads, ((band, name), was, now) => {
      before.roles.get((account, band)) == Role.student(name)
        or only_forgets(was, now, private_rows.read_as(band))
    })
      and receipts.all_changes(before.receipts, ((band, _, name), was, now) => {
        before.roles.get((account, band)) == Role.student(name)
          or only_forgets(was, now, private_rows.read_as(band))
      })

    tx.guard_rule("only a student records their own download", by_student)

    by_invitation = roles.all_changes(before.roles, ((holder, band), _, role) => match role {
      some(:arranger) => holder == account and not before.bands.has(band)
      some(:student(name)) => holder == account
        and before.invitations.has((band, name))
        and not invitations.has((band, name))
      none => holder == account or before.is_arranger(account, band)
    })

    kept_by_invitation = tx.keeps_rule(
      "an account gets into a band only by founding it or by using up a code",
      by_invitation,
    )
    proved require kept_by_invitation

    invited_by_arranger = invitations.all_changes(before.invitations, ((band, _), _, hash) => {
      hash is none or before.is_arranger(account, band)
    })

    kept_invited_by_arranger =
      tx.keeps_rule("only its arranger invites someone to a band", invited_by_arranger)
    proved require kept_invited_by_arranger

    // A row's owner decides who can read it.
    has_true_owner = bands.all_changes(before.bands, (band, _, row) => is_owned_by(row, band))
      and students.all_changes(before.students, ((band, _), _, row) => is_owned_by(row, band))
      and pieces.all_changes(before.pieces, ((band, _), _, row) => is_owned_by(row, band))
      and seatings.all_changes(before.seatings, ((band, _), _, row) => is_owned_by(row, band))
      and downloads.all_changes(before.downloads, ((band, _), _, row) => is_owned_by(row, band))
      and events.all_changes(before.events, ((band, _), _, row) => is_owned_by(row, band))
      and plans.all_changes(before.plans, ((band, _, _), _, row) => is_owned_by(row, band))
      and receipts.all_changes(before.receipts, ((band, _, _), _, row) => is_owned_by(row, band))
    kept_true_owner =
      tx.keeps_rule("a row belongs to the band that it's filed under", has_true_owner)
    proved require kept_true_owner

    is_playable = seatings_to_check(before, after)
      .all(((band, piece)) => { after.is_seating_playable(private_rows.read_as(band), piece) })
    tx.guard_rule("a student's part is for their instrument and within their level", is_playable)

    tx.guard_rule(
      "a band has at most 300 students",
      students.all_changes(before.students, ((band, _), _, _) => students.count_under(band) <= 300),
      message: "A band can have at most 300 students.",
    )

    tx.guard_rule(
      "a band has at most 100 pieces",
      pieces.all_changes(before.pieces, ((band, _), _, _) => pieces.count_under(band) <= 100),
      message: "A band can have at most 100 pieces.",
    )

    tx.guard_rule(
      "a band has at most 20 events",
      events.all_changes(before.events, ((band, _), _, _) => events.count_under(band) <= 20),
      message: "A band can have at most 20 events.",
    )

    tx.guard_rule(
      "a band's events list at most 200 pieces",
      events.all_changes(before.events, ((band, _), _, _) => {
        after.listed_piece_count(private_rows.read_as(band)) <= 200
      }),
      message: "A band's events can list at most 200 pieces between them.",
    )

    band_count = roles.count_under(tx.user_id)
    tx.guard_rule(
      "an account is in at most 10 bands",
      band_count <= 10,
      message: "An account can be in at most 10 bands.",
    )

    // A route that changes a roster, a piece, an event or a seating can't prove these unless it
    // reseats, and plans again.
    if not tx.skips_proof {
      proved require if before.is_valid() { after.is_valid() }
      proved require if before.has_valid_plans() { after.has_valid_plans() }

      // However many searches it takes, a request's changes are counted from where it began.
      proved require after.has_fewest_changes(before)
    }
  }
}

// Whether the account was the band's arranger as the change began, or has just founded the band.
fn is_run_by(account: Str, band: Str, before: State, after: State) -> Bool {
  if before.bands.has(band) {
    before.is_arranger(account, band)
  } else {
    after.is_arranger(account, band)
  }
}

fn is_owned_by<T>(row: Private<T>?, band: Str) -> Bool {
  if row is some(stored) { stored.owner == band } else { true }
}

fn has_same_seats(was: Private<Seating>?, now: Private<Seating>?, reader: Reader) -> Bool {
  (some(stored_before), some(stored_now)) = (was, now) else return false
  (some(before), some(after)) =
    (stored_before.read(reader), stored_now.read(reader)) else return false
  before.parts == after.parts and before.pins == after.pins
}

fn State.only_learns(
  self,
  reader: Reader,
  piece_name: Str,
  student: Str,
  was: Private<Seating>?,
  now: Private<Seating>?,
) -> Bool {
  (some(stored_before), some(stored_now)) = (was, now) else return false
  (some(before), some(after)) =
    (stored_before.read(reader), stored_now.read(reader)) else return false
  stored_piece = @pieces.get((reader.owner, piece_name)) else return false
  piece = stored_piece.read(reader) else return false
  keeps_familiar_parts(before.familiar, after.familiar, piece, student)
}

// Whether every familiar part is as it was, except that this student's may now be a regular part.
fn keeps_familiar_parts(
  before: Map<Name, Name>,
  after: Map<Name, Name>,
  piece: Piece,
  student: Str,
) -> Bool {
  claim result == every name: Name {
    after.get(name) == before.get(name)
      or (name == student
        and after.get(name) is some(part)
        and piece.parts.get(part)?.is_alternate == false)
  }

  before.all((name, _) => after.has(name)) and after.all((name, part) => {
    before.get(name) == part or (name == student and piece.parts.get(part)?.is_alternate == false)
  })
}

fn only_forgets(was: Private<Downloads>?, now: Private<Downloads>?, reader: Reader) -> Bool {
  stored_now = now else return true
  stored_before = was else return false
  (some(before), some(after)) =
    (stored_before.read(reader), stored_now.read(reader)) else return false
  after.all((piece, version) => before.get(piece) == version)
}

fn State.listed_piece_count(self, reader: Reader) -> Int {
  @events.all()
    .under(reader.owner)
    .values()
    .sum(stored => { (stored.read(reader) else return 0).pieces.size })
}

// The band and piece of each seating that the change touched, or whose piece or roster it touched.
fn seatings_to_check(before: State, after: State) -> Set<(Text, Text)> {
  var keys = Set<(Text, Text)>(), bands = Set<Text>()
  _ = after.seatings.all_changes(before.seatings, (key, _, _) => {
    keys.add(key)
    true
  })

  _ = after.pieces.all_changes(before.pieces, (key, _, _) => {
    keys.add(key)
    true
  })

  _ = after.students.all_changes(before.students, ((band, _), _, _) => {
    bands.add(band)
    true
  })

  for band in bands { keys.extend(after.seatings.keys_in(:under(band))) }

  keys
}

fn State.is_seating_playable(self, reader: Reader, piece_name: Str) -> Bool {
  key = (reader.owner, piece_name)
  stored_seating = @seatings.get(key) else return true
  stored_piece = @pieces.get(key) else return false
  seated = stored_seating.read(reader) else return false
  piece = stored_piece.read(reader) else return false
  seated.parts.all((name, part_name) => {
    @students.get((reader.owner, name)) is some(stored)
      and stored.read(reader) is some(student)
      and piece.parts.get(part_name) is some(part)
      and seating.can_play(student, part)
  })
}
