// The stored data, and the rules that it follows. Rows are kept in memory, and each change is
// synced to a log on disk before its response is sent.
import server/private_rows { Private, Reader }
import server/saved_state { Tx }
import server/store
import ./access { Founder }
import ./flags { Downloads, Version }
import ./limits { Limit }
import ./music { Event, Name, Occasion, Piece, Roster, Student, Title }
import ./seating { Seating }

part state/access_rules
part state/row_rules
part state/saved_rows
part state/validity
part state/differences
part proofs/state

pub data Band { title: Title }

// A `Private` row's owner is its band, and only access.stet can look inside it.
pub type State {
  // Other modules can add a band only by `found_band`.
  pub readonly bands: store.Table<Text, Private<Band>> = store.Table(),
  // by account and band
  pub roles: store.Table<(Text, Text), Role, store.InMemory, RoleIndexes> = store.Table(),
  pub students: store.Table<(Text, Text), Private<Student>> = store.Table(),  // by band and name

  // by band and name
  pub pieces: store.Table<(Text, Text), Private<Piece>> = store.Table(),

  // by band and piece. A piece that has no row has nobody seated.
  pub seatings: store.Table<(Text, Text), Private<Seating>> = store.Table(),

  // by band and student
  pub downloads: store.Table<(Text, Text), Private<Downloads>> = store.Table(),

  // The hash of each unused code, by band and student.
  pub invitations: store.Table<(Text, Text), CodeHash, store.InMemory, InvitationIndexes> =
    store.Table(),

  // by band and name
  pub events: store.Table<(Text, Text), Private<Event>> = store.Table(),

  // by band, event and piece. Each of an event's pieces has a row.
  pub plans: store.Table<(Text, Text, Text), Private<Seating>> = store.Table(),

  // by band, event and student
  pub receipts: store.Table<(Text, Text, Text), Private<Downloads>> = store.Table(),
}

pub State is store.Tables

pub fn State.new() -> State { State {} }

// What an account is to a band.
pub type Role = arranger | student(Text)

// `student` finds the one account that a band's student uses.
pub data RoleIndexes { band: store.Index<Text>, student: store.Index<(Text, Text)> }

pub RoleIndexes is store.Indexes<(Text, Text), Role> {
  fn add_keys(edit self, key: (Text, Text), role: Role) {
    (_, band) = key
    @band.add(band)
    if role is :student(name) { @student.add_unique((band, name)) }
  }
}

pub type CodeHash = [u8; 32]
pub data InvitationIndexes { hash: store.Index<CodeHash> }

pub InvitationIndexes is store.Indexes<(Text, Text), CodeHash> {
  fn add_keys(edit self, _key: (Text, Text), hash: CodeHash) { @hash.add_unique(hash) }
}

pub const database = saved_state.Database<State>.new()

pub fn State.is_arranger(self, account: Str, band: Str) -> Bool {
  @roles.get((account, band)) is some(:arranger)
}

// Withdraws a student's code, and shuts out the account that they used. That may have been the
// wrong person's, so its downloads and receipts are forgotten.
pub fn State.end_access(edit self, band: Str, student: Str) {
  claim if (old self).is_valid() { @is_valid() }
  claim if (old self).has_valid_plans() { @has_valid_plans() }
  claim @differs_only_by_lost_access(old self, band)

  spec was = self
  @invitations.remove((band, student))
  @downloads.remove((band, student))
  for (_, event) in @events.keys_in(:under(band)) { @receipts.remove((band, event, student)) }

  if @roles.find(it => it.student, (band, student)) is some((key, _)) { @roles.remove(key) }
  proof seatings_are_kept(was, self)
  proof plans_are_kept(was, self)
}

pub fn State.found_band(edit self, _founder: Founder, account: Str, id: Str, title: Title) {
  @bands.insert(id, Private(id, Band { title }))
  @roles.insert((account, id), :arranger)
}

pub fn State.remove_band(edit self, band: Str) {
  claim if (old self).is_valid() { @is_valid() }
  claim if (old self).has_valid_plans() { @has_valid_plans() }

  spec was = self

  // A new table won't compile until it's listed here.
  State {
    bands: _,
    roles: _,
    students: _,
    pieces: _,
    seatings: _,
    downloads: _,
    invitations: _,
    events: _,
    plans: _,
    receipts: _,
  } = self

  @bands.remove(band)
  for key in @roles.all_with_key(it => it.band, band).keys() { @roles.remove(key) }
  _ = @students.remove_range(:under(band))
  _ = @pieces.remove_range(:under(band))
  _ = @seatings.remove_range(:under(band))
  _ = @downloads.remove_range(:under(band))
  _ = @invitations.remove_range(:under(band))
  _ = @events.remove_range(:under(band))
  _ = @plans.remove_range(:under(band))
  _ = @receipts.remove_range(:under(band))
  prove every other: Text, piece: Text {
    if was.is_seated(other, piece) { @is_seated(other, piece) }
  } by {
    if other != band { seating_is_kept(was, self, other, piece) }
  }

  prove every other: Text, event: Name, piece: Name {
    if was.is_planned(other, event, piece) { @is_planned(other, event, piece) }
  } by {
    if other != band { plan_is_kept(was, self, other, event, piece) }
  }
}

// Takes a closed account out of one band, and deletes the band if the account was its arranger. The
// library calls it as that account, until it returns false. Several full bands would be too much
// for one change.
pub fn State.leave_one_band(edit self, edit tx: Tx, _member_id: Str) -> Bool {
  claim if (old self).has_valid_plans() { @has_valid_plans() }

  [(account, band), ..] = @roles.keys_in(:under(tx.user_id)) else return false
  if @is_arranger(account, band) { @remove_band(band) } else { @roles.remove((account, band)) }
  true
}

pub State is saved_state.Stored {
  keeps_members = true
  keeps_files = true

  // This runs after every change, whichever route made it. If a rule is broken, nothing is saved.
  fn rules(before: State, after: State, edit tx: Tx) {
    // A new table won't compile until it's listed here. Give it a rule on who may change it, and
    // one in `check_owners` if its rows are Private.
    State {
      bands: _,
      roles: _,
      students: _,
      pieces: _,
      seatings: _,
      downloads: _,
      invitations: _,
      events: _,
      plans: _,
      receipts: _,
    } = after

    check_who_arranges(before, after, edit tx)
    check_who_seats(before, after, edit tx)
    check_who_downloads(before, after, edit tx)
    check_who_joins(before, after, edit tx)

    check_owners(before, after, edit tx)
    check_playability(before, after, edit tx)
    check_limits(before, after, edit tx)

    // A route that changes a roster, a piece, an event or a seating can't prove these unless it
    // reseats, and plans again.
    if not tx.skips_proof {
      proved require if before.is_valid() { after.is_valid() }
      proved require if before.has_valid_plans() { after.has_valid_plans() }

      // However many searches it takes, a request's changes are counted from where it began.
      proved require after.has_fewest_changes(before)
    }
  }
}
