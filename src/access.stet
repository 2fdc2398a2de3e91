// Who is calling, and which rows they may reach. A statement takes each table from one of these
// functions, so a handler can't forget a rule. Everyone who's signed in may read the whole roster.
// Changing it takes a `Writer` or a `Coordinator`, whose token is good until the change is over.

import json { Json }
import keys
import sql { Row }
import server/auth
import server/db { Tx }
import server/http { MaybeStaff, Staff }
import server/row_ids
import server/tables
import server/verbs
import ./tokens

// ## Callers

// In order of rank, since the library knows a role by its number.
pub type Role = aide | coordinator
pub Role is Json
pub Role is Row

// The first migration adds this person, who is a coordinator.
pub const admin_id = 1

// A person, and the token that they signed in with. The admin's has no hash.
pub type User { pub readonly id: Int, pub readonly token_hash: [u8; 32]? }

fn User.account_id(self) -> Text { "{@id}" }

data TokenOwner is Row { id: Int, role: Role }

// The admin's token is a setting. Every other is stored, as its hash.
pub fn sign_in(request: http.SignInRequest, admin_token: keys.Key) -> auth.SignIn<User> {
  proof = auth.verify_key("ADMIN_TOKEN", request.bearer(), admin_token) catch e {
    return auth.key_unavailable(e)
  }

  if proof is not none {
    admin = User { id: admin_id, token_hash: none }
    return auth.by_proof_lookup_with_id(
      proof,
      _ => :found(admin, Int(Role.coordinator)),
      User.account_id,
    )
  }

  auth.by_hash_with_id(request.bearer(), hash => find_user(hash), User.account_id)
}

fn find_user(token_hash: [u8; 32]) -> auth.LookupResult<User> {
  owner = People.whole().find_by_token<TokenOwner>("token_hash", token_hash) else return :unknown

  // A stored token would let someone stay the admin after the setting is changed.
  if owner.id == admin_id { return :unknown }
  :found(User { id: owner.id, token_hash }, Int(owner.role))
}

// Anyone who's making a change.
pub check Writer { id: Int, is_coordinator: Bool }

pub Writer is verbs.Caller<User> {
  checks = ["token"]
  fn admit(take by: MaybeStaff<User>, _given: (), edit tx: Tx) -> Writer {
    user = by.caller.id
    tokens.hold(edit tx, user)
    Writer { id: user.id, is_coordinator: by.staff is not none }
  }
}

// A coordinator who's making a change.
pub check Coordinator {}

pub Coordinator is verbs.Caller<User> {
  checks = ["token"]
  fn admit(take by: Staff<User>, _given: (), edit tx: Tx) -> Coordinator {
    tokens.hold(edit tx, by.id)
    Coordinator {}
  }
}

// ## People

pub type People {}
People is tables.Shared { name = "person" }

pub People is row_ids.Table {
  Key = Int
  fn column() -> row_ids.Column { People.whole().ids_in("id") }
}

pub fn people() -> sql.Rows<People> { People.rows().read_only() }

pub fn editable_people(_: Coordinator) -> sql.Writable<People, sql.Everyone> { People.rows() }

// The user's own row, for src/tokens.stet to lock. Rows that are read-only can't be locked.
pub fn row_to_lock(user: User) -> sql.Writable<People, sql.Everyone> {
  People.rows().where("id = {user.id}")
}

pub type Qualifications {}
Qualifications is tables.Shared { name = "qualification" }

pub Qualifications is row_ids.Table {
  Key = Int
  fn column() -> row_ids.Column { Qualifications.whole().ids_in("id") }
}

pub fn qualifications() -> sql.Rows<Qualifications> { Qualifications.rows().read_only() }

pub fn editable_qualifications(_: Coordinator) -> sql.Writable<Qualifications, sql.Everyone> {
  Qualifications.rows()
}

// ## Wings

pub type Wings {}
Wings is tables.Shared { name = "wing" }

pub Wings is row_ids.Table {
  Key = Int
  fn column() -> row_ids.Column { Wings.whole().ids_in("id") }
}

pub fn wings() -> sql.Rows<Wings> { Wings.rows().read_only() }

pub fn editable_wings(_: Coordinator) -> sql.Writable<Wings, sql.Everyone> { Wings.rows() }

pub type Rules {}
Rules is tables.Shared { name = "staffing_rule" }

pub Rules is row_ids.Table {
  Key = Int
  fn column() -> row_ids.Column { Rules.whole().ids_in("id") }
}

pub fn rules() -> sql.Rows<Rules> { Rules.rows().read_only() }

pub fn editable_rules(_: Coordinator) -> sql.Writable<Rules, sql.Everyone> { Rules.rows() }

pub type BedCounts {}
BedCounts is tables.Shared { name = "bed_count" }

pub BedCounts is row_ids.Table {
  Key = Int
  fn column() -> row_ids.Column { BedCounts.whole().ids_in("id") }
}

pub fn bed_counts() -> sql.Rows<BedCounts> { BedCounts.rows().read_only() }

pub fn editable_bed_counts(_: Coordinator) -> sql.Writable<BedCounts, sql.Everyone> {
  BedCounts.rows()
}

// ## Shifts

pub type Shifts {}

Shifts is tables.Shared {
  name = "shift"
  fixed = ["person_id"]
}

pub Shifts is row_ids.Table {
  Key = Int
  fn column() -> row_ids.Column { Shifts.whole().ids_in("id") }
}

pub fn shifts() -> sql.Rows<Shifts> { Shifts.rows().read_only() }

pub fn editable_shifts(_: Coordinator) -> sql.Writable<Shifts, sql.Everyone> { Shifts.rows() }

pub type Departures {}

Departures is tables.Shared {
  name = "departure"
  fixed = ["shift_id", "kind", "relief_id"]
}

pub Departures is row_ids.Table {
  Key = Int
  fn column() -> row_ids.Column { Departures.whole().ids_in("id") }
}

pub fn departures() -> sql.Rows<Departures> { Departures.rows().read_only() }

pub fn all_editable_departures(_: Coordinator) -> sql.Writable<Departures, sql.Everyone> {
  Departures.rows()
}

// A coordinator may record anything for anyone, and an aide only their own breaks and moves.
pub fn editable_departures(user: Writer) -> sql.Writable<Departures, sql.Everyone> {
  if user.is_coordinator { return Departures.rows() }
  Departures.rows().restrict_to("""
    kind <> 'absence'
    and shift_id in (select shift.id from {Shifts.rows()} where shift.person_id = {user.id})
    """)
}
