// Who is calling, and which rows they may reach. A statement takes each table from one of these
// functions, so a handler can't forget a rule. Everyone who's signed in may read the whole roster.
// A `Staff` caller is a coordinator.

import error
import json { Json }
import keys
import sql { Row }
import server/auth
import server/http { MaybeStaff, Staff }
import server/row_ids
import server/tables

// ## Callers

// In order of rank, since the library knows a role by its number.
pub type Role = aide | coordinator
pub Role is Json
pub Role is Row

// The first migration adds this person, who is a coordinator.
const admin_id = 1

data TokenOwner is Row { id: Int, role: Role }

// The admin's token is a setting. Every other is stored, as its hash.
pub fn sign_in(request: http.SignInRequest, admin_token: keys.Key) -> auth.SignIn<Text> {
  proof = auth.verify_key("ADMIN_TOKEN", request.bearer(), admin_token) catch e {
    return auth.key_unavailable(e)
  }

  if proof is not none {
    return auth.by_proof_lookup(proof, _ => :found("{admin_id}", Int(Role.coordinator)))
  }

  auth.by_hash(request.bearer(), hash => {
    owner = People.whole().find_by_token<TokenOwner>("token_hash", hash) else return :unknown

    // A stored token would let someone stay the admin after the setting is changed.
    if owner.id == admin_id { return :unknown }
    :found("{owner.id}", Int(owner.role))
  })
}

// ## People

pub type People {}
People is tables.Shared { name = "person" }

pub People is row_ids.Table {
  Key = Int
  fn column() -> row_ids.Column { People.whole().ids_in("id") }
}

pub fn people() -> sql.Rows<People> { People.rows().read_only() }

pub fn editable_people(_: Staff<Text>) -> sql.Writable<People, sql.Everyone> { People.rows() }

// Returns the row in which this person's token is kept. Fails with 409 for the admin, whose isn't.
pub fn token_holder(coordinator: Staff<Text>, id: Int) -> sql.Writable<People, sql.Everyone> {
  if id == admin_id {
    fail error.conflict("Change the ADMIN_TOKEN setting instead.", code: "admin_token")
  }

  editable_people(coordinator).where("id = {id}")
}

pub type Qualifications {}
Qualifications is tables.Shared { name = "qualification" }

pub Qualifications is row_ids.Table {
  Key = Int
  fn column() -> row_ids.Column { Qualifications.whole().ids_in("id") }
}

pub fn qualifications() -> sql.Rows<Qualifications> { Qualifications.rows().read_only() }

pub fn editable_qualifications(_: Staff<Text>) -> sql.Writable<Qualifications, sql.Everyone> {
  Qualifications.rows()
}

// ## Wings

pub type Wings {}
Wings is tables.Shared { name = "wing" }

pub Wings is row_ids.Table {
  Key = Int
  fn column() -> row_ids.Column { Wings.whole().ids_in("id") }
}

pub fn wings() -> sql.Rows<Wings> { Wings.rows().read_only() }

pub fn editable_wings(_: Staff<Text>) -> sql.Writable<Wings, sql.Everyone> { Wings.rows() }

pub type Rules {}
Rules is tables.Shared { name = "staffing_rule" }

pub Rules is row_ids.Table {
  Key = Int
  fn column() -> row_ids.Column { Rules.whole().ids_in("id") }
}

pub fn rules() -> sql.Rows<Rules> { Rules.rows().read_only() }

pub fn editable_rules(_: Staff<Text>) -> sql.Writable<Rules, sql.Everyone> { Rules.rows() }

pub type BedCounts {}
BedCounts is tables.Shared { name = "bed_count" }

pub BedCounts is row_ids.Table {
  Key = Int
  fn column() -> row_ids.Column { BedCounts.whole().ids_in("id") }
}

pub fn bed_counts() -> sql.Rows<BedCounts> { BedCounts.rows().read_only() }

pub fn editable_bed_counts(_: Staff<Text>) -> sql.Writable<BedCounts, sql.Everyone> {
  BedCounts.rows()
}

// ## Shifts

pub type Shifts {}

Shifts is tables.Shared {
  name = "shift"
  fixed = ["person_id"]
}

pub Shifts is row_ids.Table {
  Key = Int
  fn column() -> row_ids.Column { Shifts.whole().ids_in("id") }
}

pub fn shifts() -> sql.Rows<Shifts> { Shifts.rows().read_only() }

pub fn editable_shifts(_: Staff<Text>) -> sql.Writable<Shifts, sql.Everyone> { Shifts.rows() }

pub type Departures {}

Departures is tables.Shared {
  name = "departure"
  fixed = ["shift_id", "kind", "relief_id"]
}

pub Departures is row_ids.Table {
  Key = Int
  fn column() -> row_ids.Column { Departures.whole().ids_in("id") }
}

pub fn departures() -> sql.Rows<Departures> { Departures.rows().read_only() }

pub fn all_editable_departures(_: Staff<Text>) -> sql.Writable<Departures, sql.Everyone> {
  Departures.rows()
}

// A coordinator may record anything for anyone, and an aide only their own breaks and moves.
pub fn editable_departures(user: MaybeStaff<Text>) -> sql.Writable<Departures, sql.Everyone> {
  if user.staff is not none { return Departures.rows() }
  me = user.caller.id.to_int() else panic("sign_in only returns a person's id")
  Departures.rows().restrict_to("""
    kind <> 'absence'
    and shift_id in (select shift.id from {Shifts.rows()} where shift.person_id = {me})
    """)
}
