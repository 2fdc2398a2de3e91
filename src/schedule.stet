// The routes for shifts.
import error
import json { Json }
import sql { Row }
import server/db { Page, Tx }
import server/http { Created, SignedIn }
import server/owned
import server/row
import server/row_ids { Id }
import server/verbs { Verbs }
import ./access { Coordinator, Shifts, User }
import ./asking_first
import ./people
import ./reliefs
import ./times { Time }
import ./wings

pub fn add_routes(edit router: http.Router<User>) {
  // Each of these writes refuses `only_if_safe` in its URL.
  claim before http.Router.adds(_, route, _) { asking_first.is_checked_if_it_writes(route) }

  router.read("GET /shifts", list_shifts)
  router.query("GET /shifts/:id", (_: SignedIn<User>, edit tx: Tx, id: Int) => find(edit tx, id))
  router.change("POST /shifts", add_shift)
  router.change("PATCH /shifts/:id", change_shift)
  router.change("DELETE /shifts/:id", delete_shift)
}

// This catches a mistyped date, and bounds the search for breaks and cover.
const longest_shift = 48h

data NewShift is Json { person_id: Int, wing_id: Int, starts_at: Time, ends_at: Time }

pub data Shift is Json, Row {
  id: Id<Shifts>,
  person_id: Int,
  wing_id: Int,
  starts_at: Time,
  ends_at: Time,
}

// Fails with 404 if there's no such shift.
pub fn find(edit tx: Tx, id: Int) -> Shift { error.found(tx.find<Shift>(access.shifts(), id)) }

data Filter is http.Query { from: Time?, to: Time?, person_id: Int?, wing_id: Int? }

fn list_shifts(_: SignedIn<User>, filter: Filter, paging: owned.Wanted<200>) -> Page<Shift> {
  var rows = access.shifts()
  if filter.from is some(from) { rows = rows.where("ends_at > {from}") }
  if filter.to is some(to) { rows = rows.where("starts_at < {to}") }
  if filter.person_id is some(id) { rows = rows.where("person_id = {id}") }
  if filter.wing_id is some(id) { rows = rows.where("wing_id = {id}") }
  db.page<Shift>(rows, "starts_at, id", paging.page())
}

fn add_shift(coordinator: Coordinator, edit tx: Tx, new: NewShift) -> Created<Shift> {
  check_length(new.starts_at, new.ends_at)
  (person, wing) = (people.find(edit tx, new.person_id), wings.find(edit tx, new.wing_id))
  check_free(edit tx, access.shifts(), new.person_id, new.starts_at, new.ends_at)
  Created(row.required(tx.execute_one<Shift>("""
    insert into {access.editable_shifts(coordinator)} (person_id, wing_id, starts_at, ends_at)
    values ({person.id}, {wing.id}, {new.starts_at}, {new.ends_at}) returning *
    """)))
}

// A shift can't change hands, since its breaks and moves are its person's.
data Changes { wing_id: Int?, starts_at: Time?, ends_at: Time? }
Changes is Json { null_is_none = false }

fn change_shift(coordinator: Coordinator, edit tx: Tx, id: Int, changes: Changes) -> Shift {
  before = find(edit tx, id)
  after = Shift {
    ..before,
    wing_id: wings.find(edit tx, changes.wing_id else before.wing_id).id.value,
    starts_at: changes.starts_at else before.starts_at,
    ends_at: changes.ends_at else before.ends_at,
  }

  check_length(after.starts_at, after.ends_at)
  others = access.shifts().where("id <> {id}")
  check_free(edit tx, others, after.person_id, after.starts_at, after.ends_at)
  tx.save(access.editable_shifts(coordinator), before, after)

  // An absence for the rest of the shift follows its end. One that would have no minutes is left
  // outside the shift, so the database refuses the change, as it does for any other departure.
  tx.execute("""
    update {access.all_editable_departures(coordinator)} set ends_at = {after.ends_at}
    where shift_id = {id} and kind = 'absence'
      and ends_at = {before.ends_at} and starts_at < {after.ends_at}
    """)
  after
}

fn check_length(starts_at: Time, ends_at: Time) {
  length = ends_at.moment() - starts_at.moment()
  if length <= 0s or length > longest_shift {
    refusal = error.bad_request("A shift has to last from a minute to 48 hours.")
    fail error.with_field(refusal, "ends_at")
  }
}

// A constraint would refuse the overlap too, but without saying what's wrong.
fn check_free(edit tx: Tx, others: sql.Rows<Shifts>, person_id: Int, start: Time, end: Time) {
  clash = tx.one<Int>("""
    select id from {others}
    where person_id = {person_id} and starts_at < {end} and ends_at > {start} limit 1
    """)
  if clash is not none {
    fail error.conflict("That person has another shift at that time.", code: "shifts_overlap")
  }
}

fn delete_shift(coordinator: Coordinator, edit tx: Tx, id: Int) {
  // The database deletes the shift's own departures, but its breaks' reliefs are in other shifts.
  reliefs.delete_for_shift(edit tx, coordinator, id)
  tx.must_change("delete from {access.editable_shifts(coordinator)} where id = {id}")
}
