// The routes for breaks, moves and absences. Each is a departure from a shift: a time when the
// person isn't simply on the shift's wing.
import error
import json { Json }
import sql { Row }
import server/db { Page, Tx }
import server/http { Created, MaybeStaff, SignedIn }
import server/owned
import server/row
import server/row_ids { Id }
import server/verbs { Verbs }
import ./access { Departures }
import ./core/spans { Span }
import ./schedule
import ./times { Time, time_of }
import ./wings

pub fn add_routes(edit router: http.Router<Text>) {
  router.query("GET /shifts/:id/departures", list_departures)
  router.change("POST /shifts/:id/breaks", add_break)
  router.change("POST /shifts/:id/moves", add_move)
  router.change("POST /shifts/:id/absences", add_absence)
  router.change("PATCH /departures/:id", change_departure)
  router.change("DELETE /departures/:id", delete_departure)
}

type Kind = on_break | moved | absent

Kind is Json {
  on_break as "break"
  moved as "move"
  absent as "absence"
}

Kind is Row {
  on_break as "break"
  moved as "move"
  absent as "absence"
}

data Departure is Json, Row {
  id: Id<Departures>,
  shift_id: Int,
  kind: Kind,
  wing_id: Int?,  // Only a move has one.
  starts_at: Time,
  ends_at: Time,
}

fn list_departures(
  _: SignedIn<Text>,
  edit tx: Tx,
  id: Int,
  paging: owned.Wanted<200>,
) -> Page<Departure> {
  shift = schedule.find(edit tx, id)
  tx.page<Departure>(access.departures().where("shift_id = {shift.id}"), "id", paging.page())
}

data NewBreak is Json { starts_at: Time, ends_at: Time }
data NewMove is Json { wing_id: Int, starts_at: Time, ends_at: Time }

// With no end, it lasts for the rest of the shift.
data NewAbsence is Json { starts_at: Time, ends_at: Time? = none }

fn add_break(user: MaybeStaff<Text>, edit tx: Tx, id: Int, new: NewBreak) -> Created<Departure> {
  shift = schedule.find(edit tx, id)
  span = times.span_between(new.starts_at, new.ends_at, "ends_at")
  Created(record(edit tx, user, shift, :on_break, none, span))
}

fn add_move(user: MaybeStaff<Text>, edit tx: Tx, id: Int, new: NewMove) -> Created<Departure> {
  (shift, wing) = (schedule.find(edit tx, id), wings.find(edit tx, new.wing_id))
  span = times.span_between(new.starts_at, new.ends_at, "ends_at")
  Created(record(edit tx, user, shift, :moved, wing.id.value, span))
}

fn add_absence(
  user: MaybeStaff<Text>,
  edit tx: Tx,
  id: Int,
  new: NewAbsence,
) -> Created<Departure> {
  shift = schedule.find(edit tx, id)
  span = times.span_between(new.starts_at, new.ends_at else shift.ends_at, "ends_at")
  Created(record(edit tx, user, shift, :absent, none, span))
}

// The database refuses a departure that isn't inside its shift.
fn record(
  edit tx: Tx,
  user: MaybeStaff<Text>,
  shift: schedule.Shift,
  kind: Kind,
  wing_id: Int?,
  span: Span,
) -> Departure {
  row.required(tx.execute_one<Departure>("""
    insert into {access.editable_departures(user)} (shift_id, kind, wing_id, starts_at, ends_at)
    values ({shift.id}, {kind}, {wing_id}, {time_of(span.start)}, {time_of(span.end)})
    returning *
    """))
}

data Changes { starts_at: Time?, ends_at: Time? }
Changes is Json { null_is_none = false }

// This puts the record right, as when a break runs long.
fn change_departure(user: MaybeStaff<Text>, edit tx: Tx, id: Int, changes: Changes) -> Departure {
  editable = access.editable_departures(user)
  before = error.found(tx.find<Departure>(editable, id))
  after = Departure {
    ..before,
    starts_at: changes.starts_at else before.starts_at,
    ends_at: changes.ends_at else before.ends_at,
  }

  _ = times.span_between(after.starts_at, after.ends_at, "ends_at")
  tx.save(editable, before, after)
  after
}

fn delete_departure(user: MaybeStaff<Text>, edit tx: Tx, id: Int) {
  tx.must_change("delete from {access.editable_departures(user)} where id = {id}")
}
