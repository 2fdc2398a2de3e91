// The routes that record and list breaks, moves and absences. Each is a departure from a shift: a
// time when the person isn't simply on the shift's wing.
import error
import format
import json { Json }
import sql { Row }
import server/db { Page, Tx }
import server/http { Created, SignedIn }
import server/owned
import server/row
import server/row_ids { Id }
import server/verbs { Verbs }
import ./access { Departures, User, Writer }
import ./asking_first
import ./core/drafts { max_departures }
import ./core/safety
import ./core/shifts { WingId }
import ./core/spans { Span }
import ./schedule
import ./snapshot
import ./times { SpanView, Time, span_of, time_of }
import ./wings

pub fn add_routes(edit router: http.Router<User>) {
  // Each of these writes refuses `only_if_safe` in its URL.
  claim before http.Router.adds(_, route, _) { asking_first.is_checked_if_it_writes(route) }

  router.query("GET /shifts/:id/departures", list_departures)
  router.change("POST /shifts/:id/breaks", add_break)
  router.change("POST /shifts/:id/moves", add_move)
  router.change("POST /shifts/:id/absences", add_absence)
}

pub type Kind = on_break | moved | absent

Kind is Json {
  on_break as "break"
  moved as "move"
  absent as "absence"
}

Kind is Row {
  on_break as "break"
  moved as "move"
  absent as "absence"
}

pub data Departure is Json, Row {
  id: Id<Departures>,
  shift_id: Int,
  kind: Kind,
  wing_id: Int?,  // Only a move has one.
  starts_at: Time,
  ends_at: Time,
  relief_id: Int?,  // The move that a plan recorded to cover this break.
}

fn list_departures(
  _: SignedIn<User>,
  edit tx: Tx,
  id: Int,
  paging: owned.Wanted<200>,
) -> Page<Departure> {
  shift = schedule.find(edit tx, id)
  tx.page<Departure>(access.departures().where("shift_id = {shift.id}"), "id", paging.page())
}

// What really happened has to be recorded even if it left a wing short, or the reports would hide
// it. Someone who's asking first sends `only_if_safe`.
data NewBreak is Json { starts_at: Time, ends_at: Time, only_if_safe: Bool = false }
data NewMove is Json { wing_id: Int, starts_at: Time, ends_at: Time, only_if_safe: Bool = false }

// With no end, it lasts for the rest of the shift.
data NewAbsence is Json { starts_at: Time, ends_at: Time? = none }

data Requested { kind: Kind, wing_id: Int? = none, span: Span, only_if_safe: Bool = false }

// `unsafe_times` are those for which `only_if_safe` would have refused it.
pub data Recorded is Json { departure: format.Flat<Departure>, unsafe_times: List<SpanView> }

fn add_break(user: Writer, edit tx: Tx, id: Int, new: NewBreak) -> Created<Recorded> {
  shift = schedule.find(edit tx, id)
  span = times.span_between(new.starts_at, new.ends_at, "ends_at")
  record(edit tx, user, shift, Requested { kind: :on_break, span, only_if_safe: new.only_if_safe })
}

fn add_move(user: Writer, edit tx: Tx, id: Int, new: NewMove) -> Created<Recorded> {
  (shift, wing) = (schedule.find(edit tx, id), wings.find(edit tx, new.wing_id))
  span = times.span_between(new.starts_at, new.ends_at, "ends_at")
  requested = Requested {
    kind: :moved,
    wing_id: wing.id.value,
    span,
    only_if_safe: new.only_if_safe,
  }

  record(edit tx, user, shift, requested)
}

fn add_absence(user: Writer, edit tx: Tx, id: Int, new: NewAbsence) -> Created<Recorded> {
  shift = schedule.find(edit tx, id)
  span = times.span_between(new.starts_at, new.ends_at else shift.ends_at, "ends_at")
  record(edit tx, user, shift, Requested { kind: :absent, span })
}

// Transactions are serializable, so of two people who each rely on the other staying, the second
// sees that the first has gone.
fn record(
  edit tx: Tx,
  user: Writer,
  shift: schedule.Shift,
  requested: Requested,
) -> Created<Recorded> {
  // Someone who asks first is only accepted if it's safe, by the roster that this transaction read.
  claim if succeeds and requested.only_if_safe {
    any snapshot.load(_, loaded) returned found {
      loaded == requested.span and any at, theirs in found.roster {
        theirs.id == shift.id.value
          and safety.is_safe(
            found.wings,
            found.roster,
            at,
            requested.wing_id.map(id => WingId(id)),
            requested.span,
          )
      }
    }
  }

  span = requested.span
  check_inside(shift, span)
  home = snapshot.load(edit tx, span)
  who = home.index_of(shift.id.value)
  destination = requested.wing_id.map(id => WingId(id))
  unsafe_times = safety.unsafe_parts(home.wings, home.roster, who, destination, span)

  // This comes before the refusal, which undoes it, so that the wrong person always gets 403.
  editable = access.editable_departures(user)
  departure = insert(edit tx, editable, shift.id.value, requested.kind, requested.wing_id, span)
  Created(accept_or_refuse(departure, unsafe_times, requested.only_if_safe))
}

pub fn insert(
  edit tx: Tx,
  editable: sql.Writable<Departures, sql.Everyone>,
  shift_id: Int,
  kind: Kind,
  wing_id: Int?,
  span: Span,
  relief_id: Int? = none,
) -> Departure {
  row.required(tx.execute_one<Departure>("""
    insert into {editable} (shift_id, kind, wing_id, starts_at, ends_at, relief_id)
    values ({shift_id}, {kind}, {wing_id}, {time_of(span.start)}, {time_of(span.end)}, {relief_id})
    returning *
    """))
}

// The database checks this too, but only after every minute of the span has been looked at.
pub fn check_inside(shift: schedule.Shift, span: Span) {
  if not span_of(shift.starts_at, shift.ends_at).contains(span) { fail outside_shift() }
}

// The database refuses these two things in the same words. Its migrations can't share them, or the
// limit, so src/scenes/departures.tests keeps them alike.
pub fn outside_shift() -> error.Error {
  error.conflict("A shift's breaks, moves and absences have to be inside it.")
}

pub fn shift_is_full() -> error.Error {
  error.conflict("A shift can have at most {max_departures} breaks, moves and absences.")
}

// A refusal undoes whatever the request has saved.
pub fn accept_or_refuse(
  departure: Departure,
  unsafe_times: [Span],
  only_if_safe: Bool,
) -> Recorded {
  if only_if_safe and not unsafe_times.is_empty() {
    fail error.conflict(
      "This person can't be spared then, or is away during the move.",
      code: "unsafe",
    )
  }

  Recorded { departure: format.Flat(departure), unsafe_times: unsafe_times.map(times.view) }
}
