// The routes for breaks, moves and absences. Each is a departure from a shift: a time when the
// person isn't simply on the shift's wing.
import error
import format
import json { Json }
import sql { Row }
import server/db { Page, Tx }
import server/http { Created, SignedIn }
import server/owned
import server/row
import server/row_ids { Id }
import server/verbs { Verbs }
import ./access { Departures, User, Writer }
import ./core/corrections { Correction }
import ./core/safety
import ./core/shifts { WingId }
import ./core/spans { Span }
import ./schedule
import ./snapshot
import ./times { SpanView, Time, minute_of, time_of }
import ./wings

pub fn add_routes(edit router: http.Router<User>) {
  router.query("GET /shifts/:id/departures", list_departures)
  router.change("POST /shifts/:id/breaks", add_break)
  router.change("POST /shifts/:id/moves", add_move)
  router.change("POST /shifts/:id/absences", add_absence)
  router.change("PATCH /departures/:id", change_departure)
  router.change("DELETE /departures/:id", delete_departure)
}

pub type Kind = on_break | moved | absent

Kind is Json {
  on_break as "break"
  moved as "move"
  absent as "absence"
}

Kind is Row {
  on_break as "break"
  moved as "move"
  absent as "absence"
}

pub data Departure is Json, Row {
  id: Id<Departures>,
  shift_id: Int,
  kind: Kind,
  wing_id: Int?,  // Only a move has one.
  starts_at: Time,
  ends_at: Time,
  relief_id: Int?,  // The move that a plan recorded to cover this break.
}

fn Departure.span(self) -> Span {
  Span { start: minute_of(@starts_at), end: minute_of(@ends_at) }
}

fn list_departures(
  _: SignedIn<User>,
  edit tx: Tx,
  id: Int,
  paging: owned.Wanted<200>,
) -> Page<Departure> {
  shift = schedule.find(edit tx, id)
  tx.page<Departure>(access.departures().where("shift_id = {shift.id}"), "id", paging.page())
}

// What really happened has to be recorded even if it left a wing short, or the reports would hide
// it. Someone who's asking first sends `only_if_safe`.
data NewBreak is Json { starts_at: Time, ends_at: Time, only_if_safe: Bool = false }
data NewMove is Json { wing_id: Int, starts_at: Time, ends_at: Time, only_if_safe: Bool = false }

// With no end, it lasts for the rest of the shift.
data NewAbsence is Json { starts_at: Time, ends_at: Time? = none }

data Draft { kind: Kind, wing_id: Int? = none, span: Span, only_if_safe: Bool = false }

// `unsafe_times` are those for which `only_if_safe` would have refused it.
data Recorded is Json { departure: format.Flat<Departure>, unsafe_times: List<SpanView> }

fn add_break(user: Writer, edit tx: Tx, id: Int, new: NewBreak) -> Created<Recorded> {
  shift = schedule.find(edit tx, id)
  span = times.span_between(new.starts_at, new.ends_at, "ends_at")
  record(edit tx, user, shift, Draft { kind: :on_break, span, only_if_safe: new.only_if_safe })
}

fn add_move(user: Writer, edit tx: Tx, id: Int, new: NewMove) -> Created<Recorded> {
  (shift, wing) = (schedule.find(edit tx, id), wings.find(edit tx, new.wing_id))
  span = times.span_between(new.starts_at, new.ends_at, "ends_at")
  draft = Draft { kind: :moved, wing_id: wing.id.value, span, only_if_safe: new.only_if_safe }
  record(edit tx, user, shift, draft)
}

fn add_absence(user: Writer, edit tx: Tx, id: Int, new: NewAbsence) -> Created<Recorded> {
  shift = schedule.find(edit tx, id)
  span = times.span_between(new.starts_at, new.ends_at else shift.ends_at, "ends_at")
  record(edit tx, user, shift, Draft { kind: :absent, span })
}

// Transactions are serializable, so of two people who each rely on the other staying, the second
// sees that the first has gone.
fn record(edit tx: Tx, user: Writer, shift: schedule.Shift, draft: Draft) -> Created<Recorded> {
  // Someone who asks first is only accepted if it's safe, by the roster that this transaction read.
  claim if succeeds and draft.only_if_safe {
    any snapshot.load(_, loaded) returned found {
      loaded == draft.span and any at, theirs in found.roster {
        theirs.id == shift.id.value
          and safety.is_safe(
            found.wings,
            found.roster,
            at,
            draft.wing_id.map(id => WingId(id)),
            draft.span,
          )
      }
    }
  }

  span = draft.span
  check_inside(shift, span)
  home = snapshot.load(edit tx, span)
  who = home.index_of(shift.id.value)
  destination = draft.wing_id.map(id => WingId(id))
  unsafe_times = safety.unsafe_parts(home.wings, home.roster, who, destination, span)

  // This comes before the refusal, which undoes it, so that the wrong person always gets 403.
  editable = access.editable_departures(user)
  departure = insert(edit tx, editable, shift.id.value, draft.kind, draft.wing_id, span)
  Created(accept_or_refuse(departure, unsafe_times, draft.only_if_safe))
}

pub fn insert(
  edit tx: Tx,
  editable: sql.Writable<Departures, sql.Everyone>,
  shift_id: Int,
  kind: Kind,
  wing_id: Int?,
  span: Span,
  relief_id: Int? = none,
) -> Departure {
  row.required(tx.execute_one<Departure>("""
    insert into {editable} (shift_id, kind, wing_id, starts_at, ends_at, relief_id)
    values ({shift_id}, {kind}, {wing_id}, {time_of(span.start)}, {time_of(span.end)}, {relief_id})
    returning *
    """))
}

// The database checks this too, but only after every minute of the span has been looked at.
fn check_inside(shift: schedule.Shift, span: Span) {
  if not shift.span().contains(span) { fail outside_shift() }
}

pub fn outside_shift() -> error.Error {
  error.conflict("A shift's breaks, moves and absences have to be inside it.")
}

// A refusal undoes whatever the request has saved.
fn accept_or_refuse(departure: Departure, unsafe_times: [Span], only_if_safe: Bool) -> Recorded {
  if only_if_safe and not unsafe_times.is_empty() {
    fail error.conflict(
      "This person can't be spared then, or is away during the move.",
      code: "unsafe",
    )
  }

  Recorded { departure: format.Flat(departure), unsafe_times: unsafe_times.map(times.view) }
}

data Changes { starts_at: Time?, ends_at: Time?, only_if_safe: Bool = false }
Changes is Json { null_is_none = false }

// The reply is this departure, with these times.
spec fn Recorded.shows(self, departure: Departure, span: Span) -> Bool {
  @departure.value.id == departure.id and @departure.value.span() == span
}

// This puts the record right, as when a break runs long.
fn change_departure(user: Writer, edit tx: Tx, id: Int, changes: Changes) -> Recorded {
  // Someone who asks first is only accepted if the times in the reply were judged to be safe.
  claim if succeeds and changes.only_if_safe {
    (any judge_correction(_, judged, span) returned unsafe_times {
      result.shows(judged, span) and unsafe_times.is_empty()
    })
      or any judge_with_relief(_, judged, _, span) returned unsafe_times {
        result.shows(judged, span) and unsafe_times.is_empty()
      }
  }

  editable = access.editable_departures(user)
  before = error.found(tx.find<Departure>(editable, id))
  after = Departure {
    ..before,
    starts_at: changes.starts_at else before.starts_at,
    ends_at: changes.ends_at else before.ends_at,
  }

  span = times.span_between(after.starts_at, after.ends_at, "ends_at")
  check_inside(schedule.find(edit tx, before.shift_id), span)

  unsafe_times = match find_relief(edit tx, user, before) {
    some(move) => {
      judged = judge_with_relief(edit tx, before, move, span)
      followed = Departure { ..move, starts_at: after.starts_at, ends_at: after.ends_at }
      tx.save(editable, move, followed)
      judged
    }
    none => judge_correction(edit tx, before, span)
  }

  tx.save(editable, before, after)
  accept_or_refuse(after, unsafe_times, changes.only_if_safe)
}

// A relief is someone else's move, so it isn't found for an aide, whose break changes alone.
fn find_relief(edit tx: Tx, user: Writer, departure: Departure) -> Departure? {
  tx.find<Departure>(access.editable_departures(user), try departure.relief_id)
}

// Returns the times that are unsafe if the departure gets this span. Call it before saving that.
fn judge_correction(edit tx: Tx, departure: Departure, span: Span) -> List<Span> {
  // The roster is read for the old time as well as the new, since cut minutes are judged too.
  claim if succeeds {
    any snapshot.load(_, loaded) returned found {
      loaded.start <= min(span.start, minute_of(departure.starts_at))
        and loaded.end >= max(span.end, minute_of(departure.ends_at))
        and any snapshot.entry_of(_, _, departure_id, _) returned entry {
          departure_id == departure.id.value and any at, theirs in found.roster {
            theirs.id == departure.shift_id
              and entry.is_in(theirs)
              and result == corrections.unsafe_parts(found.wings, found.roster, at, Correction {
                entry,
                span,
              })
          }
        }
    }
  }

  home = snapshot.load(edit tx, span.stretched_over(departure.span()))
  who = home.index_of(departure.shift_id)
  is_move = departure.kind == :moved
  entry = snapshot.entry_of(edit tx, departure.shift_id, departure.id.value, is_move)
  corrections.unsafe_parts(home.wings, home.roster, who, Correction { entry, span })
}

// Like `judge_correction`, for a break and its relief, which both get this span. Fails with 409
// unless that's inside the helper's shift.
fn judge_with_relief(edit tx: Tx, rest: Departure, relief: Departure, span: Span) -> List<Span> {
  // The roster is read for both old times, which differ if either was corrected by itself.
  claim if succeeds {
    any snapshot.load(_, loaded) returned found {
      [span, rest.span(), relief.span()].all(time => loaded.contains(time))
        and any corrections.unsafe_parts_together(
          wings, roster, who, away, helper, move,
        ) returned parts {
          wings == found.wings
            and roster == found.roster
            and roster[who].id == rest.shift_id
            and roster[helper].id == relief.shift_id
            and away.span == span
            and move.span == span
            and result == parts
        }
    }
  }

  check_inside(schedule.find(edit tx, relief.shift_id), span)
  home = snapshot.load(edit tx, span.stretched_over(rest.span()).stretched_over(relief.span()))
  rest_entry = snapshot.entry_of(edit tx, rest.shift_id, rest.id.value, is_move: false)
  relief_entry = snapshot.entry_of(edit tx, relief.shift_id, relief.id.value, is_move: true)
  corrections.unsafe_parts_together(
    home.wings,
    home.roster,
    home.index_of(rest.shift_id),
    Correction { entry: rest_entry, span },
    home.index_of(relief.shift_id),
    Correction { entry: relief_entry, span },
  )
}

fn delete_departure(user: Writer, edit tx: Tx, id: Int) {
  editable = access.editable_departures(user)
  departure = error.found(tx.find<Departure>(editable, id))
  tx.delete(editable, departure)

  // The relief is judged with its break already gone.
  relief = find_relief(edit tx, user, departure) else return
  if can_drop(edit tx, relief) { tx.delete(editable, relief) }
}

fn can_drop(edit tx: Tx, move: Departure) -> Bool {
  home = snapshot.load(edit tx, move.span())
  :move(at) = snapshot.entry_of(edit tx, move.shift_id, move.id.value, is_move: true)
    else panic("a move's entry was asked for")
  corrections.can_drop_move(home.wings, home.roster, home.index_of(move.shift_id), at)
}
