// The routes for breaks, moves and absences. Each is a departure from a shift: a time when the
// person isn't simply on the shift's wing.
import error
import format
import json { Json }
import sql { Row }
import server/db { Page, Tx }
import server/http { Created, SignedIn }
import server/owned
import server/row
import server/row_ids { Id }
import server/verbs { Verbs }
import ./access { Departures, User, Writer }
import ./core/corrections { Correction }
import ./core/safety
import ./core/shifts { Shift, WingId }
import ./core/spans { Span }
import ./schedule
import ./snapshot { Snapshot }
import ./times { SpanView, Time, minute_of, time_of }
import ./wings

pub fn add_routes(edit router: http.Router<User>) {
  router.query("GET /shifts/:id/departures", list_departures)
  router.change("POST /shifts/:id/breaks", add_break)
  router.change("POST /shifts/:id/moves", add_move)
  router.change("POST /shifts/:id/absences", add_absence)
  router.change("PATCH /departures/:id", change_departure)
  router.change("DELETE /departures/:id", delete_departure)
}

pub type Kind = on_break | moved | absent

Kind is Json {
  on_break as "break"
  moved as "move"
  absent as "absence"
}

Kind is Row {
  on_break as "break"
  moved as "move"
  absent as "absence"
}

pub data Departure is Json, Row {
  id: Id<Departures>,
  shift_id: Int,
  kind: Kind,
  wing_id: Int?,  // Only a move has one.
  starts_at: Time,
  ends_at: Time,
  relief_id: Int?,  // The move that a plan recorded to cover this break.
}

fn Departure.span(self) -> Span {
  Span { start: minute_of(@starts_at), end: minute_of(@ends_at) }
}

fn list_departures(
  _: SignedIn<User>,
  edit tx: Tx,
  id: Int,
  paging: owned.Wanted<200>,
) -> Page<Departure> {
  shift = schedule.find(edit tx, id)
  tx.page<Departure>(access.departures().where("shift_id = {shift.id}"), "id", paging.page())
}

// What really happened has to be recorded even if it left a wing short, or the reports would hide
// it. Someone who's asking first sends `only_if_safe`.
data NewBreak is Json { starts_at: Time, ends_at: Time, only_if_safe: Bool = false }
data NewMove is Json { wing_id: Int, starts_at: Time, ends_at: Time, only_if_safe: Bool = false }

// With no end, it lasts for the rest of the shift.
data NewAbsence is Json { starts_at: Time, ends_at: Time? = none }

data Draft { kind: Kind, wing_id: Int? = none, span: Span, only_if_safe: Bool = false }

// `unsafe_times` are those for which `only_if_safe` would have refused it.
data Recorded is Json { departure: format.Flat<Departure>, unsafe_times: List<SpanView> }

fn add_break(user: Writer, edit tx: Tx, id: Int, new: NewBreak) -> Created<Recorded> {
  shift = schedule.find(edit tx, id)
  span = times.span_between(new.starts_at, new.ends_at, "ends_at")
  record(edit tx, user, shift, Draft { kind: :on_break, span, only_if_safe: new.only_if_safe })
}

fn add_move(user: Writer, edit tx: Tx, id: Int, new: NewMove) -> Created<Recorded> {
  (shift, wing) = (schedule.find(edit tx, id), wings.find(edit tx, new.wing_id))
  span = times.span_between(new.starts_at, new.ends_at, "ends_at")
  draft = Draft { kind: :moved, wing_id: wing.id.value, span, only_if_safe: new.only_if_safe }
  record(edit tx, user, shift, draft)
}

fn add_absence(user: Writer, edit tx: Tx, id: Int, new: NewAbsence) -> Created<Recorded> {
  shift = schedule.find(edit tx, id)
  span = times.span_between(new.starts_at, new.ends_at else shift.ends_at, "ends_at")
  record(edit tx, user, shift, Draft { kind: :absent, span })
}

// Transactions are serializable, so of two people who each rely on the other staying, the second
// sees that the first has gone.
fn record(edit tx: Tx, user: Writer, shift: schedule.Shift, draft: Draft) -> Created<Recorded> {
  // Someone who asks first is only accepted if it's safe, by the roster that this transaction read.
  claim if succeeds and draft.only_if_safe {
    any snapshot.load(_, loaded) returned found {
      loaded == draft.span and any at, theirs in found.roster {
        theirs.id == shift.id.value
          and safety.is_safe(
            found.wings,
            found.roster,
            at,
            draft.wing_id.map(id => WingId(id)),
            draft.span,
          )
      }
    }
  }

  span = draft.span
  check_inside(shift, span)
  home = snapshot.load(edit tx, span)
  who = home.index_of(shift.id.value)
  destination = draft.wing_id.map(id => WingId(id))
  unsafe_times = safety.unsafe_parts(home.wings, home.roster, who, destination, span)

  // This comes before the refusal, which undoes it, so that the wrong person always gets 403.
  editable = access.editable_departures(user)
  departure = insert(edit tx, editable, shift.id.value, draft.kind, draft.wing_id, span)
  Created(accept_or_refuse(departure, unsafe_times, draft.only_if_safe))
}

pub fn insert(
  edit tx: Tx,
  editable: sql.Writable<Departures, sql.Everyone>,
  shift_id: Int,
  kind: Kind,
  wing_id: Int?,
  span: Span,
  relief_id: Int? = none,
) -> Departure {
  row.required(tx.execute_one<Departure>("""
    insert into {editable} (shift_id, kind, wing_id, starts_at, ends_at, relief_id)
    values ({shift_id}, {kind}, {wing_id}, {time_of(span.start)}, {time_of(span.end)}, {relief_id})
    returning *
    """))
}

// The database checks this too, but only after every minute of the span has been looked at.
fn check_inside(shift: schedule.Shift, span: Span) {
  if not shift.span().contains(span) { fail outside_shift() }
}

pub fn outside_shift() -> error.Error {
  error.conflict("A shift's breaks, moves and absences have to be inside it.")
}

// A refusal undoes whatever the request has saved.
fn accept_or_refuse(departure: Departure, unsafe_times: [Span], only_if_safe: Bool) -> Recorded {
  if only_if_safe and not unsafe_times.is_empty() {
    fail error.conflict(
      "This person can't be spared then, or is away during the move.",
      code: "unsafe",
    )
  }

  Recorded { departure: format.Flat(departure), unsafe_times: unsafe_times.map(times.view) }
}

data Changes { starts_at: Time?, ends_at: Time?, only_if_safe: Bool = false }
Changes is Json { null_is_none = false }

// The reply is this departure, with these times.
spec fn Recorded.shows(self, departure: Departure, span: Span) -> Bool {
  @departure.value.id == departure.id and @departure.value.span() == span
}

// This puts the record right, as when a break runs long. A break's relief gets the same times.
fn change_departure(user: Writer, edit tx: Tx, id: Int, changes: Changes) -> Recorded {
  // Someone who asks first is only accepted if the times in the reply were judged to be safe.
  claim if succeeds and changes.only_if_safe {
    any judge(_, judged, _, span) returned unsafe_times {
      result.shows(judged, span) and unsafe_times.is_empty()
    }
  }

  editable = access.editable_departures(user)
  before = error.found(tx.find<Departure>(editable, id))
  span = times.span_between(
    changes.starts_at else before.starts_at,
    changes.ends_at else before.ends_at,
    "ends_at",
  )
  relief = find_relief(edit tx, user, before)
  unsafe_times = judge(edit tx, before, relief, span)

  if relief is some(move) { _ = save_times(edit tx, editable, move, span) }
  after = save_times(edit tx, editable, before, span)
  accept_or_refuse(after, unsafe_times, changes.only_if_safe)
}

fn save_times(
  edit tx: Tx,
  editable: sql.Writable<Departures, sql.Everyone>,
  before: Departure,
  span: Span,
) -> Departure {
  after = Departure { ..before, starts_at: time_of(span.start), ends_at: time_of(span.end) }
  tx.save(editable, before, after)
  after
}

// Returns the times that are unsafe if the departure, and any relief, get this span. Fails with 409
// unless that's inside each one's shift. Call it before saving either.
fn judge(edit tx: Tx, departure: Departure, relief: Departure?, span: Span) -> List<Span> {
  // The roster is read for each old time as well as the new, since cut minutes are judged too.
  claim if succeeds {
    any snapshot.load_with_entries(_, loaded, _) returned found {
      loaded.contains(span) and has_all_of(loaded, departure) and any who, ours in found.roster {
        ours.id == departure.shift_id
          and correction_in(found, ours, departure, span) is some(first)
          and match relief {
            none => result == corrections.unsafe_parts(found.wings, found.roster, who, first)
            some(move) => has_all_of(loaded, move) and any helper, theirs in found.roster {
              theirs.id == move.shift_id
                and helper != who
                and correction_in(found, theirs, move, span) is some(second)
                and result == corrections.unsafe_parts_together(
                  found.wings, found.roster, who, first, helper, second,
                )
            }
          }
      }
    }
  }

  check_inside(schedule.find(edit tx, departure.shift_id), span)
  var window = span.stretched_over(departure.span()), ids: List<Int> = [departure.id.value]
  if relief is some(move) {
    check_inside(schedule.find(edit tx, move.shift_id), span)
    window = window.stretched_over(move.span())
    ids.push(move.id.value)
  }

  home = snapshot.load_with_entries(edit tx, window, ids)
  (who, first) = locate(home, departure, span)
  move = relief else return corrections.unsafe_parts(home.wings, home.roster, who, first)
  (helper, second) = locate(home, move, span)
  corrections.unsafe_parts_together(home.wings, home.roster, who, first, helper, second)
}

// Returns the index of the departure's shift, and the correction that gives it this span.
fn locate(home: Snapshot, departure: Departure, span: Span) -> (Size, Correction) {
  (home.index_of(departure.shift_id), Correction { entry: home.entry_of(departure.id.value), span })
}

spec fn has_all_of(window: Span, departure: Departure) -> Bool {
  window.start <= minute_of(departure.starts_at) and minute_of(departure.ends_at) <= window.end
}

// The correction that gives the departure this span, if the snapshot puts it in this shift.
spec fn correction_in(
  home: Snapshot,
  shift: Shift,
  departure: Departure,
  span: Span,
) -> Correction? {
  entry = try home.entries.get(departure.id.value)
  if entry.is_in(shift) { Correction { entry, span } } else { none }
}

// A relief is someone else's move, so it isn't found for an aide, whose break changes alone.
fn find_relief(edit tx: Tx, user: Writer, departure: Departure) -> Departure? {
  tx.find<Departure>(access.editable_departures(user), try departure.relief_id)
}

fn delete_departure(user: Writer, edit tx: Tx, id: Int) {
  editable = access.editable_departures(user)
  departure = error.found(tx.find<Departure>(editable, id))
  tx.delete(editable, departure)

  // The relief is judged with its break already gone.
  relief = find_relief(edit tx, user, departure) else return
  if can_drop(edit tx, relief) { tx.delete(editable, relief) }
}

fn can_drop(edit tx: Tx, move: Departure) -> Bool {
  home = snapshot.load_with_entries(edit tx, move.span(), [move.id.value])
  (who, entry) = (home.index_of(move.shift_id), home.entry_of(move.id.value))
  corrections.can_drop(home.wings, home.roster, who, entry)
}
