// The routes that correct and delete a departure.
import error
import json { Json }
import sql
import server/db { Tx }
import server/http
import server/verbs { Verbs }
import ./access { Departures, User, Writer }
import ./asking_first
import ./core/corrections { Correction }
import ./core/shifts { Shift }
import ./core/spans { Span }
import ./departures { Departure, Recorded }
import ./reliefs
import ./schedule
import ./snapshot { Snapshot }
import ./times { Time, minute_of, span_of, time_of }

pub fn add_routes(edit router: http.Router<User>) {
  // Each of these writes refuses `only_if_safe` in its URL.
  claim before http.Router.adds(_, route, _) { asking_first.is_checked_if_it_writes(route) }

  router.change("PATCH /departures/:id", change_departure)
  router.change("DELETE /departures/:id", delete_departure)
}

// ## Correcting

data Changes { starts_at: Time?, ends_at: Time?, only_if_safe: Bool = false }
Changes is Json { null_is_none = false }

// The reply is this departure, with these times.
spec fn shows(reply: Recorded, departure: Departure, span: Span) -> Bool {
  shown = reply.departure.value
  shown.id == departure.id and span_of(shown.starts_at, shown.ends_at) == span
}

// This puts the record right, as when a break runs long. A break's relief gets the same times.
fn change_departure(user: Writer, edit tx: Tx, id: Int, changes: Changes) -> Recorded {
  // Someone who asks first is only accepted if the times in the reply were judged to be safe.
  claim if succeeds and changes.only_if_safe {
    any judge(_, judged, _, span) returned unsafe_times {
      shows(result, judged, span) and unsafe_times.is_empty()
    }
  }

  editable = access.editable_departures(user)
  before = error.found(tx.find<Departure>(editable, id))
  span = times.span_between(
    changes.starts_at else before.starts_at,
    changes.ends_at else before.ends_at,
    "ends_at",
  )
  relief = reliefs.find(edit tx, user, before)
  unsafe_times = judge(edit tx, before, relief, span)

  if relief is some(move) { _ = save_times(edit tx, editable, move, span) }
  after = save_times(edit tx, editable, before, span)
  departures.accept_or_refuse(after, unsafe_times, changes.only_if_safe)
}

fn save_times(
  edit tx: Tx,
  editable: sql.Writable<Departures, sql.Everyone>,
  before: Departure,
  span: Span,
) -> Departure {
  after = Departure { ..before, starts_at: time_of(span.start), ends_at: time_of(span.end) }
  tx.save(editable, before, after)
  after
}

// Returns the times that are unsafe if the departure, and any relief, get this span. Fails with 409
// unless that's inside each one's shift. Call it before saving either.
fn judge(edit tx: Tx, departure: Departure, relief: Departure?, span: Span) -> List<Span> {
  // The roster is read for each old time as well as the new, since cut minutes are judged too.
  claim if succeeds {
    any snapshot.load_with_entries(_, loaded, _) returned found {
      loaded.contains(span) and has_all_of(loaded, departure) and any who, ours in found.roster {
        ours.id == departure.shift_id
          and correction_in(found, ours, departure, span) is some(first)
          and match relief {
            none => result == corrections.unsafe_parts(found.wings, found.roster, who, first)
            some(move) => has_all_of(loaded, move) and any helper, theirs in found.roster {
              theirs.id == move.shift_id
                and helper != who
                and correction_in(found, theirs, move, span) is some(second)
                and result == corrections.unsafe_parts_together(
                  found.wings, found.roster, who, first, helper, second,
                )
            }
          }
      }
    }
  }

  departures.check_inside(schedule.find(edit tx, departure.shift_id), span)
  var window = span.stretched_over(span_of(departure.starts_at, departure.ends_at))
  var ids: List<Int> = [departure.id.value]
  if relief is some(move) {
    departures.check_inside(schedule.find(edit tx, move.shift_id), span)
    window = window.stretched_over(span_of(move.starts_at, move.ends_at))
    ids.push(move.id.value)
  }

  home = snapshot.load_with_entries(edit tx, window, ids)
  (who, first) = locate(home, departure, span)
  move = relief else return corrections.unsafe_parts(home.wings, home.roster, who, first)
  (helper, second) = locate(home, move, span)
  corrections.unsafe_parts_together(home.wings, home.roster, who, first, helper, second)
}

// Returns the index of the departure's shift, and the correction that gives it this span.
fn locate(home: Snapshot, departure: Departure, span: Span) -> (Size, Correction) {
  (home.index_of(departure.shift_id), Correction { entry: home.entry_of(departure.id.value), span })
}

spec fn has_all_of(window: Span, departure: Departure) -> Bool {
  window.start <= minute_of(departure.starts_at) and minute_of(departure.ends_at) <= window.end
}

// The correction that gives the departure this span, if the snapshot puts it in this shift.
spec fn correction_in(
  home: Snapshot,
  shift: Shift,
  departure: Departure,
  span: Span,
) -> Correction? {
  entry = try home.entries.get(departure.id.value)
  if entry.is_in(shift) { Correction { entry, span } } else { none }
}

// ## Deleting

fn delete_departure(user: Writer, edit tx: Tx, id: Int) {
  editable = access.editable_departures(user)
  departure = error.found(tx.find<Departure>(editable, id))
  tx.delete(editable, departure)
  reliefs.delete_if_safe(edit tx, user, departure)
}
