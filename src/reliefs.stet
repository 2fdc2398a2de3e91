// A relief is the move that a plan recorded to cover a break. It's corrected along with that break,
// and this module finds it and decides when it's deleted.
import server/db { Tx }
import ./access { Coordinator, Writer }
import ./core/corrections
import ./departures { Departure }
import ./snapshot
import ./times

// A relief is someone else's move, so it isn't found for an aide, whose break changes alone.
pub fn find(edit tx: Tx, user: Writer, departure: Departure) -> Departure? {
  tx.find<Departure>(access.editable_departures(user), try departure.relief_id)
}

// Deletes the departure's relief, if it has one and every minute can safely be cut from it. Call it
// after deleting the departure, so that the relief is judged with its break already gone.
pub fn delete_if_safe(edit tx: Tx, user: Writer, deleted: Departure) {
  move = find(edit tx, user, deleted) else return
  span = times.span_of(move.starts_at, move.ends_at)
  home = snapshot.load_with_entries(edit tx, span, [move.id.value])
  (helper, entry) = (home.index_of(move.shift_id), home.entry_of(move.id.value))
  if corrections.can_drop(home.wings, home.roster, helper, entry) {
    tx.delete(access.editable_departures(user), move)
  }
}

// Deletes the reliefs of all of the shift's breaks, safe or not.
pub fn delete_for_shift(edit tx: Tx, coordinator: Coordinator, shift_id: Int) {
  editable = access.all_editable_departures(coordinator)
  tx.execute("""
    delete from {editable}
    where id in (select relief_id from {editable} where shift_id = {shift_id})
    """)
}
