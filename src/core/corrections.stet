// Whether it's safe to change the times of a break, a move or an absence, or to drop a move. The
// roster is as it was before the change.
import ./needs { Wing }
import ./safety
import ./shifts { Move, Shift }
import ./spans { Minute, Span }

// One of a shift's departures, by its index in `away` or in `moves`.
pub type Entry = away(Size) | move(Size)

// `span` is the departure's new time.
pub data Correction { entry: Entry, span: Span }

pub fn Entry.is_in(self, shift: Shift) -> Bool {
  match self {
    :away(at) => at < shift.away.size
    :move(at) => at < shift.moves.size
  }
}

fn Entry.span_in(self, shift: Shift) -> Span {
  require @is_in(shift)

  match self {
    :away(at) => shift.away[at]
    :move(at) => shift.moves[at].span
  }
}

// Returns a span that has both the departure's old time and its new one.
fn Correction.affected_in(self, shift: Shift) -> Span {
  require @entry.is_in(shift)

  @span.stretched_over(@entry.span_in(shift))
}

// Only the minutes that are added or cut are judged.
pub fn is_safe_at(
  wings: [Wing],
  roster: [Shift],
  who: Size,
  correction: Correction,
  minute: Minute,
) -> Bool {
  require who < roster.size, correction.entry.is_in(roster[who])

  shift = roster[who]
  is_added = correction.span.has(minute)
  if is_added == correction.entry.span_in(shift).has(minute) { return true }
  match correction.entry {
    :away(_) => not is_added or safety.can_go(wings, roster, who, none, minute)
    :move(at) => {
      if not is_added { return can_cut(wings, roster, who, at, minute) }
      is_overridden(shift, at, minute)
        or safety.can_go(wings, roster, who, shift.moves[at].wing, minute)
    }
  }
}

// Returns true if a move that was recorded after the one at this index has the minute.
fn is_overridden(shift: Shift, at: Size, minute: Minute) -> Bool {
  require at < shift.moves.size

  shift.moves[at + 1..].any(later => later.span.has(minute))
}

// Returns true if it's safe to cut the minute from the person's move at this index.
fn can_cut(wings: [Wing], roster: [Shift], who: Size, at: Size, minute: Minute) -> Bool {
  require who < roster.size, at < roster[who].moves.size

  shift = roster[who]
  if is_overridden(shift, at, minute) { return true }
  earlier = shift.moves[..at].last_where(move => move.span.has(minute))
  then_due = earlier?.wing else shift.wing
  then_due == shift.moves[at].wing or safety.can_leave(wings, roster, who, minute)
}

// Returns true if it's safe to cut every minute from the departure, as it always is from time away.
pub fn can_drop(wings: [Wing], roster: [Shift], who: Size, entry: Entry) -> Bool {
  require who < roster.size, entry.is_in(roster[who])

  :move(at) = entry else return true
  span = roster[who].moves[at].span
  span.last_where(minute => not can_cut(wings, roster, who, at, minute)) is none
}

pub fn unsafe_parts(
  wings: [Wing],
  roster: [Shift],
  who: Size,
  correction: Correction,
) -> List<Span> {
  require who < roster.size, correction.entry.is_in(roster[who])
  claim every minute: Minute {
    result.any(part => part.has(minute)) != is_safe_at(wings, roster, who, correction, minute)
  }

  affected = correction.affected_in(roster[who])
  affected.parts_where(minute => not is_safe_at(wings, roster, who, correction, minute))
}

// Judges corrections to two shifts, such as a break and its relief, each as if the other had
// already been made. Returns the times that are unsafe in either.
pub fn unsafe_parts_together(
  wings: [Wing],
  roster: [Shift],
  who: Size,
  rest: Correction,
  helper: Size,
  relief: Correction,
) -> List<Span> {
  require who < roster.size, rest.entry.is_in(roster[who])
  require helper < roster.size, relief.entry.is_in(roster[helper]), helper != who
  claim every minute: Minute {
    result.any(part => part.has(minute))
      != (is_safe_at(wings, corrected(roster, helper, relief), who, rest, minute)
        and is_safe_at(wings, corrected(roster, who, rest), helper, relief, minute))
  }

  // They're in order, and those that meet are joined.
  claim every i in 1..result.size { result[i - 1].end < result[i].start }

  (with_rest, with_relief) = (corrected(roster, who, rest), corrected(roster, helper, relief))
  affected = rest.affected_in(roster[who]).stretched_over(relief.affected_in(roster[helper]))
  affected.parts_where(minute => {
    not is_safe_at(wings, with_relief, who, rest, minute)
      or not is_safe_at(wings, with_rest, helper, relief, minute)
  })
}

// Returns the roster as it would be after the correction.
fn corrected(roster: [Shift], who: Size, correction: Correction) -> List<Shift> {
  require who < roster.size, correction.entry.is_in(roster[who])
  claim result.size == roster.size and result == roster.with_item_at(who, result[who])
  claim correction.transforms(roster[who], result[who])

  var after = copy roster
  match correction.entry {
    :away(at) => after[who].away[at] = correction.span
    :move(at) => after[who].moves[at].span = correction.span
  }

  after
}

// ## What being safe means

// `after` is the shift once it's been corrected.
spec fn Correction.transforms(self, before: Shift, after: Shift) -> Bool {
  @entry.is_in(before) and match @entry {
    :away(at) => after.away == before.away.with_item_at(at, @span)
      and after == Shift { ..before, away: after.away }
    :move(at) => after.moves
        == before.moves.with_item_at(at, Move { ..before.moves[at], span: @span })
      and after == Shift { ..before, moves: after.moves }
  }
}

pub proof fn a_safe_correction_does_no_harm(
  wings: [Wing],
  roster: [Shift],
  who: Size,
  correction: Correction,
  after: Shift,
  minute: Minute,
) {
  require who < roster.size, correction.transforms(roster[who], after)

  spec is_harmless = every wing in wings { safety.does_no_harm(wing, roster, who, after, minute) }
  claim if is_safe_at(wings, roster, who, correction, minute) { is_harmless }

  // Nothing harmless is refused, except where the person is already away.
  claim if is_harmless and roster[who].wing_at(minute) is not none {
    is_safe_at(wings, roster, who, correction, minute)
  }
}

// Neither correction is judged against the roster as it really was, yet no wing ends up worse.
pub proof fn two_safe_corrections_do_no_harm(
  wings: [Wing],
  roster: [Shift],
  who: Size,
  rest: Correction,
  helper: Size,
  relief: Correction,
  after: [Shift],
  wing: Wing,
  minute: Minute,
) {
  require who < roster.size, helper < roster.size, helper != who, after.size == roster.size
  require rest.transforms(roster[who], after[who]), relief.transforms(roster[helper], after[helper])
  require after == roster.with_item_at(who, after[who]).with_item_at(helper, after[helper])
  require unsafe_parts_together(wings, roster, who, rest, helper, relief).is_empty(),
    wings.has(wing)

  claim safety.lacks_no_more(wing.cover_at(roster, minute), wing.cover_at(after, minute))

  // A wing that loses either person is left with enough, and any other only gains people.
  (with_rest, with_relief) = (corrected(roster, who, rest), corrected(roster, helper, relief))
  prove after == with_relief.with_item_at(who, after[who])
  prove after == with_rest.with_item_at(helper, after[helper])
  prove safety.does_no_harm(wing, with_relief, who, after[who], minute) by {
    a_safe_correction_does_no_harm(wings, with_relief, who, rest, after[who], minute)
  }

  prove safety.does_no_harm(wing, with_rest, helper, after[helper], minute) by {
    a_safe_correction_does_no_harm(wings, with_rest, helper, relief, after[helper], minute)
  }

  if not leaves(roster[who], after[who], wing, minute)
      and not leaves(roster[helper], after[helper], wing, minute) {
    staff_only_fall_if_someone_leaves(roster, who, after[who], wing, minute)
    staff_only_fall_if_someone_leaves(with_rest, helper, after[helper], wing, minute)
  }
}

pub proof fn dropping_a_move_safely_does_no_harm(
  wings: [Wing],
  roster: [Shift],
  who: Size,
  at: Size,
  after: Shift,
  wing: Wing,
  minute: Minute,
) {
  require who < roster.size, at < roster[who].moves.size, wings.has(wing)
  require after.moves == roster[who].moves[..at] + roster[who].moves[at + 1..]
  require after == Shift { ..roster[who], moves: after.moves }
  require can_drop(wings, roster, who, :move(at))

  claim safety.does_no_harm(wing, roster, who, after, minute)
}

// So this needs no check.
pub proof fn dropping_a_break_does_no_harm(
  roster: [Shift],
  who: Size,
  at: Size,
  after: Shift,
  wing: Wing,
  minute: Minute,
) {
  require who < roster.size, at < roster[who].away.size
  require after.away == roster[who].away[..at] + roster[who].away[at + 1..]
  require after == Shift { ..roster[who], away: after.away, longest_break: after.longest_break }

  claim safety.does_no_harm(wing, roster, who, after, minute)
}

spec fn leaves(before: Shift, after: Shift, wing: Wing, minute: Minute) -> Bool {
  before.wing_at(minute) == wing.id and after.wing_at(minute) != wing.id
}

proof fn staff_only_fall_if_someone_leaves(
  roster: [Shift],
  who: Size,
  after: Shift,
  wing: Wing,
  minute: Minute,
) {
  require who < roster.size, after.qualifications == roster[who].qualifications
  require not leaves(roster[who], after, wing, minute)

  claim wing.cover_at(roster.with_item_at(who, after), minute).present.staff()
    >= wing.cover_at(roster, minute).present.staff()
}
