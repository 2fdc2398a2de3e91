// When a wing can spare someone. Here a person is named by `who`, the index of their shift in the
// roster.
import ./needs { Cover, Wing }
import ./shifts { Grade, Move, Shift, WingId }
import ./spans { Minute, Span }

// Returns true if the wing where the person is due can spare them, even if they're already away
// from it. Outside their shift they aren't due anywhere.
pub fn can_leave(wings: [Wing], roster: [Shift], who: Size, minute: Minute) -> Bool {
  require who < roster.size

  here = roster[who].posting_at(minute) else return true
  (grade, is_away) = (roster[who].grade_at(minute), roster[who].wing_at(minute) is none)
  wings.all(wing => wing.id != here or can_spare(wing.cover_at(roster, minute), grade, is_away))
}

// Returns true if a wing can spare one of its people, who has this grade, and is in its cover
// unless they're away. It isn't enough that the wing gets no worse, or a trainee who's alone on it
// could be taken away.
pub fn can_spare(cover: Cover, grade: Grade?, is_away: Bool = false) -> Bool {
  need = cover.need else return false
  others = if is_away { cover.present } else { cover.present.plus(grade, -1) }
  others.staff() >= need.staff and (grade != :supervisor or others.supervisors >= need.supervisors)
}

// Returns true if it's safe for the person to go to `destination`, or to leave the floor if that's
// none. A break or an absence beats a move, so someone who's away wouldn't arrive.
pub fn can_go(
  wings: [Wing],
  roster: [Shift],
  who: Size,
  destination: WingId?,
  minute: Minute,
) -> Bool {
  require who < roster.size

  if destination is not none and roster[who].wing_at(minute) is none { return false }
  roster[who].posting_at(minute) == destination or can_leave(wings, roster, who, minute)
}

// Returns the parts of `span` in which a new break, move or absence isn't safe.
pub fn unsafe_parts(
  wings: [Wing],
  roster: [Shift],
  who: Size,
  destination: WingId?,
  span: Span,
) -> List<Span> {
  require who < roster.size
  claim result.is_empty() == is_safe(wings, roster, who, destination, span)
  claim every part in result { span.start <= part.start and part.end <= span.end }
  claim every minute in span.start..span.end {
    result.any(part => part.has(minute))
      != is_safe(wings, roster, who, destination, Span { start: minute, end: minute + 1 })
  }

  span.parts_where(minute => not can_go(wings, roster, who, destination, minute))
}

pub spec fn is_safe(
  wings: [Wing],
  roster: [Shift],
  who: Int,
  destination: WingId?,
  span: Span,
) -> Bool {
  0 <= who < roster.size and every minute in span.start..span.end {
    (destination is none or roster[who].wing_at(minute) is not none)
      and (roster[who].posting_at(minute) == destination or can_leave(wings, roster, who, minute))
  }
}

// ## What being safe means
// These compare a whole roster before and after a change, on any wing and in any minute.

pub spec fn lacks_no_more(before: Cover, after: Cover) -> Bool {
  need = before.need else return true
  after.present.staff() >= min(need.staff, before.present.staff())
    and after.present.supervisors >= min(need.supervisors, before.present.supervisors)
}

// The wing lacks no more staff or supervisors than it did. If it has lost the person, it has all
// the staff that it needs, and if they're a supervisor, it's covered.
pub spec fn does_no_harm(
  wing: Wing,
  roster: [Shift],
  who: Int,
  after: Shift,
  minute: Minute,
) -> Bool {
  before = wing.cover_at(roster, minute)
  cover = wing.cover_at(roster.with_item_at(who, after), minute)
  has_left = roster[who].wing_at(minute) == wing.id and after.wing_at(minute) != wing.id
  need = cover.need else return not has_left
  cover.missing() <= before.missing()
    and cover.present.staff() >= min(need.staff, before.present.staff())
    and cover.present.supervisors >= min(need.supervisors, before.present.supervisors)
    and (does_without(cover, after, minute) or not has_left)
}

// The wing is covered, or it only lacks supervisors and this person isn't one.
spec fn does_without(cover: Cover, person: Shift, minute: Minute) -> Bool {
  cover.is_covered()
    or (cover.need is some(need)
      and cover.present.staff() >= need.staff
      and not person.holds(:supervisor, minute))
}

pub proof fn a_safe_break_does_no_harm(
  wings: [Wing],
  roster: [Shift],
  who: Size,
  rest: Span,
  after: Shift,
  wing: Wing,
  minute: Minute,
) {
  require is_safe(wings, roster, who, none, rest), wings.has(wing)
  require after.away == roster[who].away + [rest]
  require after == Shift { ..roster[who], away: after.away, longest_break: after.longest_break }

  claim does_no_harm(wing, roster, who, after, minute)
}

pub proof fn a_safe_move_does_no_harm(
  wings: [Wing],
  roster: [Shift],
  who: Size,
  move: Move,
  after: Shift,
  wing: Wing,
  minute: Minute,
) {
  require is_safe(wings, roster, who, move.wing, move.span), wings.has(wing)
  require after.moves == roster[who].moves + [move]
  require after == Shift { ..roster[who], moves: after.moves }

  claim does_no_harm(wing, roster, who, after, minute)
}

pub proof fn residents_are_never_left_alone(
  wings: [Wing],
  roster: [Shift],
  who: Size,
  wing: Wing,
  minute: Minute,
) {
  require who < roster.size, wings.has(wing), roster[who].posting_at(minute) == wing.id
  require needs.in_force(wing.occupied_beds, minute) is some(beds) and beds.value > 0

  claim if can_leave(wings, roster, who, minute) {
    any other, shift in roster {
      other != who
        and shift.wing_at(minute) == wing.id
        and (shift.holds(:aide, minute) or shift.holds(:supervisor, minute))
    }
  }
}

// Whoever relies on a safe move finds the person there, whatever else they've recorded.
pub proof fn a_safe_move_puts_the_person_on_its_wing(
  wings: [Wing],
  roster: [Shift],
  who: Size,
  move: Move,
  after: Shift,
) {
  require is_safe(wings, roster, who, move.wing, move.span)
  require after.moves == roster[who].moves + [move]
  require after == Shift { ..roster[who], moves: after.moves }

  claim every minute in move.span.start..move.span.end { after.wing_at(minute) == move.wing }
}

// The wing where the person was due does without them, unless that's where they're going.
spec fn leaves_enough(
  wings: [Wing],
  roster: [Shift],
  who: Int,
  after: Shift,
  destination: WingId?,
  minute: Minute,
) -> Bool {
  every wing in wings {
    roster[who].posting_at(minute) != wing.id
      or destination == wing.id
      or does_without(wing.cover_at(roster.with_item_at(who, after), minute), after, minute)
  }
}

// A minute of a break, a move or an absence is called safe exactly when the person ends up where
// they're going, and their wing is left with enough people, whatever else they've recorded.
pub proof fn it_is_safe_just_when_enough_people_are_left(
  wings: [Wing],
  roster: [Shift],
  who: Size,
  destination: WingId?,
  span: Span,
  after: Shift,
  minute: Minute,
) {
  require who < roster.size, span.has(minute)
  require after == Shift { ..roster[who], away: after.away, moves: after.moves }
  require match destination {
    some(wing) =>
      after.away == roster[who].away and after.moves == roster[who].moves + [Move { wing, span }]
    none => after.away == roster[who].away + [span] and after.moves == roster[who].moves
  }

  spec arrives = after.wing_at(minute) == destination
  claim is_safe(wings, roster, who, destination, Span { start: minute, end: minute + 1 })
    == (arrives and leaves_enough(wings, roster, who, after, destination, minute))
}
