// A plan of the whole night's breaks. The roster is in order of shift id, and a person is named by
// their index in it.
import ./drafts { Draft, Step }
import ./needs { Cover, Wing }
import ./safety
import ./shifts { Grade, Shift, WingId }
import ./spans { Minute, Minutes, Span }

pub data Wanted { window: Span, minutes: Minutes, min_shift_minutes: Int }

pub data Relief { who: Size, wing: WingId }
pub data Break { who: Size, span: Span, relief: Relief? }

pub type Reason = no_time | no_cover
pub data Unplaced { who: Size, reason: Reason }

// Both lists are in planning order.
pub data Plan { breaks: List<Break> = [], unplaced: List<Unplaced> = [] }

pub fn propose(wings: [Wing], roster: [Shift], wanted: Wanted) -> Plan {
  var planner = Planner(Draft(copy wings, copy roster), wanted.window), plan = Plan {}
  for who in turns(roster, wanted) {
    times = times_for(planner.draft.roster[who], wanted)
    match planner.find_break(who, times) {
      some(found) => {
        planner.add_break(found)
        plan.breaks.push(found)
      }
      none => plan.unplaced.push(Unplaced {
        who,
        reason: if times.is_empty() { :no_time } else { :no_cover },
      })
    }
  }

  plan
}

// Returns the shifts that are owed a break, in planning order.
fn turns(roster: [Shift], wanted: Wanted) -> List<Size> {
  var owed = List<Size>()
  for who, shift in roster {
    if is_owed(shift, wanted) { owed.push(who) }
  }

  owed.sorted_by(who => (roster[who].span.end, who))
}

fn is_owed(shift: Shift, wanted: Wanted) -> Bool {
  shift.span.minutes() >= wanted.min_shift_minutes
    and shift.longest_break < wanted.minutes
    and wanted.window.last_where(minute => shift.wing_at(minute) is not none) is not none
}

const hour = 60

// Returns each time that the shift's break could have if it were safe, earliest first.
fn times_for(shift: Shift, wanted: Wanted) -> List<Span> {
  first = max(wanted.window.start, shift.span.start + hour)
  end = min(wanted.window.end, shift.span.end - hour)
  var times = List<Span>()
  for start in first..end {
    if end - start < wanted.minutes { break }
    span = Span { start, end: start + wanted.minutes }
    if not shift.away.any(gap => gap.overlaps(span)) { times.push(span) }
  }

  times
}

// ## One shift's turn

// The search asks about a wing's minute once for every two people, so it keeps each cover.
type Planner { draft: Draft, window: Span, covers: List<List<WingCover>> }

data WingCover { id: WingId, cover: Cover }

fn Planner.new(take draft: Draft, window: Span) -> Planner {
  covers = List.filled_by(window.minutes(), i => draft.wings.map(wing => WingCover {
    id: wing.id,
    cover: wing.cover_at(draft.roster, window.start + i),
  }))

  Planner { draft, window, covers }
}

fn Planner.find_break(self, who: Size, times: [Span]) -> Break? {
  everyone: List<Size?> = List.filled_by(@draft.roster.size, helper => some(helper))
  @first_fit(who, times, [none]) else @first_fit(who, times, everyone)
}

// Returns the first of the times that one of the helpers can make safe, with the first who can.
// A helper that's none stands for no relief.
fn Planner.first_fit(self, who: Size, times: [Span], helpers: [Size?]) -> Break? {
  // The minute that ruled a helper out is likely to rule them out for the next time too, so it's
  // tried first. This only affects speed.
  var suspects = List.filled(helpers.size, @window.start)
  for span in times {
    if not @has_room(who, span) { continue }
    wing = @draft.roster[who].posting_at(span.start) else panic("the time is inside the shift")
    for i, helper in helpers {
      if helper is some(other) and (other == who or not @has_room(other, span)) { continue }
      relief = helper.map(other => Relief { who: other, wing })
      if span.has(suspects[i]) and not @is_safe_at(who, relief, suspects[i]) { continue }
      suspects[i] = span.last_where(minute => not @is_safe_at(who, relief, minute))
        else return Break { who, span, relief }
    }
  }

  none
}

fn Planner.has_room(self, who: Size, span: Span) -> Bool {
  @draft.roster[who].span.contains(span)
    and not @draft.is_full(who)
    and not @draft.is_busy(who, span)
}

// Returns true if this minute of the helper's move is safe, and then that of the break.
fn Planner.is_safe_at(self, who: Size, relief: Relief?, minute: Minute) -> Bool {
  covers = @covers[minute - @window.start]
  var move = Change {}
  if relief is some(Relief { who: helper, wing }) {
    move = change_of(@draft.roster[helper], wing, minute)
    if move.from is none or (move.from != wing and not can_spare(covers, Change {}, move)) {
      return false
    }
  }

  rest = change_of(@draft.roster[who], none, minute)
  rest.from is not none and can_spare(covers, move, rest)
}

// In one minute, someone with this grade leaves one wing for another. Either may be none.
data Change { from: WingId? = none, to: WingId? = none, grade: Grade? = none }

fn change_of(shift: Shift, destination: WingId?, minute: Minute) -> Change {
  from = shift.wing_at(minute) else return Change {}
  Change { from, to: destination, grade: shift.grade_at(minute) }
}

// Returns true if the wing that's left in `next` can spare the person, once `earlier` has happened.
fn can_spare(covers: [WingCover], earlier: Change, next: Change) -> Bool {
  covers.all(
    each => each.id != next.from or safety.can_spare(each.after(earlier).cover, next.grade)
  )
}

fn WingCover.after(self, change: Change) -> WingCover {
  more = (if change.to == @id { 1 } else { 0 }) - (if change.from == @id { 1 } else { 0 })
  WingCover { id: @id, cover: Cover { ..@cover, present: @cover.present.plus(change.grade, more) } }
}

fn Planner.add_break(edit self, found: Break) {
  Break { who, span, relief } = found
  if relief is some(helper) {
    @add(Step { who: helper.who, destination: helper.wing, span })
  }

  @add(Step { who, destination: none, span })
}

fn Planner.add(edit self, step: Step) {
  for minute in step.span.start..step.span.end {
    change = change_of(@draft.roster[step.who], step.destination, minute)
    i = minute - @window.start
    @covers[i] = @covers[i].map(each => each.after(change))
  }

  @draft.add(step)  // allow(slow-guard): a shift has at most 100 steps
}
