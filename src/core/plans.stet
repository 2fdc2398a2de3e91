// A plan of the whole night's breaks. The roster is in order of shift id, and a person is named by
// their index in it.
import ./drafts { Draft, Step }
import ./needs { Cover, Wing }
import ./safety
import ./shifts { Grade, Shift, WingId }
import ./spans { Minute, Minutes, Span }

pub data Wanted { window: Span, minutes: Minutes, min_shift_minutes: Int }

pub data Relief { who: Size, wing: WingId }
pub data Break { who: Size, span: Span, relief: Relief? }

pub type Reason = no_time | no_cover
pub data Unplaced { who: Size, reason: Reason }

// Both lists are in planning order.
pub data Plan { breaks: List<Break> = [], unplaced: List<Unplaced> = [] }

pub fn propose(wings: [Wing], roster: [Shift], wanted: Wanted) -> Plan {
  claim every who in 0..roster.size {
    result.times_listed(who) == if is_due_a_break(roster[who], wanted) { 1 } else { 0 }
  }

  claim every rest in result.breaks { wanted.window.contains(rest.span) }

  var planner = Planner(Draft(copy wings, copy roster), wanted.window), plan = Plan {}
  order = planning_order(roster, wanted)
  for done, who in order {
    invariant every each in 0..roster.size {
      plan.times_listed(each) == order[..done].count(other => other == each)
    }

    // The draft began as this roster.
    invariant planner.draft.wings == wings and planner.draft.original == roster

    // It has each break and its move, so its claims are about them.
    invariant every rest in plan.breaks { rest.is_in(planner.draft) }

    match planner.decide(who, wanted) {
      :placed(rest) => {
        planner.add_break(rest)
        plan.breaks.push(rest)
      }
      :unplaced(reason) => plan.unplaced.push(Unplaced { who, reason })
    }
  }

  plan
}

spec fn Plan.times_listed(self, who: Int) -> Int {
  @breaks.count(rest => rest.who == who) + @unplaced.count(left => left.who == who)
}

// Returns the shifts that are owed a break, in planning order.
fn planning_order(roster: [Shift], wanted: Wanted) -> List<Size> {
  claim every who in result { who < roster.size }
  claim every who in 0..roster.size {
    result.count(other => other == who) == if is_due_a_break(roster[who], wanted) { 1 } else { 0 }
  }

  claim every i in 1..result.size {
    (roster[result[i - 1]].span.end, result[i - 1]) <= (roster[result[i]].span.end, result[i])
  }

  var owed = List<Size>()
  for who, shift in roster {
    if is_owed(shift, wanted) { owed.push(who) }
  }

  owed.sorted_by(who => (roster[who].span.end, who))
}

fn is_owed(shift: Shift, wanted: Wanted) -> Bool {
  claim result == is_due_a_break(shift, wanted)

  shift.span.minutes() >= wanted.min_shift_minutes
    and shift.longest_break < wanted.minutes
    and wanted.window.last_where(minute => shift.wing_at(minute) is not none) is not none
}

const hour = 60

// Returns each time that the shift's break could have if it were safe, earliest first.
fn times_for(shift: Shift, wanted: Wanted) -> List<Span> {
  claim every span in result { is_time_for(shift, wanted, span) }
  claim every span: Span {
    if is_time_for(shift, wanted, span) { result.has(span) }
  }

  claim every j in 0..result.size {
    every i in 0..j { result[i].start < result[j].start }
  }

  first = max(wanted.window.start, shift.span.start + hour)
  end = min(wanted.window.end, shift.span.end - hour)
  var times = List<Span>()
  for start in first..end {
    invariant every time: Span {
      if is_time_for(shift, wanted, time) and time.start < start { times.has(time) }
    }

    if end - start < wanted.minutes { break }
    span = Span { start, end: start + wanted.minutes }
    prove every gap in shift.away {
      if gap.overlaps(span) { shift.wing_at(max(gap.start, start)) is none }
    }

    if not shift.away.any(gap => gap.overlaps(span)) { times.push(span) }
  }

  times
}

// ## One shift's turn

// The search asks about a wing's minute once for every two people, so it keeps each cover.
type Planner { draft: Draft, window: Span, covers: List<List<WingCover>> }
  claim @covers.size == @window.end - @window.start
  claim every i, row in @covers {
    are_covers(row, @draft.wings, @draft.roster, @window.start + i)
  }

spec fn are_covers(row: [WingCover], wings: [Wing], roster: [Shift], minute: Int) -> Bool {
  row.size == wings.size and every i, wing in wings {
    row[i].id == wing.id and row[i].cover == wing.cover_at(roster, minute)
  }
}

data WingCover { id: WingId, cover: Cover }

fn Planner.new(take draft: Draft, window: Span) -> Planner {
  claim result.window == window and identical(result.draft, old draft)

  covers = List.filled_by(window.minutes(), i => draft.wings.map(wing => WingCover {
    id: wing.id,
    cover: wing.cover_at(draft.roster, window.start + i),
  }))

  Planner { draft, window, covers }
}

type Decision = placed(Break) | unplaced(Reason)

fn Planner.decide(self, who: Size, wanted: Wanted) -> Decision {
  require who < @draft.roster.size, wanted.window == @window
  spec shift = @draft.roster[who]
  claim if result is :placed(rest) {
    rest.who == who
      and is_time_for(shift, wanted, rest.span)
      and fits(@draft, who, rest.span, rest.relief)
  }

  // If anything fits then the shift is placed, and nothing that fits is better.
  claim every span: Span {
    every relief: Relief? {
      if is_time_for(shift, wanted, span) and fits(@draft, who, span, relief) {
        result is :placed(rest) and rest.is_as_good_as(span, relief)
      }
    }
  }

  claim (result is :unplaced(:no_time)) == every span: Span { not is_time_for(shift, wanted, span) }

  times = times_for(@draft.roster[who], wanted)
  if times.is_empty() { return :unplaced(:no_time) }
  everyone: List<Size?> = List.filled_by(@draft.roster.size, helper => some(helper))
  prove every helper in 0..@draft.roster.size {
    everyone[helper] == helper and everyone.has(some(helper))
  }

  if @first_fit(who, times, [none]) is some(rest) { return :placed(rest) }
  prove every span in times { not fits(@draft, who, span, none) }
  if @first_fit(who, times, everyone) is some(rest) { return :placed(rest) }
  prove every span in times {
    every helper: Relief { not fits(@draft, who, span, helper) }
  }

  :unplaced(:no_cover)
}

// Returns the first of the times that one of the helpers can make safe, with the first who can.
// A helper that's none stands for no relief.
fn Planner.first_fit(self, who: Size, times: [Span], helpers: [Size?]) -> Break? {
  require who < @draft.roster.size
  proved require every span in times {
    @window.contains(span) and is_on_a_wing(@draft.roster[who], span)
  }

  claim match result {
    some(rest) => rest.who == who
      and fits(@draft, who, rest.span, rest.relief)
      and any t, span in times {
        any i, helper in helpers {
          rest.span == span
            and rest.relief.map(each => each.who) == helper
            and none_fit(@draft, who, times[..t], helpers)
            and none_fit(@draft, who, [span], helpers[..i])
        }
      }
    none => none_fit(@draft, who, times, helpers)
  }

  // The minute that ruled a helper out is likely to rule them out for the next time too, so it's
  // tried first. This only affects speed.
  var suspects = List.filled(helpers.size, @window.start)
  for t, span in times {
    invariant none_fit(@draft, who, times[..t], helpers)

    if not @has_room(who, span) { continue }
    wing = @draft.roster[who].posting_at(span.start) else panic("the time is inside the shift")
    for i, helper in helpers {
      invariant none_fit(@draft, who, [span], helpers[..i])

      if helper is some(other) and (other == who or not @has_room(other, span)) { continue }
      relief = helper.map(other => Relief { who: other, wing })
      if span.has(suspects[i]) and not @is_safe_at(who, relief, suspects[i]) { continue }
      suspects[i] = span.last_where(minute => not @is_safe_at(who, relief, minute))
        else return Break { who, span, relief }
    }
  }

  none
}

spec fn none_fit(draft: Draft, who: Int, times: [Span], helpers: [Size?]) -> Bool {
  every span in times {
    every relief: Relief? {
      not (helpers.has(relief.map(each => each.who)) and fits(draft, who, span, relief))
    }
  }
}

spec fn is_on_a_wing(shift: Shift, span: Span) -> Bool {
  every minute in span.start..span.end { shift.wing_at(minute) is not none }
}

fn Planner.has_room(self, who: Size, span: Span) -> Bool {
  claim result == can_be_given(@draft, who, span)

  @draft.roster[who].span.contains(span)
    and not @draft.is_full(who)
    and not @draft.is_busy(who, span)
}

// Returns true if this minute of the helper's move is safe, and then that of the break.
fn Planner.is_safe_at(self, who: Size, relief: Relief?, minute: Minute) -> Bool {
  require who < @draft.roster.size, @window.has(minute), relief?.who != who
  claim if @draft.roster[who].wing_at(minute) is not none {
    result
      == ((relief is none
          or (relief is some(helper)
            and safety.can_go(@draft.wings, @draft.roster, helper.who, helper.wing, minute)))
        and safety.can_leave(@draft.wings, relieved(@draft.roster, relief), who, minute))
  }

  covers = @covers[minute - @window.start]
  var move = Change {}
  if relief is some(Relief { who: helper, wing }) {
    move = change_of(@draft.roster[helper], wing, minute)
    if move.from is none or (move.from != wing and not can_spare_after(covers, Change {}, move)) {
      return false
    }
  }

  prove every i, wing in @draft.wings {
    covers[i].after(move).cover == wing.cover_at(relieved(@draft.roster, relief), minute)
  }

  rest = change_of(@draft.roster[who], none, minute)
  rest.from is not none and can_spare_after(covers, move, rest)
}

// In one minute, someone with this grade leaves one wing for another. Either may be none.
data Change { from: WingId? = none, to: WingId? = none, grade: Grade? = none }

fn change_of(shift: Shift, destination: WingId?, minute: Minute) -> Change {
  from = shift.wing_at(minute) else return Change {}
  Change { from, to: destination, grade: shift.grade_at(minute) }
}

// Returns true if the wing that's left in `next` can spare the person, once `earlier` has happened.
fn can_spare_after(covers: [WingCover], earlier: Change, next: Change) -> Bool {
  covers.all(
    each => each.id != next.from or safety.can_spare(each.after(earlier).cover, next.grade)
  )
}

fn WingCover.after(self, change: Change) -> WingCover {
  more = (if change.to == @id { 1 } else { 0 }) - (if change.from == @id { 1 } else { 0 })
  WingCover { id: @id, cover: Cover { ..@cover, present: @cover.present.plus(change.grade, more) } }
}

fn Planner.add_break(edit self, found: Break) {
  proved require @window.contains(found.span) and fits(@draft, found.who, found.span, found.relief)
  claim @window == old @window and @draft.roster.size == (old @draft).roster.size
  claim @draft.wings == (old @draft).wings and @draft.original == (old @draft).original
  claim found.is_in(@draft)
  claim every step: Step {
    if has_step(old @draft, step) { has_step(@draft, step) }
  }

  Break { who, span, relief } = found
  if relief is some(helper) {
    @add(Step { who: helper.who, destination: helper.wing, span })
  }

  @add(Step { who, destination: none, span })
}

fn Planner.add(edit self, step: Step) {
  proved require @window.contains(step.span) and @draft.accepts(step)
  proved require not @draft.is_busy(step.who, step.span)
  claim @window == old @window and @draft.roster.size == (old @draft).roster.size
  claim @draft.wings == (old @draft).wings and @draft.original == (old @draft).original
  claim @draft.roster == (old @draft).roster.with_item_at(step.who, @draft.roster[step.who])
  claim step.transforms((old @draft).roster[step.who], @draft.roster[step.who])
  claim @draft.steps
    == (old @draft).steps.with_item_at(step.who, (old @draft).steps[step.who] + [step])

  for minute in step.span.start..step.span.end {
    change = change_of(@draft.roster[step.who], step.destination, minute)
    i = minute - @window.start
    @covers[i] = @covers[i].map(each => each.after(change))
  }

  @draft.add(step)  // allow(slow-guard): a shift has at most 100 steps
}

// ## The rules, as README.md and NOTES.md have them

spec fn is_due_a_break(shift: Shift, wanted: Wanted) -> Bool {
  shift.span.end - shift.span.start >= wanted.min_shift_minutes
    and shift.longest_break < wanted.minutes
    and any minute in wanted.window.start..wanted.window.end { shift.wing_at(minute) is not none }
}

// It has the length, it's inside the window and outside the shift's first and last hour, and the
// person is on a wing throughout.
spec fn is_time_for(shift: Shift, wanted: Wanted, span: Span) -> Bool {
  span.end - span.start == wanted.minutes
    and wanted.window.start <= span.start
    and span.end <= wanted.window.end
    and shift.span.start + 60 <= span.start
    and span.end <= shift.span.end - 60
    and every minute in span.start..span.end { shift.wing_at(minute) is not none }
}

// Any relief is another person, moved to where this one is due as the break starts. The move, and
// then the break, is safe.
spec fn fits(draft: Draft, who: Int, span: Span, relief: Relief?) -> Bool {
  can_be_given(draft, who, span)
    and safety.is_safe(draft.wings, relieved(draft.roster, relief), who, none, span)
    and if relief is some(helper) {
      helper.who != who
        and draft.roster[who].posting_at(span.start) == helper.wing
        and can_be_given(draft, helper.who, span)
        and safety.is_safe(draft.wings, draft.roster, helper.who, helper.wing, span)
    }
}

// The time is in the shift, which has room for a departure, and nothing else in the plan then.
spec fn can_be_given(draft: Draft, who: Int, span: Span) -> Bool {
  shift = draft.roster.get(who) else return false
  shift.span.start <= span.start
    and span.end <= shift.span.end
    and shift.moves.size + shift.away.size < 100
    and every step in draft.steps[who] { not step.span.overlaps(span) }
}

// The roster as it is for as long as the helper has been moved.
spec fn relieved(roster: [Shift], relief: Relief?) -> [Shift] {
  helper = relief else return roster
  shift = roster.get(helper.who) else return roster
  roster.with_item_at(helper.who, Shift { ..shift, wing: helper.wing, moves: [] })
}

// No relief comes first, then the earliest time, and then the lowest helper.
spec fn Break.is_as_good_as(self, span: Span, relief: Relief?) -> Bool {
  ours = @relief else return relief is not none or @span.start <= span.start
  theirs = relief else return false
  @span.start < span.start or (@span.start == span.start and ours.who <= theirs.who)
}

spec fn Break.is_in(self, draft: Draft) -> Bool {
  has_step(draft, Step { who: @who, destination: none, span: @span })
    and if @relief is some(helper) {
      has_step(draft, Step { who: helper.who, destination: helper.wing, span: @span })
    }
}

spec fn has_step(draft: Draft, step: Step) -> Bool {
  step.who < draft.steps.size and draft.steps[step.who].has(step)
}
