// A roster with the breaks and moves of a plan added one by one, before any of them is saved.
import ./needs { Wing }
import ./safety
import ./shifts { Move, Shift, WingId }
import ./spans { Span }

// The database has the same limit, but only checks it when the whole plan is committed.
pub const max_departures = 100

// A move to `destination`, or a break if that's none. `who` is the shift's index in the roster.
pub data Step { who: Size, destination: WingId?, span: Span }

pub type Refusal = outside_shift | unsafe | shift_is_full

pub type Draft {
  pub readonly wings: List<Wing>,
  pub readonly roster: List<Shift>,
  pub readonly steps: List<List<Step>>,  // Those that have been added to each shift.
}

pub fn Draft.new(take wings: List<Wing>, take roster: List<Shift>) -> Draft {
  steps = List.filled(roster.size, List<Step>())
  Draft { wings, roster, steps }
}

// Returns what `only_if_safe` would say to the step, if those so far had been saved.
pub fn Draft.refusal(self, step: Step) -> Refusal? {
  require step.who < @roster.size

  Step { who, destination, span } = step
  if not @roster[who].span.contains(span) { return :outside_shift }
  if not safety.unsafe_parts(@wings, @roster, who, destination, span).is_empty() { return :unsafe }
  if @is_full(who) { return :shift_is_full }
  none
}

pub fn Draft.is_full(self, who: Size) -> Bool {
  @roster[who].moves.size + @roster[who].away.size >= max_departures
}

// Returns true if the plan already gives this shift something at some time in `span`.
pub fn Draft.is_busy(self, who: Size, span: Span) -> Bool {
  @steps[who].any(step => step.span.overlaps(span))
}

pub fn Draft.add(edit self, step: Step) {
  require step.who < @roster.size, not @is_busy(step.who, step.span)

  @roster[step.who] = step.applied_to(@roster[step.who])
  @steps[step.who].push(step)
}

fn Step.applied_to(self, shift: Shift) -> Shift {
  var after = copy shift
  match @destination {
    some(wing) => after.moves.push(Move { wing, span: @span })
    none => {
      after.away.push(@span)
      after.longest_break = max(after.longest_break, @span.minutes())
    }
  }

  after
}

// Returns true if the list has one person at two things at once. Each pair is a person and a time.
pub fn has_clash(engagements: [(Int, Span)]) -> Bool {
  sorted = engagements.sorted_by(((person, span)) => (person, span.start))
  for i in 1..sorted.size {
    if sorted[i - 1].0 == sorted[i].0 and sorted[i - 1].1.overlaps(sorted[i].1) { return true }
  }

  false
}
