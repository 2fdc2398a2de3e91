// A roster with the breaks and moves of a plan added one by one, before any of them is saved.
import ./needs { Wing }
import ./safety
import ./shifts { Move, Shift, WingId }
import ./spans { Minute, Span }

// The database has the same limit, but only checks it when the whole plan is committed.
pub const max_departures = 100

// A move to `destination`, or a break if that's none. `who` is the shift's index in the roster.
pub data Step { who: Size, destination: WingId?, span: Span }

pub type Refusal = outside_shift | unsafe | shift_is_full

pub type Draft {
  pub readonly wings: List<Wing>,
  pub readonly roster: List<Shift>,
  pub readonly steps: List<List<Step>>,  // Those that have been added to each shift.
  pub readonly original: ProofOnly<List<Shift>>,
}
  claim @steps.size == @roster.size and @original.size == @roster.size

  // The whole plan makes no wing worse in any minute.
  claim every wing in @wings {
    every minute: Minute {
      safety.lacks_no_more(wing.cover_at(@original, minute), wing.cover_at(@roster, minute))
    }
  }

  // No step is undone by a later one, so a helper is on their wing throughout.
  claim every who in 0..@roster.size {
    every step in @steps[who] { step.holds_in(@roster[who]) }
  }

pub spec fn Step.holds_in(self, shift: Shift) -> Bool {
  every minute in @span.start..@span.end { shift.wing_at(minute) == @destination }
}

// `after` is the shift once the step has been recorded.
pub spec fn Step.transforms(self, before: Shift, after: Shift) -> Bool {
  match @destination {
    some(wing) => after.moves == before.moves + [Move { wing, span: @span }]
      and after == Shift { ..before, moves: after.moves }
    none => after.away == before.away + [@span]
      and after.longest_break == max(before.longest_break, @span.end - @span.start)
      and after == Shift { ..before, away: after.away, longest_break: after.longest_break }
  }
}

pub fn Draft.new(take wings: List<Wing>, take roster: List<Shift>) -> Draft {
  claim result.wings == old wings and result.roster == old roster and result.original == old roster
  claim every added in result.steps { added.is_empty() }

  steps = List.filled(roster.size, List<Step>())
  Draft { original: proof_only(roster), wings, roster, steps }
}

// The step could be recorded by itself with `only_if_safe`, if those so far had been.
pub spec fn Draft.accepts(self, step: Step) -> Bool {
  shift = @roster.get(step.who) else return false
  shift.span.start <= step.span.start
    and step.span.end <= shift.span.end
    and shift.moves.size + shift.away.size < 100
    and safety.is_safe(@wings, @roster, step.who, step.destination, step.span)
}

// Returns what `only_if_safe` would say to the step, if those so far had been saved.
pub fn Draft.refusal(self, step: Step) -> Refusal? {
  require step.who < @roster.size
  claim (result is none) == @accepts(step)

  Step { who, destination, span } = step
  if not @roster[who].span.contains(span) { return :outside_shift }
  if not safety.unsafe_parts(@wings, @roster, who, destination, span).is_empty() { return :unsafe }
  if @is_full(who) { return :shift_is_full }
  none
}

pub fn Draft.is_full(self, who: Size) -> Bool {
  @roster[who].moves.size + @roster[who].away.size >= max_departures
}

// Returns true if the plan already gives this shift something at some time in `span`.
pub fn Draft.is_busy(self, who: Size, span: Span) -> Bool {
  @steps[who].any(step => step.span.overlaps(span))
}

pub fn Draft.add(edit self, step: Step) {
  require step.who < @roster.size, not @is_busy(step.who, step.span)
  proved require @accepts(step)
  claim @wings == old @wings and @original == old @original
  claim @roster.size == (old @roster).size
  claim @roster == (old @roster).with_item_at(step.who, @roster[step.who])
  claim step.transforms((old @roster)[step.who], @roster[step.who])
  claim @steps == (old @steps).with_item_at(step.who, (old @steps)[step.who] + [step])

  after = step.applied_to(@roster[step.who])
  prove every wing in @wings {
    every minute: Minute { safety.does_no_harm(wing, @roster, step.who, after, minute) }
  } by {
    a_safe_step_does_no_harm(@wings, @roster, step, after, wing, minute)
  }

  @roster[step.who] = after
  @steps[step.who].push(step)
}

proof fn a_safe_step_does_no_harm(
  wings: [Wing],
  roster: [Shift],
  step: Step,
  after: Shift,
  wing: Wing,
  minute: Minute,
) {
  require safety.is_safe(wings, roster, step.who, step.destination, step.span)
  require step.transforms(roster[step.who], after), wings.has(wing)

  claim safety.does_no_harm(wing, roster, step.who, after, minute)

  Step { who, destination, span } = step
  match destination {
    some(target) => safety.a_safe_move_does_no_harm(
      wings,
      roster,
      who,
      Move { wing: target, span },
      after,
      wing,
      minute,
    )
    none => safety.a_safe_break_does_no_harm(wings, roster, who, span, after, wing, minute)
  }
}

fn Step.applied_to(self, shift: Shift) -> Shift {
  claim @transforms(shift, result)

  var after = copy shift
  match @destination {
    some(wing) => after.moves.push(Move { wing, span: @span })
    none => {
      after.away.push(@span)
      after.longest_break = max(after.longest_break, @span.minutes())
    }
  }

  after
}

// Returns true if the list has one person at two things at once. Each pair is a person and a time.
pub fn has_clash(engagements: [(Int, Span)]) -> Bool {
  claim result != every j in 0..engagements.size {
    every i in 0..j {
      engagements[i].0 != engagements[j].0 or not engagements[i].1.overlaps(engagements[j].1)
    }
  }

  sorted = engagements.sorted_by(((person, span)) => (person, span.start))
  for i in 1..sorted.size {
    if sorted[i - 1].0 == sorted[i].0 and sorted[i - 1].1.overlaps(sorted[i].1) { return true }
  }

  false
}
