// Where each person is in a given minute, and who counts there.
import json { Json }
import sql { Row }
import ./spans { Minute, Span }

pub type WingId = distinct Int

pub type Grade = trainee | aide | supervisor
pub Grade is Json
pub Grade is Row

pub data Qualification { grade: Grade, span: Span }

pub data Move { wing: WingId, span: Span }

// The database keeps one person's shifts from overlapping, so in any minute a shift is a person.
pub data Shift {
  id: Int,
  person_id: Int,
  wing: WingId,
  span: Span,
  qualifications: List<Qualification>,
  moves: List<Move> = [],  // In the order that they were recorded.
  away: List<Span> = [],   // Breaks and absences.
  longest_break: Int = 0,  // In minutes. An absence isn't a break.
}

// Returns the wing that the person is meant to be on, even if they're away from it. Where moves
// overlap, the last one that was recorded wins.
pub fn Shift.posting_at(self, minute: Minute) -> WingId? {
  claim (result is not none) == (@span.start <= minute < @span.end)
  claim if result is some(wing) and is_unmoved(@moves, 0, minute) { wing == @wing }
  claim every i, move in @moves {
    if result is some(wing)
        and move.span.start <= minute < move.span.end
        and is_unmoved(@moves, i + 1, minute) {
      wing == move.wing
    }
  }

  if not @span.has(minute) { return none }
  move = @moves.last_where(each => each.span.has(minute)) else return @wing
  move.wing
}

// None of the moves, from the one at index `first` on, has this minute in it.
spec fn is_unmoved(moves: [Move], first: Int, minute: Minute) -> Bool {
  every i, move in moves {
    i < first or minute < move.span.start or move.span.end <= minute
  }
}

// Returns the one wing that the person is on, if any.
pub fn Shift.wing_at(self, minute: Minute) -> WingId? {
  claim (result is not none)
    == (@span.start <= minute < @span.end
      and every gap in @away { minute < gap.start or gap.end <= minute })
  claim result is none or result == @posting_at(minute)

  wing = try @posting_at(minute)
  if @away.any(gap => gap.has(minute)) { return none }
  wing
}

pub fn Shift.holds(self, grade: Grade, minute: Minute) -> Bool {
  claim result == any held in @qualifications {
    held.grade == grade and held.span.start <= minute < held.span.end
  }

  @qualifications.any(held => held.grade == grade and held.span.has(minute))
}

// Returns the highest grade that the person holds.
pub fn Shift.grade_at(self, minute: Minute) -> Grade? {
  if @holds(:supervisor, minute) { return :supervisor }
  if @holds(:aide, minute) { return :aide }
  if @holds(:trainee, minute) { return :trainee }
  none
}

// Returns the person's grade if they're on this wing.
pub fn Shift.grade_on(self, wing: WingId, minute: Minute) -> Grade? {
  if @wing_at(minute) == wing { @grade_at(minute) } else { none }
}

// The qualified people on a wing.
pub data Headcount { trainees: Size = 0, aides: Size = 0, supervisors: Size = 0 }

pub fn headcount(shifts: [Shift], wing: WingId, minute: Minute) -> Headcount {
  claim result.trainees == shifts.count(shift => shift.grade_on(wing, minute) == :trainee)
  claim result.aides == shifts.count(shift => shift.grade_on(wing, minute) == :aide)
  claim result.supervisors == shifts.count(shift => shift.grade_on(wing, minute) == :supervisor)

  var found = Headcount {}
  for shift in shifts { found = found.plus(shift.grade_on(wing, minute), 1) }
  found
}

// Returns how many of them count as staff.
pub fn Headcount.staff(self) -> Int {
  @aides + @supervisors + if @supervisors > 0 { @trainees } else { 0 }
}

// Returns the headcount with `change` more people of this grade. People with no grade aren't in it.
pub fn Headcount.plus(self, grade: Grade?, change: Int) -> Headcount {
  match grade {
    some(:trainee) => Headcount { ..self, trainees: @trainees + change }
    some(:aide) => Headcount { ..self, aides: @aides + change }
    some(:supervisor) => Headcount { ..self, supervisors: @supervisors + change }
    none => self
  }
}

// ## Narrowing a roster

// Returns the shifts that may put someone on the wing in `span`, with just their records for then.
pub fn visitors(shifts: [Shift], wing: WingId, span: Span) -> List<Shift> {
  claim every minute in span.start..span.end {
    headcount(result, wing, minute) == headcount(shifts, wing, minute)
  }

  var found = List<Shift>()
  for at, shift in shifts {
    invariant every minute in span.start..span.end {
      headcount(found, wing, minute) == headcount(shifts[..at], wing, minute)
    }

    if shift.may_visit(wing, span) { found.push(shift.during(span)) }
  }

  found
}

fn Shift.may_visit(self, wing: WingId, span: Span) -> Bool {
  claim every minute in span.start..span.end { result or @wing_at(minute) != wing }

  @span.overlaps(span)
    and (@wing == wing or @moves.any(move => move.wing == wing and move.span.overlaps(span)))
}

fn Shift.during(self, span: Span) -> Shift {
  claim every minute in span.start..span.end {
    result.wing_at(minute) == @wing_at(minute) and result.grade_at(minute) == @grade_at(minute)
  }

  Shift {
    ..self,
    qualifications: @qualifications.filter(held => held.span.overlaps(span)),
    moves: @moves.filter(move => move.span.overlaps(span)),
    away: @away.filter(gap => gap.overlaps(span)),
  }
}

// ## Who counts, in the words of the rules

pub spec fn is_supervised(shifts: [Shift], wing: WingId, minute: Minute) -> Bool {
  any shift in shifts {
    shift.wing_at(minute) == wing and shift.holds(:supervisor, minute)
  }
}

pub spec fn counts(shift: Shift, wing: WingId, minute: Minute, has_supervisor: Bool) -> Bool {
  shift.wing_at(minute) == wing
    and (shift.holds(:supervisor, minute)
      or shift.holds(:aide, minute)
      or (shift.holds(:trainee, minute) and has_supervisor))
}

pub proof fn staff_are_those_who_count(shifts: [Shift], wing: WingId, minute: Minute) {
  claim headcount(shifts, wing, minute).staff()
    == shifts.count(shift => counts(shift, wing, minute, is_supervised(shifts, wing, minute)))
  claim headcount(shifts, wing, minute).supervisors
    == shifts.count(shift => shift.wing_at(minute) == wing and shift.holds(:supervisor, minute))
}

// Two wings never have more staff between them than there are people at work.
pub proof fn nobody_counts_twice(shifts: [Shift], a: WingId, b: WingId, minute: Minute) {
  require a != b

  claim headcount(shifts, a, minute).staff() + headcount(shifts, b, minute).staff()
    <= shifts.count(shift => shift.wing_at(minute) is not none)
}
