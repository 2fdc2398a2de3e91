// What a wing needs in a given minute, and how far the people on it fall short of that.
import ./shifts { Headcount, Shift, WingId }
import ./spans { Minute, Span }

// A number of beds or of people. The limit is far above any wing's.
pub type Count = Int where 0 <= it <= 10_000
pub type Ratio = Int where 1 <= it <= 10_000

pub data Rule { residents_per_staff: Ratio, min_staff: Count, min_supervisors: Count }

// A value that holds from `start` until the next one begins.
pub data Dated<T> { start: Minute, value: T }

pub data Wing { id: WingId, rules: List<Dated<Rule>>, occupied_beds: List<Dated<Count>> }

// Returns the latest entry that has begun. They may be in any order.
pub fn in_force<T: Plain + Copy + Equal>(entries: [Dated<T>], minute: Minute) -> Dated<T>? {
  claim (result is none) == every entry in entries { minute < entry.start }
  claim if result is some(found) {
    entries.has(found) and is_latest(entries, found.start, minute)
  }

  entries.filter(entry => entry.start <= minute).max_by(entry => entry.start)
}

// An entry with this `start` has begun by `minute`, and no later one has.
spec fn is_latest<T: Plain + Copy + Equal>(
  entries: [Dated<T>],
  start: Minute,
  minute: Minute,
) -> Bool {
  start <= minute and every entry in entries { entry.start <= start or minute < entry.start }
}

// The supervisors are among the staff, and not on top of them.
pub data Need { staff: Count, supervisors: Count }

pub fn Rule.need(self, residents: Count) -> Need {
  spec is_enough = result.staff * @residents_per_staff >= residents
    and result.staff >= @min_staff
    and result.staff >= @min_supervisors
  spec is_least = (result.staff - 1) * @residents_per_staff < residents
    or result.staff == @min_staff
    or result.staff == @min_supervisors
  claim if residents > 0 {
    is_enough and is_least and result.supervisors == @min_supervisors
  }

  claim if residents == 0 { result == Need { staff: 0, supervisors: 0 } }

  // No rule lets residents be left alone.
  claim if residents > 0 { result.staff >= 1 }

  if residents == 0 { return Need { staff: 0, supervisors: 0 } }
  for_residents = residents.ceil_div(@residents_per_staff)
  Need {
    staff: max(for_residents, max(@min_staff, @min_supervisors)),
    supervisors: @min_supervisors,
  }
}

// Returns none until the wing has both a rule and a bed count.
pub fn Wing.need_at(self, minute: Minute) -> Need? {
  claim (result is not none)
    == (@rules.any(rule => rule.start <= minute)
      and @occupied_beds.any(beds => beds.start <= minute))
  claim if result is some(need) {
    any rule in @rules {
      is_latest(@rules, rule.start, minute) and any beds in @occupied_beds {
        is_latest(@occupied_beds, beds.start, minute) and need == rule.value.need(beds.value)
      }
    }
  }

  rule = try in_force(@rules, minute)
  beds = try in_force(@occupied_beds, minute)
  rule.value.need(beds.value)
}

// Returns the wing with just the rules and bed counts that are in force at some time in `span`.
pub fn Wing.during(self, span: Span) -> Wing {
  claim result.id == @id
  claim every minute in span.start..span.end { result.need_at(minute) == @need_at(minute) }

  Wing {
    id: @id,
    rules: in_force_during(@rules, span),
    occupied_beds: in_force_during(@occupied_beds, span),
  }
}

fn in_force_during<T: Plain + Copy + Equal>(entries: [Dated<T>], span: Span) -> List<Dated<T>> {
  claim every minute in span.start..span.end {
    in_force(result, minute) == in_force(entries, minute)
  }

  first = in_force(entries, span.start)?.start else span.start
  entries.filter(entry => first <= entry.start < span.end)
}

// A wing in one minute. It's covered, it's short, or its need isn't known.
pub data Cover { need: Need?, present: Headcount }

pub fn Wing.cover_at(self, roster: [Shift], minute: Minute) -> Cover {
  Cover { need: @need_at(minute), present: shifts.headcount(roster, @id, minute) }
}

// Returns how many staff the wing is known to lack. One supervisor can fill a place in both parts
// of the need, so the two shortfalls aren't added.
pub fn Cover.missing(self) -> Int {
  claim 0 <= result <= 10_000

  // It's the fewest places that would have to be filled to meet both parts.
  claim if @need is some(needed) {
    every more in 0..=10_000 {
      (more >= result)
        == (@present.staff() + more >= needed.staff
          and @present.supervisors + more >= needed.supervisors)
    }
  }

  need = @need else return 0
  max(0, max(need.staff - @present.staff(), need.supervisors - @present.supervisors))
}

pub fn Cover.is_covered(self) -> Bool {
  claim result
    == (@need is some(need)
      and @present.staff() >= need.staff
      and @present.supervisors >= need.supervisors)

  @need is not none and @missing() == 0
}

pub proof fn residents_are_never_alone_when_covered(wing: Wing, roster: [Shift], minute: Minute) {
  require in_force(wing.occupied_beds, minute) is some(beds) and beds.value > 0

  claim if wing.cover_at(roster, minute).is_covered() {
    any shift in roster {
      shift.wing_at(minute) == wing.id
        and (shift.holds(:aide, minute) or shift.holds(:supervisor, minute))
    }
  }
}

// This goes from the home's rule to the verdict, without the need or the headcount in between.
pub proof fn a_wing_is_covered_when_its_rule_is_met(
  wing: Wing,
  roster: [Shift],
  minute: Minute,
  rule: Dated<Rule>,
  beds: Dated<Count>,
) {
  require in_force(wing.rules, minute) == rule, in_force(wing.occupied_beds, minute) == beds

  spec supervisors =
    roster.count(shift => shift.wing_at(minute) == wing.id and shift.holds(:supervisor, minute))
  spec staff = roster.count(
    shift => shifts.counts(shift, wing.id, minute, shifts.is_supervised(roster, wing.id, minute))
  )
  claim wing.cover_at(roster, minute).is_covered()
    == (beds.value == 0
      or (staff * rule.value.residents_per_staff >= beds.value
        and staff >= rule.value.min_staff
        and supervisors >= rule.value.min_supervisors))

  shifts.staff_are_those_who_count(roster, wing.id, minute)
}
