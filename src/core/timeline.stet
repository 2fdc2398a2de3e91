// A wing's cover over a span of time. The people present are compared with the need at every
// change, and the claims show that this gives the same answer as looking at every minute.
import ./needs { Cover, Dated, Wing }
import ./shifts { Shift }
import ./spans { Minute, Span }

pub data Period { span: Span, cover: Cover }

// Splits `window` wherever the wing's cover changes.
pub fn periods(wing: Wing, roster: [Shift], window: Span) -> List<Period> {
  claim tiles(result, window.start, window.end)
  claim every period in result {
    every minute in period.span.start..period.span.end {
      period.cover == wing.cover_at(roster, minute)
    }
  }

  claim is_in_order(result, window)
  claim every minute in window.start..window.end {
    any period in result { period.span.start <= minute < period.span.end }
  }

  claim total_short(result) == shortage(wing, roster, window)
  claim total_unchecked(result) == time_unchecked(wing, window)

  // Nothing is split that hasn't changed.
  claim every i in 1..result.size { result[i - 1].cover != result[i].cover }

  var found = List<Period>()
  all_pieces = pieces(wing, roster, window)
  for at, piece in all_pieces {
    invariant tiles(found, window.start, all_pieces[..at].last()?.span.end else window.start)

    if edit found.last() is some(last) and last.cover == piece.cover {
      last.span.end = piece.span.end
    } else {
      found.push(piece)
    }
  }

  proof periods_add_up(wing, roster, found, window.start, window.end)
  found
}

// This only affects speed.
const longest_unhalved_minutes = 60

// Splits `span` wherever the wing's cover may change. Finding a change means looking at every
// record, so a long span is halved first, and each half keeps only the records that bear on it.
fn pieces(wing: Wing, roster: [Shift], span: Span) -> List<Period> {
  claim tiles(result, span.start, span.end)
  claim are_true(result, wing, roster)
  decreases span.end - span.start

  (near_wing, visitors) = (wing.during(span), shifts.visitors(roster, wing.id, span))
  prove every minute in span.start..span.end {
    near_wing.cover_at(visitors, minute) == wing.cover_at(roster, minute)
  }

  if span.minutes() > longest_unhalved_minutes {
    middle = span.start + span.minutes() / 2

    // allow(deep-input): halving a span of Ints takes at most 64 levels
    return pieces(near_wing, visitors, Span { start: span.start, end: middle })
      + pieces(near_wing, visitors, Span { start: middle, end: span.end })
  }

  var found = List<Period>(), start = span.start
  while start < span.end {
    invariant span.start <= start <= span.end and tiles(found, span.start, start)

    end = next_change(near_wing, visitors, Span { start, end: span.end })
    found.push(Period { span: Span { start, end }, cover: near_wing.cover_at(visitors, start) })
    start = end
  }

  found
}

// Each period has the wing's cover in every one of its minutes.
spec fn are_true(list: [Period], wing: Wing, roster: [Shift]) -> Bool {
  every period in list {
    every minute in period.span.start..period.span.end {
      period.cover == wing.cover_at(roster, minute)
    }
  }
}

// Returns just the periods in which the wing is short, or its need isn't known.
pub fn uncovered_periods(wing: Wing, roster: [Shift], window: Span) -> List<Period> {
  claim is_in_order(result, window)
  claim every period in result {
    not period.cover.is_covered() and every minute in period.span.start..period.span.end {
      period.cover == wing.cover_at(roster, minute)
    }
  }

  claim every minute in window.start..window.end {
    wing.cover_at(roster, minute).is_covered()
      or any period in result { period.span.start <= minute < period.span.end }
  }

  claim total_short(result) == shortage(wing, roster, window)
  claim total_unchecked(result) == time_unchecked(wing, window)

  periods(wing, roster, window).filter(period => not period.cover.is_covered())
}

// The staff who are missing, added up minute by minute.
pub spec fn shortage(wing: Wing, roster: [Shift], window: Span) -> Int {
  range_list(window.start, window.end).sum(minute => wing.cover_at(roster, minute).missing())
}

// The number of minutes in which the wing's need isn't known.
pub spec fn time_unchecked(wing: Wing, window: Span) -> Int {
  range_list(window.start, window.end)
    .sum(minute => if wing.need_at(minute) is none { 1 } else { 0 })
}

// The periods run from `start` to `end`, with no gap and no overlap.
spec fn tiles(list: [Period], start: Minute, end: Minute) -> Bool {
  if list.size == 0 { return start == end }
  list[0].span.start == start
    and list[list.size - 1].span.end == end
    and every i in 1..list.size { list[i - 1].span.end == list[i].span.start }
}

// The periods are inside the window, and each ends before any later one starts.
pub spec fn is_in_order(list: [Period], window: Span) -> Bool {
  list.all(period => window.start <= period.span.start and period.span.end <= window.end)
    and every j in 0..list.size {
      every i in 0..j { list[i].span.end <= list[j].span.start }
    }
}

// These are the totals of some periods in exact arithmetic, which can't overflow.
pub spec fn total_short(list: [Period]) -> Int {
  list.sum(period => period.cover.missing() * (period.span.end - period.span.start))
}

pub spec fn total_unchecked(list: [Period]) -> Int {
  list.sum(period => if period.cover.need is none {
    period.span.end - period.span.start
  } else {
    0
  })
}

pub fn staff_minutes_short(list: [Period]) -> Int {
  claim result == total_short(list)

  list.sum(period => period.cover.missing() * period.span.minutes())
}

pub fn minutes_unchecked(list: [Period]) -> Int {
  claim result == total_unchecked(list)

  list.sum(period => if period.cover.need is none { period.span.minutes() } else { 0 })
}

proof fn periods_add_up(wing: Wing, roster: [Shift], list: [Period], start: Minute, end: Minute) {
  require tiles(list, start, end)
  require every period in list {
    every minute in period.span.start..period.span.end {
      period.cover == wing.cover_at(roster, minute)
    }
  }

  claim start <= end
  claim total_short(list)
    == range_list(start, end).sum(minute => wing.cover_at(roster, minute).missing())
  claim total_unchecked(list)
    == range_list(start, end).sum(minute => if wing.need_at(minute) is none { 1 } else { 0 })

  last = list.last() else return
  (middle, each) = (last.span.start, last.cover.missing())
  periods_add_up(wing, roster, list[..list.size - 1], start, middle)
  sum_bounds(range_list(middle, end), minute => wing.cover_at(roster, minute).missing(), each, each)
  unknown = if last.cover.need is none { 1 } else { 0 }
  sum_bounds(
    range_list(middle, end),
    minute => if wing.need_at(minute) is none { 1 } else { 0 },
    unknown,
    unknown,
  )
}

// ## Finding the next change
// Each of these returns the first minute after `remaining.start` at which something may change, or
// `remaining.end` if nothing does before then.

fn next_change(wing: Wing, roster: [Shift], remaining: Span) -> Minute {
  claim remaining.start < result <= remaining.end
  claim every minute in remaining.start..result {
    wing.cover_at(roster, minute) == wing.cover_at(roster, remaining.start)
  }

  first = min(next_entry(wing.rules, remaining), next_entry(wing.occupied_beds, remaining))
  var end = first
  for at, shift in roster {
    invariant remaining.start < end <= remaining.end and end <= first
    invariant every done in roster[..at] { is_steady(done, remaining.start, end) }

    end = min(end, next_in_shift(shift, remaining))
  }

  prove every minute in remaining.start..end {
    wing.need_at(minute) == wing.need_at(remaining.start)
  }

  prove every minute in remaining.start..end {
    shifts.headcount(roster, wing.id, minute) == shifts.headcount(roster, wing.id, remaining.start)
  }

  end
}

fn next_entry<T: Plain + Copy + Equal>(entries: [Dated<T>], remaining: Span) -> Minute {
  claim remaining.start < result <= remaining.end
  claim every entry in entries { entry.start <= remaining.start or result <= entry.start }

  var end = remaining.end
  for entry in entries {
    if entry.start > remaining.start { end = min(end, entry.start) }
  }

  end
}

spec fn is_steady(shift: Shift, start: Minute, end: Minute) -> Bool {
  every minute in start..end {
    shift.wing_at(minute) == shift.wing_at(start)
      and (shift.wing_at(start) is none or shift.grade_at(minute) == shift.grade_at(start))
  }
}

fn next_in_shift(shift: Shift, remaining: Span) -> Minute {
  claim remaining.start < result <= remaining.end
  claim is_steady(shift, remaining.start, result)

  var end = next_edge(shift.span, remaining)
  if not shift.span.has(remaining.start) { return end }
  end = min(end, next_edge_in(shift.away, remaining, gap => gap))
  end = min(end, next_edge_in(shift.moves, remaining, move => move.span))
  min(end, next_edge_in(shift.qualifications, remaining, held => held.span))
}

fn next_edge_in<T>(items: [T], remaining: Span, span_of: pure fn(T) -> Span) -> Minute {
  claim remaining.start < result <= remaining.end
  claim every item in items { result <= next_edge(span_of(item), remaining) }

  var end = remaining.end
  for item in items { end = min(end, next_edge(span_of(item), remaining)) }
  end
}

fn next_edge(span: Span, remaining: Span) -> Minute {
  if span.start > remaining.start { return min(span.start, remaining.end) }
  if span.end > remaining.start { return min(span.end, remaining.end) }
  remaining.end
}
