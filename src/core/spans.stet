// Time, in whole minutes.

// The minutes since 1970 began in UTC, so a night on which the clocks change has its real length.
pub type Minute = Int

// The length of a break.
pub type Minutes = Int where it >= 1

// A span has its first minute but not its end, so shifts that meet don't overlap or leave a gap.
pub data Span { start: Minute, end: Minute } where start < end

pub fn Span.has(self, minute: Minute) -> Bool { @start <= minute < @end }

pub fn Span.overlaps(self, other: Span) -> Bool { @start < other.end and other.start < @end }

pub fn Span.contains(self, other: Span) -> Bool { @start <= other.start and other.end <= @end }

pub fn Span.minutes(self) -> Int { @end - @start }

// Returns the shortest span that has both.
pub fn Span.stretched_over(self, other: Span) -> Span {
  Span { start: min(@start, other.start), end: max(@end, other.end) }
}

// Returns the latest minute that passes the test.
pub fn Span.last_where(self, test: pure fn(Minute) -> Bool) -> Minute? {
  claim (result is none) == every minute in @start..@end { not test(minute) }

  for minute in reverse @start..@end {
    if test(minute) { return minute }
  }

  none
}

// Returns the longest spans in which every minute passes the test, in order.
pub fn Span.parts_where(self, test: pure fn(Minute) -> Bool) -> List<Span> {
  claim every part in result {
    @start <= part.start
      and part.end <= @end
      and every minute in part.start..part.end { test(minute) }
  }

  claim every minute in @start..@end {
    if test(minute) {
      any part in result { part.start <= minute < part.end }
    }
  }

  claim every part in result {
    (part.start == @start or not test(part.start - 1)) and (part.end == @end or not test(part.end))
  }

  claim every j in 0..result.size {
    every i in 0..j { result[i].end < result[j].start }
  }

  var parts = List<Span>()
  for next in @start..@end {
    invariant every part in parts {
      @start <= part.start
        and part.end <= next
        and every minute in part.start..part.end { test(minute) }
    }

    if not test(next) { continue }
    if edit parts.last() is some(last) and last.end == next {
      last.end = next + 1
    } else {
      parts.push(Span { start: next, end: next + 1 })
    }
  }

  parts
}

// Adding up an amount over such parts counts each minute that passes the test once.
pub proof fn parts_add_up(
  parts: [Span],
  start: Minute,
  end: Minute,
  test: fn(Minute) -> Bool,
  amount: fn(Minute) -> Int,
) {
  require start <= end
  require every part in parts {
    start <= part.start
      and part.end <= end
      and every minute in part.start..part.end { test(minute) }
  }

  require every minute in start..end {
    if test(minute) {
      any part in parts { part.start <= minute < part.end }
    }
  }

  require every j in 0..parts.size {
    every i in 0..j { parts[i].end < parts[j].start }
  }

  claim parts.sum(part => range_list(part.start, part.end).sum(minute => amount(minute)))
    == range_list(start, end).sum(minute => if test(minute) { amount(minute) } else { 0 })

  last = parts.last() else return
  parts_add_up(parts[..parts.size - 1], start, last.start, test, amount)
  prove range_list(last.end, end).sum(minute => if test(minute) { amount(minute) } else { 0 }) == 0
  prove range_list(last.start, last.end)
      .sum(minute => if test(minute) { amount(minute) } else { 0 })
    == range_list(last.start, last.end).sum(minute => amount(minute))
}
