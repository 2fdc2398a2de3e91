// Time, in whole minutes.

// The minutes since 1970 began in UTC, so a night on which the clocks change has its real length.
pub type Minute = Int

// A span has its first minute but not its end, so shifts that meet don't overlap or leave a gap.
pub data Span { start: Minute, end: Minute } where start < end

pub fn Span.has(self, minute: Minute) -> Bool { @start <= minute < @end }

pub fn Span.minutes(self) -> Int { @end - @start }
