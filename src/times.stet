// Times as the API and the database have them, and as the core's minutes.
import error
import json { Json }
import time { Date, Timestamp }
import zone { Zone }
import ./core/spans { Minute, Span }

// RFC 3339, with any offset. Seconds are refused and not rounded, so that totals stay exact.
pub type Time = Timestamp where is_whole_minute(it), "must be a whole minute, from 1970 to 9999"

const year_10000_in_seconds = 253_402_300_800

fn is_whole_minute(at: Timestamp) -> Bool {
  (seconds, nanos) = at.to_parts()
  0 <= seconds < year_10000_in_seconds and seconds % 60 == 0 and nanos == 0
}

pub fn minute_of(at: Time) -> Minute {
  claim result * 60 == at.to_parts().0 and at.to_parts().1 == 0

  at.to_parts().0 / 60
}

pub fn time_of(minute: Minute) -> Time {
  claim minute_of(result) == minute

  Timestamp.of(Moment.from_seconds(minute * 60))
}

pub fn current_minute() -> Minute { Clock.now().seconds() / 60 }

// This is for a stored record, which always ends after it starts. `span_between` is for a
// request's times.
pub fn span_of(starts_at: Time, ends_at: Time) -> Span {
  Span { start: minute_of(starts_at), end: minute_of(ends_at) }
}

pub data SpanView is Json { starts_at: Time, ends_at: Time }

pub spec fn SpanView.shows(self, span: Span) -> Bool {
  minute_of(@starts_at) == span.start and minute_of(@ends_at) == span.end
}

pub fn view(span: Span) -> SpanView {
  claim result.shows(span)

  SpanView { starts_at: time_of(span.start), ends_at: time_of(span.end) }
}

// Fails with 400, naming `end_field`, unless the end comes after the start.
pub fn span_between(starts_at: Time, ends_at: Time, end_field: Str) -> Span {
  (start, end) = (minute_of(starts_at), minute_of(ends_at))
  if end <= start {
    fail error.with_field(error.bad_request("The end has to come after the start."), end_field)
  }

  Span { start, end }
}

// Returns the minutes from the start of the first day to the end of the last, on the home's clocks.
// It's none if those clocks skipped the only day, as Samoa's did on 30 December 2011.
pub fn span_of_days(home_zone: Zone, first: Date, last: Date?) -> Span? {
  start = first_minute(home_zone, first)
  end = match last?.plus_days(1) {
    some(day_after) => first_minute(home_zone, day_after)
    none => year_10000_in_seconds / 60
  }

  if start < end { Span { start, end } } else { none }
}

fn first_minute(home_zone: Zone, day: Date) -> Minute {
  home_zone.start_of_day(day).seconds().ceil_div(60)
}
