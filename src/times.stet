// Times as the API and the database have them, and as the core's minutes.
import error
import time { Timestamp }
import ./core/spans { Minute, Span }

// RFC 3339, with any offset. Seconds are refused and not rounded, so that totals stay exact.
pub type Time = Timestamp where is_whole_minute(it), "must be a whole minute, from 1970 to 9999"

const year_10000_in_seconds = 253_402_300_800

fn is_whole_minute(at: Timestamp) -> Bool {
  (seconds, nanos) = at.to_parts()
  0 <= seconds < year_10000_in_seconds and seconds % 60 == 0 and nanos == 0
}

pub fn minute_of(at: Time) -> Minute { at.to_parts().0 / 60 }

pub fn time_of(minute: Minute) -> Time { Timestamp.of(Moment.from_seconds(minute * 60)) }

// Fails with 400, naming `end_field`, unless the end comes after the start.
pub fn span_between(starts_at: Time, ends_at: Time, end_field: Str) -> Span {
  (start, end) = (minute_of(starts_at), minute_of(ends_at))
  if end <= start {
    fail error.with_field(error.bad_request("The end has to come after the start."), end_field)
  }

  Span { start, end }
}
