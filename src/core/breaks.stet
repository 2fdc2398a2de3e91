// Safe times for a break.
import ./needs { Wing }
import ./safety
import ./shifts { Shift }
import ./spans { Minute, Span }

// Returns the stretches of `window`, of at least `minutes`, in which the person is on a wing that
// can spare them. A break may go anywhere in one.
pub fn openings(
  wings: [Wing],
  roster: [Shift],
  who: Size,
  window: Span,
  minutes: Int,
) -> List<Span> {
  require who < roster.size
  claim every opening in result {
    opening.end - opening.start >= minutes and safety.is_safe(wings, roster, who, none, opening)
  }

  window
    .parts_where(minute => {
      roster[who].wing_at(minute) is not none and safety.can_leave(wings, roster, who, minute)
    })
    .filter(part => part.minutes() >= minutes)
}

pub data Proposal { best: Span?, openings: List<Span> }

// The best break is the one nearest the middle of the shift, or the earlier of two.
pub fn propose(wings: [Wing], roster: [Shift], who: Size, window: Span, minutes: Int) -> Proposal {
  require who < roster.size, minutes > 0
  claim (result.best is none) == result.openings.is_empty()
  claim if result.best is some(best) {
    best.end - best.start == minutes and safety.is_safe(wings, roster, who, none, best)
  }

  claim every opening in result.openings { safety.is_safe(wings, roster, who, none, opening) }

  found = openings(wings, roster, who, window, minutes)
  shift = roster[who].span
  ideal = shift.start + (shift.minutes() - minutes) / 2
  starts = found.map(opening => ideal.clamp(opening.start, opening.end - minutes))
  nearest = starts.min_by(start => half_minutes_off_center(shift, start, minutes))
  Proposal { best: nearest.map(start => Span { start, end: start + minutes }), openings: found }
}

// The middle of a shift or of a break may fall on a half minute, so rounding would make false ties.
fn half_minutes_off_center(shift: Span, start: Minute, minutes: Int) -> Int {
  ((start - shift.start) - (shift.end - (start + minutes))).abs()
}
