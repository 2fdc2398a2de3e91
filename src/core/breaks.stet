// Safe times for a break.
import ./needs { Wing }
import ./safety
import ./shifts { Shift }
import ./spans { Minute, Span }

// The minutes from `start` to `end` are in the time that was asked about and in the person's shift.
// The person is on a wing in each of them, and it can spare them.
pub spec fn is_free(
  wings: [Wing],
  roster: [Shift],
  who: Int,
  window: Span,
  start: Int,
  end: Int,
) -> Bool {
  0 <= who < roster.size
    and window.start <= start < end <= window.end
    and roster[who].span.start <= start
    and end <= roster[who].span.end
    and every minute in start..end {
      roster[who].wing_at(minute) is not none and safety.can_leave(wings, roster, who, minute)
    }
}

// Returns the stretches of `window`, of at least `minutes`, in which the person is on a wing that
// can spare them. A break may go anywhere in one.
pub fn openings(
  wings: [Wing],
  roster: [Shift],
  who: Size,
  window: Span,
  minutes: Int,
) -> List<Span> {
  require who < roster.size
  claim every opening in result {
    opening.end - opening.start >= minutes and safety.is_safe(wings, roster, who, none, opening)
  }

  claim every opening in result {
    is_free(wings, roster, who, window, opening.start, opening.end)
  }

  // No safe break is left out.
  claim every start in window.start..window.end {
    if is_free(wings, roster, who, window, start, start + minutes) {
      any opening in result { opening.start <= start and start + minutes <= opening.end }
    }
  }

  window
    .parts_where(minute => {
      roster[who].wing_at(minute) is not none and safety.can_leave(wings, roster, who, minute)
    })
    .filter(part => part.minutes() >= minutes)
}

pub data Proposal { best: Span?, openings: List<Span> }

// The best break is the one nearest the middle of the shift, or the earlier of two.
pub fn propose(wings: [Wing], roster: [Shift], who: Size, window: Span, minutes: Int) -> Proposal {
  require who < roster.size, minutes > 0
  claim (result.best is none) == result.openings.is_empty()
  claim if result.best is some(best) {
    best.end - best.start == minutes and safety.is_safe(wings, roster, who, none, best)
  }

  claim every opening in result.openings { safety.is_safe(wings, roster, who, none, opening) }
  claim result.openings == openings(wings, roster, who, window, minutes)
  claim if result.best is some(best) { is_free(wings, roster, who, window, best.start, best.end) }

  // If any break is safe then one is proposed, and no safe break is better.
  claim every start in window.start..window.end {
    if is_free(wings, roster, who, window, start, start + minutes) {
      result.best is some(best) and is_as_good(roster[who].span, minutes, best.start, start)
    }
  }

  found = openings(wings, roster, who, window, minutes)
  shift = roster[who].span
  ideal = shift.start + (shift.minutes() - minutes) / 2
  starts = found.map(opening => ideal.clamp(opening.start, opening.end - minutes))
  nearest = starts.min_by(start => half_minutes_off_center(shift, start, minutes))
  Proposal { best: nearest.map(start => Span { start, end: start + minutes }), openings: found }
}

// A break from `start` is nearer the middle of the shift than one from `other`, or as near and no
// later. The middles are doubled, to keep them whole.
spec fn is_as_good(shift: Span, minutes: Int, start: Int, other: Int) -> Bool {
  middle = shift.start + shift.end
  (ours, theirs) = ((2 * start + minutes - middle).abs(), (2 * other + minutes - middle).abs())
  ours < theirs or (ours == theirs and start <= other)
}

// The middle of a shift or of a break may fall on a half minute, so rounding would make false ties.
fn half_minutes_off_center(shift: Span, start: Minute, minutes: Int) -> Int {
  ((start - shift.start) - (shift.end - (start + minutes))).abs()
}
