// Who could cover for someone who's away. The roster has that absence in it already.
import ./needs { Cover, Wing }
import ./safety
import ./shifts { Grade, Move, Shift, WingId }
import ./spans { Minute, Span }
import ./timeline { Period }

// A time in which the absent person's wing isn't covered.
pub data Gap { wing: WingId, period: Period }

// The person was due on the wing in this minute, and it isn't covered.
pub spec fn is_gap(wing: Wing, roster: [Shift], absent: Shift, minute: Minute) -> Bool {
  absent.posting_at(minute) == wing.id and not wing.cover_at(roster, minute).is_covered()
}

// The staff who are missing, added up over the minutes in which the person was due on the wing.
pub spec fn shortage_while_due(wing: Wing, roster: [Shift], absent: Shift, window: Span) -> Int {
  range_list(window.start, window.end).sum(minute => {
    if absent.posting_at(minute) == wing.id { wing.cover_at(roster, minute).missing() } else { 0 }
  })
}

pub spec fn Gap.is_true_of(self, wing: Wing, roster: [Shift], absent: Shift, window: Span) -> Bool {
  span = @period.span
  @wing == wing.id
    and window.start <= span.start
    and span.end <= window.end
    and every minute in span.start..span.end {
      is_gap(wing, roster, absent, minute) and @period.cover == wing.cover_at(roster, minute)
    }
}

pub spec fn has_every_gap(
  list: [Gap],
  wing: Wing,
  roster: [Shift],
  absent: Shift,
  window: Span,
) -> Bool {
  every minute in window.start..window.end {
    if is_gap(wing, roster, absent, minute) {
      any gap in list {
        gap.wing == wing.id and gap.period.span.start <= minute < gap.period.span.end
      }
    }
  }
}

// The person may have been due on several wings, if they were to move. The earliest gap is first.
pub fn gaps(wings: [Wing], roster: [Shift], absent: Size, window: Span) -> List<Gap> {
  require absent < roster.size
  claim every gap in result {
    any wing in wings { gap.is_true_of(wing, roster, roster[absent], window) }
  }

  claim every wing in wings { has_every_gap(result, wing, roster, roster[absent], window) }
  claim timeline.total_short(result.map(gap => gap.period))
    == wings.sum(wing => shortage_while_due(wing, roster, roster[absent], window))
  claim every i in 1..result.size {
    result[i - 1].period.span.start <= result[i].period.span.start
  }

  var found = List<Gap>()
  for wing in wings { found.append(gaps_on(wing, roster, roster[absent], window)) }
  found.sorted_by(gap => gap.period.span.start)
}

fn gaps_on(wing: Wing, roster: [Shift], absent: Shift, window: Span) -> List<Gap> {
  claim every gap in result { gap.is_true_of(wing, roster, absent, window) }
  claim has_every_gap(result, wing, roster, absent, window)
  claim timeline.total_short(result.map(gap => gap.period))
    == shortage_while_due(wing, roster, absent, window)

  var found = List<Gap>()
  times_due = window.parts_where(minute => absent.posting_at(minute) == wing.id)
  for at, due in times_due {
    invariant every done in times_due[..at] { has_every_gap(found, wing, roster, absent, done) }
    invariant timeline.total_short(found.map(gap => gap.period))
      == times_due[..at].sum(done => timeline.shortage(wing, roster, done))

    found.append(timeline.uncovered_periods(wing, roster, due)
      .map(period => Gap { wing: wing.id, period }))
  }

  proof spans.parts_add_up(
    times_due,
    window.start,
    window.end,
    minute => absent.posting_at(minute) == wing.id,
    minute => wing.cover_at(roster, minute).missing(),
  )
  found
}

pub data Offer { who: Size, move: Move, staff_minutes_saved: Int }

// Returns every move that helps for all of its length, and that's safe if it's the only one made.
// Those that save the most come first, and then the longest.
pub fn offers(wings: [Wing], roster: [Shift], absent: Size, window: Span) -> List<Offer> {
  require absent < roster.size
  claim every offer in result {
    safety.is_safe(wings, roster, offer.who, offer.move.wing, offer.move.span)
  }

  var found = List<Offer>()
  for wing in wings {
    for due in window.parts_where(minute => roster[absent].posting_at(minute) == wing.id) {
      found.append(offers_on(wing, wings, roster, due))
    }
  }

  found.sorted_by(offer => (-offer.staff_minutes_saved, -offer.move.span.minutes(), offer.who))
}

fn offers_on(target: Wing, wings: [Wing], roster: [Shift], due: Span) -> List<Offer> {
  claim every offer in result {
    safety.is_safe(wings, roster, offer.who, offer.move.wing, offer.move.span)
  }

  // Each wing is counted once for each minute, and not again for every person on it.
  covers = covers_by_minute(target, roster, due)
  all_covers = wings.map(wing => (wing.id, covers_by_minute(wing, roster, due)))
  var found = List<Offer>()
  for who, shift in roster {
    usable = due.parts_where(minute => {
      here = shift.wing_at(minute) else return false
      (i, grade) = (minute - due.start, shift.grade_at(minute))
      here != target.id
        and helps(covers[i], grade)
        and all_covers.all(((id, theirs)) => id != here or safety.can_spare(theirs[i], grade))
    })

    for span in usable {
      saved = minutes_saved(shift, covers[span.start - due.start..span.end - due.start], span.start)
      found.push(Offer { who, move: Move { wing: target.id, span }, staff_minutes_saved: saved })
    }
  }

  found
}

fn covers_by_minute(wing: Wing, roster: [Shift], span: Span) -> List<Cover> {
  claim result.size == span.end - span.start
  claim every minute in span.start..span.end {
    result[minute - span.start] == wing.cover_at(roster, minute)
  }

  List.filled_by(span.minutes(), i => wing.cover_at(roster, span.start + i))
}

// Either part of the need will do. An aide saves no staff minutes on a wing that only needs a
// supervisor and has nobody, but it's better than leaving the residents alone.
fn helps(cover: Cover, grade: Grade?) -> Bool {
  need = cover.need else return false
  (before, after) = (cover.present, cover.present.plus(grade, 1))
  (before.staff() < need.staff and after.staff() > before.staff())
    or (before.supervisors < need.supervisors and after.supervisors > before.supervisors)
}

// `covers` has the wing's cover in each minute from `start`.
fn minutes_saved(helper: Shift, covers: [Cover], start: Minute) -> Int {
  var saved = 0
  for i, before in covers {
    after = Cover { need: before.need, present: before.present.plus(helper.grade_at(start + i), 1) }
    saved += before.missing() - after.missing()
  }

  saved
}
