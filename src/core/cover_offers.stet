// Who could cover for someone who's away. The roster has that absence in it already.
import ./needs { Cover, Wing }
import ./safety
import ./shifts { Grade, Move, Shift, WingId }
import ./spans { Minute, Span }
import ./timeline { Period }

// ## Gaps

// A time in which the absent person's wing isn't covered.
pub data Gap { wing: WingId, period: Period }

// The person was due on the wing in this minute, and it isn't covered.
spec fn is_gap(wing: Wing, roster: [Shift], absent: Shift, minute: Minute) -> Bool {
  absent.posting_at(minute) == wing.id and not wing.cover_at(roster, minute).is_covered()
}

// The staff who are missing, added up over the minutes in which the person was due on the wing.
pub spec fn shortage_while_due(wing: Wing, roster: [Shift], absent: Shift, window: Span) -> Int {
  range_list(window.start, window.end).sum(minute => {
    if absent.posting_at(minute) == wing.id { wing.cover_at(roster, minute).missing() } else { 0 }
  })
}

spec fn Gap.is_true_of(self, wing: Wing, roster: [Shift], absent: Shift, window: Span) -> Bool {
  span = @period.span
  @wing == wing.id
    and window.start <= span.start
    and span.end <= window.end
    and every minute in span.start..span.end {
      is_gap(wing, roster, absent, minute) and @period.cover == wing.cover_at(roster, minute)
    }
}

spec fn has_every_gap(
  list: [Gap],
  wing: Wing,
  roster: [Shift],
  absent: Shift,
  window: Span,
) -> Bool {
  every minute in window.start..window.end {
    if is_gap(wing, roster, absent, minute) {
      any gap in list {
        gap.wing == wing.id and gap.period.span.start <= minute < gap.period.span.end
      }
    }
  }
}

// The person may have been due on several wings, if they were to move. The earliest gap is first.
pub fn gaps(wings: [Wing], roster: [Shift], absent: Size, window: Span) -> List<Gap> {
  require absent < roster.size
  claim every gap in result {
    any wing in wings { gap.is_true_of(wing, roster, roster[absent], window) }
  }

  claim every wing in wings { has_every_gap(result, wing, roster, roster[absent], window) }
  claim timeline.total_short(result.map(gap => gap.period))
    == wings.sum(wing => shortage_while_due(wing, roster, roster[absent], window))
  claim every i in 1..result.size {
    result[i - 1].period.span.start <= result[i].period.span.start
  }

  var found = List<Gap>()
  for wing in wings { found.append(gaps_on(wing, roster, roster[absent], window)) }
  found.sorted_by(gap => gap.period.span.start)
}

fn gaps_on(wing: Wing, roster: [Shift], absent: Shift, window: Span) -> List<Gap> {
  claim every gap in result { gap.is_true_of(wing, roster, absent, window) }
  claim has_every_gap(result, wing, roster, absent, window)
  claim timeline.total_short(result.map(gap => gap.period))
    == shortage_while_due(wing, roster, absent, window)

  var found = List<Gap>()
  times_due = window.parts_where(minute => absent.posting_at(minute) == wing.id)
  for at, due in times_due {
    invariant every done in times_due[..at] { has_every_gap(found, wing, roster, absent, done) }
    invariant timeline.total_short(found.map(gap => gap.period))
      == times_due[..at].sum(done => timeline.shortage(wing, roster, done))

    found.append(timeline.uncovered_periods(wing, roster, due)
      .map(period => Gap { wing: wing.id, period }))
  }

  proof spans.parts_add_up(
    times_due,
    window.start,
    window.end,
    minute => absent.posting_at(minute) == wing.id,
    minute => wing.cover_at(roster, minute).missing(),
  )
  found
}

// ## Offers

pub data Offer { who: Size, move: Move, staff_minutes_saved: Int }

// The wing's cover with one more person, who has this grade.
spec fn joined_by(cover: Cover, grade: Grade?) -> Cover {
  Cover { need: cover.need, present: cover.present.plus(grade, 1) }
}

// The wing lacks fewer staff than it did, or fewer supervisors.
spec fn lacks_fewer(before: Cover, after: Cover) -> Bool {
  need = before.need else return false
  max(0, need.staff - after.present.staff()) < need.staff - before.present.staff()
    or max(0, need.supervisors - after.present.supervisors)
      < need.supervisors - before.present.supervisors
}

// The person is on another wing, which can spare them, and they'd be of help on this one.
spec fn can_help(target: Wing, wings: [Wing], roster: [Shift], who: Int, minute: Minute) -> Bool {
  cover = target.cover_at(roster, minute)
  0 <= who < roster.size
    and roster[who].wing_at(minute) is some(here)
    and here != target.id
    and safety.can_leave(wings, roster, who, minute)
    and lacks_fewer(cover, joined_by(cover, roster[who].grade_at(minute)))
}

spec fn saving(cover: Cover, grade: Grade?) -> Int {
  cover.missing() - joined_by(cover, grade).missing()
}

// The move is to `target` and inside `window`, the person can help that wing throughout, and the
// saving is exact.
spec fn Offer.is_true_of(self, target: Wing, wings: [Wing], roster: [Shift], window: Span) -> Bool {
  span = @move.span
  @who < roster.size
    and @move.wing == target.id
    and window.start <= span.start
    and span.end <= window.end
    and @staff_minutes_saved == range_list(span.start, span.end)
      .sum(minute => saving(target.cover_at(roster, minute), roster[@who].grade_at(minute)))
    and every minute in span.start..span.end { can_help(target, wings, roster, @who, minute) }
}

spec fn is_offered(list: [Offer], wing: WingId, who: Int, minute: Minute) -> Bool {
  any offer in list {
    offer.who == who
      and offer.move.wing == wing
      and offer.move.span.start <= minute < offer.move.span.end
  }
}

// Returns every move that helps for all of its length, and that's safe if it's the only one made.
// Those that save the most come first, and then the longest.
pub fn offers(wings: [Wing], roster: [Shift], absent: Size, window: Span) -> List<Offer> {
  require absent < roster.size
  claim every offer in result {
    safety.is_safe(wings, roster, offer.who, offer.move.wing, offer.move.span)
  }

  claim every offer in result {
    any wing in wings { offer.is_true_of(wing, wings, roster, window) }
  }

  claim every offer in result {
    every minute in offer.move.span.start..offer.move.span.end {
      roster[absent].posting_at(minute) == offer.move.wing
    }
  }

  claim every wing in wings {
    has_every_offer(result, wing, wings, roster, roster[absent], window)
  }

  claim every i in 1..result.size { is_as_good(result[i - 1], result[i]) }

  var found = List<Offer>()
  for done, wing in wings {
    invariant every other in wings[..done] {
      has_every_offer(found, other, wings, roster, roster[absent], window)
    }

    found.append(offers_on(wing, wings, roster, roster[absent], window))
  }

  found.sorted_by(offer => (-offer.staff_minutes_saved, -offer.move.span.minutes(), offer.who))
}

spec fn has_every_offer(
  list: [Offer],
  target: Wing,
  wings: [Wing],
  roster: [Shift],
  absent: Shift,
  window: Span,
) -> Bool {
  every who in 0..roster.size {
    every minute in window.start..window.end {
      if absent.posting_at(minute) == target.id and can_help(target, wings, roster, who, minute) {
        is_offered(list, target.id, who, minute)
      }
    }
  }
}

spec fn is_as_good(offer: Offer, other: Offer) -> Bool {
  (ours, theirs) = (offer.move.span, other.move.span)
  offer.staff_minutes_saved > other.staff_minutes_saved
    or (offer.staff_minutes_saved == other.staff_minutes_saved
      and ours.end - ours.start >= theirs.end - theirs.start)
}

fn offers_on(
  target: Wing,
  wings: [Wing],
  roster: [Shift],
  absent: Shift,
  window: Span,
) -> List<Offer> {
  claim every offer in result { offer.is_true_of(target, wings, roster, window) }
  claim every offer in result {
    every minute in offer.move.span.start..offer.move.span.end {
      absent.posting_at(minute) == target.id
    }
  }

  claim has_every_offer(result, target, wings, roster, absent, window)

  var found = List<Offer>()
  times_due = window.parts_where(minute => absent.posting_at(minute) == target.id)
  for at, due in times_due {
    invariant every done in times_due[..at] {
      has_every_offer(found, target, wings, roster, absent, done)
    }

    found.append(offers_during(target, wings, roster, due))
  }

  found
}

fn offers_during(target: Wing, wings: [Wing], roster: [Shift], due: Span) -> List<Offer> {
  claim every offer in result { offer.is_true_of(target, wings, roster, due) }
  claim every who in 0..roster.size {
    every minute in due.start..due.end {
      if can_help(target, wings, roster, who, minute) { is_offered(result, target.id, who, minute) }
    }
  }

  // Each wing is counted once for each minute, and not again for every person on it.
  covers = covers_by_minute(target, roster, due)
  all_covers = wings.map(wing => (wing.id, covers_by_minute(wing, roster, due)))
  prove every entry in all_covers { entry.1.size == due.end - due.start }
  var found = List<Offer>()
  for who, shift in roster {
    invariant every offer in found { offer.is_true_of(target, wings, roster, due) }
    invariant every done in 0..who {
      every minute in due.start..due.end {
        if can_help(target, wings, roster, done, minute) {
          is_offered(found, target.id, done, minute)
        }
      }
    }

    usable = due.parts_where(minute => {
      here = shift.wing_at(minute) else return false
      (i, grade) = (minute - due.start, shift.grade_at(minute))
      here != target.id and helps(covers[i], grade) and can_spare_at(all_covers, here, i, grade)
    })

    prove every span in usable {
      every minute in span.start..span.end { can_help(target, wings, roster, who, minute) }
    }

    prove every minute in due.start..due.end {
      if can_help(target, wings, roster, who, minute) {
        any span in usable { span.start <= minute < span.end }
      }
    }

    for span in usable {
      saved = minutes_saved(shift, covers[span.start - due.start..span.end - due.start], span.start)
      found.push(Offer { who, move: Move { wing: target.id, span }, staff_minutes_saved: saved })
    }
  }

  found
}

// `all_covers` has each wing's cover by the minute, and `i` is the index of this one.
fn can_spare_at(all_covers: [(WingId, List<Cover>)], wing: WingId, i: Int, grade: Grade?) -> Bool {
  for (id, covers) in all_covers {
    if id == wing and not safety.can_spare(covers[i], grade) { return false }
  }

  true
}

fn covers_by_minute(wing: Wing, roster: [Shift], span: Span) -> List<Cover> {
  claim result.size == span.end - span.start
  claim every minute in span.start..span.end {
    result[minute - span.start] == wing.cover_at(roster, minute)
  }

  List.filled_by(span.minutes(), i => wing.cover_at(roster, span.start + i))
}

// Either part of the need will do. An aide saves no staff minutes on a wing that only needs a
// supervisor and has nobody, but it's better than leaving the residents alone.
fn helps(cover: Cover, grade: Grade?) -> Bool {
  need = cover.need else return false
  (before, after) = (cover.present, cover.present.plus(grade, 1))
  (before.staff() < need.staff and after.staff() > before.staff())
    or (before.supervisors < need.supervisors and after.supervisors > before.supervisors)
}

// `covers` has the wing's cover in each minute from `start`.
fn minutes_saved(helper: Shift, covers: [Cover], start: Minute) -> Int {
  claim result == range_list(start, start + covers.size)
    .sum(minute => saving(covers[minute - start], helper.grade_at(minute)))

  var saved = 0
  for i, before in covers {
    after = Cover { need: before.need, present: before.present.plus(helper.grade_at(start + i), 1) }
    saved += before.missing() - after.missing()
  }

  saved
}

// ## What an offer's saving means

// Taking the offer lowers the wing's shortage by just that much.
pub proof fn an_offer_saves_what_it_says(
  target: Wing,
  wings: [Wing],
  roster: [Shift],
  window: Span,
  offer: Offer,
  after: Shift,
) {
  require offer.is_true_of(target, wings, roster, window)
  require after.moves == roster[offer.who].moves + [offer.move]
  require after == Shift { ..roster[offer.who], moves: after.moves }

  spec taken = roster.with_item_at(offer.who, after)
  claim offer.staff_minutes_saved
    == timeline.shortage(target, roster, window) - timeline.shortage(target, taken, window)

  span = offer.move.span
  prove every minute in span.start..span.end {
    target.cover_at(taken, minute)
      == joined_by(target.cover_at(roster, minute), roster[offer.who].grade_at(minute))
  }

  prove every minute in window.start..window.end {
    span.has(minute) or target.cover_at(taken, minute) == target.cover_at(roster, minute)
  }

  prove offer.staff_minutes_saved
    == timeline.shortage(target, roster, span) - timeline.shortage(target, taken, span)
}
