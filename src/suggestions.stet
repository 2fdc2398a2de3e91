// The routes that suggest something. They save nothing, so a suggestion is taken by recording it.
import error
import format
import json { Json }
import server/db
import server/http { SignedIn }
import server/verbs { Verbs }
import ./access { User }
import ./core/breaks
import ./core/cover_offers { Gap, Offer }
import ./core/shifts { Shift }
import ./core/spans { Minutes, Span }
import ./core/timeline
import ./reports { PeriodView }
import ./schedule
import ./snapshot { Snapshot }
import ./times { SpanView, Time, minute_of, time_of }

pub fn add_routes(edit router: http.Router<User>) {
  router.read("GET /shifts/:id/break-times", suggest_breaks)
  router.read("GET /shifts/:id/cover", suggest_cover)
}

data Window is http.Query { from: Time?, to: Time? }

// Part of a shift, and the home at that time. `who` is the shift's index in the roster.
data Question { span: Span, home: Snapshot, who: Size }

// Without `from` and `to`, it's about what's left of the shift.
fn load_question(shift_id: Int, window: Window) -> Question {
  claim if succeeds {
    any snapshot.load(_, loaded) returned found { result.span == loaded and result.home == found }
  }

  claim if succeeds { result.home.roster.get(result.who)?.id == shift_id }
  claim if succeeds and window.from is some(first) { minute_of(first) <= result.span.start }
  claim if succeeds and window.to is some(last) { result.span.end <= minute_of(last) }

  // No minute that was asked about is left out, if it's in the shift.
  claim if succeeds {
    any schedule.find(_, wanted) returned theirs {
      wanted == shift_id
        and (window.from is none
          or result.span.start == minute_of(theirs.starts_at)
          or result.span.start == window.from.map(minute_of))
        and (result.span.end == minute_of(theirs.ends_at)
          or result.span.end == window.to.map(minute_of))
    }
  }

  from = window.from.map(minute_of) else times.current_minute()
  db.snapshot(tx => {
    stored = schedule.find(edit tx, shift_id)
    shift = times.span_of(stored.starts_at, stored.ends_at)
    start = max(shift.start, from)
    end = min(shift.end, window.to.map(minute_of) else shift.end)
    if end <= start {
      fail error.conflict("No part of the shift is left in that time.", code: "outside_shift")
    }

    span = Span { start, end }
    home = snapshot.load(edit tx, span)
    who = home.index_of(shift_id)
    Question { span, home, who }
  })
}

// ## Breaks

data BreakLength is http.Query { minutes: Minutes }

data BreakTimes { best: SpanView?, openings: List<SpanView> }
BreakTimes is Json { writes_null = true }

fn suggest_breaks(
  _: SignedIn<User>,
  request: http.Request,
  id: Int,
  window: Window,
  length: BreakLength,
) -> BreakTimes {
  claim before find_breaks(given, minutes) {
    minutes == length.minutes and any load_question(shift_id, asked) returned found {
      shift_id == id and asked == window and given == found
    }
  }

  claim if succeeds {
    any find_breaks(_, _) returned reply { result == reply }
  }

  question = load_question(id, window)
  request.compute(() => find_breaks(question, length.minutes))
}

fn find_breaks(question: Question, minutes: Minutes) -> BreakTimes {
  spec proposal =
    breaks.propose(question.home.wings, question.home.roster, question.who, question.span, minutes)
  claim (result.best is none) == (proposal.best is none)
  claim if result.best is some(shown) and proposal.best is some(best) { shown.shows(best) }
  claim result.openings.size == proposal.openings.size
  claim every i, opening in proposal.openings { result.openings[i].shows(opening) }

  Question { span, home, who } = question
  found = breaks.propose(home.wings, home.roster, who, span, minutes)
  BreakTimes { best: found.best.map(times.view), openings: found.openings.map(times.view) }
}

// ## Cover

data GapView is Json { wing_id: Int, period: format.Flat<PeriodView> }

data OfferView is Json {
  person_id: Int,
  shift_id: Int,
  wing_id: Int,
  starts_at: Time,
  ends_at: Time,
  staff_minutes_saved: Int,
}

data CoverOptions is Json { staff_minutes_short: Int, gaps: List<GapView>, offers: List<OfferView> }

// This supposes that the person is away, whether or not that's been recorded. So it also finds
// someone to relieve them for a break.
fn suggest_cover(
  _: SignedIn<User>,
  request: http.Request,
  id: Int,
  window: Window,
) -> CoverOptions {
  claim before find_cover(given) {
    any load_question(shift_id, asked) returned found {
      shift_id == id and asked == window and given.supposes_absence(found)
    }
  }

  claim if succeeds {
    any find_cover(_) returned reply { result == reply }
  }

  var question = load_question(id, window)
  question.home.roster[question.who].away.push(question.span)
  request.compute(() => find_cover(question))
}

// It's the question that was asked, except that the person is away for all of its span.
spec fn Question.supposes_absence(self, asked: Question) -> Bool {
  before = asked.home.roster.get(asked.who) else return false
  after = @home.roster.get(asked.who) else return false
  @span == asked.span
    and @who == asked.who
    and @home.wings == asked.home.wings
    and @home.roster == asked.home.roster.with_item_at(@who, after)
    and after.away == before.away + [@span]
    and after == Shift { ..before, away: after.away }
}

spec fn GapView.shows(self, gap: Gap) -> Bool {
  @wing_id == Int(gap.wing) and @period.value.shows_period(gap.period)
}

spec fn OfferView.shows(self, offer: Offer, roster: [Shift]) -> Bool {
  roster.get(offer.who) is some(shift)
    and @person_id == shift.person_id
    and @shift_id == shift.id
    and @wing_id == Int(offer.move.wing)
    and minute_of(@starts_at) == offer.move.span.start
    and minute_of(@ends_at) == offer.move.span.end
    and @staff_minutes_saved == offer.staff_minutes_saved
}

fn find_cover(question: Question) -> CoverOptions {
  spec wings = question.home.wings
  spec roster = question.home.roster
  spec all_gaps = cover_offers.gaps(wings, roster, question.who, question.span)
  spec all_offers = cover_offers.offers(wings, roster, question.who, question.span)
  claim result.staff_minutes_short == wings.sum(
    wing => cover_offers.shortage_while_due(wing, roster, roster[question.who], question.span)
  )
  claim result.gaps.size == all_gaps.size and result.offers.size == all_offers.size
  claim every i, gap in all_gaps { result.gaps[i].shows(gap) }
  claim every i, offer in all_offers { result.offers[i].shows(offer, roster) }

  Question { span, home, who } = question
  gaps = cover_offers.gaps(home.wings, home.roster, who, span)
  offers = cover_offers.offers(home.wings, home.roster, who, span)
  CoverOptions {
    staff_minutes_short: timeline.staff_minutes_short(gaps.map(gap => gap.period)),
    gaps: gaps.map(gap => GapView {
      wing_id: Int(gap.wing),
      period: format.Flat(reports.view(gap.period)),
    }),
    offers: offers.map(offer => OfferView {
      person_id: home.roster[offer.who].person_id,
      shift_id: home.roster[offer.who].id,
      wing_id: Int(offer.move.wing),
      starts_at: time_of(offer.move.span.start),
      ends_at: time_of(offer.move.span.end),
      staff_minutes_saved: offer.staff_minutes_saved,
    }),
  }
}
