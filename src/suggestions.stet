// The routes that suggest something. They save nothing, so a suggestion is taken by recording it.
import error
import format
import json { Json }
import server/db
import server/http { SignedIn }
import server/verbs { Verbs }
import ./core/breaks
import ./core/relief
import ./core/spans { Span }
import ./core/timeline
import ./reports { PeriodView }
import ./schedule
import ./snapshot { Snapshot }
import ./times { SpanView, Time, minute_of, time_of }

pub fn add_routes(edit router: http.Router<Text>) {
  router.read("GET /shifts/:id/break-times", suggest_breaks)
  router.read("GET /shifts/:id/cover", suggest_cover)
}

data Window is http.Query { from: Time?, to: Time? }

// Part of a shift, and the home at that time. `who` is the shift's index in the roster.
data Question { span: Span, home: Snapshot, who: Size }

// Without `from` and `to`, it's about what's left of the shift.
fn load_question(shift_id: Int, window: Window) -> Question {
  from = window.from.map(minute_of) else Clock.now().seconds() / 60
  db.snapshot(tx => {
    shift = schedule.find(edit tx, shift_id).span()
    start = max(shift.start, from)
    end = min(shift.end, window.to.map(minute_of) else shift.end)
    if end <= start {
      fail error.conflict("No part of the shift is left in that time.", code: "outside_shift")
    }

    span = Span { start, end }
    home = snapshot.load(edit tx, span)
    who = home.index_of(shift_id)
    Question { span, home, who }
  })
}

// ## Breaks

type Minutes = Int where it >= 1
data BreakLength is http.Query { minutes: Minutes }

data BreakTimes { best: SpanView?, openings: List<SpanView> }
BreakTimes is Json { writes_null = true }

fn suggest_breaks(
  _: SignedIn<Text>,
  request: http.Request,
  id: Int,
  window: Window,
  length: BreakLength,
) -> BreakTimes {
  Question { span, home, who } = load_question(id, window)
  found = request.compute(() => breaks.propose(home.wings, home.roster, who, span, length.minutes))
  BreakTimes { best: found.best.map(times.view), openings: found.openings.map(times.view) }
}

// ## Cover

data GapView is Json { wing_id: Int, period: format.Flat<PeriodView> }

data OfferView is Json {
  person_id: Int,
  shift_id: Int,
  wing_id: Int,
  starts_at: Time,
  ends_at: Time,
  staff_minutes_saved: Int,
}

data CoverOptions is Json { staff_minutes_short: Int, gaps: List<GapView>, offers: List<OfferView> }

// This supposes that the person is away, whether or not that's been recorded. So it also finds
// someone to relieve them for a break.
fn suggest_cover(
  _: SignedIn<Text>,
  request: http.Request,
  id: Int,
  window: Window,
) -> CoverOptions {
  var question = load_question(id, window)
  question.home.roster[question.who].away.push(question.span)
  request.compute(() => find_cover(question))
}

fn find_cover(question: Question) -> CoverOptions {
  Question { span, home, who } = question
  gaps = relief.gaps(home.wings, home.roster, who, span)
  offers = relief.offers(home.wings, home.roster, who, span)
  CoverOptions {
    staff_minutes_short: timeline.staff_minutes_short(gaps.map(gap => gap.period)),
    gaps: gaps.map(gap => GapView {
      wing_id: Int(gap.wing),
      period: format.Flat(reports.view(gap.period)),
    }),
    offers: offers.map(offer => OfferView {
      person_id: home.roster[offer.who].person_id,
      shift_id: home.roster[offer.who].id,
      wing_id: Int(offer.move.wing),
      starts_at: time_of(offer.move.span.start),
      ends_at: time_of(offer.move.span.end),
      staff_minutes_saved: offer.staff_minutes_saved,
    }),
  }
}
