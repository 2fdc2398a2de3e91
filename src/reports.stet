// The routes that compare the people present with the need.
import error
import json { Json }
import server/db
import server/http { SignedIn }
import server/verbs { Verbs }
import ./core/needs { Need }
import ./core/shifts { Headcount, WingId }
import ./core/spans { Span }
import ./core/timeline { Period }
import ./snapshot { Snapshot }
import ./times { Time, time_of }

pub fn add_routes(edit router: http.Router<Text>) {
  router.read("GET /shortages", report_shortages)
  router.read("GET /wings/:id/timeline", show_timeline)
}

const longest_window_in_minutes = 35 * 24 * 60

data Window is http.Query { from: Time, to: Time }

fn Window.span(self) -> Span {
  span = times.span_between(@from, @to, "to")
  if span.minutes() > longest_window_in_minutes {
    fail error.with_field(error.bad_request("A report can cover at most 35 days."), "to")
  }

  span
}

pub data PeriodView {
  starts_at: Time,
  ends_at: Time,
  status: Status,
  need: Need?,
  present: Headcount,
  counted: Int,
  missing: Int,
  staff_minutes_short: Int,
}

pub PeriodView is Json { writes_null = true }

// A wing is unchecked until it has both a rule and a bed count.
pub type Status = covered | short | unchecked

pub fn view(period: Period) -> PeriodView {
  claim (result.status == :covered) == period.cover.is_covered()
  claim (result.status == :short) == (period.cover.missing() > 0)

  cover = period.cover
  PeriodView {
    starts_at: time_of(period.span.start),
    ends_at: time_of(period.span.end),
    status: if cover.need is none {
      :unchecked
    } else if cover.is_covered() {
      :covered
    } else {
      :short
    },
    need: cover.need,
    present: cover.present,
    counted: cover.present.staff(),
    missing: cover.missing(),
    staff_minutes_short: timeline.staff_minutes_short([period]),
  }
}

data WingReport is Json {
  wing_id: Int,
  staff_minutes_short: Int,
  minutes_unchecked: Int,
  periods: List<PeriodView>,
}

fn report_wing(id: WingId, periods: [Period]) -> WingReport {
  WingReport {
    wing_id: Int(id),
    staff_minutes_short: timeline.staff_minutes_short(periods),
    minutes_unchecked: periods.sum(each => if each.cover.need is none {
      each.span.minutes()
    } else {
      0
    }),
    periods: periods.map(view),
  }
}

fn show_timeline(_: SignedIn<Text>, request: http.Request, id: Int, window: Window) -> WingReport {
  span = window.span()
  home = db.snapshot(tx => snapshot.load(edit tx, span))
  wing = error.found(home.wings.first_where(each => each.id == WingId(id)))
  request.compute(() => report_wing(wing.id, timeline.periods(wing, home.roster, span)))
}

data HomeReport is Json {
  is_covered: Bool,
  staff_minutes_short: Int,
  minutes_unchecked: Int,
  wings: List<WingReport>,
}

fn report_shortages(_: SignedIn<Text>, request: http.Request, window: Window) -> HomeReport {
  span = window.span()
  home = db.snapshot(tx => snapshot.load(edit tx, span))
  request.compute(() => report_home(home, span))
}

// Every wing is listed, with the periods in which it isn't covered.
fn report_home(home: Snapshot, span: Span) -> HomeReport {
  wings = home.wings.map(wing => {
    periods = timeline.periods(wing, home.roster, span)
    report_wing(wing.id, periods.filter(period => not period.cover.is_covered()))
  })

  HomeReport {
    is_covered: wings.all(wing => wing.periods.is_empty()),
    staff_minutes_short: wings.sum(wing => wing.staff_minutes_short),
    minutes_unchecked: wings.sum(wing => wing.minutes_unchecked),
    wings,
  }
}
