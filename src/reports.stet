// The routes that compare the people present with the need.
import error
import json { Json }
import server/db
import server/http { SignedIn }
import server/verbs { Verbs }
import ./access { User }
import ./core/needs { Cover, Need, Wing }
import ./core/shifts { Headcount, Shift, WingId }
import ./core/spans { Minute, Span }
import ./core/timeline { Period }
import ./snapshot { Snapshot }
import ./times { Time, minute_of, time_of }

pub fn add_routes(edit router: http.Router<User>) {
  router.read("GET /shortages", report_shortages)
  router.read("GET /wings/:id/timeline", show_timeline)
}

const longest_window_in_minutes = 35 * 24 * 60

data Window is http.Query { from: Time, to: Time }

spec fn Window.is_span(self, span: Span) -> Bool {
  span.start == minute_of(@from) and span.end == minute_of(@to)
}

fn Window.span(self) -> Span {
  span = times.span_between(@from, @to, "to")
  if span.minutes() > longest_window_in_minutes {
    fail error.with_field(error.bad_request("A report can cover at most 35 days."), "to")
  }

  span
}

pub data PeriodView {
  starts_at: Time,
  ends_at: Time,
  status: Status,
  need: Need?,
  present: Headcount,
  counted: Int,
  missing: Int,
  staff_minutes_short: Int,
}

pub PeriodView is Json { writes_null = true }

// A wing is unchecked until it has both a rule and a bed count.
pub type Status = covered | short | unchecked

spec fn PeriodView.has(self, minute: Minute) -> Bool {
  minute_of(@starts_at) <= minute < minute_of(@ends_at)
}

spec fn PeriodView.shows(self, cover: Cover) -> Bool {
  (@status == :covered) == cover.is_covered()
    and (@status == :short) == (cover.missing() > 0)
    and @need == cover.need
    and @present == cover.present
    and @counted == cover.present.staff()
    and @missing == cover.missing()
    and @staff_minutes_short == @missing * (minute_of(@ends_at) - minute_of(@starts_at))
}

// The period is inside `span`, and shows the wing's cover in each of its minutes.
spec fn PeriodView.is_true_of(self, wing: Wing, roster: [Shift], span: Span) -> Bool {
  (start, end) = (minute_of(@starts_at), minute_of(@ends_at))
  span.start <= start < end <= span.end
    and every minute in start..end { @shows(wing.cover_at(roster, minute)) }
}

pub spec fn PeriodView.shows_period(self, period: Period) -> Bool {
  minute_of(@starts_at) == period.span.start
    and minute_of(@ends_at) == period.span.end
    and @shows(period.cover)
}

pub fn view(period: Period) -> PeriodView {
  claim result.shows_period(period)

  cover = period.cover
  PeriodView {
    starts_at: time_of(period.span.start),
    ends_at: time_of(period.span.end),
    status: if cover.need is none {
      :unchecked
    } else if cover.is_covered() {
      :covered
    } else {
      :short
    },
    need: cover.need,
    present: cover.present,
    counted: cover.present.staff(),
    missing: cover.missing(),
    staff_minutes_short: timeline.staff_minutes_short([period]),
  }
}

data WingReport is Json {
  wing_id: Int,
  staff_minutes_short: Int,
  minutes_unchecked: Int,
  periods: List<PeriodView>,
}

// The totals are exact, and each period that's listed is right. They're in order, and don't
// overlap.
spec fn is_true_of(report: WingReport, wing: Wing, roster: [Shift], span: Span) -> Bool {
  list = report.periods
  report.wing_id == Int(wing.id)
    and report.staff_minutes_short == timeline.shortage(wing, roster, span)
    and report.minutes_unchecked == timeline.time_unchecked(wing, span)
    and list.all(shown => shown.is_true_of(wing, roster, span))
    and every j in 0..list.size {
      every i in 0..j { minute_of(list[i].ends_at) <= minute_of(list[j].starts_at) }
    }
}

fn report_wing(id: WingId, periods: [Period]) -> WingReport {
  WingReport {
    wing_id: Int(id),
    staff_minutes_short: timeline.staff_minutes_short(periods),
    minutes_unchecked: timeline.minutes_unchecked(periods),
    periods: periods.map(view),
  }
}

fn show_timeline(_: SignedIn<User>, request: http.Request, id: Int, window: Window) -> WingReport {
  claim before snapshot.load(_, loaded) { window.is_span(loaded) }
  claim before report_timeline(given, roster, asked) {
    Int(given.id) == id and any snapshot.load(_, loaded) returned found {
      asked == loaded and found.wings.has(given) and roster == found.roster
    }
  }

  claim if succeeds {
    any report_timeline(_, _, _) returned report { result == report }
  }

  span = window.span()
  home = db.snapshot(tx => snapshot.load(edit tx, span))
  wing = error.found(home.wings.first_where(each => each.id == WingId(id)))
  request.compute(() => report_timeline(wing, home.roster, span))
}

fn report_timeline(wing: Wing, roster: [Shift], span: Span) -> WingReport {
  claim is_true_of(result, wing, roster, span)
  claim every minute in span.start..span.end { result.periods.any(shown => shown.has(minute)) }

  report_wing(wing.id, timeline.periods(wing, roster, span))
}

data HomeReport is Json {
  is_covered: Bool,
  staff_minutes_short: Int,
  minutes_unchecked: Int,
  wings: List<WingReport>,
}

fn report_shortages(_: SignedIn<User>, request: http.Request, window: Window) -> HomeReport {
  claim before snapshot.load(_, loaded) { window.is_span(loaded) }
  claim before report_home(given, asked) {
    any snapshot.load(_, loaded) returned found { asked == loaded and given == found }
  }

  claim if succeeds {
    any report_home(_, _) returned report { result == report }
  }

  span = window.span()
  home = db.snapshot(tx => snapshot.load(edit tx, span))
  request.compute(() => report_home(home, span))
}

// Every wing is listed, with the periods in which it isn't covered.
fn report_home(home: Snapshot, span: Span) -> HomeReport {
  claim result.is_covered == every wing in home.wings {
    every minute in span.start..span.end { wing.cover_at(home.roster, minute).is_covered() }
  }

  claim result.staff_minutes_short
    == home.wings.sum(wing => timeline.shortage(wing, home.roster, span))
  claim result.minutes_unchecked == home.wings.sum(wing => timeline.time_unchecked(wing, span))
  claim result.wings.size == home.wings.size
  claim every i, wing in home.wings { lists_shortages(result.wings[i], wing, home.roster, span) }

  wings = home.wings.map(wing => report_uncovered(wing, home.roster, span))
  HomeReport {
    is_covered: wings.all(wing => wing.periods.is_empty()),
    staff_minutes_short: wings.sum(wing => wing.staff_minutes_short),
    minutes_unchecked: wings.sum(wing => wing.minutes_unchecked),
    wings,
  }
}

// The report is true, and its periods have just the minutes in which the wing isn't covered.
spec fn lists_shortages(report: WingReport, wing: Wing, roster: [Shift], span: Span) -> Bool {
  is_true_of(report, wing, roster, span) and every minute in span.start..span.end {
    wing.cover_at(roster, minute).is_covered() != report.periods.any(shown => shown.has(minute))
  }
}

fn report_uncovered(wing: Wing, roster: [Shift], span: Span) -> WingReport {
  claim lists_shortages(result, wing, roster, span)
  claim result.periods.is_empty()
    == every minute in span.start..span.end { wing.cover_at(roster, minute).is_covered() }

  periods = timeline.uncovered_periods(wing, roster, span)
  prove if periods.first() is some(first) {
    not wing.cover_at(roster, first.span.start).is_covered()
  }

  report_wing(wing.id, periods)
}
