// The routes that suggest something. They save nothing, so a suggestion is taken by recording it.
import error
import json { Json }
import server/db
import server/http { SignedIn }
import server/verbs { Verbs }
import ./core/breaks
import ./core/spans { Span }
import ./schedule
import ./snapshot { Snapshot }
import ./times { SpanView, Time, minute_of }

pub fn add_routes(edit router: http.Router<Text>) {
  router.read("GET /shifts/:id/break-times", suggest_breaks)
}

data Window is http.Query { from: Time?, to: Time? }

// Part of a shift, and the home at that time. `who` is the shift's index in the roster.
data Question { span: Span, home: Snapshot, who: Size }

// Without `from` and `to`, it's about what's left of the shift.
fn load_question(shift_id: Int, window: Window) -> Question {
  from = window.from.map(minute_of) else Clock.now().seconds() / 60
  db.snapshot(tx => {
    shift = schedule.find(edit tx, shift_id).span()
    start = max(shift.start, from)
    end = min(shift.end, window.to.map(minute_of) else shift.end)
    if end <= start {
      fail error.conflict("No part of the shift is left in that time.", code: "outside_shift")
    }

    span = Span { start, end }
    home = snapshot.load(edit tx, span)
    who = home.index_of(shift_id)
    Question { span, home, who }
  })
}

// ## Breaks

type Minutes = Int where it >= 1
data BreakLength is http.Query { minutes: Minutes }

data BreakTimes { best: SpanView?, openings: List<SpanView> }
BreakTimes is Json { writes_null = true }

fn suggest_breaks(
  _: SignedIn<Text>,
  request: http.Request,
  id: Int,
  window: Window,
  length: BreakLength,
) -> BreakTimes {
  Question { span, home, who } = load_question(id, window)
  found = request.compute(() => breaks.propose(home.wings, home.roster, who, span, length.minutes))
  BreakTimes { best: found.best.map(times.view), openings: found.openings.map(times.view) }
}
