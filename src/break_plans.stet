// The routes for a plan of the whole night's breaks.
import error
import json { Json, RawJson }
import server/db { Tx }
import server/http { Created, SignedIn }
import server/verbs { Verbs }
import ./access { Coordinator, User }
import ./asking_first
import ./core/drafts { Draft, Refusal, Step }
import ./core/plans { Plan, Reason, Wanted }
import ./core/shifts { Shift, WingId }
import ./core/spans { Minute, Minutes, Span }
import ./departures { Departure }
import ./people
import ./snapshot
import ./times { Time, minute_of, time_of }

// Any proposal for 100 people on duty fits, even with the shortest shifts and the longest names.
const max_plan_bytes = 4 << 20

pub fn add_routes(edit router: http.Router<User>) {
  // Each of these writes refuses `only_if_safe` in its URL.
  claim before http.Router.adds(_, route, _) { asking_first.is_checked_if_it_writes(route) }

  router.read("GET /break-plan", propose_plan)
  router.with(http.Options { max_body: max_plan_bytes }, group => {
    group.change("POST /break-plan", take_plan)
  })
}

// ## Proposing a plan

const longest_window_in_minutes = 24 * 60

type ShiftMinutes = Int where it >= 0

data Question is http.Query {
  from: Time,
  to: Time,
  minutes: Minutes,
  min_shift_minutes: ShiftMinutes = 0,
}

// Leaves out the part of the window that's over.
fn Question.wanted(self, now: Minute) -> Wanted {
  window = times.span_between(@from, @to, "to")
  if window.minutes() > longest_window_in_minutes {
    fail error.with_field(error.bad_request("A plan can cover at most 24 hours."), "to")
  }

  if window.end <= now {
    fail error.conflict("That time is already over.", code: "window_over")
  }

  left = Span { ..window, start: max(window.start, now) }
  Wanted { window: left, minutes: @minutes, min_shift_minutes: @min_shift_minutes }
}

data PlanView is Json { breaks: List<BreakView>, unplaced: List<UnplacedView> }

data BreakView { shift_id: Int, name: Text, starts_at: Time, ends_at: Time, relief: ReliefView? }
BreakView is Json { writes_null = true }

data ReliefView { shift_id: Int, name: Text, wing_id: Int }
data UnplacedView { shift_id: Int, name: Text, reason: Reason }

fn propose_plan(_: SignedIn<User>, request: http.Request, question: Question) -> PlanView {
  // The plan is for just those minutes that were asked about and aren't over.
  claim before plans.propose(_, _, given) {
    any Clock.now() returned now {
      every minute: Minute {
        given.window.has(minute)
          == (minute_of(question.from) <= minute < minute_of(question.to)
            and now.seconds() < (minute + 1) * 60)
      }
    }
  }

  wanted = question.wanted(times.current_minute())
  (home, names) = db.snapshot(tx => {
    found = snapshot.load(edit tx, wanted.window)
    ids = found.roster.map(shift => shift.person_id)
    (found, people.names(edit tx, ids))
  })

  request.compute(() => view(plans.propose(home.wings, home.roster, wanted), home.roster, names))
}

fn view(plan: Plan, roster: [Shift], names: Map<Int, Text>) -> PlanView {
  PlanView {
    breaks: plan.breaks.map(rest => BreakView {
      shift_id: roster[rest.who].id,
      name: name_of(roster[rest.who], names),
      starts_at: time_of(rest.span.start),
      ends_at: time_of(rest.span.end),
      relief: rest.relief.map(relief => ReliefView {
        shift_id: roster[relief.who].id,
        name: name_of(roster[relief.who], names),
        wing_id: Int(relief.wing),
      }),
    }),
    unplaced: plan.unplaced.map(left => UnplacedView {
      shift_id: roster[left.who].id,
      name: name_of(roster[left.who], names),
      reason: left.reason,
    }),
  }
}

fn name_of(shift: Shift, names: Map<Int, Text>) -> Text {
  names.get(shift.person_id) else panic("the names were read along with the roster")
}

// ## Taking a plan

// The names and `unplaced` are only here so that a proposal can be sent back as it came.
data NewPlan is Json { breaks: List<Item>, unplaced: RawJson? }
data Item { shift_id: Int, name: RawJson?, starts_at: Time, ends_at: Time, relief: ItemRelief? }
data ItemRelief { shift_id: Int, name: RawJson?, wing_id: Int }

fn Item.shift_ids(self) -> List<Int> {
  if @relief is some(relief) { [relief.shift_id, @shift_id] } else { [@shift_id] }
}

data Taken is Json { departures: List<Departure> }

// This is one serializable transaction, so a refusal undoes the earlier items, and the roster that
// was read is still the real one when they're committed.
fn take_plan(coordinator: Coordinator, edit tx: Tx, plan: NewPlan) -> Created<Taken> {
  home = snapshot.load_around(edit tx, plan.breaks.flat_map(item => item.shift_ids()))
  check_no_clash(plan.breaks, home.roster)

  var draft = Draft(home.wings, home.roster), saved = List<Departure>()
  for item in plan.breaks {
    who = index_of(draft, item.shift_id)
    span = times.span_between(item.starts_at, item.ends_at, "ends_at")
    if draft.roster[who].longest_break >= span.minutes() {
      fail error.conflict(
        "Shift {item.shift_id} already has a break at least that long.",
        code: "has_break",
      )
    }

    var relief_id: Int? = none
    if item.relief is some(relief) {
      helper = index_of(draft, relief.shift_id)
      wing = error.found(draft.wings.first_where(each => each.id == WingId(relief.wing_id)))
      move = Step { who: helper, destination: wing.id, span }
      recorded = record(edit tx, coordinator, edit draft, move, item.shift_id)
      relief_id = recorded.id.value
      saved.push(recorded)
    }

    rest = Step { who, destination: none, span }
    saved.push(record(edit tx, coordinator, edit draft, rest, item.shift_id, relief_id))
  }

  Created(Taken { departures: saved })
}

// An unknown shift and a time that runs backward are left to be refused in their item's turn.
fn check_no_clash(items: [Item], roster: [Shift]) {
  people = Map.of(roster, shift => (shift.id, shift.person_id))
  var engagements = List<(Int, Span)>()
  for item in items {
    (start, end) = (minute_of(item.starts_at), minute_of(item.ends_at))
    if end <= start { continue }
    for shift_id in item.shift_ids() {
      engagements.push((people.get(shift_id) else continue, Span { start, end }))
    }
  }

  if drafts.has_clash(engagements) {
    fail error.with_field(error.bad_request("The plan gives someone two things at once."), "breaks")
  }
}

// Fails with 404 if there's no such shift.
fn index_of(draft: Draft, shift_id: Int) -> Size {
  error.found(draft.roster.find_where(shift => shift.id == shift_id))
}

// Adds the step to the draft and to the database, or refuses the item that it's part of.
fn record(
  edit tx: Tx,
  coordinator: Coordinator,
  edit draft: Draft,
  step: Step,
  item_shift_id: Int,
  relief_id: Int? = none,
) -> Departure {
  // Just the step is saved, and only if it's safe after those before it.
  claim before departures.insert(_, _, shift_id, _, wing_id, span, _) {
    (old draft).accepts(step)
      and shift_id == (old draft).roster[step.who].id
      and wing_id.map(id => WingId(id)) == step.destination
      and span == step.span
  }

  claim if succeeds {
    step.transforms((old draft).roster[step.who], draft.roster[step.who])
  }

  if draft.refusal(step) is some(refusal) { fail error_for(refusal, item_shift_id) }
  draft.add(step)  // allow(slow-guard): a shift has at most 100 steps
  departures.insert(
    edit tx,
    access.all_editable_departures(coordinator),
    draft.roster[step.who].id,
    if step.destination is none { :on_break } else { :moved },
    step.destination.map(wing => Int(wing)),
    step.span,
    relief_id,
  )
}

fn error_for(refusal: Refusal, item_shift_id: Int) -> error.Error {
  match refusal {
    :outside_shift => departures.outside_shift()
    :unsafe => error.conflict(
      "Shift {item_shift_id} can't have that break, since it or its relief isn't safe.",
      code: "unsafe",
    )
    :shift_is_full => departures.shift_is_full()
  }
}
