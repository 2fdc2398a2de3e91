import ./needs { Rule }
import ./samples { east, night, on_duty, span, west, wing_with }
import ./shifts { Move }

fn shortages(list: [Period]) -> List<(Int, Int, Int)> {
  list
    .filter(period => period.cover.missing() > 0)
    .map(period => (period.span.start, period.span.end, period.cover.missing()))
}

test "a gap of one minute between two shifts is found" {
  var ann = on_duty(1, east, :aide), bo = on_duty(2, east, :aide)
  ann.span = span(0, 300)
  bo.span = span(301, 600)
  found = periods(wing_with(east, 10), [ann, bo], night)
  expect shortages(found) == [(300, 301, 1)] and staff_minutes_short(found) == 1
}

test "a clean handover doesn't split a period" {
  var ann = on_duty(1, east, :aide), bo = on_duty(2, east, :aide)
  ann.span = span(0, 300)
  bo.span = span(300, 600)
  expect periods(wing_with(east, 10), [ann, bo], night).map(period => period.span) == [night]
}

test "a supervisor's break costs the trainee's minutes too" {
  var sue = on_duty(1, east, :supervisor)
  sue.away.push(span(100, 130))
  found = periods(wing_with(east, 20), [sue, on_duty(2, east, :trainee)], night)
  expect shortages(found) == [(100, 130, 2)] and staff_minutes_short(found) == 60
}

test "admissions, new rules, moves and lapsed qualifications each start a period" {
  var wing = wing_with(east, 10), ann = on_duty(1, east, :aide), bo = on_duty(2, west, :aide)
  wing.occupied_beds.push(Dated { start: 100, value: 11 })
  bo.moves.push(Move { wing: east, span: span(150, 200) })
  strict = Rule { residents_per_staff: 4, min_staff: 0, min_supervisors: 0 }
  wing.rules.push(Dated { start: 400, value: strict })
  ann.qualifications[0].span = span(0, 500)

  found = periods(wing, [ann, bo], night)
  expect shortages(found) == [(100, 150, 1), (200, 400, 1), (400, 500, 2), (500, 600, 3)]
  expect staff_minutes_short(found) == 50 + 200 + 200 + 300
}
