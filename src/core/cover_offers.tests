import ./samples { east, night, on_duty, span, west, wing_with }

// The first person of each roster is away all night.
fn absent_from_east(grade: Grade) -> Shift { Shift { ..on_duty(0, east, grade), away: [night] } }

fn offer(who: Size, wing: WingId, during: Span, saved: Int) -> Offer {
  Offer { who, move: Move { wing, span: during }, staff_minutes_saved: saved }
}

test "someone is offered only while their own wing can spare them" {
  var bo = on_duty(1, west, :aide), cy = on_duty(2, west, :aide)
  cy.span = span(0, 500)
  cy.away.push(span(100, 130))
  found =
    offers([wing_with(east, 10), wing_with(west, 10)], [absent_from_east(:aide), bo, cy], 0, night)
  expect found == [
    offer(1, east, span(130, 500), 370),
    offer(2, east, span(130, 500), 370),
    offer(1, east, span(0, 100), 100),
    offer(2, east, span(0, 100), 100),
  ]
}

test "a supervisor who makes a trainee count comes first, and another trainee is no help" {
  roster = [
    absent_from_east(:supervisor),
    on_duty(1, east, :trainee),
    on_duty(2, west, :trainee),
    on_duty(3, west, :aide),
    on_duty(4, west, :supervisor),
  ]
  expect offers([wing_with(east, 20), wing_with(west, 10)], roster, 0, night)
    == [offer(4, east, night, 1200), offer(3, east, night, 600)]
}

test "an aide is offered to a wing that has nobody, even if only a supervisor would cover it" {
  wings = [wing_with(east, 10, min_supervisors: 1), wing_with(west, 0)]
  roster = [absent_from_east(:supervisor), on_duty(1, west, :aide)]
  expect offers(wings, roster, 0, night) == [offer(1, east, night, 0)]
}

test "gaps and offers follow the absent person's planned moves" {
  var ann = absent_from_east(:aide)
  ann.moves.push(Move { wing: west, span: span(0, 100) })
  (wings, roster) = ([wing_with(east, 10), wing_with(west, 20)], [ann, on_duty(1, west, :aide)])
  expect gaps(wings, roster, 0, night).map(gap => (gap.wing, gap.period.span))
    == [(west, span(0, 100)), (east, span(100, 600))]
  expect offers(wings, roster, 0, night).is_empty()
}
