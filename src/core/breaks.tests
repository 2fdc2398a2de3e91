import ./samples { east, night, on_duty, span, west, wing_with }
import ./shifts { Move }

test "a break goes in the middle of the shift when it can" {
  roster = [on_duty(1, east, :aide), on_duty(2, east, :aide)]
  expect propose([wing_with(east, 10)], roster, 0, night, 30)
    == Proposal { best: span(285, 315), openings: [night] }
}

test "a break avoids other breaks, and needs an opening that's long enough" {
  var ann = on_duty(1, east, :aide), bo = on_duty(2, east, :aide)
  ann.away.push(span(30, 60))
  bo.away = [span(89, 250), span(280, 320)]
  expect propose([wing_with(east, 10)], [ann, bo], 0, night, 30) == Proposal {
    best: span(250, 280),  // It's as near the middle as 320 to 350, and earlier.
    openings: [span(0, 30), span(250, 280), span(320, 600)],
  }
}

test "someone who's alone on a wing gets a break only while they're relieved" {
  var bo = on_duty(2, west, :aide)
  (wings, ann) = ([wing_with(east, 10), wing_with(west, 0)], on_duty(1, east, :aide))
  expect propose(wings, [ann, bo], 0, night, 30) == Proposal { best: none, openings: [] }
  bo.moves.push(Move { wing: east, span: span(500, 540) })
  expect propose(wings, [ann, bo], 0, night, 30).best == span(500, 530)
}

test "the best break is the nearest one when it can't be centered on a whole minute" {
  var bo = on_duty(2, east, :aide)
  bo.away.push(span(281, 318))

  // The middle is at 300. The middles of 250 to 281 and of 318 to 349 are 34.5 and 33.5 from it.
  expect propose([wing_with(east, 10)], [on_duty(1, east, :aide), bo], 0, night, 31).best
    == span(318, 349)
}
