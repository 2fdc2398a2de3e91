import ./samples { east, on_duty, span, west, wing_with }
import ./shifts { Move, WingId }

fn move_to(wing: WingId, start: Int, end: Int) -> Move { Move { wing, span: span(start, end) } }

// The person is the home's only aide, so neither their own West nor East can spare them.
fn judge(entry: Entry, new: Span, moves: [Move] = [], away: [Span] = []) -> List<Span> {
  shift = Shift { ..on_duty(1, west, :aide), moves, away }
  unsafe_parts([wing_with(east, 10), wing_with(west, 10)], [shift], 0, Correction {
    entry,
    span: new,
  })
}

test "only the minutes that are added to a break are judged, even those in another break" {
  away = [span(140, 145), span(100, 130)]
  expect judge(:away(1), span(90, 150), away: away) == [span(90, 100), span(130, 150)]
  expect judge(:away(1), span(200, 230), away: away) == [span(200, 230)]
  expect judge(:away(1), each(span(100, 130), span(110, 120)), away: away).is_empty()
}

test "a move's added and cut minutes are judged, but not those between them" {
  moves = [move_to(east, 100, 130)]
  expect judge(:move(0), span(200, 230), moves) == [span(100, 130), span(200, 230)]
  expect judge(:move(0), span(130, 160), moves) == [span(100, 160)]
}

test "a minute cut from a move is safe if the person is still due on that wing" {
  expect judge(:move(0), span(100, 110), [move_to(west, 100, 130)]).is_empty()
  expect judge(:move(1), span(100, 110), [move_to(east, 0, 120), move_to(east, 100, 130)])
    == [span(120, 130)]
}

test "a move's minutes are judged even while the person is away" {
  away = [span(120, 140)]
  expect judge(:move(0), span(100, 120), [move_to(east, 100, 130)], away) == [span(120, 130)]
  expect judge(:move(0), span(100, 150), [move_to(west, 100, 130)], away) == [span(130, 140)]
}

test "a minute that a later move overrides is safe, even while the person is away" {
  moves = [move_to(east, 100, 130), move_to(each(east, west), 120, 140)]
  away = [each(span(0, 1), span(120, 140))]
  expect judge(:move(0), span(100, 150), moves, away) == [span(140, 150)]
  expect judge(:move(0), span(100, 110), moves, away) == [span(110, 120)]
}

// East's only aide has a break from 100 to 130, and the helper's first move is its relief. West can
// spare the helper until its other aide leaves, at 200.
fn judge_with_relief(new: Span, moves: [Move], away: [Span] = []) -> List<Span> {
  roster = [
    Shift { ..on_duty(1, east, :aide), away: [span(100, 130)] },
    Shift { ..on_duty(2, west, :aide), moves, away },
    Shift { ..on_duty(3, west, :aide), away: [span(200, 600)] },
  ]
  rest = Correction { entry: :away(0), span: new }
  relief = Correction { entry: :move(0), span: new }
  unsafe_parts_together([wing_with(east, 10), wing_with(west, 10)], roster, 0, rest, 1, relief)
}

test "a break and its relief can slip together for as long as the helper can be spared" {
  moves = [move_to(east, 100, 130)]
  expect judge_with_relief(each(span(0, 30), span(110, 120), span(120, 200)), moves).is_empty()
  expect judge_with_relief(span(180, 210), moves) == [span(200, 210)]
}

test "a slipped break is unsafe while its helper is away or called on elsewhere" {
  moves = [move_to(east, 100, 130), move_to(west, 190, 200)]

  // From 190 only the break is unsafe, and from 200 only the move.
  expect judge_with_relief(span(150, 210), moves, [span(160, 170)])
    == [span(160, 170), span(190, 210)]
}

test "the minutes cut from a relief are judged, however far they are from the break" {
  expect judge_with_relief(span(100, 130), [move_to(east, 500, 530)]).is_empty()

  roster = [
    Shift { ..on_duty(1, east, :aide), away: [span(100, 130), span(520, 600)] },
    Shift { ..on_duty(2, west, :aide), moves: [move_to(east, 500, 530)] },
  ]
  rest = Correction { entry: :away(0), span: span(100, 130) }
  relief = Correction { ..rest, entry: :move(0) }
  expect unsafe_parts_together(
    [wing_with(east, 10), wing_with(west, 0)],
    roster,
    0,
    rest,
    1,
    relief,
  ) == [span(520, 530)]
}

test "time away can always be dropped, and a move only if its wing can do without it" {
  shift = Shift { ..on_duty(1, west, :aide), moves: [move_to(east, 100, 130)], away: [span(0, 30)] }
  residents = each(0, 10)
  wings = [wing_with(east, residents), wing_with(west, 10)]
  expect can_drop(wings, [shift], 0, :away(0))
  expect can_drop(wings, [shift], 0, :move(0)) == (residents == 0)
}
