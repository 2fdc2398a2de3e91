import ./samples { east, on_duty, span, west, wing_with }
import ./shifts { Move, WingId }

fn move_to(wing: WingId, start: Int, end: Int) -> Move { Move { wing, span: span(start, end) } }

// The person is the home's only aide, so neither their own West nor East can spare them.
fn judge(entry: Entry, new: Span, moves: [Move] = [], away: [Span] = []) -> List<Span> {
  shift = Shift { ..on_duty(1, west, :aide), moves, away }
  unsafe_parts([wing_with(east, 10), wing_with(west, 10)], [shift], 0, Correction {
    entry,
    span: new,
  })
}

test "only the minutes that are added to a break are judged, even those in another break" {
  away = [span(140, 145), span(100, 130)]
  expect judge(:away(1), span(90, 150), away: away) == [span(90, 100), span(130, 150)]
  expect judge(:away(1), span(200, 230), away: away) == [span(200, 230)]
  expect judge(:away(1), each(span(100, 130), span(110, 120)), away: away).is_empty()
}

test "a move's added and cut minutes are judged, but not those between them" {
  moves = [move_to(east, 100, 130)]
  expect judge(:move(0), span(200, 230), moves) == [span(100, 130), span(200, 230)]
  expect judge(:move(0), span(130, 160), moves) == [span(100, 160)]
}

test "a minute cut from a move is safe if the person is still due on that wing" {
  expect judge(:move(0), span(100, 110), [move_to(west, 100, 130)]).is_empty()
  expect judge(:move(1), span(100, 110), [move_to(east, 0, 120), move_to(east, 100, 130)])
    == [span(120, 130)]
}

test "a move's minutes are judged even while the person is away" {
  away = [span(120, 140)]
  expect judge(:move(0), span(100, 120), [move_to(east, 100, 130)], away) == [span(120, 130)]
  expect judge(:move(0), span(100, 150), [move_to(west, 100, 130)], away) == [span(130, 140)]
}

test "a minute that a later move overrides is safe, even while the person is away" {
  moves = [move_to(east, 100, 130), move_to(each(east, west), 120, 140)]
  away = [each(span(0, 1), span(120, 140))]
  expect judge(:move(0), span(100, 150), moves, away) == [span(140, 150)]
  expect judge(:move(0), span(100, 110), moves, away) == [span(110, 120)]
}
