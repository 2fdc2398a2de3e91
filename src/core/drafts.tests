import ./samples { east, on_duty, span, west, wing_with }

fn rest(who: Size, start: Int, end: Int) -> Step {
  Step { who, destination: none, span: span(start, end) }
}

test "each step is judged as if those before it were recorded" {
  roster = [on_duty(1, east, :aide), on_duty(2, west, :aide), on_duty(3, west, :aide)]
  var draft = Draft([wing_with(east, 10), wing_with(west, 10)], copy roster)
  expect draft.refusal(rest(0, 100, 130)) == :unsafe
  expect draft.refusal(rest(2, 100, 130)) is none

  draft.add(Step { who: 1, destination: east, span: span(100, 130) })
  expect draft.refusal(rest(0, 100, 130)) is none
  expect draft.refusal(rest(0, 100, 131)) == :unsafe
  expect draft.refusal(rest(2, 100, 130)) == :unsafe
  expect draft.is_busy(1, span(129, 140)) and not draft.is_busy(1, span(130, 140))
}

test "a shift's longest break counts the plan's breaks, and not its moves" {
  var draft = Draft([wing_with(east, 0)], [on_duty(1, east, :aide)])
  draft.add(rest(0, 100, 130))
  draft.add(rest(0, 130, 140))
  draft.add(Step { who: 0, destination: east, span: span(200, 300) })
  expect draft.roster[0].longest_break == 30
}

test "a step has to be inside a shift that has room for it" {
  var draft = Draft([wing_with(east, 0)], [on_duty(1, east, :aide)])
  expect draft.refusal(each(rest(0, -1, 30), rest(0, 570, 601))) == :outside_shift
  for start in 0..100 {
    step = Step { ..rest(0, start, start + 1), destination: if start < 50 { east } else { none } }
    expect draft.refusal(step) is none
    draft.add(step)
  }

  expect draft.refusal(rest(0, 570, 600)) == :shift_is_full
}

test "things that only meet don't clash, and nor do two people's" {
  expect not has_clash([(1, span(30, 60)), (2, span(0, 60)), (1, span(0, 30))])
  expect has_clash([(1, span(59, 60)), (2, span(10, 20)), (1, span(70, 80)), (1, span(0, 60))])
}
