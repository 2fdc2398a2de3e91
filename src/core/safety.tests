import ./samples { east, night, on_duty, span, west, wing_with }

test "it's unsafe to leave while the only other aide is away" {
  var bo = on_duty(2, east, :aide)
  bo.away.push(span(100, 130))
  roster = [on_duty(1, east, :aide), bo]
  expect unsafe_parts([wing_with(east, 10)], roster, 0, each(none, some(west)), night)
    == [span(100, 130)]
  expect unsafe_parts([wing_with(east, 10)], roster, 0, east, night).is_empty()
  expect unsafe_parts([wing_with(east, 10)], roster, 1, none, night).is_empty()
}

test "a move to any wing is unsafe while the person is away, but another break isn't" {
  (wings, ann) = ([wing_with(east, 0)], Shift { ..on_duty(1, east, :aide), away: [span(100, 130)] })
  expect unsafe_parts(wings, [ann], 0, each(east, west), night) == [span(100, 130)]
  expect unsafe_parts(wings, [ann], 0, none, night).is_empty()
}

test "a supervisor can't leave a wing that relies on their trainees" {
  roster = [on_duty(1, east, :supervisor), on_duty(2, east, :trainee), on_duty(3, east, :trainee)]
  expect not can_leave([wing_with(east, 10)], roster, 0, 0)
  expect can_leave([wing_with(east, 10)], roster, 1, 0)
}

test "a wing that lacks only a supervisor can spare anyone else, whether or not they're away" {
  wings = [wing_with(east, 20, min_supervisors: 2)]
  grade = each(Grade.all)
  var roster = [on_duty(1, east, grade), on_duty(2, east, :aide), on_duty(3, east, :aide)]
  if each(false, true) { roster[0].away.push(night) }
  expect can_leave(wings, roster, 0, 0) == (grade != :supervisor)
  expect not can_leave(wings, roster[..2], 0, 0)
}

test "someone who doesn't count still isn't taken from a wing that's short" {
  expect not can_leave([wing_with(east, 10)], [on_duty(1, east, :trainee)], 0, 0)
}

test "nobody can leave a wing whose need isn't known, and anyone can leave an empty one" {
  var unknown = wing_with(east, 10)
  unknown.occupied_beds.clear()
  roster = [on_duty(1, east, :aide), on_duty(2, east, :aide)]
  expect not can_leave([unknown], roster, 0, 0)
  expect can_leave([wing_with(east, 0)], roster[..1], 0, 0)
}
