import ./samples { east, on_duty, wing_with }

test "the need is the largest of the ratio, rounded up, and the minimums" {
  rule = Rule { residents_per_staff: 10, min_staff: 2, min_supervisors: 1 }
  expect rule.need(1) == Need { staff: 2, supervisors: 1 }
  expect rule.need(30).staff == 3 and rule.need(31).staff == 4
  expect Rule { ..rule, min_supervisors: 3 }.need(1) == Need { staff: 3, supervisors: 3 }
  expect rule.need(0) == Need { staff: 0, supervisors: 0 }
}

test "the latest bed count that has begun is used, whatever the order" {
  var wing = wing_with(east, 10)
  wing.occupied_beds.push(Dated { start: 300, value: 30 })
  wing.occupied_beds.push(Dated { start: 100, value: 20 })
  expect [99, 100, 299, 300].map(minute => wing.need_at(minute)?.staff else -1) == [1, 2, 2, 3]
}

test "a wing with no rule or no bed count is neither covered nor short" {
  var wing = wing_with(east, 10)
  if each(true, false) { wing.rules.clear() } else { wing.occupied_beds.clear() }
  cover = wing.cover_at([on_duty(1, east, :supervisor)], 0)
  expect not cover.is_covered() and cover.missing() == 0
}

test "a missing supervisor is one missing person, even if the wing also lacks a pair of hands" {
  wing = wing_with(east, 20, min_supervisors: 1)
  (ann, bo) = (on_duty(1, east, :aide), on_duty(2, east, :aide))
  expect wing.cover_at([ann, bo], 0).missing() == 1
  expect wing.cover_at([ann], 0).missing() == 1
  expect wing.cover_at([], 0).missing() == 2
  expect wing.cover_at([ann, on_duty(3, east, :supervisor)], 0).is_covered()
}
