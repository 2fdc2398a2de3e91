import ./samples { east, on_duty, span, west }

test "a shift has its first minute, and not its end" {
  ann = on_duty(1, east, :aide)
  expect ann.wing_at(-1) is none and ann.wing_at(600) is none
  expect ann.wing_at(0) == east and ann.wing_at(599) == east
}

test "someone who takes a break during a move is on neither wing" {
  var ann = on_duty(1, east, :aide)
  ann.moves.push(Move { wing: west, span: span(100, 200) })
  ann.away.push(span(120, 150))
  expect ann.wing_at(99) == east and ann.wing_at(100) == west
  expect ann.wing_at(120) is none and ann.wing_at(149) is none
  expect ann.wing_at(150) == west and ann.wing_at(200) == east
}

test "where moves overlap, the last one that was recorded wins" {
  var ann = on_duty(1, east, :aide)
  ann.moves.push(Move { wing: west, span: span(100, 300) })
  ann.moves.push(Move { wing: east, span: span(50, 150) })
  expect ann.wing_at(149) == east and ann.wing_at(150) == west
}

test "a trainee counts only while a supervisor is on the same wing" {
  var sue = on_duty(1, east, :supervisor)
  sue.away.push(span(100, 130))
  sue.moves.push(Move { wing: west, span: span(200, 230) })
  roster = [sue, on_duty(2, east, :trainee), on_duty(3, east, :aide)]
  expect headcount(roster, east, 99).staff() == 3
  expect headcount(roster, east, 100).staff() == 1
  expect headcount(roster, east, 200).staff() == 1
}

test "someone has the highest grade that they hold at the time, or none" {
  var ann = on_duty(1, east, :aide)
  ann.qualifications = [
    Qualification { grade: :trainee, span: span(0, 300) },
    Qualification { grade: :supervisor, span: span(100, 200) },
  ]
  expect ann.grade_at(99) == :trainee and ann.grade_at(100) == :supervisor
  expect ann.grade_at(200) == :trainee and ann.grade_at(300) is none
  expect headcount([ann], east, 300) == Headcount {}
}
