import ./samples { east, night, on_duty, span, west, wing_with }
import ./shifts { Move }

const half_an_hour = Wanted { window: night, minutes: 30, min_shift_minutes: 0 }

fn rest(who: Size, start: Int, relief: Relief? = none) -> Break {
  Break { who, span: span(start, start + 30), relief }
}

fn aides(wings: [WingId]) -> List<Shift> {
  List.filled_by(wings.size, i => on_duty(i + 1, wings[i], :aide))
}

test "the shift that ends first goes first, and the lowest helper relieves it" {
  var roster = aides([east, east, west])
  roster[2].span.end = 599
  expect propose([wing_with(east, 10), wing_with(west, 10)], roster, half_an_hour)
    == Plan { breaks: [rest(2, 60, Relief { who: 0, wing: west }), rest(0, 90), rest(1, 120)] }
}

test "a later time without relief beats an earlier one with it" {
  var roster = aides([east, east, west])
  roster[1].span = span(510, 700)
  found = propose([wing_with(east, 10), wing_with(west, 0)], roster, half_an_hour)
  expect found.breaks[0] == rest(0, 510)
}

test "a shift isn't owed a break if it has one, is too short, or is away throughout the window" {
  var roster = aides([east, east, east, east])
  roster[0].longest_break = 30
  roster[1].span.end = 599
  roster[2].away = [span(0, 100), span(100, 200)]
  roster[3].away = [span(0, 199)]
  roster[3].longest_break = 29
  wanted = Wanted { window: span(0, 200), minutes: 30, min_shift_minutes: 600 }
  expect propose([wing_with(east, 0)], roster, wanted)
    == Plan { unplaced: [Unplaced { who: 3, reason: :no_time }] }
}

test "a break that's longer than any window has no time" {
  wanted = Wanted { ..half_an_hour, minutes: each(481, Int.max_value()) }
  expect propose([wing_with(east, 0)], aides([east]), wanted).unplaced[0].reason == :no_time
}

test "a helper goes where the person is due as the break starts, and can't be missed where they go next" {
  var roster = aides([east, west, west])
  roster[0].moves.push(Move { wing: west, span: span(80, 600) })
  wanted = Wanted { ..half_an_hour, window: span(60, 90) }
  wings = [wing_with(east, 10), wing_with(west, 10)]
  expect propose(wings, roster, wanted).breaks == [rest(0, 60, Relief { who: 1, wing: east })]

  // From minute 80, West would lose both the helper and the person who's resting.
  var busier = copy wings
  busier[1].occupied_beds.push(needs.Dated { start: 80, value: 20 })
  expect propose(busier, roster, wanted).unplaced[0] == Unplaced { who: 0, reason: :no_cover }
}

test "a shift gets nothing more once the plan has given it its 100th departure" {
  var roster = aides([east, east, west, west])
  roster[2].away = List.filled(99, span(0, 1))
  found = propose([wing_with(east, 20), wing_with(west, 10)], roster, half_an_hour)
  expect found == Plan {
    breaks: [
      rest(0, 60, Relief { who: 2, wing: east }),
      rest(1, 90, Relief { who: 3, wing: east }),
      rest(3, 120),
    ],
    unplaced: [Unplaced { who: 2, reason: :no_cover }],
  }
}
