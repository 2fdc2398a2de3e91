// An absence for the rest of a shift.
import keys
import tasks
import server/scenarios
import ./helpers {
  add_shift, add_wing, add_worker, admin, at, end_shift, listed, mark_absent, report,
  try_ending_shift, with_server,
}
import ./homes { OakAndAsh, add_oak_and_ash }

with scenarios, Keys, keys.KeyChecks = helpers.fake_keys()

test "someone who went home doesn't count again when their shift's end is corrected" {
  with_server(() => {
    cy = add_oak_and_ash().cy
    id = mark_absent(cy, "02:00").int_at("id")
    end_shift(cy, "08:00")
    expect listed(cy.departures(), "items", ["id"]) == ["02:00-08:00 {id}"]
    longer_night = admin().get("/shortages?from={at("22:00")}&to={at("08:00")}")
    expect longer_night.int_at("wings.1.staff_minutes_short") == 360

    end_shift(cy, "06:00")
    expect listed(cy.departures(), "items") == ["02:00-06:00"]
    refused = try_ending_shift(cy, each("02:00", "01:00"))
    expect refused.status() == 409 and refused.body == cy.take_break("06:00", "06:30").body
    expect listed(cy.departures(), "items") == ["02:00-06:00"] and cy.shift_end() == at("06:00")
  })
}

test "an absence that was sent with its shift's end follows it, and a shorter one doesn't" {
  with_server(() => {
    OakAndAsh { bob, cy, .. } = add_oak_and_ash()
    _ = cy.take_break("06:15", "06:45")
    _ = mark_absent(cy, "02:00", "07:00")
    _ = mark_absent(bob, "05:00", "06:59")
    expect try_ending_shift(cy, "06:00").status() == 409
    expect listed(cy.departures(), "items") == ["06:15-06:45", "02:00-07:00"]

    for worker in [bob, cy] { end_shift(worker, "08:00") }
    expect listed(cy.departures(), "items") == ["06:15-06:45", "02:00-08:00"]
    expect listed(bob.departures(), "items") == ["05:00-06:59"]
  })
}

test "someone who goes home just as their shift is extended is absent to its new end" {
  with_server(() => {
    cy = add_worker("Cy", add_wing("Ash", 9))
    statuses = simulate(only: [], () => tasks.map_index(2, i => {
      reply = if i == 0 { try_ending_shift(cy, "08:00") } else { mark_absent(cy, "02:00") }
      reply.status()
    }))

    expect statuses == [200, 201] and listed(cy.departures(), "items") == ["02:00-08:00"]
  })
}

test "an absence follows a shift that was cut back to meet it, and a break or a move never does" {
  with_server(() => {
    OakAndAsh { ash, ann, bob, cy, .. } = add_oak_and_ash()
    _ = mark_absent(cy, "02:00", "06:00")
    _ = (bob.take_break("06:30", "07:00"), ann.move_to(ash, "06:00", "07:00"))
    end_shift(cy, "06:00")
    for worker in [ann, bob, cy] { end_shift(worker, "08:00") }
    expect listed(cy.departures(), "items") == ["02:00-08:00"]
    expect listed(bob.departures(), "items") == ["06:30-07:00"]
    expect listed(ann.departures(), "items") == ["06:00-07:00"]
  })
}

test "an absence covers one shift, even if the person's next shift meets it" {
  with_server(() => {
    OakAndAsh { ash, cy, .. } = add_oak_and_ash()
    end_shift(cy, "02:00")
    expect add_shift(cy.id, ash, "02:00", "07:00").status() == 201
    expect mark_absent(cy, "00:00").text_at("ends_at") == at("02:00")
    expect report().int_at("wings.1.staff_minutes_short") == 120
  })
}
