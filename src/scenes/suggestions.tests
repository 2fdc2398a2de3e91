// Suggested times for a break, and offers of cover.
import keys
import server/scenarios { wait }
import ./helpers {
  add_wing, add_worker, admin, at, listed, mark_absent, report, times_body, with_server,
}

with scenarios, Keys, keys.KeyChecks = helpers.fake_keys()

test "a suggested break can be taken, and the next person is steered around it" {
  with_server(() => {
    east = add_wing("East", 10)
    (ann, bo) = (add_worker("Ann", east), add_worker("Bo", east))
    first = ann.client.get("/shifts/{ann.shift}/break-times?minutes=30")
    expect first.json_at("best") == times_body("02:15", "02:45").finish()
    expect ann.ask("02:15", "02:45").status() == 201

    path = "/shifts/{bo.shift}/break-times?minutes="
    expect listed(bo.client.get("{path}30"), "openings") == ["22:00-02:15", "02:45-07:00"]
    expect listed(bo.client.get("{path}30&from={at("01:46")}&to={at("04:00")}"), "openings")
      == ["02:45-04:00"]
    expect bo.client.get("{path}{each(256, Int.max_value())}").body == `{"best":null,"openings":[]}`
    expect bo.client.get("{path}0").status() == 400
  })
}

test "no break is suggested in the past, unless that's asked for" {
  with_server(() => {
    ann = add_worker("Ann", add_wing("East", 0))
    path = "/shifts/{ann.shift}/break-times?minutes=30"
    wait(20h)
    expect listed(ann.client.get(path), "openings") == ["05:00-07:00"]
    wait(2h)
    expect ann.client.get(path).text_at("code") == "outside_shift"
    expect listed(ann.client.get("{path}&from={at("12:00")}"), "openings") == ["22:00-07:00"]
  })
}

test "a sudden absence is covered from the wing that can spare someone" {
  with_server(() => {
    (east, west, north) = (add_wing("East", 10), add_wing("West", 10), add_wing("North", 10))
    (ann, _) = (add_worker("Ann", east), add_worker("Bo", west))
    (cy, di) = (add_worker("Cy", north), add_worker("Di", north))
    _ = di.take_break("06:00", "07:00")

    path = "/shifts/{ann.shift}/cover?from={at("03:00")}"
    supposed = admin().get(path)
    expect listed(mark_absent(ann, "03:00"), "unsafe_times") == ["03:00-07:00"]
    expect admin().get(path).body == supposed.body
    expect listed(supposed, "gaps", ["wing_id", "missing"]) == ["03:00-07:00 {east} 1"]
    expect listed(supposed, "offers", ["person_id", "shift_id", "wing_id", "staff_minutes_saved"])
      == ["03:00-06:00 {cy.id} {cy.shift} {east} 180", "03:00-06:00 {di.id} {di.shift} {east} 180"]

    // The offers are alternatives, so taking one rules out the other.
    expect cy.ask("03:00", "06:00", east).status() == 201
    expect di.ask("03:00", "06:00", east).text_at("code") == "unsafe"
    expect admin().get(path).int_at("offers.size") == 0
    expect admin().get(path).int_at("staff_minutes_short") == 60
    expect report().int_at("staff_minutes_short") == 60
  })
}
