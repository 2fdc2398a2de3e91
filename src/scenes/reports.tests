// The reports of shortages, and a wing's timeline.
import keys
import server/scenarios
import ./helpers {
  add_bare_wing, add_member, add_shift, add_wing, add_worker, admin, at, listed, night, report,
  set_beds, set_rule, terms, with_server,
}
import ./homes { add_oak_and_ash }

with scenarios, Keys, keys.KeyChecks = helpers.fake_keys()

test "a roster that looks complete leaves a wing unattended at three in the morning" {
  with_server(() => {
    (east, west) = (add_wing("East", 10), add_wing("West", 10))
    (ann, _) = (add_worker("Ann", east), add_worker("Bo", west))
    expect report().json_at("is_covered") == "true"

    _ = ann.take_break("03:00", "03:30")
    _ = ann.move_to(west, "03:20", "03:45")
    expect report().json_at("is_covered") == "false"
      and report().int_at("staff_minutes_short") == 45
    expect report().json_at("wings.0.periods")
      == `[{"starts_at":"2027-03-02T03:00:00Z",`
        + `"ends_at":"2027-03-02T03:45:00Z","status":"short","need":{"staff":1,"supervisors":0},`
        + `"present":{"trainees":0,"aides":0,"supervisors":0},"counted":0,"missing":1,`
        + `"staff_minutes_short":45}]`

    shown = ann.client.get("/wings/{west}/timeline?{night()}")
    expect listed(shown, "periods", ["status", "counted"])
      == ["22:00-03:30 covered 1", "03:30-03:45 covered 2", "03:45-07:00 covered 1"]
  })
}

test "a supervisor's qualification lapses at the home's midnight, and the trainee stops counting" {
  with_server(() => {
    (east, sue) = (add_wing("East", 20), add_member("Sue").id)
    _ = admin()
      .post("/people/{sue}/qualifications", terms("supervisor", valid_through: "2027-03-01"))
    _ = (add_shift(sue, east), add_worker("Tim", east, "trainee"))
    expect listed(report(), "wings.0.periods", ["missing"]) == ["05:00-07:00 2"]
    expect report().int_at("staff_minutes_short") == 240
  })
}

test "the need follows admissions and new rules" {
  with_server(() => {
    east = add_wing("East", 99)
    _ = add_worker("Ann", east)
    _ = (
      set_beds(east, at("20:00"), 10),
      set_beds(east, at("01:00"), 11),
      set_beds(east, at("02:00"), 9),
    )
    _ = set_rule(east, at("06:00"), 10, min_supervisors: 1)
    expect listed(report(), "wings.0.periods", ["missing"]) == ["01:00-02:00 1", "06:00-07:00 1"]
  })
}

test "a wing is unchecked, and not covered, until it has a rule and a bed count" {
  with_server(() => {
    east = add_bare_wing("East")
    _ = (add_worker("Ann", east), set_rule(east, at("23:00"), 10), set_beds(east, at("01:00"), 5))
    expect listed(report(), "wings.0.periods", ["status"]) == ["22:00-01:00 unchecked"]
    expect report().json_at("is_covered") == "false" and report().int_at("minutes_unchecked") == 180
  })
}

test "a new wing makes a covered night unchecked, until it has an earlier rule and bed count" {
  with_server(() => {
    _ = add_oak_and_ash()
    expect report().json_at("is_covered") == "true"

    elm = add_bare_wing("Elm")
    expect report().json_at("is_covered") == "false" and report().int_at("minutes_unchecked") == 540
    expect report().int_at("staff_minutes_short") == 0
    expect set_rule(elm, at("12:00"), 10).status() == 201
    expect report().int_at("minutes_unchecked") == 540
    expect set_beds(elm, at("12:00"), 0).status() == 201
    expect report().json_at("is_covered") == "true"
  })
}

test "a night on which the clocks go forward has its real length" {
  with_server(() => {
    _ = add_wing("East", 10)
    reply = admin().get("/shortages?from=2027-03-13T22:00:00-05:00&to=2027-03-14T07:00:00-04:00")
    expect reply.int_at("staff_minutes_short") == 8 * 60
  })
}

test "a report covers from a minute to 35 days" {
  with_server(() => {
    _ = add_wing("East", 10)
    path = "/shortages?from=2027-04-01T00:00:00Z&to="
    expect admin().get("{path}2027-05-06T00:00:00Z").int_at("staff_minutes_short") == 35 * 1440
    expect admin().get("{path}2027-05-06T00:01:00Z").text_at("field") == "to"
    expect admin().get("{path}2027-04-01T00:00:00Z").text_at("field") == "to"
    expect admin().get("/wings/99/timeline?{night()}").status() == 404
  })
}
