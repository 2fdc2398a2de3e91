// Tests of the server as a whole. src/scenes has those of each subject.
import server/access_test { Customer }
import server/request_search
import server/scenarios { kill, start }
import server/test_db
import ./scenes/helpers {
  add_member, add_wing, add_worker, admin, all_records, correct, item, mark_absent, night, plan_of,
  record_queries, times_body, with_server,
}

with scenarios, Keys, KeyChecks = helpers.fake_keys()

test "the roster outlasts a restart" {
  with_server(() => {
    ann = add_worker("Ann", add_wing("East", 10))
    _ = ann.take_break("03:00", "03:30")
    kill()
    start([])
    expect ann.client.get("/shortages?{night()}").int_at("staff_minutes_short") == 30
  })
}

fn set_up_wing(name: Str) -> Customer {
  wing = add_wing(name, 10)
  (aide, other) = (add_worker("{name} one", wing), add_worker("{name} two", wing))
  for worker in [aide, other] {
    _ = (worker.take_break("01:00", "01:30"), worker.move_to(wing, "02:00", "02:30"))
    _ = mark_absent(worker, "06:00")
  }

  rest = aide.ask("03:00", "03:30")
  expect rest.status() == 201
  expect correct(aide.client, rest.int_at("id"), end: "03:40", only_if_safe: true).status() == 200
  coordinator = add_member("{name} three", "coordinator").client
  planned = item(other.shift, "04:00", "04:45", (aide.shift, wing))
  expect coordinator.post("/break-plan", plan_of([planned])).status() == 201

  // The test copies these requests for the token routes, so it doesn't sign the aide out.
  leaver = add_member("{name} four", "coordinator")
  expect admin().delete("/people/{leaver.id}/token").status() == 204

  _ = coordinator.get("/shortages?{night()}")
  _ = coordinator.get("/break-plan?{night()}&minutes=50")
  _ = coordinator.get("/wings/{wing}/timeline?{night()}")
  Customer {
    people: [coordinator, aide.client],
    refused: [
      (
        aide.client,
        "POST PUT PATCH DELETE /* except /shifts/:id/breaks /shifts/:id/moves /departures/:id",
      ),
      (leaver.client, "/* except /healthz"),
    ],
    never_changes: record_queries(except_own: aide).map(query => ([aide.client], query)),
  }
}

// This finds each route by itself, including any that's added later. There's one home, so everyone
// shares its records, and only the roles are kept apart.
test "an aide can change nothing but their own breaks and moves" {
  set_time_limit(5m)
  access_test.run(with_server, set_up_wing, [:shared("/*")], read_rows: test_db.rows)
}

// The test above only compares the data around a request that can be repeated, and a second shift
// would overlap the first.
test "an aide's request for a shift changes no record, and works when a coordinator sends it" {
  with_server(() => {
    east = add_wing("East", 10)
    (ann, bo) = (add_worker("Ann", east), add_worker("Bo", east))
    expect bo.take_break("01:00", "01:30").status() == 201
    cat = add_member("Cat", "coordinator")
    for person in [ann.id, bo.id] {
      body = times_body("14:00", "22:00").put("person_id", person).put("wing_id", east).finish()
      before = all_records(except_own: ann)
      expect ann.client.post("/shifts", body).status() == 403
      expect all_records(except_own: ann) == before
      expect cat.client.post("/shifts", body).status() == 201
      expect all_records(except_own: ann) != before
    }
  })
}

test "no generated request makes the server panic or fail" (seed: request_search.Seed) {
  set_time_limit(5m)
  request_search.run(with_server, seed, set_up_wing, requests: 150)
}
