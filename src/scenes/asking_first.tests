// Asking for a break or a move with `only_if_safe`.
import keys
import tasks
import server/scenarios
import ./helpers {
  Worker, add_member, add_wing, add_worker, admin, all_departures, all_records, departure_count,
  listed, mark_absent, report, times_body, with_server, with_token,
}
import ./homes { EastAndWest, add_east_and_west, add_oak_and_ash }
import ./writes { every_write }

with scenarios, Keys, keys.KeyChecks = helpers.fake_keys()

test "an unsafe break or move is refused to someone who asks, but recorded if it happened" {
  with_server(() => {
    (east, west) = (add_wing("East", 10), add_wing("West", 0))
    (ann, bo) = (add_worker("Ann", east), add_worker("Bo", east))
    expect listed(ann.ask("02:00", "02:30"), "unsafe_times").is_empty()
    expect bo.ask("02:29", "03:00").text_at("code") == "unsafe"
    expect bo.ask("01:00", "02:01", west).text_at("code") == "unsafe"
    expect Worker { ..copy ann, shift: bo.shift }.ask("02:29", "03:00").status() == 403
    expect bo.ask("01:00", "02:00", west).status() == 201
    expect report().int_at("staff_minutes_short") == 0

    expect listed(bo.take_break("02:20", "02:50"), "unsafe_times") == ["02:20-02:30"]
    expect report().int_at("staff_minutes_short") == 10
  })
}

test "an unattended wing isn't called safe because the person is already down as away" {
  with_server(() => {
    (east, west) = (add_wing("East", 10), add_wing("West", 0))
    (ann, bo) = (add_worker("Ann", east), add_worker("Bo", east))
    expect ann.ask("02:00", "02:30").status() == 201
    expect mark_absent(bo, "01:00").status() == 201

    expect ann.ask("02:10", "02:30", each(none, some(west))).status() == 409
    expect listed(mark_absent(ann, "01:30"), "unsafe_times") == ["01:30-07:00"]
  })
}

test "when three people ask to step away at once, one of them has to stay" {
  with_server(() => {
    (east, west) = (add_wing("East", 10), add_wing("West", 0))
    workers = ["Ann", "Bo", "Cy"].map(name => add_worker(name, east))
    statuses = simulate(only: [], () => tasks.map_index(3, i => {
      workers[i].ask("02:00", "02:30", if i == 0 { some(west) } else { none }).status()
    }))

    expect statuses.sorted() == [201, 201, 409]
    expect report().int_at("staff_minutes_short") == 0
  })
}

test "a break of thousands of years is refused without being checked minute by minute" {
  with_server(() => {
    ann = add_worker("Ann", add_wing("East", 10))
    body = `{"starts_at":"1970-01-01T00:00:00Z","ends_at":"9999-12-31T23:59:00Z"}`
    expect ann.client.post("/shifts/{ann.shift}/breaks", body).status() == 409

    id = ann.take_break("02:00", "02:30").int_at("id")
    expect ann.client.patch("/departures/{id}", body).status() == 409
  })
}

// ## Whom a wing can spare

test "a wing that lacks only its supervisor lends its spare aide" {
  with_server(() => {
    EastAndWest { east, ann, sue, bob, cy, di } = add_east_and_west()
    _ = (mark_absent(sue, "22:00"), mark_absent(ann, "22:00"))
    expect report().int_at("staff_minutes_short") == 1080

    cover = admin().get("/shifts/{ann.shift}/cover")
    expect listed(cover, "offers", ["person_id", "staff_minutes_saved"])
      == [bob.id, cy.id, di.id].map(id => "22:00-07:00 {id} 540")
    expect bob.ask("22:00", "07:00", east).status() == 201
    expect report().int_at("staff_minutes_short") == 540
    expect cy.ask("22:00", "07:00", east).status() == 409
  })
}

test "a wing that lacks only its supervisor lets its spare aide have a break" {
  with_server(() => {
    EastAndWest { sue, bob, cy, .. } = add_east_and_west()
    _ = mark_absent(sue, "22:00")
    expect bob.client.get("/shifts/{bob.shift}/break-times?minutes=30").json_at("best")
      == times_body("02:15", "02:45").finish()
    expect bob.ask("02:15", "02:45").status() == 201
    expect listed(cy.take_break("02:30", "03:00"), "unsafe_times") == ["02:30-02:45"]
  })
}

test "a wing can't spare its only supervisor, even while she's on a break" {
  with_server(() => {
    sue = add_east_and_west().sue
    expect listed(sue.take_break("02:00", "02:30"), "unsafe_times") == ["02:00-02:30"]
    expect sue.ask("02:10", "02:30").status() == 409
  })
}

test "a move isn't safe while the helper is on a break or absent" {
  with_server(() => {
    EastAndWest { east, ann, bob, .. } = add_east_and_west()
    _ = (mark_absent(ann, "22:00"), bob.take_break("02:00", "02:30"), mark_absent(bob, "05:00"))
    refused = bob.ask("22:00", "07:00", east)
    expect refused.status() == 409 and refused.text_at("code") == "unsafe"

    moved = bob.move_to(east, "22:00", "07:00")
    expect moved.status() == 201
    expect listed(moved, "unsafe_times") == ["02:00-02:30", "05:00-07:00"]
    expect report().int_at("staff_minutes_short") == 150
  })
}

test "when a helper's move and break are asked for at once, only one is accepted" {
  with_server(() => {
    EastAndWest { east, ann, bob, .. } = add_east_and_west()
    _ = mark_absent(ann, "22:00")
    statuses = simulate(only: [], () => tasks.map_index(2, i => {
      reply = if i == 0 { bob.ask("22:00", "07:00", east) } else { bob.ask("02:00", "02:30") }
      reply.status()
    }))

    expect statuses.sorted() == [201, 409]
    expect report().int_at("staff_minutes_short") == if statuses[0] == 201 { 0 } else { 540 }
  })
}

// ## In the URL

test "only_if_safe in the URL is refused, and changes no break or move" {
  with_server(() => {
    home = add_oak_and_ash()
    path = "/shifts/{home.cy.shift}/breaks?only_if_safe={each("true", "false")}"
    refused = admin().post(path, times_body("02:30", "03:00").finish())
    expect refused.status() == 400 and departure_count() == 0
    expect refused.text_at("error")
      .contains("belongs in the body of a break, a move or a departure's correction")

    move = "/departures/{home.relieve_cy().move}?only_if_safe=true"
    before = all_departures()
    expect admin().patch(move, times_body("02:30", "02:40").finish()).status() == 400
    expect admin().delete(move).status() == 400 and all_departures() == before
  })
}

const queries_that_ask_first: List<Text> = [
  "only_if_safe=true",
  "only_if_safe=",
  "only_if_safe",
  "only_if_safe=%FF",
  "a=1&only_if_safe=0&only_if_safe=1",
  "only%5Fif%5fsafe=true",
]

test "no write to shifts, departures or plans ignores only_if_safe in its URL" {
  with_server(() => {
    (writes, aide) = (every_write(), add_member("Ed").client)
    others = ["/people", "/qualifications", "/wings", "/rules", "/bed-counts"]
    for request in writes {
      (method, path, body) = (request.method, request.path(), request.body)
      if others.any(prefix => path.starts_with(prefix)) {
        expect admin().call(method, "{path}?only_if_safe=true", body).status() is 200..=204
        continue
      }

      before = all_records()
      for query in queries_that_ask_first {
        statuses = [admin(), copy aide, with_token("stranger", "a guess at someone's token")].map(
          client => client.call(method, "{path}?{query}", body).status()
        )
        expect statuses == [400, 400, 401]
      }

      expect all_records() == before
      unrelated = "{path}?not_only_if_safe=1&only_if_safer=1&note=only_if_safe"
      expect admin().call(method, unrelated, body).status() is 200..=204
    }

    expect admin().get("/shifts?only_if_safe=true").status() == 200
  })
}
