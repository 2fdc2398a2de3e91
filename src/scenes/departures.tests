// Recording breaks, moves and absences, whether or not they're safe.
import keys
import tasks
import server/scenarios
import ../core/drafts
import ./helpers {
  Worker, add_bare_wing, add_wing, add_worker, admin, at, correct, departure_count, item,
  mark_absent, take_plan, times_body, try_ending_shift, with_server,
}

with scenarios, Keys, keys.KeyChecks = helpers.fake_keys()

test "an aide records, corrects and deletes their breaks and moves" {
  with_server(() => {
    (east, west) = (add_bare_wing("East"), add_bare_wing("West"))
    ann = add_worker("Ann", east)
    rest = ann.take_break("02:00", "02:30").int_at("id")
    move = ann.move_to(west, "01:00", "04:00").int_at("id")
    expect correct(ann.client, rest, end: "02:40").status() == 200

    shown = ann.departures()
    expect shown.text_at("items.0.kind") == "break"
      and shown.text_at("items.0.ends_at") == at("02:40")
    expect shown.text_at("items.1.kind") == "move" and shown.int_at("items.1.wing_id") == west
    expect ann.client.delete("/departures/{move}").status() == 204
    expect ann.departures().int_at("items.size") == 1
  })
}

test "an aide can't touch someone else's departures, or their own absence" {
  with_server(() => {
    east = add_bare_wing("East")
    (ann, bo) = (add_worker("Ann", east), add_worker("Bo", east))
    body = times_body("03:00", "03:30").finish()
    expect bo.client.post("/shifts/{ann.shift}/breaks", body).status() == 403
    expect Worker { ..copy bo, shift: ann.shift }.move_to(east, "03:00", "03:30").status() == 403
    expect bo.client.post("/shifts/{bo.shift}/absences", body).status() == 403

    absence = mark_absent(bo, "04:00")
    expect absence.text_at("ends_at") == at("07:00")
    for id in [ann.take_break("02:00", "02:30").int_at("id"), absence.int_at("id")] {
      expect bo.client.patch("/departures/{id}", body).status() == 404
      expect bo.client.delete("/departures/{id}").status() == 404
      expect admin().delete("/departures/{id}").status() == 204
    }
  })
}

test "a departure stays inside its shift, whichever of them changes" {
  with_server(() => {
    ann = add_worker("Ann", add_bare_wing("East"))
    expect ann.take_break("21:59", "22:30").status() == 409
    expect ann.take_break("06:30", "07:01").status() == 409
    expect ann.take_break("03:00", "03:00").status() == 400
    id = ann.take_break("06:30", "07:00").int_at("id")
    expect correct(ann.client, id, "06:30", "07:01").status() == 409
    expect admin().patch("/shifts/{ann.shift}", times_body("22:00", "06:59").finish()).status()
      == 409
    expect admin().delete("/shifts/{ann.shift}").status() == 204
    expect departure_count() == 0
  })
}

test "when a shift is cut short just as a late break is recorded, one of them is refused" {
  with_server(() => {
    ann = add_worker("Ann", add_bare_wing("East"))
    (path, shorter) = ("/shifts/{ann.shift}", times_body("22:00", "06:00").finish())
    statuses = simulate(only: [], () => tasks.map_index(2, i => {
      reply = if i == 0 { admin().patch(path, shorter) } else { ann.take_break("06:30", "07:00") }
      reply.status()
    }))

    is_cut_short = admin().get(path).text_at("ends_at") == at("06:00")
    expect (statuses[0], statuses[1]) == if is_cut_short { (200, 409) } else { (409, 201) }
    expect (departure_count() == 0) == is_cut_short
  })
}

test "a shift has at most 100 departures" {
  with_server(() => {
    ann = add_worker("Ann", add_bare_wing("East"))
    for _ in 0..100 { expect ann.take_break("03:00", "03:01").status() == 201 }
    expect ann.take_break("03:00", "03:01").status() == 409
  })
}

test "the database has the program's limit on departures, and refuses one more in its words" {
  with_server(() => {
    ann = add_worker("Ann", add_wing("East", 0))
    for _ in 0..drafts.max_departures { expect ann.take_break("03:00", "03:01").status() == 201 }

    // A single break is left to the database, and a plan's is counted before it's saved.
    by_database = ann.take_break("04:00", "04:30")
    by_program = take_plan([item(ann.shift, "04:00", "04:30")])
    expect by_database.status() == 409 and by_program.status() == 409
    expect by_database.body == by_program.body
    expect by_program.text_at("error") == "A shift can have at most 100 breaks, moves and absences."
  })
}

test "the database refuses a departure outside its shift in the program's words" {
  with_server(() => {
    ann = add_worker("Ann", add_bare_wing("East"))
    expect ann.take_break("06:30", "07:00").status() == 201

    // A shorter shift is left to the database, and a new break is checked before it's saved.
    (by_database, by_program) = (try_ending_shift(ann, "06:59"), ann.take_break("06:30", "07:01"))
    expect by_database.status() == 409 and by_program.status() == 409
    expect by_database.body == by_program.body
  })
}

test "a retry doesn't record a break twice, even if a reply is lost" {
  with_server(() => {
    var ann = add_worker("Ann", add_bare_wing("East"))
    ann.client = ann.client.with_header("idempotency-key", "k")
    _ = simulate(only: [:lost_reply], () => ann.take_break("02:00", "02:30"))
    expect ann.take_break("02:00", "02:30").status() == 201
    expect ann.departures().int_at("items.size") == 1
  })
}
