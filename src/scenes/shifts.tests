// Entering and changing shifts.
import error
import json
import keys
import tasks
import server/db
import server/scenarios
import server/test_db
import ./helpers { add_bare_wing, add_member, add_shift, admin, at, times_body, with_server }

with scenarios, Keys, keys.KeyChecks = helpers.fake_keys()

test "one person's shifts may meet, but not overlap" {
  with_server(() => {
    (ann, east, west) = (add_member("Ann").id, add_bare_wing("East"), add_bare_wing("West"))
    first = add_shift(ann, east, "22:00", "03:00").int_at("id")
    overlapping = add_shift(ann, west, "02:59", "07:00")
    expect overlapping.status() == 409 and overlapping.text_at("code") == "shifts_overlap"
    expect add_shift(ann, west, "03:00", "07:00").status() == 201
    expect admin().patch("/shifts/{first}", times_body("22:00", "03:01").finish()).status() == 409
    expect add_shift(add_member("Bo").id, east).status() == 201
  })
}

test "the database itself refuses overlapping shifts" {
  with_server(() => {
    _ = add_shift(add_member("Ann").id, add_bare_wing("East"))
    with db.Pool = db.new_pool(), db.Db = test_db.of_scene() {
      expect db.transaction(tx => tx.execute("""
        insert into shift (person_id, wing_id, starts_at, ends_at)
        select person_id, wing_id, ends_at - interval '1 minute', ends_at from shift
        """)) fails error.Error { cause: :duplicate("one_shift_at_a_time"), .. }
    }
  })
}

test "when someone is put on two wings at once, only one gets them" {
  with_server(() => {
    (ann, both) = (add_member("Ann").id, [add_bare_wing("East"), add_bare_wing("West")])
    statuses = simulate(only: [], () => tasks.map_index(2, i => add_shift(ann, both[i]).status()))
    expect statuses.sorted() == [201, 409]
  })
}

test "an aide can't add a shift" {
  with_server(() => {
    (ann, east) = (add_member("Ann"), add_bare_wing("East"))
    body = times_body("22:00", "07:00").put("person_id", ann.id).put("wing_id", east)
    expect ann.client.post("/shifts", body.finish()).status() == 403
    expect test_db.rows("select id from shift").is_empty()
  })
}

test "shifts are changed, searched and deleted" {
  with_server(() => {
    (ann, east, west) = (add_member("Ann"), add_bare_wing("East"), add_bare_wing("West"))
    id = add_shift(ann.id, east).int_at("id")
    changes = json.object().put("wing_id", west).put("ends_at", at("03:00"))
    changed = admin().patch("/shifts/{id}", changes.finish())
    expect changed.text_at("starts_at") == at("22:00") and changed.text_at("ends_at") == at("03:00")
    expect ann.client.get("/shifts/{id}").body == changed.body

    for query in ["from={at("02:59")}", "to={at("22:01")}", "wing_id={west}&person_id={ann.id}"] {
      expect ann.client.get("/shifts?{query}").int_at("items.size") == 1
    }

    for query in ["from={at("03:00")}", "to={at("22:00")}", "wing_id={east}", "person_id=1"] {
      expect ann.client.get("/shifts?{query}").int_at("items.size") == 0
    }

    expect admin().delete("/shifts/{id}").status() == 204
    expect ann.client.get("/shifts/{id}").status() == 404
  })
}

test "a shift needs a person, a wing and a sensible length" {
  with_server(() => {
    (ann, east) = (add_member("Ann").id, add_bare_wing("East"))
    expect add_shift(99, east).status() == 404 and add_shift(ann, 99).status() == 404
    expect add_shift(ann, east, "22:00", "22:00").text_at("field") == "ends_at"
    path = "/shifts/{add_shift(ann, east).int_at("id")}"
    expect admin().patch(path, `{"ends_at":"2027-03-03T22:00:00Z"}`).status() == 200
    expect admin().patch(path, `{"ends_at":"2027-03-03T22:01:00Z"}`).status() == 400
  })
}
