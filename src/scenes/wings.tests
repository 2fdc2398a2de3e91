// Wings, with their staffing rules and bed counts.
import json
import keys
import server/scenarios
import ./helpers { add_bare_wing, admin, at, set_beds, set_rule, with_server }

with scenarios, Keys, keys.KeyChecks = helpers.fake_keys()

test "two wings can't have the same name" {
  with_server(() => {
    expect add_bare_wing("East") == 1
    expect admin().post("/wings", `{"name":"East"}`).text_at("code") == "name_taken"
    expect admin().get("/wings").json_at("items") == `[{"id":1,"name":"East"}]`
  })
}

test "bed counts and rules are listed latest first, and can be corrected or deleted" {
  with_server(() => {
    east = add_bare_wing("East")
    for (clock, number) in [("03:00", 9), ("22:00", 7), ("03:00", 8)] {
      expect set_beds(east, at(clock), number).status() == 201
      expect set_rule(east, at(clock), number).status() == 201
    }

    for (kind, field) in [("bed-counts", "occupied"), ("rules", "residents_per_staff")] {
      listed = admin().get("/wings/{east}/{kind}")
      expect listed.int_at("items.size") == 2 and listed.int_at("items.0.{field}") == 8
      expect listed.text_at("items.0.starts_at") == at("03:00")
      older = admin().get("/wings/{east}/{kind}?limit=1").text_at("next")
      expect admin().get("/wings/{east}/{kind}?after={older}").int_at("items.0.{field}") == 7

      expect admin().delete("/{kind}/{listed.int_at("items.0.id")}").status() == 204
      expect admin().get("/wings/{east}/{kind}").int_at("items.0.{field}") == 7
    }
  })
}

test "a rule or a bed count that makes no sense is refused" {
  with_server(() => {
    east = add_bare_wing("East")
    expect set_rule(east, at("22:00"), 0).text_at("field") == "residents_per_staff"
    expect set_beds(east, at("22:00"), -1).text_at("field") == "occupied"
    expect set_beds(east, "2027-03-01T22:00:30Z", 1).text_at("field") == "starts_at"
    expect set_beds(99, at("22:00"), 1).status() == 404
  })
}

test "a number of beds or staff is at most 10,000" {
  with_server(() => {
    east = add_bare_wing("East")
    for (kind, fields) in [
      ("bed-counts", "occupied"),
      ("rules", "residents_per_staff min_staff min_supervisors"),
    ] {
      for large in fields.words() {
        replies = [10_000, 10_001].map(number => {
          var body = json.object().put("starts_at", at("22:00"))
          for field in fields.words() {
            body = body.put(field, if field == large { number } else { 1 })
          }

          admin().post("/wings/{east}/{kind}", body.finish())
        })

        expect replies.map(reply => reply.status()) == [201, 400]
        expect replies[1].text_at("field") == large
      }
    }
  })
}
