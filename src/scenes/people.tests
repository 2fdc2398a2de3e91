// Adding people.
import keys
import server/scenarios { anonymous }
import ./helpers { add_member, admin, with_server, with_token }

with scenarios, Keys, keys.KeyChecks = helpers.fake_keys()

test "the admin adds people, and a stranger can't" {
  with_server(() => {
    ann = `{"name":"Ann","role":"aide"}`
    expect admin().post("/people", ann).body == `{"id":2,"name":"Ann","role":"aide"}`
    expect admin().post("/people", `{"name":" ","role":"aide"}`).status() == 400
    expect anonymous().post("/people", ann).status() == 401
    expect with_token("stranger", "a guess").post("/people", ann).status() == 401
  })
}

test "only coordinators add people and hand out tokens" {
  with_server(() => {
    (ann, cat) = (add_member("Ann"), add_member("Cat", "coordinator"))
    expect ann.client.get("/people").text_at("items.2.name") == "Cat"
    expect ann.client.post("/people", `{"name":"Bo","role":"coordinator"}`).status() == 403
    expect ann.client.post("/people/{cat.id}/token", "").status() == 403
    expect ann.client.delete("/people/{cat.id}/token").status() == 403
    expect cat.client.post("/people", `{"name":"Bo","role":"aide"}`).status() == 201
    expect cat.client.post("/people/99/token", "").status() == 404
  })
}

test "a person's or a wing's name has 1 to 100 characters, and isn't blank" {
  with_server(() => {
    (path, fields) = each(("/people", `,"role":"aide"}`), ("/wings", `}`))
    expect admin().post(path, `{"name":"` + "é".repeat(100) + `"` + fields).status() == 201
    for name in ["é".repeat(101), " ".repeat(3)] {
      refused = admin().post(path, `{"name":"` + name + `"` + fields)
      expect refused.status() == 400 and refused.text_at("field") == "name"
    }
  })
}
