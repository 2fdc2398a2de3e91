// Dated qualifications.
import keys
import server/scenarios
import ./helpers { add_member, admin, terms, with_server }

with scenarios, Keys, keys.KeyChecks = helpers.fake_keys()

test "a qualification is added, ended early and deleted" {
  with_server(() => {
    path = "/people/{add_member("Ann").id}/qualifications"
    id = admin().post(path, terms("aide")).int_at("id")
    ended = admin().put("/qualifications/{id}", terms("aide", valid_through: "2026-01-01"))
    expect ended.text_at("valid_through") == "2026-01-01"
    expect admin().get(path).json_at("items.0") == ended.body
    expect admin().delete("/qualifications/{id}").status() == 204
    expect admin().get(path).int_at("items.size") == 0
  })
}

test "a qualification needs a known grade, a person and dates in order" {
  with_server(() => {
    path = "/people/{add_member("Ann").id}/qualifications"
    expect admin().post(path, terms("wizard")).text_at("field") == "grade"
    expect admin().post(path, terms("aide", "0000-01-01")).text_at("field") == "valid_from"
    backward = terms("aide", valid_through: "2025-12-31")
    expect admin().post(path, backward).text_at("field") == "valid_through"
    expect admin().post("/people/99/qualifications", terms("aide")).status() == 404
  })
}
