// These tests run the real server beside an empty database, on a simulated network and clock.
import json
import keys { FakeKeys }
import server/db { Schema }
import server/scenarios { TestClient, anonymous, as_user }
import server/test_db

with scenarios

const admin_token: Str = "the admin's token for tests"

// The test database accepts any client, so its password is empty.
with Keys, KeyChecks =
  FakeKeys.with_keys([("DATABASE_URL", "".bytes), ("ADMIN_TOKEN", admin_token.bytes)])

fn with_server(scene: fn()) { test_db.run(main, database.Migrations.steps, scene) }

fn with_token(name: Str, token: Str) -> TestClient {
  as_user(name).with_header("authorization", "Bearer {token}")
}

fn admin() -> TestClient { with_token("admin", admin_token) }

// ## People

data Member { id: Int, client: TestClient }

fn add_member(name: Str, role: Str = "aide") -> Member {
  body = json.object().put("name", name).put("role", role).finish()
  id = admin().post("/people", body).int_at("id")
  Member { id, client: with_token(name, admin().post("/people/{id}/token", "").text_at("token")) }
}

test "the admin adds people, and a stranger can't" {
  with_server(() => {
    ann = `{"name":"Ann","role":"aide"}`
    expect admin().post("/people", ann).body == `{"id":2,"name":"Ann","role":"aide"}`
    expect admin().post("/people", `{"name":" ","role":"aide"}`).status() == 400
    expect anonymous().post("/people", ann).status() == 401
    expect with_token("stranger", "a guess").post("/people", ann).status() == 401
  })
}

test "only coordinators add people and hand out tokens" {
  with_server(() => {
    (ann, cat) = (add_member("Ann"), add_member("Cat", "coordinator"))
    expect ann.client.get("/people").text_at("items.2.name") == "Cat"
    expect ann.client.post("/people", `{"name":"Bo","role":"coordinator"}`).status() == 403
    expect ann.client.post("/people/{cat.id}/token", "").status() == 403
    expect ann.client.delete("/people/{cat.id}/token").status() == 403
    expect cat.client.post("/people", `{"name":"Bo","role":"aide"}`).status() == 201
    expect cat.client.post("/people/99/token", "").status() == 404
  })
}

test "a token stops working when it's replaced or revoked" {
  with_server(() => {
    (ann, bo) = (add_member("Ann"), add_member("Bo"))
    expect admin().post("/people/{ann.id}/token", "").status() == 201
    expect ann.client.get("/people").status() == 401
    expect bo.client.get("/people").status() == 200
    expect admin().delete("/people/{bo.id}/token").status() == 204
    expect bo.client.get("/people").status() == 401
  })
}
