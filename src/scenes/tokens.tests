// Replacing and revoking tokens.
import keys
import tasks
import server/db
import server/scenarios { Reply, TestClient, close, wait, write }
import server/test_db
import ./helpers {
  Member, add_member, add_wing, add_worker, admin, all_records, departure_count, plan_of,
  times_body, with_server, with_token,
}
import ./writes { every_write }

with scenarios, Keys, keys.KeyChecks = helpers.fake_keys()

test "a token stops working when it's replaced or revoked" {
  with_server(() => {
    (ann, bo) = (add_member("Ann"), add_member("Bo"))
    expect admin().post("/people/{ann.id}/token", "").status() == 201
    expect ann.client.get("/people").status() == 401
    expect bo.client.get("/people").status() == 200
    expect admin().delete("/people/{bo.id}/token").status() == 204
    expect bo.client.get("/people").status() == 401
  })
}

test "revoking the admin's token doesn't claim to have worked" {
  with_server(() => {
    expect add_member("Cat", "coordinator").client.delete("/people/1/token").status() == 409
    expect admin().get("/people").status() == 200
  })
}

test "a token that's stored for the admin signs nobody in" {
  with_server(() => {
    ann = add_member("Ann")
    with db.Pool = db.new_pool(), db.Db = test_db.of_scene() {
      db.transaction(tx => {
        tx.execute("delete from person where id = 1")
        tx.execute("update person set id = 1 where id = {ann.id}")
      })
    }

    expect ann.client.get("/people").status() == 401
  })
}

// Each person is tried with every two requests in a row.
test "a person's old tokens stop working just when the reply says that they have" {
  with_server(() => {
    cat = add_member("Cat", "coordinator").client
    everyone = [
      Member { id: 1, client: admin() },
      add_member("Ann"),
      add_member("Di", "coordinator"),
    ]
    person = everyone[each(0..everyone.size)]
    path = "/people/{person.id}/token"
    var tokens: List<TestClient> = [person.client], valid: Int? = 0
    for is_replaced in [each(true, false), each(true, false)] {
      reply = if is_replaced { cat.post(path, "") } else { cat.delete(path) }
      if reply.status() == 201 {
        valid = tokens.size
        tokens.push(with_token("token {tokens.size}", reply.text_at("token")))
      } else if reply.status() == 204 {
        valid = none
      } else {
        expect reply.status() == 409 and person.id == 1
      }

      for i, token in tokens {
        expect token.get("/people").status() == if valid == i { 200 } else { 401 }
      }
    }
  })
}

// ## A token that ends during a request

// Sends a request whose body takes a second to arrive, and calls `meanwhile` halfway through.
fn send_slowly(client: TestClient, method: Str, path: Str, body: Str, meanwhile: fn()) -> Reply {
  var head = "{method} {path} HTTP/1.1\r\nhost: 127.0.0.1\r\ncontent-length: {body.size}\r\n"
  for (name, value) in client.headers { head.add("{name}: {value}\r\n") }
  expect write("held", "{head}content-type: application/json\r\n\r\n", 500ms)
    .all(reply => reply.end is not :status(_))
  meanwhile()
  wait(500ms)
  replies = write("held", body, 5s)
  close("held")
  replies[0]
}

fn revoke(person: Int) {
  expect admin().delete("/people/{person}/token").status() == 204
}

test "a coordinator who's being revoked can't get a new token, or add a coordinator" {
  with_server(() => {
    di = add_member("Di", "coordinator")
    (path, body) =
      each(("/people/2/token", `{}`), ("/people", `{"name":"Di again","role":"coordinator"}`))
    expect send_slowly(di.client, "POST", path, body, () => revoke(di.id)).status() == 401
    expect admin().get("/people").int_at("items.size") == 2
    expect test_db.rows("select id from person where token_hash is not null").is_empty()
  })
}

test "an aide who's being revoked can't record a break" {
  with_server(() => {
    bob = add_worker("Bob", add_wing("Oak", 20))
    (path, body) = ("/shifts/{bob.shift}/breaks", times_body("02:30", "03:00").finish())
    expect send_slowly(bob.client, "POST", path, body, () => revoke(bob.id)).status() == 401
    expect departure_count() == 0
  })
}

test "a token that's being replaced can't undo that, and the new one can replace itself" {
  with_server(() => {
    di = add_member("Di", "coordinator")
    path = "/people/{di.id}/token"
    var token = ""
    held = send_slowly(di.client, "POST", path, `{}`, () => {
      token = admin().post(path, "").text_at("token")
    })

    expect held.status() == 401
    expect with_token("Di anew", token).post(path, "").status() == 201
  })
}

test "a coordinator who replaces her token just as it's revoked is left with none" {
  with_server(() => {
    di = add_member("Di", "coordinator")
    path = "/people/{di.id}/token"
    statuses = simulate(only: [], () => tasks.map_index(2, i => {
      reply = if i == 0 { admin().delete(path) } else { di.client.post(path, `{}`) }
      reply.status()
    }))

    expect statuses[0] == 204 and statuses[1] is 201 | 401
    expect test_db.rows("select id from person where token_hash is not null").is_empty()
  })
}

test "a token outlasts that of the coordinator who issued it, and two can't revoke each other" {
  with_server(() => {
    di = add_member("Di", "coordinator")
    ed = di.client.post("/people", `{"name":"Ed","role":"coordinator"}`).int_at("id")
    eds = with_token("Ed", di.client.post("/people/{ed}/token", "").text_at("token"))
    revoke(di.id)
    expect di.client.get("/people").status() == 401 and eds.get("/people").status() == 200

    dis = with_token("Di anew", admin().post("/people/{di.id}/token", "").text_at("token"))
    (ids, clients) = ([di.id, ed], [dis, eds])
    statuses = simulate(only: [], () => {
      tasks.map_index(2, i => clients[i].delete("/people/{ids[1 - i]}/token").status())
    })

    expect statuses.sorted() == [204, 401]
    for i, status in statuses {
      expect clients[i].get("/people").status() == if status == 204 { 200 } else { 401 }
    }

    expect test_db.rows("select id from person where token_hash is not null").size == 1
  })
}

test "a request that's very slow or very large is refused just when its token has ended" {
  with_server(() => {
    di = add_member("Di", "coordinator")
    (delay, is_revoked) = (each(0s, 10s), each(false, true))
    body = plan_of([]) + " ".repeat(each(0, 100_000))
    held = send_slowly(di.client, "POST", "/break-plan", body, () => {
      if is_revoked { revoke(di.id) }
      wait(delay)
    })

    expect held.status() == if is_revoked { 401 } else { 201 }
  })
}

test "no route changes anything with a token that has been revoked or replaced" {
  with_server(() => {
    (writes, is_replaced, delay) = (every_write(), each(false, true), each(0s, 10s))
    path = "/people/{add_member("Di", "coordinator").id}/token"
    for request in writes {
      di = with_token("Di", admin().post(path, "").text_at("token"))
      var when_told = all_records()
      held = send_slowly(di, request.method, request.path(), request.body, () => {
        ended = if is_replaced { admin().post(path, "") } else { admin().delete(path) }
        expect ended.status() == if is_replaced { 201 } else { 204 }
        when_told = all_records()
        wait(delay)
      })

      expect held.status() == 401 and all_records() == when_told
      expect held.body == di.get("/people").body

      // It was only the token that was wrong.
      renewed = with_token("Di", admin().post(path, "").text_at("token"))
      expect renewed.call(request.method, request.path(), request.body).status() is 200..=204
    }
  })
}
