// What the scenes share. Each runs the real server beside an empty database, on a simulated network
// and clock.
import json
import keys { FakeKeys }
import sql { Sql }
import server/db { Schema }
import server/scenarios { Reply, TestClient, as_user }
import server/test_db
import ../database
import ../main

// ## The server

const admin_token: Str = "the admin's token for tests"

// The test database accepts any client, so its password is empty.
pub fn fake_keys() -> FakeKeys {
  FakeKeys.with_keys([("DATABASE_URL", "".bytes), ("ADMIN_TOKEN", admin_token.bytes)])
}

pub fn with_server(scene: fn()) { with_server_after(database.Migrations.steps, [], scene) }

// Starts the server on a database that has had these migrations, and then these inserts.
pub fn with_server_after(migrations: [db.Step], inserts: [Sql], scene: fn()) {
  // In March, midnight in New York is at 05:00 UTC.
  settings = ["TIME_ZONE=America/New_York"]
  test_db.run(main.main, migrations, settings: settings, inserts: inserts, scene)
}

pub fn with_token(name: Str, token: Str) -> TestClient {
  as_user(name).with_header("authorization", "Bearer {token}")
}

pub fn admin() -> TestClient { with_token("admin", admin_token) }

// A time such as "22:30" or "03:00" in UTC, on the night that begins on 1 March. That's still to
// come, since the clock starts at 09:00 on that day.
pub fn at(clock: Str) -> Text {
  if clock >= "12:00" { "2027-03-01T{clock}:00Z" } else { "2027-03-02T{clock}:00Z" }
}

pub fn times_body(start: Str?, end: Str?) -> json.Writer {
  var body = json.object()
  if start is some(clock) { body = body.put("starts_at", at(clock)) }
  if end is some(clock) { body = body.put("ends_at", at(clock)) }
  body
}

pub fn night() -> Text { "from={at("22:00")}&to={at("07:00")}" }

// ## Reading replies and records

// Returns each item of a list in the reply as its times and some fields, as in "03:00-03:30 1".
pub fn listed(reply: Reply, path: Str, fields: [Str] = []) -> List<Text> {
  List.filled_by(reply.int_at("{path}.size"), i => {
    (start, end) = (reply.text_at("{path}.{i}.starts_at"), reply.text_at("{path}.{i}.ends_at"))
    var line = "{start[11..16]}-{end[11..16]}"
    for field in fields { line.add(" {reply.text_at("{path}.{i}.{field}")}") }
    line
  })
}

pub fn departure_count() -> Int { test_db.rows("select id from departure").size }

// Returns every departure as it's stored, but for those with these ids.
pub fn departures_except(ids: [Int]) -> List<List<Text?>> {
  test_db.rows("select * from departure order by id").filter(row => ids.all(id => row[0] != "{id}"))
}

pub fn all_departures() -> List<List<Text?>> { departures_except([]) }

// Returns a query for each table's records. They leave out the breaks and moves of `except_own`.
pub fn record_queries(except_own: Worker? = none) -> List<Sql> {
  departures: Sql = match except_own {
    some(aide) => "select * from departure where (shift_id <> {aide.shift} or kind = 'absence')"
    none => "select * from departure"
  }

  [
    "select person::text from person",
    "select * from qualification",
    "select * from wing",
    "select * from staffing_rule",
    "select * from bed_count",
    "select * from shift",
    departures,
  ]
}

// Returns each table's rows.
pub fn all_records(except_own: Worker? = none) -> List<List<List<Text?>>> {
  record_queries(except_own).map(query => test_db.rows("{query} order by id"))
}

// ## People

pub data Member { id: Int, client: TestClient }

pub fn add_member(name: Str, role: Str = "aide") -> Member {
  body = json.object().put("name", name).put("role", role).finish()
  id = admin().post("/people", body).int_at("id")
  Member { id, client: with_token(name, admin().post("/people/{id}/token", "").text_at("token")) }
}

pub fn terms(grade: Str, valid_from: Str = "2026-01-01", valid_through: Str? = none) -> Text {
  var body = json.object().put("grade", grade).put("valid_from", valid_from)
  if valid_through is some(day) { body = body.put("valid_through", day) }
  body.finish()
}

// ## Wings

pub fn add_bare_wing(name: Str) -> Int {
  admin().post("/wings", json.object().put("name", name).finish()).int_at("id")
}

pub fn set_rule(wing: Int, starts_at: Str, ratio: Int, min_supervisors: Int = 0) -> Reply {
  body = json.object()
    .put("starts_at", starts_at)
    .put("residents_per_staff", ratio)
    .put("min_staff", 1)
    .put("min_supervisors", min_supervisors)
  admin().post("/wings/{wing}/rules", body.finish())
}

pub fn set_beds(wing: Int, starts_at: Str, occupied: Int) -> Reply {
  body = json.object().put("starts_at", starts_at).put("occupied", occupied)
  admin().post("/wings/{wing}/bed-counts", body.finish())
}

// A wing that needs one of its staff for every ten residents.
pub fn add_wing(name: Str, residents: Int, min_supervisors: Int = 0) -> Int {
  id = add_bare_wing(name)
  expect set_rule(id, at("12:00"), 10, min_supervisors).status() == 201
  expect set_beds(id, at("12:00"), residents).status() == 201
  id
}

pub fn report() -> Reply { admin().get("/shortages?{night()}") }

// ## Shifts

pub fn add_shift(person: Int, wing: Int, start: Str = "22:00", end: Str = "07:00") -> Reply {
  body = times_body(start, end).put("person_id", person).put("wing_id", wing)
  admin().post("/shifts", body.finish())
}

// A qualified person, and their shift from 22:00 to 07:00.
pub data Worker { id: Int, shift: Int, client: TestClient }

pub fn add_worker(name: Str, wing: Int, grade: Str = "aide") -> Worker {
  Member { id, client } = add_member(name)
  expect admin().post("/people/{id}/qualifications", terms(grade)).status() == 201
  Worker { id, shift: add_shift(id, wing).int_at("id"), client }
}

pub fn Worker.shift_end(self) -> Text { @client.get("/shifts/{@shift}").text_at("ends_at") }

pub fn try_ending_shift(worker: Worker, end: Str) -> Reply {
  admin().patch("/shifts/{worker.shift}", times_body(none, end).finish())
}

pub fn end_shift(worker: Worker, end: Str) { expect try_ending_shift(worker, end).status() == 200 }

// ## Departures

pub fn Worker.take_break(self, start: Str, end: Str) -> Reply {
  @client.post("/shifts/{@shift}/breaks", times_body(start, end).finish())
}

pub fn Worker.move_to(self, wing: Int, start: Str, end: Str) -> Reply {
  @client.post("/shifts/{@shift}/moves", times_body(start, end).put("wing_id", wing).finish())
}

// Asks for a break, or for a move if there's a wing.
pub fn Worker.ask(self, start: Str, end: Str, wing: Int? = none) -> Reply {
  body = times_body(start, end).put("only_if_safe", true)
  id = wing else return @client.post("/shifts/{@shift}/breaks", body.finish())
  @client.post("/shifts/{@shift}/moves", body.put("wing_id", id).finish())
}

// With no end, it lasts for the rest of the shift.
pub fn mark_absent(worker: Worker, start: Str, end: Str? = none) -> Reply {
  admin().post("/shifts/{worker.shift}/absences", times_body(start, end).finish())
}

// Corrects a departure, and sends just the fields that are given.
pub fn correct(
  client: TestClient,
  id: Int,
  start: Str? = none,
  end: Str? = none,
  only_if_safe: Bool? = none,
) -> Reply {
  var body = times_body(start, end)
  if only_if_safe is some(asks_first) { body = body.put("only_if_safe", asks_first) }
  client.patch("/departures/{id}", body.finish())
}

pub fn Worker.departures(self) -> Reply { @client.get("/shifts/{@shift}/departures") }

// ## Break plans

// `relief` is the helper's shift and a wing.
pub fn item(shift: Int, start: Str, end: Str, relief: (Int, Int)? = none) -> Text {
  body = times_body(start, end).put("shift_id", shift)
  (helper, wing) = relief else return body.finish()
  body.object("relief", json.object().put("shift_id", helper).put("wing_id", wing)).finish()
}

pub fn plan_of(items: [Text]) -> Text { `{"breaks":[` + items.join(",") + "]}" }

pub fn take_plan(items: [Text]) -> Reply { admin().post("/break-plan", plan_of(items)) }

pub fn is_refusal(reply: Reply, code: Str, shift: Int) -> Bool {
  reply.status() == 409
    and reply.text_at("code") == code
    and reply.text_at("error").contains("Shift {shift} ")
}

pub fn plan_path(from: Str = "00:00", to: Str = "05:00") -> Text {
  "/break-plan?from={at(from)}&to={at(to)}&minutes=30"
}

// Returns the breaks and then the unplaced shifts, as in "Cy 02:30 (Ann to Ash)" and "Sam
// no_cover".
pub fn lines_of(plan: Reply) -> List<Text> {
  breaks = List.filled_by(plan.int_at("breaks.size"), i => {
    path = "breaks.{i}"
    line = "{plan.text_at("{path}.name")} {plan.text_at("{path}.starts_at")[11..16]}"
    if plan.json_at("{path}.relief") == "null" { return line }
    wing = admin().get("/wings").text_at("items.{plan.int_at("{path}.relief.wing_id") - 1}.name")
    "{line} ({plan.text_at("{path}.relief.name")} to {wing})"
  })

  breaks + List.filled_by(plan.int_at("unplaced.size"), i => {
    "{plan.text_at("unplaced.{i}.name")} {plan.text_at("unplaced.{i}.reason")}"
  })
}

pub fn proposed(from: Str = "00:00", to: Str = "05:00") -> List<Text> {
  lines_of(admin().get(plan_path(from, to)))
}

pub fn items_of(plan: Reply) -> List<Text> {
  List.filled_by(plan.int_at("breaks.size"), i => plan.json_at("breaks.{i}"))
}
