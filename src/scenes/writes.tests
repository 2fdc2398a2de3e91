// A request for each route that writes, for the scenes that try them all.
import json
import server/scenarios { served_routes }
import ./helpers { add_wing, add_worker, at, item, plan_of, terms, times_body }

// A request that works if a coordinator sends it. `id` goes in the route's path.
pub data Write { method: Text, route: Text, id: Int, body: Text }

pub fn Write.new(method: Str, route: Str, id: Int = 0, body: Str = `{}`) -> Write {
  Write { method, route, id, body }
}

pub fn Write.path(self) -> Text { @route.replace(":id", "{@id}") }

// Sets up a wing, and returns a request for each route that writes, in an order in which they work.
pub fn every_write() -> List<Write> {
  wing = add_wing("East", 0)
  ann = add_worker("Ann", wing)
  rest = ann.take_break("23:00", "23:10").int_at("id")
  from = json.object().put("starts_at", at("03:00"))
  rule = (copy from).put("residents_per_staff", 5).put("min_staff", 1).put("min_supervisors", 0)
  next_shift = times_body("07:00", "09:00").put("person_id", ann.id).put("wing_id", wing)
  move = times_body("01:00", "01:10").put("wing_id", wing)
  writes: List<Write> = [
    Write("POST", "/people", body: `{"name":"Bo","role":"coordinator"}`),
    Write("POST", "/people/:id/token", ann.id),
    Write("DELETE", "/people/:id/token", ann.id),
    Write("POST", "/people/:id/qualifications", ann.id, terms("supervisor")),
    Write("PUT", "/qualifications/:id", 1, terms("trainee")),
    Write("DELETE", "/qualifications/:id", 1),
    Write("POST", "/shifts", body: next_shift.finish()),
    Write("PATCH", "/shifts/:id", ann.shift, times_body("22:00", "06:00").finish()),
    Write("POST", "/shifts/:id/breaks", ann.shift, times_body("00:00", "00:10").finish()),
    Write("POST", "/shifts/:id/moves", ann.shift, move.finish()),
    Write("POST", "/shifts/:id/absences", ann.shift, times_body("05:00", "05:10").finish()),
    Write("POST", "/break-plan", body: plan_of([item(ann.shift, "02:00", "02:30")])),
    Write("PATCH", "/departures/:id", rest, times_body("23:00", "23:20").finish()),
    Write("DELETE", "/departures/:id", rest),
    Write("DELETE", "/shifts/:id", ann.shift),
    Write("POST", "/wings", body: `{"name":"West"}`),
    Write("POST", "/wings/:id/rules", wing, rule.finish()),
    Write("DELETE", "/rules/:id", 1),
    Write("POST", "/wings/:id/bed-counts", wing, from.put("occupied", 5).finish()),
    Write("DELETE", "/bed-counts/:id", 1),
  ]

  // A route that's added later has to be listed too.
  expect writes.map(one => (copy one.method, copy one.route)).sorted()
    == served_routes().filter(((method, _)) => method != "GET").sorted()
  writes
}
