// The refusals that a write can get without reaching its handler, beyond the library's own.
import error
import server/http
import ./access { User }
import ./tokens

pub data Order {}

pub Order is http.Order<User> {
  fn answer(self, edit arrived: http.Arrived<User>, steps: http.OrderSteps<User>) -> http.Response {
    arrived.require_path()
    route = arrived.require_route()
    if not route.writes { return arrived.run(steps, route) }
    user = arrived.caller() else return arrived.run(steps, route)  // That gives a stranger 401.

    if is_for_roster(arrived.pattern(route)) and has_in_query(arrived.request(), "only_if_safe") {
      refusal =
        error.bad_request("It belongs in the body of a break, a move or a departure's correction.")
      fail error.with_field(refusal, "only_if_safe")
    }

    tokens.run_write(edit arrived, steps, route, user)
  }
}

fn is_for_roster(pattern: Str) -> Bool {
  ["/shifts", "/departures", "/break-plan"].any(prefix => pattern.starts_with(prefix))
}

// This goes by the name alone, so it finds one whose value is missing or can't be read.
fn has_in_query(request: http.Request, name: Str) -> Bool {
  query = request.target().cut('?').1 else return false
  query.split('&').any(pair => pair.cut('=').0.percent_decode() == name)
}
