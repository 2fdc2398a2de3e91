// The refusals that a write can get without reaching its handler, beyond the library's own.
import server/db
import server/http
import ./access { User }

pub data Order {}

pub Order is http.Order<User> {
  fn answer(self, edit arrived: http.Arrived<User>, steps: http.OrderSteps<User>) -> http.Response {
    arrived.require_path()
    route = arrived.require_route()
    if not route.writes { return arrived.run(steps, route) }
    user = arrived.caller() else return arrived.run(steps, route)  // That gives a stranger 401.

    arrived.run(steps, route) catch e {
      // If a token ends while its request waits for some seconds, the library drops that with 503.
      if e.cause is :not_started { db.snapshot(tx => user.check_token(edit tx)) }
      fail e
    }
  }
}
