// The refusals that a write can get without reaching its handler, beyond the library's own.
import server/http
import ./access { User }
import ./asking_first
import ./tokens

pub data Order {}

pub Order is http.Order<User> {
  fn answer(self, edit arrived: http.Arrived<User>, steps: http.OrderSteps<User>) -> http.Response {
    arrived.require_path()
    route = arrived.require_route()
    if not route.writes { return arrived.run(steps, route) }
    user = arrived.caller() else return arrived.run(steps, route)  // That gives a stranger 401.

    asking_first.check_url(arrived.pattern(route), arrived.request())
    tokens.run_write(edit arrived, steps, route, user)
  }
}
