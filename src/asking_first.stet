// `only_if_safe` belongs in a request's body. The library ignores a query's unknown fields, so
// someone who put it in the URL would think that they had asked first, and wouldn't have.
import error
import server/http

fn is_for_roster(pattern: Str) -> Bool {
  ["/shifts", "/departures", "/break-plan"].any(prefix => pattern.starts_with(prefix))
}

// Fails with 400 if this write is to shifts, departures or plans, and has `only_if_safe` in its
// URL.
pub fn check_url(pattern: Str, request: http.Request) {
  if is_for_roster(pattern) and has_in_query(request, "only_if_safe") {
    refusal =
      error.bad_request("It belongs in the body of a break, a move or a departure's correction.")
    fail error.with_field(refusal, "only_if_safe")
  }
}

// This goes by the name alone, so it finds one whose value is missing or can't be read.
fn has_in_query(request: http.Request, name: Str) -> Bool {
  query = request.target().cut('?').1 else return false
  query.split('&').any(pair => pair.cut('=').0.percent_decode() == name)
}

// The route only reads, or `check_url` applies to its path. Each module of the roster's routes
// claims this of those that it adds, so a write under a new path can't be left out.
pub spec fn is_checked_if_it_writes(route: http.RoutePlan) -> Bool {
  not route.writes or (route.text.cut(' ').1 is some(pattern) and is_for_roster(pattern))
}
