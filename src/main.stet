// Night Cover, a service that checks a nursing home's wings minute by minute. Any number of copies
// can share the database. NOTES.md lists the rules that must always hold.

import cores
import keys
import settings
import system
import tzdata
import server/config
import server/db { Db }
import server/http
import ./access { Role, User }
import ./break_plans
import ./database
import ./departure_changes
import ./departures
import ./people
import ./qualifications
import ./refusals
import ./reports
import ./schedule
import ./suggestions
import ./tokens
import ./wings

fn add_routes(edit router: http.Router<User>) {
  people.add_routes(edit router)
  tokens.add_routes(edit router)
  wings.add_routes(edit router)
  qualifications.add_routes(edit router)
  schedule.add_routes(edit router)
  departures.add_routes(edit router)
  departure_changes.add_routes(edit router)
  reports.add_routes(edit router)
  suggestions.add_routes(edit router)
  break_plans.add_routes(edit router)
  router.health("/healthz", () => true)
}

// HOSTS lists the names that the server answers to, and DATABASE_URL names the database.
fn main() {
  system.private_file_modes()  // so that this machine's other users can't read what it saves
  host = settings.host("HOST") else "127.0.0.1"
  port = settings.port("PORT") else 8080
  admin_token = Keys.get("ADMIN_TOKEN") else fail config.invalid("ADMIN_TOKEN", "it isn't set")
  if not keys.has_min_size(admin_token, 16) {
    fail config.invalid("ADMIN_TOKEN", "it's under 16 bytes, so it could be guessed")
  }

  // There's no default, since a wrong zone would let a qualification lapse at the wrong hour.
  home_zone = settings.parsed("TIME_ZONE", tzdata.load, "a zone's name, such as Europe/London")
    else fail config.invalid("TIME_ZONE", "it isn't set")

  http_config = http.Config { max_body: 65_536, staff_role: Int(Role.coordinator) }

  // Check the settings first, since a migration can't be undone.
  http_config.validate(host)

  // Transactions behave as if they ran one at a time, across all copies of the server. So what a
  // handler has checked is still true when it commits.
  var opened = db.open_from_settings(db.all_serializable())
  opened.migrate<database.Migrations>()

  // Up to four cores serve requests. They share what's created above, and the database's
  // connections. Each has its own copy of anything that's created inside this call.
  cores.each(config.core_count(port), _ => {
    with Db = opened, settings.Given = settings.give(home_zone) {
      http.serve(
        host,
        port,
        http_config,
        request => access.sign_in(request, admin_token),
        http.json_errors,
        add_routes,
        order: refusals.Order {},
      )
    }
  })
}
