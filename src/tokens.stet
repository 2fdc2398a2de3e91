// Replacing and revoking a token. Once either has been answered, nothing more is changed with the
// old token, through any copy of the server. Each write holds its token until it's over, and ending
// a token waits for those writes. Any other write finds that its token is gone, and gets 401.
import error
import sql
import server/auth
import server/db { Tx }
import server/http
import server/verbs { Verbs }
import ./access { Coordinator, User }

pub fn add_routes(edit router: http.Router<User>) {
  // A token is never stored, so a retry can't be sent the same one. It gets a new one.
  router.change("POST /people/:id/token", replace_token, key: :ignored)
  router.change("DELETE /people/:id/token", revoke_token)
}

// ## Ending a token

fn replace_token(coordinator: Coordinator, edit tx: Tx, id: Int) -> http.Response {
  token = auth.new_token()
  wait_for_writes(edit tx, id)
  tx.must_change(
    "update {access.editable_people(coordinator)} set token_hash = {token.hash} where id = {id}"
  )
  http.json_with_token(201, "token", token)
}

// Someone who leaves loses their token, but stays in the record of past nights.
fn revoke_token(coordinator: Coordinator, edit tx: Tx, id: Int) {
  wait_for_writes(edit tx, id)
  tx.must_change(
    "update {access.editable_people(coordinator)} set token_hash = null where id = {id}"
  )
}

// Waits for the writes that hold this person's token, and makes their later ones wait for this
// transaction. Fails with 409 for the admin, whose token is a setting and is never held.
fn wait_for_writes(edit tx: Tx, person_id: Int) {
  if person_id == access.admin_id {
    fail error.conflict("Change the ADMIN_TOKEN setting instead.", code: "admin_token")
  }

  _ = tx.one<Int>("select 1 from pg_advisory_xact_lock({queue_of(person_id)})")
}

type LockKey {}

// A shared lock on a row can overtake an update that's waiting, so a stream of someone's writes
// could hold off their revocation forever. This advisory lock makes them queue behind it.
fn queue_of(person_id: Int) -> sql.Fragment<LockKey> {
  "hashtextextended(current_schema() || ' token', {person_id})"
}

// ## Writing with a token

// Fails with 401 if the user's token has ended, and otherwise keeps it from ending until the
// transaction does. Checking isn't enough, since a serializable transaction may commit after a
// change to what it read. Admitting an `access.Writer` or an `access.Coordinator` calls this.
pub fn hold(edit tx: Tx, user: User) {
  hash = user.token_hash else return

  // Ahead of a large body, `admit` also runs in a snapshot, where no row can be locked.
  is_snapshot = tx.one<Text>("select current_setting('transaction_read_only')") == "on"
  if is_snapshot { return check_not_ended(edit tx, user) }

  _ = tx.one<Int>("select 1 from pg_advisory_xact_lock_shared({queue_of(user.id)})")
  owner = access.row_to_lock(user).where("token_hash = {hash}")
  if tx.one<Int>("select id from {owner} for share") is none { fail ended() }
}

// Runs a route that writes. If the token ends while the request waits for some seconds, the library
// drops it with 503 before it gets as far as `hold`, so this gives it the same 401.
pub fn run_write(
  edit arrived: http.Arrived<User>,
  steps: http.OrderSteps<User>,
  route: http.Match,
  user: User,
) -> http.Response {
  arrived.run(steps, route) catch e {
    if e.cause is :not_started { db.snapshot(tx => check_not_ended(edit tx, user)) }
    fail e
  }
}

// Fails with 401 if the token has been revoked or replaced since the user signed in.
fn check_not_ended(edit tx: Tx, user: User) {
  hash = user.token_hash else return
  if tx.one<Int>("select id from {access.people()} where token_hash = {hash}") is none {
    fail ended()
  }
}

// The library has these words for a token that it doesn't know.
fn ended() -> error.Error { error.new(401, "sign in to do this") }
