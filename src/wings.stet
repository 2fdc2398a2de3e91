// The routes for wings, their staffing rules and their occupied beds.
import error
import json { Json }
import sql { Row }
import server/db { Page, Tx }
import server/http { Created, SignedIn }
import server/owned
import server/row
import server/row_ids { Id }
import server/verbs { Verbs }
import ./access { BedCounts, Coordinator, Rules, User, Wings }
import ./core/needs { Count, Ratio }
import ./names { Name }
import ./times { Time }

pub fn add_routes(edit router: http.Router<User>) {
  router.read("GET /wings", list_wings)
  router.change("POST /wings", add_wing)
  router.query("GET /wings/:id/rules", list_rules)
  router.change("POST /wings/:id/rules", set_rule)
  router.change("DELETE /rules/:id", delete_rule)
  router.query("GET /wings/:id/bed-counts", list_bed_counts)
  router.change("POST /wings/:id/bed-counts", set_bed_count)
  router.change("DELETE /bed-counts/:id", delete_bed_count)
}

type Paging = owned.Wanted<200>

data NewWing is Json { name: Name }
pub data Wing is Json, Row { id: Id<Wings>, name: Text }

// Fails with 404 if there's no such wing.
pub fn find(edit tx: Tx, id: Int) -> Wing { error.found(tx.find<Wing>(access.wings(), id)) }

fn list_wings(_: SignedIn<User>, paging: Paging) -> Page<Wing> {
  db.page<Wing>(access.wings(), "id", paging.page())
}

fn add_wing(coordinator: Coordinator, edit tx: Tx, new: NewWing) -> Created<Wing> {
  added = tx.execute_one<Wing>("""
    insert into {access.editable_wings(coordinator)} (name) values ({new.name})
    on conflict (name) do nothing returning *
    """)
  Created(added else fail error.conflict("A wing already has that name.", code: "name_taken"))
}

// ## Rules

data NewRule is Json {
  starts_at: Time,
  residents_per_staff: Ratio,
  min_staff: Count,
  min_supervisors: Count,
}

data Rule is Json, Row {
  id: Id<Rules>,
  wing_id: Int,
  starts_at: Time,
  residents_per_staff: Int,
  min_staff: Int,
  min_supervisors: Int,
}

fn list_rules(_: SignedIn<User>, edit tx: Tx, id: Int, paging: Paging) -> Page<Rule> {
  wing = find(edit tx, id)
  tx.page<Rule>(access.rules().where("wing_id = {wing.id}"), "starts_at desc", paging.page())
}

// A second rule for the same minute corrects the first.
fn set_rule(coordinator: Coordinator, edit tx: Tx, id: Int, new: NewRule) -> Created<Rule> {
  wing = find(edit tx, id)
  Created(row.required(tx.execute_one<Rule>("""
    insert into {access.editable_rules(coordinator)}
      (wing_id, starts_at, residents_per_staff, min_staff, min_supervisors)
    values
      ({wing.id}, {new.starts_at}, {new.residents_per_staff}, {new.min_staff}, {new.min_supervisors})
    on conflict (wing_id, starts_at) do update set
      residents_per_staff = excluded.residents_per_staff,
      min_staff = excluded.min_staff,
      min_supervisors = excluded.min_supervisors
    returning *
    """)))
}

fn delete_rule(coordinator: Coordinator, edit tx: Tx, id: Int) {
  tx.must_change("delete from {access.editable_rules(coordinator)} where id = {id}")
}

// ## Occupied beds

data NewBedCount is Json { starts_at: Time, occupied: Count }
data BedCount is Json, Row { id: Id<BedCounts>, wing_id: Int, starts_at: Time, occupied: Int }

fn list_bed_counts(_: SignedIn<User>, edit tx: Tx, id: Int, paging: Paging) -> Page<BedCount> {
  wing = find(edit tx, id)
  counts = access.bed_counts().where("wing_id = {wing.id}")
  tx.page<BedCount>(counts, "starts_at desc", paging.page())
}

// A second count for the same minute corrects the first.
fn set_bed_count(
  coordinator: Coordinator,
  edit tx: Tx,
  id: Int,
  new: NewBedCount,
) -> Created<BedCount> {
  wing = find(edit tx, id)
  Created(row.required(tx.execute_one<BedCount>("""
    insert into {access.editable_bed_counts(coordinator)} (wing_id, starts_at, occupied)
    values ({wing.id}, {new.starts_at}, {new.occupied})
    on conflict (wing_id, starts_at) do update set occupied = excluded.occupied
    returning *
    """)))
}

fn delete_bed_count(coordinator: Coordinator, edit tx: Tx, id: Int) {
  tx.must_change("delete from {access.editable_bed_counts(coordinator)} where id = {id}")
}
