// The routes for dated qualifications.
import error
import json { Json }
import sql { Row }
import time { Date }
import server/db { Page, Tx }
import server/http { Created, SignedIn }
import server/owned
import server/row
import server/row_ids { Id }
import server/verbs { Verbs }
import ./access { Coordinator, Qualifications, User }
import ./core/shifts { Grade }
import ./people

pub fn add_routes(edit router: http.Router<User>) {
  router.query("GET /people/:id/qualifications", list_qualifications)
  router.change("POST /people/:id/qualifications", add_qualification)
  router.change("PUT /qualifications/:id", replace_qualification)
  router.change("DELETE /qualifications/:id", delete_qualification)
}

type Day = Date where it.year >= 1970, "must be in 1970 or later"

// Both days are included. With no last day, it never lapses.
data Terms is Json { grade: Grade, valid_from: Day, valid_through: Day? = none }

fn Terms.check(self) {
  if @valid_through is some(last) and last.is_before(@valid_from) {
    fail error.with_field(error.bad_request("It can't lapse before it begins."), "valid_through")
  }
}

pub data Qualification is Json, Row {
  id: Id<Qualifications>,
  person_id: Int,
  grade: Grade,
  valid_from: Date,
  valid_through: Date?,
}

fn list_qualifications(
  _: SignedIn<User>,
  edit tx: Tx,
  id: Int,
  paging: owned.Wanted<200>,
) -> Page<Qualification> {
  person = people.find(edit tx, id)
  held = access.qualifications().where("person_id = {person.id}")
  tx.page<Qualification>(held, "id", paging.page())
}

fn add_qualification(
  coordinator: Coordinator,
  edit tx: Tx,
  id: Int,
  terms: Terms,
) -> Created<Qualification> {
  terms.check()
  person = people.find(edit tx, id)
  Created(row.required(tx.execute_one<Qualification>("""
    insert into {access.editable_qualifications(coordinator)}
      (person_id, grade, valid_from, valid_through)
    values ({person.id}, {terms.grade}, {terms.valid_from}, {terms.valid_through})
    returning *
    """)))
}

// This is how to end one early. Deleting it would also change the reports of past nights.
fn replace_qualification(
  coordinator: Coordinator,
  edit tx: Tx,
  id: Int,
  terms: Terms,
) -> Qualification {
  terms.check()
  error.found(tx.execute_one<Qualification>("""
    update {access.editable_qualifications(coordinator)}
    set grade = {terms.grade}, valid_from = {terms.valid_from}, valid_through = {terms.valid_through}
    where id = {id} returning *
    """))
}

fn delete_qualification(coordinator: Coordinator, edit tx: Tx, id: Int) {
  tx.must_change("delete from {access.editable_qualifications(coordinator)} where id = {id}")
}
