// The routes for the people who work in the home.
import error
import json { Json }
import sql { Row }
import server/db { Page, Tx }
import server/http { Created, SignedIn }
import server/owned
import server/row
import server/row_ids { Id }
import server/verbs { Verbs }
import ./access { Coordinator, People, Role, User }
import ./names { Name }

pub fn add_routes(edit router: http.Router<User>) {
  router.read("GET /people", list_people)
  router.change("POST /people", add_person)
}

data NewPerson is Json { name: Name, role: Role }
pub data Person is Json, Row { id: Id<People>, name: Text, role: Role }

// Fails with 404 if there's no such person.
pub fn find(edit tx: Tx, id: Int) -> Person { error.found(tx.find<Person>(access.people(), id)) }

pub fn names(edit tx: Tx, ids: [Int]) -> Map<Int, Text> {
  found = tx.all<Person>("select id, name, role from {access.people()} where id = any({ids})")
  Map.of(found, person => (person.id.value, copy person.name))
}

fn list_people(_: SignedIn<User>, paging: owned.Wanted<200>) -> Page<Person> {
  db.page<Person>(access.people(), "id", paging.page())
}

fn add_person(coordinator: Coordinator, edit tx: Tx, new: NewPerson) -> Created<Person> {
  Created(row.required(tx.execute_one<Person>("""
    insert into {access.editable_people(coordinator)} (name, role) values ({new.name}, {new.role})
    returning id, name, role
    """)))
}
