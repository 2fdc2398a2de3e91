// The routes for the people who work in the home.
import json { Json }
import sql { Row }
import server/db { Tx }
import server/http { Created, Staff }
import server/row
import server/row_ids { Id }
import server/verbs { Verbs }
import ./access { People, Role }

pub fn add_routes(edit router: http.Router<Text>) { router.change("POST /people", add_person) }

type Name = Text where not it.is_blank() and it.char_count() <= 100, "must have 1 to 100 characters"

data NewPerson is Json { name: Name, role: Role }
data Person is Json, Row { id: Id<People>, name: Text, role: Role }

fn add_person(coordinator: Staff<Text>, edit tx: Tx, new: NewPerson) -> Created<Person> {
  Created(row.required(tx.execute_one<Person>("""
    insert into {access.editable_people(coordinator)} (name, role) values ({new.name}, {new.role})
    returning id, name, role
    """)))
}
