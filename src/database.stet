// The tables, and the rules that the database keeps about them.
import server/db
import server/idempotency_sql

pub type Migrations {}

// At startup the server runs any of these that it hasn't run before. To change a table, add a step
// at the end, and never edit one that has run.
pub Migrations is db.Schema {
  steps = [
    // Another app has another id, so neither starts on the other's database.
    db.app_id("85bd7829bb275a01"),
    idempotency_sql.create_table,
    db.step(
      "create_person",
      """
        create table person (
          id bigserial primary key,
          name text not null,
          role text not null check (role in ('aide', 'coordinator')),
          token_hash bytea unique);
        insert into person (name, role) values ('admin', 'coordinator')
        """,
    ),
  ]
}
