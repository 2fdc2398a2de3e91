// The tables, and the rules that the database keeps about them.
import server/db
import server/db_rules
import server/idempotency_sql

pub type Migrations {}

// At startup the server runs any of these that it hasn't run before. To change a table, add a step
// at the end, and never edit one that has run.
pub Migrations is db.Schema {
  steps = [
    // Another app has another id, so neither starts on the other's database.
    db.app_id("85bd7829bb275a01"),
    idempotency_sql.create_table,
    db.step(
      "create_person",
      """
        create table person (
          id bigserial primary key,
          name text not null,
          role text not null check (role in ('aide', 'coordinator')),
          token_hash bytea unique);
        insert into person (name, role) values ('admin', 'coordinator')
        """,
    ),
    db.step(
      "create_wing",
      """
        create domain whole_minute as timestamptz check (extract(epoch from value) % 60 = 0);
        create table wing (id bigserial primary key, name text not null unique);
        create table staffing_rule (
          id bigserial primary key,
          wing_id bigint not null references wing,
          starts_at whole_minute not null,
          residents_per_staff integer not null check (residents_per_staff >= 1),
          min_staff integer not null check (min_staff >= 0),
          min_supervisors integer not null check (min_supervisors >= 0),
          unique (wing_id, starts_at));
        create table bed_count (
          id bigserial primary key,
          wing_id bigint not null references wing,
          starts_at whole_minute not null,
          occupied integer not null check (occupied >= 0),
          unique (wing_id, starts_at))
        """,
    ),
    db.step(
      "create_qualification",
      """
        create table qualification (
          id bigserial primary key,
          person_id bigint not null references person,
          grade text not null check (grade in ('trainee', 'aide', 'supervisor')),
          valid_from date not null,
          valid_through date check (valid_through >= valid_from));
        create index qualification_by_person on qualification (person_id, id)
        """,
    ),
    // The range of one id stands in for `person_id with =`, which would need an extension.
    db.step(
      "create_shift",
      """
        create table shift (
          id bigserial primary key,
          person_id bigint not null references person,
          wing_id bigint not null references wing,
          starts_at whole_minute not null,
          ends_at whole_minute not null check (ends_at > starts_at),
          constraint one_shift_at_a_time exclude using gist (
            int8range(person_id, person_id, '[]') with &&,
            tstzrange(starts_at, ends_at) with &&));
        create index shift_by_end on shift (ends_at);
        create index shift_by_start on shift (starts_at, id);
        create index shift_by_person on shift (person_id, starts_at, id)
        """,
    ),
    db.step(
      "create_departure",
      """
        create table departure (
          id bigserial primary key,
          shift_id bigint not null references shift on delete cascade,
          kind text not null check (kind in ('break', 'move', 'absence')),
          wing_id bigint references wing check ((wing_id is not null) = (kind = 'move')),
          starts_at whole_minute not null,
          ends_at whole_minute not null check (ends_at > starts_at));
        create index departure_by_shift on departure (shift_id, id)
        """,
    ),
    // These two rules' messages are also in src/departures.stet, and the limit is `max_departures`.
    db_rules.always(
      "departures_are_inside_shift",
      "shift",
      """
        not exists (
          select 1 from departure
          where departure.shift_id = shift.id
            and (departure.starts_at < shift.starts_at or departure.ends_at > shift.ends_at))
        """,
      message: "A shift's breaks, moves and absences have to be inside it.",
    ),
    db_rules.always(
      "departures_are_limited",
      "shift",
      "(select count(*) from departure where departure.shift_id = shift.id) <= 100",
      message: "A shift can have at most 100 breaks, moves and absences.",
    ),
    db.step(
      "add_departure_relief",
      """
        alter table departure add column relief_id bigint
          references departure on delete set null
          constraint only_a_break_has_relief check (relief_id is null or kind = 'break')
        """,
    ),
    // Without this, deleting any departure would search them all for a break that it relieves.
    db.step(
      "index_departure_by_relief",
      """
        create unique index concurrently if not exists departure_by_relief
          on departure (relief_id) where relief_id is not null
        """,
    ),
  ]
}
