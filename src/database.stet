// The tables. `stet test` checks every statement in the program against them.
import server/db
import server/idempotency_sql

pub type Migrations {}

// At startup the server runs any of these that it hasn't run before. To change a table, add a step
// at the end, and never edit one that has run. For a rule that spans rows, such as a total, add a
// step from server/db_rules (`stet doc SQL-RULES.checked`).
pub Migrations is db.Schema {
  steps = [
    // Another app has another id, so neither starts on the other's database. Only change it if you
    // copy this project to begin a new app.
    db.app_id("0f9d21f15933f659"),
    idempotency_sql.create_table,
    db.step(
      "create_account",
      """
        create table account (
          id bigserial primary key,
          name text not null,
          role text not null,
          token_hash bytea unique);
        insert into account (name, role) values ('admin', 'admin')
        """,
    ),
    db.step(
      "create_object",
      """
        create table object (
          id bigserial primary key,
          accession_number text not null,
          title text not null);
        create unique index object_by_number on object (lower(accession_number))
        """,
    ),
    db.step("create_material", "create table material (name text primary key)"),
    db.step(
      "create_assessment",
      """
        create table assessment (
          object_id bigint primary key references object,
          humidity_min int not null,
          humidity_max int not null,
          yearly_lux_hours numeric(12, 2) not null check (yearly_lux_hours >= 0),
          made_of text[] not null,
          keep_away_from text[] not null,
          assessed_by bigint not null references account,
          assessed_at timestamptz not null default now(),
          check (0 <= humidity_min and humidity_min <= humidity_max and humidity_max <= 100))
        """,
    ),
    db.step(
      "create_display_case",
      """
        create table display_case (
          id bigserial primary key,
          name text not null unique,
          humidity_min int not null,
          humidity_max int not null,
          narrowest_humidity_span int not null,
          lux_min int not null,
          lux_max int not null,
          made_of text[] not null,
          is_in_service boolean not null)
        """,
    ),
    db.step(
      "create_exposure",
      """
        create table exposure (
          id bigserial primary key,
          object_id bigint not null references object,
          year int not null,
          lux_hours numeric(12, 2) not null check (lux_hours >= 0),
          note text not null default '',
          recorded_by bigint not null references account);
        create index exposure_by_object on exposure (object_id, year)
        """,
    ),
  ]
}
