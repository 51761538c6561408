// The tables. Every statement in the program is checked against them.
import server/db
import server/idempotency_sql

pub type Migrations {}

// At startup the server runs any of these that it hasn't run before. To change a table, add a step
// at the end, and never edit one that has run.
pub Migrations is db.Schema {
  steps = [
    // Another app has another id, so neither starts on the other's database. Only change it if you
    // copy this project to begin a new app.
    db.app_id("ec05f038050c5578"),
    idempotency_sql.create_table,
    db.step(
      "create_account",
      """
        create table account (
          id bigserial primary key,
          name text not null,
          role text not null,
          token_hash bytea unique);
        insert into account (name, role) values ('admin', 'admin')
        """,
    ),
    db.step(
      "create_leases",
      """
        create table lease (
          id bigserial primary key,
          reference text not null unique,
          terms text not null check (terms in ('same_serial', 'equal_or_better')),
          starts_on date not null,
          due_on date not null,
          check (starts_on <= due_on));
        create table line (
          id bigserial primary key,
          lease_id bigint not null references lease,
          description text not null,
          minimums jsonb not null,
          daily_rent numeric(8, 2) not null check (daily_rent >= 0),
          overdue_daily_rent numeric(8, 2) not null check (overdue_daily_rent >= 0),
          part_prices jsonb not null);
        create index line_by_lease on line (lease_id);
        create table machine (id bigserial primary key, serial text not null);
        create unique index machine_by_serial on machine (serial);
        create table unit (
          id bigserial primary key,
          line_id bigint not null references line,
          machine_id bigint not null unique references machine);
        create index unit_by_line on unit (line_id)
        """,
    ),
    db.step(
      "record_contents",
      """
        alter table machine
          add column contents jsonb,
          add column recorded_at timestamptz,
          add column is_ready boolean not null default false,
          add constraint ready_once_recorded check (contents is not null or not is_ready)
        """,
    ),
  ]
}
