// The tables. Every statement in the program is checked against them.
import server/db
import server/db_rules
import server/idempotency_sql

pub type Migrations {}

// At startup the server runs any of these that it hasn't run before. To change a table, add a step
// at the end, and never edit one that has run.
pub Migrations is db.Schema {
  steps = [
    // Another app has another id, so neither starts on the other's database. Only change it if you
    // copy this project to begin a new app.
    db.app_id("ec05f038050c5578"),
    idempotency_sql.create_table,
    db.step(
      "create_account",
      """
        create table account (
          id bigserial primary key,
          name text not null,
          role text not null,
          token_hash bytea unique);
        insert into account (name, role) values ('admin', 'admin')
        """,
    ),
    db.step(
      "create_leases",
      """
        create table lease (
          id bigserial primary key,
          reference text not null unique,
          terms text not null check (terms in ('same_serial', 'equal_or_better')),
          starts_on date not null,
          due_on date not null,
          check (starts_on <= due_on));
        create table line (
          id bigserial primary key,
          lease_id bigint not null references lease,
          description text not null,
          minimums jsonb not null,
          daily_rent numeric(8, 2) not null check (daily_rent >= 0),
          overdue_daily_rent numeric(8, 2) not null check (overdue_daily_rent >= 0),
          part_prices jsonb not null);
        create index line_by_lease on line (lease_id);
        create table machine (id bigserial primary key, serial text not null);
        create unique index machine_by_serial on machine (serial);
        create table unit (
          id bigserial primary key,
          line_id bigint not null references line,
          machine_id bigint not null unique references machine);
        create index unit_by_line on unit (line_id)
        """,
    ),
    db.step(
      "record_contents",
      """
        alter table machine
          add column contents jsonb,
          add column recorded_at timestamptz,
          add column is_ready boolean not null default false,
          add constraint ready_once_recorded check (contents is not null or not is_ready)
        """,
    ),
    db.step(
      "create_returns",
      """
        create table machine_return (
          id bigserial primary key,
          machine_id bigint not null references machine,
          unit_id bigint not null references unit,
          status text not null default 'booked'
            check (status in ('booked', 'arrived', 'accepted', 'rejected')),
          declared jsonb not null);
        create unique index machine_closes_one_unit on machine_return (machine_id)
          where status <> 'rejected';
        create unique index unit_takes_one_machine on machine_return (unit_id)
          where status <> 'rejected';
        create index return_by_machine on machine_return (machine_id);
        create index return_by_unit on machine_return (unit_id)
        """,
    ),
    // Unless the machine goes home, neither its own lease nor the unit's may demand serial numbers.
    db_rules.on_insert(
      "serial_numbers_are_honored",
      "machine_return",
      """
        not exists (
          select 1 from unit
          join line on line.id = unit.line_id
          join lease on lease.id = line.lease_id
          where unit.id = new.unit_id and unit.machine_id <> new.machine_id
            and lease.terms = 'same_serial')
        and not exists (
          select 1 from unit
          join line on line.id = unit.line_id
          join lease on lease.id = line.lease_id
          where unit.machine_id = new.machine_id and unit.id <> new.unit_id
            and lease.terms = 'same_serial')
        """,
    ),
    db.step(
      "record_arrivals",
      """
        alter table machine_return
          add column arrived_on date,
          add constraint dated_on_arrival check ((status = 'booked') = (arrived_on is null))
        """,
    ),
    db_rules.on_delete("arrivals_are_kept", "machine_return", "old.status = 'booked'"),
    db.step(
      "record_inspections",
      """
        alter table machine_return
          add column found jsonb,
          add column inspected_at timestamptz,
          add constraint judged_on_inspection
            check ((status in ('accepted', 'rejected')) = (found is not null));
        alter table machine add column is_returned boolean not null default false;
        drop index machine_by_serial;
        create unique index machine_by_serial on machine (serial) where not is_returned
        """,
    ),
    db_rules.on_update(
      "inspection_keeps_the_date",
      "machine_return",
      "new.found is not distinct from old.found or new.arrived_on = old.arrived_on",
    ),
    db_rules.on_update(
      "verdict_is_final",
      "machine_return",
      "old.found is null or new.status = old.status",
    ),
    // The rules on swaps are checked as a return is written, so what they read has to stay put.
    db_rules.on_update("leases_are_fixed", "lease", "false"),
    db_rules.on_update("lines_are_fixed", "line", "false"),
    db_rules.on_update("units_are_fixed", "unit", "false"),
    // Unless a substitute has been rejected, neither its booking nor its inspection may fall short
    // of a minimum, or leave one out. As JSON, false is less than true. This isn't from db_rules,
    // which would have all arrivals and inspections take turns, in case a line had changed.
    db.step(
      "substitutes_meet_minimums",
      """
        create function check_substitute() returns trigger
        language plpgsql set search_path from current as $$
        begin
          if exists (
            select 1 from unit
            join line on line.id = unit.line_id
            cross join jsonb_each(line.minimums) wanted
            cross join (values (new.declared), (coalesce(new.found, new.declared))) has (parts)
            where unit.id = new.unit_id and unit.machine_id <> new.machine_id
              and (case jsonb_typeof(wanted.value)
                when 'string' then parts -> wanted.key = wanted.value
                when jsonb_typeof(parts -> wanted.key) then parts -> wanted.key >= wanted.value
                end) is not true)
          then
            raise check_violation using message = 'a substitute has to meet its line''s minimums';
          end if;
          return null;
        end $$;
        create trigger substitutes_meet_minimums
          after insert or update of machine_id, unit_id, declared, found on machine_return
          for each row when (new.status <> 'rejected') execute function check_substitute()
        """,
    ),
    // This applies `access.correct_machine` to the inspections that are already stored.
    db.step(
      "records_follow_corrections",
      """
        update machine set contents = sent.found from machine_return sent
        where sent.machine_id = machine.id and sent.inspected_at = machine.recorded_at
          and sent.found <> machine.contents
        """,
    ).ignorable(),
    db.step(
      "index_every_serial",
      "create index concurrently if not exists machine_by_any_serial on machine (serial)",
    ),
    // A new date can't be before the unit's lease starts, or the machine's own. Like
    // `substitutes_meet_minimums`, this isn't from db_rules, so that arrivals needn't take turns.
    db.step(
      "arrivals_follow_both_starts",
      """
        create function check_arrival() returns trigger
        language plpgsql set search_path from current as $$
        begin
          if new.arrived_on is distinct from old.arrived_on and exists (
            select 1 from unit
            join line on line.id = unit.line_id
            join lease on lease.id = line.lease_id
            where (unit.id = new.unit_id or unit.machine_id = new.machine_id)
              and new.arrived_on < lease.starts_on)
          then
            raise check_violation using message = 'an arrival can''t be before either lease starts';
          end if;
          return null;
        end $$;
        create trigger arrivals_follow_both_starts
          after insert or update of arrived_on on machine_return
          for each row when (new.arrived_on is not null) execute function check_arrival()
        """,
    ),
    // The database sets `first_found` itself, so no statement can leave it out or change it.
    db.step(
      "keep_first_findings",
      """
        alter table machine_return add column first_found jsonb;
        create function keep_first_finding() returns trigger
        language plpgsql set search_path from current as $$
        begin
          new.first_found := coalesce(old.first_found, new.found);
          return new;
        end $$;
        create trigger keep_first_findings before insert or update on machine_return
          for each row execute function keep_first_finding();
        update machine_return set first_found = found where found is not null
        """,
    ),
    // A buy-out is an offer until it has an `ends_on`.
    db.step(
      "create_buyouts",
      """
        create table buyout (
          id bigserial primary key,
          machine_id bigint not null unique references machine,
          unit_id bigint not null unique references unit,
          price numeric(8, 2) not null check (price between 0 and 100000),
          ends_on date)
        """,
    ),
    // No machine or unit is on both a buy-out and a standing return. The new row is one of the two.
    // This isn't from db_rules, which would slow every arrival and inspection, so it's only safe
    // from races because every transaction is serializable.
    db.step(
      "buyouts_exclude_returns",
      """
        create function check_ended_once() returns trigger
        language plpgsql set search_path from current as $$
        begin
          if exists (select 1 from buyout where machine_id = new.machine_id or unit_id = new.unit_id)
            and exists (
              select 1 from machine_return
              where (machine_id = new.machine_id or unit_id = new.unit_id) and status <> 'rejected')
          then
            raise check_violation using message = 'a buy-out can''t share with a standing return';
          end if;
          return null;
        end $$;
        create trigger buyouts_exclude_returns after insert on buyout
          for each row execute function check_ended_once();
        create trigger returns_exclude_buyouts
          after insert or update of machine_id, unit_id on machine_return
          for each row execute function check_ended_once()
        """,
    ),
    db_rules.on_insert(
      "buyouts_honor_serial_numbers",
      "buyout",
      """
        not exists (
          select 1 from unit
          join line on line.id = unit.line_id
          join lease on lease.id = line.lease_id
          where unit.id = new.unit_id and unit.machine_id <> new.machine_id
            and lease.terms = 'same_serial')
        and not exists (
          select 1 from unit
          join line on line.id = unit.line_id
          join lease on lease.id = line.lease_id
          where unit.machine_id = new.machine_id and unit.id <> new.unit_id
            and lease.terms = 'same_serial')
        """,
    ),
    db_rules.on_update(
      "offers_are_fixed",
      "buyout",
      "new.machine_id = old.machine_id and new.unit_id = old.unit_id and new.price = old.price",
    ),
    db_rules.on_delete("agreements_are_kept", "buyout", "old.ends_on is null"),
    db_rules.on_update(
      "agreements_keep_a_date",
      "buyout",
      "old.ends_on is null or new.ends_on is not null",
    ),
    // This is `arrivals_follow_both_starts` for buy-outs.
    db.step(
      "agreements_follow_both_starts",
      """
        create function check_agreement() returns trigger
        language plpgsql set search_path from current as $$
        begin
          if exists (
            select 1 from unit
            join line on line.id = unit.line_id
            join lease on lease.id = line.lease_id
            where (unit.id = new.unit_id or unit.machine_id = new.machine_id)
              and new.ends_on < lease.starts_on)
          then
            raise check_violation using message = 'a buy-out can''t end before either lease starts';
          end if;
          return null;
        end $$;
        create trigger agreements_follow_both_starts after insert or update of ends_on on buyout
          for each row when (new.ends_on is not null) execute function check_agreement()
        """,
    ),
  ]
}
