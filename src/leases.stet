// Finance enters each lease, with its lines and the serial numbers that were delivered on them.
import error
import format
import json { AsText, Json }
import sql { Row }
import time { Date }
import server/db { Page, Tx }
import server/http { Created }
import server/owned
import server/row
import server/row_ids { Id }
import server/verbs { Verbs }
import ./access { Finance, Leases }
import ./rules/equipment { Equipment, PartPrices }
import ./rules/money { Price }
import ./rules/swaps { MachineId, Terms, UnitId }
import ./serials { Serial }

pub fn add_routes(edit router: http.Router<Text>) {
  router.with(http.Options { max_body: 8 << 20 }, group => group.change("POST /leases", add_lease))
  router.read("GET /leases", list_leases)
  router.query("GET /leases/:id", show_lease)
  router.change("DELETE /leases/:id", delete_lease)
}

// A proposal's time grows with the cube of this, and has to fit in its route's time limit.
pub const max_machines = 3_000

type ShortText = Text where 1 <= it.char_count() <= 200

data NewLease is Json {
  reference: ShortText,
  terms: Terms,
  starts_on: Date,
  due_on: Date,
  lines: List<NewLine>,
}

data NewLine {
  description: ShortText,
  minimums: Equipment,
  daily_rent: Price,
  overdue_daily_rent: Price? = none,  // If it's left out, the daily rent carries on.
  part_prices: PartPrices = PartPrices {},
  serials: List<Serial>,
}

data Lease is Json, Row {
  id: Id<Leases>,
  reference: Text,
  terms: Terms,
  starts_on: Date,
  due_on: Date,
}

data Line is Row {
  id: Int,
  description: Text,
  minimums: AsText<Equipment>,
  daily_rent: Price,
  overdue_daily_rent: Price,
  part_prices: AsText<PartPrices>,
}

data Unit is Row { id: UnitId, line_id: Int, serial: Serial }
data LeaseDetails is Json { lease: format.Flat<Lease>, lines: List<Line>, units: List<Unit> }

data NewUnit is Row { line_id: Int, machine_id: MachineId }

fn add_lease(finance: Finance, edit tx: Tx, new: NewLease) -> Created<Lease> {
  error.check(new.starts_on <= new.due_on, "a lease can't be due before it starts")
  error.check(not new.lines.is_empty(), "a lease needs a line")
  error.check(new.lines.all(line => not line.serials.is_empty()), "a line needs a serial number")

  held = row.required(tx.one<Int>("select count(*) from {access.machines()} where not is_returned"))
  if held + new.lines.sum(line => line.serials.size) > max_machines {
    fail error.conflict("the studio can hold {max_machines} machines", code: "too_many_machines")
  }

  lease = tx.execute_one<Lease>("""
    insert into {access.leases_for(finance)} (reference, terms, starts_on, due_on)
    values ({new.reference}, {new.terms}, {new.starts_on}, {new.due_on})
    on conflict (reference) do nothing returning *
    """)
    else fail error.conflict("a lease has that reference already", code: "reference_taken")

  // The lines are saved together, since a round trip for each is too slow on a distant database.
  machine_ids = add_machines(finance, edit tx, new.lines)
  line_ids = add_lines(finance, edit tx, lease.id, new.lines)
  var units = List<NewUnit>()
  for at, line_id in line_ids {
    for machine_id in machine_ids[at] { units.push(NewUnit { line_id, machine_id }) }
  }

  _ = tx.insert_all(access.units_for(finance), units)
  Created(lease)
}

data AddedMachine is Row { id: MachineId, serial: Serial }

// Returns the ids of each line's machines, or refuses the first line that can't be saved.
fn add_machines(finance: Finance, edit tx: Tx, lines: [NewLine]) -> List<List<MachineId>> {
  serials = lines.flat_map(line => line.serials)
  added = tx.execute_all<AddedMachine>("""
    insert into {access.machines_for(finance)} (serial) select unnest({serials}::text[])
    on conflict do nothing returning id, serial
    """)

  // A serial number that wasn't added is one that the studio has, or that's listed twice.
  var unclaimed = Map.of(added, machine => (machine.serial, machine.id))
  var ids = List.filled(lines.size, List<MachineId>())
  for line_at, line in lines {
    // Postgres can't store a NUL, but wouldn't refuse one until the lines are saved. It's checked
    // in this loop so that the first faulty line is refused, and not a later one's serial number.
    error.check(not line.description.has(0), "a value is invalid")

    for at, serial in line.serials {
      id = unclaimed.swap_remove(serial) else {
        taken = error.conflict("has been entered already", code: "serial_taken")
        fail error.with_field(taken, "lines[{line_at}].serials[{at}]")
      }

      ids[line_at].push(id)
    }
  }

  ids
}

data NewLineRow is Row {
  lease_id: Id<Leases>,
  description: Text,
  minimums: AsText<Equipment>,
  daily_rent: Price,
  overdue_daily_rent: Price,
  part_prices: AsText<PartPrices>,
}

// Returns their ids, which are in the order that they were inserted.
fn add_lines(finance: Finance, edit tx: Tx, lease_id: Id<Leases>, lines: [NewLine]) -> List<Int> {
  rows = lines.map(line => NewLineRow {
    lease_id,
    description: line.description,
    minimums: AsText(line.minimums),
    daily_rent: line.daily_rent,
    overdue_daily_rent: line.overdue_daily_rent else line.daily_rent,
    part_prices: AsText(line.part_prices),
  })

  _ = tx.insert_all(access.lines_for(finance), rows)
  tx.all<Int>("select id from {access.lines()} where lease_id = {lease_id} order by id")
}

fn list_leases(_: Finance, paging: owned.Wanted<100>) -> Page<Lease> {
  db.page<Lease>(access.leases(), "id", paging.page())
}

fn show_lease(_: Finance, edit tx: Tx, id: Int) -> LeaseDetails {
  lease = error.found(tx.find<Lease>(access.leases(), id))
  lines = tx.all<Line>("select * from {access.lines()} where lease_id = {id} order by id")
  units = tx.all<Unit>("""
    select unit.id, unit.line_id, machine.serial
    from {access.units()}
    join {access.lines()} on line.id = unit.line_id
    join {access.machines()} on machine.id = unit.machine_id
    where line.lease_id = {id} order by unit.id
    """)
  LeaseDetails { lease: format.Flat(lease), lines, units }
}

data UnitIds is Row { id: UnitId, machine_id: MachineId }

// This is how to mend a lease that was entered wrongly. A return or a buy-out relies on the terms
// of both of its leases, so neither can go once it has one.
fn delete_lease(finance: Finance, edit tx: Tx, id: Int) {
  line_ids = tx.all<Int>("select id from {access.lines()} where lease_id = {id}")
  units =
    tx.all<UnitIds>("select id, machine_id from {access.units()} where line_id = any({line_ids})")
  (unit_ids, machine_ids) = (units.map(unit => unit.id), units.map(unit => unit.machine_id))
  in_use = tx.one<Int>("""
    select id from {access.returns()}
    where unit_id = any({unit_ids}) or machine_id = any({machine_ids}) limit 1
    """)
  if in_use is not none { fail error.conflict("it has returns", code: "has_returns") }

  buyout = tx.one<Int>("""
    select id from {access.buyouts()}
    where unit_id = any({unit_ids}) or machine_id = any({machine_ids}) limit 1
    """)
  if buyout is not none { fail error.conflict("it has buy-outs", code: "has_buyouts") }

  tx.execute("delete from {access.units_for(finance)} where id = any({unit_ids})")
  tx.execute("delete from {access.machines_for(finance)} where id = any({machine_ids})")
  tx.execute("delete from {access.lines_for(finance)} where lease_id = {id}")
  tx.must_change("delete from {access.leases_for(finance)} where id = {id}")
}
