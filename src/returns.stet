// A return sends one machine to close one unit. Finance books it, from a proposal or by hand.
import error
import json { AsText, Json }
import sql { Row }
import time { Date }
import server/db { Page, Tx }
import server/http { Created }
import server/owned
import server/row_ids { Id }
import server/verbs { Verbs }
import ./access { Finance, Returns, Studio, StudioOrLessor }
import ./endings { Ending }
import ./holds
import ./machines { Machine }
import ./rules/bookings { Bookable }
import ./rules/equipment { Equipment }
import ./rules/money { Money }
import ./rules/swaps { MachineId, UnitId }
import ./serials { Serial }
import ./units { Unit }
import ./rules/sides { Side }

pub fn add_routes(edit router: http.Router<Text>) {
  // Other fields are ignored, so that a whole proposal can be sent back. That may list two units
  // for each machine, counting `leaves_open`, `left_open` and `stranded`.
  options = http.Options { max_body: 16 << 20, ignores_unknown_names: true }
  router.with(options, group => group.change("POST /returns", book))
  router.read("GET /returns", list_returns)
  router.read("GET /returns/:id", show_return)
  router.change("DELETE /returns/:id", cancel)
}

pub type Status = booked | arrived | accepted | rejected
pub Status is Json
pub Status is Row

// This isn't Json, so a reply has to go through `shown_to`.
pub data Return {
  id: Id<Returns>,
  status: Status,
  machine_id: MachineId,
  serial: Serial,
  unit_id: UnitId,
  original_serial: Serial,
  reference: Text,
  minimums: AsText<Equipment>,
  declared: AsText<Equipment>,  // The technician's record, when it was booked.
  arrived_on: Date?,
  found: AsText<Equipment>?,  // What the inspection found, with any corrections.
  first_found: AsText<Equipment>?,
  inspected_at: Moment?,
}

pub Return is Row

pub data ShownReturn {
  id: Id<Returns>,
  status: Status,
  machine_id: MachineId??,  // If this or `unit_id` is none, it's left out.
  serial: Serial,
  unit_id: UnitId??,
  original_serial: Serial,
  reference: Text,
  minimums: AsText<Equipment>,
  declared: AsText<Equipment>,
  arrived_on: Date?,
  found: AsText<Equipment>?,
  first_found: AsText<Equipment>?,
  inspected_at: Moment?,
}

pub ShownReturn is Json { writes_null = true }

// Our ids count the machines that we've entered, so the lessor only gets serial numbers.
pub fn Return.shown_to(self, side: Side) -> ShownReturn {
  is_ours = side is :studio
  ShownReturn {
    id: @id,
    status: @status,
    machine_id: if is_ours { some(some(@machine_id)) } else { none },
    serial: @serial,
    unit_id: if is_ours { some(some(@unit_id)) } else { none },
    original_serial: @original_serial,
    reference: @reference,
    minimums: @minimums,
    declared: @declared,
    arrived_on: @arrived_on,
    found: @found,
    first_found: @first_found,
    inspected_at: @inspected_at,
  }
}

pub fn Return.ending(self) -> Ending {
  Ending {
    machine_id: @machine_id,
    serial: @serial,
    unit_id: @unit_id,
    recorded: @arrived_on,
    inspected_at: @inspected_at,
  }
}

pub fn all() -> sql.Rows<Return> {
  """
    select machine_return.*, machine.serial, units.original_serial, units.reference, units.minimums
    from {access.returns()}
    join {access.machines()} on machine.id = machine_return.machine_id
    join {units.all()} units on units.id = machine_return.unit_id
    """
}

pub fn find(edit tx: Tx, id: Int) -> Return { error.found(tx.find<Return>(all(), id)) }

type ChargeLimit = Money where it >= 0

data Entry { serial: Serial, unit_id: UnitId, parts_charge: ChargeLimit? = none }

Entry is holds.Named {
  fn serial(self) -> Serial { @serial }
  fn unit_id(self) -> UnitId { @unit_id }
}

data Booking is Json { returns: List<Entry> }
data Booked is Json { returns: List<ShownReturn> }

// It books all of them or none, since half of a swap can leave a machine with nowhere to go.
fn book(finance: Finance, edit tx: Tx, booking: Booking) -> Created<Booked> {
  bookable = holds.pair_all(edit tx, booking.returns, "returns", pair)
  access.book_returns(finance, edit tx, bookable)

  unit_ids = booking.returns.map(each => each.unit_id)
  rows = all().where("status = 'booked' and unit_id = any({unit_ids})")
  booked = tx.all<Return>("select * from {rows} order by id")
  Created(Booked { returns: booked.map(sent => sent.shown_to(:studio)) })
}

fn pair(entry: Entry, machine: Machine, unit: Unit) -> Bookable {
  ready = machine.if_ready()
    else fail error.conflict("no technician has marked the machine ready", code: "not_ready")
  pairing = swaps.pair(ready, unit.for_swaps()) catch reason { fail holds.explain(reason) }
  bookings.within_limit(pairing, unit.part_prices.value, entry.parts_charge)
    else fail error.conflict("its charge for missing parts is now higher", code: "charge_rose")
}

data Filter is http.Query { status: Status? = none, serial: Serial? = none }

fn list_returns(
  caller: StudioOrLessor,
  filter: Filter,
  paging: owned.Wanted<500>,
) -> Page<ShownReturn> {
  var rows = all()
  if filter.status is some(status) { rows = rows.where("status = {status}") }
  if filter.serial is some(serial) { rows = rows.where("serial = {serial}") }
  page = db.page<Return>(rows, "id", paging.page())
  Page { items: page.items.map(sent => sent.shown_to(caller.side)), next: page.next }
}

fn show_return(caller: StudioOrLessor, id: Int) -> ShownReturn {
  error.found(db.find<Return>(all(), id)).shown_to(caller.side)
}

fn cancel(studio: Studio, edit tx: Tx, id: Int) {
  if find(edit tx, id).status is not :booked {
    fail error.conflict("the machine has arrived", code: "already_arrived")
  }

  tx.must_change(access.cancel_return(studio, id))
}
