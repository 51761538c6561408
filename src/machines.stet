// The studio's machines, and what technicians have found in them.
import error
import json { AsText, Json }
import sql { Row }
import server/db { Page, Tx }
import server/http
import server/owned
import server/verbs { Verbs }
import ./access { Studio, Technician }
import ./rules/equipment { Equipment }
import ./rules/swaps { MachineId, Terms, UnitId }
import ./serials { Serial }

pub fn add_routes(edit router: http.Router<Text>) {
  router.read("GET /machines", list_machines)
  router.query("GET /machines/:serial", show_machine)
  router.change("PUT /machines/:serial", record_contents)
}

// A machine, with the unit that it was delivered for.
pub data Machine is Row {
  id: MachineId,
  serial: Serial,
  unit_id: UnitId,
  terms: Terms,
  minimums: AsText<Equipment>,
  contents: AsText<Equipment>?,
  recorded_at: Moment?,
  is_ready: Bool,
  return_id: Int?,
  buyout_id: Int?,
}

pub Machine is Json { writes_null = true }

// A machine that's accepted or bought out is left out, so its serial number can be leased again.
pub fn all() -> sql.Rows<Machine> {
  """
    select machine.id, machine.serial, unit.id as unit_id, lease.terms, line.minimums,
      machine.contents, machine.recorded_at, machine.is_ready, machine_return.id as return_id,
      buyout.id as buyout_id
    from {access.machines()}
    join {access.units()} on unit.machine_id = machine.id
    join {access.lines()} on line.id = unit.line_id
    join {access.leases()} on lease.id = line.lease_id
    left join {access.standing_returns()} on machine_return.machine_id = machine.id
    left join {access.buyouts()} on buyout.machine_id = machine.id
    where not machine.is_returned
    """
}

pub fn Machine.if_ready(self) -> swaps.Machine? {
  if not @is_ready { return none }
  contents = @contents else panic("a constraint says that a ready machine has been recorded")
  swaps.Machine { id: @id, terms: @terms, contents: contents.value }
}

// A machine that has never been recorded is taken to be as it was delivered.
pub fn Machine.presumed(self) -> swaps.Machine {
  swaps.Machine { id: @id, terms: @terms, contents: (@contents else @minimums).value }
}

fn find(edit tx: Tx, serial: Serial) -> Machine? {
  tx.one<Machine>("select * from {all().where("serial = {serial}")}")
}

data Filter is http.Query { is_ready: Bool? = none }

fn list_machines(_: Studio, filter: Filter, paging: owned.Wanted<500>) -> Page<Machine> {
  var rows = all()
  if filter.is_ready is some(is_ready) { rows = rows.where("is_ready = {is_ready}") }
  db.page<Machine>(rows, "id", paging.page())
}

fn show_machine(_: Studio, edit tx: Tx, serial: Serial) -> Machine {
  error.found(find(edit tx, serial))
}

// `is_ready` says that the machine is out of use, and may be sent back.
data Record is Json { contents: Equipment, is_ready: Bool }

fn record_contents(technician: Technician, edit tx: Tx, serial: Serial, record: Record) {
  machine = error.found(find(edit tx, serial))

  // Its return was checked against the last record.
  if machine.return_id is not none {
    fail error.conflict("it's booked on a return, so cancel that first", code: "machine_taken")
  }

  if machine.buyout_id is not none {
    fail error.conflict("it's on a buy-out, so delete the offer first", code: "machine_taken")
  }

  if not record.contents.is_same_kind(machine.minimums.value) {
    fail error.conflict("it was leased as another kind of machine", code: "wrong_kind")
  }

  tx.must_change(access.record_contents(technician, machine.id, record.contents, record.is_ready))
}
