// Shows finance the rent that's left, the charges for missing parts and the prices of buy-outs.
import error
import format { Flat }
import json { AsText, Json }
import sql { Row }
import time { Date }
import server/db { Tx }
import server/http
import server/verbs { Verbs }
import ./access { Finance }
import ./returns { Status }
import ./rules/equipment { Equipment, Shortfall }
import ./rules/figures { Charge, Figures }
import ./rules/money { Price }
import ./rules/rent { Schedule }
import ./rules/swaps { UnitId }
import ./serials { Serial }
import ./units { Unit }

pub fn add_routes(edit router: http.Router<Text>) {
  router.read("GET /statement", show_totals)
  router.query("GET /leases/:id/statement", show_lease)
}

data Entry is Row {
  unit: Unit,
  status: Status?,
  returned_serial: Serial?,
  arrived_on: Date?,
  buyout_price: Price?,
  ends_on: Date?,
  // The best that's known about the machine that closes the unit: the inspection, or else the
  // booking. An open unit has its original's record, unless that has gone to another unit. A
  // unit with a buy-out has none.
  contents: AsText<Equipment>?,
}

fn entries() -> sql.Rows<Entry> {
  """
    select units.*, closing.status, returned.serial as returned_serial, closing.arrived_on,
      buyout.price as buyout_price, buyout.ends_on,
      coalesce(closing.found, closing.declared, original.contents) as contents
    from {units.all()} units
    left join {access.returns()} closing on closing.id = units.return_id
    left join {access.machines()} returned on returned.id = closing.machine_id
    left join {access.buyouts()} on buyout.id = units.buyout_id
    left join {access.standing_returns()} leaving on leaving.machine_id = units.original_id
    left join {access.buyouts()} kept on kept.machine_id = units.original_id
    left join {access.machines()} original on original.id = units.original_id
      and leaving.id is null and kept.id is null and buyout.id is null
    """
}

fn Entry.figures_on(self, on: Date) -> Figures {
  // The rent goes by the lease and the arrival or the agreed end alone, whatever an inspection has
  // found or finance has offered.
  spec rent = Schedule {
    starts_on: @unit.starts_on,
    due_on: @unit.due_on,
    daily_rent: @unit.daily_rent,
    overdue_daily_rent: @unit.overdue_daily_rent,
  }

  claim Figures {
    ..result,
    expected_parts_charge: 0,
    inspected_parts_charge: 0,
    offered_buyout_price: 0,
    agreed_buyout_price: 0,
  } == figures.of_unit(rent, on, @arrived_on else @ends_on, :unknown)

  // A buy-out has its price and no charge for parts. Otherwise, what the machine lacks is charged
  // at its line's prices, as an estimate until it's accepted.
  claim if @buyout_price is some(price) {
    result.charges() == if @ends_on is none { (0, 0, price, 0) } else { (0, 0, 0, price) }
  } else if @contents is some(contents) {
    spec charge =
      equipment.parts_charge(contents.value, @unit.minimums.value, @unit.part_prices.value)
    result.charges()
      == if @status is some(:accepted) { (0, charge, 0, 0) } else { (charge, 0, 0, 0) }
  } else {
    result.charges() == (0, 0, 0, 0)
  }

  figures.of_unit(@unit.schedule(), on, @arrived_on else @ends_on, @charge())
}

fn Entry.charge(self) -> Charge {
  if @buyout_price is some(price) {
    return if @ends_on is none { :offered(price) } else { :agreed(price) }
  }

  contents = @contents else return :unknown
  charge = equipment.parts_charge(contents.value, @unit.minimums.value, @unit.part_prices.value)
  if @status is some(:accepted) { :inspected(charge) } else { :expected(charge) }
}

data When is http.Query { on: Date? = none }

fn When.date(self) -> Date { @on else time.date(Clock.now()) }

data LeaseTotal { lease_id: Int, reference: Text, figures: Flat<Figures> }
data Totals is Json { on: Date, total: Figures, leases: List<LeaseTotal> }

fn show_totals(_: Finance, when: When) -> Totals {
  on = when.date()
  var total = Figures {}, leases = Map<Int, LeaseTotal>()
  db.each_batch<Entry>("select * from {entries()} order by lease_id", batch => {
    for entry in batch {
      edit lease = leases.get_or_insert_by(entry.unit.lease_id, () => LeaseTotal {
        lease_id: entry.unit.lease_id,
        reference: entry.unit.reference,
        figures: Flat(Figures {}),
      })

      of_unit = entry.figures_on(on)
      lease.figures.value.add(of_unit)
      total.add(of_unit)
    }
  })

  Totals { on, total, leases: leases.values() }
}

data UnitLine {
  unit_id: UnitId,
  original_serial: Serial,
  returned_serial: Serial?,
  return_status: Status?,
  arrived_on: Date?,
  buyout_id: Int?,
  ends_on: Date?,
  missing: Shortfall?,
  figures: Flat<Figures>,
}

UnitLine is Json { writes_null = true }

data LeaseStatement is Json { on: Date, total: Figures, units: List<UnitLine> }

fn show_lease(_: Finance, edit tx: Tx, id: Int, when: When) -> LeaseStatement {
  found = tx.all<Entry>("select * from {entries().where("lease_id = {id}")} order by id")
  if found.is_empty() { fail error.not_found() }  // Every lease has a unit.

  on = when.date()
  lines = found.map(entry => UnitLine {
    unit_id: entry.unit.id,
    original_serial: entry.unit.original_serial,
    returned_serial: entry.returned_serial,
    return_status: entry.status,
    arrived_on: entry.arrived_on,
    buyout_id: entry.unit.buyout_id,
    ends_on: entry.ends_on,
    missing: entry.contents.map(
      contents => equipment.shortfall(contents.value, entry.unit.minimums.value)
    ),
    figures: Flat(entry.figures_on(on)),
  })

  var total = Figures {}
  for line in lines { total.add(line.figures.value) }
  LeaseStatement { on, total, units: lines }
}
