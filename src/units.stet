// Leased units, each with what its line and its lease say about it.
import json { AsText }
import sql { Row }
import time { Date }
import ./access
import ./rules/equipment { Equipment, PartPrices }
import ./rules/money { Price }
import ./rules/rent { Schedule }
import ./rules/swaps { MachineId, Terms, UnitId }
import ./serials { Serial }

pub data Unit {
  id: UnitId,
  original_id: MachineId,
  original_serial: Serial,
  lease_id: Int,
  reference: Text,
  terms: Terms,
  starts_on: Date,
  due_on: Date,
  line_id: Int,
  minimums: AsText<Equipment>,
  daily_rent: Price,
  overdue_daily_rent: Price,
  part_prices: AsText<PartPrices>,
  return_id: Int?,  // This and `buyout_id` are none while the unit is open.
  buyout_id: Int?,
}

pub Unit is Row

pub fn all() -> sql.Rows<Unit> {
  """
    select unit.id, machine.id as original_id, machine.serial as original_serial,
      lease.id as lease_id, lease.reference, lease.terms, lease.starts_on, lease.due_on,
      line.id as line_id, line.minimums, line.daily_rent, line.overdue_daily_rent, line.part_prices,
      machine_return.id as return_id, buyout.id as buyout_id
    from {access.units()}
    join {access.machines()} on machine.id = unit.machine_id
    join {access.lines()} on line.id = unit.line_id
    join {access.leases()} on lease.id = line.lease_id
    left join {access.standing_returns()} on machine_return.unit_id = unit.id
    left join {access.buyouts()} on buyout.unit_id = unit.id
    """
}

pub fn Unit.for_swaps(self) -> swaps.Unit {
  swaps.Unit { id: @id, original: @original_id, terms: @terms, minimums: @minimums.value }
}

pub fn Unit.schedule(self) -> Schedule {
  Schedule {
    starts_on: @starts_on,
    due_on: @due_on,
    daily_rent: @daily_rent,
    overdue_daily_rent: @overdue_daily_rent,
  }
}
