// Checks the date on which a unit's rent stops, which is a return's arrival or a buy-out's end.
import error
import time { Date }
import server/db { Tx }
import server/row
import ./access
import ./rules/arrivals { Side }
import ./rules/swaps { MachineId, UnitId }
import ./serials { Serial }
import ./units { Unit }

// A return or a buy-out, with the date that it has so far.
pub data Ending {
  machine_id: MachineId,
  serial: Serial,
  unit_id: UnitId,
  recorded: Date?,
  inspected_at: Moment?,
}

// Fails unless that side may give it that date.
pub fn Ending.check_date(self, edit tx: Tx, side: Side, day: Date) {
  claim if succeeds { arrivals.refusal(side, @recorded, day) is none }

  match arrivals.refusal(side, @recorded, day) {
    some(:only_lessor_records) => fail error.forbidden("only the lessor records an arrival")
    some(:in_own_favor) =>
      fail error.conflict("only the other side may move the date that way", code: "in_own_favor")
    none => {}
  }

  unit = row.required(tx.find<Unit>(units.all(), @unit_id))
  own_unit =
    row.required(tx.one<Unit>("select * from {units.all().where("original_id = {@machine_id}")}"))
  now = row.required(tx.one<Moment>("select now()"))
  latest = arrivals.latest_date_at(@inspected_at else now)
  error.check(day >= unit.starts_on, "that's before the lease started")
  error.check(day >= own_unit.starts_on, "that's before the machine's lease started")
  error.check(day <= latest, "that's in the future, or after the inspection")
  @check_order_of_arrivals(edit tx, day)
}

// A machine gets a higher id on each new lease, so the unique indexes can't see that it's the same
// one. It has to arrive later each time, or one arrival would close two units.
fn Ending.check_order_of_arrivals(self, edit tx: Tx, day: Date) {
  clash = tx.one<Int>("""
    select machine.id from {access.machines()}
    join (
      select machine_id, arrived_on from {access.returns()}
      union all select machine_id, ends_on from {access.buyouts()}
    ) other on other.machine_id = machine.id
    where machine.serial = {@serial}
      and ((machine.id < {@machine_id} and other.arrived_on >= {day})
        or (machine.id > {@machine_id} and other.arrived_on <= {day}))
    limit 1
    """)
  if clash is not none {
    fail error.conflict(
      "a machine that's leased again has to arrive later than it did before",
      code: "arrivals_out_of_order",
    )
  }
}
