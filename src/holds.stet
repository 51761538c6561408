// A return or a buy-out holds a machine and a unit. This checks the pairs that finance asks for.
import error
import server/db { Tx }
import ./machines { Machine }
import ./rules/swaps { UnitId }
import ./serials { Serial }
import ./units { Unit }

// One item of a booking or an offer, which names a machine and a unit.
pub trait Named {
  serial(self) -> Serial
  unit_id(self) -> UnitId
}

// Calls `pair` with each item, its machine and its unit, in order, if nothing holds either.
// `field` is where the list is in the request, so that a refusal can point to one of its items.
pub fn pair_all<Item: Named, T: Owned>(
  edit tx: Tx,
  items: [Item],
  field: Str,
  pair: fn(Item, Machine, Unit) -> T fails error.Error,
) -> List<T> {
  serials = items.map(item => item.serial())
  unit_ids = items.map(item => item.unit_id())
  error.check(Set.of(serials).size == serials.size, "a machine is listed twice")
  error.check(Set.of(unit_ids).size == unit_ids.size, "a unit is listed twice")

  machine_rows = tx.all<Machine>("select * from {machines.all().where("serial = any({serials})")}")
  unit_rows = tx.all<Unit>("select * from {units.all().where("id = any({unit_ids})")}")
  by_serial = Map.of(machine_rows, machine => (machine.serial, machine))
  by_id = Map.of(unit_rows, unit => (unit.id, unit))

  var pairs = List<T>()
  for at, item in items {
    paired = {
      machine = by_serial.get(item.serial())
        else fail error.conflict("the studio has no such machine", code: "unknown_machine")
      unit = by_id.get(item.unit_id())
        else fail error.conflict("there's no such unit", code: "unknown_unit")
      check_free(machine, unit)
      pair(item, machine, unit)
    } catch e {
      fail error.with_field(e, "{field}[{at}]")
    }

    pairs.push(paired)
  }

  pairs
}

fn check_free(machine: Machine, unit: Unit) {
  if machine.return_id is not none {
    fail error.conflict("the machine is on another return", code: "machine_taken")
  }

  if machine.buyout_id is not none {
    fail error.conflict("the machine is on a buy-out", code: "machine_taken")
  }

  if unit.return_id is not none {
    fail error.conflict("the unit has another return", code: "unit_taken")
  }

  if unit.buyout_id is not none {
    fail error.conflict("the unit has a buy-out", code: "unit_taken")
  }
}

pub fn explain(reason: swaps.Refusal) -> error.Error {
  match reason {
    :wrong_kind => error.conflict("the line is for another kind of machine", code: "wrong_kind")
    :line_demands_original =>
      error.conflict("the unit's lease demands its original machine", code: "line_demands_original")
    :machine_is_demanded_back =>
      error.conflict("the machine's own lease demands it back", code: "machine_is_demanded_back")
    :below_minimums =>
      error.conflict("the machine doesn't meet the line's minimums", code: "below_minimums")
  }
}
