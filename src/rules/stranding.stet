// Finds the units that no machine could close, even if every machine were ready and every lease had
// started. As many are closed as possible, leaving the least overdue rent, and the rest are
// stranded.
import bitset { BitSet }
import ./coverage { Coverage }
import ./money { Money }
import ./plan { OpenUnit }
import ./swaps { Machine, Pairing, Purchase, Unit }

// What booking some returns would do to the stranded rent.
pub data Outlook {
  rent_before: Money,
  rent_after: Money,
  strands: List<Bool>,  // Whether each raises it, if it's booked with the earlier ones that don't.
  stranded: List<Purchase>,  // Once all are booked, dearest first, each with a leftover machine.
}

// It's given every open unit, and every machine that's on no standing return or buy-out. The
// returns are made from those, and use none twice.
pub fn assess(open_units: [OpenUnit], machines: [Machine], returns: [Pairing]) -> Outlook {
  units = open_units.sorted_by(open => -open.rent.overdue_daily_rent.units)
  allowed = units.map(open => able_to_close(open.unit, machines))
  rows = Map.of_pairs(List.filled_by(units.size, row => (units[row].unit.id, row)))
  columns = Map.of_pairs(List.filled_by(machines.size, column => (machines[column].id, column)))

  var with_all = Coverage(allowed, machines.size)
  var with_harmless = with_all, strands = List<Bool>()
  rent_before = stranded_rent(with_all, units)
  for pairing in returns {
    row = rows.get(pairing.unit.id) else panic("a return closes an open unit")
    column = columns.get(pairing.machine.id) else panic("a return sends one of the machines")
    with_all = with_all.without(row, column, allowed)

    tried = with_harmless.without(row, column, allowed)
    is_raised = stranded_rent(tried, units) > rent_before
    strands.push(is_raised)
    if not is_raised { with_harmless = tried }
  }

  Outlook {
    rent_before,
    rent_after: stranded_rent(with_all, units),
    strands,
    stranded: purchases(
      with_all.uncovered_rows().map(row => units[row].unit),
      with_all.unused_columns().map(column => machines[column]),
    ),
  }
}

// The positions of the machines that may close the unit.
fn able_to_close(unit: Unit, machines: [Machine]) -> BitSet {
  var able = BitSet.new()
  for column, machine in machines {
    if swaps.refusal(machine, unit) is none { able.add(column) }
  }

  able
}

fn stranded_rent(coverage: Coverage, units: [OpenUnit]) -> Money {
  coverage.uncovered_rows().sum(row => Money(units[row].rent.overdue_daily_rent))
}

// Machines and units come and go in pairs of one kind, so as many of each kind are left over as are
// stranded. None is on a lease that demands it back, since it could close its own unit.
fn purchases(stranded: [Unit], take leftovers: List<Machine>) -> List<Purchase> {
  var unclaimed = leftovers, paired = List<Purchase>()
  for unit in stranded {
    at = unclaimed.find_where(machine => machine.contents.is_same_kind(unit.minimums))
      else panic("each kind has a machine for each open unit")
    purchase = swaps.purchase(unclaimed.remove(at), unit) catch _ {
      panic("a lease that demands its machines back has none left over, and no unit stranded")
    }

    paired.push(purchase)
  }

  paired
}
