// Chooses which machines should close which units. In order, it:
// 1. closes the most urgent units that it can,
// 2. borrows the fewest machines from units that aren't due yet,
// 3. runs up the least in charges for missing parts, and
// 4. makes the fewest swaps.
import time { Date }
import ./equipment { PartPrices }
import ./matching { Cost }
import ./money { Money }
import ./rent { Schedule }
import ./swaps { Machine, MachineId, Pairing, Unit, UnitId }

pub data OpenUnit { unit: Unit, rent: Schedule, part_prices: PartPrices }

// The plan is made for the day `on`, and for the units that are due by `due_by`.
pub data Window { on: Date, due_by: Date }

fn Window.has(self, open: OpenUnit) -> Bool {
  open.rent.starts_on <= @on and open.rent.due_on <= @due_by
}

// A machine that's borrowed leaves its own unit to be closed by another, later.
pub type Source = original | swapped | borrowed

pub data Match { pairing: Pairing, source: Source, parts_charge: Money }

// Both lists have the most urgent unit first.
pub type Plan { pub readonly matches: List<Match>, pub readonly left_open: List<UnitId> }
  claim @matches.all_distinct(each => each.pairing.machine.id)
  claim @matches.all_distinct(each => each.pairing.unit.id)

fn has_no_repeats(open_units: [OpenUnit], ready: [Machine]) -> Bool {
  claim result
    == (open_units.all_distinct(open => open.unit.id) and ready.all_distinct(machine => machine.id))

  Set.of(open_units.map(open => open.unit.id)).size == open_units.size
    and Set.of(ready.map(machine => machine.id)).size == ready.size
}

pub fn make(open_units: [OpenUnit], ready: [Machine], window: Window) -> Plan {
  require has_no_repeats(open_units, ready)

  due = open_units.filter(open => window.has(open)).sorted_by(open => priority(open, window.on))
  needed_later =
    Set.of(open_units.filter(open => not window.has(open)).map(open => open.unit.original))
  is_needed_later = ready.map(machine => needed_later.has(machine.id))

  chosen = matching.cheapest(
    costs_of_waiting(due, window.on),
    ready.size,
    (row, column) => {
      if swaps.refusal(ready[column], due[row].unit) is not none { return none }
      cost_of_match(due[row], ready[column], is_needed_later[column])
    },
    proof_only(permitted_pairs(due, ready)),
  )

  var matches = List<Match>(), left_open = List<UnitId>()
  for row, open in due {
    invariant matches.all_distinct(each => each.pairing.machine.id)
    invariant matches.all_distinct(each => each.pairing.unit.id)
    invariant every each in matches {
      any done in 0..row {
        each.pairing.unit == due[done].unit
          and chosen[done] is some(column)
          and each.pairing.machine == ready[column]
      }
    }

    if chosen[row] is some(column) {
      machine = ready[column]
      pairing = swaps.pair(machine, open.unit) catch _ { panic("only permitted pairs have a cost") }
      source = source_of(open, machine, is_needed_later[column])
      matches.push(Match { pairing, source, parts_charge: parts_charge(open, machine) })
    } else {
      left_open.push(open.unit.id)
    }
  }

  Plan { matches, left_open }
}

spec fn permitted_pairs(due: [OpenUnit], ready: [Machine]) -> [[Int?]] {
  due.map(open => ready.map(machine => if swaps.is_permitted(machine, open.unit) {
    some(0)
  } else {
    none
  }))
}

// Lower is more urgent. Overdue units come first, dearest first, and then the others by due date.
fn priority(open: OpenUnit, on: Date) -> (Int, Int) {
  days_left = if open.rent.is_overdue(on) { -1 } else { time.days_between(on, open.rent.due_on) }
  (days_left, -open.rent.overdue_daily_rent.units)
}

// Ranks the units from 1 up, where equally urgent ones share a rank. Ranks are enough, because
// closing one more unit never has to displace two: the matching with the greatest total rank is the
// best for any amounts that are in the same order.
fn costs_of_waiting(due: [OpenUnit], on: Date) -> List<Cost> {
  var costs = List.filled(due.size, Cost {}), rank = 0
  for at in reverse 0..due.size {
    if at == due.size - 1 or priority(due[at], on) != priority(due[at + 1], on) { rank += 1 }
    costs[at] = Cost { first: rank }
  }

  costs
}

fn cost_of_match(open: OpenUnit, machine: Machine, is_needed_later: Bool) -> Cost {
  match source_of(open, machine, is_needed_later) {
    :original => Cost { third: parts_charge(open, machine).units }
    :swapped => Cost { fourth: 1 }
    :borrowed => Cost { second: 1, fourth: 1 }
  }
}

fn source_of(open: OpenUnit, machine: Machine, is_needed_later: Bool) -> Source {
  if machine.id == open.unit.original { return :original }
  if is_needed_later { :borrowed } else { :swapped }
}

fn parts_charge(open: OpenUnit, machine: Machine) -> Money {
  equipment.parts_charge(machine.contents, open.unit.minimums, open.part_prices)
}
