// Chooses which machines should close which units. In order, it:
// 1. closes the most urgent units that it can,
// 2. borrows the fewest machines from units that aren't due yet,
// 3. runs up the least in charges for missing parts,
// 4. makes the fewest swaps,
// 5. borrows from the units with the least overdue rent, and
// 6. sends no substitute whose place a plainer, unused machine could take.
part proofs/plan

import time { Date }
import ./equipment { PartPrices }
import ./matching { Cost }
import ./money { Money, Price }
import ./rent { Schedule }
import ./swaps { Machine, MachineId, Pairing, Unit, UnitId }

pub data OpenUnit { unit: Unit, rent: Schedule, part_prices: PartPrices }

// `starts_on` is the first day of the machine's own lease.
pub data ReadyMachine { machine: Machine, starts_on: Date }

// The plan is made for the day `on`, and for the units that are due by `due_by`.
pub data Window { on: Date, due_by: Date } where on <= due_by

fn Window.has(self, open: OpenUnit) -> Bool {
  open.rent.starts_on <= @on and open.rent.due_on <= @due_by
}

// A machine that's borrowed leaves its own unit to be closed by another, later.
pub type Source = original | swapped | borrowed

pub data Match { pairing: Pairing, source: Source, parts_charge: Money }

// Both lists have the most urgent unit first.
pub type Plan { pub readonly matches: List<Match>, pub readonly left_open: List<UnitId> }
  claim @matches.all_distinct(each => each.pairing.machine.id)
  claim @matches.all_distinct(each => each.pairing.unit.id)

// For each match, its machine's own unit, if that's open and no match closes it. It needn't be due.
pub fn Plan.own_units_left(self, open_units: [OpenUnit]) -> List<UnitId?> {
  claim result.size == @matches.size
  claim every at in 0..@matches.size {
    spec sent = @matches[at].pairing.machine.id
    match result[at] {
      some(id) => open_units.any(open => @leaves(open.unit, sent) and open.unit.id == id)
      none => not open_units.any(open => @leaves(open.unit, sent))
    }
  }

  closed = Set.of(@matches.map(each => each.pairing.unit.id))
  left = open_units.filter(open => not closed.has(open.unit.id))
  by_original = Map.of(left, open => (open.unit.original, open.unit.id))
  @matches.map(each => by_original.get(each.pairing.machine.id))
}

spec fn Plan.leaves(self, unit: Unit, sent: MachineId) -> Bool {
  unit.original == sent and @matches.all(each => each.pairing.unit.id != unit.id)
}

fn has_no_repeats(open_units: [OpenUnit], ready: [ReadyMachine]) -> Bool {
  claim result
    == (open_units.all_distinct(open => open.unit.id)
      and ready.all_distinct(each => each.machine.id))

  Set.of(open_units.map(open => open.unit.id)).size == open_units.size
    and Set.of(ready.map(each => each.machine.id)).size == ready.size
}

pub fn make(open_units: [OpenUnit], ready: [ReadyMachine], window: Window) -> Plan {
  require has_no_repeats(open_units, ready)
  claim every each in result.matches {
    is_in_hand(each.pairing.machine, ready, window.on)
      and open_units.any(open => open.unit == each.pairing.unit)
  }

  // Whatever the amount, no other use of the machines in hand closes more of the overdue units that
  // cost that much a day or more. So dearer rent is never left running for the sake of cheaper.
  claim every rival: List<Pairing> {
    every amount: Price {
      if rival.all_distinct(each => each.machine.id)
          and rival.all(each => is_in_hand(each.machine, ready, window.on)) {
        dear_ones_closed(rival, open_units, window.on, amount) <= dear_ones_closed(
          result.matches.map(each => each.pairing),
          open_units,
          window.on,
          amount,
        )
      }
    }
  }

  usable = in_hand(ready, window.on)
  due = queue(open_units, window)
  later_rents = Map.of(
    open_units.filter(open => not window.has(open)),
    open => (open.unit.original, open.rent.overdue_daily_rent),
  )

  // If a machine's own unit will need closing later, this has that unit's overdue rent.
  rents_at_risk: List<Price?> = usable.map(machine => later_rents.get(machine.id))

  // The searches may look at one pair thousands of times.
  may_close = due.map(open => usable.map(machine => swaps.refusal(machine, open.unit) is none))
  skip_costs = costs_of_waiting(due, window.on)
  chosen = matching.cheapest(
    skip_costs,
    usable.size,
    (row, column) => {
      if not may_close[row][column] { return none }
      cost_of_match(due[row], usable[column], rents_at_risk[column])
    },
    proof_only(permitted_pairs(due, usable)),
  )

  var matches = List<Match>(), left_open = List<UnitId>()
  for row, open in due {
    invariant matches.all_distinct(each => each.pairing.machine.id)
    invariant matches.all_distinct(each => each.pairing.unit.id)
    invariant every each in matches {
      any done in 0..row {
        each.pairing.unit == due[done].unit
          and chosen[done] is some(column)
          and each.pairing.machine == usable[column]
      }
    }

    invariant every done in 0..row {
      chosen[done] is none or matches.any(each => each.pairing.unit == due[done].unit)
    }

    if chosen[row] is some(column) {
      machine = usable[column]
      pairing = swaps.pair(machine, open.unit) catch _ { panic("only permitted pairs have a cost") }
      source = source_of(open, machine, rents_at_risk[column] is not none)
      matches.push(Match { pairing, source, parts_charge: parts_charge(open, machine) })
    } else {
      left_open.push(open.unit.id)
    }
  }

  proof stops_the_dearest_rent(
    open_units,
    usable,
    window,
    due,
    skip_costs,
    chosen,
    matches.map(each => each.pairing),
  )
  Plan { matches, left_open }
}

spec fn is_in_hand(machine: Machine, ready: [ReadyMachine], on: Date) -> Bool {
  any each in ready { each.machine == machine and each.starts_on <= on }
}

spec fn OpenUnit.is_dear(self, on: Date, amount: Price) -> Bool {
  @rent.starts_on <= on and @rent.due_on <= on and @rent.overdue_daily_rent >= amount
}

spec fn closes(pairings: [Pairing], open: OpenUnit) -> Bool {
  any each in pairings { each.unit == open.unit }
}

spec fn dear_ones_closed(pairings: [Pairing], units: [OpenUnit], on: Date, amount: Price) -> Int {
  units.count(open => open.is_dear(on, amount) and closes(pairings, open))
}

// The matching gives ties to its earlier columns, so this order is what keeps the better machines.
// Making it a cost would do away with the ties that keep most searches short.
fn in_hand(ready: [ReadyMachine], on: Date) -> List<Machine> {
  proved require ready.all_distinct(each => each.machine.id)
  claim result.all_distinct(machine => machine.id)
  claim every machine: Machine { result.has(machine) == is_in_hand(machine, ready, on) }
  claim every at in 0..result.size {
    every later in at..result.size {
      not result[later].contents.is_plainer_than(result[at].contents)
    }
  }

  started = ready.filter(each => each.starts_on <= on).map(each => each.machine)
  started.sorted_by(machine => machine.contents.sort_key())
}

fn queue(open_units: [OpenUnit], window: Window) -> List<OpenUnit> {
  proved require open_units.all_distinct(open => open.unit.id)
  claim is_queue(result, open_units, window)

  due = open_units.filter(open => window.has(open)).sorted_by(open => priority(open, window.on))
  prove every at in 0..due.size {
    every later in at..due.size {
      priority(due[at], window.on) <= priority(due[later], window.on)
    }
  }

  due
}

// Lower is more urgent. Overdue units come first, dearest first, and then the others by due date.
fn priority(open: OpenUnit, on: Date) -> (Int, Int) {
  claim if open.rent.due_on <= on {
    result.0 == -1 and result.1 == -urgency(open, on)
  } else {
    result.0 > 0
  }

  days_left = if open.rent.is_overdue(on) { -1 } else { time.days_between(on, open.rent.due_on) }
  (days_left, -open.rent.overdue_daily_rent.units)
}

// Names the first five concerns at the top of this file. No amount of a later one outweighs any of
// an earlier one.
fn cost(
  waiting: Int = 0,
  borrowings: Int = 0,
  charge: Money = 0,
  swap_count: Int = 0,
  rent_at_risk: Price = 0,
) -> Cost {
  Cost {
    first: waiting,
    second: borrowings,
    third: charge.units,
    fourth: swap_count,
    fifth: rent_at_risk.units,
  }
}

// Ranks the units from 1 up, where equally urgent ones share a rank. Ranks are enough, because
// closing one more unit never has to displace two: the matching with the greatest total rank is the
// best for any amounts that are in the same order.
fn costs_of_waiting(due: [OpenUnit], on: Date) -> List<Cost> {
  claim is_ranked(due, on, result, 0)

  var costs = List.filled(due.size, Cost {}), rank = 0
  for at in reverse 0..due.size {
    invariant is_ranked(due, on, costs, at)
      and rank == if at < due.size { costs[at].first } else { 0 }

    if at == due.size - 1 or priority(due[at], on) != priority(due[at + 1], on) { rank += 1 }
    costs[at] = cost(waiting: rank)
  }

  costs
}

fn cost_of_match(open: OpenUnit, machine: Machine, rent_at_risk: Price?) -> Cost {
  if machine.id == open.unit.original { return cost(charge: parts_charge(open, machine)) }
  match rent_at_risk {
    none => cost(swap_count: 1)
    some(rent) => cost(borrowings: 1, swap_count: 1, rent_at_risk: rent)
  }
}

fn source_of(open: OpenUnit, machine: Machine, is_needed_later: Bool) -> Source {
  if machine.id == open.unit.original { return :original }
  if is_needed_later { :borrowed } else { :swapped }
}

fn parts_charge(open: OpenUnit, machine: Machine) -> Money {
  equipment.parts_charge(machine.contents, open.unit.minimums, open.part_prices)
}
