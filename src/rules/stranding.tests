import random { Rng }
import time { Date }
import ./equipment { Equipment, PartPrices }
import ./money { Price }
import ./rent { Schedule }
import ./samples { panel, tower }
import ./swaps { MachineId, Terms, UnitId }

// A unit and the machine that was delivered for it, whose ids are their position.
data Leased {
  needs: Equipment = tower(64),
  has: Equipment = tower(64),
  rent: Price = 10,  // The overdue rent.
  terms: Terms = :equal_or_better,
}

// The positions of the machines that are still held, and of the units that are still open.
data Studio { all: List<Leased>, held: List<Int>, open: List<Int> }

fn Studio.new(all: [Leased]) -> Studio {
  positions = List.filled_by(all.size, at => at)
  Studio { all, held: positions, open: positions }
}

fn Studio.without(self, machine: Int, unit: Int) -> Studio {
  Studio { ..self, held: @held.filter(at => at != machine), open: @open.filter(at => at != unit) }
}

fn Studio.machine(self, at: Int) -> Machine {
  Machine { id: MachineId(at), terms: @all[at].terms, contents: @all[at].has }
}

fn Studio.unit(self, at: Int) -> Unit {
  Unit { id: UnitId(at), original: MachineId(at), terms: @all[at].terms, minimums: @all[at].needs }
}

// Each move is a machine and the unit that it closes.
fn Studio.outlook(self, moves: [(Int, Int)]) -> Outlook {
  day = Date.of(2027, 3, 1) else panic("that's a date")
  open_units = @open.map(at => OpenUnit {
    unit: @unit(at),
    rent: Schedule {
      starts_on: day,
      due_on: day,
      daily_rent: 100_000 - @all[at].rent,  // Ranking by this would reverse the order.
      overdue_daily_rent: @all[at].rent,
    },
    part_prices: PartPrices {},
  })

  returns = moves.map(((machine, unit)) => swaps.pair(@machine(machine), @unit(unit)))
  assess(open_units, @held.map(at => @machine(at)), returns)
}

fn big() -> Leased { Leased { needs: tower(256), has: tower(256), rent: 45 } }

test "of two returns that could each be made up for alone, the later one strands" {
  studio = Studio([big(), big(), Leased { has: tower(256) }, Leased {}, Leased {}])
  outlook = studio.outlook(each([(0, 3), (1, 4)], [(1, 4), (0, 3)]))
  expect outlook.strands == [false, true] and outlook.rent_before == 0 and outlook.rent_after == 45
}

test "a return isn't blamed for an earlier one that strands" {
  expect Studio([big(), Leased {}, Leased {}]).outlook([(0, 1), (2, 2)]).strands == [true, false]
}

test "a unit with no overdue rent can be stranded without a warning, and is still listed" {
  outlook = Studio([Leased { ..big(), rent: 0 }, Leased {}]).outlook([(0, 1)])
  expect outlook.strands == [false] and outlook.rent_after == 0
  expect outlook.stranded.map(each => (Int(each.machine.id), Int(each.unit.id))) == [(1, 0)]
}

// ## A model, which tries every way of closing the units
// It calls none of the rules.

fn Studio.may_swap(self, machine: Int, unit: Int) -> Bool {
  (from, to) = (@all[machine], @all[unit])
  (from.has is :monitor(_)) == (to.needs is :monitor(_))
    and (machine == unit or (from.terms != :same_serial and to.terms != :same_serial))
}

// Only memory and graphics cards differ.
fn Studio.may_go(self, machine: Int, unit: Int) -> Bool {
  if machine == unit { return true }
  (:workstation(has), :workstation(needs)) =
    (@all[machine].has, @all[unit].needs) else return @may_swap(machine, unit)
  @may_swap(machine, unit)
    and has.memory_gb >= needs.memory_gb
    and has.graphics_memory_gb >= needs.graphics_memory_gb
}

// The fewest of these units that can be left open, and then their least rent.
fn Studio.least_left(self, units: [Int], machines: [Int]) -> (Int, Money) {
  unit = units.first() else return (0, 0)
  (count, rent) = @least_left(units[1..], machines)
  var least = (count + 1, rent + @all[unit].rent)
  for machine in machines {
    if not @may_go(machine, unit) { continue }
    least = min(least, @least_left(units[1..], machines.filter(other => other != machine)))
  }

  least
}

fn Studio.stranded(self) -> (Int, Money) { @least_left(@open, @held) }

// Checks all that an outlook says.
fn Studio.check_outlook(self, moves: [(Int, Int)]) {
  outlook = @outlook(moves)
  expect outlook.rent_before == @stranded().1 and outlook.strands.size == moves.size

  var with_all = self, with_harmless = self
  for at, (machine, unit) in moves {
    tried = with_harmless.without(machine, unit)
    expect outlook.strands[at] == (tried.stranded().1 > with_harmless.stranded().1)
    if not outlook.strands[at] { with_harmless = tried }
    with_all = with_all.without(machine, unit)
  }

  expect with_harmless.stranded().1 == outlook.rent_before

  rents = outlook.stranded.map(each => Money(@all[Int(each.unit.id)].rent))
  expect (rents.size, rents.sum()) == with_all.stranded() and outlook.rent_after == rents.sum()
  expect rents.reversed().is_sorted()
  for each in outlook.stranded {
    (machine, unit) = (Int(each.machine.id), Int(each.unit.id))
    expect with_all.held.has(machine) and with_all.open.has(unit) and @may_swap(machine, unit)
    with_all = with_all.without(machine, unit)
  }

  expect with_all.stranded() == (0, 0)
}

fn any_leased(edit rng: Rng) -> Leased {
  is_monitor = rng.below(6) == 0
  parts = List.filled_by(2, _ => tower(16 * rng.below(4), 12 * rng.below(2)))
  rents: [Price; 6] = [0, 0.01, 10, 10, 10.01, 100_000]
  Leased {
    needs: if is_monitor { panel() } else { parts[0] },
    has: if is_monitor { panel() } else { parts[rng.below(2)] },
    rent: rents[rng.below(6)],
    terms: if rng.below(8) == 0 { :same_serial } else { :equal_or_better },
  }
}

test "an outlook agrees with trying every way of closing the units" (seed: u64) {
  set_time_limit(2m)
  var rng = random.new(seed)
  for size in 0..=9 {
    // Earlier returns and buy-outs have taken some machines, and others' units.
    var studio = Studio(List.filled_by(size, _ => any_leased(edit rng)))
    for _ in 0..size / 2 {
      (machine, unit) = (rng.below(size), rng.below(size))
      if studio.held.has(machine) and studio.open.has(unit) and studio.may_swap(machine, unit) {
        studio = studio.without(machine, unit)
      }
    }

    var left = studio, moves = List<(Int, Int)>()
    for _ in 0..2 * size {
      (machine, unit) = (rng.below(size), rng.below(size))
      if left.held.has(machine) and left.open.has(unit) and left.may_go(machine, unit) {
        moves.push((machine, unit))
        left = left.without(machine, unit)
      }
    }

    studio.check_outlook(moves)
  }
}
