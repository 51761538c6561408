import random { Rng }
import ./equipment { Equipment, Monitor, ScreenSize, Workstation }
import ./money { Price }
import ./samples { tower }
import ./swaps { Terms }

// A unit and the machine that was delivered for it.
data Leased {
  needs: Equipment = tower(64),
  has: Equipment? = tower(64),  // This is none if the machine isn't ready.
  prices: PartPrices = PartPrices { memory_gb: 1 },
  rent: Price = 10,  // The overdue rent.
  starts_in: Int = -400,
  due_in: Int = -5,
  terms: Terms = :equal_or_better,
  is_open: Bool = true,
}

fn date(day: Int) -> Date {
  Date.of(2027, 3, 1)?.plus_days(day) else panic("that's a date")
}

// A unit's id and its machine's are their position.
fn plan_for(all: [Leased], within_days: Int = 30) -> Plan {
  var open_units = List<OpenUnit>(), ready = List<ReadyMachine>()
  for at, leased in all {
    Leased { needs, has, prices, rent, starts_in, due_in, terms, is_open } = leased
    if has is some(contents) {
      machine = Machine { id: MachineId(at), terms, contents }
      ready.push(ReadyMachine { machine, starts_on: date(starts_in) })
    }

    if not is_open { continue }
    open_units.push(OpenUnit {
      unit: Unit { id: UnitId(at), original: MachineId(at), terms, minimums: needs },
      rent: Schedule {
        starts_on: date(starts_in),
        due_on: date(due_in),
        daily_rent: 100_000 - rent,  // Ranking by this would reverse the order.
        overdue_daily_rent: rent,
      },
      part_prices: prices,
    })
  }

  make(open_units, ready, Window { on: date(0), due_by: date(within_days) })
}

// Each machine, and the unit that it closes.
fn moves(all: [Leased]) -> List<(Int, Int)> { plan_for(all).matches.map(move_of).sorted() }
fn move_of(each: Match) -> (Int, Int) { (Int(each.pairing.machine.id), Int(each.pairing.unit.id)) }

test "with nothing to gain, every machine goes home" {
  expect moves([Leased {}, Leased { has: tower(128) }, Leased {}]) == [(0, 0), (1, 1), (2, 2)]
  expect moves([]).is_empty()
}

test "a machine goes to the dearest overdue unit, unless its own lease demands it" {
  waiting = Leased { has: none, rent: 50 }
  expect moves([Leased {}, waiting]) == [(0, 1)]
  expect plan_for([Leased {}, waiting]).left_open == [UnitId(0)]
  expect moves([Leased { terms: :same_serial }, waiting]) == [(0, 0)]
}

test "cheap overdue rent comes before dear rent, until that falls due" {
  cheap = Leased { has: none, rent: 0 }
  expect moves([Leased { rent: 500, due_in: 1 }, cheap]) == [(0, 1)]
  expect moves([Leased { rent: 500, due_in: 0 }, cheap]) == [(0, 0)]
}

test "machines that traded memory trade places, and nothing is charged" {
  traded = [
    Leased { needs: tower(128), has: tower(64) },
    Leased { needs: tower(64), has: tower(128) },
  ]
  expect moves(traded) == [(0, 1), (1, 0)]
}

test "a stripped machine goes home, if a swap would leave it with nowhere to go" {
  plan = plan_for([Leased { has: tower(16) }, Leased { due_in: each(-5, 200) }])
  expect plan.matches[0].source == :original and plan.matches[0].parts_charge == 48
}

test "a machine is borrowed from a later lease if nothing else stops the rent" {
  expect plan_for([Leased { has: none }, Leased { due_in: 200 }]).matches[0].source == :borrowed
}

test "a machine is borrowed from the cheapest unit, unless that takes another swap" {
  waiting = Leased { needs: tower(128), has: none }
  dear = Leased { has: tower(128), due_in: 200, rent: 500 }
  expect moves([waiting, dear, Leased { ..dear, rent: 499.99 }]) == [(2, 0)]

  too_small = Leased { due_in: 200, rent: 0 }
  expect moves([waiting, dear, too_small, Leased { has: tower(128) }]) == [(1, 0), (3, 3)]
}

// ## A model, which tries every way of sending the machines
// It calls none of the rules.

// The machine's amounts, in an order that's the same for any machine of its kind.
fn amounts(equipment: Equipment) -> [Int; 4] {
  match equipment {
    :workstation(has) => [has.cpu_cores, has.memory_gb, has.storage_gb, has.graphics_memory_gb]
    :monitor(has) => [
      has.screen_inches.units,
      has.width_px,
      has.height_px,
      if has.has_stand { 1 } else { 0 },
    ]
  }
}

fn lacking(has: Equipment, needs: Equipment) -> List<Int> {
  List.filled_by(4, at => max(amounts(needs)[at] - amounts(has)[at], 0))
}

fn Leased.charge_for(self, has: Equipment) -> Money {
  lacks = lacking(has, @needs)
  if has is :monitor(_) {
    return @prices.screen * min(lacks[..3].sum(), 1) + @prices.stand * lacks[3]
  }

  @prices.processor * min(lacks[0], 1)
    + @prices.memory_gb * lacks[1]
    + @prices.storage_gb * lacks[2]
    + @prices.graphics_card * min(lacks[3], 1)
}

// Less is more urgent.
fn Leased.urgency(self) -> (Int, Int) { (max(@due_in, 0), -@rent.units) }

data Studio { all: List<Leased>, within_days: Int }

fn Studio.is_due(self, unit: Int) -> Bool {
  leased = @all[unit]
  leased.is_open and leased.starts_in <= 0 and leased.due_in <= @within_days
}

fn Studio.is_borrowed(self, machine: Int) -> Bool { @all[machine].is_open and not @is_due(machine) }

fn Studio.may_go(self, machine: Int, unit: Int) -> Bool {
  (from, to) = (@all[machine], @all[unit])
  has = from.has else return false
  if from.starts_in > 0 or not @is_due(unit) { return false }
  machine == unit
    or (from.terms != :same_serial
      and to.terms != :same_serial
      and (has is :monitor(_)) == (to.needs is :monitor(_))
      and lacking(has, to.needs).sum() == 0)
}

// The machines that are borrowed, the charges, the swaps, and the overdue rent of the units that
// are borrowed from. Less is better.
type Costs = (Int, Money, Int, Money)

fn Studio.plus_move(self, costs: Costs, machine: Int, unit: Int) -> Costs {
  (
    costs.0 + if @is_borrowed(machine) { 1 } else { 0 },
    costs.1 + @all[unit].charge_for(@all[machine].has else panic("it's ready")),
    costs.2 + if machine != unit { 1 } else { 0 },
    costs.3 + if @is_borrowed(machine) { @all[machine].rent } else { 0 },
  )
}

// The units that are closed, most urgent first, and then what the plan costs. Less is better, and
// the list is padded with a unit that's less urgent than any.
type Score = (List<(Int, Int)>, Costs)

fn Studio.score(self, closed: [Int], costs: Costs) -> Score {
  var urgencies = closed.map(unit => @all[unit].urgency()).sorted()
  urgencies.grow_to(@all.size, (1_000, 0))
  (urgencies, costs)
}

// Sends each machine to each unit, or keeps it. Of the ways that close the same units, only the
// cheapest has to be followed.
fn Studio.best_score(self) -> Score {
  var cheapest = Map<List<Int>, Costs>()
  cheapest[[]] = (0, 0, 0, 0)
  for machine in 0..@all.size {
    before = copy cheapest
    for unit in 0..@all.size {
      if not @may_go(machine, unit) { continue }
      for closed, costs in before {
        if closed.has(unit) { continue }
        more = @plus_move(costs, machine, unit)
        edit known = cheapest.get_or_insert((closed + [unit]).sorted(), more)
        if more < known { known = more }
      }
    }
  }

  cheapest.map((closed, costs) => @score(closed, costs)).min() else panic("keeping all is a plan")
}

fn Studio.is_plainer(self, machine: Int, than: Int) -> Bool {
  (some(plain), some(better)) = (@all[machine].has, @all[than].has) else return false
  lacking(better, plain).sum() == 0 and lacking(plain, better).sum() > 0
}

// Any plainer machine that's kept would have made the plan worse in a substitute's place.
fn Studio.check_machines_kept(self, sent: [(Int, Int)]) {
  for kept in 0..@all.size {
    if sent.any(each => each.0 == kept) { continue }
    for (machine, unit) in sent {
      if machine == unit or not @may_go(kept, unit) or not @is_plainer(kept, machine) { continue }
      expect @plus_move((0, 0, 0, 0), kept, unit) > @plus_move((0, 0, 0, 0), machine, unit)
    }
  }
}

// Checks all that a plan says, and returns its score.
fn Studio.check_plan(self) -> Score {
  plan = plan_for(@all, @within_days)
  var costs: Costs = (0, 0, 0, 0)
  for each in plan.matches {
    (machine, unit) = move_of(each)
    expect @may_go(machine, unit)
    expect each.parts_charge == @plus_move((0, 0, 0, 0), machine, unit).1
    expect (each.source is :original) == (machine == unit)
    expect (each.source is :borrowed) == @is_borrowed(machine)
    costs = @plus_move(costs, machine, unit)
  }

  @check_machines_kept(plan.matches.map(move_of))

  closed = plan.matches.map(each => move_of(each).1)
  left_open = plan.left_open.map(id => Int(id))
  expect (closed + left_open).sorted()
    == List.filled_by(@all.size, unit => unit).filter(unit => @is_due(unit))
  for units in [closed, left_open] { expect units.map(unit => @all[unit].urgency()).is_sorted() }

  @score(closed, costs)
}

test "no permitted plan is better" {
  var rng = random.new(1)
  for _ in 0..3_000 {
    all = List.filled_by(rng.below(8), _ => Leased {
      needs: tower(16 * rng.below(4)),
      has: if rng.below(3) == 0 { none } else { some(tower(16 * rng.below(4))) },
      rent: Money([0, 10, 10, 11, 500][rng.below(5)]),
      due_in: [-90, -5, -1, 0, 1, 30, 31][rng.below(7)],
      terms: if rng.below(4) == 0 { :same_serial } else { :equal_or_better },
      is_open: rng.below(8) != 0,
    })

    studio = Studio { all, within_days: 30 }
    expect studio.check_plan() == studio.best_score()
  }
}

// Each amount is at one of three steps, and most are at the `usual` one.
fn any_equipment(edit rng: Rng, is_monitor: Bool, usual: Int) -> Equipment {
  steps = List.filled_by(4, _ => if rng.below(4) == 0 { rng.below(3) } else { usual })
  if is_monitor {
    sizes: [ScreenSize; 3] = [23.8, 27, 31.5]
    return :monitor(Monitor {
      screen_inches: sizes[steps[0]],
      width_px: 1280 * (1 + steps[1]),
      height_px: 720 * (1 + steps[2]),
      has_stand: steps[3] > 0,
    })
  }

  :workstation(Workstation {
    cpu_cores: 8 << steps[0],
    memory_gb: 32 * steps[1],
    storage_gb: 500 * steps[2],
    graphics_memory_gb: 12 * steps[3],
  })
}

fn any_price(edit rng: Rng) -> Price {
  prices: [Price; 6] = [0, 0.01, 10, 10.01, 500, 100_000]
  prices[rng.below(6)]
}

fn any_leased(edit rng: Rng) -> Leased {
  is_monitor = rng.below(3) == 0
  due_in = [-900, -5, -1, -1, 0, 0, 1, 7, 30, 31, 400][rng.below(11)]
  Leased {
    needs: any_equipment(edit rng, is_monitor, usual: 1),
    has: if rng.below(4) == 0 {
      none
    } else {
      some(any_equipment(edit rng, is_monitor, 1 + rng.below(2)))
    },
    prices: PartPrices {
      processor: any_price(edit rng),
      memory_gb: any_price(edit rng),
      storage_gb: any_price(edit rng),
      graphics_card: any_price(edit rng),
      screen: any_price(edit rng),
      stand: any_price(edit rng),
    },
    rent: any_price(edit rng),
    starts_in: min([-1_000, -1_000, 0, 1][rng.below(4)], due_in),
    due_in,
    terms: if rng.below(6) == 0 { :same_serial } else { :equal_or_better },
    is_open: rng.below(8) != 0,
  }
}

fn any_studio(edit rng: Rng, size: Size) -> Studio {
  Studio {
    all: List.filled_by(size, _ => any_leased(edit rng)),
    within_days: [0, 7, 30, 999][rng.below(4)],
  }
}

test "nor is one, among up to 14 machines that differ in every way" (seed: u64) {
  set_time_limit(2m)
  var rng = random.new(seed)
  for size in 0..=14 {
    studio = any_studio(edit rng, size)
    expect studio.check_plan() == studio.best_score()
  }
}

test "nor is one where many machines would do equally well, and the better are kept" (seed: u64) {
  set_time_limit(2m)
  var rng = random.new(seed)
  for size in 0..=14 {
    all = List.filled_by(size, _ => {
      leased = any_leased(edit rng)
      if rng.below(3) == 0 { return Leased { ..leased, has: none } }
      Leased { ..leased, due_in: 400, rent: Money(rng.below(2)), is_open: rng.below(3) != 0 }
    })

    studio = Studio { all, within_days: 30 }
    expect studio.check_plan() == studio.best_score()
  }
}

// Finds the unit a machine, moving others along if it has to.
fn Studio.make_room(self, unit: Int, edit unit_of: Map<Int, Int>, edit tried: Set<Int>) -> Bool {
  for machine in 0..@all.size {
    if tried.has(machine) or not @may_go(machine, unit) { continue }
    tried.add(machine)
    holder = copy unit_of.get(machine)
    if holder is some(other) and not @make_room(other, edit unit_of, edit tried) { continue }
    unit_of[machine] = unit
    return true
  }

  false
}

// There are too many plans to try, so this only compares which units are closed.
test "among 100 machines, a plan does as well as serving the most urgent unit first" (seed: u64) {
  set_time_limit(2m)
  var rng = random.new(seed), unit_of = Map<Int, Int>()
  studio = any_studio(edit rng, 100)
  for unit in List.filled_by(100, unit => unit).sorted_by(unit => studio.all[unit].urgency()) {
    var tried = Set<Int>()
    _ = studio.make_room(unit, edit unit_of, edit tried)
  }

  expect studio.check_plan().0 == studio.score(unit_of.values(), (0, 0, 0, 0)).0
}

test "the check on a plan's inputs refuses a machine or a unit that's listed twice" {
  pairings = plan_for([Leased {}, Leased {}]).matches.map(each => each.pairing)
  rent = Schedule { starts_on: date(0), due_on: date(0), daily_rent: 1, overdue_daily_rent: 1 }
  units = pairings.map(each => OpenUnit { unit: each.unit, rent, part_prices: PartPrices {} })
  machines = pairings.map(each => ReadyMachine { machine: each.machine, starts_on: date(0) })
  expect has_no_repeats(units, machines)
  expect not has_no_repeats(units + [units[each(0, 1)]], machines)
  expect not has_no_repeats(units, machines + [machines[each(0, 1)]])
}
