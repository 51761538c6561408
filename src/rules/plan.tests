import random
import ./equipment { Amount }
import ./money { Price }
import ./samples { tower }
import ./swaps { Terms }

// A unit and the machine that was delivered for it. Missing memory costs 1.00 a GB.
data Leased {
  needs_gb: Amount = 64,
  has_gb: Amount? = 64,  // This is none if the machine isn't ready.
  rent: Price = 10,
  due_in: Int = -5,
  terms: Terms = :equal_or_better,
  is_open: Bool = true,
}

fn date(day: Int) -> Date {
  Date.of(2027, 3, 1)?.plus_days(day) else panic("that's a date")
}

// Plans for the next 30 days. A unit's id and its machine's are their position.
fn plan_for(all: [Leased]) -> Plan {
  var open_units = List<OpenUnit>(), ready = List<Machine>()
  for at, leased in all {
    Leased { needs_gb, has_gb, rent, due_in, terms, is_open } = leased
    if has_gb is some(gb) {
      ready.push(Machine { id: MachineId(at), terms, contents: tower(gb) })
    }

    if not is_open { continue }
    open_units.push(OpenUnit {
      unit: Unit { id: UnitId(at), original: MachineId(at), terms, minimums: tower(needs_gb) },
      rent: Schedule {
        starts_on: date(-400),
        due_on: date(due_in),
        daily_rent: 1,
        overdue_daily_rent: rent,
      },
      part_prices: PartPrices { memory_gb: 1 },
    })
  }

  make(open_units, ready, Window { on: date(0), due_by: date(30) })
}

// Each machine, and the unit that it closes.
fn moves(all: [Leased]) -> List<(Int, Int)> {
  plan_for(all).matches
    .map(each => (Int(each.pairing.machine.id), Int(each.pairing.unit.id)))
    .sorted()
}

test "with nothing to gain, every machine goes home" {
  expect moves([Leased {}, Leased { has_gb: 128 }, Leased {}]) == [(0, 0), (1, 1), (2, 2)]
  expect moves([]).is_empty()
}

test "a machine goes to the dearest overdue unit, unless its own lease demands it" {
  waiting = Leased { has_gb: none, rent: 50 }
  expect moves([Leased {}, waiting]) == [(0, 1)]
  expect plan_for([Leased {}, waiting]).left_open == [UnitId(0)]
  expect moves([Leased { terms: :same_serial }, waiting]) == [(0, 0)]
}

test "cheap overdue rent comes before dear rent, until that falls due" {
  cheap = Leased { has_gb: none, rent: 0 }
  expect moves([Leased { rent: 500, due_in: 1 }, cheap]) == [(0, 1)]
  expect moves([Leased { rent: 500, due_in: 0 }, cheap]) == [(0, 0)]
}

test "machines that traded memory trade places, and nothing is charged" {
  traded = [Leased { needs_gb: 128, has_gb: 64 }, Leased { needs_gb: 64, has_gb: 128 }]
  expect moves(traded) == [(0, 1), (1, 0)]
}

test "a stripped machine goes home, if a swap would leave it with nowhere to go" {
  plan = plan_for([Leased { has_gb: 16 }, Leased { due_in: each(-5, 200) }])
  expect plan.matches[0].source == :original and plan.matches[0].parts_charge == 48
}

test "a machine is borrowed from a later lease if nothing else stops the rent" {
  expect plan_for([Leased { has_gb: none }, Leased { due_in: 200 }]).matches[0].source == :borrowed
}

// ## A model, which tries every way of sending the machines

// The units that are closed, most urgent first, and then what the plan costs. Less is better, and
// the list is padded with a unit that's less urgent than any.
type Score = (List<(Int, Int)>, Int, Int, Int)

fn may_go(all: [Leased], machine: Int, unit: Int) -> Bool {
  gb = all[machine].has_gb else return false
  if not all[unit].is_open or all[unit].due_in > 30 { return false }
  machine == unit
    or (all[machine].terms != :same_serial
      and all[unit].terms != :same_serial
      and gb >= all[unit].needs_gb)
}

fn score(all: [Leased], sent: [(Int, Int)]) -> Score {
  var closed = sent.map(((_, unit)) => (max(all[unit].due_in, 0), -all[unit].rent.units)).sorted()
  closed.grow_to(all.size, (1_000, 0))
  borrowed = sent.count(((machine, _)) => all[machine].is_open and all[machine].due_in > 30)
  missing_gb =
    sent.sum(((machine, unit)) => max(all[unit].needs_gb - (all[machine].has_gb else 0), 0))
  (closed, borrowed, missing_gb, sent.count(((machine, unit)) => machine != unit))
}

fn best_score(all: [Leased], machine: Int, sent: [(Int, Int)]) -> Score {
  if machine == all.size { return score(all, sent) }
  var best = best_score(all, machine + 1, sent)
  for unit in 0..all.size {
    if not may_go(all, machine, unit) or sent.any(each => each.1 == unit) { continue }
    other = best_score(all, machine + 1, sent + [(machine, unit)])
    if other < best { best = other }
  }

  best
}

test "no permitted plan is better" {
  var rng = random.new(1)
  for _ in 0..3_000 {
    all = List.filled_by(rng.below(8), _ => Leased {
      needs_gb: 16 * rng.below(4),
      has_gb: if rng.below(3) == 0 { none } else { some(16 * rng.below(4)) },
      rent: Money([0, 10, 10, 11, 500][rng.below(5)]),
      due_in: [-90, -5, -1, 0, 1, 30, 31][rng.below(7)],
      terms: if rng.below(4) == 0 { :same_serial } else { :equal_or_better },
      is_open: rng.below(8) != 0,
    })

    sent = moves(all)
    expect sent.all(((machine, unit)) => may_go(all, machine, unit))
    expect score(all, sent) == best_score(all, 0, [])
  }
}

test "the check on a plan refuses a machine or a unit that's used twice" {
  home = plan_for([Leased {}, Leased {}]).matches
  swapped = plan_for([Leased {}, Leased { has_gb: none, rent: 50 }]).matches[0]
  expect is_one_to_one(home) and not is_one_to_one([home[each(0, 1)], swapped])
}
