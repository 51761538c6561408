// The proof that a plan stops the dearest overdue rent. The overdue units that cost some amount or
// more are those from some rank up, and the matching serves as many of those as any other does.
part of plan

spec fn is_use_of(pairings: [Pairing], ready: [Machine]) -> Bool {
  pairings.all_distinct(each => each.machine.id)
    and every each in pairings { ready.has(each.machine) }
}

spec fn permitted_pairs(due: [OpenUnit], ready: [Machine]) -> [[Int?]] {
  due.map(open => ready.map(machine => if swaps.is_permitted(machine, open.unit) {
    some(0)
  } else {
    none
  }))
}

// From `from` on, ranks are positive, and fall wherever the priority changes.
spec fn is_ranked(due: [OpenUnit], on: Date, costs: [Cost], from: Int) -> Bool {
  costs.size == due.size and 0 <= from and every at in from..due.size {
    costs[at].first > 0 and every later in at..due.size {
      costs[at].first >= costs[later].first
        and (costs[at].first > costs[later].first
          or urgency(due[at], on) == urgency(due[later], on))
    }
  }
}

// An overdue unit's rent in cents, or -1.
spec fn urgency(open: OpenUnit, on: Date) -> Int {
  if open.rent.due_on <= on { open.rent.overdue_daily_rent.units } else { -1 }
}

// `due` has the units in the window, once each, with the dearest overdue ones first.
spec fn is_queue(due: [OpenUnit], open_units: [OpenUnit], window: Window) -> Bool {
  is_permutation(due, open_units.filter(open => window.has(open)))
    and due.all_distinct(open => open.unit.id)
    and (every open in due { open.rent.starts_on <= window.on })
    and every at in 0..due.size {
      every later in at..due.size {
        urgency(due[at], window.on) >= urgency(due[later], window.on)
      }
    }
}

spec fn least_rank(due: [OpenUnit], on: Date, costs: [Cost], amount: Price) -> Int {
  if due.find_where(open => not open.is_dear(on, amount)) is some(at) {
    (costs.get(at)?.first else 0) + 1
  } else {
    1
  }
}

spec fn column_for(rival: [Pairing], ready: [Machine], open: OpenUnit) -> Int? {
  at = try rival.find_where(each => each.unit == open.unit)
  ready.find_where(machine => machine == rival[at].machine)
}

proof fn is_a_matching(rival: [Pairing], ready: [Machine], due: [OpenUnit]) {
  require is_use_of(rival, ready), due.all_distinct(open => open.unit.id)

  spec columns = due.map(open => column_for(rival, ready, open))
  claim matching.is_matching(columns, ready.size, permitted_pairs(due, ready))
  claim every row in 0..due.size { (columns[row] is not none) == closes(rival, due[row]) }
}

proof fn counts_the_served(
  pairings: [Pairing],
  due: [OpenUnit],
  on: Date,
  amount: Price,
  columns: [Int?],
  costs: [Cost],
  least: Int,
) {
  require columns.size == due.size, costs.size == due.size
  require every row in 0..due.size { (columns[row] is not none) == closes(pairings, due[row]) }
  require every row in 0..due.size { due[row].is_dear(on, amount) == (costs[row].first >= least) }
  claim dear_ones_closed(pairings, due, on, amount) == matching.served(columns, costs, least).size
}

proof fn beats_rival(
  open_units: [OpenUnit],
  ready: [Machine],
  window: Window,
  due: [OpenUnit],
  costs: [Cost],
  chosen: [Int?],
  ours: [Pairing],
  rival: [Pairing],
  amount: Price,
) {
  require is_queue(due, open_units, window),
    is_ranked(due, window.on, costs, 0),
    is_use_of(rival, ready)
  require chosen.size == due.size,
    matching.serves_the_most(chosen, costs, ready.size, permitted_pairs(due, ready))
  require every row in 0..due.size { (chosen[row] is not none) == closes(ours, due[row]) }
  claim dear_ones_closed(rival, open_units, window.on, amount)
    <= dear_ones_closed(ours, open_units, window.on, amount)

  spec least = least_rank(due, window.on, costs, amount)
  spec columns = due.map(open => column_for(rival, ready, open))
  is_a_matching(rival, ready, due)

  // The dear units are just those from that rank up.
  prove every row in 0..due.size {
    due[row].is_dear(window.on, amount) == (costs[row].first >= least)
  }

  prove matching.served(columns, costs, least).size <= matching.served(chosen, costs, least).size
  counts_the_served(rival, due, window.on, amount, columns, costs, least)
  counts_the_served(ours, due, window.on, amount, chosen, costs, least)
}

proof fn stops_the_dearest_rent(
  open_units: [OpenUnit],
  ready: [Machine],
  window: Window,
  due: [OpenUnit],
  costs: [Cost],
  chosen: [Int?],
  ours: [Pairing],
) {
  require is_queue(due, open_units, window), is_ranked(due, window.on, costs, 0)
  require chosen.size == due.size,
    matching.serves_the_most(chosen, costs, ready.size, permitted_pairs(due, ready))
  require every row in 0..due.size { (chosen[row] is not none) == closes(ours, due[row]) }
  claim every rival: List<Pairing> {
    every amount: Price {
      if is_use_of(rival, ready) {
        dear_ones_closed(rival, open_units, window.on, amount)
          <= dear_ones_closed(ours, open_units, window.on, amount)
      }
    }
  } by {
    beats_rival(open_units, ready, window, due, costs, chosen, ours, rival, amount)
  }
}
