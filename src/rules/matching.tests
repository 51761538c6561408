import random

// Tries every way to match the rows from `row` on.
fn least_total(skip_costs: [Cost], costs: [List<Cost?>], row: Int, taken: [Int]) -> Cost {
  if row == skip_costs.size { return Cost {} }
  var least = skip_costs[row].plus(least_total(skip_costs, costs, row + 1, taken))
  for column, entry in costs[row] {
    cost = entry else continue
    if taken.has(column) { continue }
    least = min(least, cost.plus(least_total(skip_costs, costs, row + 1, taken + [column])))
  }

  least
}

fn cheapest_in(skip_costs: [Cost], columns: Size, costs: [List<Cost?>]) -> List<Int?> {
  spec firsts = costs.map(row => row.map(cost => cost?.first))
  cheapest(skip_costs, columns, (row, column) => costs[row][column], proof_only(firsts))
}

// Small numbers make many ties.
fn random_cost(edit rng: random.Rng) -> Cost {
  Cost {
    first: rng.below(3),
    second: rng.below(2),
    third: rng.below(20),
    fourth: rng.below(2),
    fifth: rng.below(3),
  }
}

test "no other matching is cheaper" {
  var rng = random.new(1)
  for _ in 0..3_000 {
    (rows, columns) = (rng.below(7), rng.below(6))
    skip_costs = List.filled_by(rows, _ => random_cost(edit rng).plus(Cost { first: 1 }))
    costs: List<List<Cost?>> = List.filled_by(rows, _ => {
      List.filled_by(columns, _ => if rng.below(3) == 0 {
        none
      } else {
        some(random_cost(edit rng))
      })
    })

    var total = Cost {}, taken = Set<Int>()
    for row, chosen in cheapest_in(skip_costs, columns, costs) {
      if chosen is some(column) {
        expect not taken.has(column)
        taken.add(column)
        total = total.plus(costs[row][column] else panic("that pair is forbidden"))
      } else {
        total = total.plus(skip_costs[row])
      }
    }

    expect total == least_total(skip_costs, costs, 0, [])
  }
}

test "a row moves over, at any lesser cost, to let another in" {
  costs: List<List<Cost?>> = [[Cost {}, Cost { second: 1_000_000 }], [Cost {}, none]]
  chosen = cheapest_in([Cost { first: 2 }, Cost { first: 1 }], 2, costs)
  expect chosen == [some(1), some(0)]
}

test "no row passes over a free column that would cost it no more" (seed: u64) {
  var rng = random.new(seed)
  for rows in 0..20 {
    columns = rng.below(30)
    few = List.filled_by(3, _ => random_cost(edit rng))
    skip_costs = List.filled_by(rows, _ => Cost { first: 1 + rng.below(3) })
    costs: List<List<Cost?>> =
      List.filled_by(rows, _ => List.filled_by(columns, _ => copy few.get(rng.below(6))))

    chosen = cheapest_in(skip_costs, columns, costs)
    for row, held in chosen {
      column = held else continue
      paid = costs[row][column] else panic("that pair is forbidden")
      for earlier in 0..column {
        if costs[row][earlier] is some(cost) and cost <= paid { expect chosen.has(some(earlier)) }
      }
    }
  }
}
