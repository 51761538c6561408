// The cheapest way to give rows their own columns, where some pairs are forbidden and a row may go
// without. This is the Hungarian method, by shortest augmenting paths. The library's
// `graph.min_cost_assignment` takes 32-bit costs, which can't hold several ranked concerns.
part proofs/matching

// Costs compare field by field, so no amount of a later one outweighs any of an earlier one.
pub data Cost { first: Int = 0, second: Int = 0, third: Int = 0, fourth: Int = 0, fifth: Int = 0 }
pub Cost is Ordered

fn Cost.plus(self, other: Cost) -> Cost {
  Cost {
    first: @first + other.first,
    second: @second + other.second,
    third: @third + other.third,
    fourth: @fourth + other.fourth,
    fifth: @fifth + other.fifth,
  }
}

fn Cost.minus(self, other: Cost) -> Cost {
  Cost {
    first: @first - other.first,
    second: @second - other.second,
    third: @third - other.third,
    fourth: @fourth - other.fourth,
    fifth: @fifth - other.fifth,
  }
}

// Returns each row's column. `skip_costs` has each row's cost of going without, and `pair_cost` is
// none for a forbidden pair. It's quickest if the rows that are dearest to skip come first.
// Ties go to earlier columns: none is left free that would cost a row no more than its later one.
// `firsts` is only for the proof, and lists the `first` field of each pair's cost.
pub fn cheapest(
  skip_costs: [Cost],
  columns: Size,
  pair_cost: fn(Int, Int) -> Cost?,
  firsts: ProofOnly<List<List<Int?>>>,
) -> List<Int?> {
  proved require every row in 0..skip_costs.size {
    every column in 0..columns { pair_cost(row, column)?.first == entry(firsts, row, column) }
  }

  claim result.size == skip_costs.size and is_one_to_one(result, columns)

  // For any cost of skipping, no other matching serves more of the rows that cost that much or
  // more.
  claim if are_free(firsts, skip_costs.size, columns) {
    serves_the_most(result, skip_costs, columns, firsts)
  }

  var matching = Matching {
    column_of: List.filled(skip_costs.size, none),
    row_of: List.filled(columns, none),
    row_offsets: List.filled(skip_costs.size, Cost {}),
    column_offsets: List.filled(columns, Cost {}),
    firsts,
  }

  for row in 0..skip_costs.size {
    // The rows so far are matched at the least cost.
    invariant matching.is_balanced(row, skip_costs)

    spec before = matching
    path = matching.shortest_path(row, skip_costs, pair_cost)
    matching.shift_offsets(row, path)
    matching.move_along(proof_only(row), path)
    proof stays_balanced(before, matching, row, path, skip_costs)
  }

  proof balanced_serves_the_most(matching, skip_costs)
  matching.column_of
}

pub spec fn entry(firsts: [List<Int?>], row: Int, column: Int) -> Int? {
  if 0 <= row < firsts.size and 0 <= column < firsts[row].size { firsts[row][column] } else { none }
}

// No pair has any `first` cost, so only skipping a row does.
pub spec fn are_free(firsts: [List<Int?>], rows: Int, columns: Int) -> Bool {
  every row in 0..rows {
    every column in 0..columns { (entry(firsts, row, column) else 0) == 0 }
  }
}

pub spec fn is_matching(column_of: [Int?], columns: Int, firsts: [List<Int?>]) -> Bool {
  is_one_to_one(column_of, columns) and every row in 0..column_of.size {
    if column_of[row] is some(column) { entry(firsts, row, column) is not none }
  }
}

// The rows that have a column, of those that cost at least `least` to skip.
pub spec fn served(column_of: [Int?], skip_costs: [Cost], least: Int) -> [Int] {
  range_list(0, min(column_of.size, skip_costs.size))
    .filter(row => column_of[row] is not none and skip_costs[row].first >= least)
}

pub spec fn serves_the_most(
  column_of: [Int?],
  skip_costs: [Cost],
  columns: Int,
  firsts: [List<Int?>],
) -> Bool {
  every rival: List<Int?> {
    every least: Int {
      if least > 0 and is_matching(rival, columns, firsts) {
        served(rival, skip_costs, least).size <= served(column_of, skip_costs, least).size
      }
    }
  }
}

// Each row has one of the columns or none, and no two have the same.
pub spec fn is_one_to_one(column_of: [Int?], columns: Int) -> Bool {
  every row in 0..column_of.size {
    if column_of[row] is some(column) {
      0 <= column < columns and every other in 0..row { column_of[other] != some(column) }
    }
  }
}

// The cheapest matching of the rows that have been added so far. A pair's cost, less the offsets of
// its row and its column, is never negative, and is zero if the pair is matched. That's what lets
// Dijkstra's algorithm find the paths.
type Matching {
  column_of: List<Int?>,
  row_of: List<Int?>,
  row_offsets: List<Cost>,
  column_offsets: List<Cost>,
  firsts: ProofOnly<List<List<Int?>>>,
}

// How a search reached a column.
data Step { from_row: Int, distance: Cost }

// A new row takes a column, whose row takes another, and so on, until one of these happens.
type End = free_column(Int) | skipped_row(Int)

// `passed` has the matched columns that were nearer than the end.
data Path {
  steps: List<Step?>,
  passed: List<Int>,
  end: End,
  distance: Cost,
  turns: ProofOnly<List<Int>>,  // Each column's place in `passed`, or -1.
}

fn Matching.shortest_path(
  self,
  start: Int,
  skip_costs: [Cost],
  pair_cost: fn(Int, Int) -> Cost?,
) -> Path {
  proved require every row in 0..@column_of.size {
    every column in 0..@row_of.size { pair_cost(row, column)?.first == entry(@firsts, row, column) }
  }

  proved require @is_balanced(start, skip_costs) and start < skip_costs.size
  claim @is_shortest(start, result, skip_costs)

  // It goes through the columns once, and once more for each that it passes.
  claim result.passed.size <= start
  claim terminates

  var path = Path {
    steps: List.filled(@row_of.size, none),
    passed: [],
    end: :skipped_row(start),
    distance: skip_costs[start],
    turns: proof_only(@row_of.map(_ => -1)),
  }

  var is_passed = List.filled(@row_of.size, false), row = start, base = Cost {}
  loop {
    invariant @is_searching(start, path, skip_costs, is_passed, row, base, 0)
    decreases start - path.passed.size

    proof passes_earlier_rows(self, start, path, skip_costs)

    // Any column that's no nearer than the best end so far can be ignored.
    var nearest: Int? = none, nearest_distance = path.distance
    for column, holder in @row_of {
      invariant @is_searching(start, path, skip_costs, is_passed, row, base, column)
      invariant every each in 0..column {
        if path.has_reached(each) and not path.has_passed(each) and @row_of[each] is not none {
          nearest_distance.first <= path.distance_to(each)
        }
      }

      invariant match nearest {
        none => path.distance.first <= nearest_distance.first
        some(each) => each < column
          and path.has_reached(each)
          and not path.has_passed(each)
          and path.distance_to(each) == nearest_distance.first
      }

      if is_passed[column] { continue }
      if pair_cost(row, column) is some(cost) {
        distance = base.plus(cost).minus(@column_offsets[column])
        if not (path.steps[column] is some(known) and known.distance <= distance) {
          path.steps[column] = Step { from_row: row, distance }
        }
      }

      step = path.steps[column] else continue
      if holder is none {
        // Free columns have no offsets, so this keeps the first of a row's cheapest.
        if step.distance < path.distance { path.end_at(:free_column(column), step.distance) }
      } else if step.distance < nearest_distance {
        nearest = column
        nearest_distance = step.distance
      }
    }

    column = nearest else return path
    if nearest_distance >= path.distance { return path }

    is_passed[column] = true
    path.turns = proof_only(path.turns.with_item_at(column, path.passed.size))
    path.passed.push(column)
    row = @row_of[column] else panic("only a matched column is passed")
    base = nearest_distance.minus(@row_offsets[row])
    skipping = base.plus(skip_costs[row])
    if skipping < path.distance { path.end_at(:skipped_row(row), skipping) }
  }
}

fn Path.end_at(edit self, end: End, distance: Cost) {
  @end = end
  @distance = distance
}

fn Path.step_to(self, column: Int) -> Step { @steps[column] else panic("the search reached it") }

// Makes every pair on the path cost zero after its offsets, and keeps the others from going below.
fn Matching.shift_offsets(edit self, start: Int, path: Path) {
  proved require @is_linked() and @leads_back(start, path)
  claim (old self).is_shifted(self, start, path, path.passed.size)

  @row_offsets[start] = path.distance
  for at, column in path.passed {
    invariant (old self).is_shifted(self, start, path, at)

    row = @row_of[column] else panic("only a matched column is passed")
    slack = path.distance.minus(path.step_to(column).distance)
    @row_offsets[row] = @row_offsets[row].plus(slack)
    @column_offsets[column] = @column_offsets[column].minus(slack)
  }
}

// Works back from the end of the path, giving each column to the row that reached it.
fn Matching.move_along(edit self, start: ProofOnly<Int>, path: Path) {
  proved require @is_linked() and @leads_back(start, path)
  claim @is_linked() and (old self).is_moved(self, path)
  claim @held_by(start) >= 0 or (path.end is :skipped_row(row) and row == start)

  var vacant: Int? = match path.end {
    :free_column(column) => column
    :skipped_row(row) => @column_of[row].take()
  }

  while vacant is some(column) {
    invariant every row in 0..@column_of.size {
      if @column_of[row] is some(held) {
        0 <= held < @row_of.size and @row_of[held] == some(row) and vacant != some(held)
      }
    }

    invariant every held in 0..@row_of.size {
      if @row_of[held] is some(row) and vacant != some(held) {
        0 <= row < @column_of.size and @column_of[row] == some(held)
      }
    }

    invariant match vacant {
      none => @held_by(start) >= 0 or (path.end is :skipped_row(row) and row == start)
      some(next) => path.may_hand_over(next) and every row in 0..@column_of.size {
        if not path.has_passed(next) or path.turn((old self).held_by(row)) < path.turn(next) {
          @column_of[row] == (old @column_of)[row]
        }
      }
    }

    row = path.step_to(column).from_row
    @row_of[column] = row
    vacant = replace(edit @column_of[row], column)
  }
}
