// The cheapest way to give rows their own columns, where some pairs are forbidden and a row may go
// without. This is the Hungarian method, by shortest augmenting paths. The library's
// `graph.min_cost_assignment` takes 32-bit costs, which can't hold several ranked concerns.

// Costs compare field by field, so no amount of a later one outweighs any of an earlier one.
pub data Cost { first: Int = 0, second: Int = 0, third: Int = 0, fourth: Int = 0 }
pub Cost is Ordered

fn Cost.plus(self, other: Cost) -> Cost {
  Cost {
    first: @first + other.first,
    second: @second + other.second,
    third: @third + other.third,
    fourth: @fourth + other.fourth,
  }
}

fn Cost.minus(self, other: Cost) -> Cost {
  Cost {
    first: @first - other.first,
    second: @second - other.second,
    third: @third - other.third,
    fourth: @fourth - other.fourth,
  }
}

// Returns each row's column. `skip_costs` has each row's cost of going without, and `pair_cost` is
// none for a forbidden pair. It's quickest if the rows that are dearest to skip come first.
pub fn cheapest(skip_costs: [Cost], columns: Size, pair_cost: fn(Int, Int) -> Cost?) -> List<Int?> {
  claim result.size == skip_costs.size and is_one_to_one(result, columns)

  var matching = Matching {
    column_of: List.filled(skip_costs.size, none),
    row_of: List.filled(columns, none),
    row_offsets: List.filled(skip_costs.size, Cost {}),
    column_offsets: List.filled(columns, Cost {}),
  }

  for row in 0..skip_costs.size {
    invariant matching.column_of.size == skip_costs.size and matching.row_of.size == columns
    invariant matching.is_linked()

    path = matching.shortest_path(row, skip_costs, pair_cost)
    matching.shift_offsets(row, path)
    matching.move_along(path)
  }

  matching.column_of
}

// Each row has one of the columns or none, and no two have the same.
pub spec fn is_one_to_one(column_of: [Int?], columns: Int) -> Bool {
  every row in 0..column_of.size {
    if column_of[row] is some(column) {
      0 <= column < columns and every other in 0..row { column_of[other] != some(column) }
    }
  }
}

spec fn Matching.is_linked(self) -> Bool {
  every row in 0..@column_of.size {
    if @column_of[row] is some(column) {
      0 <= column < @row_of.size and @row_of[column] == some(row)
    }
  }
}

// The cheapest matching of the rows that have been added so far. A pair's cost, less the offsets of
// its row and its column, is never negative, and is zero if the pair is matched. That's what lets
// Dijkstra's algorithm find the paths.
type Matching {
  column_of: List<Int?>,
  row_of: List<Int?>,
  row_offsets: List<Cost>,
  column_offsets: List<Cost>,
}

// How a search reached a column.
data Step { from_row: Int, distance: Cost }

// A new row takes a column, whose row takes another, and so on, until one of these happens.
type End = free_column(Int) | skipped_row(Int)

// `passed` has the matched columns that were nearer than the end.
data Path { steps: List<Step?>, passed: List<Int>, end: End, distance: Cost }

fn Matching.shortest_path(
  self,
  start: Int,
  skip_costs: [Cost],
  pair_cost: fn(Int, Int) -> Cost?,
) -> Path {
  claim if result.end is :free_column(column) {
    0 <= column < @row_of.size and @row_of[column] is none
  }

  var path = Path {
    steps: List.filled(@row_of.size, none),
    passed: [],
    end: :skipped_row(start),
    distance: skip_costs[start],
  }

  var is_passed = List.filled(@row_of.size, false), row = start, base = Cost {}
  loop {
    // Any column that's no nearer than the best end so far can be ignored.
    var nearest: Int? = none, nearest_distance = path.distance
    for column, holder in @row_of {
      if is_passed[column] { continue }
      if pair_cost(row, column) is some(cost) {
        distance = base.plus(cost).minus(@column_offsets[column])
        if not (path.steps[column] is some(known) and known.distance <= distance) {
          path.steps[column] = Step { from_row: row, distance }
        }
      }

      step = path.steps[column] else continue
      if holder is none {
        if step.distance < path.distance { path.end_at(:free_column(column), step.distance) }
      } else if step.distance < nearest_distance {
        nearest = column
        nearest_distance = step.distance
      }
    }

    column = nearest else return path
    if nearest_distance >= path.distance { return path }

    is_passed[column] = true
    path.passed.push(column)
    row = @row_of[column] else panic("only a matched column is passed")
    base = nearest_distance.minus(@row_offsets[row])
    skipping = base.plus(skip_costs[row])
    if skipping < path.distance { path.end_at(:skipped_row(row), skipping) }
  }
}

fn Path.end_at(edit self, end: End, distance: Cost) {
  @end = end
  @distance = distance
}

fn Path.step_to(self, column: Int) -> Step { @steps[column] else panic("the search reached it") }

// Makes every pair on the path cost zero after its offsets, and keeps the others from going below.
fn Matching.shift_offsets(edit self, start: Int, path: Path) {
  @row_offsets[start] = path.distance
  for column in path.passed {
    row = @row_of[column] else panic("only a matched column is passed")
    slack = path.distance.minus(path.step_to(column).distance)
    @row_offsets[row] = @row_offsets[row].plus(slack)
    @column_offsets[column] = @column_offsets[column].minus(slack)
  }
}

// Works back from the end of the path, giving each column to the row that reached it.
fn Matching.move_along(edit self, path: Path) {
  proved require @is_linked()
  proved require if path.end is :free_column(column) {
    0 <= column < @row_of.size and @row_of[column] is none
  }

  claim @is_linked() and @column_of.size == old @column_of.size and @row_of.size == old @row_of.size

  var vacant: Int? = match path.end {
    :free_column(column) => column
    :skipped_row(row) => @column_of[row].take()
  }

  while vacant is some(column) {
    invariant @is_linked()
      and @column_of.size == old @column_of.size
      and @row_of.size == old @row_of.size
    invariant every row in 0..@column_of.size { vacant is none or @column_of[row] != vacant }

    row = path.step_to(column).from_row
    @row_of[column] = row
    vacant = replace(edit @column_of[row], column)
  }
}
