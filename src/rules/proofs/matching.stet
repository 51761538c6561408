// The proof that no matching serves more of the rows that are dearest to skip. It follows only each
// cost's `first` field: the others break ties, so they can't spoil an order on that one.
part of matching

// ## Between searches

spec fn Matching.is_linked(self) -> Bool {
  @row_offsets.size == @column_of.size
    and @column_offsets.size == @row_of.size
    and (every row in 0..@column_of.size {
      if @column_of[row] is some(column) {
        0 <= column < @row_of.size and @row_of[column] == some(row)
      }
    })
    and (every column in 0..@row_of.size {
      if @row_of[column] is some(row) {
        0 <= row < @column_of.size and @column_of[row] == some(column)
      }
    })
}

spec fn Matching.row_offset(self, row: Int) -> Int { @row_offsets.get(row)?.first else 0 }

spec fn Matching.column_offset(self, column: Int) -> Int {
  @column_offsets.get(column)?.first else 0
}

// The offsets show that the first `added` rows are matched at the least cost.
spec fn Matching.is_balanced(self, added: Int, skip_costs: [Cost]) -> Bool {
  @is_linked()
    and 0 <= added <= @column_of.size
    and @column_of.size == skip_costs.size
    and (every row in added..@column_of.size { @column_of[row] is none })
    and (every column in 0..@row_of.size {
      if @row_of[column] is none { @column_offset(column) == 0 }
    })
    and (every row in 0..added {
      @row_offset(row) <= skip_costs[row].first and match @column_of[row] {
        none => @row_offset(row) == skip_costs[row].first
        some(column) => entry(@firsts, row, column) is some(cost)
          and @row_offset(row) + @column_offset(column) == cost
      }
    })
    and (every row in 0..added {
      every column in 0..@row_of.size {
        if entry(@firsts, row, column) is some(cost) {
          @row_offset(row) + @column_offset(column) <= cost
        }
      }
    })
}

// ## During a search

spec fn Path.turn(self, column: Int) -> Int { @turns.get(column) else -1 }
spec fn Path.has_passed(self, column: Int) -> Bool { @turn(column) >= 0 }

spec fn Path.has_reached(self, column: Int) -> Bool {
  0 <= column < @steps.size and @steps[column] is not none
}

spec fn Path.distance_to(self, column: Int) -> Int {
  if 0 <= column < @steps.size and @steps[column] is some(step) { step.distance.first } else { 0 }
}

spec fn Matching.held_by(self, row: Int) -> Int {
  if 0 <= row < @column_of.size and @column_of[row] is some(column) { column } else { -1 }
}

// The search has visited its start, and the row of each column that it has passed.
spec fn Matching.is_visited(self, start: Int, path: Path, row: Int) -> Bool {
  row == start or path.has_passed(@held_by(row))
}

spec fn Matching.base_of(self, start: Int, path: Path, row: Int) -> Int {
  if row == start { 0 } else { path.distance_to(@held_by(row)) - @row_offset(row) }
}

// Each step comes from a row that was visited earlier, so following them leads back to the start.
spec fn Matching.leads_back(self, start: Int, path: Path) -> Bool {
  0 <= start < @column_of.size
    and @column_of[start] is none
    and path.steps.size == @row_of.size
    and path.turns.size == @row_of.size
    and (every at in 0..path.passed.size { path.turn(path.passed[at]) == at })
    and (every column in 0..@row_of.size {
      if path.has_passed(column) {
        path.turn(column) < path.passed.size
          and path.passed[path.turn(column)] == column
          and path.has_reached(column)
          and @row_of[column] is not none
      }
    })
    and (every column in 0..@row_of.size {
      if path.steps[column] is some(step) {
        @is_visited(start, path, step.from_row)
          and (not path.has_passed(column)
            or path.turn(@held_by(step.from_row)) < path.turn(column))
      }
    })
    and match path.end {
      :free_column(column) => path.has_reached(column) and @row_of[column] is none
      :skipped_row(row) => @is_visited(start, path, row)
    }
}

// Each distance is that of its steps, and the end is the nearest that has been seen.
spec fn Matching.is_measured(self, start: Int, path: Path, skip_costs: [Cost]) -> Bool {
  path.steps.size == @row_of.size
    and (every column in 0..@row_of.size {
      if path.steps[column] is some(step) {
        entry(@firsts, step.from_row, column) is some(cost)
          and step.distance.first
            == @base_of(start, path, step.from_row) + cost - @column_offset(column)
          and (@row_of[column] is not none or path.distance.first <= step.distance.first)
          and (not path.has_passed(column) or step.distance.first <= path.distance.first)
      }
    })
    and (every row in 0..skip_costs.size {
      if @is_visited(start, path, row) {
        path.distance.first <= @base_of(start, path, row) + skip_costs[row].first
      }
    })
    and match path.end {
      :free_column(column) => path.distance.first == path.distance_to(column)
      :skipped_row(row) => 0 <= row < skip_costs.size
        and path.distance.first == @base_of(start, path, row) + skip_costs[row].first
    }
}

// No step from a visited row is shorter than the known one. `current` has only been tried with the
// columns before `next`.
spec fn Matching.is_explored(self, start: Int, path: Path, current: Int, next: Int) -> Bool {
  every row in 0..@column_of.size {
    every column in 0..@row_of.size {
      if @is_visited(start, path, row)
          and (row != current or column < next or path.has_passed(column))
          and entry(@firsts, row, column) is some(cost) {
        path.has_reached(column)
          and path.distance_to(column) <= @base_of(start, path, row) + cost - @column_offset(column)
      }
    }
  }
}

// The columns that have been passed are no farther than `level`, and the rest are no nearer.
spec fn Path.is_split_at(self, level: Int) -> Bool {
  level <= @distance.first and every column in 0..@steps.size {
    if @has_passed(column) {
      @distance_to(column) <= level
    } else {
      not @has_reached(column) or level <= @distance_to(column)
    }
  }
}

// The search is at `row`, and has tried it with the columns before `next`.
spec fn Matching.is_searching(
  self,
  start: Int,
  path: Path,
  skip_costs: [Cost],
  is_passed: [Bool],
  row: Int,
  base: Cost,
  next: Int,
) -> Bool {
  is_passed.size == @row_of.size
    and (every column in 0..@row_of.size { is_passed[column] == path.has_passed(column) })
    and @leads_back(start, path)
    and @is_measured(start, path, skip_costs)
    and (every column in path.passed { @row_of[column] is not none })
    and @is_explored(start, path, row, next)
    and @is_visited(start, path, row)
    and base.first == @base_of(start, path, row)
    and if row == start {
      path.passed.is_empty()
    } else {
      path.is_split_at(base.first + @row_offset(row))
    }
}

// Each column that has been passed is held by a different one of the earlier rows.
proof fn passes_earlier_rows(ours: Matching, start: Int, path: Path, skip_costs: [Cost]) {
  require ours.is_balanced(start, skip_costs), ours.leads_back(start, path)
  require every column in path.passed { ours.row_of[column] is not none }
  claim path.passed.size <= start

  pigeonhole_in_range(path.passed, column => (ours.row_of.get(column) else none) else -1, 0, start)
}

spec fn Matching.is_shortest(self, start: Int, path: Path, skip_costs: [Cost]) -> Bool {
  @leads_back(start, path)
    and @is_measured(start, path, skip_costs)
    and @is_explored(start, path, start, @row_of.size)
    and path.is_split_at(path.distance.first)
}

// ## After a search

// `after` has the offsets that `shift_offsets` gives, once it has done `done` columns.
spec fn Matching.is_shifted(self, after: Matching, start: Int, path: Path, done: Int) -> Bool {
  after.row_offsets.size == @row_offsets.size
    and after.column_offsets.size == @column_offsets.size
    and (every row in 0..@column_of.size {
      after.row_offset(row)
        == if row == start or 0 <= path.turn(@held_by(row)) < done {
          path.distance.first - @base_of(start, path, row)
        } else {
          @row_offset(row)
        }
    })
    and (every column in 0..@row_of.size {
      after.column_offset(column)
        == if 0 <= path.turn(column) < done {
          @column_offset(column) - path.distance.first + path.distance_to(column)
        } else {
          @column_offset(column)
        }
    })
}

spec fn Path.may_hand_over(self, column: Int) -> Bool {
  @has_passed(column) or (@end is :free_column(last) and last == column)
}

// Each row of `after` is as it was, or has a column that it stepped to, or is the one to be
// skipped.
spec fn Matching.is_moved(self, after: Matching, path: Path) -> Bool {
  after.column_of.size == @column_of.size
    and after.row_of.size == @row_of.size
    and (every column in 0..@row_of.size {
      after.row_of[column] is not none or @row_of[column] is none
    })
    and (every row in 0..@column_of.size {
      after.column_of[row] == @column_of[row] or match after.column_of[row] {
        none => path.end is :skipped_row(skipped) and skipped == row
        some(column) => path.may_hand_over(column)
          and 0 <= column < path.steps.size
          and path.steps[column] is some(step)
          and step.from_row == row
      }
    })
}

proof fn stays_balanced(
  before: Matching,
  after: Matching,
  start: Int,
  path: Path,
  skip_costs: [Cost],
) {
  require before.is_balanced(start, skip_costs)
  require before.is_shortest(start, path, skip_costs)
  require before.is_shifted(after, start, path, path.passed.size)
  require before.is_moved(after, path), after.is_linked(), after.firsts == before.firsts
  require after.held_by(start) >= 0 or (path.end is :skipped_row(row) and row == start)
  claim after.is_balanced(start + 1, skip_costs)
}

// ## At the end

// For a row that a rival serves, a row that's served here: itself if its offset is low, or else the
// one that holds the column that the rival gave it, whose offset is then at least as high.
spec fn Matching.counterpart(self, rival: [Int?], least: Int, row: Int) -> Int {
  if 0 <= row < rival.size
      and @row_offset(row) >= least
      and rival[row] is some(column)
      and 0 <= column < @row_of.size {
    @row_of[column] else -1
  } else {
    row
  }
}

proof fn is_served(column_of: [Int?], skip_costs: [Cost], least: Int, row: Int) {
  require 0 <= row < column_of.size, row < skip_costs.size
  require column_of[row] is not none, skip_costs[row].first >= least
  claim served(column_of, skip_costs, least).has(row)

  prove range_list(0, min(column_of.size, skip_costs.size))[row] == row
}

proof fn no_rival_serves_more(ours: Matching, skip_costs: [Cost], rival: [Int?], least: Int) {
  require ours.is_balanced(skip_costs.size, skip_costs)
  require are_free(ours.firsts, skip_costs.size, ours.row_of.size)
  require least > 0, is_matching(rival, ours.row_of.size, ours.firsts)

  spec theirs = served(rival, skip_costs, least)
  spec mine = served(ours.column_of, skip_costs, least)
  claim theirs.size <= mine.size

  prove every row in theirs {
    0 <= row < skip_costs.size
      and row < rival.size
      and rival[row] is not none
      and skip_costs[row].first >= least
  }

  prove every row in theirs {
    spec other = ours.counterpart(rival, least, row)
    0 <= other < skip_costs.size
      and ours.column_of[other] is not none
      and skip_costs[other].first >= least
      and (ours.row_offset(row) < least
        or (ours.row_offset(other) >= least and ours.column_of[other] == rival[row]))
  }

  prove every row in theirs { mine.has(ours.counterpart(rival, least, row)) } by {
    is_served(ours.column_of, skip_costs, least, ours.counterpart(rival, least, row))
  }

  // No two of their rows have the same counterpart.
  pigeonhole(theirs, row => ours.counterpart(rival, least, row), mine)
}

proof fn balanced_serves_the_most(ours: Matching, skip_costs: [Cost]) {
  require ours.is_balanced(skip_costs.size, skip_costs)

  spec columns = ours.row_of.size
  claim if are_free(ours.firsts, skip_costs.size, columns) {
    serves_the_most(ours.column_of, skip_costs, columns, ours.firsts)
  }

  prove every rival: List<Int?> {
    every least: Int {
      if are_free(ours.firsts, skip_costs.size, columns)
          and least > 0
          and is_matching(rival, columns, ours.firsts) {
        served(rival, skip_costs, least).size <= served(ours.column_of, skip_costs, least).size
      }
    }
  } by {
    no_rival_serves_more(ours, skip_costs, rival, least)
  }
}
