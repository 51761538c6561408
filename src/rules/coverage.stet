// Gives as many rows as possible their own columns, earlier rows first, and keeps that up as rows
// and columns are taken away. Unlike `matching`, it has no costs, so it's quick enough to mend
// thousands of times.
import bitset { BitSet }

// Once it's settled, a row only goes without if the earlier rows that have columns can't make room
// for it. So for any weights that fall from row to row, no other choice covers more weight.
pub type Coverage { rows: BitSet, columns: BitSet, column_of: List<Int?>, row_of: List<Int?> }

// `allowed` has the columns that each row may take. Every later call is given the same.
pub fn Coverage.new(allowed: [BitSet], columns: Size) -> Coverage {
  var coverage = Coverage {
    rows: BitSet.new().complement(allowed.size),
    columns: BitSet.new().complement(columns),
    column_of: List.filled(allowed.size, none),
    row_of: List.filled(columns, none),
  }

  coverage.settle(allowed)
  coverage
}

pub fn Coverage.uncovered_rows(self) -> List<Size> {
  @rows.list().filter(row => @column_of[row] is none)
}

pub fn Coverage.unused_columns(self) -> List<Size> {
  @columns.list().filter(column => @row_of[column] is none)
}

// Returns the coverage of what's left without that row and that column.
pub fn Coverage.without(take self, row: Int, column: Int, allowed: [BitSet]) -> Coverage {
  var rest = self
  rest.rows.remove(row)
  rest.columns.remove(column)
  if rest.column_of[row].take() is some(freed) { rest.row_of[freed] = none }
  if rest.row_of[column].take() is some(bereft) { rest.column_of[bereft] = none }
  rest.settle(allowed)
  rest
}

// A search that fails has only seen columns that earlier rows need, so the later ones skip those.
// After `without`, only a few succeed, so all of them together pass each row a few times.
fn Coverage.settle(edit self, allowed: [BitSet]) {
  var worth_trying = copy @columns, reached_from = List.filled(@row_of.size, 0)
  for row in @rows.list() {
    if @column_of[row] is not none { continue }
    var unseen = copy worth_trying
    match @search(row, allowed, edit unseen, edit reached_from) {
      some(end) => @move_along(end, reached_from)
      none => worth_trying = unseen
    }
  }
}

// `start` takes a column, whose row takes another, and so on. Returns where that should end: at an
// unused column, or else at that of the last row that it can reach, if that comes after `start`.
fn Coverage.search(
  self,
  start: Int,
  allowed: [BitSet],
  edit unseen: BitSet,
  edit reached_from: List<Int>,
) -> Int? {
  var to_visit: List<Int> = [start], last_row = start
  while to_visit.pop() is some(row) {
    if not allowed[row].has_any(unseen) { continue }
    var reached = copy allowed[row]
    reached.retain_all(unseen)
    unseen.remove_all(reached)
    for column in reached.iter() {
      reached_from[column] = row
      holder = @row_of[column] else return column
      last_row = max(last_row, holder)
      to_visit.push(holder)
    }
  }

  @column_of[last_row]  // `start` has none.
}

// Works back from the end, giving each column to the row that reached it.
fn Coverage.move_along(edit self, end: Int, reached_from: [Int]) {
  if @row_of[end] is some(loser) { @column_of[loser] = none }

  var vacant: Int? = end
  while vacant is some(column) {
    row = reached_from[column]
    @row_of[column] = row
    vacant = replace(edit @column_of[row], column)
  }
}
