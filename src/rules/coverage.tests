import random
import ./matching { Cost }

// The planner's matching is proved to serve the most rows of each rank or higher. With a rank for
// each row, only one set of rows does that.
fn left_by_the_planner(allowed: [BitSet], rows: [Int], columns: [Int]) -> List<Int> {
  spec firsts =
    rows.map(row => columns.map(column => if allowed[row].has(column) { some(0) } else { none }))

  chosen = matching.cheapest(
    List.filled_by(rows.size, at => Cost { first: rows.size - at }),
    columns.size,
    (row, column) => if allowed[rows[row]].has(columns[column]) { some(Cost {}) } else { none },
    proof_only(firsts),
  )
  List.filled_by(rows.size, at => at).filter(at => chosen[at] is none).map(at => rows[at])
}

fn numbers(size: Size) -> List<Int> { List.filled_by(size, at => at) }

test "an earlier row takes a later one's column, through any rows between" {
  allowed = [BitSet.of([0, 1]), BitSet.of([1, 2]), BitSet.of([2]), BitSet.new()]
  coverage = Coverage(allowed, 3)
  expect coverage.uncovered_rows() == [3]
  expect coverage.without(3, 0, allowed).uncovered_rows() == [2]
}

test "as rows and columns go, the rest are covered as they would be afresh" (seed: u64) {
  set_time_limit(2m)
  var rng = random.new(seed)
  most = [4, 8, 20, 80][rng.below(4)]
  var rows = numbers(rng.below(most)), columns = numbers(rng.below(most))
  choices = 1 + rng.below(5)
  allowed = rows.map(_ => {
    var set = BitSet.new()
    for column in 0..columns.size {
      if rng.below(columns.size) < choices { set.add(column) }
    }

    set
  })

  var coverage = Coverage(allowed, columns.size)
  loop {
    expect coverage.uncovered_rows().map(row => Int(row))
      == left_by_the_planner(allowed, rows, columns)

    used = rows.filter_map(row => coverage.column_of[row])
    expect (used + coverage.unused_columns().map(column => Int(column))).sorted() == columns
    for row in rows {
      if coverage.column_of[row] is some(column) { expect allowed[row].has(column) }
    }

    if rows.is_empty() or columns.is_empty() { break }
    (row, column) = (rows.remove(rng.below(rows.size)), columns.remove(rng.below(columns.size)))
    coverage = coverage.without(row, column, allowed)
  }
}
