// The counting argument behind each proof that some pattern can't exist.
//
// Give each row and column a weight, and let a cell weigh its row's weight minus its column's. The
// counts then fix the total weight of the filled cells, whichever cells those are.
import ./pattern { Pattern, is_filled, matches_lines }
import ./puzzle { Count, Puzzle }

pub spec data Weights { rows: List<Int>, columns: List<Int> }

pub spec fn weight_of(weights: [Int], line: Int) -> Int { weights.get(line) else 0 }

pub spec fn cell_weight(pattern: Pattern, weights: Weights, row: Int, column: Int) -> Int {
  if_filled(pattern, row, column, weight_of(weights.rows, row) - weight_of(weights.columns, column))
}

pub spec fn weight_in_row(pattern: Pattern, weights: Weights, row: Int) -> Int {
  range_list(0, weights.columns.size).sum(column => cell_weight(pattern, weights, row, column))
}

pub spec fn total_weight(pattern: Pattern, weights: Weights) -> Int {
  range_list(0, weights.rows.size).sum(row => weight_in_row(pattern, weights, row))
}

pub spec fn weighted_count(counts: [Count], weights: [Int], line: Int) -> Int {
  weight_of(weights, line) * (counts.get(line) else 0)
}

pub spec fn weighted_sum(counts: [Count], weights: [Int]) -> Int {
  range_list(0, counts.size).sum(line => weighted_count(counts, weights, line))
}

spec fn if_filled(pattern: Pattern, row: Int, column: Int, weight: Int) -> Int {
  if is_filled(pattern, row, column) { weight } else { 0 }
}

pub proof fn counts_fix_the_weight(puzzle: Puzzle, pattern: Pattern, weights: Weights) {
  require matches_lines(puzzle, pattern)
  require weights.rows.size == puzzle.height(), weights.columns.size == puzzle.width()
  claim total_weight(pattern, weights)
    == weighted_sum(puzzle.row_counts, weights.rows)
      - weighted_sum(puzzle.column_counts, weights.columns)

  rows = range_list(0, puzzle.height())
  columns = range_list(0, puzzle.width())
  prove every row in rows {
    weighted_count(puzzle.row_counts, weights.rows, row) - weight_in_row(pattern, weights, row)
      == columns.sum(column => if_filled(pattern, row, column, weight_of(weights.columns, column)))
  } by {
    sum_scaled(
      columns,
      weight_of(weights.rows, row),
      column => Int(is_filled(pattern, row, column)),
      column => if_filled(pattern, row, column, weight_of(weights.rows, row)),
    )
  }

  prove every column in columns {
    weighted_count(puzzle.column_counts, weights.columns, column)
      == rows.sum(row => if_filled(pattern, row, column, weight_of(weights.columns, column)))
  } by {
    sum_scaled(
      rows,
      weight_of(weights.columns, column),
      row => Int(is_filled(pattern, row, column)),
      row => if_filled(pattern, row, column, weight_of(weights.columns, column)),
    )
  }

  sum_by_rows_or_columns(
    rows,
    columns,
    (row, column) => if_filled(pattern, row, column, weight_of(weights.columns, column)),
    row => weighted_count(puzzle.row_counts, weights.rows, row)
      - weight_in_row(pattern, weights, row),
    column => weighted_count(puzzle.column_counts, weights.columns, column),
  )
}
