part of certainty

spec fn never_leads_upward(puzzle: Puzzle, pattern: Pattern, ranks: Ranks) -> Bool {
  ranks.rows.size == puzzle.height()
    and ranks.columns.size == puzzle.width()
    and every row in 0..puzzle.height() {
      every column in 0..puzzle.width() {
        if puzzle.known[row][column] is :undecided {
          if is_filled(pattern, row, column) {
            ranks.rows[row] <= ranks.columns[column]
          } else {
            ranks.rows[row] >= ranks.columns[column]
          }
        }
      }
    }
}

spec fn only_differ_where_level(pattern: Pattern, other: Pattern, ranks: Ranks) -> Bool {
  every row, row_rank in ranks.rows {
    every column, column_rank in ranks.columns {
      row_rank == column_rank or is_filled(other, row, column) == is_filled(pattern, row, column)
    }
  }
}

// With the ranks as weights, `pattern` makes the lightest choice in every unknown cell. The other
// pattern weighs the same in all, so it can't make a heavier choice anywhere.
proof fn other_is_no_heavier(puzzle: Puzzle, pattern: Pattern, other: Pattern, ranks: Ranks) {
  require matches_lines(puzzle, pattern),
    matches_lines(puzzle, other),
    never_leads_upward(puzzle, pattern, ranks)
  claim only_differ_where_level(pattern, other, ranks)

  ranked = Weights { rows: ranks.rows, columns: ranks.columns }
  weights.counts_fix_the_weight(puzzle, pattern, ranked)
  weights.counts_fix_the_weight(puzzle, other, ranked)
  prove every row in 0..puzzle.height() {
    weights.weight_in_row(pattern, ranked, row) <= weights.weight_in_row(other, ranked, row)
  }

  equal_term_by_term(
    puzzle.height(),
    row => weights.weight_in_row(pattern, ranked, row),
    row => weights.weight_in_row(other, ranked, row),
  )
  prove every row in 0..puzzle.height() {
    every column in 0..puzzle.width() {
      weights.cell_weight(pattern, ranked, row, column)
        == weights.cell_weight(other, ranked, row, column)
    }
  } by {
    equal_term_by_term(
      puzzle.width(),
      at => weights.cell_weight(pattern, ranked, row, at),
      at => weights.cell_weight(other, ranked, row, at),
    )
  }
}

proof fn equal_term_by_term(size: Int, low: fn(Int) -> Int, high: fn(Int) -> Int) {
  require every at in 0..size { low(at) <= high(at) }
  require range_list(0, size).sum(low) >= range_list(0, size).sum(high)
  claim every at in 0..size { low(at) == high(at) }
  decreases size

  if size > 0 { equal_term_by_term(size - 1, low, high) }
}
