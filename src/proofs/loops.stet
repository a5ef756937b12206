part of loops

// Partway around a loop, a pattern matches except that one column has lent a cell to another.
spec fn is_partway(puzzle: Puzzle, pattern: Pattern, lender: Int, borrower: Int) -> Bool {
  fits(puzzle, pattern)
    and every row, count in puzzle.row_counts {
      count == range_list(0, puzzle.width()).sum(column => Int(is_filled(pattern, row, column)))
    }
    and every column, count in puzzle.column_counts {
      count - Int(column == lender) + Int(column == borrower)
        == range_list(0, puzzle.height()).sum(row => Int(is_filled(pattern, row, column)))
    }
    and every row in 0..puzzle.height() {
      every column in 0..puzzle.width() {
        not puzzle.has_mark(
          row,
          column,
          if is_filled(pattern, row, column) { :empty } else { :filled },
        )
      }
    }
}

proof fn move_passes_the_surplus_on(
  puzzle: Puzzle,
  before: Pattern,
  after: Pattern,
  move: Move,
  lender: Int,
) {
  require is_partway(puzzle, before, lender, move.emptied), is_allowed(puzzle, before, move)
  require after == before.with_item_at(
    move.row,
    before[move.row].with_item_at(move.emptied, false).with_item_at(move.filled, true),
  )
  claim is_partway(puzzle, after, lender, move.filled)

  rows = range_list(0, puzzle.height())
  columns = range_list(0, puzzle.width())
  sum_differs_at(
    columns,
    move.emptied,
    at => Int(is_filled(before, move.row, at)),
    at => Int(at != move.emptied and is_filled(before, move.row, at)),
  )
  sum_differs_at(
    columns,
    move.filled,
    at => Int(at != move.emptied and is_filled(before, move.row, at)),
    at => Int(is_filled(after, move.row, at)),
  )

  prove every column in 0..puzzle.width() {
    rows.sum(at => Int(is_filled(after, at, column)))
      == rows.sum(at => Int(is_filled(before, at, column)))
        - Int(column == move.emptied)
        + Int(column == move.filled)
  } by {
    sum_differs_at(
      rows,
      move.row,
      at => Int(is_filled(before, at, column)),
      at => Int(is_filled(after, at, column)),
    )
  }
}

pub proof fn one_loop_is_enough(puzzle: Puzzle, pattern: Pattern, entry: [Loop]) {
  require matches_lines(puzzle, pattern), puzzle.diagonal_counts.is_empty()
  require entry.size == 1, is_loop(puzzle, pattern, entry[0])
  claim is_entry(puzzle, pattern, entry) and can_exchange(puzzle, pattern, entry)

  other = exchange(puzzle, pattern, entry[0])
  prove matches(puzzle, other) and differ_just_in(puzzle, pattern, other, entry)
}
