part of miscount

// The pattern that fills just the cells with this mark.
spec fn filled_where(puzzle: Puzzle, mark: Mark) -> Pattern {
  claim fits(puzzle, result)
  claim every row: Int {
    every column: Int {
      is_filled(result, row, column) == puzzle.has_mark(row, column, mark)
    }
  }

  range_list(0, puzzle.height())
    .map(row => range_list(0, puzzle.width()).map(column => puzzle.has_mark(row, column, mark)))
}

proof fn marks_bound_the_count(puzzle: Puzzle, pattern: Pattern, diagonal: Diagonal) {
  require matches_lines(puzzle, pattern)
  claim marked_on(puzzle, diagonal, :filled) <= filled_on(pattern, diagonal)
  claim filled_on(pattern, diagonal)
    <= marked_on(puzzle, diagonal, :filled) + marked_on(puzzle, diagonal, :undecided)
}
