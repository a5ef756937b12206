part of solver

// An entry for the settled puzzle is one for the puzzle that was given.
proof fn entries_carry_over(puzzle: Puzzle, settled: Puzzle, pattern: Pattern, listed: [Entry]) {
  require every other: Pattern { matches(settled, other) == matches(puzzle, other) }
  require settled.height() == puzzle.height(), settled.width() == puzzle.width()
  require every row in 0..puzzle.height() {
    every column in 0..puzzle.width() {
      if settled.has_mark(row, column, :undecided) { puzzle.has_mark(row, column, :undecided) }
    }
  }

  require can_all_exchange(settled, pattern, listed)

  claim can_all_exchange(puzzle, pattern, listed)
}
