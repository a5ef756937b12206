// A measured diagonal whose count doesn't fit its own cells, which takes no search to see.
import ./diagonal { Diagonal }
import ./puzzle { DiagonalCount, Mark, Puzzle }

// How many of the diagonal's cells have this mark in the puzzle.
pub spec fn marked_on(puzzle: Puzzle, diagonal: Diagonal, mark: Mark) -> Int {
  range_list(0, puzzle.height())
    .sum(row => Int(puzzle.has_mark(row, diagonal.column_in(row), mark)))
}

// The count is no fewer than the cells known to be filled, and no more than those that could be.
pub spec fn has_room(puzzle: Puzzle, measured: DiagonalCount) -> Bool {
  known = marked_on(puzzle, measured.diagonal, :filled)
  known <= measured.count <= known + marked_on(puzzle, measured.diagonal, :undecided)
}
