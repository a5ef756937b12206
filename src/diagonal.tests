import ./puzzle { list_undecided_cells }

test "a diagonal is counted from edge to edge, on a grid that isn't square" {
  pattern: Pattern = [[true, true, false], [true, false, true]]
  expect List.filled_by(4, at => count_filled(pattern, Diagonal {
    slope: :rightward,
    top_column: at - 1,
  })) == [1, 1, 2, 0]

  expect List.filled_by(4, at => count_filled(pattern, Diagonal {
    slope: :leftward,
    top_column: at,
  })) == [1, 2, 0, 1]
}

test "a diagonal holds the cells that touch at their corners" {
  diagonal = Diagonal.through(Cell { row: 1, column: 2 }, :leftward)
  expect diagonal.has(Cell { row: 2, column: 1 }) and diagonal.has(Cell { row: 0, column: 3 })
  expect not diagonal.has(Cell { row: 2, column: 3 })
}

test "a diagonal lists just the cells that it holds, even if it misses the grid" {
  (height, width) = (each(1, 2, 4), each(1, 3))
  puzzle = Puzzle.with_nothing_known(List.filled(height, 0), List.filled(width, 0))
  for top_column in -5..8 {
    for slope in Slope.all {
      diagonal = Diagonal { slope, top_column }
      expect diagonal.cells_in(puzzle)
        == list_undecided_cells(puzzle.known).filter(cell => diagonal.has(cell))
    }
  }
}
