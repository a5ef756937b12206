test "a diagonal is counted from edge to edge, on a grid that isn't square" {
  pattern: Pattern = [[true, true, false], [true, false, true]]
  expect List.filled_by(4, at => count_filled(pattern, Diagonal {
    slope: :rightward,
    top_column: at - 1,
  })) == [1, 1, 2, 0]

  expect List.filled_by(4, at => count_filled(pattern, Diagonal {
    slope: :leftward,
    top_column: at,
  })) == [1, 2, 0, 1]
}

test "a diagonal holds the cells that touch at their corners" {
  diagonal = Diagonal.through(Cell { row: 1, column: 2 }, :leftward)
  expect diagonal.has(Cell { row: 2, column: 1 }) and diagonal.has(Cell { row: 0, column: 3 })
  expect not diagonal.has(Cell { row: 2, column: 3 })
}
