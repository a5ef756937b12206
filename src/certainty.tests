import ./parse

test "a known cell settles the rest of its loop" {
  puzzle = parse.read_puzzle("rows: 1 1\ncolumns: 1 1\n#?\n??")
  expect settle(puzzle, [[true, false], [false, true]]).known
    == [[:filled, :empty], [:empty, :filled]]
}

test "ranks that would call an exchangeable cell certain are rejected" {
  puzzle = Puzzle.with_nothing_known([1, 1], [1, 1])
  pattern: Pattern = [[true, false], [false, true]]
  expect check_ranks(puzzle, pattern, Ranks { rows: [0, 0], columns: [0, 0] })
  expect not check_ranks(puzzle, pattern, Ranks { rows: [0, 1], columns: [0, 1] })
}
