import ./entries

const rooks = Puzzle.with_nothing_known([1, 1], [1, 1])
const falling: Pattern = [[true, false], [false, true]]

const square: Loop = [
  Move { row: 0, emptied: 0, filled: 1 },
  Move { row: 1, emptied: 1, filled: 0 },
]

test "two rooks trade columns" {
  expect entries.find_entries(rooks, falling, exchanges.exchange_graph(rooks, falling), 5)
    == [[square]]
  expect exchange(rooks, falling, square) == [[false, true], [true, false]]
}

test "the check rejects a loop that's empty, open, repeated, backward or on a known cell" {
  expect check_loop(rooks, falling, square)
  expect not check_loop(rooks, falling, [])
  expect not check_loop(rooks, falling, [square[0]])
  expect not check_loop(rooks, falling, square + square)
  expect not check_loop(rooks, [[false, true], [true, false]], square)
  pinned = Puzzle { ..rooks, known: [[:filled, :undecided], [:undecided, :undecided]] }
  expect not check_loop(pinned, falling, square)
}
