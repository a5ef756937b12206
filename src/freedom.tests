import ./model
import ./puzzle { list_undecided_cells }
import ./samples

fn passes(puzzle: Puzzle, pattern: Pattern) -> Bool {
  check_undecided_cells(puzzle, pattern, exchanges.exchange_graph(puzzle, pattern))
}

test "the check passes exactly when every undecided cell can differ" {
  var verdicts = List<Bool>()
  for puzzle in samples.small_puzzles() {
    answers = model.all_answers(puzzle)
    pattern = answers.last() else continue
    marks = model.marks_of(answers)
    expect passes(Puzzle { ..puzzle, known: marks }, pattern)

    verdict = passes(puzzle, pattern)
    expect verdict
      == list_undecided_cells(puzzle.known).all(cell => marks[cell.row][cell.column] == :undecided)
    verdicts.push(verdict)
  }

  expect verdicts.has(true) and verdicts.has(false)
}

test "a forest with an edge that runs backward or through a known cell is rejected" {
  rooks = Puzzle.with_nothing_known([1, 1], [1, 1])
  falling: Pattern = [[true, false], [false, true]]
  forest = Forest { is_root: [true, false, false, false], edges: [(0, 3), (3, 1), (1, 2)] }
  expect roots_of(rooks, falling, forest, :from_root) == [0, 0, 0, 0]
  expect roots_of(rooks, falling, forest, :to_root) is none

  pinned = Puzzle { ..rooks, known: [[:undecided, :empty], [:undecided, :undecided]] }
  expect roots_of(pinned, falling, forest, :from_root) is none
}
