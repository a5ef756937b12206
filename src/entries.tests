import ./loops { Move }
import ./model
import ./samples

test "loops that share a row are written apart, and the one through the given cell is first" {
  puzzle = Puzzle.with_nothing_known([1, 2, 1], [1, 1, 1, 1])
  pattern: Pattern = [
    [true, false, false, false],
    [false, true, true, false],
    [false, false, false, true],
  ]
  cells = [(0, 0), (0, 1), (1, 0), (1, 1), (1, 2), (1, 3), (2, 2), (2, 3)].map(
    ((row, column)) => Cell { row, column }
  )
  var budget = Budget.unlimited()
  expect split_into_loops(puzzle, pattern, cells, Cell { row: 2, column: 2 }, edit budget) == [
    [Move { row: 2, emptied: 3, filled: 2 }, Move { row: 1, emptied: 2, filled: 3 }],
    [Move { row: 0, emptied: 0, filled: 1 }, Move { row: 1, emptied: 1, filled: 0 }],
  ]
}

test "each entry is a smallest change to the first undecided cell that's left" {
  var budget = Budget.unlimited(), with_several_loops = 0
  for puzzle in samples.measured_puzzles() {
    answers = model.all_answers(puzzle)
    if answers.is_empty() { continue }
    (numbering, winner) = (Numbering(puzzle), model.winner_of(answers))
    survey = Survey(numbering.all_rules(), numbering.answer_of(winner), edit budget)

    var waiting = model.undecided_cells(answers)
    for entry in find_entries_by_search(numbering, survey, winner, Int.max_value(), edit budget) {
      changed = entry
        .flat_map(moves => moves)
        .flat_map(move => [(move.row, move.emptied), (move.row, move.filled)])
      expect model.smallest_changes(answers, winner, waiting[0]).has(changed.sorted())
      waiting.retain(cell => not changed.has(cell))
      with_several_loops += Int(entry.size > 1)
    }

    expect waiting.is_empty()
  }

  expect with_several_loops >= 30
}
