// Compares each part of a solution with the list of all answers.
import ./model

fn for_each_solvable(check: fn(Solution, List<Pattern>)) {
  for puzzle in model.small_puzzles() {
    if solve(puzzle, Int.max_value()) is :solved(solution) {
      check(solution, model.all_answers(puzzle))
    }
  }
}

test "a cell is certain exactly when all the answers agree on it" {
  for_each_solvable((solution, answers) => { expect solution.marks == model.marks_of(answers) })
}

test "each loop leads to another answer, and the loops cover just the undecided cells" {
  for_each_solvable((solution, answers) => {
    var on_loop = solution.pattern.map(cells => cells.map(_ => false))
    for moves in solution.loops {
      var other = copy solution.pattern
      for move in moves {
        for column in [move.emptied, move.filled] {
          other[move.row][column] = not other[move.row][column]
          on_loop[move.row][column] = true
        }
      }

      expect other != solution.pattern and answers.has(other)
    }

    expect on_loop == model.marks_of(answers).map(marks => marks.map(mark => mark == :undecided))
  })
}
