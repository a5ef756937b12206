// Compares each part of a solution with the list of all answers.
import ./model

fn for_each_solvable(check: fn(Solution, List<Pattern>)) {
  for puzzle in model.small_puzzles() {
    if solve(puzzle) is :solved(solution) { check(solution, model.all_answers(puzzle)) }
  }
}

test "a cell is certain exactly when all the answers agree on it" {
  for_each_solvable((solution, answers) => { expect solution.marks == model.marks_of(answers) })
}
