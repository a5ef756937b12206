import ./model

test "a pattern is found exactly when there is one" {
  for puzzle in model.small_puzzles() {
    answers = model.all_answers(puzzle)
    match reconstruct(puzzle) {
      some(pattern) => expect answers.has(pattern)
      none => expect answers.is_empty()
    }
  }
}
