import ./model
import ./samples

test "a pattern obeys the rules exactly when it has the puzzle's counts" {
  for puzzle in samples.measured_puzzles()[..300] {
    numbering = Numbering(puzzle)
    rules = numbering.all_rules()
    answers = model.all_answers(puzzle)
    for pattern in model.all_answers(Puzzle { ..puzzle, diagonal_counts: [] }) {
      answer = numbering.answer_of(pattern)
      expect numbering.pattern_of(answer) == pattern
      expect rules.all(rule => rule.is_met_by(answer)) == answers.has(pattern)
    }
  }
}

test "known cells are taken off a count, and a line that they complete has no rule" {
  numbering = Numbering(Puzzle {
    row_counts: [1, 2],
    column_counts: [1, 1, 1],
    known: [[:filled, :empty, :empty], [:empty, :undecided, :filled]],
  })

  expect numbering.line_rules().map(rule => Rule { cells: rule.cells, count: rule.count })
    == [Rule { cells: [0], count: 1 }, Rule { cells: [0], count: 1 }]
}
