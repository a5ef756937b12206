import ./model
import ./numbering { Numbering }
import ./pattern { Pattern }
import ./samples

fn for_each_survey(check: fn(Numbering, Survey, List<Pattern>)) {
  var budget = Budget.unlimited()
  for puzzle in samples.measured_puzzles() {
    answers = model.all_answers(puzzle)
    if answers.is_empty() { continue }
    numbering = Numbering(puzzle)
    survey = Survey(numbering.all_rules(), numbering.answer_of(answers[0]), edit budget)
    check(numbering, survey, answers)
  }
}

test "the marks and the winner are those of the list of all answers" {
  for_each_survey((numbering, survey, answers) => {
    marks = model.marks_of(answers)
    expect survey.marks == numbering.cells.map(cell => marks[cell.row][cell.column])
    expect numbering.pattern_of(survey.winner) == model.winner_of(answers)
  })
}

test "the nearest change to each undecided cell is as small as any" {
  for_each_survey((numbering, survey, answers) => {
    var budget = Budget.unlimited()
    winner = model.winner_of(answers)
    for number, cell in numbering.cells {
      if survey.marks[number] != :undecided { continue }
      other = numbering.pattern_of(survey.nearest_change(number, edit budget))
      expect model.smallest_changes(answers, winner, (cell.row, cell.column))
        .has(model.differences(winner, other))
    }
  })
}

test "another count is found for a diagonal exactly when an answer has one" {
  for_each_survey((numbering, survey, answers) => {
    var budget = Budget.unlimited()
    (winner, useful) = (model.winner_of(answers), model.useful_diagonals(answers, none))
    for cells in model.all_diagonals(winner.size, winner[0].size) {
      line = numbering.number_diagonal(model.diagonal_of(numbering.puzzle, cells))
      found = survey.with_other_count(line.numbers, edit budget)
      expect (found is not none) == useful.has(cells)

      other = numbering.pattern_of(found else continue)
      expect answers.has(other)
      expect model.filled_among(other, cells) != model.filled_among(winner, cells)
    }
  })
}
