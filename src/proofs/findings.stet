part of findings

proof fn the_survey_holds_for_patterns(
  numbering: Numbering,
  survey: Survey,
  pattern: Pattern,
  marks: [List<Mark>],
) {
  spec puzzle = numbering.puzzle

  require numbering.expresses(survey.rules, puzzle.diagonal_counts)
  require numbering.stands_for(survey.winner, pattern)
  require numbering.is_grid_of(marks, survey.marks)

  claim are_marks_right(puzzle, pattern, marks) and beats_every_other(puzzle, pattern)

  prove every other: Pattern {
    if matches(puzzle, other) {
      agrees_where_certain(other, marks) and never_loses(puzzle, pattern, other)
    }
  } by {
    answer = numbering.answer_for(other)
    marks_carry_over(numbering, survey.marks, marks, answer, other)
    the_order_carries_over(numbering, survey.winner, pattern, answer, other)
  }

  prove every number, cell in numbering.cells {
    if survey.marks[number] is :undecided { can_differ(puzzle, pattern, cell.row, cell.column) }
  } by {
    prove every answer: Answer {
      if answer.size == numbering.cells.size
          and obeys(answer, survey.rules)
          and answer[number] != survey.winner[number] {
        can_differ(puzzle, pattern, cell.row, cell.column)
      }
    } by {
      prove numbering.stands_for(answer, numbering.pattern_for(answer))
    }
  }
}

proof fn marks_carry_over(
  numbering: Numbering,
  marks: [Mark],
  grid: [List<Mark>],
  answer: Answer,
  pattern: Pattern,
) {
  require numbering.is_grid_of(grid, marks),
    numbering.stands_for(answer, pattern),
    rules.agrees(answer, marks)
  claim agrees_where_certain(pattern, grid)
}

proof fn the_order_carries_over(
  numbering: Numbering,
  winner: Answer,
  pattern: Pattern,
  answer: Answer,
  other: Pattern,
) {
  require numbering.stands_for(winner, pattern), numbering.stands_for(answer, other)
  require survey.never_loses(winner, answer)
  claim never_loses(numbering.puzzle, pattern, other)
}

proof fn certain_cells_fix_the_count(
  puzzle: Puzzle,
  pattern: Pattern,
  marks: [List<Mark>],
  undecided: [Cell],
  line: Diagonal,
) {
  require are_marks_right(puzzle, pattern, marks), suggestion.count_on(undecided, line) <= 0
  require every row, row_marks in marks {
    every column, mark in row_marks {
      if mark is :undecided { undecided.has(Cell { row, column }) }
    }
  }

  claim diagonal.is_fixed(puzzle, pattern, line)

  prove every other: Pattern {
    if matches(puzzle, other) {
      diagonal.filled_on(other, line) == diagonal.filled_on(pattern, line)
    }
  } by {
    sum_same(
      range_list(0, puzzle.height()),
      row => Int(is_filled(other, row, line.column_in(row))),
      row => Int(is_filled(pattern, row, line.column_in(row))),
    )
  }
}
