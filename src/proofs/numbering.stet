part of numbering

spec fn filled_in_row(pattern: Pattern, row: Int, width: Int) -> Int {
  range_list(0, width).sum(column => Int(is_filled(pattern, row, column)))
}

spec fn filled_in_column(pattern: Pattern, column: Int, height: Int) -> Int {
  range_list(0, height).sum(row => Int(is_filled(pattern, row, column)))
}

// The pattern has the right counts in this many of the first rows and columns.
spec fn has_counts(puzzle: Puzzle, pattern: Pattern, rows: Int, columns: Int) -> Bool {
  (every row, count in puzzle.row_counts {
    row >= rows or count == filled_in_row(pattern, row, puzzle.width())
  })
    and every column, count in puzzle.column_counts {
      column >= columns or count == filled_in_column(pattern, column, puzzle.height())
    }
}

spec fn Numbering.expresses_lines(self, rules: [Rule], rows: Int, columns: Int) -> Bool {
  every answer: Answer {
    every pattern: Pattern {
      if @stands_for(answer, pattern) {
        obeys(answer, rules) == has_counts(@puzzle, pattern, rows, columns)
      }
    }
  }
}

pub spec fn Numbering.answer_for(self, pattern: Pattern) -> Answer {
  claim if matches_lines(@puzzle, pattern) { @stands_for(result, pattern) }

  @cells.map(cell => is_filled(pattern, cell.row, cell.column))
}

pub spec fn Numbering.pattern_for(self, answer: Answer) -> Pattern {
  claim if answer.size == @cells.size { @stands_for(answer, result) }

  range_list(0, @puzzle.height()).map(row => range_list(0, @puzzle.width()).map(column => {
    @puzzle.has_mark(row, column, :filled)
      or (@puzzle.has_mark(row, column, :undecided)
        and rules.is_set(answer, @numbers.get(Cell { row, column }) else 0))
  }))
}
