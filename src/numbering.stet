// Numbers the cells that a puzzle leaves undecided, and turns its counts into rules about them. A
// search then costs the same however large the rest of the grid is.
import ./checksum { Checksum, Line }
import ./diagonal { Diagonal, filled_on }
import ./pattern { Pattern, filled_in, fits, is_filled, matches, matches_lines, meets }
import ./puzzle { Cell, DiagonalCount, Mark, Puzzle, are_in_order, list_undecided_cells }
import ./rules { Answer, Rule, filled_among, obeys }

part proofs/numbering

pub type Numbering {
  pub readonly puzzle: Puzzle,
  pub readonly cells: List<Cell>,  // by number, which is in reading order
  numbers: Map<Cell, Int>,
  checksum: Checksum,
}
  claim are_in_order(@cells)
  claim every cell in @cells { @puzzle.has_mark(cell.row, cell.column, :undecided) }
  claim every number, cell in @cells { @numbers.get(cell) == number }
  claim every row in 0..@puzzle.height() {
    every column in 0..@puzzle.width() {
      if @puzzle.has_mark(row, column, :undecided) { @cells.has(Cell { row, column }) }
    }
  }

// The numbers of a line's undecided cells, and how many of its other cells are filled.
pub data NumberedLine { numbers: List<Int>, known_filled: Int }

// The pattern has the puzzle's known cells, and the answer has the rest of it.
pub spec fn Numbering.stands_for(self, answer: [Bool], pattern: Pattern) -> Bool {
  fits(@puzzle, pattern)
    and answer.size == @cells.size
    and (every number, cell in @cells {
      answer[number] == is_filled(pattern, cell.row, cell.column)
    })
    and every row in 0..@puzzle.height() {
      every column in 0..@puzzle.width() {
        @puzzle.known[row][column]
          != if is_filled(pattern, row, column) { Mark.empty } else { Mark.filled }
      }
    }
}

// Counting along the numbered line in an answer gives its pattern's `filled`.
pub spec fn Numbering.counts_as(self, line: NumberedLine, filled: fn(Pattern) -> Int) -> Bool {
  every answer: Answer {
    every pattern: Pattern {
      if @stands_for(answer, pattern) {
        line.known_filled + filled_among(answer, line.numbers) == filled(pattern)
      }
    }
  }
}

// An answer is as far from the rule's count as its pattern's `filled` is from `count`.
pub spec fn Numbering.measures(self, rule: Rule, count: Int, filled: fn(Pattern) -> Int) -> Bool {
  every answer: Answer {
    every pattern: Pattern {
      if @stands_for(answer, pattern) {
        filled_among(answer, rule.cells) - rule.count == filled(pattern) - count
      }
    }
  }
}

// The rules say the same as the rows, the columns and these diagonals.
pub spec fn Numbering.expresses(self, rules: [Rule], counts: [DiagonalCount]) -> Bool {
  every answer: Answer {
    every pattern: Pattern {
      if @stands_for(answer, pattern) {
        obeys(answer, rules) == (matches_lines(@puzzle, pattern) and meets(pattern, counts))
      }
    }
  }
}

pub spec fn Numbering.is_grid_of(self, grid: [List<Mark>], marks: [Mark]) -> Bool {
  grid.size == @puzzle.height()
    and (every row in grid { row.size == @puzzle.width() })
    and (every number, cell in @cells { marks.get(number) == grid[cell.row][cell.column] })
    and every row in 0..@puzzle.height() {
      every column in 0..@puzzle.width() {
        @puzzle.known[row][column] is :undecided or grid[row][column] == @puzzle.known[row][column]
      }
    }
}

pub fn Numbering.new(take puzzle: Puzzle) -> Numbering {
  claim result.puzzle == old puzzle

  cells = list_undecided_cells(puzzle.known)
  var numbers = Map<Cell, Int>()
  for number, cell in cells { numbers[cell] = number }

  checksum = Checksum(puzzle, cells)
  Numbering { puzzle, cells, numbers, checksum }
}

pub fn Numbering.answer_of(self, pattern: Pattern) -> Answer {
  claim if matches_lines(@puzzle, pattern) { @stands_for(result, pattern) }

  @cells.map(cell => pattern[cell.row][cell.column])
}

pub fn Numbering.pattern_of(self, answer: Answer) -> Pattern {
  claim if answer.size == @cells.size { @stands_for(answer, result) }

  List.filled_by(@puzzle.height(), row => List.filled_by(@puzzle.width(), column => {
    match @puzzle.known[row][column] {
      :filled => true
      :empty => false
      :undecided => answer[@numbers[Cell { row, column }]]
    }
  }))
}

// Returns the known cells, with each numbered one's mark in its place.
pub fn Numbering.grid_of(self, marks: [Mark]) -> List<List<Mark>> {
  claim @is_grid_of(result, marks)

  List.filled_by(@puzzle.height(), row => List.filled_by(@puzzle.width(), column => {
    known = @puzzle.known[row][column]
    if known is :undecided { marks[@numbers[Cell { row, column }]] } else { known }
  }))
}

// The rules for the rows and the columns.
pub fn Numbering.line_rules(self) -> List<Rule> {
  claim @expresses(result, [])

  var rules = List<Rule>()
  for row, count in @puzzle.row_counts { add_rule(edit rules, @row_rule(row, count)) }

  for column, count in @puzzle.column_counts {
    invariant @expresses_lines(rules, @puzzle.height(), column)

    add_rule(edit rules, @column_rule(column, count))
  }

  rules
}

// The rules for the rows, the columns and the measured diagonals.
pub fn Numbering.all_rules(self) -> List<Rule> {
  claim @expresses(result, @puzzle.diagonal_counts)

  var rules = @line_rules()
  for measured in @puzzle.diagonal_counts {
    add_rule(edit rules, @diagonal_rule(measured.diagonal, measured.count))
  }

  rules
}

fn Numbering.row_rule(self, row: Int, count: Int) -> Rule {
  claim @measures(result, count, pattern => filled_in_row(pattern, row, @puzzle.width()))

  @rule_for(:row(row), List.filled_by(@puzzle.width(), column => Cell { row, column }), count)
}

fn Numbering.column_rule(self, column: Int, count: Int) -> Rule {
  claim @measures(result, count, pattern => filled_in_column(pattern, column, @puzzle.height()))

  @rule_for(:column(column), List.filled_by(@puzzle.height(), row => Cell { row, column }), count)
}

pub fn Numbering.diagonal_rule(self, diagonal: Diagonal, count: Int) -> Rule {
  claim @measures(result, count, pattern => filled_on(pattern, diagonal))

  @rule_for(:diagonal(diagonal), diagonal.cells_in(@puzzle), count)
}

fn Numbering.rule_for(self, line: Line, cells: [Cell], count: Int) -> Rule {
  claim @measures(result, count, pattern => filled_in(pattern, cells))

  NumberedLine { numbers, known_filled } = take @number_line(cells)
  Rule { cells: numbers, count: count - known_filled, checksum_weight: @checksum.weight_of(line) }
}

pub fn Numbering.number_diagonal(self, diagonal: Diagonal) -> NumberedLine {
  claim @counts_as(result, pattern => filled_on(pattern, diagonal))

  @number_line(diagonal.cells_in(@puzzle))
}

fn Numbering.number_line(self, cells: [Cell]) -> NumberedLine {
  claim @counts_as(result, pattern => filled_in(pattern, cells))

  var line = NumberedLine { numbers: [], known_filled: 0 }
  for at, cell in cells {
    invariant @counts_as(line, pattern => filled_in(pattern, cells[..at]))

    match @puzzle.known[cell.row][cell.column] {
      :filled => line.known_filled += 1
      :empty => {}
      :undecided => line.numbers.push(@numbers[cell])
    }
  }

  line
}

// Leaves out a rule that says nothing, as nearly all do in a large grid with few undecided cells.
pub fn add_rule(edit rules: List<Rule>, take rule: Rule) {
  claim every answer: Answer {
    obeys(answer, rules)
      == (obeys(answer, old rules) and filled_among(answer, (old rule).cells) == (old rule).count)
  }

  if not rule.cells.is_empty() or rule.count != 0 { rules.push(rule) }
}
