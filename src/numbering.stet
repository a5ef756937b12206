// Numbers the cells that a puzzle leaves undecided, and turns its counts into rules about them. A
// search then costs the same however large the rest of the grid is.
import ./diagonal { Diagonal }
import ./pattern { Pattern }
import ./puzzle { Cell, Mark, Puzzle }
import ./rules { Answer, Rule }

pub type Numbering {
  pub readonly puzzle: Puzzle,
  pub readonly cells: List<Cell>,  // by number, which is in reading order
  numbers: Map<Cell, Int>,
}

pub fn Numbering.new(take puzzle: Puzzle) -> Numbering {
  cells = puzzle.unknown_cells()
  var numbers = Map<Cell, Int>()
  for number, cell in cells { numbers[cell] = number }
  Numbering { puzzle, cells, numbers }
}

pub fn Numbering.answer_of(self, pattern: Pattern) -> Answer {
  @cells.map(cell => pattern[cell.row][cell.column])
}

pub fn Numbering.pattern_of(self, answer: Answer) -> Pattern {
  List.filled_by(@puzzle.height(), row => List.filled_by(@puzzle.width(), column => {
    match @puzzle.known[row][column] {
      :filled => true
      :empty => false
      :undecided => answer[@numbers[Cell { row, column }]]
    }
  }))
}

// Returns the known cells, with each numbered one's mark in its place.
pub fn Numbering.grid_of(self, marks: [Mark]) -> List<List<Mark>> {
  List.filled_by(@puzzle.height(), row => List.filled_by(@puzzle.width(), column => {
    known = @puzzle.known[row][column]
    if known is :undecided { marks[@numbers[Cell { row, column }]] } else { known }
  }))
}

// The rules for the rows and the columns.
pub fn Numbering.line_rules(self) -> List<Rule> {
  var rules = List<Rule>()
  for row, count in @puzzle.row_counts {
    line = List.filled_by(@puzzle.width(), column => Cell { row, column })
    add_rule(edit rules, @rule_for(line, count))
  }

  for column, count in @puzzle.column_counts {
    line = List.filled_by(@puzzle.height(), row => Cell { row, column })
    add_rule(edit rules, @rule_for(line, count))
  }

  rules
}

// The rules for the rows, the columns and the measured diagonals.
pub fn Numbering.all_rules(self) -> List<Rule> {
  var rules = @line_rules()
  for measured in @puzzle.diagonal_counts {
    add_rule(edit rules, @diagonal_rule(measured.diagonal, measured.count))
  }

  rules
}

pub fn Numbering.diagonal_rule(self, diagonal: Diagonal, count: Int) -> Rule {
  @rule_for(diagonal.cells_in(@puzzle), count)
}

fn Numbering.rule_for(self, line: [Cell], count: Int) -> Rule {
  var rule = Rule { cells: [], count }
  for cell in line {
    match @puzzle.known[cell.row][cell.column] {
      :filled => rule.count -= 1
      :empty => {}
      :undecided => rule.cells.push(@numbers[cell])
    }
  }

  rule
}

// Leaves out a rule that says nothing, as nearly all do in a large grid with few undecided cells.
pub fn add_rule(edit rules: List<Rule>, take rule: Rule) {
  if not rule.cells.is_empty() or rule.count != 0 { rules.push(rule) }
}
