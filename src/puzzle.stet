// What the instructor reveals about a hidden pattern.
import ./diagonal { Diagonal }

// A count may be more than its line can hold. That's a conflict to explain, and not a typing error.
pub type Count = Int where 0 <= it

// What's known about one cell. A puzzle and a report use the same symbols.
pub table Mark | symbol: Char {
  filled       | '#'
  empty        | '.'
  undecided    | '?'
}

pub fn Mark.of(is_filled: Bool) -> Mark {
  if is_filled { :filled } else { :empty }
}

pub fn count_marks(marks: [List<Mark>], wanted: Mark) -> Int {
  marks.sum(row => row.count(mark => mark == wanted))
}

// Rows and columns are numbered from 0 in the code, and from 1 for the user.
pub data Cell { row: Int, column: Int }

// In reading order.
pub spec fn Cell.is_before(self, other: Cell) -> Bool {
  @row < other.row or (@row == other.row and @column < other.column)
}

pub spec fn are_in_order(cells: [Cell]) -> Bool {
  every at, cell in cells {
    every earlier in 0..at { cells[earlier].is_before(cell) }
  }
}

pub data DiagonalCount { diagonal: Diagonal, count: Count }

pub data Puzzle {
  row_counts: List<Count>,
  column_counts: List<Count>,
  known: List<List<Mark>>,                    // by row, and then by column
  diagonal_counts: List<DiagonalCount> = [],  // in the order given
} where known.size == row_counts.size, every marks in known { marks.size == column_counts.size }

pub fn Puzzle.with_nothing_known(
  take row_counts: List<Count>,
  take column_counts: List<Count>,
) -> Puzzle {
  known = List.filled(row_counts.size, List.filled(column_counts.size, Mark.undecided))
  Puzzle { row_counts, column_counts, known }
}

pub fn Puzzle.height(self) -> Size { @row_counts.size }
pub fn Puzzle.width(self) -> Size { @column_counts.size }

// In the program's graphs, the first nodes are the rows, and the columns follow them.
pub fn Puzzle.line_count(self) -> Size { @height() + @width() }
pub fn Puzzle.column_node(self, column: Int) -> Int { @height() + column }
pub fn Puzzle.column_of(self, node: Int) -> Int { node - @height() }

pub spec fn Puzzle.has_mark(self, row: Int, column: Int, mark: Mark) -> Bool {
  0 <= row < @height() and 0 <= column < @width() and @known[row][column] == mark
}

// In reading order. The marks are a puzzle's known cells, or a solution's certain ones.
pub spec fn undecided_cells(marks: [List<Mark>]) -> [Cell] { undecided_above(marks, marks.size) }

spec fn undecided_above(marks: [List<Mark>], end: Int) -> [Cell] {
  range_list(0, end).flat_map(row => undecided_left_of(marks, row, width_at(marks, row)))
}

spec fn width_at(marks: [List<Mark>], row: Int) -> Int {
  if 0 <= row < marks.size { marks[row].size } else { 0 }
}

spec fn undecided_left_of(marks: [List<Mark>], row: Int, end: Int) -> [Cell] {
  range_list(0, end)
    .flat_map(column => if is_undecided(marks, row, column) { [Cell { row, column }] } else { [] })
}

pub spec fn is_undecided(marks: [List<Mark>], row: Int, column: Int) -> Bool {
  0 <= row < marks.size and 0 <= column < marks[row].size and marks[row][column] is :undecided
}

pub fn list_undecided_cells(marks: [List<Mark>]) -> List<Cell> {
  claim result == undecided_cells(marks) and are_in_order(result)
  claim every cell in result { is_undecided(marks, cell.row, cell.column) }
  claim every row in 0..marks.size {
    every column in 0..marks[row].size {
      if is_undecided(marks, row, column) { result.has(Cell { row, column }) }
    }
  }

  var cells = List<Cell>()
  for row in 0..marks.size {
    invariant cells == undecided_above(marks, row)
    invariant are_in_order(cells) and every cell in cells { cell.row < row }

    for column in 0..marks[row].size {
      invariant cells == undecided_above(marks, row) + undecided_left_of(marks, row, column)
      invariant are_in_order(cells) and every cell in cells { cell.is_before(Cell { row, column }) }

      if marks[row][column] is :undecided { cells.push(Cell { row, column }) }
    }
  }

  cells
}
