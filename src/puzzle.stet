// What the instructor reveals about a hidden pattern.
import ./diagonal { Diagonal }

// A count may be more than its line can hold. That's a conflict to explain, and not a typing error.
pub type Count = Int where 0 <= it

// What's known about one cell. A puzzle and a report use the same symbols.
pub table Mark | symbol: Char {
  filled       | '#'
  empty        | '.'
  undecided    | '?'
}

pub fn Mark.of(is_filled: Bool) -> Mark {
  if is_filled { :filled } else { :empty }
}

// Rows and columns are numbered from 0 in the code, and from 1 for the user.
pub data Cell { row: Int, column: Int }

// In reading order.
pub spec fn Cell.is_before(self, other: Cell) -> Bool {
  @row < other.row or (@row == other.row and @column < other.column)
}

pub spec fn are_in_order(cells: [Cell]) -> Bool {
  every at, cell in cells {
    every earlier in 0..at { cells[earlier].is_before(cell) }
  }
}

pub data DiagonalCount { diagonal: Diagonal, count: Count }

pub data Puzzle {
  row_counts: List<Count>,
  column_counts: List<Count>,
  known: List<List<Mark>>,                    // by row, and then by column
  diagonal_counts: List<DiagonalCount> = [],  // in the order given
} where known.size == row_counts.size, every marks in known { marks.size == column_counts.size }

pub fn Puzzle.with_nothing_known(
  take row_counts: List<Count>,
  take column_counts: List<Count>,
) -> Puzzle {
  known = List.filled(row_counts.size, List.filled(column_counts.size, Mark.undecided))
  Puzzle { row_counts, column_counts, known }
}

pub fn Puzzle.height(self) -> Size { @row_counts.size }
pub fn Puzzle.width(self) -> Size { @column_counts.size }

// In the program's graphs, the first nodes are the rows, and the columns follow them.
pub fn Puzzle.line_count(self) -> Size { @height() + @width() }
pub fn Puzzle.column_node(self, column: Int) -> Int { @height() + column }
pub fn Puzzle.column_of(self, node: Int) -> Int { node - @height() }

pub spec fn Puzzle.has_mark(self, row: Int, column: Int, mark: Mark) -> Bool {
  0 <= row < @height() and 0 <= column < @width() and @known[row][column] == mark
}

// In reading order.
pub spec fn Puzzle.undecided_cells(self) -> [Cell] { @undecided_above(@height()) }

spec fn Puzzle.undecided_above(self, end: Int) -> [Cell] {
  range_list(0, end).flat_map(row => @undecided_left_of(row, @width()))
}

spec fn Puzzle.undecided_left_of(self, row: Int, end: Int) -> [Cell] {
  range_list(0, end).flat_map(column => if @has_mark(row, column, :undecided) {
    [Cell { row, column }]
  } else {
    []
  })
}

pub fn Puzzle.unknown_cells(self) -> List<Cell> {
  claim result == @undecided_cells() and are_in_order(result)
  claim every cell in result { @has_mark(cell.row, cell.column, :undecided) }
  claim every row in 0..@height() {
    every column in 0..@width() {
      if @has_mark(row, column, :undecided) { result.has(Cell { row, column }) }
    }
  }

  var cells = List<Cell>()
  for row in 0..@height() {
    invariant cells == @undecided_above(row)
    invariant are_in_order(cells) and every cell in cells { cell.row < row }

    for column in 0..@width() {
      invariant are_in_order(cells) and every cell in cells { cell.is_before(Cell { row, column }) }

      if @known[row][column] is :undecided { cells.push(Cell { row, column }) }
    }
  }

  cells
}
