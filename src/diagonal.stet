// A line of cells at 45 degrees, from one edge of the grid to another.
import ./pattern { Pattern, filled_in, fits, is_filled, matches, matches_lines }
import ./puzzle { Cell, Puzzle }
import ./weights { Weights }

part proofs/diagonal

// The way that a diagonal leads as it goes down.
pub table Slope | word: Str {
  rightward     | "down-right"
  leftward      | "down-left"
}

pub Slope is Shown {
  fn text(self) -> Text { @word }
}

pub Slope is FromText {
  misfit = "has to be down-right or down-left"
  fn read(text: Str) -> Slope? { Slope.all.first_where(slope => slope.word == text) }
}

// `top_column` is where the diagonal meets row 0, which may be beside the grid.
pub data Diagonal { slope: Slope, top_column: Int }

pub fn Diagonal.through(cell: Cell, slope: Slope) -> Diagonal {
  claim result.slope == slope and result.column_in(cell.row) == cell.column

  match slope {
    :rightward => Diagonal { slope, top_column: cell.column - cell.row }
    :leftward => Diagonal { slope, top_column: cell.column + cell.row }
  }
}

pub spec fn Diagonal.column_in(self, row: Int) -> Int {
  if @slope is :rightward { @top_column + row } else { @top_column - row }
}

// With no direction, either slope will do.
pub fn Diagonal.runs(self, direction: Slope?) -> Bool {
  claim result == (direction is none or direction == @slope)

  @slope == (direction else @slope)
}

pub fn Diagonal.has(self, cell: Cell) -> Bool {
  claim result == (@column_in(cell.row) == cell.column)

  Diagonal.through(cell, @slope) == self
}

// From the top down. This takes no longer than the diagonal is, however tall the grid.
pub fn Diagonal.cells_in(self, puzzle: Puzzle) -> List<Cell> {
  claim every pattern: Pattern {
    if fits(puzzle, pattern) { filled_in(pattern, result) == filled_on(pattern, self) }
  }

  (step, entry) = match @slope {
    :rightward => (1, -@top_column)
    :leftward => (-1, @top_column - puzzle.width() + 1)
  }

  var cells = List<Cell>()
  first = max(entry, 0)
  for row in first..min(entry + puzzle.width(), puzzle.height()) {
    invariant cells.size == row - first

    cells.push(Cell { row, column: @top_column + step * row })
  }

  prove every pattern: Pattern {
    if fits(puzzle, pattern) { filled_in(pattern, cells) == filled_on(pattern, self) }
  } by {
    counts_along(
      pattern,
      cells,
      first,
      pattern.size,
      row => Int(is_filled(pattern, row, @column_in(row))),
    )
  }

  cells
}

pub spec fn filled_on(pattern: Pattern, diagonal: Diagonal) -> Int {
  range_list(0, pattern.size).sum(row => Int(is_filled(pattern, row, diagonal.column_in(row))))
}

pub fn count_filled(pattern: Pattern, diagonal: Diagonal) -> Int {
  claim result == filled_on(pattern, diagonal)

  var count = 0
  for row in 0..pattern.size {
    column = if diagonal.slope is :rightward {
      diagonal.top_column + row
    } else {
      diagonal.top_column - row
    }

    if 0 <= column < pattern[row].size and pattern[row][column] { count += 1 }
  }

  count
}

// Every matching pattern has the same count on this diagonal, so measuring it would tell nothing.
pub spec fn is_fixed(puzzle: Puzzle, pattern: Pattern, diagonal: Diagonal) -> Bool {
  every other: Pattern {
    if matches(puzzle, other) { filled_on(other, diagonal) == filled_on(pattern, diagonal) }
  }
}

// There's a level for each line, by node. An unknown cell's row has to be one above its column if
// the cell is on the diagonal, and level with it if not.
pub spec fn is_leveled(puzzle: Puzzle, diagonal: Diagonal, levels: [Int]) -> Bool {
  levels.size == puzzle.height() + puzzle.width() and every row in 0..puzzle.height() {
    every column in 0..puzzle.width() {
      if puzzle.has_mark(row, column, :undecided) {
        levels[row] - levels[puzzle.height() + column] == Int(diagonal.column_in(row) == column)
      }
    }
  }
}

// Where such levels exist, the diagonal's count follows from the row and column counts.
pub proof fn levels_fix_the_count(
  puzzle: Puzzle,
  pattern: Pattern,
  diagonal: Diagonal,
  levels: [Int],
) {
  require matches_lines(puzzle, pattern), is_leveled(puzzle, diagonal, levels)
  claim is_fixed(puzzle, pattern, diagonal)

  prove every other: Pattern {
    if matches_lines(puzzle, other) { filled_on(other, diagonal) == filled_on(pattern, diagonal) }
  } by {
    counts_agree(puzzle, pattern, other, diagonal, levels)
  }
}
