// A grid of filled and empty cells, and what it means for one to match a puzzle.
import ./diagonal { filled_on }
import ./puzzle { Cell, DiagonalCount, Mark, Puzzle }

// Whether each cell is filled, by row and then by column.
pub type Pattern = List<List<Bool>>

pub spec fn fits(puzzle: Puzzle, pattern: Pattern) -> Bool {
  pattern.size == puzzle.height() and every cells in pattern { cells.size == puzzle.width() }
}

// A cell outside the pattern is empty, so that a claim can name any cell.
pub spec fn is_filled(pattern: Pattern, row: Int, column: Int) -> Bool {
  0 <= row < pattern.size and 0 <= column < pattern[row].size and pattern[row][column]
}

pub spec fn filled_in(pattern: Pattern, cells: [Cell]) -> Int {
  cells.count(cell => is_filled(pattern, cell.row, cell.column))
}

// The definition of an answer, which the user's rules are stated against.
pub spec fn matches(puzzle: Puzzle, pattern: Pattern) -> Bool {
  matches_lines(puzzle, pattern) and meets(pattern, puzzle.diagonal_counts)
}

pub spec fn meets(pattern: Pattern, counts: [DiagonalCount]) -> Bool {
  every measured in counts { filled_on(pattern, measured.diagonal) == measured.count }
}

// The pattern has the right count in each row and column, and agrees with the known cells.
pub spec fn matches_lines(puzzle: Puzzle, pattern: Pattern) -> Bool {
  fits(puzzle, pattern)
    and every row, count in puzzle.row_counts {
      count == range_list(0, puzzle.width()).sum(column => Int(is_filled(pattern, row, column)))
    }
    and every column, count in puzzle.column_counts {
      count == range_list(0, puzzle.height()).sum(row => Int(is_filled(pattern, row, column)))
    }
    and every row in 0..puzzle.height() {
      every column in 0..puzzle.width() {
        puzzle.known[row][column]
          != if is_filled(pattern, row, column) { Mark.empty } else { Mark.filled }
      }
    }
}

pub fn check_lines(puzzle: Puzzle, pattern: Pattern) -> Bool {
  claim result == matches_lines(puzzle, pattern)

  if pattern.size != puzzle.height() or pattern.any(cells => cells.size != puzzle.width()) {
    return false
  }

  for row, count in puzzle.row_counts {
    if count_in_row(pattern, row, puzzle.width()) != count { return false }
  }

  for column, count in puzzle.column_counts {
    if count_in_column(pattern, column) != count { return false }
  }

  for row, marks in puzzle.known {
    for column, mark in marks {
      if mark != :undecided and mark != Mark.of(pattern[row][column]) { return false }
    }
  }

  true
}

fn count_in_row(pattern: Pattern, row: Int, width: Int) -> Int {
  claim result == range_list(0, width).sum(column => Int(is_filled(pattern, row, column)))

  var count = 0
  for column in 0..width { count += Int(pattern[row][column]) }
  count
}

fn count_in_column(pattern: Pattern, column: Int) -> Int {
  claim result == range_list(0, pattern.size).sum(row => Int(is_filled(pattern, row, column)))

  var count = 0
  for row in 0..pattern.size { count += Int(pattern[row][column]) }
  count
}
