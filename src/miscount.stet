// A measured diagonal whose count doesn't fit its own cells, which takes no search to see.
import ./diagonal { Diagonal, filled_on }
import ./pattern { Pattern, filled_in, fits, is_filled, matches, matches_lines }
import ./puzzle { DiagonalCount, Mark, Puzzle }

part proofs/miscount

pub data Miscount {
  position: Int,  // among the puzzle's measured diagonals
  known: Int,     // its cells that are known to be filled
  room: Int,      // its cells that aren't known to be empty
}

// How many of the diagonal's cells have this mark in the puzzle.
pub spec fn marked_on(puzzle: Puzzle, diagonal: Diagonal, mark: Mark) -> Int {
  range_list(0, puzzle.height())
    .sum(row => Int(puzzle.has_mark(row, diagonal.column_in(row), mark)))
}

// The count is no fewer than the cells known to be filled, and no more than those that could be.
pub spec fn has_room(puzzle: Puzzle, measured: DiagonalCount) -> Bool {
  known = marked_on(puzzle, measured.diagonal, :filled)
  known <= measured.count <= known + marked_on(puzzle, measured.diagonal, :undecided)
}

// The numbers are right, and this is the first diagonal whose count doesn't fit.
pub spec fn is_real(puzzle: Puzzle, miscount: Miscount) -> Bool {
  Miscount { position, known, room } = miscount
  if not (0 <= position < puzzle.diagonal_counts.size) { return false }

  DiagonalCount { diagonal, count } = puzzle.diagonal_counts[position]
  known == marked_on(puzzle, diagonal, :filled)
    and room == known + marked_on(puzzle, diagonal, :undecided)
    and (count < known or count > room)
    and every earlier in puzzle.diagonal_counts[..position] { has_room(puzzle, earlier) }
}

pub fn find_miscount(puzzle: Puzzle) -> Miscount? {
  claim match result {
    some(miscount) => is_real(puzzle, miscount)
      and every other: Pattern { not matches(puzzle, other) }
    none => every measured in puzzle.diagonal_counts { has_room(puzzle, measured) }
  }

  for position, measured in puzzle.diagonal_counts {
    known = count_marked(puzzle, measured.diagonal, :filled)
    room = known + count_marked(puzzle, measured.diagonal, :undecided)
    if not (known <= measured.count <= room) {
      prove every other: Pattern { not matches(puzzle, other) } by {
        if matches(puzzle, other) { marks_bound_the_count(puzzle, other, measured.diagonal) }
      }

      return Miscount { position, known, room }
    }
  }

  none
}

fn count_marked(puzzle: Puzzle, diagonal: Diagonal, mark: Mark) -> Int {
  claim result == marked_on(puzzle, diagonal, mark)

  spec marked = filled_where(puzzle, mark)
  cells = diagonal.cells_in(puzzle)
  var count = 0
  for at, cell in cells {
    invariant count == filled_in(marked, cells[..at])

    count += Int(puzzle.known[cell.row][cell.column] == mark)
  }

  proof sum_same(
    range_list(0, puzzle.height()),
    row => Int(is_filled(marked, row, diagonal.column_in(row))),
    row => Int(puzzle.has_mark(row, diagonal.column_in(row), mark)),
  )
  count
}
