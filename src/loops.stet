// Loops of cells that can be exchanged without changing the counts.
import ./exchanges
import ./pattern { Pattern, fits, is_filled, matches, matches_lines }
import ./puzzle { Cell, Mark, Puzzle }
import ./routes { Routes }

part proofs/loops

// Moves one of a row's filled cells to another column.
pub data Move { row: Int, emptied: Int, filled: Int }

pub fn Move.emptied_cell(self) -> Cell { Cell { row: @row, column: @emptied } }
pub fn Move.filled_cell(self) -> Cell { Cell { row: @row, column: @filled } }

pub fn Move.changes(self, cell: Cell) -> Bool {
  @row == cell.row and (@emptied == cell.column or @filled == cell.column)
}

pub fn Move.is_among(self, cells: [Cell]) -> Bool {
  cells.has(@emptied_cell()) and cells.has(@filled_cell())
}

// Each move empties a cell in the column that the move before it filled, and the first follows the
// last.
pub type Loop = List<Move>

// Loops that have to be exchanged together. They make one numbered entry in the report.
pub type Entry = List<Loop>

pub spec fn is_loop(puzzle: Puzzle, pattern: Pattern, moves: Loop) -> Bool {
  moves.size > 0 and every at, move in moves {
    is_allowed(puzzle, pattern, move)
      and move.emptied == moves[if at == 0 { moves.size - 1 } else { at - 1 }].filled
      and every earlier in 0..at { moves[earlier].row != move.row }
  }
}

pub spec fn is_allowed(puzzle: Puzzle, pattern: Pattern, move: Move) -> Bool {
  puzzle.has_mark(move.row, move.emptied, :undecided)
    and is_filled(pattern, move.row, move.emptied)
    and puzzle.has_mark(move.row, move.filled, :undecided)
    and not is_filled(pattern, move.row, move.filled)
}

pub spec fn passes_through(moves: [Move], row: Int, column: Int) -> Bool {
  any move in moves {
    move.row == row and (move.emptied == column or move.filled == column)
  }
}

pub spec fn includes(entry: [Loop], row: Int, column: Int) -> Bool {
  any moves in entry { passes_through(moves, row, column) }
}

// One or more loops that share no cell.
pub spec fn is_entry(puzzle: Puzzle, pattern: Pattern, entry: [Loop]) -> Bool {
  entry.size > 0 and every at, moves in entry {
    is_loop(puzzle, pattern, moves) and every move in moves {
      not includes(entry[..at], move.row, move.emptied)
        and not includes(entry[..at], move.row, move.filled)
    }
  }
}

// Exchanging the entry's cells, and no others, gives a matching pattern.
pub spec fn can_exchange(puzzle: Puzzle, pattern: Pattern, entry: [Loop]) -> Bool {
  any other: Pattern {
    matches(puzzle, other) and differ_just_in(puzzle, pattern, other, entry)
  }
}

pub spec fn differ_just_in(
  puzzle: Puzzle,
  pattern: Pattern,
  other: Pattern,
  entry: [Loop],
) -> Bool {
  every row in 0..puzzle.height() {
    every column in 0..puzzle.width() {
      (is_filled(other, row, column) != is_filled(pattern, row, column))
        == includes(entry, row, column)
    }
  }
}

// Every undecided cell is in one of these entries.
pub spec fn covers(entries: [Entry], marks: [List<Mark>]) -> Bool {
  every row, row_marks in marks {
    every column, mark in row_marks {
      mark != :undecided or any entry in entries { includes(entry, row, column) }
    }
  }
}

pub spec fn has_no_repeats(entries: [Entry]) -> Bool {
  every at, entry in entries {
    every earlier in 0..at { entries[earlier] != entry }
  }
}

// Returns the pattern with a loop's cells exchanged.
pub fn exchange(puzzle: Puzzle, pattern: Pattern, moves: Loop) -> Pattern {
  proved require matches_lines(puzzle, pattern), is_loop(puzzle, pattern, moves)
  claim never panics
  claim matches_lines(puzzle, result) and result != pattern
  claim every row in 0..puzzle.height() {
    every column in 0..puzzle.width() {
      (result[row][column] != pattern[row][column]) == passes_through(moves, row, column)
    }
  }

  var changed = copy pattern
  spec lender = moves[0].emptied
  for at, move in moves {
    invariant is_partway(
      puzzle,
      changed,
      lender,
      if at == 0 { lender } else { moves[at - 1].filled },
    )
    invariant every later in at..moves.size {
      changed[moves[later].row] == pattern[moves[later].row]
    }

    spec before = changed
    changed[move.row][move.emptied] = false
    changed[move.row][move.filled] = true
    proof move_passes_the_surplus_on(puzzle, before, changed, move, lender)
  }

  changed
}

// Returns a shortest loop that's made of this cell and one of the routes. There has to be one.
pub fn loop_through(puzzle: Puzzle, pattern: Pattern, edit routes: Routes, cell: Cell) -> Loop {
  claim is_loop(puzzle, pattern, result) and passes_through(result, cell.row, cell.column)

  (from, to) = exchanges.edge_of(puzzle, pattern, cell)
  path = routes.between(to, from) else panic("a cell is on no loop")

  // With the cell's row first, rows and columns alternate.
  cycle = if from == cell.row { [from] + path[..path.size - 1] } else { path }
  moves = List.filled_by(cycle.size / 2, at => Move {
    row: cycle[2 * at],
    emptied: puzzle.column_of(cycle[(2 * at - 1).floor_mod(cycle.size)]),
    filled: puzzle.column_of(cycle[2 * at + 1]),
  })

  if not check_loop(puzzle, pattern, moves) { panic("a cycle of exchanges isn't a loop") }
  if not moves.any(move => move.changes(cell)) { panic("a loop misses the cell that it's for") }
  moves
}

fn check_loop(puzzle: Puzzle, pattern: Pattern, moves: Loop) -> Bool {
  claim if result { is_loop(puzzle, pattern, moves) }

  for at, move in moves {
    marks = puzzle.known[move.row]
    cells = pattern[move.row]
    if marks[move.emptied] != :undecided or not cells[move.emptied] { return false }
    if marks[move.filled] != :undecided or cells[move.filled] { return false }
    if move.emptied != moves[if at == 0 { moves.size - 1 } else { at - 1 }].filled { return false }
    if moves[..at].any(earlier => earlier.row == move.row) { return false }
  }

  not moves.is_empty()
}
