// The numbered entries of a report. With no measured diagonal, each is a shortest loop. Otherwise
// one loop may upset a diagonal's count, so the search finds a whole change and splits it up.
import graph { Graph }
import ./budget { Budget }
import ./exchanges
import ./loops {
  Entry, Loop, can_exchange, has_no_repeats, includes, is_entry, is_loop, passes_through,
}
import ./numbering { Numbering }
import ./pattern { Pattern, is_filled, matches }
import ./puzzle { Cell, Puzzle, list_undecided_cells }
import ./routes { Routes }
import ./rules { Answer, obeys }
import ./survey { Survey }

part proofs/entries

// What it costs to trace one loop, for each row and column of the grid.
const steps_per_line = 20

// Lists a smallest change to each undecided cell that's in no earlier entry, up to the limit.
// `settled` comes from `certainty.settle`, so that each of its undecided cells is on some loop, and
// `paths` is its exchange graph.
pub fn find_entries(settled: Puzzle, pattern: Pattern, paths: Graph, limit: Int) -> List<Entry> {
  claim every entry in result { entry.size == 1 and is_loop(settled, pattern, entry[0]) }
  claim result.size <= max(limit, 0) and has_no_repeats(result)
  claim result.size >= limit or loops.covers(result, settled.known)

  var entries = List<Entry>(), routes = Routes(settled, paths)
  var is_waiting = settled.known.map(marks => marks.map(mark => mark == :undecided))
  cells = list_undecided_cells(settled.known)
  for at, cell in cells {
    invariant is_waiting.size == settled.height()
    invariant every flags in is_waiting { flags.size == settled.width() }
    invariant every row in 0..settled.height() {
      every column in 0..settled.width() {
        is_waiting[row][column]
          == (settled.known[row][column] is :undecided
            and not any entry in entries { includes(entry, row, column) })
      }
    }

    invariant every done in cells[..at] { not is_waiting[done.row][done.column] }
    invariant has_no_repeats(entries)

    if entries.size >= limit { break }
    if not is_waiting[cell.row][cell.column] { continue }

    moves = loops.loop_through(settled, pattern, edit routes, cell)
    cross_off(edit is_waiting, moves)
    entries.push([moves])
  }

  entries
}

fn cross_off(edit is_waiting: List<List<Bool>>, moves: Loop) {
  claim is_waiting.size == (old is_waiting).size
  claim every row, flags in old is_waiting {
    is_waiting[row].size == flags.size and every column, was_waiting in flags {
      is_waiting[row][column] == (was_waiting and not passes_through(moves, row, column))
    }
  }

  for move in moves {
    is_waiting[move.row][move.emptied] = false
    is_waiting[move.row][move.filled] = false
  }
}

// The same list, for a puzzle with measured diagonals. `pattern` is the survey's winner.
pub fn find_entries_by_search(
  numbering: Numbering,
  survey: Survey,
  pattern: Pattern,
  limit: Int,
  edit budget: Budget,
) -> List<Entry> {
  spec puzzle = numbering.puzzle

  proved require numbering.expresses(survey.rules, puzzle.diagonal_counts)
  proved require numbering.stands_for(survey.winner, pattern)
  claim if (old budget).is_unlimited() { succeeds and budget.is_unlimited() }
  claim if succeeds {
    every entry in result {
      is_entry(puzzle, pattern, entry) and can_exchange(puzzle, pattern, entry)
    }
  }

  claim if succeeds { result.size <= max(limit, 0) and has_no_repeats(result) }
  claim if succeeds and result.size < limit {
    every number, cell in numbering.cells {
      survey.marks[number] != :undecided or is_listed(result, cell)
    }
  }

  var entries = List<Entry>(), is_waiting = survey.marks.map(mark => mark == :undecided)
  for number, cell in numbering.cells {
    invariant is_waiting.size == numbering.cells.size and entries.size <= max(limit, 0)
    invariant every at, each_cell in numbering.cells {
      is_waiting[at] == (survey.marks[at] is :undecided and not is_listed(entries, each_cell))
    }

    if entries.size >= limit { break }
    if not is_waiting[number] { continue }

    other = survey.nearest_change(number, edit budget)
    changed = differences(numbering, survey.winner, other)
    spec all_changed = changed
    entry = split_into_loops(numbering.puzzle, pattern, changed, cell, edit budget)
    proof the_change_is_an_exchange(numbering, survey, pattern, other, all_changed, entry)
    is_waiting = List.filled_by(other.size, at => is_waiting[at] and other[at] == survey.winner[at])
    entries.push(entry)
  }

  entries
}

// In reading order.
fn differences(numbering: Numbering, one: Answer, other: Answer) -> List<Cell> {
  claim every cell in result { numbering.cells.has(cell) }
  claim every number, cell in numbering.cells {
    result.has(cell) == (one.get(number) != other.get(number))
  }

  var cells = List<Cell>()
  for number, cell in numbering.cells {
    invariant every at, each_cell in numbering.cells {
      cells.has(each_cell) == (at < number and one.get(at) != other.get(at))
    }

    if one[number] != other[number] { cells.push(cell) }
  }

  cells
}

// The cells are in reading order, so each loop after the first starts in its top row. Taking a loop
// away leaves every row and column in balance, so the cells that are left always make more loops.
fn split_into_loops(
  puzzle: Puzzle,
  pattern: Pattern,
  take cells: List<Cell>,
  first: Cell,
  edit budget: Budget,
) -> Entry {
  claim if (old budget).is_unlimited() { succeeds and budget.is_unlimited() }
  claim if succeeds { is_entry(puzzle, pattern, result) }
  claim if succeeds {
    every cell: Cell {
      includes(result, cell.row, cell.column) == (old cells).has(cell)
    }
  }

  var entry = List<Loop>(), start = first
  loop {
    invariant every cell: Cell {
      is_taken = includes(entry, cell.row, cell.column)
      if (old cells).has(cell) {
        cells.has(cell) != is_taken
      } else {
        not cells.has(cell) and not is_taken
      }
    }

    budget.spend(steps_per_line * puzzle.line_count())
    moves = loop_among(puzzle, pattern, cells, start)
    cells.retain(cell => not moves.any(move => move.changes(cell)))
    entry.push(moves)
    start = cells.first() else return entry
  }
}

fn loop_among(puzzle: Puzzle, pattern: Pattern, cells: [Cell], start: Cell) -> Loop {
  claim is_loop(puzzle, pattern, result)
  claim every move in result { move.is_among(cells) }

  edges = cells.map(cell => exchanges.edge_of(puzzle, pattern, cell))
  paths = Graph.from_edges(puzzle.line_count(), edges)
    else panic("a puzzle that's too large for a graph is refused when it's read")
  var routes = Routes(puzzle, paths)
  moves = loops.loop_through(puzzle, pattern, edit routes, start)
  if not moves.all(move => move.is_among(cells)) {
    panic("a loop strays from the cells that change")
  }

  moves
}
