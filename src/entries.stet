// The numbered entries of a puzzle with measured diagonals. One loop may upset a diagonal's count,
// so the search finds a whole change, which is then split into loops.
import graph { Graph }
import ./budget { Budget }
import ./exchanges
import ./loops {
  Entry, Loop, can_exchange, has_no_repeats, includes, is_entry, is_loop, passes_through,
}
import ./numbering { Numbering }
import ./pattern { Pattern, is_filled, matches }
import ./puzzle { Cell, Puzzle }
import ./routes { Routes }
import ./rules { Answer, obeys }
import ./survey { Survey }

part proofs/entries

// What it costs to trace one loop, for each row and column of the grid.
const steps_per_line = 20

// Lists a smallest change to each undecided cell that's in no earlier entry, up to the limit.
// `pattern` is the survey's winner.
pub fn find_entries(
  numbering: Numbering,
  survey: Survey,
  pattern: Pattern,
  limit: Int,
  edit budget: Budget,
) -> List<Entry> {
  spec puzzle = numbering.puzzle

  proved require numbering.expresses(survey.rules, puzzle.diagonal_counts)
  proved require numbering.stands_for(survey.winner, pattern)
  claim if (old budget).is_unlimited() { succeeds and budget.is_unlimited() }
  claim if succeeds {
    every entry in result {
      is_entry(puzzle, pattern, entry) and can_exchange(puzzle, pattern, entry)
    }
  }

  claim if succeeds { result.size <= max(limit, 0) and has_no_repeats(result) }
  claim if succeeds and result.size < limit {
    every number, cell in numbering.cells {
      survey.marks[number] != :undecided or is_listed(result, cell)
    }
  }

  var entries = List<Entry>(), is_waiting = survey.marks.map(mark => mark == :undecided)
  for number, cell in numbering.cells {
    invariant is_waiting.size == numbering.cells.size and entries.size <= max(limit, 0)
    invariant every at, each_cell in numbering.cells {
      is_waiting[at] == (survey.marks[at] is :undecided and not is_listed(entries, each_cell))
    }

    if entries.size >= limit { break }
    if not is_waiting[number] { continue }

    other = survey.nearest_change(number, edit budget)
    changed = differences(numbering, survey.winner, other)
    spec all_changed = changed
    entry = split_into_loops(numbering.puzzle, pattern, changed, cell, edit budget)
    proof the_change_is_an_exchange(numbering, survey, pattern, other, all_changed, entry)
    is_waiting = List.filled_by(other.size, at => is_waiting[at] and other[at] == survey.winner[at])
    entries.push(entry)
  }

  entries
}

// In reading order.
fn differences(numbering: Numbering, one: Answer, other: Answer) -> List<Cell> {
  claim every cell in result { numbering.cells.has(cell) }
  claim every number, cell in numbering.cells {
    result.has(cell) == (one.get(number) != other.get(number))
  }

  var cells = List<Cell>()
  for number, cell in numbering.cells {
    invariant every at, each_cell in numbering.cells {
      cells.has(each_cell) == (at < number and one.get(at) != other.get(at))
    }

    if one[number] != other[number] { cells.push(cell) }
  }

  cells
}

// The cells are in reading order, so each loop after the first starts in its top row. Taking a loop
// away leaves every row and column in balance, so the cells that are left always make more loops.
fn split_into_loops(
  puzzle: Puzzle,
  pattern: Pattern,
  take cells: List<Cell>,
  first: Cell,
  edit budget: Budget,
) -> Entry {
  claim if (old budget).is_unlimited() { succeeds and budget.is_unlimited() }
  claim if succeeds { is_entry(puzzle, pattern, result) }
  claim if succeeds {
    every cell: Cell {
      includes(result, cell.row, cell.column) == (old cells).has(cell)
    }
  }

  var entry = List<Loop>(), start = first
  loop {
    invariant every cell: Cell {
      is_taken = includes(entry, cell.row, cell.column)
      if (old cells).has(cell) {
        cells.has(cell) != is_taken
      } else {
        not cells.has(cell) and not is_taken
      }
    }

    budget.spend(steps_per_line * puzzle.line_count())
    moves = loop_among(puzzle, pattern, cells, start)
    cells.retain(cell => not moves.any(move => move.changes(cell)))
    entry.push(moves)
    start = cells.first() else return entry
  }
}

fn loop_among(puzzle: Puzzle, pattern: Pattern, cells: [Cell], start: Cell) -> Loop {
  claim is_loop(puzzle, pattern, result)
  claim every move in result { move.is_among(cells) }

  edges = cells.map(cell => exchanges.edge_of(puzzle, pattern, cell))
  paths = Graph.from_edges(puzzle.line_count(), edges)
    else panic("a puzzle that's too large for a graph is refused when it's read")
  var routes = Routes(puzzle, paths)
  moves = loops.loop_through(puzzle, pattern, edit routes, start)
  if not moves.all(move => move.is_among(cells)) {
    panic("a loop strays from the cells that change")
  }

  moves
}
