// The numbered entries of a puzzle with measured diagonals. One loop may upset a diagonal's count,
// so the search finds a whole change, which is then split into loops.
import graph { Graph }
import ./budget { Budget }
import ./exchanges
import ./loops { Entry, Loop }
import ./numbering { Numbering }
import ./pattern { Pattern }
import ./puzzle { Cell, Puzzle }
import ./routes { Routes }
import ./survey { Survey }

// What it costs to trace one loop, for each row and column of the grid.
const steps_per_line = 20

// Lists a smallest change to each undecided cell that's in no earlier entry, up to the limit.
// `pattern` is the survey's winner.
pub fn find_entries(
  numbering: Numbering,
  survey: Survey,
  pattern: Pattern,
  limit: Int,
  edit budget: Budget,
) -> List<Entry> {
  var entries = List<Entry>(), is_waiting = survey.marks.map(mark => mark == :undecided)
  for number, cell in numbering.cells {
    if entries.size >= limit { break }
    if not is_waiting[number] { continue }

    other = survey.nearest_change(number, edit budget)
    var changed = List<Cell>()
    for at, each_cell in numbering.cells {
      if other[at] != survey.winner[at] {
        changed.push(each_cell)
        is_waiting[at] = false
      }
    }

    entries.push(split_into_loops(numbering.puzzle, pattern, changed, cell, edit budget))
  }

  entries
}

// The cells are in reading order, so each loop after the first starts in its top row. Taking a loop
// away leaves every row and column in balance, so the cells that are left always make more loops.
fn split_into_loops(
  puzzle: Puzzle,
  pattern: Pattern,
  take cells: List<Cell>,
  first: Cell,
  edit budget: Budget,
) -> Entry {
  var entry = List<Loop>(), start = first
  loop {
    budget.spend(steps_per_line * puzzle.line_count())
    moves = loop_among(puzzle, pattern, cells, start)
    cells.retain(cell => not moves.any(move => move.changes(cell)))
    entry.push(moves)
    start = cells.first() else return entry
  }
}

fn loop_among(puzzle: Puzzle, pattern: Pattern, cells: [Cell], start: Cell) -> Loop {
  edges = cells.map(cell => exchanges.edge_of(puzzle, pattern, cell))
  paths = Graph.from_edges(puzzle.line_count(), edges)
    else panic("a puzzle that's too large for a graph is refused when it's read")
  var routes = Routes(puzzle, paths)
  loops.loop_through(puzzle, pattern, edit routes, start)
}
