// Chooses a diagonal whose count differs between two matching patterns.
//
// To try a diagonal, give each line a level along a spanning forest of the exchange graph, so that
// only a cell on the diagonal steps up or down. If every other undecided cell agrees with those
// levels, the count is fixed. If one doesn't, it closes a loop that changes the count.
import graph { Graph }
import ./diagonal { Diagonal, count_filled, filled_on, is_fixed, is_leveled, levels_fix_the_count }
import ./exchanges
import ./forest { Forest }
import ./loops { Loop }
import ./pattern { Pattern, matches }
import ./puzzle { Cell, Puzzle }

// The diagonal has `count` filled cells in the first pattern, and `other_count` in `other`.
pub data Measurement { diagonal: Diagonal, count: Int, other: Pattern, other_count: Int }

pub spec fn tells_apart(puzzle: Puzzle, pattern: Pattern, measurement: Measurement) -> Bool {
  Measurement { diagonal, count, other, other_count } = measurement
  matches(puzzle, other)
    and count == filled_on(pattern, diagonal)
    and other_count == filled_on(other, diagonal)
    and count != other_count
}

// Of the diagonals whose count can vary, picks the one with the most undecided cells.
// `settled` comes from `certainty.settle`, so that each of its unknown cells is on some loop, and
// `paths` is its exchange graph.
pub fn suggest(settled: Puzzle, pattern: Pattern, paths: Graph) -> Measurement? {
  proved require matches(settled, pattern)
  claim if result is some(measurement) { tells_apart(settled, pattern, measurement) }
  claim if result is none {
    every diagonal: Diagonal { is_fixed(settled, pattern, diagonal) }
  }

  undecided = settled.unknown_cells()
  forest = Forest.spanning(paths)
  candidates = diagonals_through(undecided)
  for at, diagonal in candidates {
    invariant every tried in 0..at { is_fixed(settled, pattern, candidates[tried]) }

    levels = Levels.along(forest, settled, diagonal)
    if undecided.all(cell => levels.agree_at(settled, cell)) {
      prove is_leveled(settled, diagonal, levels.by_node)

      // This is why it's safe to pass over the diagonal.
      proof levels_fix_the_count(settled, pattern, diagonal, levels.by_node)
      continue
    }

    other = loops.exchange(settled, pattern, changing_loop(settled, pattern, paths, forest, levels))
    count = count_filled(pattern, diagonal)
    other_count = count_filled(other, diagonal)
    if count == other_count { panic("a loop with one cell off its level keeps the count") }
    return Measurement { diagonal, count, other, other_count }
  }

  prove every diagonal: Diagonal { is_fixed(settled, pattern, diagonal) } by {
    if not candidates.has(diagonal) {
      levels_fix_the_count(
        settled,
        pattern,
        diagonal,
        range_list(0, settled.height() + settled.width()).map(_ => 0),
      )
    }
  }

  none
}

// Those that pass through the most of these cells come first.
fn diagonals_through(cells: [Cell]) -> List<Diagonal> {
  claim every cell in cells {
    result.has(Diagonal.through(cell, :rightward)) and result.has(Diagonal.through(cell, :leftward))
  }

  var cell_counts = Map<Diagonal, Int>()
  for cell in cells {
    cell_counts.increment(Diagonal.through(cell, :rightward))
    cell_counts.increment(Diagonal.through(cell, :leftward))
  }

  cell_counts.keys().sorted_by(diagonal => -cell_counts[diagonal])
}

data Levels { diagonal: Diagonal, by_node: List<Int> }

fn Levels.along(forest: Forest, settled: Puzzle, diagonal: Diagonal) -> Levels {
  claim result.diagonal == diagonal and result.by_node.size == settled.line_count()

  var by_node = List.filled(settled.line_count(), 0)
  for (from, to) in forest.edges {
    step = Int(diagonal.has(exchanges.cell_of(settled, from, to)))
    is_from_row = from < to
    by_node[to] = if is_from_row { by_node[from] - step } else { by_node[from] + step }
  }

  Levels { diagonal, by_node }
}

fn Levels.agree_at(self, settled: Puzzle, cell: Cell) -> Bool {
  @by_node[cell.row] - @by_node[settled.column_node(cell.column)] == Int(@diagonal.has(cell))
}

// Returns a loop on which exactly one cell disagrees with the levels, so it changes the count.
//
// The forest's edges agree, and lead from a root to any cell. So we need a cell that disagrees, and
// from which agreeing edges lead back. On any path to the root, the last that disagrees is one.
fn changing_loop(
  settled: Puzzle,
  pattern: Pattern,
  paths: Graph,
  forest: Forest,
  levels: Levels,
) -> Loop {
  claim loops.is_loop(settled, pattern, result)

  agreeing = paths.filter_edges(
    (from, edge) => levels.agree_at(settled, exchanges.cell_of(settled, from, edge.target))
  )
  leads_back = agreeing.ancestors(forest.is_root)
  cell = settled.unknown_cells().first_where(cell => {
    not levels.agree_at(settled, cell) and leads_back[exchanges.edge_of(settled, pattern, cell).1]
  }) else panic("no cell that's off its level leads back to a root")

  loops.loop_through(settled, pattern, agreeing, cell)
}
