// Chooses a diagonal whose count differs between two matching patterns.
//
// To try a diagonal, give each line a level along a spanning forest of the exchange graph, so that
// only a cell on the diagonal steps up or down. If every other undecided cell agrees with those
// levels, the count is fixed. If one doesn't, it closes a loop that changes the count. That
// loop might upset a measured diagonal, so once there's one of those, it takes a search instead.
import graph { Graph }
import ./budget { Budget }
import ./diagonal {
  Diagonal, Slope, count_filled, filled_on, is_fixed, is_leveled, levels_fix_the_count,
}
import ./exchanges
import ./forest { Forest }
import ./loops { Loop }
import ./numbering { Numbering }
import ./pattern { Pattern, matches, matches_lines }
import ./puzzle { Cell, Puzzle, list_undecided_cells, undecided_cells }
import ./routes { Routes }
import ./survey { Survey }

// A diagonal to measure next. It has `count` filled cells in the first pattern, and `other_count`
// in `other`.
pub data Suggestion { diagonal: Diagonal, count: Int, other: Pattern, other_count: Int }

pub type Advice =
  | measure(Suggestion)
  | none_that_way(Slope)  // no diagonal of this slope would help, though one of the other would
  | none_at_all           // no diagonal of either slope would help

// What to say of the first diagonal in `rank_diagonals` whose count can vary.
fn Advice.of(take first: Suggestion, direction: Slope?) -> Advice {
  if direction is some(slope) and slope != first.diagonal.slope { return :none_that_way(slope) }
  :measure(first)
}

// `undecided` has the undecided cells in reading order.
pub spec fn is_right_advice(
  puzzle: Puzzle,
  pattern: Pattern,
  undecided: [Cell],
  direction: Slope?,
  advice: Advice,
) -> Bool {
  match advice {
    :measure(suggested) => suggested.diagonal.runs(direction)
      and tells_apart(puzzle, pattern, suggested)
      and every diagonal: Diagonal {
        diagonal == suggested.diagonal
          or not diagonal.runs(direction)
          or is_fixed(puzzle, pattern, diagonal)
          or is_preferred(undecided, suggested.diagonal, diagonal)
      }
    :none_that_way(slope) => direction == slope
      and (every diagonal: Diagonal {
        diagonal.slope != slope or is_fixed(puzzle, pattern, diagonal)
      })
      and any diagonal: Diagonal { not is_fixed(puzzle, pattern, diagonal) }
    :none_at_all => every diagonal: Diagonal { is_fixed(puzzle, pattern, diagonal) }
  }
}

pub spec fn tells_apart(puzzle: Puzzle, pattern: Pattern, suggestion: Suggestion) -> Bool {
  Suggestion { diagonal, count, other, other_count } = suggestion
  matches(puzzle, other)
    and count == filled_on(pattern, diagonal)
    and other_count == filled_on(other, diagonal)
    and count != other_count
}

pub spec fn count_on(cells: [Cell], diagonal: Diagonal) -> Int {
  cells.count(cell => diagonal.column_in(cell.row) == cell.column)
}

// The position of the first of these cells that's on the diagonal, or of their end if none is.
pub spec fn first_on(cells: [Cell], diagonal: Diagonal) -> Int {
  cells.find_where(cell => diagonal.column_in(cell.row) == cell.column) else cells.size
}

pub spec fn wins_tie(cells: [Cell], one: Diagonal, other: Diagonal) -> Bool {
  first_on(cells, one) < first_on(cells, other)
    or (first_on(cells, one) == first_on(cells, other)
      and one.slope is :rightward
      and other.slope is :leftward)
}

pub spec fn is_preferred(cells: [Cell], one: Diagonal, other: Diagonal) -> Bool {
  count_on(cells, one) > count_on(cells, other)
    or (count_on(cells, one) == count_on(cells, other) and wins_tie(cells, one, other))
}

// Of the diagonals that run in this direction and whose count can vary, picks the one with the most
// undecided cells. `settled` comes from `certainty.settle`, so that each of its undecided cells is
// on some loop, and `paths` is its exchange graph.
pub fn suggest(settled: Puzzle, pattern: Pattern, paths: Graph, direction: Slope?) -> Advice {
  proved require matches_lines(settled, pattern), settled.diagonal_counts.is_empty()
  claim is_right_advice(settled, pattern, undecided_cells(settled.known), direction, result)

  undecided = list_undecided_cells(settled.known)
  forest = Forest.spanning(paths)
  candidates = rank_diagonals(undecided, direction)
  prove every diagonal: Diagonal {
    if not candidates.has(diagonal) { is_fixed(settled, pattern, diagonal) }
  } by {
    levels_fix_the_count(
      settled,
      pattern,
      diagonal,
      range_list(0, settled.height() + settled.width()).map(_ => 0),
    )
  }

  for at, diagonal in candidates {
    invariant every tried in 0..at { is_fixed(settled, pattern, candidates[tried]) }

    levels = Levels.along(forest, settled, diagonal)
    if undecided.all(cell => levels.agree_at(settled, cell)) {
      // This is why it's safe to pass over the diagonal.
      proof levels_fix_the_count(settled, pattern, diagonal, levels.by_node)
      continue
    }

    other = loops.exchange(settled, pattern, changing_loop(settled, pattern, paths, forest, levels))
    count = count_filled(pattern, diagonal)
    other_count = count_filled(other, diagonal)
    if count == other_count { panic("a loop with one cell off its level keeps the count") }
    return Advice.of(Suggestion { diagonal, count, other, other_count }, direction)
  }

  :none_at_all
}

// The same choice, for a puzzle with measured diagonals. `pattern` is the survey's winner, and
// `undecided` has its undecided cells in reading order.
pub fn suggest_by_search(
  numbering: Numbering,
  survey: Survey,
  pattern: Pattern,
  undecided: [Cell],
  direction: Slope?,
  edit budget: Budget,
) -> Advice {
  spec puzzle = numbering.puzzle

  proved require numbering.expresses(survey.rules, puzzle.diagonal_counts)
  proved require numbering.stands_for(survey.winner, pattern)
  proved require every diagonal: Diagonal {
    if count_on(undecided, diagonal) <= 0 { is_fixed(puzzle, pattern, diagonal) }
  }

  claim if (old budget).is_unlimited() { succeeds and budget.is_unlimited() }
  claim if succeeds {
    is_right_advice(puzzle, pattern, undecided, direction, result)
  }

  for diagonal in rank_diagonals(undecided, direction) {
    cells = numbering.number_diagonal(diagonal).numbers
    if survey.with_other_count(cells, edit budget) is some(answer) {
      other = numbering.pattern_of(answer)
      (count, other_count) = (count_filled(pattern, diagonal), count_filled(other, diagonal))
      return Advice.of(Suggestion { diagonal, count, other, other_count }, direction)
    }

    prove every other: Pattern {
      if matches(puzzle, other) { filled_on(other, diagonal) == filled_on(pattern, diagonal) }
    } by {
      prove numbering.stands_for(numbering.answer_for(other), other)
    }
  }

  :none_at_all
}

// The diagonals through these cells, best first. Those that run the other way come last, and are
// only tried so that "no diagonal would help" is never said falsely.
fn rank_diagonals(cells: [Cell], direction: Slope?) -> List<Diagonal> {
  claim every diagonal: Diagonal { result.has(diagonal) == (count_on(cells, diagonal) > 0) }
  claim every later in 0..result.size {
    every earlier in 0..later {
      if result[later].runs(direction) {
        result[earlier].runs(direction) and is_preferred(cells, result[earlier], result[later])
      }
    }
  }

  diagonals_through(cells).sorted_by(diagonal => not diagonal.runs(direction))
}

// The sort is stable, so ties keep the order in which the diagonals were first met.
fn diagonals_through(cells: [Cell]) -> List<Diagonal> {
  claim every diagonal: Diagonal { result.has(diagonal) == (count_on(cells, diagonal) > 0) }
  claim every later in 0..result.size {
    every earlier in 0..later { is_preferred(cells, result[earlier], result[later]) }
  }

  var cell_counts = Map<Diagonal, Int>()
  for at, cell in cells {
    invariant every diagonal: Diagonal {
      (cell_counts.get(diagonal) else 0) == count_on(cells[..at], diagonal)
        and cell_counts.has(diagonal) == (first_on(cells, diagonal) < at)
        and cell_counts.has(diagonal) == (count_on(cells[..at], diagonal) > 0)
    }

    invariant every later in 0..cell_counts.size {
      every earlier in 0..later {
        wins_tie(cells, cell_counts.entry_list()[earlier].key, cell_counts.entry_list()[later].key)
      }
    }

    cell_counts.increment(Diagonal.through(cell, :rightward))
    cell_counts.increment(Diagonal.through(cell, :leftward))
  }

  cell_counts.keys().sorted_by(diagonal => -cell_counts[diagonal])
}

data Levels { diagonal: Diagonal, by_node: List<Int> }

fn Levels.along(forest: Forest, settled: Puzzle, diagonal: Diagonal) -> Levels {
  claim result.diagonal == diagonal and result.by_node.size == settled.line_count()

  var by_node = List.filled(settled.line_count(), 0)
  for (from, to) in forest.edges {
    step = Int(diagonal.has(exchanges.cell_of(settled, from, to)))
    is_from_row = from < to
    by_node[to] = if is_from_row { by_node[from] - step } else { by_node[from] + step }
  }

  Levels { diagonal, by_node }
}

fn Levels.agree_at(self, settled: Puzzle, cell: Cell) -> Bool {
  @by_node[cell.row] - @by_node[settled.column_node(cell.column)] == Int(@diagonal.has(cell))
}

// Returns a loop on which exactly one cell disagrees with the levels, so it changes the count.
//
// The forest's edges agree, and lead from a root to any cell. So we need a cell that disagrees, and
// from which agreeing edges lead back. On any path to the root, the last that disagrees is one.
fn changing_loop(
  settled: Puzzle,
  pattern: Pattern,
  paths: Graph,
  forest: Forest,
  levels: Levels,
) -> Loop {
  claim loops.is_loop(settled, pattern, result)

  agreeing = paths.filter_edges(
    (from, edge) => levels.agree_at(settled, exchanges.cell_of(settled, from, edge.target))
  )
  leads_back = agreeing.ancestors(forest.is_root)
  cell = list_undecided_cells(settled.known).first_where(cell => {
    not levels.agree_at(settled, cell) and leads_back[exchanges.edge_of(settled, pattern, cell).1]
  }) else panic("no cell that's off its level leads back to a root")

  var routes = Routes(settled, agreeing)
  loops.loop_through(settled, pattern, edit routes, cell)
}
