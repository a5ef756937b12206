// Confirms that each cell that's left undecided really can differ.
//
// A cell can differ if its edge of the exchange graph is on a cycle. Listing a cycle for every cell
// would be slow, so we grow one forest along the edges and one against them. If an edge's end leads
// to the same root that leads to its start, those two paths close a cycle.
import graph { Graph }
import ./exchanges
import ./forest { Forest }
import ./pattern { Pattern, fits, is_filled, matches, matches_lines }
import ./puzzle { Cell, Puzzle }

part proofs/freedom

pub spec fn can_differ(puzzle: Puzzle, pattern: Pattern, row: Int, column: Int) -> Bool {
  any other: Pattern {
    matches(puzzle, other) and is_filled(other, row, column) != is_filled(pattern, row, column)
  }
}

// Returns whether every one of the puzzle's undecided cells can differ from this pattern. `paths`
// is their exchange graph.
pub fn check_undecided_cells(puzzle: Puzzle, pattern: Pattern, paths: Graph) -> Bool {
  proved require matches_lines(puzzle, pattern), puzzle.diagonal_counts.is_empty()
  claim if result {
    every row in 0..puzzle.height() {
      every column in 0..puzzle.width() {
        if puzzle.has_mark(row, column, :undecided) { can_differ(puzzle, pattern, row, column) }
      }
    }
  }

  (outward, inward) = (Forest.spanning(paths), Forest.spanning(paths.reversed()))
  sources = roots_of(puzzle, pattern, outward, :from_root) else return false
  sinks = roots_of(puzzle, pattern, inward, :to_root) else return false
  spec steps_out = outward.edges.size
  spec steps_in = inward.edges.size
  for row, marks in puzzle.known {
    for column, mark in marks {
      if mark is :undecided {
        (from, to) = exchanges.edge_of(puzzle, pattern, Cell { row, column })
        if sinks[to] != sources[from] { return false }
        proof paths_join(puzzle, pattern, to, sinks[to], from, steps_in, steps_out)
        proof cycle_frees_the_cell(puzzle, pattern, row, column, steps_in + steps_out)
      }
    }
  }

  true
}

// Which way a forest's edges are followed.
type Orientation = from_root | to_root

// Returns each node's root, or none if the forest has an edge that the exchange graph doesn't.
fn roots_of(
  puzzle: Puzzle,
  pattern: Pattern,
  forest: Forest,
  orientation: Orientation,
) -> List<Int>? {
  claim if result is some(roots) {
    are_linked(puzzle, pattern, roots, orientation, forest.edges.size)
  }

  var roots = List.filled_by(puzzle.line_count(), node => Int(node))
  for at, (parent, child) in forest.edges {
    invariant are_linked(puzzle, pattern, roots, orientation, at)

    (from, to) = if orientation is :from_root { (parent, child) } else { (child, parent) }
    if not is_exchange(puzzle, pattern, from, to) { return none }
    prove if orientation is :from_root {
      leads_to(puzzle, pattern, roots[parent], child, at + 1)
    } by {
      paths_join(puzzle, pattern, roots[parent], parent, child, at, 1)
    }

    roots[child] = roots[parent]
  }

  roots
}

fn is_exchange(puzzle: Puzzle, pattern: Pattern, from: Int, to: Int) -> Bool {
  claim if result { is_edge(puzzle, pattern, from, to) }

  cell = exchanges.cell_of(puzzle, from, to)
  puzzle.known[cell.row][cell.column] is :undecided
    and exchanges.edge_of(puzzle, pattern, cell) == (from, to)
}
