// Rebuilds a pattern by network flow.
//
// A source offers each row the filled cells that it still needs, each column passes what it still
// needs to a sink, and each unknown cell can carry one unit from its row to its column. A flow that
// meets every need is a matching pattern.
import graph
import ./pattern { Pattern, is_match, matches }
import ./puzzle { Mark, Puzzle }

// Returns none if no pattern matches.
pub fn reconstruct(puzzle: Puzzle) -> Pattern? {
  claim if result is some(pattern) { matches(puzzle, pattern) }

  needs = try remaining_needs(puzzle)
  row_total = needs[..puzzle.height()].sum(need => Int(need))
  if row_total != needs[puzzle.height()..].sum(need => Int(need)) { return none }

  flow = max_flow(puzzle, needs)
  if flow.total < row_total { return none }

  pattern = read_pattern(puzzle, flow)
  if not is_match(puzzle, pattern) { panic("a flow that meets every need doesn't match") }
  pattern
}

// How many unknown cells each line has to fill, by node.
fn remaining_needs(puzzle: Puzzle) -> List<u32>? {
  var needs: List<Int> =
    puzzle.row_counts.map(count => Int(count)) + puzzle.column_counts.map(count => Int(count))
  for row, marks in puzzle.known {
    for column, mark in marks {
      if mark is :filled {
        needs[row] -= 1
        needs[puzzle.column_node(column)] -= 1
      }
    }
  }

  if needs.any(need => u32.of(need) is none) { return none }
  needs.map(need => u32(need))
}

// The unknown cells are the first edges, in reading order, which `read_pattern` relies on.
fn max_flow(puzzle: Puzzle, needs: [u32]) -> graph.Flow {
  source = puzzle.line_count()
  sink = source + 1
  var edges = List<(Int, Int)>()
  for row, marks in puzzle.known {
    for column, mark in marks {
      if mark is :undecided { edges.push((row, puzzle.column_node(column))) }
    }
  }

  capacities = List.filled(edges.size, u32(1)) + needs
  for row in 0..puzzle.height() { edges.push((source, row)) }
  for column in 0..puzzle.width() { edges.push((puzzle.column_node(column), sink)) }

  network = graph.Network.from_edges(sink + 1, edges)
    else panic("a puzzle that's too large for a network is refused when it's read")
  network.max_flow(source, sink, capacities)
}

fn read_pattern(puzzle: Puzzle, flow: graph.Flow) -> Pattern {
  var pattern = puzzle.known.map(marks => marks.map(mark => mark == :filled)), edge = 0
  for row, marks in puzzle.known {
    for column, mark in marks {
      if mark is :undecided {
        pattern[row][column] = flow.edge_flows[edge] == 1
        edge += 1
      }
    }
  }

  pattern
}
