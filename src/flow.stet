// Rebuilds a pattern by network flow.
//
// A source offers each row the filled cells that it still needs, each column passes what it still
// needs to a sink, and each unknown cell can carry one unit from its row to its column. A flow that
// meets every need is a matching pattern.
import graph
import ./conflict { Conflict, Lines }
import ./exchanges
import ./pattern { Pattern, check_lines, matches_lines }
import ./puzzle { Puzzle }

pub type Reconstruction = found(Pattern) | impossible(Conflict)

// A conflict is looked for in the order that's easiest to follow: within one line, between the two
// totals, and only then where the flow gets stuck.
pub fn reconstruct(puzzle: Puzzle) -> Reconstruction {
  claim match result {
    :found(pattern) => matches_lines(puzzle, pattern)
    :impossible(found) => conflict.is_real(puzzle, found)
  }

  demands = demands_of(puzzle)
  if demands.find_where(demand => not (0 <= demand.need <= demand.room)) is some(line) {
    return :impossible(explain(puzzle, List.filled_by(demands.size, node => node == line)))
  }

  needs = demands.map(demand => u32(demand.need))
  row_total = needs[..puzzle.height()].sum(need => Int(need))
  if row_total != needs[puzzle.height()..].sum(need => Int(need)) {
    return :impossible(explain(puzzle, List.filled(demands.size, true)))
  }

  flow = max_flow(puzzle, needs)
  pattern = read_pattern(puzzle, flow)
  if flow.total < row_total {
    return :impossible(explain(puzzle, stuck_lines(puzzle, pattern, needs, flow)))
  }

  if not check_lines(puzzle, pattern) { panic("a flow that meets every need doesn't match") }
  :found(pattern)
}

// A line has to fill `need` of its `room` unknown cells.
data Demand { need: Int, room: Int = 0 }

fn demands_of(puzzle: Puzzle) -> List<Demand> {
  var demands = (puzzle.row_counts + puzzle.column_counts).map(count => Demand { need: count })
  for row, marks in puzzle.known {
    for column, mark in marks {
      for node in [row, puzzle.column_node(column)] {
        match mark {
          :filled => demands[node].need -= 1
          :undecided => demands[node].room += 1
          :empty => {}
        }
      }
    }
  }

  demands
}

// The unknown cells are the first edges, in reading order, and an edge for each line follows them.
fn max_flow(puzzle: Puzzle, needs: [u32]) -> graph.Flow {
  source = puzzle.line_count()
  sink = source + 1
  var edges = List<(Int, Int)>()
  for row, marks in puzzle.known {
    for column, mark in marks {
      if mark is :undecided { edges.push((row, puzzle.column_node(column))) }
    }
  }

  capacities = List.filled(edges.size, u32(1)) + needs
  for row in 0..puzzle.height() { edges.push((source, row)) }
  for column in 0..puzzle.width() { edges.push((puzzle.column_node(column), sink)) }

  network = graph.Network.from_edges(sink + 1, edges)
    else panic("a puzzle that's too large for a network is refused when it's read")
  network.max_flow(source, sink, capacities)
}

fn read_pattern(puzzle: Puzzle, flow: graph.Flow) -> Pattern {
  var pattern = puzzle.known.map(marks => marks.map(mark => mark == :filled)), edge = 0
  for row, marks in puzzle.known {
    for column, mark in marks {
      if mark is :undecided {
        pattern[row][column] = flow.edge_flows[edge] == 1
        edge += 1
      }
    }
  }

  pattern
}

// After a maximum flow, the lines that a short row can reach by exchanges have no cell to spare, so
// they're a conflict. So are those that can reach a short column. This flags the smaller set.
fn stuck_lines(puzzle: Puzzle, partial: Pattern, needs: [u32], flow: graph.Flow) -> List<Bool> {
  supplied = flow.edge_flows.last_items(needs.size)
  is_short = List.filled_by(needs.size, node => supplied[node] < needs[node])
  (some(row), some(column)) = (is_short.find(true), is_short.find_last_where(flag => flag))
    else panic("the totals are equal, so both a row and a column are short")

  paths = exchanges.exchange_graph(puzzle, partial)
  from_row = paths.reached([row])                 // allow(slow-guard): it checks one start
  to_column = paths.reversed().reached([column])  // allow(slow-guard): the same
  if from_row.count(flag => flag) <= to_column.count(flag => flag) { from_row } else { to_column }
}

fn explain(puzzle: Puzzle, is_chosen: [Bool]) -> Conflict {
  claim conflict.is_real(puzzle, result)

  lines = Lines { rows: is_chosen[..puzzle.height()], columns: is_chosen[puzzle.height()..] }
  conflict.conflict_among(puzzle, lines) else panic("the lines that were blamed don't conflict")
}
