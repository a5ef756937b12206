// Shortest paths through an exchange graph, each between a row and a column.
//
// There may be a path to find for nearly every cell, so a search for each would be far too slow.
// Instead, all the paths that leave one line share a search, and so do all that arrive at it. Those
// lines are the rows or the columns, whichever are fewer.
import graph { Graph }
import ./puzzle { Puzzle }

pub type Routes {
  paths: read Graph,
  reversed: Graph,
  are_rows_fewer: Bool,
  searches: Map<(Int, SearchKind), Search> = Map(),
}

// Whether a search finds the paths that leave its start, or those that arrive there.
type SearchKind = leaving | arriving

pub fn Routes.new(puzzle: Puzzle, paths: Graph) -> Routes {
  Routes { paths, reversed: paths.reversed(), are_rows_fewer: puzzle.height() <= puzzle.width() }
}

// Returns the nodes of a shortest path, including both ends. Of several, it's the first in
// dictionary order.
pub fn Routes.between(edit self, from: Int, to: Int) -> List<Int>? {
  is_from_row = from < to
  if is_from_row == @are_rows_fewer {
    edit search = @searches.get_or_insert_by((from, :leaving), () => Search(@paths, from, :leaving))
    search.trace_back(@paths, to)?.reversed()
  } else {
    edit search = @searches.get_or_insert_by((to, :arriving), () => Search(@paths, to, :arriving))
    search.trace_back(@reversed, from)
  }
}

// A breadth-first search that goes only as far as it's asked to, and can go on from there later.
type Search {
  start: Int,
  kind: SearchKind,
  parents: List<u32?>,    // none until a node is reached
  layer: List<u32> = [],  // the nodes whose edges are still to be followed, the next one last
  next_layer: List<u32>,
}

fn Search.new(paths: Graph, start: Int, kind: SearchKind) -> Search {
  var parents: List<u32?> = List.filled(paths.node_count, none)
  parents[start] = u32(start)
  Search { start, kind, parents, next_layer: [u32(start)] }
}

// Returns the nodes from the goal back to the start, or none if the goal can't be reached.
fn Search.trace_back(edit self, edges: Graph, goal: Int) -> List<Int>? {
  while @parents[goal] is none {
    node = try @next_node()
    for next in edges.successors(node) {
      if @parents[next] is none {
        @parents[next] = node
        @next_layer.push(next)
      }
    }
  }

  var nodes: List<Int> = [goal], node = goal
  while node != @start {
    node = @parents[node] else panic("a node's parent was reached before it")
    nodes.push(node)
  }

  nodes
}

fn Search.next_node(edit self) -> u32? {
  if @layer.is_empty() {
    swap(edit @layer, edit @next_layer)

    // Going against the edges, a node's parent is its next step, so the lowest has to get it first.
    if @kind is :arriving { @layer.sort() }
    @layer.reverse()
  }

  @layer.pop()
}
