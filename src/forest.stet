// A spanning forest of a graph in which every edge is on a cycle.
import graph { Graph }

// A tree for each component, with its edges listed so that a node is reached before it's left. Each
// tree's root is the lowest node of its component.
pub data Forest { is_root: List<Bool>, edges: List<(Int, Int)> }

pub fn Forest.spanning(paths: Graph) -> Forest {
  var is_root = List.filled(paths.node_count, false), is_reached = copy is_root
  var edges = List<(Int, Int)>(), pending = List<Int>()
  for root in 0..paths.node_count {
    if is_reached[root] { continue }
    is_root[root] = true
    is_reached[root] = true
    pending.push(root)
    while pending.pop() is some(from) {
      for to in paths.successors(from) {
        if is_reached[to] { continue }
        is_reached[to] = true
        edges.push((from, Int(to)))
        pending.push(to)
      }
    }
  }

  Forest { is_root, edges }
}

test "each component has one tree, from its lowest node" {
  paths = Graph.of_lists([[3], [], [0], [2]])
  expect Forest.spanning(paths)
    == Forest { is_root: [true, true, false, false], edges: [(0, 3), (3, 2)] }
}
