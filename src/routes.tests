import random
import ./exchanges
import ./flow
import ./model
import ./samples

test "searches that are shared give the same paths as a new search for each" (seed: u64) {
  var rng = random.new(seed)
  puzzle = samples.larger_solvable(edit rng)
  :found(pattern) = flow.reconstruct(puzzle) else panic("no pattern was found")
  paths = exchanges.exchange_graph(puzzle, pattern)
  var routes = Routes(puzzle, paths), cells = model.all_cells(puzzle.height(), puzzle.width())
  rng.shuffle(edit cells)
  for (row, column) in cells {
    for (from, to) in [(row, puzzle.column_node(column)), (puzzle.column_node(column), row)] {
      expect routes.between(from, to) == paths.shortest_path(from, node => node == to)
    }
  }
}
