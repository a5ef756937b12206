// The ways to change a pattern, as a graph whose nodes are the rows and the columns.
//
// Each unknown cell is one edge. It leads from its row to its column if the pattern leaves it
// empty, and back if the pattern fills it. So along a path, each line has one cell filled and one
// emptied.
import graph { Graph }
import ./pattern { Pattern }
import ./puzzle { Cell, Puzzle }

// Each node's successors are in ascending order.
pub fn exchange_graph(puzzle: Puzzle, pattern: Pattern) -> Graph {
  var exchanges = Graph.new()
  for row in 0..puzzle.height() {
    for column in 0..puzzle.width() {
      if puzzle.known[row][column] is :undecided and not pattern[row][column] {
        exchanges.add(puzzle.column_node(column))
      }
    }

    exchanges.end_node()
  }

  for column in 0..puzzle.width() {
    for row in 0..puzzle.height() {
      if puzzle.known[row][column] is :undecided and pattern[row][column] { exchanges.add(row) }
    }

    exchanges.end_node()
  }

  exchanges
}

// The nodes that a cell's edge leads from and to.
pub fn edge_of(puzzle: Puzzle, pattern: Pattern, cell: Cell) -> (Int, Int) {
  column = puzzle.column_node(cell.column)
  if pattern[cell.row][cell.column] { (column, cell.row) } else { (cell.row, column) }
}

pub fn cell_of(puzzle: Puzzle, from: Int, to: Int) -> Cell {
  Cell { row: min(from, to), column: puzzle.column_of(max(from, to)) }
}
