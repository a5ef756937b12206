// Draws a grid, with the names of its lines at the left and top, and their counts opposite.
import ./puzzle { Cell, Mark, Puzzle }

pub fn draw(puzzle: Puzzle, mark_at: fn(Cell) -> Mark, is_bracketed: fn(Cell) -> Bool) -> Text {
  names = List.filled_by(puzzle.width(), column => "c{column + 1} ")
  counts = puzzle.column_counts.map(count => "{count} ")
  var layout = Layout { margin: "r{puzzle.height()} ".size, cell_width: "[#]".size }
  for label in names + counts { layout.cell_width = max(layout.cell_width, label.size) }

  var text = layout.line("", names, "")
  for row, count in puzzle.row_counts {
    cells = List.filled_by(puzzle.width(), column => {
      cell = Cell { row, column }
      symbol = mark_at(cell).symbol
      if is_bracketed(cell) { "[{symbol}]" } else { "{symbol} " }
    })

    text += layout.line("r{row + 1} ", cells, "{count}")
  }

  text + layout.line("", counts, "")
}

data Layout { margin: Int, cell_width: Int }

fn Layout.line(self, name: Str, cells: [Text], count: Str) -> Text {
  var line = "  " + name.pad_start(@margin)
  for cell in cells { line += cell.pad_start(@cell_width) }
  line += "  {count}"
  line.trim_end() + "\n"
}

test "columns stay aligned when names and counts have several digits" {
  puzzle = Puzzle.with_nothing_known(List.filled(10, 1), [100, 0])
  lines = draw(puzzle, _ => :empty, cell => cell.row == 9).lines().map(line => "{line}")
  expect lines[0] == "       c1  c2"
  expect lines[9] == "   r9   .   .   1"
  expect lines[10] == "  r10  [.] [.]  1"
  expect lines[11] == "      100   0"
}
