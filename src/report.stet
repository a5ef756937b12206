// Words and draws what the user sees.
import ./puzzle { Mark, Puzzle }

// Draws a grid with row and column numbers at its left and top, and counts at its right and bottom.
pub fn draw(puzzle: Puzzle, mark_at: fn(Int, Int) -> Mark) -> Text {
  margin = "r{puzzle.height()}".size
  cell_width = max("c{puzzle.width()}".size, "{puzzle.column_counts.max() else 0}".size) + 1
  var text = draw_line(
    margin,
    cell_width,
    "",
    List.filled_by(puzzle.width(), column => "c{column + 1}"),
  ) + "\n"
  for row, count in puzzle.row_counts {
    cells = List.filled_by(puzzle.width(), column => "{mark_at(row, column).symbol}")
    text += "{draw_line(margin, cell_width, "r{row + 1}", cells)}  {count}\n"
  }

  text + draw_line(margin, cell_width, "", puzzle.column_counts.map(count => "{count}")) + "\n"
}

fn draw_line(margin: Int, cell_width: Int, label: Str, cells: [Text]) -> Text {
  var line = "  " + label.pad_start(margin)
  for cell in cells { line += cell.pad_start(cell_width) }
  line
}
