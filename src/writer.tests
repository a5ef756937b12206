// Writes a puzzle out as a user would. It calls none of the program's logic.
import random
import ./model
import ./puzzle { Mark, Puzzle }

// Names a diagonal by its first and last cells.
pub fn name_of(cells: [(Int, Int)]) -> Text {
  names = cells.map(((row, column)) => "r{row + 1}c{column + 1}")
  if names.size == 1 { names[0] } else { "{names[0]} to {names[names.size - 1]}" }
}

// Writes a puzzle in one of the many ways that a user might.
pub fn write_puzzle(edit rng: random.Rng, puzzle: Puzzle) -> Text {
  gap = if rng.below(2) == 0 { "" } else { " " }
  var lines = puzzle.known.map(marks => marks.map(mark => symbol_of(mark)).join(gap))
  if rng.below(2) == 0 and puzzle.known.all(marks => marks.all(mark => mark == :undecided)) {
    lines.clear()
  }

  for line in [
    "rows:{gap}" + puzzle.row_counts.map(count => "{count}").join(" "),
    "columns:{gap}" + puzzle.column_counts.map(count => "{count}").join("\t{gap}"),
    "// rows: 9 #",
    "",
  ] {
    lines.insert(rng.below(lines.size + 1), line)
  }

  var position = 0
  for measured in puzzle.diagonal_counts {
    cells = model.cells_on(puzzle, measured.diagonal)
    name = name_of(if rng.below(2) == 0 { cells } else { cells.reversed() })
    position += rng.below(lines.size + 1 - position)
    lines.insert(position, "diagonal {gap}{name}:{gap}{measured.count}")
    position += 1
  }

  var text = ""
  for at, line in lines {
    if at > 0 { text += line_breaks[rng.below(line_breaks.size)] }
    text += ["", "  "][rng.below(2)] + line + ["", " // 1 ?"][rng.below(2)]
  }

  text
}

// All that Unicode says must start a new line.
pub const line_breaks: List<Text> = [
  "\n",
  "\r\n",
  "\r",
  "\u{b}",
  "\u{c}",
  "\u{85}",
  "\u{2028}",
  "\u{2029}",
]

table symbol_of(mark: Mark) -> Str {
  :filled    => "#"
  :empty     => "."
  :undecided => "?"
}
