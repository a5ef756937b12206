import random
import ./model
import ./samples
import ./writer

fn mistake_in(text: Str) -> Text {
  _ = read_puzzle(text) catch mistake { return mistake.text() }
  "no mistake"
}

test "counts alone leave every cell undecided" {
  expect read_puzzle("rows: 2\ncolumns: 1 0")
    == Puzzle { row_counts: [2], column_counts: [1, 0], known: [[:undecided, :undecided]] }
}

test "known cells are read row by row" {
  expect read_puzzle("rows: 1 1\ncolumns: 1 1\n#?\n.?").known
    == [[:filled, :undecided], [:empty, :undecided]]
}

test "order, spacing, comments and line endings don't matter" {
  expect read_puzzle("\u{feff}// a lesson\r\n\r\n  columns:1\t1 // two\r\n# ?\r\nrows: 01\r\n")
    == read_puzzle("rows: 1\ncolumns: 1 1\n#?")
}

test "a comment doesn't hide the known cells that follow a lone carriage return" {
  expect read_puzzle("rows: 1 1\ncolumns: 1 1\n// known so far\r.?\r??\r").known
    == [[:empty, :undecided], [:undecided, :undecided]]
}

test "a no-break space, as pasted from a web page or a slide, is a space like any other" {
  text = each(
    "rows: 1_1\ncolumns: 1 1",
    "_rows: 1 1\ncolumns: 1 1_",
    "rows: 1 1\n_\ncolumns: 1 1",
    "rows: 1 1\ncolumns: 1 1\n#_?\n?_?",
    "rows: 1 1\ncolumns: 1 1\n_diagonal_r1c1_to_r2c2:_2_",
  )
  expect read_puzzle(text.replace("_", "\u{a0}")) == read_puzzle(text.replace("_", " "))
}

test "a puzzle reads back as it was written" (seed: u64, count: Count) {
  var rng = random.new(seed)
  var puzzle = samples.larger_solvable(edit rng)
  puzzle.row_counts[rng.below(puzzle.height())] = count
  expect read_puzzle(writer.write_puzzle(edit rng, puzzle)) == puzzle
}

test "each mistake is named, with its line" {
  expect mistake_in("") == "there's no 'rows:' line"
  expect mistake_in("rows: 1") == "there's no 'columns:' line"
  expect mistake_in("rows: 1\nrows: 1") == "line 2: the rows are given twice"
  expect mistake_in("columns: 1\n\ncolumns: 1") == "line 3: the columns are given twice"
  expect mistake_in("rows:") == "line 1: expected at least one count"
  expect mistake_in("rows: -1") == "line 1: '-1' isn't a count, which is a whole number from 0 up"
  expect mistake_in("rows: 9223372036854775808")
    == "line 1: the count 9223372036854775808 is too large"
  expect mistake_in("#é")
    == "line 1: expected 'rows:', 'columns:', 'diagonal' or a row of the cells # . and ?, but found 'é'"
  expect mistake_in("rows: 1\ncolumns: 1 0\n#") == "line 3: expected 2 cells, but found 1"
  expect mistake_in("rows: 1 0\ncolumns: 1\n#") == "expected 2 rows of cells, but found 1"
  expect mistake_in("rows: 1\ncolumns: 1\n#\n.") == "line 4: expected 1 row of cells, but found 2"
}

test "whichever kind of line has its first word mistyped, the mistake names that word" {
  var rng = random.new(6), mistyped = Set<Text>()
  for puzzle in samples.measured_puzzles()[..50] {
    text = writer.write_puzzle(edit rng, puzzle)
    for line in lines_of(text) {
      start = line.trim()
      word = start[..start.bytes.find_where(byte => not byte.is_letter()) else start.size]
      if word.is_empty() { continue }
      for typo in [word.upper_ascii(), "x{word}", "{word[1..]}"] {
        expect mistake_in(text.replace(word, typo)).contains("'{word}")
      }

      mistyped.add(word)
    }
  }

  expect mistyped.size >= 3
}

test "diagonals read back as they were written, in their order" {
  var rng = random.new(4)
  for puzzle in samples.measured_puzzles() {
    expect read_puzzle(writer.write_puzzle(edit rng, puzzle)) == puzzle
  }
}

test "two cells are accepted just when they're the ends of a whole diagonal, and only once" {
  (height, width) = (each(1, 2, 4), each(1, 3))
  grid = "rows:{" 0".repeat(height)}\ncolumns:{" 0".repeat(width)}\n"
  around = model.all_cells(height + 2, width + 2).map(((row, column)) => (row - 1, column - 1))
  for one in around {
    for other in around {
      (name, reverse_name) = (writer.name_of([one, other]), writer.name_of([other, one]))
      text = "{grid}diagonal {name}: 0\n"
      cells = model.all_diagonals(height, width)
        .first_where(cells => cells.first() == min(one, other) and cells.last() == max(one, other))
      if cells is none {
        expect mistake_in(text) == "line 3: {name} isn't a whole diagonal of the grid"
        continue
      }

      puzzle = read_puzzle(text)
      expect model.cells_on(puzzle, puzzle.diagonal_counts[0].diagonal) == cells
      expect mistake_in("{text}diagonal {reverse_name}: 0")
        == "line 4: the diagonal {reverse_name} is given twice"
    }
  }
}

test "each mistake in a diagonal is named, with its line" {
  most = Int.max_value()
  form = "expected a diagonal such as 'diagonal r2c1 to r3c2: 1' or 'diagonal r1c3: 1'"
  for (line, message) in [
    ("diagonal", form),
    ("diagonal r1c1", form),
    ("diagonal: 1", form),
    ("diagonalr1c1: 1", form),
    ("diagonal r1c1 r2c2: 1", form),
    ("diagonal r1c1 to: 1", form),
    ("diagonal r1: 1", form),
    ("diagonal r+1c1: 1", form),
    ("diagonal r{most}0c1: 1", form),
    ("diagonal r{most}c{most}: 1", "r{most}c{most} isn't a whole diagonal of the grid"),
    ("diagonal r2c2: 1", "r2c2 isn't a whole diagonal of the grid"),
    ("diagonal r1c1:", "expected one count, but found 0"),
    ("diagonal r1c1: 1 1", "expected one count, but found 2"),
    ("diagonal r1c1: -1", "'-1' isn't a count, which is a whole number from 0 up"),
    ("diagonal r1c1: {most}0", "the count {most}0 is too large"),
  ].map(((line, message)) => ("{line}", "{message}")) {
    expect mistake_in("rows: 1 1 1\n{line}\ncolumns: 1 1 1") == "line 2: {message}"
  }
}

test "each kind of line break counts as one line" {
  for line_break in writer.line_breaks {
    expect mistake_in("rows: 1{line_break}{line_break}rows: 1")
      == "line 3: the rows are given twice"
  }
}

test "a grid that no network can hold is refused before it's built" {
  zeros = " 0".repeat(32_768)
  expect mistake_in("rows:{zeros}\ncolumns:{zeros}") == "a grid of 32768 by 32768 is too large"
}

test "the limit on cells and lines together is exactly 2^30" {
  expect 33_024 * 32_512 + 33_024 + 32_512 == 1 << 30
  expect check_size(33_024, 32_512) succeeds
  expect check_size(1, 1 << 29) fails Mistake { .. }
}
