// Reads a puzzle from text, such as:
//
//     rows: 2 1
//     columns: 1 1 1
//     # ? ?
//     ? ? .
//     diagonal r1c2 to r2c3: 1
import graph
import unicode
import ./diagonal { Diagonal, Slope }
import ./puzzle { Cell, Count, DiagonalCount, Mark, Puzzle }

// The line number is none if the mistake is something that's missing.
pub data Mistake { line_number: Int?, message: Text }

pub Mistake is Shown {
  fn text(self) -> Text {
    if @line_number is some(number) { "line {number}: {@message}" } else { @message }
  }
}

data KnownRow { line_number: Int, marks: List<Mark> }

// The grid's size may come later in the text, so these ends haven't been checked against it yet.
data DiagonalLine { line_number: Int, name: Text, top: Cell, bottom: Cell, count: Count }

pub fn read_puzzle(text: Str) -> Puzzle uses nothing {
  var rows: List<Count>? = none, columns: List<Count>? = none, known = List<KnownRow>()
  var diagonals = List<DiagonalLine>()
  for index, whole_line in lines_of(text.trim_prefix("\u{feff}")) {
    line_number = index + 1
    line = unicode.trim(whole_line.cut_text("//").0)
    if line.is_empty() { continue }

    if line.strip_prefix("rows:") is some(counts) {
      if rows is not none {
        fail Mistake { line_number, message: "the rows are given twice" }
      }

      rows = read_counts(counts, line_number)
    } else if line.strip_prefix("columns:") is some(counts) {
      if columns is not none {
        fail Mistake { line_number, message: "the columns are given twice" }
      }

      columns = read_counts(counts, line_number)
    } else if line.starts_with("diagonal") {
      diagonals.push(read_diagonal(line, line_number))
    } else {
      known.push(KnownRow { line_number, marks: read_marks(line, line_number) })
    }
  }

  row_counts = rows else fail Mistake { line_number: none, message: "there's no 'rows:' line" }
  column_counts = columns
    else fail Mistake { line_number: none, message: "there's no 'columns:' line" }
  check_size(row_counts.size, column_counts.size)
  var puzzle = if known.is_empty() {
    Puzzle.with_nothing_known(row_counts, column_counts)
  } else {
    check_shape(known, row_counts.size, column_counts.size)
    Puzzle { row_counts, column_counts, known: known.map(row => row.marks) }
  }

  puzzle.diagonal_counts = place_diagonals(puzzle, diagonals)
  puzzle
}

// `lines` splits only at LF and CR LF. A comment has to end wherever the user sees its line end.
fn lines_of(text: Str) -> List<Str> {
  text.lines().flat_map(line => unicode.split_where(line, symbol => is_line_break(symbol)))
}

fn is_line_break(symbol: Char) -> Bool {
  symbol is '\r' | '\u{b}' | '\u{c}' | '\u{85}' | '\u{2028}' | '\u{2029}'
}

fn read_counts(text: Str, line_number: Int) -> List<Count> {
  var counts = List<Count>()
  for word in unicode.words(text) {
    if not word.bytes.all(byte => byte.is_digit()) {
      fail Mistake {
        line_number,
        message: "'{word}' isn't a count, which is a whole number from 0 up",
      }
    }

    number = word.to_int()
      else fail Mistake { line_number, message: "the count {word} is too large" }
    counts.push(number)
  }

  if counts.is_empty() {
    fail Mistake { line_number, message: "expected at least one count" }
  }

  counts
}

fn read_diagonal(line: Str, line_number: Int) -> DiagonalLine {
  (head, tail) = line.cut(':')
  (name, one_end, other_end) = match unicode.words(head) {
    ["diagonal", only] => ("{only}", read_cell(only), read_cell(only))
    ["diagonal", first, "to", last] => ("{first} to {last}", read_cell(first), read_cell(last))
    else => ("", none, none)
  }

  (some(one), some(other), some(counts)) = (one_end, other_end, tail) else fail Mistake {
    line_number,
    message: "expected a diagonal such as 'diagonal r2c1 to r3c2: 1' or 'diagonal r1c3: 1'",
  }

  found = unicode.words(counts).size
  if found != 1 {
    fail Mistake { line_number, message: "expected one count, but found {found}" }
  }

  (top, bottom) = if one.row <= other.row { (one, other) } else { (other, one) }
  DiagonalLine { line_number, name, top, bottom, count: read_counts(counts, line_number)[0] }
}

// Reads a name such as "r2c1".
fn read_cell(name: Str) -> Cell? {
  (row, column) = (try name.strip_prefix("r")).cut('c')
  Cell { row: try read_index(row), column: try read_index(try column) }
}

fn read_index(digits: Str) -> Int? {
  if not digits.bytes.all(byte => byte.is_digit()) { return none }
  (try digits.to_int()) - 1
}

fn place_diagonals(puzzle: Puzzle, lines: [DiagonalLine]) -> List<DiagonalCount> {
  var counts = List<DiagonalCount>(), seen = Set<Diagonal>()
  for DiagonalLine { line_number, name, top, bottom, count } in lines {
    diagonal = diagonal_between(puzzle, top, bottom)
      else fail Mistake { line_number, message: "{name} isn't a whole diagonal of the grid" }
    if seen.has(diagonal) {
      fail Mistake { line_number, message: "the diagonal {name} is given twice" }
    }

    seen.add(diagonal)
    counts.push(DiagonalCount { diagonal, count })
  }

  counts
}

// In a grid of one row or one column, both slopes give the same cell. The first is always chosen,
// so that a repeat is noticed.
fn diagonal_between(puzzle: Puzzle, top: Cell, bottom: Cell) -> Diagonal? {
  if not (0 <= top.row < puzzle.height() and 0 <= top.column < puzzle.width()) { return none }

  for slope in Slope.all {
    diagonal = Diagonal.through(top, slope)
    cells = diagonal.cells_in(puzzle)
    if cells.first() == top and cells.last() == bottom { return diagonal }
  }

  none
}

fn read_marks(line: Str, line_number: Int) -> List<Mark> {
  var marks = List<Mark>()
  for symbol in line.chars {
    if symbol.is_space() { continue }
    mark = Mark.all.first_where(mark => mark.symbol == symbol) else fail Mistake {
      line_number,
      message: "expected 'rows:', 'columns:', 'diagonal' or a row of the cells # . and ?, but found '{symbol}'",
    }

    marks.push(mark)
  }

  marks
}

// The flow network has an edge for each cell and each line, and the graph library holds only so
// many.
fn check_size(height: Size, width: Size) {
  if graph.Count.of(i128(height) * width + height + width) is none {
    fail Mistake { line_number: none, message: "a grid of {height} by {width} is too large" }
  }
}

fn check_shape(known: [KnownRow], height: Int, width: Int) {
  if known.first_where(row => row.marks.size != width) is some(row) {
    fail Mistake {
      line_number: row.line_number,
      message: "expected {width.with_noun("cell", "cells")}, but found {row.marks.size}",
    }
  }

  if known.size != height {
    fail Mistake {
      line_number: known.get(height)?.line_number,
      message: "expected {height.with_noun("row", "rows")} of cells, but found {known.size}",
    }
  }
}
