// A slow, plain model of the spec, and the puzzles that tests compare the program with it on.
// It calls none of the program's logic.
import random
import ./diagonal { Diagonal, Slope }
import ./pattern { Pattern }
import ./puzzle { Count, DiagonalCount, Mark, Puzzle }

// Lists every matching pattern, by trying every way to fill each row.
pub fn all_answers(puzzle: Puzzle) -> List<Pattern> {
  width = puzzle.column_counts.size
  var patterns: List<Pattern> = [[]]
  for row, count in puzzle.row_counts {
    choices = all_rows(width).filter(cells => {
      cells.count(cell => cell) == count and agrees(puzzle.known[row], cells)
    })

    patterns = patterns.flat_map(above => choices.map(cells => above + [cells]))
  }

  patterns.filter(pattern => {
    column_counts(pattern) == puzzle.column_counts
      and puzzle.diagonal_counts.all(
        measured => filled_among(pattern, cells_on(puzzle, measured.diagonal)) == measured.count
      )
  })
}

pub fn cells_on(puzzle: Puzzle, diagonal: Diagonal) -> List<(Int, Int)> {
  all_cells(puzzle.row_counts.size, puzzle.column_counts.size).filter(((row, column)) => {
    diagonal.top_column == if diagonal.slope == :rightward { column - row } else { column + row }
  })
}

// A single cell is taken to run down to the right, unless that diagonal has other cells too.
pub fn diagonal_of(puzzle: Puzzle, cells: [(Int, Int)]) -> Diagonal {
  (row, column) = cells[0]
  rightward = Diagonal { slope: :rightward, top_column: column - row }
  if cells_on(puzzle, rightward) == cells { return rightward }
  Diagonal { slope: :leftward, top_column: column + row }
}

fn all_rows(width: Int) -> List<List<Bool>> {
  List.filled_by(1 << width, bits => List.filled_by(width, at => ((bits >> at) & 1) == 1))
}

fn agrees(marks: [Mark], cells: [Bool]) -> Bool {
  for at, mark in marks {
    if (mark == :filled and not cells[at]) or (mark == :empty and cells[at]) { return false }
  }

  true
}

fn column_counts(pattern: Pattern) -> List<Count> {
  List.filled_by(pattern[0].size, column => Count(pattern.count(cells => cells[column])))
}

pub fn marks_of(answers: [Pattern]) -> List<List<Mark>> {
  List.filled_by(answers[0].size, row => List.filled_by(answers[0][0].size, column => {
    filled = answers.count(answer => answer[row][column])
    if filled == answers.size {
      Mark.filled
    } else if filled == 0 {
      Mark.empty
    } else {
      Mark.undecided
    }
  }))
}

pub fn all_cells(height: Int, width: Int) -> List<(Int, Int)> {
  List.filled_by(height * width, at => (at / width, at % width))
}

// What a user can ask for: nothing, down-right or down-left.
pub const directions: List<Slope?> = [none, Slope.rightward, Slope.leftward]

// The cells of each diagonal that runs in this direction. With none, those that run down to the
// right come first.
pub fn all_diagonals(height: Int, width: Int, direction: Slope? = none) -> List<List<(Int, Int)>> {
  cells = all_cells(height, width)
  down_right = cells.group_by(cell => cell.0 - cell.1).values()
  down_left = cells.group_by(cell => cell.0 + cell.1).values()
  match direction {
    none => down_right + down_left
    some(:rightward) => down_right
    some(:leftward) => down_left
  }
}

pub fn filled_among(pattern: Pattern, cells: [(Int, Int)]) -> Int {
  cells.count(((row, column)) => pattern[row][column])
}

// The diagonals on which two of the answers have different counts.
pub fn useful_diagonals(answers: [Pattern], direction: Slope?) -> List<List<(Int, Int)>> {
  all_diagonals(answers[0].size, answers[0][0].size, direction).filter(
    cells => answers.any(answer => filled_among(answer, cells) != filled_among(answers[0], cells))
  )
}

// In reading order.
pub fn undecided_cells(answers: [Pattern]) -> List<(Int, Int)> {
  all_cells(answers[0].size, answers[0][0].size).filter(
    ((row, column)) => answers.any(answer => answer[row][column] != answers[0][row][column])
  )
}

// A tie that the keys leave goes to the earlier in the list, which runs down to the right.
pub fn best_diagonal(answers: [Pattern], direction: Slope?) -> List<(Int, Int)>? {
  undecided = undecided_cells(answers)
  useful_diagonals(answers, direction)
    .sorted_by(cells => {
      open = cells.filter(cell => undecided.has(cell))
      (-open.size, open[0])
    })
    .first()
}

// In reading order.
pub fn differences(one: Pattern, other: Pattern) -> List<(Int, Int)> {
  all_cells(one.size, one[0].size).filter(((row, column)) => one[row][column] != other[row][column])
}

// The answer that fills the earliest cell at which it differs from any other.
pub fn winner_of(answers: [Pattern]) -> Pattern {
  answers.first_where(answer => answers.all(other => {
    (row, column) = differences(answer, other).first() else return true
    answer[row][column]
  })) else panic("no answer beats all the others")
}

// Each smallest set of cells that includes this one, and whose exchange gives another answer.
pub fn smallest_changes(
  answers: [Pattern],
  pattern: Pattern,
  cell: (Int, Int),
) -> List<List<(Int, Int)>> {
  changes = answers.map(other => differences(pattern, other)).filter(change => change.has(cell))
  fewest = changes.map(change => change.size).min()
  changes.filter(change => change.size == fewest)
}

// The position of the first diagonal that can't be met along with those before it, and the counts
// that it could have. It's none if all can be met, or if the puzzle conflicts without any.
pub fn first_unmet(puzzle: Puzzle) -> (Int, List<Int>)? {
  var answers = all_answers(Puzzle { ..puzzle, diagonal_counts: [] })
  if answers.is_empty() { return none }

  for position, measured in puzzle.diagonal_counts {
    cells = cells_on(puzzle, measured.diagonal)
    counts = Set.of(answers.map(answer => filled_among(answer, cells)))
    if not counts.has(measured.count) { return (position, counts.keys().sorted()) }
    answers.retain(answer => filled_among(answer, cells) == measured.count)
  }

  none
}

// The position of the first diagonal whose count is fewer than its cells that are known to be
// filled, or more than those that aren't known to be empty, and those two numbers.
pub fn first_miscount(puzzle: Puzzle) -> (Int, Int, Int)? {
  for position, measured in puzzle.diagonal_counts {
    marks = cells_on(puzzle, measured.diagonal).map(((row, column)) => puzzle.known[row][column])
    (known, room) = (marks.count(mark => mark == :filled), marks.count(mark => mark != :empty))
    if measured.count < known or measured.count > room { return (position, known, room) }
  }

  none
}

// How many cells the smallest change to this one takes, or none if it can't change. This is quick
// enough for larger puzzles.
//
// Flipping the cell upsets its column. Flipping an opposite cell mends that and upsets a row, and
// so on, until a flip in the cell's own row mends both.
pub fn smallest_change(puzzle: Puzzle, pattern: Pattern, cell: (Int, Int)) -> Int? {
  (row, column) = cell
  if puzzle.known[row][column] != :undecided { return none }

  unknown =
    all_cells(pattern.size, pattern[0].size).filter(((r, c)) => puzzle.known[r][c] == :undecided)
  alike = unknown.filter(((r, c)) => pattern[r][c] == pattern[row][column])
  opposite = unknown.filter(((r, c)) => pattern[r][c] != pattern[row][column])
  var columns = Set.of([column])
  for pairs in 1..=pattern.size {
    rows = Set.of(opposite.filter(((_, c)) => columns.has(c)).map(((r, _)) => r))
    if rows.has(row) { return 2 * pairs }
    columns = Set.of(alike.filter(((r, _)) => rows.has(r)).map(((_, c)) => c))
  }

  none
}

// The counts of a hidden pattern, with about one cell in `one_in` known.
pub fn random_solvable(edit rng: random.Rng, height: Int, width: Int, one_in: Int) -> Puzzle {
  tenths_filled = 2 + rng.below(7)
  hidden = List.filled_by(height, _ => List.filled_by(width, _ => rng.below(10) < tenths_filled))
  known = hidden.map(cells => cells.map(is_filled => {
    if rng.below(one_in) > 0 {
      Mark.undecided
    } else if is_filled {
      Mark.filled
    } else {
      Mark.empty
    }
  }))

  row_counts = hidden.map(cells => Count(cells.count(cell => cell)))
  Puzzle { row_counts, column_counts: column_counts(hidden), known }
}

// Most changes keep the totals equal, since otherwise a conflict is easy to see.
fn tamper(edit rng: random.Rng, edit puzzle: Puzzle) {
  row = rng.below(puzzle.row_counts.size)
  column = rng.below(puzzle.column_counts.size)
  match rng.below(8) {
    0 => puzzle.row_counts[row] += 1
    1 => puzzle.column_counts[column] += 1
    2..=4 => puzzle.known[row][column] = Mark.all[rng.below(3)]
    else => {
      puzzle.row_counts[row] += 1
      puzzle.column_counts[column] += 1
    }
  }
}

// The same puzzles on every run: up to 5 rows and 4 columns, or the reverse, and some impossible.
pub fn small_puzzles() -> List<Puzzle> {
  var rng = random.new(2027)
  List.filled_by(1500, _ => {
    height = 1 + max(rng.below(5), rng.below(5))
    width = min(1 + max(rng.below(5), rng.below(5)), 9 - height)
    one_in = 2 + rng.below(12)
    var puzzle = random_solvable(edit rng, height, width, one_in)
    for _ in 0..rng.below(3) { tamper(edit rng, edit puzzle) }
    puzzle
  })
}

// Adds the counts of up to `most` different diagonals in the hidden pattern. Long ones are
// likelier.
pub fn measure(edit rng: random.Rng, edit puzzle: Puzzle, hidden: Pattern, most: Int) {
  diagonals = all_diagonals(hidden.size, hidden[0].size).sorted_by(cells => cells.size)
  for _ in 0..=rng.below(most) {
    cells = diagonals[max(rng.below(diagonals.size), rng.below(diagonals.size))]
    diagonal = diagonal_of(puzzle, cells)
    if puzzle.diagonal_counts.any(measured => measured.diagonal == diagonal) { continue }
    puzzle.diagonal_counts.push(DiagonalCount { diagonal, count: filled_among(hidden, cells) })
  }
}

// The same puzzles on every run: up to 5 by 5, each with measured diagonals, and some impossible.
pub fn measured_puzzles() -> List<Puzzle> {
  var rng = random.new(11)
  List.filled_by(1500, _ => {
    sizes = [1, 2, 3, 4, 4, 5, 5, 5]
    (height, width) = (sizes[rng.below(8)], sizes[rng.below(8)])
    var puzzle = random_solvable(edit rng, height, width, if height * width > 20 { 8 } else { 30 })
    answers = all_answers(puzzle)
    hidden = answers[rng.below(answers.size)]
    measure(edit rng, edit puzzle, hidden, 4)
    at = rng.below(puzzle.diagonal_counts.size)
    match rng.below(12) {
      0 => tamper(edit rng, edit puzzle)
      1..=3 => puzzle.diagonal_counts[at].count = rng.below(5)
      else => {}
    }

    puzzle
  })
}

// Adds empty rows below, so that the puzzle is no harder, but is too tall to be always answered.
pub fn nine_rows_tall(take puzzle: Puzzle) -> Puzzle {
  added = 9 - puzzle.height()
  Puzzle {
    row_counts: puzzle.row_counts + List.filled(added, Count(0)),
    column_counts: puzzle.column_counts,
    known: puzzle.known + List.filled(added, List.filled(puzzle.width(), Mark.undecided)),
    diagonal_counts: puzzle.diagonal_counts,
  }
}

// Up to 16 by 16, which is too large for `all_answers`. Sparse unknown cells make long loops and
// many components.
pub fn larger_solvable(edit rng: random.Rng) -> Puzzle {
  (height, width) = (1 + rng.below(16), 1 + rng.below(16))
  var puzzle = random_solvable(edit rng, height, width, 1)
  one_in = 1 + rng.below(4)
  for (row, column) in all_cells(height, width) {
    if rng.below(one_in) == 0 { puzzle.known[row][column] = :undecided }
  }

  puzzle
}

// Keeping the totals equal leaves it to the flow to find any conflict.
pub fn raise_two_counts(edit rng: random.Rng, edit puzzle: Puzzle) {
  puzzle.row_counts[rng.below(puzzle.row_counts.size)] += 1
  puzzle.column_counts[rng.below(puzzle.column_counts.size)] += 1
}

// Names a diagonal by its first and last cells.
pub fn name_of(cells: [(Int, Int)]) -> Text {
  names = cells.map(((row, column)) => "r{row + 1}c{column + 1}")
  if names.size == 1 { names[0] } else { "{names[0]} to {names[names.size - 1]}" }
}

// Writes a puzzle in one of the many ways that a user might.
pub fn write_puzzle(edit rng: random.Rng, puzzle: Puzzle) -> Text {
  gap = if rng.below(2) == 0 { "" } else { " " }
  var lines = puzzle.known.map(marks => marks.map(mark => symbol_of(mark)).join(gap))
  if rng.below(2) == 0 and puzzle.known.all(marks => marks.all(mark => mark == :undecided)) {
    lines.clear()
  }

  for line in [
    "rows:{gap}" + puzzle.row_counts.map(count => "{count}").join(" "),
    "columns:{gap}" + puzzle.column_counts.map(count => "{count}").join("\t{gap}"),
    "// rows: 9 #",
    "",
  ] {
    lines.insert(rng.below(lines.size + 1), line)
  }

  var position = 0
  for measured in puzzle.diagonal_counts {
    cells = cells_on(puzzle, measured.diagonal)
    name = name_of(if rng.below(2) == 0 { cells } else { cells.reversed() })
    position += rng.below(lines.size + 1 - position)
    lines.insert(position, "diagonal {gap}{name}:{gap}{measured.count}")
    position += 1
  }

  var text = ""
  for at, line in lines {
    if at > 0 { text += line_breaks[rng.below(line_breaks.size)] }
    text += ["", "  "][rng.below(2)] + line + ["", " // 1 ?"][rng.below(2)]
  }

  text
}

// All that Unicode says must start a new line.
pub const line_breaks: List<Text> = [
  "\n",
  "\r\n",
  "\r",
  "\u{b}",
  "\u{c}",
  "\u{85}",
  "\u{2028}",
  "\u{2029}",
]

table symbol_of(mark: Mark) -> Str {
  :filled    => "#"
  :empty     => "."
  :undecided => "?"
}

test "the model finds the six ways to place three rooks" {
  expect all_answers(Puzzle.with_nothing_known([1, 1, 1], [1, 1, 1])).size == 6
}

test "the quick way to find a smallest change agrees with the list of all answers" {
  for puzzle in small_puzzles() {
    answers = all_answers(puzzle)
    pattern = answers.first() else continue
    cells = all_cells(pattern.size, pattern[0].size)
    changes = answers.map(
      other => cells.filter(((row, column)) => other[row][column] != pattern[row][column])
    )
    for cell in cells {
      expect smallest_change(puzzle, pattern, cell)
        == changes.filter(change => change.has(cell)).map(change => Int(change.size)).min()
    }
  }
}

test "the small puzzles include many with no answer, one answer and several" {
  sizes = small_puzzles().map(puzzle => min(all_answers(puzzle).size, 2))
  for size in 0..=2 { expect sizes.count(each => each == size) >= 200 }
}

test "the measured puzzles include many with no answer, one answer and several" {
  sizes = measured_puzzles().map(puzzle => min(all_answers(puzzle).size, 2))
  for size in 0..=2 { expect sizes.count(each => each == size) >= 200 }
}

// Each has two answers, which only a diagonal that runs the other way tells apart.
pub const blind_down_left = "rows: 1 1 1\ncolumns: 1 1 1\n.??\n?.?\n??.\n"
pub const blind_down_right = "rows: 1 1 1\ncolumns: 1 1 1\n??.\n?.?\n.??\n"

// Its two answers have the same count on every diagonal, which random puzzles hardly ever do.
pub const twins = """
  rows: 1 1 1 1 1 1 1
  columns: 1 0 1 1 1 1 1 1
  ..?...?.
  ...?...?
  ?....?..
  ...??...
  ?......?
  .....??.
  ..?.?...
  """
