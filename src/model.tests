// A slow, plain model of the spec, which tests compare the program with. It calls none of the
// program's logic.
import ./diagonal { Diagonal, Slope }
import ./pattern { Pattern }
import ./puzzle { Count, Mark, Puzzle }
import ./samples

// Lists every matching pattern, by trying every way to fill each row.
pub fn all_answers(puzzle: Puzzle) -> List<Pattern> {
  width = puzzle.column_counts.size
  var patterns: List<Pattern> = [[]]
  for row, count in puzzle.row_counts {
    choices = all_rows(width).filter(cells => {
      cells.count(cell => cell) == count and agrees(puzzle.known[row], cells)
    })

    patterns = patterns.flat_map(above => choices.map(cells => above + [cells]))
  }

  patterns.filter(pattern => {
    column_counts(pattern) == puzzle.column_counts
      and puzzle.diagonal_counts.all(
        measured => filled_among(pattern, cells_on(puzzle, measured.diagonal)) == measured.count
      )
  })
}

pub fn cells_on(puzzle: Puzzle, diagonal: Diagonal) -> List<(Int, Int)> {
  all_cells(puzzle.row_counts.size, puzzle.column_counts.size).filter(((row, column)) => {
    diagonal.top_column == if diagonal.slope == :rightward { column - row } else { column + row }
  })
}

// A single cell is taken to run down to the right, unless that diagonal has other cells too.
pub fn diagonal_of(puzzle: Puzzle, cells: [(Int, Int)]) -> Diagonal {
  (row, column) = cells[0]
  rightward = Diagonal { slope: :rightward, top_column: column - row }
  if cells_on(puzzle, rightward) == cells { return rightward }
  Diagonal { slope: :leftward, top_column: column + row }
}

fn all_rows(width: Int) -> List<List<Bool>> {
  List.filled_by(1 << width, bits => List.filled_by(width, at => ((bits >> at) & 1) == 1))
}

fn agrees(marks: [Mark], cells: [Bool]) -> Bool {
  for at, mark in marks {
    if (mark == :filled and not cells[at]) or (mark == :empty and cells[at]) { return false }
  }

  true
}

pub fn column_counts(pattern: Pattern) -> List<Count> {
  List.filled_by(pattern[0].size, column => Count(pattern.count(cells => cells[column])))
}

pub fn marks_of(answers: [Pattern]) -> List<List<Mark>> {
  List.filled_by(answers[0].size, row => List.filled_by(answers[0][0].size, column => {
    filled = answers.count(answer => answer[row][column])
    if filled == answers.size {
      Mark.filled
    } else if filled == 0 {
      Mark.empty
    } else {
      Mark.undecided
    }
  }))
}

pub fn all_cells(height: Int, width: Int) -> List<(Int, Int)> {
  List.filled_by(height * width, at => (at / width, at % width))
}

// What a user can ask for: nothing, down-right or down-left.
pub const directions: List<Slope?> = [none, Slope.rightward, Slope.leftward]

// The cells of each diagonal that runs in this direction. With none, those that run down to the
// right come first.
pub fn all_diagonals(height: Int, width: Int, direction: Slope? = none) -> List<List<(Int, Int)>> {
  cells = all_cells(height, width)
  down_right = cells.group_by(cell => cell.0 - cell.1).values()
  down_left = cells.group_by(cell => cell.0 + cell.1).values()
  match direction {
    none => down_right + down_left
    some(:rightward) => down_right
    some(:leftward) => down_left
  }
}

pub fn filled_among(pattern: Pattern, cells: [(Int, Int)]) -> Int {
  cells.count(((row, column)) => pattern[row][column])
}

// The diagonals on which two of the answers have different counts.
pub fn useful_diagonals(answers: [Pattern], direction: Slope?) -> List<List<(Int, Int)>> {
  all_diagonals(answers[0].size, answers[0][0].size, direction).filter(
    cells => answers.any(answer => filled_among(answer, cells) != filled_among(answers[0], cells))
  )
}

// In reading order.
pub fn undecided_cells(answers: [Pattern]) -> List<(Int, Int)> {
  all_cells(answers[0].size, answers[0][0].size).filter(
    ((row, column)) => answers.any(answer => answer[row][column] != answers[0][row][column])
  )
}

// A tie that the keys leave goes to the earlier in the list, which runs down to the right.
pub fn best_diagonal(answers: [Pattern], direction: Slope?) -> List<(Int, Int)>? {
  undecided = undecided_cells(answers)
  useful_diagonals(answers, direction)
    .sorted_by(cells => {
      open = cells.filter(cell => undecided.has(cell))
      (-open.size, open[0])
    })
    .first()
}

// In reading order.
pub fn differences(one: Pattern, other: Pattern) -> List<(Int, Int)> {
  all_cells(one.size, one[0].size).filter(((row, column)) => one[row][column] != other[row][column])
}

// The answer that fills the earliest cell at which it differs from any other.
pub fn winner_of(answers: [Pattern]) -> Pattern {
  answers.first_where(answer => answers.all(other => {
    (row, column) = differences(answer, other).first() else return true
    answer[row][column]
  })) else panic("no answer beats all the others")
}

// Each smallest set of cells that includes this one, and whose exchange gives another answer.
pub fn smallest_changes(
  answers: [Pattern],
  pattern: Pattern,
  cell: (Int, Int),
) -> List<List<(Int, Int)>> {
  changes = answers.map(other => differences(pattern, other)).filter(change => change.has(cell))
  fewest = changes.map(change => change.size).min()
  changes.filter(change => change.size == fewest)
}

// The position of the first diagonal that can't be met along with those before it, and the counts
// that it could have. It's none if all can be met, or if the puzzle conflicts without any.
pub fn first_unmet(puzzle: Puzzle) -> (Int, List<Int>)? {
  var answers = all_answers(Puzzle { ..puzzle, diagonal_counts: [] })
  if answers.is_empty() { return none }

  for position, measured in puzzle.diagonal_counts {
    cells = cells_on(puzzle, measured.diagonal)
    counts = Set.of(answers.map(answer => filled_among(answer, cells)))
    if not counts.has(measured.count) { return (position, counts.keys().sorted()) }
    answers.retain(answer => filled_among(answer, cells) == measured.count)
  }

  none
}

// The position of the first diagonal whose count is fewer than its cells that are known to be
// filled, or more than those that aren't known to be empty, and those two numbers.
pub fn first_miscount(puzzle: Puzzle) -> (Int, Int, Int)? {
  for position, measured in puzzle.diagonal_counts {
    marks = cells_on(puzzle, measured.diagonal).map(((row, column)) => puzzle.known[row][column])
    (known, room) = (marks.count(mark => mark == :filled), marks.count(mark => mark != :empty))
    if measured.count < known or measured.count > room { return (position, known, room) }
  }

  none
}

// How many cells the smallest change to this one takes, or none if it can't change. This is quick
// enough for larger puzzles.
//
// Flipping the cell upsets its column. Flipping an opposite cell mends that and upsets a row, and
// so on, until a flip in the cell's own row mends both.
pub fn smallest_change(puzzle: Puzzle, pattern: Pattern, cell: (Int, Int)) -> Int? {
  (row, column) = cell
  if puzzle.known[row][column] != :undecided { return none }

  unknown =
    all_cells(pattern.size, pattern[0].size).filter(((r, c)) => puzzle.known[r][c] == :undecided)
  alike = unknown.filter(((r, c)) => pattern[r][c] == pattern[row][column])
  opposite = unknown.filter(((r, c)) => pattern[r][c] != pattern[row][column])
  var columns = Set.of([column])
  for pairs in 1..=pattern.size {
    rows = Set.of(opposite.filter(((_, c)) => columns.has(c)).map(((r, _)) => r))
    if rows.has(row) { return 2 * pairs }
    columns = Set.of(alike.filter(((r, _)) => rows.has(r)).map(((_, c)) => c))
  }

  none
}

test "the model finds the six ways to place three rooks" {
  expect all_answers(Puzzle.with_nothing_known([1, 1, 1], [1, 1, 1])).size == 6
}

test "the quick way to find a smallest change agrees with the list of all answers" {
  for puzzle in samples.small_puzzles() {
    answers = all_answers(puzzle)
    pattern = answers.first() else continue
    changes = answers.map(other => differences(pattern, other))
    for cell in all_cells(pattern.size, pattern[0].size) {
      expect smallest_change(puzzle, pattern, cell)
        == changes.filter(change => change.has(cell)).map(change => Int(change.size)).min()
    }
  }
}
