// The puzzles that the tests try. Making them calls none of the program's logic.
import random
import ./model
import ./pattern { Pattern }
import ./puzzle { Count, DiagonalCount, Mark, Puzzle }

// Each has two answers, which only a diagonal that runs the other way tells apart.
pub const blind_down_left = "rows: 1 1 1\ncolumns: 1 1 1\n.??\n?.?\n??.\n"
pub const blind_down_right = "rows: 1 1 1\ncolumns: 1 1 1\n??.\n?.?\n.??\n"

// Its two answers have the same count on every diagonal, which random puzzles hardly ever do.
pub const twins = """
  rows: 1 1 1 1 1 1 1
  columns: 1 0 1 1 1 1 1 1
  ..?...?.
  ...?...?
  ?....?..
  ...??...
  ?......?
  .....??.
  ..?.?...
  """

// The counts of a hidden pattern, with about one cell in `one_in` known.
pub fn random_solvable(edit rng: random.Rng, height: Int, width: Int, one_in: Int) -> Puzzle {
  tenths_filled = 2 + rng.below(7)
  hidden = List.filled_by(height, _ => List.filled_by(width, _ => rng.below(10) < tenths_filled))
  known = hidden.map(cells => cells.map(is_filled => {
    if rng.below(one_in) > 0 {
      Mark.undecided
    } else if is_filled {
      Mark.filled
    } else {
      Mark.empty
    }
  }))

  row_counts = hidden.map(cells => Count(cells.count(cell => cell)))
  Puzzle { row_counts, column_counts: model.column_counts(hidden), known }
}

// Most changes keep the totals equal, since otherwise a conflict is easy to see.
fn tamper(edit rng: random.Rng, edit puzzle: Puzzle) {
  row = rng.below(puzzle.row_counts.size)
  column = rng.below(puzzle.column_counts.size)
  match rng.below(8) {
    0 => puzzle.row_counts[row] += 1
    1 => puzzle.column_counts[column] += 1
    2..=4 => puzzle.known[row][column] = Mark.all[rng.below(3)]
    else => {
      puzzle.row_counts[row] += 1
      puzzle.column_counts[column] += 1
    }
  }
}

// The same puzzles on every run: up to 5 rows and 4 columns, or the reverse, and some impossible.
pub fn small_puzzles() -> List<Puzzle> {
  var rng = random.new(2027)
  List.filled_by(1500, _ => {
    height = 1 + max(rng.below(5), rng.below(5))
    width = min(1 + max(rng.below(5), rng.below(5)), 9 - height)
    one_in = 2 + rng.below(12)
    var puzzle = random_solvable(edit rng, height, width, one_in)
    for _ in 0..rng.below(3) { tamper(edit rng, edit puzzle) }
    puzzle
  })
}

// Adds the counts of up to `most` different diagonals in the hidden pattern. Long ones are
// likelier.
pub fn measure(edit rng: random.Rng, edit puzzle: Puzzle, hidden: Pattern, most: Int) {
  diagonals = model.all_diagonals(hidden.size, hidden[0].size).sorted_by(cells => cells.size)
  for _ in 0..=rng.below(most) {
    cells = diagonals[max(rng.below(diagonals.size), rng.below(diagonals.size))]
    diagonal = model.diagonal_of(puzzle, cells)
    if puzzle.diagonal_counts.any(measured => measured.diagonal == diagonal) { continue }
    puzzle.diagonal_counts.push(DiagonalCount {
      diagonal,
      count: model.filled_among(hidden, cells),
    })
  }
}

// The same puzzles on every run: up to 5 by 5, each with measured diagonals, and some impossible.
pub fn measured_puzzles() -> List<Puzzle> {
  var rng = random.new(11)
  List.filled_by(1500, _ => {
    sizes = [1, 2, 3, 4, 4, 5, 5, 5]
    (height, width) = (sizes[rng.below(8)], sizes[rng.below(8)])
    var puzzle = random_solvable(edit rng, height, width, if height * width > 20 { 8 } else { 30 })
    answers = model.all_answers(puzzle)
    hidden = answers[rng.below(answers.size)]
    measure(edit rng, edit puzzle, hidden, 4)
    at = rng.below(puzzle.diagonal_counts.size)
    match rng.below(12) {
      0 => tamper(edit rng, edit puzzle)
      1..=3 => puzzle.diagonal_counts[at].count = rng.below(5)
      else => {}
    }

    puzzle
  })
}

// Adds empty rows below, so that the puzzle is no harder, but is too tall to be always answered.
pub fn nine_rows_tall(take puzzle: Puzzle) -> Puzzle {
  added = 9 - puzzle.height()
  Puzzle {
    row_counts: puzzle.row_counts + List.filled(added, Count(0)),
    column_counts: puzzle.column_counts,
    known: puzzle.known + List.filled(added, List.filled(puzzle.width(), Mark.undecided)),
    diagonal_counts: puzzle.diagonal_counts,
  }
}

// Up to 16 by 16, which is too large for `all_answers`. Sparse unknown cells make long loops and
// many components.
pub fn larger_solvable(edit rng: random.Rng) -> Puzzle {
  (height, width) = (1 + rng.below(16), 1 + rng.below(16))
  var puzzle = random_solvable(edit rng, height, width, 1)
  one_in = 1 + rng.below(4)
  for (row, column) in model.all_cells(height, width) {
    if rng.below(one_in) == 0 { puzzle.known[row][column] = :undecided }
  }

  puzzle
}

// Keeping the totals equal leaves it to the flow to find any conflict.
pub fn raise_two_counts(edit rng: random.Rng, edit puzzle: Puzzle) {
  puzzle.row_counts[rng.below(puzzle.row_counts.size)] += 1
  puzzle.column_counts[rng.below(puzzle.column_counts.size)] += 1
}

test "the small puzzles include many with no answer, one answer and several" {
  sizes = small_puzzles().map(puzzle => min(model.all_answers(puzzle).size, 2))
  for size in 0..=2 { expect sizes.count(each => each == size) >= 200 }
}

test "the measured puzzles include many with no answer, one answer and several" {
  sizes = measured_puzzles().map(puzzle => min(model.all_answers(puzzle).size, 2))
  for size in 0..=2 { expect sizes.count(each => each == size) >= 200 }
}
