// A set of rows and columns whose counts disagree about the cells where they cross.
import ./pattern { Pattern, is_filled, matches_lines }
import ./puzzle { Count, Mark, Puzzle }
import ./weights { Weights }

part proofs/conflict

// A flag for each row and each column, which says whether it's in the set.
pub data Lines { rows: List<Bool>, columns: List<Bool> }

pub type Side = rows | columns

// What one side of the set says about the cells where the two sides cross.
pub data Tally {
  total: Int,            // its counts, added up
  known_elsewhere: Int,  // its cells outside the crossing that are known to be filled
  room_elsewhere: Int,   // its cells outside the crossing that aren't known to be empty
}

pub fn Tally.at_least(self) -> Int { @total - @room_elsewhere }
pub fn Tally.at_most(self) -> Int { @total - @known_elsewhere }

// The `wanting` side needs more filled cells in the crossing than the other side allows.
pub data Conflict { lines: Lines, wanting: Side, need: Tally, limit: Tally }

pub fn Side.other(self) -> Side {
  if self is :rows { :columns } else { :rows }
}

pub spec fn is_real(puzzle: Puzzle, conflict: Conflict) -> Bool {
  Conflict { lines, wanting, need, limit } = conflict
  lines.rows.size == puzzle.height()
    and lines.columns.size == puzzle.width()
    and is_tally(need, puzzle, lines, wanting)
    and is_tally(limit, puzzle, lines, wanting.other())
    and need.total - need.room_elsewhere > limit.total - limit.known_elsewhere
}

pub spec fn is_tally(tally: Tally, puzzle: Puzzle, lines: Lines, side: Side) -> Bool {
  tally.total == match side {
    :rows => chosen_total(puzzle.row_counts, lines.rows)
    :columns => chosen_total(puzzle.column_counts, lines.columns)
  }
    and tally.known_elsewhere == marked_elsewhere(puzzle, lines, side, :filled)
    and tally.room_elsewhere
      == tally.known_elsewhere + marked_elsewhere(puzzle, lines, side, :undecided)
}

pub spec fn is_chosen(flags: [Bool], line: Int) -> Bool { flags.get(line) else false }

pub spec fn chosen_total(counts: [Count], flags: [Bool]) -> Int {
  range_list(0, counts.size)
    .sum(line => if is_chosen(flags, line) { counts.get(line) else 0 } else { 0 })
}

// How many cells have this mark, and lie on one of this side's lines but on none of the other's.
pub spec fn marked_elsewhere(puzzle: Puzzle, lines: Lines, side: Side, mark: Mark) -> Int {
  range_list(0, puzzle.height())
    .sum(row => marked_in_row(puzzle, lines, side, mark, row, puzzle.width()))
}

pub spec fn marked_in_row(
  puzzle: Puzzle,
  lines: Lines,
  side: Side,
  mark: Mark,
  row: Int,
  width: Int,
) -> Int {
  range_list(0, width).sum(
    column => Int(
      is_chosen(lines.rows, row) == (side is :rows)
        and is_chosen(lines.columns, column) == (side is :columns)
        and puzzle.has_mark(row, column, mark)
    )
  )
}

// Returns none unless these lines conflict.
pub fn conflict_among(puzzle: Puzzle, take lines: Lines) -> Conflict? {
  require lines.rows.size == puzzle.height(), lines.columns.size == puzzle.width()
  claim if result is some(conflict) { is_real(puzzle, conflict) }

  for wanting in Side.all {
    need = tally(puzzle, lines, wanting)
    limit = tally(puzzle, lines, wanting.other())
    if need.at_least() > limit.at_most() { return Conflict { lines, wanting, need, limit } }
  }

  none
}

fn tally(puzzle: Puzzle, lines: Lines, side: Side) -> Tally {
  claim is_tally(result, puzzle, lines, side)

  total = match side {
    :rows => add_chosen(puzzle.row_counts, lines.rows)
    :columns => add_chosen(puzzle.column_counts, lines.columns)
  }

  known_elsewhere = count_elsewhere(puzzle, lines, side, :filled)
  room_elsewhere = known_elsewhere + count_elsewhere(puzzle, lines, side, :undecided)
  Tally { total, known_elsewhere, room_elsewhere }
}

fn add_chosen(counts: [Count], flags: [Bool]) -> Int {
  claim result == chosen_total(counts, flags)

  var total = 0
  for line in 0..counts.size {
    if flags[line] { total += counts[line] }
  }

  total
}

fn count_elsewhere(puzzle: Puzzle, lines: Lines, side: Side, mark: Mark) -> Int {
  claim result == marked_elsewhere(puzzle, lines, side, mark)

  var count = 0
  for row in 0..puzzle.height() {
    var in_row = 0
    for column in 0..puzzle.width() {
      invariant in_row == marked_in_row(puzzle, lines, side, mark, row, column)

      is_elsewhere = match side {
        :rows => lines.rows[row] and not lines.columns[column]
        :columns => lines.columns[column] and not lines.rows[row]
      }

      if is_elsewhere and puzzle.known[row][column] == mark { in_row += 1 }
    }

    count += in_row
  }

  count
}

pub proof fn rules_out_every_pattern(puzzle: Puzzle, conflict: Conflict) {
  require is_real(puzzle, conflict)
  claim every pattern: Pattern { not matches_lines(puzzle, pattern) } by {
    if matches_lines(puzzle, pattern) {
      crossing_is_bounded(puzzle, pattern, conflict.lines, conflict.wanting)
    }
  }
}
