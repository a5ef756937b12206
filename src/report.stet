// Words what the user sees.
import ./blame { Blame }
import ./conflict { Conflict, Lines, Side }
import ./diagonal { Diagonal }
import ./drawing { draw }
import ./loops { Entry, Loop }
import ./miscount { Miscount }
import ./pattern { Pattern }
import ./puzzle { Cell, DiagonalCount, Mark, Puzzle, count_marks }
import ./solution { Solution }
import ./solver { Outcome }
import ./suggestion { Suggestion }

const moves_per_line = 3

// Returns the whole report, or none if the puzzle is too hard to have one.
pub fn describe(puzzle: Puzzle, outcome: Outcome) -> Text? uses nothing {
  match outcome {
    :solved(solution) => describe_solution(puzzle, solution)
    :impossible(conflict) => describe_conflict(puzzle, conflict)
    :blamed(blame) => describe_blame(puzzle, blame)
    :miscounted(miscount) => describe_miscount(puzzle, miscount)
    :too_hard => none
  }
}

fn describe_solution(puzzle: Puzzle, solution: Solution) -> Text {
  measured = describe_measured(puzzle)
  if count_marks(solution.marks, :undecided) == 0 {
    picture = draw_pattern(puzzle, solution.pattern, _ => false)
    return "{measured}The only matching pattern\n\n{picture}\nEvery cell is certain, so there's nothing left to measure.\n"
  }

  [
    measured + describe_pattern(puzzle, solution),
    describe_entries(solution),
    describe_marks(puzzle, solution.marks),
    describe_advice(puzzle, solution),
  ].join("\n")
}

// The start of every report, which is empty if no diagonal has been measured.
fn describe_measured(puzzle: Puzzle) -> Text {
  if puzzle.diagonal_counts.is_empty() { return "" }

  lines = puzzle.diagonal_counts.map(
    measured => "  {name_ends(puzzle, measured.diagonal)}: {measured.count}\n"
  )
  "Measured diagonals\n\n{lines.join("")}\n"
}

fn draw_pattern(puzzle: Puzzle, pattern: Pattern, is_bracketed: fn(Cell) -> Bool) -> Text {
  draw(puzzle, cell => Mark.of(pattern[cell.row][cell.column]), is_bracketed)
}

fn draw_marks(puzzle: Puzzle, marks: [List<Mark>], is_bracketed: fn(Cell) -> Bool) -> Text {
  draw(puzzle, cell => marks[cell.row][cell.column], is_bracketed)
}

fn describe_pattern(puzzle: Puzzle, solution: Solution) -> Text {
  first_entry = cells_on(solution.entries[..1])
  picture = draw_pattern(puzzle, solution.pattern, cell => first_entry.has(cell))
  "A matching pattern, with loop 1 in brackets\n\n{picture}"
}

fn describe_entries(solution: Solution) -> Text {
  var text = "Loops, any one of which can be exchanged without changing a count\n\n"
  for at, entry in solution.entries { text += describe_entry("  {at + 1}. ", entry) }

  left_out = count_marks(solution.marks, :undecided) - cells_on(solution.entries).size
  if left_out > 0 {
    text += "  Further loops pass through {left_out.with_noun("more cell", "more cells")}. Raise --loops to list them.\n"
  }

  text
}

fn describe_entry(number: Str, entry: Entry) -> Text {
  indent = " ".repeat(number.size)
  var text = ""
  for at, moves in entry {
    text += if at == 0 { "{number}" } else { "{indent}together with " }
    text += describe_loop(moves, indent)
  }

  text
}

fn describe_loop(moves: Loop, indent: Str) -> Text {
  steps = moves.map(
    move => "empty {name_cell(move.emptied_cell())}, fill {name_cell(move.filled_cell())}"
  )
  steps.chunks(moves_per_line).map(chunk => chunk.join(", ")).join(",\n{indent}") + "\n"
}

fn cells_on(entries: [Entry]) -> Set<Cell> {
  var cells = Set<Cell>()
  for entry in entries {
    for moves in entry {
      for move in moves { cells.extend([move.emptied_cell(), move.filled_cell()]) }
    }
  }

  cells
}

// The cell that's named first when the entry is spelled out.
fn first_cell_of(entry: Entry) -> Cell {
  first_loop = entry[0]
  first_loop[0].emptied_cell()
}

fn name_cell(cell: Cell) -> Text { "r{cell.row + 1}c{cell.column + 1}" }

fn describe_marks(puzzle: Puzzle, marks: [List<Mark>]) -> Text {
  picture = draw_marks(puzzle, marks, _ => false)
  key = Mark.all.map(mark => "{count_marks(marks, mark)} {verdict(mark)} ({mark.symbol})")

  "What's certain\n\n{picture}\n{key.join(", ")}\n"
}

table verdict(mark: Mark) -> Str {
  :filled    => "certainly filled"
  :empty     => "certainly empty"
  :undecided => "undecided"
}

fn describe_advice(puzzle: Puzzle, solution: Solution) -> Text {
  reason = match solution.advice {
    :measure(suggestion) => return describe_suggestion(puzzle, solution.pattern, suggestion)
    :none_that_way(slope) =>
      "No {slope} diagonal would help, though one that runs the other way would."
    :none_at_all =>
      "No diagonal count would help, since all the matching patterns agree on every one."
  }

  cell = first_cell_of(solution.entries[0])
  "{reason}\nLook at {name_cell(cell)} instead, which loop 1 changes.\n"
}

fn describe_suggestion(puzzle: Puzzle, pattern: Pattern, suggestion: Suggestion) -> Text {
  Suggestion { diagonal, count, other, other_count } = suggestion
  """
    Next, count the filled cells on {name_diagonal(puzzle, diagonal)}

    The pattern above has {count} there:

    {draw_diagonal(puzzle, pattern, diagonal)}
    This one also matches, and has {other_count}:

    {draw_diagonal(puzzle, other, diagonal)}
    """
}

fn draw_diagonal(puzzle: Puzzle, pattern: Pattern, diagonal: Diagonal) -> Text {
  draw_pattern(puzzle, pattern, cell => diagonal.has(cell))
}

fn name_diagonal(puzzle: Puzzle, diagonal: Diagonal) -> Text {
  ends = name_ends(puzzle, diagonal)
  if diagonal.cells_in(puzzle).size == 1 { return "the corner diagonal, which is just {ends}" }
  "the diagonal from {ends}"
}

// Returns a name such as "r2c1 to r3c2", or "r1c3" for a diagonal of one cell.
fn name_ends(puzzle: Puzzle, diagonal: Diagonal) -> Text {
  cells = diagonal.cells_in(puzzle)
  (top, bottom) = (cells[0], cells[cells.size - 1])
  if top == bottom { return name_cell(top) }
  "{name_cell(top)} to {name_cell(bottom)}"
}

fn describe_blame(puzzle: Puzzle, blame: Blame) -> Text {
  counts = blame.allowed.map(count => "{count}")
  (earlier, last) = (counts[..counts.size - 1], counts[counts.size - 1])
  choices = if earlier.is_empty() { last } else { "{earlier.join(", ")} or {last}" }
  describe_unmet(
    puzzle,
    puzzle.diagonal_counts[blame.position],
    "the rows, columns, known cells and earlier diagonals allow only {choices}",
  )
}

fn describe_miscount(puzzle: Puzzle, miscount: Miscount) -> Text {
  measured = puzzle.diagonal_counts[miscount.position]
  describe_unmet(puzzle, measured, explain_misfit(measured.count, miscount.known, miscount.room))
}

fn describe_unmet(puzzle: Puzzle, measured: DiagonalCount, reason: Str) -> Text {
  name = "diagonal {name_ends(puzzle, measured.diagonal)}"
  describe_no_match(
    puzzle,
    cell => measured.diagonal.has(cell),
    reject_count(name, measured.count, reason),
  )
}

// This and `explain_misfit` serve a row, a column and a diagonal, so that they all read alike.
fn reject_count(name: Str, count: Int, reason: Str) -> Text {
  "The count of {name} is {count}, but {reason}."
}

// The count is either more than the cells that could be filled, or fewer than those that must be.
fn explain_misfit(count: Int, known: Int, room: Int) -> Text {
  if count > room {
    "it has room for only {room}"
  } else {
    "it already has {known} known to be filled"
  }
}

fn describe_conflict(puzzle: Puzzle, conflict: Conflict) -> Text {
  Lines { rows, columns } = conflict.lines
  is_one_line = not rows.has(true) or not columns.has(true)
  is_everything = not rows.has(false) and not columns.has(false)
  reason = if is_one_line {
    explain_one_line(conflict)
  } else if is_everything {
    explain_totals(conflict)
  } else {
    explain_crossing(conflict)
  }

  describe_no_match(puzzle, cell => {
    (is_in_row, is_in_column) = (rows[cell.row], columns[cell.column])
    if is_one_line { is_in_row or is_in_column } else { is_in_row and is_in_column }
  }, reason)
}

fn describe_no_match(puzzle: Puzzle, is_bracketed: fn(Cell) -> Bool, reason: Str) -> Text {
  picture = draw_marks(puzzle, puzzle.known, is_bracketed)
  "{describe_measured(puzzle)}No pattern matches\n\n{picture}\n{reason}\n"
}

// One line crosses nothing, so all of its cells are tallied as being elsewhere.
fn explain_one_line(conflict: Conflict) -> Text {
  Conflict { lines, wanting, need, limit } = conflict
  (side, tally) = if flags_on(lines, wanting).has(true) {
    (wanting, need)
  } else {
    (wanting.other(), limit)
  }

  reason = explain_misfit(tally.total, tally.known_elsewhere, tally.room_elsewhere)
  reject_count(name_lines(lines, side), tally.total, reason)
}

fn explain_totals(conflict: Conflict) -> Text {
  Conflict { lines, wanting, need, limit } = conflict
  "The same cells are counted as {need.total} by {name_lines(lines, wanting)}, but as {limit.total} by {name_lines(lines, wanting.other())}."
}

fn explain_crossing(conflict: Conflict) -> Text {
  Conflict { lines, wanting, need, limit } = conflict
  wanting_name = name_lines(lines, wanting)
  other_name = name_lines(lines, wanting.other())
  """
    The conflict is in the brackets, where {wanting_name} and {other_name} cross.
      At least {need.at_least()} must be filled there for {wanting_name}: {need.total} in all, with room for {need.room_elsewhere} elsewhere.
      At most {limit.at_most()} can be filled there for {other_name}: {limit.total} in all, with {limit.known_elsewhere} known elsewhere.
    """
}

fn flags_on(lines: Lines, side: Side) -> [Bool] {
  match side {
    :rows => lines.rows
    :columns => lines.columns
  }
}

// Returns a name such as "row 2" or "columns 1-3, 5".
fn name_lines(lines: Lines, side: Side) -> Text {
  flags = flags_on(lines, side)
  var runs = List<Text>(), first = 1
  for run in flags.chunks_by(flag => flag) {
    last = first + run.size - 1
    if run[0] {
      runs.push(if first == last { "{first}" } else { "{first}-{last}" })
    }

    first = last + 1
  }

  noun = if flags.count(flag => flag) == 1 { side.name.trim_suffix("s") } else { side.name }
  "{noun} {runs.join(", ")}"
}
