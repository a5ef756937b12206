// Reads a printed report as a user would, and checks what it says against the puzzle. It works from
// the text alone, and calls none of the program's logic.
import ./diagonal { Slope }
import ./model
import ./pattern { Pattern }
import ./puzzle { DiagonalCount, Mark, Puzzle }
import ./writer

// The cells of a drawn grid, and which of them are in brackets, in reading order.
data Picture { marks: List<List<Mark>>, bracketed: List<(Int, Int)> }

// Also checks the names and counts around the grid.
fn read_picture(puzzle: Puzzle, paragraph: Str) -> Picture {
  lines = paragraph.replace("[", " [").lines().map(line => line.words().map(word => "{word}"))
  expect lines.size == puzzle.height() + 2
  expect lines[0] == List.filled_by(puzzle.width(), column => "c{column + 1}")
  expect lines[lines.size - 1] == puzzle.column_counts.map(count => "{count}")

  var picture = Picture { marks: [], bracketed: [] }
  for row, count in puzzle.row_counts {
    words = lines[row + 1]
    expect words.size == puzzle.width() + 2
    expect words[0] == "r{row + 1}" and words[words.size - 1] == "{count}"

    cells = words[1..words.size - 1]
    picture.marks.push(cells.map(cell => read_mark(cell)))
    for column, cell in cells {
      if cell.starts_with("[") { picture.bracketed.push((row, column)) }
    }
  }

  picture
}

fn read_mark(cell: Str) -> Mark {
  match cell {
    "#" | "[#]" => :filled
    "." | "[.]" => :empty
    "?" | "[?]" => :undecided
    else => panic("a cell is drawn as {cell}")
  }
}

fn paragraphs_of(report: Str) -> List<Text> {
  expect report.ends_with("\n")
  report.trim_suffix("\n").split_text("\n\n").map(paragraph => "{paragraph}")
}

// Returns the text between the first `before` and the next `after`.
fn between(text: Str, before: Str, after: Str) -> Text {
  rest = text.cut_text(before).1 else panic("there's no '{before}' in: {text}")
  "{rest.cut_text(after).0}"
}

fn read_number(text: Str) -> Int { text.to_int() else panic("'{text}' isn't a number") }

// Some rows or some columns, with their counts added up.
data Group { is_rows: Bool, lines: List<Int>, total: Int, cells: List<(Int, Int)> }

fn Group.new(puzzle: Puzzle, is_rows: Bool, take lines: List<Int>) -> Group {
  counts = if is_rows { puzzle.row_counts } else { puzzle.column_counts }
  cells = model.all_cells(puzzle.height(), puzzle.width())
    .filter(((row, column)) => lines.has(if is_rows { row } else { column }))
  Group { is_rows, total: lines.sum(line => Int(counts[line])), lines, cells }
}

// Reads a name such as "row 2" or "columns 1-3, 5".
fn read_group(puzzle: Puzzle, name: Str) -> Group {
  (noun, some(runs)) = name.cut(' ') else panic("'{name}' names no lines")
  var lines = List<Int>()
  for run in runs.split_text(", ") {
    (first, last) = run.cut('-')
    for number in read_number(first)..=read_number(last else first) { lines.push(number - 1) }
  }

  is_rows = noun.starts_with("row")
  expect noun == (if is_rows { "row" } else { "column" }) + if lines.size == 1 { "" } else { "s" }
  expect lines == Set.of(lines).keys().sorted()
  Group(puzzle, is_rows, lines)
}

fn known_among(puzzle: Puzzle, cells: [(Int, Int)]) -> Int {
  cells.count(((row, column)) => puzzle.known[row][column] == :filled)
}

fn room_among(puzzle: Puzzle, cells: [(Int, Int)]) -> Int {
  cells.count(((row, column)) => puzzle.known[row][column] != :empty)
}

fn has_impossible_line(puzzle: Puzzle) -> Bool {
  lines = List.filled_by(puzzle.height(), row => Group(puzzle, true, [row]))
    + List.filled_by(puzzle.width(), column => Group(puzzle, false, [column]))
  lines.any(
    line => not (known_among(puzzle, line.cells) <= line.total <= room_among(puzzle, line.cells))
  )
}

// Checks a whole report, of whichever kind the model says that it should be.
pub fn check_report(puzzle: Puzzle, max_entries: Int, direction: Slope?, report: Str) {
  var list = ""
  for measured in puzzle.diagonal_counts {
    list += "  {writer.name_of(model.cells_on(puzzle, measured.diagonal))}: {measured.count}\n"
  }

  start = if list.is_empty() { "" } else { "Measured diagonals\n\n{list}\n" }
  rest = report.strip_prefix(start) else panic("the diagonals aren't listed first in: {report}")
  answers = model.all_answers(puzzle)
  if not answers.is_empty() {
    check_solution(puzzle, answers, max_entries, direction, rest)
  } else if model.first_unmet(puzzle) is some((position, allowed)) {
    check_blame(puzzle, puzzle.diagonal_counts[position], allowed, rest)
  } else {
    _ = check_conflict(puzzle, rest)
  }
}

fn check_blame(puzzle: Puzzle, blamed: DiagonalCount, allowed: [Int], report: Str) {
  [heading, drawn, reason] = paragraphs_of(report) else panic("a paragraph is missing or extra")
  cells = model.cells_on(puzzle, blamed.diagonal)
  expect heading == "No pattern matches"
  expect read_picture(puzzle, drawn) == Picture { marks: puzzle.known, bracketed: cells }

  var choices = ""
  for at, count in allowed {
    if at > 0 {
      choices += if at == allowed.size - 1 { " or " } else { ", " }
    }

    choices += "{count}"
  }

  expect reason
    == "The count of diagonal {writer.name_of(cells)} is {blamed.count}, but the rows, columns, known cells and earlier diagonals allow only {choices}."
}

// The ways that a report can explain a conflict.
pub type Reason = no_room | too_many_known | totals | crossing

// Works out each of the report's numbers again for the lines that it names, and checks that those
// numbers conflict.
pub fn check_conflict(puzzle: Puzzle, report: Str) -> Reason {
  [heading, drawn, reason] = paragraphs_of(report) else panic("a paragraph is missing or extra")
  picture = read_picture(puzzle, drawn)
  expect heading == "No pattern matches" and picture.marks == puzzle.known

  if has_impossible_line(puzzle) { return check_one_line(puzzle, picture, reason) }
  if puzzle.row_counts.sum(count => Int(count)) != puzzle.column_counts.sum(count => Int(count)) {
    check_totals(puzzle, picture, reason)
    return :totals
  }

  check_crossing(puzzle, picture, reason)
  :crossing
}

fn check_one_line(puzzle: Puzzle, picture: Picture, reason: Str) -> Reason {
  name = between(reason, "The count of ", " is ")
  line = read_group(puzzle, name)
  expect line.lines.size == 1 and picture.bracketed == line.cells

  room = room_among(puzzle, line.cells)
  if line.total > room {
    expect reason == "The count of {name} is {line.total}, but it has room for only {room}."
    return :no_room
  }

  known = known_among(puzzle, line.cells)
  expect line.total < known
  expect reason
    == "The count of {name} is {line.total}, but it already has {known} known to be filled."
  :too_many_known
}

fn check_totals(puzzle: Puzzle, picture: Picture, reason: Str) {
  more_name = between(reason, " by ", ", but")
  fewer_name = between(between(reason, "but as", "."), " by ", ".")
  (more, fewer) = (read_group(puzzle, more_name), read_group(puzzle, fewer_name))
  cells = model.all_cells(puzzle.height(), puzzle.width())
  expect more.cells == cells and fewer.cells == cells and picture.bracketed == cells
  expect more.total > fewer.total
  expect reason
    == "The same cells are counted as {more.total} by {more_name}, but as {fewer.total} by {fewer_name}."
}

fn check_crossing(puzzle: Puzzle, picture: Picture, reason: Str) {
  wanting_name = between(reason, "where ", " and ")
  other_name = between(reason, " and ", " cross")
  (wanting, other) = (read_group(puzzle, wanting_name), read_group(puzzle, other_name))
  crossing = wanting.cells.filter(cell => other.cells.has(cell))
  expect wanting.is_rows != other.is_rows and picture.bracketed == crossing

  room = room_among(puzzle, wanting.cells) - room_among(puzzle, crossing)
  known = known_among(puzzle, other.cells) - known_among(puzzle, crossing)
  (least, most) = (wanting.total - room, other.total - known)
  expect least > most >= 0
  expect reason == """
    The conflict is in the brackets, where {wanting_name} and {other_name} cross.
      At least {least} must be filled there for {wanting_name}: {wanting.total} in all, with room for {room} elsewhere.
      At most {most} can be filled there for {other_name}: {other.total} in all, with {known} known elsewhere.
    """
}

// Checks a report against the list of all the puzzle's answers.
fn check_solution(
  puzzle: Puzzle,
  answers: [Pattern],
  max_entries: Int,
  direction: Slope?,
  report: Str,
) {
  paragraphs = paragraphs_of(report)
  first = read_picture(puzzle, paragraphs[1])
  pattern = read_pattern(first)
  expect answers.has(pattern)
  expect puzzle.diagonal_counts.is_empty() or pattern == model.winner_of(answers)
  if answers.size == 1 {
    expect paragraphs[0] == "The only matching pattern" and first.bracketed.is_empty()
    expect paragraphs[2..] == ["Every cell is certain, so there's nothing left to measure."]
    return
  }

  entries = check_entries(answers, pattern, max_entries, paragraphs[3])
  expect first.bracketed == entries[0].sorted()
  check_marks(answers, read_picture(puzzle, paragraphs[5]), paragraphs[6])
  if model.useful_diagonals(answers, direction).is_empty() {
    start = if model.useful_diagonals(answers, none).is_empty() {
      "No diagonal count would help"
    } else if direction == Slope.rightward {
      "No down-right diagonal would help"
    } else {
      "No down-left diagonal would help"
    }

    name = between(paragraphs[7], "Look at ", " instead, which loop 1 changes.")
    expect paragraphs[7].starts_with(start) and paragraphs.size == 8
    expect entries[0].has(read_cell(name))
  } else {
    check_diagonal(puzzle, answers, pattern, direction, paragraphs[7..])
  }
}

fn read_pattern(picture: Picture) -> Pattern {
  expect not picture.marks.any(marks => marks.has(:undecided))
  picture.marks.map(marks => marks.map(mark => mark == :filled))
}

// Reads a name such as "r2c1".
fn read_cell(name: Str) -> (Int, Int) {
  (row, some(column)) = name.trim_prefix("r").cut('c') else panic("'{name}' isn't a cell")
  (read_number(row) - 1, read_number(column) - 1)
}

// Follows each entry's steps, and returns the cells that each one changes.
fn check_entries(
  answers: [Pattern],
  pattern: Pattern,
  max_entries: Int,
  paragraph: Str,
) -> List<List<(Int, Int)>> {
  (listed, further) = paragraph.cut_text("\n  Further loops pass through ")
  var entries = List<List<(Int, Int)>>()
  for at, line in listed.replace(",\n", ", ").replace("\n     together with ", ";").lines() {
    entry = line.strip_prefix("  {at + 1}. ") else panic("an entry is misnumbered: {line}")
    first = model.undecided_cells(answers)
        .first_where(cell => not entries.any(cells => cells.has(cell)))
      else panic("an entry is listed after every cell has been covered")
    var changed = copy pattern, cells = List<(Int, Int)>()
    for steps in entry.split(';') {
      on_loop = follow_loop(edit changed, steps)
      if cells.is_empty() {
        expect on_loop[..2].has(first)
      } else {
        expect on_loop.all(((row, _)) => row >= on_loop[0].0)
      }

      cells.extend(on_loop)
    }

    expect changed != pattern and answers.has(changed)
    expect model.smallest_changes(answers, pattern, first).has(cells.sorted())
    entries.push(cells)
  }

  left_out = model.undecided_cells(answers).count(cell => not entries.any(cells => cells.has(cell)))
  if further is some(rest) {
    expect left_out > 0 and rest.starts_with("{left_out} more cell") and entries.size == max_entries
  } else {
    expect left_out == 0 and entries.size <= max_entries
  }

  entries
}

// Each step is in line with the next, along a row and a column by turns, and no line comes up
// twice.
fn follow_loop(edit pattern: Pattern, steps: Str) -> List<(Int, Int)> {
  var cells = List<(Int, Int)>()
  for step in steps.split(',') {
    (verb, some(name)) = step.trim().cut(' ') else panic("'{step}' isn't a step")
    (row, column) = read_cell(name)
    expect verb == if pattern[row][column] { "empty" } else { "fill" }
    expect verb == if cells.size % 2 == 0 { "empty" } else { "fill" }
    pattern[row][column] = verb == "fill"
    cells.push((row, column))
  }

  for at, (row, column) in cells {
    next = cells[(at + 1) % cells.size]
    expect if at % 2 == 0 { next.0 == row } else { next.1 == column }
    expect cells.count(cell => cell.0 == row) == 2 and cells.count(cell => cell.1 == column) == 2
  }

  cells
}

fn check_marks(answers: [Pattern], picture: Picture, key: Str) {
  expect picture.marks == model.marks_of(answers) and picture.bracketed.is_empty()

  marks = picture.marks.flat_map(row => row)
  filled = marks.count(mark => mark == :filled)
  empty = marks.count(mark => mark == :empty)
  undecided = marks.size - filled - empty
  expect key
    == "{filled} certainly filled (#), {empty} certainly empty (.), {undecided} undecided (?)"
}

fn check_diagonal(
  puzzle: Puzzle,
  answers: [Pattern],
  pattern: Pattern,
  direction: Slope?,
  paragraphs: [Text],
) {
  [heading, claimed, drawn, other_claimed, other_drawn] =
    paragraphs else panic("a paragraph is missing or extra")
  (picture, other_picture) = (read_picture(puzzle, drawn), read_picture(puzzle, other_drawn))
  other = read_pattern(other_picture)
  cells = picture.bracketed
  expect read_pattern(picture) == pattern and answers.has(other)
  expect model.best_diagonal(answers, direction) == cells and other_picture.bracketed == cells

  if cells.size == 1 {
    expect read_cell(between(heading, "the corner diagonal, which is just ", "\n")) == cells[0]
  } else {
    expect read_cell(between(heading, "the diagonal from ", " to ")) == cells[0]
    expect read_cell(between(heading, " to ", "\n")) == cells[cells.size - 1]
  }

  (count, other_count) = (model.filled_among(pattern, cells), model.filled_among(other, cells))
  expect count != other_count
  expect claimed == "The pattern above has {count} there:"
  expect other_claimed == "This one also matches, and has {other_count}:"
}
