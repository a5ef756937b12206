import random
import ./diagonal { Slope }
import ./loops { Move }
import ./model
import ./parse
import ./reader
import ./samples
import ./solver

fn conflict_report(text: Str) -> Text {
  puzzle = parse.read_puzzle(text)
  :impossible(conflict) = solver.solve(puzzle, 5) else panic("a pattern was found")
  describe_conflict(puzzle, conflict)
}

fn solution_report(text: Str, direction: Slope? = none) -> Text {
  puzzle = parse.read_puzzle(text)
  :solved(solution) = solver.solve(puzzle, 5, direction) else panic("no pattern was found")
  describe_solution(puzzle, solution)
}

test "a loop is bracketed and spelled out" {
  expect solution_report("rows: 1 1 1\ncolumns: 1 1 1\n??.\n.??\n?.?").starts_with("""
    A matching pattern, with loop 1 in brackets

         c1 c2 c3
      r1 [#][.] .   1
      r2  . [#][.]  1
      r3 [.] . [#]  1
          1  1  1

    Loops, any one of which can be exchanged without changing a count

      1. empty r1c1, fill r1c2, empty r2c2, fill r2c3, empty r3c3, fill r3c1

    """)
}

test "each further loop of an entry begins a line, and is wrapped like the first" {
  long: Loop = List.filled_by(4, row => Move { row, emptied: row, filled: (row + 1) % 4 })
  short: Loop = [Move { row: 4, emptied: 5, filled: 4 }, Move { row: 5, emptied: 4, filled: 5 }]
  expect describe_entry("10. ", [short, long]) == """
    10. empty r5c6, fill r5c5, empty r6c5, fill r6c6
        together with empty r1c1, fill r1c2, empty r2c2, fill r2c3, empty r3c3, fill r3c4,
        empty r4c4, fill r4c1

    """
}

test "a diagonal is named by its ends, or as a corner" {
  puzzle = Puzzle.with_nothing_known([0, 0], [0, 0, 0])
  expect name_diagonal(puzzle, Diagonal { slope: :leftward, top_column: 2 })
    == "the diagonal from r1c3 to r2c2"
  expect name_diagonal(puzzle, Diagonal { slope: :rightward, top_column: -1 })
    == "the corner diagonal, which is just r2c1"
}

test "when no diagonal helps, a cell of the loop is suggested" {
  report = solution_report(samples.twins, each(model.directions))
  expect report.contains("""
      1. empty r1c7, fill r1c3, empty r7c3, fill r7c5, empty r4c5, fill r4c4,
         empty r2c4, fill r2c8, empty r5c8, fill r5c1, empty r3c1, fill r3c6,
         empty r6c6, fill r6c7

    """)
  expect report.ends_with("""
    No diagonal count would help, since all the matching patterns agree on every one.
    Look at r1c7 instead, which loop 1 changes.

    """)
}

test "when only the other direction helps, the report doesn't say that no diagonal does" {
  // A count that's already fixed changes no answer, but takes the puzzle through the search.
  measured = each("", "diagonal r2c1 to r3c2: 1")
  expect solution_report(samples.blind_down_right + measured, :rightward).ends_with("""
    No down-right diagonal would help, though one that runs the other way would.
    Look at r1c1 instead, which loop 1 changes.

    """)
  expect solution_report(samples.blind_down_left + measured.replace("r3c2", "r1c2"), :leftward)
    .ends_with("""
      No down-left diagonal would help, though one that runs the other way would.
      Look at r1c2 instead, which loop 1 changes.

      """)
}

test "with several loops and no diagonal that helps, the cell to look at is still on loop 1" {
  twins = parse.read_puzzle(samples.twins)
  blank = List.filled(twins.width(), Mark.empty)
  two_twins = Puzzle {
    row_counts: twins.row_counts + twins.row_counts,
    column_counts: twins.column_counts + twins.column_counts,
    known: twins.known.map(marks => marks + blank) + twins.known.map(marks => blank + marks),
  }

  :solved(solution) = solver.solve(two_twins, 5) else panic("no pattern was found")
  report = describe_solution(two_twins, solution)
  expect report.contains("  1. empty r1c7,") and report.contains("  2. empty r8c15,")
  expect report.ends_with("Look at r1c7 instead, which loop 1 changes.\n")
}

fn small_report(puzzle: Puzzle, max_entries: Int, direction: Slope? = none) -> Text {
  outcome = solver.solve(puzzle, max_entries, direction)
  expect outcome is not :miscounted(_)
  describe(puzzle, outcome) else panic("a small puzzle is too hard")
}

test "all that a report says is true of the puzzle's answers, with or without diagonals" {
  direction = each(model.directions)
  puzzles = if each(false, true) {
    samples.measured_puzzles()
  } else {
    [parse.read_puzzle(samples.twins)] + samples.small_puzzles()
  }

  for at, puzzle in puzzles {
    max_entries = 1 + at % 6
    reader.check_report(
      puzzle,
      max_entries,
      direction,
      small_report(puzzle, max_entries, direction),
    )
  }
}

fn miscount_report(text: Str) -> Text {
  puzzle = parse.read_puzzle(text) catch _ { panic("the puzzle can't be read") }
  :miscounted(found) = solver.solve(puzzle, 5, max_steps: 0) else panic("no miscount was found")
  describe_miscount(puzzle, found)
}

test "a miscount is the first in the order given, and only given cells count as known" {
  // Row 9 has to be empty, and row 1 filled, but neither is known. The first diagonal fits its
  // cells.
  grid = "rows: 4 2 2 2 2 2 2 2 0\ncolumns: 5 5 4 4\n????\n?#??\n??#?\n???.\n{"????\n".repeat(5)}"
  expect miscount_report("{grid}diagonal r9c1: 1\ndiagonal r1c1 to r4c4: 4\ndiagonal r1c4: 2")
    .ends_with("\nThe count of diagonal r1c1 to r4c4 is 4, but it has room for only 3.\n")
  expect miscount_report("{grid}diagonal r1c4: 0\ndiagonal r4c4 to r1c1: 1").ends_with(
    "\nThe count of diagonal r1c1 to r4c4 is 1, but it already has 2 known to be filled.\n"
  )
  expect miscount_report("{grid}diagonal r9c1: {Int.max_value()}\ndiagonal r1c1 to r4c4: 4")
    .ends_with("\nThe count of diagonal r9c1 is {Int.max_value()}, but it has room for only 1.\n")
}

test "a line that's too short for its count" {
  expect conflict_report("rows: 2 0\ncolumns: 1 1\n?.\n??") == """
    No pattern matches

         c1 c2
      r1 [?][.]  2
      r2  ?  ?   0
          1  1

    The count of row 1 is 2, but it has room for only 1.

    """
}

test "a line with too many known cells" {
  expect conflict_report("rows: 1 1\ncolumns: 1 1\n?#\n?#")
    .ends_with("\nThe count of column 2 is 1, but it already has 2 known to be filled.\n")
}

test "totals that differ, either way" {
  expect conflict_report("rows: 2 1\ncolumns: 1 1")
    .ends_with("\nThe same cells are counted as 3 by rows 1-2, but as 2 by columns 1-2.\n")
  expect conflict_report("rows: 1\ncolumns: 1 1 0")
    .ends_with("\nThe same cells are counted as 2 by columns 1-3, but as 1 by row 1.\n")
}

test "a known cell elsewhere uses up a count" {
  expect conflict_report("rows: 1 1\ncolumns: 1 1\n?.\n#?")
    .ends_with("At most 0 can be filled there for column 1: 1 in all, with 1 known elsewhere.\n")
}

test "a line's known cells are told apart from its room" {
  expect conflict_report("rows: 1\ncolumns: 1 1 0\n##?")
    .ends_with("\nThe count of row 1 is 1, but it already has 2 known to be filled.\n")
}

test "each number of a printed conflict follows from the lines that it names" {
  var rng = random.new(5), puzzles = samples.small_puzzles()
  for _ in 0..400 {
    var puzzle = samples.larger_solvable(edit rng)
    samples.raise_two_counts(edit rng, edit puzzle)
    puzzles.push(puzzle)
  }

  var reasons = List<reader.Reason>()
  for puzzle in puzzles {
    if solver.solve(puzzle, 5) is :impossible(conflict) {
      reasons.push(reader.check_conflict(puzzle, describe_conflict(puzzle, conflict)))
    }
  }

  for reason in reader.Reason.all { expect reasons.count(each => each == reason) >= 30 }
}

test "damaged input gives a mistake or a report" (position: u16, new_byte: u8?, is_measured: Bool) {
  var input = copy "rows: 2 1 1 // three\ncolumns: 1 2 1\n#??\n? ? .\n???\n".bytes
  if is_measured { input.extend("diagonal r1c1 to r3c3: 2\ndiagonal r1c3: 0\n") }
  index = Int(position) % input.size
  if new_byte is some(byte) { input[index] = byte } else { input.truncate(index) }
  puzzle = parse.read_puzzle(input.utf8_lossy()) catch _ { return }
  expect small_report(puzzle, 5).ends_with("\n")
}
