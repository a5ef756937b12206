// These tests run the real main on a simulated machine. The reports that they expect in full are in
// golden/, and those of puzzles that take a long search are in test/hard/.
import random
import server/scenarios { CommandResult, run_command, start_command }
import ./model
import ./reader
import ./samples
import ./writer

with scenarios

const golden: [(Str, Str)] = embed "golden/"

const corner = "rows: 2 1\ncolumns: 2 1\n#?\n??\n"
const lesson = """
  // Monday's lesson
  columns: 1 1 2
  rows: 2 1 1

  # . ?  // shown at the start
  ? . ?
  ? ? ?

  """
const one_loop = "rows: 3 1 1\ncolumns: 2 2 1"

// Each way to give or leave out the option, and what it asks for.
const direction_options: List<(Text, Slope?)> = [
  ("", none),
  (" --direction down-right", Slope.rightward),
  (" --direction down-left", Slope.leftward),
]

fn with_tool(scene: fn()) {
  scenarios.run(main, autostart: false, files: [("corner", corner), ("lesson.txt", lesson)], scene)
}

fn check_output(arguments: Str, input: Str, expected: CommandResult) {
  with_tool(() => { expect run_command(arguments, input: input) == expected })
}

// The result of a run that prints just the report in this file of golden/.
fn printed(file: Str, exit_code: Int = 0) -> CommandResult {
  (_, report) = golden.first_where(((name, _)) => name == file) else panic("there's no {file}")
  CommandResult { exit_code, stdout: report }
}

test "from typed text to printed report, the tool agrees with the model" {
  (option, direction) = each(direction_options)
  puzzles = if each(false, true) { samples.measured_puzzles() } else { samples.small_puzzles() }
  with_tool(() => {
    var rng = random.new(9)
    for puzzle in puzzles[..100] {
      max_entries = 1 + rng.below(4)
      result =
        run_command("--loops {max_entries}{option}", input: writer.write_puzzle(edit rng, puzzle))
      expect result.exit_code == Int(model.all_answers(puzzle).is_empty()) and result.stderr == ""
      reader.check_report(puzzle, max_entries, direction, result.stdout)
    }
  })
}

// ---- Input and output

test "a puzzle comes from a file or from standard input" {
  with_tool(() => {
    expect run_command("corner") == printed("solved/corner.txt")
    expect run_command(each("", "-"), input: corner) == printed("solved/corner.txt")
  })
}

test "a file may have comments and blank lines, and give its columns first" {
  check_output("lesson.txt", "", printed("solved/lesson.txt"))
}

test "the help describes a puzzle and the directions" {
  with_tool(() => {
    help = run_command("--help").stdout
    expect help.contains("rows: 2 1")
    expect help.contains("diagonal r2c1 to r3c2: 1") and help.contains("diagonal r1c3: 1")
    expect help.contains("--direction") and help.contains("down-right or down-left")
  })
}

test "a reader that goes away ends the tool with 141" {
  with_tool(() => {
    process = start_command("corner")
    process.close_output()
    expect process.wait_for_exit(1m) == 141
  })
}

// ---- Mistakes in the input

test "input that can't be read exits with 2" {
  with_tool(() => {
    expect run_command("x")
      == CommandResult { exit_code: 2, stderr: "shapes: \"x\": no such file or folder\n" }
    expect run_command("", input: "rows:")
      == CommandResult { exit_code: 2, stderr: "shapes: line 1: expected at least one count\n" }
  })
}

test "part of a diagonal is a mistake" {
  input = "rows: 1 1 1\ncolumns: 1 1 1\ndiagonal r1c1 to r2c2: 1"
  stderr = "shapes: line 3: r1c1 to r2c2 isn't a whole diagonal of the grid\n"
  check_output("", input, CommandResult { exit_code: 2, stderr })
}

test "a diagonal that's given twice is a mistake, whichever end comes first" {
  input = "rows: 1 1 1\ncolumns: 1 1 1\ndiagonal r1c1 to r3c3: 1\ndiagonal r3c3 to r1c1: 1\n"
  stderr = "shapes: line 4: the diagonal r3c3 to r1c1 is given twice\n"
  check_output("", input, CommandResult { exit_code: 2, stderr })
}

test "a mistyped diagonal is refused, and told that there is such a line" {
  input = "rows: 1 1 1\ncolumns: 1 1 1\nDiagonal r1c1 to r3c3: 1"
  stderr = "shapes: line 3: expected 'rows:', 'columns:', 'diagonal' or a row of the cells # . and ?, but found 'D'\n"
  check_output("", input, CommandResult { exit_code: 2, stderr })
}

// ---- Measured diagonals

test "one diagonal can leave just one pattern" {
  input = "rows: 3 1 1\ncolumns: 2 2 1\ndiagonal r2c1 to r3c2: 0"
  check_output("", input, printed("measured/only_pattern.txt"))
}

test "a diagonal may come first, with its lower end first" {
  input = "diagonal r3c3 to r1c1: 0  // measured first\nrows: 1 1 1\ncolumns: 1 1 1"
  check_output("", input, printed("measured/lower_end_first.txt"))
}

test "loops that keep a count only together are one entry" {
  input = "rows: 1 1 1 1\ncolumns: 1 1 1 1\n??..\n??..\n..??\n..??\ndiagonal r1c1 to r4c4: 2"
  check_output("", input, printed("measured/loops_together.txt"))
}

test "six diagonals finish a lesson of 5 by 5" {
  input = """
    rows: 3 2 3 2 2
    columns: 2 3 2 3 2
    diagonal r1c1 to r5c5: 1
    diagonal r1c5 to r5c1: 2
    diagonal r1c2 to r4c5: 2
    diagonal r1c4 to r4c1: 3
    diagonal r2c1 to r5c4: 3
    diagonal r2c5 to r5c2: 1
    """
  check_output("", input, printed("measured/finished_lesson.txt"))
}

// ---- Impossible counts

test "impossible counts exit with 1" {
  with_tool(() => {
    expect run_command("", input: "rows: 1\ncolumns: 0").exit_code == 1
  })
}

test "a row that has too little room for its count is shown" {
  input = "rows: 1 3\ncolumns: 2 1 1\n???\n?.?\n"
  check_output("", input, printed("impossible/no_room.txt", exit_code: 1))
}

test "a column that has too many known cells is shown" {
  input = "rows: 1 1 1\ncolumns: 1 1 1\n??#\n???\n??#\n"
  check_output("", input, printed("impossible/too_many_known.txt", exit_code: 1))
}

test "totals that differ are shown" {
  input = "rows: 1 2\ncolumns: 2 1 1\n"
  check_output("", input, printed("impossible/totals.txt", exit_code: 1))
}

test "rows and columns that disagree where they cross are shown" {
  input = "rows: 4 4 1 4 1\ncolumns: 5 4 3 1 1\n"
  check_output("", input, printed("impossible/crossing.txt", exit_code: 1))
}

test "rows and columns that conflict by themselves are shown after the list" {
  input = "rows: 1 1\ncolumns: 1 1\n? .\n# ?\ndiagonal r1c2 to r2c1: 1"
  check_output("", input, printed("impossible/crossing_with_diagonal.txt", exit_code: 1))
}

test "a diagonal is blamed with each count that it could have, whatever the direction" {
  input = "rows: 1 1 1\ncolumns: 1 1 1\ndiagonal r1c1 to r3c3: 2"
  check_output(
    each("", "--direction down-left"),
    input,
    printed("impossible/blamed.txt", exit_code: 1),
  )
}

test "the first diagonal that can't be met is blamed, though a later one is too large" {
  input = """
    rows: 1 1 1
    columns: 1 1 1
    diagonal r1c1 to r3c3: 3
    diagonal r1c3: 1
    diagonal r1c3 to r3c1: 9
    """
  check_output("", input, printed("impossible/first_blamed.txt", exit_code: 1))
}

test "the largest count for a diagonal is a conflict" {
  most = Int.max_value()
  with_tool(() => {
    result = run_command("", input: "rows: 3 1 1\ncolumns: 2 2 1\ndiagonal r1c1 to r3c3: {most}")
    expect result.exit_code == 1 and result.stdout.contains("is {most}, but")
    expect result.stdout.ends_with("allow only 1 or 2.\n")
  })
}

// ---- The option --loops

test "five loops are listed unless --loops says otherwise" {
  rooks = "rows: 1 1 1 1 1\ncolumns: 1 1 1 1 1\n"
  with_tool(() => {
    plain = run_command("", input: rooks).stdout
    expect plain.contains("5. empty") and not plain.contains("6. empty")
    expect run_command("--loops 6", input: rooks).stdout.contains("6. empty")
  })
}

test "--loops limits the list, which says how many cells it leaves out" {
  rooks = "rows: 1 1 1\ncolumns: 1 1 1\n"
  with_tool(() => {
    short = run_command("--loops 1", input: rooks).stdout
    expect short.contains("Further loops pass through 5 more cells.")
      and not short.contains("2. empty")
    whole = run_command("", input: rooks).stdout
    expect whole.contains("3. empty") and not whole.contains("Further loops")
    expect run_command("--loops 0", input: rooks).exit_code == 2
  })
}

// ---- The option --direction

test "down-right can be the suggestion that's made anyway" {
  check_output(each("", "--direction down-right"), one_loop, printed("solved/one_loop.txt"))
}

test "down-left passes over a diagonal that would win the tie" {
  check_output("--direction down-left", one_loop, printed("direction/passes_over_tie.txt"))
}

test "the top left corner is a down-left diagonal" {
  input = "rows: 1 1\ncolumns: 1 0 1"
  check_output("--direction down-left", input, printed("direction/top_left_corner.txt"))
}

test "a measured down-left diagonal counts when down-right is asked for" {
  input = "rows: 1 4 1 2\ncolumns: 2 2 2 2\ndiagonal r1c4 to r4c1: 3"
  check_output("--direction down-right", input, printed("direction/measured_down_left.txt"))
}

test "a measured down-right diagonal counts when down-left is asked for" {
  input = "rows: 3 1 4 1\ncolumns: 3 1 1 3 1\ndiagonal r1c3 to r3c5: 2"
  check_output("--direction down-left", input, printed("direction/measured_down_right.txt"))
}

test "when only the other direction helps, the report says so and names a cell" {
  check_output(
    "--direction down-right",
    samples.blind_down_right,
    printed("direction/only_other_helps.txt"),
  )
}

test "when neither direction helps, the report ends as it does with no option" {
  input = "rows: 1 1 1 1\ncolumns: 1 1 1 1\n.??.\n?..?\n?..?\n.??.\ndiagonal r1c2 to r2c1: 1"
  check_output("--direction down-right", input, printed("direction/neither_helps.txt"))
}

test "any other direction, or a missing one, is a mistake in the options" {
  value = each("sideways", "down", "down_right", "Down-Left", "rightward", "", "--loops 2")
  with_tool(() => {
    result = run_command("--direction {value}", input: "rows: 1 1\ncolumns: 1 1\n")
    expect result.exit_code == 2 and result.stdout == "" and result.stderr.contains("--direction")
  })
}
