// These tests run the real main on a simulated machine.
import random
import server/scenarios { CommandResult, run_command, start_command }
import ./model
import ./reader
import ./samples
import ./writer

const corner = "rows: 2 1\ncolumns: 2 1\n#?\n??\n"

// Each way to give or leave out the option, and what it asks for.
const direction_options: List<(Text, Slope?)> = [
  ("", none),
  (" --direction down-right", Slope.rightward),
  (" --direction down-left", Slope.leftward),
]

fn with_tool(scene: fn()) {
  scenarios.run(main, autostart: false, files: [("corner", corner)], scene)
}

test "a puzzle comes from a file or from standard input" with scenarios {
  expected = """
    The only matching pattern

         c1 c2
      r1  #  #   2
      r2  #  .   1
          2  1

    Every cell is certain, so there's nothing left to measure.

    """
  with_tool(() => {
    expect run_command("corner") == CommandResult { stdout: expected }
    expect run_command(each("", "-"), input: corner) == CommandResult { stdout: expected }
  })
}

test "from typed text to printed report, the tool agrees with the model" with scenarios {
  (option, direction) = each(direction_options)
  puzzles = if each(false, true) { samples.measured_puzzles() } else { samples.small_puzzles() }
  with_tool(() => {
    var rng = random.new(9)
    for puzzle in puzzles[..100] {
      max_loops = 1 + rng.below(4)
      result =
        run_command("--loops {max_loops}{option}", input: writer.write_puzzle(edit rng, puzzle))
      expect result.exit_code == Int(model.all_answers(puzzle).is_empty()) and result.stderr == ""
      reader.check_report(puzzle, max_loops, direction, result.stdout)
    }
  })
}

test "the largest count for a diagonal is a conflict" with scenarios {
  most = Int.max_value()
  with_tool(() => {
    result = run_command("", input: "rows: 3 1 1\ncolumns: 2 2 1\ndiagonal r1c1 to r3c3: {most}")
    expect result.exit_code == 1 and result.stdout.contains("is {most}, but")
    expect result.stdout.ends_with("allow only 1 or 2.\n")
  })
}

test "--loops limits the list, which says how many cells it leaves out" with scenarios {
  rooks = "rows: 1 1 1\ncolumns: 1 1 1\n"
  with_tool(() => {
    short = run_command("--loops 1", input: rooks).stdout
    expect short.contains("Further loops pass through 5 more cells.")
      and not short.contains("2. empty")
    whole = run_command("", input: rooks).stdout
    expect whole.contains("3. empty") and not whole.contains("Further loops")
    expect run_command("--loops 0", input: rooks).exit_code == 2
  })
}

test "five loops are listed unless --loops says otherwise" with scenarios {
  rooks = "rows: 1 1 1 1 1\ncolumns: 1 1 1 1 1\n"
  with_tool(() => {
    plain = run_command("", input: rooks).stdout
    expect plain.contains("5. empty") and not plain.contains("6. empty")
    expect run_command("--loops 6", input: rooks).stdout.contains("6. empty")
  })
}

test "any other direction, or a missing one, is a mistake in the options" with scenarios {
  value = each("sideways", "down", "down_right", "Down-Left", "rightward", "", "--loops 2")
  with_tool(() => {
    result = run_command("--direction {value}", input: "rows: 1 1\ncolumns: 1 1\n")
    expect result.exit_code == 2 and result.stdout == "" and result.stderr.contains("--direction")
  })
}

test "impossible counts exit with 1" with scenarios {
  with_tool(() => {
    expect run_command("", input: "rows: 1\ncolumns: 0").exit_code == 1
  })
}

test "input that can't be read exits with 2" with scenarios {
  with_tool(() => {
    expect run_command("x")
      == CommandResult { exit_code: 2, stderr: "shapes: \"x\": no such file or folder\n" }
    expect run_command("", input: "rows:")
      == CommandResult { exit_code: 2, stderr: "shapes: line 1: expected at least one count\n" }
  })
}

test "the help describes a puzzle and the directions" with scenarios {
  with_tool(() => {
    help = run_command("--help").stdout
    expect help.contains("rows: 2 1")
    expect help.contains("diagonal r2c1 to r3c2: 1") and help.contains("diagonal r1c3: 1")
    expect help.contains("--direction") and help.contains("down-right or down-left")
  })
}

test "a reader that goes away ends the tool with 141" with scenarios {
  with_tool(() => {
    process = start_command("corner")
    process.close_output()
    expect process.wait_for_exit(1m) == 141
  })
}

test "one diagonal can leave just one pattern" with scenarios {
  input = """
    rows: 3 1 1
    columns: 2 2 1
    diagonal r2c1 to r3c2: 0
    """
  stdout = """
    Measured diagonals

      r2c1 to r3c2: 0

    The only matching pattern

         c1 c2 c3
      r1  #  #  #   3
      r2  .  #  .   1
      r3  #  .  .   1
          2  2  1

    Every cell is certain, so there's nothing left to measure.

    """
  with_tool(() => {
    expect run_command("", input: input) == CommandResult { stdout }
  })
}

test "a diagonal may come first, with its lower end first" with scenarios {
  input = """
    diagonal r3c3 to r1c1: 0  // measured first
    rows: 1 1 1
    columns: 1 1 1
    """
  stdout = """
    Measured diagonals

      r1c1 to r3c3: 0

    A matching pattern, with loop 1 in brackets

         c1 c2 c3
      r1  . [#][.]  1
      r2 [.] . [#]  1
      r3 [#][.] .   1
          1  1  1

    Loops, any one of which can be exchanged without changing a count

      1. empty r1c2, fill r1c3, empty r2c3, fill r2c1, empty r3c1, fill r3c2

    What's certain

         c1 c2 c3
      r1  .  ?  ?   1
      r2  ?  .  ?   1
      r3  ?  ?  .   1
          1  1  1

    0 certainly filled (#), 3 certainly empty (.), 6 undecided (?)

    Next, count the filled cells on the diagonal from r1c2 to r2c3

    The pattern above has 2 there:

         c1 c2 c3
      r1  . [#] .   1
      r2  .  . [#]  1
      r3  #  .  .   1
          1  1  1

    This one also matches, and has 0:

         c1 c2 c3
      r1  . [.] #   1
      r2  #  . [.]  1
      r3  .  #  .   1
          1  1  1

    """
  with_tool(() => {
    expect run_command("", input: input) == CommandResult { stdout }
  })
}

test "loops that keep a count only together are one entry" with scenarios {
  input = """
    rows: 1 1 1 1
    columns: 1 1 1 1
    ??..
    ??..
    ..??
    ..??
    diagonal r1c1 to r4c4: 2
    """
  stdout = """
    Measured diagonals

      r1c1 to r4c4: 2

    A matching pattern, with loop 1 in brackets

         c1 c2 c3 c4
      r1 [#][.] .  .   1
      r2 [.][#] .  .   1
      r3  .  . [.][#]  1
      r4  .  . [#][.]  1
          1  1  1  1

    Loops, any one of which can be exchanged without changing a count

      1. empty r1c1, fill r1c2, empty r2c2, fill r2c1
         together with empty r3c4, fill r3c3, empty r4c3, fill r4c4

    What's certain

         c1 c2 c3 c4
      r1  ?  ?  .  .   1
      r2  ?  ?  .  .   1
      r3  .  .  ?  ?   1
      r4  .  .  ?  ?   1
          1  1  1  1

    0 certainly filled (#), 8 certainly empty (.), 8 undecided (?)

    Next, count the filled cells on the diagonal from r1c2 to r2c1

    The pattern above has 0 there:

         c1 c2 c3 c4
      r1  # [.] .  .   1
      r2 [.] #  .  .   1
      r3  .  .  .  #   1
      r4  .  .  #  .   1
          1  1  1  1

    This one also matches, and has 2:

         c1 c2 c3 c4
      r1  . [#] .  .   1
      r2 [#] .  .  .   1
      r3  .  .  #  .   1
      r4  .  .  .  #   1
          1  1  1  1

    """
  with_tool(() => {
    expect run_command("", input: input) == CommandResult { stdout }
  })
}

test "six diagonals finish a lesson of 5 by 5" with scenarios {
  input = """
    rows: 3 2 3 2 2
    columns: 2 3 2 3 2
    diagonal r1c1 to r5c5: 1
    diagonal r1c5 to r5c1: 2
    diagonal r1c2 to r4c5: 2
    diagonal r1c4 to r4c1: 3
    diagonal r2c1 to r5c4: 3
    diagonal r2c5 to r5c2: 1
    """
  stdout = """
    Measured diagonals

      r1c1 to r5c5: 1
      r1c5 to r5c1: 2
      r1c2 to r4c5: 2
      r1c4 to r4c1: 3
      r2c1 to r5c4: 3
      r2c5 to r5c2: 1

    The only matching pattern

         c1 c2 c3 c4 c5
      r1  .  #  #  #  .   3
      r2  #  .  .  #  .   2
      r3  .  #  #  .  #   3
      r4  #  .  .  .  #   2
      r5  .  #  .  #  .   2
          2  3  2  3  2

    Every cell is certain, so there's nothing left to measure.

    """
  with_tool(() => {
    expect run_command("", input: input) == CommandResult { stdout }
  })
}

test "a diagonal is blamed with each count that it could have" with scenarios {
  input = """
    rows: 1 1 1
    columns: 1 1 1
    diagonal r1c1 to r3c3: 2
    """
  stdout = """
    Measured diagonals

      r1c1 to r3c3: 2

    No pattern matches

         c1 c2 c3
      r1 [?] ?  ?   1
      r2  ? [?] ?   1
      r3  ?  ? [?]  1
          1  1  1

    The count of diagonal r1c1 to r3c3 is 2, but the rows, columns, known cells and earlier diagonals allow only 0, 1 or 3.

    """
  with_tool(() => {
    expect run_command("", input: input) == CommandResult { exit_code: 1, stdout }
  })
}

test "the first diagonal that can't be met is blamed, though a later one is too large"
    with scenarios {
  input = """
    rows: 1 1 1
    columns: 1 1 1
    diagonal r1c1 to r3c3: 3
    diagonal r1c3: 1
    diagonal r1c3 to r3c1: 9
    """
  stdout = """
    Measured diagonals

      r1c1 to r3c3: 3
      r1c3: 1
      r1c3 to r3c1: 9

    No pattern matches

         c1 c2 c3
      r1  ?  ? [?]  1
      r2  ?  ?  ?   1
      r3  ?  ?  ?   1
          1  1  1

    The count of diagonal r1c3 is 1, but the rows, columns, known cells and earlier diagonals allow only 0.

    """
  with_tool(() => {
    expect run_command("", input: input) == CommandResult { exit_code: 1, stdout }
  })
}

test "rows and columns that conflict by themselves are shown after the list" with scenarios {
  input = """
    rows: 1 1
    columns: 1 1
    ? .
    # ?
    diagonal r1c2 to r2c1: 1
    """
  stdout = """
    Measured diagonals

      r1c2 to r2c1: 1

    No pattern matches

         c1 c2
      r1 [?] .   1
      r2  #  ?   1
          1  1

    The conflict is in the brackets, where row 1 and column 1 cross.
      At least 1 must be filled there for row 1: 1 in all, with room for 0 elsewhere.
      At most 0 can be filled there for column 1: 1 in all, with 1 known elsewhere.

    """
  with_tool(() => {
    expect run_command("", input: input) == CommandResult { exit_code: 1, stdout }
  })
}

test "part of a diagonal is a mistake" with scenarios {
  input = """
    rows: 1 1 1
    columns: 1 1 1
    diagonal r1c1 to r2c2: 1
    """
  stderr = "shapes: line 3: r1c1 to r2c2 isn't a whole diagonal of the grid\n"
  with_tool(() => {
    expect run_command("", input: input) == CommandResult { exit_code: 2, stderr }
  })
}

test "down-left passes over a diagonal that would win the tie" with scenarios {
  input = """
    rows: 3 1 1
    columns: 2 2 1
    """
  stdout = """
    A matching pattern, with loop 1 in brackets

         c1 c2 c3
      r1  #  #  #   3
      r2 [#][.] .   1
      r3 [.][#] .   1
          2  2  1

    Loops, any one of which can be exchanged without changing a count

      1. empty r2c1, fill r2c2, empty r3c2, fill r3c1

    What's certain

         c1 c2 c3
      r1  #  #  #   3
      r2  ?  ?  .   1
      r3  ?  ?  .   1
          2  2  1

    3 certainly filled (#), 2 certainly empty (.), 4 undecided (?)

    Next, count the filled cells on the diagonal from r1c3 to r3c1

    The pattern above has 1 there:

         c1 c2 c3
      r1  #  # [#]  3
      r2  # [.] .   1
      r3 [.] #  .   1
          2  2  1

    This one also matches, and has 3:

         c1 c2 c3
      r1  #  # [#]  3
      r2  . [#] .   1
      r3 [#] .  .   1
          2  2  1

    """
  with_tool(() => {
    expect run_command("--direction down-left", input: input) == CommandResult { stdout }
  })
}

test "down-right can be the suggestion that's made anyway" with scenarios {
  input = """
    rows: 3 1 1
    columns: 2 2 1
    """
  stdout = """
    A matching pattern, with loop 1 in brackets

         c1 c2 c3
      r1  #  #  #   3
      r2 [#][.] .   1
      r3 [.][#] .   1
          2  2  1

    Loops, any one of which can be exchanged without changing a count

      1. empty r2c1, fill r2c2, empty r3c2, fill r3c1

    What's certain

         c1 c2 c3
      r1  #  #  #   3
      r2  ?  ?  .   1
      r3  ?  ?  .   1
          2  2  1

    3 certainly filled (#), 2 certainly empty (.), 4 undecided (?)

    Next, count the filled cells on the diagonal from r2c1 to r3c2

    The pattern above has 2 there:

         c1 c2 c3
      r1  #  #  #   3
      r2 [#] .  .   1
      r3  . [#] .   1
          2  2  1

    This one also matches, and has 0:

         c1 c2 c3
      r1  #  #  #   3
      r2 [.] #  .   1
      r3  # [.] .   1
          2  2  1

    """
  with_tool(() => {
    expect run_command("--direction down-right", input: input) == CommandResult { stdout }
  })
}

test "the top left corner is a down-left diagonal" with scenarios {
  input = """
    rows: 1 1
    columns: 1 0 1
    """
  stdout = """
    A matching pattern, with loop 1 in brackets

         c1 c2 c3
      r1 [#] . [.]  1
      r2 [.] . [#]  1
          1  0  1

    Loops, any one of which can be exchanged without changing a count

      1. empty r1c1, fill r1c3, empty r2c3, fill r2c1

    What's certain

         c1 c2 c3
      r1  ?  .  ?   1
      r2  ?  .  ?   1
          1  0  1

    0 certainly filled (#), 2 certainly empty (.), 4 undecided (?)

    Next, count the filled cells on the corner diagonal, which is just r1c1

    The pattern above has 1 there:

         c1 c2 c3
      r1 [#] .  .   1
      r2  .  .  #   1
          1  0  1

    This one also matches, and has 0:

         c1 c2 c3
      r1 [.] .  #   1
      r2  #  .  .   1
          1  0  1

    """
  with_tool(() => {
    expect run_command("--direction down-left", input: input) == CommandResult { stdout }
  })
}

test "a measured down-left diagonal counts when down-right is asked for" with scenarios {
  input = """
    rows: 1 4 1 2
    columns: 2 2 2 2
    diagonal r1c4 to r4c1: 3
    """
  stdout = """
    Measured diagonals

      r1c4 to r4c1: 3

    A matching pattern, with loop 1 in brackets

         c1 c2 c3 c4
      r1  .  . [#][.]  1
      r2  #  #  #  #   4
      r3  . [#][.] .   1
      r4  # [.] . [#]  2
          2  2  2  2

    Loops, any one of which can be exchanged without changing a count

      1. empty r1c3, fill r1c4, empty r4c4, fill r4c2, empty r3c2, fill r3c3

    What's certain

         c1 c2 c3 c4
      r1  .  .  ?  ?   1
      r2  #  #  #  #   4
      r3  .  ?  ?  .   1
      r4  #  ?  .  ?   2
          2  2  2  2

    5 certainly filled (#), 5 certainly empty (.), 6 undecided (?)

    Next, count the filled cells on the diagonal from r1c3 to r2c4

    The pattern above has 2 there:

         c1 c2 c3 c4
      r1  .  . [#] .   1
      r2  #  #  # [#]  4
      r3  .  #  .  .   1
      r4  #  .  .  #   2
          2  2  2  2

    This one also matches, and has 1:

         c1 c2 c3 c4
      r1  .  . [.] #   1
      r2  #  #  # [#]  4
      r3  .  .  #  .   1
      r4  #  #  .  .   2
          2  2  2  2

    """
  with_tool(() => {
    expect run_command("--direction down-right", input: input) == CommandResult { stdout }
  })
}

test "a measured down-right diagonal counts when down-left is asked for" with scenarios {
  input = """
    rows: 3 1 4 1
    columns: 3 1 1 3 1
    diagonal r1c3 to r3c5: 2
    """
  stdout = """
    Measured diagonals

      r1c3 to r3c5: 2

    A matching pattern, with loop 1 in brackets

         c1 c2 c3 c4 c5
      r1  # [#][.] #  .   3
      r2 [.] .  . [#] .   1
      r3  # [.][#] #  #   4
      r4 [#] .  . [.] .   1
          3  1  1  3  1

    Loops, any one of which can be exchanged without changing a count

      1. empty r1c2, fill r1c3, empty r3c3, fill r3c2
         together with empty r2c4, fill r2c1, empty r4c1, fill r4c4

    What's certain

         c1 c2 c3 c4 c5
      r1  #  ?  ?  #  .   3
      r2  ?  .  .  ?  .   1
      r3  #  ?  ?  #  #   4
      r4  ?  .  .  ?  .   1
          3  1  1  3  1

    5 certainly filled (#), 7 certainly empty (.), 8 undecided (?)

    Next, count the filled cells on the diagonal from r1c5 to r4c2

    The pattern above has 2 there:

         c1 c2 c3 c4 c5
      r1  #  #  .  # [.]  3
      r2  .  .  . [#] .   1
      r3  #  . [#] #  #   4
      r4  # [.] .  .  .   1
          3  1  1  3  1

    This one also matches, and has 0:

         c1 c2 c3 c4 c5
      r1  #  .  #  # [.]  3
      r2  #  .  . [.] .   1
      r3  #  # [.] #  #   4
      r4  . [.] .  #  .   1
          3  1  1  3  1

    """
  with_tool(() => {
    expect run_command("--direction down-left", input: input) == CommandResult { stdout }
  })
}

test "when neither direction helps, the report ends as it does with no option" with scenarios {
  input = """
    rows: 1 1 1 1
    columns: 1 1 1 1
    .??.
    ?..?
    ?..?
    .??.
    diagonal r1c2 to r2c1: 1
    """
  stdout = """
    Measured diagonals

      r1c2 to r2c1: 1

    A matching pattern, with loop 1 in brackets

         c1 c2 c3 c4
      r1  . [#][.] .   1
      r2 [.] .  . [#]  1
      r3 [#] .  . [.]  1
      r4  . [.][#] .   1
          1  1  1  1

    Loops, any one of which can be exchanged without changing a count

      1. empty r1c2, fill r1c3, empty r4c3, fill r4c2
         together with empty r2c4, fill r2c1, empty r3c1, fill r3c4

    What's certain

         c1 c2 c3 c4
      r1  .  ?  ?  .   1
      r2  ?  .  .  ?   1
      r3  ?  .  .  ?   1
      r4  .  ?  ?  .   1
          1  1  1  1

    0 certainly filled (#), 8 certainly empty (.), 8 undecided (?)

    No diagonal count would help, since all the matching patterns agree on every one.
    Look at r1c2 instead, which loop 1 changes.

    """
  with_tool(() => {
    expect run_command("--direction down-right", input: input) == CommandResult { stdout }
  })
}

test "a direction doesn't change a conflict" with scenarios {
  input = """
    rows: 1 1 1
    columns: 1 1 1
    diagonal r1c1 to r3c3: 2
    """
  stdout = """
    Measured diagonals

      r1c1 to r3c3: 2

    No pattern matches

         c1 c2 c3
      r1 [?] ?  ?   1
      r2  ? [?] ?   1
      r3  ?  ? [?]  1
          1  1  1

    The count of diagonal r1c1 to r3c3 is 2, but the rows, columns, known cells and earlier diagonals allow only 0, 1 or 3.

    """
  with_tool(() => {
    expect run_command("--direction down-left", input: input)
      == CommandResult { exit_code: 1, stdout }
  })
}

test "a mistyped diagonal is refused, and told that there is such a line" with scenarios {
  input = """
    rows: 1 1 1
    columns: 1 1 1
    Diagonal r1c1 to r3c3: 1
    """
  stderr = "shapes: line 3: expected 'rows:', 'columns:', 'diagonal' or a row of the cells # . and ?, but found 'D'\n"
  with_tool(() => {
    expect run_command("", input: input) == CommandResult { exit_code: 2, stderr }
  })
}
