// These tests run the real main on a simulated machine.
import random
import server/scenarios { CommandResult, run_command, start_command }
import ./model
import ./reader

const corner = "rows: 2 1\ncolumns: 2 1\n#?\n??\n"

fn with_tool(scene: fn()) {
  scenarios.run(main, autostart: false, files: [("corner", corner)], scene)
}

test "a puzzle comes from a file or from standard input" with scenarios {
  expected = """
    The only matching pattern

         c1 c2
      r1  #  #   2
      r2  #  .   1
          2  1

    Every cell is certain, so there's nothing left to measure.

    """
  with_tool(() => {
    expect run_command("corner") == CommandResult { stdout: expected }
    expect run_command(each("", "-"), input: corner) == CommandResult { stdout: expected }
  })
}

test "from typed text to printed report, the tool agrees with the model" with scenarios {
  with_tool(() => {
    var rng = random.new(9)
    for puzzle in model.small_puzzles()[..100] {
      max_loops = 1 + rng.below(4)
      result = run_command("--loops {max_loops}", input: model.write_puzzle(edit rng, puzzle))
      answers = model.all_answers(puzzle)
      expect result.exit_code == Int(answers.is_empty()) and result.stderr == ""
      if answers.is_empty() {
        _ = reader.check_conflict(puzzle, result.stdout)
      } else {
        reader.check_solution(puzzle, answers, max_loops, result.stdout)
      }
    }
  })
}

test "with measured diagonals too, the tool agrees with the model" with scenarios {
  with_tool(() => {
    var rng = random.new(9)
    for puzzle in model.measured_puzzles()[..100] {
      max_loops = 1 + rng.below(4)
      result = run_command("--loops {max_loops}", input: model.write_puzzle(edit rng, puzzle))
      expect result.exit_code == Int(model.all_answers(puzzle).is_empty()) and result.stderr == ""
      reader.check_report(puzzle, max_loops, result.stdout)
    }
  })
}

test "the largest count for a diagonal is a conflict" with scenarios {
  most = Int.max_value()
  with_tool(() => {
    result = run_command("", input: "rows: 3 1 1\ncolumns: 2 2 1\ndiagonal r1c1 to r3c3: {most}")
    expect result.exit_code == 1 and result.stdout.contains("is {most}, but")
    expect result.stdout.ends_with("allow only 1 or 2.\n")
  })
}

test "--loops limits the list, which says how many cells it leaves out" with scenarios {
  rooks = "rows: 1 1 1\ncolumns: 1 1 1\n"
  with_tool(() => {
    short = run_command("--loops 1", input: rooks).stdout
    expect short.contains("Further loops pass through 5 more cells.")
      and not short.contains("2. empty")
    whole = run_command("", input: rooks).stdout
    expect whole.contains("3. empty") and not whole.contains("Further loops")
    expect run_command("--loops 0", input: rooks).exit_code == 2
  })
}

test "five loops are listed unless --loops says otherwise" with scenarios {
  rooks = "rows: 1 1 1 1 1\ncolumns: 1 1 1 1 1\n"
  with_tool(() => {
    plain = run_command("", input: rooks).stdout
    expect plain.contains("5. empty") and not plain.contains("6. empty")
    expect run_command("--loops 6", input: rooks).stdout.contains("6. empty")
  })
}

test "impossible counts exit with 1" with scenarios {
  with_tool(() => {
    expect run_command("", input: "rows: 1\ncolumns: 0").exit_code == 1
  })
}

test "input that can't be read exits with 2" with scenarios {
  with_tool(() => {
    expect run_command("x")
      == CommandResult { exit_code: 2, stderr: "shapes: \"x\": no such file or folder\n" }
    expect run_command("", input: "rows:")
      == CommandResult { exit_code: 2, stderr: "shapes: line 1: expected at least one count\n" }
  })
}

test "the help describes a puzzle" with scenarios {
  with_tool(() => {
    help = run_command("--help").stdout
    expect help.contains("rows: 2 1")
    expect help.contains("diagonal r2c1 to r3c2: 1") and help.contains("diagonal r1c3: 1")
  })
}

test "a reader that goes away ends the tool with 141" with scenarios {
  with_tool(() => {
    process = start_command("corner")
    process.close_output()
    expect process.wait_for_exit(1m) == 141
  })
}
