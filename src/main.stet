// shapes [--loops N] [--direction down-right|down-left] [FILE]
import cli
import io
import system
import ./diagonal { Slope }
import ./parse
import ./puzzle { Puzzle }
import ./report
import ./solver

// Rebuilds a pattern of filled cells from its row and column counts.
//
// A puzzle has a line such as "rows: 2 1" and one such as "columns: 1 1 1". If some cells are
// known, add a line for each row, with # for filled, . for empty and ? for unknown.
//
// For each diagonal that you've measured, add a line such as "diagonal r2c1 to r3c2: 1", or
// "diagonal r1c3: 1" if it has just one cell.
//
// The diagonal r1c1 to r3c3 runs down-right, and r1c3 to r3c1 runs down-left.
data Options {
  file: cli.FileOrDash?,  // the puzzle (default: standard input)
  loops: EntryLimit = 5,  // list at most N loops, or sets of loops that go together
  direction: Slope?,      // suggest only a diagonal that runs this way: down-right or down-left
}

type EntryLimit = Int where 1 <= it

Options is cli.Cli {
  file as "FILE", loops as "--loops N", direction as "--direction WAY"
}

const exit_impossible: u8 = 1
const exit_bad_input: u8 = 2
const exit_lost_output: u8 = 3
const exit_too_hard: u8 = 4

fn load(file: cli.FileOrDash?) -> Puzzle {
  bytes = io.reader_or_stdin(file?.path()).read_all()
  parse.read_puzzle(bytes.utf8_lossy())
}

// Prints the message on standard error, with any control characters escaped, and returns the code.
fn report_error(exit_code: u8, message: Str) -> u8 {
  io.report(exit_code, "shapes: {system.unquoted_line(message)}")
}

// Writes the text to standard output, and returns the code unless some of the text was lost.
fn write_output(exit_code: u8, text: Str) -> u8 {
  io.with_stdout(add => add(text)) catch e {
    return report_error(exit_lost_output, "the output is incomplete: {e}")
  }

  exit_code
}

fn main() -> u8 {
  options = cli.read<Options>("shapes", prints_help: false) catch e {
    if e.reason is :help {
      return write_output(0, e.help.map(line => "{line}\n").join(""))
    }

    return cli.report(e)
  }

  puzzle = load(options.file) catch e { return report_error(exit_bad_input, "{e}") }
  outcome = solver.solve(puzzle, options.loops, options.direction)
  text = report.describe(puzzle, outcome)
    else return report_error(exit_too_hard, "this puzzle is too hard to settle with its diagonals")
  write_output(if outcome is :solved(_) { 0 } else { exit_impossible }, text)
}
