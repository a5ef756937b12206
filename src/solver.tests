// Compares each part of a solution with the list of all answers.
import random
import ./model { filled_among }
import ./parse
import ./puzzle { Cell, DiagonalCount, count_marks }
import ./samples

fn solution_of(puzzle: Puzzle, max_entries: Int, direction: Slope? = none) -> Solution {
  :solved(solution) = solve(puzzle, max_entries, direction) else panic("no pattern was found")
  solution
}

fn for_each_solvable(direction: Slope?, check: fn(Solution, List<Pattern>)) {
  for puzzle in samples.small_puzzles() {
    if solve(puzzle, Int.max_value(), direction) is :solved(solution) {
      check(solution, model.all_answers(puzzle))
    }
  }
}

fn only_loop(entry: Entry) -> loops.Loop {
  expect entry.size == 1
  entry[0]
}

test "a cell is certain exactly when all the answers agree on it" {
  for_each_solvable(none, (solution, answers) => {
    expect solution.marks == model.marks_of(answers)
  })
}

test "each loop leads to another answer, and the loops cover just the undecided cells" {
  for_each_solvable(none, (solution, answers) => {
    var on_loop = solution.pattern.map(cells => cells.map(_ => false))
    for entry in solution.entries {
      moves = only_loop(entry)
      var other = copy solution.pattern
      for move in moves {
        for column in [move.emptied, move.filled] {
          other[move.row][column] = not other[move.row][column]
          on_loop[move.row][column] = true
        }
      }

      expect other != solution.pattern and answers.has(other)
    }

    expect on_loop == model.marks_of(answers).map(marks => marks.map(mark => mark == :undecided))
  })
}

test "the first loop is the smallest change to the first undecided cell" {
  for_each_solvable(none, (solution, answers) => {
    moves = only_loop(solution.entries.first() else return)
    changes = answers.map(other => model.differences(solution.pattern, other))
    first = changes.flat_map(each => each).min() else panic("there's a loop, but only one answer")
    expect changes.filter(each => each.has(first)).map(each => each.size).min() == 2 * moves.size
  })
}

test "on larger puzzles, each loop is a shortest through the first open cell that's left" (
  seed: u64,
) {
  var rng = random.new(seed)
  puzzle = samples.larger_solvable(edit rng)
  solution = solution_of(puzzle, Int.max_value())
  cells = model.all_cells(puzzle.height(), puzzle.width())
  var waiting =
    cells.filter(cell => model.smallest_change(puzzle, solution.pattern, cell) is not none)
  expect waiting == cells.filter(((row, column)) => solution.marks[row][column] == :undecided)

  for entry in solution.entries {
    changed = only_loop(entry).flat_map(move => [(move.row, move.emptied), (move.row, move.filled)])
    expect changed.has(waiting[0])
    expect model.smallest_change(puzzle, solution.pattern, waiting[0]) == changed.size
    waiting.retain(cell => not changed.has(cell))
  }

  expect waiting.is_empty()
}

fn check_advice(solution: Solution, answers: [Pattern], direction: Slope?) {
  marks = model.marks_of(answers)
  useful = model.useful_diagonals(answers, direction)
  expect (solution.advice is :measure(_)) == not useful.is_empty()
  expect (solution.advice is :none_at_all) == model.useful_diagonals(answers, none).is_empty()

  :measure(suggested) = solution.advice else return
  chosen = model.all_cells(marks.size, marks[0].size)
    .filter(((row, column)) => suggested.diagonal.has(Cell { row, column }))
  expect useful.has(chosen) and answers.has(suggested.other)
  expect suggested.count == filled_among(solution.pattern, chosen)
  expect suggested.other_count == filled_among(suggested.other, chosen)
  expect suggested.count != suggested.other_count

  is_open = marks.map(row => row.map(mark => mark == :undecided))
  expect useful.all(other => filled_among(is_open, other) <= filled_among(is_open, chosen))
  expect model.best_diagonal(answers, direction) == chosen
}

test "the suggested diagonal is a useful one with the most undecided cells, and wins its ties" {
  direction = each(model.directions)
  for_each_solvable(direction, (solution, answers) => check_advice(solution, answers, direction))
}

test "a tie goes to the earliest undecided cell, and then to the diagonal that runs to the right" {
  // Both diagonals through r1c2 have two undecided cells, and no diagonal has more.
  puzzle = parse.read_puzzle("rows: 1 1 1\ncolumns: 1 1 1\n.??\n?.?\n??.")
  expect solution_of(puzzle, 1).advice is :measure(suggested)
    and suggested.diagonal == Diagonal { slope: :rightward, top_column: 1 }
}

test "no diagonal is suggested for twins, until another unknown cell allows a third answer" {
  twins = parse.read_puzzle(samples.twins)
  direction = each(model.directions)
  solution = solution_of(twins, 1, direction)
  expect model.all_answers(twins).size == 2 and solution.advice is :none_at_all

  for (row, column) in model.all_cells(twins.height(), twins.width()) {
    var looser = copy twins
    looser.known[row][column] = :undecided
    check_advice(solution_of(looser, 1, direction), model.all_answers(looser), direction)
  }
}

test "a direction changes nothing but the advice" {
  slope = each(Slope.all)
  for puzzle in samples.small_puzzles() + samples.measured_puzzles() {
    match (solve(puzzle, 5), solve(puzzle, 5, slope)) {
      (:solved(plain), :solved(directed)) => {
        expect directed == Solution { ..plain, advice: directed.advice }
      }
      (plain, directed) => { expect directed == plain }
    }
  }
}

// Returns the fewest steps with which the puzzle is answered in some direction, or with none.
fn fewest_steps(puzzle: Puzzle) -> Int {
  var too_few = 0, enough = 1 << 24
  while enough - too_few > 1 {
    steps = (too_few + enough) / 2
    is_answered =
      model.directions.any(way => solve(puzzle, 5, way, steps) is not :too_hard | :miscounted(_))
    if is_answered { enough = steps } else { too_few = steps }
  }

  enough
}

// `solution` is the puzzle's own, for any direction.
fn can_choose(puzzle: Puzzle, solution: Solution, direction: Slope?, steps: Int) -> Bool {
  settled = certainty.settle(puzzle, solution.pattern)
  var unlimited = Budget.unlimited(), budget = Budget.of(steps)
  :found(found) = findings.investigate(settled, solution.pattern, edit unlimited)
    else panic("no pattern was found")
  _ = found.advise(direction, edit budget) catch _ { return false }
  true
}

test "a direction loses a report only if choosing the next diagonal is itself too hard" {
  var rng = random.new(2), compared = 0
  for _ in 0..40 {
    var puzzle = samples.random_solvable(edit rng, 5, 6, 30)
    hidden = solution_of(puzzle, 1).pattern
    samples.measure(edit rng, edit puzzle, hidden, 10)
    puzzle.diagonal_counts[0].count += Int(rng.below(4) == 0)
    puzzle = samples.nine_rows_tall(puzzle)

    steps = fewest_steps(puzzle)
    for direction in model.directions {
      outcome = solve(puzzle, 5, direction)
      if outcome is :solved(solution) and not can_choose(puzzle, solution, direction, steps) {
        continue
      }

      expect solve(puzzle, 5, direction, steps) == outcome
      compared += Int(steps > 1)
    }
  }

  expect compared >= 50
}

test "no run-time check fails on larger puzzles" (seed: u64) {
  var rng = random.new(seed)
  var puzzle = samples.larger_solvable(edit rng)
  expect solve(puzzle, Int.max_value(), each(model.directions)) is :solved(_)

  samples.raise_two_counts(edit rng, edit puzzle)
  _ = solve(puzzle, Int.max_value())
}

test "running out of steps at any point gives up, and never gives another answer" {
  direction = each(model.directions)
  var gave_up = 0
  for small in samples.measured_puzzles()
      .filter(puzzle => count_marks(puzzle.known, :undecided) > 20) {
    puzzle = samples.nine_rows_tall(small)
    outcome = solve(puzzle, 5, direction)
    for max_steps in 0..400_000 by 20_000 {
      limited = solve(puzzle, 5, direction, max_steps)
      expect limited == outcome or limited is :too_hard
      gave_up += Int(limited is :too_hard)
    }
  }

  expect gave_up >= 100
}

test "with no steps, the first miscount is named, and it's too hard only if there's none" {
  var rng = random.new(7), miscounts = List<Miscount>()
  for _ in 0..300 {
    var puzzle = samples.random_solvable(edit rng, 9, 8 + rng.below(3), 5)
    unmeasured = solution_of(puzzle, 1)
    if count_marks(unmeasured.marks, :undecided) <= 20 { continue }

    samples.measure(edit rng, edit puzzle, unmeasured.pattern, 6)
    for edit measured in puzzle.diagonal_counts {
      if rng.below(2) == 0 { measured.count = rng.below(9) }
    }

    outcome = solve(puzzle, 5, max_steps: 0)
    match model.first_miscount(puzzle) {
      some((position, known, room)) => {
        miscounts.push(Miscount { position, known, room })
        expect outcome == :miscounted(Miscount { position, known, room })
      }
      none => expect outcome is :too_hard
    }
  }

  expect miscounts.count(each => each.position > 0) >= 30 and miscounts.size <= 200
}

test "20 undecided cells are never too hard, and nor is a puzzle with no diagonal" {
  direction = each(model.directions)
  corner = [DiagonalCount { diagonal: Diagonal { slope: :leftward, top_column: 0 }, count: 1 }]
  twenty = samples.nine_rows_tall(Puzzle.with_nothing_known([2, 2, 2, 2], [2, 2, 2, 1, 1]))
  expect solve(Puzzle { ..twenty, diagonal_counts: corner }, 5, direction, max_steps: 0)
    is :solved(_)

  twenty_one = samples.nine_rows_tall(Puzzle.with_nothing_known([3, 2, 2], [1, 1, 1, 1, 1, 1, 1]))
  expect solve(Puzzle { ..twenty_one, diagonal_counts: corner }, 5, direction, max_steps: 0)
    is :too_hard
  expect solve(twenty_one, 5, direction, max_steps: 0) is :solved(_)
}

test "a grid of up to 8 by 8 is never too hard, however few steps are allowed" {
  var rng = random.new(8)
  direction = each(model.directions)
  for (height, width) in model.all_cells(8, 8) {
    var puzzle = samples.random_solvable(edit rng, height + 1, width + 1, 10)
    hidden = solution_of(puzzle, 1).pattern
    samples.measure(edit rng, edit puzzle, hidden, 6)
    puzzle.diagonal_counts[0].count += Int(rng.below(4) == 0)
    expect solve(puzzle, 1 + rng.below(30), direction, max_steps: 0) is :solved(_) | :blamed(_)
  }
}

// Without the checksum, the first of these is too hard, and the second nearly so.
test "late steps of lessons in one direction take few steps, whichever is asked for next" {
  down_right = """
    rows: 6 4 4 4 4 5 4 4
    columns: 5 4 5 4 4 3 5 5
    diagonal r1c1 to r8c8: 3
    diagonal r1c2 to r7c8: 3
    diagonal r2c1 to r8c7: 5
    diagonal r1c3 to r6c8: 4
    diagonal r3c1 to r8c6: 2
    diagonal r1c4 to r5c8: 3
    diagonal r4c1 to r8c5: 3
    diagonal r1c5 to r4c8: 2
    diagonal r5c1 to r8c4: 2
    """
  down_left = """
    rows: 5 4 5 4 5 4 6 4
    columns: 4 3 6 5 5 5 4 5
    diagonal r1c8 to r8c1: 5
    diagonal r1c7 to r7c1: 5
    diagonal r2c8 to r8c2: 4
    diagonal r1c6 to r6c1: 3
    diagonal r3c8 to r8c3: 3
    diagonal r1c5 to r5c1: 3
    diagonal r4c8 to r8c4: 2
    diagonal r1c4 to r4c1: 2
    diagonal r5c8 to r8c5: 3
    diagonal r1c3 to r3c1: 2
    diagonal r6c8 to r8c6: 2
    """
  puzzle = samples.nine_rows_tall(parse.read_puzzle(each(down_right, down_left)))
  expect solve(puzzle, 5, each(model.directions), default_max_steps / 100) is :solved(_)
}
