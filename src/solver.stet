// Works out all that the report says about a puzzle. The claims of `solve` are the user's rules.
import ./blame { Blame }
import ./budget { Budget }
import ./certainty
import ./conflict { Conflict }
import ./diagonal { Diagonal }
import ./entries
import ./exchanges
import ./flow
import ./freedom { can_differ }
import ./loops { Entry }
import ./measurement { Measurement }
import ./numbering { Numbering }
import ./pattern { Pattern, is_filled, matches_lines }
import ./puzzle { Mark, Puzzle }
import ./search
import ./survey { Survey }

pub data Solution {
  pattern: Pattern,
  marks: List<List<Mark>>,    // whether each cell is certainly filled, certainly empty or undecided
  entries: List<Entry>,       // each applies to `pattern` by itself
  measurement: Measurement?,  // none if no diagonal would help
}

pub type Outcome =
  | solved(Solution)
  | impossible(Conflict)  // the rows, columns and known cells conflict by themselves
  | blamed(Blame)         // they don't, but no pattern has the measured diagonals' counts too
  | too_hard

// The ticket allows about ten seconds. README.md has the times that this gives.
const default_max_steps = 6_000_000_000

// A puzzle is never too hard if its rows, columns and known cells leave this few cells undecided.
const always_answered = 20

// What it costs to number one undecided cell. It's set high to limit the memory that they take.
const steps_per_cell = 1000

pub fn solve(puzzle: Puzzle, max_loops: Int, max_steps: Int = default_max_steps) -> Outcome
    uses nothing {
  claim if result is :solved(solution) { matches_lines(puzzle, solution.pattern) }

  // There's a mark for each cell, and for nothing else.
  claim if result is :solved(solution) {
    solution.marks.size == puzzle.height()
      and every marks in solution.marks { marks.size == puzzle.width() }
  }

  // No matching pattern differs at a cell that's called certain.
  claim if result is :solved(solution) {
    every other: Pattern {
      if matches_lines(puzzle, other) { agrees_where_certain(other, solution.marks) }
    }
  }

  // Some matching pattern does differ at each cell that's called undecided.
  claim if result is :solved(solution) {
    every row, marks in solution.marks {
      every column, mark in marks {
        if mark is :undecided { can_differ(puzzle, solution.pattern, row, column) }
      }
    }
  }

  // Exchanging any one loop gives another matching pattern.
  claim if result is :solved(solution) {
    every entry in solution.entries {
      entry.size == 1
        and loops.is_loop(puzzle, solution.pattern, entry[0])
        and matches_lines(puzzle, loops.exchange(puzzle, solution.pattern, entry[0]))
    }
  }

  // The list of loops has no repeats, and stops only at its limit or when no cell is left out.
  claim if result is :solved(solution) {
    solution.entries.size <= max(max_loops, 0)
      and loops.has_no_repeats(solution.entries)
      and (solution.entries.size >= max_loops or loops.covers(solution.entries, solution.marks))
  }

  // The suggested diagonal tells two matching patterns apart, and there's one whenever any would.
  claim if result is :solved(solution) {
    match solution.measurement {
      some(suggested) => measurement.tells_apart(puzzle, solution.pattern, suggested)
      none => every line: Diagonal { diagonal.is_fixed(puzzle, solution.pattern, line) }
    }
  }

  // No other diagonal whose count can vary has more undecided cells, or as many and wins the tie.
  claim if result is :solved(solution) and solution.measurement is some(suggested) {
    undecided = Puzzle { ..puzzle, known: solution.marks }.undecided_cells()
    every line: Diagonal {
      line == suggested.diagonal
        or diagonal.is_fixed(puzzle, solution.pattern, line)
        or measurement.is_preferred(undecided, suggested.diagonal, line)
    }
  }

  // A conflict's numbers are right, and a puzzle that has an answer is never called impossible.
  claim if result is :impossible(found) { conflict.is_real(puzzle, found) }
  claim if result is :impossible(_) {
    every other: Pattern { not matches_lines(puzzle, other) }
  }

  pattern = match take flow.reconstruct(puzzle) {
    :found(found) => found
    :impossible(found) => {
      proof conflict.rules_out_every_pattern(puzzle, found)
      return :impossible(found)
    }
  }

  settled = certainty.settle(puzzle, pattern)
  if not puzzle.diagonal_counts.is_empty() {
    return solve_measured(settled, pattern, max_loops, max_steps) catch _ { :too_hard }
  }

  paths = exchanges.exchange_graph(settled, pattern)
  if not freedom.check_unknown_cells(settled, pattern, paths) {
    panic("an undecided cell is on no cycle")
  }

  :solved(Solution {
    pattern,
    marks: settled.known,
    entries: loops.find_loops(settled, pattern, paths, max_loops),
    measurement: measurement.suggest(settled, pattern, paths),
  })
}

// `settled` comes from `certainty.settle`, and `start` matches all of it but its diagonals.
fn solve_measured(take settled: Puzzle, start: Pattern, max_loops: Int, max_steps: Int) -> Outcome {
  size = settled.known.sum(marks => marks.count(mark => mark == :undecided))
  var budget = if size <= always_answered { Budget.unlimited() } else { Budget.of(max_steps) }
  budget.spend(steps_per_cell * size)

  numbering = Numbering(settled)
  rules = numbering.all_rules()
  answer = search.find(rules, List.filled(numbering.cells.size, Mark.undecided), edit budget)
    else return :blamed(blame.find_blame(numbering, start, edit budget))

  survey = Survey(rules, answer, edit budget)
  pattern = numbering.pattern_of(survey.winner)
  marks = numbering.grid_of(survey.marks)
  undecided = Puzzle { ..numbering.puzzle, known: marks }.unknown_cells()
  :solved(Solution {
    entries: entries.find_entries(numbering, survey, pattern, max_loops, edit budget),
    measurement: measurement.suggest_by_search(numbering, survey, pattern, undecided, edit budget),
    pattern,
    marks,
  })
}

pub spec fn agrees_where_certain(pattern: Pattern, marks: [List<Mark>]) -> Bool {
  every row, row_marks in marks {
    every column, mark in row_marks {
      match mark {
        :filled => is_filled(pattern, row, column)
        :empty => not is_filled(pattern, row, column)
        :undecided => true
      }
    }
  }
}
