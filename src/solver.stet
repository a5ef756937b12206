// Works out all that the report says about a puzzle. The claims of `solve` are the user's rules.
import ./blame { Blame }
import ./budget { Budget }
import ./certainty
import ./conflict { Conflict }
import ./diagonal { Diagonal, Slope }
import ./entries
import ./exchanges
import ./findings
import ./flow
import ./freedom { can_differ }
import ./loops { Entry }
import ./miscount { Miscount }
import ./pattern { Pattern, matches, matches_lines }
import ./puzzle { Puzzle, undecided_cells }
import ./solution {
  Solution, agrees_where_certain, beats_every_other, can_all_exchange, is_right_solution,
  never_loses,
}
import ./suggestion

part proofs/solver

pub type Outcome =
  | solved(Solution)
  | impossible(Conflict)  // the rows, columns and known cells conflict by themselves
  | blamed(Blame)         // they don't, but no pattern has the measured diagonals' counts too
  | miscounted(Miscount)  // the search gave up, but one diagonal's count doesn't fit its cells
  | too_hard

// The command has to give up within about ten seconds, even if it takes this many steps to choose a
// diagonal and as many for the rest. README.md has the times that this gives.
const default_max_steps = 6_000_000_000

// With a `direction`, only a diagonal of that slope is suggested.
pub fn solve(
  puzzle: Puzzle,
  max_entries: Int,
  direction: Slope? = none,
  max_steps: Int = default_max_steps,
) -> Outcome uses nothing {
  claim if result is :solved(solution) { matches(puzzle, solution.pattern) }

  // There's a mark for each cell, and for nothing else.
  claim if result is :solved(solution) {
    solution.marks.size == puzzle.height()
      and every marks in solution.marks { marks.size == puzzle.width() }
  }

  // No matching pattern differs at a cell that's called certain.
  claim if result is :solved(solution) {
    every other: Pattern {
      if matches(puzzle, other) { agrees_where_certain(other, solution.marks) }
    }
  }

  // Some matching pattern does differ at each cell that's called undecided.
  claim if result is :solved(solution) {
    every row, marks in solution.marks {
      every column, mark in marks {
        if mark is :undecided { can_differ(puzzle, solution.pattern, row, column) }
      }
    }
  }

  // Each entry is made of loops that share no cell, and exchanging it gives another matching
  // pattern.
  claim if result is :solved(solution) {
    every entry in solution.entries {
      loops.is_entry(puzzle, solution.pattern, entry)
        and loops.can_exchange(puzzle, solution.pattern, entry)
    }
  }

  // The list of entries has no repeats, and stops only at its limit or when no cell is left out.
  claim if result is :solved(solution) {
    solution.entries.size <= max(max_entries, 0)
      and loops.has_no_repeats(solution.entries)
      and (solution.entries.size >= max_entries or loops.covers(solution.entries, solution.marks))
  }

  // The suggested diagonal runs the way that was asked, and tells two matching patterns apart.
  claim if result is :solved(solution) and solution.advice is :measure(suggested) {
    (direction is none or direction == suggested.diagonal.slope)
      and suggestion.tells_apart(puzzle, solution.pattern, suggested)
  }

  // It's said that no diagonal would help only if none would, whichever way it runs.
  claim if result is :solved(solution) and solution.advice is :none_at_all {
    every line: Diagonal { diagonal.is_fixed(puzzle, solution.pattern, line) }
  }

  // That's said of just one direction only if it was asked for, and only the other one would help.
  claim if result is :solved(solution) and solution.advice is :none_that_way(slope) {
    direction == slope
      and (every line: Diagonal {
        line.slope != slope or diagonal.is_fixed(puzzle, solution.pattern, line)
      })
      and any line: Diagonal { not diagonal.is_fixed(puzzle, solution.pattern, line) }
  }

  // Of the diagonals that run the way that was asked and whose count can vary, no other has more
  // undecided cells, or as many and wins the tie.
  claim if result is :solved(solution) and solution.advice is :measure(suggested) {
    undecided = undecided_cells(solution.marks)
    every line: Diagonal {
      line == suggested.diagonal
        or not line.runs(direction)
        or diagonal.is_fixed(puzzle, solution.pattern, line)
        or suggestion.is_preferred(undecided, suggested.diagonal, line)
    }
  }

  // A conflict's numbers are right, and a puzzle that has an answer is never called impossible.
  claim if result is :impossible(found) { conflict.is_real(puzzle, found) }
  claim if result is :impossible(_) {
    every other: Pattern { not matches_lines(puzzle, other) }
  }

  // The right diagonal is blamed, with just the counts that it could have, and no pattern matches.
  claim if result is :blamed(found) {
    blame.is_fair(puzzle, found) and every other: Pattern { not matches(puzzle, other) }
  }

  // A miscount is the first in the order given, its numbers are right, and no pattern matches.
  claim if result is :miscounted(found) {
    miscount.is_real(puzzle, found) and every other: Pattern { not matches(puzzle, other) }
  }

  // With measured diagonals, the pattern that's shown beats every other.
  claim if result is :solved(solution) and not puzzle.diagonal_counts.is_empty() {
    every other: Pattern {
      if matches(puzzle, other) { never_loses(puzzle, solution.pattern, other) }
    }
  }

  // It never gives up on a grid of up to 8 by 8, whatever its diagonals and the options.
  claim if puzzle.height() <= 8 and puzzle.width() <= 8 { result is not :too_hard | :miscounted(_) }

  // Nor is a puzzle too hard if some diagonal's count doesn't fit its own cells.
  claim if result is :too_hard {
    every measured in puzzle.diagonal_counts { miscount.has_room(puzzle, measured) }
  }

  // With no measured diagonal, it never gives up, and each entry is one loop.
  claim if puzzle.diagonal_counts.is_empty() {
    result is :impossible(_)
      or (result is :solved(solution) and every entry in solution.entries { entry.size == 1 })
  }

  pattern = match take flow.reconstruct(puzzle) {
    :found(found) => found
    :impossible(found) => {
      proof conflict.rules_out_every_pattern(puzzle, found)
      return :impossible(found)
    }
  }

  settled = certainty.settle(puzzle, pattern)
  spec before = settled
  outcome: Outcome = if puzzle.diagonal_counts.is_empty() {
    :solved(solve_unmeasured(settled, pattern, max_entries, direction))
  } else {
    solve_measured(settled, pattern, max_entries, direction, max_steps) catch _ {
      return :miscounted(miscount.find_miscount(puzzle) else return :too_hard)
    }
  }

  prove if outcome is :solved(solution) {
    can_all_exchange(puzzle, solution.pattern, solution.entries)
  } by {
    if outcome is :solved(found) {
      entries_carry_over(puzzle, before, found.pattern, found.entries)
    }
  }

  outcome
}

// With no measured diagonal, the exchange graph tells all, and nothing needs a search. `settled`
// comes from `certainty.settle`.
fn solve_unmeasured(
  take settled: Puzzle,
  take pattern: Pattern,
  max_entries: Int,
  direction: Slope?,
) -> Solution {
  proved require matches_lines(settled, pattern), settled.diagonal_counts.is_empty()
  claim is_right_solution(old settled, max_entries, direction, result)
  claim every entry in result.entries { entry.size == 1 }

  paths = exchanges.exchange_graph(settled, pattern)
  if not freedom.check_undecided_cells(settled, pattern, paths) {
    panic("an undecided cell is on no cycle")
  }

  listed = entries.find_entries(settled, pattern, paths, max_entries)
  prove every entry in listed {
    loops.is_entry(settled, pattern, entry) and loops.can_exchange(settled, pattern, entry)
  } by {
    loops.one_loop_is_enough(settled, pattern, entry)
  }

  advice = suggestion.suggest(settled, pattern, paths, direction)
  Solution { pattern, marks: take settled.known, entries: listed, advice }
}

// `settled` comes from `certainty.settle`, and `start` matches all of it but its diagonals.
fn solve_measured(
  take settled: Puzzle,
  start: Pattern,
  max_entries: Int,
  direction: Slope?,
  max_steps: Int,
) -> Outcome {
  proved require matches_lines(settled, start)
  claim if succeeds {
    match result {
      :solved(solution) => is_right_solution(old settled, max_entries, direction, solution)
        and beats_every_other(old settled, solution.pattern)
      :blamed(found) => blame.is_fair(old settled, found)
        and every other: Pattern { not matches(old settled, other) }
      :impossible(_) | :miscounted(_) | :too_hard => false
    }
  }

  claim if (old settled).height() <= 8 and (old settled).width() <= 8 { succeeds }
  claim if (old settled).known.sum(marks => marks.count(mark => mark == :undecided)) <= 20 {
    succeeds
  }

  // Only the advice depends on the direction. It has a budget of its own, so that the direction
  // costs a report only if choosing the diagonal is itself too hard.
  var budget = Budget.for_puzzle(settled, max_steps), advice_budget = copy budget
  found = match take findings.investigate(settled, start, edit budget) {
    :found(all_found) => all_found
    :blamed(culprit) => return :blamed(culprit)
  }

  listed = found.list_entries(max_entries, edit budget)
  advice = found.advise(direction, edit advice_budget)
  :solved(found.into_solution(listed, advice))
}
