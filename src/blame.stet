// Explains a conflict that only the measured diagonals cause.
import ./budget { Budget }
import ./diagonal { filled_on }
import ./numbering { Numbering, add_rule }
import ./pattern { Pattern, matches_lines, meets }
import ./puzzle { DiagonalCount, Mark, Puzzle }
import ./rules { Answer, Rule, agrees, filled_among, obeys }
import ./search

part proofs/blame

// The puzzle's diagonal at this position can't be met along with those before it. `allowed` has
// every count that it could have, in ascending order.
pub data Blame { position: Int, allowed: List<Int> }

// The diagonal could have just the allowed counts. There's at least one, so the diagonals before it
// can be met, and its own count isn't among them.
pub spec fn is_fair(puzzle: Puzzle, blame: Blame) -> Bool {
  Blame { position, allowed } = blame
  0 <= position < puzzle.diagonal_counts.size
    and allowed.size > 0
    and is_ascending(allowed)
    and not allowed.has(puzzle.diagonal_counts[position].count)
    and every count: Int { allowed.has(count) == could_have(puzzle, position, count) }
}

pub spec fn is_ascending(counts: [Int]) -> Bool {
  every at in 1..counts.size { counts[at - 1] < counts[at] }
}

// Some pattern has this count on the diagonal, and matches all that comes before it.
pub spec fn could_have(puzzle: Puzzle, position: Int, count: Int) -> Bool {
  require 0 <= position < puzzle.diagonal_counts.size

  any pattern: Pattern {
    matches_lines(puzzle, pattern)
      and meets(pattern, puzzle.diagonal_counts[..position])
      and filled_on(pattern, puzzle.diagonal_counts[position].diagonal) == count
  }
}

// Some diagonal has to be to blame.
pub fn find_blame(numbering: Numbering, pattern: Pattern, edit budget: Budget) -> Blame {
  proved require matches_lines(numbering.puzzle, pattern)
  claim if (old budget).is_unlimited() { succeeds and budget.is_unlimited() }
  claim if succeeds { is_fair(numbering.puzzle, result) }

  marks = List.filled(numbering.cells.size, Mark.undecided)
  var rules = numbering.line_rules(), answer = numbering.answer_of(pattern)
  for position, measured in numbering.puzzle.diagonal_counts {
    invariant answer.size == marks.size and obeys(answer, rules)

    rule = numbering.diagonal_rule(measured.diagonal, measured.count)
    if not rule.is_met_by(answer) {
      answer = search.find_with_count(rules, marks, rule.cells, rule.count, edit budget) else {
        known = measured.count - rule.count
        allowed = possible_counts(rules, marks, rule.cells, known, edit budget)
        prove allowed.has(known + filled_among(answer, rule.cells))
        prove every count: Int {
          can_fill(rules, marks, rule.cells, count - known)
            == could_have(numbering.puzzle, position, count)
        } by {
          answers_have_the_same_counts(numbering, rules, marks, position, rule, count)
        }

        return Blame { position, allowed }
      }
    }

    add_rule(edit rules, rule)
  }

  panic("the diagonals conflict, but each can be met along with those before it")
}

// Returns each number of these cells that an answer fills, plus `known`.
fn possible_counts(
  rules: [Rule],
  marks: [Mark],
  cells: [Int],
  known: Int,
  edit budget: Budget,
) -> List<Int> {
  claim if succeeds { is_ascending(result) }
  claim if succeeds {
    every total: Int {
      result.has(total) == can_fill(rules, marks, cells, total - known)
    }
  }

  var counts = List<Int>()
  for count in 0..cells.size + 1 {
    invariant every total: Int {
      counts.has(total) == (total < known + count and can_fill(rules, marks, cells, total - known))
    }

    if search.find_with_count(rules, marks, cells, count, edit budget) is not none {
      counts.push(known + count)
    }
  }

  counts
}
