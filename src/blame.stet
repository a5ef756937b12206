// Explains a conflict that only the measured diagonals cause.
import ./budget { Budget }
import ./numbering { Numbering, add_rule }
import ./pattern { Pattern }
import ./puzzle { Mark }
import ./rules { Rule }
import ./search

// The puzzle's diagonal at this position can't be met along with those before it. `allowed` has
// every count that it could have, in ascending order.
pub data Blame { position: Int, allowed: List<Int> }

// `pattern` has to match the rows, columns and known cells, and no pattern may match the diagonals
// too.
pub fn find_blame(numbering: Numbering, pattern: Pattern, edit budget: Budget) -> Blame {
  marks = List.filled(numbering.cells.size, Mark.undecided)
  var rules = numbering.line_rules(), answer = numbering.answer_of(pattern)
  for position, measured in numbering.puzzle.diagonal_counts {
    rule = numbering.diagonal_rule(measured.diagonal, measured.count)
    if not rule.is_met_by(answer) {
      answer = search.find_with_count(rules, marks, rule.cells, rule.count, edit budget) else {
        known = measured.count - rule.count
        allowed = possible_counts(rules, marks, rule.cells, edit budget)
        return Blame { position, allowed: allowed.map(count => known + count) }
      }
    }

    add_rule(edit rules, rule)
  }

  panic("the diagonals conflict, but each can be met along with those before it")
}

fn possible_counts(rules: [Rule], marks: [Mark], cells: [Int], edit budget: Budget) -> List<Int> {
  var counts = List<Int>()
  for count in 0..cells.size + 1 {
    if search.find_with_count(rules, marks, cells, count, edit budget) is not none {
      counts.push(count)
    }
  }

  counts
}
