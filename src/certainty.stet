// Finds the cells that are the same in every matching pattern.
//
// An unknown cell can change only if it's on a cycle of the exchange graph, that is, if its row and
// column are in the same strongly connected component. The components' numbers rank the lines so
// that no edge leads upward. That's easy to check, and shows that the other cells are certain.
import ./exchanges
import ./pattern { Pattern, is_filled, matches_lines }
import ./puzzle { Mark, Puzzle }
import ./weights { Weights }

part proofs/certainty

// Returns the puzzle with every certain cell added to its known ones.
pub fn settle(puzzle: Puzzle, pattern: Pattern) -> Puzzle {
  proved require matches_lines(puzzle, pattern)
  claim result.row_counts == puzzle.row_counts and result.column_counts == puzzle.column_counts
  claim result.diagonal_counts == puzzle.diagonal_counts
  claim every other: Pattern { matches_lines(result, other) == matches_lines(puzzle, other) }

  components = exchanges.exchange_graph(puzzle, pattern).strongly_connected_components()
  labels = components.labels.map(label => Int(label))
  ranks = Ranks { rows: labels[..puzzle.height()], columns: labels[puzzle.height()..] }
  if not check_ranks(puzzle, pattern, ranks) { panic("an exchange leads to a higher component") }
  prove every other: Pattern {
    if matches_lines(puzzle, other) { only_differ_where_level(pattern, other, ranks) }
  } by {
    other_is_no_heavier(puzzle, pattern, other, ranks)
  }

  known = List.filled_by(puzzle.height(), row => List.filled_by(puzzle.width(), column => {
    if puzzle.known[row][column] is :undecided and ranks.rows[row] == ranks.columns[column] {
      Mark.undecided
    } else {
      Mark.of(pattern[row][column])
    }
  }))

  Puzzle {
    row_counts: puzzle.row_counts,
    column_counts: puzzle.column_counts,
    known,
    diagonal_counts: puzzle.diagonal_counts,
  }
}

data Ranks { rows: List<Int>, columns: List<Int> }

fn check_ranks(puzzle: Puzzle, pattern: Pattern, ranks: Ranks) -> Bool {
  claim if result { never_leads_upward(puzzle, pattern, ranks) }

  if ranks.rows.size != puzzle.height() or ranks.columns.size != puzzle.width() { return false }
  for row, row_rank in ranks.rows {
    for column, column_rank in ranks.columns {
      leads_upward = if pattern[row][column] {
        row_rank > column_rank
      } else {
        row_rank < column_rank
      }

      if leads_upward and puzzle.known[row][column] is :undecided { return false }
    }
  }

  true
}
