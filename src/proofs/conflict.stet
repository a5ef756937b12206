part of conflict

spec fn sign_of(side: Side) -> Int {
  if side is :rows { 1 } else { -1 }
}

spec fn weights_for(lines: Lines, side: Side) -> Weights {
  Weights {
    rows: lines.rows.map(flag => if flag { sign_of(side) } else { 0 }),
    columns: lines.columns.map(flag => if flag { sign_of(side) } else { 0 }),
  }
}

// With these weights, a pattern weighs this side's filled cells outside the crossing, minus the
// other side's.
proof fn crossing_is_bounded(puzzle: Puzzle, pattern: Pattern, lines: Lines, side: Side) {
  require matches_lines(puzzle, pattern)
  require lines.rows.size == puzzle.height(), lines.columns.size == puzzle.width()
  claim sign_of(side) * (
    chosen_total(puzzle.row_counts, lines.rows) - chosen_total(puzzle.column_counts, lines.columns)
  )
    <= marked_elsewhere(puzzle, lines, side, :filled)
      + marked_elsewhere(puzzle, lines, side, :undecided)
      - marked_elsewhere(puzzle, lines, side.other(), :filled)

  chosen = weights_for(lines, side)
  width = puzzle.width()
  weights.counts_fix_the_weight(puzzle, pattern, chosen)
  prove weights.weighted_sum(puzzle.row_counts, chosen.rows)
    == sign_of(side) * chosen_total(puzzle.row_counts, lines.rows)

  prove weights.weighted_sum(puzzle.column_counts, chosen.columns)
    == sign_of(side) * chosen_total(puzzle.column_counts, lines.columns)

  prove every row in 0..puzzle.height() {
    weights.weight_in_row(pattern, chosen, row)
      <= marked_in_row(puzzle, lines, side, :filled, row, width)
        + marked_in_row(puzzle, lines, side, :undecided, row, width)
        - marked_in_row(puzzle, lines, side.other(), :filled, row, width)
  }
}
