part of diagonal

// With the levels as weights, only the diagonal's unknown cells can change a pattern's weight.
proof fn counts_agree(
  puzzle: Puzzle,
  pattern: Pattern,
  other: Pattern,
  diagonal: Diagonal,
  levels: [Int],
) {
  require matches_lines(puzzle, pattern),
    matches_lines(puzzle, other),
    is_leveled(puzzle, diagonal, levels)
  claim filled_on(other, diagonal) == filled_on(pattern, diagonal)

  leveled = Weights { rows: levels[..puzzle.height()], columns: levels[puzzle.height()..] }
  weights.counts_fix_the_weight(puzzle, pattern, leveled)
  weights.counts_fix_the_weight(puzzle, other, leveled)
  prove every row in 0..puzzle.height() {
    weights.weight_in_row(other, leveled, row) - weights.weight_in_row(pattern, leveled, row)
      == Int(is_filled(other, row, diagonal.column_in(row)))
        - Int(is_filled(pattern, row, diagonal.column_in(row)))
  } by {
    if 0 <= diagonal.column_in(row) < puzzle.width() {
      sum_differs_at(
        range_list(0, puzzle.width()),
        diagonal.column_in(row),
        at => weights.cell_weight(other, leveled, row, at),
        at => weights.cell_weight(pattern, leveled, row, at),
      )
    } else {
      sum_same(
        range_list(0, puzzle.width()),
        at => weights.cell_weight(other, leveled, row, at),
        at => weights.cell_weight(pattern, leveled, row, at),
      )
    }
  }

  sums_differ_alike(
    puzzle.height(),
    row => weights.weight_in_row(other, leveled, row),
    row => weights.weight_in_row(pattern, leveled, row),
    row => Int(is_filled(other, row, diagonal.column_in(row))),
    row => Int(is_filled(pattern, row, diagonal.column_in(row))),
  )
}

proof fn sums_differ_alike(
  size: Int,
  a: fn(Int) -> Int,
  b: fn(Int) -> Int,
  c: fn(Int) -> Int,
  d: fn(Int) -> Int,
) {
  require every at in 0..size { a(at) - b(at) == c(at) - d(at) }
  claim range_list(0, size).sum(a) - range_list(0, size).sum(b)
    == range_list(0, size).sum(c) - range_list(0, size).sum(d)
  decreases size

  if size > 0 { sums_differ_alike(size - 1, a, b, c, d) }
}

// A sum over positions is a count over a list of cells, if the cells are those from `first` on and
// every other position adds nothing.
proof fn counts_along(pattern: Pattern, cells: [Cell], first: Int, end: Int, term: fn(Int) -> Int) {
  require first >= 0
  require every at in 0..end {
    term(at) == Int(
      first <= at < first + cells.size
        and is_filled(pattern, cells[at - first].row, cells[at - first].column)
    )
  }

  claim range_list(0, end).sum(term)
    == filled_in(pattern, cells[..min(max(end - first, 0), cells.size)])
  decreases end

  if end > 0 { counts_along(pattern, cells, first, end - 1, term) }
}
