part of freedom

// An edge of the exchange graph.
spec fn is_edge(puzzle: Puzzle, pattern: Pattern, from: Int, to: Int) -> Bool {
  if from < puzzle.height() {
    puzzle.has_mark(from, to - puzzle.height(), :undecided)
      and not is_filled(pattern, from, to - puzzle.height())
  } else {
    puzzle.has_mark(to, from - puzzle.height(), :undecided)
      and is_filled(pattern, to, from - puzzle.height())
  }
}

// There's a path of at most `steps` edges.
spec fn leads_to(puzzle: Puzzle, pattern: Pattern, from: Int, to: Int, steps: Int) -> Bool {
  claim if from == to { result }
  decreases steps

  if steps <= 0 { return from == to }
  leads_to(puzzle, pattern, from, to, steps - 1)
    or any next in 0..puzzle.height() + puzzle.width() {
      is_edge(puzzle, pattern, from, next) and leads_to(puzzle, pattern, next, to, steps - 1)
    }
}

spec fn are_linked(
  puzzle: Puzzle,
  pattern: Pattern,
  roots: [Int],
  orientation: Orientation,
  steps: Int,
) -> Bool {
  roots.size == puzzle.height() + puzzle.width() and every node, root in roots {
    match orientation {
      :from_root => leads_to(puzzle, pattern, root, node, steps)
      :to_root => leads_to(puzzle, pattern, node, root, steps)
    }
  }
}

proof fn paths_join(
  puzzle: Puzzle,
  pattern: Pattern,
  from: Int,
  via: Int,
  to: Int,
  first: Int,
  second: Int,
) {
  require first >= 0, second >= 0
  require leads_to(puzzle, pattern, from, via, first), leads_to(puzzle, pattern, via, to, second)
  claim leads_to(puzzle, pattern, from, to, first + second)
  decreases first

  if first == 0 { return }
  if leads_to(puzzle, pattern, from, via, first - 1) {
    paths_join(puzzle, pattern, from, via, to, first - 1, second)
  } else {
    paths_join(
      puzzle,
      pattern,
      next_node(puzzle, pattern, from, via, first),
      via,
      to,
      first - 1,
      second,
    )
  }
}

// The second node of a path that needs all of its steps.
spec fn next_node(puzzle: Puzzle, pattern: Pattern, from: Int, to: Int, steps: Int) -> Int {
  claim if steps > 0
      and leads_to(puzzle, pattern, from, to, steps)
      and not leads_to(puzzle, pattern, from, to, steps - 1) {
    is_edge(puzzle, pattern, from, result) and leads_to(puzzle, pattern, result, to, steps - 1)
  }

  range_list(0, puzzle.height() + puzzle.width()).find_where(
    next => is_edge(puzzle, pattern, from, next) and leads_to(puzzle, pattern, next, to, steps - 1)
  ) else 0
}

// The node that a cell's edge leaves.
spec fn start_of(puzzle: Puzzle, pattern: Pattern, row: Int, column: Int) -> Int {
  if is_filled(pattern, row, column) { puzzle.height() + column } else { row }
}

spec fn end_of(puzzle: Puzzle, pattern: Pattern, row: Int, column: Int) -> Int {
  if is_filled(pattern, row, column) { row } else { puzzle.height() + column }
}

// Once the cells along a path are flipped, a pattern matches except in the lines at its two ends.
spec fn is_midway(puzzle: Puzzle, pattern: Pattern, start: Int, end: Int) -> Bool {
  fits(puzzle, pattern)
    and every row, count in puzzle.row_counts {
      count + Int(row == start) - Int(row == end)
        == range_list(0, puzzle.width()).sum(column => Int(is_filled(pattern, row, column)))
    }
    and every column, count in puzzle.column_counts {
      count - Int(puzzle.height() + column == start) + Int(puzzle.height() + column == end)
        == range_list(0, puzzle.height()).sum(row => Int(is_filled(pattern, row, column)))
    }
    and every row in 0..puzzle.height() {
      every column in 0..puzzle.width() {
        puzzle.known[row][column] != if is_filled(pattern, row, column) { :empty } else { :filled }
      }
    }
}

spec fn flipped(pattern: Pattern, row: Int, column: Int) -> Pattern {
  require 0 <= row < pattern.size, 0 <= column < pattern[row].size
  claim every r: Int {
    every c: Int {
      is_filled(result, r, c) == (is_filled(pattern, r, c) != (r == row and c == column))
    }
  }

  pattern.with_item_at(row, pattern[row].with_item_at(column, not pattern[row][column]))
}

proof fn flip_extends_the_path(puzzle: Puzzle, before: Pattern, start: Int, row: Int, column: Int) {
  require puzzle.has_mark(row, column, :undecided)
  require is_midway(puzzle, before, start, start_of(puzzle, before, row, column))
  claim is_midway(puzzle, flipped(before, row, column), start, end_of(puzzle, before, row, column))

  after = flipped(before, row, column)
  rows = range_list(0, puzzle.height())
  columns = range_list(0, puzzle.width())
  sum_differs_at(
    columns,
    column,
    at => Int(is_filled(before, row, at)),
    at => Int(is_filled(after, row, at)),
  )
  sum_differs_at(
    rows,
    row,
    at => Int(is_filled(before, at, column)),
    at => Int(is_filled(after, at, column)),
  )
}

// Flip the cell, and then the cells on a shortest path back to where its edge starts.
proof fn cycle_frees_the_cell(puzzle: Puzzle, pattern: Pattern, row: Int, column: Int, steps: Int) {
  require puzzle.diagonal_counts.is_empty()
  require matches_lines(puzzle, pattern), puzzle.has_mark(row, column, :undecided)
  require leads_to(
    puzzle,
    pattern,
    end_of(puzzle, pattern, row, column),
    start_of(puzzle, pattern, row, column),
    steps,
  )
  claim can_differ(puzzle, pattern, row, column)

  flip_extends_the_path(puzzle, pattern, start_of(puzzle, pattern, row, column), row, column)
  walk_back(
    puzzle,
    pattern,
    row,
    column,
    flipped(pattern, row, column),
    end_of(puzzle, pattern, row, column),
    steps,
  )
}

// Each step goes nearer to the start than any before it, so no cell is flipped twice.
proof fn walk_back(
  puzzle: Puzzle,
  pattern: Pattern,
  row: Int,
  column: Int,
  changed: Pattern,
  node: Int,
  steps: Int,
) {
  spec start = start_of(puzzle, pattern, row, column)

  require puzzle.diagonal_counts.is_empty()
  require is_filled(changed, row, column) != is_filled(pattern, row, column)
  require is_midway(puzzle, changed, start, node), leads_to(puzzle, pattern, node, start, steps)
  require every r in 0..puzzle.height() {
    every c in 0..puzzle.width() {
      is_filled(changed, r, c) == is_filled(pattern, r, c)
        or start_of(puzzle, pattern, r, c) == start
        or not leads_to(puzzle, pattern, start_of(puzzle, pattern, r, c), start, steps)
    }
  }

  claim can_differ(puzzle, pattern, row, column)

  decreases steps

  if node == start {
    prove matches(puzzle, changed)
  } else if leads_to(puzzle, pattern, node, start, steps - 1) {
    walk_back(puzzle, pattern, row, column, changed, node, steps - 1)
  } else {
    next = next_node(puzzle, pattern, node, start, steps)
    (r, c) = (min(node, next), max(node, next) - puzzle.height())
    flip_extends_the_path(puzzle, changed, start, r, c)
    walk_back(puzzle, pattern, row, column, flipped(changed, r, c), next, steps - 1)
  }
}
