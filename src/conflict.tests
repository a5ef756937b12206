const gapped = Puzzle.with_nothing_known([3, 3, 0], [3, 2, 1])

test "two full rows need more of a column than it has" {
  lines = Lines { rows: [true, true, false], columns: [false, false, true] }
  expect conflict_among(gapped, lines) == Conflict {
    lines,
    wanting: :rows,
    need: Tally { total: 6, known_elsewhere: 0, room_elsewhere: 4 },
    limit: Tally { total: 1, known_elsewhere: 0, room_elsewhere: 1 },
  }
}

test "lines that can agree, and no lines at all, aren't a conflict" {
  expect conflict_among(gapped, Lines { rows: [true, false, false], columns: [false, false, true] })
    is none
  expect conflict_among(gapped, Lines {
    rows: [false, false, false],
    columns: [false, false, false],
  }) is none
}

test "known cells outside the crossing are tallied" {
  puzzle = Puzzle {
    row_counts: [1, 1],
    column_counts: [1, 1],
    known: [[:undecided, :empty], [:filled, :undecided]],
  }

  some(conflict) = conflict_among(puzzle, Lines { rows: [true, false], columns: [true, false] })
    else panic("no conflict")
  expect conflict.need == Tally { total: 1, known_elsewhere: 0, room_elsewhere: 0 }
  expect conflict.limit == Tally { total: 1, known_elsewhere: 1, room_elsewhere: 1 }
}
