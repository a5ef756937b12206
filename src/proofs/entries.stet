part of entries

pub spec fn is_listed(entries: [Entry], cell: Cell) -> Bool {
  any entry in entries { includes(entry, cell.row, cell.column) }
}

proof fn the_change_is_an_exchange(
  numbering: Numbering,
  survey: Survey,
  pattern: Pattern,
  other: Answer,
  changed: [Cell],
  entry: Entry,
) {
  spec puzzle = numbering.puzzle

  require numbering.expresses(survey.rules, puzzle.diagonal_counts)
  require numbering.stands_for(survey.winner, pattern)
  require other.size == numbering.cells.size, obeys(other, survey.rules)
  require every cell in changed { numbering.cells.has(cell) }
  require every number, cell in numbering.cells {
    changed.has(cell) == (survey.winner[number] != other[number])
  }

  require every cell: Cell { includes(entry, cell.row, cell.column) == changed.has(cell) }

  claim can_exchange(puzzle, pattern, entry)

  exchanged = numbering.pattern_for(other)

  prove loops.differ_just_in(puzzle, pattern, exchanged, entry)
}
