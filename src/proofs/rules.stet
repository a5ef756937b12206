part of rules

spec fn is_marked(marks: [Mark], cell: Int, mark: Mark) -> Bool {
  0 <= cell < marks.size and marks[cell] == mark
}

pub spec fn marked_among(marks: [Mark], cells: [Int], mark: Mark) -> Int {
  cells.count(cell => is_marked(marks, cell, mark))
}

pub spec fn has_room(marks: [Mark], rule: Rule) -> Bool {
  filled = marked_among(marks, rule.cells, :filled)
  filled <= rule.count <= filled + marked_among(marks, rule.cells, :undecided)
}

pub spec fn only_adds(marks: [Mark], before: [Mark]) -> Bool {
  marks.size == before.size
    and every cell, mark in before { mark is :undecided or marks[cell] == mark }
}

spec fn loses_no_answer(rules: [Rule], marks: [Mark], before: [Mark]) -> Bool {
  every answer: Answer {
    if obeys(answer, rules) and agrees(answer, before) { agrees(answer, marks) }
  }
}

// The count is at the low end only if every undecided cell is empty, and at the high end only if
// every one is filled.
spec fn is_within_tally(answer: [Bool], marks: [Mark], cells: [Int]) -> Bool {
  count = filled_among(answer, cells)
  low = marked_among(marks, cells, :filled)
  high = low + marked_among(marks, cells, :undecided)
  low <= count <= high and every cell in cells {
    if is_marked(marks, cell, :undecided) {
      if is_set(answer, cell) { low < count } else { count < high }
    }
  }
}

proof fn tally_bounds_the_count(answer: [Bool], marks: [Mark], cells: [Int]) {
  require agrees(answer, marks)
  claim is_within_tally(answer, marks, cells)
  decreases cells.size

  if cells.size > 0 {
    tally_bounds_the_count(answer, marks, cells[..cells.size - 1])
  }
}
