part of blame

spec fn can_fill(rules: [Rule], marks: [Mark], cells: [Int], count: Int) -> Bool {
  any answer: Answer {
    obeys(answer, rules) and agrees(answer, marks) and filled_among(answer, cells) == count
  }
}

proof fn answers_have_the_same_counts(
  numbering: Numbering,
  rules: [Rule],
  marks: [Mark],
  position: Int,
  rule: Rule,
  count: Int,
) {
  require 0 <= position < numbering.puzzle.diagonal_counts.size

  spec measured = numbering.puzzle.diagonal_counts[position]
  spec earlier = numbering.puzzle.diagonal_counts[..position]

  require numbering.expresses(rules, earlier)
  require numbering.measures(rule, measured.count, pattern => filled_on(pattern, measured.diagonal))
  require marks.size == numbering.cells.size, every mark in marks { mark is :undecided }

  claim can_fill(rules, marks, rule.cells, count - (measured.count - rule.count))
    == could_have(numbering.puzzle, position, count)

  prove every answer: Answer {
    if obeys(answer, rules)
        and agrees(answer, marks)
        and filled_among(answer, rule.cells) == count - (measured.count - rule.count) {
      could_have(numbering.puzzle, position, count)
    }
  } by {
    prove numbering.stands_for(answer, numbering.pattern_for(answer))
  }

  prove every pattern: Pattern {
    if matches_lines(numbering.puzzle, pattern)
        and meets(pattern, earlier)
        and filled_on(pattern, measured.diagonal) == count {
      can_fill(rules, marks, rule.cells, count - (measured.count - rule.count))
    }
  } by {
    prove numbering.stands_for(numbering.answer_for(pattern), pattern)
  }
}
