// What all the answers to a list of rules have in common, and how they can differ. Each fact comes
// from a search that either finds an answer or rules one out.
import ./budget { Budget }
import ./puzzle { Mark }
import ./rules { Answer, Rule, agrees, count_filled, filled_among, obeys }
import ./search

pub type Survey {
  pub readonly rules: List<Rule>,
  pub readonly marks: List<Mark>,  // undecided just where two answers differ
  pub readonly winner: Answer,     // the answer that beats all the others
}
  claim @winner.size == @marks.size and obeys(@winner, @rules)
  claim are_exact(@marks, @rules)
  claim every other: Answer {
    if other.size == @marks.size and obeys(other, @rules) { never_loses(@winner, other) }
  }

// Every answer agrees with the marks, and each undecided cell can be filled and can be empty.
pub spec fn are_exact(marks: [Mark], rules: [Rule]) -> Bool {
  are_safe(marks, rules) and every cell, mark in marks {
    if mark is :undecided {
      can_be(rules, marks.size, cell, true) and can_be(rules, marks.size, cell, false)
    }
  }
}

pub spec fn are_safe(marks: [Mark], rules: [Rule]) -> Bool {
  every other: Answer {
    if other.size == marks.size and obeys(other, rules) { agrees(other, marks) }
  }
}

pub spec fn can_be(rules: [Rule], size: Int, cell: Int, is_filled: Bool) -> Bool {
  any other: Answer {
    other.size == size and obeys(other, rules) and other.get(cell) == is_filled
  }
}

// The first answer fills the first cell at which the two differ, if there is one.
pub spec fn never_loses(one: [Bool], other: [Bool]) -> Bool {
  one.size == other.size and every cell in 0..one.size { holds_at(one, other, cell) }
}

pub spec fn holds_at(one: [Bool], other: [Bool], cell: Int) -> Bool {
  require 0 <= cell < one.size, one.size == other.size

  one[cell] or not other[cell] or any earlier in 0..cell { one[earlier] != other[earlier] }
}

pub fn Survey.new(take rules: List<Rule>, answer: Answer, edit budget: Budget) -> Survey {
  proved require obeys(answer, rules)
  claim if (old budget).is_unlimited() { succeeds and budget.is_unlimited() }
  claim if succeeds {
    result.rules == old rules and result.marks.size == answer.size
  }

  marks = find_certain(rules, answer, edit budget)
  winner = find_winner(rules, marks, answer, edit budget)
  Survey { rules, marks, winner }
}

fn find_certain(rules: [Rule], answer: Answer, edit budget: Budget) -> List<Mark> {
  proved require obeys(answer, rules)
  claim if succeeds { result.size == answer.size and are_exact(result, rules) }

  var marks = List.filled(answer.size, Mark.undecided)
  var has_differed = List.filled(answer.size, false)
  for cell, is_filled in answer {
    // Each search may assume the cells that are already certain, since no answer differs there.
    invariant are_safe(marks, rules)
    invariant every at in 0..answer.size {
      if has_differed[at] { can_be(rules, answer.size, at, not answer[at]) }
    }

    invariant every at in 0..answer.size {
      if at < cell { marks[at] != :undecided or has_differed[at] } else { marks[at] is :undecided }
    }

    if has_differed[cell] { continue }

    match find_with_cell(rules, marks, cell, not is_filled, edit budget) {
      some(other) => for at in 0..answer.size {
        if other[at] != answer[at] { has_differed[at] = true }
      }
      none => marks[cell] = Mark.of(is_filled)
    }
  }

  marks
}

// Of two answers, the winner fills the first cell at which they differ. So each cell in turn is
// filled if it can be, given those before it.
fn find_winner(
  rules: [Rule],
  take marks: List<Mark>,
  take best: Answer,
  edit budget: Budget,
) -> Answer {
  proved require obeys(best, rules), best.size == marks.size, are_safe(marks, rules)
  claim if succeeds { result.size == (old marks).size and obeys(result, rules) }
  claim if succeeds {
    every other: Answer {
      if other.size == result.size and obeys(other, rules) { never_loses(result, other) }
    }
  }

  for cell in 0..marks.size {
    invariant marks.size == (old marks).size and obeys(best, rules) and agrees(best, marks)
    invariant every at in 0..marks.size {
      if at < cell { marks[at] != :undecided } else { marks[at] == (old marks)[at] }
    }

    invariant every other: Answer {
      if other.size == best.size and obeys(other, rules) {
        every at in 0..cell { holds_at(best, other, at) }
      }
    }

    if marks[cell] is :undecided and not best[cell] {
      if find_with_cell(rules, marks, cell, true, edit budget) is some(better) { best = better }
    }

    marks[cell] = Mark.of(best[cell])
  }

  best
}

fn find_with_cell(
  rules: [Rule],
  take marks: List<Mark>,
  cell: Int,
  is_filled: Bool,
  edit budget: Budget,
) -> Answer? {
  proved require 0 <= cell < marks.size, marks[cell] is :undecided
  claim if succeeds {
    match result {
      some(found) => obeys(found, rules) and agrees(found, old marks) and found[cell] == is_filled
      none => every other: Answer {
        if obeys(other, rules) and agrees(other, old marks) { other[cell] != is_filled }
      }
    }
  }

  marks[cell] = Mark.of(is_filled)
  search.find(rules, marks, edit budget)
}

// Returns an answer that differs from the winner at this undecided cell, and at as few others as
// possible. All the answers have to fill the same number of cells, so that the fewest are changed
// when the fewest are emptied.
pub fn Survey.nearest_change(self, cell: Int, edit budget: Budget) -> Answer {
  claim if (old budget).is_unlimited() { succeeds and budget.is_unlimited() }
  claim if succeeds {
    result.size == @marks.size and obeys(result, @rules) and result[cell] != @winner[cell]
  }

  filled = List.filled_by(@winner.size, at => Int(at)).filter(at => @winner[at])
  var marks = copy @marks
  marks[cell] = Mark.of(not @winner[cell])
  for kept in reverse 0..filled.size {
    if search.find_with_count(@rules, marks, filled, kept, edit budget) is some(other) {
      return other
    }
  }

  panic("no answer differs at an undecided cell")
}

// Returns an answer that fills a different number of these cells than the winner does, or none if
// no answer does. The nearest counts are tried first, as the likeliest.
pub fn Survey.with_other_count(self, cells: [Int], edit budget: Budget) -> Answer? {
  claim if (old budget).is_unlimited() { succeeds and budget.is_unlimited() }
  claim if succeeds {
    match result {
      some(other) => other.size == @marks.size
        and obeys(other, @rules)
        and filled_among(other, cells) != filled_among(@winner, cells)
      none => every other: Answer {
        if other.size == @marks.size and obeys(other, @rules) {
          filled_among(other, cells) == filled_among(@winner, cells)
        }
      }
    }
  }

  count = count_filled(@winner, cells)
  if @rules.any(rule => rule.cells == cells and rule.count == count) { return none }

  for gap in 1..cells.size + 1 {
    invariant every other: Answer {
      if other.size == @marks.size and obeys(other, @rules) {
        filled_among(other, cells) == count or (filled_among(other, cells) - count).abs() >= gap
      }
    }

    for other_count in [count - gap, count + gap] {
      if search.find_with_count(@rules, @marks, cells, other_count, edit budget) is some(other) {
        return other
      }
    }
  }

  none
}
