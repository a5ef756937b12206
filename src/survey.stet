// What all the answers to a list of rules have in common, and how they can differ. Each fact comes
// from a search that either finds an answer or rules one out.
import ./budget { Budget }
import ./puzzle { Mark }
import ./rules { Answer, Rule, count_filled }
import ./search

pub type Survey {
  pub readonly rules: List<Rule>,
  pub readonly marks: List<Mark>,  // undecided just where two answers differ
  pub readonly winner: Answer,     // the answer that beats all the others
}

// `answer` is any one that obeys the rules.
pub fn Survey.new(take rules: List<Rule>, answer: Answer, edit budget: Budget) -> Survey {
  marks = find_certain(rules, answer, edit budget)
  winner = find_winner(rules, marks, answer, edit budget)
  Survey { rules, marks, winner }
}

fn find_certain(rules: [Rule], answer: Answer, edit budget: Budget) -> List<Mark> {
  var marks = List.filled(answer.size, Mark.undecided)
  var has_differed = List.filled(answer.size, false)
  for cell, is_filled in answer {
    if has_differed[cell] { continue }

    match find_with_cell(rules, marks, cell, not is_filled, edit budget) {
      some(other) => for at in 0..answer.size {
        if other[at] != answer[at] { has_differed[at] = true }
      }
      none => marks[cell] = Mark.of(is_filled)
    }
  }

  marks
}

// Of two answers, the winner fills the first cell at which they differ. So each cell in turn is
// filled if it can be, given those before it.
fn find_winner(
  rules: [Rule],
  take marks: List<Mark>,
  take best: Answer,
  edit budget: Budget,
) -> Answer {
  for cell in 0..marks.size {
    if marks[cell] is :undecided and not best[cell] {
      if find_with_cell(rules, marks, cell, true, edit budget) is some(better) { best = better }
    }

    marks[cell] = Mark.of(best[cell])
  }

  best
}

fn find_with_cell(
  rules: [Rule],
  take marks: List<Mark>,
  cell: Int,
  is_filled: Bool,
  edit budget: Budget,
) -> Answer? {
  marks[cell] = Mark.of(is_filled)
  search.find(rules, marks, edit budget)
}

// Returns an answer that differs from the winner at this undecided cell, and at as few others as
// possible. All the answers have to fill the same number of cells, so that the fewest are changed
// when the fewest are emptied.
pub fn Survey.nearest_change(self, cell: Int, edit budget: Budget) -> Answer {
  filled = List.filled_by(@winner.size, at => Int(at)).filter(at => @winner[at])
  var marks = copy @marks
  marks[cell] = Mark.of(not @winner[cell])
  for kept in reverse 0..filled.size {
    if search.find_with_count(@rules, marks, filled, kept, edit budget) is some(other) {
      return other
    }
  }

  panic("no answer differs at an undecided cell")
}

// Returns an answer that fills a different number of these cells than the winner does, or none if
// no answer does. The nearest counts are tried first, as the likeliest.
pub fn Survey.with_other_count(self, cells: [Int], edit budget: Budget) -> Answer? {
  count = count_filled(@winner, cells)
  if @rules.has(Rule { cells, count }) { return none }

  for gap in 1..cells.size + 1 {
    for other_count in [count - gap, count + gap] {
      if search.find_with_count(@rules, @marks, cells, other_count, edit budget) is some(other) {
        return other
      }
    }
  }

  none
}
