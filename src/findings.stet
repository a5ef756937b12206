// What the search finds out about a puzzle with measured diagonals. The search only knows numbered
// cells and rules, so this takes the puzzle to it, and brings its answers back to the grid.
import ./blame { Blame }
import ./budget { Budget }
import ./diagonal { Diagonal, Slope }
import ./entries
import ./freedom { can_differ }
import ./loops { Entry }
import ./numbering { Numbering }
import ./pattern { Pattern, is_filled, matches, matches_lines }
import ./puzzle { Cell, Mark, Puzzle, count_marks, list_undecided_cells, undecided_cells }
import ./rules { Answer, obeys }
import ./search
import ./solution {
  Solution, agrees_where_certain, are_marks_right, beats_every_other, can_all_exchange,
  is_full_list, never_loses,
}
import ./suggestion { Advice }
import ./survey { Survey }

part proofs/findings

// What it costs to number one undecided cell. It's set high to limit the memory that they take.
const steps_per_cell = 1000

// The survey's winner and marks are laid out on the grid as `pattern` and `marks`.
pub type Findings {
  pub readonly numbering: Numbering,
  survey: Survey,
  pub readonly pattern: Pattern,
  pub readonly marks: List<List<Mark>>,
}
  claim @numbering.expresses(@survey.rules, @numbering.puzzle.diagonal_counts)
  claim @numbering.stands_for(@survey.winner, @pattern)
  claim @numbering.is_grid_of(@marks, @survey.marks)
  claim are_marks_right(@numbering.puzzle, @pattern, @marks)
  claim beats_every_other(@numbering.puzzle, @pattern)

pub type Verdict = found(Findings) | blamed(Blame)

// `settled` comes from `certainty.settle`, and `start` matches all of it but its diagonals.
pub fn investigate(take settled: Puzzle, start: Pattern, edit budget: Budget) -> Verdict {
  proved require matches_lines(settled, start)
  claim if (old budget).is_unlimited() { succeeds and budget.is_unlimited() }
  claim if succeeds {
    match result {
      :found(findings) => findings.numbering.puzzle == old settled
      :blamed(found) => blame.is_fair(old settled, found)
        and every other: Pattern { not matches(old settled, other) }
    }
  }

  budget.spend(steps_per_cell * count_marks(settled.known, :undecided))
  numbering = Numbering(settled)
  rules = numbering.all_rules()
  answer = search.find(rules, List.filled(numbering.cells.size, Mark.undecided), edit budget)
    else return :blamed(blame.find_blame(numbering, start, edit budget))

  survey = Survey(rules, answer, edit budget)
  pattern = numbering.pattern_of(survey.winner)
  marks = numbering.grid_of(survey.marks)
  proof the_survey_holds_for_patterns(numbering, survey, pattern, marks)
  :found(Findings { numbering, survey, pattern, marks })
}

pub fn Findings.list_entries(self, max_entries: Int, edit budget: Budget) -> List<Entry> {
  claim if (old budget).is_unlimited() { succeeds }
  claim if succeeds {
    can_all_exchange(@numbering.puzzle, @pattern, result)
      and is_full_list(result, @marks, max_entries)
  }

  listed = entries.find_entries_by_search(@numbering, @survey, @pattern, max_entries, edit budget)
  prove if listed.size < max_entries { loops.covers(listed, @marks) }

  listed
}

pub fn Findings.advise(self, direction: Slope?, edit budget: Budget) -> Advice {
  spec puzzle = @numbering.puzzle

  claim if (old budget).is_unlimited() { succeeds }
  claim if succeeds {
    suggestion.is_right_advice(puzzle, @pattern, undecided_cells(@marks), direction, result)
  }

  undecided = list_undecided_cells(@marks)
  prove every line: Diagonal {
    if suggestion.count_on(undecided, line) <= 0 { diagonal.is_fixed(puzzle, @pattern, line) }
  } by {
    certain_cells_fix_the_count(puzzle, @pattern, @marks, undecided, line)
  }

  suggestion.suggest_by_search(@numbering, @survey, @pattern, undecided, direction, edit budget)
}

pub fn Findings.into_solution(
  take self,
  take listed: List<Entry>,
  take advice: Advice,
) -> Solution {
  Findings { pattern, marks, .. } = take self
  Solution { pattern, marks, entries: listed, advice }
}
