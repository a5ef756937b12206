// What's reported about a puzzle that some pattern matches, and what makes it right.
import ./diagonal { Slope }
import ./freedom { can_differ }
import ./loops { Entry }
import ./pattern { Pattern, is_filled, matches }
import ./puzzle { Cell, Mark, Puzzle, undecided_cells }
import ./suggestion { Advice }

pub data Solution {
  pattern: Pattern,
  marks: List<List<Mark>>,  // whether each cell is certainly filled, certainly empty or undecided
  entries: List<Entry>,     // each applies to `pattern` by itself
  advice: Advice,           // which diagonal to count next
}

// What has to hold of any solution. With measured diagonals, its pattern also `beats_every_other`.
pub spec fn is_right_solution(
  puzzle: Puzzle,
  max_entries: Int,
  direction: Slope?,
  solution: Solution,
) -> Bool {
  Solution { pattern, marks, entries, advice } = solution
  are_marks_right(puzzle, pattern, marks)
    and can_all_exchange(puzzle, pattern, entries)
    and is_full_list(entries, marks, max_entries)
    and suggestion.is_right_advice(puzzle, pattern, undecided_cells(marks), direction, advice)
}

// The pattern matches, and the marks say just where other matching patterns differ from it.
pub spec fn are_marks_right(puzzle: Puzzle, pattern: Pattern, marks: [List<Mark>]) -> Bool {
  matches(puzzle, pattern)
    and marks.size == puzzle.height()
    and (every row in marks { row.size == puzzle.width() })
    and (every other: Pattern {
      if matches(puzzle, other) { agrees_where_certain(other, marks) }
    })
    and every row, row_marks in marks {
      every column, mark in row_marks {
        if mark is :undecided { can_differ(puzzle, pattern, row, column) }
      }
    }
}

pub spec fn can_all_exchange(puzzle: Puzzle, pattern: Pattern, entries: [Entry]) -> Bool {
  every entry in entries {
    loops.is_entry(puzzle, pattern, entry) and loops.can_exchange(puzzle, pattern, entry)
  }
}

// The list has no repeats, and stops only at its limit or when no undecided cell is left out.
pub spec fn is_full_list(entries: [Entry], marks: [List<Mark>], max_entries: Int) -> Bool {
  entries.size <= max(max_entries, 0)
    and loops.has_no_repeats(entries)
    and (entries.size >= max_entries or loops.covers(entries, marks))
}

pub spec fn beats_every_other(puzzle: Puzzle, pattern: Pattern) -> Bool {
  every other: Pattern {
    if matches(puzzle, other) { never_loses(puzzle, pattern, other) }
  }
}

// Wherever only the other pattern is filled, the two have already differed at an earlier cell.
pub spec fn never_loses(puzzle: Puzzle, pattern: Pattern, other: Pattern) -> Bool {
  every row in 0..puzzle.height() {
    every column in 0..puzzle.width() {
      if is_filled(other, row, column) and not is_filled(pattern, row, column) {
        any earlier: Cell {
          earlier.is_before(Cell { row, column })
            and is_filled(other, earlier.row, earlier.column)
              != is_filled(pattern, earlier.row, earlier.column)
        }
      }
    }
  }
}

pub spec fn agrees_where_certain(pattern: Pattern, marks: [List<Mark>]) -> Bool {
  every row, row_marks in marks {
    every column, mark in row_marks {
      match mark {
        :filled => is_filled(pattern, row, column)
        :empty => not is_filled(pattern, row, column)
        :undecided => true
      }
    }
  }
}
