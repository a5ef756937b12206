// A limit on the work of a search. It counts steps and not time, so a puzzle that's too hard on one
// machine is too hard on all.
import ./checksum { Allowance }
import ./puzzle { Puzzle, count_marks }

pub data TooHard {}

// A puzzle is never too hard if it has no more rows or columns than this, or if its rows, columns
// and known cells leave this few cells undecided.
const always_answered_lines = 8
const always_answered_cells = 20

pub type Budget { steps_left: Int?, pub checksum_allowance: Allowance }

// With none, there's no limit.
pub fn Budget.of(steps: Int?) -> Budget {
  Budget { steps_left: steps, checksum_allowance: Allowance.beside(steps) }
}

pub fn Budget.unlimited() -> Budget { Budget.of(none) }

// `settled` comes from `certainty.settle`.
pub fn Budget.for_puzzle(settled: Puzzle, max_steps: Int) -> Budget {
  is_small = max(settled.height(), settled.width()) <= always_answered_lines
    or count_marks(settled.known, :undecided) <= always_answered_cells
  if is_small { Budget.unlimited() } else { Budget.of(max_steps) }
}

pub spec fn Budget.is_unlimited(self) -> Bool { @steps_left is none }

// A step is about one look at a cell. Call this before the work, so that it limits memory too.
pub fn Budget.spend(edit self, steps: Int) {
  left = @steps_left else return
  if steps > left { fail TooHard {} }
  @steps_left = left - steps
}

test "a budget can be spent to its last step, and no further" {
  var budget = Budget.of(5)
  expect budget.spend(2) succeeds
  expect budget.spend(3) succeeds
  expect budget.spend(1) fails TooHard {}
}
