// A limit on the work of a search. It counts steps and not time, so a puzzle that's too hard on one
// machine is too hard on all.
import ./puzzle { Puzzle, count_marks }

pub data TooHard {}

// A puzzle is never too hard if it has no more rows or columns than this, or if its rows, columns
// and known cells leave this few cells undecided.
const always_answered_lines = 8
const always_answered_cells = 20

// Spare steps are for shortcuts. They're kept apart, so that trying one never costs an answer.
pub type Budget { steps_left: Int?, spare_steps: Int }

pub fn Budget.of(steps: Int) -> Budget { Budget { steps_left: steps, spare_steps: steps / 4 } }
pub fn Budget.unlimited() -> Budget { Budget { steps_left: none, spare_steps: 0 } }

// `settled` comes from `certainty.settle`.
pub fn Budget.for_puzzle(settled: Puzzle, max_steps: Int) -> Budget {
  is_small = max(settled.height(), settled.width()) <= always_answered_lines
    or count_marks(settled.known, :undecided) <= always_answered_cells
  if is_small { Budget.unlimited() } else { Budget.of(max_steps) }
}

pub spec fn Budget.is_unlimited(self) -> Bool { @steps_left is none }

// A step is about one look at a cell. Call this before the work, so that it limits memory too.
pub fn Budget.spend(edit self, steps: Int) {
  left = @steps_left else return
  if steps > left { fail TooHard {} }
  @steps_left = left - steps
}

// Returns false if the search has to go on without this shortcut.
pub fn Budget.spend_spare(edit self, steps: Int) -> Bool {
  if @steps_left is none { return true }
  if steps > @spare_steps { return false }
  @spare_steps -= steps
  true
}

test "a budget can be spent to its last step, and no further" {
  var budget = Budget.of(5)
  expect budget.spend(2) succeeds
  expect budget.spend(3) succeeds
  expect budget.spend(1) fails TooHard {}
}

test "spare steps run out by themselves, unless there's no limit" {
  var budget = Budget.of(8), unlimited = Budget.unlimited()
  expect budget.spend_spare(2) and not budget.spend_spare(1)
  expect budget.spend(8) succeeds
  expect unlimited.spend_spare(Int.max_value())
}
