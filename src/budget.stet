// A limit on the work of a search. It counts steps and not time, so a puzzle that's too hard on one
// machine is too hard on all.

pub data TooHard {}

pub type Budget { steps_left: Int? }

pub fn Budget.of(steps: Int) -> Budget { Budget { steps_left: steps } }
pub fn Budget.unlimited() -> Budget { Budget { steps_left: none } }

pub spec fn Budget.is_unlimited(self) -> Bool { @steps_left is none }

// A step is about one look at a cell. Call this before the work, so that it limits memory too.
pub fn Budget.spend(edit self, steps: Int) {
  left = @steps_left else return
  if steps > left { fail TooHard {} }
  @steps_left = left - steps
}

test "a budget can be spent to its last step, and no further" {
  var budget = Budget.of(5)
  expect budget.spend(2) succeeds
  expect budget.spend(3) succeeds
  expect budget.spend(1) fails TooHard {}
}
