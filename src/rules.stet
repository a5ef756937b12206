// Counts over numbered cells, with no grid. To the search, a row, a column and a diagonal are each
// just a rule, and so is any question that's put to it.
import ./budget { Budget }
import ./puzzle { Mark }

// Exactly `count` of these cells are filled.
pub data Rule { cells: List<Int>, count: Int }

// Whether each cell is filled, by its number.
pub type Answer = List<Bool>

pub fn count_filled(answer: [Bool], cells: [Int]) -> Int { cells.count(cell => answer[cell]) }

pub fn Rule.is_met_by(self, answer: [Bool]) -> Bool { count_filled(answer, @cells) == @count }

// The steps that it takes to go through every cell and every rule once.
pub fn steps_per_pass(rules: [Rule], marks: [Mark]) -> Int {
  steps = marks.size + rules.sum(rule => rule.cells.size + steps_per_rule)
  if marks.size <= cells_in_cache { steps } else { slowdown_past_cache * steps }
}

// These were measured, so that a step takes about as long in a puzzle of any size and shape.
const steps_per_rule = 4
const cells_in_cache = 10_000
const slowdown_past_cache = 3

// Marks the cells that a rule forces, until there are no more. Returns false if a rule is broken.
pub fn mark_forced(rules: [Rule], edit marks: List<Mark>, edit budget: Budget) -> Bool {
  steps = steps_per_pass(rules, marks)
  loop {
    budget.spend(steps)
    var has_changed = false
    for rule in rules {
      (filled, undecided) = tally(marks, rule.cells)
      if not (filled <= rule.count <= filled + undecided) { return false }
      if undecided > 0 and (rule.count == filled or rule.count == filled + undecided) {
        mark_the_rest(edit marks, rule.cells, rule.count > filled)
        has_changed = true
      }
    }

    if not has_changed { return true }
  }
}

// Returns how many of these cells are filled, and how many are undecided.
pub fn tally(marks: [Mark], cells: [Int]) -> (Int, Int) {
  var filled = 0, undecided = 0
  for cell in cells {
    filled += Int(marks[cell] == :filled)
    undecided += Int(marks[cell] == :undecided)
  }

  (filled, undecided)
}

fn mark_the_rest(edit marks: List<Mark>, cells: [Int], is_filled: Bool) {
  for cell in cells {
    if marks[cell] is :undecided { marks[cell] = Mark.of(is_filled) }
  }
}

test "one forced cell leads to another, whatever the order of the rules" {
  var marks: List<Mark> = [:filled, :undecided, :undecided, :undecided], budget = Budget.unlimited()
  rules = [Rule { cells: [1, 2], count: 1 }, Rule { cells: [0, 1], count: 1 }]
  expect mark_forced(rules, edit marks, edit budget)
  expect marks == [:filled, :empty, :filled, :undecided]
  expect not mark_forced([Rule { cells: [0, 2], count: each(1, 3) }], edit marks, edit budget)
}
