// Counts over numbered cells, with no grid. To the search, a row, a column and a diagonal are each
// just a rule, and so is any question that's put to it.
import ./budget { Budget }
import ./puzzle { Mark }

part proofs/rules

// Exactly `count` of these cells are filled. The weight has no bearing on which answers obey it.
pub data Rule { cells: List<Int>, count: Int, checksum_weight: Int = 0 }

// Whether each cell is filled, by its number.
pub type Answer = List<Bool>

pub spec fn is_set(answer: [Bool], cell: Int) -> Bool { 0 <= cell < answer.size and answer[cell] }

pub spec fn filled_among(answer: [Bool], cells: [Int]) -> Int {
  cells.count(cell => is_set(answer, cell))
}

pub spec fn obeys(answer: [Bool], rules: [Rule]) -> Bool {
  every rule in rules { filled_among(answer, rule.cells) == rule.count }
}

pub spec fn agrees(answer: [Bool], marks: [Mark]) -> Bool {
  answer.size == marks.size and every cell, mark in marks {
    mark != if answer[cell] { Mark.empty } else { Mark.filled }
  }
}

pub fn count_filled(answer: [Bool], cells: [Int]) -> Int {
  claim result == filled_among(answer, cells)

  var count = 0
  for cell in cells { count += Int(answer[cell]) }
  count
}

pub fn Rule.is_met_by(self, answer: [Bool]) -> Bool { count_filled(answer, @cells) == @count }

// The steps that it takes to go through every cell and every rule once.
pub fn steps_per_pass(rules: [Rule], marks: [Mark]) -> Int {
  steps = marks.size + rules.sum(rule => rule.cells.size + steps_per_rule)
  if marks.size <= cells_in_cache { steps } else { slowdown_past_cache * steps }
}

// These were measured, so that a step takes about as long in a puzzle of any size and shape.
const steps_per_rule = 4
const cells_in_cache = 10_000
const slowdown_past_cache = 3

// Marks the cells that a rule forces, until there are no more. Returns false if a rule is broken.
pub fn mark_forced(rules: [Rule], edit marks: List<Mark>, edit budget: Budget) -> Bool {
  claim only_adds(marks, old marks)
  claim if succeeds {
    every answer: Answer {
      if obeys(answer, rules) and agrees(answer, old marks) { result and agrees(answer, marks) }
    }
  }

  claim if succeeds and result {
    every rule in rules { has_room(marks, rule) }
  }

  steps = steps_per_pass(rules, marks)
  loop {
    invariant only_adds(marks, old marks) and loses_no_answer(rules, marks, old marks)

    budget.spend(steps)
    var has_changed = false
    for at, rule in rules {
      invariant only_adds(marks, old marks) and loses_no_answer(rules, marks, old marks)
      invariant has_changed or every done in rules[..at] { has_room(marks, done) }

      (filled, undecided) = tally(marks, rule.cells)
      prove every answer: Answer {
        if agrees(answer, marks) { is_within_tally(answer, marks, rule.cells) }
      } by {
        tally_bounds_the_count(answer, marks, rule.cells)
      }

      if not (filled <= rule.count <= filled + undecided) { return false }
      if undecided > 0 and (rule.count == filled or rule.count == filled + undecided) {
        mark_the_rest(edit marks, rule.cells, rule.count > filled)
        has_changed = true
      }
    }

    if not has_changed { return true }
  }
}

// Returns how many of these cells are filled, and how many are undecided.
pub fn tally(marks: [Mark], cells: [Int]) -> (Int, Int) {
  claim result.0 == marked_among(marks, cells, :filled)
  claim result.1 == marked_among(marks, cells, :undecided)

  var filled = 0, undecided = 0
  for cell in cells {
    filled += Int(marks[cell] == :filled)
    undecided += Int(marks[cell] == :undecided)
  }

  (filled, undecided)
}

fn mark_the_rest(edit marks: List<Mark>, cells: [Int], is_filled: Bool) {
  claim marks.size == (old marks).size
  claim every cell, mark in old marks {
    marks[cell] == if mark is :undecided and cells.has(cell) { Mark.of(is_filled) } else { mark }
  }

  for cell in cells {
    if marks[cell] is :undecided { marks[cell] = Mark.of(is_filled) }
  }
}

test "one forced cell leads to another, whatever the order of the rules" {
  var marks: List<Mark> = [:filled, :undecided, :undecided, :undecided], budget = Budget.unlimited()
  rules = [Rule { cells: [1, 2], count: 1 }, Rule { cells: [0, 1], count: 1 }]
  expect mark_forced(rules, edit marks, edit budget)
  expect marks == [:filled, :empty, :filled, :undecided]
  expect not mark_forced([Rule { cells: [0, 2], count: each(1, 3) }], edit marks, edit budget)
}
