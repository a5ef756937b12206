// Shows early that several rules conflict, where no one of them is broken yet.
//
// Give each rule a weight, and let a cell weigh the sum of its rules' weights. The counts then fix
// the total weight of the filled cells. If even the heaviest choice of cells falls short of that,
// there's no answer. Any weights make a sound argument, so `tune` only affects the speed.
import ./puzzle { Mark }
import ./rules { Answer, Rule, agrees, filled_among, is_set, obeys }

part proofs/balance

// Tuning lets a cell be partly filled, from 0 up to this.
const full = 1024

// A level that's so far from 0 that no weights bring a marked cell back from it.
const pinned = 1 << 50

const rounds = 4

// What `tune` and `rules_out` cost together, in passes over the rules.
pub const passes = 2 * rounds + 2

// Raises the weight of each rule whose cells are too empty, and lowers it if they're too full. If
// not even partly filled cells can obey the rules, the weights drift toward some that show it.
// `rooms` has the number of undecided cells in each rule. Returns whether each cell leans to
// filled.
pub fn tune(rules: [Rule], marks: [Mark], rooms: [Int], edit weights: List<Int>) -> List<Bool> {
  var levels = weigh_cells(rules, weights, marks.size)
  for cell, mark in marks { levels[cell] += starting_level(mark) }

  for _ in 0..rounds {
    for at, rule in rules {
      if rooms[at] == 0 { continue }
      shortfall = full * rule.count - rule.cells.sum(cell => levels[cell].clamp(0, full))

      // Overshooting settles much sooner, so long as it's by a factor of less than 2.
      change = shortfall * 19 / (10 * rooms[at])
      weights[at] += change
      for cell in rule.cells { levels[cell] += change }
    }
  }

  levels.map(level => level > full / 2)
}

table starting_level(mark: Mark) -> Int {
  :filled    => pinned
  :empty     => -pinned
  :undecided => full / 2
}

// Returns true if these weights show that no answer obeys the rules and agrees with the marks.
pub fn rules_out(rules: [Rule], marks: [Mark], weights: [Int]) -> Bool {
  claim if result {
    every answer: Answer { not (obeys(answer, rules) and agrees(answer, marks)) }
  }

  var heaviest = 0
  cell_weights = weigh_cells(rules, weights, marks.size)
  for cell, weight in cell_weights {
    invariant every answer: Answer {
      if agrees(answer, marks) { weight_by_cells(answer, cell_weights, cell) <= heaviest }
    }

    if marks[cell] is :filled or (marks[cell] is :undecided and weight > 0) { heaviest += weight }
  }

  heaviest < weigh_counts(rules, weights)
}

// The total weight of the filled cells, in any answer that obeys the rules.
pub fn weigh_counts(rules: [Rule], weights: [Int]) -> Int {
  claim every answer: Answer {
    if obeys(answer, rules) {
      result == weight_by_rules(answer, rules, weights, rules.size)
    }
  }

  var needed = 0
  for at, rule in rules { needed += weights[at] * rule.count }

  needed
}

pub fn weigh_cells(rules: [Rule], weights: [Int], size: Size) -> List<Int> {
  claim result.size == size
  claim every answer: Answer {
    weight_by_cells(answer, result, size) == weight_by_rules(answer, rules, weights, rules.size)
  }

  var cell_weights = List.filled(size, 0)
  for at, rule in rules {
    weight = weights[at]
    for done, cell in rule.cells {
      invariant every answer: Answer {
        weight_by_cells(answer, cell_weights, size)
          == weight_by_rules(answer, rules, weights, at)
            + weight * filled_among(answer, rule.cells[..done])
      }

      spec before = cell_weights
      cell_weights[cell] += weight
      prove every answer: Answer {
        weight_by_cells(answer, cell_weights, size)
          == weight_by_cells(answer, before, size) + if is_set(answer, cell) { weight } else { 0 }
      } by {
        one_cell_gains(answer, before, cell_weights, cell, weight)
      }
    }
  }

  cell_weights
}

test "weights show that a whole has to hold as many as its halves" {
  marks = List.filled(4, Mark.undecided)
  whole = each(1, 2, 3)
  rules = [
    Rule { cells: [0, 1], count: 1 },
    Rule { cells: [2, 3], count: 1 },
    Rule { cells: [0, 1, 2, 3], count: whole },
  ]
  expect rules_out(rules, marks, [1, 1, -1]) == (whole == 1)
  expect rules_out(rules, marks, [-1, -1, 1]) == (whole == 3)

  var weights = List.filled(3, 0)
  _ = tune(rules, marks, [2, 2, 4], edit weights)
  expect rules_out(rules, marks, weights) == (whole != 2)
}
