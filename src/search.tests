import random
import ./budget { TooHard }

fn is_right(answer: [Bool], rules: [Rule], marks: [Mark]) -> Bool {
  for cell, mark in marks {
    if mark != :undecided and (mark == :filled) != answer[cell] { return false }
  }

  rules.all(rule => rule.cells.count(cell => answer[cell]) == rule.count)
}

// Most counts come from one hidden answer, so that a conflict isn't always easy to see.
fn random_rules(edit rng: random.Rng, size: Int) -> List<Rule> {
  hidden = List.filled_by(size, _ => rng.below(2) == 0)
  List.filled_by(rng.below(8), _ => {
    cells = List.filled_by(size, cell => Int(cell)).filter(_ => rng.below(2) == 0)
    error = if rng.below(4) == 0 { rng.below(3) - 1 } else { 0 }
    Rule { count: cells.count(cell => hidden[cell]) + error, cells }
  })
}

test "an answer is found exactly when trying every one finds it" {
  var rng = random.new(3), verdicts = List<Bool>(), budget = Budget.unlimited()
  for _ in 0..1000 {
    size = rng.below(10)
    rules = random_rules(edit rng, size)
    marks = List.filled_by(size, _ => Mark.all[min(rng.below(20), 2)])
    answers = List
      .filled_by(1 << size, bits => List.filled_by(size, at => ((bits >> at) & 1) == 1))
      .filter(answer => is_right(answer, rules, marks))
    match find(rules, marks, edit budget) {
      some(answer) => expect answers.has(answer)
      none => expect answers.is_empty()
    }

    verdicts.push(answers.is_empty())
  }

  expect 200 <= verdicts.count(verdict => verdict) <= 800
}

test "a search that runs out of steps fails, and doesn't say that there's no answer" {
  var budget = Budget.of(200)
  expect find(
    [Rule { cells: [0, 1, 2], count: 1 }],
    List.filled(3, Mark.undecided),
    edit budget,
  ) fails TooHard {}
}

test "twelve rooks don't fit in eleven columns, and it doesn't take trying each placing" {
  rows = List.filled_by(12, row => List.filled_by(11, column => 11 * row + column))
  columns = List.filled_by(11, column => rows.map(cells => cells[column]))
  rules = (rows + columns).map(cells => Rule { cells, count: 1 })
  var budget = Budget.of(10_000_000)  // Without the weights, it takes over a billion.
  expect find(rules, List.filled(12 * 11, Mark.undecided), edit budget) is none
}

test "the checksum never changes which answer is found" {
  var rng = random.new(4), budget = Budget.unlimited()
  for _ in 0..1000 {
    size = rng.below(25)
    rules = random_rules(edit rng, size)
    weighted = rules.map(rule => Rule { ..rule, checksum_weight: rng.below(41) - 20 })
    marks = List.filled(size, Mark.undecided)
    expect find(weighted, marks, edit budget) == find(rules, marks, edit budget)
  }
}

fn is_settled_within(rules: [Rule], marks: [Mark], steps: Int) -> Bool {
  var budget = Budget.of(steps)
  _ = find(rules, marks, edit budget) catch _ { return false }
  true
}

test "the checksum never makes a search run out of steps" {
  var rng = random.new(5)
  for _ in 0..300 {
    size = rng.below(25)
    rules = random_rules(edit rng, size)
    marks = List.filled(size, Mark.undecided)
    var steps = 100
    while not is_settled_within(rules, marks, steps) { steps += steps / 10 }

    weighted = rules.map(rule => Rule { ..rule, checksum_weight: rng.below(41) - 20 })
    expect is_settled_within(weighted, marks, steps)
  }
}
