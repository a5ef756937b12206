part of balance

spec fn if_set(answer: [Bool], cell_weights: [Int], cell: Int) -> Int {
  if is_set(answer, cell) { cell_weights.get(cell) else 0 } else { 0 }
}

// The weight of an answer's filled cells, before `end`.
pub spec fn weight_by_cells(answer: [Bool], cell_weights: [Int], end: Int) -> Int {
  range_list(0, end).sum(cell => if_set(answer, cell_weights, cell))
}

// The same weight, added up over the rules before `end`.
pub spec fn weight_by_rules(answer: [Bool], rules: [Rule], weights: [Int], end: Int) -> Int {
  decreases end

  if not (0 < end <= min(rules.size, weights.size)) { return 0 }
  weight_by_rules(answer, rules, weights, end - 1)
    + weights[end - 1] * filled_among(answer, rules[end - 1].cells)
}

proof fn one_cell_gains(answer: [Bool], before: [Int], after: [Int], cell: Int, gain: Int) {
  require 0 <= cell < before.size, after == before.with_item_at(cell, before[cell] + gain)
  claim weight_by_cells(answer, after, before.size)
    == weight_by_cells(answer, before, before.size) + if is_set(answer, cell) { gain } else { 0 }

  sum_differs_at(
    range_list(0, before.size),
    cell,
    at => if_set(answer, after, at),
    at => if_set(answer, before, at),
  )
}
