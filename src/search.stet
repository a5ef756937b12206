// Finds an answer that obeys a list of rules, or that there's none, by trying each cell both ways.
import ./balance
import ./budget { Budget }
import ./checksum
import ./puzzle { Mark }
import ./rules { Answer, Rule, agrees, filled_among, mark_forced, obeys, steps_per_pass, tally }

// What each costs, in passes over the rules. A search pays for copying them too.
const passes_per_search = 10
const passes_per_choice = balance.passes + 3

// What was found obeys the rules and agrees with the marks, and it's none only if no answer does.
pub spec fn settles(found: Answer?, rules: [Rule], marks: [Mark]) -> Bool {
  match found {
    some(answer) => obeys(answer, rules) and agrees(answer, marks)
    none => every answer: Answer { not (obeys(answer, rules) and agrees(answer, marks)) }
  }
}

pub fn find(rules: [Rule], take marks: List<Mark>, edit budget: Budget) -> Answer? {
  claim if (old budget).is_unlimited() { succeeds and budget.is_unlimited() }
  claim if succeeds { settles(result, rules, old marks) }

  budget.spend(passes_per_search * steps_per_pass(rules, marks))
  explore(rules, marks, List.filled(rules.size, 0), edit budget)
}

// Looks for an answer that also fills exactly `count` of these cells.
pub fn find_with_count(
  rules: [Rule],
  marks: [Mark],
  cells: [Int],
  count: Int,
  edit budget: Budget,
) -> Answer? {
  claim if succeeds {
    match result {
      some(answer) =>
        obeys(answer, rules) and agrees(answer, marks) and filled_among(answer, cells) == count
      none => every answer: Answer {
        if obeys(answer, rules) and agrees(answer, marks) { filled_among(answer, cells) != count }
      }
    }
  }

  find(rules + [Rule { cells, count }], marks, edit budget)
}

// Each choice goes on tuning the weights that the choice before it left. The recursion is only deep
// if there are many cells, and then each level costs so much that the budget ends it.
fn explore(
  rules: [Rule],
  take marks: List<Mark>,
  take weights: List<Int>,
  edit budget: Budget,
) -> Answer? {
  claim if succeeds { settles(result, rules, old marks) }
  claim if (old budget).is_unlimited() { succeeds and budget.is_unlimited() }

  if not mark_forced(rules, edit marks, edit budget) { return none }
  if not marks.has(:undecided) { return marks.map(mark => mark == :filled) }

  budget.spend(passes_per_choice * steps_per_pass(rules, marks))
  rooms = rules.map(rule => tally(marks, rule.cells).1)
  leanings = balance.tune(rules, marks, rooms, edit weights)
  if balance.rules_out(rules, marks, weights) { return none }

  cell = tightest_cell(rules, marks, rooms)
  marks[cell] = Mark.of(leanings[cell])
  if explore(rules, copy marks, copy weights, edit budget) is some(answer) { return answer }

  // Trying the checksum only after a wrong choice costs an easy search nothing.
  marks[cell] = Mark.of(not leanings[cell])
  if checksum.rules_out(rules, marks, edit budget.checksum_allowance) { return none }
  explore(rules, marks, weights, edit budget)
}

// Returns the undecided cell whose rules are nearest to being full, since a wrong choice there
// shows soonest. `rooms` has the number of undecided cells in each rule.
fn tightest_cell(rules: [Rule], marks: [Mark], rooms: [Int]) -> Int {
  claim 0 <= result < marks.size and marks[result] is :undecided

  var tightness = List.filled(marks.size, 0)
  for at, rule in rules {
    if rooms[at] == 0 { continue }
    share = (1 << 30) / rooms[at]
    for cell in rule.cells { tightness[cell] += share }
  }

  var best = marks.find(:undecided) else panic("there's no cell left to choose")
  for cell, mark in marks {
    if mark is :undecided and tightness[cell] > tightness[best] { best = cell }
  }

  best
}
