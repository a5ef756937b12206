import ./budget { Budget }
import ./numbering { Numbering }
import ./parse

fn rules_of(text: Str) -> List<Rule> { Numbering(parse.read_puzzle(text)).all_rules() }

test "the example at the top of checksum.stet has the weights shown, and is ruled out" {
  rules = rules_of("""
    rows: 1 1 1
    columns: 1 1 1
    diagonal r1c2 to r2c3: 1
    diagonal r1c1 to r3c3: 0
    diagonal r2c1 to r3c2: 1
    """)
  weights = rules.map(rule => rule.checksum_weight)
  expect weights == [1000, 999, 998, 0, 1, 2, -1001, -1000, -999]
  expect weigh_cells(rules, weights, 9) == [0, 0, 1002, 0, 0, 0, 998, 0, 0]
  expect weigh_counts(rules, weights) == 1000

  var allowance = Allowance.beside(none)
  expect rules_out(rules, List.filled(9, Mark.undecided), edit allowance)
}

test "a few undecided cells have a checksum, even with no measured diagonal" {
  // Only row 2 and column 2 have a rule, and they weigh as in the example.
  rules = rules_of("rows: 1 2\ncolumns: 1 1 1\n#..\n.?#")
  expect rules.map(rule => rule.checksum_weight) == [999, 1]
}

test "a total that falls in a gap is ruled out" {
  // The cells weigh 1, 1 and 4, so they can't add up to 3.
  count = each(0..=6)
  rules = [Rule { cells: [0, 1, 2, 2, 2, 2], count, checksum_weight: 1 }]
  var allowance = Allowance.beside(none)
  expect rules_out(rules, List.filled(3, Mark.undecided), edit allowance) == (count == 3)
  expect rules_out(rules, [:empty, :undecided, :filled], edit allowance) == not (4 <= count <= 5)
}

test "the allowance runs out by itself, unless there's no limit" {
  var budget = Budget.of(8), unlimited = Budget.unlimited()
  expect budget.checksum_allowance.spend(2) and not budget.checksum_allowance.spend(1)
  expect budget.spend(8) succeeds
  expect unlimited.checksum_allowance.spend(Int.max_value())
}
