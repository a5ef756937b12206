import ./model
import ./puzzle { Puzzle }
import ./samples

test "the first diagonal that can't be met is blamed, with just the counts that it could have" {
  var blames = List<Blame>(), budget = Budget.unlimited()
  for puzzle in samples.measured_puzzles() {
    (position, allowed) = model.first_unmet(puzzle) else continue
    pattern = model.all_answers(Puzzle { ..puzzle, diagonal_counts: [] })[0]
    blame = find_blame(Numbering(puzzle), pattern, edit budget)
    expect blame == Blame { position, allowed }
    blames.push(blame)
  }

  expect blames.count(blame => blame.position > 0) >= 50
  expect blames.count(blame => blame.allowed.size > 1) >= 50
}
