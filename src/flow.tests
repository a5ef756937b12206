import ./model
import ./parse
import ./samples

test "a pattern is found exactly when there is one" {
  for puzzle in samples.small_puzzles() {
    answers = model.all_answers(puzzle)
    match reconstruct(puzzle) {
      :found(pattern) => expect answers.has(pattern)
      :impossible(_) => expect answers.is_empty()
    }
  }
}

fn lines_blamed(text: Str) -> Lines {
  :impossible(found) = reconstruct(parse.read_puzzle(text)) else panic("a pattern was found")
  found.lines
}

test "a conflict leaves out the lines that have no part in it" {
  counts = "rows: 1 1 1 1 1\ncolumns: 1 1 1 1 1\n"
  first = [true, false, false, false, false]
  first_two = [true, true, false, false, false]
  expect lines_blamed(counts + "?....\n?....\n?????\n?????\n?????")
    == Lines { rows: first_two, columns: first }
  expect lines_blamed(counts + "?????\n..???\n..???\n..???\n..???")
    == Lines { rows: first, columns: first_two }
}

test "the largest counts are a conflict, and are never added up" {
  most = Int.max_value()
  expect lines_blamed("rows: {most} {most}\ncolumns: {most}")
    == Lines { rows: [true, false], columns: [false] }
}
