// A shortcut for the search, once nearly all the diagonals of one slope have been measured.
//
// As in balance.stet, each line has a weight, and a cell weighs the sum of its lines' weights. Here
// they're chosen to cancel out on the measured diagonals of that slope. So the counts fix the total
// weight of the few cells on the other diagonals, and that total is the checksum. Those cells
// usually lie in two far corners, and many totals fall in the gaps between what they can make.
//
// Take this puzzle, in which only two corners are on no measured diagonal:
//
//     line                    count      weight           the weights of the cells
//     rows                    1 1 1      1000 999 998           0     0  1002
//     columns                 1 1 1      0 1 2                  0     0     0
//     diagonal r1c2 to r2c3   1          -1001                998     0     0
//     diagonal r1c1 to r3c3   0          -1000
//     diagonal r2c1 to r3c2   1          -999
//
// The counts times their weights add up to 1000. The corners can only make 0, 998, 1002 or 2000, so
// no pattern matches. `balance.tune` can't show that, since half of each corner would make 1000.
//
// Any weights make a sound argument, so the shortcut never changes which answer is found. But it
// saves steps, so changing a number in this file may change which puzzles are too hard.
import ./balance { weigh_cells, weigh_counts, weight_by_cells }
import ./diagonal { Diagonal, Slope }
import ./puzzle { Cell, Mark, Puzzle }
import ./rules { Answer, Rule, agrees, obeys }
import ./totals { Totals }

// About what each cell weighs. A large weight makes a total show how many cells are filled, as well
// as where.
const base_weight = 1000

// More cells than this can make nearly any total, so a checksum of them would only waste steps.
const max_cells = 20

// `rules_out` gives up past this many runs of totals, since more cost more than they save.
const max_runs = 2000

// What `rules_out` costs to add a cell to one run. Weighing the cells isn't counted, since it's
// done at most once for each `balance.tune`, and takes much less.
const steps_per_run = 10

pub type Line = row(Int) | column(Int) | diagonal(Diagonal)

// The slope whose measured diagonals cancel out. With none, every line weighs 0.
pub type Checksum { slope: Slope? }

// Picks the slope whose measured diagonals leave out the fewest undecided cells, if that's few.
pub fn Checksum.new(puzzle: Puzzle, undecided: [Cell]) -> Checksum {
  measured = Set.of(puzzle.diagonal_counts.map(each_one => each_one.diagonal))
  left_out =
    Slope.all.map(slope => undecided.count(cell => not measured.has(Diagonal.through(cell, slope))))
  best = left_out.find_min_by(count => count) else panic("there are two slopes")
  Checksum { slope: if left_out[best] <= max_cells { Slope.all[best] } else { none } }
}

// A cell's row and column add up to `cell_weight_on` its diagonal, which takes that away again.
pub fn Checksum.weight_of(self, line: Line) -> Int {
  slope = @slope else return 0
  match line {
    :row(row) => cell_weight_on(Diagonal.through(Cell { row, column: 0 }, slope))
    :column(column) => column
    :diagonal(diagonal) => if diagonal.slope == slope { -cell_weight_on(diagonal) } else { 0 }
  }
}

fn cell_weight_on(diagonal: Diagonal) -> Int { base_weight + diagonal.top_column }

// The shortcut has steps of its own, so that trying it never uses up those that an answer needs.
// When they run out, the search goes on without it.
pub type Allowance { steps_left: Int? }

// These steps add to the time that it takes to give up, so they're only a share of the search's. An
// earlier form of the shortcut could spend the whole limit, at five times the cost. A quarter buys
// a little more than that did, so every puzzle that was answered then still is.
pub fn Allowance.beside(search_steps: Int?) -> Allowance {
  Allowance { steps_left: search_steps.map(steps => steps / 4) }
}

// Returns false, and spends nothing, if too few steps are left.
fn Allowance.spend(edit self, steps: Int) -> Bool {
  left = @steps_left else return true
  if steps > left { return false }
  @steps_left = left - steps
  true
}

// Returns true if no way to fill the undecided cells gives the checksum.
pub fn rules_out(rules: [Rule], marks: [Mark], edit allowance: Allowance) -> Bool {
  claim if result {
    every answer: Answer { not (obeys(answer, rules) and agrees(answer, marks)) }
  }

  if rules.all(rule => rule.checksum_weight == 0) { return false }

  weights = rules.map(rule => rule.checksum_weight)
  cell_weights = weigh_cells(rules, weights, marks.size)
  var known = 0, totals = Totals()
  for cell, weight in cell_weights {
    invariant every answer: Answer {
      if agrees(answer, marks) {
        totals.includes(weight_by_cells(answer, cell_weights, cell) - known)
      }
    }

    if marks[cell] is :filled { known += weight }
    if marks[cell] is :undecided and weight != 0 {
      if totals.run_count() > max_runs { return false }
      if not allowance.spend(steps_per_run * totals.run_count()) { return false }
      totals = totals.with_weight(weight)
    }
  }

  not totals.has(weigh_counts(rules, weights) - known)
}
