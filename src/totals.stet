// The totals that can be made by choosing among some weights. Weights that are close together give
// long runs of consecutive totals, so it's much quicker to keep the runs than each total.

data Run { low: Int, high: Int }

// The runs ascend, and don't touch.
pub type Totals { runs: List<Run> }

pub spec fn Totals.includes(self, total: Int) -> Bool { is_in(@runs, total) }

spec fn is_in(runs: [Run], total: Int) -> Bool {
  any run in runs { run.low <= total <= run.high }
}

// With no weights, the only total is 0.
pub fn Totals.new() -> Totals {
  claim result.includes(0)

  Totals { runs: [Run { low: 0, high: 0 }] }
}

pub fn Totals.run_count(self) -> Size { @runs.size }

pub fn Totals.has(self, total: Int) -> Bool {
  claim result == @includes(total)

  @runs.any(run => run.low <= total <= run.high)
}

// Returns the totals that can be made if this weight may be chosen too.
pub fn Totals.with_weight(self, weight: Int) -> Totals {
  claim every total: Int {
    if @includes(total) { result.includes(total) and result.includes(total + weight) }
  }

  var merged = List<Run>(), kept = 0, moved = 0
  merged.reserve(2 * @runs.size)
  while kept < @runs.size or moved < @runs.size {
    invariant every total: Int {
      if is_in(@runs[..kept], total) { is_in(merged, total) }
    }

    invariant every total: Int {
      if is_in(@runs[..moved], total) { is_in(merged, total + weight) }
    }

    if moved == @runs.size or (kept < @runs.size and @runs[kept].low <= @runs[moved].low + weight) {
      add_run(edit merged, @runs[kept])
      kept += 1
    } else {
      add_run(edit merged, Run { low: @runs[moved].low + weight, high: @runs[moved].high + weight })
      moved += 1
    }
  }

  Totals { runs: merged }
}

fn add_run(edit runs: List<Run>, run: Run) {
  claim every total: Int {
    if is_in(old runs, total) or run.low <= total <= run.high { is_in(runs, total) }
  }

  if runs.last() is some(last) and last.low <= run.low <= last.high + 1 {
    runs[runs.size - 1].high = max(last.high, run.high)
  } else {
    runs.push(run)
  }
}

test "the totals are just those of each choice of weights, in as few runs as can be" (
  weights: [i8; 8],
) {
  var totals = Totals(), listed = Set.of([0])
  for weight in weights {
    totals = totals.with_weight(weight)
    listed.extend(listed.map(total => total + weight))
  }

  for total in -1024..=1024 { expect totals.has(total) == listed.has(total) }
  expect totals.run_count() == listed.count(total => not listed.has(total + 1))
}
