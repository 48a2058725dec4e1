// Judges whether two trees are cheap to combine, before anything is cut. Steps can cut a few runs
// into billions, so a caller that has another way asks here first. This only affects speed.
part of blocks

// Work is cheap if it takes at most this many steps for each run that goes in.
const steps_per_run = 16

// Whether combining two trees should take at most `budget` steps. The estimate is of their union,
// and stands in for a subtraction too, which walks the same pairs of branches.
fn affords_combining(budget: Int, left: Blocks, right: Blocks) -> Bool {
  var unspent = budget
  pay_for_pieces(edit unspent, left, right)
}

// Walks two trees as `combine` would, and pays for the runs that it might make. Returns false as
// soon as the budget is spent.
fn pay_for_pieces(edit budget: Int, left: Blocks, right: Blocks) -> Bool {
  budget -= most_pieces(left, right)
  if budget < 0 { return false }
  for branch in left.branches {
    for (at, _) in right.shared_with(branch.numbers) {
      if not pay_for_pieces(edit budget, branch.rest.value, right.branches[at].rest.value) {
        return false
      }
    }
  }

  true
}

// Estimates how many runs the first axis of a union has. A run is cut into interleaved ones, whose
// step is a multiple of all those that cut it.
fn most_pieces(left: Blocks, right: Blocks) -> Int {
  var runs = List<Run>()
  for branch in left.branches { runs.extend(branch.numbers.runs) }
  for branch in right.branches { runs.extend(branch.numbers.runs) }
  runs.sort_by_int(run => run.step)

  // Where all the numbers lead to the same rest, a run is only cut by those with smaller steps.
  var period = 1, pieces = 0
  if not (left.branches is [a] and right.branches is [b] and a.rest == b.rest) {
    for run in runs { period = common_period(period, run.step) }
  }

  for run in runs {
    period = common_period(period, run.step)
    pieces += min(run.size(), period / run.step)
  }

  pieces
}

// The least common multiple. One that's too large for an Int would cut a run into single numbers,
// as the largest Int does.
fn common_period(period: Int, step: Int) -> Int { period.saturating_mul(step / period.gcd(step)) }
