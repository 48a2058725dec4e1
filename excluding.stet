// Takes many terms out of a set at once.
//
// The terms are united first, since taking a sparse one out by itself can leave a billion pieces
// for a denser one to remove. Their union can be just as large where the set has no points, so
// they're trimmed to the set. But trimming a wide term takes a pass over the whole set, so it's put
// off for as long as uniting them is cheap.
part of blocks

// A union is cheap if it takes at most this many steps for each run of its terms.
const steps_per_run = 16

// The union of some terms. If it's trimmed, it has only those points that the set has too.
type Holes { blocks: Blocks, is_trimmed: Bool }

pub fn Blocks.without(self, terms: [Blocks]) -> Blocks {
  claim every point: List<Int> {
    result.holds(point) == (@holds(point) and not terms.any(term => term.holds(point)))
  }

  combine(:subtraction, self, @holes_of(terms).blocks)
}

fn Blocks.holes_of(self, terms: [Blocks]) -> Holes {
  claim every point: List<Int> {
    if @holds(point) {
      result.blocks.holds(point) == terms.any(term => term.holds(point))
    }
  }

  if terms.size <= 1 { return Holes { blocks: union_of(terms), is_trimmed: false } }
  half = terms.size / 2
  a = @holes_of(terms[..half])

  // If the set's runs are short, cutting them is cheap. So once half of its points are excluded,
  // the other terms only pass over what's left.
  if a.is_trimmed and @size <= steps_per_run * @run_count and a.blocks.size >= @size / 2 {
    left = combine(:subtraction, self, a.blocks)
    b = left.trim(left.holes_of(terms[half..]))
    return Holes { blocks: combine(:union, a.blocks, b), is_trimmed: true }
  }

  b = @holes_of(terms[half..])
  if not a.is_trimmed and not b.is_trimmed {
    var budget = min(@run_count, steps_per_run * terms.sum(term => term.run_count))
    if affords_union(edit budget, a.blocks, b.blocks) {
      return Holes { blocks: combine(:union, a.blocks, b.blocks), is_trimmed: false }
    }
  }

  Holes { blocks: combine(:union, @trim(a), @trim(b)), is_trimmed: true }
}

fn Blocks.trim(self, take holes: Holes) -> Blocks {
  if holes.is_trimmed { holes.blocks } else { combine(:intersection, holes.blocks, self) }
}

// Walks two trees as their union would, without cutting anything, and pays for the runs that it
// might make. It stops when the budget is spent. This only affects speed.
fn affords_union(edit budget: Int, left: Blocks, right: Blocks) -> Bool {
  budget -= most_pieces(left, right)
  if budget < 0 { return false }
  for branch in left.branches {
    for (at, _) in right.shared_with(branch.numbers) {
      if not affords_union(edit budget, branch.rest.value, right.branches[at].rest.value) {
        return false
      }
    }
  }

  true
}

// Estimates how many runs the first axis of a union has. A run is cut into interleaved ones, whose
// step is a multiple of all those that cut it.
fn most_pieces(left: Blocks, right: Blocks) -> Int {
  var runs = List<Run>()
  for branch in left.branches { runs.extend(branch.numbers.runs) }
  for branch in right.branches { runs.extend(branch.numbers.runs) }
  runs.sort_by_int(run => run.step)

  // Where all the numbers lead to the same rest, a run is only cut by those with smaller steps.
  var period = 1, pieces = 0
  if not (left.branches is [a] and right.branches is [b] and a.rest == b.rest) {
    for run in runs { period = common_period(period, run.step) }
  }

  for run in runs {
    period = common_period(period, run.step)
    pieces += min(run.size(), period / run.step)
  }

  pieces
}

// The least common multiple. One that's too large for an Int would cut a run into single numbers,
// as the largest Int does.
fn common_period(period: Int, step: Int) -> Int { period.saturating_mul(step / period.gcd(step)) }
