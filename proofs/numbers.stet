part of numbers

// Whether a run's members are among those of the series that passes through `first` in steps of
// `step`.
spec fn lies_on(part: Run, first: Int, step: Int) -> Bool {
  divides(step, part.first - first) and (part.first == part.last or divides(step, part.step))
}

pub spec fn members_below(runs: [Run], n: Int) -> Int { runs.sum(each => each.count_below(n)) }

pub proof fn members_below_counts(runs: [Run], n: Number) {
  claim members_below(runs, n + 1) == members_below(runs, n) + occurrences(runs, n)

  prove every each in runs {
    each.count_below(n + 1) == each.count_below(n) + Int(each.has(n))
  }
}

// The members of `whole` that the runs lack can only add up as the limit rises.
proof fn shortfall_grows(runs: [Run], whole: [Run], low: Int, high: Int) {
  require 0 <= low <= high <= 1 << 61,
    every n: Int { occurrences(runs, n) <= occurrences(whole, n) }
  claim members_below(whole, low) - members_below(runs, low)
    <= members_below(whole, high) - members_below(runs, high)
  decreases high - low

  if low < high {
    members_below_counts(runs, low)
    shortfall_grows(runs, whole, low + 1, high)
  }
}

// Runs that lie inside `whole`, and have as many members as it does, have all of its members.
proof fn fills(runs: [Run], whole: [Run], n: Int) {
  require every m: Int { occurrences(runs, m) <= occurrences(whole, m) },
    whole.sum(each => each.size()) == runs.sum(each => each.size())
  require Int.min_value() <= n <= Int.max_value()
  claim occurrences(runs, n) == occurrences(whole, n)

  if 0 <= n < 1 << 61 {
    shortfall_grows(runs, whole, 0, n)
    shortfall_grows(runs, whole, n + 1, 1 << 61)
    members_below_counts(runs, n)
  }
}

proof fn members_lie_on(runs: [Run], first: Int, step: Int, n: Int) {
  require every each in runs { lies_on(each, first, step) }, Int.min_value() <= n <= Int.max_value()
  claim if covers(runs, n) { divides(step, n - first) }

  if runs.first_where(each => each.has(n)) is some(part) and part.first < part.last {
    run.divides_onward(step, part.step, n - part.first)
    run.add_multiples(step, n - part.first, part.first - first)
  }
}

// Runs that lie inside `whole` have all of its members just when they have as many.
proof fn sizes_tell(runs: [Run], whole: Run) {
  require every m: Int { occurrences(runs, m) <= Int(whole.has(m)) }
  claim (whole.size() == runs.sum(each => each.size())) == every n: Int {
    if whole.has(n) { covers(runs, n) }
  }

  if whole.size() == runs.sum(each => each.size()) {
    prove every n: Int { occurrences(runs, n) == Int(whole.has(n)) } by { fills(runs, [whole], n) }
  } else if every n: Int { occurrences(runs, n) == Int(whole.has(n)) } {
    no_shortfall(runs, whole, 1 << 61)
  }
}

proof fn no_shortfall(runs: [Run], whole: Run, limit: Int) {
  require 0 <= limit <= 1 << 61, every n: Int { occurrences(runs, n) == Int(whole.has(n)) }
  claim whole.count_below(limit) == members_below(runs, limit)
  decreases limit

  if limit > 0 {
    members_below_counts(runs, limit - 1)
    no_shortfall(runs, whole, limit - 1)
  }
}

// Whether `left` is the runs without the holes.
spec fn is_carved(left: [Run], runs: [Run], holes: [Run]) -> Bool {
  every n: Int {
    occurrences(left, n) == if covers(holes, n) { 0 } else { occurrences(runs, n) }
  }
}

spec fn most_runs_in(groups: [Group]) -> Int {
  groups.max_by(group => group.runs.size)?.runs.size else 0
}
