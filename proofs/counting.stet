// Shows that the exact count agrees with positions, and that only a set's own points add up to it.
part of blocks

// What the numbers below n add to the count.
spec fn count_below(branches: [Branch], n: Int) -> Int {
  branches.sum(branch => numbers.members_below(branch.numbers.runs, n) * branch.rest.exact_count())
}

proof fn count_steps(branches: [Branch], n: Number) {
  claim count_below(branches, n + 1)
    == count_below(branches, n)
      + branches.sum(branch => if branch.numbers.has(n) { branch.rest.exact_count() } else { 0 })

  if branches.last() is some(last) {
    count_steps(branches[..branches.size - 1], n)
    numbers.members_below_counts(last.numbers.runs, n)
  }
}

proof fn count_ends(tree: Blocks) {
  claim count_below(tree.branches, 0) == 0
  claim Int(tree.ends_here) + count_below(tree.branches, 1 << 61) == tree.exact_count()

  prove every branch in tree.branches {
    numbers.members_below(branch.numbers.runs, 0) == 0
      and numbers.members_below(branch.numbers.runs, 1 << 61) == branch.numbers.size
  }
}

// The tails of the points that start with n.
spec fn Blocks.after(self, n: Int) -> Blocks? {
  at = try @branches.find_where(branch => branch.numbers.has(n))
  @branches[at].rest.value
}

proof fn count_at(tree: Blocks, n: Number) {
  claim count_below(tree.branches, n + 1)
    == count_below(tree.branches, n)
      + if tree.after(n) is some(tails) { tails.exact_count() } else { 0 }
  claim if tree.after(n) is some(tails) { tails.depth < tree.depth and not tails.is_empty() }
  claim every point: List<Int> {
    if point.size > 0 and point[0] == n {
      tree.holds(point) == (tree.after(n) is some(tails) and tails.holds(point[1..]))
    }
  }

  count_steps(tree.branches, n)
  if tree.branches.find_where(branch => branch.numbers.has(n)) is some(at) {
    prove every i, branch in tree.branches { branch.numbers.has(n) == (i == at) }
  }
}

proof fn weight_is_count(branches: [Branch]) {
  require branches.size <= 1 << 56
  claim total_below(entries_of(branches), 1 << 61)
    == branches.sum(branch => branch.numbers.size * branch.rest.size)

  if branches.last() is some(last) and Size.of(branches.size - 1) is some(at) {
    weight_is_count(branches[..at])
    weight_of_runs(last.numbers.runs, at, last.rest.size)
  }
}

proof fn weight_of_runs(runs: [Run], at: Size, weight: Tally) {
  claim total_below(runs.map(each => Entry { run: each, branch: at, weight }), 1 << 61)
    == runs.sum(each => each.size()) * weight

  if runs.size > 0 { weight_of_runs(runs[..runs.size - 1], at, weight) }
}

proof fn capped_sums(branches: [Branch]) {
  require every branch in branches { branch.rest.size == min(branch.rest.exact_count(), too_many) }
  claim branches.sum(branch => branch.numbers.size * branch.rest.size) >= 0
  claim min(branches.sum(branch => branch.numbers.size * branch.rest.size), too_many)
    == min(branches.sum(branch => branch.numbers.size * branch.rest.exact_count()), too_many)

  if branches.size > 0 { capped_sums(branches[..branches.size - 1]) }
}

pub proof fn size_is_count(tree: Blocks) {
  claim tree.size == min(tree.exact_count(), too_many)

  prove every branch in tree.branches {
    branch.rest.size == min(branch.rest.exact_count(), too_many)
  } by {
    size_is_count(branch.rest.value)
  }

  index.beyond_bounds(tree.index, 1 << 61)
  weight_is_count(tree.branches)
  capped_sums(tree.branches)
}

pub spec fn Blocks.some_point(self) -> [Int] {
  if @ends_here or @branches.is_empty() { return [] }
  first = @branches[0].numbers.runs.first() else return []
  [Int(first.first)] + @branches[0].rest.some_point()
}

pub proof fn is_inhabited(tree: Blocks) {
  claim tree.is_empty() == (tree.exact_count() == 0)
  claim tree.is_empty() or tree.holds(tree.some_point())

  claim tree.some_point().size <= tree.depth and every n in tree.some_point() { 0 <= n < 1 << 61 }

  if tree.branches.size > 0 {
    first = tree.branches[0]
    is_inhabited(first.rest.value)
    prove first.numbers.size > 0
    prove first.numbers.size * first.rest.exact_count() > 0
    sum_without(tree.branches, 0, branch => branch.numbers.size * branch.rest.exact_count())
    prove tree.branches.without(0).sum(branch => branch.numbers.size * branch.rest.exact_count())
      >= 0
  }
}

pub proof fn is_shallow(tree: Blocks, point: [Int]) {
  require tree.holds(point)
  claim point.size <= tree.depth and every n in point { 0 <= n < 1 << 61 }
  decreases point.size

  if point.size > 0
      and tree.branches.find_where(branch => branch.numbers.has(point[0])) is some(at) {
    is_shallow(tree.branches[at].rest.value, point[1..])
  }
}

pub spec fn is_within(a: Blocks, b: Blocks) -> Bool {
  every point: List<Int> {
    if a.holds(point) { b.holds(point) }
  }
}

spec fn is_within_below(a: Blocks, b: Blocks, n: Int) -> Bool {
  every point: List<Int> {
    if point.size > 0 and point[0] < n and a.holds(point) { b.holds(point) }
  }
}

// A part of a set is no larger than the set, and is only as large if it's all of it.
pub proof fn part_is_smaller(part: Blocks, whole: Blocks) {
  require is_within(part, whole)
  claim part.exact_count() <= whole.exact_count()
  claim if part.exact_count() == whole.exact_count() { is_within(whole, part) }
  decreases (Int(part.depth), (1 << 61) + 1)

  count_ends(part)
  count_ends(whole)
  part_is_smaller_below(part, whole, 1 << 61)
  prove if part.holds([]) { whole.holds([]) }
}

proof fn part_is_smaller_below(part: Blocks, whole: Blocks, end: Int) {
  require is_within(part, whole), 0 <= end <= 1 << 61
  claim count_below(part.branches, end) <= count_below(whole.branches, end)
  claim if count_below(part.branches, end) == count_below(whole.branches, end) {
    is_within_below(whole, part, end)
  }

  decreases (Int(part.depth), end)

  n = Number.of(end - 1) else return
  part_is_smaller_below(part, whole, n)
  (inner, outer) = (part.after(n), whole.after(n))
  count_at(part, n)
  count_at(whole, n)
  if inner is some(tails) {
    rests_are_within(part, whole, n)
    if outer is some(all_tails) { part_is_smaller(tails, all_tails) }
  } else if outer is some(all_tails) {
    is_inhabited(all_tails)
  }
}

proof fn rests_are_within(part: Blocks, whole: Blocks, n: Number) {
  require is_within(part, whole)
  claim if part.after(n) is some(tails) {
    whole.after(n) is some(all_tails) and is_within(tails, all_tails)
  }

  tails = part.after(n) else return
  count_at(part, n)
  count_at(whole, n)
  is_inhabited(tails)
  prove every tail: List<Int> {
    if tails.holds(tail) { whole.holds([n] + tail) }
  } by {
    is_shallow(tails, tail)
  }
}
