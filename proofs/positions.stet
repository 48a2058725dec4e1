// Shows that ranks number a set's points from 0 up, with no repeats.
part of blocks

spec fn weight_at(entries: [Entry], n: Int) -> Int {
  entries.sum(entry => if entry.run.has(n) { entry.weight } else { 0 })
}

proof fn total_steps(entries: [Entry], n: Number) {
  claim total_below(entries, n + 1) == total_below(entries, n) + weight_at(entries, n)

  if entries.last() is some(last) {
    total_steps(entries[..entries.size - 1], n)
    run.count_below_counts(last.run, n)
  }
}

proof fn total_grows(entries: [Entry], low: Int, high: Int) {
  require 0 <= low <= high <= 1 << 61
  claim total_below(entries, low) <= total_below(entries, high)
  decreases high - low

  if low < high { total_grows(entries, low + 1, high) }
}

proof fn total_is_bounded(tree: Blocks, n: Int) {
  require 0 <= n <= 1 << 61
  claim 0 <= total_below(tree.index.entries(), n) <= tree.index.weight()

  index.beyond_bounds(tree.index, 1 << 61)
  total_grows(tree.index.entries(), n, 1 << 61)
}

proof fn weight_of_branches(branches: [Branch], n: Number) {
  require branches.size <= 1 << 56
  claim weight_at(entries_of(branches), n)
    == branches.sum(branch => if branch.numbers.has(n) { branch.rest.size } else { 0 })

  if branches.last() is some(last) { weight_of_branches(branches[..branches.size - 1], n) }
}

// A number takes as many positions as its branch's rest has points.
proof fn width_of_branch(tree: Blocks, at: Size, n: Int) {
  require at < tree.branches.size, tree.branches[at].numbers.has(n)
  claim 0 <= n < 1 << 61
  claim total_below(tree.index.entries(), n + 1)
    == total_below(tree.index.entries(), n) + tree.branches[at].rest.size

  total_steps(tree.index.entries(), n)
  weight_of_branches(tree.branches, n)
  prove weight_at(tree.index.entries(), n) == weight_at(entries_of(tree.branches), n)
  prove every i, branch in tree.branches { branch.numbers.has(n) == (i == at) }
}

proof fn rank_through(tree: Blocks, at: Size, point: [Int]) {
  require point.size > 0, at < tree.branches.size, tree.branches[at].numbers.has(point[0])
  claim 0 <= point[0] < 1 << 61
  claim tree.holds(point) == tree.branches[at].rest.holds(point[1..])
  claim tree.rank(point)
    == Int(tree.ends_here)
      + total_below(tree.index.entries(), point[0])
      + tree.branches[at].rest.rank(point[1..])

  prove every i, branch in tree.branches { branch.numbers.has(point[0]) == (i == at) }
}

pub proof fn rank_is_in_range(tree: Blocks, point: [Int]) {
  require tree.holds(point)
  claim 0 <= tree.rank(point) and (tree.rank(point) < tree.size or tree.size == too_many)
  decreases point.size

  total_is_bounded(tree, 0)
  if point.size > 0
      and tree.branches.find_where(branch => branch.numbers.has(point[0])) is some(at) {
    rank_through(tree, at, point)
    width_of_branch(tree, at, point[0])
    total_is_bounded(tree, point[0] + 1)
    rank_is_in_range(tree.branches[at].rest.value, point[1..])
  }
}

pub proof fn ranks_differ(tree: Blocks, a: [Int], b: [Int]) {
  require tree.holds(a), tree.holds(b), tree.rank(a) == tree.rank(b), tree.rank(a) < too_many
  claim a == b
  decreases a.size

  if a.size > 0 { rank_is_in_branch(tree, a) }
  if b.size > 0 { rank_is_in_branch(tree, b) }
  if a.size > 0 and b.size > 0 {
    if a[0] < b[0] { total_grows(tree.index.entries(), a[0] + 1, b[0]) }
    if b[0] < a[0] { total_grows(tree.index.entries(), b[0] + 1, a[0]) }
    if tree.branches.find_where(branch => branch.numbers.has(a[0])) is some(at) {
      rank_through(tree, at, a)
      rank_through(tree, at, b)
      ranks_differ(tree.branches[at].rest.value, a[1..], b[1..])
    }
  }
}

proof fn rank_is_in_branch(tree: Blocks, point: [Int]) {
  require tree.holds(point), point.size > 0, tree.rank(point) < too_many
  claim 0 <= point[0] < 1 << 61
  claim 0
    <= total_below(tree.index.entries(), point[0])
    <= tree.rank(point) - Int(tree.ends_here)
    < total_below(tree.index.entries(), point[0] + 1)

  if tree.branches.find_where(branch => branch.numbers.has(point[0])) is some(at) {
    rank_through(tree, at, point)
    width_of_branch(tree, at, point[0])
    total_is_bounded(tree, point[0])
    rank_is_in_range(tree.branches[at].rest.value, point[1..])
  }
}

pub proof fn ranks_are_in_order(tree: Blocks, a: [Int], b: [Int]) {
  require tree.holds(a), tree.holds(b), is_less(a, b), tree.rank(b) < too_many
  claim tree.rank(a) < tree.rank(b)
  decreases a.size

  rank_is_in_branch(tree, b)
  if a.size > 0 and tree.branches.find_where(branch => branch.numbers.has(a[0])) is some(at) {
    rank_through(tree, at, a)
    total_is_bounded(tree, a[0])
    if a[0] < b[0] {
      width_of_branch(tree, at, a[0])
      total_grows(tree.index.entries(), a[0] + 1, b[0])
      rank_is_in_range(tree.branches[at].rest.value, a[1..])
    } else {
      rank_through(tree, at, b)
      ranks_are_in_order(tree.branches[at].rest.value, a[1..], b[1..])
    }
  }
}

pub proof fn one_is_less(a: [Int], b: [Int]) {
  claim Int(is_less(a, b)) + Int(a == b) + Int(is_less(b, a)) == 1

  if a.size > 0 and b.size > 0 { one_is_less(a[1..], b[1..]) }
}
