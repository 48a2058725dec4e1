// Shows that exact ranks follow the order of points, and agree with the ranks that positions use.
part of blocks

proof fn count_grows(tree: Blocks, low: Int, high: Int) {
  require 0 <= low <= high <= 1 << 61
  claim count_below(tree.branches, low) <= count_below(tree.branches, high)
  decreases high - low

  if low < high {
    count_at(tree, low)
    count_grows(tree, low + 1, high)
  }
}

// What a point's first number says about its exact rank.
proof fn exact_rank_through(tree: Blocks, point: [Int]) {
  require point.size > 0, tree.holds(point)
  claim 0 <= point[0] < 1 << 61
  claim tree.after(point[0]) is some(tails)
    and tails.holds(point[1..])
    and count_below(tree.branches, point[0] + 1)
      == count_below(tree.branches, point[0]) + tails.exact_count()
  claim 0 <= count_below(tree.branches, point[0])
  claim Int(tree.ends_here) + count_below(tree.branches, point[0] + 1) <= tree.exact_count()

  count_at(tree, point[0])
  count_ends(tree)
  count_grows(tree, 0, point[0])
  count_grows(tree, point[0] + 1, 1 << 61)
}

pub proof fn exact_rank_is_in_range(tree: Blocks, point: [Int]) {
  require tree.holds(point)
  claim 0 <= tree.exact_rank(point) < tree.exact_count()
  decreases point.size

  if point.size > 0 {
    exact_rank_through(tree, point)
    if tree.after(point[0]) is some(tails) { exact_rank_is_in_range(tails, point[1..]) }
  } else {
    count_ends(tree)
    count_grows(tree, 0, 1 << 61)
  }
}

pub proof fn exact_ranks_are_in_order(tree: Blocks, a: [Int], b: [Int]) {
  require tree.holds(a), tree.holds(b), is_less(a, b)
  claim tree.exact_rank(a) < tree.exact_rank(b)
  decreases a.size

  exact_rank_through(tree, b)
  later = tree.after(b[0]) else return
  exact_rank_is_in_range(later, b[1..])
  if a.size > 0 {
    exact_rank_through(tree, a)
    sooner = tree.after(a[0]) else return
    if a[0] < b[0] {
      count_grows(tree, a[0] + 1, b[0])
    } else {
      exact_ranks_are_in_order(sooner, a[1..], b[1..])
    }
  }
}

// Between two numbers, the weights add up to the count, unless both are too many.
proof fn weights_agree(tree: Blocks, low: Int, high: Int) {
  require 0 <= low <= high <= 1 << 61

  spec weight = total_below(tree.index.entries(), high) - total_below(tree.index.entries(), low)
  spec count = count_below(tree.branches, high) - count_below(tree.branches, low)
  claim weight >= 0 and min(weight, too_many) == min(count, too_many)

  decreases high - low

  if low == high { return }
  weights_agree(tree, low + 1, high)
  count_at(tree, low)
  if tree.branches.find_where(branch => branch.numbers.has(low)) is some(at) {
    width_of_branch(tree, at, low)
    size_is_count(tree.branches[at].rest.value)
  } else {
    total_steps(tree.index.entries(), low)
    weight_of_branches(tree.branches, low)
    prove weight_at(tree.index.entries(), low) == weight_at(entries_of(tree.branches), low)
  }
}

proof fn weight_ends(tree: Blocks) {
  claim total_below(tree.index.entries(), 0) == 0
  claim total_below(tree.index.entries(), 1 << 61) == tree.index.weight()

  index.beyond_bounds(tree.index, 1 << 61)
}

pub proof fn rank_is_exact(tree: Blocks, point: [Int]) {
  require tree.holds(point)
  claim min(tree.rank(point), too_many) == min(tree.exact_rank(point), too_many)
  decreases point.size

  if point.size > 0
      and tree.branches.find_where(branch => branch.numbers.has(point[0])) is some(at) {
    rank_through(tree, at, point)
    count_ends(tree)
    weights_agree(tree, 0, point[0])
    rank_is_in_range(tree.branches[at].rest.value, point[1..])
    rank_is_exact(tree.branches[at].rest.value, point[1..])
  }
}

proof fn leads_on(tree: Blocks, at: Size, n: Int) {
  require at < tree.branches.size, tree.branches[at].numbers.has(n)
  claim 0 <= n < 1 << 61 and tree.after(n) == tree.branches[at].rest.value
}

spec fn is_stop(tree: Blocks, point: [Int]) -> Bool {
  (point.is_empty() and not tree.is_empty()) or point == [beyond] or tree.holds(point)
}

// The points before a stop are those with a lower rank.
proof fn stop_divides(tree: Blocks, stop: [Int]) {
  require is_stop(tree, stop)
  claim 0 <= tree.exact_rank(stop) <= tree.exact_count()
  claim (stop == [beyond]) == (tree.exact_rank(stop) == tree.exact_count())
  claim every point: List<Int> {
    if tree.holds(point) {
      is_less(point, stop) == (tree.exact_rank(point) < tree.exact_rank(stop))
    }
  } by {
    exact_rank_is_in_range(tree, point)
    is_shallow(tree, point)
    one_is_less(point, stop)
    if tree.holds(stop) and is_less(point, stop) { exact_ranks_are_in_order(tree, point, stop) }
  }

  count_ends(tree)
  is_inhabited(tree)
}

// Of a tree's points, some branches have just those that start with a number from `low` to `high`.
spec fn are_within(parts: [Branch], tree: Blocks, low: Int, high: Int) -> Bool {
  are_apart(parts)
    and (every part in parts {
      every n: Int {
        if part.numbers.has(n) { low <= n <= high }
      }
    })
    and every point: List<Int> {
      lead_to(parts, point) == (point.size > 0 and low <= point[0] <= high and tree.holds(point))
    }
}
