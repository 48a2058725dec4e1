// Shows that a census's layers keep count, as trees are turned into tokens and united.
part of blocks

spec fn total_under(sources: [Source], head: [Int]) -> Int {
  sources.sum(source => source.count_under(head))
}

// Whether every tail starts with a number from `low` to `high`.
spec fn is_tagged(tree: Blocks, depth: Int, low: Int, high: Int) -> Bool {
  every point: List<Int> {
    if tree.holds(point) { 0 <= depth < point.size and low <= point[depth] <= high }
  }
}

spec fn size_of(tree: Blocks?) -> Int { tree?.exact_count() else 0 }

spec fn has_in(tree: Blocks?, point: [Int]) -> Bool { tree is some(found) and found.holds(point) }

spec fn next_in(tree: Blocks?, n: Int) -> Blocks? { (try tree).after(n) }

spec fn below_in(tree: Blocks?, n: Int) -> Int {
  if tree is some(found) { count_below(found.branches, n) } else { 0 }
}

spec fn height_of(tree: Blocks?) -> Int {
  if tree is some(found) { Int(found.depth) + 1 } else { 0 }
}

// Whether `both` has the points of two trees that have none in common.
spec fn is_sum(both: Blocks?, a: Blocks?, b: Blocks?) -> Bool {
  every point: List<Int> {
    Int(has_in(both, point)) == Int(has_in(a, point)) + Int(has_in(b, point))
  }
}

proof fn step_in(tree: Blocks?, n: Number) {
  claim below_in(tree, n + 1) == below_in(tree, n) + size_of(next_in(tree, n))
  claim height_of(next_in(tree, n)) <= max(height_of(tree) - 1, 0)
  claim every point: List<Int> {
    if point.size > 0 and point[0] == n {
      has_in(tree, point) == has_in(next_in(tree, n), point[1..])
    }
  }

  claim every tail: List<Int> {
    if has_in(next_in(tree, n), tail) { tail.size <= 255 }
  } by {
    if next_in(tree, n) is some(tails) { is_shallow(tails, tail) }
  }

  if tree is some(found) { count_at(found, n) }
}

proof fn ends_in(tree: Blocks?) {
  claim below_in(tree, 0) == 0 and size_of(tree) == Int(has_in(tree, [])) + below_in(tree, 1 << 61)

  if tree is some(found) { count_ends(found) }
}

proof fn rests_add_up(both: Blocks?, a: Blocks?, b: Blocks?, n: Number) {
  require is_sum(both, a, b)
  claim is_sum(next_in(both, n), next_in(a, n), next_in(b, n))

  step_in(both, n)
  step_in(a, n)
  step_in(b, n)
  prove every tail: List<Int> {
    Int(has_in(next_in(both, n), tail))
      == Int(has_in(next_in(a, n), tail)) + Int(has_in(next_in(b, n), tail))
  } by {
    if tail.size <= 255 {
      prove Int(has_in(both, [n] + tail)) == Int(has_in(a, [n] + tail)) + Int(has_in(b, [n] + tail))
    }
  }
}

proof fn sizes_add_up(both: Blocks?, a: Blocks?, b: Blocks?, height: Int) {
  require is_sum(both, a, b),
    height_of(both) <= height,
    height_of(a) <= height,
    height_of(b) <= height
  claim size_of(both) == size_of(a) + size_of(b)
  decreases (height, (1 << 61) + 1)

  if height <= 0 { return }
  ends_in(both)
  sizes_add_up_below(both, a, b, height, 1 << 61)
}

proof fn sizes_add_up_below(both: Blocks?, a: Blocks?, b: Blocks?, height: Int, end: Int) {
  require is_sum(both, a, b),
    height_of(both) <= height,
    height_of(a) <= height,
    height_of(b) <= height
  require height > 0, 0 <= end <= 1 << 61
  claim below_in(both, end) == below_in(a, end) + below_in(b, end)
  decreases (height, end)

  if Number.of(end - 1) is some(n) {
    sizes_add_up_below(both, a, b, height, n)
    step_in(both, n)
    step_in(a, n)
    step_in(b, n)
    rests_add_up(both, a, b, n)
    sizes_add_up(next_in(both, n), next_in(a, n), next_in(b, n), height - 1)
  } else {
    ends_in(both)
    ends_in(a)
    ends_in(b)
  }
}

spec fn count_in(tree: Blocks?, head: [Int]) -> Int {
  if tree is some(found) { found.count_under(head) } else { 0 }
}

proof fn count_through(tree: Blocks?, head: [Int]) {
  require head.size > 0
  claim count_in(tree, head) == count_in(next_in(tree, head[0]), head[1..])
  claim next_in(tree, head[0]) is none or 0 <= head[0] < 1 << 61
}

proof fn counts_add_up(both: Blocks?, a: Blocks?, b: Blocks?, head: [Int]) {
  require is_sum(both, a, b)
  claim count_in(both, head) == count_in(a, head) + count_in(b, head)
  decreases head.size

  if head.is_empty() {
    sizes_add_up(both, a, b, 256)
    return
  }

  count_through(both, head)
  if Number.of(head[0]) is some(n) {
    rests_add_up(both, a, b, n)
    counts_add_up(next_in(both, n), next_in(a, n), next_in(b, n), head[1..])
  }
}

// A tree that's made from some parts has their counts under each head.
proof fn counts_like(tree: Blocks, parts: [Branch], head: [Int]) {
  require head.size > 0, are_apart(parts), is_made_of(tree, parts)
  require Int.min_value() <= head[0] <= Int.max_value()
  claim every part in parts {
    if part.numbers.has(head[0]) { tree.count_under(head) == part.rest.count_under(head[1..]) }
  }

  claim (any part in parts { part.numbers.has(head[0]) }) or tree.count_under(head) == 0 by {
    if tree.branches.find_where(each => each.numbers.has(head[0])) is some(at) {
      prove offers(tree.branches, head[0], tree.branches[at].rest.value)
    }
  }
}

spec fn is_made_of(tree: Blocks, parts: [Branch]) -> Bool {
  every n: Int {
    every rest: Blocks {
      offers(tree.branches, n, rest) == (offers(parts, n, rest) and not rest.is_empty())
    }
  }
}

// Numbers that each lead to as many points add up to their product.
proof fn count_over(tree: Blocks, low: Int, high: Int, each: Int) {
  require 0 <= low <= high <= 1 << 61
  require every n: Number {
    if low <= n < high { tree.count_under([n]) == each }
  }

  claim count_below(tree.branches, high) == count_below(tree.branches, low) + (high - low) * each
  decreases high - low

  if low < high {
    count_at(tree, low)
    prove tree.count_under([low]) == size_of(tree.after(low))
    count_over(tree, low + 1, high, each)
  }
}

spec fn have_tokens_for(parts: [Branch], branches: [Branch], depth: Int, tag: Int) -> Bool {
  parts.size == branches.size and every at, part in parts {
    part.numbers == branches[at].numbers
      and is_tagged(part.rest.value, depth, tag, tag)
      and every head: List<Int> {
        if head.size == depth {
          part.rest.count_under(head) == branches[at].rest.count_under(head)
        }
      }
  }
}

proof fn tokens_keep_count(tree: Blocks, parts: [Branch], source: Blocks, depth: Int, tag: Int) {
  require depth > 0, have_tokens_for(parts, source.branches, depth - 1, tag)
  require are_apart(parts), is_made_of(tree, parts)
  require every point: List<Int> { tree.holds(point) == lead_to(parts, point) }
  claim is_tagged(tree, depth, tag, tag)
  claim every head: List<Int> {
    if head.size == depth { tree.count_under(head) == source.count_under(head) }
  } by {
    counts_like(tree, parts, head)
    if source.branches.find_where(branch => branch.numbers.has(head[0])) is some(at) {
      prove parts[at].rest.count_under(head[1..]) == source.branches[at].rest.count_under(head[1..])
    }
  }
}
