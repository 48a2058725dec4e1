part of blocks

spec fn Branch.offers(self, n: Int, rest: Blocks) -> Bool {
  @numbers.has(n) and @rest.value == rest
}

// Whether one of the branches goes from the number n to `rest`.
spec fn offers(branches: [Branch], n: Int, rest: Blocks) -> Bool {
  any branch in branches { branch.offers(n, rest) }
}

// Whether one of the branches has the point.
pub spec fn lead_to(branches: [Branch], point: [Int]) -> Bool {
  point.size > 0 and any branch in branches {
    branch.numbers.has(point[0]) and branch.rest.holds(point[1..])
  }
}

// No number is in two branches.
pub spec fn are_apart(branches: [Branch]) -> Bool {
  every i, a in branches {
    every j, b in branches {
      every n: Int {
        if a.numbers.has(n) and b.numbers.has(n) { i == j }
      }
    }
  }
}

// No number leads to two different rests.
spec fn agree(branches: [Branch]) -> Bool {
  every a in branches {
    every b in branches {
      every n: Int {
        if a.numbers.has(n) and b.numbers.has(n) { a.rest == b.rest }
      }
    }
  }
}

pub spec fn fits(axes: [Numbers], point: [Int]) -> Bool {
  point.size == axes.size and every at, numbers in axes { numbers.has(point[at]) }
}

spec fn entries_of(branches: [Branch]) -> [Entry] {
  last = branches.last() else return []
  at = Size.of(branches.size - 1) else return []
  entries_of(branches[..at])
    + last.numbers.runs.map(each => Entry { run: each, branch: at, weight: last.rest.size })
}

proof fn entries_lead(branches: [Branch], n: Int, at: Int) {
  require branches.size <= 1 << 56
  claim leads_to(entries_of(branches), n, at)
    == (0 <= at < branches.size and branches[at].numbers.has(n))

  if branches.size > 0 { entries_lead(branches[..branches.size - 1], n, at) }
}

proof fn index_leads(tree: Blocks, n: Int) {
  claim every at: Size {
    leads_to(tree.index.entries(), n, at)
      == (at < tree.branches.size and tree.branches[at].numbers.has(n))
  }

  prove every at: Size {
    leads_to(tree.index.entries(), n, at)
      == (at < tree.branches.size and tree.branches[at].numbers.has(n))
  } by {
    entries_lead(tree.branches, n, at)
  }
}

proof fn same_offers(a: [Branch], b: [Branch], point: List<Int>) {
  require point.size > 0
  require every rest: Blocks {
    offers(a, point[0], rest) == (offers(b, point[0], rest) and not rest.is_empty())
  }

  claim lead_to(a, point) == lead_to(b, point)
}

spec fn is_combined(tree: Blocks, operation: Operation, left: Blocks, right: Blocks) -> Bool {
  every point: List<Int> {
    tree.holds(point) == keeps(operation, left.holds(point), right.holds(point))
  }
}

// Whether a rest is what its origin says.
spec fn comes_from(
  rest: Blocks,
  origin: Origin,
  operation: Operation,
  left: Blocks,
  right: Blocks,
) -> Bool {
  branch =
    (if origin.side == :left { left } else { right }).branches.get(origin.at) else return false
  change = origin.change else return rest == branch.rest.value
  is_combined(rest, operation, branch.rest.value, change.value)
}

spec fn are_known(
  known: Map<Origin, Frozen<Blocks>>,
  operation: Operation,
  left: Blocks,
  right: Blocks,
) -> Bool {
  every origin, rest in known { comes_from(rest.value, origin, operation, left, right) }
}

spec fn go_by(overlaps: [Overlap], known: Map<Origin, Frozen<Blocks>>) -> Bool {
  every overlap in overlaps {
    if overlap.origin is some(origin) { known.get(origin) == overlap.outcome.rest }
  }
}

// Overlaps that have the same origin have the same rest.
spec fn origins_agree(overlaps: [Overlap]) -> Bool {
  every a in overlaps {
    every b in overlaps {
      if a.origin is not none and a.origin == b.origin { a.outcome.rest == b.outcome.rest }
    }
  }
}

spec fn is_overlap(operation: Operation, left: Blocks, right: Blocks, overlap: Overlap) -> Bool {
  if overlap.left >= left.branches.size or overlap.right >= right.branches.size { return false }
  a = left.branches[overlap.left]
  b = right.branches[overlap.right]
  (every n: Int {
    overlap.outcome.numbers.has(n) == (a.numbers.has(n) and b.numbers.has(n))
  })
    and (not overlap.stays(:left) or overlap.outcome.rest == a.rest)
    and (not overlap.stays(:right) or overlap.outcome.rest == b.rest)
    and every point: List<Int> {
      overlap.outcome.rest.holds(point)
        == keeps(operation, a.rest.holds(point), b.rest.holds(point))
    }
}

// Whether these are all the overlaps of the first `count` branches on the left, each once.
spec fn are_overlaps(
  operation: Operation,
  left: Blocks,
  right: Blocks,
  overlaps: [Overlap],
  count: Int,
) -> Bool {
  (every overlap in overlaps {
    overlap.left < count and is_overlap(operation, left, right, overlap)
  })
    and (every i, a in overlaps {
      every j, b in overlaps {
        if a.left == b.left and a.right == b.right { i == j }
      }
    })
    and every i, a in left.branches {
      every j, b in right.branches {
        every n: Int {
          if i < count and a.numbers.has(n) and b.numbers.has(n) {
            any overlap in overlaps { overlap.left == i and overlap.right == j }
          }
        }
      }
    }
}

spec fn changes(outcomes: [(Size, Branch)], at: Int, branch: Branch, n: Int) -> Bool {
  any outcome in outcomes {
    outcome.0 == at and outcome.1.rest != branch.rest and outcome.1.numbers.has(n)
  }
}

spec fn is_changed(outcomes: [(Size, Branch)], n: Int, rest: Blocks) -> Bool {
  any outcome in outcomes { outcome.1.numbers.has(n) and outcome.1.rest.value != rest }
}

spec fn leads_elsewhere(overlaps: [Overlap], n: Int, rest: Blocks) -> Bool {
  any overlap in overlaps {
    overlap.outcome.numbers.has(n) and overlap.outcome.rest.value != rest
  }
}

proof fn three_sources(
  operation: Operation,
  left: Blocks,
  right: Blocks,
  overlaps: [Overlap],
  n: Int,
  rest: Blocks,
) {
  require are_overlaps(operation, left, right, overlaps, left.branches.size),
    Int.min_value() <= n <= Int.max_value()
  claim should_offer(operation, left, right, overlaps, n, rest)
    == ((any overlap in overlaps {
      overlap.outcome.offers(n, rest) and needs_part(operation, left, right, overlap)
    })
      or (keeps(operation, true, false)
        and offers(left.branches, n, rest)
        and not leads_elsewhere(overlaps, n, rest))
      or (keeps(operation, false, true)
        and offers(right.branches, n, rest)
        and not leads_elsewhere(overlaps, n, rest)))
}

// Whichever part has a point's first number decides whether the point is there.
proof fn decided_by(branches: [Branch], branch: Branch, point: List<Int>) {
  require point.size > 0, agree(branches), offers(branches, point[0], branch.rest.value)
  claim lead_to(branches, point) == branch.rest.holds(point[1..])
}

// A number that both sets have leads to its outcome, and any other stays as it was or is dropped.
spec fn should_offer(
  operation: Operation,
  left: Blocks,
  right: Blocks,
  overlaps: [Overlap],
  n: Int,
  rest: Blocks,
) -> Bool {
  if any overlap in overlaps { overlap.outcome.numbers.has(n) } {
    any overlap in overlaps { overlap.outcome.offers(n, rest) }
  } else {
    (keeps(operation, true, false) and offers(left.branches, n, rest))
      or (keeps(operation, false, true) and offers(right.branches, n, rest))
  }
}

proof fn parts_agree(
  operation: Operation,
  left: Blocks,
  right: Blocks,
  overlaps: [Overlap],
  parts: [Branch],
) {
  require are_overlaps(operation, left, right, overlaps, left.branches.size)
  require every n: Int {
    every rest: Blocks {
      offers(parts, n, rest) == should_offer(operation, left, right, overlaps, n, rest)
    }
  }

  claim agree(parts)

  prove every a in parts {
    every b in parts {
      every n: Int {
        if a.numbers.has(n) and b.numbers.has(n) { a.rest == b.rest }
      }
    }
  } by {
    one_outcome(operation, left, right, overlaps, n, a.rest.value, b.rest.value)
  }
}

proof fn parts_combine(
  operation: Operation,
  left: Blocks,
  right: Blocks,
  overlaps: [Overlap],
  parts: [Branch],
  point: List<Int>,
) {
  require are_overlaps(operation, left, right, overlaps, left.branches.size),
    point.size > 0,
    agree(parts)
  require every rest: Blocks {
    offers(parts, point[0], rest) == should_offer(operation, left, right, overlaps, point[0], rest)
  }

  claim lead_to(parts, point) == keeps(operation, left.holds(point), right.holds(point))

  n = point[0]
  prove left.holds(point) == lead_to(left.branches, point)
    and right.holds(point) == lead_to(right.branches, point)
  if overlaps.first_where(overlap => overlap.outcome.numbers.has(n)) is some(overlap) {
    prove is_overlap(operation, left, right, overlap)
    prove offers(parts, n, overlap.outcome.rest.value)
    decided_by(left.branches, left.branches[overlap.left], point)
    decided_by(right.branches, right.branches[overlap.right], point)
  } else {
    prove not (left.holds(point) and right.holds(point))
    prove every part in parts {
      if part.numbers.has(n) { offers(parts, n, part.rest.value) }
    }

    prove every branch in left.branches {
      if branch.numbers.has(n) { offers(left.branches, n, branch.rest.value) }
    }

    prove every branch in right.branches {
      if branch.numbers.has(n) { offers(right.branches, n, branch.rest.value) }
    }
  }
}

proof fn one_outcome(
  operation: Operation,
  left: Blocks,
  right: Blocks,
  overlaps: [Overlap],
  n: Int,
  a: Blocks,
  b: Blocks,
) {
  require are_overlaps(operation, left, right, overlaps, left.branches.size),
    Int.min_value() <= n <= Int.max_value()
  claim if should_offer(operation, left, right, overlaps, n, a)
      and should_offer(operation, left, right, overlaps, n, b) {
    a == b
  }

  prove every x in overlaps {
    every y in overlaps {
      if x.outcome.numbers.has(n) and y.outcome.numbers.has(n) { x == y }
    }
  }
}

spec fn has_point(points: [[Int]], first: Int, tail: [Int]) -> Bool {
  any point in points { point.size > 0 and point[0] == first and point[1..] == tail }
}

proof fn entries_lead_once(branches: [Branch], n: Int, at: Int) {
  require branches.size <= 1 << 56, Int.min_value() <= n <= Int.max_value()
  claim times_led(entries_of(branches), n, at)
    == Int(0 <= at < branches.size and branches[at].numbers.has(n))

  if branches.size > 0 { entries_lead_once(branches[..branches.size - 1], n, at) }
}

proof fn at_most_one(branches: [Branch], n: Int) {
  require are_apart(branches), Int.min_value() <= n <= Int.max_value()
  claim branches.count(branch => branch.numbers.has(n)) <= 1

  if branches.size > 0 { at_most_one(branches[..branches.size - 1], n) }
}

proof fn entries_are_apart(branches: [Branch], n: Int) {
  require branches.size <= 1 << 56, Int.min_value() <= n <= Int.max_value()
  claim index.times_in(entries_of(branches), n) == branches.count(branch => branch.numbers.has(n))

  if branches.size > 0 { entries_are_apart(branches[..branches.size - 1], n) }
}

proof fn index_is_apart(tree: Blocks) {
  claim every n: Int { index.times_in(tree.index.entries(), n) <= 1 } by {
    entries_are_apart(tree.branches, n)
    at_most_one(tree.branches, n)
  }
}
