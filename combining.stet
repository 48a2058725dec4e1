// Union, subtraction and intersection, which are one walk over two trees.
part of blocks

pub type Operation = union | subtraction | intersection

// Whether the result has a point, given which of the two sets have it.
pub table keeps(operation: Operation, in_left: Bool, in_right: Bool) -> Bool {
  :union        | true | _     => true
  :union        | _    | true  => true
  :subtraction  | true | false => true
  :intersection | true | true  => true
  _             | _    | _     => false
}

// Where a branch of the left set meets a branch of the right one. `outcome` has the numbers that
// they share, and what their rests combine to.
type Overlap { left: Size, right: Size, outcome: Branch, origin: Origin? }

pub fn combine(operation: Operation, left: Blocks, right: Blocks) -> Blocks {
  claim every point: List<Int> {
    result.holds(point) == keeps(operation, left.holds(point), right.holds(point))
  }

  // allow(may-not-terminate): each level drops an axis, and a name has at most 128.
  overlaps = find_overlaps(operation, left, right)
  parts = parts_of(operation, left, right, overlaps)
  proof parts_agree(operation, left, right, overlaps, parts)
  prove every point: List<Int> {
    if not point.is_empty() {
      lead_to(parts, point) == keeps(operation, left.holds(point), right.holds(point))
    }
  } by {
    parts_combine(operation, left, right, overlaps, parts, point)
  }

  Blocks.new(keeps(operation, left.ends_here, right.ends_here), parts)
}

// A branch is only cut where its rest changes, since cutting can turn one run into very many. So an
// outcome needs no part of its own if it has the rest of a branch that stays.
fn parts_of(
  operation: Operation,
  left: Blocks,
  right: Blocks,
  overlaps: [Overlap],
) -> List<Branch> {
  proved require are_overlaps(operation, left, right, overlaps, left.branches.size)
  proved require origins_agree(overlaps)
  claim every n: Int {
    every rest: Blocks {
      offers(result, n, rest) == should_offer(operation, left, right, overlaps, n, rest)
    }
  }

  on_left = overlaps
    .filter(overlap => not overlap.stays(:left))
    .map(overlap => (overlap.left, overlap.outcome))
  on_right = overlaps
    .filter(overlap => not overlap.stays(:right))
    .map(overlap => (overlap.right, overlap.outcome))
  from_left = if keeps(operation, true, false) { unchanged(left.branches, on_left) } else { [] }
  from_right = if keeps(operation, false, true) { unchanged(right.branches, on_right) } else { [] }
  fresh = merge_by_origin(overlaps.filter(overlap => needs_part(operation, left, right, overlap)))
  prove every n: Int {
    every rest: Blocks {
      offers(fresh + from_left + from_right, n, rest)
        == should_offer(operation, left, right, overlaps, n, rest)
    }
  } by {
    prove offers(fresh, n, rest) == any overlap in overlaps {
      overlap.outcome.offers(n, rest) and needs_part(operation, left, right, overlap)
    }

    prove is_changed(on_left, n, rest) == leads_elsewhere(overlaps, n, rest)
    prove is_changed(on_right, n, rest) == leads_elsewhere(overlaps, n, rest)
    three_sources(operation, left, right, overlaps, n, rest)
  }

  fresh + from_left + from_right
}

fn needs_part(operation: Operation, left: Blocks, right: Blocks, overlap: Overlap) -> Bool {
  rest = overlap.outcome.rest
  is_in_left = keeps(operation, true, false)
    and (overlap.stays(:left) or rest == left.branches[overlap.left].rest)
  is_in_right = keeps(operation, false, true)
    and (overlap.stays(:right) or rest == right.branches[overlap.right].rest)
  not is_in_left and not is_in_right
}

// Whether the origin shows that the branch on one side keeps its rest.
fn Overlap.stays(self, side: Side) -> Bool {
  @origin == Origin { side, at: if side == :left { @left } else { @right } }
}

// Returns one overlap for each pair of branches that have numbers in common.
fn find_overlaps(operation: Operation, left: Blocks, right: Blocks) -> List<Overlap> {
  claim are_overlaps(operation, left, right, result, left.branches.size) and origins_agree(result)

  var overlaps = List<Overlap>(), history = History {}
  for at, branch in left.branches {
    invariant are_overlaps(operation, left, right, overlaps, at)
    invariant are_known(history.known, operation, left, right) and go_by(overlaps, history.known)

    spec before = overlaps
    shared = right.shared_with(branch.numbers)
    for done, (other, numbers) in shared {
      invariant overlaps.size == before.size + done and overlaps[..before.size] == before
      invariant every k in 0..done {
        overlaps[before.size + k].left == at and overlaps[before.size + k].right == shared[k].0
      }

      invariant every overlap in overlaps { is_overlap(operation, left, right, overlap) }

      (rest, origin) = combine_rests(edit history, operation, left, right, at, other)
      overlaps.push(Overlap { left: at, right: other, outcome: Branch { numbers, rest }, origin })
    }
  }

  overlaps
}

// Returns the index of each branch that has some of the numbers, and the ones that it has.
fn Blocks.shared_with(self, numbers: Numbers) -> List<(Size, Numbers)> {
  claim every (at, part) in result {
    at < @branches.size and every n: Int {
      part.has(n) == (numbers.has(n) and @branches[at].numbers.has(n))
    }
  }

  claim every at, branch in @branches {
    every n: Int {
      if numbers.has(n) and branch.numbers.has(n) {
        any found in result { found.0 == at }
      }
    }
  }

  claim every i in 0..result.size {
    every j in 0..i { result[i].0 != result[j].0 }
  }

  proof index_is_apart(self)
  shared = @index.shared_with(numbers.runs)
  prove every n: Int {
    every at: Size {
      leads_to(shared, n, at)
        == (numbers.has(n) and at < @branches.size and @branches[at].numbers.has(n))
    }
  } by {
    index_leads(self, n)
  }

  groups = shared.group_by(entry => entry.branch)
  prove every at, branch in @branches {
    every n: Int {
      if numbers.has(n) and branch.numbers.has(n) { groups.has(at) }
    }
  } by {
    prove if numbers.has(n) and branch.numbers.has(n) { leads_to(shared, n, at) }
  }

  var found = List<(Size, Numbers)>()
  for at, entries in groups {
    runs = runs_of(entries)
    prove every n: Int { covers(runs, n) == leads_to(shared, n, at) }
    prove covers(runs, runs[0].first)
    prove every n: Int { occurrences(runs, n) <= index.times_in(shared, n) }
    found.push((at, Numbers.of_disjoint(runs)))
  }

  found
}

// Cuts out of the branch at each index the numbers whose outcome has a different rest.
fn unchanged(branches: [Branch], outcomes: [(Size, Branch)]) -> List<Branch> {
  proved require are_apart(branches),
    every (at, outcome) in outcomes {
      at < branches.size and every n: Int {
        if outcome.numbers.has(n) { branches[at].numbers.has(n) }
      }
    }

  claim every n: Int {
    every rest: Blocks {
      offers(result, n, rest) == (offers(branches, n, rest) and not is_changed(outcomes, n, rest))
    }
  }

  var holes = List.filled(branches.size, List<Run>())
  for done, (at, outcome) in outcomes {
    invariant every i, branch in branches {
      every n: Int {
        covers(holes[i], n) == changes(outcomes[..done], i, branch, n)
      }
    }

    if outcome.rest != branches[at].rest { holes[at].extend(outcome.numbers.runs) }
  }

  left = List.filled_by(branches.size, at => Branch {
    numbers: branches[at].numbers.without(holes[at]),
    rest: branches[at].rest,
  })

  prove every at, branch in branches {
    left[at].rest == branch.rest and every n: Int {
      left[at].numbers.has(n)
        == (branch.numbers.has(n) and not is_changed(outcomes, n, branch.rest.value))
    }
  }

  left
}

// Unites the sets by halves, since adding them one at a time would rebuild the tree for each.
pub fn union_of(sets: [Blocks]) -> Blocks {
  claim every point: List<Int> { result.holds(point) == sets.any(set => set.holds(point)) }

  if sets.is_empty() { return Blocks.empty() }
  if sets is [only] { return only }
  half = sets.size / 2
  combine(:union, union_of(sets[..half]), union_of(sets[half..]))
}
