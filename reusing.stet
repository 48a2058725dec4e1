// Combines the rests of two branches, without making a large one again for each small one it meets.
//
// A thousand cameras may share one long list of frames. If a frame is added to each camera, that
// list is only rebuilt for each different frame that it lacked.
part of blocks

// A rest is large beside one that has this many times fewer runs.
const size_ratio = 4

// Names a rest that comes from a large one, since comparing or hashing it would take a pass. The
// large one is that of the branch at an index. `change` has the points of the small one that make a
// difference, and is none if it stays as it is.
type Origin { side: Side, at: Size, change: Frozen<Blocks>? = none }

type Side = left | right

// The large rests that have met a small one, and what each origin has come to.
type History { met: Set<Origin> = Set(), known: Map<Origin, Frozen<Blocks>> = Map() }

// What can be told of two rests without combining them. That may be what they come to, or its
// origin, or both.
type Shortcut { rest: Frozen<Blocks>? = none, origin: Origin? = none }

// Combines the rests of the branches at two indexes.
fn combine_rests(
  edit history: History,
  operation: Operation,
  left: Blocks,
  right: Blocks,
  left_at: Size,
  right_at: Size,
) -> (Frozen<Blocks>, Origin?) {
  require left_at < left.branches.size, right_at < right.branches.size
  proved require are_known(history.known, operation, left, right)
  claim are_known(history.known, operation, left, right)
  claim every origin, rest in (old history).known { history.known.get(origin) == rest }
  claim if result.1 is some(origin) { history.known.get(origin) == result.0 }
  claim is_combined(
    result.0.value,
    operation,
    left.branches[left_at].rest.value,
    right.branches[right_at].rest.value,
  )

  (a, b) = (left.branches[left_at].rest, right.branches[right_at].rest)
  var shortcut = Shortcut {}
  if large_side(operation, a.value, b.value) is some(side) {
    (at, large, small) = if side == :left { (left_at, a, b) } else { (right_at, b, a) }
    origin = Origin { side, at }

    // Finding a shortcut takes time, which is wasted on a large rest that only meets one other.
    is_first_meeting = history.met.add(origin)
    if not is_first_meeting { shortcut = find_shortcut(operation, origin, large, small) }
  }

  if shortcut.origin is some(origin) and history.known.get(origin) is some(rest) {
    return (rest, origin)
  }

  rest = shortcut.rest else Frozen.of(combine(operation, a.value, b.value))
  if shortcut.origin is some(origin) { history.known[origin] = rest }
  (rest, shortcut.origin)
}

// Returns the side whose rest is large beside the other, unless that's the one being subtracted.
fn large_side(operation: Operation, left: Blocks, right: Blocks) -> Side? {
  if left.run_count / size_ratio > right.run_count { return :left }
  if right.run_count / size_ratio > left.run_count and operation != :subtraction { return :right }
  none
}

// `as_it_is` is the origin of the large rest, with no change.
fn find_shortcut(
  operation: Operation,
  as_it_is: Origin,
  large: Frozen<Blocks>,
  small: Frozen<Blocks>,
) -> Shortcut {
  if small.spans(large.value) {
    return match operation {
      :union => Shortcut { rest: small }
      :subtraction => Shortcut { rest: Frozen.of(Blocks.empty()) }
      :intersection => Shortcut { rest: large, origin: as_it_is }
    }
  }

  change = large.change_from(operation, small.value) else return Shortcut {}
  changed = Origin { ..as_it_is, change }
  if operation == :intersection { return Shortcut { rest: change, origin: changed } }
  if change.is_empty() { return Shortcut { rest: large, origin: as_it_is } }
  Shortcut { origin: changed }
}

// Returns the points of `small` that make a difference to this tree, unless that's costly.
fn Blocks.change_from(self, operation: Operation, small: Blocks) -> Frozen<Blocks>? {
  claim if result is some(change) {
    every point: List<Int> {
      change.holds(point) == (small.holds(point) and @holds(point) == (operation != :union))
    }
  }

  // It's the left tree's runs that are looked up in the other.
  shared = combine(:intersection, small, self)
  if operation != :union { return Frozen.of(shared) }
  if not affords_combining(@run_count, small, shared) { return none }
  Frozen.of(combine(:subtraction, small, shared))
}

// Whether this is one block whose plain ranges hold all of another tree. It passes over the other's
// runs a range at a time.
fn Blocks.spans(self, other: Blocks) -> Bool {
  claim every point: List<Int> {
    if result and other.holds(point) { @holds(point) }
  }

  if other.ends_here and not @ends_here { return false }
  [only] = @branches else return other.branches.is_empty()
  if not other.index.lies_in(only.numbers.runs) { return false }
  prove every at, branch in other.branches {
    every n: Int {
      if branch.numbers.has(n) { only.numbers.has(n) }
    }
  } by {
    index_leads(other, n)
    prove if branch.numbers.has(n) { leads_to(other.index.entries(), n, at) }
  }

  for branch in other.branches {
    if not only.rest.spans(branch.rest.value) { return false }
  }

  true
}

// Returns the outcomes, with one branch for all those that have the same origin.
fn merge_by_origin(overlaps: [Overlap]) -> List<Branch> {
  proved require origins_agree(overlaps)
  claim every n: Int {
    every rest: Blocks {
      offers(result, n, rest) == any overlap in overlaps { overlap.outcome.offers(n, rest) }
    }
  }

  if overlaps.all(overlap => overlap.origin is none) {
    return overlaps.map(overlap => overlap.outcome)
  }

  var parts = List<Branch>()
  groups = overlaps.group_by(overlap => overlap.origin)
  for origin, group in groups {
    invariant every n: Int {
      every rest: Blocks {
        offers(parts, n, rest) == any overlap in overlaps {
          not _rest.has(overlap.origin) and overlap.outcome.offers(n, rest)
        }
      }
    }

    prove every overlap in group { overlaps.has(overlap) and overlap.origin == origin }
    outcomes = group.map(overlap => overlap.outcome)
    prove every n: Int {
      every rest: Blocks {
        offers(outcomes, n, rest) == any overlap in overlaps {
          overlap.origin == origin and overlap.outcome.offers(n, rest)
        }
      }
    } by {
      prove offers(outcomes, n, rest) == any overlap in group { overlap.outcome.offers(n, rest) }
    }

    if origin is none { parts.append(outcomes) } else { parts.push(as_one_branch(outcomes)) }
  }

  parts
}

fn as_one_branch(parts: [Branch]) -> Branch {
  proved require parts.size > 0, every part in parts { part.rest == parts[0].rest }
  claim every n: Int {
    every rest: Blocks { result.offers(n, rest) == offers(parts, n, rest) }
  }

  Branch { numbers: Numbers.union_of(parts.map(part => part.numbers)), rest: parts[0].rest }
}
