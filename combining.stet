// Union, subtraction and intersection, which are one walk over two trees.
part of blocks

pub type Operation = union | subtraction | intersection

// Whether the result has a point, given which of the two sets have it.
pub table keeps(operation: Operation, in_left: Bool, in_right: Bool) -> Bool {
  :union        | true | _     => true
  :union        | _    | true  => true
  :subtraction  | true | false => true
  :intersection | true | true  => true
  _             | _    | _     => false
}

// Where a branch of the left set meets a branch of the right one. `outcome` has the numbers that
// they share, and what their rests combine to.
type Overlap { left: Size, right: Size, outcome: Branch }

pub fn combine(operation: Operation, left: Blocks, right: Blocks) -> Blocks {
  overlaps = find_overlaps(operation, left, right)
  keeps_left = keeps(operation, true, false)
  keeps_right = keeps(operation, false, true)

  // A branch is only cut where its rest changes, since cutting can turn one run into very many. So
  // an outcome needs no part of its own if it has the rest of a branch that stays.
  var parts = List<Branch>()
  for overlap in overlaps {
    is_in_left = keeps_left and overlap.outcome.rest == left.branches[overlap.left].rest
    is_in_right = keeps_right and overlap.outcome.rest == right.branches[overlap.right].rest
    if not is_in_left and not is_in_right { parts.push(overlap.outcome) }
  }

  if keeps_left {
    parts.append(unchanged(left.branches, overlaps.map(overlap => (overlap.left, overlap.outcome))))
  }

  if keeps_right {
    parts.append(
      unchanged(right.branches, overlaps.map(overlap => (overlap.right, overlap.outcome)))
    )
  }

  Blocks.new(keeps(operation, left.ends_here, right.ends_here), parts)
}

// Returns one overlap for each pair of branches that have numbers in common.
fn find_overlaps(operation: Operation, left: Blocks, right: Blocks) -> List<Overlap> {
  var overlaps = List<Overlap>()
  for at, branch in left.branches {
    for (other, numbers) in right.shared_with(branch.numbers) {
      rest = Frozen.of(combine(operation, branch.rest.value, right.branches[other].rest.value))
      overlaps.push(Overlap { left: at, right: other, outcome: Branch { numbers, rest } })
    }
  }

  overlaps
}

// Returns the index of each branch that has some of the numbers, and the ones that it has.
fn Blocks.shared_with(self, numbers: Numbers) -> List<(Size, Numbers)> {
  var shared = List<Entry>()
  for run in numbers.runs { @index.find_shared(run, edit shared) }
  shared
    .group_by(entry => entry.branch)
    .map((at, entries) => (at, Numbers(entries.map(entry => entry.run))))
}

// Cuts out of the branch at each index the numbers whose outcome has a different rest.
fn unchanged(branches: [Branch], outcomes: [(Size, Branch)]) -> List<Branch> {
  var holes = List.filled(branches.size, List<Run>())
  for (at, outcome) in outcomes {
    if outcome.rest != branches[at].rest { holes[at].extend(outcome.numbers.runs) }
  }

  List.filled_by(branches.size, at => Branch {
    numbers: branches[at].numbers.without(holes[at]),
    rest: branches[at].rest,
  })
}

// Unites the sets by halves, since adding them one at a time would rebuild the tree for each.
pub fn union_of(sets: [Blocks]) -> Blocks {
  if sets.is_empty() { return Blocks.empty() }
  if sets is [only] { return only }
  half = sets.size / 2
  combine(:union, union_of(sets[..half]), union_of(sets[half..]))
}
