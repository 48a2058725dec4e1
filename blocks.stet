// A union of multi-dimensional blocks, kept as a tree.
//
// A point is a list of numbers, one for each axis. Each branch has some numbers for the first axis,
// and a tree for the axes that follow. So every path through the tree is a block, and as no two
// branches have a number in common, no two blocks overlap.
import big
import ./index { Entry, Index, Tally, tally }
import ./numbers { Numbers }
import ./run { Run }

pub data Branch { numbers: Numbers, rest: Frozen<Blocks> }

pub type Blocks {
  // Whether the set has the point with no axes, which is how every block ends.
  pub readonly ends_here: Bool,
  pub readonly branches: List<Branch>,
  index: Index,
}

pub fn Blocks.empty() -> Blocks { Blocks { ends_here: false, branches: [], index: :empty } }

// Returns one block: every way to pick a number from each axis.
pub fn Blocks.product(axes: [Numbers]) -> Blocks {
  var blocks = Blocks.new(ends_here: true, [])
  for numbers in reverse axes {
    blocks = Blocks.new(ends_here: false, [Branch { numbers, rest: Frozen.of(blocks) }])
  }

  blocks
}

// The points may repeat, and be in any order.
pub fn Blocks.of_points(take points: List<List<Int>>) -> Blocks {
  points.sort()
  of_sorted_points(points, 0)
}

// The points agree on every axis before this one.
fn of_sorted_points(points: [List<Int>], axis: Size) -> Blocks {
  var ends_here = false, parts = List<Branch>()
  for group in points.chunks_by(point => point.get(axis)) {
    if group[0].get(axis) is some(number) {
      rest = Frozen.of(of_sorted_points(group, axis + 1))
      parts.push(Branch { numbers: Numbers([Run.single(number)]), rest })
    } else {
      ends_here = true
    }
  }

  Blocks.new(ends_here, parts)
}

// Parts may only have a number in common if they have the same rest.
fn Blocks.new(ends_here: Bool, take parts: List<Branch>) -> Blocks {
  parts.retain(part => not part.numbers.is_empty() and not part.rest.is_empty())
  var branches = merge_alike(parts)

  // With a fixed order, equal sets usually have equal trees, which the level above can then merge.
  branches.sort_by_int(branch => branch.numbers.runs[0].first)
  var entries = List<Entry>()
  for at, branch in branches {
    for run in branch.numbers.runs {
      entries.push(Entry { run, branch: at, weight: branch.rest.size() })
    }
  }

  Blocks { ends_here, branches, index: Index(entries) }
}

// Makes one branch of all those that have the same rest.
fn merge_alike(take parts: List<Branch>) -> List<Branch> {
  if parts.size <= 1 { return parts }
  var alike = Map<Frozen<Blocks>, List<Numbers>>()
  for part in take parts { alike.get_or_insert(part.rest, []).push(part.numbers) }
  alike.map((rest, sets) => Branch { numbers: Numbers.union_of(sets), rest })
}

pub fn Blocks.is_empty(self) -> Bool { not @ends_here and @branches.is_empty() }

pub fn Blocks.has(self, point: [Int]) -> Bool {
  [number, ..] = point else return @ends_here
  at = @index.find(number) else return false
  @branches[at].rest.has(point[1..])
}

pub fn Blocks.count(self) -> big.Nat {
  var total = big.Nat.from_u64(u64(Int(@ends_here)))
  for branch in @branches {
    total = total.add(big.Nat.from_u64(u64(branch.numbers.size)).mul(branch.rest.count()))
  }

  total
}

// The count, as far as positions need it. Unlike `count`, this takes constant time.
pub fn Blocks.size(self) -> Tally { tally(Int(@ends_here) + @index.weight()) }

// Points are in order of their first number, then their second, and so on.
pub fn Blocks.point_at(self, position: i128) -> List<Int> {
  require 0 <= position < @size()

  if @ends_here and position == 0 { return [] }
  offset = position - Int(@ends_here)
  number = @index.number_at(offset)
  at = @index.find(number) else panic("number_at returns a member")
  [number] + @branches[at].rest.point_at(offset - @index.weight_below(number))
}

// Returns none if the set doesn't have the point.
pub fn Blocks.position_of(self, point: [Int]) -> Tally? {
  [number, ..] = point else return if @ends_here { 0 } else { none }
  within = try @branches[try @index.find(number)].rest.position_of(point[1..])
  tally(Int(@ends_here) + @index.weight_below(number) + within)
}

pub type Operation = union | subtraction | intersection

// Whether the result has a point, given which of the two sets have it.
pub table keeps(operation: Operation, in_left: Bool, in_right: Bool) -> Bool {
  :union        | true | _     => true
  :union        | _    | true  => true
  :subtraction  | true | false => true
  :intersection | true | true  => true
  _             | _    | _     => false
}

// The numbers that a branch of the left set shares with a branch of the right one.
type Overlap { left: Size, right: Size, numbers: Numbers }

pub fn combine(operation: Operation, left: Blocks, right: Blocks) -> Blocks {
  keeps_left = keeps(operation, true, false)
  keeps_right = keeps(operation, false, true)
  var left_holes = List.filled(left.branches.size, List<Run>())
  var right_holes = List.filled(right.branches.size, List<Run>())
  var parts = List<Branch>()
  for overlap in overlaps(left, right) {
    left_rest = left.branches[overlap.left].rest
    right_rest = right.branches[overlap.right].rest
    rest = Frozen.of(combine(operation, left_rest.value, right_rest.value))

    // A branch is only cut where its rest changes, since cutting can turn one run into very many.
    left_covers = keeps_left and rest == left_rest
    right_covers = keeps_right and rest == right_rest
    if not left_covers { left_holes[overlap.left].extend(overlap.numbers.runs) }
    if not right_covers { right_holes[overlap.right].extend(overlap.numbers.runs) }
    if not left_covers and not right_covers {
      parts.push(Branch { numbers: overlap.numbers, rest })
    }
  }

  if keeps_left { parts.append(with_holes(left.branches, left_holes)) }
  if keeps_right { parts.append(with_holes(right.branches, right_holes)) }
  Blocks.new(keeps(operation, left.ends_here, right.ends_here), parts)
}

// Returns one overlap for each pair of branches that have numbers in common.
fn overlaps(left: Blocks, right: Blocks) -> List<Overlap> {
  var found = List<Overlap>()
  for at, branch in left.branches {
    var shared = List<Entry>()
    for run in branch.numbers.runs { right.index.find_shared(run, edit shared) }
    for other, entries in shared.group_by(entry => entry.branch) {
      found.push(Overlap {
        left: at,
        right: other,
        numbers: Numbers(entries.map(entry => entry.run)),
      })
    }
  }

  found
}

fn with_holes(branches: [Branch], holes: [List<Run>]) -> List<Branch> {
  List.filled_by(branches.size, at => Branch {
    numbers: branches[at].numbers.without(holes[at]),
    rest: branches[at].rest,
  })
}

// Unites the sets by halves, since adding them one at a time would rebuild the tree for each.
pub fn union_of(sets: [Blocks]) -> Blocks {
  if sets.is_empty() { return Blocks.empty() }
  if sets is [only] { return only }
  half = sets.size / 2
  combine(:union, union_of(sets[..half]), union_of(sets[half..]))
}
