// A union of multi-dimensional blocks, kept as a tree.
//
// A point is a list of numbers, one for each axis. Each branch has some numbers for the first axis,
// and a tree for the axes that follow. So every path through the tree is a block, and as no two
// branches have a number in common, no two blocks overlap.
part combining

import big
import ./index { Entry, Index, Tally, tally }
import ./numbers { Numbers }
import ./run { Number, Run }

pub data Branch { numbers: Numbers, rest: Frozen<Blocks> }

pub type Blocks {
  // Whether the set has the point with no axes, which is how every block ends.
  pub readonly ends_here: Bool,
  pub readonly branches: List<Branch>,
  index: Index,
}

pub fn Blocks.empty() -> Blocks { Blocks { ends_here: false, branches: [], index: :empty } }

// Returns one block: every way to pick a number from each axis.
pub fn Blocks.product(axes: [Numbers]) -> Blocks {
  var blocks = Blocks.new(ends_here: true, [])
  for numbers in reverse axes {
    blocks = Blocks.new(ends_here: false, [Branch { numbers, rest: Frozen.of(blocks) }])
  }

  blocks
}

// The points may repeat, and be in any order.
pub fn Blocks.of_points(points: [[Int]]) -> Blocks {
  var ends_here = false, tails = Map<Number, List<[Int]>>()
  for point in points {
    if point.is_empty() {
      ends_here = true
    } else {
      tails.get_or_insert(point[0], []).push(point[1..])
    }
  }

  Blocks.new(ends_here, tails.map((number, rest) => Branch {
    numbers: Numbers([Run.single(number)]),
    rest: Frozen.of(Blocks.of_points(rest)),
  }))
}

// Parts may only have a number in common if they have the same rest.
fn Blocks.new(ends_here: Bool, take parts: List<Branch>) -> Blocks {
  parts.retain(part => not part.numbers.is_empty() and not part.rest.is_empty())
  var branches = merge_alike(parts)

  // With a fixed order, equal sets usually have equal trees, which the level above can then merge.
  branches.sort_by_int(branch => branch.numbers.runs[0].first)
  var entries = List<Entry>()
  for at, branch in branches {
    for run in branch.numbers.runs {
      entries.push(Entry { run, branch: at, weight: branch.rest.size() })
    }
  }

  Blocks { ends_here, branches, index: Index(entries) }
}

// Makes one branch of all those that have the same rest.
fn merge_alike(take parts: List<Branch>) -> List<Branch> {
  if parts.size <= 1 { return parts }
  var alike = Map<Frozen<Blocks>, List<Numbers>>()
  for part in take parts { alike.get_or_insert(part.rest, []).push(part.numbers) }
  alike.map((rest, sets) => Branch { numbers: Numbers.union_of(sets), rest })
}

pub fn Blocks.is_empty(self) -> Bool { not @ends_here and @branches.is_empty() }

pub fn Blocks.has(self, point: [Int]) -> Bool {
  [number, ..] = point else return @ends_here
  at = @index.find(number) else return false
  @branches[at].rest.has(point[1..])
}

pub fn Blocks.count(self) -> big.Nat {
  var total = big.Nat.from_u64(u64(Int(@ends_here)))
  for branch in @branches {
    total = total.add(big.Nat.from_u64(u64(branch.numbers.size)).mul(branch.rest.count()))
  }

  total
}

// The count, as far as positions need it. Unlike `count`, this takes constant time.
pub fn Blocks.size(self) -> Tally { tally(Int(@ends_here) + @index.weight()) }

// Points are in order of their first number, then their second, and so on.
pub fn Blocks.point_at(self, position: i128) -> List<Int> {
  require 0 <= position < @size()

  if @ends_here and position == 0 { return [] }
  offset = position - Int(@ends_here)
  number = @index.number_at(offset)
  at = @index.find(number) else panic("number_at returns a member")
  [number] + @branches[at].rest.point_at(offset - @index.weight_below(number))
}

// Returns none if the set doesn't have the point.
pub fn Blocks.position_of(self, point: [Int]) -> Tally? {
  [number, ..] = point else return if @ends_here { 0 } else { none }
  within = try @branches[try @index.find(number)].rest.position_of(point[1..])
  tally(Int(@ends_here) + @index.weight_below(number) + within)
}
