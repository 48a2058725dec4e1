// A union of multi-dimensional blocks, kept as a tree.
//
// A point is a list of numbers, one for each axis. Each branch has some numbers for the first axis,
// and a tree for the axes that follow. So every path through the tree is a block, and as no two
// branches have a number in common, no two blocks overlap.
import big
import ./index { Entry, Index }
import ./numbers { Numbers }
import ./run { Run }

pub data Branch { numbers: Numbers, rest: Frozen<Blocks> }

pub type Blocks {
  // Whether the set has the point with no axes, which is how every block ends.
  pub readonly ends_here: Bool,
  pub readonly branches: List<Branch>,
  index: Index,
}

pub fn Blocks.empty() -> Blocks { Blocks { ends_here: false, branches: [], index: :empty } }

// Returns one block: every way to pick a number from each axis.
pub fn Blocks.product(axes: [Numbers]) -> Blocks {
  var blocks = Blocks.new(ends_here: true, [])
  for numbers in reverse axes {
    blocks = Blocks.new(ends_here: false, [Branch { numbers, rest: Frozen.of(blocks) }])
  }

  blocks
}

// Branches may only have a number in common if they have the same rest.
fn Blocks.new(ends_here: Bool, take branches: List<Branch>) -> Blocks {
  branches.retain(branch => not branch.numbers.is_empty() and not branch.rest.is_empty())
  var entries = List<Entry>()
  for at, branch in branches {
    for run in branch.numbers.runs { entries.push(Entry { run, branch: at }) }
  }

  Blocks { ends_here, branches, index: Index(entries) }
}

pub fn Blocks.is_empty(self) -> Bool { not @ends_here and @branches.is_empty() }

pub fn Blocks.has(self, point: [Int]) -> Bool {
  [number, ..] = point else return @ends_here
  at = @index.find(number) else return false
  @branches[at].rest.has(point[1..])
}

pub fn Blocks.count(self) -> big.Nat {
  var total = big.Nat.from_u64(u64(Int(@ends_here)))
  for branch in @branches {
    total = total.add(big.Nat.from_u64(u64(branch.numbers.size)).mul(branch.rest.count()))
  }

  total
}
