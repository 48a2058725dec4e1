// A union of multi-dimensional blocks, kept as a tree.
//
// A point is a list of numbers, one for each axis. Each branch has some numbers for the first axis,
// and a tree for the axes that follow. So every path through the tree is a block, and as no two
// branches have a number in common, no two blocks overlap.
part budget
part cells
part census
part combining
part estimates
part excluding
part expanding
part narrowing
part reusing
part ridges
part slicing
part tokens
part proofs/blocks
part proofs/cells
part proofs/census
part proofs/counting
part proofs/positions
part proofs/ridges
part proofs/slicing

import big
import ./bounds { BigBounds, Bounds, as_height }
import ./index { Entry, Index, Tally, leads_to, runs_of, tally, times_led, too_many, total_below }
import ./merge { Merge }
import ./numbers { Numbers }
import ./profile { Band, Profile, levels_of, raised, total_height }
import ./run { Number, Run, covers, occurrences }

pub data Branch { numbers: Numbers, rest: Frozen<Blocks> }

pub type Blocks {
  // The count, as far as positions need it. It's first, so that `==` tells most trees apart at
  // once.
  pub readonly size: Tally,

  // Whether the set has the point with no axes, which is how every block ends.
  pub readonly ends_here: Bool,
  pub readonly branches: List<Branch>,
  index: Index,

  // How many runs there are on all the axes, which is what a pass over the tree costs.
  run_count: Int,

  // The most axes that a point has, which is how deep any recursion over the tree goes.
  depth: u8,
}
  claim every branch in @branches { branch.rest.depth < @depth }
  claim @size == min(Int(@ends_here) + @index.weight(), too_many)
  claim are_apart(@branches)
  claim every branch in @branches { not branch.numbers.is_empty() and not branch.rest.is_empty() }
  claim is_permutation(@index.entries(), entries_of(@branches))

// Whether the set has a point, by looking through every branch.
pub spec fn Blocks.holds(self, point: [Int]) -> Bool {
  decreases point.size

  if point.is_empty() { return @ends_here }
  any branch in @branches {
    branch.numbers.has(point[0]) and branch.rest.holds(point[1..])
  }
}

pub fn Blocks.empty() -> Blocks {
  claim every point: List<Int> { not result.holds(point) }

  Blocks { ends_here: false, branches: [], size: 0, index: :empty, run_count: 0, depth: 0 }
}

// Returns one block: every way to pick a number from each axis.
pub fn Blocks.product(axes: [Numbers]) -> Blocks {
  claim every point: List<Int> { result.holds(point) == fits(axes, point) }

  var blocks = Blocks.new(ends_here: true, [])
  for at, numbers in reverse axes {
    invariant every point: List<Int> { blocks.holds(point) == fits(axes[at..], point) }

    blocks = Blocks.new(ends_here: false, [Branch { numbers, rest: Frozen.of(blocks) }])
  }

  blocks
}

// The points may repeat, and be in any order.
pub fn Blocks.of_points(points: [[Int]]) -> Blocks {
  claim every point: List<Int> { result.holds(point) == points.has(point[..]) }

  groups = points.filter(point => point.size > 0).group_by(point => point[0])
  var parts = List<Branch>()
  for number, group in groups {
    invariant every part in parts {
      every n: Int {
        if part.numbers.has(n) {
          not _rest.has(n)
            and every tail: List<Int> { part.rest.holds(tail) == has_point(points, n, tail) }
        }
      }
    }

    invariant are_apart(parts)
    invariant every n, _ in groups {
      _rest.has(n) or any part in parts { part.numbers.has(n) }
    }

    tails = group.map(point => point[1..])

    // allow(may-not-terminate): each level drops an axis, and a name has at most 128.
    rest = Frozen.of(Blocks.of_points(tails))
    prove every tail: List<Int> { tails.has(tail[..]) == has_point(points, number, tail) }
    parts.push(Branch { numbers: Numbers([Run.single(number)]), rest })
  }

  prove every point: List<Int> {
    if point.size > 0 {
      points.has(point[..]) == has_point(points, point[0], point[1..])
    }
  }

  Blocks.new(points.any(point => point.is_empty()), parts)
}

pub fn Blocks.of_apart(take parts: List<Branch>) -> Blocks {
  proved require are_apart(parts)
  claim every point: List<Int> { result.holds(point) == lead_to(old parts, point) }

  Blocks.new(ends_here: false, parts, is_apart: true)
}

// Parts may only have a number in common if they have the same rest. If none do, saying so with
// `is_apart` makes it quicker.
fn Blocks.new(ends_here: Bool, take parts: List<Branch>, is_apart: Bool = false) -> Blocks {
  proved require agree(parts), not is_apart or are_apart(parts)
  claim result.ends_here == ends_here and is_made_of(result, old parts)
  claim every point: List<Int> {
    result.holds(point) == if point.is_empty() { ends_here } else { lead_to(old parts, point) }
  }

  var branches = merge_alike(parts, is_apart)
  branches.retain(branch => not branch.numbers.is_empty() and not branch.rest.is_empty())

  // With a fixed order, equal sets usually have equal trees, which the level above can then merge.
  branches.sort_by_int(branch => branch.numbers.runs[0].first)
  prove are_apart(branches)
  prove every point: List<Int> {
    if not point.is_empty() { lead_to(branches, point) == lead_to(old parts, point) }
  } by {
    same_offers(branches, old parts, point)
  }

  index = Index(list_entries(branches))
  depth = if branches.max_by(branch => branch.rest.depth) is some(deepest) {
    deepest.rest.depth + 1
  } else {
    0
  }

  // Branches can share their rests, so a tree can have more runs than an Int counts.
  var run_count = 0
  for branch in branches {
    run_count =
      run_count.saturating_add(branch.numbers.runs.size).saturating_add(branch.rest.run_count)
  }

  size = tally(Int(ends_here) + index.weight())
  Blocks { ends_here, branches, size, index, run_count, depth }
}

fn list_entries(branches: [Branch]) -> List<Entry> {
  claim result == entries_of(branches)

  var entries = List<Entry>()
  for at, branch in branches { entries.append(branch.entries(at)) }

  entries
}

fn Branch.entries(self, at: Size) -> List<Entry> {
  @numbers.runs.map(run => Entry { run, branch: at, weight: @rest.size })
}

// Makes one branch of all those that have the same rest.
fn merge_alike(take parts: List<Branch>, is_apart: Bool) -> List<Branch> {
  proved require not is_apart or are_apart(parts)
  claim every i in 0..result.size {
    every j in 0..i { result[i].rest != result[j].rest }
  }

  claim every n: Int {
    every rest: Blocks { offers(result, n, rest) == offers(old parts, n, rest) }
  }

  if parts.size <= 1 { return parts }
  groups = parts.group_by(part => part.rest)
  var merged = List<Branch>()
  for rest, group in groups {
    // Each merged branch has exactly the numbers that led to its rest.
    invariant every branch in merged {
      every n: Int { branch.numbers.has(n) == offers(parts, n, branch.rest.value) }
    }

    sets = group.map(part => part.numbers)
    prove every n: Int { sets.any(set => set.has(n)) == offers(parts, n, rest.value) }

    numbers = if is_apart { Numbers.union_of_apart(sets) } else { Numbers.union_of(sets) }
    merged.push(Branch { numbers, rest })
  }

  merged
}

pub fn Blocks.is_empty(self) -> Bool { not @ends_here and @branches.is_empty() }

pub fn Blocks.has(self, point: [Int]) -> Bool {
  claim result == @holds(point)

  [number, ..] = point else return @ends_here
  proof index_leads(self, number)
  at = @index.find(number) else return false
  @branches[at].rest.has(point[1..])
}

pub spec fn Blocks.exact_count(self) -> Int {
  claim result >= 0

  Int(@ends_here) + @branches.sum(branch => branch.numbers.size * branch.rest.exact_count())
}

pub fn Blocks.count(self) -> big.Nat {
  claim result.value() == @exact_count()

  var total = big.Nat.from_u64(u64(Int(@ends_here)))
  for branch in @branches {
    total = total.add(big.Nat.from_u64(u64(branch.numbers.size)).mul(branch.rest.count()))
  }

  total
}

// Points are in order of their first number, then their second, and so on.
pub fn Blocks.point_at(self, position: i128) -> List<Int> {
  require 0 <= position < @size
  claim @holds(result) and @rank(result) == position

  if @ends_here and position == 0 { return [] }
  offset = position - Int(@ends_here)
  number = @index.number_at(offset)
  at = @index.find(number) else panic("number_at returns a member")
  proof index_leads(self, number)
  tail = @branches[at].rest.point_at(offset - @index.weight_below(number))
  [number] + tail
}

// Returns none if the set doesn't have the point.
pub fn Blocks.position_of(self, point: [Int]) -> Tally? {
  claim (result is not none) == @holds(point)
  claim if result is some(position) { position == min(@rank(point), too_many) }

  [number, ..] = point else return if @ends_here { 0 } else { none }
  proof index_leads(self, number)
  at = try @index.find(number)
  proof rank_through(self, at, point)
  within = try @branches[at].rest.position_of(point[1..])
  tally(Int(@ends_here) + @index.weight_below(number) + within)
}

// How many points come before one that the set has. It's exact if it's less than `too_many`.
pub spec fn Blocks.rank(self, point: [Int]) -> Int {
  decreases point.size

  if point.is_empty() { return 0 }
  branch = @branches.first_where(each => each.numbers.has(point[0])) else return 0
  Int(@ends_here) + total_below(@index.entries(), point[0]) + branch.rest.rank(point[1..])
}

// How many points come before one, however many that is.
pub spec fn Blocks.exact_rank(self, point: [Int]) -> Int {
  decreases point.size

  if point.is_empty() { return 0 }
  within = if @after(point[0]) is some(tails) { tails.exact_rank(point[1..]) } else { 0 }
  Int(@ends_here) + count_below(@branches, point[0]) + within
}

// Whether a comes before b, going by the first number in which they differ.
pub spec fn is_less(a: [Int], b: [Int]) -> Bool {
  decreases a.size

  if a.is_empty() or b.is_empty() { return a.size < b.size }
  if a[0] == b[0] { is_less(a[1..], b[1..]) } else { a[0] < b[0] }
}
