// Counts how many points some trees have under each head, without visiting the heads.
//
// One tree of totals would be simplest, but a sparse step beside a wide range would cut it into a
// billion runs. So the counts are kept in layers, which are only added together where that's cheap.
// Heads are cut by a layer only when its counts decide something for them. Many plain ranges are
// counted in ridges instead.
part of blocks

pub type Census { pub readonly depth: Size, ridges: Ridges, layers: List<Layer>, trees: Number }
  claim every layer in @layers { is_tagged(layer.counts.value, @depth, 0, @trees - 1) }

// Under each head, `counts` has as many tails as the layer's trees do. `budget` is how many steps
// those trees allow for adding it to another layer.
type Layer { counts: Frozen<Blocks>, runs: Int, budget: Int }

// A layer isn't added to one that's this many times larger, so that a large one isn't rebuilt for
// each small tree.
const layer_ratio = 4

pub spec fn Blocks.count_under(self, head: [Int]) -> Int {
  claim result >= 0

  @under(head)?.exact_count() else 0
}

pub spec fn Census.count(self, head: [Int]) -> Int {
  @ridges.count_under(head) + @layers.sum(layer => layer.counts.count_under(head))
}

// It starts empty, and is laid out for the trees that are to come.
pub fn Census.new(depth: Size, coming: [Frozen<Blocks>]) -> Census {
  claim result.depth == depth and every head: List<Int> { result.count(head) == 0 }

  Census { depth, ridges: Ridges(coming, depth), layers: [], trees: 0 }
}

pub fn Census.add(edit self, tree: Frozen<Blocks>) {
  claim @depth == old @depth
  claim every head: List<Int> {
    if head.size == @depth {
      @count(head) == (old self).count(head) + tree.count_under(head)
    }
  }

  if @ridges.with_tree(tree, @depth) is some(ridges) {
    @ridges = ridges
    return
  }

  var top = Layer(tree.value, @depth, @trees, 0)
  top.budget = steps_per_run * top.runs
  while @layers.last() is some(below) and below.runs < layer_ratio * top.runs {
    invariant is_tagged(top.counts.value, @depth, @trees, @trees)

    budget = below.budget + top.budget
    if not affords_combining(budget, below.counts.value, top.counts.value) { break }

    // The layers' tails have different tags, so their union has all of both.
    both = combine(:union, below.counts.value, top.counts.value)
    prove every head: List<Int> {
      both.count_under(head) == below.counts.count_under(head) + top.counts.count_under(head)
    } by {
      counts_add_up(both, below.counts.value, top.counts.value, head)
    }

    top = Layer(both, @depth, @trees, budget)
    _ = @layers.pop()
  }

  @layers.push(top)
  @trees += 1
}

fn Layer.new(tree: Blocks, depth: Size, tag: Number, budget: Int) -> Layer {
  counts = tree.counted(depth, tag)
  Layer { runs: counts.run_count, counts: Frozen.of(counts), budget }
}

// Replaces each head's tails with as many that start with `tag`. They depend only on how many there
// are, so heads with the same count come to share a branch.
fn Blocks.counted(self, depth: Size, tag: Number) -> Blocks {
  claim is_tagged(result, depth, tag, tag)
  claim every head: List<Int> {
    if head.size == depth { result.count_under(head) == @count_under(head) }
  }

  if depth == 0 { return tagged(tag, numbered(@count())) }
  var parts = List<Branch>()
  for at, branch in @branches {
    invariant are_counted(parts, @branches[..at], depth - 1, tag)

    parts.push(Branch { ..branch, rest: Frozen.of(branch.rest.counted(depth - 1, tag)) })
  }

  spec made = parts
  prove are_apart(parts)
  tree = Blocks.new(ends_here: false, parts, is_apart: true)
  proof is_counted(tree, made, self, depth, tag)
  tree
}

fn tagged(tag: Number, take rest: Blocks) -> Blocks {
  claim is_tagged(result, 0, tag, tag) and result.exact_count() == (old rest).exact_count()

  spec count = rest.exact_count()
  parts: List<Branch> = [branch_to(Run.single(tag), rest)]
  spec made = parts
  tree = Blocks.new(ends_here: false, parts)
  prove every n: Number {
    tree.count_under([n]) == if n == tag { count } else { 0 }
  } by {
    counts_like(tree, made, [n])
  }

  proof count_ends(tree)
  proof count_over(tree, 0, tag, 0)
  proof count_over(tree, tag, tag + 1, count)
  proof count_over(tree, tag + 1, beyond, 0)
  tree
}

// Returns a tree that has `count` points. Each level has 60 bits of that number.
fn numbered(count: big.Nat) -> Blocks {
  claim result.exact_count() == count.value()

  if count.is_zero() { return Blocks.empty() }
  low = Int(count.low_bits(60).to_u64() else panic("60 bits fit"))

  // allow(may-not-terminate): a count has at most 60 bits for each of a name's 128 numbers.
  var parts: List<Branch> = [branch_to(Run(1 << 60, beyond - 1), numbered(count.shr(60)))]
  if low > 0 { parts.push(branch_to(Run(0, low - 1), one_point())) }

  spec made = parts
  spec high = count.value() / (1 << 60)
  prove if low > 0 { made[1].rest.exact_count() == 1 }
  prove are_apart(parts)
  tree = Blocks.new(ends_here: false, parts)
  prove every n: Number {
    tree.count_under([n]) == if n >= 1 << 60 { high } else { Int(n < low) }
  } by {
    counts_like(tree, made, [n])
    prove made[0].numbers.has(n) == (n >= 1 << 60)
  }

  proof count_ends(tree)
  proof count_over(tree, 0, low, 1)
  proof count_over(tree, low, 1 << 60, 0)
  proof count_over(tree, 1 << 60, beyond, high)
  tree
}

fn one_point() -> Blocks {
  claim result.exact_count() == 1

  Blocks { ends_here: true, branches: [], size: 1, index: :empty, run_count: 0, depth: 0 }
}

fn branch_to(run: Run, take rest: Blocks) -> Branch {
  Branch { numbers: Numbers([run]), rest: Frozen.of(rest) }
}

// What a census has under each of some heads, which is from `least` to `most`. It's the sum of
// `settled`, and of what the `doubts` have there.
pub type Estimate {
  pub readonly heads: Heads,
  pub readonly least: big.Nat,
  most: big.Nat,
  settled: big.Nat,
  doubts: List<Doubt>,
}
  claim @least.value() == @settled.value() + @doubts.sum(doubt => doubt.least.value())
  claim @most.value() == @settled.value() + @doubts.sum(doubt => doubt.most.value())
  claim every doubt in @doubts { is_between(doubt.counts, @heads, doubt.least, doubt.most) }

type Counts = layer(Frozen<Blocks>) | ridges(Ridges)

spec fn Counts.count_under(self, head: [Int]) -> Int {
  match self {
    :layer(tree) => tree.count_under(head)
    :ridges(ridges) => ridges.count_under(head)
  }
}

// Counts that may not be the same under all the heads.
type Doubt { counts: Counts, least: big.Nat, most: big.Nat }

spec fn is_between(
  counts: Counts,
  heads: [Frozen<Numbers>],
  least: big.Nat,
  most: big.Nat,
) -> Bool {
  every head: List<Int> {
    if has_head(heads, head) { least.value() <= counts.count_under(head) <= most.value() }
  }
}

pub spec fn Estimate.count(self, head: [Int]) -> Int {
  @settled.value() + @doubts.sum(doubt => doubt.counts.count_under(head))
}

pub proof fn estimate_holds(estimate: Estimate) {
  claim every head: List<Int> {
    if has_head(estimate.heads, head) {
      estimate.least.value() <= estimate.count(head) <= estimate.most.value()
        and (not estimate.is_exact() or estimate.count(head) == estimate.least.value())
    }
  }
}

pub fn Census.estimate(self, take heads: Heads) -> Estimate {
  claim result.heads == old heads
  claim every head: List<Int> {
    if has_head(result.heads, head) { result.count(head) == @count(head) }
  }

  var all = @layers.map(layer => Counts.layer(layer.counts))
  if not @ridges.list.is_empty() { all.push(:ridges(@ridges.near(heads))) }
  Estimate(heads, big.Nat.zero(), all)
}

fn Estimate.new(take heads: Heads, known: big.Nat, layers: [Counts]) -> Estimate {
  claim result.heads == old heads
  claim every head: List<Int> {
    if has_head(result.heads, head) {
      result.count(head) == known.value() + total_under(layers, head)
    }
  }

  var estimate = Estimate { heads, least: known, most: known, settled: known, doubts: [] }
  for counts in layers {
    (least, most) = match counts {
      :layer(tree) => extremes(tree, estimate.heads)
      :ridges(ridges) => as_counts(ridges.bounds_in(estimate.heads))
    }

    estimate.add(Doubt { counts, least, most })
  }

  estimate
}

fn Estimate.add(edit self, take doubt: Doubt) {
  proved require is_between(doubt.counts, @heads, doubt.least, doubt.most)
  claim @heads == old @heads and every head: List<Int> {
    if has_head(@heads, head) {
      @count(head) == (old self).count(head) + (old doubt).counts.count_under(head)
    }
  }

  (@least, @most) = (@least.add(doubt.least), @most.add(doubt.most))
  if doubt.least == doubt.most { @settled = @settled.add(doubt.least) } else { @doubts.push(doubt) }
}

fn as_counts(bounds: Bounds) -> (big.Nat, big.Nat) {
  (as_count(bounds.least), as_count(bounds.most))
}

fn as_count(height: i128) -> big.Nat {
  require height >= 0
  claim result.value() == height

  if u64.of(height) is some(small) { return big.Nat.from_u64(small) }
  big.Nat.from_u64(u64(height / too_many)).shl(63).add(big.Nat.from_u64(u64(height % too_many)))
}

// No ridge is as high as 2^120, so larger counts all compare with its heights alike.
fn as_height(count: big.Nat) -> i128 {
  if count.bit_length() > 120 { return 1 << 120 }
  limbs = count.low_limbs(2)
  (i128(limbs[1]) << 64) + limbs[0]
}

// Returns the fewest and the most tails that one of the heads has.
fn extremes(tree: Frozen<Blocks>, heads: [Frozen<Numbers>]) -> (big.Nat, big.Nat) {
  claim is_between(:layer(tree), heads, result.0, result.1)

  [first, ..] = heads else return (tree.count(), tree.count())
  (reached, has_all) = tree.reached_by(first.value)
  var least: big.Nat? = if has_all { none } else { big.Nat.zero() }, most = big.Nat.zero()
  for done, at in reached {
    invariant has_all or (least is some(lowest) and lowest.value() == 0)
    invariant every seen in reached[..done] {
      least is some(lowest)
        and is_between(:layer(tree.branches[seen].rest), heads[1..], lowest, most)
    }

    (low, high) = extremes(tree.branches[at].rest, heads[1..])
    if not (least is some(lowest) and lowest.compare(low) <= 0) { least = low }
    if high.compare(most) > 0 { most = high }
  }

  fewest = least else most
  prove every head: List<Int> {
    if has_head(heads, head) { fewest.value() <= tree.count_under(head) <= most.value() }
  } by {
    if tree.branches.find_where(branch => branch.numbers.has(head[0])) is some(at) {
      prove is_between(:layer(tree.branches[at].rest), heads[1..], fewest, most)
    }
  }

  (fewest, most)
}

// Returns the index of each branch that has some of the numbers, and whether they have them all.
fn Blocks.reached_by(self, wanted: Numbers) -> (List<Size>, Bool) {
  claim every at in result.0 { at < @branches.size }
  claim every at, branch in @branches {
    every n: Int {
      if wanted.has(n) and branch.numbers.has(n) { result.0.has(at) }
    }
  }

  claim every n: Int {
    if result.1 and wanted.has(n) {
      any branch in @branches { branch.numbers.has(n) }
    }
  }

  proof index_is_apart(self)
  found = @index.shared_with(wanted.runs)
  prove every n: Int {
    every at: Size {
      leads_to(found, n, at)
        == (wanted.has(n) and at < @branches.size and @branches[at].numbers.has(n))
    }
  } by {
    index_leads(self, n)
  }

  prove every entry in found { leads_to(found, entry.run.first, entry.branch) }
  runs = runs_of(found)
  prove every n: Int {
    if covers(runs, n) {
      any branch in @branches { branch.numbers.has(n) }
    }
  } by {
    if found.first_where(entry => entry.run.has(n)) is some(entry) {
      prove leads_to(found, n, entry.branch)
    }
  }

  reached = Set.of(found.map(entry => entry.branch)).keys()
  prove every entry in found { reached.has(entry.branch) }
  (reached, wanted.is_filled_by(runs))
}

pub fn Estimate.is_exact(self) -> Bool { @doubts.is_empty() }

// Whether each part has some of an estimate's heads, with the same counts.
pub spec fn are_parts_of(parts: [Estimate], whole: Estimate) -> Bool {
  every part in parts {
    part.heads.size == whole.heads.size and every head: List<Int> {
      if has_head(part.heads, head) {
        has_head(whole.heads, head) and part.count(head) == whole.count(head)
      }
    }
  }
}

pub spec fn is_in_parts(parts: [Estimate], head: [Int]) -> Bool {
  any part in parts { has_head(part.heads, head) }
}

// Returns the heads under which `more` points would take the count past `limit`. Each part is only
// narrowed until it's exact, or it's sure to be at the limit already.
pub fn Estimate.overflowing(self, more: big.Nat, limit: big.Nat) -> List<Estimate> {
  claim are_parts_of(result, self)
  claim every head: List<Int> {
    if has_head(@heads, head) and @count(head) + more.value() > limit.value() {
      is_in_parts(result, head)
    }
  }

  if @most.add(more).compare(limit) <= 0 { return [] }
  if @least.compare(limit) >= 0 { return [self] }

  // The layer that varies most goes first, since the others may not matter once it's known.
  widest = @doubts.find_max_by(doubt => doubt.spread().bit_length()) else return [self]

  // allow(may-not-terminate): each level has one doubt fewer, or is past the edge of one more ridge.
  parts = match @doubts[widest].counts {
    :ridges(ridges) => @narrowed_along(widest, ridges, more, limit)
    :layer(tree) if not @doubts[widest].least.is_zero() => @narrowed_to(widest, tree)
    :layer(tree) => @narrowed_to(widest, tree) + @narrowed_beside(widest, tree, more, limit)
  }

  var found = List<Estimate>()
  for done, part in parts {
    invariant every head: List<Int> {
      if is_in_parts(parts[..done], head) and @count(head) + more.value() > limit.value() {
        is_in_parts(found, head)
      }
    }

    found.append(part.overflowing(more, limit))
  }

  found
}

// Divides the heads by the ridges at an index. Their counts are only told apart where the heads
// aren't sure to have room for `more`, or to be at the limit already.
fn Estimate.narrowed_along(
  self,
  at: Size,
  ridges: Ridges,
  more: big.Nat,
  limit: big.Nat,
) -> List<Estimate> {
  proved require at < @doubts.size, @doubts[at].counts == :ridges(ridges)
  claim are_parts_of(result, self)
  claim every head: List<Int> {
    if has_head(@heads, head) { is_in_parts(result, head) }
  }

  excess = @most.add(more).checked_sub(limit) else panic("some heads may overflow")
  room = limit.checked_sub(@least) else panic("some heads may be under the limit")
  band = Band {
    under: as_height(@doubts[at].most) - as_height(excess),
    over: as_height(@doubts[at].least) + as_height(room),
  }

  (patches, layers) = (ridges.divide(@heads, band), @layers_but(at))
  var parts = List<Estimate>()
  for done, patch in patches {
    invariant are_parts_of(parts, self)
    invariant parts.size == done and every i, part in parts { part.heads == patches[i].heads }

    (least, most) = as_counts(patch.bounds)
    var part = Estimate(patch.heads, @settled, layers)
    part.add(Doubt { counts: :ridges(ridges), least, most })
    parts.push(part)
  }

  parts
}

// Returns a part for each count that the layer at an index has.
fn Estimate.narrowed_to(self, at: Size, counts: Frozen<Blocks>) -> List<Estimate> {
  proved require at < @doubts.size, @doubts[at].counts == :layer(counts)
  claim are_parts_of(result, self)
  claim every head: List<Int> {
    if has_head(@heads, head) and counts.under(head) is not none { is_in_parts(result, head) }
  }

  layers = @layers_but(at)
  cells = cells_under(counts, @heads)
  parts = cells.map(cell => Estimate(cell.heads, @settled.add(cell.tails.count()), layers))

  parts
}

// Returns the heads that the layer at an index lacks, or at least those that overflow.
fn Estimate.narrowed_beside(
  self,
  at: Size,
  counts: Frozen<Blocks>,
  more: big.Nat,
  limit: big.Nat,
) -> List<Estimate> {
  proved require at < @doubts.size, @doubts[at].counts == :layer(counts)

  spec overflows = more.value() - limit.value()
  claim are_parts_of(result, self)
  claim every head: List<Int> {
    if has_head(@heads, head) and counts.under(head) is none and @count(head) + overflows > 0 {
      is_in_parts(result, head)
    }
  }

  // If they'd be very many runs, the layer is only taken out of the parts that overflow without it.
  others = Estimate(@heads, @settled, @layers_but(at))
  wholes: List<Estimate> = if affords_cutting(@heads, counts) {
    [others]
  } else {
    others.overflowing(more, limit)
  }

  var parts = List<Estimate>()
  for done, whole in wholes {
    invariant every head: List<Int> {
      if is_in_parts(wholes[..done], head) and counts.under(head) is none {
        is_in_parts(parts, head)
      }
    }

    parts.append(whole.outside(counts))
  }

  parts
}

// Returns the parts whose heads a tree lacks.
fn Estimate.outside(self, tree: Frozen<Blocks>) -> List<Estimate> {
  claim are_parts_of(result, self)
  claim every head: List<Int> {
    is_in_parts(result, head) == (has_head(@heads, head) and tree.under(head) is none)
  }

  cells = cells_under(tree, @heads)
  holes = cells.map(cell => cell.heads)
  (gaps, layers) = (heads_without(@heads, holes), @doubts.map(doubt => doubt.counts))
  parts = gaps.map(heads => Estimate(heads, @settled, layers))
  parts
}

fn Estimate.layers_but(self, at: Size) -> List<Counts> {
  require at < @doubts.size
  claim every head: List<Int> {
    @count(head)
      == @settled.value() + total_under(result, head) + @doubts[at].counts.count_under(head)
  }

  var layers = @doubts.map(doubt => doubt.counts)
  _ = layers.remove(at)
  layers
}

// Whether taking a tree's heads out of `heads` leaves few runs. This only affects speed.
fn affords_cutting(heads: Heads, tree: Frozen<Blocks>) -> Bool {
  (whole, holes) = (tree_of([heads], heads.size), join_cells(cells_under(tree, heads), heads.size))
  budget = steps_per_run * (whole.run_count + holes.run_count)
  affords_combining(budget, whole.value, holes.value)
}

fn Doubt.spread(self) -> big.Nat {
  @most.checked_sub(@least) else panic("least is at most most")
}
