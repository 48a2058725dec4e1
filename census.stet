// Counts how many points some trees have under each head, without visiting the heads.
//
// One tree of totals would be simplest, but a sparse step beside a wide range would cut it into a
// billion runs. So the counts are kept in layers, which are only added together where that's cheap.
// Heads are cut by a layer only when its counts decide something for them.
part of blocks

pub type Census { depth: Size, layers: List<Layer>, trees: Number }

// Under each head, `counts` has as many tails as the layer's trees do. `budget` is how many steps
// those trees allow for adding it to another layer.
type Layer { counts: Frozen<Blocks>, runs: Int, budget: Int }

// A layer isn't added to one that's this many times smaller, so that it isn't rebuilt for each
// small tree.
const layer_ratio = 4

pub fn Census.new(depth: Size) -> Census { Census { depth, layers: [], trees: 0 } }

pub fn Census.add(edit self, tree: Blocks) {
  var top = Layer(tree, @depth, @trees, 0)
  top.budget = steps_per_run * top.runs
  while @layers.last() is some(below) and below.runs < layer_ratio * top.runs {
    budget = below.budget + top.budget
    var left = budget
    if not affords_union(edit left, below.counts.value, top.counts.value) { break }

    // The layers' tails have different tags, so their union has all of both.
    top = Layer(combine(:union, below.counts.value, top.counts.value), @depth, @trees, budget)
    _ = @layers.pop()
  }

  @layers.push(top)
  @trees += 1
}

fn Layer.new(tree: Blocks, depth: Size, tag: Number, budget: Int) -> Layer {
  counts = tree.counted(depth, tag)
  Layer { runs: counts.run_count(), counts: Frozen.of(counts), budget }
}

// Replaces each head's tails with as many that start with `tag`. They depend only on how many there
// are, so heads with the same count come to share a branch.
fn Blocks.counted(self, depth: Size, tag: Number) -> Blocks {
  if depth == 0 {
    return Blocks.new(false, [branch_to(Run.single(tag), numbered(@count()))])
  }

  parts = @branches.map(branch => Branch {
    ..branch,
    rest: Frozen.of(branch.rest.counted(depth - 1, tag)),
  })

  Blocks.new(ends_here: false, parts, is_apart: true)
}

// Returns a tree that has `count` points. Each level has 60 bits of that number.
fn numbered(count: big.Nat) -> Blocks {
  if count.is_zero() { return Blocks.empty() }
  low = Int(count.low_bits(60).to_u64() else panic("60 bits fit"))

  // allow(may-not-terminate): a count has at most 60 bits for each of a name's 128 numbers.
  var parts: List<Branch> = [branch_to(Run(1 << 60, beyond - 1), numbered(count.shr(60)))]
  if low > 0 { parts.push(branch_to(Run(0, low - 1), Blocks.product([]))) }
  Blocks.new(ends_here: false, parts)
}

fn branch_to(run: Run, take rest: Blocks) -> Branch {
  Branch { numbers: Numbers([run]), rest: Frozen.of(rest) }
}

// What a census has under each of some heads, which is from `least` to `most`. It's the sum of
// `settled`, and of what the layers in `doubts` have there.
pub type Estimate {
  pub readonly heads: Heads,
  pub readonly least: big.Nat,
  most: big.Nat,
  settled: big.Nat,
  doubts: List<Doubt>,
}

// A layer that doesn't have the same count under all the heads.
type Doubt { counts: Frozen<Blocks>, least: big.Nat, most: big.Nat }

pub fn Census.estimate(self, take heads: Heads) -> Estimate {
  Estimate(heads, big.Nat.zero(), @layers.map(layer => layer.counts))
}

fn Estimate.new(take heads: Heads, take known: big.Nat, layers: [Frozen<Blocks>]) -> Estimate {
  var estimate = Estimate { heads, least: known, most: known, settled: known, doubts: [] }
  for counts in layers {
    (least, most) = counts.extremes(estimate.heads)
    estimate.least = estimate.least.add(least)
    estimate.most = estimate.most.add(most)
    if least == most {
      estimate.settled = estimate.settled.add(least)
    } else {
      estimate.doubts.push(Doubt { counts, least, most })
    }
  }

  estimate
}

// Returns the fewest and the most tails that one of the heads has.
fn Blocks.extremes(self, heads: [Frozen<Numbers>]) -> (big.Nat, big.Nat) {
  [first, ..] = heads else return (@count(), @count())
  var reached = Set<Size>(), has_all = true
  for run in first.runs {
    var found = List<Entry>()
    @index.find_shared(run, edit found)
    has_all = has_all and numbers.is_filled_by(run, found.map(entry => entry.run))
    for entry in found { reached.add(entry.branch) }
  }

  var least: big.Nat? = if has_all { none } else { big.Nat.zero() }, most = big.Nat.zero()
  for at in reached {
    (low, high) = @branches[at].rest.extremes(heads[1..])
    if not (least is some(lowest) and lowest.compare(low) <= 0) { least = low }
    if high.compare(most) > 0 { most = high }
  }

  (least else most, most)
}

pub fn Estimate.is_exact(self) -> Bool { @doubts.is_empty() }

// Returns the heads under which `more` points would take the count past `limit`. Each part is only
// narrowed until it's exact, or it's sure to be at the limit already.
pub fn Estimate.overflowing(self, more: big.Nat, limit: big.Nat) -> List<Estimate> {
  if @most.add(more).compare(limit) <= 0 { return [] }
  if @least.compare(limit) >= 0 { return [self] }

  // The layer that varies most goes first, since the others may not matter once it's known.
  widest = @doubts.find_max_by(doubt => doubt.spread().bit_length()) else return [self]
  var layers = @layers()
  counts = layers.remove(widest)
  under = cells_under(counts, @heads)
  var found = List<Estimate>()
  for cell in under {
    known = @settled.add(cell.tails.count())

    // allow(may-not-terminate): each level has one layer fewer in doubt.
    found.append(Estimate(cell.heads, known, layers).overflowing(more, limit))
  }

  if not @doubts[widest].least.is_zero() { return found }

  // That leaves the heads that the layer lacks. If those would be very many runs, it's only taken
  // out of the parts that overflow without it.
  others = Estimate(@heads, @settled, layers)
  parts = if affords_cutting(@heads, under) { [others] } else { others.overflowing(more, limit) }
  for part in parts {
    for heads in heads_without(
      part.heads,
      cells_under(counts, part.heads).map(cell => cell.heads),
    ) {
      found.append(Estimate(heads, copy part.settled, part.layers()).overflowing(more, limit))
    }
  }

  found
}

fn Estimate.layers(self) -> List<Frozen<Blocks>> { @doubts.map(doubt => doubt.counts) }

// Whether taking the cells' heads out of `heads` leaves few runs. This only affects speed.
fn affords_cutting(heads: Heads, cells: [Cell]) -> Bool {
  (whole, holes) = (tree_of([heads], heads.size), join_cells(cells, heads.size))
  var budget = steps_per_run * (whole.run_count() + holes.run_count())
  affords_union(edit budget, whole.value, holes.value)
}

fn Doubt.spread(self) -> big.Nat {
  @most.checked_sub(@least) else panic("least is at most most")
}
