// Finds the least and the most that a census counts under some heads, without cutting the heads.
part of blocks

// What a census has under each of some heads, which is from `least` to `most`. It's the sum of
// `settled`, and of what the `doubts` have there.
pub type Estimate {
  pub readonly heads: Heads,
  pub readonly least: big.Nat,
  most: big.Nat,
  settled: big.Nat,
  doubts: List<Doubt>,
}
  claim @least.value() == @settled.value() + @doubts.sum(doubt => doubt.least.value())
  claim @most.value() == @settled.value() + @doubts.sum(doubt => doubt.most.value())
  claim every doubt in @doubts { is_between(doubt.source, @heads, doubt.least, doubt.most) }

// Where a census keeps some of its counts.
type Source = layer(Frozen<Blocks>) | ridges(Ridges)

spec fn Source.count_under(self, head: [Int]) -> Int {
  match self {
    :layer(tree) => tree.count_under(head)
    :ridges(ridges) => ridges.count_under(head)
  }
}

// A source whose count may not be the same under all the heads.
type Doubt { source: Source, least: big.Nat, most: big.Nat }

spec fn is_between(
  source: Source,
  heads: [Frozen<Numbers>],
  least: big.Nat,
  most: big.Nat,
) -> Bool {
  every head: List<Int> {
    if has_head(heads, head) { least.value() <= source.count_under(head) <= most.value() }
  }
}

pub spec fn Estimate.count(self, head: [Int]) -> Int {
  @settled.value() + @doubts.sum(doubt => doubt.source.count_under(head))
}

pub proof fn estimate_holds(estimate: Estimate) {
  claim every head: List<Int> {
    if has_head(estimate.heads, head) {
      estimate.least.value() <= estimate.count(head) <= estimate.most.value()
        and (not estimate.is_exact() or estimate.count(head) == estimate.least.value())
    }
  }
}

pub fn Census.estimate(self, take heads: Heads) -> Estimate {
  claim result.heads == old heads
  claim every head: List<Int> {
    if has_head(result.heads, head) { result.count(head) == @count(head) }
  }

  var all = @layers.map(layer => Source.layer(layer.counts))
  if not @ridges.list.is_empty() { all.push(:ridges(@ridges.near(heads))) }
  Estimate(heads, big.Nat.zero(), all)
}

fn Estimate.new(take heads: Heads, known: big.Nat, sources: [Source]) -> Estimate {
  claim result.heads == old heads
  claim every head: List<Int> {
    if has_head(result.heads, head) {
      result.count(head) == known.value() + total_under(sources, head)
    }
  }

  var estimate = Estimate { heads, least: known, most: known, settled: known, doubts: [] }
  for source in sources {
    (least, most) = match source {
      :layer(tree) => extremes(tree, estimate.heads)
      :ridges(ridges) => as_counts(ridges.bounds_in(estimate.heads))
    }

    estimate.add(Doubt { source, least, most })
  }

  estimate
}

fn Estimate.add(edit self, take doubt: Doubt) {
  proved require is_between(doubt.source, @heads, doubt.least, doubt.most)
  claim @heads == old @heads and every head: List<Int> {
    if has_head(@heads, head) {
      @count(head) == (old self).count(head) + (old doubt).source.count_under(head)
    }
  }

  (@least, @most) = (@least.add(doubt.least), @most.add(doubt.most))
  if doubt.least == doubt.most { @settled = @settled.add(doubt.least) } else { @doubts.push(doubt) }
}

fn as_counts(bounds: Bounds) -> (big.Nat, big.Nat) {
  (as_count(bounds.least), as_count(bounds.most))
}

fn as_count(height: i128) -> big.Nat {
  require height >= 0
  claim result.value() == height

  if u64.of(height) is some(small) { return big.Nat.from_u64(small) }
  big.Nat.from_u64(u64(height / too_many)).shl(63).add(big.Nat.from_u64(u64(height % too_many)))
}

// No ridge is as high as 2^120, so larger counts all compare with its heights alike.
fn as_height(count: big.Nat) -> i128 {
  if count.bit_length() > 120 { return 1 << 120 }
  limbs = count.low_limbs(2)
  (i128(limbs[1]) << 64) + limbs[0]
}

// Returns the fewest and the most tails that one of the heads has.
fn extremes(tree: Frozen<Blocks>, heads: [Frozen<Numbers>]) -> (big.Nat, big.Nat) {
  claim is_between(:layer(tree), heads, result.0, result.1)

  [first, ..] = heads else return (tree.count(), tree.count())
  (reached, has_all) = tree.reached_by(first.value)
  var least: big.Nat? = if has_all { none } else { big.Nat.zero() }, most = big.Nat.zero()
  for done, at in reached {
    invariant has_all or (least is some(lowest) and lowest.value() == 0)
    invariant every seen in reached[..done] {
      least is some(lowest)
        and is_between(:layer(tree.branches[seen].rest), heads[1..], lowest, most)
    }

    (low, high) = extremes(tree.branches[at].rest, heads[1..])
    if not (least is some(lowest) and lowest.compare(low) <= 0) { least = low }
    if high.compare(most) > 0 { most = high }
  }

  fewest = least else most
  prove every head: List<Int> {
    if has_head(heads, head) { fewest.value() <= tree.count_under(head) <= most.value() }
  } by {
    if tree.branches.find_where(branch => branch.numbers.has(head[0])) is some(at) {
      prove is_between(:layer(tree.branches[at].rest), heads[1..], fewest, most)
    }
  }

  (fewest, most)
}

// Returns the index of each branch that has some of the numbers, and whether they have them all.
fn Blocks.reached_by(self, wanted: Numbers) -> (List<Size>, Bool) {
  claim every at in result.0 { at < @branches.size }
  claim every at, branch in @branches {
    every n: Int {
      if wanted.has(n) and branch.numbers.has(n) { result.0.has(at) }
    }
  }

  claim every n: Int {
    if result.1 and wanted.has(n) {
      any branch in @branches { branch.numbers.has(n) }
    }
  }

  proof index_is_apart(self)
  found = @index.shared_with(wanted.runs)
  prove every n: Int {
    every at: Size {
      leads_to(found, n, at)
        == (wanted.has(n) and at < @branches.size and @branches[at].numbers.has(n))
    }
  } by {
    index_leads(self, n)
  }

  prove every entry in found { leads_to(found, entry.run.first, entry.branch) }
  runs = runs_of(found)
  prove every n: Int {
    if covers(runs, n) {
      any branch in @branches { branch.numbers.has(n) }
    }
  } by {
    if found.first_where(entry => entry.run.has(n)) is some(entry) {
      prove leads_to(found, n, entry.branch)
    }
  }

  reached = Set.of(found.map(entry => entry.branch)).keys()
  prove every entry in found { reached.has(entry.branch) }
  (reached, wanted.is_filled_by(runs))
}

pub fn Estimate.is_exact(self) -> Bool { @doubts.is_empty() }
