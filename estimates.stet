// Finds the least and the most that a census counts under some heads, without cutting the heads.
part of blocks

// What a census has under each of some heads, which is within `bounds`. It's the sum of `settled`,
// and of what the `doubts` have there.
pub type Estimate {
  pub readonly heads: Heads,
  pub readonly bounds: BigBounds,
  settled: big.Nat,
  doubts: List<Doubt>,
}
  claim @bounds.least.value() == @settled.value() + @doubts.sum(doubt => doubt.bounds.least.value())
  claim @bounds.most.value() == @settled.value() + @doubts.sum(doubt => doubt.bounds.most.value())
  claim every doubt in @doubts { stays_within(doubt.source, @heads, doubt.bounds) }

// Where a census keeps some of its counts.
type Source = layer(Frozen<Blocks>) | ridges(Ridges)

spec fn Source.count_under(self, head: [Int]) -> Int {
  match self {
    :layer(tree) => tree.count_under(head)
    :ridges(ridges) => ridges.count_under(head)
  }
}

// A source whose count may not be the same under all the heads.
type Doubt { source: Source, bounds: BigBounds }

spec fn stays_within(source: Source, heads: [Frozen<Numbers>], bounds: BigBounds) -> Bool {
  every head: List<Int> {
    if has_head(heads, head) { bounds.allow(source.count_under(head)) }
  }
}

pub spec fn Estimate.count(self, head: [Int]) -> Int {
  @settled.value() + @doubts.sum(doubt => doubt.source.count_under(head))
}

pub proof fn estimate_holds(estimate: Estimate) {
  claim every head: List<Int> {
    if has_head(estimate.heads, head) {
      estimate.bounds.allow(estimate.count(head))
        and (not estimate.is_exact() or estimate.count(head) == estimate.bounds.least.value())
    }
  }
}

pub fn Census.estimate(self, take heads: Heads) -> Estimate {
  claim result.heads == old heads
  claim every head: List<Int> {
    if has_head(result.heads, head) { result.count(head) == @count(head) }
  }

  var all = @layers.map(layer => Source.layer(layer.counts))
  if not @ridges.list.is_empty() { all.push(:ridges(@ridges.near(heads))) }
  Estimate(heads, big.Nat.zero(), all)
}

fn Estimate.new(take heads: Heads, known: big.Nat, sources: [Source]) -> Estimate {
  claim result.heads == old heads
  claim every head: List<Int> {
    if has_head(result.heads, head) {
      result.count(head) == known.value() + total_under(sources, head)
    }
  }

  var estimate = Estimate { heads, bounds: BigBounds.exactly(known), settled: known, doubts: [] }
  for source in sources {
    bounds = match source {
      :layer(tree) => extremes(tree, estimate.heads)
      :ridges(ridges) => BigBounds.of(ridges.bounds_in(estimate.heads))
    }

    estimate.add(Doubt { source, bounds })
  }

  estimate
}

fn Estimate.add(edit self, take doubt: Doubt) {
  proved require stays_within(doubt.source, @heads, doubt.bounds)
  claim @heads == old @heads and every head: List<Int> {
    if has_head(@heads, head) {
      @count(head) == (old self).count(head) + (old doubt).source.count_under(head)
    }
  }

  @bounds = @bounds.plus(doubt.bounds)
  if doubt.bounds.is_exact() {
    @settled = @settled.add(doubt.bounds.least)
  } else {
    @doubts.push(doubt)
  }
}

// Returns the fewest and the most tails that one of the heads has.
fn extremes(tree: Frozen<Blocks>, heads: [Frozen<Numbers>]) -> BigBounds {
  claim stays_within(:layer(tree), heads, result)

  [first, ..] = heads else return BigBounds.exactly(tree.count())
  (reached, has_all) = tree.reached_by(first.value)
  var found: BigBounds? = if has_all { none } else { BigBounds.exactly(big.Nat.zero()) }
  for done, at in reached {
    invariant has_all or (found is some(so_far) and so_far.allow(0))
    invariant every seen in reached[..done] {
      found is some(so_far) and stays_within(:layer(tree.branches[seen].rest), heads[1..], so_far)
    }

    next = extremes(tree.branches[at].rest, heads[1..])
    found = if found.take() is some(so_far) { so_far.joined_to(next) } else { next }
  }

  all = found else BigBounds.exactly(big.Nat.zero())
  prove every head: List<Int> {
    if has_head(heads, head) { all.allow(tree.count_under(head)) }
  } by {
    if tree.branches.find_where(branch => branch.numbers.has(head[0])) is some(at) {
      prove stays_within(:layer(tree.branches[at].rest), heads[1..], all)
    }
  }

  all
}

// Returns the index of each branch that has some of the numbers, and whether they have them all.
fn Blocks.reached_by(self, wanted: Numbers) -> (List<Size>, Bool) {
  claim every at in result.0 { at < @branches.size }
  claim every at, branch in @branches {
    every n: Int {
      if wanted.has(n) and branch.numbers.has(n) { result.0.has(at) }
    }
  }

  claim every n: Int {
    if result.1 and wanted.has(n) {
      any branch in @branches { branch.numbers.has(n) }
    }
  }

  proof index_is_apart(self)
  found = @index.shared_with(wanted.runs)
  prove every n: Int {
    every at: Size {
      leads_to(found, n, at)
        == (wanted.has(n) and at < @branches.size and @branches[at].numbers.has(n))
    }
  } by {
    index_leads(self, n)
  }

  prove every entry in found { leads_to(found, entry.run.first, entry.branch) }
  runs = runs_of(found)
  prove every n: Int {
    if covers(runs, n) {
      any branch in @branches { branch.numbers.has(n) }
    }
  } by {
    if found.first_where(entry => entry.run.has(n)) is some(entry) {
      prove leads_to(found, n, entry.branch)
    }
  }

  reached = Set.of(found.map(entry => entry.branch)).keys()
  prove every entry in found { reached.has(entry.branch) }
  (reached, wanted.is_filled_by(runs))
}

pub fn Estimate.is_exact(self) -> Bool { @doubts.is_empty() }
