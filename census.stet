// Counts how many points some trees have under each head, without visiting the heads.
//
// One tree of totals would be simplest, but a sparse step beside a wide range would cut it into a
// billion runs. So the counts are kept in layers, which are only added together where that's cheap.
// Heads are cut by a layer only when its counts decide something for them. Many plain ranges are
// counted in ridges instead.
//
// Take the waves of r[1-6]a[1-2],r[1-9]b[1-2], at depth 1 with a limit of 3. A head is a rack.
// - The `Census` adds the names with an a, as a `Layer` that has 2 tokens under each of r1 to r6.
// - The names with a b get an `Estimate` of how many are ahead of them in r1 to r9. That's from 0
//   to 2, so the layer is a `Doubt`. If it had had 2 under all nine, that would be settled.
// - Their 2 names may not fit in the first wave, so `overflowing` narrows the estimate. It returns
//   r1 to r6, with exactly 2 ahead, and leaves out r7 to r9, where both fit.
//
// ridges.stet has an example with ridges.
part of blocks

pub type Census { pub readonly depth: Size, ridges: Ridges, layers: List<Layer>, next_tag: Number }
  claim every layer in @layers { is_tagged(layer.counts.value, @depth, 0, @next_tag - 1) }

// Under each head, `counts` has a token for each tail of the layer's trees. `budget` is how many
// steps those trees allow for adding it to another layer.
type Layer { counts: Frozen<Blocks>, runs: Int, budget: Int }

// A layer isn't added to one that's this many times larger, so that a large one isn't rebuilt for
// each small tree.
const layer_ratio = 4

pub spec fn Blocks.count_under(self, head: [Int]) -> Int {
  claim result >= 0

  @under(head)?.exact_count() else 0
}

pub spec fn Census.count(self, head: [Int]) -> Int {
  @ridges.count_under(head) + @layers.sum(layer => layer.counts.count_under(head))
}

// It starts empty, and is laid out for the trees that are to come.
pub fn Census.new(depth: Size, coming: [Frozen<Blocks>]) -> Census {
  claim result.depth == depth and every head: List<Int> { result.count(head) == 0 }

  Census { depth, ridges: Ridges(coming, depth), layers: [], next_tag: 0 }
}

pub fn Census.add(edit self, tree: Frozen<Blocks>) {
  claim @depth == old @depth
  claim every head: List<Int> {
    if head.size == @depth {
      @count(head) == (old self).count(head) + tree.count_under(head)
    }
  }

  if @ridges.with_tree(tree, @depth) is some(ridges) {
    @ridges = ridges
    return
  }

  var top = Layer(tree.value, @depth, @next_tag, 0)
  top.budget = steps_per_run * top.runs
  while @layers.last() is some(below) and below.runs < layer_ratio * top.runs {
    invariant is_tagged(top.counts.value, @depth, @next_tag, @next_tag)

    budget = below.budget + top.budget
    if not affords_combining(budget, below.counts.value, top.counts.value) { break }

    // Their tokens have different tags, so this adds up their counts.
    both = combine(:union, below.counts.value, top.counts.value)
    prove every head: List<Int> {
      both.count_under(head) == below.counts.count_under(head) + top.counts.count_under(head)
    } by {
      counts_add_up(both, below.counts.value, top.counts.value, head)
    }

    top = Layer(both, @depth, @next_tag, budget)
    _ = @layers.pop()
  }

  @layers.push(top)
  @next_tag += 1
}

fn Layer.new(tree: Blocks, depth: Size, tag: Number, budget: Int) -> Layer {
  counts = tree.with_tokens(depth, tag)
  Layer { runs: counts.run_count, counts: Frozen.of(counts), budget }
}
