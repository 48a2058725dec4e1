// Counts the points of many cells whose heads are plain ranges, and only differ on one axis.
//
// A tree of counts has a branch for each different count, and a search visits all that it meets. So
// n ranges that overlap would take n × n steps. A profile passes over the counts that don't matter.
//
// Take 20 trees with one point under each of the heads c[1-2]f1, c[1-2]f[1-2], …, c[1-2]f[1-20].
// - They make one `Ridge`, along the axis of f. Its `Ground` is the other axes, which is c[1-2].
//   Its `Profile` is 20 high at f1, and falls to 1 at f20.
// - Only some of the heads c[1-3]f[1-20] are on that ground, so their `Cover` is `partly`. `divide`
//   cuts them into a `Patch` for c[1-2], which counts from 1 to 20, and one for c3, which counts 0.
// - Say that 2 more points have to fit in a limit of 10. Both do up to a height of 8, and neither
//   does from 10 on, so the `Band` is from 8 to 10.
// - To divide the first patch again, the profile finds each `Stretch` of numbers that's over the
//   band, at one height in it, or under it. Those are f[1-11], f12 and f[13-20]. Stretches that are
//   alike are gathered into a `Level`, and each level becomes a patch.
part of blocks

// Each search tries every ridge, so there aren't more than this.
const max_ridges = 256

// Layers are quick enough for this many trees, so they get no ridges.
const few_trees = 16

// A ridge is only laid out for more cells than this.
const few_cells = 16

// Each of some heads has the count that the profile gives for its number on one axis.
type Ridge { ground: Frozen<Ground>, profile: Frozen<Profile> }

// Some heads, with an index of each axis. The profile's own axis is left empty, and ignored.
type Ground { heads: Heads, indexes: List<Index> }
  claim @indexes.size == @heads.size and every at, numbers in @heads {
    every n: Int {
      index.times_in(@indexes[at].entries(), n) == occurrences(numbers.runs, n)
    }
  }

// Ridges that lie along the same axis.
type Ridges { axis: Size = 0, list: List<Ridge> = [] }

spec fn Ridge.count_under(self, axis: Size, head: [Int]) -> Int {
  if has_head_but(@ground.heads, axis, head) { @profile.height(head[axis]) } else { 0 }
}

spec fn Ridges.count_under(self, head: [Int]) -> Int {
  @list.sum(ridge => ridge.count_under(@axis, head))
}

// Lays out a flat ridge wherever the trees have many ranges. Where they go only affects speed.
fn Ridges.new(trees: [Frozen<Blocks>], depth: Size) -> Ridges {
  claim every head: List<Int> { result.count_under(head) == 0 }

  if trees.size <= few_trees or depth == 0 { return Ridges {} }
  all = trees.flat_map(tree => cells_of(tree, depth))

  // Several steps would each cut every level of a ridge again, where a layer is only cut once.
  if steps_in(all).size > 1 { return Ridges {} }
  plain = all.filter(cell => cell.is_plain())
  variety = List.filled_by(depth, at => Set.of(plain.map(cell => cell.heads[at])).size)
  axis = variety.find_max_by(count => count) else panic("there's at least one axis")
  wide = plain.filter(cell => cell.heads[axis].size > 1)
  var list = List<Ridge>()
  for heads, cells in wide.group_by(cell => replaced(cell.heads, axis, Numbers([]))) {
    if cells.size > max(few_cells, wide.size / max_ridges) {
      indexes = heads.map(numbers => Index.of_runs(numbers.runs))
      list.push(Ridge { ground: Frozen.of(Ground { heads, indexes }), profile: Profile.flat() })
    }
  }

  Ridges { axis, list }
}

fn steps_in(cells: [Cell]) -> Set<Int> {
  var steps = Set<Int>()
  for cell in cells {
    for axis in cell.heads {
      for run in axis.runs {
        if run.step > 1 { steps.add(run.step) }
      }
    }
  }

  steps
}

fn Cell.is_plain(self) -> Bool {
  @tails.size < too_many and @heads.all(numbers => numbers.runs.all(run => run.step == 1))
}

// Returns the heads with other numbers on one axis.
fn replaced(heads: Heads, axis: Size, take numbers: Numbers) -> Heads {
  require axis < heads.size
  claim result.size == heads.size and every head: List<Int> {
    has_head(result, head) == (has_head_but(heads, axis, head) and (old numbers).has(head[axis]))
      and has_head(heads, head) == (has_head_but(heads, axis, head) and heads[axis].has(head[axis]))
  }

  var changed = heads
  changed[axis] = Frozen.of(numbers)
  proof goes_by_axis(heads)
  proof goes_by_axis(changed)
  changed
}

// Adds a tree's points, unless it has a cell that no ridge is for.
fn Ridges.with_tree(self, tree: Frozen<Blocks>, depth: Size) -> Ridges? {
  claim if result is some(ridges) {
    every head: List<Int> {
      if head.size == depth {
        ridges.count_under(head) == @count_under(head) + tree.count_under(head)
      }
    }
  }

  if @list.is_empty() { return none }
  var ridges = self
  cells = cells_of(tree, depth)
  for done, cell in cells {
    invariant every head: List<Int> {
      ridges.count_under(head)
        == @count_under(head)
          + if any_has_head(cells[..done], head) { tree.count_under(head) } else { 0 }
    }

    // No head is counted twice.
    prove every head: List<Int> {
      not (any_has_head(cells[..done], head) and has_head(cell.heads, head))
    }

    if not ridges.add(cell) { return none }
  }

  ridges
}

// Returns false if no ridge is for the cell.
fn Ridges.add(edit self, cell: Cell) -> Bool {
  claim every head: List<Int> {
    if result {
      @count_under(head)
        == (old self).count_under(head)
          + if has_head(cell.heads, head) { cell.tails.exact_count() } else { 0 }
    }
  }

  if not cell.is_plain() { return false }
  heads = replaced(cell.heads, @axis, Numbers([]))
  at = @list.find_where(ridge => ridge.ground.heads == heads) else return false
  ridge = Ridge {
    ..@list[at],
    profile: raised(@list[at].profile, cell.heads[@axis].runs, cell.tails.size),
  }

  proof size_is_count(cell.tails.value)
  prove every head: List<Int> {
    ridge.count_under(@axis, head)
      == @list[at].count_under(@axis, head)
        + if has_head(cell.heads, head) { cell.tails.exact_count() } else { 0 }
  }

  @list[at] = ridge
  true
}

// Which of some heads lie on a ridge. If it may be only some, this has an axis and the numbers of
// it that do.
type Cover = nothing | everything | partly(Size, Numbers)

fn Ridge.cover(self, axis: Size, heads: Heads) -> Cover {
  require axis < heads.size, heads.size == @ground.heads.size
  claim every head: List<Int> {
    if has_head(heads, head) and result is not :partly(_, _) {
      has_head_but(@ground.heads, axis, head) == (result == :everything)
    }
  }

  claim if result is :partly(at, inside) {
    at < heads.size and every n: Int {
      if inside.has(n) { heads[at].has(n) }
    }
  }

  proof goes_by_axis(heads)
  var cover = Cover.everything
  for at, wanted in heads {
    invariant if cover is :partly(edge, inside) {
      edge < heads.size and every n: Int {
        if inside.has(n) { heads[edge].has(n) }
      }
    } else {
      every done in 0..at {
        every n: Int {
          if done != axis and heads[done].has(n) { @ground.heads[done].has(n) }
        }
      }
    }

    if at == axis { continue }
    shared = @ground.indexes[at].runs_shared_with(wanted.runs)
    if shared.is_empty() { return :nothing }
    if not wanted.is_filled_by(shared) { cover = :partly(at, Numbers.of_disjoint(shared)) }
  }

  cover
}

fn Ridge.bounds_in(self, axis: Size, heads: Heads) -> Bounds {
  claim every head: List<Int> {
    if has_head(heads, head) { result.allow(@count_under(axis, head)) }
  }

  proof goes_by_axis(heads)
  match @cover(axis, heads) {
    :nothing => Bounds.exactly(0)
    :everything => @profile.bounds_of(heads[axis].runs)
    :partly(_, _) => @profile.bounds_of(heads[axis].runs).joined_to(Bounds.exactly(0))
  }
}

// Leaves out the ridges that count nothing under the heads.
fn Ridges.near(self, heads: Heads) -> Ridges {
  claim every head: List<Int> {
    if has_head(heads, head) { result.count_under(head) == @count_under(head) }
  }

  var list = List<Ridge>()
  for done, ridge in @list {
    invariant every head: List<Int> {
      if has_head(heads, head) {
        list.sum(kept => kept.count_under(@axis, head))
          == @list[..done].sum(kept => kept.count_under(@axis, head))
      }
    }

    if ridge.bounds_in(@axis, heads) != Bounds.exactly(0) { list.push(ridge) }
  }

  Ridges { axis: @axis, list }
}

fn Ridges.bounds_in(self, heads: Heads) -> Bounds {
  claim every head: List<Int> {
    if has_head(heads, head) { result.allow(@count_under(head)) }
  }

  var total = Bounds.exactly(0)
  for done, ridge in @list {
    invariant every head: List<Int> {
      if has_head(heads, head) {
        total.allow(@list[..done].sum(seen => seen.count_under(@axis, head)))
      }
    }

    total = total.plus(ridge.bounds_in(@axis, heads))
  }

  total
}

// Some heads, and what the ridges count under them.
type Patch { heads: Heads, bounds: Bounds }

// Cuts some heads in two at the edge of a ridge, or else by where their counts are against a band.
fn Ridges.divide(self, heads: Heads, band: Band) -> List<Patch> {
  claim are_patches(result, self, heads)

  proof goes_by_axis(heads)
  var profiles = List<Frozen<Profile>>()
  for done, ridge in @list {
    invariant every head: List<Int> {
      if has_head(heads, head) and @axis < head.size {
        total_height(profiles, head[@axis])
          == @list[..done].sum(seen => seen.count_under(@axis, head))
      }
    }

    match ridge.cover(@axis, heads) {
      :nothing => {}
      :everything => profiles.push(ridge.profile)
      :partly(axis, inside) => return @divide_at(heads, axis, inside)
    }
  }

  levels = levels_of(profiles, heads[@axis].value, band)
  var patches = List<Patch>()
  for done, level in levels {
    invariant every patch in patches { is_patch(patch, self, heads) }
    invariant every head: List<Int> {
      if has_head(heads, head) and any seen in levels[..done] { seen.numbers.has(head[@axis]) } {
        any patch in patches { has_head(patch.heads, head) }
      }
    }

    patches.push(Patch { heads: replaced(heads, @axis, level.numbers), bounds: level.bounds })
  }

  patches
}

fn Ridges.divide_at(self, heads: Heads, axis: Size, inside: Numbers) -> List<Patch> {
  proved require axis < heads.size,
    every n: Int {
      if inside.has(n) { heads[axis].has(n) }
    }

  claim are_patches(result, self, heads)

  (on, off) =
    (replaced(heads, axis, inside), replaced(heads, axis, heads[axis].without(inside.runs)))
  [Patch { bounds: @bounds_in(on), heads: on }, Patch { bounds: @bounds_in(off), heads: off }]
}
