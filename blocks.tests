fn block(axes: [Run]) -> Blocks { Blocks.product(axes.map(run => Numbers([run]))) }

test "a block has every combination of its axes" {
  grid = block([Run(1, 4), Run(10, 30, 10)])
  expect grid.count().to_u64() == 12
  expect grid.has([4, 20]) and not grid.has([5, 20]) and not grid.has([4, 21])
  expect not grid.has([4]) and not grid.has([4, 20, 0])
}

test "one empty axis empties a block" {
  expect Blocks.product([Numbers([Run(1, 4)]), Numbers([]), Numbers([Run(1, 4)])]) == Blocks.empty()
}

test "a count can be larger than an Int" {
  axis = Run(1, 1_000_000_000_000)
  expect block([axis, axis, axis]).count().decimal() == "1" + "0".repeat(36)
}

type Small = Int where 0 <= it <= 7
type SmallStep = Int where 1 <= it <= 3
type Axis { from: Small, to: Small, step: SmallStep }
type Cuboid { x: Axis, y: Axis, z: Axis }

fn Axis.run(self) -> Run { Run(min(@from, @to), max(@from, @to), @step) }
fn Cuboid.blocks(self) -> Blocks { block([@x.run(), @y.run(), @z.run()]) }

fn Cuboid.has(self, point: [Int]) -> Bool {
  @x.run().has(point[0]) and @y.run().has(point[1]) and @z.run().has(point[2])
}

fn all_points() -> List<List<Int>> { List.filled_by(512, i => [i / 64, i / 8 % 8, i % 8]) }

test "combining agrees with a list of points" (left: List<Cuboid>, right: List<Cuboid>) {
  left_blocks = union_of(left.map(cuboid => cuboid.blocks()))
  right_blocks = union_of(right.map(cuboid => cuboid.blocks()))
  for operation in Operation.all {
    expected = all_points().filter(point => {
      in_left = left.any(cuboid => cuboid.has(point))
      in_right = right.any(cuboid => cuboid.has(point))
      match operation {
        :union => in_left or in_right
        :subtraction => in_left and not in_right
        :intersection => in_left and in_right
      }
    })

    combined = combine(operation, left_blocks, right_blocks)
    expect all_points().filter(point => combined.has(point)) == expected
    expect combined.count().to_u64() == u64(expected.size)
  }
}

test "putting back what was taken out gives the one block again" {
  grid = block([Run(1, 40), Run(1, 1_000_000_000_000)])
  part = block([Run(3, 30, 3), Run(5, 1_000_000_000, 7)])
  expect combine(:union, combine(:subtraction, grid, part), part) == grid
}

test "a branch whose rest doesn't change isn't cut" {
  dense = Run(0, 1_000_000_000_000_000_000)
  sparse = Run(0, dense.last, 1_000_000_000)
  grid = block([dense, Run(1, 4)])
  expect combine(:union, grid, block([sparse, Run(2, 3)])) == grid
  expect combine(:subtraction, grid, block([sparse, Run(5, 6)])) == grid
}

type Depth = Int where 0 <= it <= 3

fn tree_with(cuboids: [Cuboid]) -> Frozen<Blocks> {
  Frozen.of(union_of(cuboids.map(cuboid => cuboid.blocks())))
}

fn Cuboid.heads(self, depth: Depth) -> Heads {
  [@x, @y, @z][..depth].map(axis => Frozen.of(Numbers([axis.run()])))
}

fn starts(heads: Heads, point: [Int]) -> Bool {
  List
    .filled_by(heads.size, at => heads[at].runs.any(run => run.has(point[at])))
    .all(is_in => is_in)
}

fn times_in(cells: [Cell], point: [Int]) -> Int {
  cells.count(cell => starts(cell.heads, point) and cell.tails.has(point[cell.heads.size..]))
}

test "cells have each point once" (cuboids: List<Cuboid>, window: Cuboid, depth: Depth) {
  (tree, heads) = (tree_with(cuboids), window.heads(depth))
  (all, under) = (cells_of(tree, depth), cells_under(tree, heads))
  for point in all_points() {
    expect times_in(all, point) == Int(tree.has(point))
    expect times_in(under, point) == Int(tree.has(point) and starts(heads, point))
  }
}

test "cells are joined, whether or not they overlap" (
  a: List<Cuboid>,
  b: List<Cuboid>,
  depth: Depth,
) {
  joined = join_cells(cells_of(tree_with(a), depth) + cells_of(tree_with(b), depth), depth)
  for point in all_points() {
    expect joined.has(point) == (a + b).any(cuboid => cuboid.has(point))
  }
}

test "holes are taken out of some heads" (whole: Cuboid, cuboids: List<Cuboid>, depth: Depth) {
  (heads, holes) = (whole.heads(depth), cuboids.map(cuboid => cuboid.heads(depth)))
  left = heads_without(heads, holes)
  for point in all_points() {
    expect left.count(part => starts(part, point))
      == Int(starts(heads, point) and not holes.any(hole => starts(hole, point)))
  }
}

fn nat(n: Int) -> big.Nat { big.Nat.from_u64(u64(n)) }

test "a tree can stand for any count" (limbs: [u64; 3], size: Depth) {
  count = big.Nat.from_limbs(limbs[..size])
  expect tokens(count).count() == count
}

const enough_for_a_ridge = max(few_trees, few_cells) + 1

// With no budget to spend, each tree stays in a layer of its own. A tree that's expected many times
// gets a ridge, if it has no step.
fn census_of(cuboids: [Cuboid], depth: Depth, adds_layers: Bool, has_ridges: Bool) -> Census {
  trees = cuboids.map(cuboid => Frozen.of(cuboid.blocks()))
  times = if has_ridges { enough_for_a_ridge } else { 0 }
  var census = Census(depth, trees.flat_map(tree => List.filled(times, tree)))
  for tree in trees {
    census.add(tree)
    if not adds_layers {
      for edit layer in census.layers { layer.budget = -1_000_000 }
    }
  }

  census
}

test "many plain ranges get a ridge beside one step, but not beside two" {
  plain = List.filled_by(enough_for_a_ridge, i => Frozen.of(block([Run(0, i + 1)])))
  stepped = [2, 3].map(step => Frozen.of(block([Run(0, 99, step)])))
  expect Ridges(plain + stepped[..1], 1).list.size == 1
  expect Ridges(plain + stepped, 1).list.is_empty()
}

fn heads_of(axes: [Run]) -> Heads { axes.map(run => Frozen.of(Numbers([run]))) }

test "the example in census.stet" {
  var census = Census(1, [])
  census.add(Frozen.of(block([Run(1, 6), Run(1, 2)])))
  ahead = census.estimate(heads_of([Run(1, 9)]))
  expect ahead.bounds == BigBounds { least: nat(0), most: nat(2) } and ahead.doubts.size == 1
  expect ahead.overflowing(nat(2), nat(3)).map(part => (part.heads, part.bounds))
    == [(heads_of([Run(1, 6)]), BigBounds.exactly(nat(2)))]
}

test "the example in ridges.stet" {
  trees = List.filled_by(20, i => Frozen.of(block([Run(1, 2), Run(1, i + 1)])))
  var census = Census(2, trees)
  for tree in trees { census.add(tree) }
  expect census.ridges.axis == 1 and census.ridges.list.size == 1 and census.layers.is_empty()

  band = Band { under: 8, over: 10 }
  patches = census.ridges.divide(heads_of([Run(1, 3), Run(1, 20)]), band)
  expect patches == [
    Patch { heads: heads_of([Run(1, 2), Run(1, 20)]), bounds: Bounds { least: 1, most: 20 } },
    Patch { heads: heads_of([Run.single(3), Run(1, 20)]), bounds: Bounds.exactly(0) },
  ]

  expect census.ridges.divide(patches[0].heads, band).map(patch => patch.heads)
    == [Run(1, 11), Run.single(12), Run(13, 20)].map(frames => heads_of([Run(1, 2), frames]))
}

type Amount = Int where 1 <= it <= 100

test "a census finds just the heads that overflow" (
  cuboids: List<Cuboid>,
  window: Cuboid,
  depth: Depth,
  more: Amount,
  limit: Amount,
  adds_layers: Bool,
) {
  heads = window.heads(depth)
  census = census_of(cuboids, depth, adds_layers, has_ridges: each(false, true))
  parts = census.estimate(heads).overflowing(nat(more), nat(limit))
  for _, points in all_points().group_by(point => copy point[..depth]) {
    count = cuboids.sum(cuboid => points.count(point => cuboid.has(point)))
    found = parts.filter(part => starts(part.heads, points[0]))
    expect found.size == Int(starts(heads, points[0]) and count + more > limit)
    for part in found {
      expect part.bounds.least.compare(nat(count)) <= 0
      expect if part.is_exact() {
        part.bounds.least == nat(count)
      } else {
        part.bounds.least.compare(nat(limit)) >= 0
      }
    }
  }
}
