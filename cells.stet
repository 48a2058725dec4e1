// Takes a tree apart at some depth, and puts it together again. A point's numbers down to that
// depth are its head, and the others are its tail.
part of blocks

// A block of heads, with some numbers for each axis.
pub type Heads = List<Frozen<Numbers>>

// Each of some heads, followed by each of some tails.
pub data Cell { heads: Heads, tails: Frozen<Blocks> }

// Returns the points that have at least `depth` numbers, as cells with no head in common.
pub fn cells_of(tree: Frozen<Blocks>, depth: Int) -> List<Cell> {
  if tree.is_empty() { return [] }
  if depth <= 0 { return [Cell { heads: [], tails: tree }] }
  tree.branches.flat_map(branch => after(branch.numbers, cells_of(branch.rest, depth - 1)))
}

// Returns the points that have one of the heads, as cells with no head in common.
pub fn cells_under(tree: Frozen<Blocks>, heads: [Frozen<Numbers>]) -> List<Cell> {
  [first, ..] = heads else return [Cell { heads: [], tails: tree }]
  tree.shared_with(first.value)
    .flat_map(((at, numbers)) => after(numbers, cells_under(tree.branches[at].rest, heads[1..])))
}

fn after(numbers: Numbers, cells: [Cell]) -> List<Cell> {
  first: Heads = [Frozen.of(numbers)]
  cells.map(cell => Cell { heads: first + cell.heads, tails: cell.tails })
}

// Unites some cells whose heads have `depth` axes, without the axes before `axis`.
pub fn join_cells(cells: [Cell], depth: Size, axis: Size = 0) -> Frozen<Blocks> {
  if axis >= depth {
    if cells is [only] { return only.tails }
    return Frozen.of(union_of(cells.map(cell => cell.tails.value)))
  }

  var parts = List<Branch>()
  for numbers, alike in cells.group_by(cell => cell.heads[axis]) {
    // allow(may-not-terminate): each level is an axis further on, and a name has at most 128.
    parts.push(Branch { numbers: numbers.value, rest: join_cells(alike, depth, axis + 1) })
  }

  // Uniting them would always do, but it's several times slower.
  if have_own_numbers(parts) {
    return Frozen.of(Blocks.new(ends_here: false, parts, is_apart: true))
  }

  Frozen.of(union_of(parts.map(part => Blocks.new(ends_here: false, [part]))))
}

fn have_own_numbers(parts: [Branch]) -> Bool {
  if parts.size <= 1 { return true }
  index = Index(list_entries(parts))

  // If two parts overlap, a search for either finds the other, so the largest needs none.
  largest = parts.find_max_by(part => part.numbers.runs.size)
  for at, part in parts {
    if at == largest { continue }
    var found = List<Entry>()
    for run in part.numbers.runs { index.find_shared(run, edit found) }
    if found.any(entry => entry.branch != at) { return false }
  }

  true
}

// Returns the heads that aren't among the holes, as blocks that don't overlap.
pub fn heads_without(heads: Heads, holes: [Heads]) -> List<Heads> {
  if holes.is_empty() { return [heads] }
  left = combine(:subtraction, tree_of([heads], heads.size).value, tree_of(holes, heads.size).value)
  cells_of(Frozen.of(left), heads.size).map(cell => cell.heads)
}

fn tree_of(list: [Heads], depth: Size) -> Frozen<Blocks> {
  no_tail = Frozen.of(Blocks.product([]))
  join_cells(list.map(heads => Cell { heads, tails: no_tail }), depth)
}
