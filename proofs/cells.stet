part of blocks

pub spec fn any_has_head(cells: [Cell], head: [Int]) -> Bool {
  any cell in cells { has_head(cell.heads, head) }
}

pub spec fn have_own_heads(cells: [Cell]) -> Bool {
  every i, a in cells {
    every j, b in cells {
      every head: List<Int> {
        if has_head(a.heads, head) and has_head(b.heads, head) { i == j }
      }
    }
  }
}

pub spec fn is_among_heads(list: [Heads], head: [Int]) -> Bool {
  any heads in list { has_head(heads, head) }
}

// Whether each cell has just the tails that the tree has under its heads.
pub spec fn are_cells_of(cells: [Cell], tree: Blocks, depth: Int) -> Bool {
  every cell in cells {
    cell.heads.size == depth and every head: List<Int> {
      if has_head(cell.heads, head) { tree.under(head) == cell.tails.value }
    }
  }
}

// Whether a cell has a point, if its axes before `axis` are left out.
spec fn Cell.holds_from(self, axis: Int, point: [Int]) -> Bool {
  decreases point.size

  if not 0 <= axis < @heads.size { return @tails.holds(point) }
  point.size > 0 and @heads[axis].has(point[0]) and @holds_from(axis + 1, point[1..])
}

proof fn holds_from_start(cell: Cell, axis: Int, point: [Int]) {
  require 0 <= axis <= cell.heads.size

  spec size = cell.heads.size - axis
  claim cell.holds_from(axis, point)
    == (point.size >= size
      and has_head(cell.heads[axis..], point[..size])
      and cell.tails.holds(point[size..]))

  decreases point.size

  if size > 0 and point.size > 0 { holds_from_start(cell, axis + 1, point[1..]) }
}

proof fn has_every_head(heads: [Frozen<Numbers>], tree: Blocks, head: [Int]) {
  require head.size == heads.size, tree.under(head) is not none
  require every numbers in heads {
    every n: Number { numbers.has(n) }
  }

  claim has_head(heads, head)
  decreases head.size

  if head.size > 0 and tree.branches.find_where(branch => branch.numbers.has(head[0])) is some(at) {
    leads_on(tree, at, head[0])
    has_every_head(heads[1..], tree.branches[at].rest.value, head[1..])
  }
}

pub proof fn splits_at(tree: Blocks, point: [Int], depth: Int) {
  require 0 <= depth <= point.size
  claim tree.holds(point)
    == (tree.under(point[..depth]) is some(tails) and tails.holds(point[depth..]))
  decreases depth

  if depth > 0 and tree.branches.find_where(branch => branch.numbers.has(point[0])) is some(at) {
    splits_at(tree.branches[at].rest.value, point[1..], depth - 1)
  }
}

// Whether the part at an index has no number that another has.
spec fn stands_apart(parts: [Branch], at: Int) -> Bool {
  0 <= at < parts.size and every i, other in parts {
    every n: Int {
      if parts[at].numbers.has(n) and other.numbers.has(n) { i == at }
    }
  }
}
