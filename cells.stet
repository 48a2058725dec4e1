// Takes a tree apart at some depth, and puts it together again. A point's numbers down to that
// depth are its head, and the others are its tail.
part of blocks

// A block of heads, with some numbers for each axis.
pub type Heads = List<Frozen<Numbers>>

// Each of some heads, followed by each of some tails.
pub data Cell { heads: Heads, tails: Frozen<Blocks> }

pub spec fn has_head(heads: [Frozen<Numbers>], head: [Int]) -> Bool {
  claim if result { head.size == heads.size }
  decreases heads.size

  if heads.is_empty() or head.is_empty() { return heads.size == head.size }
  heads[0].has(head[0]) and has_head(heads[1..], head[1..])
}

pub spec fn Cell.holds(self, point: [Int]) -> Bool {
  point.size >= @heads.size
    and has_head(@heads, point[..@heads.size])
    and @tails.holds(point[@heads.size..])
}

// The tails that follow a head.
pub spec fn Blocks.under(self, head: [Int]) -> Blocks? {
  decreases head.size

  if head.is_empty() { return self }
  (try @after(head[0])).under(head[1..])
}

// Returns the points that have at least `depth` numbers, as cells with no head in common.
pub fn cells_of(tree: Frozen<Blocks>, depth: Size) -> List<Cell> {
  claim are_cells_of(result, tree.value, depth) and have_own_heads(result)
  claim every head: List<Int> {
    if head.size == depth and tree.under(head) is not none { any_has_head(result, head) }
  }

  every_number = Frozen.of(Numbers([Run(0, beyond - 1)]))
  every_head = List.filled(depth, every_number)
  prove every head: List<Int> {
    if head.size == depth and tree.under(head) is not none { has_head(every_head, head) }
  } by {
    has_every_head(every_head, tree.value, head)
  }

  cells_under(tree, every_head)
}

// Returns the points that have one of the heads, as cells with no head in common.
fn cells_under(tree: Frozen<Blocks>, heads: [Frozen<Numbers>]) -> List<Cell> {
  claim are_cells_of(result, tree.value, heads.size) and have_own_heads(result)
  claim every head: List<Int> {
    any_has_head(result, head) == (has_head(heads, head) and tree.under(head) is not none)
  }

  [first, ..] = heads else return [Cell { heads: [], tails: tree }]
  shared = tree.shared_with(first.value)
  var cells = List<Cell>()
  for done, (at, numbers) in shared {
    invariant every head: List<Int> {
      any_has_head(cells, head)
        == (has_head(heads, head)
          and tree.under(head) is not none
          and any found in shared[..done] { found.1.has(head[0]) })
    }

    more = prefixed(Frozen.of(numbers), cells_under(tree.branches[at].rest, heads[1..]))
    prove are_cells_of(more, tree.value, heads.size)
    prove have_own_heads(more)
    prove every head: List<Int> { not (any_has_head(cells, head) and any_has_head(more, head)) }

    cells.append(more)
  }

  cells
}

fn prefixed(numbers: Frozen<Numbers>, cells: [Cell]) -> List<Cell> {
  claim result.size == cells.size and every at, cell in result {
    cell.heads == [numbers] + cells[at].heads and cell.tails == cells[at].tails
  }

  claim every head: List<Int> {
    any_has_head(result, head)
      == (head.size > 0 and numbers.has(head[0]) and any_has_head(cells, head[1..]))
  }

  first: Heads = [numbers]
  cells.map(cell => Cell { heads: first + cell.heads, tails: cell.tails })
}

// Unites some cells whose heads have `depth` axes.
pub fn join_cells(cells: [Cell], depth: Size) -> Frozen<Blocks> {
  proved require every cell in cells { cell.heads.size == depth }
  claim every point: List<Int> {
    result.holds(point) == any cell in cells { cell.holds(point) }
  }

  prove every cell in cells {
    every point: List<Int> { cell.holds_from(0, point) == cell.holds(point) }
  } by {
    holds_from_start(cell, 0, point)
  }

  join_from(0, cells, depth)
}

// Leaves out the axes before `axis`.
fn join_from(axis: Size, cells: [Cell], depth: Size) -> Frozen<Blocks> {
  proved require every cell in cells { cell.heads.size == depth }
  claim every point: List<Int> {
    result.holds(point) == any cell in cells { cell.holds_from(axis, point) }
  }

  if axis >= depth {
    if cells is [only] { return only.tails }
    return Frozen.of(union_of(cells.map(cell => cell.tails.value)))
  }

  groups = cells.group_by(cell => cell.numbers_at(axis))
  var parts = List<Branch>()
  for key, alike in groups {
    invariant every point: List<Int> {
      lead_to(parts, point) == any cell in cells {
        not _rest.has(cell.numbers_at(axis)) and cell.holds_from(axis, point)
      }
    }

    numbers = alike[0].heads[axis].value
    prove every cell in alike { cells.has(cell) and cell.numbers_at(axis) == key }
    prove every cell in alike {
      cell.heads.size == depth and cell.heads[axis].value == numbers
    }

    // allow(may-not-terminate): each level is an axis further on, and a name has at most 128.
    part = Branch { numbers, rest: join_from(axis + 1, alike, depth) }
    prove every point: List<Int> {
      lead_to([part], point) == any cell in alike { cell.holds_from(axis, point) }
    }

    prove every point: List<Int> {
      lead_to([part], point) == any cell in cells {
        cell.numbers_at(axis) == key and cell.holds_from(axis, point)
      }
    }

    parts.push(part)
  }

  unite(parts)
}

fn Cell.numbers_at(self, axis: Size) -> Frozen<Numbers>? { @heads.get(axis) }

// The parts may overlap.
fn unite(take parts: List<Branch>) -> Frozen<Blocks> {
  claim every point: List<Int> { result.holds(point) == lead_to(old parts, point) }

  // `union_of` would always do, but it's several times slower.
  if have_own_numbers(parts) {
    return Frozen.of(Blocks.new(ends_here: false, parts, is_apart: true))
  }

  Frozen.of(union_of(parts.map(part => Blocks.new(ends_here: false, [part]))))
}

fn have_own_numbers(parts: [Branch]) -> Bool {
  claim if result { are_apart(parts) }

  if parts.size <= 1 { return true }
  index = Index(list_entries(parts))
  prove every n: Int {
    every at: Size {
      leads_to(index.entries(), n, at) == (at < parts.size and parts[at].numbers.has(n))
    }
  } by {
    entries_lead(parts, n, at)
  }

  // If two parts overlap, a search for either finds the other, so the largest needs none.
  largest = parts.find_max_by(part => part.numbers.runs.size)
  for at, part in parts {
    invariant every i in 0..at { i == largest or stands_apart(parts, i) }

    if at == largest { continue }

    // `Index.shared_with` would give the same answer. But it would build a second index for each
    // part that has steps, which makes most such waves about a tenth slower.
    var found = List<Entry>()
    for done, run in part.numbers.runs {
      invariant every n: Int {
        every other: Size {
          leads_to(found, n, other)
            == (covers(part.numbers.runs[..done], n) and leads_to(index.entries(), n, other))
        }
      }

      index.find_shared(run, edit found)
    }

    if found.any(entry => entry.branch != at) { return false }
    prove every n: Int {
      every other: Size { other == at or not leads_to(found, n, other) }
    }

    prove stands_apart(parts, at)
  }

  true
}

// Returns the heads that aren't among the holes, as blocks that don't overlap.
pub fn heads_without(heads: Heads, holes: [Heads]) -> List<Heads> {
  proved require every hole in holes { hole.size == heads.size }
  claim every part in result { part.size == heads.size }
  claim every head: List<Int> {
    is_among_heads(result, head) == (has_head(heads, head) and not is_among_heads(holes, head))
  }

  if holes.is_empty() { return [heads] }
  (whole, taken) = (tree_of([heads], heads.size), tree_of(holes, heads.size))
  left = Frozen.of(combine(:subtraction, whole.value, taken.value))
  cells = cells_of(left, heads.size).filter(cell => cell.tails.ends_here)
  prove every head: List<Int> {
    any_has_head(cells, head) == (head.size == heads.size and left.holds(head))
  } by {
    splits_at(left.value, head, head.size)
  }

  cells.map(cell => cell.heads)
}

fn tree_of(list: [Heads], depth: Size) -> Frozen<Blocks> {
  proved require every heads in list { heads.size == depth }
  claim every head: List<Int> { result.holds(head) == is_among_heads(list, head) }

  no_tail = Frozen.of(Blocks.product([]))
  cells = list.map(heads => Cell { heads, tails: no_tail })

  join_cells(cells, depth)
}
