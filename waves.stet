// Takes a few names at a time from each group of a set.
//
// A name's place is how many names of its group come before it, and each wave has the next `limit`
// places. A group is a head of the trees, and can run on from one family to the next. So a cell's
// places start after all that the earlier families have under its heads, which a census counts.
part proofs/waves

import big
import ./blocks {
  Blocks, Cell, Census, Estimate, Remainder, any_has_head, cells_of, has_head, heads_without,
  is_among_heads, is_in_parts, join_cells,
}
import ./families { Families, Family, comes_before, is_among }
import ./spelling { Parts, Shape }

// Whether two names are the same up to the end of their first `depth` numbers. One that has fewer
// is a group by itself.
pub spec fn share_group(a: Parts, b: Parts, depth: Int) -> Bool {
  if not 0 <= depth <= min(a.codes.size, b.codes.size) { return a == b }
  texts_before(a.shape, depth) == texts_before(b.shape, depth)
    and a.codes[..depth] == b.codes[..depth]
}

spec fn texts_before(shape: Shape, depth: Int) -> [Text] { shape[..min(max(depth, 0), shape.size)] }

// How many names of its group come before one that the set has.
pub spec fn place_of(parts: Parts, set: Families, depth: Int) -> Int {
  size = min(head_size(parts.shape, depth), parts.codes.size)
  family = set.list.first_where(each => each.shape == parts.shape) else return 0
  tails = family.blocks.under(parts.codes[..size]) else return 0
  count_before(kin_of(set, parts.shape, depth), parts.shape, parts.codes[..size])
    + tails.exact_rank(parts.codes[size..])
}

// Some names of one family.
data Portion { shape: Frozen<Shape>, cell: Cell }

// What's left of a cell of one family. `ahead` has its heads, and counts the names that the earlier
// families have there. None of its names has a place before `due`, and if `ahead` is exact, each
// head's next name has just that place.
type Piece { shape: Frozen<Shape>, ahead: Estimate, left: Remainder, due: big.Nat }
  claim @due.value() == @ahead.bounds.least.value() + @left.passed()
  claim @ahead.is_exact() or @left.passed() == 0

fn Piece.new(shape: Frozen<Shape>, take ahead: Estimate, tails: Frozen<Blocks>) -> Piece {
  Piece { shape, due: ahead.bounds.least, ahead, left: Remainder(tails) }
}

fn is_due_sooner(a: Piece, b: Piece) -> Bool { a.due.compare(b.due) < 0 }

// Returns names whose places are before `end`, and pieces for all the others. Those may still have
// some such names, but then they're exact.
fn Piece.divide(take self, end: big.Nat) -> (List<Portion>, List<Piece>) {
  claim is_division(result.0, result.1, old self, end.value())

  if @ahead.is_exact() { @cut_off(end) } else { @narrow(end) }
}

fn Piece.cut_off(take self, end: big.Nat) -> (List<Portion>, List<Piece>) {
  proved require @ahead.is_exact()
  claim is_division(result.0, result.1, old self, end.value())

  Piece { shape, ahead, left: before, due } = take self
  var left = before
  var room = Int(end.checked_sub(due)?.to_u64() else panic("it's due within the limit of `end`"))
  taken = Portion { shape, cell: Cell { heads: ahead.heads, tails: left.cut_off(edit room) } }
  if left.is_empty() { return ([taken], []) }
  ([taken], [Piece { shape, ahead, left, due: end }])
}

// Where all of the tails fit before `end`, their exact places don't matter.
fn Piece.narrow(self, end: big.Nat) -> (List<Portion>, List<Piece>) {
  proved require not @ahead.is_exact()
  claim is_division(result.0, result.1, self, end.value())

  tails = @left.tree
  late = @ahead.overflowing(tails.count(), end)
  holes = late.map(ahead => ahead.heads)
  prove every head: List<Int> { is_among_heads(holes, head) == is_in_parts(late, head) }
  fitting = heads_without(@ahead.heads, holes)
  taken = fitting.map(heads => Portion { shape: @shape, cell: Cell { heads, tails } })
  rest = late.map(ahead => Piece(@shape, ahead, tails))

  prove every at, piece in rest {
    every parts: Parts {
      piece.awaits(parts) == (@awaits_tail(parts) and has_head(late[at].heads, @head_of(parts)))
        and (not piece.awaits(parts) or (@awaits(parts) and piece.place(parts) == @place(parts)))
    }
  }

  (taken, rest)
}

// The waves so far have had the places before `end`. The heap lets a wave pass over the pieces
// that only later ones need.
pub type Schedule {
  pub readonly set: ProofOnly<Families>,
  pub readonly depth: Int,
  pub readonly limit: Int,
  pub readonly end: big.Nat,
  waiting: Heap<Piece>,
}
  claim @limit >= 1 and is_heap(@waiting.items(), is_due_sooner)
  claim are_sound(@waiting.items(), @set, @depth, @end.value())
  claim every parts: Parts {
    if @set.holds(parts) and place_of(parts, @set, @depth) >= @end.value() {
      is_awaited(@waiting.items(), parts)
    }
  }

pub fn Schedule.new(set: Families, depth: Int, limit: Int) -> Schedule {
  require depth >= 0, limit >= 1
  proved require fit_shapes(set)
  claim result.set == set and result.depth == depth and result.limit == limit
  claim result.end.value() == 0

  groups = set.list.group_by(family => start_of(family.shape, depth))
  var pieces = List<Piece>()
  for start, kin in groups {
    invariant are_sound(pieces, set, depth, 0)
    invariant every parts: Parts {
      if set.holds(parts) and not _rest.has(start_of(parts.shape, depth)) {
        is_awaited(pieces, parts)
      }
    }

    prove kin == set.list.filter(family => start_of(family.shape, depth) == start)
    more = pieces_of(kin, depth, proof_only(set))
    prove every parts: Parts {
      if set.holds(parts) and start_of(parts.shape, depth) == start { is_among(kin, parts) }
    }

    pieces.append(more)
  }

  waiting = Heap.of(pieces, is_due_sooner)
  Schedule { set: proof_only(set), depth, limit, end: big.Nat.zero(), waiting }
}

// Families only have groups in common if this is the same for both. It's the texts before the first
// `depth` numbers, and whether there are that many.
fn start_of(shape: Shape, depth: Int) -> (Shape, Bool) {
  require depth >= 0

  (copy shape[..min(depth, shape.size)], shape.size > depth)
}

// Returns the pieces of all the families that start alike.
fn pieces_of(kin: [Family], depth: Int, set: ProofOnly<Families>) -> List<Piece> {
  proved require depth >= 0, fit_shapes(set), kin.size > 0, kin == kin_of(set, kin[0].shape, depth)
  claim are_sound(result, set, depth, 0)
  claim every parts: Parts {
    if is_among(kin, parts) { is_awaited(result, parts) }
  }

  proof kin_are_in_order(set, kin[0].shape, depth)
  var census = Census(max(min(depth, kin[0].shape.size - 1), 0), kin.map(family => family.blocks))
  var pieces = List<Piece>()
  for at, family in kin {
    invariant census.depth == head_size(kin[0].shape, depth) and are_sound(pieces, set, depth, 0)

    // The census has counted just the earlier families.
    invariant every head: List<Int> {
      if at < kin.size and head.size == census.depth {
        census.count(head) == count_in(kin[..at], head)
      }
    }

    prove every head: List<Int> {
      count_before(kin, family.shape, head) == count_in(kin[..at], head)
    } by {
      counts_the_earlier(kin, at, head)
    }

    shape = Frozen.of(family.shape)
    cells = cells_of(family.blocks, census.depth)
    more = cells.map(cell => Piece(shape, census.estimate(cell.heads), cell.tails))
    proof family_is_placed(set, depth, family, cells, more)
    pieces.append(more)
    if at < kin.size - 1 { census.add(family.blocks) }
  }

  pieces
}

pub fn Schedule.is_empty(self) -> Bool {
  claim every parts: Parts {
    if result and @set.holds(parts) { place_of(parts, @set, @depth) < @end.value() }
  }

  @waiting.is_empty()
}

// Whether some families have just the set's names whose places are from `start` up to `end`.
pub spec fn is_wave(list: [Family], set: Families, depth: Int, start: Int, end: Int) -> Bool {
  every parts: Parts {
    is_among(list, parts) == (set.holds(parts) and start <= place_of(parts, set, depth) < end)
  }
}

// Returns the next wave. A group's places have no gaps, so it's only empty if the schedule is.
pub fn Schedule.next(edit self) -> Families {
  spec start = (old @end).value()
  claim @set == old @set and @depth == old @depth and @limit == old @limit
  claim @end.value() == start + @limit and is_wave(result.list, @set, @depth, start, @end.value())

  end = @end.add(big.Nat.from_u64(u64(@limit)))
  var taken = List<Portion>()
  while @waiting.peek() is some(first) and first.due.compare(end) < 0 {
    invariant is_heap(@waiting.items(), is_due_sooner)
    invariant is_under_way(taken, @waiting.items(), @set, @depth, start, end.value())

    spec (was_taken, was_waiting) = (taken, @waiting.items())
    piece = @waiting.pop(is_due_sooner) else panic("it has a first piece")
    spec (whole, others) = (piece, @waiting.items())
    (portions, rest) = piece.divide(end)
    proof goes_on(
      was_taken,
      was_waiting,
      whole,
      others,
      portions,
      rest,
      @set,
      @depth,
      start,
      end.value(),
    )
    taken.append(portions)
    push_all(edit @waiting, rest)
  }

  proof is_over(taken, @waiting.items(), @set, @depth, start, end.value())
  @end = end
  gather(taken)
}

fn push_all(edit waiting: Heap<Piece>, take pieces: List<Piece>) {
  proved require is_heap(waiting.items(), is_due_sooner)
  claim is_heap(waiting.items(), is_due_sooner)
  claim is_permutation(waiting.items(), (old waiting).items() + old pieces)

  for done, piece in take pieces {
    invariant is_heap(waiting.items(), is_due_sooner)
    invariant is_permutation(waiting.items(), (old waiting).items() + (old pieces)[..done])

    waiting.push(piece, is_due_sooner)
  }
}

fn gather(portions: [Portion]) -> Families {
  claim every parts: Parts { result.holds(parts) == is_taken(portions, parts) }

  groups = portions.group_by(portion => portion.kind())
  var list = List<Family>()
  for kind, alike in groups {
    cells = alike.map(portion => portion.cell)
    family = Family { shape: kind.0.value, blocks: join_cells(cells, kind.1) }
    prove every parts: Parts {
      family.holds(parts)
        == any portion in portions { portion.kind() == kind and portion.holds(parts) }
    } by {
      prove family.holds(parts) == is_taken(alike, parts)
    }

    list.push(family)
  }

  Families.of_terms(list)
}

fn Portion.kind(self) -> (Frozen<Shape>, Size) { (@shape, @cell.heads.size) }
