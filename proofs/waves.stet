part of waves

// Whether each name has one text more than it has numbers.
pub spec fn fit_shapes(set: Families) -> Bool {
  every parts: Parts {
    if set.holds(parts) { parts.shape.size == parts.codes.size + 1 }
  }
}

// How many of a name's numbers tell its group.
spec fn head_size(shape: Shape, depth: Int) -> Int { max(min(depth, shape.size - 1), 0) }

spec fn start_alike(a: Shape, b: Shape, depth: Int) -> Bool {
  texts_before(a, depth) == texts_before(b, depth) and (a.size > depth) == (b.size > depth)
}

// The families that can have names in the same groups as this shape's.
spec fn kin_of(set: Families, shape: Shape, depth: Int) -> [Family] {
  set.list.filter(family => start_alike(family.shape, shape, depth))
}

spec fn count_in(list: [Family], head: [Int]) -> Int {
  list.sum(family => family.blocks.count_under(head))
}

// How many names the families before a shape have under a head.
spec fn count_before(list: [Family], shape: Shape, head: [Int]) -> Int {
  claim result >= 0

  list.sum(family => if family.shape < shape { family.blocks.count_under(head) } else { 0 })
}

spec fn are_in_order(list: [Family]) -> Bool {
  every i in 0..list.size {
    every j in 0..i { list[j].shape < list[i].shape }
  }
}

proof fn filter_keeps_order(list: [Family], shape: Shape, depth: Int) {
  require are_in_order(list)
  claim are_in_order(list.filter(family => start_alike(family.shape, shape, depth)))

  if list.size > 0 { filter_keeps_order(list[..list.size - 1], shape, depth) }
}

proof fn kin_are_in_order(set: Families, shape: Shape, depth: Int) {
  require depth >= 0
  claim are_in_order(kin_of(set, shape, depth))
  claim every family in kin_of(set, shape, depth) {
    set.list.has(family)
      and head_size(family.shape, depth) == head_size(shape, depth)
      and kin_of(set, family.shape, depth) == kin_of(set, shape, depth)
  }

  filter_keeps_order(set.list, shape, depth)
  prove every family in kin_of(set, shape, depth) {
    kin_of(set, family.shape, depth) == kin_of(set, shape, depth)
  } by {
    filters_agree(set.list, family.shape, shape, depth)
  }
}

proof fn filters_agree(list: [Family], a: Shape, b: Shape, depth: Int) {
  require start_alike(a, b, depth)
  claim list.filter(family => start_alike(family.shape, a, depth))
    == list.filter(family => start_alike(family.shape, b, depth))

  if list.size > 0 { filters_agree(list[..list.size - 1], a, b, depth) }
}

proof fn counts_the_earlier(list: [Family], at: Int, head: [Int]) {
  require are_in_order(list), 0 <= at < list.size
  claim count_before(list, list[at].shape, head) == count_in(list[..at], head)

  prove list == list[..at] + list[at..]
}

spec fn Portion.holds(self, parts: Parts) -> Bool {
  @shape.value == parts.shape and @cell.holds(parts.codes)
}

spec fn Piece.head_of(self, parts: Parts) -> [Int] {
  parts.codes[..min(@ahead.heads.size, parts.codes.size)]
}

spec fn Piece.tail_of(self, parts: Parts) -> [Int] {
  parts.codes[min(@ahead.heads.size, parts.codes.size)..]
}

spec fn Piece.awaits_tail(self, parts: Parts) -> Bool {
  @shape.value == parts.shape
    and @left.tree.holds(@tail_of(parts))
    and @left.tree.exact_rank(@tail_of(parts)) >= @left.passed()
}

// Whether a name is still to come.
spec fn Piece.awaits(self, parts: Parts) -> Bool {
  @awaits_tail(parts) and has_head(@ahead.heads, @head_of(parts))
}

spec fn Piece.place(self, parts: Parts) -> Int {
  @ahead.count(@head_of(parts)) + @left.tree.exact_rank(@tail_of(parts))
}

proof fn tail_is_in_range(piece: Piece, parts: Parts) {
  spec tails = piece.left.tree.value
  spec tail = piece.tail_of(parts)
  claim if tails.holds(tail) { 0 <= tails.exact_rank(tail) < tails.exact_count() }
  claim if piece.awaits(parts) { piece.place(parts) >= piece.due.value() }

  if tails.holds(tail) { blocks.exact_rank_is_in_range(tails, tail) }
}

spec fn is_taken(portions: [Portion], parts: Parts) -> Bool {
  any portion in portions { portion.holds(parts) }
}

spec fn is_awaited(pieces: [Piece], parts: Parts) -> Bool {
  any piece in pieces { piece.awaits(parts) }
}

// Whether each name of a piece is either taken, which it only is before `end`, or keeps its place.
spec fn is_division(taken: [Portion], rest: [Piece], whole: Piece, end: Int) -> Bool {
  every parts: Parts {
    whole.awaits(parts) == (is_taken(taken, parts) or is_awaited(rest, parts))
      and (whole.place(parts) < end or not is_taken(taken, parts))
      and every piece in rest {
        if piece.awaits(parts) { piece.place(parts) == whole.place(parts) }
      }
  }
}

// Whether a piece only has names of the set, at their places, and none before `start`.
spec fn is_sound(piece: Piece, set: Families, depth: Int, start: Int) -> Bool {
  every parts: Parts {
    if piece.awaits(parts) {
      set.holds(parts) and start <= piece.place(parts) == place_of(parts, set, depth)
    }
  }
}

spec fn are_sound(pieces: [Piece], set: Families, depth: Int, start: Int) -> Bool {
  every piece in pieces { is_sound(piece, set, depth, start) }
}

proof fn family_is_placed(
  set: Families,
  depth: Int,
  family: Family,
  cells: [Cell],
  pieces: [Piece],
) {
  spec size = head_size(family.shape, depth)

  require fit_shapes(set),
    set.list.has(family),
    blocks.are_cells_of(cells, family.blocks.value, size)
  require every head: List<Int> {
    if head.size == size and family.blocks.under(head) is not none { any_has_head(cells, head) }
  }

  require pieces.size == cells.size,
    every at, piece in pieces {
      piece.shape.value == family.shape
        and piece.ahead.heads == cells[at].heads
        and piece.left.tree == cells[at].tails
        and piece.left.passed() == 0
        and every head: List<Int> {
          if has_head(piece.ahead.heads, head) {
            piece.ahead.count(head)
              == count_before(kin_of(set, family.shape, depth), family.shape, head)
          }
        }
    }

  claim are_sound(pieces, set, depth, 0)
  claim every parts: Parts {
    if family.holds(parts) { is_awaited(pieces, parts) }
  } by {
    blocks.splits_at(family.blocks.value, parts.codes, size)
    if cells.find_where(cell => has_head(cell.heads, parts.codes[..size])) is some(at) {
      tail_is_in_range(pieces[at], parts)
    }
  }

  prove set.list.first_where(each => each.shape == family.shape) == family
  prove every at, piece in pieces {
    every parts: Parts {
      if piece.awaits(parts) {
        set.holds(parts) and 0 <= piece.place(parts) == place_of(parts, set, depth)
      }
    }
  } by {
    prove cells[at].heads.size == size and parts.codes.size >= size
    blocks.splits_at(family.blocks.value, parts.codes, size)
  }
}

// Partway through a wave, each name from `start` on has been taken for it, or is still waiting.
spec fn is_under_way(
  taken: [Portion],
  waiting: [Piece],
  set: Families,
  depth: Int,
  start: Int,
  end: Int,
) -> Bool {
  are_sound(waiting, set, depth, start) and every parts: Parts {
    (set.holds(parts) and start <= place_of(parts, set, depth))
        == (is_taken(taken, parts) or is_awaited(waiting, parts))
      and (place_of(parts, set, depth) < end or not is_taken(taken, parts))
  }
}

proof fn goes_on(
  taken: [Portion],
  waiting: [Piece],
  whole: Piece,
  others: [Piece],
  portions: [Portion],
  rest: [Piece],
  set: Families,
  depth: Int,
  start: Int,
  end: Int,
) {
  require is_under_way(taken, waiting, set, depth, start, end)
  require is_permutation(others + [whole], waiting), is_division(portions, rest, whole, end)
  claim is_under_way(taken + portions, others + rest, set, depth, start, end)

  prove is_sound(whole, set, depth, start) and are_sound(others, set, depth, start)
  prove are_sound(rest, set, depth, start)
}

// Once no piece is due, the wave has all of its names, and the pieces have only later ones.
proof fn is_over(
  taken: [Portion],
  waiting: [Piece],
  set: Families,
  depth: Int,
  start: Int,
  end: Int,
) {
  require start <= end, is_under_way(taken, waiting, set, depth, start, end)
  require every piece in waiting { piece.due.value() >= end }
  claim are_sound(waiting, set, depth, end)
  claim every parts: Parts {
    is_taken(taken, parts) == (set.holds(parts) and start <= place_of(parts, set, depth) < end)
  }

  prove every piece in waiting {
    every parts: Parts {
      if piece.awaits(parts) { piece.place(parts) >= end }
    }
  } by {
    tail_is_in_range(piece, parts)
  }
}

// Within a group, places follow the order of positions. So no two of its names have the same one.
pub proof fn places_are_in_order(set: Families, depth: Int, a: Parts, b: Parts) {
  require depth >= 0, fit_shapes(set), set.holds(a), set.holds(b)
  require share_group(a, b, depth), comes_before(a, b)
  claim 0 <= place_of(a, set, depth) < place_of(b, set, depth)

  blocks.one_is_less(a.codes, b.codes)
  head = a.codes[..depth]
  sooner = set.list.first_where(each => each.shape == a.shape) else return
  later = set.list.first_where(each => each.shape == b.shape) else return
  prove sooner.holds(a) and later.holds(b)
  blocks.splits_at(later.blocks.value, b.codes, depth)
  a_tails = sooner.blocks.under(head) else return
  blocks.exact_rank_is_in_range(a_tails, a.codes[depth..])
  kin = kin_of(set, a.shape, depth)
  prove kin_of(set, b.shape, depth) == kin and kin.has(sooner)
  if a.shape == b.shape {
    blocks.exact_ranks_are_in_order(a_tails, a.codes[depth..], b.codes[depth..])
  } else {
    count_before_grows(kin, sooner, b.shape, head)
  }
}

proof fn count_before_grows(list: [Family], sooner: Family, shape: Shape, head: [Int]) {
  require sooner.shape < shape
  claim count_before(list, shape, head)
    >= count_before(list, sooner.shape, head)
      + if list.has(sooner) { sooner.blocks.count_under(head) } else { 0 }

  if list.size > 0 {
    count_before_grows(list[..list.size - 1], sooner, shape, head)
  }
}

pub proof fn places_start_at_zero(set: Families, depth: Int, parts: Parts) {
  require set.holds(parts)
  claim place_of(parts, set, depth) >= 0

  size = min(head_size(parts.shape, depth), parts.codes.size)
  family = set.list.first_where(each => each.shape == parts.shape) else return
  blocks.splits_at(family.blocks.value, parts.codes, size)
  tails = family.blocks.under(parts.codes[..size]) else return
  blocks.exact_rank_is_in_range(tails, parts.codes[size..])
}

// Whether these are different names of one group, which the families all have.
pub spec fn are_of_one_group(names: [Parts], list: [Family], depth: Int) -> Bool {
  every i, a in names {
    is_among(list, a) and every j, b in names { share_group(a, b, depth) and (i == j or a != b) }
  }
}

pub proof fn keeps_limit(
  list: [Family],
  set: Families,
  depth: Int,
  start: Int,
  end: Int,
  names: [Parts],
) {
  require depth >= 0, start <= end, fit_shapes(set)
  require is_wave(list, set, depth, start, end), are_of_one_group(names, list, depth)
  claim names.size <= end - start

  prove every i, a in names {
    every j, b in names {
      if i != j { place_of(a, set, depth) != place_of(b, set, depth) }
    }
  } by {
    blocks.one_is_less(a.codes, b.codes)
    if comes_before(a, b) {} else { places_are_in_order(set, depth, b, a) }
  }

  pigeonhole_in_range(names, name => place_of(name, set, depth), start, end)
}
