part of families

pub spec fn Family.holds(self, parts: Parts) -> Bool {
  @shape == parts.shape and @blocks.holds(parts.codes)
}

pub spec fn is_among(list: [Family], parts: Parts) -> Bool {
  any family in list { family.holds(parts) }
}

spec fn has_shape(list: [Family], shape: Shape) -> Bool {
  any family in list { family.shape == shape }
}

spec fn have_own_shapes(list: [Family]) -> Bool {
  every i in 0..list.size {
    every j in 0..i { list[j].shape != list[i].shape }
  }
}

spec fn are_starts(starts: [Tally], list: [Family]) -> Bool {
  starts.size == list.size + 1 and starts[0] == 0 and every at, family in list {
    starts[at + 1] == min(starts[at] + family.blocks.size, too_many)
  }
}

proof fn starts_grow(set: Families, low: Int, high: Int) {
  require 0 <= low <= high <= set.list.size
  claim set.starts[low] <= set.starts[high]
  decreases high - low

  if low < high { starts_grow(set, low + 1, high) }
}

pub proof fn rank_is_in_range(set: Families, parts: Parts) {
  require set.holds(parts)
  claim 0 <= set.rank(parts) and (set.rank(parts) < set.size() or set.size() == too_many)

  if set.list.find_where(family => family.shape == parts.shape) is some(at) {
    blocks.rank_is_in_range(set.list[at].blocks.value, parts.codes)
    starts_grow(set, at + 1, set.list.size)
  }
}

pub proof fn ranks_differ(set: Families, a: Parts, b: Parts) {
  require set.holds(a), set.holds(b), set.rank(a) == set.rank(b), set.rank(a) < too_many
  claim a == b

  i = set.list.find_where(family => family.shape == a.shape) else return
  j = set.list.find_where(family => family.shape == b.shape) else return
  blocks.rank_is_in_range(set.list[i].blocks.value, a.codes)
  blocks.rank_is_in_range(set.list[j].blocks.value, b.codes)
  if i < j { starts_grow(set, i + 1, j) }
  if j < i { starts_grow(set, j + 1, i) }
  blocks.ranks_differ(set.list[i].blocks.value, a.codes, b.codes)
}

pub spec fn count_of(list: [Family]) -> Int { list.sum(family => family.blocks.exact_count()) }

proof fn starts_are_counts(set: Families, end: Int) {
  require 0 <= end <= set.list.size
  claim set.starts[end] == min(count_of(set.list[..end]), too_many)

  if end > 0 {
    starts_are_counts(set, end - 1)
    blocks.size_is_count(set.list[end - 1].blocks.value)
  }
}

pub proof fn size_is_count(set: Families) {
  claim set.size() == min(count_of(set.list), too_many)
  claim set.list.is_empty() == (count_of(set.list) == 0)

  starts_are_counts(set, set.list.size)
  if set.list.last() is some(last) { blocks.is_inhabited(last.blocks.value) }
}

pub spec fn is_within(a: [Family], b: [Family]) -> Bool {
  every parts: Parts {
    if is_among(a, parts) { is_among(b, parts) }
  }
}

// A part of a set is no larger than the set, and is only as large if it's all of it.
pub proof fn part_is_smaller(part: Families, whole: Families) {
  require is_within(part.list, whole.list)
  claim count_of(part.list) <= count_of(whole.list)
  claim if count_of(part.list) == count_of(whole.list) { is_within(whole.list, part.list) }

  prove every family in part.list {
    any other in whole.list { family.is_within(other) }
  } by {
    has_counterpart(family, part, whole)
  }

  counterparts_are_larger(part.list, whole.list)
}

spec fn Family.is_within(self, other: Family) -> Bool {
  @shape == other.shape and blocks.is_within(@blocks.value, other.blocks.value)
}

proof fn has_counterpart(family: Family, part: Families, whole: Families) {
  require is_within(part.list, whole.list), part.list.has(family)
  claim any other in whole.list { family.is_within(other) }

  blocks.is_inhabited(family.blocks.value)
  prove every point: List<Int> {
    if family.blocks.holds(point) {
      is_among(whole.list, Parts { shape: family.shape, codes: point })
    }
  } by {
    prove is_among(part.list, Parts { shape: family.shape, codes: point })
  }

  if whole.list.first_where(other => other.shape == family.shape) is some(other) {
    prove family.is_within(other)
  }
}

proof fn counterparts_are_larger(part: [Family], whole: [Family]) {
  require have_own_shapes(part), every family in whole { not family.blocks.is_empty() }
  require every family in part {
    any other in whole { family.is_within(other) }
  }

  claim count_of(part) <= count_of(whole)
  claim if count_of(part) == count_of(whole) { is_within(whole, part) }
  decreases part.size

  if part.last() is some(last) {
    at = whole.find_where(other => last.is_within(other)) else return
    blocks.part_is_smaller(last.blocks.value, whole[at].blocks.value)
    counterparts_are_larger(part[..part.size - 1], whole.without(at))
  } else if whole.last() is some(last) {
    blocks.is_inhabited(last.blocks.value)
  }
}

pub proof fn ranks_are_in_order(set: Families, a: Parts, b: Parts) {
  require set.holds(a), set.holds(b), set.rank(a) < too_many, set.rank(b) < too_many
  claim comes_before(a, b) == (set.rank(a) < set.rank(b))

  i = set.list.find_where(family => family.shape == a.shape) else return
  j = set.list.find_where(family => family.shape == b.shape) else return
  tree = set.list[i].blocks.value
  blocks.rank_is_in_range(tree, a.codes)
  blocks.rank_is_in_range(set.list[j].blocks.value, b.codes)
  blocks.one_is_less(a.codes, b.codes)
  if i < j {
    starts_grow(set, i + 1, j)
  } else if j < i {
    starts_grow(set, j + 1, i)
  } else if blocks.is_less(a.codes, b.codes) {
    blocks.ranks_are_in_order(tree, a.codes, b.codes)
  } else if blocks.is_less(b.codes, a.codes) {
    blocks.ranks_are_in_order(tree, b.codes, a.codes)
  }
}

proof fn counts_add_up(list: [Family], at: Int) {
  require 0 <= at <= list.size
  claim 0 <= count_of(list[..at]) <= count_of(list)
  claim if at < list.size {
    count_of(list[..at + 1]) == count_of(list[..at]) + list[at].blocks.exact_count()
      and count_of(list[..at + 1]) <= count_of(list)
  }
}

proof fn counts_grow(list: [Family], low: Int, high: Int) {
  require 0 <= low <= high <= list.size
  claim count_of(list[..low]) <= count_of(list[..high])
  decreases high - low

  if low < high { counts_grow(list, low + 1, high) }
}

// A name's exact rank is among those of its own family, and of no other.
proof fn ranks_tell_family(set: Families, at: Int, parts: Parts) {
  require 0 <= at < set.list.size

  spec start = count_of(set.list[..at])
  claim set.list[at].holds(parts)
    == (set.holds(parts)
      and start <= set.exact_rank(parts) < start + set.list[at].blocks.exact_count())
  claim if set.list[at].holds(parts) {
    set.exact_rank(parts) == start + set.list[at].blocks.exact_rank(parts.codes)
  }

  if not set.holds(parts) { return }
  own = set.list.find_where(family => family.shape == parts.shape) else return
  blocks.exact_rank_is_in_range(set.list[own].blocks.value, parts.codes)
  counts_add_up(set.list, at)
}

proof fn slice_grows(
  list: [Family],
  set: Families,
  start: Int,
  at: Int,
  part: Family,
  low: Int,
  high: Int,
) {
  require 0 <= at < set.list.size, 0 <= low <= high <= set.list[at].blocks.exact_count()
  require start <= count_of(set.list[..at]) + low, part.shape == set.list[at].shape
  require is_slice(list, set, start, count_of(set.list[..at]) + low)
  require every point: List<Int> {
    part.blocks.holds(point)
      == (set.list[at].blocks.holds(point) and low <= set.list[at].blocks.exact_rank(point) < high)
  }

  claim is_slice(list + [part], set, start, count_of(set.list[..at]) + high)

  prove every parts: Parts {
    is_among(list + [part], parts)
      == (set.holds(parts) and start <= set.exact_rank(parts) < count_of(set.list[..at]) + high)
  } by {
    ranks_tell_family(set, at, parts)
  }
}

// Exact ranks are less than the count, and are the positions as far as an Int can number them.
pub proof fn exact_ranks_are_in_range(set: Families) {
  claim every parts: Parts {
    if set.holds(parts) {
      0 <= set.exact_rank(parts) < count_of(set.list)
        and min(set.rank(parts), too_many) == min(set.exact_rank(parts), too_many)
    }
  } by {
    if set.list.find_where(family => family.shape == parts.shape) is some(at) {
      tree = set.list[at].blocks.value
      blocks.exact_rank_is_in_range(tree, parts.codes)
      blocks.rank_is_exact(tree, parts.codes)
      starts_are_counts(set, at)
    }
  }
}

pub proof fn exact_ranks_are_in_order(set: Families, a: Parts, b: Parts) {
  require set.holds(a), set.holds(b), comes_before(a, b)
  claim set.exact_rank(a) < set.exact_rank(b)

  i = set.list.find_where(family => family.shape == a.shape) else return
  j = set.list.find_where(family => family.shape == b.shape) else return
  ranks_tell_family(set, i, a)
  ranks_tell_family(set, j, b)
  counts_add_up(set.list, i)
  if i < j { counts_grow(set.list, i + 1, j) }
  if i == j {
    blocks.exact_ranks_are_in_order(set.list[i].blocks.value, a.codes, b.codes)
  }
}

pub proof fn one_comes_first(a: Parts, b: Parts) {
  claim Int(comes_before(a, b)) + Int(a == b) + Int(comes_before(b, a)) == 1

  blocks.one_is_less(a.codes, b.codes)
}
