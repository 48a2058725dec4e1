part of families

spec fn Family.holds(self, parts: Parts) -> Bool {
  @shape == parts.shape and @blocks.holds(parts.codes)
}

pub spec fn is_among(list: [Family], parts: Parts) -> Bool {
  any family in list { family.holds(parts) }
}

spec fn has_shape(list: [Family], shape: Shape) -> Bool {
  any family in list { family.shape == shape }
}

spec fn have_own_shapes(list: [Family]) -> Bool {
  every i in 0..list.size {
    every j in 0..i { list[j].shape != list[i].shape }
  }
}

spec fn are_starts(starts: [Tally], list: [Family]) -> Bool {
  starts.size == list.size + 1 and starts[0] == 0 and every at, family in list {
    starts[at + 1] == min(starts[at] + family.blocks.size, too_many)
  }
}

proof fn starts_grow(set: Families, low: Int, high: Int) {
  require 0 <= low <= high <= set.list.size
  claim set.starts[low] <= set.starts[high]
  decreases high - low

  if low < high { starts_grow(set, low + 1, high) }
}

pub proof fn rank_is_in_range(set: Families, parts: Parts) {
  require set.holds(parts)
  claim 0 <= set.rank(parts) and (set.rank(parts) < set.size() or set.size() == too_many)

  if set.list.find_where(family => family.shape == parts.shape) is some(at) {
    blocks.rank_is_in_range(set.list[at].blocks.value, parts.codes)
    starts_grow(set, at + 1, set.list.size)
  }
}

pub proof fn ranks_differ(set: Families, a: Parts, b: Parts) {
  require set.holds(a), set.holds(b), set.rank(a) == set.rank(b), set.rank(a) < too_many
  claim a == b

  i = set.list.find_where(family => family.shape == a.shape) else return
  j = set.list.find_where(family => family.shape == b.shape) else return
  blocks.rank_is_in_range(set.list[i].blocks.value, a.codes)
  blocks.rank_is_in_range(set.list[j].blocks.value, b.codes)
  if i < j { starts_grow(set, i + 1, j) }
  if j < i { starts_grow(set, j + 1, i) }
  blocks.ranks_differ(set.list[i].blocks.value, a.codes, b.codes)
}
