part of blocks

// Whether a head is among some, whatever its number on one axis.
spec fn has_head_but(heads: [Frozen<Numbers>], axis: Size, head: [Int]) -> Bool {
  axis < head.size
    and head.size == heads.size
    and every at, numbers in heads { at == axis or numbers.has(head[at]) }
}

spec fn has_on_each_axis(heads: [Frozen<Numbers>], head: [Int]) -> Bool {
  head.size == heads.size and every at, numbers in heads { numbers.has(head[at]) }
}

proof fn goes_by_axis(heads: [Frozen<Numbers>]) {
  claim every head: List<Int> { has_head(heads, head) == has_on_each_axis(heads, head) }
}

spec fn is_patch(patch: Patch, ridges: Ridges, heads: Heads) -> Bool {
  patch.heads.size == heads.size and every head: List<Int> {
    if has_head(patch.heads, head) {
      has_head(heads, head) and patch.bounds.allow(ridges.count_under(head))
    }
  }
}

// Whether the patches have just these heads, and the right bounds for them.
spec fn are_patches(patches: [Patch], ridges: Ridges, heads: Heads) -> Bool {
  (every patch in patches { is_patch(patch, ridges, heads) }) and every head: List<Int> {
    if has_head(heads, head) {
      any patch in patches { has_head(patch.heads, head) }
    }
  }
}
