part of nameranges

proof fn is_at_its_rank(set: Families, parts: Parts) {
  claim if set.holds(parts) {
    0 <= set.rank(parts) and (set.rank(parts) < set.size() or set.size() == 1 << 63)
  }

  claim every other: Parts {
    if set.holds(parts)
        and set.holds(other)
        and set.rank(other) == set.rank(parts)
        and set.rank(parts) < 1 << 63 {
      other == parts
    }
  } by {
    families.ranks_differ(set, other, parts)
  }

  if set.holds(parts) { families.rank_is_in_range(set, parts) }
}

proof fn sizes_compare(part: Families, whole: Families) {
  claim if is_within(part.list, whole.list) {
    (count_of(part.list) == count_of(whole.list)) == is_within(whole.list, part.list)
  }

  claim every a: big.Nat {
    every b: big.Nat { (a == b) == (a.value() == b.value()) }
  } by {
    a.equals_by_value(b)
  }

  if is_within(part.list, whole.list) {
    families.part_is_smaller(part, whole)
    if is_within(whole.list, part.list) { families.part_is_smaller(whole, part) }
  }
}
