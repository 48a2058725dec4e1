part of nameranges

proof fn is_at_its_rank(set: Families, parts: Parts) {
  claim if set.holds(parts) {
    0 <= set.rank(parts) and (set.rank(parts) < set.size() or set.size() == 1 << 63)
  }

  claim every other: Parts {
    if set.holds(parts)
        and set.holds(other)
        and set.rank(other) == set.rank(parts)
        and set.rank(parts) < 1 << 63 {
      other == parts
    }
  } by {
    families.ranks_differ(set, other, parts)
  }

  if set.holds(parts) { families.rank_is_in_range(set, parts) }
}

proof fn sizes_compare(part: Families, whole: Families) {
  claim if is_within(part.list, whole.list) {
    (count_of(part.list) == count_of(whole.list)) == is_within(whole.list, part.list)
  }

  claim every a: big.Nat {
    every b: big.Nat { (a == b) == (a.value() == b.value()) }
  } by {
    a.equals_by_value(b)
  }

  if is_within(part.list, whole.list) {
    families.part_is_smaller(part, whole)
    if is_within(whole.list, part.list) { families.part_is_smaller(whole, part) }
  }
}

proof fn splits_back(parts: Parts) {
  require parts.is_name()
  claim every code in parts.codes { code >= 1 }
  claim every other: Parts {
    if other.is_name() and other.name() == parts.name() { other == parts }
  } by {
    spelling.one_way_to_split(
      other.shape, other.codes, parts.shape, parts.codes, spelling.max_numbers,
    )
  }
}

spec fn is_at(set: Families, name: [u8], position: Int) -> Bool {
  any parts: Parts {
    set.holds(parts) and parts.name() == name and set.rank(parts) == position
  }
}

proof fn ranks_follow_names(set: Families) {
  claim every a: Parts {
    every b: Parts {
      if set.holds(a) and set.holds(b) and set.rank(a) < 1 << 63 and set.rank(b) < 1 << 63 {
        comes_before(a, b) == (set.rank(a) < set.rank(b))
      }
    }
  } by {
    families.ranks_are_in_order(set, a, b)
  }
}

proof fn names_differ() {
  claim every a: Parts {
    every b: Parts {
      if a.is_name() and b.is_name() and a.name() == b.name() { a == b }
    }
  } by {
    splits_back(a)
  }
}

proof fn none_is_empty(set: NameSet, family: Family, terms: [Text]) {
  require set.families.list.has(family)
  require every parts: Parts {
    if parts.is_name() and terms.any(term => notation.term_has(term, parts.name())) {
      family.holds(parts)
    }
  }

  claim every term in terms { term.size > 0 }

  nameless = Parts { shape: [""], codes: [] }
  prove nameless.is_name() and nameless.name().is_empty() and not set.families.holds(nameless)
  prove notation.term_has([], [])
}

spec fn has_only_names(set: Families) -> Bool {
  every parts: Parts {
    if set.holds(parts) { parts.is_name() and parts.name().size > 0 }
  }
}

proof fn exact_ranks_follow_names(set: Families) {
  claim every a: Parts {
    every b: Parts {
      if set.holds(a) and set.holds(b) {
        comes_before(a, b) == (set.exact_rank(a) < set.exact_rank(b))
      }
    }
  } by {
    families.one_comes_first(a, b)
    if comes_before(a, b) { families.exact_ranks_are_in_order(set, a, b) }
  }
}

proof fn places_follow_names(set: NameSet, depth: Int) {
  require depth >= 0

  spec all = set.families
  claim every a: Parts {
    if all.holds(a) { place_of(a, all, depth) >= 0 }
  } by {
    waves.places_start_at_zero(all, depth, a)
  }

  claim every a: Parts {
    every b: Parts {
      if all.holds(a) and all.holds(b) and waves.share_group(a, b, depth) and comes_before(a, b) {
        place_of(a, all, depth) < place_of(b, all, depth)
      }
    }
  } by {
    waves.places_are_in_order(all, depth, a, b)
  }
}
