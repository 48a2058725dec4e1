part of padding

// Whether a number isn't included, though one of the same value is.
pub spec fn is_mispadded(included: [Run], code: Int) -> Bool {
  is_code(code) and not covers(included, code) and has_value(included, value_in(code))
}

pub spec fn any_mispadded(included: [Run], excluded: [Run]) -> Bool {
  any code: Int { covers(excluded, code) and is_mispadded(included, code) }
}

spec fn times_in(tree: Index, n: Int) -> Int { index.times_in(tree.entries(), n) }

spec fn has_no_repeats(tree: Index) -> Bool {
  every n: Int { times_in(tree, n) <= 1 }
}

spec fn is_absent_from(present: Index, a: [Run], b: [Run], n: Int) -> Bool {
  covers(a, n) and covers(b, n) and times_in(present, n) == 0
}
