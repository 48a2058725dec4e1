// Shows that respelling a shape changes how its names are split, and not which names they are.
part of affixing

// Whether a name is one of the families', with the prefix and the suffix around it.
pub spec fn is_grown(name: [u8], list: [Family], prefix: [u8], suffix: [u8]) -> Bool {
  any parts: Parts {
    is_among(list, parts) and name == prefix + parts.name() + suffix
  }
}

// Whether each point has a number between each two texts, and those inside keep the numbers apart.
spec fn can_spell(shape: [Text], tree: Blocks) -> Bool {
  shape.size >= 1
    and not tree.is_empty()
    and (every at in 1..shape.size - 1 { is_gap(shape[at].bytes, true, true) })
    and every point: List<Int> {
      if tree.holds(point) {
        shape.size == point.size + 1 and every code in point { is_code(code) }
      }
    }
}

spec fn spells(shape: [Text], tree: Blocks, name: [u8]) -> Bool {
  any point: List<Int> { tree.holds(point) and spelled(shape, point) == name }
}

// Whether these are the parts of a name that the old shape spells with one of the tree's points.
spec fn is_respelled(
  shape: [Text],
  codes: [Int],
  room: Int,
  old_shape: [Text],
  tree: Blocks,
) -> Bool {
  are_parts(shape, codes, room) and spells(old_shape, tree, spelled(shape, codes))
}

// Whether the shape spells a name with `code` and then one of the tails.
spec fn spells_from(shape: [Text], code: Int, tails: Blocks, name: [u8]) -> Bool {
  shape.size > 0 and any tail: List<Int> {
    tails.holds(tail) and shape[0].bytes + digits_in(code) + spelled(shape[1..], tail) == name
  }
}

// Whether the shape spells a name with a first number of over `widest` digits.
spec fn spells_long(shape: [Text], branches: [Branch], widest: Int, name: [u8]) -> Bool {
  any branch in branches {
    any code: Int {
      branch.numbers.has(code)
        and digits_in(code).size > widest
        and spells_from(shape, code, branch.rest.value, name)
    }
  }
}

spec fn Seam.is_of(self, shape: [Text], room: Int) -> Bool {
  shape.size >= 2
    and are_parts(@start.shape, @start.codes, room)
    and @room == room - @start.codes.size
    and shape[0].bytes == @start.name() + @before.bytes
    and not ends_with_digit(@start.name())
    and @rest.size == shape.size - 1
    and shape[1].bytes == @after.bytes + @rest[0].bytes
    and not starts_with_digit(@rest[0].bytes)
    and @rest[1..] == shape[2..]
}

// Whether the parts are those of `start`, and then what comes of one of the tree's branches.
spec fn Seam.keeps(self, tree: Blocks, parts: Parts) -> Bool {
  @room > 0
    and begins_with(parts.shape, parts.codes, @start)
    and @carries(tree.branches, parts.shape[@start.shape.size..], parts.codes[@start.codes.size..])
}

// Whether a branch's number is widened to the point's first, and its rest is respelled as the
// others.
spec fn Seam.carries(self, branches: [Branch], shape: [Text], point: [Int]) -> Bool {
  point.size > 0 and any branch in branches {
    is_widened(point[0], branch.numbers, @before, @after)
      and is_respelled(shape, point[1..], @room - 1, @rest, branch.rest.value)
  }
}

spec fn leads(groups: Map<Shape, List<Branch>>, shape: Shape, point: [Int]) -> Bool {
  groups.get(shape) is some(branches) and lead_to(branches, point)
}

spec fn has_number(groups: Map<Shape, List<Branch>>, n: Int) -> Bool {
  any _, branches in groups {
    any branch in branches { branch.numbers.has(n) }
  }
}

proof fn has_names(set: Families, family: Family) {
  require set.list.has(family),
    every parts: Parts {
      if set.holds(parts) { parts.is_name() }
    }

  claim can_spell(family.shape, family.blocks.value)

  prove every point: List<Int> {
    if family.blocks.holds(point) { are_parts(family.shape, point, max_numbers) }
  }

  blocks.is_inhabited(family.blocks.value)
}

proof fn family_grows(family: Family, shape: [Text], prefix: [u8], suffix: [u8]) {
  require can_spell(family.shape, family.blocks.value),
    is_surrounded(shape, family.shape, prefix, suffix)
  claim can_spell(shape, family.blocks.value)
  claim every parts: Parts {
    spells(shape, family.blocks.value, parts.name())
      == is_grown(parts.name(), [family], prefix, suffix)
  }

  prove every point: List<Int> {
    if family.blocks.holds(point) {
      family.holds(Parts { shape: family.shape, codes: point })
        and spelled(shape, point) == prefix + spelled(family.shape, point) + suffix
    }
  } by {
    spelling.ends_grow(family.shape, shape, point, prefix, suffix)
  }
}

proof fn stays_as_it_is(shape: [Text], tree: Blocks, room: Int) {
  require can_spell(shape, tree), spelling.is_shape(shape, room)
  claim every parts: Parts {
    is_respelled(parts.shape, parts.codes, room, shape, tree)
      == (parts.shape == shape and tree.holds(parts.codes))
  } by {
    prove every point: List<Int> {
      if tree.holds(point)
          and are_parts(parts.shape, parts.codes, room)
          and spelled(shape, point) == parts.name() {
        parts.shape == shape and parts.codes == point
      }
    } by {
      spelling.one_way_to_split(parts.shape, parts.codes, shape, point, room)
    }
  }
}

proof fn has_one_name(shape: [Text], tree: Blocks, room: Int, name: Parts) {
  require can_spell(shape, tree), shape.size == 1
  require are_parts(name.shape, name.codes, room), name.name() == shape[0].bytes
  claim every parts: Parts {
    is_respelled(parts.shape, parts.codes, room, shape, tree) == (parts == name)
  } by {
    if are_parts(parts.shape, parts.codes, room) and parts.name() == name.name() {
      spelling.one_way_to_split(parts.shape, parts.codes, name.shape, name.codes, room)
    }
  }

  blocks.is_inhabited(tree)
}

proof fn branch_can_spell(shape: [Text], tree: Blocks, branch: Branch) {
  require can_spell(shape, tree), tree.branches.has(branch)
  claim shape.size >= 2 and can_spell(shape[1..], branch.rest.value)
  claim every n: Int {
    if branch.numbers.has(n) { is_code(n) }
  }

  blocks.is_inhabited(branch.rest.value)
  first = branch.numbers.runs[0].first
  prove every n: Int {
    if branch.numbers.has(n) { is_code(n) }
  } by {
    is_a_point(shape, tree, branch, n, branch.rest.some_point())
  }

  prove every tail: List<Int> {
    if branch.rest.holds(tail) {
      shape.size == tail.size + 2 and every code in tail { is_code(code) }
    }
  } by {
    is_a_point(shape, tree, branch, first, tail)
  }
}

proof fn is_a_point(shape: [Text], tree: Blocks, branch: Branch, n: Int, tail: [Int]) {
  require can_spell(shape, tree), tree.branches.has(branch)
  require 0 <= n < 1 << 61, branch.numbers.has(n), branch.rest.holds(tail)
  claim shape.size == tail.size + 2 and is_code(n) and every code in tail { is_code(code) }
  claim spells(shape, tree, shape[0].bytes + digits_in(n) + spelled(shape[1..], tail))

  blocks.is_shallow(tree, [n] + tail)
  spelling.spelled_from_front(shape, [n] + tail)
}

proof fn long_codes(code: Int, widest: Int) {
  require widest >= 0
  claim if is_code(code) {
    (digits_in(code).size > widest) == (code >= 2 * pow10(widest))
  }
}

proof fn number_as_text(shape: [Text], code: Int, tails: Blocks, shorter: [Text]) {
  require shape.size >= 2, can_spell(shape[1..], tails), shorter.size == shape.size - 1
  require shorter[0].bytes == shape[0].bytes + digits_in(code) + shape[1].bytes,
    shorter[1..] == shape[2..]
  claim can_spell(shorter, tails)
  claim every parts: Parts {
    spells(shorter, tails, parts.name()) == spells_from(shape, code, tails, parts.name())
  }

  prove every tail: List<Int> {
    if tails.holds(tail) {
      spelled(shorter, tail) == shape[0].bytes + digits_in(code) + spelled(shape[1..], tail)
    }
  } by {
    spelling.spelled_from_front(shorter, tail)
  }
}

proof fn one_head(heads: [Frozen<Numbers>], codes: [Int], head: List<Int>) {
  require heads.size == codes.size,
    every at, numbers in heads {
      every n: Int { numbers.has(n) == (n == codes[at]) }
    }

  claim blocks.has_head(heads, head) == (head == codes)
  decreases heads.size

  if heads.size > 0 and head.size > 0 { one_head(heads[1..], codes[1..], head[1..]) }
}

// Different numbers stay different with the same digits around them.
proof fn widened_apart(tree: Blocks, at: Int, before: [u8], after: [u8]) {
  require 0 <= at < tree.branches.size
  claim every done in tree.branches[..at] {
    every n: Int {
      not (is_widened(n, done.numbers, before, after)
        and is_widened(n, tree.branches[at].numbers, before, after))
    }
  }

  prove every a: Int {
    every b: Int {
      if is_code(a)
          and is_code(b)
          and before + digits_in(a) + after == before + digits_in(b) + after {
        a == b
      }
    }
  } by {
    spelling.codes_differ(a, b)
  }
}

// A name's first number is either kept as a number or spelled out.
proof fn seam_respells(seam: Seam, shape: [Text], tree: Blocks, room: Int, widest: Int) {
  require seam.is_of(shape, room), can_spell(shape, tree), widest == seam.widest()
  claim every branch in tree.branches { can_spell(seam.rest, branch.rest.value) } by {
    branch_can_spell(shape, tree, branch)
  }

  claim every parts: Parts {
    is_respelled(parts.shape, parts.codes, room, shape, tree)
      == (seam.keeps(tree, parts)
        or (are_parts(parts.shape, parts.codes, room)
          and spells_long(shape, tree.branches, widest, parts.name())))
  } by {
    by_first_number(shape, tree, parts.name())
    prove every branch in tree.branches {
      (seam.room > 0
          and begins_with(parts.shape, parts.codes, seam.start)
          and seam.carries(
            [branch],
            parts.shape[seam.start.shape.size..],
            parts.codes[seam.start.codes.size..],
          ))
        == (are_parts(parts.shape, parts.codes, room) and any code: Int {
          branch.numbers.has(code)
            and digits_in(code).size <= widest
            and spells_from(shape, code, branch.rest.value, parts.name())
        })
    } by {
      branch_can_spell(shape, tree, branch)
      branch_is_kept(seam, shape, branch, room, parts)
    }
  }
}

proof fn by_first_number(shape: [Text], tree: Blocks, name: [u8]) {
  require can_spell(shape, tree), shape.size >= 2
  claim spells(shape, tree, name) == spells_long(shape, tree.branches, -1, name)

  prove every point: List<Int> {
    if tree.holds(point) and spelled(shape, point) == name {
      spells_long(shape, tree.branches, -1, name)
    }
  } by {
    spelling.spelled_from_front(shape, point)
  }

  prove every branch in tree.branches {
    every n: Int {
      every tail: List<Int> {
        if branch.numbers.has(n) and branch.rest.holds(tail) {
          spells(shape, tree, shape[0].bytes + digits_in(n) + spelled(shape[1..], tail))
        }
      }
    }
  } by {
    is_a_point(shape, tree, branch, n, tail)
  }
}

proof fn branch_is_kept(seam: Seam, shape: [Text], branch: Branch, room: Int, parts: Parts) {
  require seam.is_of(shape, room), can_spell(shape[1..], branch.rest.value)
  require shape.size == 2 or is_gap(shape[1].bytes, true, true)
  require every n: Int {
    if branch.numbers.has(n) { is_code(n) }
  }

  spec at = seam.start.codes.size
  claim (seam.room > 0
      and begins_with(parts.shape, parts.codes, seam.start)
      and seam.carries([branch], parts.shape[at + 1..], parts.codes[at..]))
    == (are_parts(parts.shape, parts.codes, room) and any code: Int {
      branch.numbers.has(code)
        and digits_in(code).size <= seam.widest()
        and spells_from(shape, code, branch.rest.value, parts.name())
    })

  prove every code: Int {
    every tail: List<Int> {
      if branch.numbers.has(code) and branch.rest.holds(tail) {
        (are_parts(parts.shape, parts.codes, room)
            and digits_in(code).size <= seam.widest()
            and shape[0].bytes + digits_in(code) + spelled(shape[1..], tail) == parts.name())
          == seam.turns_into(code, tail, parts)
      }
    }
  } by {
    point_is_kept(seam, shape, room, code, tail, parts)
  }
}

// Whether the parts have `code` as a number, with its digits, and then what the rest spells with
// `tail`.
spec fn Seam.turns_into(self, code: Int, tail: [Int], parts: Parts) -> Bool {
  at = @start.codes.size
  @room > 0
    and begins_with(parts.shape, parts.codes, @start)
    and is_code(parts.codes[at])
    and digits_in(parts.codes[at]) == @before.bytes + digits_in(code) + @after.bytes
    and are_parts(parts.shape[at + 1..], parts.codes[at + 1..], @room - 1)
    and spelled(parts.shape[at + 1..], parts.codes[at + 1..]) == spelled(@rest, tail)
}

proof fn point_is_kept(seam: Seam, shape: [Text], room: Int, code: Int, tail: [Int], parts: Parts) {
  require seam.is_of(shape, room), is_code(code), shape.size == tail.size + 2
  require shape.size == 2 or is_gap(shape[1].bytes, true, true)
  claim (are_parts(parts.shape, parts.codes, room)
      and digits_in(code).size <= seam.widest()
      and shape[0].bytes + digits_in(code) + spelled(shape[1..], tail) == parts.name())
    == seam.turns_into(code, tail, parts)

  (number, rest) =
    (seam.before.bytes + digits_in(code) + seam.after.bytes, spelled(seam.rest, tail))

  // The same name, cut so that the touching digits go with the number.
  prove shape[0].bytes + digits_in(code) + spelled(shape[1..], tail)
    == seam.start.name() + number + rest
  if digits_in(code).size <= seam.widest() {
    spelling.splits_around(parts.shape, parts.codes, room, seam.start, number, rest)
  }
}
