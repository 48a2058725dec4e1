// A set of names that have been split into their parts. The names that differ only in their numbers
// are a family, and each family is one union of blocks.
part proofs/families

import big
import ./blocks { Blocks, Operation, Points, Remainder, keeps }
import ./index { Tally, tally, too_many }
import ./spelling { Parts, Shape }

pub data Family { shape: Shape, blocks: Frozen<Blocks> }

pub type Families {
  pub readonly list: List<Family>,

  // The position of each family's first name, and then the count.
  starts: List<Tally>,
}
  claim every i in 0..@list.size {
    every j in 0..i { @list[j].shape < @list[i].shape }
  }
  claim every family in @list { not family.blocks.is_empty() }
  claim are_starts(@starts, @list)

// Whether the set has a name, by looking through every family.
pub spec fn Families.holds(self, parts: Parts) -> Bool { is_among(@list, parts) }

// How many names come before one that the set has. It's exact if it's less than `too_many`.
pub spec fn Families.rank(self, parts: Parts) -> Int {
  at = @list.find_where(family => family.shape == parts.shape) else return 0
  @starts[at] + @list[at].blocks.rank(parts.codes)
}

// How many names come before one that the set has, however many that is.
pub spec fn Families.exact_rank(self, parts: Parts) -> Int {
  at = @list.find_where(family => family.shape == parts.shape) else return 0
  count_of(@list[..at]) + @list[at].blocks.exact_rank(parts.codes)
}

// Whether some families have just the set's names from position `start` up to `end`.
pub spec fn is_slice(list: [Family], set: Families, start: Int, end: Int) -> Bool {
  every parts: Parts {
    is_among(list, parts) == (set.holds(parts) and start <= set.exact_rank(parts) < end)
  }
}

// Names are in order of the text around their numbers, and then of each number from the left.
pub spec fn comes_before(a: Parts, b: Parts) -> Bool {
  if a.shape == b.shape { blocks.is_less(a.codes, b.codes) } else { a.shape < b.shape }
}

fn Families.new(take list: List<Family>) -> Families {
  proved require have_own_shapes(list)
  claim every parts: Parts { result.holds(parts) == is_among(old list, parts) }

  list.retain(family => not family.blocks.is_empty())
  prove is_strict_weak_order(list, (a, b) => a.shape < b.shape)
  list.sort_with((a, b) => a.shape < b.shape)

  var starts: List<Tally> = [0]
  for at, family in list { starts.push(tally(starts[at] + family.blocks.size)) }

  Families { list, starts }
}

// The terms may overlap.
pub fn Families.of_terms(terms: [Family]) -> Families {
  claim every parts: Parts { result.holds(parts) == is_among(terms, parts) }

  groups = terms.group_by(term => term.shape)
  var list = List<Family>()
  for shape, alike in groups {
    sets = alike.map(term => term.blocks.value)
    family = Family { shape, blocks: Frozen.of(blocks.union_of(sets)) }
    prove every parts: Parts {
      family.holds(parts) == (parts.shape == shape and is_among(terms, parts))
    }

    list.push(family)
  }

  Families.new(list)
}

// The terms may overlap.
pub fn Families.without(self, terms: [Family]) -> Families {
  claim every parts: Parts {
    result.holds(parts) == (@holds(parts) and not is_among(terms, parts))
  }

  groups = terms.group_by(term => term.shape)
  var list = List<Family>()
  for done, family in @list {
    invariant list.size == done and every at, made in list { made.shape == @list[at].shape }
    invariant every parts: Parts {
      is_among(list, parts) == (is_among(@list[..done], parts) and not is_among(terms, parts))
    }

    var left = family
    if groups.get(family.shape) is some(alike) {
      left.blocks = Frozen.of(family.blocks.without(alike.map(term => term.blocks.value)))
    }

    prove every parts: Parts {
      left.holds(parts) == (family.holds(parts) and not is_among(terms, parts))
    }

    list.push(left)
  }

  Families.new(list)
}

pub fn Families.of_names(names: [Parts]) -> Families {
  claim every parts: Parts { result.holds(parts) == names.has(parts) }

  groups = names.group_by(parts => parts.shape)
  var list = List<Family>()
  for shape, alike in groups {
    points = alike.map(parts => parts.codes[..])
    family = Family { shape, blocks: Frozen.of(Blocks.of_points(points)) }
    prove every parts: Parts {
      family.holds(parts) == (parts.shape == shape and names.has(parts))
    }

    list.push(family)
  }

  Families.new(list)
}

pub fn Families.has(self, parts: Parts) -> Bool {
  claim result == @holds(parts)

  at = @find(parts.shape) else return false
  @list[at].blocks.has(parts.codes)
}

fn Families.find(self, shape: Shape) -> Size? {
  claim every at, family in @list { (family.shape == shape) == (result == at) }
  claim if result is some(at) { at < @list.size }

  at = @list.partition_point(family => family.shape < shape)
  if at < @list.size and @list[at].shape == shape { at } else { none }
}

pub fn Families.size(self) -> Tally { @starts[@list.size] }

pub fn Families.count(self) -> big.Nat {
  claim result.value() == count_of(@list)

  var total = big.Nat.zero()
  for family in @list { total = total.add(family.blocks.count()) }
  total
}

pub fn Families.parts_at(self, position: Int) -> Parts {
  require 0 <= position < @size()
  claim @holds(result) and @rank(result) == position

  at = @starts.partition_point(start => start <= position) - 1
  Parts { shape: @list[at].shape, codes: @list[at].blocks.point_at(position - @starts[at]) }
}

pub fn Families.position_of(self, parts: Parts) -> Tally? {
  claim (result is not none) == @holds(parts)
  claim if result is some(position) { position == min(@rank(parts), too_many) }

  at = try @find(parts.shape)
  tally(@starts[at] + try @list[at].blocks.position_of(parts.codes))
}

// Visits a set's names in order. `points` has what's left of the family at `at`, if there is one.
pub type Members { set: read Families, at: Size, points: Points }

// Whether a name is still to come.
pub spec fn Members.awaits(self, parts: Parts) -> Bool {
  if @at >= @set.list.size { return false }
  (parts.shape == @set.list[@at].shape and @points.awaits(parts.codes))
    or is_among(@set.list[@at + 1..], parts)
}

pub fn Families.members(self) -> Members {
  claim every parts: Parts { result.awaits(parts) == @holds(parts) }

  Members { set: self, at: 0, points: @points_of(0) }
}

fn Families.points_of(self, at: Size) -> Points {
  claim every point: List<Int> {
    result.awaits(point) == (at < @list.size and @list[at].blocks.holds(point))
  }

  Points(if at < @list.size { @list[at].blocks } else { Frozen.of(Blocks.empty()) })
}

pub fn Members.next(edit self) -> Parts? {
  claim if result is some(found) { (old self).awaits(found) }
  claim every parts: Parts {
    if result is some(found) {
      @awaits(parts) == ((old self).awaits(parts) and parts != found)
        and (comes_before(found, parts) or not @awaits(parts))
    } else {
      not @awaits(parts) and not (old self).awaits(parts)
    }
  }

  while @at < @set.list.size {
    invariant every parts: Parts { @awaits(parts) == (old self).awaits(parts) }

    if @points.next() is some(codes) { return Parts { shape: @set.list[@at].shape, codes } }
    @at += 1
    @points = @set.points_of(@at)
  }

  none
}

// Cuts a set's names off in order. `left` has what's left of the family at `at`, if there is one.
pub type Cursor { pub readonly set: read Families, at: Size, left: Remainder }
  claim @at <= @set.list.size
  claim if @at < @set.list.size {
    @left.tree == @set.list[@at].blocks and @left.passed() < @left.tree.exact_count()
  } else {
    @left.passed() == 0
  }

// How many of the set's names are gone.
pub spec fn Cursor.passed(self) -> Int { count_of(@set.list[..@at]) + @left.passed() }

pub fn Families.cursor_at(self, position: Int) -> Cursor {
  require position >= 0
  claim result.set == self and result.passed() == min(position, count_of(@list))

  at = @starts.partition_point(start => start <= position) - 1
  proof starts_are_counts(self, at)
  var left = @remainder_of(at), steps = Int(position - @starts[at])
  left.skip(edit steps)
  Cursor { set: self, at, left }
}

fn Families.remainder_of(self, at: Size) -> Remainder {
  claim result.passed() == 0 and (result.tree.exact_count() > 0) == (at < @list.size)
  claim if at < @list.size { result.tree == @list[at].blocks }

  tree = if at < @list.size { @list[at].blocks } else { Frozen.of(Blocks.empty()) }
  proof blocks.is_inhabited(tree.value)
  Remainder(tree)
}

pub fn Cursor.is_empty(self) -> Bool {
  claim result == (@passed() == count_of(@set.list))

  @at == @set.list.size
}

// Takes out the next `count` names, or all that are left if that's fewer.
pub fn Cursor.cut_off(edit self, count: Int) -> Families {
  spec start = (old self).passed()
  require count >= 0
  claim @set == old @set and @passed() == min(start + count, count_of(@set.list))
  claim is_slice(result.list, @set, start, start + count)

  var list = List<Family>(), room = count
  while room > 0 and @at < @set.list.size {
    invariant room >= 0 and @set == old @set and @passed() + room == start + count

    // The list has just the names that have been passed since the start.
    invariant have_own_shapes(list) and is_slice(list, @set, start, @passed())
    invariant every made in list { room == 0 or has_shape(@set.list[..@at], made.shape) }

    spec (before, low) = (list, @left.passed())
    prove not has_shape(@set.list[..@at], @set.list[@at].shape)
    part = Family { shape: @set.list[@at].shape, blocks: @left.cut_off(edit room) }
    proof slice_grows(before, @set, start, @at, part, low, @left.passed())
    proof counts_add_up(@set.list, @at)
    list.push(part)
    if @left.is_empty() {
      @at += 1
      @left = @set.remainder_of(@at)
    }
  }

  proof exact_ranks_are_in_range(@set)
  Families.new(list)
}

pub fn combine(operation: Operation, left: Families, right: Families) -> Families {
  claim every parts: Parts {
    result.holds(parts) == keeps(operation, left.holds(parts), right.holds(parts))
  }

  var list = List<Family>()
  for done, family in left.list {
    invariant every parts: Parts {
      is_among(list, parts)
        == (has_shape(left.list[..done], parts.shape)
          and keeps(operation, left.holds(parts), right.holds(parts)))
    }

    prove not has_shape(left.list[..done], family.shape)
    prove every parts: Parts {
      if parts.shape == family.shape { left.holds(parts) == family.holds(parts) }
    }

    if right.find(family.shape) is some(at) {
      combined = blocks.combine(operation, family.blocks.value, right.list[at].blocks.value)
      list.push(Family { shape: family.shape, blocks: Frozen.of(combined) })
    } else if keeps(operation, true, false) {
      list.push(family)
    }
  }

  if keeps(operation, false, true) {
    spec from_left = list
    for done, family in right.list {
      invariant have_own_shapes(list)
      invariant every made in list {
        has_shape(left.list, made.shape) or has_shape(right.list[..done], made.shape)
      }

      invariant every parts: Parts {
        is_among(list, parts)
          == (is_among(from_left, parts)
            or (not has_shape(left.list, parts.shape) and is_among(right.list[..done], parts)))
      }

      prove not has_shape(right.list[..done], family.shape)
      if left.find(family.shape) is none { list.push(family) }
    }
  }

  Families.new(list)
}
