// A set of names that have been split into their parts. The names that differ only in their numbers
// are a family, and each family is one union of blocks.
import big
import ./blocks { Blocks, Operation, keeps }
import ./index { Tally, tally }
import ./spelling { Parts, Shape }

pub data Family { shape: Shape, blocks: Frozen<Blocks> }

pub type Families {
  pub readonly list: List<Family>,

  // The position of each family's first name, and then the count.
  starts: List<Tally>,
}

// No two of the families may have the same shape.
fn Families.new(take list: List<Family>) -> Families {
  list.retain(family => not family.blocks.is_empty())
  list.sort_with((a, b) => a.shape < b.shape)
  var starts: List<Tally> = [0]
  for at, family in list { starts.push(tally(starts[at] + family.blocks.size)) }
  Families { list, starts }
}

// The terms may overlap.
pub fn Families.of_terms(terms: [Family]) -> Families {
  var list = List<Family>()
  for shape, alike in terms.group_by(term => term.shape) {
    sets = alike.map(term => term.blocks.value)
    list.push(Family { shape, blocks: Frozen.of(blocks.union_of(sets)) })
  }

  Families.new(list)
}

pub fn Families.of_names(names: [Parts]) -> Families {
  var list = List<Family>()
  for shape, alike in names.group_by(parts => parts.shape) {
    points = alike.map(parts => parts.codes[..])
    list.push(Family { shape, blocks: Frozen.of(Blocks.of_points(points)) })
  }

  Families.new(list)
}

pub fn Families.has(self, parts: Parts) -> Bool {
  at = @find(parts.shape) else return false
  @list[at].blocks.has(parts.codes)
}

fn Families.find(self, shape: Shape) -> Size? {
  at = @list.partition_point(family => family.shape < shape)
  if at < @list.size and @list[at].shape == shape { at } else { none }
}

pub fn Families.size(self) -> Tally { @starts[@list.size] }

pub fn Families.count(self) -> big.Nat {
  var total = big.Nat.zero()
  for family in @list { total = total.add(family.blocks.count()) }
  total
}

pub fn Families.parts_at(self, position: Int) -> Parts {
  require 0 <= position < @size()

  at = @starts.partition_point(start => start <= position) - 1
  Parts { shape: @list[at].shape, codes: @list[at].blocks.point_at(position - @starts[at]) }
}

pub fn Families.position_of(self, parts: Parts) -> Tally? {
  at = try @find(parts.shape)
  tally(@starts[at] + try @list[at].blocks.position_of(parts.codes))
}

pub fn combine(operation: Operation, left: Families, right: Families) -> Families {
  var list = List<Family>()
  for family in left.list {
    if right.find(family.shape) is some(at) {
      combined = blocks.combine(operation, family.blocks.value, right.list[at].blocks.value)
      list.push(Family { shape: family.shape, blocks: Frozen.of(combined) })
    } else if keeps(operation, true, false) {
      list.push(family)
    }
  }

  if keeps(operation, false, true) {
    for family in right.list {
      if left.find(family.shape) is none { list.push(family) }
    }
  }

  Families.new(list)
}
