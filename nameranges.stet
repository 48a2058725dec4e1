// Sets of names that are written compactly, as in rack[1-4]-node[01-32], and that are counted,
// indexed and combined without listing their names.

pub module

import big
import ./blocks { Blocks, Operation }
import ./index { Tally, tally }
import ./parser { Term }
import ./printer
import ./spelling { Parts, Shape }

pub type ParseError = parser.ParseError
pub type Problem = parser.Problem

// The name at this index of a list is empty, and the notation has no way to write that.
pub data EmptyName { index: Size }

EmptyName is Shown {
  fn text(self) -> Text { "the name at index {@index} is empty" }
}

// A count or a position doesn't fit in an Int.
pub data TooManyNames {}

TooManyNames is Shown {
  fn text(self) -> Text { "the set has too many names to number with an Int" }
}

// The names that differ only in their numbers. Names from different families are never equal.
type Family { shape: Shape, blocks: Frozen<Blocks> }

pub type NameSet {
  // These are in order of their shapes, and none is empty.
  families: List<Family>,

  // The position of each family's first name, and then the count.
  starts: List<Tally>,
}

// Reads a set, such as "login, node[01-32!07], gpu[0-14/2]". Blank text is the empty set.
pub fn parse(text: Str) -> NameSet fails ParseError {
  terms = parser.parse(text)
  NameSet.of_terms(terms.included).subtract(NameSet.of_terms(terms.excluded))
}

// Makes a set of plain names, in which brackets and commas stand for themselves. Neither their
// order nor any repeats affect the result. Its `text()` is the list in the notation.
pub fn fold(names: [Str]) -> NameSet fails EmptyName {
  var points = Map<Shape, List<List<Int>>>()
  for index, name in names {
    if name.is_empty() { fail EmptyName { index } }
    Parts { shape, codes } = spelling.split(name)
    points.get_or_insert(shape, []).push(codes)
  }

  NameSet.of_families(points.map((shape, alike) => {
    Family { shape, blocks: Frozen.of(Blocks.of_points(alike.map(codes => codes[..]))) }
  }))
}

pub fn NameSet.empty() -> NameSet { NameSet.of_families([]) }

fn NameSet.of_terms(terms: [Term]) -> NameSet {
  NameSet.of_families(terms.group_by(term => term.shape).map((shape, alike) => {
    Family { shape, blocks: Frozen.of(blocks.union_of(alike.map(term => term.blocks))) }
  }))
}

// No two of the families may have the same shape.
fn NameSet.of_families(take families: List<Family>) -> NameSet {
  families.retain(family => not family.blocks.is_empty())
  families.sort_with((a, b) => a.shape < b.shape)
  var starts: List<Tally> = [0]
  for at, family in families { starts.push(tally(starts[at] + family.blocks.size)) }
  NameSet { families, starts }
}

pub fn NameSet.is_empty(self) -> Bool { @families.is_empty() }

// `name` is one plain name, in which brackets and commas stand for themselves.
pub fn NameSet.has(self, name: Str) -> Bool {
  parts = spelling.split(name)
  at = @find_family(parts.shape) else return false
  @families[at].blocks.has(parts.codes)
}

fn NameSet.find_family(self, shape: Shape) -> Size? {
  at = @families.partition_point(family => family.shape < shape)
  if at < @families.size and @families[at].shape == shape { at } else { none }
}

// Returns the number of distinct names. It fails if that's more than an Int holds.
pub fn NameSet.count(self) -> Int fails TooManyNames {
  Int.of(@starts[@families.size]) else fail TooManyNames {}
}

// Returns the number of distinct names, however large it is.
pub fn NameSet.big_count(self) -> big.Nat {
  var total = big.Nat.zero()
  for family in @families { total = total.add(family.blocks.count()) }
  total
}

// Returns the name at a position, counting from 0, or none if the set has no such position.
//
// Names are ordered by the text around their numbers, and then by each number from left to right.
// A number with fewer digits comes first, so node9 is before node01, which is before node10.
pub fn NameSet.name_at(self, position: Int) -> Text? {
  if not 0 <= position < @starts[@families.size] { return none }
  at = @starts.partition_point(start => start <= position) - 1
  family = @families[at]
  spelling.join(family.shape, family.blocks.point_at(position - @starts[at]))
}

// Returns a name's position, or none if it isn't in the set. It fails if the position is more than
// an Int holds.
pub fn NameSet.position_of(self, name: Str) -> Int? fails TooManyNames {
  parts = spelling.split(name)
  at = try @find_family(parts.shape)
  within = try @families[at].blocks.position_of(parts.codes)
  position = Int.of(@starts[at] + within) else fail TooManyNames {}
  position
}

// Expands the set, one name at a time and in order of position.
pub fn NameSet.names(self) -> Names { Names { set: self, position: 0 } }

pub type Names { set: read NameSet, position: Int }

pub Names is Iterator {
  fn next(edit self) -> Text? {
    name = try @set.name_at(@position)
    @position += 1
    name
  }
}

// Returns the names that are in either set.
pub fn NameSet.union(self, other: NameSet) -> NameSet { @combine(:union, other) }

// Returns the names that are in this set and not in the other.
pub fn NameSet.subtract(self, other: NameSet) -> NameSet { @combine(:subtraction, other) }

// Returns the names that are in both sets.
pub fn NameSet.intersection(self, other: NameSet) -> NameSet { @combine(:intersection, other) }

fn NameSet.combine(self, operation: Operation, other: NameSet) -> NameSet {
  var families = List<Family>()
  for family in @families {
    if other.find_family(family.shape) is some(at) {
      combined = blocks.combine(operation, family.blocks.value, other.families[at].blocks.value)
      families.push(Family { shape: family.shape, blocks: Frozen.of(combined) })
    } else if blocks.keeps(operation, true, false) {
      families.push(family)
    }
  }

  if blocks.keeps(operation, false, true) {
    families.append(other.families.filter(family => @find_family(family.shape) is none))
  }

  NameSet.of_families(families)
}

// Whether every name of the other set is in this one.
pub fn NameSet.has_all(self, other: NameSet) -> Bool {
  // Subtracting would do, but it can cut a run into many pieces, and intersecting never does.
  @intersection(other).big_count() == other.big_count()
}

// Two sets are equal if they have the same names, however they were written.
pub NameSet is Equal {
  fn equals(self, other: NameSet) -> Bool { @big_count() == other.big_count() and @has_all(other) }
}

pub NameSet is Shown {
  // Writes the set in the notation, with one term for each block. `parse` reads it back.
  fn text(self) -> Text {
    @families.flat_map(family => printer.terms(family.shape, family.blocks.value)).join(",")
  }
}
