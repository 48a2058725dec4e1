// Adds text before and after every name of a set.
//
// Each name has to stay as `split` would give it, so it isn't enough to lengthen a shape's first
// and last texts. What's added may have numbers of its own, or digits that run into a name's. And a
// number that gets too long, or has too many others before it, turns into text.

import ./blocks { Blocks, Branch, Cell }
import ./families { Families, Family }
import ./numbers { Numbers }
import ./run { Run }
import ./spelling { Parts, Shape, digit, max_digits, max_numbers, split }

pub fn surround(set: Families, prefix: Str, suffix: Str) -> Families {
  var terms = List<Family>()
  for family in set.list {
    var shape = family.shape
    shape[0] = prefix + shape[0]
    shape[shape.size - 1].add(suffix)
    terms.extend(respell(shape, family.blocks, max_numbers).list)
  }

  // Families can meet here, as n and n[1-2] do with the suffix 1.
  Families.of_terms(terms)
}

// Returns the names that a shape spells with a tree's points, as `split` would give them. The
// shape's first and last texts may be anything, and `room` is how many numbers may be taken out.
fn respell(shape: Shape, tree: Frozen<Blocks>, room: Int) -> Families {
  // If one name splits back into this shape then they all do, and the tree can be shared.
  sample = split(shape.join("0"), room)
  if sample.shape == shape { return Families.of_terms([Family { shape, blocks: tree }]) }
  if shape.size == 1 { return Families.of_names([sample]) }

  seam = Seam(shape, room)
  Families.of_terms(
    seam.keep_numbers(tree.value) + spell_out(shape, tree.value, room, seam.widest())
  )
}

// A shape, taken apart around its first axis.
type Seam {
  start: Parts,

  // The digits that touch the axis.
  before: Text,
  after: Text,
  rest: Shape,

  // How many numbers may be taken out after those of `start`.
  room: Int,
}

fn Seam.new(shape: Shape, room: Int) -> Seam {
  (head, tail) = (shape[0].trim_end_chars(digit), shape[1].trim_start_chars(digit))
  start = split(head, room)
  Seam {
    before: shape[0][head.size..],
    after: shape[1][..shape[1].size - tail.size],
    rest: [Text(tail)] + shape[2..],
    room: room - start.codes.size,
    start,
  }
}

// The most digits that a number of the axis can have, and still be a number.
fn Seam.widest(self) -> Int {
  if @room == 0 { 0 } else { max(0, max_digits - @before.size - @after.size) }
}

// Respells the names in which the first axis is still a number.
fn Seam.keep_numbers(self, tree: Blocks) -> List<Family> {
  if @room == 0 { return [] }
  var groups = Map<Shape, List<Branch>>()
  for branch in tree.branches {
    numbers = spelling.with_digits(branch.numbers, @before, @after)
    if numbers.is_empty() { continue }
    for family in respell(@rest, branch.rest, @room - 1).list {
      groups.get_or_insert(family.shape, []).push(Branch { numbers, rest: family.blocks })
    }
  }

  groups.map((shape, parts) => starting_with(@start, shape, Blocks.of_apart(parts)))
}

// Puts the texts and numbers of `start` in front. The tree's first axis comes before `shape`.
fn starting_with(start: Parts, shape: Shape, take tree: Blocks) -> Family {
  heads = start.codes.map(code => Frozen.of(Numbers([Run.single(code)])))
  cell = Cell { heads, tails: Frozen.of(tree) }
  Family { shape: start.shape + shape, blocks: blocks.join_cells([cell], heads.size) }
}

// Respells the names whose first number has over `widest` digits. It's text now, so each value
// needs a family of its own.
fn spell_out(shape: Shape, tree: Blocks, room: Int, widest: Int) -> List<Family> {
  var terms = List<Family>()
  for branch in tree.branches {
    for run in branch.numbers.within(2 * 10.pow(widest), Int.max_value()).runs {
      for code in run.first..=run.last by run.step {
        first: Shape = ["{shape[0]}{spelling.digits_of(code)}{shape[1]}"]
        terms.extend(respell(first + shape[2..], branch.rest, room).list)
      }
    }
  }

  terms
}
