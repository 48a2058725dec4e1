// Adds text before and after every name of a set.
//
// Each name has to stay as `split` would give it, so it isn't enough to lengthen a shape's first
// and last texts. What's added may have numbers of its own, or digits that run into a name's. And a
// number that gets too long, or has too many others before it, turns into text.
part proofs/affixing

import ./blocks { Blocks, Branch, Cell, are_apart, lead_to }
import ./families { Families, Family, is_among }
import ./numbers { Numbers }
import ./run { Run }
import ./spelling {
  Parts, Shape, are_digits, are_parts, begins_with, digit, digits_in, ends_with_digit, is_code,
  is_gap, is_surrounded, is_widened, max_digits, max_numbers, spelled, split, starts_with_digit,
}

pub fn surround(set: Families, prefix: Str, suffix: Str) -> Families {
  proved require every parts: Parts {
    if set.holds(parts) { parts.is_name() }
  }

  claim every parts: Parts {
    result.holds(parts) == (parts.is_name() and is_grown(parts.name(), set.list, prefix, suffix))
  }

  var terms = List<Family>()
  for at, family in set.list {
    invariant every parts: Parts {
      is_among(terms, parts)
        == (parts.is_name() and is_grown(parts.name(), set.list[..at], prefix, suffix))
    }

    proof has_names(set, family)
    var shape = family.shape
    shape[0] = prefix + shape[0]
    shape[shape.size - 1].add(suffix)
    proof family_grows(family, shape, prefix, suffix)
    terms.extend(respell(shape, family.blocks, max_numbers).list)
  }

  // Families can meet here, as n and n[1-2] do with the suffix 1.
  Families.of_terms(terms)
}

// Returns the names that a shape spells with a tree's points, as `split` would give them. The
// shape's first and last texts may be anything, and `room` is how many numbers may be taken out.
fn respell(shape: Shape, tree: Frozen<Blocks>, room: Int) -> Families {
  proved require can_spell(shape, tree.value), room >= 0
  claim every parts: Parts {
    result.holds(parts) == is_respelled(parts.shape, parts.codes, room, shape, tree.value)
  }

  // If one name splits back into this shape then they all do, and the tree can be shared.
  if split(shape.join("0"), room).shape == shape {
    proof stays_as_it_is(shape, tree.value, room)
    return Families.of_terms([Family { shape, blocks: tree }])
  }

  if shape is [text] {
    name = split(text, room)
    proof has_one_name(shape, tree.value, room, name)
    return Families.of_names([name])
  }

  seam = Seam(shape, room)
  widest = seam.widest()
  proof seam_respells(seam, shape, tree.value, room, widest)
  Families.of_terms(seam.keep_numbers(tree.value) + spell_out(shape, tree.value, room, widest))
}

// A shape, taken apart around its first axis.
type Seam {
  start: Parts,

  // The digits that touch the axis.
  before: Text,
  after: Text,
  rest: Shape,

  // How many numbers may be taken out after those of `start`.
  room: Int,
}
  claim @start.shape.size == @start.codes.size + 1 and @room >= 0
  claim are_digits(@before) and are_digits(@after)

fn Seam.new(shape: Shape, room: Int) -> Seam {
  proved require shape.size >= 2, room >= 0
  claim result.is_of(shape, room)

  (head, end) = (shape[0].trim_end_chars(digit), shape[1].bytes.skip(0, digit))
  start = split(head, room)
  Seam {
    before: shape[0][head.size..],
    after: shape[1][..end],
    rest: [Text(shape[1][end..])] + shape[2..],
    room: room - start.codes.size,
    start,
  }
}

// The most digits that a number of the axis can have, and still be a number.
fn Seam.widest(self) -> Int {
  if @room == 0 { 0 } else { max(0, max_digits - @before.size - @after.size) }
}

// Respells the names in which the first axis is still a number.
fn Seam.keep_numbers(self, tree: Blocks) -> List<Family> {
  proved require every branch in tree.branches { can_spell(@rest, branch.rest.value) }
  claim every parts: Parts { is_among(result, parts) == @keeps(tree, parts) }

  if @room == 0 { return [] }
  groups = @branches_by_shape(tree)
  var terms = List<Family>()
  for shape, branches in groups {
    invariant every parts: Parts {
      is_among(terms, parts)
        == (@keeps(tree, parts) and not _rest.has(parts.shape[@start.shape.size..]))
    }

    terms.push(starting_with(@start, shape, Blocks.of_apart(branches)))
  }

  terms
}

// Respells each branch, and sorts what comes of it by the shape that follows the first axis.
fn Seam.branches_by_shape(self, tree: Blocks) -> Map<Shape, List<Branch>> {
  proved require @room > 0, every branch in tree.branches { can_spell(@rest, branch.rest.value) }
  claim every _, branches in result { are_apart(branches) }
  claim every shape: Shape {
    every point: List<Int> {
      leads(result, shape, point) == @carries(tree.branches, shape, point)
    }
  }

  var groups = Map<Shape, List<Branch>>()
  for at, branch in tree.branches {
    // Only the earlier branches' numbers are there, so this one's can't overlap them.
    invariant every n: Int {
      if has_number(groups, n) {
        any done in tree.branches[..at] { is_widened(n, done.numbers, @before, @after) }
      }
    }

    numbers = spelling.with_digits(branch.numbers, @before, @after)
    if numbers.is_empty() { continue }
    proof widened_apart(tree, at, @before, @after)

    // allow(may-not-terminate): each level drops an axis, and a name has at most 128.
    add_branches(edit groups, numbers, respell(@rest, branch.rest, @room - 1))
  }

  groups
}

// Adds a branch with the numbers for each family of `tails`, under that family's shape.
fn add_branches(edit groups: Map<Shape, List<Branch>>, numbers: Numbers, tails: Families) {
  proved require every _, branches in groups { are_apart(branches) }
  proved require every n: Int { not (numbers.has(n) and has_number(groups, n)) }
  claim every _, branches in groups { are_apart(branches) }
  claim every n: Int {
    if has_number(groups, n) { has_number(old groups, n) or numbers.has(n) }
  }

  claim every shape: Shape {
    every point: List<Int> {
      leads(groups, shape, point)
        == (leads(old groups, shape, point)
          or (point.size > 0
            and numbers.has(point[0])
            and tails.holds(Parts { shape, codes: point[1..] })))
    }
  }

  for at, family in tails.list {
    invariant every shape: Shape {
      if not tails.list[..at].any(done => done.shape == shape) {
        groups.get(shape) == (old groups).get(shape)
      }
    }

    invariant every done in tails.list[..at] {
      groups.get(done.shape) is some(branches)
        and branches
          == ((old groups).get(done.shape) else []) + [Branch { numbers, rest: done.blocks }]
    }

    groups.get_or_insert(family.shape, []).push(Branch { numbers, rest: family.blocks })
  }
}

// Puts the texts and numbers of `start` in front. The tree's first axis comes before `shape`.
fn starting_with(start: Parts, shape: Shape, take tree: Blocks) -> Family {
  claim result.shape == start.shape + shape
  claim every point: List<Int> {
    result.blocks.holds(point)
      == (point.size >= start.codes.size
        and point[..start.codes.size] == start.codes
        and (old tree).holds(point[start.codes.size..]))
  }

  heads = start.codes.map(code => Frozen.of(Numbers([Run.single(code)])))
  prove every head: List<Int> { blocks.has_head(heads, head) == (head == start.codes) } by {
    one_head(heads, start.codes, head)
  }

  cell = Cell { heads, tails: Frozen.of(tree) }
  Family { shape: start.shape + shape, blocks: blocks.join_cells([cell], heads.size) }
}

// Respells the names whose first number has over `widest` digits. It's text now, so each value
// needs a family of its own.
fn spell_out(shape: Shape, tree: Blocks, room: Int, widest: Int) -> List<Family> {
  proved require shape.size >= 2, can_spell(shape, tree), room >= 0, widest >= 0
  claim every parts: Parts {
    is_among(result, parts)
      == (are_parts(parts.shape, parts.codes, room)
        and spells_long(shape, tree.branches, widest, parts.name()))
  }

  var terms = List<Family>()
  for at, branch in tree.branches {
    invariant every parts: Parts {
      is_among(terms, parts)
        == (are_parts(parts.shape, parts.codes, room)
          and spells_long(shape, tree.branches[..at], widest, parts.name()))
    }

    proof branch_can_spell(shape, tree, branch)
    codes = branch.numbers.within(2 * 10.pow(widest), Int.max_value()).members()
    prove every code: Int {
      codes.has(code) == (branch.numbers.has(code) and digits_in(code).size > widest)
    } by {
      long_codes(code, widest)
    }

    terms.extend(spell_each(shape, codes, branch.rest, room))
  }

  terms
}

// Writes each code's digits into the text, in place of the first axis.
fn spell_each(shape: Shape, codes: [Int], tails: Frozen<Blocks>, room: Int) -> List<Family> {
  proved require shape.size >= 2, can_spell(shape[1..], tails.value), room >= 0
  proved require every code in codes { code >= 1 }
  claim every parts: Parts {
    is_among(result, parts)
      == (are_parts(parts.shape, parts.codes, room)
        and any code in codes { spells_from(shape, code, tails.value, parts.name()) })
  }

  var terms = List<Family>()
  for code in codes {
    first: Shape = ["{shape[0]}{spelling.digits_of(code)}{shape[1]}"]
    shorter = first + shape[2..]
    proof number_as_text(shape, code, tails.value, shorter)

    // allow(may-not-terminate): each level drops an axis, and a name has at most 128.
    terms.extend(respell(shorter, tails, room).list)
  }

  terms
}
