// Compares the package with lists of names, on ranges whose ends and steps are of any size. The
// proofs only cover calls that return, so this is what looks for an overflow.
import nameranges { NameSet, ParseError, parse }
import random { Rng }
import ./helpers { top }

type Sample { text: Text, names: Set<Text> }

// Every number of digits is as likely as any other, and so is being that close to the top.
fn draw_number(edit rng: Rng) -> Int {
  number = rng.below(10.pow(1 + rng.below(18)))
  if rng.below(3) == 0 { top - number } else { number }
}

// Draws a range of a few numbers, one of which is `shared`.
fn draw_range(edit rng: Rng, shared: Int) -> Sample {
  step = max(1, draw_number(edit rng))
  first = shared - min(rng.below(6), shared / step) * step
  last = min(top, shared + rng.below(6) * step + rng.below(step))
  width = [1, 1, 1, 17, 18][rng.below(5)]
  var names = Set<Text>()
  for n in first..=last by step { names.add(n.zero_pad(width)) }
  Sample { text: "{first.zero_pad(width)}-{last.zero_pad(width)}/{step}", names }
}

// An exclusion with the wrong padding has to be refused, and is then written as a term.
fn draw_pattern(edit rng: Rng, shared: Int) -> Sample {
  (a, b) = (draw_range(edit rng, shared), draw_range(edit rng, shared))
  both = Sample { text: "[{a.text},{b.text}]", names: a.names.union(b.names) }
  if rng.below(2) == 0 { return both }
  less = draw_range(edit rng, shared)
  (text, names) = ("[{a.text},{b.text}!{less.text}]", both.names.difference(less.names))
  absent = less.names.difference(both.names)
  if not absent.any(x => both.names.any(y => x.to_int() == y.to_int())) {
    return Sample { text, names }
  }

  expect parse(text) fails ParseError { problem: :mispadded_exclusion, .. }
  Sample { text: "{both.text}![{less.text}]", names }
}

fn expect_same(set: NameSet, names: Set<Text>) {
  listed = names.keys().sorted_by(name => (name.size, name[..]))
  expect set.names().list() == listed and parse(set.text()) == set
  for position, name in listed {
    expect set.name_at(position) == name and set.position_of(name) == position
    expect set.slice(position, Int.max_value()).names().list() == listed[position..]
    expect set.share(position, listed.size).names().list() == [name]
  }

  threes = listed.chunks(3).map(chunk => copy chunk)
  expect set.batches(3).map(batch => batch.names().list()) == threes
  expect set.waves(0, 3).map(wave => wave.names().list()) == threes
}

test "ranges with ends and steps of any size combine as their lists do" (seed: u64) {
  var rng = random.new(seed)
  shared = draw_number(edit rng)
  (a, b) = (draw_pattern(edit rng, shared), draw_pattern(edit rng, shared))
  (left, right) = (parse(a.text), parse(b.text))
  expect_same(left.union(right), a.names.union(b.names))
  expect_same(left.subtract(right), a.names.difference(b.names))
  expect_same(left.intersection(right), a.names.intersection(b.names))
}
