// Compares the package with a model that lists every name, and calls none of the package's code.
import nameranges { NameSet, ParseError, fold, parse }
import random { Rng }
import ./helpers { top }

// Some notation, and the strings that it stands for.
type Sample { text: Text, names: Set<Text> }

// Numbers are drawn near 10, 100 and the largest allowed, where their widths change.
fn draw_range(edit rng: Rng) -> Sample {
  (base, scale) = match rng.below(8) {
    0 => (90, 1)
    1 => (0, 9)
    2 => (top - 24 * 41_000_000_000_000_003, 41_000_000_000_000_003)
    else => (0, 1)
  }

  width = [1, 1, 1, 2, 2, 3][rng.below(6)]
  first = base + rng.below(12) * scale
  last = first + rng.below(14) * scale
  step = [1, 1, 1, 2, 2, 3, 4, 6][rng.below(8)] * scale
  if rng.below(4) == 0 { return plain(first.zero_pad(width)) }

  var names = Set<Text>()
  for n in first..=last by step { names.add(n.zero_pad(width)) }
  suffix = if step == 1 { "" } else { "/{step}" }
  Sample { text: "{first.zero_pad(width)}-{last.zero_pad(width)}{suffix}", names }
}

fn plain(text: Str) -> Sample { Sample { text, names: Set.of([Text(text)]) } }

fn draw_list(edit rng: Rng, draw: fn(edit Rng) -> Sample) -> Sample {
  var all = draw(edit rng)
  for _ in 0..rng.below(4) {
    more = draw(edit rng)
    all = Sample { text: "{all.text},{more.text}", names: all.names.union(more.names) }
  }

  all
}

fn excluding(all: Sample, less: Sample) -> Sample {
  Sample { text: "{all.text}!{less.text}", names: all.names.difference(less.names) }
}

fn draw_pattern(edit rng: Rng) -> Sample {
  var all = draw_list(edit rng, draw_term)
  for _ in 0..rng.below(3) { all = excluding(all, draw_term(edit rng)) }
  all
}

// Draws again until it has an exclusion that's allowed, and expects the others to be refused.
fn draw_exclusion(edit rng: Rng, included: Sample) -> Sample {
  loop {
    less = draw_range(edit rng)
    absent = less.names.difference(included.names)
    if not absent.any(a => included.names.any(b => a.to_int() == b.to_int())) { return less }
    expect parse("[{included.text}!{less.text}]") fails ParseError {
      problem: :mispadded_exclusion,
      ..,
    }
  }
}

fn draw_number(edit rng: Rng) -> Sample {
  if rng.below(4) == 0 { return plain(rng.below(12).zero_pad(1 + rng.below(2))) }
  included = draw_list(edit rng, draw_range)
  var inside = included
  for _ in 0..rng.below(3) {
    inside = excluding(inside, draw_exclusion(edit rng, included))
  }

  Sample { text: "[{inside.text}]", names: inside.names }
}

fn draw_term(edit rng: Rng) -> Sample {
  match rng.below(8) {
    0 => plain("n")
    1 => draw_number(edit rng)
    2..=4 => followed_by(plain("n"), draw_number(edit rng))
    else => followed_by(followed_by(draw_number(edit rng), plain("-")), draw_number(edit rng))
  }
}

fn followed_by(a: Sample, b: Sample) -> Sample {
  var names = Set<Text>()
  for start in a.names {
    for end in b.names { names.add("{start}{end}") }
  }

  Sample { text: a.text + b.text, names }
}

// The README's order: by the texts around the numbers, and then by each number from the left, with
// fewer digits first. Over 18 digits are text, and no name that's drawn here has 128 numbers.
fn sort_key(name: Str) -> (List<List<u8>>, List<(Int, List<u8>)>) {
  var texts: List<List<u8>> = [[]], numbers = List<(Int, List<u8>)>()
  for chunk in name.bytes.chunks_by(byte => byte.is_digit()) {
    if chunk[0].is_digit() and chunk.size <= 18 {
      numbers.push((chunk.size, chunk))
      texts.push([])
    } else {
      texts[texts.size - 1].extend(chunk)
    }
  }

  (texts, numbers)
}

fn in_order(names: Set<Text>) -> List<Text> {
  names.map(name => (sort_key(name), name)).sorted().map(((_, name)) => name)
}

fn expect_same(set: NameSet, names: Set<Text>) {
  listed = in_order(names)
  expect set.names().list() == listed
  expect set.count() == names.size and set.big_count().decimal() == "{names.size}"
  expect set.is_empty() == names.is_empty()
  for position, name in listed {
    expect set.has(name) and set.position_of(name) == position and set.name_at(position) == name
  }

  expect set.name_at(listed.size) is none

  // The order depends only on the names, and the text reads back.
  folded = fold(names.keys())
  expect folded == set and folded.names().list() == listed
  expect parse(folded.text()).names().list() == listed
  expect parse(set.text()).names().list() == listed
  expect_plain_text(set.text(), names.size)
}

// The text has no exclusions, and its terms have no name in common. No name here has a comma.
fn expect_plain_text(text: Str, count: Int) {
  var terms: List<Text> = [""], is_inside = false
  for char in text.chars {
    if char is '[' | ']' { is_inside = char == '[' }
    if char == ',' and not is_inside {
      terms.push("")
    } else {
      terms[terms.size - 1].push_char(char)
    }
  }

  expect not text.has('!') and terms.sum(term => parse(term).count()) == count
}

test "a pattern has the names that its ranges spell" (seed: u64) {
  var rng = random.new(seed)
  sample = draw_pattern(edit rng)
  set = parse(sample.text)
  expect_same(set, sample.names)
  for name in draw_term(edit rng).names {
    expect set.has(name) == sample.names.has(name)
    expect (set.position_of(name) is not none) == sample.names.has(name)
  }
}

test "sets combine as their lists do" (seed: u64) {
  var rng = random.new(seed)
  a = draw_pattern(edit rng)
  b = draw_pattern(edit rng)
  (left, right) = (parse(a.text), parse(b.text))
  expect_same(left.union(right), a.names.union(b.names))
  expect_same(left.subtract(right), a.names.difference(b.names))
  expect_same(left.intersection(right), a.names.intersection(b.names))
  expect left.has_all(right) == a.names.has_all(b.names)
  expect (left == right) == (a.names == b.names)
  expect left.subtract(right).union(left.intersection(right)) == left
}

test "the model's order is the README's" {
  names: List<Text> = ["9", "a", "a9", "a01", "a10", "a1-2", "a1-10", "a2-1", "a1b", "a-", "b"]
  expect in_order(Set.of(names.reversed())) == names
}

fn expect_round_trip(names: [Text]) {
  text = fold(names).text()
  expect parse(text).names().list() == in_order(Set.of(names))
  expect fold(names.reversed()).text() == text
}

test "any names survive folding" (names: List<Text>) {
  expect_round_trip(names.filter(name => not name.is_empty()))
}

test "names that are full of the notation's own signs survive folding" (seed: u64) {
  signs = ["[", "]", ",", "!", `\`, " ", "\t", "\r", "\n", "-", "/", "0", "1", "9".repeat(9), "é"]
  var rng = random.new(seed), names = List<Text>()
  for _ in 0..60 {
    names.push(List.filled_by(1 + rng.below(5), _ => signs[rng.below(signs.size)]).join(""))
  }

  expect_round_trip(names)
}

test "every subset of some numbers around a change of width survives folding" {
  set_time_limit(120s)
  numbers = ["0", "6", "7", "8", "9", "00", "07", "08", "09", "10", "11", "12", "010"]
  for subset in 0..1 << numbers.size {
    var names = List<Text>()
    for bit, number in numbers {
      if (subset >> bit) % 2 == 1 { names.push(number) }
    }

    expect_round_trip(names)
  }
}

// A part is an ordinary set, whose text reads back.
fn expect_part(part: NameSet, names: [Text]) {
  expect part.names().list() == names and part.count() == names.size
  expect parse(part.text()) == part
  expect_plain_text(part.text(), names.size)
}

test "a slice has the names at its positions" (seed: u64) {
  var rng = random.new(seed)
  sample = draw_pattern(edit rng)
  (set, listed) = (parse(sample.text), in_order(sample.names))
  for _ in 0..10 {
    start = rng.below(listed.size + 3)
    end = start + rng.below([3, 20, listed.size + 3][rng.below(3)])
    expect_part(set.slice(start, end), listed[min(start, listed.size)..min(end, listed.size)])
  }
}

test "shares are what dealing the names out would give, in size" (seed: u64) {
  var rng = random.new(seed)
  sample = draw_pattern(edit rng)
  (set, listed) = (parse(sample.text), in_order(sample.names))
  shares = 1 + rng.below(12)
  var sizes = List.filled(shares, 0), start = 0
  for position in 0..listed.size { sizes[position % shares] += 1 }
  for number, size in sizes {
    expect_part(set.share(number, shares), listed[start..start + size])
    start += size
  }
}

fn expect_parts(parts: [NameSet], lists: [List<Text>]) {
  expect parts.size == lists.size
  for at, part in parts { expect_part(part, lists[at]) }
}

test "batches are the list's chunks" (seed: u64) {
  var rng = random.new(seed)
  sample = draw_pattern(edit rng)
  listed = in_order(sample.names)
  size = 1 + rng.below([4, 30, listed.size + 2][rng.below(3)])
  expect_parts(
    parse(sample.text).batches(size).list(),
    listed.chunks(size).map(chunk => copy chunk),
  )
}

// A name's group is its text up to the end of its first `depth` numbers. The Bool keeps a name that
// has too few apart from all the others.
fn group_of(name: Str, depth: Int) -> (List<u8>, Bool) {
  var start = List<u8>(), numbers = 0
  for chunk in name.bytes.chunks_by(byte => byte.is_digit()) {
    if numbers == depth { break }
    start.extend(chunk)
    if chunk[0].is_digit() and chunk.size <= 18 { numbers += 1 }
  }

  (start, numbers == depth)
}

fn expect_waves(set: NameSet, names: Set<Text>, depth: Int, limit: Int) {
  var waves = List<List<Text>>(), seen = Map<(List<u8>, Bool), Int>()
  for name in in_order(names) {
    edit earlier = seen.get_or_insert(group_of(name, depth), 0)
    if earlier / limit == waves.size { waves.push([]) }
    waves[earlier / limit].push(name)
    earlier += 1
  }

  expect_parts(set.waves(depth, limit).list(), waves)
}

test "waves take the next names of every group" (seed: u64) {
  var rng = random.new(seed)
  sample = draw_pattern(edit rng)
  expect_waves(parse(sample.text), sample.names, rng.below(4), 1 + rng.below(12))
}

fn draw_stepped(edit rng: Rng, end: Int) -> Sample {
  (first, step) = (rng.below(min(end, 12)), [1, 1, 2, 3, 17, 19, 23, 29][rng.below(8)])
  last = if rng.below(2) == 0 { end } else { first + rng.below(end - first + 1) }
  var names = Set<Text>()
  for n in first..=last by step { names.add("{n}") }
  Sample { text: "[{first}-{last}/{step}]", names }
}

// The racks' steps are often too costly to unite, and the families have up to three numbers.
fn draw_rack_term(edit rng: Rng, racks: Int) -> Sample {
  var term = followed_by(plain("r"), draw_stepped(edit rng, racks))
  for texts in [["c", "c", "c", "d"], ["a", "b", "g", "n"]][..rng.below(3)] {
    term = followed_by(followed_by(term, plain(texts[rng.below(4)])), draw_stepped(edit rng, 2))
  }

  followed_by(term, plain(["", "", "x", "y", "z"][rng.below(5)]))
}

test "a group runs on from one family to the next" (seed: u64) {
  set_time_limit(120s)
  var rng = random.new(seed)
  racks = [6, 40, 400][rng.below(3)]
  terms = List.filled_by(1 + rng.below(12), _ => draw_rack_term(edit rng, racks))
  var names = Set<Text>()
  for term in terms { names.add_all(term.names) }
  set = parse(terms.map(term => term.text).join(","))
  expect_waves(set, names, 1 + rng.below(2), 1 + rng.below(8))
}

// These put digits at either end, and bring a number to either side of 18 digits.
fn draw_text(edit rng: Rng) -> Text {
  pieces = ["0", "1", "07", "9".repeat(8), "0".repeat(16), "n", "-", "é"]
  List.filled_by(rng.below(5), _ => pieces[rng.below(pieces.size)]).join("")
}

test "added text goes on every name" (seed: u64) {
  var rng = random.new(seed)
  sample = draw_pattern(edit rng)
  (set, text) = (parse(sample.text), draw_text(edit rng))
  expect_same(set.with_prefix(text), followed_by(plain(text), sample).names)
  expect_same(set.with_suffix(text), followed_by(sample, plain(text)).names)
}

// The model's order doesn't cover names of 128 numbers, so this compares with a fold.
fn expect_added(names: [Text], text: Str) {
  set = fold(names)
  prefixed: List<Text> = names.map(name => "{text}{name}")
  suffixed: List<Text> = names.map(name => "{name}{text}")
  cases = [(set.with_prefix(text), fold(prefixed)), (set.with_suffix(text), fold(suffixed))]
  for (added, folded) in cases {
    expect added.names().list() == folded.names().list()
    expect added == folded and parse(added.text()) == folded
  }
}

test "any text can be added to any names" (names: List<Text>, text: Text) {
  expect_added(names.filter(name => not name.is_empty()), text)
}

test "text can be added where names have about 128 numbers" (seed: u64) {
  var rng = random.new(seed)
  count = rng.below(131)
  middle = ".5".repeat(count)
  names = List.filled_by(8, _ => "{draw_text(edit rng)}{middle}.{draw_text(edit rng)}")
  padding = ".1".repeat(max(0, 124 + rng.below(5) - count))
  expect_added(names, "{draw_text(edit rng)}{padding}{draw_text(edit rng)}")
}
