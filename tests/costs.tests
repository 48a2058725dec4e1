// Draws jobs whose sets and answers have some thousands of ranges. Each has to be right, and to
// cost about as much as those ranges do. One that tried each pair of them would go far past the
// limits.
import nameranges { NameSet, fold, parse }
import random { Rng }
import ./helpers { cheaply }

fn pick<T: Copy + Owned>(edit rng: Rng, choices: [T]) -> T { choices[rng.below(choices.size)] }

const cameras = 300
const frames = 3_000

// In each form, * stands for the cameras and # for the frames.
fn draw_form(edit rng: Rng) -> Text {
  pick(edit rng, [Text("cam*-f#"), "cam*-f#.mp4", "site7-cam*-f#", "cam*-eye[1-2]-f#"])
}

fn term(form: Str, camera: Str, frame: Str) -> Text {
  form.replace("*", "[{camera}]").replace("#", "[{frame}]")
}

// Returns a term for each camera.
fn terms(form: Str, frames_of: fn(Int) -> Text) -> Text {
  List.filled_by(cameras, i => term(form, "{i + 1}", frames_of(i))).join(",")
}

test "a block isn't made again for each of many small ones that meet it" (seed: u64) {
  var rng = random.new(seed)
  (form, length) = (draw_form(edit rng), pick(edit rng, [0, 500_000]))
  starts = List.filled_by(frames, i => (i + 1) * 1_000_000 + rng.below(1_000))
  text = term(form, "1-{cameras}", starts.map(start => "{start}-{start + length}").join(","))
  known = terms(form, _ => "{pick(edit rng, starts) + rng.below(length + 1)}")
  unknown = terms(form, _ => "{pick(edit rng, starts) - 1}")
  (block, inside, outside) = (parse(text), parse(known), parse(unknown))
  expect cheaply(() => block.union(inside)) == block and cheaply(() => inside.union(block)) == block
  expect cheaply(() => parse("{known},{text}")) == block
  expect cheaply(() => block.subtract(outside)) == block
  expect cheaply(() => block.intersection(inside)) == inside
  expect cheaply(() => block.has_all(inside) and inside.subtract(block).is_empty())

  // The small blocks all differ, but there are only two ways in which they change the large one.
  some_cameras = "{1 + rng.below(9)}-{cameras}/{1 + rng.below(2)}"
  (new, gone) =
    (parse(term(form, some_cameras, "5")), parse(term(form, some_cameras, "{starts[0]}")))
  expect cheaply(() => block.union(inside.union(new))) == block.union(new)
  expect cheaply(() => inside.union(new).union(block)) == block.union(new)
  expect cheaply(() => block.subtract(outside.union(gone))) == block.subtract(gone)

  // Each of these has all of the block's frames.
  wide = parse(terms(form, i => "1-{(frames + 1) * 1_000_000 + i}"))
  expect cheaply(() => block.union(wide)) == wide and cheaply(() => wide.union(block)) == wide
  expect cheaply(() => wide.has_all(block) and block.subtract(wide).is_empty())
}

// Some numbers from `first` to `last`, but no multiple of `skip`.
type Frames { first: Int, last: Int, step: Int, skip: Int }

// With this padding, every number is as wide.
fn padded(n: Int) -> Text { n.zero_pad(12) }

fn Frames.has(self, n: Int) -> Bool {
  @first <= n <= @last and (n - @first) % @step == 0 and n % @skip != 0
}

fn Frames.bracket(self) -> Text {
  "{padded(@first)}-{padded(@last)}/{@step}!{padded(0)}-{padded(@last)}/{@skip}"
}

fn Frames.set(self) -> NameSet { parse("f[{@bracket()}]") }

// Draws a range that loses about `skips` numbers, which are `skip` of its steps apart.
fn draw_frames(edit rng: Rng, step: Int, skip: Int, skips: Int) -> Frames {
  first = rng.below(step * skip * pick(edit rng, [1, 200]))
  Frames { first, last: first + step * skip * skips + rng.below(step * skip), step, skip }
}

// Combines two sets in every way and both orders. Each sample says which of them have a number.
fn expect_cheap_combining(a: NameSet, b: NameSet, samples: [(Int, Bool, Bool)]) {
  (only_a, only_b) = (cheaply(() => a.subtract(b)), cheaply(() => b.subtract(a)))
  for (x, y) in [(a, b), (b, a)] {
    (either, both) = (cheaply(() => x.union(y)), cheaply(() => x.intersection(y)))
    expect only_a.count() + both.count() == a.count() and only_b.count() + both.count() == b.count()
    expect either.count() == only_a.count() + b.count()
    expect cheaply(() => x.has_all(y)) == (both.count() == y.count())
    for (n, in_a, in_b) in samples {
      name = "f{padded(n)}"
      expect either.has(name) == (in_a or in_b) and both.has(name) == (in_a and in_b)
      expect only_a.has(name) == (in_a and not in_b) and only_b.has(name) == (in_b and not in_a)
    }
  }
}

test "a folded list isn't tried against each range that a step leaves" (seed: u64) {
  var rng = random.new(seed)

  // The list has single frames or a few together, and they're evenly spaced or scattered.
  (together, jitter) = (pick(edit rng, [1, 1, 3]), pick(edit rng, [0, 1]))
  spacing = together + pick(edit rng, [1, 2, 9, 249, 1_999, 10_006])
  wanted = draw_frames(edit rng, 1, 1_000, 1_100 + 5 * spacing)
  starts = List.filled_by(5_000, i => wanted.first + i * spacing + jitter * rng.below(spacing))
  done = Set.of(starts.flat_map(start => List.filled_by(together, i => start + i)))
  near = List.filled_by(40, _ => pick(edit rng, starts) + rng.below(4))
  samples = near.map(n => (n, wanted.has(n), done.has(n)))
  names = done.map(n => "f{padded(n)}")
  expect_cheap_combining(wanted.set(), fold(names), samples)

  text = "f[{wanted.bracket()}!{done.map(n => padded(n)).join("!")}]"
  expect cheaply(() => parse(text).count()) == wanted.set().count() - done.count(n => wanted.has(n))
}

// Both leave out the same step. The names are sampled at and just after each of the places.
fn expect_cheap_with_one_step(x: Frames, y: Frames, places: [Int]) {
  (a, b) = (x.set(), y.set())
  near = places.flat_map(place => List.filled_by(3, i => place + i * x.step))
  expect_cheap_combining(a, b, near.map(n => (n, x.has(n), y.has(n))))
  (either, text) = (a.union(b), "{a},{b}")
  for same in [cheaply(() => a.union(b.subtract(a))), cheaply(() => parse(text))] {
    expect cheaply(() => same == either)
  }

  whole = parse("f[{padded(x.first)}-{padded(x.last)}/{x.step}]")
  expect cheaply(() => whole.subtract(b).count() + whole.intersection(b).count()) == whole.count()
  for (sooner, later) in [(a, b), (b, a)] {
    both = sooner.with_suffix("a").union(later.with_suffix("b"))
    expect cheaply(() => both.waves(1, 1).get(1) == a.intersection(b).with_suffix("b"))
  }
}

test "sets that leave out the same step are combined cheaply, wherever they start and end" (
  seed: u64,
) {
  var rng = random.new(seed)
  (step, skip) = (pick(edit rng, [1, 1, 3, 10]), pick(edit rng, [1_001, 1_499]))

  // A set has a range for each gap if that's fewer than `skip`, and otherwise they interleave.
  x = draw_frames(edit rng, step, skip, pick(edit rng, [skip / 2, skip - 2, skip - 1, skip]))
  y = draw_frames(edit rng, step, skip, pick(edit rng, [skip - 1, skip, 2 * skip, 1_000_000]))
  aligned = Frames { ..y, first: y.first - y.first % step + x.first % step }
  left_out = List.filled_by(10, _ => rng.below(x.last) / skip * skip)
  expect_cheap_with_one_step(x, aligned, left_out + [x.first, x.last, y.first])
}

// `y` starts 13 of its steps after 7,495, so a few of its lanes make a grid of their own.
test "a set that starts just after a number that's left out is combined cheaply" {
  x = Frames { first: 675_205, last: 7_409_650, step: 3, skip: 1_499 }
  y = Frames { first: 7_534, last: 6_750_321, step: 3, skip: 1_499 }
  left_out = [95, 956, 1_746, 2_345, 2_375, 3_190, 4_138, 4_170].map(times => times * x.skip)
  expect_cheap_with_one_step(x, y, left_out + [x.first, x.last, y.first, y.first + 1])
}

const texts = 600

// Returns the first and last frame for each text.
fn draw_ranges(edit rng: Rng) -> List<(Int, Int)> {
  kind = rng.below(6)
  var ranges = List.filled_by(texts, i => match kind {
    0 => (0, i)
    1 => (texts - i, texts + i)
    2 => (i, i + texts / 2)
    3 => (rng.below(texts), texts + rng.below(texts))
    4 => (texts - i, texts)
    // The second third evens out what the first has built up.
    else => [(0, i), (i % (texts / 3) + 1, texts), (0, texts)][i * 3 / texts]
  })

  if rng.below(3) == 0 { rng.shuffle(edit ranges) }
  scale = pick(edit rng, [1, 1_000_003])
  ranges.map(((first, last)) => (first * scale, last * scale))
}

test "a wave of many plain ranges doesn't tell apart the groups that it leaves" (seed: u64) {
  var rng = random.new(seed)
  (ranges, limit, tails) = (draw_ranges(edit rng), pick(edit rng, [1, 2, 150]), 1 + rng.below(2))
  (form, depth) = pick(edit rng, [(Text("f#"), 1), ("cam*-f#", 2), ("f#-cam*", 2)])
  endings = List.filled_by(texts, i => i.to_radix(2, 10).replace("0", "a").replace("1", "b"))
  written = List.filled_by(texts, i => {
    "{term(form, "1-9", "{ranges[i].0}-{ranges[i].1}")}.{endings[i]}[1-{tails}]"
  })

  set = parse(written.join(","))
  waves = cheaply(() => {
    var all = set.waves(depth, limit)
    List.filled_by(3, _ => all.next() else NameSet.empty())
  })

  // Lists a few of the groups, and expects each name in the wave that its place says.
  for _ in 0..3 {
    (frame, camera) = (pick(edit rng, ranges).1, 1 + rng.below(9))
    group = form.replace("*", "{camera}").replace("#", "{frame}")
    var place = 0
    for at, (first, last) in ranges {
      if not first <= frame <= last { continue }
      for tail in 1..=tails {
        name = "{group}.{endings[at]}{tail}"
        for number, wave in waves { expect wave.has(name) == (place / limit == number) }
        place += 1
      }
    }
  }
}
