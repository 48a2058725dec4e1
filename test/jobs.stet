// Runs some everyday jobs at full size. Their sets and answers are modest, so each call has to be.
import nameranges { NameSet, fold, parse }
import tasks
import ./checking { check }

// It allows ten times what the work should take, so that a slow machine passes too.
fn limited<T: Owned + Copy, E: Copy>(
  what: Str,
  should_take: Duration,
  work: fn() -> T fails E,
) -> T {
  start = Clock.monotonic()
  limits = tasks.Limits { cpu: :total(should_take * 10), memory: 1 << 30 }
  answer = tasks.isolated(limits, () => work())
  Console.print("  {what}: {(Clock.monotonic() - start).ms()} ms")
  answer
}

fn add_known_frames() {
  Console.print("adding a frame for each of 1,000 cameras that have the same 100,000")
  squares = List.filled_by(100_000, i => "{(i + 1) * (i + 1)}")
  term = "cam[1-1000]-f[{squares.join(",")}]"
  names = List.filled_by(1_000, i => "cam{i + 1}-f{squares[i]}")
  (block, known, more) = (parse(term), fold(names), fold(names + ["cam1-f2", "cam1001-f1"]))
  check(limited("one pattern", 1s, () => parse("{term},{names.join(",")}")) == block, "pattern")
  for (a, b) in [(block, known), (known, block)] {
    both = limited("known frames", 1s, () => a.union(b))
    check(both == block and both.count() == 100_000_000, "known frames")
  }

  for (a, b) in [(block, more), (more, block)] {
    both = limited("two new frames", 1s, () => a.union(b))
    check(both.count() == 100_000_002 and both.has("cam1-f2") and both.has("cam1001-f1"), "added")
    check(not both.has("cam2-f2") and not both.has("cam1001-f4"), "not added")
  }
}

fn expect_set<E: Copy>(what: Str, expected: NameSet, work: fn() -> NameSet fails E) {
  check(limited(what, 1s, () => work()) == expected, what)
}

fn subtract_done_frames() {
  Console.print("a set that leaves out a step, and a folded list of a million even frames")
  wanted = parse("f[0000001-2000000!0001000-2000000/1000]")
  names = List.filled_by(1_000_000, i => "f{(2 * i + 2).zero_pad(7)}")
  done = fold(names)
  expect_set("still to do", parse("f[0000001-1999999/2]"), () => wanted.subtract(done))
  expect_set("not wanted", parse("f[0001000-2000000/1000]"), () => done.subtract(wanted))
  for (a, b) in [(wanted, done), (done, wanted)] {
    expect_set("unite", parse("f[0000001-2000000]"), () => a.union(b))
    check(limited("intersect", 1s, () => a.intersection(b).count()) == 998_000, "intersect")
  }
}

fn without_every(step: Int, last: Int) -> NameSet { parse("f[1-{last}!{step}-{last}/{step}]") }

fn leave_out_one_step() {
  Console.print("two sets that leave out every 10,000th frame")
  (long, short) = (without_every(10_000, 200_000_000), without_every(10_000, 190_000_000))
  check(limited("compare", 1s, () => long.has_all(short) and not short.has_all(long)), "compare")
  for (a, b) in [(long, short), (short, long)] {
    expect_set("unite", long, () => a.union(b))
    expect_set("intersect", short, () => a.intersection(b))
  }

  extra = parse("f[190000001-200000000!190010000-200000000/10000]")
  check(extra.count() == 9_999_000, "count")
  expect_set("subtract", extra, () => long.subtract(short))
  expect_set("subtract all", NameSet.empty(), () => short.subtract(long))
  check(limited("slice", 1s, () => long.slice(0, 189_981_000) == short), "slice")

  Console.print("two sets that leave out every 100,000th frame")
  (all, most) = (without_every(100_000, 20_000_000_000), without_every(100_000, 19_000_000_000))
  check(limited("compare", 1s, () => all.has_all(most)), "compare")
  check(limited("subtract", 1s, () => all.subtract(most).count()) == 999_990_000, "subtract")
}

// Returns 10,000 terms, whose endings count up from aaaa to aoup.
fn lettered(range_of: fn(Int) -> Text) -> NameSet {
  terms = List.filled_by(10_000, i => {
    ending = [17_576, 676, 26, 1].map(place => "{Char(u8('a' + i / place % 26))}")
    "f[{range_of(i)}].{ending.join("")}"
  })

  parse(terms.join(","))
}

fn expect_hundred_waves(what: Str, end_of: fn(Int) -> Int) {
  set = lettered(i => "1-{end_of(i)}")
  counts = limited(what, 5s, () => set.waves(1, 100).map(wave => wave.count()))
  check(counts.size == 100 and counts.sum() == 50_005_000, what)
  check(counts[0] == 995_050 and counts[99] == 5_050, what)
}

fn cut_plain_ranges() {
  Console.print("waves of 10,000 plain ranges with different texts")
  set = lettered(i => "1-{i + 1}")
  first = limited("the first wave", 1s, () => set.waves(1, 2).first())
  check(first == lettered(i => "{max(i, 1)}-{i + 1}") and first?.count() == 19_999, "first wave")
  expect_hundred_waves("ends that count up", i => i + 1)
  expect_hundred_waves("shuffled ends", i => i * 7_919 % 10_000 + 1)
  expect_hundred_waves("ends that count down", i => 10_000 - i)
}

fn main() {
  add_known_frames()
  subtract_done_frames()
  leave_out_one_step()
  cut_plain_ranges()
}
