// Runs large and awkward sets through every call, and checks the answers and the times. Each time
// is judged against other work in the same run, so that a slow machine passes too.
import nameranges { NameSet, fold, parse }
import random
import tasks
import ./checking { Wrong, check }

const size = 200_000
const top = 999_999_999_999_999_999

// The best of three, since the machine may be busy for a moment.
fn time_of<E>(work: fn() fails E) -> Duration {
  var best = forever
  for _ in 0..3 {
    start = Clock.monotonic()
    work()
    best = min(best, Clock.monotonic() - start)
  }

  best
}

fn judge(what: Str, took: Duration, limit: Duration) {
  Console.print("  {what}: {took.ms()} ms, of {limit.ms()} allowed")
  check(took <= limit, "{what} is too slow")
}

fn timed<T: Owned, E>(what: Str, limit: Duration, work: fn() -> T fails E) -> T {
  start = Clock.monotonic()
  answer = work()
  judge(what, Clock.monotonic() - start, limit)
  answer
}

fn exercise(title: Str, names: [Text], cover: Str, limit: Duration) {
  Console.print(title)
  distinct = Set.of(names)
  set = timed("fold", limit, () => fold(names))
  check(set.count() == distinct.size, "count")
  text = timed("write", limit, () => set.text())
  check(timed("parse {text.size} bytes", limit, () => parse(text)) == set, "round trip")
  check(timed("has", limit, () => names.all(name => set.has(name))), "has")
  check(timed("expand", limit, () => set.names().all(name => distinct.has(name))), "expand")

  all = parse(cover)
  rest = timed("subtract", limit, () => all.subtract(set))
  check(timed("intersect", limit, () => rest.intersection(set)).is_empty(), "subtraction")
  check(timed("unite", limit, () => rest.union(set)) == all.union(set), "union")
}

fn exercise_steps(text: Str, count: Int, limit: Duration) {
  Console.print(text)
  set = timed("parse", limit, () => parse(text))
  check(set.count() == count, "count")
  check(timed("round trip", limit, () => parse(set.text()) == set), "round trip")
  check(timed("1,000 positions", limit, () => has_positions(set)), "positions")
}

fn has_positions(set: NameSet) -> Bool {
  positions = List.filled_by(1_000, i => set.count() / 1_000 * i)
  positions.all(
    position => set.name_at(position) is some(name) and set.position_of(name) == position
  )
}

// The pattern makes thousands of interleaved ranges. A call that tried each pair of them would take
// hundreds of times as long as making them.
fn exercise_interleaved(whole: Str, holes: Str) {
  text = "f[{whole}!{holes}]"
  Console.print(text)
  limit = time_of(() => _ = parse(text)) * 50
  (set, all) = (parse(text), parse("f[{whole}]"))
  (written, rest) = (set.text(), all.subtract(set))
  first = rest.name_at(0) else panic("the holes leave some names out")
  one = fold([first])
  names = List.filled_by(20_000, i => "f{top / 2 + i}")

  judge("read back", time_of(() => check(parse(written) == set, "round trip")), limit)
  judge("has_all", time_of(() => check(all.has_all(set), "has_all")), limit)
  judge("add a name", time_of(() => check(set.union(one).has(first), "union")), limit)
  judge("subtract", time_of(() => check(set.subtract(set).is_empty(), "subtraction")), limit)
  judge("complement", time_of(() => check(all.subtract(rest) == set, "complement")), limit)
  judge("has", time_of(() => check(names.count(name => set.has(name)) > 0, "has")), limit)
}

fn exercise_interleaving() {
  var rng = random.new(2)
  range = "{top / 10 + 1}-{top}"
  (large, small) = (10_000 + rng.below(5_000), 100 + rng.below(20))
  exercise_interleaved(range, "{range}/{large}")
  exercise_interleaved("{range}/7", "{range}/{large * 7}")
  exercise_interleaved("{range}/{large + 1}", "{range}/{large}")
  exercise_interleaved(range, "{range}/{small}!{range}/{small + 1}")
}

// Returns a pattern with many exclusions that don't overlap, of up to 2^`most_bits` numbers each.
fn with_gaps(most_bits: Int) -> Text {
  var rng = random.new(3)
  gaps = List.filled_by(size / 2, i => "{i << 40}-{(i << 40) + (1 << rng.below(most_bits))}")
  "f[0-{top}!{gaps.join("!")}]"
}

fn exercise_mixed_sizes() {
  Console.print("exclusions of many sizes, against those of one")
  (alike, mixed) = (with_gaps(1), with_gaps(40))
  judge("parse", time_of(() => _ = parse(mixed)), time_of(() => _ = parse(alike)) * 4)
}

// Checking each exclusion against each range would take hundreds of times as long as reading them.
fn exercise_padding() {
  Console.print("exclusions beside other padding, against reading both lists apart")
  var rng = random.new(4)
  odd = List.filled_by(size / 4, _ => rng.below(5_000_000) * 2 + 1)
  (plain, padded) = (odd.map(n => "{n}"), odd.map(n => n.zero_pad(8)))
  nested = List.filled_by(size / 4, i => "{i * 2}-{10_000_000 - i}")
  lanes = List.filled_by(1_000, i => "{i * 2}-9999999/2000")
  cases: List<(Str, List<Text>, List<Text>)> = [
    ("single numbers", plain + padded, plain),
    ("ranges that overlap", plain + padded, nested),
    ("ranges that overlap, and miss", padded, nested.map(range => "{range}/2")),
    ("interleaved ranges that miss", padded, lanes),
    (
      "single numbers that miss",
      List.filled_by(1_000, i => "{(i * 2).zero_pad(8)}-09999999/2000"),
      plain,
    ),
  ]

  for (title, included, excluded) in cases {
    apart = "a[{included.join(",")}],b[{excluded.join(",")}]"
    text = "n[{included.join(",")}!{excluded.join("!")}]"
    judge(title, time_of(() => _ = parse(text)), time_of(() => _ = parse(apart)) * 10)
  }
}

// A pass over the list for each term would take hundreds of times as long as reading it, and
// uniting the terms with large steps would never end.
fn exercise_terms(included: Str, cases: [(Str, List<Text>)], times: Int = 20) {
  limit = time_of(() => _ = parse(included)) * times
  for (title, terms) in cases {
    text = "{included}!{terms.join("!")}"
    judge(title, time_of(() => _ = parse(text)), limit)
  }
}

fn exercise_wide_terms() {
  Console.print("wide excluded terms, against reading the list that they're taken from")
  var rng = random.new(5)
  numbers = List.filled_by(size / 4, _ => "{rng.below(10_000_000)}")
  exercise_terms("n[{numbers.join(",")}]", [
    ("ranges", List.filled_by(500, i => "n[{i}-{9_000_000 - i}]")),
    ("one step", List.filled_by(500, i => "n[{i}-{top}/2000]")),
    ("large steps", List.filled_by(20, i => "n[0-{top}/{10_007 + i}]")),
    ("large steps elsewhere", List.filled_by(500, i => "n[10000000-{top}/{101 + i}]")),
  ])

  // These are costly to unite, and take about 15 times as long as the list before they use it up.
  small = List.filled_by(500, i => "n[{i}-{top}/{2 + rng.below(11)}]")
  exercise_terms("n[{numbers.join(",")}]", [("small steps", small)], times: 80)

  racks = List.filled_by(size / 20, _ => "r{rng.below(2_000)}n{rng.below(40)}")
  exercise_terms(racks.join(","), [
    ("columns", List.filled_by(500, i => "r[0-{top}]n{i % 30}")),
    ("overlapping blocks", List.filled_by(500, i => "r[{i}-{top}]n[{i % 10}-{i % 20 + 10}]")),
  ])
}

fn exercise_many_terms() {
  Console.print("a term for each excluded name, against including them")
  var rng = random.new(6)
  names = List.filled_by(size, _ => "n{rng.below(10_000_000)}")
  (included, text) = (names.join(","), "n[0-9999999]!{names.join("!")}")
  left = 10_000_000 - Set.of(names).size
  limit = time_of(() => _ = parse(included)) * 5
  check(timed("parse", limit, () => parse(text)).count() == left, "count")
}

// Makes every call but expanding, on ranges that end at `last`.
fn use_ranges(last: Int) {
  for _ in 0..200 {
    (all, some_of_them) = (parse("n[1-{last}]"), parse("n[1-{last}/3!4]"))
    rest = all.subtract(some_of_them)
    check(rest.count() == last - (last + 2) / 3 + 1 and rest.has("n4"), "count")
    check(rest.name_at(rest.count() - 1) is some(name) and rest.position_of(name) != 0, "position")
    check(rest.intersection(some_of_them).is_empty() and all.has_all(rest), "subtraction")
    check(parse(rest.union(some_of_them).text()) == all, "union")
  }
}

fn exercise_range_sizes() {
  // A range has a run for each width of number, so a trillion takes about four times as long.
  Console.print("a long range, against a short one")
  ten = time_of(() => use_ranges(10))
  judge("a trillion names", time_of(() => use_ranges(1_000_000_000_000)), ten * 20)
  judge("18 digits", time_of(() => use_ranges(top)), ten * 40)
}

fn expand(text: Str, count: Int) { check(parse(text).names().count() == count, "expand {text}") }

fn exercise_expanding() {
  Console.print("expanding a million names, against f[1-1000000]")
  limit = time_of(() => expand("f[1-1000000]", 1_000_000)) * 10
  cases = [("f[1-1000000!900-1000000/900]", 998_889), ("[1-10000!90-10000/90]-[1-101]", 998_789)]
  for (text, count) in cases { judge(text, time_of(() => expand(text, count)), limit) }
}

// README.md says to put these limits around the calls on a stranger's pattern.
fn expect_stopped<E: Copy>(what: Str, work: fn() -> NameSet fails E) {
  limits = tasks.Limits { cpu: :total(1s), memory: 64 << 20 }
  _ = tasks.isolated(limits, () => work()) catch tasks.StopReport(report) {
    Console.print("{what}: {report}")
    return
  }

  fail Wrong { what: "{what} fits now, so mend what README.md says" }
}

fn exercise_hostile_calls() {
  // This needs a billion ranges.
  sparse = "f[1-{top}!1000000000-{top}/1000000000]"
  expect_stopped("every billionth name left out", () => parse(sparse))

  // No bracket can hold numbers of 19 digits, so these would need a block each.
  expect_stopped("a digit after every number of 18", () => parse("f[0-{top}]").with_suffix("0"))
}

// No two of these ranges have a number in common, but their ends and steps don't show that. A cut
// that tried each pair of them would take hundreds of times as long as finding a position.
fn exercise_interleaved_cuts() {
  Console.print("cuts among interleaved ranges, against finding a position")
  var rng = random.new(7)
  lanes = List.filled_by(10_000, i => "{top / 10 + 1 + i}-{top}/{10_000 * (1 + rng.below(1_000))}")
  set = parse("f[{lanes.join(",")}]n[1-3],f5n[1-9]")
  limit = time_of(() => _ = set.name_at(set.count() / 3)) * 30
  judge("share", time_of(() => _ = set.share(1, 3)), limit)
  judge("slice", time_of(() => _ = set.slice(12, set.count() / 2)), limit)
  judge("waves", time_of(() => check(set.waves(1, 2).count() == 5, "waves")), limit)
}

// Makes every cut but the long ones, on ranges that end at `last`.
fn cut_ranges(last: Int) {
  (frames, racks) = (parse("f[0-{last}]"), parse("r[1-{last}]n[1-3],r[2-{last}/2]g1"))
  grid = parse("r[0-{last}]n[0-{last}]")
  for _ in 0..200 {
    check(frames.share(6, 7).count() == (last + 1) / 7, "share")
    check(frames.slice(last / 2, last).count() == last - last / 2, "slice")
    check(racks.waves(1, 2).count() == 2, "waves")
    var batches = grid.batches(last * 9), waves = grid.waves(1, 2)
    for _ in 0..3 {
      check(batches.next() is not none and waves.next() is not none, "parts")
    }
  }
}

fn exercise_cut_sizes() {
  Console.print("cutting long ranges, against short ones")
  judge("18 digits", time_of(() => cut_ranges(top)), time_of(() => cut_ranges(99)) * 30)
}

// A pass over the list for each batch or wave would take hundreds of times as long as folding it.
fn exercise_cuts(title: Str, names: [Text], also: Str = "") {
  Console.print("cutting {title}, against folding them")
  start = Clock.monotonic()
  set = fold(names).union(parse(also))
  limit = (Clock.monotonic() - start) * 40
  if also.is_empty() {
    batches = timed("batches", limit, () => set.batches(100).map(batch => batch.count()))
    check(batches.sum() == set.count(), "batches")
  }

  waves = timed("waves", limit, () => set.waves(1, 2).map(wave => wave.count()))
  check(waves.sum() == set.count(), "waves")
}

fn exercise_scattered_cuts() {
  var rng = random.new(8)
  million = List.filled_by(1_000_000, _ => "r{1 + rng.below(100)}n{rng.below(100_000)}")
  exercise_cuts("a million scattered names", million)

  // Most groups run out in the first wave, and one goes on for 50,000.
  uneven = List.filled_by(size, i => "r{i % 2 * i}n{rng.below(10_000_000)}")
  exercise_cuts("groups of very different sizes", uneven)

  // These wait for 10,000 waves that have one block each.
  waiting = List.filled_by(size, _ => "r{rng.below(size / 2)}z{rng.below(1_000)}")
  exercise_cuts("names behind a wide range", waiting, also: "r[0-{size}]a[1-20000]")

  words = List.filled_by(size / 4, i => i.to_radix(2, 1).replace("0", "a").replace("1", "b"))
  exercise_cuts("one group of many families", words.map(word => "r1{word}"))
  exercise_cuts("many groups and families", words.map(word => "r{rng.below(5_000)}{word}"))
}

// Adds plain text, text with numbers, and digits that touch, to ranges that end at `last`.
fn add_to_ranges(last: Int) {
  grid = parse("[0-{last}]n[0-{last}]")
  for _ in 0..200 {
    for (prefix, suffix) in [("root@", ".example"), ("user1@", "-ib0"), ("7", "0")] {
      added = grid.with_prefix(prefix).with_suffix(suffix)
      check(added.has("{prefix}{last}n{last}{suffix}"), "added text")
    }
  }
}

// The last text touches the numbers at both ends of the names.
fn exercise_adding(title: Str, set: NameSet, limit: Duration) {
  Console.print("adding text to {title}")
  for text in ["-bmc", "-ib0-", "7"] {
    before = timed("the prefix {text}", limit, () => set.with_prefix(text))
    after = timed("the suffix {text}", limit, () => set.with_suffix(text))
    check(before.big_count() == set.big_count() and after.big_count() == set.big_count(), "count")
  }
}

fn exercise_adding_to_names(title: Str, names: [Text]) {
  start = Clock.monotonic()
  set = fold(names)
  exercise_adding("{title}, against folding them", set, (Clock.monotonic() - start) * 30)
}

fn exercise_added_text() {
  // Digits that touch are added to each width of number by itself.
  Console.print("adding text to long ranges, against short ones")
  judge("17 digits", time_of(() => add_to_ranges(top / 10)), time_of(() => add_to_ranges(9)) * 40)

  var rng = random.new(9)
  million = List.filled_by(1_000_000, _ => "{rng.below(10_000_000)}")
  exercise_adding_to_names("a million scattered names", million)
  racks = List.filled_by(size, _ => "{rng.below(size / 2)}n{rng.below(1_000)}")
  exercise_adding_to_names("racks that all differ", racks)
  hashes = List.filled_by(size / 10, _ => rng.below(1 << 60).hex(15))
  exercise_adding_to_names("many families", hashes)

  // With one more digit these are text, so each needs a family of its own.
  long = List.filled_by(size / 4, i => "{top - i * i}")
  exercise_adding_to_names("numbers of 18 digits", long)

  // Looking for numbers that these ranges share would take hundreds of times as long.
  lanes = List.filled_by(10_000, i => "{1 + i}-{top / 10}/{10_000 * (1 + rng.below(1_000))}")
  set = parse("[{lanes.join(",")}]")
  limit = time_of(() => _ = set.text()) * 50
  exercise_adding("interleaved ranges, against writing them", set, limit)
}

fn main() {
  exercise_range_sizes()
  exercise_expanding()
  exercise_hostile_calls()
  exercise_interleaving()
  exercise_mixed_sizes()
  exercise_padding()
  exercise_wide_terms()
  exercise_many_terms()
  exercise_cut_sizes()
  exercise_interleaved_cuts()
  exercise_scattered_cuts()
  exercise_added_text()

  // Each call below takes up to 25 times as long as listing and sorting the names. One that
  // became quadratic would take thousands of times as long.
  listing = time_of(() => _ = List.filled_by(size, i => "n{i * 7919 % size}").sorted())
  limit = listing * 200

  var rng = random.new(1)
  scattered = List.filled_by(size, _ => "n{rng.below(size * 10)}")
  exercise("scattered numbers", scattered, "n[0-999999999999]", limit)
  exercise("scattered numbers, against a step", scattered, "n[0-999999999999/2]", limit)

  racks = List.filled_by(size, _ => "r{rng.below(size / 20)}-n{rng.below(40).zero_pad(2)}")
  exercise("racks that all differ", racks, "r[0-999999]-n[00-99]", limit)

  hosts = List.filled_by(size, _ => "10.{rng.below(16)}.{rng.below(256)}.{rng.below(256)}")
  exercise("addresses", hosts, "10.[0-255].[0-255].[0-255]", limit)

  hashes = List.filled_by(size / 10, _ => rng.below(1 << 60).hex(15))
  exercise("names with nothing in common", hashes, "a", limit)

  exercise_steps("f[1-{top}!25-{top}/25]", top - top / 25, limit)
  exercise_steps("f[1-{top}!1000-{top}/1000]", top - top / 1000, limit)
  exercise_steps("[0-1].".repeat(60) + "!" + "0.".repeat(60), (1 << 60) - 1, limit)
}
