// Cuts huge ranges down to a few simple ones. Whichever exclusion is written first, or starts
// first, that has to take little memory.
import nameranges { NameSet, parse }
import random { Rng }
import ./helpers { in_little_memory, top }

// Every number here has 18 digits.
const bottom = 100_000_000_000_000_000

// Tries both ways to take ranges out of another.
fn expect_left(whole: Str, holes: [Text], expected: NameSet) {
  for text in ["[{whole}!{holes.join("!")}]", "[{whole}]![{holes.join(",")}]"] {
    expect in_little_memory(() => parse(text)) == expected
  }
}

fn draw_huge(edit rng: Rng) -> Int { 1_000_000 + rng.below(1_000_000_000) }

test "a sparse exclusion inside a dense one adds next to nothing" (seed: u64) {
  var rng = random.new(seed)
  (start, step) = (bottom + 10.pow(12) + rng.below(1_000), 1 + rng.below(6))
  dense = "{start}-{top}/{step}"

  // The sparse one has just its first number outside.
  stride = step * draw_huge(edit rng)
  var holes: List<Text> = [dense, "{start - stride}-{top}/{stride}"]
  rng.shuffle(edit holes)
  expect_left("{bottom}-{top}", holes, parse("[{bottom}-{top}!{dense}!{start - stride}]"))
}

test "exclusions that each take half of what's left leave one range" (seed: u64) {
  var rng = random.new(seed)

  // The more zero bits that `kept` ends with, the sparser the exclusion that starts first.
  (kept, halvings) = (rng.below(1 << 30) << rng.below(30), 20 + rng.below(11))
  var holes =
    List.filled_by(halvings, at => "{bottom + (kept + (1 << at)) % (2 << at)}-{top}/{2 << at}")

  rng.shuffle(edit holes)
  step = 1 << halvings
  expect_left("{bottom}-{top}", holes, parse("[{bottom + kept % step}-{top}/{step}]"))
}

test "single numbers don't multiply the ranges that a step leaves" {
  singles = List.filled_by(1_000, at => "{bottom + (at + 1) * 10.pow(14) + at}")
  stepped = "{bottom}-{top}/1000"
  expected = parse("[{bottom}-{top}!{stepped}]![{singles.join(",")}]")
  expect_left("{bottom}-{top}", singles + [stepped], expected)
}

test "an exclusion is only as large as its part inside the range" {
  whole = "{bottom}-{bottom + 10.pow(12)}"
  text = "[{whole}!{whole}!{[997, 991, 983].map(step => "{bottom + 1}-{top}/{step}").join("!")}]"
  expect in_little_memory(() => parse(text)).is_empty()
}
