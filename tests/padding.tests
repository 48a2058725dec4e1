// An exclusion with the wrong padding would leave in a machine that was meant to be spared.
import nameranges { ParseError, parse }
import random { Rng }
import ./helpers { top }

fn expect_refused(text: Str, offset: Size) {
  expect parse(text) fails ParseError { problem: :mispadded_exclusion, offset }
}

test "an exclusion is refused if the bracket has one of its numbers only with other padding" {
  expect_refused("node[01-09!5]", 11)
  expect_refused("node[1-9!05]", 9)
  expect_refused("node[001-128!4-128/4]", 13)
  expect_refused("node[01-12!5-11]", 11)
  expect_refused("n[1-3,07!1-9]", 9)
}

test "the first such exclusion is reported, whatever the others leave out" {
  expect_refused("node[01-09! 07 ! 5]", 17)
  expect_refused("node[01-09!05!5]", 14)
  expect_refused("node[01-09!7!5]", 11)
}

test "the refusal says what's wrong" {
  expect "{ParseError { problem: :mispadded_exclusion, offset: 11 }}"
    == "the exclusion is padded differently from the numbers that it would leave out (at byte 11)"
}

test "a bracket in an excluded term is refused too" {
  expect_refused("r[1-2]n[01-09]!r1n[01-09!5]", 25)
}

test "an exclusion may name a number as it's included, or a value that isn't included at all" {
  expect parse("node[01-09!05]").count() == 8
  both = parse("node[1-9,01-09!5]")
  expect both.count() == 17 and both.has("node05") and not both.has("node5")
  expect parse("node[10-30!5-100/5]").count() == 16
  expect parse("node[01-09/2!4!12]").count() == 5
  expect parse("node[01-09/2!2-8/2]").count() == 5
}

test "whole terms and subtractions go by names" {
  expect parse("node[01-09]!node5").count() == 9
  expect parse("node[01-09]").subtract(parse("node5")).count() == 9
}

test "the padding of a huge range is checked without listing it" {
  expect_refused("f[000000000000000001-{top}!5-{top}/1000000000]", 40)
  expect parse("f[100000000000000000-{top}!5-{top}/2]").count() == 450_000_000_000_000_000
}

// A range as it's written, and the value of each of its numbers.
type Sample { text: Text, values: Map<Text, Int> }

// Draws a range near `base`, with as much padding as it needs, a little more, or the most allowed.
fn draw_range(edit rng: Rng, base: Int, scale: Int) -> Sample {
  first = base + rng.below(14) * scale
  last = first + [0, rng.below(6), rng.below(20)][rng.below(3)] * scale
  step = [1, 1, 2, 2, 3, 4][rng.below(6)] * scale
  width = [1, 1, min(18, "{base}".size + 1), min(18, "{base}".size + 2), 18][rng.below(5)]
  var values = Map<Text, Int>()
  for n in first..=last by step { values[n.zero_pad(width)] = n }
  Sample { text: "{first.zero_pad(width)}-{last.zero_pad(width)}/{step}", values }
}

fn expect_padding_checked(included: [Sample], excluded: [Sample]) {
  numbers = Set.of(included.flat_map(range => range.values.keys()))
  values = Set.of(included.flat_map(range => range.values.values()))
  var text = "[{included.map(range => range.text).join(",")}", first_wrong: Size? = none
  for range in excluded {
    is_wrong = range.values.any((number, value) => values.has(value) and not numbers.has(number))
    if is_wrong and first_wrong is none { first_wrong = text.size + 1 }
    text.add("!{range.text}")
  }

  if first_wrong is some(offset) { return expect_refused("{text}]", offset) }

  left_out = Set.of(excluded.flat_map(range => range.values.keys()))
  expect Set.of(parse("{text}]").names().list()) == numbers.difference(left_out)
}

test "a bracket is refused just when listing its numbers shows a wrong padding" (seed: u64) {
  var rng = random.new(seed)
  for _ in 0..20 {
    scale = [1, 1, 1, 7, 1 + rng.below(top / 50)][rng.below(5)]
    base = max(0, 10.pow([0, 1, 2, rng.below(18)][rng.below(4)]) - 10 * scale)
    included = List.filled_by(1 + rng.below(6), _ => draw_range(edit rng, base, scale))
    excluded = List.filled_by(1 + rng.below(4), _ => draw_range(edit rng, base, scale))
    expect_padding_checked(included, excluded)
  }
}
