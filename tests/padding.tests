// An exclusion with the wrong padding would leave in a machine that was meant to be spared.
import nameranges { ParseError, parse }

const top = 999_999_999_999_999_999

fn expect_refused(text: Str, offset: Size) { expect parse(text) fails ParseError { offset, .. } }

test "an exclusion is refused if the bracket has one of its numbers only with other padding" {
  expect_refused("node[01-09!5]", 11)
  expect_refused("node[1-9!05]", 9)
  expect_refused("node[001-128!4-128/4]", 13)
  expect_refused("node[01-12!5-11]", 11)
  expect_refused("n[1-3,07!1-9]", 9)
}

test "the first such exclusion is reported, whatever the others leave out" {
  expect_refused("node[01-09! 07 ! 5]", 17)
  expect_refused("node[01-09!05!5]", 14)
  expect_refused("node[01-09!7!5]", 11)
}

test "a bracket in an excluded term is refused too" {
  expect_refused("r[1-2]n[01-09]!r1n[01-09!5]", 25)
}

test "an exclusion may name a number as it's included, or a value that isn't included at all" {
  expect parse("node[01-09!05]").count() == 8
  both = parse("node[1-9,01-09!5]")
  expect both.count() == 17 and both.has("node05") and not both.has("node5")
  expect parse("node[10-30!5-100/5]").count() == 16
  expect parse("node[01-09/2!4!12]").count() == 5
  expect parse("node[01-09/2!2-8/2]").count() == 5
}

test "whole terms and subtractions go by names" {
  expect parse("node[01-09]!node5").count() == 9
  expect parse("node[01-09]").subtract(parse("node5")).count() == 9
}

test "the padding of a huge range is checked without listing it" {
  expect parse("f[100000000000000000-{top}!5-{top}/2]").count() == 450_000_000_000_000_000
}
