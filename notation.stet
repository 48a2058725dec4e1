// Defines which texts are patterns, and which names each one stands for. This is the README's
// notation as spec functions, which never run. The parser and the printer are proved against it.
part proofs/notation

import ./spelling { digit, is_number }

const white_space = ascii_set(" \t\r\n")

pub spec fn is_next(text: [u8], sign: u8) -> Bool { text.size > 0 and text[0] == sign }

pub spec fn after_blanks(text: [u8]) -> [u8] { text[text.skip(0, white_space)..] }

pub spec fn after_sign(text: [u8]) -> [u8] { after_blanks(text[min(1, text.size)..]) }

pub spec fn leading_digits(text: [u8]) -> [u8] { text[..text.skip(0, digit)] }

pub spec fn after_digits(text: [u8]) -> [u8] { text[text.skip(0, digit)..] }

pub spec fn value(number: [u8]) -> Int { value_of_digits(number, 10) }

// A range's three numbers as they're written, and the text that follows it.
pub spec data Range { first: List<u8>, last: List<u8>, step: List<u8>, rest: List<u8> }

// range = digits ["-" digits ["/" digits]]
pub spec fn range_at(text: [u8]) -> Range {
  claim result.rest.size <= text.size

  (first, dash) = (leading_digits(text), after_blanks(after_digits(text)))
  if not is_next(dash, '-') { return Range { first, last: first, step: ['1'], rest: dash } }
  (last, slash) = (leading_digits(after_sign(dash)), after_blanks(after_digits(after_sign(dash))))
  if not is_next(slash, '/') { return Range { first, last, step: ['1'], rest: slash } }
  step = leading_digits(after_sign(slash))
  Range { first, last, step, rest: after_blanks(after_digits(after_sign(slash))) }
}

pub spec fn Range.is_valid(self) -> Bool {
  is_number(@first)
    and is_number(@last)
    and is_number(@step)
    and value(@first) <= value(@last)
    and value(@step) > 0
    and @pads(@last)
}

// A number has as many digits as the first one, unless it needs more.
pub spec fn Range.pads(self, number: [u8]) -> Bool {
  number.size == @first.size or (number.size > @first.size and not is_next(number, '0'))
}

pub spec fn Range.has(self, number: [u8]) -> Bool {
  value(@first) <= value(number) <= value(@last)
    and @pads(number)
    and value(@step) > 0
    and (value(number) - value(@first)) % value(@step) == 0
}

// Some ranges, and the text that follows them.
pub spec data Ranges { list: List<Range>, rest: List<u8> }

// {sign range}
pub spec fn ranges_at(text: [u8], sign: u8) -> Ranges {
  claim result.rest.size <= text.size
  decreases text.size

  if not is_next(text, sign) { return Ranges { list: [], rest: text } }
  range = range_at(after_sign(text))
  more = ranges_at(range.rest, sign)
  Ranges { list: [range] + more.list, rest: more.rest }
}

// `closing` starts where the closing bracket should be.
pub spec data Bracket { included: List<Range>, excluded: List<Range>, closing: List<u8> }

// range {"," range} {"!" range} "]", which is what follows an opening bracket
pub spec fn bracket_at(text: [u8]) -> Bracket {
  claim result.closing.size <= text.size

  first = range_at(text)
  more = ranges_at(first.rest, ',')
  less = ranges_at(more.rest, '!')
  Bracket { included: [first] + more.list, excluded: less.list, closing: less.rest }
}

pub spec fn Bracket.rest(self) -> [u8] { @closing[min(1, @closing.size)..] }

pub spec fn are_valid(ranges: [Range]) -> Bool {
  every range in ranges { range.is_valid() }
}

pub spec fn Bracket.is_valid(self) -> Bool {
  are_valid(@included) and are_valid(@excluded) and is_next(@closing, ']')
}

pub spec fn any_has(ranges: [Range], number: [u8]) -> Bool {
  any range in ranges { range.has(number) }
}

pub spec fn Bracket.has(self, number: [u8]) -> Bool {
  is_number(number) and any_has(@included, number) and not any_has(@excluded, number)
}
