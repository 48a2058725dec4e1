// Defines which texts are patterns, and which names each one stands for. This is the README's
// notation as spec functions, which never run. The parser and the printer are proved against it.
part proofs/appending, proofs/notation

import ./spelling {
  Parts, are_parts, digit, ends_with_digit, is_number, max_numbers, numbers_in, spelled,
  starts_with_digit,
}

const white_space = ascii_set(" \t\r\n")
const escapable = ascii_set("[],!\\ \t\r\n")

pub spec fn is_next(text: [u8], sign: u8) -> Bool { text.size > 0 and text[0] == sign }

pub spec fn after_blanks(text: [u8]) -> [u8] { text[text.skip(0, white_space)..] }

pub spec fn after_sign(text: [u8]) -> [u8] { after_blanks(text[min(1, text.size)..]) }

pub spec fn leading_digits(text: [u8]) -> [u8] { text[..text.skip(0, digit)] }

pub spec fn after_digits(text: [u8]) -> [u8] { text[text.skip(0, digit)..] }

pub spec fn value(number: [u8]) -> Int { value_of_digits(number, 10) }

// A range's three numbers as they're written, and the text that follows it.
pub spec data Range { first: List<u8>, last: List<u8>, step: List<u8>, rest: List<u8> }

// range = digits ["-" digits ["/" digits]]
pub spec fn range_at(text: [u8]) -> Range {
  claim result.rest.size <= text.size

  (first, dash) = (leading_digits(text), after_blanks(after_digits(text)))
  if not is_next(dash, '-') { return Range { first, last: first, step: ['1'], rest: dash } }
  (last, slash) = (leading_digits(after_sign(dash)), after_blanks(after_digits(after_sign(dash))))
  if not is_next(slash, '/') { return Range { first, last, step: ['1'], rest: slash } }
  step = leading_digits(after_sign(slash))
  Range { first, last, step, rest: after_blanks(after_digits(after_sign(slash))) }
}

pub spec fn Range.is_valid(self) -> Bool {
  is_number(@first)
    and is_number(@last)
    and is_number(@step)
    and value(@first) <= value(@last)
    and value(@step) > 0
    and @pads(@last)
}

// A number has as many digits as the first one, unless it needs more.
pub spec fn Range.pads(self, number: [u8]) -> Bool {
  number.size == @first.size or (number.size > @first.size and not is_next(number, '0'))
}

pub spec fn Range.has(self, number: [u8]) -> Bool {
  value(@first) <= value(number) <= value(@last)
    and @pads(number)
    and value(@step) > 0
    and (value(number) - value(@first)) % value(@step) == 0
}

// Some ranges, and the text that follows them.
pub spec data Ranges { list: List<Range>, rest: List<u8> }

// {sign range}
pub spec fn ranges_at(text: [u8], sign: u8) -> Ranges {
  claim result.rest.size <= text.size
  decreases text.size

  if not is_next(text, sign) { return Ranges { list: [], rest: text } }
  range = range_at(after_sign(text))
  more = ranges_at(range.rest, sign)
  Ranges { list: [range] + more.list, rest: more.rest }
}

// `closing` starts where the closing bracket should be.
pub spec data Bracket { included: List<Range>, excluded: List<Range>, closing: List<u8> }

// range {"," range} {"!" range} "]", which is what follows an opening bracket
pub spec fn bracket_at(text: [u8]) -> Bracket {
  claim result.closing.size <= text.size

  first = range_at(text)
  more = ranges_at(first.rest, ',')
  less = ranges_at(more.rest, '!')
  Bracket { included: [first] + more.list, excluded: less.list, closing: less.rest }
}

pub spec fn Bracket.rest(self) -> [u8] { @closing[min(1, @closing.size)..] }

pub spec fn are_valid(ranges: [Range]) -> Bool {
  every range in ranges { range.is_valid() }
}

pub spec fn Bracket.is_valid(self) -> Bool {
  are_valid(@included) and are_valid(@excluded) and is_next(@closing, ']') and not @is_mispadded()
}

// Whether it excludes a number that it includes only with other padding.
pub spec fn Bracket.is_mispadded(self) -> Bool {
  any number: List<u8> {
    any other: List<u8> {
      are_alike(number, other)
        and any_has(@excluded, number)
        and not any_has(@included, number)
        and any_has(@included, other)
    }
  }
}

// Whether these are numbers of the same value.
pub spec fn are_alike(a: [u8], b: [u8]) -> Bool {
  is_number(a) and is_number(b) and value(a) == value(b)
}

pub spec fn any_has(ranges: [Range], number: [u8]) -> Bool {
  any range in ranges { range.has(number) }
}

pub spec fn Bracket.has(self, number: [u8]) -> Bool {
  is_number(number) and any_has(@included, number) and not any_has(@excluded, number)
}

pub spec fn ends_term(text: [u8]) -> Bool { text.is_empty() or text[0] is ',' | '!' }

// Some text as it appears in names, and what follows it in the pattern.
pub spec data Literal { text: List<u8>, rest: List<u8> }

// Reads up to the end of the term, a bracket, a line break or a backslash that escapes nothing.
pub spec fn literal_at(text: [u8]) -> Literal {
  claim result.text.size + result.rest.size <= text.size
  claim ends_term(result.rest) or result.rest[0] is '[' | ']' | '\\' | '\r' | '\n'
  decreases text.size

  if ends_term(after_blanks(text)) { return Literal { text: [], rest: after_blanks(text) } }
  is_escape = text[0] == '\\' and text.size > 1 and escapable.has(text[1])
  if text[0] is '[' | ']' | '\\' | '\r' | '\n' and not is_escape {
    return Literal { text: [], rest: text }
  }

  at = Int(is_escape)
  more = literal_at(text[at + 1..])
  Literal { text: [text[at]] + more.text, rest: more.rest }
}

// Returns what follows a term, or none if it isn't valid. `room` is how many more numbers the name
// can have before brackets are refused.
pub spec fn after_term(text: [u8], room: Int) -> [u8]? {
  claim if result is some(rest) { rest.size <= text.size and ends_term(rest) }
  decreases text.size

  literal = literal_at(text)
  if ends_term(literal.rest) { return literal.rest }
  bracket = bracket_at(after_sign(literal.rest))
  if not is_next(literal.rest, '[') or not bracket.is_valid() { return none }

  // A bracket can't touch a digit or another bracket.
  if ends_with_digit(literal.text) or starts_with_digit(bracket.rest()) { return none }
  if is_next(bracket.rest(), '[') or numbers_in(literal.text) >= room { return none }
  after_term(bracket.rest(), room - numbers_in(literal.text) - 1)
}

// Whether the name is the term's text, with one of each bracket's numbers in place of the bracket.
pub spec fn term_has(text: [u8], name: [u8]) -> Bool {
  decreases text.size

  literal = literal_at(text)
  if not is_next(literal.rest, '[') { return name == literal.text }
  if not literal.text.is_prefix_of(name) { return false }
  (bracket, tail) = (bracket_at(after_sign(literal.rest)), name[literal.text.size..])
  bracket.has(leading_digits(tail)) and term_has(bracket.rest(), after_digits(tail))
}

// Returns what follows a term that's valid and isn't empty.
pub spec fn after_whole_term(text: [u8]) -> [u8]? {
  claim if result is some(rest) { rest.size < text.size and ends_term(rest) }

  rest = try after_term(text, max_numbers)
  if rest.size < text.size { rest } else { none }
}

// Returns what follows {sign term}, or none if one of those terms isn't valid.
pub spec fn after_terms(text: [u8], sign: u8) -> [u8]? {
  claim if result is some(rest) and ends_term(text) { ends_term(rest) and not is_next(rest, sign) }
  decreases text.size

  if not is_next(text, sign) { return text }
  after_terms(try after_whole_term(after_sign(text)), sign)
}

// Whether one of the terms in {sign term} has the name.
pub spec fn terms_have(text: [u8], sign: u8, name: [u8]) -> Bool {
  decreases text.size

  if not is_next(text, sign) { return false }
  rest = after_whole_term(after_sign(text)) else return false
  term_has(after_sign(text), name) or terms_have(rest, sign, name)
}

// pattern = [term {"," term} {"!" term}]
pub spec fn is_pattern(text: [u8]) -> Bool {
  if after_blanks(text).is_empty() { return true }
  more = after_whole_term(after_blanks(text)) else return false
  less = after_terms(more, ',') else return false
  after_terms(less, '!') is some(rest) and rest.is_empty()
}

// A pattern has a name if a term before the first ! has it, and no term after that does.
pub spec fn pattern_has(text: [u8], name: [u8]) -> Bool {
  more = after_whole_term(after_blanks(text)) else return false
  less = after_terms(more, ',') else return false
  (term_has(after_blanks(text), name) or terms_have(more, ',', name))
    and not terms_have(less, '!', name)
}
