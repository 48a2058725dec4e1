// Reads the notation:
//
//     set     = [term {"," term} {"!" term}]
//     term    = (text | bracket) {text | bracket}
//     bracket = "[" range {"," range} {"!" range} "]"
//     range   = digits ["-" digits ["/" digits]]
part proofs/parser

import scan { Scanner }
import ./blocks { Blocks, fits }
import ./families { Family, is_among }
import ./notation {
  after_blanks, after_digits, after_sign, after_term, after_terms, after_whole_term, any_has,
  are_valid, bracket_at, ends_term, is_next, is_pattern, leading_digits, literal_at, pattern_has,
  range_at, ranges_at, term_has, terms_have,
}
import ./numbers { Numbers }
import ./padding
import ./run { Run, covers }
import ./spelling {
  Numeral, Parts, Shape, are_parts, digit, digits_in, ends_with_digit, is_code, is_number,
  max_digits, max_numbers, spelled, starts_with_digit,
}

pub table Problem       | message: Str {
  missing_name          | "expected a name"
  missing_number        | "expected a number"
  unclosed_bracket      | "expected a comma, a ! or a closing bracket"
  unopened_bracket      | "this bracket was never opened"
  touches_digit         | "a bracket can't touch a digit or another bracket"
  backward_range        | "the range ends before it starts"
  mismatched_padding    | "the ends of the range are padded differently"
  zero_step             | "a step can't be 0"
  comma_after_exclusion | "put what's included first, and then a ! before each exclusion"
  unknown_escape        | "a backslash only goes before [ ] , ! \\ or white space"
  line_break_in_name    | "expected a comma between the lines"
  too_many_digits       | "a number in brackets can have at most 18 digits"
  too_many_numbers      | "only the first 128 numbers of a name can be in brackets"
  mispadded_exclusion   | "the exclusion is padded differently from the numbers that it would leave out"
}

// `offset` counts bytes from the start of the text.
pub data ParseError { problem: Problem, offset: Size }

ParseError is Shown {
  fn text(self) -> Text { "{@problem.message} (at byte {@offset})" }
}

pub data Selection<T> { included: List<T>, excluded: List<T> }

pub const blank = ascii_set(" \t\r\n")
pub const special = ascii_set("[],!\\ \t\r\n")

pub fn parse(text: Str) -> Selection<Family> fails ParseError {
  claim succeeds == is_pattern(text)
  claim every parts: Parts {
    if succeeds {
      (is_among(result.included, parts) and not is_among(result.excluded, parts))
        == (parts.is_name() and pattern_has(text, parts.name()))
    }
  }

  var input = scan.new(text)
  input.skip_while(blank)
  if input.is_at_end() { return Selection { included: [], excluded: [] } }
  included = [read_term(edit input)] + read_terms(edit input, ",")
  excluded = read_terms(edit input, "!")
  refuse_comma(input)
  Selection { included, excluded }
}

// Reads each term that has `sign` before it.
fn read_terms(edit input: Scanner, sign: Str) -> List<Family> fails ParseError {
  proved require sign.size == 1
  spec start = old input.rest
  claim succeeds == (after_terms(start, sign[0]) is not none)
  claim if succeeds { after_terms(start, sign[0]) == input.rest.bytes }
  claim every parts: Parts {
    if succeeds {
      is_among(result, parts) == (parts.is_name() and terms_have(start, sign[0], parts.name()))
    }
  }

  var terms = List<Family>()
  while eat_sign(edit input, sign) {
    invariant after_terms(start, sign[0]) == after_terms(input.rest, sign[0])
    invariant every parts: Parts {
      (parts.is_name() and terms_have(start, sign[0], parts.name()))
        == (is_among(terms, parts)
          or (parts.is_name() and terms_have(input.rest, sign[0], parts.name())))
    }

    terms.push(read_term(edit input))
  }

  terms
}

// Some would read [1-9!5,7] as leaving 7 out and some as putting it in, and a wrong guess could
// send a command to a machine that was meant to be spared.
fn refuse_comma(input: Scanner) fails ParseError {
  if input.peek_byte() == ',' { fail problem_at(input.offset(), :comma_after_exclusion) }
}

// A term, such as rack[1-4]-node[01-32], is a family with one block.
fn read_term(edit input: Scanner) -> Family fails ParseError {
  spec term = old input.rest
  claim succeeds == (after_whole_term(term) is not none)
  claim if succeeds { after_whole_term(term) == input.rest.bytes }
  claim every parts: Parts {
    if succeeds {
      result.holds(parts) == (parts.is_name() and term_has(term, parts.name()))
    }
  }

  start = input.offset()
  var shape = Shape(), axes = List<Numbers>()
  loop {
    // What has been read is split as its names will be, since no number runs into another digit.
    invariant is_start(shape, axes) and (axes.is_empty() or is_apart(input.rest))
    invariant after_term(term, max_numbers) == after_term(input.rest, max_numbers - axes.size)
    invariant every parts: Parts {
      if parts.is_name() {
        term_has(term, parts.name()) == goes_on(parts, shape, axes, input.rest)
      }
    }

    spec (rest, shape_before, axes_before) = (input.rest, shape, axes)

    // A number outside brackets is an axis too, so that rack1 is seen to overlap rack[1-4].
    text = read_text(edit input)
    found = spelling.split(text, room: max_numbers - axes.size)
    proof spelling.numbers_are_counted(found.shape, found.codes, max_numbers - axes.size)
    singles = singles_of(found.codes)
    shape.extend(found.shape)
    axes.extend(singles)

    opening = input.offset()
    if not eat_sign(edit input, "[") {
      prove every parts: Parts {
        (parts.shape == shape and fits(axes, parts.codes))
          == (parts.is_name() and term_has(term, parts.name()))
      } by {
        passes_end(parts, shape_before, axes_before, rest, found, singles)
      }

      break
    }

    if axes.size == max_numbers { fail problem_at(opening, :too_many_numbers) }

    // The names of node1[0-9] would also be node[10-19], and those of [1-11][1-11] would repeat.
    if text.bytes.last() is '0'..='9' { fail problem_at(opening, :touches_digit) }
    numbers = read_bracket(edit input)
    if input.peek_byte() is '0'..='9' | '[' { fail problem_at(input.offset() - 1, :touches_digit) }
    proof stays_split(shape_before, axes_before, rest, found, singles, numbers)
    prove every parts: Parts {
      if parts.is_name() {
        term_has(term, parts.name()) == goes_on(parts, shape, axes + [numbers], input.rest)
      }
    } by {
      passes_bracket(parts, shape_before, axes_before, rest, found, singles, numbers)
    }

    axes.push(numbers)
  }

  if input.offset() == start { fail problem_at(start, :missing_name) }
  if input.peek_byte() == ']' { fail problem_at(input.offset(), :unopened_bracket) }
  Family { shape, blocks: Frozen.of(Blocks.product(axes)) }
}

fn singles_of(codes: [Int]) -> List<Numbers> {
  claim are_singles(result, codes)

  codes.map(code => Numbers([Run.single(code)]))
}

// Reads up to a bracket or the end of the term. White space is kept, except at the end of the term.
fn read_text(edit input: Scanner) -> Text fails ParseError {
  spec literal = literal_at(old input.rest)
  claim succeeds == (ends_term(literal.rest) or literal.rest[0] is '[' | ']')
  claim if succeeds { result == literal.text and input.rest == literal.rest }

  var text = ""
  loop {
    invariant literal.text == text.bytes + literal_at(input.rest).text
      and literal.rest == literal_at(input.rest).rest

    spec before = input.rest
    text.add(input.eat_until_one_of(special))
    proof notation.keeps_plain(before, before.size - input.rest.size)
    spec at_gap = input.rest
    prove literal.text == text.bytes + literal_at(at_gap).text
      and literal.rest == literal_at(at_gap).rest
    at = input.offset()
    gap = input.eat_while(blank)
    prove input.rest == after_blanks(at_gap)
    if input.peek_byte() is none | ',' | '!' { return text }
    proof notation.keeps_gap(at_gap)

    // A list with a name on each line would otherwise be taken for one long name.
    if gap.has('\n') or gap.has('\r') { fail problem_at(at, :line_break_in_name) }
    text.add(gap)
    prove literal.text == text.bytes + literal_at(input.rest).text
      and literal.rest == literal_at(input.rest).rest
    if input.peek_byte() is '[' | ']' { return text }
    if input.peek_byte() == '\\' { text.push_char(read_escape(edit input)) }
  }
}

fn read_escape(edit input: Scanner) -> Char fails ParseError {
  proved require is_next(input.rest, '\\')
  spec rest = old input.rest
  claim succeeds == (rest.size > 1 and special.has(rest[1]))
  claim if succeeds {
    Int(result) == rest[1] and input.rest.bytes == rest.bytes[2..]
  }

  at = input.offset()
  _ = input.next()

  // If a lone backslash stood for itself, \\server\share would silently lose one of its first two.
  byte = input.peek_byte() else fail problem_at(at, :unknown_escape)
  if not special.has(byte) { fail problem_at(at, :unknown_escape) }
  _ = input.next()
  Char(byte)
}

// Reads from after an opening bracket to after the closing one.
fn read_bracket(edit input: Scanner) -> Numbers fails ParseError {
  spec bracket = bracket_at(old input.rest)
  claim succeeds == bracket.is_valid()
  claim if succeeds {
    input.rest == bracket.rest() and every code: Int {
      result.has(code) == (is_code(code) and bracket.has(digits_in(code)))
    }
  }

  included = read_range(edit input) + read_ranges(edit input, ",").runs
  excluded = read_ranges(edit input, "!")
  refuse_comma(input)
  if not input.eat("]") { fail problem_at(input.offset(), :unclosed_bracket) }
  numbers = Numbers(included)
  proof padding_by_codes(bracket, included, excluded.runs)

  // [01-09!5] would leave in a machine that was meant to be spared, and it's unsafe to guess which.
  if padding.find_mispadded(included, numbers, excluded.runs) is some(at) {
    fail problem_at(excluded.offsets[at], :mispadded_exclusion)
  }

  numbers.without(excluded.runs)
}

// Each run has the offset of the range that it came from.
type PlacedRuns { runs: List<Run>, offsets: List<Size> }

// Reads each range that has `sign` before it.
fn read_ranges(edit input: Scanner, sign: Str) -> PlacedRuns fails ParseError {
  proved require sign.size == 1
  spec ranges = ranges_at(old input.rest, sign[0])
  claim succeeds == are_valid(ranges.list)
  claim if succeeds {
    input.rest == ranges.rest and every code: Int {
      covers(result.runs, code) == (is_code(code) and any_has(ranges.list, digits_in(code)))
    }
  }

  var runs = List<Run>(), offsets = List<Size>()
  while eat_sign(edit input, sign) {
    spec left = ranges_at(input.rest, sign[0])

    invariant left.rest == ranges.rest and are_valid(left.list) == are_valid(ranges.list)
    invariant every code: Int {
      (is_code(code) and any_has(ranges.list, digits_in(code)))
        == (covers(runs, code) or (is_code(code) and any_has(left.list, digits_in(code))))
    }

    start = input.offset()
    runs.append(read_range(edit input))
    offsets.grow_to(runs.size, start)
  }

  PlacedRuns { runs, offsets }
}

fn read_range(edit input: Scanner) -> List<Run> fails ParseError {
  spec range = range_at(old input.rest)
  claim succeeds == range.is_valid()
  claim if succeeds { input.rest == range.rest }
  claim every code: Int {
    if succeeds {
      covers(result, code) == (is_code(code) and range.has(digits_in(code)))
    }
  } by {
    if is_code(code) { notation.range_by_codes(range, code) }
  }

  proof if is_number(range.first) { notation.padding_by_value(range, range.first) }
  proof if is_number(range.first) and is_number(range.last) {
    notation.padding_by_value(range, range.last)
  }

  start = input.offset()
  first = read_numeral(edit input)
  if not eat_sign(edit input, "-") {
    return spelling.codes_of(Run.single(first.value), first.width)
  }

  last = read_numeral(edit input)
  if last.value < first.value { fail problem_at(start, :backward_range) }

  // In [1-010] or [001-10], there's no telling which end has the padding that was meant.
  if first.plus(last.value - first.value) != last { fail problem_at(start, :mismatched_padding) }

  step = if eat_sign(edit input, "/") { read_numeral(edit input).value } else { 1 }
  if step == 0 { fail problem_at(start, :zero_step) }
  spelling.codes_of(Run(first.value, last.value, step), first.width)
}

fn read_numeral(edit input: Scanner) -> Numeral fails ParseError {
  spec number = leading_digits(old input.rest)
  claim succeeds == is_number(number)
  claim if succeeds {
    result.value == notation.value(number)
      and result.width == number.size
      and input.rest == after_blanks(after_digits(old input.rest))
  }

  start = input.offset()
  digits = input.eat_while(digit)
  if digits.size > max_digits { fail problem_at(start, :too_many_digits) }
  proof if is_number(number) { notation.reads_as_int(number) }
  value = digits.to_int() else fail problem_at(start, :missing_number)
  input.skip_while(blank)
  Numeral { value, width: digits.size }
}

// If `sign` is next, this skips it and the white space after it.
fn eat_sign(edit input: Scanner, sign: Str) -> Bool {
  proved require sign.size == 1
  claim result == is_next(old input.rest, sign[0])
  claim input.rest == if result { after_sign(old input.rest) } else { old input.rest }

  if not input.eat(sign) { return false }
  input.skip_while(blank)
  true
}

fn problem_at(offset: Size, problem: Problem) -> ParseError { ParseError { problem, offset } }
