part of notation

// The padding of a number, in terms of its value.
pub proof fn padding_by_value(range: Range, number: [u8]) {
  require is_number(number), range.first.size >= 1
  claim 0 <= value(number) < pow10(number.size) <= pow10(18)
  claim range.pads(number) == spelling.is_padded(value(number), number.size, range.first.size)

  first_digit_counts(number)
}

proof fn first_digit_counts(number: [u8]) {
  require number.size >= 1, every byte in number { digit.has(byte) }
  claim 0 <= value(number) < pow10(number.size)
  claim is_next(number, '0') == (value(number) < pow10(number.size - 1))

  if number.size > 1 { first_digit_counts(number[..number.size - 1]) }
}

// A range has a number if its series has that number's code.
pub proof fn range_by_codes(range: Range, code: Int) {
  require range.is_valid(), spelling.is_code(code)
  claim range.has(spelling.digits_in(code))
    == (value(range.first) <= spelling.value_in(code) <= value(range.last)
      and (spelling.value_in(code) - value(range.first)) % value(range.step) == 0
      and spelling.is_padded(
        spelling.value_in(code),
        spelling.digits_in(code).size,
        range.first.size,
      ))

  spelling.value_of_code(code)
  padding_by_value(range, spelling.digits_in(code))
}

pub proof fn reads_as_int(number: [u8]) {
  require is_number(number)
  claim parsed_int(number) == value(number) and 0 <= value(number) < 1_000_000_000_000_000_000

  first_digit_counts(number)
}

// Bytes that stand for themselves, and that don't run up to the end of the term, are kept.
pub proof fn keeps_plain(text: [u8], count: Int) {
  require 0 <= count <= text.size,
    every byte in text[..count] { not escapable.has(byte) or byte is ' ' | '\t' }
  require count == 0
    or not white_space.has(text[count - 1])
    or not ends_term(after_blanks(text[count..]))
  claim literal_at(text).text == text[..count] + literal_at(text[count..]).text
  claim literal_at(text).rest == literal_at(text[count..]).rest
  claim count == 0 or not ends_term(after_blanks(text))
  decreases count

  if count > 0 { keeps_plain(text[1..], count - 1) }
}

pub proof fn skips_one(text: [u8]) {
  require text.size > 0
  claim after_blanks(text) == if white_space.has(text[0]) { after_blanks(text[1..]) } else { text }
}

// White space inside a name is kept, unless it has a line break.
pub proof fn keeps_gap(text: [u8]) {
  require not ends_term(after_blanks(text))

  spec gap = text[..text.skip(0, white_space)]
  claim if gap.has('\n') or gap.has('\r') {
    is_next(literal_at(text).rest, '\n') or is_next(literal_at(text).rest, '\r')
  } else {
    literal_at(text).text == gap + literal_at(after_blanks(text)).text
      and literal_at(text).rest == literal_at(after_blanks(text)).rest
  }

  decreases text.size

  if white_space.has(text[0]) { keeps_gap(text[1..]) }
}

// How a bracket's numbers and the text before it show in the parts of a name.
pub proof fn up_to_bracket(text: [u8], shape: [Text], codes: [Int], room: Int, before: Parts) {
  spec literal = literal_at(text)
  spec bracket = bracket_at(after_sign(literal.rest))
  spec count = before.codes.size

  require are_parts(shape, codes, room), are_parts(before.shape, before.codes, room), count < room
  require spelled(before.shape, before.codes) == literal.text,
    is_next(literal.rest, '['),
    not ends_with_digit(literal.text)

  claim term_has(text, spelled(shape, codes))
    == (codes.size > count
      and shape[..count + 1] == before.shape
      and codes[..count] == before.codes
      and bracket.has(spelling.digits_in(codes[count]))
      and term_has(bracket.rest(), spelled(shape[count + 1..], codes[count + 1..])))

  name = spelled(shape, codes)
  if codes.size > count and shape[..count + 1] == before.shape and codes[..count] == before.codes {
    spelling.cut_at_number(shape, codes, room, count)
    number_comes_next(
      text,
      spelling.digits_in(codes[count]),
      spelled(shape[count + 1..], codes[count + 1..]),
    )
  } else if literal.text.is_prefix_of(name)
      and is_number(leading_digits(name[literal.text.size..])) {
    tail = name[literal.text.size..]
    spelling.next_number(
      shape,
      codes,
      room,
      before.shape,
      before.codes,
      leading_digits(tail),
      after_digits(tail),
    )
  }
}

pub proof fn number_comes_next(text: [u8], number: [u8], rest: [u8]) {
  spec literal = literal_at(text)
  spec bracket = bracket_at(after_sign(literal.rest))

  require is_next(literal.rest, '['), is_number(number), not starts_with_digit(rest)

  claim term_has(text, literal.text + number + rest)
    == (bracket.has(number) and term_has(bracket.rest(), rest))
}

proof fn finds_number(number: [u8], rest: [u8]) {
  require is_number(number), rest.size > 0, rest[0] is ',' | ']' | '-' | '/'
  claim leading_digits(number + rest) == number
    and after_blanks(after_digits(number + rest)) == rest
  claim every sign: u8 { after_sign([sign] + (number + rest)) == number + rest }
}

// Each of the three ways to write a range is read as it was written.
pub proof fn finds_range(first: [u8], last: [u8], step: [u8], rest: [u8]) {
  require is_number(first),
    is_number(last),
    is_number(step),
    is_next(rest, ',') or is_next(rest, ']')
  claim range_at(first + rest) == Range { first, last: first, step: ['1'], rest }
  claim range_at(first + ['-'] + last + rest) == Range { first, last, step: ['1'], rest }
  claim range_at(first + ['-'] + last + ['/'] + step + rest) == Range { first, last, step, rest }

  slash = ['/'] + (step + rest)
  finds_number(first, rest)
  finds_number(first, ['-'] + (last + rest))
  finds_number(last, rest)
  finds_number(first, ['-'] + (last + slash))
  finds_number(last, slash)
  finds_number(step, rest)
  prove first + ['-'] + last + rest == first + (['-'] + (last + rest))
  prove first + ['-'] + last + ['/'] + step + rest == first + (['-'] + (last + slash))
}

pub proof fn no_name_is_empty(text: [u8]) {
  claim not pattern_has(text, [])

  if after_whole_term(after_blanks(text)) is some(more) { terms_have_text(more) }
}

proof fn terms_have_text(text: [u8]) {
  claim not terms_have(text, ',', [])
  decreases text.size

  if is_next(text, ',') and after_whole_term(after_sign(text)) is some(rest) {
    terms_have_text(rest)
  }
}
