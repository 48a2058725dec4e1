// Shows that a name can be split in only one way.
part of spelling

pub spec fn starts_with_digit(text: [u8]) -> Bool { text.size > 0 and digit.has(text[0]) }

pub spec fn ends_with_digit(text: [u8]) -> Bool { text.size > 0 and digit.has(text[text.size - 1]) }

pub spec fn is_number(text: [u8]) -> Bool {
  1 <= text.size <= max_digits and every byte in text { digit.has(byte) }
}

// How many stretches of digits in the text are short enough to be numbers.
pub spec fn numbers_in(text: [u8]) -> Int {
  claim result >= 0
  decreases text.size

  if text.is_empty() { return 0 }
  end = text.skip(0, digit)
  Int(1 <= end <= max_digits) + numbers_in(text[max(end, 1)..])
}

pub proof fn numbers_add_up(a: [u8], b: [u8]) {
  require not (ends_with_digit(a) and starts_with_digit(b))
  claim numbers_in(a + b) == numbers_in(a) + numbers_in(b)
  decreases a.size

  if a.size > 0 {
    end = a.skip(0, digit)
    numbers_add_up(a[max(end, 1)..], b)
  }
}

pub proof fn number_is_found(number: [u8], rest: [u8]) {
  require is_number(number), not starts_with_digit(rest)
  claim (number + rest).skip(0, digit) == number.size
  claim numbers_in(number + rest) == 1 + numbers_in(rest)
}

// What `split` passes over is one byte that isn't a digit, or too many digits for a number.
proof fn passes_over(name: [u8], start: Int, at: Int) {
  require 0 <= start <= at < name.size,
    not (ends_with_digit(name[..at]) and starts_with_digit(name[at..]))
  claim if not 1 <= name.skip(at, digit) - at <= max_digits {
    numbers_in(name[start..max(name.skip(at, digit), at + 1)]) == numbers_in(name[start..at])
  }

  end = max(name.skip(at, digit), at + 1)
  numbers_add_up(name[start..at], name[at..end])
}

// The name of some parts is their first text, their first number, and the name of the others.
pub proof fn spelled_from_front(shape: [Text], codes: [Int]) {
  require shape.size == codes.size + 1
  claim spelled(shape, codes)
    == if codes.is_empty() {
      shape[0].bytes
    } else {
      shape[0].bytes + digits_in(codes[0]) + spelled(shape[1..], codes[1..])
    }

  if codes.size > 0 { first_comes_first(shape, codes, codes.size) }
}

proof fn first_comes_first(shape: [Text], codes: [Int], count: Int) {
  require 1 <= count <= codes.size, codes.size <= shape.size
  claim spelled_up_to(shape, codes, count)
    == shape[0].bytes + digits_in(codes[0]) + spelled_up_to(shape[1..], codes[1..], count - 1)

  if count > 1 { first_comes_first(shape, codes, count - 1) }
}

pub proof fn peel(shape: [Text], codes: [Int], room: Int) {
  require are_parts(shape, codes, room)
  claim if codes.is_empty() { spelled(shape, codes) == shape[0].bytes }
  claim if codes.size > 0 {
    spelled(shape, codes) == shape[0].bytes + digits_in(codes[0]) + spelled(shape[1..], codes[1..])
      and are_parts(shape[1..], codes[1..], room - 1)
      and is_number(digits_in(codes[0]))
      and not starts_with_digit(spelled(shape[1..], codes[1..]))
  }

  spelled_from_front(shape, codes)
}

// Where a name's first number comes after `text`, its parts begin with those two.
pub proof fn first_number(
  shape: [Text],
  codes: [Int],
  room: Int,
  text: [u8],
  number: [u8],
  rest: [u8],
) {
  require are_parts(shape, codes, room), room > 0, spelled(shape, codes) == text + number + rest
  require numbers_in(text) == 0,
    not ends_with_digit(text),
    is_number(number),
    not starts_with_digit(rest)
  claim codes.size > 0 and shape[0].bytes == text and digits_in(codes[0]) == number
  claim spelled(shape[1..], codes[1..]) == rest

  peel(shape, codes, room)
  numbers_add_up(text, number + rest)
  (other, other_rest) = (digits_in(codes[0]), spelled(shape[1..], codes[1..]))
  no_sooner(text, number, rest, shape[0].bytes, other + other_rest)
  no_sooner(shape[0].bytes, other, other_rest, text, number + rest)
}

proof fn no_sooner(text: [u8], number: [u8], rest: [u8], other: [u8], other_rest: [u8]) {
  require not ends_with_digit(text), is_number(number), not starts_with_digit(rest)
  require numbers_in(other) == 0,
    not ends_with_digit(other),
    text + number + rest == other + other_rest
  claim other.size <= text.size

  if other.size > text.size {
    more = rest[..other.size - text.size - number.size]
    numbers_add_up(text, number + more)
  }
}

pub proof fn numbers_are_counted(shape: [Text], codes: [Int], room: Int) {
  require are_parts(shape, codes, room)
  claim codes.size == min(room, numbers_in(spelled(shape, codes)))
  decreases codes.size

  peel(shape, codes, room)
  if codes.size > 0 {
    (number, rest) = (digits_in(codes[0]), spelled(shape[1..], codes[1..]))
    numbers_add_up(shape[0].bytes, number + rest)
    numbers_are_counted(shape[1..], codes[1..], room - 1)
  }
}

pub proof fn one_way_to_split(
  shape: [Text],
  codes: [Int],
  other_shape: [Text],
  other_codes: [Int],
  room: Int,
) {
  require are_parts(shape, codes, room), are_parts(other_shape, other_codes, room)
  require spelled(shape, codes) == spelled(other_shape, other_codes)
  claim shape == other_shape and codes == other_codes
  decreases codes.size

  numbers_are_counted(other_shape, other_codes, room)
  peel(shape, codes, room)
  if codes.size > 0 {
    first_number(
      other_shape,
      other_codes,
      room,
      shape[0].bytes,
      digits_in(codes[0]),
      spelled(shape[1..], codes[1..]),
    )
    codes_differ(codes[0], other_codes[0])
    one_way_to_split(shape[1..], codes[1..], other_shape[1..], other_codes[1..], room - 1)
  }
}

// The digits and the code tell each other.
pub proof fn value_of_code(code: Int) {
  require code >= 1
  claim pow10(digits_in(code).size) <= code < 10 * pow10(digits_in(code).size)
  claim if code < 2 * pow10(digits_in(code).size) {
    code == pow10(digits_in(code).size) + value_of_digits(digits_in(code), 10)
  }

  if code >= 10 { value_of_code(code / 10) }
}

pub spec fn code_for(number: [u8]) -> Int { pow10(number.size) + value_of_digits(number, 10) }

pub proof fn number_has_code(number: [u8]) {
  require every byte in number { digit.has(byte) }
  claim pow10(number.size) <= code_for(number) < 2 * pow10(number.size)
  claim digits_in(code_for(number)) == number

  if number.size > 0 { number_has_code(number[..number.size - 1]) }
}

pub proof fn codes_differ(a: Int, b: Int) {
  require is_code(a), is_code(b), digits_in(a) == digits_in(b)
  claim a == b

  value_of_code(a)
  value_of_code(b)
}

pub proof fn cut_at_number(shape: [Text], codes: [Int], room: Int, at: Int) {
  require are_parts(shape, codes, room), 0 <= at < codes.size
  claim spelled(shape, codes)
    == spelled(shape[..at + 1], codes[..at])
      + digits_in(codes[at])
      + spelled(shape[at + 1..], codes[at + 1..])
  claim is_number(digits_in(codes[at]))
    and not starts_with_digit(spelled(shape[at + 1..], codes[at + 1..]))
  decreases at

  spelled_from_front(shape[..at + 1], codes[..at])
  if at > 0 { cut_at_number(shape[1..], codes[1..], room - 1, at - 1) }
}

// Where a name has a number after some text, its parts begin with that text's parts.
pub proof fn next_number(
  shape: [Text],
  codes: [Int],
  room: Int,
  text_shape: [Text],
  text_codes: [Int],
  number: [u8],
  rest: [u8],
) {
  require are_parts(shape, codes, room),
    are_parts(text_shape, text_codes, room),
    text_codes.size < room
  require not ends_with_digit(spelled(text_shape, text_codes)),
    is_number(number),
    not starts_with_digit(rest)
  require spelled(shape, codes) == spelled(text_shape, text_codes) + number + rest
  claim codes.size > text_codes.size
    and shape[..text_shape.size] == text_shape
    and codes[..text_codes.size] == text_codes
  decreases text_codes.size

  peel(shape, codes, room)
  if text_codes.is_empty() {
    first_number(shape, codes, room, text_shape[0].bytes, number, rest)
  } else {
    more = spelled(text_shape[1..], text_codes[1..])
    first_number(
      shape,
      codes,
      room,
      text_shape[0].bytes,
      digits_in(text_codes[0]),
      more + number + rest,
    )
    codes_differ(codes[0], text_codes[0])
    next_number(shape[1..], codes[1..], room - 1, text_shape[1..], text_codes[1..], number, rest)
  }
}

// A name's ends show in its first and last texts.
pub proof fn ends_show(shape: [Text], codes: [Int], room: Int) {
  require are_parts(shape, codes, room)

  spec name = spelled(shape, codes)
  claim if not starts_with_digit(name) { is_gap(shape[0].bytes, true, codes.size > 0) }
  claim if not ends_with_digit(name) { is_gap(shape[codes.size].bytes, codes.size > 0, true) }
}

// Whether some parts begin with those of a text, and have a number after it.
pub spec fn begins_with(shape: [Text], codes: [Int], text: Parts) -> Bool {
  shape.size >= text.shape.size
    and codes.size > text.codes.size
    and shape[..text.shape.size] == text.shape
    and codes[..text.codes.size] == text.codes
}

// A name with a number after some text has the text's parts, that number, and the rest's parts.
pub proof fn splits_around(
  shape: [Text],
  codes: [Int],
  room: Int,
  text: Parts,
  number: [u8],
  rest: [u8],
) {
  require are_parts(text.shape, text.codes, room), text.codes.size < room
  require not ends_with_digit(text.name()), is_number(number), not starts_with_digit(rest)

  spec at = text.codes.size
  claim (are_parts(shape, codes, room) and spelled(shape, codes) == text.name() + number + rest)
    == (begins_with(shape, codes, text)
      and is_code(codes[at])
      and digits_in(codes[at]) == number
      and are_parts(shape[at + 1..], codes[at + 1..], room - at - 1)
      and spelled(shape[at + 1..], codes[at + 1..]) == rest)

  if are_parts(shape, codes, room) and spelled(shape, codes) == text.name() + number + rest {
    next_number(shape, codes, room, text.shape, text.codes, number, rest)
    cut_at_number(shape, codes, room, at)
    (other, other_rest) = (digits_in(codes[at]), spelled(shape[at + 1..], codes[at + 1..]))
    prove number + rest == other + other_rest
    number_is_found(number, rest)
    prove other == number and other_rest == rest
  } else if begins_with(shape, codes, text)
      and is_code(codes[at])
      and are_parts(shape[at + 1..], codes[at + 1..], room - at - 1)
      and spelled(shape[at + 1..], codes[at + 1..]) == rest {
    ends_show(text.shape, text.codes, room)
    cut_at_number(shape, codes, room, at)
  }
}

// Text before or after a name goes into the first or last text of its shape.
pub proof fn ends_grow(shape: [Text], longer: [Text], codes: [Int], prefix: [u8], suffix: [u8]) {
  require shape.size == codes.size + 1, is_surrounded(longer, shape, prefix, suffix)
  claim spelled(longer, codes) == prefix + spelled(shape, codes) + suffix
  decreases codes.size

  spelled_from_front(shape, codes)
  if codes.size > 0 { ends_grow(shape[1..], longer[1..], codes[1..], [], suffix) }
}

pub spec fn is_surrounded(longer: [Text], shape: [Text], prefix: [u8], suffix: [u8]) -> Bool {
  longer.size == shape.size and every at, text in shape {
    longer[at].bytes
      == prefix[..if at == 0 { prefix.size } else { 0 }]
        + text.bytes
        + suffix[..if at == shape.size - 1 { suffix.size } else { 0 }]
  }
}
