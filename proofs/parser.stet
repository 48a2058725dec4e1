// Follows the parser through a term. `shape` and `axes` have a text and an axis for each number
// that it has passed.
part of parser

spec fn is_start(shape: [Text], axes: [Numbers]) -> Bool {
  shape.size == axes.size <= max_numbers
    and (every at, text in shape {
      spelling.is_gap(text.bytes, at > 0, true) and spelling.numbers_in(text.bytes) == 0
    })
    and are_codes(axes)
}

spec fn are_codes(axes: [Numbers]) -> Bool {
  every numbers in axes {
    every n: Int {
      if numbers.has(n) { is_code(n) }
    }
  }
}

spec fn are_singles(axes: [Numbers], codes: [Int]) -> Bool {
  axes.size == codes.size and every at, numbers in axes {
    every n: Int { numbers.has(n) == (n == codes[at]) }
  }
}

// Whether the name starts with what has been passed, and goes on as the rest of the term does.
spec fn goes_on(parts: Parts, shape: [Text], axes: [Numbers], rest: [u8]) -> Bool {
  count = axes.size
  count <= parts.codes.size < parts.shape.size
    and parts.shape[..count] == shape
    and fits(axes, parts.codes[..count])
    and term_has(rest, spelled(parts.shape[count..], parts.codes[count..]))
}

spec fn splits_literal(found: Parts, rest: [u8], axes: [Numbers]) -> Bool {
  are_parts(found.shape, found.codes, max_numbers - axes.size)
    and found.name() == literal_at(rest).text
}

spec fn is_apart(rest: [u8]) -> Bool { not starts_with_digit(rest) and not is_next(rest, '[') }

proof fn suffix_is_split(parts: Parts, count: Int) {
  require parts.is_name(), 0 <= count <= parts.codes.size
  claim are_parts(parts.shape[count..], parts.codes[count..], max_numbers - count)
}

proof fn fits_in_two(axes: [Numbers], more: [Numbers], point: [Int]) {
  claim fits(axes + more, point)
    == (axes.size <= point.size
      and fits(axes, point[..axes.size])
      and fits(more, point[axes.size..]))
}

proof fn fits_singles(singles: [Numbers], codes: [Int], point: [Int]) {
  require are_singles(singles, codes), every n in codes { Int.min_value() <= n <= Int.max_value() }
  require every n in point { Int.min_value() <= n <= Int.max_value() }
  claim fits(singles, point) == (point == codes)
}

proof fn passes_bracket(
  parts: Parts,
  shape: [Text],
  axes: [Numbers],
  rest: [u8],
  found: Parts,
  singles: [Numbers],
  numbers: Numbers,
) {
  spec literal = literal_at(rest)
  spec bracket = bracket_at(after_sign(literal.rest))

  require parts.is_name(),
    shape.size == axes.size,
    splits_literal(found, rest, axes),
    are_singles(singles, found.codes)
  require is_next(literal.rest, '['),
    not ends_with_digit(literal.text),
    axes.size + singles.size < max_numbers
  require every code: Int {
    numbers.has(code) == (is_code(code) and bracket.has(digits_in(code)))
  }

  claim goes_on(parts, shape, axes, rest)
    == goes_on(parts, shape + found.shape, axes + singles + [numbers], bracket.rest())

  (count, end) = (axes.size, axes.size + singles.size)
  if count <= parts.codes.size {
    suffix_is_split(parts, count)
    notation.up_to_bracket(
      rest,
      parts.shape[count..],
      parts.codes[count..],
      max_numbers - count,
      found,
    )
  }

  if end < parts.codes.size {
    fits_in_two(axes + singles, [numbers], parts.codes[..end + 1])
    fits_in_two(axes, singles, parts.codes[..end])
    fits_singles(singles, found.codes, parts.codes[count..end])
    prove (parts.shape[..end + 1] == shape + found.shape)
      == (parts.shape[..count] == shape and parts.shape[count..end + 1] == found.shape)
    prove fits([numbers], parts.codes[end..end + 1]) == bracket.has(digits_in(parts.codes[end]))
  }
}

proof fn stays_split(
  shape: [Text],
  axes: [Numbers],
  rest: [u8],
  found: Parts,
  singles: [Numbers],
  numbers: Numbers,
) {
  require is_start(shape, axes),
    axes.is_empty() or is_apart(rest),
    splits_literal(found, rest, axes),
    are_singles(singles, found.codes)
  require is_next(literal_at(rest).rest, '['),
    not ends_with_digit(literal_at(rest).text),
    axes.size + singles.size < max_numbers
  require every code: Int {
    if numbers.has(code) { is_code(code) }
  }

  claim is_start(shape + found.shape, axes + singles + [numbers])

  spelling.ends_show(found.shape, found.codes, max_numbers - axes.size)
  spelling.peel(found.shape, found.codes, max_numbers - axes.size)
  prove if axes.size > 0 {
    not starts_with_digit(literal_at(rest).text) and literal_at(rest).text.size > 0
  }

  prove every at, text in found.shape {
    spelling.is_gap(text.bytes, axes.size + at > 0, true) and spelling.numbers_in(text.bytes) == 0
  }
}

proof fn ends_split(shape: [Text], axes: [Numbers], rest: [u8], found: Parts) {
  require is_start(shape, axes),
    axes.is_empty() or is_apart(rest),
    splits_literal(found, rest, axes)
  claim spelling.is_shape(shape + found.shape, max_numbers)

  spelling.ends_show(found.shape, found.codes, max_numbers - axes.size)
  prove if axes.size > 0 { not starts_with_digit(literal_at(rest).text) }
}

proof fn passes_end(
  parts: Parts,
  shape: [Text],
  axes: [Numbers],
  rest: [u8],
  found: Parts,
  singles: [Numbers],
) {
  require is_start(shape, axes),
    axes.is_empty() or is_apart(rest),
    splits_literal(found, rest, axes),
    are_singles(singles, found.codes)
  require not is_next(literal_at(rest).rest, '[')
  claim (parts.shape == shape + found.shape and fits(axes + singles, parts.codes))
    == (parts.is_name() and goes_on(parts, shape, axes, rest))

  count = axes.size
  ends_split(shape, axes, rest, found)
  fits_in_two(axes, singles, parts.codes)
  if count <= parts.codes.size { fits_singles(singles, found.codes, parts.codes[count..]) }
  if parts.shape == shape + found.shape and fits(axes + singles, parts.codes) {
    prove are_codes(axes + singles)
    prove every at, code in parts.codes { is_code(code) }
    prove parts.is_name()
    prove parts.shape[count..] == found.shape
  } else if parts.is_name() and goes_on(parts, shape, axes, rest) {
    suffix_is_split(parts, count)
    spelling.one_way_to_split(
      parts.shape[count..],
      parts.codes[count..],
      found.shape,
      found.codes,
      max_numbers - count,
    )
  }
}
