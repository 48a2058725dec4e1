// Follows the parser through a term. `shape` and `axes` have a text and an axis for each number
// that it has passed.
part of parser

spec fn is_start(shape: [Text], axes: [Numbers]) -> Bool {
  shape.size == axes.size <= max_numbers
    and (every at, text in shape {
      spelling.is_gap(text.bytes, at > 0, true) and spelling.numbers_in(text.bytes) == 0
    })
    and are_codes(axes)
}

spec fn are_codes(axes: [Numbers]) -> Bool {
  every numbers in axes {
    every n: Int {
      if numbers.has(n) { is_code(n) }
    }
  }
}

spec fn are_singles(axes: [Numbers], codes: [Int]) -> Bool {
  axes.size == codes.size and every at, numbers in axes {
    every n: Int { numbers.has(n) == (n == codes[at]) }
  }
}

// Whether the name starts with what has been passed, and goes on as the rest of the term does.
spec fn goes_on(parts: Parts, shape: [Text], axes: [Numbers], rest: [u8]) -> Bool {
  count = axes.size
  count <= parts.codes.size < parts.shape.size
    and parts.shape[..count] == shape
    and fits(axes, parts.codes[..count])
    and term_has(rest, spelled(parts.shape[count..], parts.codes[count..]))
}

spec fn splits_literal(found: Parts, rest: [u8], axes: [Numbers]) -> Bool {
  are_parts(found.shape, found.codes, max_numbers - axes.size)
    and found.name() == literal_at(rest).text
}

spec fn is_apart(rest: [u8]) -> Bool { not starts_with_digit(rest) and not is_next(rest, '[') }

proof fn fits_singles(singles: [Numbers], codes: [Int], point: [Int]) {
  require are_singles(singles, codes), every n in codes { Int.min_value() <= n <= Int.max_value() }
  require every n in point { Int.min_value() <= n <= Int.max_value() }
  claim fits(singles, point) == (point == codes)
}

proof fn passes_bracket(
  parts: Parts,
  shape: [Text],
  axes: [Numbers],
  rest: [u8],
  found: Parts,
  singles: [Numbers],
  numbers: Numbers,
) {
  spec literal = literal_at(rest)
  spec bracket = bracket_at(after_sign(literal.rest))

  require parts.is_name(),
    shape.size == axes.size,
    splits_literal(found, rest, axes),
    are_singles(singles, found.codes)
  require is_next(literal.rest, '['),
    not ends_with_digit(literal.text),
    axes.size + singles.size < max_numbers
  require every code: Int {
    numbers.has(code) == (is_code(code) and bracket.has(digits_in(code)))
  }

  claim goes_on(parts, shape, axes, rest)
    == goes_on(parts, shape + found.shape, axes + singles + [numbers], bracket.rest())

  (count, end) = (axes.size, axes.size + singles.size)
  if count <= parts.codes.size {
    notation.up_to_bracket(
      rest,
      parts.shape[count..],
      parts.codes[count..],
      max_numbers - count,
      found,
    )
  }

  if end < parts.codes.size { fits_singles(singles, found.codes, parts.codes[count..end]) }
}

proof fn stays_split(
  shape: [Text],
  axes: [Numbers],
  rest: [u8],
  found: Parts,
  singles: [Numbers],
  numbers: Numbers,
) {
  require is_start(shape, axes),
    axes.is_empty() or is_apart(rest),
    splits_literal(found, rest, axes),
    are_singles(singles, found.codes)
  require is_next(literal_at(rest).rest, '['),
    not ends_with_digit(literal_at(rest).text),
    axes.size + singles.size < max_numbers
  require every code: Int {
    if numbers.has(code) { is_code(code) }
  }

  claim is_start(shape + found.shape, axes + singles + [numbers])

  spelling.ends_show(found.shape, found.codes, max_numbers - axes.size)
}

proof fn ends_split(shape: [Text], axes: [Numbers], rest: [u8], found: Parts) {
  require is_start(shape, axes),
    axes.is_empty() or is_apart(rest),
    splits_literal(found, rest, axes)
  claim spelling.is_shape(shape + found.shape, max_numbers)

  spelling.ends_show(found.shape, found.codes, max_numbers - axes.size)
}

proof fn passes_end(
  parts: Parts,
  shape: [Text],
  axes: [Numbers],
  rest: [u8],
  found: Parts,
  singles: [Numbers],
) {
  require is_start(shape, axes),
    axes.is_empty() or is_apart(rest),
    splits_literal(found, rest, axes),
    are_singles(singles, found.codes)
  require not is_next(literal_at(rest).rest, '[')
  claim (parts.shape == shape + found.shape and fits(axes + singles, parts.codes))
    == (parts.is_name() and goes_on(parts, shape, axes, rest))

  count = axes.size
  ends_split(shape, axes, rest, found)
  if parts.is_name() and goes_on(parts, shape, axes, rest) {
    spelling.one_way_to_split(
      parts.shape[count..],
      parts.codes[count..],
      found.shape,
      found.codes,
      max_numbers - count,
    )
  }
}

spec fn are_codes_of(runs: [Run], ranges: [notation.Range]) -> Bool {
  every code: Int {
    covers(runs, code) == (is_code(code) and any_has(ranges, digits_in(code)))
  }
}

// A bracket's padding is wrong just when that of its codes is.
proof fn padding_by_codes(bracket: notation.Bracket, included: [Run], excluded: [Run]) {
  require are_codes_of(included, bracket.included), are_codes_of(excluded, bracket.excluded)
  claim bracket.is_mispadded() == padding.any_mispadded(included, excluded)

  prove every number: List<u8> {
    every other: List<u8> {
      if notation.are_alike(number, other)
          and any_has(bracket.excluded, number)
          and not any_has(bracket.included, number)
          and any_has(bracket.included, other) {
        padding.any_mispadded(included, excluded)
      }
    }
  } by {
    (code, twin) = (spelling.code_for(number), spelling.code_for(other))
    spelling.number_has_code(number)
    spelling.number_has_code(other)
    spelling.powers_grow(number.size, max_digits)
    prove covers(included, twin) and spelling.value_in(twin) == spelling.value_in(code)
  }

  prove every code: Int {
    if is_code(code) {
      is_number(digits_in(code)) and notation.value(digits_in(code)) == spelling.value_in(code)
    }
  } by {
    spelling.value_of_code(code)
  }
}
