part of spelling

// A code's digits, without the first.
pub spec fn digits_in(code: Int) -> [u8] {
  claim every byte in result { digit.has(byte) }

  if code < 10 { [] } else { digits_in(code / 10) + [u8('0' + code % 10)] }
}

// A name up to the end of its first `count` numbers.
spec fn spelled_up_to(shape: [Text], codes: [Int], count: Int) -> [u8] {
  if not 0 < count <= min(shape.size, codes.size) { return [] }
  spelled_up_to(shape, codes, count - 1) + shape[count - 1].bytes + digits_in(codes[count - 1])
}

proof fn same_start(
  shape: [Text],
  codes: [Int],
  other_shape: [Text],
  other_codes: [Int],
  count: Int,
) {
  require count <= shape.size,
    count <= codes.size,
    count <= other_shape.size,
    count <= other_codes.size
  require every at in 0..count {
    shape[at] == other_shape[at] and codes[at] == other_codes[at]
  }

  claim spelled_up_to(shape, codes, count) == spelled_up_to(other_shape, other_codes, count)

  if count > 0 {
    same_start(shape, codes, other_shape, other_codes, count - 1)
  }
}

proof fn drops_first_digit(code: Int) {
  claim if code >= 1 {
    signed_decimal(code).size > 0 and signed_decimal(code)[1..] == digits_in(code)
  }

  if code >= 10 { drops_first_digit(code / 10) }
}

pub proof fn powers_grow(low: Int, high: Int) {
  claim if low <= high { pow10(low) <= pow10(high) }
  decreases max(high - low, 0)

  if low < high { powers_grow(low, high - 1) }
}

pub proof fn width_by_size(code: Int, width: Int) {
  claim if code >= 1 and width >= 0 {
    (digits_in(code).size == width) == (pow10(width) <= code < 10 * pow10(width))
  }

  claim if code >= 1 and width >= 0 { (digits_in(code).size < width) == (code < pow10(width)) }
}

pub proof fn codes_with_width(width: Int) {
  require 1 <= width <= max_digits
  claim every code: Int {
    (pow10(width) <= code < 2 * pow10(width)) == (is_code(code) and digits_in(code).size == width)
  }
}

pub proof fn padded_width(value: Int, width: Int, min_width: Int) {
  claim if min_width >= 1 and value >= 0 {
    is_padded(value, width, min_width) == (width == max(min_width, digits_in(value).size + 1))
  }

  width_by_size(value, width)
}

pub proof fn widths_grow(low: Int, high: Int) {
  claim if low <= high { digits_in(low).size <= digits_in(high).size }

  if 10 <= low <= high { widths_grow(low / 10, high / 10) }
}

pub proof fn padded_number(value: Int, width: Int) {
  require value >= 0

  spec text = zero_padded(value, width)
  claim text.size == width_at(width, value) and every byte in text { digit.has(byte) }
  claim value_of_digits(text, 10) == value

  decimal_digits(value)
}

proof fn decimal_digits(value: Int) {
  require value >= 0
  claim signed_decimal(value).size == digits_in(value).size + 1
  claim every byte in signed_decimal(value) { digit.has(byte) }

  if value >= 10 { decimal_digits(value / 10) }
}

// Whether this is a 1 and then any number of digits.
spec fn has_lead(code: Int) -> Bool { 1 <= code < 2 * pow10(digits_in(code).size) }

proof fn codes_join(a: Int, b: Int) {
  require has_lead(a), has_lead(b)

  spec joined = (a - 1) * pow10(digits_in(b).size) + b
  claim digits_in(joined) == digits_in(a) + digits_in(b) and has_lead(joined)

  if b >= 10 { codes_join(a, b / 10) }
}

// `high` and `low` are the codes of the digits that go before and after.
proof fn widens_by_scaling(codes: Numbers, high: Int, low: Int, width: Int, n: Int) {
  spec (before, after) = (digits_in(high), digits_in(low))

  require has_lead(high), has_lead(low), 1 <= width <= max_digits - before.size - after.size
  require Int.min_value() <= n <= Int.max_value()

  spec (limit, factor) = (pow10(width), pow10(after.size))
  spec distance = (high - 1) * limit * factor + low - factor
  spec code = (n - distance) / factor
  claim (is_widened(n, codes, before, after)
      and digits_in(n).size == before.size + width + after.size)
    == (n >= distance
      and divides(factor, n - distance)
      and limit <= code < 2 * limit
      and codes.has(code))

  codes_with_width(width)
  prove every each: Int {
    if is_code(each) and digits_in(each).size == width {
      (is_code(n) and digits_in(n) == before + digits_in(each) + after)
        == (n == each * factor + distance)
    }
  } by {
    one_widening(high, each, low, n)
  }
}

proof fn one_widening(high: Int, code: Int, low: Int, n: Int) {
  spec digits = digits_in(high) + digits_in(code) + digits_in(low)

  require has_lead(high), is_code(code), has_lead(low), digits.size <= max_digits

  spec (limit, factor) = (pow10(digits_in(code).size), pow10(digits_in(low).size))
  spec wider = code * factor + (high - 1) * limit * factor + low - factor
  claim (is_code(n) and digits_in(n) == digits) == (n == wider)

  codes_join(high, code)
  codes_join((high - 1) * limit + code, low)
  if is_code(n) and digits_in(n) == digits { codes_differ(n, wider) }
}
