part of spelling

// A code's digits, without the first.
pub spec fn digits_in(code: Int) -> [u8] {
  claim every byte in result { digit.has(byte) }

  if code < 10 { [] } else { digits_in(code / 10) + [u8('0' + code % 10)] }
}

// A name up to the end of its first `count` numbers.
spec fn spelled_up_to(shape: [Text], codes: [Int], count: Int) -> [u8] {
  if not 0 < count <= min(shape.size, codes.size) { return [] }
  spelled_up_to(shape, codes, count - 1) + shape[count - 1].bytes + digits_in(codes[count - 1])
}

proof fn same_start(
  shape: [Text],
  codes: [Int],
  other_shape: [Text],
  other_codes: [Int],
  count: Int,
) {
  require count <= shape.size,
    count <= codes.size,
    count <= other_shape.size,
    count <= other_codes.size
  require every at in 0..count {
    shape[at] == other_shape[at] and codes[at] == other_codes[at]
  }

  claim spelled_up_to(shape, codes, count) == spelled_up_to(other_shape, other_codes, count)

  if count > 0 {
    same_start(shape, codes, other_shape, other_codes, count - 1)
  }
}

proof fn drops_first_digit(code: Int) {
  claim if code >= 1 {
    signed_decimal(code).size > 0 and signed_decimal(code)[1..] == digits_in(code)
  }

  if code >= 10 { drops_first_digit(code / 10) }
}

pub proof fn powers_grow(low: Int, high: Int) {
  claim if low <= high { pow10(low) <= pow10(high) }
  decreases max(high - low, 0)

  if low < high { powers_grow(low, high - 1) }
}

pub proof fn width_by_size(code: Int, width: Int) {
  claim if code >= 1 and width >= 0 {
    (digits_in(code).size == width) == (pow10(width) <= code < 10 * pow10(width))
  }

  claim if code >= 1 and width >= 0 { (digits_in(code).size < width) == (code < pow10(width)) }
}

pub proof fn codes_with_width(width: Int) {
  require 1 <= width <= max_digits
  claim every code: Int {
    (pow10(width) <= code < 2 * pow10(width)) == (is_code(code) and digits_in(code).size == width)
  }
}

pub proof fn padded_width(value: Int, width: Int, min_width: Int) {
  claim if min_width >= 1 and value >= 0 {
    is_padded(value, width, min_width) == (width == max(min_width, digits_in(value).size + 1))
  }

  width_by_size(value, width)
}

pub proof fn widths_grow(low: Int, high: Int) {
  claim if low <= high { digits_in(low).size <= digits_in(high).size }

  if 10 <= low <= high { widths_grow(low / 10, high / 10) }
}

pub proof fn padded_number(value: Int, width: Int) {
  require value >= 0

  spec text = zero_padded(value, width)
  claim text.size == width_at(width, value) and every byte in text { digit.has(byte) }
  claim value_of_digits(text, 10) == value

  decimal_digits(value)
}

proof fn decimal_digits(value: Int) {
  require value >= 0
  claim signed_decimal(value).size == digits_in(value).size + 1
  claim every byte in signed_decimal(value) { digit.has(byte) }

  if value >= 10 { decimal_digits(value / 10) }
}
