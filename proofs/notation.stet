part of notation

// The padding of a number, in terms of its value.
pub proof fn padding_by_value(range: Range, number: [u8]) {
  require is_number(number), range.first.size >= 1
  claim 0 <= value(number) < pow10(number.size) <= pow10(18)
  claim range.pads(number) == spelling.is_padded(value(number), number.size, range.first.size)

  first_digit_counts(number)
  spelling.powers_grow(number.size, 18)
}

proof fn first_digit_counts(number: [u8]) {
  require number.size >= 1, every byte in number { digit.has(byte) }
  claim 0 <= value(number) < pow10(number.size)
  claim is_next(number, '0') == (value(number) < pow10(number.size - 1))

  if number.size > 1 { first_digit_counts(number[..number.size - 1]) }
}

// A range has a number if its series has that number's code.
pub proof fn range_by_codes(range: Range, code: Int) {
  require range.is_valid(), spelling.is_code(code)
  claim range.has(spelling.digits_in(code))
    == (value(range.first) <= spelling.value_in(code) <= value(range.last)
      and (spelling.value_in(code) - value(range.first)) % value(range.step) == 0
      and spelling.is_padded(
        spelling.value_in(code),
        spelling.digits_in(code).size,
        range.first.size,
      ))

  spelling.value_of_code(code)
  padding_by_value(range, spelling.digits_in(code))
}

pub proof fn reads_as_int(number: [u8]) {
  require is_number(number)
  claim parsed_int(number) == value(number) and 0 <= value(number) < 1_000_000_000_000_000_000

  first_digit_counts(number)
  spelling.powers_grow(number.size, 18)
}
