// Takes a name apart into its text and its numbers, and puts it together again.
//
// Each number is kept as a code, which is its digits with a 1 in front. So 1 is 11 and 01 is 101,
// and the rest of the package keeps paddings apart without knowing about them.
part proofs/spelling, proofs/splitting

import ./numbers { Numbers }
import ./run { Number, Run, covers, divides, is_in }

// The most digits whose code fits in an Int. A longer string of digits is just text.
pub const max_digits = 18

// Each number adds a level of recursion, so any after these are just text. No host name or file
// name of 255 bytes has more.
pub const max_numbers = 128

// The text before, between and after a name's numbers. For rack1-node07, it's ["rack", "-node",
// ""].
pub type Shape = List<Text>

pub data Parts { shape: Shape, codes: List<Int> }

pub const digit = ascii_set("0123456789")

// `room` is how many numbers may be taken out.
pub fn split(name: Str, room: Int = max_numbers) -> Parts {
  // Nothing is lost, so different names have different parts.
  claim result.shape.size == result.codes.size + 1 and spelled(result.shape, result.codes) == name
  claim every code in result.codes { code >= 1 }
  claim if room >= 0 { are_parts(result.shape, result.codes, room) }

  var shape = Shape(), codes = List<Int>(), text_start = 0, at = 0
  while at < name.size and codes.size < room {
    invariant 0 <= text_start <= at <= name.size and shape.size == codes.size
    invariant spelled_up_to(shape, codes, codes.size) == name.bytes[..text_start]

    invariant every code in codes { is_code(code) }
    invariant every i, text in shape {
      is_gap(text.bytes, i > 0, true) and numbers_in(text.bytes) == 0
    }

    // It never stops partway through some digits, so it passes over no number.
    invariant not (ends_with_digit(name.bytes[..at]) and starts_with_digit(name.bytes[at..]))
    invariant numbers_in(name.bytes[text_start..at]) == 0
    invariant if codes.size > 0 {
      ends_with_digit(name.bytes[..text_start]) and not starts_with_digit(name.bytes[text_start..])
    }

    end = name.bytes.skip(at, digit)
    proof passes_over(name.bytes, text_start, at)
    if 1 <= end - at <= max_digits {
      shape.push(name[text_start..at])
      codes.push(code_of(name.bytes[at..end]))
      text_start = end
    }

    at = max(end, at + 1)
  }

  spec shape_before = shape
  shape.push(name[text_start..])
  proof same_start(shape, codes, shape_before, codes, codes.size)
  Parts { shape, codes }
}

pub fn join(shape: Shape, codes: [Int]) -> Text {
  claim if shape.size > codes.size and codes.all(code => code >= 1) {
    result == spelled(shape, codes)
  }

  var name = copy shape[0]
  for at, code in codes {
    invariant if shape.size > codes.size and codes.all(each => each >= 1) {
      name == spelled_up_to(shape, codes, at) + shape[at]
    }

    name.add(digits_of(code))
    name.add(shape[at + 1])
  }

  name
}

fn code_of(digits: [u8]) -> Number {
  proved require every byte in digits { byte is '0'..='9' }
  claim result >= 1 and digits_in(result) == digits and result < 2 * pow10(digits.size)

  var code = 1
  for byte in digits { code = code * 10 + (byte - '0') }

  code
}

pub fn digits_of(code: Int) -> Text {
  claim if code >= 1 { result == digits_in(code) }

  proof drops_first_digit(code)
  "{code}"[1..]
}

// Returns the codes of some values that are padded to `min_width`, as one run for each width.
pub fn codes_of(values: Run, min_width: Int) -> List<Run> {
  proved require 1 <= min_width <= max_digits, values.last < pow10(max_digits)
  claim every code: Int { covers(result, code) == is_code_of(code, values, min_width) }

  var runs = List<Run>(), low = 0, limit = 10.pow(min_width)
  spec var width = min_width
  loop {
    invariant min_width <= width <= max_digits and limit == pow10(width)
    invariant low == if width == min_width { 0 } else { pow10(width - 1) }
    invariant every code: Int {
      covers(runs, code) == (is_code_of(code, values, min_width) and digits_in(code).size < width)
    }

    spec before = runs
    if codes_between(values, low, limit) is some(codes) { runs.push(codes) }
    prove every code: Int {
      covers(runs, code) == (is_code_of(code, values, min_width) and digits_in(code).size <= width)
    } by {
      width_by_size(code, width)
    }

    prove every code: Int {
      if limit > values.last and is_code_of(code, values, min_width) {
        digits_in(code).size <= width
      }
    } by {
      powers_grow(width, digits_in(code).size - 1)
    }

    if limit > values.last { return runs }
    (low, limit) = (limit, limit * 10)
    spec width += 1
  }
}

// Returns the codes of the values from `low` to below `limit`, which is a power of ten.
pub fn codes_between(values: Run, low: Number, limit: Number) -> Run? {
  claim every code: Int {
    is_in(result, code) == (limit + low <= code < 2 * limit and values.has(code - limit))
  }

  part = values.within(low, limit - 1)
  prove every code: Int {
    (code >= limit and is_in(part, code - limit))
      == (limit + low <= code < 2 * limit and values.has(code - limit))
  }

  (try part).shifted(limit)
}

// A run of codes may happen to cross from one width to another, as 9 and 00-81/81 do in steps
// of 81.
pub fn split_by_width(codes: Run) -> List<Run> {
  claim every n: Int {
    if is_code(n) { covers(result, n) == codes.has(n) }
  }

  claim every part in result {
    digits_in(part.first).size == digits_in(part.last).size and every n: Int {
      if part.has(n) { codes.has(n) }
    }
  }

  prove every n: Int {
    if codes.has(n) {
      digits_in(codes.first).size <= digits_in(n).size <= digits_in(codes.last).size
    }
  } by {
    widths_grow(codes.first, n)
    widths_grow(n, codes.last)
  }

  var runs = List<Run>()
  for width in width_of(codes.first)..width_of(codes.last) + 1 {
    invariant every n: Int {
      if is_code(n) {
        covers(runs, n) == (codes.has(n) and digits_in(n).size < width)
      }
    }

    lowest = 10.pow(width)
    prove lowest == pow10(width)
    prove every n: Int {
      if n >= 1 { (digits_in(n).size == width) == (lowest <= n < 10 * lowest) }
    } by {
      width_by_size(n, width)
    }

    if codes.within(lowest, 2 * lowest - 1) is some(part) {
      prove part.has(part.first) and part.has(part.last)
      runs.push(part)
    }
  }

  runs
}

// Writes some digits before and after each number, and leaves out those that get too long.
pub fn with_digits(codes: Numbers, before: Str, after: Str) -> Numbers {
  require before.bytes.all(byte => digit.has(byte)), after.bytes.all(byte => digit.has(byte))
  claim every n: Int { result.has(n) == is_widened(n, codes, before, after) }

  var sets = List<Numbers>()
  for width in 1..max_digits + 1 - before.size - after.size {
    invariant every n: Int {
      sets.count(set => set.has(n)) == Int(
        is_widened(n, codes, before, after) and digits_in(n).size < before.size + width + after.size
      )
    }

    limit = 10.pow(width)
    alike = codes.within(limit, 2 * limit - 1)
    proof codes_with_width(width)
    prove limit == pow10(width)
    if alike.is_empty() { continue }

    // The code of `before` takes the place of each code's first digit.
    factor = 10.pow(after.size)
    (high, low) = (code_of(before), code_of(after))
    distance = (high - 1) * limit * factor + low - factor
    wider = alike.scaled(factor, distance)
    prove factor == pow10(after.size)
    prove every n: Int {
      wider.has(n)
        == (is_widened(n, codes, before, after)
          and digits_in(n).size == before.size + width + after.size)
    } by {
      widens_by_scaling(codes, high, low, width, n)
    }

    sets.push(wider)
  }

  Numbers.union_of_apart(sets)
}

// Returns the values of some codes, whatever their padding.
pub fn values_of(codes: [Run]) -> List<Run> {
  claim every value: Int { covers(result, value) == has_value(codes, value) }

  var values = List<Run>()
  for width in 1..max_digits + 1 {
    invariant every code: Int {
      if is_code(code) and covers(codes, code) and digits_in(code).size < width {
        covers(values, value_in(code))
      }
    }

    invariant every value: Int {
      if covers(values, value) { has_value(codes, value) }
    }

    limit = 10.pow(width)
    proof codes_with_width(width)
    prove limit == pow10(width)
    more = codes.filter_map(run => values_between(run, limit))
    prove every value: Int {
      covers(more, value) == (0 <= value < limit and covers(codes, limit + value))
    }

    values.append(more)
  }

  values
}

// Returns the values of the codes whose first digit stands for `limit`.
fn values_between(codes: Run, limit: Number) -> Run? {
  claim every value: Int {
    is_in(result, value) == (0 <= value < limit and codes.has(limit + value))
  }

  part = codes.within(limit, 2 * limit - 1)
  prove every value: Int {
    (0 <= value < limit and is_in(part, limit + value))
      == (0 <= value < limit and codes.has(limit + value))
  }

  (try part).lowered(limit)
}

fn width_of(code: Int) -> Int { digit_count(code) - 1 }

fn digit_count(value: Int) -> Int {
  claim result == digits_in(value).size + 1

  var count = 1, rest = value
  while rest >= 10 { (count, rest) = (count + 1, rest / 10) }

  count
}

// A number as it's written.
pub data Numeral { value: Int, width: Int }

pub Numeral is Shown {
  fn text(self) -> Text { @value.zero_pad(@width) }
}

pub fn Numeral.of_code(code: Int) -> Numeral {
  claim result.value == value_in(code) and result.width == digits_in(code).size

  width = width_of(code)
  prove 10.power(width) == pow10(width)
  Numeral { value: code - 10.pow(width), width }
}

// Counts on as a range does, keeping the padding until the number outgrows it.
pub fn Numeral.plus(self, distance: Int) -> Numeral {
  claim result.value == @value + distance and result.width == width_at(@width, result.value)
  claim every width: Int {
    if @width >= 1 and result.value >= 0 {
      (result.width == width) == is_padded(result.value, width, @width)
    }
  } by {
    padded_width(@value + distance, width, @width)
  }

  value = @value + distance
  Numeral { value, width: max(@width, digit_count(value)) }
}

// The name that has these parts.
pub spec fn spelled(shape: [Text], codes: [Int]) -> [u8] {
  if shape.size <= codes.size {
    []
  } else {
    spelled_up_to(shape, codes, codes.size) + shape[codes.size].bytes
  }
}

// Whether these are parts that `split` could give. Others may spell the same name, as "node1" and 0
// spell node10.
pub spec fn are_parts(shape: [Text], codes: [Int], room: Int) -> Bool {
  shape.size == codes.size + 1 and is_shape(shape, room) and every code in codes { is_code(code) }
}

pub spec fn Parts.is_name(self) -> Bool { are_parts(@shape, @codes, max_numbers) }

pub spec fn Parts.name(self) -> [u8] { spelled(@shape, @codes) }

pub spec fn is_shape(shape: [Text], room: Int) -> Bool {
  1 <= shape.size <= room + 1 and every at, text in shape {
    is_gap(text.bytes, at > 0, at < shape.size - 1) and (at == room or numbers_in(text.bytes) == 0)
  }
}

// Whether a text keeps the numbers beside it from running into other digits.
pub spec fn is_gap(text: [u8], is_after_number: Bool, is_before_number: Bool) -> Bool {
  not (is_after_number and starts_with_digit(text))
    and not (is_before_number and ends_with_digit(text))
    and not (is_after_number and is_before_number and text.is_empty())
}

// Whether this is a 1 and then the digits of a number.
pub spec fn is_code(code: Int) -> Bool {
  1 <= digits_in(code).size <= max_digits and code < 2 * pow10(digits_in(code).size)
}

pub spec fn are_digits(text: [u8]) -> Bool {
  every byte in text { digit.has(byte) }
}

// Whether n is the code of one of the numbers, with some digits before and after it.
pub spec fn is_widened(n: Int, codes: Numbers, before: [u8], after: [u8]) -> Bool {
  is_code(n) and any code: Int {
    is_code(code) and codes.has(code) and digits_in(n) == before + digits_in(code) + after
  }
}

// Codes put the number with fewer digits first, and otherwise the one with the smaller value.
pub proof fn codes_are_in_order(a: Int, b: Int) {
  require is_code(a), is_code(b)

  spec (x, y) = (digits_in(a), digits_in(b))
  claim (a < b)
    == if x.size == y.size {
      value_of_digits(x, 10) < value_of_digits(y, 10)
    } else {
      x.size < y.size
    }

  value_of_code(a)
  value_of_code(b)
}

pub spec fn value_in(code: Int) -> Int { code - pow10(digits_in(code).size) }

pub spec fn has_value(codes: [Run], value: Int) -> Bool {
  any code: Int {
    is_code(code) and covers(codes, code) and value_in(code) == value
  }
}

pub spec fn width_at(min_width: Int, value: Int) -> Int {
  max(min_width, digits_in(value).size + 1)
}

// Whether a value takes `width` digits when it's padded to `min_width`.
pub spec fn is_padded(value: Int, width: Int, min_width: Int) -> Bool {
  0 <= value < pow10(width)
    and (width == min_width or (width > min_width and value >= pow10(width - 1)))
}

pub spec fn is_code_of(code: Int, values: Run, min_width: Int) -> Bool {
  is_code(code)
    and values.first <= value_in(code) <= values.last
    and (value_in(code) - values.first) % values.step == 0
    and is_padded(value_in(code), digits_in(code).size, min_width)
}
