// Takes a name apart into its text and its numbers, and puts it together again.
//
// Each number is kept as a code, which is its digits with a 1 in front. So 1 is 11 and 01 is 101,
// and the rest of the package keeps paddings apart without knowing about them.
import ./run { Number, Run }

// The most digits whose code fits in an Int. A longer string of digits is just text.
pub const max_digits = 18

// Each number adds a level of recursion, so any after these are just text. No host name or file
// name of 255 bytes has more.
pub const max_numbers = 128

// The text before, between and after a name's numbers. For rack1-node07, it's ["rack", "-node",
// ""].
pub type Shape = List<Text>

pub data Parts { shape: Shape, codes: List<Int> }

pub const digit = ascii_set("0123456789")

// `room` is how many numbers may be taken out.
pub fn split(name: Str, room: Int = max_numbers) -> Parts {
  var shape = Shape(), codes = List<Int>(), text_start = 0, at = 0
  while at < name.size and codes.size < room {
    end = name.bytes.skip(at, digit)
    if 1 <= end - at <= max_digits {
      shape.push(name[text_start..at])
      codes.push(code_of(name.bytes[at..end]))
      text_start = end
    }

    at = max(end, at + 1)
  }

  shape.push(name[text_start..])
  Parts { shape, codes }
}

pub fn join(shape: Shape, codes: [Int]) -> Text {
  var name = copy shape[0]
  for at, code in codes {
    name.add(digits_of(code))
    name.add(shape[at + 1])
  }

  name
}

fn code_of(digits: [u8]) -> Number {
  var code = 1
  for byte in digits { code = code * 10 + (byte - '0') }
  code
}

pub fn digits_of(code: Int) -> Text { "{code}"[1..] }

// Returns the codes of some values that are padded to `min_width`, as one run for each width.
pub fn codes_of(values: Run, min_width: Int) -> List<Run> {
  var runs = List<Run>(), low = 0, limit = 10.pow(min_width)
  loop {
    if values.within(low, limit - 1) is some(part) {
      runs.push(Run(limit + part.first, limit + part.last, part.step))
    }

    if limit > values.last { return runs }
    (low, limit) = (limit, limit * 10)
  }
}
