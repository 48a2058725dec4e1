// Shows that the text of an axis is read as just its numbers.
part of printer

spec fn written(numeral: Numeral) -> [u8] { zero_padded(numeral.value, numeral.width) }

spec fn Range.written(self) -> [u8] {
  if @first == @last { return written(@first) }
  if @step == 1 { return written(@first) + ['-'] + written(@last) }
  if follows(@last, @first, @step) { return written(@first) + [','] + written(@last) }
  written(@first) + ['-'] + written(@last) + ['/'] + zero_padded(@step, 1)
}

spec fn ends_range(text: [u8]) -> Bool { is_next(text, ',') or is_next(text, ']') }

// Whether a list of ranges reads as valid ones and then `tail`, with `code` among them if
// `has_code`.
spec fn reads_as(list: [u8], tail: [u8], code: Int, has_code: Bool) -> Bool {
  (all, others) = (ranges_at([','] + list + tail, ','), ranges_at(tail, ','))
  starts_with_digit(list)
    and all.rest == others.rest
    and notation.are_valid(all.list) == notation.are_valid(others.list)
    and notation.any_has(all.list, digits_in(code))
      == (has_code or notation.any_has(others.list, digits_in(code)))
}

proof fn reads_range(range: Range, tail: [u8], code: Int) {
  require range.is_valid(), ends_range(tail), is_code(code)
  claim reads_as(range.written(), tail, code, range.has(code))

  (first, last) = (written(range.first), written(range.last))
  if range.first == range.last {
    reads_single(range, tail, code)
  } else if range.step != 1 and follows(range.last, range.first, range.step) {
    (a, b) = (Range { ..range, last: range.first }, Range { ..range, first: range.last })
    reads_single(b, tail, code)
    reads_single(a, [','] + last + tail, code)
  } else {
    step = zero_padded(range.step, 1)
    spelling.padded_number(range.first.value, range.first.width)
    spelling.padded_number(range.last.value, range.last.width)
    spelling.padded_number(range.step, 1)
    spelling.width_by_size(range.step, max_digits)
    notation.finds_range(first, last, step, tail)
    prove range.step != 1 or step == ['1']
    reads_one(range, range.written(), tail, code)
  }
}

proof fn reads_single(range: Range, tail: [u8], code: Int) {
  require range.is_valid(), range.first == range.last, ends_range(tail), is_code(code)
  claim reads_as(written(range.first), tail, code, range.has(code))

  first = written(range.first)
  spelling.padded_number(range.first.value, range.first.width)
  notation.finds_range(first, first, ['1'], tail)
  prove notation.value(['1']) == 1
  reads_one(Range { ..range, step: 1 }, first, tail, code)
}

proof fn reads_one(range: Range, text: [u8], tail: [u8], code: Int) {
  spec found = range_at(text + tail)

  require range.is_valid(), is_code(code), starts_with_digit(text), found.rest == tail
  require found.first == written(range.first),
    found.last == written(range.last),
    is_number(found.step),
    notation.value(found.step) == range.step

  claim reads_as(text, tail, code, range.has(code))

  spelling.padded_number(range.first.value, range.first.width)
  spelling.padded_number(range.last.value, range.last.width)
  notation.padding_by_value(found, found.last)
  spelling.padded_width(range.last.value, range.last.width, range.first.width)
  notation.range_by_codes(found, code)
  prove ([','] + text + tail)[1..] == text + tail and after_sign([','] + text + tail) == text + tail
}

proof fn reads_on(a: [u8], b: [u8], tail: [u8], code: Int, in_a: Bool, in_b: Bool) {
  require reads_as(a, [','] + b + tail, code, in_a), reads_as(b, tail, code, in_b)
  claim reads_as(a + [','] + b, tail, code, in_a or in_b)
}

spec fn are_written(texts: [Text], ranges: [Range]) -> Bool {
  texts.size == ranges.size and every at, text in texts { text.bytes == ranges[at].written() }
}

proof fn reads_list(texts: [Text], ranges: [Range], tail: [u8], code: Int) {
  require ranges.size > 0,
    are_valid(ranges),
    are_written(texts, ranges),
    ends_range(tail),
    is_code(code)
  claim reads_as(texts.join(","), tail, code, any_has(ranges, code))
  decreases ranges.size

  end = ranges.size - 1
  reads_range(ranges[end], tail, code)
  if end > 0 {
    reads_list(texts[..end], ranges[..end], [','] + texts[end].bytes + tail, code)
    reads_on(
      texts[..end].join(","),
      texts[end].bytes,
      tail,
      code,
      any_has(ranges[..end], code),
      ranges[end].has(code),
    )
  }
}

proof fn reads_bracket(texts: [Text], ranges: [Range], code: Int) {
  spec bracket = bracket_at(after_sign(['['] + texts.join(",") + [']']))

  require ranges.size > 0, are_valid(ranges), are_written(texts, ranges), is_code(code)

  claim bracket.is_valid()
    and bracket.rest().is_empty()
    and bracket.has(digits_in(code)) == any_has(ranges, code)

  list = texts.join(",")
  reads_list(texts, ranges, [']'], code)
  prove after_sign(['['] + list + [']']) == after_sign([','] + list + [']'])
  prove bracket.included == ranges_at([','] + list + [']'], ',').list
}

// Whether the text is the one number of an axis, or a bracket with just its numbers.
spec fn is_axis(text: [u8], numbers: Numbers) -> Bool {
  bracket = bracket_at(after_sign(text))
  (is_number(text) or (is_next(text, '[') and bracket.is_valid() and bracket.rest().is_empty()))
    and every code: Int {
      if is_code(code) {
        numbers.has(code)
          == if is_number(text) { digits_in(code) == text } else { bracket.has(digits_in(code)) }
      }
    }
}
