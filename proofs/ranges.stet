// Shows that the printer's ranges have just the numbers of an axis.
part of printer

spec fn are_codes(numbers: Numbers) -> Bool {
  every n: Int {
    if numbers.has(n) { is_code(n) }
  }
}

spec fn Range.is_valid(self) -> Bool {
  0 <= @first.value <= @last.value
    and 1 <= @step < pow10(max_digits)
    and divides(@step, @last.value - @first.value)
    and @first.width == width_at(@first.width, @first.value)
    and @last.width == width_at(@first.width, @last.value)
    and @last.width <= max_digits
}

spec fn Range.has(self, code: Int) -> Bool {
  is_code(code)
    and @first.value <= value_in(code) <= @last.value
    and divides(@step, value_in(code) - @first.value)
    and digits_in(code).size == width_at(@first.width, value_in(code))
}

spec fn are_valid(ranges: [Range]) -> Bool {
  every range in ranges { range.is_valid() }
}

spec fn any_has(ranges: [Range], code: Int) -> Bool {
  any range in ranges { range.has(code) }
}

// Whether `next` is the number that comes `step` after `last`.
spec fn follows(next: Numeral, last: Numeral, step: Int) -> Bool {
  next.value == last.value + step and next.width == width_at(last.width, next.value)
}

spec fn is_join(whole: Range, a: Range, b: Range) -> Bool {
  whole.first == a.first
    and whole.last == b.last
    and whole.step >= 1
    and follows(b.first, a.last, whole.step)
    and (a.first == a.last or a.step == whole.step)
    and (b.first == b.last or b.step == whole.step)
}

proof fn joins(whole: Range, a: Range, b: Range) {
  require a.is_valid(), b.is_valid(), is_join(whole, a, b)
  claim whole.is_valid()
  claim every code: Int { whole.has(code) == (a.has(code) or b.has(code)) } by {
    spelling.widths_grow(a.last.value, value_in(code))
    spelling.widths_grow(b.first.value, value_in(code))
  }

  spelling.widths_grow(a.last.value, b.last.value)
  series_join(a.first.value, a.last.value, b.last.value, whole.step, b.last.value)
}

proof fn series_join(first: Int, middle: Int, last: Int, step: Int, n: Int) {
  require first <= middle < last, divides(step, middle - first), middle + step <= last
  claim divides(step, n - first) == divides(step, n - (middle + step))
  claim if middle < n < middle + step { not divides(step, n - first) }
}

spec fn is_one_width(codes: Run) -> Bool {
  is_code(codes.first)
    and is_code(codes.last)
    and digits_in(codes.first).size == digits_in(codes.last).size
}

spec fn is_numeral_of(numeral: Numeral, code: Int) -> Bool {
  numeral.value == value_in(code) and numeral.width == digits_in(code).size
}

proof fn piece_has_codes(piece: Range, codes: Run) {
  require is_one_width(codes),
    is_numeral_of(piece.first, codes.first),
    is_numeral_of(piece.last, codes.last),
    piece.step == codes.step
  claim piece.is_valid()
  claim every code: Int { piece.has(code) == codes.has(code) } by {
    spelling.width_by_size(code, piece.first.width)
    spelling.width_by_size(value_in(code), piece.first.width)
  }

  spelling.width_by_size(codes.first, piece.first.width)
  spelling.width_by_size(piece.first.value, piece.first.width)
  spelling.width_by_size(piece.last.value, piece.first.width)
  spelling.powers_grow(piece.first.width, max_digits)
}
