// Writes blocks in the notation that the parser reads.
part proofs/brackets, proofs/ranges, proofs/terms

import ./blocks { Blocks, Branch }
import ./notation {
  after_blanks, after_sign, bracket_at, ends_term, is_next, is_term, literal_at, range_at,
  ranges_at, term_has,
}
import ./numbers { Numbers }
import ./parser { special }
import ./run { Run, covers, divides }
import ./spelling {
  Numeral, Parts, Shape, are_parts, digits_in, is_code, is_number, max_digits, max_numbers,
  numbers_in, spelled, starts_with_digit, value_in, width_at,
}

// A shape's texts, as they're written in a term.
type Template { texts: List<Text>, shape: ProofOnly<Shape> }
  claim @texts.size == @shape.size and every text in @shape { text.size <= Size.max_items() }
  claim every at, text in @texts {
    text.bytes == with_escapes(@shape[at].bytes, at == 0, at == @shape.size - 1)
  }

// Returns one term for each block.
pub fn terms(shape: Shape, tree: Blocks) -> List<Text> {
  proved require has_shape(tree, shape, max_numbers)
  claim every term in result {
    is_term(term, max_numbers) and after_blanks(term) == term.bytes
  }

  claim every parts: Parts {
    if parts.is_name() {
      result.any(term => term_has(term, parts.name()))
        == (parts.shape == shape and tree.holds(parts.codes))
    }
  }

  texts = List.filled_by(
    shape.size,
    at => escaped(shape[at], is_first: at == 0, is_last: at == shape.size - 1),
  )
  var found = List<Text>()
  Template { texts, shape: proof_only(shape) }.add_terms(edit found, "", 0, tree)
  found
}

// `start` is what the axes before `at` have written.
fn Template.add_terms(self, edit found: List<Text>, start: Str, at: Size, tree: Blocks) {
  spec shape = @shape[min(at, @shape.size)..]
  spec room = max_numbers - at
  spec known = old found.size
  proved require at <= @shape.size, has_shape(tree, @shape[at..], max_numbers - at)
  proved require at == 0 or spelling.is_shape(@shape, max_numbers)
  claim (old found).is_prefix_of(found) and are_endings(found[known..], start, at)
  claim spell(found[known..], start.size, shape, room, tree)

  if tree.ends_here {
    proof ends_here(@texts[at], shape, at, [], shape)
    prove every parts: Parts {
      if are_parts(parts.shape, parts.codes, room) {
        term_has(@texts[at], parts.name()) == (parts.shape == shape and parts.codes.is_empty())
      }
    } by {
      ends_here(@texts[at], shape, at, parts.codes, parts.shape)
    }

    found.push("{start}{@texts[at]}")
  }

  for done, branch in tree.branches {
    invariant every parts: Parts {
      if are_parts(parts.shape, parts.codes, room) {
        endings_have(found[known..], start.size, parts.name())
          == (parts.shape == shape
            and ((tree.ends_here and parts.codes.is_empty())
              or any each in tree.branches[..done] { branch_has(each, parts.codes) }))
      }
    }

    proof branch_has_shape(tree, shape, room, branch)
    spec before = found
    numbers = axis(branch.numbers)
    @add_terms(edit found, "{start}{@texts[at]}{numbers}", at + 1, branch.rest.value)
    proof branch_is_written(
      found[before.size..],
      start,
      @texts[at].bytes + numbers.bytes,
      shape,
      at,
      numbers,
      branch,
    )
  }
}

// The parser keeps a space or a tab unless it's at either end of the name.
fn escaped(text: Str, is_first: Bool, is_last: Bool) -> Text {
  claim result == with_escapes(text, is_first, is_last)

  var out = List<u8>()
  for at, byte in text.bytes {
    invariant out + with_escapes(text.bytes[at..], is_first and at == 0, is_last)
      == with_escapes(text, is_first, is_last)

    is_at_edge = (is_first and at == 0) or (is_last and at == text.size - 1)
    if special.has(byte) and (is_at_edge or byte is not ' ' | '\t') { out.push('\\') }
    out.push(byte)
  }

  out.into_text() else panic("a backslash before an ASCII character leaves the text valid")
}

fn axis(numbers: Numbers) -> Text {
  proved require are_codes(numbers)
  proved require not numbers.is_empty()
  claim is_axis(result, numbers)

  prove numbers.has(numbers.runs[0].first)
  if numbers.runs is [only] and only.first == only.last {
    prove every code: Int {
      if is_code(code) and digits_in(code) == digits_in(only.first) { code == only.first }
    } by {
      spelling.codes_differ(code, only.first)
    }

    return spelling.digits_of(only.first)
  }

  ranges = ranges_of(numbers)
  texts = ranges.map(range => range.text())
  proof reads_bracket(texts, ranges, numbers.runs[0].first)
  text = "[{texts.join(",")}]"
  prove every code: Int {
    if is_code(code) {
      numbers.has(code) == bracket_at(after_sign(text)).has(digits_in(code))
    }
  } by {
    reads_bracket(texts, ranges, code)
  }

  text
}

// Unlike a run of codes, a range can go on to numbers with more digits, as 8-120 does.
type Range { first: Numeral, last: Numeral, step: Int }

fn Range.is_single(self) -> Bool { @first == @last }

fn Range.text(self) -> Text {
  claim result == @written()

  if @is_single() { return "{@first}" }
  if @step == 1 { return "{@first}-{@last}" }
  if @first.plus(@step) == @last { "{@first},{@last}" } else { "{@first}-{@last}/{@step}" }
}

fn ranges_of(numbers: Numbers) -> List<Range> {
  proved require are_codes(numbers)
  claim are_valid(result) and every code: Int { any_has(result, code) == numbers.has(code) }

  // For each number that would carry a range on, this has that range's index.
  var ranges = List<Range>(), awaited = Map<Numeral, Size>()
  pieces = pieces_of(numbers)
  for done, piece in pieces {
    invariant are_valid(ranges)
    invariant every code: Int { any_has(ranges, code) == any_has(pieces[..done], code) }
    invariant every next, open in awaited {
      open < ranges.size
        and not ranges[open].is_single()
        and follows(next, ranges[open].last, ranges[open].step)
    }

    var at = ranges.size
    if awaited.get(piece.first) is some(open)
        and (piece.is_single() or piece.step == ranges[open].step) {
      at = open
      spec shorter = ranges[at]
      ranges[at].last = piece.last
      proof joins(ranges[at], shorter, piece)
      _ = awaited.swap_remove(piece.first)
    } else {
      ranges.push(absorb_singles(edit ranges, piece))
      at = ranges.size - 1
    }

    if not ranges[at].is_single() { awaited[ranges[at].last.plus(ranges[at].step)] = at }
  }

  ranges
}

// Takes from the end of `ranges` the single numbers that lead up to `piece`, and returns it with
// them. It takes three single numbers to make a step, since any two are evenly spaced.
fn absorb_singles(edit ranges: List<Range>, piece: Range) -> Range {
  proved require are_valid(ranges), piece.is_valid()
  claim result.is_valid() and ranges.is_prefix_of(old ranges)
  claim every at, range in old ranges { at < ranges.size or range.is_single() }
  claim every code: Int {
    (any_has(ranges, code) or result.has(code)) == (any_has(old ranges, code) or piece.has(code))
  }

  if ranges is [.., b] and b.is_single() and b.first.plus(piece.step) == piece.first {
    proof joins(Range { ..piece, first: b.first }, b, piece)
    _ = ranges.pop()
    return Range { ..piece, first: b.first }
  }

  if ranges is [.., a, b] and a.is_single() and b.is_single() and piece.is_single() {
    step = b.first.value - a.first.value
    if step > 0 and a.first.plus(step) == b.first and b.first.plus(step) == piece.first {
      spec pair = Range { first: a.first, last: b.last, step }

      // The first two make a range, and the third carries it on.
      proof joins(pair, a, b)
      proof joins(Range { ..pair, last: piece.last }, pair, piece)
      ranges.truncate(ranges.size - 2)
      return Range { first: a.first, last: piece.last, step }
    }
  }

  piece
}

// Returns the runs as ranges of one width each, in order.
fn pieces_of(numbers: Numbers) -> List<Range> {
  proved require are_codes(numbers)
  claim are_valid(result) and every code: Int { any_has(result, code) == numbers.has(code) }

  var runs = List<Run>()
  for done, run in numbers.runs {
    invariant every part in runs { is_one_width(part) }
    invariant every code: Int { covers(runs, code) == covers(numbers.runs[..done], code) }

    prove every code: Int {
      if run.has(code) { numbers.has(code) }
    }

    parts = spelling.split_by_width(run)
    runs.append(parts)
  }

  runs.sort_by_int(run => run.first)
  runs.map(Range.of_codes)
}

fn Range.of_codes(codes: Run) -> Range {
  claim if is_one_width(codes) {
    result.is_valid() and every code: Int { result.has(code) == codes.has(code) }
  }

  piece = Range {
    first: Numeral.of_code(codes.first),
    last: Numeral.of_code(codes.last),
    step: codes.step,
  }

  proof if is_one_width(codes) { piece_has_codes(piece, codes) }
  piece
}
